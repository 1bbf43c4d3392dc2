# Nobody at a healthy station asks, so nothing that Safety tries can cause a signal.
stations Committee Pin Mark Safety
quorum 2
until 1m

at 0s Safety requests start
at 5s Safety invents start
at 10s Safety lags 3s for Pin
at 15s Safety babbles
