# A countdown that's postponed two minutes before the start, and then run again.
stations Committee Pin Mark Safety
countdown 5m 4m 1m
notice 1m

at 0s Committee requests start
at 3s Pin requests start
at 8s Mark requests start

# The wind shifts.
at 3m Committee requests postponement
at 3m5s Mark requests postponement
at 3m8s Pin requests postponement

at 10m Committee requests start
at 10m2s Pin requests start
at 10m8s Safety requests start
