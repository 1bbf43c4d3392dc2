# A start, a recall, and then a start that ties with a postponement.
stations Committee Pin Mark Safety
quorum 3
beat 1s
delay 800ms

# Safety tells two boats that everyone wants a start, and says nothing to the third.
at 0s Safety invents start for Committee Pin
at 0s Safety vanishes for Mark

at 2.4s Committee requests start
at 4.1s Pin requests start

# Now it denies that anyone wants a recall.
at 8s Safety hides recall
at 9.2s Committee requests recall
at 9.9s Pin requests recall
at 11.5s Mark requests recall

at 16s Safety vanishes
at 17.0s Committee requests start
at 17.3s Pin requests start
at 18.1s Mark requests postponement
at 18.2s Mark requests start
at 18.6s Committee requests postponement
at 18.9s Pin requests postponement
