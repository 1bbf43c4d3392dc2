# Safety is cut off for a second. It stands down until the postponement brings it back.
stations Committee Pin Mark Safety
countdown 5m 4m 1m
at 0s Committee requests start
at 0s Pin requests start
at 0s Mark requests start
at 30s Safety vanishes
at 31s Safety recovers
at 3m Committee requests postponement
at 3m Pin requests postponement
at 3m Safety requests postponement
at 10m Committee requests start
at 10m Pin requests start
at 10m Mark requests start
