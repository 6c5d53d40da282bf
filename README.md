# Weak Links Between Lamps

An HTTP service that rebuilds a home's wireless lighting network over time, and finds the lamps whose loss cuts other lamps off.
