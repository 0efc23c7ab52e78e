#!/bin/sh
# Tries the built program, $PROGRAM, in an empty folder.
set -eu

printf 'zone,base_fare,price_sensitivity\nKota,10000,1\n' > zones.csv
printf 'from,to,trips_per_hour,minutes\nKota,Kota,600,10\n' > trips.csv
"$PROGRAM" zones.csv trips.csv > out
grep -q '1 zone' out
