#!/bin/sh
# Runs the built program, $PROGRAM, on the example city. It runs in an empty folder.
set -eu

example=$(dirname "$0")/../example
"$PROGRAM" "$example/zones.csv" "$example/trips.csv" \
  --fleet 4500 --fuel 6000 --floor 10000 --ceiling 35000 --step 500 --target-wait 5 > out
grep -q '^Fleet .* 4,500$' out
grep -q '^Short of drivers:  Tangerang$' out

# A report that can't be written is an error.
if [ -w /dev/full ]; then
  code=0
  "$PROGRAM" "$example/zones.csv" "$example/trips.csv" --fleet 1 --fuel 0 \
    --floor 500 --ceiling 500 --step 500 --target-wait 5 > /dev/full 2> err || code=$?
  [ "$code" = 3 ]
fi
