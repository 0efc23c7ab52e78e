#!/bin/sh
# Runs the built program, $PROGRAM, on a search that would go on for hours, and checks that it gives
# up. It takes about a minute:
#
#     stet build -o tmp/fares && PROGRAM=tmp/fares slow/endless.sh
set -eu

example=$(dirname "$0")/../example
code=0
printed=$(timeout 300 "$PROGRAM" "$example/zones.csv" "$example/trips.csv" --fleet 50 --fuel 6000 \
  --floor 10000 --ceiling 9223372036854775807 --step 1 --target-wait 5 2>&1) || code=$?
[ "$code" = 1 ]
[ "$printed" = "fares: the fares didn't settle. Try a larger --step or a lower --ceiling" ]
