#!/bin/sh
# Runs the built program, $PROGRAM, on a large city, and checks the rules on what it prints. It has
# 49 zones, unless it's given another odd side and a fleet, as it is by slow/larger.sh.
set -eu

side=${1:-7}
fleet=${2:-7001}
size=$((side * side))

# The zones are on a square grid, and most trips head for the middle.
awk -v side="$side" -v size="$size" 'function abs(x) { return x < 0 ? -x : x }
function blocks(a, b) { return abs(a % side - b % side) + abs(int(a / side) - int(b / side)) }
BEGIN {
  middle = int(size / 2)
  print "zone,base_fare,price_sensitivity" > "zones.csv"
  print "from,to,trips_per_hour,minutes" > "trips.csv"
  for (from = 0; from < size; from++) {
    print "z" from "," 12000 + 1000 * blocks(from, middle) "," 0.5 + from % 7 / 10 > "zones.csv"
    for (to = 0; to < size; to++) {
      trips = (40 + from * 37 % 90) * exp(-blocks(to, middle) / 2 - blocks(from, to) / 5)
      print "z" from ",z" to "," trips "," 8 + 4 * blocks(from, to) > "trips.csv"
    }
  }
}'

"$PROGRAM" zones.csv trips.csv \
  --fleet "$fleet" --fuel 6000 --floor 8200 --ceiling 30300 --step 500 --target-wait 5 > report

tr -d , < report | awk -v size="$size" -v fleet="$fleet" '
function check(holds, rule) { if (!holds) { print rule ": " $0; bad = 1 } }
function rounds_to(exact, shown) { return exact - 0.501 <= shown && shown <= exact + 0.501 }
BEGIN {
  while ((getline line < "zones.csv") > 0) {
    split(line, cell, ",")
    base_fare[cell[1]] = cell[2]
    sensitivity[cell[1]] = cell[3]
  }
  while ((getline line < "trips.csv") > 0) {
    split(line, cell, ",")
    counted[cell[1]] += cell[3]
  }
}
/^Zone/ { table++ }
/^z/ && table == 1 {
  zones++
  is_short = /short of drivers$/
  short += is_short
  check($2 % 500 == 0 && 8200 <= $2 && $2 <= 30300, "the fare is allowed")
  check(is_short == ($3 == "no" || $3 > 5), "short means missing the target")
  check(!is_short || $2 == 30000, "a short zone is at the highest fare")

  first = $3 == "no" ? 5 : 4
  requests = $first; served = $(first + 1); unserved = $(first + 2); priced_out = $(first + 3)
  asking = counted[$1] * (base_fare[$1] / $2) ^ sensitivity[$1]
  check(rounds_to(asking, requests), "the requests follow the fare")
  check(served >= 0 && unserved >= 0 && served + unserved == requests, "the riders add up")
  check($2 <= base_fare[$1] ? priced_out == 0 : rounds_to(counted[$1], requests + priced_out),
    "the rest are priced out")
}
/^z/ && table == 2 {
  check($2 + $3 + $4 == $5, "a row adds up")
  drivers += $5
}
/^Offline/ { drivers += $2 }
/^Fleet/ { check($5 == fleet, "the total is the fleet") }
END {
  check(drivers == fleet, "the rows add up to the fleet")
  check(zones == size && 0 < short && short < size, "some zones are short and some are not")
  exit bad
}'

# Holding every zone at those fares gives the same report, and --compare only adds to it.
tr -d , < report | awk 'BEGIN { print "zone,fare" }
/^Zone/ { table++ }
/^z/ && table == 1 { print $1 "," $2 }' > held.csv
"$PROGRAM" zones.csv trips.csv --hold held.csv --compare \
  --fleet "$fleet" --fuel 6000 --floor 8200 --ceiling 30300 --step 500 --target-wait 5 > compared
[ "$(grep -c '  held' compared)" = "$size" ]
sed 's/held, //; s/  held$//' compared | head -n "$(wc -l < report)" | cmp - report

# Each of today's numbers and its change make the report's, and today's drivers make the fleet.
tr -d , < compared | awk -v size="$size" -v fleet="$fleet" '
function check(holds, rule) { if (!holds) { print rule ": " $0; bad = 1 } }
/^Zone/ { table++ }
/^z/ && table == 1 { fare[$1] = $2; served[$1] = $3 == "no" ? $6 : $5 }
/^z/ && table == 2 { drivers[$1] = $5 }
/^z/ && table == 3 {
  zones++
  check($2 + $3 == fare[$1], "the fare changes to the one above")
  check($(NF - 3) + $(NF - 2) == served[$1], "the riders served change to those above")
  check($(NF - 1) + $NF == drivers[$1], "the drivers change to those above")
}
/^(z|Offline)/ && table == 3 { today += $(NF - 1) }
END {
  check(zones == size && today == fleet, "every zone and every driver is in the comparison")
  exit bad
}'

# With half of each fare, and half the fuel and the minimum, drivers do just as they did. Their hour
# is then split between them, the fuel and the platform, and comes to what it did before.
"$PROGRAM" zones.csv trips.csv --hold held.csv --commission 50 --min-earnings 500 \
  --fleet "$fleet" --fuel 3000 --floor 8200 --ceiling 30300 --step 500 --target-wait 5 > halved
grep -v '^Driver earnings:' report > tables
sed 's/held, //; s/  held$//' halved | grep -v '^Driver earnings:' | cmp - tables
grep -h '^Driver earnings:' report halved | tr -d , | awk '
function near(a, b) { return b - 2 <= a && a <= b + 2 }
NR == 1 { paid = $4 + $9 }
NR == 2 { holds = near($4 + $9 + $14, paid) && near($14, paid / 2) }
END { exit !holds }'
