# fares

Finds the zone fares at which riders' demand for motorbike rides balances drivers' own choices of
where to wait, so that a team can test morning fares without experimenting on drivers.

    stet build -o tmp/fares
    tmp/fares example/zones.csv example/trips.csv --fleet 4500 --fuel 6000 \
      --floor 10000 --ceiling 35000 --step 500 --target-wait 5

The example's numbers are made up. It prints:

    Zone       Fare (Rp)  Wait (min)  Requests/h  Served/h  Unserved/h  Priced out/h
    Sudirman      10,000         2.8         734       698          36             0
    Kuningan      10,000         3.0         822       774          48             0
    Kota Tua      18,000         4.3         736       641          95           164
    Kemang        15,500         4.1       1,265     1,116         149            80
    Cawang        16,500         4.6       1,298     1,110         188           207
    Depok         31,000         4.6       1,231     1,050         181           564
    Bekasi        32,000         4.9       1,291     1,083         208           659
    Tangerang     35,000        92.4         450        64         386           300  short of drivers
    All zones                              7,827     6,536       1,291         1,974

    Zone       Waiting  On a ride  Riding in empty  Drivers
    Sudirman       169        175                0      344
    Kuningan       120        205                0      325
    Kota Tua        20        261               46      327
    Kemang          30        400              121      551
    Cawang          19        414              121      554
    Depok           29        687              440    1,156
    Bekasi          23        724              444    1,191
    Tangerang        0         52                0       52
    Fleet          410      2,918            1,172    4,500

    Driver earnings:   Rp 23,725 an hour, after Rp 5,452 of fuel
    Unserved demand:   1,291 of 7,827 requests an hour
    Short of drivers:  Tangerang

Unserved riders asked for a ride and gave up waiting. Those who are priced out would have asked at
the base fare, but don't at this one. Drivers are counted under the zone whose riders they're
waiting for, carrying or riding empty to reach. Drivers are averages over the hour, so "no drivers",
or a fleet that's all offline, can stand beside a rider served.

It exits with 0 even if zones are short, with 2 for bad input, and with 3 if the report couldn't be
written. It exits with 1 if the market couldn't be balanced, its numbers are too large to show, or
the fares haven't settled after 100,000 sets of them were tried. With options like the example's, 44
zones take about a second, 100 take six, and 200 take about a minute. Each short zone adds to that:
with about half of them short, 100 zones take half a minute, and 200 take seven minutes. A fine step
or a high ceiling can take 50 times as long, or more. Nothing is printed meanwhile.

## Taking off the platform's commission
`--commission PERCENT` is the share of each fare that the platform keeps: a whole number from 0 to
99, and 0 by default. With `--commission 20`, the example's earnings are:

    Driver earnings:   Rp 17,923 an hour, after Rp 5,431 of fuel and Rp 5,839 of commission

The first amount is what a working driver takes home. The three add up to what riders pay for that
hour, though each is rounded by itself. A fare is still what the rider pays, in the files, the
options and the report.

Drivers go by what they take home, so a commission can also change the fares, the waits and who
works. Fuel weighs more against a smaller share of the fare, and `--min-earnings` is after both.

## Trying your own fares, and comparing them with today's
`--hold FILE` keeps some zones, or all of them, at fares of your own. `--compare` adds today's
numbers, and what would change. Use either one, or both:

    tmp/fares example/zones.csv example/trips.csv --fleet 4500 --fuel 6000 \
      --floor 10000 --ceiling 35000 --step 500 --target-wait 5 --hold example/held.csv --compare

That file holds every zone, so there's no search. It prints:

    Zone       Fare (Rp)  Wait (min)  Requests/h  Served/h  Unserved/h  Priced out/h
    Sudirman      12,000         2.7         670       642          28             0  held
    Kuningan      12,000         2.8         750       716          34             0  held
    Kota Tua      17,000         4.4         771       665         106           129  held
    Kemang        16,000         3.2       1,241     1,155          86           104  held
    Cawang        16,500         3.4       1,298     1,188         110           207  held
    Depok         30,000         3.9       1,276     1,137         139           519  held
    Bekasi        30,000        16.2       1,386       714         672           564  held, over the target
    Tangerang     35,000        93.8         450        63         387           300  held, short of drivers
    All zones                              7,842     6,280       1,562         1,823

    Zone       Waiting  On a ride  Riding in empty  Drivers
    Sudirman       229        161                0      390
    Kuningan       192        190                0      382
    Kota Tua        18        271               59      348
    Kemang          96        414              135      645
    Cawang          63        444              144      651
    Depok           58        744              489    1,291
    Bekasi           1        477              264      742
    Tangerang        0         51                0       51
    Fleet          657      2,752            1,091    4,500

    Driver earnings:   Rp 22,303 an hour, after Rp 5,123 of fuel
    Unserved demand:   1,562 of 7,842 requests an hour
    Short of drivers:  Tangerang
    Over the target:   Bekasi

    Zone       Fare today   Change  Wait today  Served today  Change  Drivers today  Change
    Sudirman       12,000        0         2.6           647      -5            530    -140
    Kuningan       12,000        0         2.6           725      -9            566    -184
    Kota Tua       14,000   +3,000         3.2           837    -172            528    -180
    Kemang         14,000   +2,000         2.7         1,286    -131            902    -257
    Cawang         14,000   +2,500         2.7         1,440    -252          1,021    -370
    Depok          22,000   +8,000        22.2           767    +370            813    +478
    Bekasi         22,000   +8,000       198.6           138    +576             92    +650
    Tangerang      22,000  +13,000       174.0            60      +3             48      +3
    All zones                                          5,900    +380          4,500       0

    Earnings today:         Rp 15,252 an hour (change +7,051)
    Fares paid today:       Rp 87,576,000 an hour (change +35,842,000)
    Unserved today:         3,765 of 9,665 requests an hour (change -2,203)
    Over the target today:  Depok, Bekasi, Tangerang

A zone with a fare in the file is **held.** One that's left out, or whose fare is blank, is
**free,** and gets its fare by the search, with the held fares in place from the start. A held zone
that misses the target is "over the target", or "short of drivers" if it's held at the highest
allowed fare. Each kind has its own summary line, but `Over the target:` is left out if it would be
empty.

**Today** is the same city, fleet and options, with every zone at its base fare, even one that's off
the step, under the floor or over the ceiling. A change is the report's number less today's, both as
they're shown. There's an `Offline` row if either side has drivers offline, and no change in
earnings is given if either side's whole fleet is. Earnings are after fuel and commission, and fares
paid are each zone's whole fare times its riders served. If today's market can't be balanced, or its
numbers or the changes are too large to show, it says that the comparison failed, exits with 1 and
prints no report.

## Input
The files are CSV with a header. Write numbers without thousands marks, there and in the options.
Rupiah are whole numbers, so 6.000 and 6000.5 are refused. Trips, minutes and sensitivities may have
decimals, and a dot in those is always a decimal point: 1.295 trips is a little over one trip. A
line that's empty, or has only spaces or tabs, is skipped.

| File | Column | Meaning |
|-|-|-|
| zones | `zone` | Its name |
| | `base_fare` | The fare in rupiah at which its trips were counted |
| | `price_sensitivity` | The percent of its requests that's lost when the fare rises by 1% |
| trips | `from`, `to` | Every pair of zones needs a row in each direction, and so does a zone to itself |
| | `trips_per_hour` | Requests at the base fare, which may be 0 |
| | `minutes` | The travel time, with a rider or without |
| hold | `zone` | A zone of the zones file, listed once at most, in any order |
| | `fare` | A multiple of the step between the floor and the ceiling, or blank for a free zone |

A base fare under Rp 1,000 is refused, since it may be a piece of an amount like 22,000. So is such
a held fare, unless its file has only the two columns. Any other number that's split at a comma can
be misread without a warning, if its row also leaves out a cell. Under a header that ends in
`notes`, both `A,12000,0,5` and `A,12000,00,1.1` give a sensitivity of 0.

There's no way to say that a pair has no road. With minutes like 9999, the market may not balance.

`--fuel` is rupiah for an hour on the road, and may be 0. Any other amount of rupiah has to be 1 or
more. `--target-wait` is minutes, and `--help` lists the rest. A second `--hold` is refused, and
any other option that's repeated takes its last value.

## The model
It describes a steady hour. A zone's fare is one flat price for any ride that starts there.
- **Requests** are `trips × (base fare / fare) ^ sensitivity`.
- **A wait** is the search for a driver, and then the driver's ride to the rider (`--pickup`, 2
  minutes). The search takes `minutes inside the zone / √(drivers waiting there)`.
- **Riders give up** as they search, so a share of `patience / (patience + search)` is served
  (`--patience`, 15 minutes). The wait that's shown is for a rider who holds on.
- **Drivers** stay where they drop a rider off, or ride empty to any other zone, whichever earns most
  in the long run. They weigh the fare less the commission, the fuel, the idle time and where the
  next ride will leave them. In balance they all earn the same, so there's one figure for earnings.
  They go offline rather than take home less than `--min-earnings` (Rp 1,000 an hour).
- **Free zones' fares** start at the floor, and rise in each one that misses the target until it
  meets it or reaches the ceiling. Then any of them that can come down a step does. Bringing fares
  down, singly or together, never makes a zone miss a target that it met, held or free.
- **A free zone that still misses** has its lower fares tried, since a high fare can leave too few
  riders to be worth waiting for. They start at the lowest allowed, and go up by one step, or by at
  most 5% where that's more. A fare works if, with the other fares as they stand, the market can be
  balanced, the zone meets the target, and so does every zone that met it before, held or free. In
  order of name, each such zone gets the lowest fare that works. Then any free fare that can come
  down a step does, and all this is repeated until nothing changes.
- **Fares come down together** next, by the same amount in every free zone that isn't short. Each
  stops at the lowest allowed. Amounts start at one step, and go up by one step, or by at most 5%
  where that's more, until all those fares would be at the lowest. The largest is taken at which the
  market can be balanced, and every zone that met the target still does. Then single fares come down
  and short zones are tried as above, and all this too is repeated until nothing changes.
- **Today's fares are tried** if a free zone is still short, with or without `--compare`. Each free
  zone takes its base fare, rounded up to the step and then brought within the allowed fares. They
  work if the market can be balanced, every free zone meets the target, and so does every held zone
  that met it before. If so they're taken, even if some are higher or fewer riders are served, and
  are brought down as above. If not, the zone stays at the ceiling, and is short of drivers.

Those last four rules speak only of free zones, which is all of them without `--hold`. A held fare
never moves, so it may be higher than it needs to be, and a held zone's lower fares aren't tried
even if it's short. No fare rises for a held zone's wait, so free zones may draw its drivers away.

So a zone can still be called short when there's a cure. A band of fares narrower than 5% can be
missed, and so can a cure that needs two zones' fares to move in some other way. Another ceiling,
even a lower one, can give other fares or leave fewer zones short.

Several sets of fares can keep all of these rules, and the zones' names settle the choice. Everything
is worked out with the zones in order of name, compared character by character, ignoring case and the
spaces around them. So the order of the rows changes only the order in which zones are printed, which
is that of the zones file. But renaming a zone can change the fares, or which zones are short, and a
different set of fares might be cheaper or leave fewer zones short.

The solver's error goes by the whole city's rides and by the driver's share of the fare, before fuel.
So a wait is rough in a zone with a tiny share of the rides, or where fuel takes nearly all that the
commission leaves. It can be off by a few percent, or by far more if it's long, and such a zone may
be said to meet a target that it just misses.

Set `--pickup` and `--patience` from your own data before you rely on the waits.

## What's proved, and what's only tested
The solver is the part that works out the requests, rides, drivers, fares paid and fuel at one set of
fares. The proofs cover the search for fares, and how the solver's answer becomes a report. They
leave three jobs only tested, in all of the rules below:
- Reading the files and the options.
- Setting up the solver from the city, the options and the fares, and getting a right answer from it.
- Turning the tables' cells into text, and writing the lines for earnings, unserved demand and fares
  paid.

**Proved,** of every run that prints a report:
- The search is given the value that was read for each option. Nothing is printed but the report and
  any comparison.
- There's a line for each zone, in the order that the zones were read in.
- Each fare is a multiple of the step, between the floor and the ceiling.
- A held zone has the fare that was read for it, and is marked as held. No other zone is.
- A zone misses the target exactly when its wait is shown as over it, or as "no drivers". It's then
  short of drivers if one more step would take its fare past the ceiling, and over the target if not.
  Only a held zone can be over the target.
- No free fare could be a step lower by itself. It would be under the floor, or the solver would find
  no balance, or this zone or one that met the target would miss it.
- Nor could the free fares that aren't short come down together, by any of the amounts above.
- None of a free short zone's lower fares works by itself either, of those that are spaced as above.
- If a free zone is short, today's fares don't work.
- Every zone that met the target when the fares first stopped rising meets it in the report.
- The report is worked out from the solver's answer for the fares that it shows. Each zone's requests
  and riders served are that answer's, to the nearest whole number. Turning the answer into a wait
  is only tested.
- Nobody is priced out unless the fare is above the base fare and the sensitivity is above 0. Any who
  are priced out are the requests at the base fare, less those shown.
- The earnings, fuel and commission add up to the solver's fares paid for a working driver's hour,
  within Rp 1.60, and the commission is the given percent of those fares. That the solver's total is
  what riders really pay, each fare times its rides, is only tested. The sum is proved for 0.1 to
  10^19 working drivers, with fares paid and fuel each from 0 to Rp 600 billion an hour.
- No driver count is negative, and they add up exactly to the fleet. That each driver is counted in
  the right zone and column, or as offline, is only tested.
- The cells of both tables hold those numbers and verdicts, and their totals. The Drivers column,
  with its Offline row, adds up to the fleet. `Short of drivers:` names just the zones that are
  short. `Over the target:` names just those that are over it, and is left out if none is.
- No two zones have the same name, and the search is given the same city whatever order they're in.

And of every run that prints a comparison:
- It comes after the whole report, which is worked out and laid out just as it is without one.
- Today's numbers come from the solver's answer for the base fares, rounded as the report's are.
- Each of today's numbers plus its change is the report's number. For fares paid, that's the sum of
  the report's fares times its riders served.
- Today's drivers, with those offline, add up exactly to the fleet.
- The table's cells hold those numbers, with an Offline row just when either side has drivers
  offline. The last line names just the zones that miss the target today.

And of every run:
- The search never goes past its limit of tries, which is set to 100,000 sets of fares.
- The program exits with 1 or 2, and prints no report, if a file is refused, the search runs out of
  tries or ends for want of a balance, the numbers are too large, or the comparison fails.
- It doesn't exit with 0 if writing the report fails.

**Checked on every run,** for each set of fares that's tried, and for today's. It's proved that the
solver returns no answer that fails one of these, and if it can't find one that passes, those fares
aren't reported:
- As many drivers leave each zone as are dropped off in it, and each ride has a driver who came for
  it. The errors of all the zones together are within 0.001% of the rides, plus 0.0000001 a minute.
- The drivers come to the fleet before rounding, within 0.01% plus a thousandth of a driver.
- No zone has more rides than requests, or fewer than none. From that, it's proved that the report
  never shows more served than requested, or a negative number of riders.

**Only tested:**
- The solver's requests, rides and earnings follow from the fares as the model says, and no driver
  could earn more by a different plan, to within 0.1% and Rp 1 an hour. An audit that's apart from
  the solver checks this on generated cities, beside cases worked by hand.
- Working out a wait from the drivers who are waiting, and that each driver count is close to the
  average that it stands for. A second audit reads the printed report, and checks each number against
  the files and the options.
- Drivers choose where to wait, and whether to work, by what's left after the commission. Both
  audits run with a commission and without.
- The solver finds an answer, and the three checks above refuse a wrong one.
- Short zones are taken in order of name, and each gets the lowest fare that works. Fares come down
  together by the largest amount that works, and today's are tried last, and only for a short zone.
  With a coarse step, a plain search that's written from the rules above gives the same fares.
- A zone's lower fare, an amount off them all or today's fares that can't be balanced don't end the
  search, and an ordinary city doesn't run out of tries.
- A free zone's fare rises only for its own wait, and there's no search if every zone is held.
- Holding every zone at the fares that a report shows gives that report's numbers again.
- Reading the files and options, which includes the defaults, refusing a thousands mark in rupiah,
  a fare under Rp 1,000 as above, a second `--hold` or a commission that isn't from 0 to 99,
  skipping lines of spaces, matching each held fare to its zone, and ignoring the order of the rows
  of trips and of held fares.
- The headings and labels, lining the cells up as text, the wording of errors, and the lines for
  earnings, unserved demand and fares paid, in the report and in the comparison.
