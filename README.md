# fares

This command lets a ride-hailing team test morning fares without experimenting on drivers. You give
it a city's zones, the trips between them and the size of a motorbike fleet. It works out where
drivers would choose to wait, and adjusts each zone's fare until pickup waits meet your target. Then
it prints the fares, the waits, what drivers earn and the demand that's left unserved.

## A first run
The city is two CSV files, each with a header. There's a made-up pair in example/.

| File | Column | Meaning |
|-|-|-|
| zones | `zone` | The zone's name |
| | `base_fare` | Today's fare in rupiah, at which its trips were counted |
| | `price_sensitivity` | The percent of its requests that's lost when the fare rises by 1% |
| trips | `from`, `to` | Every pair of zones needs a row in each direction, and so does a zone to itself |
| | `trips_per_hour` | Requests at the base fare, which may be 0 |
| | `minutes` | The travel time, with a rider or without |

Write numbers without thousands marks, in the files and in the options. From the top of the project,
build the program and run it:

    stet build -o tmp/fares
    tmp/fares example/zones.csv example/trips.csv --fleet 4500 --fuel 6000 \
      --floor 10000 --ceiling 35000 --step 500 --target-wait 5

That asks for waits of at most 5 minutes, with 4,500 drivers whose fuel costs Rp 6,000 for an hour on
the road. Fares may be any multiple of Rp 500 from Rp 10,000 to Rp 35,000. It prints:

    Zone       Fare (Rp)  Wait (min)  Requests/h  Served/h  Unserved/h  Priced out/h
    Sudirman      10,000         2.8         734       698          36             0
    Kuningan      10,000         3.0         822       774          48             0
    Kota Tua      18,000         4.3         736       641          95           164
    Kemang        15,500         4.1       1,265     1,116         149            80
    Cawang        16,500         4.6       1,298     1,110         188           207
    Depok         31,000         4.6       1,231     1,050         181           564
    Bekasi        32,000         4.9       1,291     1,083         208           659
    Tangerang     35,000        92.4         450        64         386           300  short of drivers
    All zones                              7,827     6,536       1,291         1,974

    Zone       Waiting  On a ride  Riding in empty  Drivers
    Sudirman       169        175                0      344
    Kuningan       120        205                0      325
    Kota Tua        20        261               46      327
    Kemang          30        400              121      551
    Cawang          19        414              121      554
    Depok           29        687              440    1,156
    Bekasi          23        724              444    1,191
    Tangerang        0         52                0       52
    Fleet          410      2,918            1,172    4,500

    Driver earnings:   Rp 23,725 an hour, after Rp 5,452 of fuel
    Unserved demand:   1,291 of 7,827 requests an hour
    Short of drivers:  Tangerang

A zone is **short of drivers** if it misses the target at the highest allowed fare. **Unserved**
riders asked for a ride and gave up waiting. Those who are **priced out** would have asked at the
base fare, but don't at this one. Drivers are counted under the zone whose riders they're waiting
for, carrying or riding empty to reach.

`--help` lists the other options. Set `--pickup` and `--patience` from your own data before you rely
on the waits. An option that's repeated takes its last value, but a second `--hold` is refused.

| Exit code | Meaning |
|-|-|
| 0 | The report was printed, even if some zones are short. |
| 1 | The market couldn't be balanced, the numbers are too large to show, or the fares didn't settle. |
| 2 | A file or an option was refused. |
| 3 | The report couldn't be written. |

## Taking off the platform's commission
`--commission PERCENT` is the share of each fare that the platform keeps. It's a whole number from 0
to 99, and 0 by default. With `--commission 20`, the example's earnings are:

    Driver earnings:   Rp 17,923 an hour, after Rp 5,431 of fuel and Rp 5,839 of commission

The first amount is what a working driver takes home, and the three add up to what riders pay for
that hour. A fare is always what the rider pays. Drivers go by what they take home, so a commission
can also change the fares, the waits and who works.

## Trying your own fares, and comparing them with today's
`--hold FILE` keeps some zones, or all of them, at fares of your own. The file has the columns `zone`
and `fare`, and lists a zone once at most. Each fare has to be a multiple of the step between the
floor and the ceiling. A zone with a fare is **held,** and the report marks it so. One that's left
out, or whose fare is blank, is **free,** and the program finds its fare. A held zone that misses the
target below the highest allowed fare is **over the target,** and is named on an extra line.

`--compare` adds today's numbers, and what would change. You can use either option, or both:

    tmp/fares example/zones.csv example/trips.csv --fleet 4500 --fuel 6000 \
      --floor 10000 --ceiling 35000 --step 500 --target-wait 5 --hold example/held.csv --compare

That prints a report on the held fares, and then:

    Zone       Fare today   Change  Wait today  Served today  Change  Drivers today  Change
    Sudirman       12,000        0         2.6           647      -5            530    -140
    Kuningan       12,000        0         2.6           725      -9            566    -184
    Kota Tua       14,000   +3,000         3.2           837    -172            528    -180
    Kemang         14,000   +2,000         2.7         1,286    -131            902    -257
    Cawang         14,000   +2,500         2.7         1,440    -252          1,021    -370
    Depok          22,000   +8,000        22.2           767    +370            813    +478
    Bekasi         22,000   +8,000       198.6           138    +576             92    +650
    Tangerang      22,000  +13,000       174.0            60      +3             48      +3
    All zones                                          5,900    +380          4,500       0

    Earnings today:         Rp 15,252 an hour (change +7,051)
    Fares paid today:       Rp 87,576,000 an hour (change +35,842,000)
    Unserved today:         3,765 of 9,665 requests an hour (change -2,203)
    Over the target today:  Depok, Bekasi, Tangerang

**Today** is the same city, fleet and options, with every zone at its base fare, even one that's off
the step, under the floor or over the ceiling. A change is the report's number less today's, both as
they're shown. Earnings are after fuel and commission, and fares paid are each zone's whole fare
times its riders served. There's an `Offline` row if either side has drivers offline, and no change
in earnings if either side's whole fleet is. If today's market can't be balanced, or the comparison's
numbers are too large to show, the program says so, exits with 1 and prints no report.

## The model
The model describes a steady hour. A zone's fare is one flat price for any ride that starts there.
- **Requests** are `trips × (base fare / fare) ^ sensitivity`.
- **A wait** is the search for a driver, and then the driver's ride to the rider (`--pickup`, 2
  minutes). The search takes `minutes inside the zone / √(drivers waiting there)`.
- **Riders give up** as they search, so a share of `patience / (patience + search)` is served
  (`--patience`, 15 minutes). The wait that's shown is for a rider who holds on.
- **Drivers** stay where they drop a rider off, or ride empty to any other zone, whichever earns most
  in the long run. They weigh the fare less the commission, the fuel, the idle time and where the
  next ride will leave them. In balance they all earn the same, so there's one figure for earnings.
  They go offline rather than take home less than `--min-earnings` (Rp 1,000 an hour).

## How the fares are found
The search moves only free zones' fares, and every zone is free without `--hold`. Held fares are in
place from the start. A change of fares **works** if the market can still be balanced, and every zone
that met the target still does, held or free.

1. Fares start at the floor. Each rises until its zone meets the target, or it reaches the ceiling.
   With a fine step, they rise in longer strides, and then back off and rise again in shorter ones.
2. Each fare comes down a step at a time, for as long as that works and its zone meets the target.
3. Each short zone gets the lowest fare that works and meets its target, if there is one, since a
   high fare can leave too few riders to be worth waiting for. The fares that are tried start at the
   lowest allowed, and go up by one step, or by at most 5% where that's more.
4. The fares of zones that aren't short come down together, by the largest amount that works. Each
   stops at the lowest allowed. The amounts that are tried start at one step, and go up by one step,
   or by at most 5% where that's more.
5. If a free zone is still short, today's fares are tried, each rounded up to the step and then
   brought within the allowed fares. They're taken if they work and every free zone meets the target,
   even if some are higher or fewer riders are served.

Whenever stage 3, 4 or 5 changes a fare, the search goes back to stage 2. It ends when nothing
changes, and a free zone that's still short then stays at the ceiling.

Zones are always taken in order of name, compared character by character, ignoring case and the
spaces around them. The order of the zones file sets only the order in which they're printed.

## Limits
**The input**
- Rupiah are whole numbers, so 6.000 and 6000.5 are refused. `--fuel` may be 0, and any other amount
  has to be 1 or more.
- Trips, minutes and sensitivities may have decimals, and a dot is always a decimal point. So 1.295
  trips is a little over one trip.
- A base fare under Rp 1,000 is refused, since it may be a piece of an amount like 22,000. So is such
  a held fare, unless its file has only the two columns.
- Any other number that's split at a comma can be misread without a warning, if its row also leaves
  out a cell. Under a header that ends in `notes`, both `A,12000,0,5` and `A,12000,00,1.1` give a
  sensitivity of 0.
- There's no way to say that a pair has no road. With minutes like 9999, the market may not balance.

**The fares**
- Another set of fares might be cheaper, or leave fewer zones short. The search can miss a band of
  fares narrower than 5%, or a cure that moves several fares in a way that no stage tries.
- Renaming a zone, or giving another ceiling, even a lower one, can change the fares or which zones
  are short.
- A held fare may be higher than it needs to be, and no lower one is tried even if its zone is short.
  No fare rises for a held zone's wait, so free zones may draw its drivers away.

**The numbers**
- Each number is rounded by itself, and drivers are averages over the hour. So "no drivers", or a
  fleet that's all offline, can stand beside a rider served.
- A wait is rough in a zone with a tiny share of the city's rides, or where fuel takes nearly all
  that the commission leaves. It can be off by a few percent, or by far more if it's long, and such a
  zone may be said to meet a target that it just misses.

**The time**
- With options like the example's, 44 zones take about a second, 100 take six, and 200 take about a
  minute. With about half of them short, 100 take half a minute, and 200 take seven minutes.
- A fine step or a high ceiling can take 50 times as long, or more. Nothing is printed meanwhile.
- The search gives up if the fares haven't settled after 100,000 sets of them were tried.

## What's proved, and what's only tested
The **solver** is the part that works out the requests, rides, drivers, fares paid and fuel at one
set of fares. The proofs start from the input as it was read, take the solver's answers as they come,
and end at the cells of the tables.

### Only tested
No proof covers these jobs, though the proved rules rely on several of them:
- Reading the files and the options, with their defaults and refusals.
- Setting up the solver, and getting an answer from it that follows the model. A separate audit
  checks on generated cities, with a commission and without, that no driver could earn more by
  another plan, to within 0.1% and Rp 1 an hour.
- Working out each wait, and counting each driver in the right zone and column. A second audit checks
  every printed number against the files and the options.
- The order of the search's moves, and which one it takes when several work. With a coarse step, a
  plain search that's written from the five stages gives the same fares.
- Going on past a move in stages 2 to 5 that can't be balanced, and settling an ordinary city within
  the limit of tries.
- Giving the same numbers again when every zone is held at a report's fares.
- Turning the cells into text, the headings, the wording of errors, and the lines for earnings,
  unserved demand and fares paid.

### Checked on every run
The solver checks each of its answers. It's proved to return none that fails a check, and that the
checks catch a wrong answer is only tested.
- As many drivers leave each zone as are dropped off in it, and each ride has a driver who came for
  it. The errors together are within 0.001% of the rides, plus 0.0000001 a minute.
- The drivers come to the fleet before rounding, within 0.01% plus a thousandth of a driver.
- No zone has more rides than requests, or fewer than none.

### Proved
**The fares in every report**
- The search is given each option as it was read, and the same city whatever the order of its zones.
- Each fare is a multiple of the step, between the floor and the ceiling. A held zone keeps its fare,
  and is marked as held. No other zone is.
- None of the moves in stages 2 to 5 is left to make.
- Every zone that met the target when the fares first stopped rising still meets it.
- A zone misses the target exactly when its wait is shown as over it, or as "no drivers". It's then
  short if its fare is the highest allowed, and otherwise it's held and over the target.

**The numbers in every report**
- They come from the solver's answer for the fares that are shown, and the tables' cells hold them
  and their totals, with a line for each zone. The summary names just the zones that are short, and
  just those that are over the target.
- No count is negative, and no zone serves more riders than asked. Nobody is priced out unless the
  fare is above the base fare and the sensitivity is above 0.
- The driver counts, with those offline, add up exactly to the fleet.
- The commission is the given percent of the solver's fares paid. With the earnings and the fuel, it
  adds up to those fares for a working driver's hour, within Rp 1.60. That sum is proved for 0.1 to
  10^19 working drivers, with fares paid and fuel each from 0 to Rp 600 billion an hour.

**Every comparison**
- The report above it is just as it would be without one.
- Today's numbers come from the solver's answer for the base fares, and each plus its change is the
  report's number. Today's drivers, with those offline, add up exactly to the fleet.
- The table's cells hold those numbers, and the last line names just the zones that miss today.

**Every run**
- The search never goes past its limit of tries.
- If a file is refused, or the report or the comparison can't be worked out, the program exits with 1
  or 2 and prints no report. It doesn't exit with 0 if writing the report fails.

## Working on the code
Run `stet test` as you work. A change has to pass `stet prove --thorough` and then
`stet test --thorough --scripts`. The scripts in slow/ are run by hand, and NOTES.md has the rules
that must always hold.

| Job | Modules in src/ |
|-|-|
| The options and exit codes | main |
| Reading the files | input, sheet |
| What was asked | problem, city, tariff, numbers |
| The solver | equilibrium, market, pickups, potential, newton, matrix |
| Finding the fares | search, with its stages in search/ |
| The numbers that are shown | report, comparison, wait, demand, earnings, headcount, rounding |
| The text | report_layout, comparison_layout, cells |

A module's tests are beside it, and samples.tests has the cities that they share. Those of the whole
command are in src/command/, by subject.
