# Notes

## Open questions about the spec
- **Should a zone be called short if a much lower fare would meet its target?** A fare climbs while
  its zone misses the target, and then comes down only while the next step works. But a high fare can
  put off so many riders that drivers stop waiting for them. So in about 1 drawn city in 100, a zone
  is left short at the ceiling, though a lower fare there would meet the target and leave no other
  zone short. That follows the spec's words. The alternative is to try each lower fare for a short
  zone, which is slower and changes those cities' fares. Here A is short at Rp 40,000, and would meet
  the target at Rp 17,500:

      zones: A,9000,2.3  B,12000,2.5
      trips: A,A,12.7,13  A,B,5.7,50  B,A,159.9,50  B,B,0,13
      --fleet 161 --fuel 3000 --floor 8000 --ceiling 40000 --step 500 --target-wait 9.6
      --patience 30 --min-earnings 15000

- **How should less than half a driver be shown?** Drivers are averages, and each number is rounded by
  itself. So a zone can say "no drivers" beside 1 rider served or 1 driver counted, and the earnings
  can say that the whole fleet is offline beside a rider served. The alternative is to print the wait
  and the earnings whenever a rider or a driver is shown.

## Rules that must always hold
1. Every fare is a whole multiple of the step, and is between the floor and the ceiling.
2. A zone is called short of drivers exactly when its wait misses the target, and only once its fare
   can go no higher.
3. The driver counts that are shown add up exactly to the fleet.
4. No driver could earn more by waiting somewhere else, once the empty ride there is paid for.
5. Drivers don't appear or vanish: as many leave each zone as are dropped off in it.
6. Riders aren't overcharged: no fare could be a step lower without a zone missing its target.
7. Bad input, a market that couldn't be balanced, or fares that don't settle give an error, and never
   a table of numbers.
8. Reordering the rows of either file changes only the order in which zones are printed.
9. An amount of rupiah that's written with a thousands mark is refused, and never read as a smaller
   amount.
10. Every number in a report belongs to the fares that it shows, and no zone serves more riders than
    asked for a ride.

## Other rules
The owner has decided these, where the spec is silent:
- A zone's fare is one flat price for any ride that starts there.
- Fuel is priced by the hour on the road.
- Waits follow the law in README.md, with its defaults for `--pickup` and `--patience`.
- There's no commission, so drivers keep the whole fare.
- Drivers go offline rather than earn less than `--min-earnings`, and are counted as offline.
- Earnings are one figure for the whole city.

The rest:
- A floor or a ceiling that isn't a multiple of the step is rounded inward, so "at the ceiling" means
  the highest multiple under it. If no multiple is between them, the options are refused.
- The target is given to a tenth of a minute, and has to be longer than `--pickup`.
- A wait is rounded up to a tenth of a minute, and the rounded wait is compared with the target. One
  that equals the target meets it. An excess of under 0.01% is the solver's error, and is ignored.
- A zone with no requests shows "no riders", and is never short. One with requests but next to no
  drivers shows "no drivers" in place of a wait.
- A fare below the base fare brings more requests than were counted, and prices nobody out.
- Drivers burn fuel on pickups, trips and empty rides, but not while they wait. Earnings are averaged
  over all of that time, for the drivers who aren't offline.
- An empty ride takes the minutes in its own row, even if a way through another zone is quicker.
- Driver counts are rounded by largest remainder, zones first, with ties going to the earlier name.
  So a zone can show 0 waiting and still have a long wait.
- Zone names match whatever their case or the spaces around them. A repeated zone or pair, an unknown
  zone, and a missing pair are all refused. Other columns are ignored, even if they share a heading.
- A base fare under Rp 1,000 is refused if it and the cell beside it spell one amount, as `12,000`
  does. If they really are two numbers, a space after the comma says so.
