# Notes

## Rules that must always hold
1. Every fare in a report, held or free, is a whole multiple of the step, and is between the floor
   and the ceiling. Today's fares, in a comparison, are the base fares as they are.
2. A zone is called short of drivers exactly when its wait misses the target at the highest allowed
   fare. Only a held zone can miss at a lower fare, and it's called over the target.
3. Other fares work only if the market can be balanced at them, and every zone that met the target
   still does, held or free. Once fares have risen, the search moves only to fares that work, and
   never settles while one of these would, as README.md spaces and describes them:
   - a free zone's fare a step lower, if the zone meets the target there
   - a lower fare at which a short free zone meets the target
   - the same amount off all the free fares that aren't short
   - today's fares, if a free zone is short and every free zone meets the target at them
4. The driver counts that are shown add up exactly to the fleet. So do today's, with those offline.
5. No driver could earn more by waiting somewhere else, once the commission and the empty ride there
   are paid for.
6. Drivers don't appear or vanish: as many leave each zone as are dropped off in it.
7. Bad input, a market that couldn't be balanced, fares that don't settle, or a comparison that can't
   be made give an error that says so, and never a table of numbers. But if one of the four moves in
   rule 3 can't be balanced, the search goes on without it.
8. Reordering the rows of the zones file changes only the order in which zones are printed.
   Reordering those of the trips or the held fares changes nothing, and nor do lines of only spaces
   or tabs.
9. An amount of rupiah that's written with a thousands mark is refused, and never read as a smaller
   amount.
10. Every number in a report belongs to the fares that it shows, so holding every zone at those fares
    gives the same numbers again. No zone serves more riders than asked for a ride.
11. A held fare is never changed.
12. `--compare` changes nothing in the report above it, and each of today's numbers plus its change
    is the report's number.
13. The earnings, fuel and commission that are shown add up to what riders pay for a working driver's
    hour, apart from rounding.
14. A commission of 0 gives the same answer as none.

## Other rules
### Options and files
- A floor or a ceiling that isn't a multiple of the step is rounded inward, so "at the ceiling" means
  the highest multiple under it. If no multiple is between them, the options are refused.
- The target is given to a tenth of a minute, and has to be longer than `--pickup`.
- A second `--hold` is refused even if it names the same file.
- Zone names match whatever their case or the spaces around them. A repeated zone or pair, and an
  unknown zone, are refused. Other columns are ignored, even if they share a heading.
- A column with no heading still counts, so below the header `zone,fare,` a held fare under Rp 1,000
  is refused.
- A line of only spaces or tabs counts in line numbers. Inside a quoted cell, it's part of the cell.
  A short row with anything else in it, even a comma or a pair of quotes, is refused.
- A file of held fares may be empty, or only a header. But a header without `zone` and `fare` is
  refused even if no row follows, since it may be a held fare whose header was left out.

### The model and the search
- A fare below the base fare brings more requests than were counted.
- Drivers burn fuel on pickups, trips and empty rides, but not while they wait. Earnings are averaged
  over all of that time, for the drivers who aren't offline.
- The commission isn't rounded ride by ride.
- An empty ride takes the minutes in its own row, even if a way through another zone is quicker.
- Every set of fares that the search tries counts toward its limit, at any stage. The comparison's
  market doesn't.

### The report
- A wait is rounded up to a tenth of a minute, and the rounded wait is compared with the target. One
  that equals the target meets it. An excess of under 0.01% is the solver's error, and is ignored.
- A zone with no requests shows "no riders", and is never short. One with requests but next to no
  drivers shows "no drivers" in place of a wait.
- Driver counts are rounded by largest remainder, zones first, with ties going to the earlier name.
  So a zone can show 0 waiting and still have a long wait.
- Any commission above 0% is named beside the earnings, even if it rounds to Rp 0.
- If the report itself fails, that's the error that's given, with or without `--compare`.
- Fares paid today, or their change, are too large to show beyond about Rp 9.2 × 10^18.
