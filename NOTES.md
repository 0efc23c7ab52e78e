# Notes

## Open questions about the spec
None.

## Rules that must always hold
1. Every fare in a report, held or free, is a whole multiple of the step, and is between the floor
   and the ceiling. Today's fares, in a comparison, are the base fares as they are.
2. A zone is called short of drivers exactly when its wait misses the target at the highest allowed
   fare. A free zone misses at no other fare, and none of its lower fares, spaced as README.md says,
   would meet its target without making another zone miss, held or free. Nor is a free zone short
   where today's fares work, as README.md says. A held zone that misses at a lower fare is called
   over the target.
3. The driver counts that are shown add up exactly to the fleet. So do today's, with those offline.
4. No driver could earn more by waiting somewhere else, once the commission and the empty ride there
   are paid for.
5. Drivers don't appear or vanish: as many leave each zone as are dropped off in it.
6. Riders aren't overcharged: no free zone's fare could be a step lower without a zone, held or free,
   missing its target, also after a short zone's fare has come down. Nor could the free fares that
   aren't short come down together, by any of the amounts that README.md gives.
7. Bad input, a market that couldn't be balanced, or fares that don't settle give an error, and never
   a table of numbers. But if it's one zone's lower fare that can't be balanced, the same amount off
   all of them, or the search's try of today's, those fares just don't work, here and in rules 2 and
   6. A comparison that can't be made gives an error that says so, and no report.
8. Reordering the rows of the zones file changes only the order in which zones are printed.
   Reordering those of the trips or the held fares changes nothing.
9. An amount of rupiah that's written with a thousands mark is refused, and never read as a smaller
   amount.
10. Every number in a report belongs to the fares that it shows, and no zone serves more riders than
    asked for a ride.
11. Lines of only spaces or tabs never change a report.
12. A held fare is never changed, and holding every zone at the fares that a report shows gives that
    report's numbers again.
13. `--compare` changes nothing in the report above it, and each of today's numbers plus its change
    is the report's number.
14. The earnings, fuel and commission that are shown add up to what riders pay for a working driver's
    hour, apart from rounding.
15. A commission of 0 gives the same answer as none.
16. Bringing fares down, singly or together, never makes a zone miss a target that it met, held or
    free.

## Other rules
The owner has decided these, where the spec is silent:
- A zone's fare is one flat price for any ride that starts there.
- Fuel is priced by the hour on the road.
- Waits follow the law in README.md, with its defaults for `--pickup` and `--patience`.
- The platform keeps `--commission` percent of each fare, with no rounding ride by ride, and drivers
  keep the rest. A fare is always what the rider pays. Today has the same commission.
- Drivers go offline rather than earn less than `--min-earnings`, and are counted as offline.
- Earnings are one figure for the whole city.
- Less than half a driver gets no special treatment, and each number is rounded by itself.
- The search gives up after 100,000 tries. A short zone's lower fares count toward them, and so do
  each amount that's tried off the fares together, and today's fares.

The rest:
- A floor or a ceiling that isn't a multiple of the step is rounded inward, so "at the ceiling" means
  the highest multiple under it. If no multiple is between them, the options are refused.
- The target is given to a tenth of a minute, and has to be longer than `--pickup`.
- A wait is rounded up to a tenth of a minute, and the rounded wait is compared with the target. One
  that equals the target meets it. An excess of under 0.01% is the solver's error, and is ignored.
- A zone with no requests shows "no riders", and is never short. One with requests but next to no
  drivers shows "no drivers" in place of a wait.
- A fare below the base fare brings more requests than were counted, and prices nobody out.
- Drivers burn fuel on pickups, trips and empty rides, but not while they wait. Earnings are averaged
  over all of that time, for the drivers who aren't offline.
- Drivers choose where to wait, and whether to work, by what they take home. So `--min-earnings` is
  after fuel and commission, and a commission can change the fares, the waits and the driver counts.
- Any commission above 0% is named beside the earnings, even if it rounds to Rp 0.
- An empty ride takes the minutes in its own row, even if a way through another zone is quicker.
- Driver counts are rounded by largest remainder, zones first, with ties going to the earlier name.
  So a zone can show 0 waiting and still have a long wait.
- Zone names match whatever their case or the spaces around them. A repeated zone or pair, an unknown
  zone, and a missing pair are all refused. Other columns are ignored, even if they share a heading.
- A column with no heading still counts, so below the header `zone,fare,` a held fare under Rp 1,000
  is refused.
- A second `--hold` is refused even if it names the same file.
- A line of only spaces or tabs counts in line numbers. Inside a quoted cell, it's part of the cell.
  A short row with anything else in it, even a comma or a pair of quotes, is refused.
- A file of held fares may be empty, or only a header. But a header without `zone` and `fare` is
  refused even if no row follows, since it may be a held fare whose header was left out.
- The comparison's market isn't one of the search's 100,000 tries. If the report itself fails,
  that's the error that's given, with or without `--compare`.
- Fares paid today, or their change, are too large to show beyond about Rp 9.2 × 10^18.
