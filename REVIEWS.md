# Reviews

## 2027-01-08, of 8730b15
Two bugs were found. The program wasn't changed.

### Bug 1: a base fare of `22,000.00` is read as Rp 22
It takes a row that also leaves out a last cell, such as its notes. `22000.00` is read correctly.

    sed '1s/$/,notes/; 2,$s/$/,/; s/^Bekasi.*/Bekasi,22,000.00,1.1/' example/zones.csv > tmp/z.csv
    tmp/main tmp/z.csv example/trips.csv --fleet 4500 --fuel 6000 \
      --floor 10000 --ceiling 35000 --step 500 --target-wait 5 --compare

**The right answer** is exit 2 and no report, as it is for `Bekasi,22,000,1.1`. By rule 9 in
NOTES.md, rupiah with a thousands mark are refused, and never read as a smaller amount.

**The program** exits with 0 and no warning, and Bekasi's fare today is 22. The report looks
plausible, but it calls Bekasi short at Rp 35,000, and gives earnings of Rp 26,914. With the file as
it was meant, Bekasi meets the target at Rp 32,000, and earnings are Rp 23,725.

### Bug 2: fares that could all come down together are left high

    printf '%s\n' zone,base_fare,price_sensitivity \
      A,22000,1 B,12000,0.5 C,29000,1 D,29000,1.5 > tmp/z.csv
    printf '%s\n' from,to,trips_per_hour,minutes \
      A,A,27,9 A,B,19,48 A,C,1,45 A,D,218,24 B,A,249,47 B,B,51,12 B,C,56,64 B,D,223,32 \
      C,A,91,36 C,B,83,59 C,C,45,7 C,D,14,49 D,A,8,23 D,B,50,34 D,C,17,53 D,D,84,6 > tmp/t.csv
    tmp/main tmp/z.csv tmp/t.csv --fleet 740 --fuel 15000 --floor 8000 --ceiling 60000 \
      --step 500 --target-wait 15 --commission 25 --min-earnings 10000

| | A | B | C | D | Served/h | Misses the target |
|-|-|-|-|-|-|-|
| The program's fares | 23,000 | 35,500 | 38,500 | 16,000 | 808 | no zone |
| Each Rp 7,000 lower, by `--hold` | 16,000 | 28,500 | 31,500 | 9,000 | 1,447 | no zone |

**The right answer** has fares about as low as the second row's. README.md says that "free fares that
can't come down one at a time are brought down together", and the program itself finds fares like
those with `--step 250`. (README.md also warns that another set of fares might be cheaper. I count
this as a bug since it's the very move that's promised.)

**The program** gives the first row, which serves 44% fewer riders.

It also misses a single step. Take the zones `A,14000,1.2 B,12000,1` and the trips
`A,A,40,12 A,B,42,80 B,A,100,75 B,B,81,5`, with the options above but for `--fleet 409 --fuel 6000
--target-wait 4 --commission 20`. It gives 13,500 and 27,500, though both zones meet the target at
13,000 and 27,000. Of 1,627 drawn cities with no short zone, 13 had fares that could all come down,
most by one step.

### For the owner to decide
These follow from gaps that README.md or NOTES.md names, so they aren't counted as bugs.
1. **Should other numbers that are split at a comma be refused too?** Only fares are checked. Under a
   header that ends in `notes`, the zone `A,12000,0,5` gets a sensitivity of 0, and the trip
   `A,A,1,295,10` is 1 trip of 295 minutes. `1.295` trips is about one trip. None gets a warning, and
   `0,5` and `1.295` are how Indonesians write 0.5 and 1,295.
2. **May a higher ceiling make more zones short?** Take the zones `A,13000,1.2 B,9000,1`, the trips
   `A,A,3,5 A,B,4,31 B,A,10,31 B,B,8,14`, and `--fleet 102 --fuel 3000 --floor 10000 --step 500
   --target-wait 5 --commission 30 --min-earnings 15000`. With `--ceiling 60000` both are short, but
   with 30000, A meets the target at 22,000. The cure needs two fares to move. A lower ceiling cured
   a zone, and made no other short, in 76 of 4,000 drawn cities.
3. **May a zone's name double its fare?** Take the zones `A,13000,1.2 B,19000,1.5 C,17000,0.3`, the
   trips `A,A,157,11 A,B,64,35 A,C,219,44 B,A,61,34 B,B,92,15 B,C,78,33 C,A,29,55 C,B,16,35 C,C,93,8`,
   and `--fleet 4025 --fuel 10000 --floor 8000 --ceiling 100000 --step 500 --target-wait 8
   --commission 10 --min-earnings 30000`. C's fare is 16,000. Rename them Z, Y and X, and it's 8,000.
4. **Should the report warn that a tiny zone's wait is rough?** With about 1 trip an hour beside a
   zone of 100,000, a wait of 349 minutes was shown as 136.4. In 5 of 1,000 such cities, the zone was
   said to meet a target that it just misses, at worst with 15.0 shown for 15.4.
5. **Are minutes acceptable for a large city?** 200 zones took 41 s, or 269 s with 47 of them short.
   That's within what README.md says, but nothing is printed meanwhile.

### What else was tried, with no bug found
- 20,000 drawn cities with `--compare`, and commissions from 0 to 99. They included identical zones,
  islands, one-way trips, zones with no riders, a step of Rp 1 and ceilings near Rp 1 billion. None
  failed, and earnings kept to `--min-earnings`, within README.md's tolerance.
- 2,000 cities of two zones, against a separate solver of README.md's model. Waits, verdicts, riders
  served and earnings agreed.
- 4,000 cities with their rows shuffled, with their own fares held, and with drawn fares held.
- Every fare of a nearly served short zone, in small drawn cities, for a cure that the 5% spacing
  skips, and one city where fuel takes nearly all of the pay. Neither gap gave a wrong answer.
- Odd percents and targets, a byte order mark, line ends, stray quotes, repeated headers, control
  characters in names, pipes, a folder for a file, a full disk, and slow/endless.sh.

## 2027-01-08, of 8ae28e0
A second review of the same code, which looked where the first didn't. One more bug was found, and
the two above are still open. The program wasn't changed.

### Bug 3: bringing fares down together makes a zone short of drivers

    printf '%s\n' zone,base_fare,price_sensitivity \
      A,11000,1.4 B,28000,1.4 C,12000,0.8 > tmp/z.csv
    printf '%s\n' from,to,trips_per_hour,minutes A,A,1642,11 A,B,203,39 A,C,690,45 \
      B,A,682,43 B,B,312,9 B,C,287,100 C,A,1386,50 C,B,172,82 C,C,3626,6 > tmp/t.csv
    tmp/main tmp/z.csv tmp/t.csv --fleet 12081 --fuel 0 --floor 5000 --ceiling 25000 \
      --step 100 --target-wait 7 --min-earnings 20000

| | A | B | C | B's wait | Served/h | Short of drivers |
|-|-|-|-|-|-|-|
| The program's fares | 5,900 | 25,000 | 8,500 | 15.3 | 11,469 | B |
| Fares that its search had, and gave up | 5,600 | 25,000 | 9,100 | 7.0 | 13,205 | no zones |
| Rising from the floor a step at a time | 8,500 | 23,100 | 12,000 | 5.0 | 9,956 | no zones |
| The program's, with `--step 500` | 7,000 | 23,500 | 11,000 | 6.2 | 11,101 | no zones |

`--hold` shows each row. The second came from a trace in a scratch copy of the program.

**The right answer** has no zone short. SPEC.md says that fares are adjusted until waits meet the
target, and the search got there. Under README.md's rules for free zones, fares rise as in the third
row, and then come down only where no zone would miss. (README.md also warns that other fares might
leave fewer zones short. I count this as a bug since the search had such fares in hand, and the
owner has already called a needless shortage a fault, in the ticket of 58e1345.)

**The program** exits with 0 and calls B short, at over twice the target wait, so a team would go
recruiting drivers. It gave up the second row to save Rp 300 on the three fares together.

Of 8,000 drawn cities of 2 to 8 zones, this left a zone short in 13 with `--step 100`, in 3 with
250, and in none with 500. At worst, a zone that had met a target of 15 minutes was left with 208.2.

### For the owner to decide
These are numbered on from the list above.

6. **Should a second `--hold` be refused?** With `--hold a.csv --hold b.csv`, the first file is
   ignored without a warning, and its zones get other fares. Other options also take their last
   value.
7. **Should a plan be checked against today's fares before a zone is called short?** Take the zones
   `A,8000,1.6 B,8000,1.6`, the trips `A,A,55,9 A,B,0,87 B,A,0,88 B,B,145,8`, and `--fleet 115
   --fuel 3000 --floor 5000 --ceiling 100000 --step 500 --target-wait 4 --commission 10 --compare`.
   A is short at Rp 100,000, with 1 rider an hour. But the same output shows that today's fares,
   which are allowed, meet the target in both zones. It's the gap of question 2, seen in 1 of 4,000
   cities.
8. **Should there be a way to say that a pair has no road?** Every pair needs minutes, so a team may
   write 9999. Take the zones `A,8000,0.9 B,8000,0.9`, the trips `A,A,33,11 A,B,0,9999 B,A,1,70
   B,B,166,4`, and `--fleet 7 --fuel 12000 --floor 10000 --ceiling 100000 --step 500 --target-wait
   10 --min-earnings 20000`. It exits with 1, since "the market couldn't be balanced". So did 82 of
   5,276 cities with 9999 or 99999 for each pair without trips. None failed with 999, or where only
   pairs without trips in either direction had such minutes.
9. **Should a fare's decimal comma be refused, with those of question 1?** Under a header that ends
   in `notes`, the example's `Bekasi,22000,00,1.1` gets a sensitivity of 0. Bekasi is then called
   short, with exit 0.

### What else was tried, with no bug found
- 6,000 drawn cities of up to 20 zones, with `--pickup` from 0 to 3.5, `--patience` from 1 to a
  million, sparse trips, and trips inside a zone as short as 0.001 minutes. Only question 8's
  failed.
- 2,044 cities of three zones, against a separate solver. Six disagreed on a wait, all with trips
  inside a zone of 0.1 minutes or less, at worst 4.9 minutes against 2.8, or "no drivers" against
  48. None changed a verdict, and I didn't settle which solver is nearer. Mine failed on 87 more.
- 4,000 cities at steps of 1,000, 500, 100 and 1, and with a fifth more drivers. None ran out of
  tries, and more drivers never just added to the short zones.
- 400 cities of 12 to 44 zones, most with a step of 1 or 100. All settled, the slowest in 23 s. 600
  zones, all held, took 5 s with `--compare`.
- About 130 odd inputs: other spellings of rupiah and of a missing fare, semicolons, UTF-16, an
  unclosed quote, a file given twice over or in another's place, and zones named `Fleet` or `Bekasi,
  Timur`. A file that's cut short inside its last number is read as it stands, without a warning.
