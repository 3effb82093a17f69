# Reviews

## 2027-01-07, after `--balance`
No bug was found beyond the gaps that README.md and NOTES.md already name. Those that could hurt a
user are below.

### For the owner to decide
1. **A sorted file can be badly mispriced, with no warning, even with `--balance`.** The last fifth
   is held back, and isn't counted in balancing (the open question in NOTES.md). This file has a
   million trips, and its 50,000 claims come first. With `n >= 950000`, they come last.

       awk 'BEGIN { print "district,hour,weather,road,claim"
         for (n = 0; n < 1000000; n++) print 1 + n % 997 "," n % 24 ",clear,street," (n < 50000) }'

   Fitted, saved and priced, the file's chances add up to these totals, and every run exits with 0:

   | Options | Claims first | Claims last |
   |-|-|-|
   | none | 138 | 1 |
   | `--balance` | 62,499 | 1 |
   | `--balance --test-trips 1` | 50,000 | 49,999 |

   The model that expects 138 claims reports a log loss of 0.000138, which looks excellent. The only
   sign of trouble is a 0 in the report's claims column. Other orders do less harm. With
   `--balance`, 1,250,000 trips sorted by district were 0.8% over, and 4.1% under in reverse order.
   Should balancing count the whole file, or should the report warn of such a split?
2. **Trips can still be lost in two unlikely ways,** though the ticket says never. Both exit with 0.
   - Start `--from t.csv --save link --epochs 200000` on 200 trips, and point `link` at t.csv while
     it's fitting. The model replaces the trips.
   - Name the trips `.m.af63e04c8601f358.saving~`, which is the hidden file of a save to `m`. Fit
     them with `--save m`, and they're deleted.

### What was tried
- 800 generated fits, with and without `--balance`, against a separate version in Python. They had
  sorted and identical trips, no claims or only claims, and 1 to 100,003 slots. The private slots,
  collisions, errors and prices agreed. Balancing changed only the bias, and no nearby bias that was
  tried was closer.
- 10,000 odd or damaged files of trips, each fitted and priced, against a separate parser. The
  values, the refusals and their line numbers agreed. Also UTF-16, a file cut short, the same file
  twice, 80 MB values, and pricing the program's own output.
- About 40 ways to name the files, with links, `..`, trailing slashes, /dev/stdin and repeated
  options. No name for the trips' file let a save replace it.
- A small model cut at every length and changed at every byte, a kill during a save, four saves at
  once, and full or closed output.
- Ten million trips spread over a million districts, which gave 46 million features. Fitting took
  31 s and 2 GB, far more than README.md's example, and pricing took 3 s. With a private slot for
  every feature that collides, fitting took 79 s and 5.3 GB.
