# Reviews

## 2027-01-07, after `--balance`
No bug was found beyond the gaps that README.md and NOTES.md already name. Those that could hurt a
user are below.

### For the owner to decide
1. **A sorted file can be badly mispriced, with no warning, even with `--balance`.** The last fifth
   is held back, and isn't counted in balancing (the open question in NOTES.md). This file has a
   million trips, and its 50,000 claims come first. With `n >= 950000`, they come last.

       awk 'BEGIN { print "district,hour,weather,road,claim"
         for (n = 0; n < 1000000; n++) print 1 + n % 997 "," n % 24 ",clear,street," (n < 50000) }'

   Fitted, saved and priced, the file's chances add up to these totals, and every run exits with 0:

   | Options | Claims first | Claims last |
   |-|-|-|
   | none | 138 | 1 |
   | `--balance` | 62,499 | 1 |
   | `--balance --test-trips 1` | 50,000 | 49,999 |

   The model that expects 138 claims reports a log loss of 0.000138, which looks excellent. The only
   sign of trouble is a 0 in the report's claims column. Other orders do less harm. With
   `--balance`, 1,250,000 trips sorted by district were 0.8% over, and 4.1% under in reverse order.
   Should balancing count the whole file, or should the report warn of such a split?
2. **Trips can still be lost in two unlikely ways,** though the ticket says never. Both exit with 0.
   - Start `--from t.csv --save link --epochs 200000` on 200 trips, and point `link` at t.csv while
     it's fitting. The model replaces the trips.
   - Name the trips `.m.af63e04c8601f358.saving~`, which is the hidden file of a save to `m`. Fit
     them with `--save m`, and they're deleted.

### What was tried
- 800 generated fits, with and without `--balance`, against a separate version in Python. They had
  sorted and identical trips, no claims or only claims, and 1 to 100,003 slots. The private slots,
  collisions, errors and prices agreed. Balancing changed only the bias, and no nearby bias that was
  tried was closer.
- 10,000 odd or damaged files of trips, each fitted and priced, against a separate parser. The
  values, the refusals and their line numbers agreed. Also UTF-16, a file cut short, the same file
  twice, 80 MB values, and pricing the program's own output.
- About 40 ways to name the files, with links, `..`, trailing slashes, /dev/stdin and repeated
  options. No name for the trips' file let a save replace it.
- A small model cut at every length and changed at every byte, a kill during a save, four saves at
  once, and full or closed output.
- Ten million trips spread over a million districts, which gave 46 million features. Fitting took
  31 s and 2 GB, far more than README.md's example, and pricing took 3 s. With a private slot for
  every feature that collides, fitting took 79 s and 5.3 GB.

## 2027-01-07, a second review
This one looked where the first didn't, and found two bugs.

### Bugs
1. **Ten million trips that have been through `sort` give a badly wrong model, and a report that
   looks normal.** In this file every trip has a 5% chance of a claim, and district 1 has a tenth of
   the trips.

       { echo district,hour,weather,road,claim
         awk 'function r(n) { x = x * 48271 % 2147483647; return x % n }
           BEGIN { x = 1; OFS = ","; split("clear drizzle storm fog", w)
             split("street avenue highway cobbles dirt", o)
             for (n = 0; n < 10000000; n++)
               print int(1001 ^ (r(1e6) / 1e6)), r(24), w[1 + r(4)], o[1 + r(5)], (r(20) == 0)
           }' | LC_ALL=C sort
       } > trips.csv
       risktable --from trips.csv --save m
       risktable --predict trips.csv --model m > priced.csv

   The chances should be near 0.05, as they are without `sort`, where they run from 0.03 to 0.08.
   With it they reach 0.67, and district 1, whose trips were all trained on, is charged nearly nine
   times too much. Every run exits with 0, and none warns. The chances add up to these totals:

   | | All trips | District 1 | Districts over 500 |
   |-|-|-|-|
   | The real claims | 499,963 | 50,101 | 50,002 |
   | Not sorted | 498,514 | 50,616 | 49,769 |
   | Sorted | 934,602 | 436,007 | 40,866 |
   | Sorted, `--balance` | 432,324 | 231,089 | 16,099 |
   | Sorted, `--balance --test-trips 1` | 499,963 | 277,846 | 16,515 |

   This isn't the first review's question 1. The training and held-back trips both have 5.0% claims,
   and the log loss is 0.199696, against 0.199414 when not sorted. (With `--balance` it's 0.221987.)
   Balancing the whole file makes the total exact, and leaves the districts' prices far off.

   Sorted by the first four columns alone (`sort -s -t, -k1,4`), district 1 is only 5% over. With
   1,250,000 trips and a plain `sort`, it's 41% over. The ticket says that runs without `--balance`
   keep their answers, so a fix that changes those needs the owner's word.
2. **A save through /dev/fd that fails or is killed destroys the earlier model.** Few users would
   name a model this way. In bash:

       risktable --save m
       (ulimit -f 4; risktable --save /dev/fd/3/m 3< .)

   `m` should be left as it was, by README.md and rule 10 of NOTES.md, and with `--save m` it is.
   Here the run exits with 1, but `m` is cut from 12,312 bytes to 4,096, and no longer opens.
   `--save /dev/fd/3 3>> m` does the same. A kill during a save to /dev/fd/3/m, with
   `--slots 50000000`, left `m` empty.

### For the owner to decide
1. **Should `--save` refuse to replace a file that isn't a model?** Both of these replace the trips
   with a model, and exit with 0:
   - `cat t.csv | risktable --from /dev/stdin --save t.csv`. The ticket says that a run never
     overwrites the trips that it reads, and README.md's two exceptions don't include a pipe.
   - `risktable --save t.csv`, typed in place of `--from t.csv`.
2. **Should a repeated `--from` be refused?** `--from a.csv --from b.csv` is accepted, but only the
   last one counts, and nothing says so.

### What was tried
- Prices by district, weather and road against the real claims, for 1,250,000 trips in eight orders,
  and by district for ten million in four.
- A 4.6 GB file of trips. It gave the same model and prices as the same trips without their notes,
  every row came back, and a bad byte in its last line was placed correctly. Also a 4.4 GB model,
  which gave the reported log loss, a million columns, and districts that are multiples of 1024.
- Balancing 200 million trips, 100 million epochs, and the largest `--top` and `--seed`.
- Pricing 929 times while the model was being saved, and 1,000 times while the trips were being
  replaced or rewritten. No run mixed two files.
- Slow and non-blocking pipes, a named pipe, a terminal, and signals while fitting and printing.
- Saving to a folder, a pipe, a dangling link, standard output and a private file, under a limit on
  file size, and with long names or ones that aren't UTF-8.
- 60 trips chosen to clash in the exact table. Their 5 KB model takes 1.2 GB to fit or open, but no
  real file would have such trips.
- Two ditto marks, each a bare `"`, in a column of notes. The 15,000 rows between them become one
  value, and aren't fitted. That's valid quoting, and a spreadsheet wouldn't write them that way.
