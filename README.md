# risktable

risktable estimates the chance that a motorcycle courier's trip ends in an insurance claim. It fits
a small logistic model to past trips, reports how well that model predicts, and can save it to price
new trips later.

A trip has 15 features, which are all the combinations of its district, hour, weather and road type.
There are too many features to list, so they're hashed into the shared slots of one fixed array of
weights, where they collide. A second pass moves the most frequent colliding features into a small
exact table, which gives each a private slot, and the model is fitted again. Both models are then
tested on trips that were held back from training.

## A first example

Run these commands from the top of the project. They build the program, and write a file of ten past
trips and a file of two new ones.

```sh
stet build -o tmp/risktable
cd tmp

cat > trips.csv <<'END'
district,hour,weather,road,claim
7,12,clear,street,0
7,19,storm,cobbles,1
31,8,clear,avenue,0
7,12,drizzle,street,0
31,19,storm,dirt,1
31,12,clear,street,0
7,8,fog,avenue,0
7,19,clear,street,0
31,19,storm,cobbles,1
7,8,clear,street,0
END

cat > new.csv <<'END'
courier,district,hour,weather,road
Ana,7,12,clear,street
Bruno,31,19,storm,cobbles
END
```

Now fit a model to the past trips, save it, and use it to price the new ones. With so few trips, it
helps to go over them 20 times and not the usual two.

```sh
./risktable --from trips.csv --epochs 20 --save claims.model > report.txt
./risktable --predict new.csv --model claims.model
```

The last command prints each new trip with its chance of a claim:

    courier,district,hour,weather,road,chance
    Ana,7,12,clear,street,0.156269
    Bruno,31,19,storm,cobbles,0.472397

`./risktable --help` lists all the options, with their defaults and ranges.

## Reading the report

Every fit prints a report. Ten trips are too few to show much, so run `./risktable` with no options,
which makes up its own trips from a seed and prints this:

    Trips               trips  claims
      for training  1,000,000  50,823
      held back       250,000  12,634

    Error on held-back trips  log loss  Brier score
      average claim rate      0.200091     0.047982
      shared slots only       0.189647     0.046718
      with private slots      0.188833     0.046606
      true odds               0.183780     0.046030

    Collisions among 423,176 features   before    after
      shared slots                       2,048    2,048
      private slots                          0      512
      collisions                       421,128  420,616
      slots with a collision             2,048    2,048
      features that collide            423,176  422,664
      their share of all uses          100.00%   45.80%

    Most frequent with a private slot    trips   weight
      clear                            500,307  -0.4105
      street                           375,750  -0.3121
      drizzle                          250,249  -0.0009
      avenue                           249,279  -0.1013
      clear, street                    188,092   0.0214

    Most frequent that still collide  trips  slot  shared with
      23h, cobbles                    2,961   138          204
      21h, fog, street                2,959  1808          213
      02h, street                     2,958    23          201
      12h, fog, avenue                2,955  1224          215
      10h, clear, cobbles             2,951  1516          193

Lower errors are better. "Average claim rate" predicts the same for every trip, and "true odds" are
the ones that the trips were made up from, which no model can expect to beat. Collisions are counted
in the training trips. A slot with n features has n - 1 collisions, and a use is one trip having one
feature. So above, 512 private slots take over half of all uses out of the crowded slots.

This run has room to end every collision:

    ./risktable --districts 20 --slots 16384 --private-slots 8000 --top 10

## Everyday use

### Files of trips
A file of trips is comma-separated UTF-8, with quoted values as a spreadsheet writes them. It may
have either line ending, a byte-order mark, empty lines and no last line ending. Its header names
these columns once each, in any order, among any others:

| Column | Values |
|-|-|
| `district` | 1 to 1048575 |
| `hour` | 0 to 23 |
| `weather` | clear, drizzle, storm or fog |
| `road` | street, avenue, highway, cobbles or dirt |
| `claim` | 0 or 1. `--predict` doesn't need or check it. |

Numbers are digits alone, and may have leading zeros. Names and words have to match exactly. One
fault refuses the whole file, and the message gives the first:

    risktable: trips.csv: line 5: hour has to be a number from 0 to 23

### Fitting
`--from FILE` holds back the file's last `--test-trips` trips, or else its last fifth, rounded
up. At least one has to be left for training. The report has no "true odds" row. `--from` can't be
used with `--trips`, `--districts` or `--seed`.

If the claims are split lopsidedly, one line on standard error says so:

    risktable: warning: trips.csv: the claim rate is 0.00% (0 of 800,000) in the training trips, but 25.00% (50,000 of 200,000) in those held back

A part's share is the file's claims times its fraction of the file's trips. The warning comes if the
training or held-back claims differ from their share by more than a quarter of it, and also by more
than 30. It changes no report, saved model or exit code. Only claims are compared, so a sorted file
can still hold back whole districts or kinds of weather, with no warning.

### Balancing
`--balance` moves each model's bias, once it's fitted, until the training trips' chances add up
to the number of claims that they had, as closely as a 32-bit bias allows. It works on made-up trips
too. If the training trips have no claims, or nothing but claims, the models stay as fitted. The
report gives the balanced models' errors, and `--save` writes the balanced model.

Held-back trips aren't counted, so a whole file's total can still be off. `--balance --test-trips 1`
counts all but one trip, and leaves the reported errors meaningless.

### Saving
`--save MODEL` writes the model with private slots before the report is printed, whether the trips
were read or made up. It replaces an earlier model only once the new one is whole, and refuses to
replace a file that's neither empty nor a model. [More about saving](#more-about-saving) has the
rare cases.

### Pricing
`--predict FILE --model MODEL` takes no other option. It prints the file's header and rows with
a last column, `chance`, to six decimal places. The other values are as they came, and are quoted
only if they have a comma, a quote or a line break. Lines end with a line feed. A feature that
training never saw uses its shared slot. A model that's damaged is refused.

### Exit codes
A bad option exits with 2, and so does one that's given two values, even equal ones. A file that's
refused, or can't be read or written, exits with 1, is named on standard error, and leaves standard
output empty. So does a file that `--save` would destroy. Output that can't be written exits with 1
too.

## Details

### Time and memory
On four cores, the default run takes 0.4 s and 37 MB, and 200 million trips take a minute and 2.6
GB. Each trip is held in 8 bytes, and takes 4 more while the trips are put in order. The second pass
counts every feature that occurs, at about 45 bytes each, though the fitted model doesn't need those
counts. Each shared slot takes up to 12 bytes. Sizes aren't checked against the machine's memory,
and running out ends the run.

A file is read whole into memory, and `--predict` holds its output there too, until the last row has
been checked. Ten million trips in a 300 MB file take 3 s and 380 MB to fit, and 2 s and 670 MB to
price. With `--save`, each shared slot takes up to 16 bytes. `--balance` adds about a second to that
fit, and needs 8 more bytes for each training trip.

### The order of training
The order of the training trips doesn't matter. The n of them are ranked by district, hour, weather,
road and claim, and numbered from 0. Every epoch takes numbers 0, s, 2s and so on, modulo n, where s
is the first whole number above 0.618034 × n that has no common factor with n.

### More about saving
A model takes 24 bytes, plus 4 for each shared slot and 8 for each private slot in use.
src/model_file.stet gives the format.

A save only replaces an ordinary file that's empty or begins with a model's signature, `risktbl1`,
even if the rest is damaged. Any other is refused before anything is fitted. So is one that can't be
read, and the file that `--from` reads, by any path or link. Trips whose header begins with the
signature count as a model, so they're replaced unless `--from` reads them.

A save that's killed may leave a hidden file, `.MODEL.….saving~`. The next save removes that if it's
empty or begins with the signature, and otherwise leaves it alone. If it's the file that `--from`
reads, the run is refused. None of these checks sees a file or a link that changes during the run,
so trips can still be lost that way.

A file can't be replaced whole by a name in /dev, such as /dev/fd/3/m. Such a name is refused unless
it's in /dev/shm or leads to a device or a pipe.

## What's proved
These hold for every run that finishes. That a run does finish isn't proved, and nor is anything
under [What's only tested](#whats-only-tested).

**One weight for each feature**
- A trip is split into each combination of its conditions exactly once, and nothing else.
- A feature's weight is found in its private slot if it has one, and otherwise in the slot that it
  hashes to. No other feature is ever sent to a private slot, even one that training never saw.
- A trip's log odds of a claim are the bias plus that one weight for each of its features.
- Training on a trip adds the same amount to the bias and to each feature's weight, and changes no
  other weight. So a slot that two of the trip's features share gets it twice.

**Private slots**
- The second pass finds every feature of the training trips and no other, with its true count.
- If two of those features still share a weight, the table is full of features that are more
  frequent than both, or that win the tie by district, hour, weather and road.
- Each private slot holds a different feature of the training trips, which would otherwise still be
  sharing. The table never holds more than it has room for.

**The order of training**
- Every epoch learns from each training trip exactly once, in the order given above, and from no
  other trip.
- The same training trips in any order, with the same held-back trips and settings, give the same
  report and the same saved model, byte for byte.

**Balancing**
- With `--balance`, each model is the fitted one, balanced on the training trips. Without it, each
  is exactly as fitted.
- Balancing changes no weight or slot. With no claims, or nothing but claims, it changes nothing.
- Otherwise the training trips' chances add up to their claims, to within one step of the 32-bit
  bias, provided that the lowest possible bias expects too few claims and the highest expects
  enough.
- Nothing is promised about the total for any other trips, or for a whole file.

**Held-back trips**
- Given the same training trips and settings, the weights, the bias and the choice of slots are
  exactly the same, whatever trips are held back. So is the saved model, byte for byte, whether the
  trips were read or made up.
- Making up more trips never changes the earlier ones, so `--test-trips` can't change the training
  trips.
- Errors are measured on the held-back trips and no others, and no model is fitted to those trips
  first.

**Files of trips**
- If `--from` accepts a file, its header names each needed column once, and every row has as many
  values as the header. Each row below the header becomes exactly one trip, in order, with the
  values that are written in those columns. What counts as a row is defined by Stet's csv library.
- The last `--test-trips` of those are held back, or else the last fifth, rounded up.
- A file that's fitted gets one warning if its split is lopsided, by the rule above, and otherwise
  none.

**Saved models**
- With `--save`, the model with private slots is turned into bytes, and exactly those bytes are
  handed over to be written to that path. There's no report unless that succeeds. Their size is as
  given above.
- Nothing is written in place unless it was just found to be a device or a pipe. Any other save uses
  the library call that replaces a file whole or not at all.
- With `--from` and `--save`, nothing is fitted or saved unless a check has found that they name
  different files.
- Nothing is fitted or saved until the file at that path has passed the check of its first bytes.
  Trips can still be lost in the two ways that [More about saving](#more-about-saving) gives.
- A saved model opens, and gives every trip exactly the chance that it gave before, provided that
  its weights and bias are finite.
- A saved model is refused if it's cut short or lengthened, or has any one byte changed.

Those last two are proved of the code that turns a model into bytes and back, and not of the
`--predict` command that uses it.

**The report's numbers**
- Once a fit's options are read, each is passed on unchanged. Both models are fitted to all the
  training trips, for as many epochs as were asked for, and the first has no private slots.
- The counts of trips and claims are the true ones, both for training and held back.
- For each model, the counts of collisions, of slots with one, of features that collide and of their
  uses are the true ones for the training trips. So is the list of the most frequent that still
  collide, with each one's slot and how many it's shared with. A feature that only the held-back
  trips have isn't counted, and may share a slot even when no collision is reported.
- These proofs stop before the numbers are turned into text.

## What's only tested
Tests check everything in this list, and no proof covers it.

**Training and private slots**
- The first bias, the learning rate and the size of each step are right. They're compared with a
  plain version in double precision.
- Training leaves the weights and the bias finite.
- The hash spreads features evenly, and the made-up trips follow the true odds.
- Each private slot lowers the number of collisions by exactly one.
- Private slots lower the error at the default sizes. They needn't at all sizes: with few trips and
  many epochs, they overfit.

**Balancing and pricing**
- The lowest possible bias always expects too few claims, and the highest expects enough. No distant
  bias is closer than the one that balancing finds.
- The arithmetic that turns log odds into a chance is right. Pricing and balancing share it.
- `--predict` opens the model that's named, and stops if that's damaged. Each row comes back once,
  in order, with its values and its own chance.

**Options and files of trips**
- The options are read as described, including their defaults and which of them can go together or
  be repeated. The exit codes are as described too.
- Every good file of trips is accepted. A bad one gets the right line and words for its first fault.
- A refused file leaves standard output empty.
- The warning of a lopsided split has the right words.

**Saved models**
- The file gets the very bytes that were handed over to be written, for models of up to 80 MB.
- The check of a file's first bytes accepts only an empty file or a model, and any other file that
  has the hidden file's name is spared. Both are tried with generated contents.
- The trips' file is recognized by another path, a symbolic link or a hard link.
- A kill, a power cut or a failing disk during a save leaves the earlier model or the new one, and
  two saves at once leave one whole model.
- A failed save through /dev/fd leaves the earlier model, and /dev/null and /dev/shm can be saved to
  (test/saves.sh).

**The report**
- The log loss and the Brier score are worked out correctly, each held-back trip counts once, and
  each model is given its own errors.
- Each number is in the right row and column, and the percentages, the features' names and the list
  of private weights are right. Every word is compared with a plain version, for generated options.
  That version borrows the program's made-up trips and their true odds, its hash, and a model's
  layout, training, balancing and log odds.
- The default report is the one above on every run, on one core or several (test/run.sh).

**Large files**
- Ten million trips can be fitted, balanced, saved and priced (test/files.sh).
- Ten million sorted trips price their largest district within 2% of its claims, with or without
  `--balance` (test/sorted.sh).

## What's checked as it runs
An option that's out of range is refused. Each index, sum and precondition that the compiler can't
prove safe is checked, and would end the run with a panic if it were wrong.

## Working on the code
src/main.stet reads the options, and hands the job to src/fitting.stet or src/pricing.stet.
src/study.stet is the experiment itself, and a good place to start reading. Each module's tests are
beside it, and the lemmas that only its own proofs use are in src/proofs. The scripts in test/ try
the built program. A change has to pass both of these commands:

    stet prove --thorough
    stet test --thorough --scripts
