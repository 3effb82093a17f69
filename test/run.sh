#!/bin/sh
# Runs the built program, $PROGRAM, at real sizes. It runs in an empty folder.
set -eu

# Prints the log loss in the row with this label, in this report.
loss() { awk -v label="$1" 'index($0, label) { print $(NF - 1) }' "$2"; }

expect_below() {
  awk -v a="$1" -v b="$2" 'BEGIN { exit !(a > 0 && a < b) }' || {
    echo "expected $1 to be below $2"
    exit 1
  }
}

"$PROGRAM" > report
grep -q 'for training  1,000,000' report
expect_below "$(loss 'shared slots only' report)" "$(loss 'average claim rate' report)"
expect_below "$(loss 'with private slots' report)" "$(loss 'shared slots only' report)"
expect_below "$(loss 'true odds' report)" "$(loss 'with private slots' report)"

# 512 private slots do more good than 512 more shared ones.
"$PROGRAM" --slots 2560 --private-slots 0 > wider
expect_below "$(loss 'with private slots' report)" "$(loss 'shared slots only' wider)"

# The report doesn't depend on how the threads were scheduled.
"$PROGRAM" > again
cmp report again

# Nor does it depend on how many cores there are.
STET_CORES=1 "$PROGRAM" > one_core
cmp report one_core

# It's the report that README.md shows, so a change to a default, the trips or the hash is noticed.
diff - report <<'END'
Trips               trips  claims
  for training  1,000,000  50,823
  held back       250,000  12,634

Error on held-back trips  log loss  Brier score
  average claim rate      0.200091     0.047982
  shared slots only       0.189647     0.046718
  with private slots      0.188833     0.046606
  true odds               0.183780     0.046030

Collisions among 423,176 features   before    after
  shared slots                       2,048    2,048
  private slots                          0      512
  collisions                       421,128  420,616
  slots with a collision             2,048    2,048
  features that collide            423,176  422,664
  their share of all uses          100.00%   45.80%

Most frequent with a private slot    trips   weight
  clear                            500,307  -0.4105
  street                           375,750  -0.3121
  drizzle                          250,249  -0.0009
  avenue                           249,279  -0.1013
  clear, street                    188,092   0.0214

Most frequent that still collide  trips  slot  shared with
  23h, cobbles                    2,961   138          204
  21h, fog, street                2,959  1808          213
  02h, street                     2,958    23          201
  12h, fog, avenue                2,955  1224          215
  10h, clear, cobbles             2,951  1516          193
END

# A balanced model doesn't depend on the number of cores either.
"$PROGRAM" --balance --save balanced > /dev/null
STET_CORES=1 "$PROGRAM" --balance --save balanced_on_one_core > /dev/null
cmp balanced balanced_on_one_core

# A report that can't be written is an error.
if [ -w /dev/full ]; then
  code=0
  "$PROGRAM" --trips 10 --test-trips 10 > /dev/full 2> errors || code=$?
  [ "$code" = 1 ]
  grep -q 'the report was lost' errors
fi

# With the most districts and one shared slot, millions of features move, and one stays behind.
"$PROGRAM" --districts 1048575 --slots 1 --private-slots 2147483648 > large
grep -Eq '^  collisions +[0-9],[0-9]{3},[0-9]{3} +0$' large
expect_below "$(loss 'with private slots' large)" "$(loss 'average claim rate' large)"

"$PROGRAM" --help > help
grep -q usage help
