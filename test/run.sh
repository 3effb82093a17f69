#!/bin/sh
# Runs the built program, $PROGRAM, at real sizes. It runs in an empty folder.
set -eu

# Prints the log loss in the row with this label, in this report.
loss() { awk -v label="$1" 'index($0, label) { print $(NF - 1) }' "$2"; }

expect_below() {
  awk -v a="$1" -v b="$2" 'BEGIN { exit !(a > 0 && a < b) }' || {
    echo "expected $1 to be below $2"
    exit 1
  }
}

"$PROGRAM" > report
grep -q 'for training  1,000,000' report
expect_below "$(loss 'shared slots only' report)" "$(loss 'average claim rate' report)"
expect_below "$(loss 'with private slots' report)" "$(loss 'shared slots only' report)"
expect_below "$(loss 'true odds' report)" "$(loss 'with private slots' report)"

# 512 private slots do more good than 512 more shared ones.
"$PROGRAM" --slots 2560 --private-slots 0 > wider
expect_below "$(loss 'with private slots' report)" "$(loss 'shared slots only' wider)"

# The report doesn't depend on how the threads were scheduled.
"$PROGRAM" > again
cmp report again

# With the most districts and one shared slot, millions of features move, and one stays behind.
"$PROGRAM" --districts 1048575 --slots 1 --private-slots 2147483648 > large
grep -Eq '^  collisions +[0-9],[0-9]{3},[0-9]{3} +0$' large
expect_below "$(loss 'with private slots' large)" "$(loss 'average claim rate' large)"

"$PROGRAM" --help > help
grep -q usage help
