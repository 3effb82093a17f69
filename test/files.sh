#!/bin/sh
# Runs the built program, $PROGRAM, on a file of ten million trips. It runs in an empty folder.
set -eu
. "$(dirname "$0")/helpers.sh"

# Every 20th trip has a claim, and so does every 3rd in a storm. awk is slow, so it makes a tenth of
# the trips, and they're repeated.
awk 'BEGIN {
  split("clear drizzle storm fog", weathers)
  split("street avenue highway cobbles dirt", roads)
  for (n = 0; n < 1000000; n++) {
    weather = weathers[1 + int(n / 7) % 4]
    claim = n % 20 == 0 || (weather == "storm" && n % 3 == 0)
    print n "," 1 + n % 997 "," n % 23 "," weather "," roads[1 + int(n / 11) % 5] "," claim
    claims += claim
  }
  print 8000000, 8 * claims > "counts"
  print 2000000, 2 * claims > "counts"
}' > tenth
echo 'trip,district,hour,weather,road,claim' > trips.csv
for _ in 1 2 3 4 5 6 7 8 9 10; do cat tenth; done >> trips.csv

"$PROGRAM" --from trips.csv --save model > report
sed -n 2,3p report | tr -d , | awk '{ print $3, $4 }' | cmp - counts
[ "$(wc -c < model)" -eq $((24 + 4 * 2048 + 8 * 512)) ]

# The model doesn't depend on the held-back trips or the number of cores, and a pipe can be read.
head -n 8000002 trips.csv |
  STET_CORES=1 "$PROGRAM" --from /dev/stdin --test-trips 1 --save again > /dev/null
cmp model again

# Every row comes back, and the held-back trips' chances give the log loss that was reported.
"$PROGRAM" --predict trips.csv --model model > priced.csv
cut -d , -f 1-6 priced.csv | cmp - trips.csv
reported=$(awk '/with private slots/ { print $4 }' report)
tail -n 1000000 priced.csv | awk -F , -v reported="$reported" '
  { loss -= log($6 ? $7 : 1 - $7) }
  END { miss = loss / NR - reported; exit !(-0.00001 < miss && miss < 0.00001) }'
rm priced.csv

# Balanced, the training trips' chances add up to their claims. One step of the bias is worth 0.18
# here, so the closest is within 0.1. The training trips are eight times the first tenth.
"$PROGRAM" --from trips.csv --balance --save balanced > /dev/null
head -n 1000001 trips.csv | "$PROGRAM" --predict /dev/stdin --model balanced | awk -F , '
  NR > 1 { miss += 8 * ($7 - $6) }
  END { exit !(NR == 1000001 && -0.1 < miss && miss < 0.1) }'

# Output that can't be written is an error.
head -n 100 trips.csv > few.csv
if [ -w /dev/full ]; then
  code=0
  "$PROGRAM" --predict few.csv --model model > /dev/full 2> errors || code=$?
  [ "$code" = 1 ]
  grep -q 'the output was lost' errors
fi

# A fault in the very last line still leaves no output, and the earlier model.
echo 'last,7,24,clear,street,0' >> trips.csv
expect_refusal 'trips.csv: line 10000002: hour' --predict trips.csv --model model
expect_refusal 'trips.csv: line 10000002: hour' --from trips.csv --save model
cmp model again

# A million trips whose claims all come last get a warning. One that can't be written does no harm.
awk 'BEGIN {
  print "district,hour,weather,road,claim"
  for (n = 0; n < 1000000; n++) print 1 + n % 997 "," n % 24 ",clear,street," (n >= 950000)
}' > last.csv
"$PROGRAM" --from last.csv > report 2> errors
[ "$(wc -l < errors)" -eq 1 ]
grep -q 'warning: last.csv: .* 0.00% .* 25.00% ' errors
"$PROGRAM" --from last.csv > unwarned 2>&-
cmp report unwarned
