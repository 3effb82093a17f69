#!/bin/sh
# Runs the built program, $PROGRAM, on ten million sorted trips. It runs in an empty folder.
set -eu

# Every trip has a 5% chance of a claim, and district 1 has a tenth of the trips.
echo district,hour,weather,road,claim > trips.csv
awk 'function r(n) { x = x * 48271 % 2147483647; return x % n }
  BEGIN {
    x = 1
    OFS = ","
    split("clear drizzle storm fog", weathers)
    split("street avenue highway cobbles dirt", roads)
    for (n = 0; n < 10000000; n++)
      print int(1001 ^ (r(1e6) / 1e6)), r(24), weathers[1 + r(4)], roads[1 + r(5)], (r(20) == 0)
  }' | LC_ALL=C sort -T . >> trips.csv
grep -E '^(district|1),' trips.csv > first.csv

# District 1's chances add up to within 2% of its claims.
for balance in '' --balance; do
  "$PROGRAM" --from trips.csv $balance --save model > /dev/null
  "$PROGRAM" --predict first.csv --model model | awk -F , '
    NR > 1 { claims += $5; expected += $6 }
    END {
      print "district 1 had " claims " claims, and its chances add up to " expected
      exit !(claims > 0 && 0.98 * claims <= expected && expected <= 1.02 * claims)
    }'
done
