#!/bin/sh
# Checks that late lines take $PROGRAM no longer in a field that has junctions enough to be too deep.
set -e
. "$(dirname "$0")/timing.sh"

# 1,000 meters and 10,000 wells, three levels deep, with every total of January restated.
for junctions in 4094 4095; do
  awk -v J=$junctions "$dates"'BEGIN {
    for (m = 0; m < 1000; m++) print date(0), "meter M" m
    for (j = 0; j < J; j++) print date(0), "junction J" j, "M" j % 1000
    for (w = 0; w < 10000; w++) print date(0), "well W" w, "J" w % 4000
    for (d = 0; d < 31; d++) for (m = 0; m < 1000; m++) print date(d), "total M" m, 25000
    for (d = 0; d < 31; d++) for (m = 0; m < 1000; m++) {
      print date(31), "late", date(d), "total M" m, 25100
    }
  }' > $junctions
done
compare 'restated totals' '--late 31 4094' '--late 31 4095'

[ "$failures" = 0 ]
