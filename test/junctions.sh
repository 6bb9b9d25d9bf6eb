#!/bin/sh
# Checks that late lines take $PROGRAM no longer in a field with junctions enough to be too deep.
set -e
. "$(dirname "$0")/streams.sh"
. "$(dirname "$0")/timing.sh"

# January at 1,000 meters with 10,000 wells, three levels deep, and then late lines of one kind.
# Junctions past the 4,094th are unused. They're beside the others, or else in one line behind a
# meter that has no totals.
stream() {
  awk -v kind="$1" -v beside="$2" -v in_line="$3" "$dates"'BEGIN {
    for (m = 0; m <= 1000; m++) print date(0), "meter M" m
    for (j = 0; j < 4094 + beside; j++) print date(0), "junction J" j, "M" j % 1000
    for (j = 0; j < in_line; j++) print date(0), "junction L" j, (j ? "L" (j - 1) : "M1000")
    for (w = 0; w < 10000; w++) print date(0), "well W" w, "J" w % 4000
    for (d = 0; d < 31; d++) for (m = 0; m < 1000; m++) {
      if (kind != "new totals") print date(d), "total M" m, 25000
    }
    for (d = 0; d < 31; d++) for (m = 0; m < 1000; m++) {
      late = date(31) " late " date(d)
      if (kind ~ /totals/) print late, "total M" m, 25100
      if (kind == "wells moved") print late, "route W" m, "J" (m + d)
      if (kind == "junctions moved" && d && m < 10) print late, "route J" m, "M" (m + d)
    }
  }'
}

for kind in 'restated totals' 'new totals' 'wells moved' 'junctions moved'; do
  stream "$kind" 0 0 > fewer
  stream "$kind" 1 0 > one_more
  stream "$kind" 0 4100 > too_deep
  compare "$kind" '--late 31 fewer' '--late 31 one_more'
  compare "$kind" '--late 31 fewer' '--late 31 too_deep'
done

[ "$failures" = 0 ]
