#!/bin/sh
# Runs a large field with late lines through the built program, $PROGRAM.
set -e
. "$(dirname "$0")/streams.sh"

# 61 days of 5,000 wells behind 500 junctions. The last day has 200 late lines of one kind, which
# are spread over the 60 days before it.
stream() {
  awk -v kind="$1" "$dates$field"'BEGIN {
    add_field(5000)
    for (w = 0; w < 5000; w++) print date(0), "test W" w, 1000 + w * 37 % 900, "accepted"
    for (day = 0; day <= 60; day++) print date(day), "total J0", 7000001 + day
    for (n = 0; n < 200; n++) {
      if (kind == "test") line = "test W" n * 25 " " 3000 + n " accepted"
      if (kind == "shut") line = "shut W" n * 25
      if (kind == "route") line = "route W" n * 25 " J" n
      print date(60), "late", date(n % 60), line
    }
  }'
}

for kind in test shut route; do
  stream "$kind" > in
  (ulimit -t 20; "$PROGRAM" --junctions --late 60 in > out) ||
    { echo "200 late lines of the kind '$kind' failed or took over 20 s"; exit 1; }

  # Every past day is adjusted. Its changes cancel out at the meter, add up at every junction, and
  # lead from the first figures to the new ones.
  awk '
    $2 == "share" || $2 == "subtotal" { figure[$1 " " $5 "/" $3] = $4 }
    $2 == "adjust" {
      if (!adjusted[$3]++) days++
      if (figure[$3 " " $7 "/" $5] + $6 != substr($8, 5) + 0) bad++
      balance[$3 " " $7] += $6
      if ($4 == "subtotal") balance[$3 " " $7 "/" $5] -= $6
    }
    END {
      for (place in balance) if (balance[place]) bad++
      if (bad || days != 60) { print "wrong adjustments:", bad + 0, "days:", days; exit 1 }
    }' out
done
