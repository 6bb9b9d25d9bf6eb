#!/bin/sh
# Retires half of a large field in the built program, $PROGRAM, and compares that with shutting it.
set -e
. "$(dirname "$0")/streams.sh"

# A month of 10,000 wells behind 500 junctions, with the largest volumes. Each day 160 wells are
# retired, at all hours. On the last day, late lines shut, open and move wells that are retired.
awk "$field"'BEGIN {
  add_field(10000)
  test_high(10000)
  for (w = 0; w < 10000; w += 3) print "2027-01-01 shut W" w
  for (day = 1; day <= 31; day++) {
    for (n = 0; n < 160; n++) {
      printf "2027-01-%02dT%02d:%02d retire W%d\n", day, n * 9 / 60, n * 9 % 60, day * 160 + n
    }
    printf "2027-01-%02d total J0 1000000000000\n", day
  }
  for (n = 0; n < 180; n++) {
    day = 1 + n % 30
    well = "W" (day + 1) * 160 + int(n / 30)
    line = n < 90 ? "open " well : n < 170 ? "shut " well : "route " well " J0"
    printf "2027-01-31 late 2027-01-%02dT06:00 %s\n", day, line
  }
}' > retiring
sed 's/ retire / shut /' retiring > shutting
"$PROGRAM" --junctions --late 30 retiring > retired
"$PROGRAM" --junctions --late 30 shutting > shut

# All that differs is that a well has no rows of no hours from the day of its retirement.
awk '
  NR == FNR { if ($2 == "retire") since[$3] = substr($1, 1, 10); next }
  !($2 == "share" && $6 == "open=00:00" && $3 in since && $1 >= since[$3])
' retiring shut > expected
sed 's/ retire / shut /' retired | cmp - expected

# What's printed still adds up, and gives no well a share of a day after its retirement.
awk '
  function count(day, well, liters) {
    day_sum[day] += liters
    if (well in since && day > since[well]) bad++
  }
  $2 == "retire" { since[$3] = substr($1, 1, 10) }
  $2 == "share" { count($1, $3, $4) }
  $2 == "adjust" && $4 == "share" { count($3, $5, $6); if ($5 in since) adjusted++ }
  END {
    for (day in day_sum) { days++; if (day_sum[day] != 1000000000000) bad++ }
    if (bad || days != 31 || !adjusted) {
      print "wrong rows:", bad + 0, "days:", days, "adjusted:", adjusted + 0
      exit 1
    }
  }' retired
