#!/bin/sh
# Runs large inputs through the built program, $PROGRAM.
set -e
. "$(dirname "$0")/streams.sh"

# A month of 10,000 wells behind 500 junctions, with the largest volumes and 200 changes a day.
awk "$field"'BEGIN {
  add_field(10000)
  test_high(10000)
  for (day = 1; day <= 31; day++) {
    for (n = 0; n < 200; n++) {
      stamp = sprintf("2027-01-%02dT%02d:%02d", day, n * 7 / 60, n * 7 % 60)
      well = "W" (day * 131 + n * 37) % 2000
      if (n % 3 == 0) print stamp, "route", well, "J" (day + n) % 501
      else print stamp, (n % 3 == 1 ? "shut" : "open"), well
    }
    printf "2027-01-%02d total J0 1000000000000\n", day
  }
}' > wide
"$PROGRAM" --junctions wide > out
awk '
  $2 == "share" || $2 == "subtotal" { inflow[$1 " " $5] += $4 }
  $2 == "subtotal" { subtotal[$1 " " $5 "/" $3] = $4 }
  $2 == "share" { day_sum[$1] += $4; if ($6 == "open=00:00") { shut++; if ($4 != 0) bad++ } }
  END {
    for (day in day_sum) { days++; if (day_sum[day] != 1000000000000) bad++ }
    for (place in subtotal) { places++; if (subtotal[place] != inflow[place]) bad++ }
    if (bad || days != 31 || places != 31 * 500 || !shut) {
      print "wrong rows:", bad + 0, "days:", days, "subtotals:", places, "shut:", shut
      exit 1
    }
  }' out

# One well at the end of a line of junctions. The meter and the well are levels too.
chain() {
  awk -v count="$1" 'BEGIN {
    print "2027-01-01 meter J0"
    for (j = 1; j <= count; j++) print "2027-01-01 junction J" j, "J" (j - 1)
    print "2027-01-01 well W J" count
    print "2027-01-01 total J0 7"
  }'
}

chain 4094 | "$PROGRAM" > out
grep -q '^2027-01-01 share W 7 via=J0/J1/' out

code=0
chain 4095 | "$PROGRAM" > out 2> err || code=$?
[ "$code" = 1 ]
grep -qF "the network behind 'J0' is more than 4096 levels deep" err

# The same line of junctions, moved to another header every hour, takes well under a second.
{
  chain 4000 | grep -v total
  for hour in $(seq -w 0 23); do
    echo "2027-01-01T$hour:00 junction H$hour J0"
    echo "2027-01-01T$hour:00 route J1 H$hour"
  done
  echo "2027-01-01 total J0 24"
} > moved
(ulimit -t 5; "$PROGRAM" moved > out) || { echo "a deep network failed or took over 5 s"; exit 1; }
[ "$(grep -c '^2027-01-01 share W 1 via=J0/H' out)" = 24 ]

# A 100 MB line is read in time that follows its length, and is refused if it's cut off.
{ printf '# '; head -c 100000000 /dev/zero | tr '\0' x; } > long
code=0
cat long | (ulimit -t 5; "$PROGRAM" > out 2> err) || code=$?
[ "$code" = 1 ]
[ ! -s out ]
grep -q 'line 1: .*line ending' err

echo >> long
cat long | (ulimit -t 5; "$PROGRAM" > out)
cmp long out
