#!/bin/sh
# Checks that the time that late lines add in $PROGRAM doesn't depend on the DAYS of --late.
set -e
. "$(dirname "$0")/streams.sh"
. "$(dirname "$0")/timing.sh"

# Ten years of 500 wells, with 50 shut and opened each day, and a late test for the day before.
awk "$dates"'BEGIN {
  print date(0), "meter M"
  for (w = 0; w < 500; w++) {
    print date(0), "well W" w, "M\n" date(0), "test W" w, 900 + w, "accepted"
  }
  for (day = 0; day < 3650; day++) {
    for (n = 0; n < 50; n++) print date(day) "T06:00 shut W" (day + n * 10) % 500
    for (n = 0; n < 50; n++) print date(day) "T09:00 open W" (day + n * 10) % 500
    if (day) print date(day), "late", date(day - 1), "test W" day % 500, 500 + day, "accepted"
    print date(day), "total M 500000"
  }
}' > in
compare 'a late test each day' '--late 30 in' '--late 9999 in'

# A year of 5,000 wells, of which 50 a day go to a test meter and back. The last 30 days' routings
# all come late.
awk "$dates"'
  function routings(day, prefix) {
    for (n = 0; n < 50; n++) print prefix date(day) "T06:00 route W" (day * 50 + n) % 5000, "T"
    for (n = 0; n < 50; n++) print prefix date(day) "T18:00 route W" (day * 50 + n) % 5000, "M"
  }
  BEGIN {
    print date(0), "meter M\n" date(0), "meter T"
    for (w = 0; w < 5000; w++) print date(0), "well W" w, "M"
    for (day = 0; day < 365; day++) {
      if (day < 335) routings(day, "")
      print date(day), "total M 5000000\n" date(day), "total T 25000"
    }
    for (day = 335; day < 365; day++) routings(day, date(365) " late ")
  }' > in
compare 'a month of late routings' '--late 31 in' '--late 365 in'

# Ten years of 40 wells, with 80 ordinary lines of all kinds each day. Each day also has one kind of
# late line, for the day before.
for line in 'test W0 7 accepted' 'test W0 1000 rejected' 'shut W0' 'open W1' 'route W0 N' \
  'route J N' 'total M 7' 'total N 7'; do
  awk -v line="$line" "$dates"'BEGIN {
    print date(0), "meter M\n" date(0), "meter N\n" date(0), "junction J M"
    for (w = 0; w < 40; w++) print date(0), "well W" w, "M"
    for (day = 0; day < 3650; day++) {
      if (day) print date(day), "late", date(day - 1), line
      print date(day), "route J M\n" date(day), "test W0 900 accepted"
      for (w = 0; w < 20; w++) {
        print date(day), (w % 2 ? "shut" : "open"), "W" w
        print date(day), (w % 2 ? "open" : "shut"), "W" w + 20
        print date(day), "route W" w, (day % 2 ? "J" : "M")
        print date(day), "test W" w, 1000 + w, "accepted"
      }
      print date(day), "total M 50000"
    }
  }' > in
  compare "late $line" '--late 30 in' '--late 9999 in'
done

[ "$failures" = 0 ]
