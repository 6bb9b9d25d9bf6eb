#!/bin/sh
# Checks that the time that $PROGRAM takes follows the size of a network, whatever its shape. Each
# has 4,000 junctions, and runs for 120 days in under a second.
set -e

# Junction j flows into the one that `outlet` works out, and `padding` makes the names longer.
stream() {
  awk -v padding="$2" 'BEGIN {
    srand(1)
    J = "J"
    while (length(J) <= padding) J = J "x"
    print "2027-01-01 meter " J 0
    for (j = 1; j <= 4000; j++) {
      outlet = int('"$1"')
      print "2027-01-01 junction " J j, J (outlet > 0 ? outlet : 0)
    }
    for (w = 1; w <= 3; w++) print "2027-01-01 well W" w, J (w * 1333)
    for (n = 0; n < 120; n++) printf "2027-%02d-%02d total %s0 100\n", 1 + n / 20, 1 + n % 20, J
  }'
}

failures=0
for outlet in '0' 'j / 2' 'j * rand()' 'j - 50' 'j - 3 * rand()' 'j < 2000 ? j - 1 : 1999' 'j - 1'; do
  for padding in 0 100; do
    stream "$outlet" "$padding" > in
    liters=$( (ulimit -t 5; "$PROGRAM" in) | awk '$2 == "share" { sum += $4 } END { print sum }')
    if [ "$liters" != 12000 ]; then
      echo "outlet $outlet, padding $padding: wrong, or unfinished after 5 s"
      failures=$((failures + 1))
    fi
  done
done

[ "$failures" = 0 ]
