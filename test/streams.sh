# Awk functions that the scripts write their streams with.

# date(day) is the date that's so many days after 2027-01-01.
dates='
  function date(day,  year, month, size) {
    if (day in known) return known[day]
    for (left = day; ; left -= size) {
      year = 2027 + int(month / 12)
      size = 28 + substr("303232332323", month % 12 + 1, 1) + (month % 12 == 1 && year % 4 == 0)
      if (left < size) return known[day] = sprintf("%d-%02d-%02d", year, month % 12 + 1, left + 1)
      month++
    }
  }'

# add_field(wells) adds meter J0 on the first day, with a tree of 500 junctions and that many wells,
# from W0 on. test_high(wells) gives those wells tests near the largest volume.
field='
  function add_field(wells,  j, w) {
    print "2027-01-01 meter J0"
    for (j = 1; j <= 500; j++) print "2027-01-01 junction J" j, "J" int((j - 1) / 8)
    for (w = 0; w < wells; w++) print "2027-01-01 well W" w, "J" w % 501
  }
  function test_high(wells,  w) {
    for (w = 0; w < wells; w++) {
      printf "2027-01-01 test W%d %.0f accepted\n", w, 1000000000000 - w * 99999989
    }
  }'
