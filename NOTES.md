# Notes

## Open questions about the spec
- **Can one meter feed another?** Two meters in a row seldom agree, so shares couldn't add up
  exactly to both. For now a meter ends its network, and a line that pipes one onward is refused.
- **What does an open well with no accepted test get beside a tested one?** For now nothing, if that
  one tested above zero, even if it was open for just a minute.
- **When does a test start to count?** For now, for the whole of the day on which it's accepted,
  so a test of zero at 23:59 takes all of that day's oil from its well. It could instead count from
  its minute, or from the next day. Days that have closed are never restated.
- **Should a rerouted well be rounded once a day, or on each of its rows?** For now on each, and
  each is ranked by the well's whole carry. So a well that's due exactly 3 liters a day, half through
  each of two junctions, can get 2, 4, 2, 4 and so on. Rounding its day's sum too would keep that
  within a liter, but would change past days' rows whenever a stream is run again.
- **Should a refused line close the day before it?** For now it does if it parses and has a later
  date, and doesn't if it can't be parsed. So a mistyped date can let out the rows of an unfinished
  day. If it never did, a finished day's rows would wait for the next day's mistake to be mended.

## Rules that must always hold
1. No liter is made or lost: at the meter and at every junction, the shares add up exactly.
2. A well that was shut all day gets nothing, whatever rounding owes it.
3. Volume is unallocated when no well behind the meter was open, and only then.
4. Each well and each junction gets its exact share, by the first rule in README.md that applies,
   rounded up or down to a whole liter. For one that was rerouted, that holds for each of its rows.
5. What rounding takes from a well or gives to it is carried forward with that well.
6. A day's rows come out as soon as the day closes, and never from a day that had a bad line.
7. No part of a line that's cut off, or that has a CR inside it, ever affects a row.
8. A well whose last accepted test is zero gets nothing from a meter, whatever it's owed, unless
   every well open to that meter that day also tested at zero.

## Other rules
- Every day has 24 hours. There are no time zones or clock changes.
- A total covers only its own date. A meter with no total on a day gets no rows for it, and its
  carries don't change.
- A meter takes one total a day, and a closed day takes no more lines.
- A line is copied with LF in place of CR LF. Any more CRs just before that ending are copied too.
- A byte-order mark at the start is dropped. With nothing after it, it's a line that was cut off.
- Rows follow the order of the day's totals, and then the order in which wells and junctions were
  added. That order also settles a tie for a spare liter.
- A junction is ranked for a spare liter by what's owed to the well that would receive it.
- A well that reached a meter by several ways in a day has each row rounded by itself, so its day's
  sum can be off by up to a liter for each row. Its carry takes up the difference.
- A row whose exact share is a whole number is never rounded, whatever its well is owed.
- A carry stays with its well through shutdowns and reroutings, even to another meter. It's kept to
  a billionth of a liter, and a row shows it as it stands after that meter's total.
- Shutting what's shut, or opening what's open, changes nothing. Opening a junction doesn't open a
  well that was itself shut.
- Wells, junctions and meters share one set of names, in which case matters. A name has no slash,
  space or control character, and has to be added before it's used. Nothing is ever removed, so a
  well that's shut for good keeps getting rows of zero.
- A routing that would make a loop is refused. So is a day with a total whose network is more than
  4,096 levels deep, counting the meter and the well.
- A comment on a total's line goes with the total, and isn't copied.
