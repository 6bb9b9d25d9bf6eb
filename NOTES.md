# Notes

## Open questions about the spec
None.

## Rules that must always hold
1. No liter is made or lost: at the meter and at every junction, the shares add up exactly.
2. A well that was shut all day gets nothing, whatever rounding owes it.
3. Volume is unallocated when no well behind the meter was open, and only then.
4. Each well and each junction gets its exact share, by the first rule in README.md that applies,
   rounded up or down to a whole liter. For one that was rerouted, that holds for each of its rows.
5. What rounding takes from a well or gives to it is carried forward with that well.
6. A day's rows come out as soon as the day closes, and never from a day that had a bad line.
7. No part of a line that's cut off, or that has a CR inside it, ever affects a row.
8. A well whose last accepted test is zero gets nothing from a meter, whatever it's owed, unless
   every well open to that meter that day also tested at zero.

## Other rules
- Every day has 24 hours. There are no time zones or clock changes.
- A meter can't feed another. It ends its network, and a line that pipes one onward is refused.
- An untested well gets nothing beside an open well that tested above zero, even one that was open
  for just a minute. A well with only rejected tests is untested, and its row says `test=none`.
- A test counts for the whole of the day on which it's accepted, even at 23:59. Days that have closed
  are never restated.
- A total covers only its own date. A meter with no total on a day gets no rows for it, and its
  carries don't change.
- A meter takes one total a day, and a closed day takes no more lines.
- A refused line that parses and has a later date closes the day before it. One that can't be parsed,
  is cut off or has a CR inside it closes no day.
- A line is copied with LF in place of CR LF. Any more CRs just before that ending are copied too.
- A byte-order mark at the start is dropped. With nothing after it, it's a line that was cut off.
- Rows follow the order of the day's totals, and then the order in which wells and junctions were
  added. That order also settles a tie for a spare liter.
- A junction is ranked for a spare liter by what's owed to the well that would receive it.
- A rerouted well is rounded on each of its rows, so its day's sum can be off by up to a liter for
  each row. Its carry takes up the difference.
- A row whose exact share is a whole number is never rounded, whatever its well is owed.
- A carry stays with its well through shutdowns and reroutings, even to another meter. It's kept to
  a billionth of a liter, and a row shows it as it stands after that meter's total.
- Shutting what's shut, or opening what's open, changes nothing. Opening a junction doesn't open a
  well that was itself shut.
- Wells, junctions and meters share one set of names, in which case matters. A name has no slash,
  space or control character, and has to be added before it's used. Nothing is ever removed, so a
  well that's shut for good keeps getting rows of zero.
- A routing that would make a loop is refused. So is a day with a total whose network is more than
  4,096 levels deep, counting the meter and the well.
- A comment on a total's line goes with the total, and isn't copied.
