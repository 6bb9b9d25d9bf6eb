# Notes

## Open questions about the spec
- **Can one meter feed another?** Two meters in a row seldom agree, so shares couldn't add up
  exactly to both. For now a meter ends its network, and a line that pipes one onward is refused.
- **What does an open well with no accepted test get?** For now its estimate is zero, so its
  neighbors get its oil, and its row says `test=none`. If no open well behind a meter has an
  estimate above zero, they share by hours open, since the spec leaves volume unallocated only
  where no well is open.
- **When does a test start to count?** For now, for the whole of the day on which it's accepted.
  Days that have closed are never restated.
- **Should a rerouted well's carry count once, or for each of its rows?** For now for each, so a
  well that's owed one liter can get a spare liter on every row that day, and repay them later.
  Counting it once would keep such carries smaller, but would change past days' rows whenever a
  stream is run again.

## Rules that must always hold
1. No liter is made or lost: at the meter and at every junction, the shares add up exactly.
2. A well that was shut all day gets nothing, whatever rounding owes it.
3. Volume is unallocated when no well behind the meter was open, and only then.
4. Each well and each junction gets its exact share, by last accepted test and hours open, rounded
   up or down to a whole liter.
5. What rounding takes from a well or gives to it is carried forward with that well.
6. A day's rows come out as soon as the day closes, and never from a day that had a bad line.

## Other rules
- Every day has 24 hours. There are no time zones or clock changes.
- A total covers only its own date. A meter with no total on a day gets no rows for it, and its
  carries don't change.
- A meter takes one total a day, and a closed day takes no more lines.
- A line that can't be parsed closes no day, whatever its date. One that parses and has a later date
  closes the day before, even if it's then refused.
- Rows follow the order of the day's totals, and then the order in which wells and junctions were
  added. That order also settles a tie for a spare liter.
- A junction is ranked for a spare liter by what's owed to the well that would receive it.
- A well that reached a meter by several ways in a day has each row rounded by itself, so its day's
  sum can be off by up to a liter for each row. Its carry takes up the difference.
- A share that's exactly a whole number is never rounded, whatever its well is owed.
- A carry stays with its well through shutdowns and reroutings, even to another meter. It's kept to
  a billionth of a liter, and a row shows it as it stands after that meter's total.
- Shutting what's shut, or opening what's open, changes nothing. Opening a junction doesn't open a
  well that was itself shut.
- Wells, junctions and meters share one set of names, in which case matters. A name has no slash,
  space or control character, and has to be added before it's used. Nothing is ever removed, so a
  well that's shut for good keeps getting rows of zero.
- A routing that would make a loop is refused. So is a day with a total whose network is more than
  4,096 levels deep, counting the meter and the well.
- A comment on a total's line goes with the total, and isn't copied.
