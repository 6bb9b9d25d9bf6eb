# Notes

## Open questions about the spec
- **Can one meter feed another?** Two meters in a row seldom agree, so shares couldn't add up
  exactly to both. For now a meter ends its network, and a line that pipes one onward is refused.
- **What does an open well with no accepted test get?** For now its estimate is zero, so its
  neighbors get its oil, and its row says `test=none`. If no open well behind a meter has an
  estimate above zero, they share by hours open, since the spec leaves volume unallocated only
  where no well is open.
- **When does a test start to count?** For now, for the whole of the day on which it's accepted.
  Days that have closed are never restated.

## Rules that must always hold
1. No liter is made or lost: at the meter and at every junction, the shares add up exactly.
2. A well that was shut all day gets nothing, whatever rounding owes it.
3. Volume is unallocated when no well behind the meter was open, and only then.
4. Each well and each junction gets its exact share, by last accepted test and hours open, rounded
   up or down to a whole liter.
5. What rounding takes from a well or gives to it is carried forward with that well.
6. A day's rows come out as soon as the day closes, and never from a day that had a bad line.
