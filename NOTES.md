# Notes

## Open questions about the spec
Should a late total of zero get a row, if its meter had no total that day? Rule 15 is taken to be
about ordinary totals, since a late one's day has already closed. The late line is copied, so the
reading is in the output, but no figure changes, and so it has no adjustment.

## Rules that must always hold
1. No liter is made or lost: at the meter and at every junction, the shares add up exactly.
2. A well that was shut all day gets nothing, whatever rounding owes it.
3. Volume is unallocated when no well behind the meter was open, and only then.
4. Each well and each junction gets its exact share, by the first rule in README.md that applies,
   rounded up or down to a whole liter. For one that was rerouted, that holds for each of its rows.
5. What rounding takes from a well or gives to it is carried forward with that well.
6. A day's rows come out as soon as the day closes, and never from a day that had a bad line.
7. No part of a line that's cut off, or that has a CR inside it, ever affects a row.
8. A well whose last accepted test is zero gets nothing from a meter, whatever it's owed, unless
   every well open to that meter that day also tested at zero.
9. A day's rows plus its adjustments keep rules 1 to 4 and 8, by the record as late lines have
   corrected it.
10. A total that no correction affects is never adjusted, and no adjustment comes from a day that had
    a bad line.
11. No rounding is lost or counted twice in the carries, however often a day is corrected.
12. A retired well never flows after the minute of its retirement, whatever lines follow, late ones
    included.
13. Every other well's rows and adjustments are just what they'd be if a retired well had only been
    shut at that minute.
14. Once a test is struck out, no total is divided by it. No late line brings it back.
15. Every total that's taken gets at least one share or unallocated row when its day closes without
    a bad line.
16. A stream that's accepted with one DAYS gives the same output with any larger DAYS.

## Other rules
- Every day has 24 hours. There are no time zones or clock changes.
- A meter can't feed another. It ends its network, and a line that pipes one onward is refused.
- An untested well gets nothing beside an open well that tested above zero, even one that was open
  for just a minute. A well with no test that stands is untested, and its row says `test=none`.
- A test counts for the whole of the day on which it's accepted, even at 23:59. A day that has
  closed is restated only by late lines, and only as adjustments.
- A total covers only its own date. A meter with no total on a day gets no rows for it, and its
  carries don't change.
- A meter takes one total a day, and a closed day takes no more lines, except by way of `late`.
- A refused line that parses and has a later date closes the day before it. One that can't be parsed,
  is cut off or has a CR inside it closes no day.
- A line is copied with LF in place of CR LF. Any more CRs just before that ending are copied too.
- A byte-order mark at the start is dropped. With nothing after it, it's a line that was cut off.
- Rows follow the order of the day's totals, and then the order in which wells and junctions were
  added. That order also settles a tie for a spare liter.
- A junction is ranked for a spare liter by what's owed to the well that would receive it.
- A rerouted well is rounded on each of its rows, so its day's sum can be off by up to a liter for
  each row. Its carry takes up the difference.
- A row whose exact share is a whole number is never rounded, whatever its well is owed.
- A carry stays with its well through shutdowns and reroutings, even to another meter. It's kept to
  a billionth of a liter, and a row shows it as it stands after that meter's total.
- Shutting what's shut, or opening what's open, changes nothing. Opening a junction doesn't open a
  well that was itself shut.
- Wells, junctions and meters share one set of names, in which case matters. A name has no slash,
  space or control character, and has to be added before it's used. A well that's only shut keeps
  getting rows of zero, however long it's shut.
- A routing that would make a loop is refused. So is a day with a total whose network is more than
  4,096 levels deep, counting the meter and the well.
- A comment on a total's line goes with the total, and isn't copied.
- A late line that's well formed but refused, as for its age or a missing `--late`, counts as one
  that parses, so it closes the day before its own DATE.
- A late test or total can be for any day on which its well or meter was added by midnight. A late
  test's time has to be a real one, and is otherwise ignored, even if the well was added after it.
- A late `test … accepted` with a struck test's date and rate is a new test, and stands.
- A late rejection strikes out late tests too. The well goes back to its last test that still
  stands, however old, or to none.
- A late line that puts a closed day's total behind more than 4,096 levels is refused as it comes.
  The current day's depth is judged when it closes, and if it's refused there are no adjustments.
- Late lines that cancel out within a day adjust nothing, and leave the carries alone.
- A total that's divided again can move a spare liter between wells that the correction didn't touch,
  since it's divided by today's carries. The carries can also change with no row to show for it.
- A well's first `retire` sets the minute of its retirement. A late `open` from before that minute is
  taken, and lasts until then at most.
- A retired well's carry stays with it, and is never paid out or passed on. The well still counts as
  a level of its network.
- A late `retire` is a line that can't be parsed, so it closes no day.
