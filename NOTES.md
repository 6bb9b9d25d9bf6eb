# Notes

There are no open questions about the spec.

## Rules that must always hold
1. No liter is made or lost: at the meter and at every junction, the shares add up exactly.
2. A well that was shut all day gets nothing, whatever rounding owes it.
3. A well whose last accepted test is zero gets nothing from a meter, whatever it's owed, unless
   every well open to that meter that day also tested at zero.
4. Volume is unallocated when no well behind the meter was open, and only then.
5. Each well and each junction gets its exact share, by the first rule in README.md that applies,
   rounded up or down to a whole liter. A whole number is never rounded. For one that was rerouted,
   all that holds for each of its rows.
6. What rounding takes from a well or gives to it is carried forward with that well. None of it is
   lost or counted twice, however often a day is corrected.
7. Every ordinary total gets at least one share or unallocated row, as soon as its day closes. But
   no row or adjustment comes from a day that had a bad line.
8. No part of a line that's cut off, or that has a CR inside it, ever affects a row.
9. Once a test is struck out, no total is divided by it. No late line brings it back.
10. A day's rows plus its adjustments keep rules 1 to 5, by the record as late lines have corrected
    it. A total that no correction affects is never adjusted.
11. A stream that's accepted with one DAYS gives the same output with any larger DAYS.
12. A retired well never flows after the minute of its first `retire`, whatever lines follow, late
    ones included.
13. Every other well's rows and adjustments are just what they'd be if a retired well had only been
    shut at that minute.

## Other rules
These are the ones that SPEC.md, README.md and its [reference](REFERENCE.md) don't give.

Days:
- Every day has 24 hours. There are no time zones or clock changes.
- A test counts for the whole of the day on which it's accepted, even at 23:59.
- A meter takes one total a day, which covers only that date. On a day with none, it gets no rows
  and its carries don't change.
- A closed day takes no more lines, except by way of `late`.
- A refused line closes the day before its date if it's well formed, as a late line that's too old or
  lacks `--late` is. One that's cut off, has a CR inside it or can't be parsed, such as a late
  `retire`, closes no day.

The network:
- Wells, junctions and meters share one set of names, in which case matters. A name has no slash,
  space or control character, and has to be added before it's used.
- Shutting what's shut, or opening what's open, changes nothing. Opening a junction doesn't open a
  well that was itself shut.
- A routing is refused if it pipes a meter onward or would make a loop.
- A retired well still counts toward the limit on a network's depth. A day with a total that's over
  the limit is refused as it closes, and a late line that would put a closed day over it as it comes.

Copying:
- A line is copied with LF in place of CR LF. Any more CRs just before that ending are copied too. A
  comment on an ordinary total's line isn't copied.
- A byte-order mark at the start is dropped. With nothing after it, it's a line that was cut off.

Rows and carries:
- Rows follow the order of the day's totals, and then the order in which wells and junctions were
  added. That order also settles a tie for a spare liter.
- A junction is ranked for a spare liter by what's owed to the well that would receive it.
- A carry stays with its well through shutdowns and reroutings, even to another meter. A retired
  well's is never paid out or passed on.
- A carry is kept to a billionth of a liter, and a row shows it as it stands after that meter's total.

Late lines:
- A late test or total can be for any day by the end of which its well or meter was added. A late
  test's time has to be a real one, and is otherwise ignored.
- A late rejection strikes out late tests too, and the well goes back to its last test that stands,
  however old. A test that's accepted afterwards with the same date and rate is a new one, and stands.
- Dividing a total again can change the carries with no row to show for it.
- A late total of zero, for a meter that had none that day, changes no figure and gets no adjustment.
