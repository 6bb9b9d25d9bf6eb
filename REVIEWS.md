# Reviews

## 2027-01-07, after `retire` was added

No bug found.

### What was tried

- 30,000 generated streams against a separate model in exact fractions, comparing every line of
  output, the exit code and the number of any bad line. They mixed two meters, rerouted junctions,
  ties, dry and untested wells, totals up to a trillion, skipped days, every kind of late line, and
  retirements (in about 10,000 of them). None differed.
- Odd dates, times, numbers, names, comments and line endings, a 200 MB line, and repeated lines.
- A live feed by pipe and by FIFO, a link, a folder, closed and full output, and the program piped
  into itself.
- A year of 10,000 wells, 10,000 meters with a late total each, 200 late tests, shutdowns or
  routings, and networks at, just over and far over the depth limit. None took more than 10 seconds.

### For the owner to decide

Each of these is as README.md or NOTES.md says, but could hurt a user. Unless it says otherwise, a
case starts on 2027-01-01 with wells A and B on meter M, tested at 200 and 100.

1. **A retired well can still be named, though the ticket says that no row names it.**
   `2027-01-01T12:00 retire B` and a total of 250 give `share B 50`. After a total of 300, the ticket's
   own `2027-01-02 late 2027-01-01T12:00 shut B` and `2027-01-02 retire B` give
   `adjust 2027-01-01 share B -40`. Without those rows the liters wouldn't add up. It's the open
   question in NOTES.md.
2. **A plugging that's reported late isn't safe from a mistyped late `open`.** After a total of 300,
   `2027-01-02 late 2027-01-01 shut B` and `2027-01-02 retire B`, the line
   `2027-01-03 late 2027-01-01T01:00 open B` is taken, and moves 97 liters from A to the plugged well.
   Should any late `open` of a retired well be refused?
3. **A space before `#` can retire the wrong well, for good.** With a well `A#2` too, `retire A #2`
   reads `#2` as a comment and retires A, with exit code 0. No later line can undo that.
4. **A large `--late` makes a long stream slow.** Time grows with the square of the stream's length
   until it's DAYS long, even if late lines only go back a day, and every run starts from the top.
   Ten years of 500 wells, with 50 shut and opened and one late test each day, take 2 s with
   `--late 30` and 37 s with `--late 9999`, for the same output. 27 years of 50 wells, with 10 shut
   and opened each day, take 0.6 s and 78 s.
5. **Input that's cut between two lines gives wrong figures with exit code 0.** A total of 300 and
   then `2027-01-01T06:00 shut B` give B 33. Cut before the `shut`, they give it 100.
6. **One minute of a tested well takes all of an untested well's day.** With A shut, B shut at 00:01
   and an untested C open all day, B gets all of 60,000 liters. The owner has settled this rule.
7. **A well that's rerouted often can be many liters from its exact share.** One with about 100 liters
   a day, moved among 24 junctions every hour, was up to 14 liters off by its carry. Moved among 1,440
   every minute, it got 798 liters ahead. It paid that back over the following days.

## 2027-01-07, a second look

Two bugs found: one of speed, and a small one in an exit code. No figure was wrong.

### Bugs

1. **Late totals take minutes in a field with over 4,094 junctions, however shallow it is.** This is
   a month-end restatement of each day's total at 1,000 meters, in a network three levels deep:

       awk -v J=4095 'BEGIN {
         for (m = 0; m < 1000; m++) print "2027-01-01 meter M" m
         for (j = 0; j < J; j++) print "2027-01-01 junction J" j, "M" j % 1000
         for (w = 0; w < 10000; w++) print "2027-01-01 well W" w, "J" w % 4000
         for (d = 1; d <= 31; d++) for (m = 0; m < 1000; m++)
           printf "2027-01-%02d total M%d 25000\n", d, m
         for (d = 1; d <= 31; d++) for (m = 0; m < 1000; m++)
           printf "2027-02-01 late 2027-01-%02d total M%d 25100\n", d, m
       }' | tmp/main --late 31 > /dev/null

   It should take a second or two. With `J=4094` it takes 1.3 s, and the output is the same but for
   the line that adds one unused junction. README.md warns of such a cost only for late routings.
   **It took 141 s.** A like field with 200 meters went from 0.6 s to 32 s. Every run starts from the
   top of the stream, so each later run pays that again, for every month that was restated.
2. **Help that can't be written exits with 101.** `tmp/main --help > /dev/full` should exit with 2,
   which README.md gives for failed output, and which it does for rows. It printed "The program
   couldn't write its standard output." and exited with 101. So did `tmp/main --help >&-`.

### What was tried

- 400 generated streams of 400 days, with 95,000 late lines in all, against the same streams edited
  in place. They had three meters, retirements, gaps about as long as DAYS, late lines at its very
  edge, and leap days and century ends. Every figure plus its adjustments was within a liter of
  exact, every meter added up, and each last carry matched the well's whole history.
- 120 streams of 10,000 days with no rerouting, to see whether carries drift. None passed 1.7 liters.
- Odd, repeated and missing options, and odd file names.
- Input from a terminal, a hang-up, a reset socket, a byte at a time, non-blocking input and output,
  signals during an open day, a limit on file size, and a file replaced or emptied while being read.
- Large batches of late totals and late routings, on each side of 4,094 junctions.

### For the owner to decide

As before, each is as README.md or NOTES.md says, and starts with A and B on M, tested at 200 and 100.

1. **A mistyped test can't be rejected on its own day.** After `2027-01-02 test B 10000 accepted`,
   the line `2027-01-02 test B 10000 rejected` is taken and does nothing. B gets 294 of 300 liters,
   and keeps that test. The same line sent late, a day later, would strike it out.
2. **A late outage can reopen a well that's still shut.** With `2027-01-01T06:00 shut B` on record,
   a late `shut B` at 05:00 and a late `open B` at 08:00 leave B open from then on. Sent on the 3rd,
   they give it 67 of the 2nd's 200 liters and a third of each later total, with no warning.
3. **A date that's mistyped into the future closes the day early.** After a total of 300,
   `2027-10-01T06:00 shut B`, meant for 01-01, prints that day's rows with B open for 24 hours. The
   error then names the next line, which is a good one. If there's none, the exit code is 0.
4. **A batch of late routings takes minutes with a large `--late`.** Take a year of 5,000 wells, of
   which 50 a day go to a test meter and back. It takes 0.8 s with `--late 365`. If the last 30 days'
   3,000 routings come late, it takes 147 s, or 9 s with `--late 31`, for the same output.
