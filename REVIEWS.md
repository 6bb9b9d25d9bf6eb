# Reviews

## 2027-01-07, after `retire` was added

No bug found.

### What was tried

- 30,000 generated streams against a separate model in exact fractions, comparing every line of
  output, the exit code and the number of any bad line. They mixed two meters, rerouted junctions,
  ties, dry and untested wells, totals up to a trillion, skipped days, every kind of late line, and
  retirements (in about 10,000 of them). None differed.
- Odd dates, times, numbers, names, comments and line endings, a 200 MB line, and repeated lines.
- A live feed by pipe and by FIFO, a link, a folder, closed and full output, and the program piped
  into itself.
- A year of 10,000 wells, 10,000 meters with a late total each, 200 late tests, shutdowns or
  routings, and networks at, just over and far over the depth limit. None took more than 10 seconds.

### For the owner to decide

Each of these is as README.md or NOTES.md says, but could hurt a user. Unless it says otherwise, a
case starts on 2027-01-01 with wells A and B on meter M, tested at 200 and 100.

1. **A retired well can still be named, though the ticket says that no row names it.**
   `2027-01-01T12:00 retire B` and a total of 250 give `share B 50`. After a total of 300, the ticket's
   own `2027-01-02 late 2027-01-01T12:00 shut B` and `2027-01-02 retire B` give
   `adjust 2027-01-01 share B -40`. Without those rows the liters wouldn't add up. It's the open
   question in NOTES.md.
2. **A plugging that's reported late isn't safe from a mistyped late `open`.** After a total of 300,
   `2027-01-02 late 2027-01-01 shut B` and `2027-01-02 retire B`, the line
   `2027-01-03 late 2027-01-01T01:00 open B` is taken, and moves 97 liters from A to the plugged well.
   Should any late `open` of a retired well be refused?
3. **A space before `#` can retire the wrong well, for good.** With a well `A#2` too, `retire A #2`
   reads `#2` as a comment and retires A, with exit code 0. No later line can undo that.
4. **A large `--late` makes a long stream slow.** Time grows with the square of the stream's length
   until it's DAYS long, even if late lines only go back a day, and every run starts from the top.
   Ten years of 500 wells, with 50 shut and opened and one late test each day, take 2 s with
   `--late 30` and 37 s with `--late 9999`, for the same output. 27 years of 50 wells, with 10 shut
   and opened each day, take 0.6 s and 78 s.
5. **Input that's cut between two lines gives wrong figures with exit code 0.** A total of 300 and
   then `2027-01-01T06:00 shut B` give B 33. Cut before the `shut`, they give it 100.
6. **One minute of a tested well takes all of an untested well's day.** With A shut, B shut at 00:01
   and an untested C open all day, B gets all of 60,000 liters. The owner has settled this rule.
7. **A well that's rerouted often can be many liters from its exact share.** One with about 100 liters
   a day, moved among 24 junctions every hour, was up to 14 liters off by its carry. Moved among 1,440
   every minute, it got 798 liters ahead. It paid that back over the following days.
