# wellshare

A filter that shares each day's metered oil among the wells behind the meter. It estimates each well
from its last accepted test and its hours open, divides the total down through the junctions in
whole liters, and carries each well's rounding remainder forward.

Build it with `stet build`, which writes tmp/main. It reads a file, or standard input:

    tmp/main [--junctions] [--late DAYS] [FILE]

For example, examples/field.txt holds:

    2027-01-01 meter sales
    2027-01-01 junction north sales
    2027-01-01 well A north
    2027-01-01 well B north
    2027-01-01 well C sales
    2027-01-01 test A 1200 accepted
    2027-01-01 test B 800 accepted
    2027-01-01 test C 1000 accepted
    2027-01-01T18:00 shut B  # pump failed
    2027-01-01 total sales 2750
    2027-01-02 test A 90 rejected
    2027-01-02T12:00 route C north
    2027-01-02 total sales 2150
    2027-01-03 shut north
    2027-01-03 total sales 40

Each total is replaced by rows, and every other line is copied through. To see just the rows:

    $ tmp/main examples/field.txt | grep -E ' (share|unallocated) '
    2027-01-01 share A 1179 via=sales/north open=24:00 test=1200 carry=-0.429
    2027-01-01 share B 589 via=sales/north open=18:00 test=800 carry=+0.286
    2027-01-01 share C 982 via=sales open=24:00 test=1000 carry=+0.143
    2027-01-02 share A 1172 via=sales/north open=24:00 test=1200 carry=+0.299
    2027-01-02 share B 0 via=sales/north open=00:00 test=800 carry=+0.286
    2027-01-02 share C 489 via=sales/north open=12:00 test=1000 carry=-0.584
    2027-01-02 share C 489 via=sales open=12:00 test=1000 carry=-0.584
    2027-01-03 share A 0 via=sales/north open=00:00 test=1200 carry=+0.299
    2027-01-03 share B 0 via=sales/north open=00:00 test=800 carry=+0.286
    2027-01-03 share C 0 via=sales/north open=00:00 test=1000 carry=-0.584
    2027-01-03 unallocated sales 40

## Input

| Line | Meaning |
|-|-|
| `DATE meter NAME` | Adds a meter, which is where a network ends. There can be several. |
| `DATE junction NAME OUTLET` | Adds a junction that flows into a junction or a meter. |
| `DATE well NAME OUTLET` | Adds a well, which is open from then on. |
| `DATE route NAME OUTLET` | Pipes a well or a junction somewhere else. |
| `DATE shut NAME`, `DATE open NAME` | Shuts or opens a well. Shutting a junction or a meter stops all the wells behind it. |
| `DATE retire WELL` | Shuts a well for good, and ends its rows. See [Retired wells](#retired-wells). |
| `DATE test WELL LITERS_PER_DAY accepted` | Records a test. |
| `DATE test WELL LITERS_PER_DAY rejected` | Strikes out that well's accepted tests of that date and rate that came before it, if there are any. |
| `DATE total METER LITERS` | Gives the meter's volume for that whole day. |
| `DATE close` | Closes the day now, so that a live feed needn't wait for tomorrow's first line. |
| `DATE late LINE` | Corrects a closed day, with `--late`. See [Late lines](#late-lines). |

A DATE is `2027-01-31` or, except for `total`, `close` and `late`, `2027-01-31T06:30`. Lines come in
time order, and a change with no time is at 00:00. A day closes at `close`, at a line with a later
date, or at the end of the input. Volumes are whole liters, up to a trillion. A word that begins with
`#` starts a comment.

Every line ends with LF or CR LF. A last line without one may have been cut off, so it's a bad line,
even if it's a comment or `close`. Empty input is fine. Input that's cut exactly between two lines
can't be told from whole input, so its last day is shared as it stands, with exit code 0.

A CR with more of the line after it makes a bad line too, even in a comment, where it could hide the
next line.

## Output

- `DATE share WELL LITERS via=… open=… test=… carry=…` gives the way from the meter to the well, its
  hours open on that way, the test that was used, and the liters that rounding still owes the well.
  A well that was rerouted during the day has a row for each way that it took.
- `DATE unallocated METER LITERS` is a total with no open well behind it.
- `DATE subtotal JUNCTION LITERS via=…` is a junction's share, and is printed with `--junctions`.

A meter's total is divided by the first of these rules that applies. A well is open if it flowed to
that meter for at least a minute that day.

1. If any open well has a test above zero: by test times hours.
2. If any open well has no accepted test: among those wells alone, by hours.
3. If any well is open, all having tested at zero: by hours.
4. Otherwise it's unallocated.

So an untested well gets nothing beside an open well that tested above zero. Enter a new well's
expected rate as an accepted test, until it has a real one.

A test that's struck out is never used. For that whole day the well goes back to its last test that
still stands, late ones included, or to none. A test that's accepted after the rejection stands. To
strike out an earlier day's test, send a [late line](#late-lines).

Each share is rounded up or down, and spare liters go to the wells that are owed most. Nothing is
saved between runs, so to keep the carries, run the stream from its start.

A carry has no fixed limit. All of a rerouted well's rows are ranked by the carry that it had before
that total, so they can all be rounded up at once: a well that visits six junctions a day can get
five liters ahead, which it then pays back. Shutdowns can build one up too, if wells that are owed
oil keep being open only beside each other.

A bad line stops the run with its line number and exit code 1. Days that had closed are already
printed, and the open day gets no rows. A wrong option, or failed input or output, exits with 2, even
if there was a bad line too. A closed pipe, as with `| head`, ends the run quietly with 141.

## Late lines

To correct a day that has closed, append `DATE late LINE` and run with `--late DAYS`, from 1 to 9999.
The rows that were already printed stay as they were, and the differences follow. For example,
examples/late.txt ends by saying that B was shut a week before:

    $ tmp/main --late 30 examples/late.txt | tail -5
    2027-01-02 share A 133 via=sales open=24:00 test=200 carry=+0.000
    2027-01-02 share B 67 via=sales open=24:00 test=100 carry=+0.000
    2027-01-09 late 2027-01-02T06:00 shut B
    2027-01-09 adjust 2027-01-02 share A +44 via=sales now=177
    2027-01-09 adjust 2027-01-02 share B -44 via=sales now=23

A stream that's accepted with one DAYS gives the same output with any larger DAYS. A larger one takes
more memory, and hardly any more time.

DATE is the current day, with no time. LINE is dated 1 to DAYS days earlier, even on a day that had
no lines. Late lines are copied through, even totals, and each corrects the record as earlier ones
left it:

| LINE | What it does |
|-|-|
| `shut`, `open` or `route` | Goes after all changes at or before its minute, and lasts until a later change undoes it, perhaps into today. |
| `test … accepted` | Goes after its day's other tests, whatever its time, and holds until the well's next. |
| `test … rejected` | Strikes out that well's accepted tests of that date and rate. It's a bad line if none still stands. |
| `total` | Replaces that meter's total for that date, in its place. If there was none, it goes after that day's others. |

A late line is also bad if it's too old, if the option is missing, or if the corrected record would
have a bad line, such as a name used before it's added or a loop on any day since. Each is judged as
it comes, and the message has its own line number. A day with a bad line gets no adjustments.

When a day closes, its late lines are settled together, before its own totals. A past total is divided
again only if it's new, or if one of these differs from when it was last divided: its liters, any
well's open minutes on any way to that meter, or the test of a well that was open to it.

Those totals are taken oldest first, and within a day in their order. For each, what it last added to
the wells' carries is taken back. It's then divided by the usual rules, with the carries as they now
stand, and its new remainders are carried. So a spare liter can land elsewhere than it would if you
edited the stream and ran it again.

Each of its figures that changed gets a row, before the closing day's own rows:

    DATE adjust THEN share WELL CHANGE via=… now=LITERS
    DATE adjust THEN subtotal JUNCTION CHANGE via=… now=LITERS
    DATE adjust THEN unallocated METER CHANGE now=LITERS

DATE is the closing day, THEN the corrected one, and `now` the new figure. CHANGE is signed, as in
`+12` or `-3`, and is measured from the figure as last adjusted. Each way has its own figure, and one
that's absent before or after counts as zero. Within a total, these come in the order of ordinary
rows, with unallocated last. Subtotals need `--junctions`.

## Retired wells

`DATE retire WELL` takes a plugged well off the books. It may have a time, and shuts the well from
that minute, whether it was open or already shut. Only a well can be retired.

From that day on the well has no rows, except these:

- That day, it has its row for each way on which it flowed, even for zero liters. Its rows of
  `open=00:00` are left out.
- If a late line changes its share of a day on which it flowed, it has an adjustment.

All the other rows and adjustments are just what they'd be if the well had only been shut. So a
junction with only retired wells keeps its subtotal of zero, and a meter with only retired wells has
its total unallocated, on any day when none of them flowed.

An `open` of a retired well is a bad line, and so is a late one that's dated at or after the minute
of its retirement. An earlier late `open` lasts until that minute at most. A `test`, `shut`, `route`
or second `retire` is taken and doesn't bring the well back, and its name stays taken.

`retire` can't be late. For a plugging that's reported late, send a late `shut` and retire the well
today.

## What's proved and what's tested

Proved, about a line as it's read:

- One that's cut off, or that has a CR inside it, is refused, changes nothing and closes no day.
  Splitting the input into lines is only tested.

The other proofs begin at a line that has been parsed, and end where a total's shares are handed over
to be printed.

They have one gap in the middle. A late line has the whole network rebuilt: it's rewound to the day
that the line is about, and taken through the lines that were kept since. Later days carry on from the
result. That rebuilding is only tested. So once a stream has had a late line, it's only tested that
the hours, pipes, tests and retirements match its lines, even for wells that no late line names. The
proofs about dividing a total hold either way.

Proved, about the network and its hours:

- A shutdown, an opening, a rerouting or an addition takes effect from the date and minute on its
  line, and changes nothing else. A new day starts with things as they were in the last minute of the
  day before.
- An accepted test replaces its well's last one. A rejection strikes out just that well's tests of
  that day and rate so far, and leaves it with its last test that stands. Neither changes anything
  else.
- The hours on a well's rows at a meter add up to exactly the time that it flowed there, with nothing
  shut on the way. So rerouting loses no minute and counts none twice, even at another meter. Each
  row has the well's last accepted test.
- A well that was shut all day gets nothing, whatever it's owed.
- Nor does a well whose last accepted test is zero, at a meter where any well was open that has a
  higher test or none.
- The whole total is unallocated if no well flowed to its meter that day, and none of it otherwise.

Proved, about a retired well:

- Its `retire` line shuts it from that minute, and changes no other hours, pipes or tests.
- No ordinary line opens it again, that day or later, so from that minute none of its oil reaches a
  meter.
- No late line does either, as long as rewinding only undoes a retirement whose `retire` line is then
  gone through again. That is only tested.

Proved, about dividing any total with any carries:

- The shares and the unallocated volume add up to the total. At every junction, the inlets' shares
  add up to the junction's. No share is negative.
- Every well's and junction's share is its exact proportion of the total, rounded up or down. The
  proportion is by the first of the rules above that applies. For one that was rerouted, that holds
  for each of its rows.
- A well's carry changes by its exact share less the liters that it got, with each row's difference
  rounded down to a billionth of a liter. Each total is divided by the carries that the last one left,
  or that the day's adjustments left.
- No spare liter could be moved to a row that's owed more, or that's owed as much and comes first,
  without putting some share a liter or more from exact. A row is owed its well's carry from before
  that total, plus the fraction of a liter in its own exact share.

Proved, about closing a day:

- A total waits for its rows until its own day closes, and no longer. A day closes only once.
- Ordinary rows are only written for a total of that day, divided among the wells behind its own
  meter, and there are as many sets of rows as totals.
- A day that's refused as it closes gets no rows or adjustments, and none are written after a
  refused line.
- A run whose rows or help couldn't be written never exits with 0 or 1.

Proved, about late lines:

- One is only taken if it's dated 1 to DAYS days back.
- A past total is only divided again if it's new, or if its liters have changed, or the wells, pipes,
  hours or tests behind its meter.
- It's divided just as any total is, so the rules for dividing hold for its new figures. That it's
  given the corrected liters, and the wells of its own meter and day, is only tested.
- The remainders that were kept with it are first taken back from the carries exactly, and its new
  ones are added once. That holds however often it's corrected.

Only tested:

- Keeping each day's lines, shares and remainders for DAYS days, and what each late line does to them.
- That a larger DAYS gives the same output.
- That no late line brings back a test that was struck out, or matches one.
- That every total that's affected is divided again, and that one isn't affected by a change to a
  well that was shut all day.
- That a day's rows plus its adjustments come to its new figures, and the order of the adjustments.
- That only a retired well's rows of `open=00:00` are left out, so that the printed rows still add up,
  and every total has a share or an unallocated row.
- That a late `open` from the minute of a retirement on is refused as it comes, and that all the
  other rows and adjustments are as if the well had only been shut.
- Parsing, and which other lines and days are refused, including a routing that would make a loop and
  a late line that would make a day too deep. The proofs would still hold if a good line were refused.
- Which junctions each row is put behind, and how a rerouted well's minutes are split among its rows.
- That every line of the input is read, that a day closes at the end of it and its rows come out at
  once, and that each total gets its own set of rows, in order.
- The text of the rows, that a total's line is never copied, and that every other good line is.

The main test compares the printed rows with a minute-by-minute model on generated streams, down to
who gets each spare liter. With late lines, the model works each past day out afresh from the
corrected record, and holds its rows plus its adjustments to the same rules. Other tests cut a feed
off at every byte of a line, and put a CR at every place in one. Others build up carries of three and
five liters, and see repayment follow. No limit on a carry is proved, and nor is how soon it's repaid.
A script retires half of 10,000 wells, and compares the output with that for shutting them. Two more
time each kind of late line, with a small and a large DAYS, and on each side of 4,094 junctions.

Overflow, indexes and the depth of the network are checked at run time. The proofs don't rule out a
panic or a run that never ends.

A year of 10,000 wells takes about 5 seconds and 13 MB. Memory grows with the network, by about 1 KB
a well, and not with the length of the stream. Closing a day takes about 300 bytes for each of its
rows and subtotals, and a rerouted junction repeats all that's behind it for each way that it took.
So moving 2,000 wells to a new header every minute of a day takes 850 MB. A retired well takes about
as much time and memory as a shut one.

With `--late`, the lines and shares of the last DAYS days are kept too, at about 250 bytes a row.
5,000 wells with `--late 60` take about 90 MB, however long the stream is, and with `--late 365` about
500 MB.

The time that late lines add depends on how far back they reach, and not on DAYS. When a day closes,
the days since the earliest that it corrects are gone through again. Each late routing of a junction
also has the days since its own gone through at once. In that field, 200 late lines of any kind that
reach back 60 days add under a second. If a meter's network has ever been 4,096 levels deep, its late
totals and all late routings are slower, since each has the depth of that meter's days checked.
