# wellshare reference

This page has the details of the input and the output. [README.md](README.md) introduces the program,
says how a total is divided, and explains the words "way" and "carry".

    tmp/main [--junctions] [--late DAYS] [FILE]

## Input

| Line | Meaning |
|-|-|
| `DATE meter NAME` | Adds a meter, which is where a network ends. There can be several. |
| `DATE junction NAME OUTLET` | Adds a junction that flows into a junction or a meter. |
| `DATE well NAME OUTLET` | Adds a well, which is open from then on. |
| `DATE route NAME OUTLET` | Pipes a well or a junction somewhere else. |
| `DATE shut NAME`, `DATE open NAME` | Shuts or opens a well. Shutting a junction or a meter stops all the wells behind it. |
| `DATE retire WELL` | Shuts a well for good, and ends its rows. See [Retired wells](#retired-wells). |
| `DATE test WELL LITERS_PER_DAY accepted` | Records a test. |
| `DATE test WELL LITERS_PER_DAY rejected` | Strikes out that well's accepted tests of that date and rate that came before it, if there are any. |
| `DATE total METER LITERS` | Gives the meter's volume for that whole day. |
| `DATE close` | Closes the day now, so that a live feed needn't wait for tomorrow's first line. |
| `DATE late LINE` | Corrects a closed day, with `--late`. See [Late lines](#late-lines). |

A DATE is `2027-01-31` or, except for `total`, `close` and `late`, `2027-01-31T06:30`. Lines come in
time order, and a change with no time is at 00:00. A day closes at `close`, at a line with a later
date, or at the end of the input. Volumes are whole liters, up to a trillion. A word that begins with
`#` starts a comment.

Every line ends with LF or CR LF. A last line without one may have been cut off, so it's a bad line,
even if it's a comment or `close`. Empty input is fine. Input that's cut exactly between two lines
can't be told from whole input, so its last day is shared as it stands, with exit code 0.

A CR with more of the line after it makes a bad line too, even in a comment, where it could hide the
next line.

A test that's struck out is never used. For that whole day the well goes back to its last test that
still stands, late ones included, or to none. A test that's accepted after the rejection stands. To
strike out an earlier day's test, send a [late line](#late-lines).

## Output

Each total is replaced by these rows when its day closes, and every other line is copied.

| Row | Meaning |
|-|-|
| `DATE share WELL LITERS via=… open=… test=… carry=…` | A well's share. `via` is its way from the meter, `open` its hours open on that way, `test` the test that was used or `none`, and `carry` the liters that rounding still owes it. |
| `DATE unallocated METER LITERS` | A total with no open well behind it. |
| `DATE subtotal JUNCTION LITERS via=…` | A junction's share, which is printed with `--junctions`. |

A well that's shut has a row of zero, for as long as it's shut. A well that was rerouted during the
day has a row for each way that it took. Each of those is rounded, so their sum can be off by up to a
liter for each row, and the well's carry takes up the difference.

A carry has no fixed limit. All of a rerouted well's rows are ranked by the carry that it had before
that total, so they can all be rounded up at once: a well that visits six junctions a day can get
five liters ahead, which it then pays back. Shutdowns can build one up too, if wells that are owed
oil keep being open only beside each other.

## Bad lines and exit codes

| Exit code | Meaning |
|-|-|
| 0 | All the input was read, and all the output was written. |
| 1 | A bad line stopped the run, and the message has its number. Days that had closed are already printed, and the open day gets no rows. |
| 2 | An option was wrong, or input or output failed, even if there was a bad line too. |
| 141 | The output was a pipe that closed, as with `\| head`. There's no message. |

## Late lines

To correct a day that has closed, append `DATE late LINE` and run with `--late DAYS`, from 1 to 9999.
Nothing else restates a closed day. The rows that were already printed stay as they were, and the
differences follow. For example, examples/late.txt ends by saying that B was shut a week before:

    $ tmp/main --late 30 examples/late.txt | tail -5
    2027-01-02 share A 133 via=sales open=24:00 test=200 carry=+0.000
    2027-01-02 share B 67 via=sales open=24:00 test=100 carry=+0.000
    2027-01-09 late 2027-01-02T06:00 shut B
    2027-01-09 adjust 2027-01-02 share A +44 via=sales now=177
    2027-01-09 adjust 2027-01-02 share B -44 via=sales now=23

A stream that's accepted with one DAYS gives the same output with any larger DAYS. A larger one takes
more memory, and hardly any more time.

DATE is the current day, with no time. LINE is dated 1 to DAYS days earlier, even on a day that had
no lines. Late lines are copied through, even totals, and each corrects the record as earlier ones
left it:

| LINE | What it does |
|-|-|
| `shut`, `open` or `route` | Goes after all changes at or before its minute, and lasts until a later change undoes it, perhaps into today. |
| `test … accepted` | Goes after its day's other tests, whatever its time, and holds until the well's next. |
| `test … rejected` | Strikes out that well's accepted tests of that date and rate. It's a bad line if none still stands. |
| `total` | Replaces that meter's total for that date, in its place. If there was none, it goes after that day's others. |

A late line is also bad if it's too old, if the option is missing, or if the corrected record would
have a bad line, such as a name used before it's added or a loop on any day since. Each is judged as
it comes, and the message has its own line number. A day with a bad line gets no adjustments.

When a day closes, its late lines are settled together, before its own totals. A past total is divided
again only if it's new, or if one of these differs from when it was last divided: its liters, any
well's open minutes on any way to that meter, or the test of a well that was open to it. So late
lines that cancel out adjust nothing, and leave the carries alone.

Those totals are taken oldest first, and within a day in their order. For each, what it last added to
the wells' carries is taken back. It's then divided by the usual rules, with the carries as they now
stand, and its new remainders are carried. So a spare liter can land elsewhere than it would if you
edited the stream and ran it again, and can move between wells that no late line named.

Each of its figures that changed gets a row, before the closing day's own rows:

    DATE adjust THEN share WELL CHANGE via=… now=LITERS
    DATE adjust THEN subtotal JUNCTION CHANGE via=… now=LITERS
    DATE adjust THEN unallocated METER CHANGE now=LITERS

DATE is the closing day, THEN the corrected one, and `now` the new figure. CHANGE is signed, as in
`+12` or `-3`, and is measured from the figure as last adjusted. Each way has its own figure, and one
that's absent before or after counts as zero. Within a total, these come in the order of ordinary
rows, with unallocated last. Subtotals need `--junctions`.

## Retired wells

`DATE retire WELL` takes a plugged well off the books. It may have a time, and shuts the well from
that minute, whether it was open or already shut. Only a well can be retired.

From that day on the well has no rows, except these:

- That day, it has its row for each way on which it flowed, even for zero liters. Its rows of
  `open=00:00` are left out.
- If a late line changes its share of a day on which it flowed, it has an adjustment.

All the other rows and adjustments are just what they'd be if the well had only been shut. So a
junction with only retired wells keeps its subtotal of zero, and a meter with only retired wells has
its total unallocated, on any day when none of them flowed.

An `open` of a retired well is a bad line, and so is a late one that's dated at or after the minute
of its retirement. An earlier late `open` lasts until that minute at most. A `test`, `shut`, `route`
or second `retire` is taken and doesn't bring the well back, and its name stays taken.

`retire` can't be late. For a plugging that's reported late, send a late `shut` and retire the well
today.

## Limits and costs

A volume can be up to a trillion liters, and DAYS up to 9999. The network behind a total can be up to
4,096 levels deep, counting the meter and the well.

A year of 10,000 wells takes about 5 seconds and 13 MB. Memory grows with the network, by about 1 KB
a well, and not with the length of the input. A retired well takes about as much time and memory as a
shut one.

Closing a day takes about 300 bytes for each of its rows and subtotals, and a rerouted junction
repeats all that's behind it for each way that it took. So moving 2,000 wells to a new junction every
minute of a day takes 850 MB.

With `--late`, the lines and shares of the last DAYS days are kept too, at about 250 bytes a row.
5,000 wells with `--late 60` take about 90 MB, however long the input is, and with `--late 365` about
500 MB.

The time that late lines add depends on how far back they reach, and not on DAYS. When a day closes,
the days since the earliest that it corrects are gone through again. Each late routing of a junction
also has the days since its own gone through at once. With 5,000 wells, 200 late lines of any kind
that reach back 60 days add under a second. If a meter's network has ever been 4,096 levels deep, its
late totals and all late routings are slower, since each has the depth of that meter's days checked.
