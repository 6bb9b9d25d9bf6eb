# wellshare

An oil company measures its oil only at a few meters, where the pipes from many wells have joined.
wellshare works out how much of each day's metered total came from each well. It reads a dated list
of what happened in the field, and replaces each total with a row for every well, in whole liters.

## Running it

Build the program with `stet build`, which writes tmp/main. It reads a file, or else standard input:

    tmp/main [--junctions] [--late DAYS] [FILE]

The input describes wells, the *junctions* where their pipes join, and the meters that they flow to.
A *test* measures how many liters a day a well gives. A well is *open* while its oil can flow, and
*shut* otherwise. For example, examples/field.txt holds these lines:

    2027-01-01 meter sales
    2027-01-01 junction north sales
    2027-01-01 well A north
    2027-01-01 well B north
    2027-01-01 well C sales
    2027-01-01 test A 1200 accepted
    2027-01-01 test B 800 accepted
    2027-01-01 test C 1000 accepted
    2027-01-01T18:00 shut B  # pump failed
    2027-01-01 total sales 2750
    2027-01-02 test A 90 rejected
    2027-01-02T12:00 route C north
    2027-01-02 total sales 2150
    2027-01-03 shut north
    2027-01-03 total sales 40

Every line but a total is copied to the output, so this command picks out just the new rows:

    $ tmp/main examples/field.txt | grep -E ' (share|unallocated) '
    2027-01-01 share A 1179 via=sales/north open=24:00 test=1200 carry=-0.429
    2027-01-01 share B 589 via=sales/north open=18:00 test=800 carry=+0.286
    2027-01-01 share C 982 via=sales open=24:00 test=1000 carry=+0.143
    2027-01-02 share A 1172 via=sales/north open=24:00 test=1200 carry=+0.299
    2027-01-02 share B 0 via=sales/north open=00:00 test=800 carry=+0.286
    2027-01-02 share C 489 via=sales/north open=12:00 test=1000 carry=-0.584
    2027-01-02 share C 489 via=sales open=12:00 test=1000 carry=-0.584
    2027-01-03 share A 0 via=sales/north open=00:00 test=1200 carry=+0.299
    2027-01-03 share B 0 via=sales/north open=00:00 test=800 carry=+0.286
    2027-01-03 share C 0 via=sales/north open=00:00 test=1000 carry=-0.584
    2027-01-03 unallocated sales 40

The first row says that well A gave 1,179 liters on January 1. It was open for 24 hours, and its test
was 1,200 liters a day. Its *way*, which is the path from the meter to the well, went through the
junction north. Well C was moved on January 2, so that day it has a row for each of its two ways.

A's exact share was 1,178.571 liters, so rounding gave it 0.429 too much. What rounding owes a well
is its *carry*. Spare liters go to the wells that are owed most, which evens that out on later days.
Nothing is saved between runs, so run the input from its start to keep the carries.

On January 3 no well was open, so the meter's 40 liters are *unallocated*.

## How a total is divided

A well counts as open if it flowed to the meter for at least a minute that day. The first of these
rules that applies is used:

1. If any open well has a test above zero, the total is divided by each well's test times its hours.
2. If any open well has no accepted test, it's divided among those wells alone, by their hours.
3. If all the open wells tested at zero, it's divided by their hours.
4. If no well was open, it's unallocated.

So an untested well gets nothing beside an open well that tested above zero. Enter a new well's
expected rate as an accepted test, until it has a real one.

## Looking things up

[REFERENCE.md](REFERENCE.md) has the details:

- [Input](REFERENCE.md#input) lists every kind of line, and says when a day *closes* and gets its rows.
- [Output](REFERENCE.md#output) describes the rows, including the subtotals of `--junctions`.
- [Bad lines and exit codes](REFERENCE.md#bad-lines-and-exit-codes) says how a run can end.
- [Late lines](REFERENCE.md#late-lines) correct a day that has closed, if you give `--late`. The
  differences are printed as *adjustments*.
- [Retired wells](REFERENCE.md#retired-wells) are shut for good, and get no more rows.
- [Limits and costs](REFERENCE.md#limits-and-costs) gives the largest inputs, and their time and memory.

[NOTES.md](NOTES.md) has the rules that must always hold, and the finer points.

## What's proved and what's tested

`stet prove` checks the proofs, which hold for every input. They leave out parsing and printing, and
they don't rule out a crash, a run that never ends, or the refusal of a good line.

These are proved about dividing a total, whether for the first time or again:

- The shares and the unallocated volume add up to the total, the shares at each junction add up to
  its own, and no share is negative.
- Each row's share is its exact proportion by the rules above, rounded up or down. Spare liters go to
  the rows that are owed most, as far as that keeps every share within a liter of exact.
- A well that was shut all day gets nothing. Nor does one that tested at zero, beside an open well
  with a higher test or none. A total is unallocated just when no well flowed to its meter.
- A well's carry changes by just what rounding took or gave, to a billionth of a liter for each row,
  and goes on to the next total. Dividing a total again first takes back what it had carried.

These are proved about following the input, apart from the rebuilding that's described below:

- Each change to the field takes effect from its own minute, lasts into the next day, and changes
  nothing else. An accepted test replaces its well's last one, and a rejection strikes out only that
  well's earlier tests of that day and rate.
- A well's hours at a meter add up to the time that it flowed there, and its shares are by its last
  accepted test.
- No ordinary line opens a retired well again.
- A day closes only once, with as many sets of rows as totals, each for one of that day's totals and
  the wells behind its meter. No rows are written for a day that's refused, or after a bad line.
- A line that has no ending, or has a carriage return inside it, is refused and changes nothing.
- A late line is only taken if it's 1 to DAYS days old. A past total is only divided again if it's
  new, or if its liters or the wells, pipes, hours or tests behind its meter have changed.
- A run whose output couldn't be written never exits with 0 or 1.

The rest is only tested:

- A late line has the whole field rebuilt from the day that it's about, and that isn't proved. So
  once there has been one, it's only tested that any well's hours, pipes, tests and retirement match
  the input. The proofs about dividing a total still hold.
- It's only tested that each late line has the right effect on its day, that every affected total is
  divided again, that the adjustments lead to the new figures, and that a larger DAYS changes nothing.
- Splitting and parsing the input are only tested. So is which other lines are refused, such as those
  that would make a loop or too deep a network.
- It's only tested which junctions a row is put behind, and how a moved well's hours are split among
  its rows.
- Printing is only tested. That includes the text and order of the rows, that each total gets its own
  as soon as its day closes, which lines are copied, and which of a retired well's rows are left out.
- Tests see large carries repaid, but no limit on a carry is proved, and nor is how soon it's repaid.

`stet test --scripts` runs the tests. The main one compares the output on generated input with a
slow model that follows each well's oil to the minute. The tests in src/runs/ run the whole program,
with a file for each subject, and the scripts in test/ try large fields and time late lines.
