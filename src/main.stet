// wellshare [--junctions] [--late DAYS] [FILE]
//
// Copies a dated stream of oil field events to standard output, with each metered total replaced by
// a row for each well.
import cli
import io
import system
import ./adjustments
import ./entries
import ./filter { Filter }
import ./history
import ./rows

// Shares each day's metered oil among the wells. Each line of input is one of these:
//
//     DATE meter NAME
//     DATE junction NAME OUTLET
//     DATE well NAME OUTLET
//     DATE route NAME OUTLET
//     DATE shut NAME
//     DATE open NAME
//     DATE retire WELL
//     DATE test WELL LITERS_PER_DAY accepted|rejected
//     DATE total METER LITERS
//     DATE close
//     DATE late LINE
//
// A DATE is 2027-01-31 or, except for total, close and late, 2027-01-31T06:30.
//
// A rejected test strikes out the well's accepted tests of that date and rate that came before it.
// For that whole day, the well goes back to its last test that still stands, or to none.
//
// A retired well is shut for good, and an open of it from that minute on is a bad line. From that
// day on it's only named in that day's share for each way on which it flowed, even if that's zero
// liters, and in its adjustments.
//
// A late line needs --late, and corrects a closed day. Its DATE is the current day, and its LINE is
// a test, shut, open, route or total line from 1 to DAYS days earlier. A change lasts until a later
// one undoes it, an accepted test goes after its day's others, a rejected one strikes out the
// well's accepted tests of that date and rate, and a total replaces any that its meter had.
//
// A larger DAYS takes more memory. The time that late lines add depends on how far back they reach,
// and not on DAYS.
//
// When the current day closes, each past total that's affected is divided again, oldest first, and
// each figure that changed gets a row. THEN is the corrected day, and CHANGE is signed:
//
//     DATE adjust THEN share WELL CHANGE via=WAY now=LITERS
//     DATE adjust THEN subtotal JUNCTION CHANGE via=WAY now=LITERS
//     DATE adjust THEN unallocated METER CHANGE now=LITERS
data Options {
  file: cli.FileOrDash?,  // the stream to read, in place of standard input
  junctions: Bool,        // also print a subtotal row for each junction
  late: history.Reach?,   // allow late lines for up to DAYS days back
}

Options is cli.Cli { file as "FILE", late as "--late DAYS" }

const byte_order_mark = "\u{feff}"

// Passes on each line as soon as its LF has come, and then whatever follows the last LF. A Reader's
// own `each_line` drops the endings, so there a line that was cut off looks whole.
fn each_line_with_ending<E>(take input: io.Reader, handle: fn([u8]) fails E) {
  var searched = 0
  while input.fill(searched + 1) > searched {
    at = input.buffered()[searched..].find('\n') else {
      searched = input.buffered().size
      continue
    }

    handle(input.buffered()[..searched + at + 1])
    input.skip(searched + at + 1)
    searched = 0
  }

  if searched > 0 { handle(input.buffered()) }
}

fn main() -> u8 {
  // Once a line has been refused, no row or adjustment is written.
  claim before Filter.read_line { Filter.read_line never failed }
  claim before Filter.finish { Filter.read_line never failed }
  claim never uses rows.Writer.write except [Filter.read_line, Filter.finish]
  claim never uses adjustments.Writer.write except [Filter.read_line, Filter.finish]

  // Any exit code but 2 says that all that was printed reached standard output.
  claim result == 2 or io.with_stdout never failed

  // Nothing is printed any other way. These two of cli's would print the help, if they were let.
  claim never uses Stdout except [io.with_stdout, cli.read, cli.report]
  claim before cli.read(prints_help: prints) { not prints }
  claim before cli.report(stop) { stop.reason is not :help }

  options = cli.read<Options>("wellshare", prints_help: false) catch stop {
    if stop.reason is not :help { return cli.report(stop) }
    io.with_stdout(add => for line in stop.help { add("{line}\n") }) catch e {
      return io.report(2, "wellshare: {e}")
    }

    return 0
  }

  var stream = Filter.new(options.junctions, options.late)
  var line_number = 0, refusal: entries.BadLine? = none
  io.with_stdout(add => {
    // A bad line is caught in here, so that it can't hide a failure to write the days before it.
    {
      each_line_with_ending(io.reader_or_stdin(options.file?.path()), line => {
        line_number += 1
        bytes = if line_number == 1 { line.strip_prefix(byte_order_mark) else line } else { line }
        stream.read_line(bytes, text => add("{text}\n"))
      })

      stream.finish(text => add("{text}\n"))
    } catch entries.BadLine(bad) {
      refusal = bad
    }
  }) catch e {
    return io.report(2, "wellshare: {e}")
  }

  bad = refusal else return 0
  io.report(1, "wellshare: line {line_number}: {system.unquoted_line(bad.reason)}")
}
