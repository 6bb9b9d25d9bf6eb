// wellshare [--junctions] [FILE]
//
// Copies a dated stream of oil field events to standard output, with each metered total replaced by
// a row for each well.
import cli
import io
import system
import ./entries
import ./filter { Filter }
import ./rows

// Shares each day's metered oil among the wells. Each line of input is one of these:
//
//     DATE meter NAME
//     DATE junction NAME OUTLET
//     DATE well NAME OUTLET
//     DATE route NAME OUTLET
//     DATE shut NAME
//     DATE open NAME
//     DATE test WELL LITERS_PER_DAY accepted|rejected
//     DATE total METER LITERS
//     DATE close
//
// A DATE is 2027-01-31 or, except for total and close, 2027-01-31T06:30.
data Options {
  file: cli.FileOrDash?,  // the stream to read, in place of standard input
  junctions: Bool,        // also print a subtotal row for each junction
}

Options is cli.Cli { file as "FILE" }

fn main() -> u8 {
  // Once a line has been refused, no row is written.
  claim before Filter.read_line { Filter.read_line never failed }
  claim before Filter.finish { Filter.read_line never failed }
  claim never uses rows.Writer.write except [Filter.read_line, Filter.finish]

  // Any exit code but 2 says that all that was printed reached standard output.
  claim result == 2 or io.with_stdout never failed

  options = cli.read<Options>("wellshare") catch e { return cli.report(e) }
  var stream = Filter.new(options.junctions), line_number = 0, refusal: entries.BadLine? = none
  io.with_stdout(add => {
    // A bad line is caught in here, so that it can't hide a failure to write the days before it.
    {
      io.reader_or_stdin(options.file?.path()).each_line(line => {
        line_number += 1
        stream.read_line(line, text => add("{text}\n"))
      })

      stream.finish(text => add("{text}\n"))
    } catch entries.BadLine(bad) {
      refusal = bad
    }
  }) catch e {
    return io.report(2, "wellshare: {e}")
  }

  bad = refusal else return 0
  io.report(1, "wellshare: line {line_number}: {system.unquoted_line(bad.reason)}")
}
