// Lines that are cut off, that come in pieces, or that have carriage returns.
import tasks
import server/scenarios { CommandResult, run_command, start_command }
import ../main { one_well, refused, row_for_a, twins, with_tool }

const cut_off = "the last line has no line ending, so it may have been cut off"

const stray_return = "there's a carriage return inside the line, and only LF or CR LF ends one"

const twins_first_rows = """
  2027-01-01 share W1 1375 via=M open=24:00 test=1000 carry=+0.000
  2027-01-01 share W12 1375 via=M open=24:00 test=1000 carry=+0.000

  """

// Lines to follow `one_well`, each with what's printed as soon as the whole of it has come.
const feed: List<(Text, Text)> = [
  ("2027-01-01 total M 2750\n", ""),
  ("# später\r\n", "# später\n"),
  (" \n", " \n"),
  ("2027-01-02 total M 26 # late\r\r\n", row_for_a("2027-01-01", 2750)),
  ("2027-01-02 close\r\n", row_for_a("2027-01-02", 26) + "2027-01-02 close\n"),
  ("2027-01-03 well B12 M\n", "2027-01-03 well B12 M\n"),
  ("2027-01-03T06:00 shut B12\n", "2027-01-03T06:00 shut B12\n"),
]

// The input up to that line of the feed, and what it prints.
fn feed_before(at: Int) -> (Text, Text) {
  input = feed[..at].map(((line, _)) => line).join("")
  printed = feed[..at].map(((_, text)) => text).join("")
  (one_well + input, one_well + printed)
}

test "a total that's cut off isn't shared" with scenarios {
  with_tool(() => {
    expect run_command("", input: "{twins}2027-01-01 total M 27") == refused(6, cut_off, twins)
  })
}

test "a line that's cut off closes no day" with scenarios {
  rest = "2027-01-01 total M 2750\n2027-01-02 total M 2600\n2027-01-03T06:00 shut W1"
  with_tool(() => {
    scenarios.write_file("in", twins + rest)
    expect run_command("in") == refused(8, cut_off, twins + twins_first_rows)
  })
}

test "even a comment or a close needs its line ending" with scenarios {
  days = "2027-01-01 total M 2750\n2027-01-01 close\n2027-01-02 total M 2600\n"
  ending = each("# checked by the night sh", "2027-01-02 close")
  with_tool(() => {
    expect run_command("", input: twins + days + ending)
      == refused(9, cut_off, "{twins}{twins_first_rows}2027-01-01 close\n")
  })
}

test "a byte-order mark with nothing after it is a line that's cut off" with scenarios {
  with_tool(() => {
    expect run_command("", input: "\u{feff}") == refused(1, cut_off, "")
  })
}

test "wherever a line is cut off, only the whole lines before it count" with scenarios {
  at = each(0..feed.size)
  (whole, printed) = feed_before(at)
  line = feed[at].0.bytes
  with_tool(() => {
    for size in 1..line.size {
      input = concat([whole, line[..size]])
      scenarios.write_file("in", input)
      expect run_command("in") == refused(4 + at, cut_off, printed)
      expect run_command("", input: input) == refused(4 + at, cut_off, printed)
    }
  })
}

test "a line that comes a character at a time counts once it's whole" with scenarios {
  with_tool(() => {
    process = start_command("")
    process.type_text("\u{feff}{one_well}")
    var printed = copy one_well
    for (line, text) in feed {
      for c in line.chars {
        expect tasks.sleep(10ms) is :woke
        expect process.stdout() == printed
        process.type_text("{c}")
      }

      printed.add(text)
    }

    process.close_input()
    expect process.wait_for_exit(1s) == 0 and process.stdout() == printed
  })
}

test "carriage returns can end a line" with scenarios {
  copied = "{twins}2027-01-01T06:00 shut W1 # pump\n2027-01-01T07:00 open W1\n"
  input = copied.replace("\n", "\r\n") + "2027-01-01 total M 2750 # ticket 4\r\r\n"
  output = """
    2027-01-01 share W1 1346 via=M open=23:00 test=1000 carry=-0.255
    2027-01-01 share W12 1404 via=M open=24:00 test=1000 carry=+0.255

    """
  with_tool(() => {
    expect run_command("", input: input) == CommandResult { stdout: copied + output }
  })
}

test "only the last carriage return at the end of a line is dropped" with scenarios {
  entry = each("", " ", "# note", "2027-01-01 shut A", "2027-01-01 close # done")
  extra = "\r".repeat(each(0..3))
  with_tool(() => {
    expect run_command("", input: "{one_well}{entry}{extra}\r\n")
      == CommandResult { stdout: "{one_well}{entry}{extra}\n" }
  })
}

test "a carriage return in a comment can't hide the next line" with scenarios {
  rest = "2027-01-01T06:00 shut W1 # pump\r2027-01-01T07:00 open W1\n2027-01-01 total M 2750\n"
  with_tool(() => {
    expect run_command("", input: twins + rest) == refused(6, stray_return, twins)
  })
}

test "a carriage return is refused wherever more of the line follows it" with scenarios {
  at = each(0..feed.size)
  (whole, printed) = feed_before(at)
  line = feed[at].0.bytes
  returns = each("\r", "\r\r")
  with_tool(() => {
    for place in 0..min(line.find_or_end('\r'), line.size - 1) {
      input = concat([whole, line[..place], returns, line[place..], "2027-01-09 close\n"])
      expect run_command("", input: input) == refused(4 + at, stray_return, printed)
    }
  })
}
