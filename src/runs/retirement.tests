// A retired well's rows, then the lines that are refused, and then late lines.
import server/scenarios { CommandResult, run_command }
import ../main { refused, tested_pair, three_wells, with_tool }

test "a retired well has no rows from that day on" with scenarios {
  input = """
    2027-01-01T12:00 shut B
    2027-01-01 total M 350
    2027-01-02 total M 300
    2027-01-03T09:30 retire B  # plugged
    2027-01-03 total M 100
    2027-01-04 total M 100

    """
  output = """
    2027-01-01T12:00 shut B
    2027-01-01 share B 50 via=M/J open=12:00 test=100 carry=+0.000
    2027-01-01 share A 200 via=M open=24:00 test=200 carry=+0.000
    2027-01-01 share C 100 via=M open=24:00 test=100 carry=+0.000
    2027-01-02 share B 0 via=M/J open=00:00 test=100 carry=+0.000
    2027-01-02 share A 200 via=M open=24:00 test=200 carry=+0.000
    2027-01-02 share C 100 via=M open=24:00 test=100 carry=+0.000
    2027-01-03T09:30 retire B  # plugged
    2027-01-03 share A 67 via=M open=24:00 test=200 carry=-0.333
    2027-01-03 share C 33 via=M open=24:00 test=100 carry=+0.333
    2027-01-04 share A 66 via=M open=24:00 test=200 carry=+0.333
    2027-01-04 share C 34 via=M open=24:00 test=100 carry=-0.333

    """
  with_tool(() => {
    expect run_command("", input: three_wells + input)
      == CommandResult { stdout: three_wells + output }
  })
}

test "a well that flowed before it was retired has a last row for those liters" with scenarios {
  changes = "2027-01-01T12:00 retire B\n2027-01-01T18:00 route B M\n"
  totals = "2027-01-01 total M 350\n2027-01-02 total M 300\n"
  output = """
    2027-01-01 share B 50 via=M/J open=12:00 test=100 carry=+0.000
    2027-01-01 share A 200 via=M open=24:00 test=200 carry=+0.000
    2027-01-01 share C 100 via=M open=24:00 test=100 carry=+0.000
    2027-01-02 share A 200 via=M open=24:00 test=200 carry=+0.000
    2027-01-02 share C 100 via=M open=24:00 test=100 carry=+0.000

    """
  with_tool(() => {
    expect run_command("", input: three_wells + changes + totals)
      == CommandResult { stdout: three_wells + changes + output }
  })
}

test "a retired well has a row of zero if it flowed that day, and none if it didn't"
    with scenarios {
  input = """
    2027-01-01 well C M
    2027-01-01 test C 100 accepted
    2027-01-01 shut C
    2027-01-01T00:01 retire B
    2027-01-01T12:00 retire C
    2027-01-01 total M 200
    2027-01-02 total M 200

    """
  output = """
    2027-01-01 well C M
    2027-01-01 test C 100 accepted
    2027-01-01 shut C
    2027-01-01T00:01 retire B
    2027-01-01T12:00 retire C
    2027-01-01 share A 200 via=M open=24:00 test=200 carry=-0.069
    2027-01-01 share B 0 via=M open=00:01 test=100 carry=+0.069
    2027-01-02 share A 200 via=M open=24:00 test=200 carry=-0.069

    """
  with_tool(() => {
    expect run_command("", input: tested_pair + input)
      == CommandResult { stdout: tested_pair + output }
  })
}

test "a total of zero has a row on the day when its meter's only well is retired" with scenarios {
  input = """
    2027-01-01 meter M
    2027-01-01 well A M
    2027-01-01T12:00 retire A
    2027-01-01 total M 0
    2027-01-02 total M 0

    """
  output = """
    2027-01-01 meter M
    2027-01-01 well A M
    2027-01-01T12:00 retire A
    2027-01-01 share A 0 via=M open=12:00 test=none carry=+0.000
    2027-01-02 unallocated M 0

    """
  with_tool(() => {
    expect run_command("", input: input) == CommandResult { stdout: output }
  })
}

test "a junction with only retired wells keeps its subtotal, and opening it doesn't open them"
    with scenarios {
  input = """
    2027-01-01 total M 400
    2027-01-02 retire B
    2027-01-02 shut J
    2027-01-02 total M 300
    2027-01-03 open J
    2027-01-03 total M 330

    """
  output = """
    2027-01-01 subtotal J 100 via=M
    2027-01-01 share B 100 via=M/J open=24:00 test=100 carry=+0.000
    2027-01-01 share A 200 via=M open=24:00 test=200 carry=+0.000
    2027-01-01 share C 100 via=M open=24:00 test=100 carry=+0.000
    2027-01-02 retire B
    2027-01-02 shut J
    2027-01-02 subtotal J 0 via=M
    2027-01-02 share A 200 via=M open=24:00 test=200 carry=+0.000
    2027-01-02 share C 100 via=M open=24:00 test=100 carry=+0.000
    2027-01-03 open J
    2027-01-03 subtotal J 0 via=M
    2027-01-03 share A 220 via=M open=24:00 test=200 carry=+0.000
    2027-01-03 share C 110 via=M open=24:00 test=100 carry=+0.000

    """
  with_tool(() => {
    expect run_command("--junctions", input: three_wells + input)
      == CommandResult { stdout: three_wells + output }
  })
}

test "a meter with only retired wells has its total unallocated" with scenarios {
  input = """
    2027-01-01 total M 400
    2027-01-02 retire A
    2027-01-02 retire B
    2027-01-02 retire C
    2027-01-02 total M 25

    """
  output = """
    2027-01-01 share B 100 via=M/J open=24:00 test=100 carry=+0.000
    2027-01-01 share A 200 via=M open=24:00 test=200 carry=+0.000
    2027-01-01 share C 100 via=M open=24:00 test=100 carry=+0.000
    2027-01-02 retire A
    2027-01-02 retire B
    2027-01-02 retire C
    2027-01-02 unallocated M 25

    """
  with_tool(() => {
    expect run_command("", input: three_wells + input)
      == CommandResult { stdout: three_wells + output }
  })
}

test "a retired well can't be opened, and no other line brings it back" with scenarios {
  input = """
    2027-01-01 retire B
    2027-01-01 total M 300
    2027-01-02 test B 900 accepted
    2027-01-02 shut B
    2027-01-02T06:00 route B M
    2027-01-02T07:00 retire B
    2027-01-02 total M 600
    2027-01-03 total M 300
    2027-01-03T08:00 open B

    """
  output = """
    2027-01-01 retire B
    2027-01-01 share A 200 via=M open=24:00 test=200 carry=+0.000
    2027-01-01 share C 100 via=M open=24:00 test=100 carry=+0.000
    2027-01-02 test B 900 accepted
    2027-01-02 shut B
    2027-01-02T06:00 route B M
    2027-01-02T07:00 retire B
    2027-01-02 share A 400 via=M open=24:00 test=200 carry=+0.000
    2027-01-02 share C 200 via=M open=24:00 test=100 carry=+0.000

    """
  problem = "'B' is retired, so it can't be opened"
  with_tool(() => {
    expect run_command("", input: three_wells + input) == refused(17, problem, three_wells + output)
  })
}

test "a junction can't be retired" with scenarios {
  input = """
    2027-01-01 total M 400
    2027-01-01 close
    2027-01-02 retire J
    2027-01-02 total M 300

    """
  output = """
    2027-01-01 share B 100 via=M/J open=24:00 test=100 carry=+0.000
    2027-01-01 share A 200 via=M open=24:00 test=200 carry=+0.000
    2027-01-01 share C 100 via=M open=24:00 test=100 carry=+0.000
    2027-01-01 close

    """
  problem = "'J' is a junction, not a well"
  with_tool(() => {
    expect run_command("", input: three_wells + input) == refused(11, problem, three_wells + output)
  })
}

test "a retirement can't be late" with scenarios {
  input = """
    2027-01-01 total M 400
    2027-01-01 close
    2027-01-02 late 2027-01-01T12:00 retire B
    2027-01-02 total M 300

    """
  output = """
    2027-01-01 share B 100 via=M/J open=24:00 test=100 carry=+0.000
    2027-01-01 share A 200 via=M open=24:00 test=200 carry=+0.000
    2027-01-01 share C 100 via=M open=24:00 test=100 carry=+0.000
    2027-01-01 close

    """
  problem = "expected: DATE late LINE, where LINE is a test, shut, open, route or total line with its own date"
  with_tool(() => {
    expect run_command("--late 5", input: three_wells + input)
      == refused(11, problem, three_wells + output)
  })
}

test "a late total for the day of a retirement goes to the other wells" with scenarios {
  input = """
    2027-01-01 total M 400
    2027-01-02 retire B
    2027-01-02 total M 300
    2027-01-03 late 2027-01-02 total M 330
    2027-01-03 total M 300

    """
  output = """
    2027-01-01 share B 100 via=M/J open=24:00 test=100 carry=+0.000
    2027-01-01 share A 200 via=M open=24:00 test=200 carry=+0.000
    2027-01-01 share C 100 via=M open=24:00 test=100 carry=+0.000
    2027-01-02 retire B
    2027-01-02 share A 200 via=M open=24:00 test=200 carry=+0.000
    2027-01-02 share C 100 via=M open=24:00 test=100 carry=+0.000
    2027-01-03 late 2027-01-02 total M 330
    2027-01-03 adjust 2027-01-02 share A +20 via=M now=220
    2027-01-03 adjust 2027-01-02 share C +10 via=M now=110
    2027-01-03 share A 200 via=M open=24:00 test=200 carry=+0.000
    2027-01-03 share C 100 via=M open=24:00 test=100 carry=+0.000

    """
  with_tool(() => {
    expect run_command("--late 5", input: three_wells + input)
      == CommandResult { stdout: three_wells + output }
  })
}

test "an earlier late opening lasts until the retirement, and gives the well no later rows"
    with scenarios {
  input = """
    2027-01-01T06:00 shut B
    2027-01-01 total M 225
    2027-01-02T12:00 retire B
    2027-01-02 total M 250
    2027-01-03 total M 200
    2027-01-04 late 2027-01-02 open B
    2027-01-04 total M 200

    """
  output = """
    2027-01-01T06:00 shut B
    2027-01-01 share A 200 via=M open=24:00 test=200 carry=+0.000
    2027-01-01 share B 25 via=M open=06:00 test=100 carry=+0.000
    2027-01-02T12:00 retire B
    2027-01-02 share A 250 via=M open=24:00 test=200 carry=+0.000
    2027-01-03 share A 200 via=M open=24:00 test=200 carry=+0.000
    2027-01-04 late 2027-01-02 open B
    2027-01-04 adjust 2027-01-02 share A -50 via=M now=200
    2027-01-04 adjust 2027-01-02 share B +50 via=M now=50
    2027-01-04 share A 200 via=M open=24:00 test=200 carry=+0.000

    """
  with_tool(() => {
    expect run_command("--late 5", input: tested_pair + input)
      == CommandResult { stdout: tested_pair + output }
  })
}

test "a late opening at the minute of a retirement is refused" with scenarios {
  input = """
    2027-01-01 shut B
    2027-01-01 total M 300
    2027-01-02T10:00 retire B
    2027-01-02 total M 300
    2027-01-03 late 2027-01-02T10:00 open B
    2027-01-03 total M 300

    """
  output = """
    2027-01-01 shut B
    2027-01-01 share B 0 via=M/J open=00:00 test=100 carry=+0.000
    2027-01-01 share A 200 via=M open=24:00 test=200 carry=+0.000
    2027-01-01 share C 100 via=M open=24:00 test=100 carry=+0.000
    2027-01-02T10:00 retire B
    2027-01-02 share A 200 via=M open=24:00 test=200 carry=+0.000
    2027-01-02 share C 100 via=M open=24:00 test=100 carry=+0.000

    """
  problem = "'B' was retired at 2027-01-02T10:00, so it can't be opened from then on"
  with_tool(() => {
    expect run_command("--late 5", input: three_wells + input)
      == refused(13, problem, three_wells + output)
  })
}
