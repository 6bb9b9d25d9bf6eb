// Late totals and changes, and then the late lines that are refused. Late tests are in
// well_tests.tests, and late lines about retired wells in retirement.tests.
import server/scenarios { CommandResult, run_command }
import ../main { refused, tested_pair, with_tool }

test "a late total is divided again, and only its differences are printed" with scenarios {
  input = """
    2027-01-01 total M 100
    2027-01-02 total M 100
    2027-01-03 late 2027-01-01 total M 110  # meter proved
    2027-01-03 total M 100

    """
  output = """
    2027-01-01 share A 67 via=M open=24:00 test=200 carry=-0.333
    2027-01-01 share B 33 via=M open=24:00 test=100 carry=+0.333
    2027-01-02 share A 66 via=M open=24:00 test=200 carry=+0.333
    2027-01-02 share B 34 via=M open=24:00 test=100 carry=-0.333
    2027-01-03 late 2027-01-01 total M 110  # meter proved
    2027-01-03 adjust 2027-01-01 share A +7 via=M now=74
    2027-01-03 adjust 2027-01-01 share B +3 via=M now=36
    2027-01-03 share A 67 via=M open=24:00 test=200 carry=-0.333
    2027-01-03 share B 33 via=M open=24:00 test=100 carry=+0.333

    """
  with_tool(() => {
    expect run_command("--late 2", input: tested_pair + input)
      == CommandResult { stdout: tested_pair + output }
  })
}

test "a new late total of zero gets no adjustment, and can be corrected again" with scenarios {
  input = """
    2027-01-01 total M 300
    2027-01-02 close
    2027-01-03 late 2027-01-02 total M 0
    2027-01-04 late 2027-01-02 total M 30

    """
  output = """
    2027-01-01 share A 200 via=M open=24:00 test=200 carry=+0.000
    2027-01-01 share B 100 via=M open=24:00 test=100 carry=+0.000
    2027-01-02 close
    2027-01-03 late 2027-01-02 total M 0
    2027-01-04 late 2027-01-02 total M 30
    2027-01-04 adjust 2027-01-02 share A +20 via=M now=20
    2027-01-04 adjust 2027-01-02 share B +10 via=M now=10

    """
  with_tool(() => {
    expect run_command("--late 5", input: tested_pair + input)
      == CommandResult { stdout: tested_pair + output }
  })
}

test "a day with no lines can be corrected, and a day can be corrected again" with scenarios {
  input = """
    2027-01-01 total M 300
    2027-01-03 late 2027-01-02 total M 90
    2027-01-03 late 2027-01-01 shut M
    2027-01-03 late 2027-01-02 open M
    2027-01-03 total M 300
    2027-01-04 late 2027-01-01T18:00 open M
    2027-01-04 late 2027-01-02 total M 60

    """
  output = """
    2027-01-01 share A 200 via=M open=24:00 test=200 carry=+0.000
    2027-01-01 share B 100 via=M open=24:00 test=100 carry=+0.000
    2027-01-03 late 2027-01-02 total M 90
    2027-01-03 late 2027-01-01 shut M
    2027-01-03 late 2027-01-02 open M
    2027-01-03 adjust 2027-01-01 share A -200 via=M now=0
    2027-01-03 adjust 2027-01-01 share B -100 via=M now=0
    2027-01-03 adjust 2027-01-01 unallocated M +300 now=300
    2027-01-03 adjust 2027-01-02 share A +60 via=M now=60
    2027-01-03 adjust 2027-01-02 share B +30 via=M now=30
    2027-01-03 share A 200 via=M open=24:00 test=200 carry=+0.000
    2027-01-03 share B 100 via=M open=24:00 test=100 carry=+0.000
    2027-01-04 late 2027-01-01T18:00 open M
    2027-01-04 late 2027-01-02 total M 60
    2027-01-04 adjust 2027-01-01 share A +200 via=M now=200
    2027-01-04 adjust 2027-01-01 share B +100 via=M now=100
    2027-01-04 adjust 2027-01-01 unallocated M -300 now=0
    2027-01-04 adjust 2027-01-02 share A -20 via=M now=40
    2027-01-04 adjust 2027-01-02 share B -10 via=M now=20

    """
  with_tool(() => {
    expect run_command("--late 7", input: tested_pair + input)
      == CommandResult { stdout: tested_pair + output }
  })
}

test "a late shutdown lasts until a later change undoes it" with scenarios {
  input = """
    2027-01-01 total M 250
    2027-01-02 total M 200
    2027-01-03 total M 280
    2027-01-04 total M 300
    2027-01-05 late 2027-01-01T12:00 shut B
    2027-01-05 late 2027-01-03T06:00 open B
    2027-01-05 late 2027-01-04 total M 300
    2027-01-05 close

    """
  output = """
    2027-01-01 share A 167 via=M open=24:00 test=200 carry=-0.333
    2027-01-01 share B 83 via=M open=24:00 test=100 carry=+0.333
    2027-01-02 share A 133 via=M open=24:00 test=200 carry=+0.000
    2027-01-02 share B 67 via=M open=24:00 test=100 carry=+0.000
    2027-01-03 share A 187 via=M open=24:00 test=200 carry=-0.333
    2027-01-03 share B 93 via=M open=24:00 test=100 carry=+0.333
    2027-01-04 share A 200 via=M open=24:00 test=200 carry=-0.333
    2027-01-04 share B 100 via=M open=24:00 test=100 carry=+0.333
    2027-01-05 late 2027-01-01T12:00 shut B
    2027-01-05 late 2027-01-03T06:00 open B
    2027-01-05 late 2027-01-04 total M 300
    2027-01-05 adjust 2027-01-01 share A +33 via=M now=200
    2027-01-05 adjust 2027-01-01 share B -33 via=M now=50
    2027-01-05 adjust 2027-01-02 share A +67 via=M now=200
    2027-01-05 adjust 2027-01-02 share B -67 via=M now=0
    2027-01-05 adjust 2027-01-03 share A +17 via=M now=204
    2027-01-05 adjust 2027-01-03 share B -17 via=M now=76
    2027-01-05 close

    """
  with_tool(() => {
    expect run_command("--late 30", input: tested_pair + input)
      == CommandResult { stdout: tested_pair + output }
  })
}

test "a late routing moves a well's oil to another meter, into today" with scenarios {
  input = """
    2027-01-01 meter M
    2027-01-01 meter N
    2027-01-01 junction J M
    2027-01-01 well A J
    2027-01-01 well B J
    2027-01-01 well C N
    2027-01-01 test A 200 accepted
    2027-01-01 test B 100 accepted
    2027-01-01 test C 100 accepted
    2027-01-01 total N 150
    2027-01-01 total M 250
    2027-01-02 total M 200
    2027-01-02 total N 200
    2027-01-03T06:00 shut A
    2027-01-03 late 2027-01-01T12:00 route B N
    2027-01-03 total M 50
    2027-01-03 total N 200

    """
  output = """
    2027-01-01 meter M
    2027-01-01 meter N
    2027-01-01 junction J M
    2027-01-01 well A J
    2027-01-01 well B J
    2027-01-01 well C N
    2027-01-01 test A 200 accepted
    2027-01-01 test B 100 accepted
    2027-01-01 test C 100 accepted
    2027-01-01 share C 150 via=N open=24:00 test=100 carry=+0.000
    2027-01-01 subtotal J 250 via=M
    2027-01-01 share A 167 via=M/J open=24:00 test=200 carry=-0.333
    2027-01-01 share B 83 via=M/J open=24:00 test=100 carry=+0.333
    2027-01-02 subtotal J 200 via=M
    2027-01-02 share A 133 via=M/J open=24:00 test=200 carry=+0.000
    2027-01-02 share B 67 via=M/J open=24:00 test=100 carry=+0.000
    2027-01-02 share C 200 via=N open=24:00 test=100 carry=+0.000
    2027-01-03T06:00 shut A
    2027-01-03 late 2027-01-01T12:00 route B N
    2027-01-03 adjust 2027-01-01 share B +50 via=N now=50
    2027-01-03 adjust 2027-01-01 share C -50 via=N now=100
    2027-01-03 adjust 2027-01-01 share A +33 via=M/J now=200
    2027-01-03 adjust 2027-01-01 share B -33 via=M/J now=50
    2027-01-03 adjust 2027-01-02 share A +67 via=M/J now=200
    2027-01-03 adjust 2027-01-02 share B -67 via=M/J now=0
    2027-01-03 adjust 2027-01-02 share B +100 via=N now=100
    2027-01-03 adjust 2027-01-02 share C -100 via=N now=100
    2027-01-03 subtotal J 50 via=M
    2027-01-03 share A 50 via=M/J open=06:00 test=200 carry=+0.000
    2027-01-03 share B 100 via=N open=24:00 test=100 carry=+0.000
    2027-01-03 share C 100 via=N open=24:00 test=100 carry=+0.000

    """
  with_tool(() => {
    expect run_command("--junctions --late 7", input: input) == CommandResult { stdout: output }
  })
}

test "late routings of a well and a junction are settled together, and today's tests stand"
    with scenarios {
  input = """
    2027-01-01 meter M
    2027-01-01 meter N
    2027-01-01 junction J M
    2027-01-01 junction K M
    2027-01-01 well A J
    2027-01-01 well B M
    2027-01-01 well C N
    2027-01-01 test A 200 accepted
    2027-01-01 test B 100 accepted
    2027-01-01 test C 100 accepted
    2027-01-01 total M 300
    2027-01-02 total M 300
    2027-01-02 total N 200
    2027-01-03 test A 300 accepted
    2027-01-03 test A 900 accepted
    2027-01-03 late 2027-01-01T12:00 route B N
    2027-01-03 late 2027-01-02 route J K
    2027-01-03 test A 900 rejected
    2027-01-03 total M 310

    """
  output = """
    2027-01-01 meter M
    2027-01-01 meter N
    2027-01-01 junction J M
    2027-01-01 junction K M
    2027-01-01 well A J
    2027-01-01 well B M
    2027-01-01 well C N
    2027-01-01 test A 200 accepted
    2027-01-01 test B 100 accepted
    2027-01-01 test C 100 accepted
    2027-01-01 subtotal J 200 via=M
    2027-01-01 share A 200 via=M/J open=24:00 test=200 carry=+0.000
    2027-01-01 subtotal K 0 via=M
    2027-01-01 share B 100 via=M open=24:00 test=100 carry=+0.000
    2027-01-02 subtotal J 200 via=M
    2027-01-02 share A 200 via=M/J open=24:00 test=200 carry=+0.000
    2027-01-02 subtotal K 0 via=M
    2027-01-02 share B 100 via=M open=24:00 test=100 carry=+0.000
    2027-01-02 share C 200 via=N open=24:00 test=100 carry=+0.000
    2027-01-03 test A 300 accepted
    2027-01-03 test A 900 accepted
    2027-01-03 late 2027-01-01T12:00 route B N
    2027-01-03 late 2027-01-02 route J K
    2027-01-03 test A 900 rejected
    2027-01-03 adjust 2027-01-01 subtotal J +40 via=M now=240
    2027-01-03 adjust 2027-01-01 share A +40 via=M/J now=240
    2027-01-03 adjust 2027-01-01 share B -40 via=M now=60
    2027-01-03 adjust 2027-01-02 subtotal J -200 via=M now=0
    2027-01-03 adjust 2027-01-02 share A -200 via=M/J now=0
    2027-01-03 adjust 2027-01-02 subtotal K +300 via=M now=300
    2027-01-03 adjust 2027-01-02 subtotal J +300 via=M/K now=300
    2027-01-03 adjust 2027-01-02 share A +300 via=M/K/J now=300
    2027-01-03 adjust 2027-01-02 share B -100 via=M now=0
    2027-01-03 adjust 2027-01-02 share B +100 via=N now=100
    2027-01-03 adjust 2027-01-02 share C -100 via=N now=100
    2027-01-03 subtotal K 310 via=M
    2027-01-03 subtotal J 310 via=M/K
    2027-01-03 share A 310 via=M/K/J open=24:00 test=300 carry=+0.000

    """
  with_tool(() => {
    expect run_command("--junctions --late 5", input: input) == CommandResult { stdout: output }
  })
}

test "a late line is refused without --late" with scenarios {
  input = """
    2027-01-01 total M 300
    2027-01-02 total M 300
    2027-01-02 late 2027-01-01 total M 600

    """
  output = """
    2027-01-01 share A 200 via=M open=24:00 test=200 carry=+0.000
    2027-01-01 share B 100 via=M open=24:00 test=100 carry=+0.000

    """
  problem = "a late line needs the option --late DAYS"
  with_tool(() => {
    expect run_command("", input: tested_pair + input) == refused(8, problem, tested_pair + output)
  })
}

test "a late line that's too old is refused, and its day adjusts nothing" with scenarios {
  input = """
    2027-01-01 total M 300
    2027-01-02 total M 300
    2027-01-04 total M 300
    2027-01-04 late 2027-01-02 total M 600
    2027-01-04 late 2027-01-01 total M 600

    """
  output = """
    2027-01-01 share A 200 via=M open=24:00 test=200 carry=+0.000
    2027-01-01 share B 100 via=M open=24:00 test=100 carry=+0.000
    2027-01-02 share A 200 via=M open=24:00 test=200 carry=+0.000
    2027-01-02 share B 100 via=M open=24:00 test=100 carry=+0.000
    2027-01-04 late 2027-01-02 total M 600

    """
  problem = "2027-01-01 is too long before 2027-01-04 for --late 2"
  with_tool(() => {
    expect run_command("--late 2", input: tested_pair + input)
      == refused(10, problem, tested_pair + output)
  })
}

test "a late routing can't use a junction before the minute when it's added" with scenarios {
  input = """
    2027-01-01 total M 300
    2027-01-02T12:00 junction J M
    2027-01-03 late 2027-01-02T12:00 route A J
    2027-01-03 late 2027-01-02T11:59 route B J
    2027-01-03 total M 300

    """
  output = """
    2027-01-01 share A 200 via=M open=24:00 test=200 carry=+0.000
    2027-01-01 share B 100 via=M open=24:00 test=100 carry=+0.000
    2027-01-02T12:00 junction J M
    2027-01-03 late 2027-01-02T12:00 route A J

    """
  problem = "on 2027-01-02, there's no well, junction or meter named 'J'"
  with_tool(() => {
    expect run_command("--late 5", input: tested_pair + input)
      == refused(9, problem, tested_pair + output)
  })
}

test "a late routing into a well is refused, and its day adjusts nothing" with scenarios {
  input = """
    2027-01-01 total M 300
    2027-01-02 late 2027-01-01 total M 600
    2027-01-02 late 2027-01-01T08:00 route A B
    2027-01-02 total M 300

    """
  output = """
    2027-01-01 share A 200 via=M open=24:00 test=200 carry=+0.000
    2027-01-01 share B 100 via=M open=24:00 test=100 carry=+0.000
    2027-01-02 late 2027-01-01 total M 600

    """
  problem = "on 2027-01-01, 'B' is a well, so nothing can flow into it"
  with_tool(() => {
    expect run_command("--late 5", input: tested_pair + input)
      == refused(8, problem, tested_pair + output)
  })
}

test "a late routing that would make a loop on a later day is refused" with scenarios {
  input = """
    2027-01-01 meter M
    2027-01-01 junction J M
    2027-01-01 junction K M
    2027-01-01 well A J
    2027-01-01 total M 100
    2027-01-02 route K J
    2027-01-03 route K M
    2027-01-03 total M 100
    2027-01-04 total M 100
    2027-01-04 late 2027-01-01T12:00 route J K
    2027-01-04 close

    """
  output = """
    2027-01-01 meter M
    2027-01-01 junction J M
    2027-01-01 junction K M
    2027-01-01 well A J
    2027-01-01 share A 100 via=M/J open=24:00 test=none carry=+0.000
    2027-01-02 route K J
    2027-01-03 route K M
    2027-01-03 share A 100 via=M/J open=24:00 test=none carry=+0.000

    """
  problem = "on 2027-01-02, routing 'K' into 'J' would make a loop"
  with_tool(() => {
    expect run_command("--late 7", input: input) == refused(10, problem, output)
  })
}
