// How a total is divided among wells and junctions, tested or not.
import server/scenarios { CommandResult, run_command }
import ../main { one_well, with_tool }

test "a remainder is carried into the next day" with scenarios {
  setup = "{one_well}2027-01-01 well B M\n2027-01-01 test B 200 accepted\n"
  output = """
    2027-01-01 share A 3 via=M open=24:00 test=100 carry=+0.333
    2027-01-01 share B 7 via=M open=24:00 test=200 carry=-0.333
    2027-01-02 share A 4 via=M open=24:00 test=100 carry=-0.333
    2027-01-02 share B 6 via=M open=24:00 test=200 carry=+0.333

    """
  with_tool(() => {
    expect run_command("", input: "{setup}2027-01-01 total M 10\n2027-01-02 total M 10\n")
      == CommandResult { stdout: setup + output }
  })
}

test "--junctions puts each junction's subtotal above what's behind it" with scenarios {
  setup = """
    {one_well}2027-01-01 junction J M
    2027-01-01 junction K J
    2027-01-01T06:00 route A K

    """
  output = """
    2027-01-01 share A 2 via=M open=06:00 test=100 carry=+0.000
    2027-01-01 subtotal J 6 via=M
    2027-01-01 subtotal K 6 via=M/J
    2027-01-01 share A 6 via=M/J/K open=18:00 test=100 carry=+0.000

    """
  with_tool(() => {
    expect run_command("--junctions", input: "{setup}2027-01-01 total M 8\n")
      == CommandResult { stdout: setup + output }
  })
}

test "two junctions that swap places within a day have rows for both ways" with scenarios {
  input = """
    2027-01-01 meter M
    2027-01-01 junction J M
    2027-01-01 junction K M
    2027-01-01 well A J
    2027-01-01 well B K
    2027-01-01 test A 200 accepted
    2027-01-01 test B 100 accepted
    2027-01-01 route J K
    2027-01-01T06:00 route J M
    2027-01-01T06:00 route K J
    2027-01-01 total M 1200
    2027-01-02T12:00 shut K
    2027-01-02 total M 250

    """
  output = """
    2027-01-01 meter M
    2027-01-01 junction J M
    2027-01-01 junction K M
    2027-01-01 well A J
    2027-01-01 well B K
    2027-01-01 test A 200 accepted
    2027-01-01 test B 100 accepted
    2027-01-01 route J K
    2027-01-01T06:00 route J M
    2027-01-01T06:00 route K J
    2027-01-01 subtotal J 900 via=M
    2027-01-01 subtotal K 300 via=M/J
    2027-01-01 share B 300 via=M/J/K open=18:00 test=100 carry=+0.000
    2027-01-01 share A 600 via=M/J open=18:00 test=200 carry=+0.000
    2027-01-01 subtotal K 300 via=M
    2027-01-01 subtotal J 200 via=M/K
    2027-01-01 share A 200 via=M/K/J open=06:00 test=200 carry=+0.000
    2027-01-01 share B 100 via=M/K open=06:00 test=100 carry=+0.000
    2027-01-02T12:00 shut K
    2027-01-02 subtotal J 250 via=M
    2027-01-02 subtotal K 50 via=M/J
    2027-01-02 share B 50 via=M/J/K open=12:00 test=100 carry=+0.000
    2027-01-02 share A 200 via=M/J open=24:00 test=200 carry=+0.000

    """
  with_tool(() => {
    expect run_command("--junctions", input: input) == CommandResult { stdout: output }
  })
}

test "a dry well gets nothing beside an untested one, and all of the oil when it's alone"
    with scenarios {
  input = """
    2027-01-01 meter M
    2027-01-01 well OLD M
    2027-01-01 well NEW M
    2027-01-01 test OLD 0 accepted
    2027-01-01 total M 60000
    2027-01-02 shut NEW
    2027-01-02 total M 40
    2027-01-03 shut OLD
    2027-01-03 total M 7

    """
  output = """
    2027-01-01 meter M
    2027-01-01 well OLD M
    2027-01-01 well NEW M
    2027-01-01 test OLD 0 accepted
    2027-01-01 share OLD 0 via=M open=24:00 test=0 carry=+0.000
    2027-01-01 share NEW 60000 via=M open=24:00 test=none carry=+0.000
    2027-01-02 shut NEW
    2027-01-02 share OLD 40 via=M open=24:00 test=0 carry=+0.000
    2027-01-02 share NEW 0 via=M open=00:00 test=none carry=+0.000
    2027-01-03 shut OLD
    2027-01-03 share OLD 0 via=M open=00:00 test=0 carry=+0.000
    2027-01-03 share NEW 0 via=M open=00:00 test=none carry=+0.000
    2027-01-03 unallocated M 7

    """
  with_tool(() => {
    expect run_command("", input: input) == CommandResult { stdout: output }
  })
}

test "untested wells share by hours until a well that tested above zero opens" with scenarios {
  input = """
    2027-01-01 meter M
    2027-01-01 junction north M
    2027-01-01 well DRY north
    2027-01-01 well A north
    2027-01-01 well B M
    2027-01-01 well C M
    2027-01-01 total M 10
    2027-01-02 shut C
    2027-01-02 test C 900 accepted
    2027-01-02 test DRY 0 accepted
    2027-01-02 test A 500 rejected
    2027-01-02T12:00 shut B
    2027-01-02 total M 100
    2027-01-03T23:59 open C
    2027-01-03 total M 100

    """
  output = """
    2027-01-01 meter M
    2027-01-01 junction north M
    2027-01-01 well DRY north
    2027-01-01 well A north
    2027-01-01 well B M
    2027-01-01 well C M
    2027-01-01 subtotal north 5 via=M
    2027-01-01 share DRY 3 via=M/north open=24:00 test=none carry=-0.500
    2027-01-01 share A 2 via=M/north open=24:00 test=none carry=+0.500
    2027-01-01 share B 3 via=M open=24:00 test=none carry=-0.500
    2027-01-01 share C 2 via=M open=24:00 test=none carry=+0.500
    2027-01-02 shut C
    2027-01-02 test C 900 accepted
    2027-01-02 test DRY 0 accepted
    2027-01-02 test A 500 rejected
    2027-01-02T12:00 shut B
    2027-01-02 subtotal north 67 via=M
    2027-01-02 share DRY 0 via=M/north open=24:00 test=0 carry=-0.500
    2027-01-02 share A 67 via=M/north open=24:00 test=none carry=+0.167
    2027-01-02 share B 33 via=M open=12:00 test=none carry=-0.167
    2027-01-02 share C 0 via=M open=00:00 test=900 carry=+0.500
    2027-01-03T23:59 open C
    2027-01-03 subtotal north 0 via=M
    2027-01-03 share DRY 0 via=M/north open=24:00 test=0 carry=-0.500
    2027-01-03 share A 0 via=M/north open=24:00 test=none carry=+0.167
    2027-01-03 share B 0 via=M open=00:00 test=none carry=-0.167
    2027-01-03 share C 100 via=M open=00:01 test=900 carry=+0.500

    """
  with_tool(() => {
    expect run_command("--junctions", input: input) == CommandResult { stdout: output }
  })
}

test "a dry well gives way to an untested one only on a day when they share a meter"
    with scenarios {
  input = """
    2027-01-01 meter M
    2027-01-01 meter N
    2027-01-01 well DRY M
    2027-01-01 well NEW N
    2027-01-01 test DRY 0 accepted
    2027-01-01 total M 30
    2027-01-01 total N 500
    2027-01-02T18:00 route NEW M
    2027-01-02 total M 130
    2027-01-02 total N 370

    """
  output = """
    2027-01-01 meter M
    2027-01-01 meter N
    2027-01-01 well DRY M
    2027-01-01 well NEW N
    2027-01-01 test DRY 0 accepted
    2027-01-01 share DRY 30 via=M open=24:00 test=0 carry=+0.000
    2027-01-01 share NEW 500 via=N open=24:00 test=none carry=+0.000
    2027-01-02T18:00 route NEW M
    2027-01-02 share DRY 0 via=M open=24:00 test=0 carry=+0.000
    2027-01-02 share NEW 130 via=M open=06:00 test=none carry=+0.000
    2027-01-02 share NEW 370 via=N open=18:00 test=none carry=+0.000

    """
  with_tool(() => {
    expect run_command("", input: input) == CommandResult { stdout: output }
  })
}
