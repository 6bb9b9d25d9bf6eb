// Which lines are copied, and when a total's rows take its place.
import server/scenarios { CommandResult, becomes_true, run_command, start_command }
import ../main { one_well, row_for_a, with_tool }

test "totals are replaced when their day closes, and other lines are copied" with scenarios {
  input = """
    # North field
    2027-01-01 meter M
    2027-01-01 junction J M
    2027-01-01 well A J
    2027-01-01 well B M
    2027-01-01 well C M
    2027-01-01 total M 900
    2027-01-01T12:00 shut B   # pump failed
    2027-01-01 test A 100 accepted
    2027-01-01T13:00 test B 400 accepted

    2027-01-03 shut M
    2027-01-03 total M 7

    """
  output = """
    # North field
    2027-01-01 meter M
    2027-01-01 junction J M
    2027-01-01 well A J
    2027-01-01 well B M
    2027-01-01 well C M
    2027-01-01T12:00 shut B   # pump failed
    2027-01-01 test A 100 accepted
    2027-01-01T13:00 test B 400 accepted

    2027-01-01 share A 300 via=M/J open=24:00 test=100 carry=+0.000
    2027-01-01 share B 600 via=M open=12:00 test=400 carry=+0.000
    2027-01-01 share C 0 via=M open=24:00 test=none carry=+0.000
    2027-01-03 shut M
    2027-01-03 share A 0 via=M/J open=00:00 test=100 carry=+0.000
    2027-01-03 share B 0 via=M open=00:00 test=400 carry=+0.000
    2027-01-03 share C 0 via=M open=00:00 test=none carry=+0.000
    2027-01-03 unallocated M 7

    """
  with_tool(() => {
    expect run_command("", input: input) == CommandResult { stdout: output }
  })
}

test "a total is never copied, however its line is written" with scenarios {
  indent = each("", " \t")
  gap = each(" ", "\t ")
  tail = each("", " ", "\r", " # read at noon", "\t#", " #2027-01-01 total M 6")
  liters = each(0, 5)
  total = "{indent}2027-01-01{gap}total{gap}M{gap}{liters}{tail}\n"
  with_tool(() => {
    expect run_command("", input: one_well + total)
      == CommandResult { stdout: one_well + row_for_a("2027-01-01", liters) }
  })
}

test "any other line is copied as it was written" with scenarios {
  entry = each(
    "",
    "# 2027-01-01 total M 5",
    "2027-01-01 meter total",
    "2027-01-01  junction J M",
    "2027-01-01 well B#2\tM",
    "2027-01-01T06:00 route A M",
    "2027-01-01 shut A",
    "2027-01-02 open A",
    "2027-01-01 test A 007 rejected",
    "2027-01-01 close",
  )
  input = "{one_well}{each("", " \t")}{entry}{each("", " ", " # a total, später")}\n"
  with_tool(() => {
    expect run_command("", input: input) == CommandResult { stdout: input }
  })
}

test "rows come out while the input is still open" with scenarios {
  with_tool(() => {
    process = start_command("")
    process.type_text("{one_well}2027-01-01 total M 5\n")
    expect becomes_true(1s, () => process.stdout() == one_well)

    process.type_text("2027-01-02 total M 6\n")
    first = one_well + row_for_a("2027-01-01", 5)
    expect becomes_true(1s, () => process.stdout() == first)

    process.type_text("2027-01-02 close\n")
    second = first + row_for_a("2027-01-02", 6) + "2027-01-02 close\n"
    expect becomes_true(1s, () => process.stdout() == second)

    process.close_input()
    expect process.wait_for_exit(1s) == 0 and process.stdout() == second
  })
}
