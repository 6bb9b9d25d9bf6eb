// Which of a well's tests counts, as they're accepted and rejected, on time or late.
import server/scenarios { CommandResult, run_command }
import ../main { one_well, refused, row_for_a, tested_pair, with_tool }

test "a test counts for the whole of the day on which it's accepted" with scenarios {
  setup = """
    {one_well}2027-01-01 well B M
    2027-01-01 test B 100 accepted
    2027-01-01T23:59 test B 0 accepted

    """
  row_for_b = "2027-01-01 share B 0 via=M open=24:00 test=0 carry=+0.000\n"
  with_tool(() => {
    expect run_command("", input: "{setup}2027-01-01 total M 10\n")
      == CommandResult { stdout: setup + row_for_a("2027-01-01", 10) + row_for_b }
  })
}

test "a mistyped test can be rejected on its own day" with scenarios {
  input = """
    2027-01-01 total M 300
    2027-01-02 test B 10000 accepted
    2027-01-02 test B 10000 rejected
    2027-01-02 total M 300
    2027-01-03 total M 600

    """
  output = """
    2027-01-01 share A 200 via=M open=24:00 test=200 carry=+0.000
    2027-01-01 share B 100 via=M open=24:00 test=100 carry=+0.000
    2027-01-02 test B 10000 accepted
    2027-01-02 test B 10000 rejected
    2027-01-02 share A 200 via=M open=24:00 test=200 carry=+0.000
    2027-01-02 share B 100 via=M open=24:00 test=100 carry=+0.000
    2027-01-03 share A 400 via=M open=24:00 test=200 carry=+0.000
    2027-01-03 share B 200 via=M open=24:00 test=100 carry=+0.000

    """
  with_tool(() => {
    expect run_command(each("", "--late 5"), input: tested_pair + input)
      == CommandResult { stdout: tested_pair + output }
  })
}

test "a rejection strikes out only earlier tests of its own well, date and rate" with scenarios {
  input = """
    2027-01-02T08:00 test B 50 accepted
    2027-01-02T09:00 test B 900 accepted
    2027-01-02T10:00 test B 900 accepted
    2027-01-02 total M 250
    2027-01-02T11:00 test B 900 rejected
    2027-01-03 test B 50 rejected
    2027-01-03 test A 300 accepted
    2027-01-03 test A 30 rejected
    2027-01-03 test B 300 rejected
    2027-01-03 total M 350
    2027-01-04 test B 700 rejected
    2027-01-04 test B 700 accepted
    2027-01-04 total M 1000

    """
  output = """
    2027-01-02T08:00 test B 50 accepted
    2027-01-02T09:00 test B 900 accepted
    2027-01-02T10:00 test B 900 accepted
    2027-01-02T11:00 test B 900 rejected
    2027-01-02 share A 200 via=M open=24:00 test=200 carry=+0.000
    2027-01-02 share B 50 via=M open=24:00 test=50 carry=+0.000
    2027-01-03 test B 50 rejected
    2027-01-03 test A 300 accepted
    2027-01-03 test A 30 rejected
    2027-01-03 test B 300 rejected
    2027-01-03 share A 300 via=M open=24:00 test=300 carry=+0.000
    2027-01-03 share B 50 via=M open=24:00 test=50 carry=+0.000
    2027-01-04 test B 700 rejected
    2027-01-04 test B 700 accepted
    2027-01-04 share A 300 via=M open=24:00 test=300 carry=+0.000
    2027-01-04 share B 700 via=M open=24:00 test=700 carry=+0.000

    """
  with_tool(() => {
    expect run_command(each("", "--late 5"), input: tested_pair + input)
      == CommandResult { stdout: tested_pair + output }
  })
}

test "a rejection leaves a well with its last test that stands, or with none" with scenarios {
  input = """
    2027-01-01 meter M
    2027-01-01 well A M
    2027-01-01 well B M
    2027-01-01 test A 200 accepted
    2027-01-01 test A 200 rejected
    2027-01-01 total M 300
    2027-01-02 test A 40 accepted
    2027-01-02 test A 60 accepted
    2027-01-02 test A 40 rejected
    2027-01-02 test B 20 accepted
    2027-01-02 total M 80

    """
  output = """
    2027-01-01 meter M
    2027-01-01 well A M
    2027-01-01 well B M
    2027-01-01 test A 200 accepted
    2027-01-01 test A 200 rejected
    2027-01-01 share A 150 via=M open=24:00 test=none carry=+0.000
    2027-01-01 share B 150 via=M open=24:00 test=none carry=+0.000
    2027-01-02 test A 40 accepted
    2027-01-02 test A 60 accepted
    2027-01-02 test A 40 rejected
    2027-01-02 test B 20 accepted
    2027-01-02 share A 60 via=M open=24:00 test=60 carry=+0.000
    2027-01-02 share B 20 via=M open=24:00 test=20 carry=+0.000

    """
  with_tool(() => {
    expect run_command(each("", "--late 5"), input: input) == CommandResult { stdout: output }
  })
}

test "late tests correct their days, and hold until the well's next" with scenarios {
  input = """
    2027-01-01 meter M
    2027-01-01 well A M
    2027-01-01 well NEW M
    2027-01-01 test A 1000 accepted
    2027-01-01 total M 4000
    2027-01-02 test A 9000 accepted
    2027-01-02 total M 4000
    2027-01-03 test A 1000 accepted
    2027-01-03 test NEW 4000 accepted
    2027-01-03 total M 5000
    2027-01-04 late 2027-01-01T15:00 test NEW 3000 accepted
    2027-01-04 late 2027-01-02 test A 9000 rejected
    2027-01-04 total M 5000

    """
  output = """
    2027-01-01 meter M
    2027-01-01 well A M
    2027-01-01 well NEW M
    2027-01-01 test A 1000 accepted
    2027-01-01 share A 4000 via=M open=24:00 test=1000 carry=+0.000
    2027-01-01 share NEW 0 via=M open=24:00 test=none carry=+0.000
    2027-01-02 test A 9000 accepted
    2027-01-02 share A 4000 via=M open=24:00 test=9000 carry=+0.000
    2027-01-02 share NEW 0 via=M open=24:00 test=none carry=+0.000
    2027-01-03 test A 1000 accepted
    2027-01-03 test NEW 4000 accepted
    2027-01-03 share A 1000 via=M open=24:00 test=1000 carry=+0.000
    2027-01-03 share NEW 4000 via=M open=24:00 test=4000 carry=+0.000
    2027-01-04 late 2027-01-01T15:00 test NEW 3000 accepted
    2027-01-04 late 2027-01-02 test A 9000 rejected
    2027-01-04 adjust 2027-01-01 share A -3000 via=M now=1000
    2027-01-04 adjust 2027-01-01 share NEW +3000 via=M now=3000
    2027-01-04 adjust 2027-01-02 share A -3000 via=M now=1000
    2027-01-04 adjust 2027-01-02 share NEW +3000 via=M now=3000
    2027-01-04 share A 1000 via=M open=24:00 test=1000 carry=+0.000
    2027-01-04 share NEW 4000 via=M open=24:00 test=4000 carry=+0.000

    """
  with_tool(() => {
    expect run_command("--late 30", input: input) == CommandResult { stdout: output }
  })
}

test "a rejection goes back to a late test, and no late line undoes it" with scenarios {
  input = """
    2027-01-01 total M 300
    2027-01-02 test B 10000 accepted
    2027-01-02 late 2027-01-01 test B 400 accepted
    2027-01-02 test B 10000 rejected
    2027-01-02 total M 300
    2027-01-03 late 2027-01-02 total M 600
    2027-01-03 total M 300

    """
  output = """
    2027-01-01 share A 200 via=M open=24:00 test=200 carry=+0.000
    2027-01-01 share B 100 via=M open=24:00 test=100 carry=+0.000
    2027-01-02 test B 10000 accepted
    2027-01-02 late 2027-01-01 test B 400 accepted
    2027-01-02 test B 10000 rejected
    2027-01-02 adjust 2027-01-01 share A -100 via=M now=100
    2027-01-02 adjust 2027-01-01 share B +100 via=M now=200
    2027-01-02 share A 100 via=M open=24:00 test=200 carry=+0.000
    2027-01-02 share B 200 via=M open=24:00 test=400 carry=+0.000
    2027-01-03 late 2027-01-02 total M 600
    2027-01-03 adjust 2027-01-02 share A +100 via=M now=200
    2027-01-03 adjust 2027-01-02 share B +200 via=M now=400
    2027-01-03 share A 100 via=M open=24:00 test=200 carry=+0.000
    2027-01-03 share B 200 via=M open=24:00 test=400 carry=+0.000

    """
  with_tool(() => {
    expect run_command("--late 5", input: tested_pair + input)
      == CommandResult { stdout: tested_pair + output }
  })
}

test "a late rejection can't match a test that was struck out on its own day" with scenarios {
  input = """
    2027-01-02 test B 10000 accepted
    2027-01-02 test B 10000 rejected
    2027-01-02 total M 300
    2027-01-03 late 2027-01-02 test B 10000 rejected

    """
  output = """
    2027-01-02 test B 10000 accepted
    2027-01-02 test B 10000 rejected
    2027-01-02 share A 200 via=M open=24:00 test=200 carry=+0.000
    2027-01-02 share B 100 via=M open=24:00 test=100 carry=+0.000

    """
  problem = "'B' has no accepted test of 10000 on 2027-01-02 to strike out"
  with_tool(() => {
    expect run_command("--late 5", input: tested_pair + input)
      == refused(9, problem, tested_pair + output)
  })
}

test "a late rejection strikes out late tests too, and a test that's accepted afterwards stands"
    with scenarios {
  input = """
    2027-01-05 test B 400 accepted
    2027-01-05 total M 600
    2027-01-06 late 2027-01-05 test B 400 accepted
    2027-01-06 late 2027-01-05 test B 400 rejected
    2027-01-06 total M 300
    2027-01-07 late 2027-01-06T09:00 test B 400 accepted
    2027-01-07 total M 300

    """
  output = """
    2027-01-05 test B 400 accepted
    2027-01-05 share A 200 via=M open=24:00 test=200 carry=+0.000
    2027-01-05 share B 400 via=M open=24:00 test=400 carry=+0.000
    2027-01-06 late 2027-01-05 test B 400 accepted
    2027-01-06 late 2027-01-05 test B 400 rejected
    2027-01-06 adjust 2027-01-05 share A +200 via=M now=400
    2027-01-06 adjust 2027-01-05 share B -200 via=M now=200
    2027-01-06 share A 200 via=M open=24:00 test=200 carry=+0.000
    2027-01-06 share B 100 via=M open=24:00 test=100 carry=+0.000
    2027-01-07 late 2027-01-06T09:00 test B 400 accepted
    2027-01-07 adjust 2027-01-06 share A -100 via=M now=100
    2027-01-07 adjust 2027-01-06 share B +100 via=M now=200
    2027-01-07 share A 100 via=M open=24:00 test=200 carry=+0.000
    2027-01-07 share B 200 via=M open=24:00 test=400 carry=+0.000

    """
  with_tool(() => {
    expect run_command("--late 1", input: tested_pair + input)
      == CommandResult { stdout: tested_pair + output }
  })
}
