// Runs the real main on a simulated machine. This file has the tests of the command line, and what
// the other such tests share. Those are in runs/, with a file for each subject.
import server/scenarios { CommandResult, run_command }

// The fields that runs start from.
pub const one_well = """
  2027-01-01 meter M
  2027-01-01 well A M
  2027-01-01 test A 100 accepted

  """

pub const tested_pair = """
  2027-01-01 meter M
  2027-01-01 well A M
  2027-01-01 well B M
  2027-01-01 test A 200 accepted
  2027-01-01 test B 100 accepted

  """

// One name is the start of the other, so a line that's cut off can still name a well.
pub const twins = """
  2027-01-01 meter M
  2027-01-01 well W1 M
  2027-01-01 well W12 M
  2027-01-01 test W1 1000 accepted
  2027-01-01 test W12 1000 accepted

  """

pub const three_wells = """
  2027-01-01 meter M
  2027-01-01 junction J M
  2027-01-01 well A M
  2027-01-01 well B J
  2027-01-01 well C M
  2027-01-01 test A 200 accepted
  2027-01-01 test B 100 accepted
  2027-01-01 test C 100 accepted

  """

// The machine has a file "in", with a total of 5 for `one_well`.
pub fn with_tool(scene: fn()) {
  scenarios.run(main, autostart: false, files: [("in", "{one_well}2027-01-01 total M 5\n")], scene)
}

// The result of a run that stops at a bad line.
pub fn refused(line_number: Int, problem: Str, stdout: Str) -> CommandResult {
  CommandResult { exit_code: 1, stdout, stderr: "wellshare: line {line_number}: {problem}\n" }
}

// A row of `one_well`.
pub fn row_for_a(date: Str, liters: Int) -> Text {
  "{date} share A {liters} via=M open=24:00 test=100 carry=+0.000\n"
}

test "the command line" with scenarios {
  with_tool(() => {
    expect run_command("in") == CommandResult { stdout: one_well + row_for_a("2027-01-01", 5) }
    expect run_command(each("", "-"), input: "") == CommandResult {}
    expect run_command("x")
      == CommandResult { exit_code: 2, stderr: "wellshare: \"x\": no such file or folder\n" }
    expect run_command("--help").stdout.contains("DATE total METER LITERS")
    expect run_command("--help").stdout.contains("DATE retire WELL")
    for words in ["--late DAYS", "DATE late LINE", "DATE adjust THEN share WELL CHANGE"] {
      expect run_command("--help").stdout.contains(words)
    }
  })
}

test "--late takes from 1 to 9999 days" with scenarios {
  with_tool(() => {
    for days in ["1", "9999"] { expect run_command("--late {days} in") == run_command("in") }
    for days in ["0", "10000", "-1", "1.5", "x", ""] {
      result = run_command("in --late {days}")
      expect result.exit_code == 2 and result.stdout == "" and result.stderr.contains("--late")
    }
  })
}
