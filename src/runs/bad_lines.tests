// What a bad line does to the run, and to the days before it.
import server/scenarios { run_command }
import ../main { one_well, refused, row_for_a, with_tool }

table Mistake  | lines: Str             | problem: Str {
  earlier_day  | "2026-12-31 shut A"    | "2026-12-31 is out of order, since it follows 2027-01-01"
  second_total | "2027-01-01 total M 5" | "'M' already has a total for 2027-01-01"
  unknown_name | "2027-01-01 shut X"    | "there's no well, junction or meter named 'X'"
  wrong_case   | "2027-01-01 shut a"    | "there's no well, junction or meter named 'a'"
  bad_syntax   | "2027-01-02 shut"      | "expected: DATE shut NAME"
}

test "a bad line stops the run, and the open day gets no rows" with scenarios {
  mistake = each(Mistake.all)
  with_tool(() => {
    expect run_command(
      "",
      input: "{one_well}2027-01-01 total M 5\n{mistake.lines}\n2027-01-09 close\n",
    ) == refused(5, mistake.problem, one_well)
  })
}

test "a line that isn't UTF-8 is refused, even in a comment" with scenarios {
  with_tool(() => {
    scenarios.write_file("in", concat(["{one_well}2027-01-01 total M 5\n# ", [0xff], "\n"]))
    expect run_command("in") == refused(5, "the line isn't UTF-8", one_well)
  })
}

test "times can't go back, and a closed day stays closed" with scenarios {
  with_tool(() => {
    noon = "{one_well}2027-01-01T12:00 {each("shut A", "test A 1 rejected")}\n"
    expect run_command("", input: "{noon}2027-01-01T11:59 test A 1 accepted\n").stderr
      == "wellshare: line 5: 11:59 is out of order, since it follows 12:00\n"
    expect run_command("", input: "{noon}2027-01-01 open A\n").stderr
      == "wellshare: line 5: a change with no time is at 00:00, which is out of order, since it follows 12:00\n"
    expect run_command("", input: "{one_well}2027-01-01 close\n2027-01-01 total M 1\n").stderr
      == "wellshare: line 5: 2027-01-01 is already closed\n"
  })
}

test "a day keeps its rows when the next day's first line can't be applied" with scenarios {
  problem = "there's no well, junction or meter named 'X'"
  with_tool(() => {
    expect run_command("", input: "{one_well}2027-01-01 total M 5\n2027-01-02 shut X\n")
      == refused(5, problem, one_well + row_for_a("2027-01-01", 5))
  })
}

test "a day that's refused as it closes prints no rows, even for a sound meter" with scenarios {
  var setup = "{one_well}2027-01-01 meter J0\n"
  for level in 1..=4096 { setup.add("2027-01-01 junction J{level} J{level - 1}\n") }
  totals = "2027-01-01 total M 5\n2027-01-02 total M 6\n2027-01-02 total J0 7\n"
  (ending, line_number) =
    each(("", 4103), ("2027-01-02 close\n", 4104), ("2027-01-03 shut A\n", 4104))
  problem = "the network behind 'J0' is more than 4096 levels deep"
  with_tool(() => {
    expect run_command("", input: setup + totals + ending)
      == refused(line_number, problem, setup + row_for_a("2027-01-01", 5))
  })
}
