import ./filter { Filter }

const field = """
  2027-01-01 meter M
  2027-01-01 meter N
  2027-01-01 well A M
  2027-01-01 well B N
  2027-01-01 total M 10

  """

// The adjustments for these lines after `field`, and then the reason if one is refused.
fn adjusted(lines: [Str], late: Reach = 7) -> List<Text> {
  var filter = Filter.new(shows_junctions: false, late), printed = List<Text>()
  {
    for line in field.lines() + lines { filter.read_line("{line}\n", text => printed.push(text)) }

    filter.finish(text => printed.push(text))
  } catch BadLine(bad) {
    return printed.filter(text => text.contains(" adjust ")) + [bad.reason]
  }

  printed.filter(text => text.contains(" adjust "))
}

test "a late total keeps its place, and a new one goes after its day's others" {
  expect adjusted([
    "2027-01-04 late 2027-01-02 total N 3",
    "2027-01-04 late 2027-01-02 total M 4",
    "2027-01-04 late 2027-01-01 total N 5",
    "2027-01-04 late 2027-01-01 total M 6",
    "2027-01-04 late 2027-01-02 total N 7",
  ])
    == [
      "2027-01-04 adjust 2027-01-01 share A -4 via=M now=6",
      "2027-01-04 adjust 2027-01-01 share B +5 via=N now=5",
      "2027-01-04 adjust 2027-01-02 share B +7 via=N now=7",
      "2027-01-04 adjust 2027-01-02 share A +4 via=M now=4",
    ]
}

test "a late line reaches back just as many days as the option says" {
  expect adjusted(["2027-01-02 close", "2027-01-03 late 2027-01-01 total M 11"], late: 2)
    == ["2027-01-03 adjust 2027-01-01 share A +1 via=M now=11"]
  expect adjusted(["2054-05-18 late 2027-01-01 total M 11"], late: 9999)
    == ["2054-05-18 adjust 2027-01-01 share A +1 via=M now=11"]
  expect adjusted(["2054-05-19 late 2027-01-01 total M 11"], late: 9999)
    == ["2027-01-01 is too long before 2054-05-19 for --late 9999"]
  expect adjusted(["2027-01-02 late {each("2027-01-02", "2027-01-03")} total M 11"])
    == ["a late line has to be for a day before 2027-01-02"]
}

test "a late total needs a meter that was there that day" {
  expect adjusted(["2027-01-02 late 2027-01-01 total A 1"]) == ["'A' is a well, not a meter"]
  expect adjusted(["2027-01-02 late 2026-12-31 total M 1"])
    == ["'M' wasn't added until 2027-01-01T00:00"]
  expect adjusted(["2027-01-02T23:59 meter O", "2027-01-03 late 2027-01-02 total O 1"])
    == ["2027-01-03 adjust 2027-01-02 unallocated O +1 now=1"]
}

test "a closed day takes no late lines" {
  expect adjusted(["2027-01-02 close", "2027-01-02 late 2027-01-01 total M 1"])
    == ["2027-01-02 is already closed"]
}

test "only the days within reach are kept" {
  var history = History.new(3)
  first = time.Date.of(2027, 1, 1) else panic("that's a date")
  for day in 1..=31 {
    history.end_day(first.with_day(day))
    expect history.past.size == min(day, 3)
  }
}
