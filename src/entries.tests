fn event_of(line: Str) -> Event { (parse(line) else panic("the line has an entry")).event }

fn refusal(line: Str) -> Text {
  _ = parse(line) catch e { return e.reason }
  "accepted"
}

test "each kind of line" {
  expect event_of("2027-01-05 meter M") == :change(:add_meter("M"))
  expect event_of("2027-01-05 junction J M") == :change(:add_junction("J", "M"))
  expect event_of("2027-01-05 well A J") == :change(:add_well("A", "J"))
  expect event_of("2027-01-05 route A M") == :change(:route("A", "M"))
  expect event_of("2027-01-05 shut A") == :change(:shut("A"))
  expect event_of("2027-01-05 open A") == :change(:open("A"))
  expect event_of("2027-01-05 retire A") == :change(:retire("A"))
  expect event_of("2027-01-05 test A 1200 accepted") == :test("A", 1200, :accepted)
  expect event_of("2027-01-05 test A 0 rejected") == :test("A", 0, :rejected)
  expect event_of("2027-01-05 total M 1000000000000") == :total("M", 1_000_000_000_000)
  expect event_of("2027-01-05 close") == :close
}

test "blanks and comments" {
  expect parse(each("", " \t", "# note", "  #note")) is none
  expect event_of(" 2027-01-05\tshut  Smith#2 # pump failed") == :change(:shut("Smith#2"))
}

test "every time of day reads back" (minute: Minute) {
  clock = "{(minute / 60).zero_pad(2)}:{(minute % 60).zero_pad(2)}"
  expect parse("2028-02-29T{clock} shut A") is some(entry)
    and entry.minute == minute
    and "{entry.date}" == "2028-02-29"
}

test "bad dates and times are refused" {
  date = each("2027-02-29", "2027-1-5", "shut", "T06:00")
  expect refusal("{date} shut A") == "'{date}' isn't a date such as 2027-01-31"

  clock = each("24:00", "12:60", "6:00", "6:000", "06:00:00", "+6:00", "")
  expect refusal("2027-01-05T{clock} shut A") == "'{clock}' isn't a time from 00:00 to 23:59"
}

test "bad volumes are refused" {
  volume = each("-1", "+1", "1.5", "1,000", "1000000000001", "99999999999999999999")
  expect refusal(each("2027-01-05 total M {volume}", "2027-01-05 test A {volume} rejected"))
    == "'{volume}' isn't a whole number of liters from 0 to 1000000000000"
}

test "other mistakes are refused" {
  expect refusal(each("2027-01-05", "2027-01-05 drill A")).starts_with("expected one of these")
  expect refusal("2027-01-05 well A") == "expected: DATE well NAME OUTLET"
  expect refusal("2027-01-05 retire {each("", "A B")}") == "expected: DATE retire WELL"
  expect refusal("2027-01-05 close M") == "expected: DATE close"
  expect refusal(each("2027-01-05 test A 5", "2027-01-05 test A 5 maybe"))
    == "expected: DATE test WELL LITERS_PER_DAY accepted|rejected"
  expect refusal("2027-01-05T06:00 total M 5") == "'total' is for a whole day, so it takes no time"
  expect refusal("2027-01-05T06:00 close") == "'close' is for a whole day, so it takes no time"
  expect refusal("2027-01-05 well {each("a/b", "a\u{1b}b", "a\u{a0}b")} M").starts_with("the name")
}

fn correction_of(line: Str) -> Correction {
  :late(then, correction) = event_of(line) else panic("it's a late line")
  expect "{then}" == "2027-01-02"
  correction
}

test "each kind of late line" {
  expect correction_of("2027-01-05 late 2027-01-02T06:00 shut A") == :change(:shut("A"), 360)
  expect correction_of("2027-01-05 late 2027-01-02 open A # note") == :change(:open("A"), 0)
  expect correction_of("2027-01-05 late 2027-01-02 route A M") == :change(:route("A", "M"), 0)
  expect correction_of("2027-01-05 late 2027-01-02T15:00 test A 7 rejected")
    == :test("A", 7, :rejected)
  expect correction_of("2027-01-05 late 2027-01-02 total M 9") == :total("M", 9)
}

test "a late line can't add a name, retire a well, close a day or hold another" {
  rest = each(
    "",
    "shut A",
    "2027-01-02",
    "# 2027-01-02 shut A",
    "2027-01-02 meter M",
    "2027-01-02 junction J M",
    "2027-01-02 well A M",
    "2027-01-02 retire A",
    "2027-01-02 close",
    "2027-01-03 late 2027-01-02 shut A",
  )
  expect refusal("2027-01-05 late {rest}").starts_with("expected: DATE late LINE, where")
}

test "a late line takes no time, and what it holds is checked as usual" {
  expect refusal("2027-01-05T06:00 late 2027-01-02 shut A")
    == "'late' is for a whole day, so it takes no time"

  line = each(
    "2027-02-29 shut A",
    "2027-01-02T24:00 test A 5 accepted",
    "2027-01-02T06:00 total M 5",
    "2027-01-02 total M -1",
    "2027-01-02 route A",
  )
  expect refusal("2027-03-05 late {line}") == refusal(line) and refusal(line) != "accepted"
}
