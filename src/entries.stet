// Reads one line of the input stream, without regard to the lines around it.
import time

pub const minutes_per_day = 1440

// The input's only limit. It's about sixty days of the whole world's oil, and keeps the arithmetic
// exact in 128 bits.
pub const max_liters = 1_000_000_000_000

pub type Liters = Int where 0 <= it <= max_liters
pub type Minute = Int where 0 <= it < minutes_per_day

// A change to the wells and pipes, which holds from its minute on.
pub type Change =
  | add_meter(name: Str)
  | add_junction(name: Str, outlet: Str)
  | add_well(name: Str, outlet: Str)
  | route(name: Str, outlet: Str)
  | shut(name: Str)
  | open(name: Str)
  | retire(well: Str)

pub type Verdict = accepted | rejected

pub type Event =
  | change(Change)
  | test(well: Str, liters_per_day: Liters, verdict: Verdict)
  | total(meter: Str, liters: Liters)
  | close
  | late(then: time.Date, correction: Correction)

// What a late line says about an earlier day.
pub type Correction =
  | change(change: Change, minute: Minute)
  | test(well: Str, liters_per_day: Liters, verdict: Verdict)
  | total(meter: Str, liters: Liters)

pub data Entry { date: time.Date, minute: Minute?, event: Event }

// Why a line can't be used, in words for the user.
pub data BadLine { reason: Text }

pub fn bad_line(reason: Str) -> BadLine { BadLine { reason } }

table Keyword | operands: Str {
  meter       | " NAME"
  junction    | " NAME OUTLET"
  well        | " NAME OUTLET"
  route       | " NAME OUTLET"
  shut        | " NAME"
  open        | " NAME"
  retire      | " WELL"
  test        | " WELL LITERS_PER_DAY accepted|rejected"
  total       | " METER LITERS"
  close       | ""
  late        | " LINE, where LINE is a test, shut, open, route or total line with its own date"
}

// The line ends with an LF, and nothing but a CR or an LF comes after any CR in it.
pub spec fn is_intact(bytes: [u8]) -> Bool {
  bytes.last() == '\n' and every at in 1..bytes.size {
    if bytes[at - 1] == '\r' { bytes[at] is '\r' | '\n' }
  }
}

// Returns a line without its LF or CR LF.
pub fn line_text(bytes: [u8]) -> Str {
  claim if succeeds { is_intact(bytes) }

  line = bytes.strip_suffix("\n")
    else fail bad_line("the last line has no line ending, so it may have been cut off")

  if line.find('\r') is some(first) and line.skip(first, "\r") < line.size {
    fail bad_line("there's a carriage return inside the line, and only LF or CR LF ends one")
  }

  (line.strip_suffix("\r") else line).utf8() else fail bad_line("the line isn't UTF-8")
}

// Returns none for a line that's blank or only a comment.
pub fn parse(line: Str) -> Entry? {
  words = words_before_comment(line)
  if words.is_empty() { return none }
  parse_entry(words)
}

fn parse_entry(words: [Str]) -> Entry {
  stamp = words[0]
  (day, clock) = stamp.cut('T')
  date = time.Date.read(day) else fail bad_line("'{stamp}' isn't a date such as 2027-01-31")
  minute: Minute? = if clock is some(text) { parse_clock(text) } else { none }
  event = parse_event(words[1..])
  if minute is not none and event is :total(_, _) | :close | :late(_, _) {
    fail bad_line("'{words[1]}' is for a whole day, so it takes no time")
  }

  Entry { date, minute, event }
}

// A comment starts at a word that begins with #, so a well can be called Smith#2.
fn words_before_comment(line: Str) -> List<Str> {
  var words = List<Str>()
  for word in line.words() {
    if word.starts_with("#") { break }
    words.push(word)
  }

  words
}

fn parse_clock(text: Str) -> Minute {
  if text.size == 5
      and text.cut(':') is (hours, some(minutes))
      and hours.size == 2
      and hours.parse_digits(10) is some(hour)
      and minutes.parse_digits(10) is some(minute)
      and hour < 24
      and minute < 60 {
    return Int(hour) * 60 + Int(minute)
  }

  fail bad_line("'{text}' isn't a time from 00:00 to 23:59")
}

fn parse_event(words: [Str]) -> Event {
  keyword = words.first().map(word => Keyword.from_name(word)) else none
  known = keyword else {
    names = Keyword.all.map(each_keyword => each_keyword.name).join(", ")
    fail bad_line("expected one of these after the date: {names}")
  }

  match words {
    ["meter", name] => :change(:add_meter(new_name(name)))
    ["junction", name, outlet] => :change(:add_junction(new_name(name), outlet))
    ["well", name, outlet] => :change(:add_well(new_name(name), outlet))
    ["route", name, outlet] => :change(:route(name, outlet))
    ["shut", name] => :change(:shut(name))
    ["open", name] => :change(:open(name))
    ["retire", well] => :change(:retire(well))
    ["test", well, rate, "accepted"] => :test(well, parse_liters(rate), :accepted)
    ["test", well, rate, "rejected"] => :test(well, parse_liters(rate), :rejected)
    ["total", meter, liters] => :total(meter, parse_liters(liters))
    ["close"] => :close
    ["late", _, "test" | "shut" | "open" | "route" | "total", ..] => parse_late(words[1..])
    else => fail bad_line("expected: DATE {known.name}{known.operands}")
  }
}

fn parse_late(words: [Str]) -> Event {
  entry = parse_entry(words)
  :late(entry.date, match entry.event {
    :change(change) => :change(change, entry.minute else 0)
    :test(well, rate, verdict) => :test(well, rate, verdict)
    :total(meter, liters) => :total(meter, liters)
    :close | :late(_, _) => panic("parse_event has checked the keyword")
  })
}

// The output joins names with slashes.
fn new_name(word: Str) -> Str {
  if word.chars.any(c => c == '/' or c.is_space() or c.is_unsafe_to_print()) {
    fail bad_line("the name '{word}' has a slash, a space or a control character")
  }

  word
}

fn parse_liters(word: Str) -> Liters {
  if word.parse_digits(10) is some(number) and Liters.of(number) is some(liters) { return liters }
  fail bad_line("'{word}' isn't a whole number of liters from 0 to {max_liters}")
}
