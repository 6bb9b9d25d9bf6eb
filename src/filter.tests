// Checks the printed rows against a model that follows every well's oil downstream, hour by hour.
// The model shares no code with the program.

type Meter = m | n
type Junction = j | k | l
type Well = a | b | c | d
type Outlet = meter(Meter) | junction(Junction)
type Valve = well(Well) | junction(Junction)
type Hours = Int where 1 <= it <= 30
type Volume = Int where 0 <= it <= 1000

type Step =
  | wait(Hours)
  | shut(Valve)
  | open(Valve)
  | route(Valve, Outlet)
  | test(Well, Volume, is_accepted: Bool)
  | end_day(Volume, Volume?)

fn Outlet.label(self) -> Str {
  match self {
    :meter(meter) => meter.name
    :junction(junction) => junction.name
  }
}

fn Valve.label(self) -> Str {
  match self {
    :well(well) => well.name
    :junction(junction) => junction.name
  }
}

type Model {
  outlets: Map<Text, Text> = Map(),
  shut: Set<Text> = Set(),
  rates: Map<Text, Int> = Map(),
  day: Int = 0,
  hour: Int = 0,
  hours_open: Map<Text, Int> = Map(),  // By the whole way from a meter to a well, such as m/j/a.
  owed: Map<Text, F64> = Map(),        // Each well's exact shares so far, less its rows.
}

// The names from the meter up to this one.
fn Model.way_to(self, name: Str) -> List<Text> {
  if @outlets.get(name) is some(outlet) { @way_to(outlet) + ["{name}"] } else { ["{name}"] }
}

fn Model.run_until(edit self, hour: Int) {
  for _ in @hour..hour {
    for well in Well.all {
      way = @way_to(well.name)
      is_open = not way.any(name => @shut.has(name))
      @hours_open.get_or_insert(way.join("/"), 0) += if is_open { 1 } else { 0 }
    }
  }

  @hour = hour
}

fn Model.date(self) -> Text {
  first = time.Date.of(2027, 12, 25) else panic("that's a date")
  "{first.plus_days(@day) else panic("the run is short")}"
}

fn is_behind(way: Str, place: Str) -> Bool { "{way}/".starts_with("{place}/") }

fn last_name(way: Str) -> Str { way.split('/').last() else panic("a way has a name") }

// The weight of all the wells at or behind a place.
fn Model.weight(self, place: Str, uses_tests: Bool) -> Int {
  var sum = 0
  for way, hours in @hours_open {
    rate = if uses_tests { @rates.get(last_name(way)) else 0 } else { 1 }
    if is_behind(way, place) { sum += hours * rate }
  }

  sum
}

data Row { kind: Text, name: Text, liters: Int, details: Map<Text, Text> }

fn read_row(line: Str) -> Row {
  words = line.words().list()
  var details = Map<Text, Text>()
  for word in words[4..] {
    (key, some(value)) = word.cut('=') else panic("a detail has a value")
    details[key] = value
  }

  Row {
    kind: words[1],
    name: words[2],
    liters: words[3].to_int() else panic("not liters"),
    details,
  }
}

fn Row.way(self) -> Text {
  if @details.get("via") is some(via) { "{via}/{@name}" } else { @name }
}

fn Model.check_total(edit self, meter: Str, total: Int, all_rows: [Row]) {
  found = all_rows.filter(row => is_behind(row.way(), meter))
  wells = found.filter(row => row.kind == "share")
  expect wells.map(row => row.way()).sorted()
    == @hours_open.keys().filter(way => is_behind(way, meter)).sorted()

  any_open = @weight(meter, false) > 0
  unallocated = found.filter(row => row.kind == "unallocated").map(row => row.liters)
  expect unallocated == if any_open { [] } else { [total] }
  expect wells.sum(row => row.liters) + unallocated.sum() == total

  uses_tests = @weight(meter, true) > 0
  whole = @weight(meter, uses_tests)
  for row in found.filter(row => row.kind != "unallocated") {
    way = row.way()
    expect row.liters == wells.filter(well => is_behind(well.way(), way)).sum(well => well.liters)
    exact = if any_open { F64(total * @weight(way, uses_tests)) / F64(whole) } else { 0.0 }
    expect exact.floor() <= F64(row.liters) <= exact.ceil()
    if row.kind == "share" {
      @owed.get_or_insert(row.name, 0.0) += exact - F64(row.liters)
    }
  }

  for row in wells {
    expect row.details["open"] == "{@hours_open[row.way()].zero_pad(2)}:00"
    expect row.details["test"] == if @rates.get(row.name) is some(rate) { "{rate}" } else { "none" }
    expect row.details["carry"].to_float() is some(carry)
      and (carry - @owed[row.name]).abs() < 0.000501
  }
}

// Passes a line to the program, and returns what it prints.
fn Filter.feed(edit self, line: Str) -> List<Text> {
  var printed = List<Text>()
  @read_line(line, text => printed.push(text))
  printed
}

fn Model.end_day(edit self, totals: [(Str, Int)], edit filter: Filter) {
  @run_until(24)
  for (meter, total) in totals {
    expect filter.feed("{@date()} total {meter} {total}").is_empty()
  }

  var printed = filter.feed("{@date()} close")
  expect printed.pop() == "{@date()} close" and printed.all(line => line.starts_with(@date()))
  found = printed.map(line => read_row(line))
  expect found.all(row => totals.any(((meter, _)) => is_behind(row.way(), meter)))
  for (meter, total) in totals { @check_total(meter, total, found) }

  @day += 1
  @hour = 0
  @hours_open = Map()
}

fn Model.take_step(edit self, step: Step, edit filter: Filter) {
  now = "{@date()}T{@hour.zero_pad(2)}:00"
  match step {
    :wait(hours) => @run_until(min(@hour + hours, 23))
    :shut(valve) => {
      @shut.add(valve.label())
      _ = filter.feed("{now} shut {valve.label()}")
    }
    :open(valve) => {
      @shut.retain(name => name != valve.label())
      _ = filter.feed("{now} open {valve.label()}")
    }
    :route(valve, outlet) => {
      line = "{now} route {valve.label()} {outlet.label()}"
      if @way_to(outlet.label()).has(valve.label()) {
        expect filter.feed(line) fails entries.BadLine { .. }
        return
      }

      @outlets[valve.label()] = outlet.label()
      _ = filter.feed(line)
    }
    :test(well, rate, is_accepted) => {
      if is_accepted { @rates[well.name] = rate }
      _ = filter.feed(
        "{now} test {well.name} {rate} {if is_accepted { "accepted" } else { "rejected" }}"
      )
    }
    :end_day(at_m, some(at_n)) => @end_day([("n", at_n), ("m", at_m)], edit filter)
    :end_day(at_m, none) => @end_day([("m", at_m)], edit filter)
  }
}

test "the rows agree with an hour-by-hour model" (steps: List<Step>) {
  var filter = Filter.new(shows_junctions: true), model = Model {}
  for meter in Meter.all { _ = filter.feed("{model.date()} meter {meter.name}") }
  for (kind, name, outlet) in [
    ("junction", "j", "m"),
    ("junction", "k", "j"),
    ("junction", "l", "n"),
    ("well", "a", "k"),
    ("well", "b", "j"),
    ("well", "c", "m"),
    ("well", "d", "l"),
  ] {
    model.outlets[name] = outlet
    _ = filter.feed("{model.date()} {kind} {name} {outlet}")
  }

  for step in steps { model.take_step(step, edit filter) }
  model.end_day([("m", 101), ("n", 7)], edit filter)
}

const every_kind_of_line = """
  2027-01-01 meter M # sales
  2027-01-01 junction J M
  2027-01-01 well A J
  2027-01-01 test A 100 accepted
  2027-01-01T06:00 shut A
  2027-01-01T07:30 route A M
  2027-01-01T09:00 open A
  2027-01-01 total M 50
  2027-01-01 close
  2027-01-02 total M 60
  """

test "damaged input is read or refused, and never panics" (position: u16, new_byte: u8?) {
  var input = copy every_kind_of_line.bytes, filter = Filter.new(shows_junctions: true)
  index = Int(position) % input.size
  if new_byte is some(byte) { input[index] = byte } else { input.truncate(index) }
  for line in input.split('\n') {
    filter.read_line(line, _ => {}) catch entries.BadLine(_) { return }
  }

  filter.close_day(_ => {})
}
