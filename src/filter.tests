// Checks the printed rows against a model that follows every well's oil downstream, to the minute.
// The model shares no code with the program.
import random

// A run starts without o, p, e and f, which are added when a step first pipes them.
type Meter = m | n | o
type Junction = j | k | l | p
type Well = a | b | c | d | e | f
type Outlet = meter(Meter) | junction(Junction)
type Source = well(Well) | junction(Junction)
type Valve = source(Source) | meter(Meter)
type Hours = Int where 0 <= it <= 30
type PartOfHour = Int where 0 <= it < 60
type Days = Int where 1 <= it <= 3
type Volume = Int where 0 <= it <= 1000

type Step =
  | wait(Hours, PartOfHour)
  | shut(Valve)
  | open(Valve)
  | retire(Well)
  | pipe(Source, Outlet)
  | test(Well, Volume, is_accepted: Bool)
  | total(Meter, Volume)
  | end_day(Volume, Volume?)
  | end_day_without_close(days_later: Days)
  | late(days_ago: DaysAgo, Hours, PartOfHour, LateStep)

// The runs allow late lines for three days back, if at all.
const reach = 3

type DaysAgo = Int where 0 <= it <= reach + 1

type LateStep =
  | shut(Valve)
  | open(Valve)
  | route(Source, Outlet)
  | test(Well, Volume, is_accepted: Bool)
  | total(Meter, Volume)

// A line of the record. Rejections aren't in it, and nor are the tests that they struck out.
data Line { day: Int, minute: Int, fact: Fact }

type Fact =
  | add(name: Text, outlet: Text?)
  | route(name: Text, outlet: Text)
  | shut(name: Text)
  | open(name: Text)
  | retire(well: Text)
  | test(well: Text, rate: Int)
  | total(meter: Text, liters: Int)

// A total as it was last divided.
data Booking {
  liters: Int = -1,
  open_ways: Map<Text, (Int, Int?)> = Map(),  // The minutes and the test on each.
  figures: Map<Text, Int> = Map(),            // By way. The meter's own is what's unallocated.
  owed: Map<Text, F64> = Map(),               // What it added to the model's two maps.
  billionths_owed: Map<Text, Int> = Map(),
}

fn Outlet.label(self) -> Str {
  match self {
    :meter(meter) => meter.name
    :junction(junction) => junction.name
  }
}

fn Source.label(self) -> Str {
  match self {
    :well(well) => well.name
    :junction(junction) => junction.name
  }
}

fn Valve.label(self) -> Str {
  match self {
    :source(source) => source.label()
    :meter(meter) => meter.name
  }
}

type Model {
  added: List<Text> = [],
  outlets: Map<Text, Text> = Map(),
  shut: Set<Text> = Set(),
  retired: Set<Text> = Set(),
  rates: Map<Text, Int> = Map(),
  day: Int = 0,
  minute: Int = 0,
  totals: Map<Text, Int> = Map(),
  minutes_open: Map<Text, Int> = Map(),  // By the whole way from a meter to a well, such as m/j/a.
  junction_ways: Set<Text> = Set(),
  owed: Map<Text, F64> = Map(),             // Each well's exact shares so far, less its rows.
  billionths_owed: Map<Text, Int> = Map(),  // The same, as finely as it's kept, to settle ties.
  takes_late: Bool = false,
  record: List<Line> = [],  // From the first day on, as late lines have left it.
  bookings: Map<(Int, Text), Booking> = Map(),
}

// Returns false if the line would be bad.
fn Model.follow(edit self, fact: Fact) -> Bool {
  match fact {
    :add(name, outlet) => {
      @added.push(name)
      if outlet is some(target) { @outlets[name] = target }
    }
    :route(name, outlet) => {
      if not @added.has(name) or not @added.has(outlet) or @way_to(outlet).has(name) {
        return false
      }

      @outlets[name] = outlet
    }
    :shut(name) if @added.has(name) => @shut.add(name)
    :open(name) if @added.has(name) and not @retired.has(name) => {
      @shut.retain(other => other != name)
    }
    :retire(well) if @added.has(well) => {
      @shut.add(well)
      @retired.add(well)
    }
    :test(well, rate) if @added.has(well) => @rates[well] = rate
    :total(meter, liters) if @added.has(meter) and not @totals.has(meter) => @totals[meter] = liters
    else => return false
  }

  true
}

// Follows one of today's lines and puts it in the record, unless it's bad.
fn Model.note(edit self, fact: Fact) -> Bool {
  if not @follow(fact) { return false }
  @record.push(Line { day: @day, minute: @minute, fact })
  true
}

// Leaves the tests as if none of today's so far had given the well this rate.
fn Model.strike(edit self, well: Str, rate: Int) {
  today = @day
  @record.retain(line => line.day != today or line.fact != :test(well, rate))
  @rates = Map()
  for line in @record {
    if line.fact is :test(tested, liters) { @rates[tested] = liters }
  }
}

// The model at a time, worked out from a record alone. It's none if that has a bad line by then.
fn model_at(record: [Line], day: Int, minute: Int) -> Model? {
  var model = Model { day }
  for line in record {
    if line.day > day { break }
    if line.day == day { model.run_until(line.minute) }
    if not model.follow(line.fact) { return none }
    if line.day < day { model.totals = Map() }
  }

  model.run_until(minute)
  model
}

// The names from the meter up to this one.
fn Model.way_to(self, name: Str) -> List<Text> {
  if @outlets.get(name) is some(outlet) { @way_to(outlet) + ["{name}"] } else { ["{name}"] }
}

fn Model.run_until(edit self, minute: Int) {
  if minute == @minute { return }
  for name in @outlets.keys() {
    way = @way_to(name)
    if Well.from_name(name) is none {
      @junction_ways.add(way.join("/"))
    } else {
      is_open = not way.any(place => @shut.has(place))
      @minutes_open.get_or_insert(way.join("/"), 0) += if is_open { minute - @minute } else { 0 }
    }
  }

  @minute = minute
}

fn clock(minutes: Int) -> Text { "{(minutes / 60).zero_pad(2)}:{(minutes % 60).zero_pad(2)}" }

fn Model.now(self) -> Text { "{@date()}T{clock(@minute)}" }

fn Model.date(self) -> Text {
  first = time.Date.of(2027, 12, 25) else panic("that's a date")
  "{first.plus_days(@day) else panic("the run is short")}"
}

fn is_behind(way: Str, place: Str) -> Bool { "{way}/".starts_with("{place}/") }

fn last_name(way: Str) -> Str { way.split('/').last() else panic("a way has a name") }

type Rule = test_times_hours | untested_alone | hours | unallocated

// The first rule that applies, by the tests of the wells that flowed to the meter.
fn Model.rule_for(self, meter: Str) -> Rule {
  open = @minutes_open.keys().filter(way => is_behind(way, meter) and @minutes_open[way] > 0)
  if open.any(way => @rates.get(last_name(way)) is some(rate) and rate > 0) {
    return :test_times_hours
  }

  if open.any(way => not @rates.has(last_name(way))) { return :untested_alone }
  if open.is_empty() { :unallocated } else { :hours }
}

// The weight of all the wells at or behind a place.
fn Model.weight(self, place: Str, rule: Rule) -> Int {
  var sum = 0
  for way, minutes in @minutes_open {
    rate = match rule {
      :test_times_hours => @rates.get(last_name(way)) else 0
      :untested_alone => if @rates.has(last_name(way)) { 0 } else { 1 }
      :hours | :unallocated => 1
    }

    if is_behind(way, place) { sum += minutes * rate }
  }

  sum
}

data Row { kind: Text, name: Text, liters: Int, details: Map<Text, Text> }

fn read_row(line: Str) -> Row {
  words = line.words().list()
  var details = Map<Text, Text>()
  for word in words[4..] {
    (key, some(value)) = word.cut('=') else panic("a detail has a value")
    details[key] = value
  }

  Row {
    kind: words[1],
    name: words[2],
    liters: words[3].to_int() else panic("not liters"),
    details,
  }
}

fn Row.way(self) -> Text {
  if @details.get("via") is some(via) { "{via}/{@name}" } else { @name }
}

fn Model.in_row_order(self, ways: [Text]) -> List<Text> {
  ways.sorted_by(way => way.split('/').map(name => @added.find(name) else panic("not added")))
}

fn Model.ways_to(self, meter: Str) -> List<Text> {
  ways = @minutes_open.keys() + @junction_ways.keys()
  @in_row_order(ways.filter(way => is_behind(way, meter)))
}

fn Model.open_ways(self, meter: Str) -> Map<Text, (Int, Int?)> {
  open = @minutes_open.keys().filter(way => is_behind(way, meter) and @minutes_open[way] > 0)
  Map.of(open, way => (way, (@minutes_open[way], @rates.get(last_name(way)))))
}

fn Model.check_total(edit self, meter: Str, total: Int, all_rows: [Row]) {
  found = all_rows.filter(row => is_behind(row.way(), meter))
  expect found.any(row => row.kind != "subtotal")

  // Only a retired well's way on which nothing flowed has no row, and it counts as zero.
  var figures = found.filter(row => row.kind != "unallocated")
  for at, way in @ways_to(meter) {
    if @retired.has(last_name(way)) and @minutes_open[way] == 0 {
      figures.insert(at, row_for(way, 0))
    }
  }

  expect figures.map(row => row.way()) == @ways_to(meter)

  booking = @check_figures(meter, total, figures + found.filter(row => row.kind == "unallocated"))
  @bookings[(@day, "{meter}")] = booking
  for row in found.filter(row => row.kind == "share") {
    expect row.details["open"] == clock(@minutes_open[row.way()])
    expect row.details["test"] == if @rates.get(row.name) is some(rate) { "{rate}" } else { "none" }
    expect row.details["carry"].to_float() is some(carry)
      and (carry - @owed[row.name]).abs() < 0.000501
  }
}

// Checks one total's liters against the rules for shares, and carries their remainders.
fn Model.check_figures(edit self, meter: Str, total: Int, found: [Row]) -> Booking {
  var booking = Booking {
    liters: total,
    open_ways: @open_ways(meter),
    figures: Map.of(found, row => (row.way(), row.liters)),
  }

  wells = found.filter(row => row.kind == "share")
  rule = @rule_for(meter)
  any_open = rule is not :unallocated
  unallocated = found.filter(row => row.kind == "unallocated").map(row => row.liters)
  expect unallocated == if any_open { [] } else { [total] }
  expect wells.sum(row => row.liters) + unallocated.sum() == total

  whole = @weight(meter, rule)
  for row in found.filter(row => row.kind != "unallocated") {
    way = row.way()
    expect row.liters == wells.filter(well => is_behind(well.way(), way)).sum(well => well.liters)
    exact = if any_open { F64(total * @weight(way, rule)) / F64(whole) } else { 0.0 }
    expect exact.floor() <= F64(row.liters) <= exact.ceil()
    if row.kind == "share" {
      booking.owed.get_or_insert(row.name, 0.0) += exact - F64(row.liters)
    }
  }

  if any_open {
    booking.billionths_owed = @check_spare_liters(found, total, rule, whole)
  }

  @carry(booking, 1)
  booking
}

fn Model.carry(edit self, booking: Booking, times: Int) {
  for well, liters in booking.owed { @owed.get_or_insert(well, 0.0) += F64(times) * liters }
  for well, part in booking.billionths_owed {
    @billionths_owed.get_or_insert(well, 0) += times * part
  }
}

// A liter could move from one well's row to another's if all that it would leave was rounded up,
// and all that it would enter was rounded down. Then the well that has it must have been owed more,
// or as much and come first. Only one way of rounding a total passes this. Returns what that leaves
// each well owed.
fn Model.check_spare_liters(
  self,
  found: [Row],
  total: Int,
  rule: Rule,
  whole: Int,
) -> Map<Text, Int> {
  dues = Map.of(found, row => (row.way(), total * @weight(row.way(), rule)))
  shortfalls = Map.of(found, row => (row.way(), dues[row.way()] - row.liters * whole))
  wells = found.filter(row => row.kind == "share").map(row => row.way())
  ranks = wells.map(way => {
    (@billionths_owed.get(last_name(way)) else 0) + dues[way] % whole * 1_000_000_000 / whole
  })

  for from, giver in wells {
    for to, taker in wells {
      could_move = from != to and shortfalls.all((place, shortfall) => {
        match (is_behind(giver, place), is_behind(taker, place)) {
          (true, false) => shortfall < 0
          (false, true) => shortfall > 0
          else => true
        }
      })

      if could_move { expect (ranks[from], -from) > (ranks[to], -to) }
    }
  }

  var left = Map<Text, Int>()
  for way in wells {
    left.get_or_insert(last_name(way), 0) += (shortfalls[way] * 1_000_000_000).floor_div(whole)
  }

  left
}

// Goes through the totals of the last five days, which is further than any late line can reach.
// Each row is given as it follows the word "adjust".
fn Model.check_adjustments(edit self, printed: [Text]) {
  var rest = printed
  for day in max(@day - reach - 2, 0)..@day {
    var past = model_at(@record, day, 24 * 60) else panic("the record has no bad line")
    for meter, total in copy past.totals {
      last = @bookings.get((day, meter)) else Booking {}
      if last.liters == total and last.open_ways == past.open_ways(meter) { continue }

      count = rest.find_where(text => {
        not text.starts_with(past.date()) or not is_behind(read_row(text).way(), meter)
      }) else rest.size

      figures = past.adjusted_figures(meter, last, rest[..count])
      rest = rest[count..]

      @carry(last, -1)
      past.billionths_owed = @billionths_owed
      booking = past.check_figures(meter, total, figures)
      @carry(booking, 1)
      @bookings[(day, meter)] = booking
    }
  }

  expect rest.is_empty()
}

// The rows that this day would have if its adjustments were added to them.
fn Model.adjusted_figures(self, meter: Str, last: Booking, printed: [Text]) -> List<Row> {
  var figures = copy last.figures
  changes = printed.map(text => read_row(text))
  for at, row in changes {
    expect row.kind == kind_of(row.name) and row.liters != 0
    expect printed[at].contains(" +") == (row.liters > 0)
    figures.get_or_insert(row.way(), 0) += row.liters
    expect row.details["now"] == "{figures[row.way()]}"
  }

  ways = changes.map(row => row.way())
  expect Set.of(ways).size == ways.size
  expect ways == @in_row_order(ways.filter(way => way != meter)) + ways.filter(way => way == meter)

  standing = @ways_to(meter) + if @open_ways(meter).is_empty() { ["{meter}"] } else { [] }
  expect figures.all((way, liters) => liters == 0 or standing.has(way))
  standing.map(way => row_for(way, figures.get(way) else 0))
}

fn row_for(way: Str, liters: Int) -> Row {
  var details = Map<Text, Text>()
  if way.cut_last('/') is (via, some(_)) { details["via"] = via }
  Row { kind: kind_of(last_name(way)), name: last_name(way), liters, details }
}

fn kind_of(name: Str) -> Str {
  if Meter.from_name(name) is not none { return "unallocated" }
  if Well.from_name(name) is none { "subtotal" } else { "share" }
}

// Passes a line to the program, and returns what it prints.
pub fn feed(edit filter: Filter, line: Str) -> List<Text> {
  var printed = List<Text>()
  filter.read_line("{line}\n", text => printed.push(text))
  printed
}

fn Filter.expect_copied(edit self, line: Str) { expect feed(edit self, line) == [line] }

fn Filter.expect_refused(edit self, line: Str) {
  input = "{line}\n"
  expect @read_line(input, _ => panic("a refused line prints nothing")) fails entries.BadLine { .. }
}

fn Model.add(edit self, name: Str, outlet: Str?, edit filter: Filter) {
  expect @note(:add(name, outlet))
  target = outlet else return filter.expect_copied("{@now()} meter {name}")
  kind = if Well.from_name(name) is none { "junction" } else { "well" }
  filter.expect_copied("{@now()} {kind} {name} {target}")
}

fn Model.pipe(edit self, name: Str, outlet: Outlet, edit filter: Filter) {
  target = outlet.label()
  if not @added.has(target) {
    @add(target, if outlet is :junction(_) { "m" } else { none }, edit filter)
  }

  if not @added.has(name) { return @add(name, target, edit filter) }

  line = "{@now()} route {name} {target}"
  if not @note(:route(name, target)) { return filter.expect_refused(line) }
  filter.expect_copied(line)
}

fn Model.give_total(edit self, meter: Str, total: Int, edit filter: Filter) {
  line = "{@date()} total {meter} {total}"
  if not @note(:total(meter, total)) { return filter.expect_refused(line) }
  expect feed(edit filter, line).is_empty()
}

// The record with a late line put in it, or none if it has nothing to strike out.
fn corrected(take record: List<Line>, day: Int, minute: Int, step: LateStep) -> List<Line>? {
  (place, fact): (Int, Fact) = match step {
    :shut(valve) => (minute, :shut(valve.label()))
    :open(valve) => (minute, :open(valve.label()))
    :route(source, outlet) => (minute, :route(source.label(), outlet.label()))
    :test(well, rate, _) => (24 * 60, :test(well.name, rate))
    :total(meter, liters) => (24 * 60, :total(meter.name, liters))
  }

  if step is :test(_, _, false) {
    kept = record.filter(line => line.day != day or line.fact != fact)
    return if kept.size < record.size { kept } else { none }
  }

  for edit line in record {
    if line.day == day
        and line.fact is :total(had, _)
        and fact is :total(meter, _)
        and had == meter {
      line.fact = fact
      return record
    }
  }

  at = record.count(line => (line.day, line.minute) <= (day, place))
  record.insert(at, Line { day, minute: place, fact })
  record
}

fn Model.give_late(edit self, days_ago: Int, minute: Int, step: LateStep, edit filter: Filter) {
  then = Model { day: @day - days_ago, minute }
  line = "{@date()} late " + match step {
    :shut(valve) => "{then.now()} shut {valve.label()}"
    :open(valve) => "{then.now()} open {valve.label()}"
    :route(source, outlet) => "{then.now()} route {source.label()} {outlet.label()}"
    :test(well, rate, true) => "{then.now()} test {well.name} {rate} accepted"
    :test(well, rate, false) => "{then.now()} test {well.name} {rate} rejected"
    :total(meter, liters) => "{then.date()} total {meter.name} {liters}"
  }

  if @takes_late
      and 1 <= days_ago <= reach
      and corrected(@record, then.day, minute, step) is some(record)
      and model_at(record, @day, @minute) is some(now) {
    self = Model {
      ..now,
      owed: @owed,
      billionths_owed: @billionths_owed,
      takes_late: true,
      record,
      bookings: @bookings,
    }

    return filter.expect_copied(line)
  }

  // A refusal ends a real run, so it's tried on a copy.
  var ended = copy filter
  ended.expect_refused(line)
}

// Ends the day with `line`, which has to come out after the day's rows.
fn Model.end_day(edit self, line: Str, days_later: Int, edit filter: Filter) {
  @run_until(24 * 60)
  var printed = feed(edit filter, line)
  expect printed.pop() == line and printed.all(text => text.starts_with(@date()))
  adjustments =
    printed.filter_map(text => text.strip_prefix("{@date()} adjust ").map(row => "{row}"))
  if @takes_late { @check_adjustments(adjustments) }
  found = printed[if @takes_late { adjustments.size } else { 0 }..].map(text => read_row(text))
  var meters = found.map(row => "{row.way().cut('/').0}")
  meters.dedup()
  expect meters == @totals.keys()
  for meter, total in copy @totals { @check_total(meter, total, found) }

  @day += days_later
  @minute = 0
  @totals = Map()
  @minutes_open = Map()
  @junction_ways = Set()
}

fn Model.take_step(edit self, step: Step, edit filter: Filter) {
  match step {
    :wait(hours, minutes) => @run_until(min(@minute + hours * 60 + minutes, 24 * 60 - 1))
    :shut(valve) | :open(valve) => {
      name = valve.label()
      line = "{@now()} {if step is :shut(_) { "shut" } else { "open" }} {name}"
      fact: Fact = if step is :shut(_) { :shut(name) } else { :open(name) }
      if not @note(fact) { return filter.expect_refused(line) }
      filter.expect_copied(line)
    }
    :retire(well) => {
      line = "{@now()} retire {well.name}"
      if not @note(:retire(well.name)) { return filter.expect_refused(line) }
      filter.expect_copied(line)
    }
    :pipe(source, outlet) => @pipe(source.label(), outlet, edit filter)
    :test(well, rate, is_accepted) => {
      verdict = if is_accepted { "accepted" } else { "rejected" }
      line = "{@now()} test {well.name} {rate} {verdict}"
      if not @added.has(well.name) { return filter.expect_refused(line) }
      if is_accepted { expect @note(:test(well.name, rate)) } else { @strike(well.name, rate) }
      filter.expect_copied(line)
    }
    :total(meter, liters) => @give_total(meter.name, liters, edit filter)
    :end_day(at_m, at_n) => {
      if at_n is some(liters) { @give_total("n", liters, edit filter) }
      @give_total("m", at_m, edit filter)
      @end_day("{@date()} close", 1, edit filter)
    }
    :end_day_without_close(days_later) => {
      later = Model { day: @day + days_later }
      @end_day("{later.date()} test a 1 rejected", days_later, edit filter)
    }
    :late(days_ago, hours, minutes, late) => {
      @give_late(days_ago, hours % 24 * 60 + minutes, late, edit filter)
    }
  }
}

fn check_against_model(steps: [Step], takes_late: Bool = false) {
  var filter = Filter.new(shows_junctions: true, late: if takes_late { reach } else { none })
  var model = Model { takes_late }
  for meter in ["m", "n"] { model.add(meter, none, edit filter) }
  for (name, outlet) in [
    ("j", "m"),
    ("k", "j"),
    ("l", "n"),
    ("a", "k"),
    ("b", "j"),
    ("c", "m"),
    ("d", "l"),
  ] {
    model.add(name, outlet, edit filter)
  }

  for step in steps { model.take_step(step, edit filter) }
  model.give_total("m", 101, edit filter)
  model.give_total("n", 7, edit filter)
  model.end_day("{model.date()} close", 1, edit filter)
}

test "the rows agree with the model" (steps: List<Step>) {
  for takes_late in [false, true] { check_against_model(steps, takes_late) }
}

// Generated lists are short, and leave most wells untested. These steps mostly keep wells open and
// tested, and move them several times a day. Their tests are from 0 to `top_rate`.
fn busy_step(edit rng: random.Rng, top_rate: Volume) -> Step {
  well = Well.all[rng.below(Well.all.size)]
  meter = Meter.all[rng.below(Meter.all.size)]
  junction = Junction.all[rng.below(Junction.all.size)]
  source: Source = if rng.below(3) == 0 { :junction(junction) } else { :well(well) }
  valve: Valve = if rng.below(5) == 0 { :meter(meter) } else { :source(source) }
  match rng.below(20) {
    0..=4 => :wait(rng.below(6), rng.below(60))
    5 => :shut(valve)
    6..=8 => :open(valve)
    9..=11 => :pipe(source, :junction(junction))
    12 => :pipe(source, :meter(meter))
    13..=14 => :test(well, rng.below(top_rate + 1), is_accepted: rng.below(4) > 0)
    15..=16 => :total(meter, rng.below(30))
    17 => :end_day_without_close(1 + rng.below(3))
    else => :end_day(rng.below(30), rng.below(30))
  }
}

test "the rows agree with the model through weeks of busy days" (seed: u64) {
  set_time_limit(120s)
  var rng = random.new(seed)
  check_against_model(List.filled_by(120, _ => busy_step(edit rng, top_rate: 11)))
}

test "the rows agree with the model while the wells are testing dry" (seed: u64) {
  set_time_limit(120s)
  var rng = random.new(seed)
  top_rate = rng.below(2)
  check_against_model(List.filled_by(120, _ => busy_step(edit rng, top_rate)))
}

// A step of the same kinds, but late. Its time is often midnight, where other changes are too.
fn late_step(edit rng: random.Rng, top_rate: Volume) -> Step {
  loop {
    late: LateStep = match busy_step(edit rng, top_rate) {
      :shut(valve) => :shut(valve)
      :open(valve) => :open(valve)
      :pipe(source, outlet) => :route(source, outlet)
      :test(well, rate, _) => :test(well, rate, is_accepted: rng.below(2) == 0)
      :total(meter, liters) => :total(meter, liters)
      else => continue
    }

    return :late(1 + rng.below(reach), rng.below(4) * 6, 0, late)
  }
}

test "the rows and adjustments agree with the model while half the lines are late" (seed: u64) {
  set_time_limit(120s)
  var rng = random.new(seed)
  top_rate = 1 + rng.below(3)
  steps = List.filled_by(120, _ => {
    if rng.below(2) == 0 { busy_step(edit rng, top_rate) } else { late_step(edit rng, top_rate) }
  })

  check_against_model(steps, takes_late: true)
}

test "the rows and adjustments agree with the model while wells are being retired" (seed: u64) {
  set_time_limit(120s)
  var rng = random.new(seed)
  steps = List.filled_by(120, _ => {
    well = Well.all[rng.below(Well.all.size)]
    match rng.below(20) {
      0 => Step.retire(well)
      1..=2 => :late(1 + rng.below(reach), rng.below(4) * 6, 0, :open(:source(:well(well))))
      3..=6 => late_step(edit rng, top_rate: 11)
      else => busy_step(edit rng, top_rate: 11)
    }
  })

  for takes_late in [false, true] { check_against_model(steps, takes_late) }
}

// Totals of a liter or none leave most rows at zero, and meter n starts with only one well.
test "every total has a row, however small it is and whichever wells are retired" (seed: u64) {
  set_time_limit(120s)
  var rng = random.new(seed)
  steps = List.filled_by(40, _ => {
    match rng.below(8) {
      0..=1 => Step.retire(Well.all[rng.below(Well.all.size)])
      2 => :end_day(rng.below(2), rng.below(2))
      else => busy_step(edit rng, top_rate: 2)
    }
  })

  check_against_model(steps)
}

// With so few wells and rates, most rejections match a test, and many match several.
test "the rows and adjustments agree with the model while tests are being struck out" (seed: u64) {
  set_time_limit(120s)
  var rng = random.new(seed)
  steps = List.filled_by(120, _ => {
    (well, rate, is_accepted) = (Well.all[rng.below(2)], rng.below(3), rng.below(2) == 0)
    match rng.below(10) {
      0..=5 => Step.test(well, rate, is_accepted)
      6..=7 => :late(1 + rng.below(reach), 0, 0, :test(well, rate, is_accepted))
      8 => :end_day(rng.below(30), none)
      else => late_step(edit rng, top_rate: 2)
    }
  })

  for takes_late in [false, true] { check_against_model(steps, takes_late) }
}

const every_kind_of_line = """
  2027-01-01 meter M # sales
  2027-01-01 junction J M
  2027-01-01 well A J
  2027-01-01 test A 100 accepted
  2027-01-01T06:00 shut A
  2027-01-01T07:30 route A M
  2027-01-01T09:00 open A
  2027-01-01 total M 50
  2027-01-01 close
  2027-01-02T10:00 retire A
  2027-01-02 total M 60
  2027-01-02 late 2027-01-01T08:00 route A J
  2027-01-02 late 2027-01-01 shut J
  2027-01-02 late 2027-01-01 test A 100 rejected
  2027-01-02 late 2027-01-01 total M 51
  """

test "damaged input is read or refused, and never panics" (position: u16, new_byte: u8?) {
  var input = copy every_kind_of_line.bytes, filter = Filter.new(shows_junctions: true, late: reach)
  index = Int(position) % input.size
  if new_byte is some(byte) { input[index] = byte } else { input.truncate(index) }
  for line in input.split('\n') {
    filter.read_line(concat([line, "\n"]), _ => {}) catch entries.BadLine(_) { return }
  }

  filter.finish(_ => {})
}
