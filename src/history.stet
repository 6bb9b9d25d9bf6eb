// The days that late lines can still reach.
//
// It keeps their lines, and what it takes to undo them. To work out a day's network, it rewinds a
// copy of today's and goes through the lines again, so the days before that one cost no time. A
// copy of the network for each day would take far more memory.
part history/late_lines

import time
import ./adjustments
import ./day_tests { DayTests }
import ./divisions { Division, Total }
import ./entries { BadLine, Change, Correction, Liters, Minute, Verdict, bad_line, minutes_per_day }
import ./network { DeepMeters, Network, Undo, unknown_name }
import ./records { Record }
import ./rows
import ./sharing { Carries }

// How many days back a late line can go.
pub type Reach = Int where 1 <= it <= 9999

data When { date: time.Date, minute: Minute }

When is Ordered

When is Shown {
  fn text(self) -> Text { "{@date}T{rows.hours_and_minutes(@minute)}" }
}

type PastDay {
  date: time.Date,
  record: Record = Record.new(),
  tests: DayTests = DayTests.new(),
  // For the day as the network last had it, perhaps without some late lines.
  undo: Undo = Undo.new(),
}

pub type History {
  reach: Reach,
  past: List<PastDay> = [],  // Oldest first. A day with no lines is left out.
  today: Record = Record.new(),
  added: Map<Text, When> = Map(),
  retired: Map<Text, When> = Map(),  // By each well's first such line.
  deep_meters: DeepMeters = DeepMeters.new(),
  corrected_from: time.Date? = none,  // The earliest day that today's late lines are about.
}

// The time of today's latest change.
pub spec fn History.clock(self) -> Int { @today.clock() }

pub spec fn History.has_late_lines(self) -> Bool { @corrected_from is not none }

// What the past days' totals have added to the well's carry.
spec fn History.carried(self, well: Str) -> Int { @past.sum(day => day.record.carried(well)) }

pub fn History.new(reach: Reach) -> History { History { reach } }

// These two keep one of today's ordinary lines, which the network has already taken.
pub fn History.keep_change(
  edit self,
  change: Change,
  date: time.Date,
  minute: Minute,
  network: Network,
) {
  if change is :add_meter(name) | :add_junction(name, _) | :add_well(name, _) {
    @added[name] = When { date, minute }
  }

  if change is :retire(well) and not @retired.has(well) { @retired[well] = When { date, minute } }
  @deep_meters.note(change, network)
  @today.add_change(change, minute)
}

pub fn History.keep_total(edit self, take division: Division) {
  meter = copy division.tree.name
  @today.totals[meter] = Total { liters: division.liters, division }
}

fn days_between(first: time.Date, last: time.Date) -> Int { last.day_number() - first.day_number() }

// How many of the past days are before this date.
fn History.place_of(self, date: time.Date) -> Int { @past.partition_point(day => day.date < date) }

fn on_day(date: time.Date, bad: BadLine) -> BadLine { bad_line("on {date}, {bad.reason}") }

// Rewinds a copy of today's network to the start of `first`, and takes it through the past days
// from then on, as far as `last` if that's given. Each is visited with the network as it ended that
// day.
fn History.replay<E>(
  edit self,
  first: time.Date,
  last: time.Date?,
  today: Network,
  visit: fn(edit PastDay, Network) fails E | BadLine,
) -> ignorable Network {
  from = @place_of(first)
  var network = today.at_start_of_day()
  for day in reverse @past[from..] { network.rewind(day.undo) }

  for at in from..@past.size {
    edit day = @past[at]
    if last is some(date) and day.date > date { break }
    day.record.replay(day.tests, edit network, edit @deep_meters) catch bad {
      fail on_day(day.date, bad)
    }

    visit(edit day, network)
  }

  network
}

// Brings the network into line with today's late lines, if there were any.
pub fn History.update(edit self, edit network: Network) {
  claim @clock() == (old self).clock() and @has_late_lines() == (old self).has_late_lines()
  claim network.clock <= max((old network).clock, @clock()) and network.has_meters_of(old network)
  claim if fails or not @has_late_lines() { identical(network, old network) }

  if @corrected_from is some(first) { @rebuild(first, edit network) }
}

// Takes the network through the days from `first` on again, with the late lines that they now have.
fn History.rebuild(edit self, first: time.Date, edit network: Network) {
  claim identical(self, History { ..old self, past: @past, deep_meters: @deep_meters })
  claim every well: Text { @carried(well) == (old self).carried(well) }
  claim network.clock <= max((old network).clock, @clock()) and network.has_meters_of(old network)
  claim if fails { identical(network, old network) }

  var corrected = @replay(first, last: none, network, (edit day, replayed) => {
    day.undo = replayed.undo_of_today()
  })

  @today.replay(network.tests_today, edit corrected, edit @deep_meters) catch bad {
    fail bad_line("today, {bad.reason}")
  }

  // allow(slow-guard): one look at each node costs less than the copy that was rewound.
  network.correct_to(corrected)
}

// Divides again each past total that today's late lines affect, and prints what changed.
pub fn History.adjust<E>(
  edit self,
  date: time.Date,
  today: Network,
  edit carries: Carries,
  shows_junctions: Bool,
  print: fn(Str) fails E,
) {
  claim @clock() == (old self).clock()
  claim not @has_late_lines()
  claim (old self).has_late_lines()
    or (adjustments.Writer.write never called and identical(carries, old carries))

  // No rounding is lost or counted twice: the carries change just as what the totals carry does.
  claim every well: Text {
    carries.of(well) - @carried(well) == (old carries).of(well) - (old self).carried(well)
  }

  // Only a total that's affected is divided again.
  claim before Total.divide_again(total, tree, _) {
    last Total.is_affected(asked, compared) returned true and asked == total and compared == tree
  }

  // Rows go from a total's last division to its new one.
  claim before adjustments.Writer.write(_, before, after, _) {
    last Total.divide_again(total, _, _) returned replaced
      and before == replaced
      and total.division == after
  }

  first = @corrected_from.take() else return
  @replay(first, last: none, today, (edit day, network) => {
    writer = adjustments.Writer { date, then: day.date, network, shows_junctions }
    day.record.adjust(writer, edit carries, print)
  }) catch BadLine(bad) {
    panic("each line was checked as it came, and yet {bad.reason}")
  }
}

// Makes today a past day, and forgets those that tomorrow's late lines couldn't reach.
pub fn History.end_day(edit self, date: time.Date, network: Network) {
  claim @clock() == 0

  record = replace(edit @today, Record.new())
  @past.push(PastDay { date, record, tests: network.tests_today, undo: network.undo_of_today() })
  @past.remove_range(0, @past.partition_point(day => days_between(day.date, date) >= @reach))
}
