// Judges each late line as it comes, and puts it in the record of its day.
//
// Most are judged without going through any day again, and only reach the network when today
// closes. So a batch of them costs one rebuilding, and not one each.
part of history

// Takes a late line that came on `date`, and is about the day `then`.
pub fn History.correct(
  edit self,
  date: time.Date,
  then: time.Date,
  correction: Correction,
  edit network: Network,
) {
  claim if succeeds {
    then < date and date.day_number() - then.day_number() <= @reach
  }

  claim if succeeds { @has_late_lines() }

  // What a total added to the carries is remembered until it's divided again.
  claim every well: Text { @carried(well) == (old self).carried(well) }
  claim @clock() == (old self).clock()
  claim network.clock <= max((old network).clock, @clock()) and network.has_meters_of(old network)
  claim (not History.rebuild returned _ and identical(network, old network))
    or (last History.rebuild(_, _, updated) returned _ and identical(network, updated))

  @check_reach(date, then)
  match correction {
    :change(change, minute) => {
      when = When { date: then, minute }
      match change {
        :shut(name) => @correct_shut(name, when)
        :open(name) => @correct_open(name, when)
        :route(name, outlet) => @correct_route(name, outlet, when, edit network)
        else => panic("no other change can be late")
      }
    }
    :test(well, rate, verdict) => @correct_test(well, rate, verdict, then, network)
    :total(meter, liters) => @correct_total(meter, liters, then, network)
  }
}

fn History.correct_shut(edit self, name: Str, when: When) {
  @check_added(name, when)
  @add_late_change(:shut(name), when)
}

fn History.correct_open(edit self, name: Str, when: When) {
  @check_added(name, when)
  if @retired.get(name) is some(retired) and retired <= when {
    fail bad_line("'{name}' was retired at {retired}, so it can't be opened from then on")
  }

  @add_late_change(:open(name), when)
}

fn History.correct_route(edit self, name: Str, outlet: Str, when: When, edit network: Network) {
  // A routing is refused in the words that an ordinary one would have been, on its own day.
  for used in [name, outlet] {
    @check_added(used, when) catch _ { fail on_day(when.date, unknown_name(used)) }
  }

  _ = network.find_route(name, outlet) catch bad { fail on_day(when.date, bad) }
  @add_late_change(:route(name, outlet), when)

  // Moving a junction can make a loop on any day since, and changes which later lines would, so
  // the network has to take it at once. Nothing flows into a well, so moving one can wait.
  if not network.has_well(name) { @rebuild(when.date, edit network) }
  @check_depths(when.date, last: none, network)
}

fn History.correct_test(
  edit self,
  well: Str,
  rate: Liters,
  verdict: Verdict,
  then: time.Date,
  network: Network,
) {
  id = network.find_well(well)
  @check_added(well, end_of(then))
  at = @reopen(then)
  edit tests = @past[at].tests
  if verdict is :rejected and not tests.has(id, rate) {
    fail bad_line("'{well}' has no accepted test of {rate} on {then} to strike out")
  }

  tests.record(id, rate, verdict)
}

fn History.correct_total(edit self, meter: Str, liters: Liters, then: time.Date, network: Network) {
  _ = network.find_meter(meter)
  @check_added(meter, end_of(then))
  at = @reopen(then)
  @past[at].record.set_total(meter, liters)
  if @deep_meters.names.has(meter) { @check_depths(then, last: then, network) }
}

fn History.add_late_change(edit self, change: Change, when: When) {
  at = @reopen(when.date)
  @past[at].record.add_change(change, when.minute)
}

// Marks a day as corrected, and returns its place among the past days. One that had no lines is
// put there first.
fn History.reopen(edit self, date: time.Date) -> Int {
  @corrected_from = min(date, @corrected_from else date)
  at = @place_of(date)
  if @past.get(at)?.date != date { @past.insert(at, PastDay { date }) }
  at
}

fn end_of(date: time.Date) -> When { When { date, minute: minutes_per_day - 1 } }

fn History.check_reach(self, date: time.Date, then: time.Date) {
  if then >= date {
    fail bad_line("a late line has to be for a day before {date}")
  }

  if days_between(then, date) > @reach {
    fail bad_line("{then} is too long before {date} for --late {@reach}")
  }
}

// A rewound network still has all of today's names, so it can't tell that one is used too early.
fn History.check_added(self, name: Str, when: When) {
  added = @added.get(name) else fail unknown_name(name)
  if when < added { fail bad_line("'{name}' wasn't added until {added}") }
}

// Fails if a past day from `first` on, as far as `last` if that's given, has a total whose network
// is too deep to trace. Only the deep meters need a look, and network/depth.stet says why.
fn History.check_depths(edit self, first: time.Date, last: time.Date?, today: Network) {
  days = @past[@place_of(first)..]
  if not @deep_meters.names.any(meter => days.any(day => day.record.totals.has(meter))) { return }

  // A well's late routing doesn't reach today's network until the day closes, so rewinding to
  // `first` would miss one from an earlier day. The replay has to start where the corrections do.
  deep_meters = @deep_meters.names
  @replay(@corrected_from else first, last, today, (edit day, network) => {
    if day.date < first { return }
    for meter, _ in day.record.totals {
      if not deep_meters.has(meter) { continue }
      _ = network.trace(network.find_meter(meter)) catch bad { fail on_day(day.date, bad) }
    }
  })
}
