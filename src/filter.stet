// Follows the stream a line at a time. It holds each total back until its day closes, and copies
// every other line through.
import time
import ./adjustments
import ./divisions { Division }
import ./entries { Change, Entry, Liters, Minute, Verdict, bad_line }
import ./history { Reach, History }
import ./network { Id, Network }
import ./rows
import ./sharing { Carries }

data Day {
  date: time.Date,
  clock: Minute = 0,  // The latest time of day so far.
  totals: Map<Id, Liters> = Map(),
  is_closed: Bool = false,
}

pub type Filter {
  network: Network,  // Late lines may not reach it until the day closes.
  carries: Carries,
  today: Day?,
  history: History?,  // Kept only if late lines are allowed.
  shows_junctions: Bool,
}
  claim @network.clock <= if @today is some(today) { today.clock } else { 0 }
  claim if @history is some(history) { history.clock() <= (@today?.clock else 0) }
  claim if @today is some(today) {
    every meter, _ in today.totals { @network.is_meter(meter) }
  }

// Late lines can go back `late` days, and are refused if that's none.
pub fn Filter.new(shows_junctions: Bool, late: Reach? = none) -> Filter {
  history = late.map(days => History.new(days))
  Filter { network: Network.new(), carries: Carries.new(), today: none, history, shows_junctions }
}

// Takes a line with its ending. After a failure the day is incomplete, so the caller has to stop,
// and mustn't finish.
pub fn Filter.read_line<E>(edit self, bytes: [u8], print: fn(Str) fails E) {
  // A line that's cut off or has a CR inside it is refused, changes nothing and closes no day.
  claim if not entries.is_intact(bytes) {
    fails entries.BadLine(_) and identical(self, old self) and Filter.close_day never called
  }

  // The network gets each change and test as it was parsed, and a change at its line's time.
  claim before take_change(_, _, change, date, minute) {
    last entries.parse returned some(entry)
      and entry.event == :change(change)
      and date == entry.date
      and minute == (entry.minute else 0)
  }

  claim before Network.record_test(_, well, rate, verdict) {
    last entries.parse returned some(entry) and entry.event == :test(well, rate, verdict)
  }

  claim before History.correct(_, date, then, correction, _) {
    last entries.parse returned some(entry)
      and entry.event == :late(then, correction)
      and date == entry.date
  }

  claim if succeeds {
    after entries.parse(_) returned some(entry) {
      match entry.event {
        :change(_) => take_change returned _
        :test(_, _, _) => Network.record_test returned _
        :close => Filter.close_day returned _
        :late(_, _) => History.correct returned _
        :total(name, liters) => @network.id_of(name) is some(meter)
          and @today is some(today)
          and today.totals.get(meter) == liters
      }
    }
  }

  // That's done once, to the network of the line's own day, and nothing else is done to it.
  claim before Filter.advance_to(filter, date, _) {
    identical(filter, old self) and last entries.parse returned some(entry) and date == entry.date
  }

  claim before take_change(network, _, _, _, _) { is_as_advanced(network) }
  claim before Network.record_test(network, _, _, _) { is_as_advanced(network) }
  claim before History.correct(_, _, _, _, network) { is_as_advanced(network) }
  claim before Filter.close_day(filter, _) {
    Filter.advance_to never called or is_as_advanced(filter.network)
  }

  claim if succeeds {
    after entries.parse(_) returned some(entry) {
      (last take_change(applied, _, _, _, _) returned _ and identical(@network, applied))
        or (last Network.record_test(tested, _, _, _) returned _ and identical(@network, tested))
        or (last History.correct(_, _, _, _, fixed) returned _ and identical(@network, fixed))
        or (entry.event is :close
          and last Filter.close_day(closed, _) returned _
          and identical(@network, closed.network))
        or is_as_advanced(@network)
    }
  }

  // A line counts on its own date. That day's totals are those it had, and any that the line gives.
  claim if succeeds {
    every entries.parse(_) returned parsed {
      if parsed is some(entry) {
        @today is some(today)
          and today.date == entry.date
          and today.is_closed == (entry.event is :close)
          and every meter: Id {
            today.totals.get(meter)
              == if entry.event is :total(name, liters) and @network.id_of(name) == meter {
                some(liters)
              } else {
                total_on(entry.date, meter, old @today)
              }
          }
      } else {
        identical(self, old self)
      }
    }
  }

  // Rows are written only by closing a day, which is done once, with the totals that it has.
  claim never uses rows.Writer.write except [Filter.close_day]
  claim never uses adjustments.Writer.write except [Filter.close_day]
  claim before Filter.close_day(filter, _) {
    if filter.today is some(day) {
      every meter: Id {
        day.totals.get(meter) == total_on(day.date, meter, old @today)
      }
    }
  }

  claim before Filter.close_day(filter, _) {
    every Filter.close_day(earlier, _) returned _ {
      earlier.today is none
        or (earlier.today is some(closed) and filter.today is some(day) and closed.date < day.date)
    }
  }

  // Nothing but closing a day changes the carries.
  claim before Filter.close_day(filter, _) { are_as_closed(filter.carries, old @carries) }
  claim are_as_closed(@carries, old @carries)

  line = entries.line_text(bytes)
  entry = entries.parse(line) else return print(line)
  @advance_to(entry.date, print)

  edit today = @today else panic("advance_to starts a day")
  today.advance_clock(entry)
  match entry.event {
    :change(change) => take_change(edit @network, edit @history, change, today.date, today.clock)
    :test(well, rate, verdict) => @network.record_test(well, rate, verdict)
    :close => @close_day(print)
    :late(then, correction) => {
      edit history = @history else fail bad_line("a late line needs the option --late DAYS")
      history.correct(today.date, then, correction, edit @network)
    }
    :total(name, liters) => {
      meter = @network.find_meter(name)
      if today.totals.has(meter) {
        fail bad_line("'{name}' already has a total for {today.date}")
      }

      today.totals[meter] = liters
      return
    }
  }

  print(line)
}

// These two change the network, and keep the history in step with it. Claims name them, and not
// the network's own methods, since the history calls those too when it goes through past days.
fn take_change(
  edit network: Network,
  edit history: History?,
  change: Change,
  date: time.Date,
  minute: Minute,
) {
  proved require minute >= network.clock
  claim before Network.apply(given, applied, at) {
    identical(given, old network) and applied == change and at == minute
  }

  claim if succeeds {
    last Network.apply(left, _, _) returned _ and identical(network, left)
  }

  network.apply(change, minute)
  if edit history is some(kept) { kept.keep_change(change, date, minute, network) }
}

fn start_day(edit network: Network, edit history: History?, closed: time.Date?) {
  claim network.is_day_after(old network)

  if closed is some(date) and edit history is some(kept) { kept.end_day(date, network) }
  network.start_next_day()
}

// Ends the stream, which closes its last day.
pub fn Filter.finish<E>(edit self, print: fn(Str) fails E) {
  claim before Filter.close_day(filter, _) { identical(filter, old self) }
  claim if succeeds { Filter.close_day returned _ }

  @close_day(print)
}

// Nothing has been done to `network` since the filter moved to the line's date.
spec fn is_as_advanced(network: Network) -> Bool {
  take_change never called
    and Network.record_test never called
    and History.correct never called
    and last Filter.advance_to(advanced, _, _) returned _
    and identical(network, advanced.network)
}

// The meter's total for `date`, if `held` is that day and has one.
spec fn total_on(date: time.Date, meter: Id, held: Day?) -> Liters? {
  if held is some(day) and day.date == date { day.totals.get(meter) } else { none }
}

spec fn are_as_closed(carries: Carries, at_start: Carries) -> Bool {
  (Filter.close_day never called and identical(carries, at_start))
    or (last Filter.close_day(closed, _) returned _ and identical(carries, closed.carries))
    or any Filter.close_day(stopped, _) failed _ { identical(carries, stopped.carries) }
}

spec fn are_latest(carries: Carries, at_start: Carries) -> Bool {
  (Carries.settle never called and are_as_adjusted(carries, at_start))
    or (last Carries.settle(settled, _, _) returned _ and identical(carries, settled))
}

spec fn are_as_adjusted(carries: Carries, at_start: Carries) -> Bool {
  (History.settle never called and identical(carries, at_start))
    or (last History.settle(_, _, _, adjusted, _, _) returned _ and identical(carries, adjusted))
}

// Nothing but the day's late lines has changed the network.
spec fn is_up_to_date(network: Network, at_start: Network) -> Bool {
  (not History.update returned _ and identical(network, at_start))
    or (last History.update(_, updated) returned _ and identical(network, updated))
}

// Prints the current day's adjustments and then the rows for its totals, unless that's been done.
fn Filter.close_day<E>(edit self, print: fn(Str) fails E) {
  // A day that's refused has none of its rows or adjustments written.
  claim if fails entries.BadLine(_) {
    rows.Writer.write never called and adjustments.Writer.write never called
  }

  // An open day has as many sets of rows as totals. Each is for a meter's own tree and total.
  claim if succeeds {
    rows.Writer.write.calls.size
      == if old @today is some(day) and not day.is_closed { day.totals.size } else { 0 }
  }

  claim if succeeds { Carries.settle.calls.size == rows.Writer.write.calls.size }
  claim before Carries.settle(_, tree, total) {
    old @today is some(day) and any meter, liters in day.totals {
      liters == total
        and if old @history is some(history) and history.has_late_lines() {
          last History.update(_, updated) returned _ and updated.is_traced(meter, tree)
        } else {
          (old @network).is_traced(meter, tree)
        }
    }
  }

  // The rows bear the day's date, and it's then closed, so they're never written again.
  claim before rows.Writer.write(writer, _, _, _) {
    old @today is some(day) and writer.date == day.date
  }

  claim if old @today is some(day) {
    @today is some(closed) and identical(closed, Day { ..day, is_closed: true })
  } else {
    @today is none
  }

  claim before rows.Writer.write(_, tree, allocation, _) {
    last Carries.settle(_, divided, _) returned settled
      and identical(tree, divided)
      and identical(allocation, settled)
  }

  // Adjustments come first, and each total is kept for later ones just as it was divided.
  claim before History.settle(_, _, _, carries, _, _) {
    Carries.settle never called and identical(carries, old @carries)
  }

  claim before History.keep_total(_, division) {
    last Carries.settle(_, tree, liters) returned allocation
      and identical(division, Division { liters, tree, allocation })
  }

  // Each total is divided by the carries that the one before it left, and those are what's kept.
  claim before Carries.settle(carries, _, _) { are_latest(carries, old @carries) }
  claim are_latest(@carries, old @carries) or History.settle failed _
  claim is_up_to_date(@network, old @network)
  claim (old @history is some(history) and history.has_late_lines())
    or identical(@network, old @network)

  edit today = @today else return
  if today.is_closed { return }

  today.is_closed = true
  if edit @history is some(history) { history.update(edit @network) }

  // Tracing can fail, so it's all done before the first row is printed.
  traced = today.totals.map((id, total) => (@network.trace(id), total))
  if edit @history is some(history) {
    history.settle(today.date, @network, edit @carries, @shows_junctions, print)
  }

  prove every (tree, total) in traced {
    any meter, liters in today.totals { liters == total and @network.is_traced(meter, tree) }
  }

  for (meter, total) in take traced {
    allocation = @carries.settle(meter, total)
    writer = rows.Writer {
      date: today.date,
      carries: @carries,
      retired: @network.retired,
      shows_junctions: @shows_junctions,
    }

    writer.write(meter, allocation, print)
    if edit @history is some(history) {
      history.keep_total(Division { liters: total, tree: meter, allocation })
    }
  }
}

fn Filter.advance_to<E>(edit self, date: time.Date, print: fn(Str) fails E) {
  // The network forgets a day only when the date moves on, and only after that day has closed.
  claim before start_day { Filter.close_day returned _ }
  claim if succeeds {
    (start_day called) == not (old @today is some(day) and day.date == date)
  }

  // The old day closes as it stood, and the new one starts from that same network.
  claim before Filter.close_day(filter, _) { identical(filter, old self) }
  claim before start_day(network, _, _) { is_up_to_date(network, old @network) }
  claim if succeeds {
    (start_day never called and identical(self, old self))
      or (last start_day(started, _, _) returned _ and identical(@network, started))
  }

  // No day is opened twice.
  claim if succeeds and old @today is some(day) {
    day.date < date or (day.date == date and not day.is_closed)
  }

  if @today is some(today) {
    if date < today.date {
      fail bad_line("{date} is out of order, since it follows {today.date}")
    }

    if date == today.date {
      if today.is_closed { fail bad_line("{date} is already closed") }
      return
    }
  }

  @close_day(print)
  start_day(edit @network, edit @history, @today?.date)
  @today = Day { date }
}

// A change with no time happens at midnight. Other lines with no time can come anywhere in the day.
fn Day.advance_clock(edit self, entry: Entry) {
  minute = entry.minute else if entry.event is :change(_) { 0 } else { @clock }
  if minute < @clock {
    when = if entry.minute is none {
      "a change with no time is at 00:00, which"
    } else {
      rows.hours_and_minutes(minute)
    }

    fail bad_line("{when} is out of order, since it follows {rows.hours_and_minutes(@clock)}")
  }

  @clock = minute
}
