// Follows the stream a line at a time. It holds each total back until its day closes, and copies
// every other line through.
//
// Its claims are either promises or links. filter/claims.stet explains that, and defines their
// terms.
part filter/claims

import time
import ./adjustments
import ./branches { Branch }
import ./divisions { Division }
import ./entries { Change, Entry, Event, Liters, Minute, bad_line }
import ./history { Reach, History }
import ./network { Id, Network }
import ./rows
import ./sharing { Allocation, Carries }

data Day {
  date: time.Date,
  clock: Minute = 0,  // The latest time of day so far.
  totals: Map<Id, Liters> = Map(),
  is_closed: Bool = false,
}

pub type Filter {
  network: Network,  // Late lines may not reach it until the day closes.
  carries: Carries,
  today: Day?,
  history: History?,  // Kept only if late lines are allowed.
  shows_junctions: Bool,
}
  claim @network.clock <= if @today is some(today) { today.clock } else { 0 }
  claim if @history is some(history) { history.clock() <= (@today?.clock else 0) }
  claim if @today is some(today) {
    every meter, _ in today.totals { @network.is_meter(meter) }
  }

// Late lines can go back `late` days, and are refused if that's none.
pub fn Filter.new(shows_junctions: Bool, late: Reach? = none) -> Filter {
  history = late.map(days => History.new(days))
  Filter { network: Network.new(), carries: Carries.new(), today: none, history, shows_junctions }
}

// Takes a line with its ending. After a failure the day is incomplete, so the caller has to stop,
// and mustn't finish.
pub fn Filter.read_line<E>(edit self, bytes: [u8], print: fn(Str) fails E) {
  // Promise: a line that's cut off or has a CR inside it is refused, and does nothing.
  claim if not entries.is_intact(bytes) {
    fails entries.BadLine(_) and identical(self, old self) and Filter.close_day never called
  }

  // Promise: a line that's taken is obeyed, and counts on its own date. A comment does nothing.
  claim if succeeds { has_obeyed_line(self) }
  claim if succeeds { is_on_day_of_line(self, old self) }

  // Promise: rows are written only by closing a day, which is done once, with the totals it has.
  claim never uses rows.Writer.write except [Filter.close_day]
  claim never uses adjustments.Writer.write except [Filter.close_day]
  claim before Filter.close_day(filter, _) { is_next_to_close(filter.today) }
  claim before Filter.close_day(filter, _) { has_held_totals(filter.today, old @today) }

  // Link: each step gets the line as it was parsed.
  claim before Filter.advance_to(filter, date, _) {
    identical(filter, old self) and is_line_date(date)
  }

  claim before take_change(_, _, change, date, minute) {
    is_line_event(:change(change)) and is_line_time(date, minute)
  }

  claim before Network.record_test(_, well, rate, verdict) {
    is_line_event(:test(well, rate, verdict))
  }

  claim before History.correct(_, date, then, correction, _) {
    is_line_event(:late(then, correction)) and is_line_date(date)
  }

  // Link: one step is taken, on the network of the line's own day, and nothing else changes that.
  claim before take_change(network, _, _, _, _) { is_left_by_advancing(network) }
  claim before Network.record_test(network, _, _, _) { is_left_by_advancing(network) }
  claim before History.correct(_, _, _, _, network) { is_left_by_advancing(network) }
  claim before Filter.close_day(filter, _) {
    Filter.advance_to never called or is_left_by_advancing(filter.network)
  }

  claim if succeeds { is_left_by_line(@network) }

  // Link: the carries pass unchanged from one day's close to the next.
  claim before Filter.close_day(filter, _) { are_left_by_closing(filter.carries, old @carries) }
  claim are_left_by_closing(@carries, old @carries)

  line = entries.line_text(bytes)
  entry = entries.parse(line) else return print(line)
  @advance_to(entry.date, print)

  edit today = @today else panic("advance_to starts a day")
  today.advance_clock(entry)
  match entry.event {
    :change(change) => take_change(edit @network, edit @history, change, today.date, today.clock)
    :test(well, rate, verdict) => @network.record_test(well, rate, verdict)
    :close => @close_day(print)
    :late(then, correction) => {
      edit history = @history else fail bad_line("a late line needs the option --late DAYS")
      history.correct(today.date, then, correction, edit @network)
    }
    :total(name, liters) => {
      meter = @network.find_meter(name)
      if today.totals.has(meter) {
        fail bad_line("'{name}' already has a total for {today.date}")
      }

      today.totals[meter] = liters
      return
    }
  }

  print(line)
}

// These two change the network, and keep the history in step with it. Claims name them, and not
// the network's own methods, since the history calls those too when it goes through past days.
fn take_change(
  edit network: Network,
  edit history: History?,
  change: Change,
  date: time.Date,
  minute: Minute,
) {
  proved require minute >= network.clock

  // Link: the network takes just this change.
  claim before Network.apply(given, applied, at) {
    identical(given, old network) and applied == change and at == minute
  }

  claim if succeeds {
    last Network.apply(left, _, _) returned _ and identical(network, left)
  }

  network.apply(change, minute)
  if edit history is some(kept) { kept.keep_change(change, date, minute, network) }
}

fn start_day(edit network: Network, edit history: History?, closed: time.Date?) {
  // Promise: the new day begins as the old one ended.
  claim network.is_day_after(old network)

  if closed is some(date) and edit history is some(kept) { kept.end_day(date, network) }
  network.start_next_day()
}

// Ends the stream, which closes its last day.
pub fn Filter.finish<E>(edit self, print: fn(Str) fails E) {
  // Promise: the last day closes as it stood.
  claim before Filter.close_day(filter, _) { identical(filter, old self) }
  claim if succeeds { Filter.close_day returned _ }

  @close_day(print)
}

// Prints the current day's adjustments and then the rows for its totals, unless that's been done.
fn Filter.close_day<E>(edit self, print: fn(Str) fails E) {
  // Promise: a day that's refused has none of its rows or adjustments written.
  claim if fails entries.BadLine(_) {
    rows.Writer.write never called and adjustments.Writer.write never called
  }

  // Promise: there are as many sets of rows as totals, each for a meter's own wells and total.
  claim if succeeds { rows.Writer.write.calls.size == waiting_totals(old @today) }
  claim if succeeds { Carries.settle.calls.size == rows.Writer.write.calls.size }
  claim before Carries.settle(_, tree, total) { is_total_of_day(tree, total, old self) }

  // Promise: the rows bear the day's date, and it's then closed, so they're never written again.
  claim before rows.Writer.write(writer, _, _, _) { (old @today)?.date == writer.date }
  claim if old @today is some(day) {
    @today is some(closed) and identical(closed, Day { ..day, is_closed: true })
  } else {
    @today is none
  }

  // Link: each total is printed, and kept for late lines, just as it was divided.
  claim before rows.Writer.write(_, tree, allocation, _) { are_last_shares(tree, allocation) }
  claim before History.keep_total(_, division) { is_last_division(division) }

  // Link: the carries pass through the adjustments and then each total in turn, and are kept.
  claim before History.adjust(_, _, _, carries, _, _) {
    Carries.settle never called and identical(carries, old @carries)
  }

  claim before Carries.settle(carries, _, _) { are_left_by_last_total(carries, old @carries) }
  claim are_left_by_last_total(@carries, old @carries) or History.adjust failed _

  // Link: only late lines change the network.
  claim is_left_by_updating(@network, old @network)
  claim (old self).has_late_lines() or identical(@network, old @network)

  edit today = @today else return
  if today.is_closed { return }

  today.is_closed = true
  if edit @history is some(history) { history.update(edit @network) }

  // Tracing can fail, so it's all done before the first row is printed.
  traced = today.totals.map((meter, total) => (@network.trace(meter), total))
  if edit @history is some(history) {
    history.adjust(today.date, @network, edit @carries, @shows_junctions, print)
  }

  prove every (tree, total) in traced {
    any meter, liters in today.totals { liters == total and @network.is_traced(meter, tree) }
  }

  for (tree, total) in take traced {
    allocation = @carries.settle(tree, total)
    writer = rows.Writer {
      date: today.date,
      carries: @carries,
      retired: @network.retired,
      shows_junctions: @shows_junctions,
    }

    writer.write(tree, allocation, print)
    if edit @history is some(history) {
      history.keep_total(Division { liters: total, tree, allocation })
    }
  }
}

fn Filter.advance_to<E>(edit self, date: time.Date, print: fn(Str) fails E) {
  // Promise: a day is forgotten only when the date moves on, and only after it has closed.
  claim before start_day { Filter.close_day returned _ }
  claim if succeeds {
    (start_day called) == not (old @today is some(day) and day.date == date)
  }

  // Link: the old day closes as it stood, and the new one starts from that same network.
  claim before Filter.close_day(filter, _) { identical(filter, old self) }
  claim before start_day(network, _, _) { is_left_by_updating(network, old @network) }
  claim if succeeds {
    (start_day never called and identical(self, old self))
      or (last start_day(started, _, _) returned _ and identical(@network, started))
  }

  // Promise: no day is opened twice.
  claim if succeeds and old @today is some(day) {
    day.date < date or (day.date == date and not day.is_closed)
  }

  if @today is some(today) {
    if date < today.date {
      fail bad_line("{date} is out of order, since it follows {today.date}")
    }

    if date == today.date {
      if today.is_closed { fail bad_line("{date} is already closed") }
      return
    }
  }

  @close_day(print)
  start_day(edit @network, edit @history, @today?.date)
  @today = Day { date }
}

// A change with no time happens at midnight. Other lines with no time can come anywhere in the day.
fn Day.advance_clock(edit self, entry: Entry) {
  minute = entry.minute else if entry.event is :change(_) { 0 } else { @clock }
  if minute < @clock {
    when = if entry.minute is none {
      "a change with no time is at 00:00, which"
    } else {
      rows.hours_and_minutes(minute)
    }

    fail bad_line("{when} is out of order, since it follows {rows.hours_and_minutes(@clock)}")
  }

  @clock = minute
}
