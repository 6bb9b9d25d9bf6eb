// The terms that the filter's claims use. None of this is built into the program.
//
// The claims are of two kinds. A promise is a rule that a user relies on. A link says that one step
// is handed just what the step before it left, so that what's proved of each holds of the whole.
//
// A term that asks about calls means those that the claim's function has made so far. `at_start` is
// what that function began with.
part of filter

// The terms of the promises.

// What the line asks for has been done, or if it's a total, that's held for the day's close.
spec fn has_obeyed_line(filter: Filter) -> Bool {
  after entries.parse(_) returned some(entry) {
    match entry.event {
      :change(_) => take_change returned _
      :test(_, _, _) => Network.record_test returned _
      :close => Filter.close_day returned _
      :late(_, _) => History.correct returned _
      :total(name, liters) => filter.network.id_of(name) is some(meter)
        and filter.today is some(today)
        and today.totals.get(meter) == liters
    }
  }
}

// A line that's blank or only a comment has no day, and has changed nothing.
spec fn is_on_day_of_line(filter: Filter, at_start: Filter) -> Bool {
  every entries.parse(_) returned parsed {
    if parsed is some(entry) {
      filter.is_on_day_of(entry, at_start.today)
    } else {
      identical(filter, at_start)
    }
  }
}

// The day is the entry's own, and its totals are those that were held and any that the entry gives.
spec fn Filter.is_on_day_of(self, entry: Entry, held: Day?) -> Bool {
  @today is some(today)
    and today.date == entry.date
    and today.is_closed == (entry.event is :close)
    and every meter: Id {
      today.totals.get(meter)
        == if entry.event is :total(name, liters) and @network.id_of(name) == meter {
          some(liters)
        } else {
          total_on(entry.date, meter, held)
        }
    }
}

// The meter's total for `date`, if `held` is that day and has one.
spec fn total_on(date: time.Date, meter: Id, held: Day?) -> Liters? {
  if held is some(day) and day.date == date { day.totals.get(meter) } else { none }
}

// The day has just the totals that were held for its date.
spec fn has_held_totals(closing: Day?, held: Day?) -> Bool {
  if closing is some(day) {
    every meter: Id { day.totals.get(meter) == total_on(day.date, meter, held) }
  }
}

// The day is later than any that has been closed.
spec fn is_next_to_close(closing: Day?) -> Bool {
  every Filter.close_day(earlier, _) returned _ {
    earlier.today is none
      or (earlier.today is some(closed) and closing is some(day) and closed.date < day.date)
  }
}

// How many totals are waiting for their rows.
spec fn waiting_totals(today: Day?) -> Int {
  if today is some(day) and not day.is_closed { day.totals.size } else { 0 }
}

// `total` is one of the day's, and `tree` is what was behind its meter, with any late lines.
spec fn is_total_of_day(tree: Branch, total: Liters, at_start: Filter) -> Bool {
  at_start.today is some(day) and any meter, liters in day.totals {
    liters == total
      and if at_start.has_late_lines() {
        last History.update(_, updated) returned _ and updated.is_traced(meter, tree)
      } else {
        at_start.network.is_traced(meter, tree)
      }
  }
}

spec fn Filter.has_late_lines(self) -> Bool {
  @history is some(history) and history.has_late_lines()
}

// The terms of the links from a line to the network.

spec fn is_line_event(event: Event) -> Bool {
  last entries.parse returned some(entry) and entry.event == event
}

spec fn is_line_date(date: time.Date) -> Bool {
  last entries.parse returned some(entry) and entry.date == date
}

spec fn is_line_time(date: time.Date, minute: Minute) -> Bool {
  last entries.parse returned some(entry) and entry.date == date and (entry.minute else 0) == minute
}

// Nothing has been done to the network since the filter moved to the line's date.
spec fn is_left_by_advancing(network: Network) -> Bool {
  take_change never called
    and Network.record_test never called
    and History.correct never called
    and last Filter.advance_to(advanced, _, _) returned _
    and identical(network, advanced.network)
}

// The network is as the one step that the line calls for left it.
spec fn is_left_by_line(network: Network) -> Bool {
  after entries.parse(_) returned some(entry) {
    (last take_change(applied, _, _, _, _) returned _ and identical(network, applied))
      or (last Network.record_test(tested, _, _, _) returned _ and identical(network, tested))
      or (last History.correct(_, _, _, _, fixed) returned _ and identical(network, fixed))
      or (entry.event is :close
        and last Filter.close_day(closed, _) returned _
        and identical(network, closed.network))
      or is_left_by_advancing(network)
  }
}

// Nothing but the day's late lines has changed the network.
spec fn is_left_by_updating(network: Network, at_start: Network) -> Bool {
  (not History.update returned _ and identical(network, at_start))
    or (last History.update(_, updated) returned _ and identical(network, updated))
}

// The terms of the links from one total's carries to the next's.

// Nothing but closing a day has changed the carries.
spec fn are_left_by_closing(carries: Carries, at_start: Carries) -> Bool {
  (Filter.close_day never called and identical(carries, at_start))
    or (last Filter.close_day(closed, _) returned _ and identical(carries, closed.carries))
    or any Filter.close_day(stopped, _) failed _ { identical(carries, stopped.carries) }
}

// The carries are as the day's latest total left them, or before its first, as its adjustments did.
spec fn are_left_by_last_total(carries: Carries, at_start: Carries) -> Bool {
  (Carries.settle never called and are_left_by_adjusting(carries, at_start))
    or (last Carries.settle(settled, _, _) returned _ and identical(carries, settled))
}

// Nothing but the day's adjustments has changed the carries.
spec fn are_left_by_adjusting(carries: Carries, at_start: Carries) -> Bool {
  (History.adjust never called and identical(carries, at_start))
    or (last History.adjust(_, _, _, adjusted, _, _) returned _ and identical(carries, adjusted))
}

// The terms of the links from a total's shares to its rows and its history.

spec fn are_last_shares(tree: Branch, allocation: Allocation) -> Bool {
  last Carries.settle(_, divided, _) returned settled
    and identical(tree, divided)
    and identical(allocation, settled)
}

spec fn is_last_division(division: Division) -> Bool {
  last Carries.settle(_, tree, liters) returned allocation
    and identical(division, Division { liters, tree, allocation })
}
