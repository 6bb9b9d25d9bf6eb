// A set of the minutes of one day.
import ./entries { Minute, minutes_per_day }

const minutes_per_hour = 60

type HourBits = u64 where it < 1 << minutes_per_hour  // A bit for each minute of an hour.
pub type Minutes { hours: [HourBits; 24] }

pub const no_minutes = Minutes { hours: [0; 24] }
pub const all_day = Minutes { hours: [whole_hour; 24] }
const whole_hour: HourBits = (1 << minutes_per_hour) - 1

pub spec fn Minutes.has(self, minute: Int) -> Bool {
  opaque
  0 <= minute < minutes_per_day and has_bit(@hours[minute / 60], minute % 60)
}

pub proof fn all_day_has_every_minute() {
  claim every minute in 0..minutes_per_day { all_day.has(minute) and not no_minutes.has(minute) }
}

// Puts every minute from `start` to midnight in the set, or takes them all out.
pub fn Minutes.set_from(edit self, start: Minute, is_in: Bool) {
  claim every minute in 0..minutes_per_day {
    @has(minute) == if minute < start { (old self).has(minute) } else { is_in }
  }

  later = if is_in { whole_hour } else { 0 }
  hour = start / minutes_per_hour
  @hours[hour] = splice(@hours[hour], later, start % minutes_per_hour)
  for later_hour in hour + 1..24 { @hours[later_hour] = later }
}

// Takes the minutes before `start` from `earlier`, and the rest from `later`.
fn splice(earlier: HourBits, later: HourBits, start: Int) -> HourBits {
  require 0 <= start < minutes_per_hour
  claim every at in 0..60 {
    has_bit(result, at) == has_bit(if at < start { earlier } else { later }, at)
  }

  earlier_bits = (u64(1) << start) - 1
  (earlier & earlier_bits) | (later & ~earlier_bits)
}

pub fn Minutes.intersection(self, other: Minutes) -> Minutes {
  claim every minute in 0..minutes_per_day {
    result.has(minute) == (@has(minute) and other.has(minute))
  }

  var both = self
  for hour in 0..24 { both.hours[hour] &= other.hours[hour] }
  both
}

pub fn Minutes.count(self) -> Int {
  claim result == range_list(0, minutes_per_day).count(minute => @has(minute))

  proof count_by_hours(self, 24)
  @hours.sum(hour => hour.count_ones())
}

proof fn count_by_hours(set: Minutes, hours: Int) {
  require 0 <= hours <= 24
  decreases hours
  claim range_list(0, hours * 60).count(minute => set.has(minute))
    == set.hours[..hours].sum(hour => hour.count_ones())

  if hours > 0 {
    count_by_hours(set, hours - 1)
    count_in_hour(set, hours - 1, 60)
  }
}

proof fn count_in_hour(set: Minutes, hour: Int, length: Int) {
  require 0 <= hour < 24, 0 <= length <= 60
  decreases length
  claim range_list(0, hour * 60 + length).count(minute => set.has(minute))
    == range_list(0, hour * 60).count(minute => set.has(minute))
      + count_ones(set.hours[hour], length)

  if length > 0 { count_in_hour(set, hour, length - 1) }
}

pub fn Minutes.is_empty(self) -> Bool {
  claim result == every minute in 0..minutes_per_day { not @has(minute) }

  proof count_by_hours(self, 24)
  prove every hour in @hours { (hour.count_ones() == 0) == (hour == 0) }
  @hours.all(hour => hour == 0)
}

test "agrees with a list of flags" (changes: List<(Minute, Bool)>, cut: Minute) {
  var minutes = no_minutes, flags = List.filled(minutes_per_day, false)
  for (start, is_in) in changes {
    minutes.set_from(start, is_in)
    for minute in start..minutes_per_day { flags[minute] = is_in }
  }

  var morning = all_day
  morning.set_from(cut, false)
  expect minutes.count() == flags.count(flag => flag)
  expect minutes.is_empty() == not flags.has(true)
  expect minutes.intersection(morning).count() == flags[..cut].count(flag => flag)
}
