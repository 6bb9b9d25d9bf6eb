// A set of the minutes of one day.
import ./entries { Minute, minutes_per_day }

const minutes_per_hour = 60

pub type Minutes { hours: [u64; 24] }  // Each hour has a bit for each of its minutes.

pub const no_minutes = Minutes { hours: [0; 24] }
pub const all_day = Minutes { hours: [whole_hour; 24] }
const whole_hour: u64 = (1 << minutes_per_hour) - 1

// Puts every minute from `start` to midnight in the set, or takes them all out.
pub fn Minutes.set_from(edit self, start: Minute, is_in: Bool) {
  later = if is_in { whole_hour } else { 0 }
  earlier_bits = (u64(1) << (start % minutes_per_hour)) - 1
  hour = start / minutes_per_hour
  @hours[hour] = (@hours[hour] & earlier_bits) | (later & ~earlier_bits)
  for later_hour in hour + 1..24 { @hours[later_hour] = later }
}

pub fn Minutes.intersection(self, other: Minutes) -> Minutes {
  var both = self
  for hour in 0..24 { both.hours[hour] &= other.hours[hour] }
  both
}

pub fn Minutes.count(self) -> Int { @hours.sum(hour => hour.count_ones()) }

pub fn Minutes.is_empty(self) -> Bool { @hours.all(hour => hour == 0) }

test "agrees with a list of flags" (changes: List<(Minute, Bool)>, cut: Minute) {
  var minutes = no_minutes, flags = List.filled(minutes_per_day, false)
  for (start, is_in) in changes {
    minutes.set_from(start, is_in)
    for minute in start..minutes_per_day { flags[minute] = is_in }
  }

  var morning = all_day
  morning.set_from(cut, false)
  expect minutes.count() == flags.count(flag => flag)
  expect minutes.is_empty() == not flags.has(true)
  expect minutes.intersection(morning).count() == flags[..cut].count(flag => flag)
}
