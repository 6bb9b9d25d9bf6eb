// Writes the rows that replace a meter's total.
import time
import ./branches { Branch }
import ./sharing { Allocation, Share }

pub fn write<E>(date: time.Date, meter: Branch, allocation: Allocation, print: fn(Str) fails E) {
  day = "{date}"
  write_inlets(day, meter.name, meter, allocation.share, print)

  // Even a total of zero gets this row, so that every total leaves a row behind.
  if meter.open_minutes == 0 {
    print("{day} unallocated {meter.name} {allocation.unallocated}")
  }
}

// `path` runs from the meter to this junction.
fn write_inlets<E>(day: Str, path: Str, junction: Branch, share: Share, print: fn(Str) fails E) {
  for at, inlet in junction.inlets {
    inlet_share = share.inlets[at]
    match inlet.source {
      :junction => write_inlets(day, "{path}/{inlet.name}", inlet, inlet_share, print)
      :well(rate) => {
        open = hours_and_minutes(Int(inlet.open_minutes))
        tested = if rate is some(liters) { "{liters}" } else { "none" }
        print("{day} share {inlet.name} {inlet_share.liters} via={path} open={open} test={tested}")
      }
    }
  }
}

pub fn hours_and_minutes(minutes: Int) -> Text {
  "{(minutes / 60).zero_pad(2)}:{(minutes % 60).zero_pad(2)}"
}
