// Writes the rows that replace a meter's total.
import time
import ./branches { Branch }
import ./sharing { Allocation, Carries, Share, billion }

// What all the rows of one total have in common.
pub data Writer {
  date: time.Date,
  carries: read Carries,
  retired: read Set<Text>,
  shows_junctions: Bool,
}

pub fn Writer.write<E>(self, meter: Branch, allocation: Allocation, print: fn(Str) fails E) {
  var path = copy meter.name
  @write_inlets(edit path, meter, allocation.share, print)

  // Even a total of zero gets this row, which says that no well was open.
  if meter.open_minutes == 0 {
    print("{@date} unallocated {meter.name} {allocation.unallocated}")
  }
}

// `path` runs from the meter to this junction. All the levels share it, since a copy for each would
// take time and memory by the square of the depth.
fn Writer.write_inlets<E>(
  self,
  edit path: Text,
  junction: Branch,
  share: Share,
  print: fn(Str) fails E,
) {
  for at, inlet in junction.inlets {
    inlet_share = share.inlets[at]
    match inlet.source {
      :junction => {
        if @shows_junctions {
          print("{@date} subtotal {inlet.name} {inlet_share.liters} via={path}")
        }

        size = path.size
        path.add("/{inlet.name}")
        @write_inlets(edit path, inlet, inlet_share, print)
        path.truncate(size)
      }
      :well(rate) => {
        // A well may have flowed on the day of its retirement, and that may be its total's only
        // row.
        if inlet.open_minutes == 0 and @retired.has(inlet.name) { continue }

        open = hours_and_minutes(Int(inlet.open_minutes))
        tested = if rate is some(liters) { "{liters}" } else { "none" }
        carry = signed_liters(@carries.of(inlet.name))
        details = "via={path} open={open} test={tested} carry={carry}"
        print("{@date} share {inlet.name} {inlet_share.liters} {details}")
      }
    }
  }
}

pub fn hours_and_minutes(minutes: Int) -> Text {
  "{(minutes / 60).zero_pad(2)}:{(minutes % 60).zero_pad(2)}"
}

// Shows billionths of a liter to the nearest milliliter.
fn signed_liters(billionths: Int) -> Text {
  milliliter = billion / 1000
  milliliters = (billionths.abs() + milliliter / 2) / milliliter
  sign = if billionths < 0 and milliliters > 0 { "-" } else { "+" }
  "{sign}{milliliters / 1000}.{(milliliters % 1000).zero_pad(3)}"
}

expect signed_liters(-1) == "+0.000"
expect signed_liters(-666_666_667) == "-0.667"
expect signed_liters(1_999_999_999) == "+2.000"
expect signed_liters(-5_023_255_818) == "-5.023"
