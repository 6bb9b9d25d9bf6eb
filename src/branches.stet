// A day's view of the network behind a meter, as a tree. A well or a junction that was rerouted
// during the day is in it once for each way that it took to the meter.
import ./entries { Liters, minutes_per_day }

pub type OpenMinutes = Int where 0 <= it <= minutes_per_day
pub type Weight = i128 where it >= 0

// `rate` is the last accepted test, in liters a day.
pub type Source = well(rate: Liters?) | junction

pub type Branch {
  pub readonly name: Text,
  pub readonly source: Source,
  pub readonly inlets: List<Branch>,
  pub readonly open_minutes: Weight,  // For a junction, the sum over its wells.
  pub readonly estimate: Weight,      // In liters a day times minutes.
}
  claim match @source {
    :well(rate) => @inlets.is_empty() and @estimate == (rate else 0) * @open_minutes
    :junction => @open_minutes == @inlets.sum(inlet => inlet.open_minutes)
      and @estimate == @inlets.sum(inlet => inlet.estimate)
  }
  claim if @open_minutes == 0 { @estimate == 0 }

// A well's open minutes, over all the places where it is in the tree.
pub spec fn minutes_of(name: Str, branch: Branch) -> Int {
  claim 0 <= result <= branch.open_minutes

  match branch.source {
    :well(_) => if branch.name == name { branch.open_minutes } else { 0 }
    :junction => branch.inlets.sum(inlet => minutes_of(name, inlet))
  }
}

pub fn well(name: Str, rate: Liters?, open_minutes: OpenMinutes) -> Branch {
  Branch {
    name,
    source: :well(rate),
    inlets: [],
    open_minutes,
    estimate: (rate else 0) * open_minutes,
  }
}

pub fn junction(name: Str, take inlets: List<Branch>) -> Branch {
  var open_minutes: Weight = 0, estimate: Weight = 0
  for inlet in inlets {
    open_minutes += inlet.open_minutes
    estimate += inlet.estimate
  }

  Branch { name, source: :junction, inlets, open_minutes, estimate }
}
