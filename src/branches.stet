// A day's view of the network behind a meter, as a tree. A well or a junction that was rerouted
// during the day is in it once for each way that it took to the meter.
import ./entries { Liters, minutes_per_day }

pub type OpenMinutes = Int where 0 <= it <= minutes_per_day
pub type Weight = i128 where it >= 0

// `rate` is the last accepted test, in liters a day.
pub type Source = well(rate: Liters?) | junction

pub type Branch {
  pub readonly name: Text,
  pub readonly source: Source,
  pub readonly inlets: List<Branch>,
  pub readonly open_minutes: Weight,      // For a junction, the sum over its wells.
  pub readonly untested_minutes: Weight,  // The same, of the wells with no accepted test.
  pub readonly estimate: Weight,          // In liters a day times minutes.
}
  claim match @source {
    :well(rate) => @inlets.is_empty()
      and @untested_minutes == (if rate is none { @open_minutes } else { 0 })
      and @estimate == (rate else 0) * @open_minutes
    :junction => @open_minutes == @inlets.sum(inlet => inlet.open_minutes)
      and @untested_minutes == @inlets.sum(inlet => inlet.untested_minutes)
      and @estimate == @inlets.sum(inlet => inlet.estimate)
  }
  claim if @open_minutes == 0 { @untested_minutes == 0 and @estimate == 0 }

// A well's open minutes, over all the places where it is in the tree.
pub spec fn minutes_of(name: Str, branch: Branch) -> Int {
  claim 0 <= result <= branch.open_minutes

  match branch.source {
    :well(_) => if branch.name == name { branch.open_minutes } else { 0 }
    :junction => branch.inlets.sum(inlet => minutes_of(name, inlet))
  }
}

// Wherever the well is in the tree, it has this test.
pub spec fn has_test(name: Str, test: Liters?, branch: Branch) -> Bool {
  match branch.source {
    :well(rate) => branch.name != name or rate == test
    :junction => every inlet in branch.inlets { has_test(name, test, inlet) }
  }
}

// An open well that didn't test at zero counts toward one of these sums.
pub proof fn counts_unless_dry(name: Str, test: Liters?, branch: Branch) {
  require has_test(name, test, branch) and test != 0 and minutes_of(name, branch) > 0
  claim branch.estimate > 0 or branch.untested_minutes > 0

  if branch.inlets.first_where(inlet => minutes_of(name, inlet) > 0) is some(inlet) {
    counts_unless_dry(name, test, inlet)
  }
}

pub fn well(name: Str, rate: Liters?, open_minutes: OpenMinutes) -> Branch {
  Branch {
    name,
    source: :well(rate),
    inlets: [],
    open_minutes,
    untested_minutes: if rate is none { open_minutes } else { 0 },
    estimate: (rate else 0) * open_minutes,
  }
}

pub fn junction(name: Str, take inlets: List<Branch>) -> Branch {
  var open_minutes: Weight = 0, untested_minutes: Weight = 0, estimate: Weight = 0
  for inlet in inlets {
    open_minutes += inlet.open_minutes
    untested_minutes += inlet.untested_minutes
    estimate += inlet.estimate
  }

  Branch { name, source: :junction, inlets, open_minutes, untested_minutes, estimate }
}

// The same tree without the ways on which no well was open.
pub fn open_part(branch: Branch) -> Branch {
  claim every name: Text { minutes_of(name, result) == minutes_of(name, branch) }

  if branch.source is :well(_) { return branch }

  var inlets = List<Branch>()
  for at, inlet in branch.inlets {
    invariant every name: Text {
      inlets.sum(kept => minutes_of(name, kept))
        == branch.inlets[..at].sum(done => minutes_of(name, done))
    }

    if inlet.open_minutes > 0 { inlets.push(open_part(inlet)) }
  }

  junction(branch.name, inlets)
}
