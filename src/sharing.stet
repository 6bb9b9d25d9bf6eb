// Divides a meter's total down through the branches behind it.
import ./branches { Branch, Weight }
import ./entries { Liters }
import ./rounding { Due, Part, Whole, is_rounding }

// What a branch got, and what each of its inlets got, in the branch's order.
pub data Share { liters: Int, inlets: List<Share> }

pub data Allocation { share: Share, unallocated: Liters }

type Basis = by_estimate | by_hours

// A branch's exact share is `total * weight / whole` liters.
data Scale { total: Liters, basis: Basis, whole: Whole }

fn weight(branch: Branch, basis: Basis) -> Weight {
  match basis {
    :by_estimate => branch.estimate
    :by_hours => branch.open_minutes
  }
}

fn Scale.due(self, branch: Branch) -> Due { @total * weight(branch, @basis) }

// At every junction the inlets add up to its share, and a branch that was shut all day has nothing.
spec fn adds_up(share: Share, branch: Branch) -> Bool {
  share.liters >= 0
    and (branch.open_minutes > 0 or share.liters == 0)
    and (branch.source is :well(_) or share.liters == share.inlets.sum(inlet => inlet.liters))
    and share.inlets.size == branch.inlets.size
    and every at in 0..branch.inlets.size { adds_up(share.inlets[at], branch.inlets[at]) }
}

// Every well and junction has its exact share of `total`, rounded up or down.
spec fn is_in_proportion(
  share: Share,
  branch: Branch,
  total: Int,
  basis: Basis,
  whole: Int,
) -> Bool {
  is_rounding(
    share.liters,
    total * if basis is :by_estimate { branch.estimate } else { branch.open_minutes },
    whole,
  )
    and share.inlets.size == branch.inlets.size
    and every at in 0..branch.inlets.size {
      is_in_proportion(share.inlets[at], branch.inlets[at], total, basis, whole)
    }
}

pub fn allocate(meter: Branch, total: Liters) -> Allocation {
  claim result.share.liters + result.unallocated == total
  claim result.unallocated == if meter.open_minutes == 0 { total } else { 0 }
  claim adds_up(result.share, meter)
  claim if meter.estimate > 0 {
    is_in_proportion(result.share, meter, total, :by_estimate, meter.estimate)
  } else if meter.open_minutes > 0 {
    is_in_proportion(result.share, meter, total, :by_hours, meter.open_minutes)
  } else {
    true
  }

  scale = if meter.estimate > 0 {
    Scale { total, basis: :by_estimate, whole: meter.estimate }
  } else if meter.open_minutes > 0 {
    Scale { total, basis: :by_hours, whole: meter.open_minutes }
  } else {
    // No well was open, so there's nothing to divide.
    Scale { total: 0, basis: :by_hours, whole: 1 }
  }

  Allocation { share: divide(meter, scale.total, scale), unallocated: total - scale.total }
}

fn divide(branch: Branch, liters: Int, scale: Scale) -> Share {
  proved require is_rounding(liters, scale.total * weight(branch, scale.basis), scale.whole)
  claim result.liters == liters
  claim adds_up(result, branch)
  claim is_in_proportion(result, branch, scale.total, scale.basis, scale.whole)

  if branch.source is :well(_) { return Share { liters, inlets: [] } }

  amounts = rounding.split(liters, inlet_parts(branch, scale), scale.whole)
  var inlets = List<Share>()
  for at, inlet in branch.inlets { inlets.push(divide(inlet, amounts[at], scale)) }
  Share { liters, inlets }
}

fn inlet_parts(junction: Branch, scale: Scale) -> List<Part> {
  proved require junction.source is :junction
  claim result.size == junction.inlets.size
  claim every at, inlet in junction.inlets {
    result[at].due == scale.total * weight(inlet, scale.basis)
  }

  claim result.sum(part => part.due) == scale.total * weight(junction, scale.basis)

  var parts = List<Part>()
  for at, inlet in junction.inlets {
    invariant parts.sum(part => part.due)
      == scale.total * junction.inlets[..at].sum(done => weight(done, scale.basis))

    parts.push(Part { due: scale.due(inlet), owed: owed(inlet, scale) })
  }

  parts
}

const billion = 1_000_000_000

// What the branch would be owed if it were rounded down, in billionths of a liter.
fn owed(branch: Branch, scale: Scale) -> Int {
  Int(scale.due(branch) % scale.whole * billion / scale.whole)
}
