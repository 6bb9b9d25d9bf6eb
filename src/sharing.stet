// Divides a meter's total down through the branches behind it.
import ./branches { Branch, Weight, has_test, minutes_of }
import ./entries { Liters }
import ./rounding { Due, Part, Whole, is_rounding }

// Remainders and carries are counted in billionths of a liter.
pub const billion = 1_000_000_000

// What a branch got, how far short of its exact share that is, and the same for each of its inlets.
pub data Share { liters: Int, remainder: Int, inlets: List<Share> }

// What rounding has kept from each well so far. It's negative for a well that has had too much.
pub type Carries { by_well: Map<Text, Int> }

pub fn Carries.new() -> Carries {
  claim every well: Text { result.of(well) == 0 }

  Carries { by_well: Map() }
}

pub fn Carries.of(self, well: Str) -> Int { @by_well.get(well) else 0 }

// The sum of the remainders on all of one well's rows.
pub spec fn remainders_of(well: Str, branch: Branch, share: Share) -> Int {
  own = if branch.source is :well(_) and branch.name == well { share.remainder } else { 0 }
  own + inlet_remainders_of(well, branch, share, branch.inlets.size)
}

// The same, behind the first `count` inlets.
spec fn inlet_remainders_of(well: Str, branch: Branch, share: Share, count: Int) -> Int {
  if count <= 0 or count > branch.inlets.size or count > share.inlets.size { return 0 }
  inlet_remainders_of(well, branch, share, count - 1)
    + remainders_of(well, branch.inlets[count - 1], share.inlets[count - 1])
}

// Divides a total by these carries, and adds to them what its rounding leaves over.
pub fn Carries.settle(edit self, meter: Branch, total: Liters) -> Allocation {
  claim result == allocate(meter, total, old self)

  // Each well's carry changes by its own remainders, and by nothing else.
  claim every well: Text {
    @of(well) == (old self).of(well) + remainders_of(well, meter, result.share)
  }

  allocation = allocate(meter, total, self)
  @add_remainders(meter, allocation.share, 1)
  allocation
}

pub type Sign = Int where it == 1 or it == -1

// With a sign of -1, it takes them back.
pub fn Carries.add_remainders(edit self, branch: Branch, share: Share, sign: Sign) {
  claim every well: Text {
    @of(well) == (old self).of(well) + sign * remainders_of(well, branch, share)
  }

  if branch.source is :well(_) {
    @by_well.get_or_insert(branch.name, 0) += sign * share.remainder
  }

  spec before = self
  for at, inlet in branch.inlets {
    invariant at <= share.inlets.size
    invariant every well: Text {
      @of(well) == before.of(well) + sign * inlet_remainders_of(well, branch, share, at)
    }

    @add_remainders(inlet, share.inlets[at], sign)
  }
}

pub data Allocation { share: Share, unallocated: Liters }

spec type Way = up | down
type Basis = by_estimate | by_untested_hours | by_hours

// A branch's exact share is `total * weight / whole` liters.
data Scale { total: Liters, basis: Basis, whole: Whole }

fn weight(branch: Branch, basis: Basis) -> Weight {
  match basis {
    :by_estimate => branch.estimate
    :by_untested_hours => branch.untested_minutes
    :by_hours => branch.open_minutes
  }
}

fn Scale.due(self, branch: Branch) -> Due { @total * weight(branch, @basis) }

fn Scale.remainder(self, branch: Branch, liters: Int) -> Int {
  Int(((@due(branch) - liters * @whole) * billion).floor_div(@whole))
}

// At every junction the inlets add up to its share, and a branch that was shut all day has nothing.
spec fn adds_up(share: Share, branch: Branch) -> Bool {
  share.liters >= 0
    and (branch.open_minutes > 0 or share.liters == 0)
    and (branch.source is :well(_) or share.liters == share.inlets.sum(inlet => inlet.liters))
    and share.inlets.size == branch.inlets.size
    and every at in 0..branch.inlets.size { adds_up(share.inlets[at], branch.inlets[at]) }
}

// What the rules give a branch's share in proportion to. It's kept apart from `weight`, to check
// it.
spec fn stake(branch: Branch, basis: Basis) -> Int {
  match basis {
    :by_estimate => branch.estimate
    :by_untested_hours => branch.untested_minutes
    :by_hours => branch.open_minutes
  }
}

// Every well and junction has its exact share of `total`, rounded up or down.
spec fn is_in_proportion(
  share: Share,
  branch: Branch,
  total: Int,
  basis: Basis,
  whole: Int,
) -> Bool {
  is_rounding(share.liters, total * stake(branch, basis), whole)
    and share.inlets.size == branch.inlets.size
    and every at in 0..branch.inlets.size {
      is_in_proportion(share.inlets[at], branch.inlets[at], total, basis, whole)
    }
}

// The scale that the rules ask for. With no well open, every exact share is zero.
spec fn scale_for(meter: Branch, total: Liters) -> Scale {
  if meter.estimate > 0 {
    return Scale { total, basis: :by_estimate, whole: meter.estimate }
  }

  if meter.untested_minutes > 0 {
    return Scale { total, basis: :by_untested_hours, whole: meter.untested_minutes }
  }

  if meter.open_minutes > 0 {
    return Scale { total, basis: :by_hours, whole: meter.open_minutes }
  }

  Scale { total: 0, basis: :by_hours, whole: 1 }
}

// How far `liters` falls short of the branch's exact share, times the scale's `whole`.
spec fn shortfall(liters: Int, branch: Branch, scale: Scale) -> Int {
  scale.total * stake(branch, scale.basis) - liters * scale.whole
}

// Every remainder is the exact share less the liters given, rounded down to a billionth of a liter.
spec fn has_remainders(share: Share, branch: Branch, scale: Scale) -> Bool {
  share.remainder == (shortfall(share.liters, branch, scale) * 1_000_000_000).floor_div(scale.whole)
    and share.inlets.size == branch.inlets.size
    and every at in 0..branch.inlets.size {
      has_remainders(share.inlets[at], branch.inlets[at], scale)
    }
}

// Whether a well that's owed `amount` is rounded `way`, along with every junction from it to this
// branch. Only then could it gain a liter from outside the branch, or lose one, and leave every
// share within a liter of exact. What it's owed is its carry and the fraction in its exact share.
spec fn has_well_rounded(
  way: Way,
  amount: Int,
  share: Share,
  branch: Branch,
  scale: Scale,
  carries: Carries,
) -> Bool {
  short = shortfall(share.liters, branch, scale)
  if (if way is :down { short <= 0 } else { short >= 0 }) { return false }
  if branch.source is :well(_) {
    fraction = shortfall(0, branch, scale).floor_mod(scale.whole)
    return amount == carries.of(branch.name) + fraction * 1_000_000_000 / scale.whole
  }

  share.inlets.size == branch.inlets.size and any at in 0..branch.inlets.size {
    has_well_rounded(way, amount, share.inlets[at], branch.inlets[at], scale, carries)
  }
}

// No spare liter could be moved across any junction to a well that's owed more than the one that
// has it, or that's owed as much and comes first.
spec fn repays_most_owed(share: Share, branch: Branch, scale: Scale, carries: Carries) -> Bool {
  share.inlets.size == branch.inlets.size and every up in 0..branch.inlets.size {
    repays_most_owed(share.inlets[up], branch.inlets[up], scale, carries)
      and every down in 0..branch.inlets.size {
        every paid: Int {
          every unpaid: Int {
            if has_well_rounded(:up, paid, share.inlets[up], branch.inlets[up], scale, carries)
                and has_well_rounded(
                  :down,
                  unpaid,
                  share.inlets[down],
                  branch.inlets[down],
                  scale,
                  carries,
                ) {
              paid > unpaid or (paid == unpaid and up < down)
            }
          }
        }
      }
  }
}

pub fn allocate(meter: Branch, total: Liters, carries: Carries) -> Allocation {
  claim result.share.liters + result.unallocated == total
  claim result.unallocated == if meter.open_minutes == 0 { total } else { 0 }
  claim adds_up(result.share, meter)
  claim if meter.estimate > 0 {
    is_in_proportion(result.share, meter, total, :by_estimate, meter.estimate)
  } else if meter.untested_minutes > 0 {
    is_in_proportion(result.share, meter, total, :by_untested_hours, meter.untested_minutes)
  } else if meter.open_minutes > 0 {
    is_in_proportion(result.share, meter, total, :by_hours, meter.open_minutes)
  } else {
    true
  }

  claim has_remainders(result.share, meter, scale_for(meter, total))
  claim repays_most_owed(result.share, meter, scale_for(meter, total), carries)
  claim every well: Text {
    if minutes_of(well, meter) == 0 { has_nothing(well, result.share, meter) }
  } by {
    no_minutes_in_branch(well, result.share, meter, scale_for(meter, total))
  }

  claim every well: Text {
    if has_test(well, 0, meter) and (meter.estimate > 0 or meter.untested_minutes > 0) {
      has_nothing(well, result.share, meter)
    }
  } by {
    dry_in_branch(well, result.share, meter, scale_for(meter, total))
  }

  scale = if meter.estimate > 0 {
    Scale { total, basis: :by_estimate, whole: meter.estimate }
  } else if meter.untested_minutes > 0 {
    Scale { total, basis: :by_untested_hours, whole: meter.untested_minutes }
  } else if meter.open_minutes > 0 {
    // Every open well tested at zero, but the oil came from somewhere.
    Scale { total, basis: :by_hours, whole: meter.open_minutes }
  } else {
    // No well was open, so there's nothing to divide.
    Scale { total: 0, basis: :by_hours, whole: 1 }
  }

  share = divide(meter, rank_branch(meter, scale, carries), scale.total, scale, proof_only(carries))
  Allocation { share, unallocated: total - scale.total }
}

// A branch's place in the queue for a spare liter, and the same for all that's behind it.
//
// `owed` is what the well is owed that would get the liter if the branch were rounded up, before it
// gets it. Ranking junctions by that well sends each spare liter where it evens out the carries
// most.
data Ranking { owed: Int, parts: List<Part>, inlets: List<Ranking> }

spec fn is_ranking(ranking: Ranking, branch: Branch, scale: Scale, carries: Carries) -> Bool {
  if branch.source is :well(_) {
    fraction = shortfall(0, branch, scale).floor_mod(scale.whole)
    return ranking.owed == carries.of(branch.name) + fraction * billion / scale.whole
  }

  ranking.parts.size == branch.inlets.size
    and ranking.inlets.size == branch.inlets.size
    and ranking.parts.sum(part => part.due) == scale.total * weight(branch, scale.basis)
    and rounding.next_in_line(ranking.parts, scale.whole) returns _
    and ranking.owed == (rounding.next_in_line(ranking.parts, scale.whole) else 0)
    and every at in 0..branch.inlets.size {
      ranking.parts[at].due == scale.total * weight(branch.inlets[at], scale.basis)
        and ranking.parts[at].owed == ranking.inlets[at].owed
        and is_ranking(ranking.inlets[at], branch.inlets[at], scale, carries)
    }
}

// Works from the wells toward the meter, so that each branch is ranked just once.
fn rank_branch(branch: Branch, scale: Scale, carries: Carries) -> Ranking {
  claim is_ranking(result, branch, scale, carries)

  if branch.source is :well(_) {
    fraction = scale.remainder(branch, Int(scale.due(branch) / scale.whole))
    return Ranking { owed: carries.of(branch.name) + fraction, parts: [], inlets: [] }
  }

  var parts = List<Part>(), inlets = List<Ranking>()
  for at, inlet in branch.inlets {
    invariant parts.sum(part => part.due)
      == scale.total * branch.inlets[..at].sum(done => weight(done, scale.basis))

    ranking = rank_branch(inlet, scale, carries)
    parts.push(Part { due: scale.due(inlet), owed: ranking.owed })
    inlets.push(ranking)
  }

  // A share that's a whole number never joins the queue, so its rank doesn't matter.
  Ranking { owed: rounding.next_in_line(parts, scale.whole) else 0, parts, inlets }
}

// The wells that could lose a liter are owed at least `rank`, and those that could gain one at
// most.
spec fn is_ranked(rank: Int, share: Share, branch: Branch, scale: Scale, carries: Carries) -> Bool {
  every amount: Int {
    (not has_well_rounded(:up, amount, share, branch, scale, carries) or amount >= rank)
      and (not has_well_rounded(:down, amount, share, branch, scale, carries) or amount <= rank)
  }
}

fn divide(
  branch: Branch,
  ranking: Ranking,
  liters: Int,
  scale: Scale,
  carries: ProofOnly<Carries>,
) -> Share {
  proved require is_ranking(ranking, branch, scale, carries)
  proved require is_rounding(liters, scale.total * weight(branch, scale.basis), scale.whole)
  claim result.liters == liters
  claim adds_up(result, branch)
  claim is_in_proportion(result, branch, scale.total, scale.basis, scale.whole)
  claim has_remainders(result, branch, scale)
  claim repays_most_owed(result, branch, scale, carries)
  claim is_ranked(ranking.owed, result, branch, scale, carries)

  remainder = scale.remainder(branch, liters)
  if branch.source is :well(_) { return Share { liters, remainder, inlets: [] } }

  parts = ranking.parts
  amounts = rounding.split(liters, parts, scale.whole)
  var inlets = List<Share>()
  for at, inlet in branch.inlets {
    invariant inlets.size == at
    invariant every done in 0..at { inlets[done].liters == amounts[done] }
    invariant every done in 0..at {
      is_ranked(parts[done].owed, inlets[done], branch.inlets[done], scale, carries)
    }

    inlets.push(divide(inlet, ranking.inlets[at], amounts[at], scale, carries))
  }

  prove every at in 0..parts.size {
    shortfall(inlets[at].liters, branch.inlets[at], scale)
      == parts[at].due - amounts[at] * scale.whole
  }

  prove shortfall(liters, branch, scale) == parts.sum(part => part.due) - liters * scale.whole
  prove if shortfall(liters, branch, scale) != 0 { parts.sum(part => part.due) % scale.whole != 0 }
  prove every at in 0..parts.size {
    if shortfall(liters, branch, scale) > 0
        and shortfall(inlets[at].liters, branch.inlets[at], scale) > 0 {
      parts[at].owed <= ranking.owed
    }
  }

  prove every at in 0..parts.size {
    if shortfall(liters, branch, scale) < 0
        and shortfall(inlets[at].liters, branch.inlets[at], scale) < 0 {
      parts[at].owed >= ranking.owed
    }
  }

  Share { liters, remainder, inlets }
}

// Whether each of this well's rows is for no liters, and leaves no remainder.
pub spec fn has_nothing(well: Str, share: Share, branch: Branch) -> Bool {
  if branch.source is :well(_) {
    return branch.name != well or (share.liters == 0 and share.remainder == 0)
  }

  share.inlets.size == branch.inlets.size
    and every at in 0..branch.inlets.size { has_nothing(well, share.inlets[at], branch.inlets[at]) }
}

proof fn no_minutes_in_branch(well: Str, share: Share, branch: Branch, scale: Scale) {
  require minutes_of(well, branch) == 0
    and adds_up(share, branch)
    and has_remainders(share, branch, scale)
  claim has_nothing(well, share, branch)

  prove every at in 0..branch.inlets.size {
    has_nothing(well, share.inlets[at], branch.inlets[at])
  } by {
    no_minutes_in_branch(well, share.inlets[at], branch.inlets[at], scale)
  }
}

proof fn dry_in_branch(well: Str, share: Share, branch: Branch, scale: Scale) {
  require has_test(well, 0, branch)
    and scale.basis is not :by_hours
    and is_in_proportion(share, branch, scale.total, scale.basis, scale.whole)
    and has_remainders(share, branch, scale)
  claim has_nothing(well, share, branch)

  prove every at in 0..branch.inlets.size {
    has_nothing(well, share.inlets[at], branch.inlets[at])
  } by {
    dry_in_branch(well, share.inlets[at], branch.inlets[at], scale)
  }
}
