// A total that late lines can still correct, and how it was last divided.
import ./branches { Branch, minutes_of, open_part }
import ./entries { Liters }
import ./sharing { Allocation, Carries, allocate, remainders_of }

// What was divided, among which wells, and what each of them got.
pub data Division { liters: Liters, tree: Branch, allocation: Allocation }

// `liters` is the latest figure. A total that came late has no division until that day closes.
pub data Total { liters: Liters, division: Division? = none }

// What the total's last division added to the well's carry.
pub spec fn Total.carried(self, well: Str) -> Int {
  if @division is some(last) { remainders_of(well, last.tree, last.allocation.share) } else { 0 }
}

// Whether the total is new, or its liters, an open well's test or the minutes on some way aren't
// what they were when it was last divided. `tree` is what's behind its meter by the record now.
pub fn Total.is_affected(self, tree: Branch) -> Bool {
  // A total that's just as it was is left alone, and one that's left alone has the same liters and
  // the same minutes for each well.
  claim if @division is some(last) and last.liters == @liters and last.tree == tree { not result }
  claim result
    or (@division is some(last)
      and last.liters == @liters
      and every well: Text { minutes_of(well, last.tree) == minutes_of(well, tree) })

  last = @division else return true
  last.liters != @liters or open_part(last.tree) != open_part(tree)
}

// Takes back what the last division added to the carries, and divides by what's left of them.
// Returns the division that's replaced.
pub fn Total.divide_again(edit self, take tree: Branch, edit carries: Carries) -> Division? {
  claim result == old @division and @liters == old @liters

  // The new division is an ordinary one, so it keeps all that's proved of `allocate`.
  claim @division is some(now)
    and now.liters == @liters
    and now.tree == old tree
    and last allocate(divided, liters, _) returned allocation
    and divided == now.tree
    and liters == now.liters
    and allocation == now.allocation

  // It's made by carries that have nothing of this total in them, and they end up with it once.
  claim before allocate(_, _, given) {
    every well: Text {
      given.of(well) == (old carries).of(well) - (old self).carried(well)
    }
  }

  claim every well: Text {
    carries.of(well) - @carried(well) == (old carries).of(well) - (old self).carried(well)
  }

  if @division is some(last) { carries.add_remainders(last.tree, last.allocation.share, -1) }
  allocation = allocate(tree, @liters, carries)
  carries.add_remainders(tree, allocation.share, 1)
  replace(edit @division, Division { liters: @liters, tree, allocation })
}
