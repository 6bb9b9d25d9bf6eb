// A total that late lines can still correct, and how it was last divided.
import ./branches { Branch, open_part }
import ./entries { Liters }
import ./sharing { Allocation, Carries, allocate }

// What was divided, among which wells, and what each of them got.
pub data Division { liters: Liters, tree: Branch, allocation: Allocation }

// `liters` is the latest figure. A total that came late has no division until that day closes.
pub data Total { liters: Liters, division: Division? = none }

// Whether the total is new, or its liters, an open well's test or the minutes on some way aren't
// what they were when it was last divided. `tree` is what's behind its meter by the record now.
pub fn Total.is_affected(self, tree: Branch) -> Bool {
  last = @division else return true
  last.liters != @liters or open_part(last.tree) != open_part(tree)
}

// Takes back what the last division added to the carries, and divides by what's left of them.
// Returns the division that's replaced.
pub fn Total.divide_again(edit self, take tree: Branch, edit carries: Carries) -> Division? {
  if @division is some(last) { carries.add_remainders(last.tree, last.allocation.share, -1) }
  allocation = allocate(tree, @liters, carries)
  carries.add_remainders(tree, allocation.share, 1)
  replace(edit @division, Division { liters: @liters, tree, allocation })
}
