// Writes a row for each figure that changed when a past total was divided again.
import time
import ./branches { Branch }
import ./divisions { Division }
import ./network { Network }
import ./sharing { Share }

// What all the rows of one total have in common. `date` is the closing day, and `then` the total's.
pub data Writer { date: time.Date, then: time.Date, network: read Network, shows_junctions: Bool }

// The inlets of one junction in one division, and what each of them got.
data Inlets { branches: [Branch], shares: [Share] }

fn inlets_of(branch: Branch, share: Share) -> Inlets {
  Inlets { branches: branch.inlets, shares: share.inlets }
}

// `before` is none for a total that's new.
pub fn Writer.write<E>(self, before: Division?, after: Division, print: fn(Str) fails E) {
  var path = copy after.tree.name
  var were = Inlets { branches: [], shares: [] }, was_unallocated = 0
  if before is some(last) {
    were = inlets_of(last.tree, last.allocation.share)
    was_unallocated = last.allocation.unallocated
  }

  @write_inlets(edit path, were, inlets_of(after.tree, after.allocation.share), print)

  now = after.allocation.unallocated
  if now != was_unallocated {
    print("{@start("unallocated", after.tree.name, now - was_unallocated)} now={now}")
  }
}

// Each side is in the order in which its inlets were added, so the two are merged by that. A way
// that only one side has counts as zero on the other.
fn Writer.write_inlets<E>(
  self,
  edit path: Text,
  before: Inlets,
  after: Inlets,
  print: fn(Str) fails E,
) {
  var were = before, are = after
  while @first_added(were.branches.first(), are.branches.first()) is some(inlet) {
    (was, were_behind) = were.skip(inlet.name)
    (now, are_behind) = are.skip(inlet.name)
    is_well = inlet.source is :well(_)
    if now != was and (is_well or @shows_junctions) {
      kind = if is_well { "share" } else { "subtotal" }
      print("{@start(kind, inlet.name, now - was)} via={path} now={now}")
    }

    if is_well { continue }

    size = path.size
    path.add("/{inlet.name}")
    @write_inlets(edit path, were_behind, are_behind, print)
    path.truncate(size)
  }
}

fn Writer.first_added(self, one: read Branch?, other: read Branch?) -> read Branch? {
  first = one else return other
  second = other else return one
  if @network.is_added_before(second.name, first.name) { other } else { one }
}

// Moves past the first inlet if it has this name. Returns its liters and what's behind it, or
// else nothing.
fn Inlets.skip(edit self, name: Str) -> (Int, Inlets) {
  if @branches.first()?.name != name { return (0, Inlets { branches: [], shares: [] }) }

  skipped = (@shares[0].liters, inlets_of(@branches[0], @shares[0]))
  self = Inlets { branches: @branches[1..], shares: @shares[1..] }
  skipped
}

fn Writer.start(self, kind: Str, name: Str, change: Int) -> Text {
  "{@date} adjust {@then} {kind} {name} {if change > 0 { "+" } else { "" }}{change}"
}
