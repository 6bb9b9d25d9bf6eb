// The limit on a network's depth, and the shortcut that spares most late lines a check of it.
//
// The sure way to tell whether a day is too deep is to trace it, which is slow. So a late line only
// has that done at the meters in `DeepMeters`. No other can be too deep, on any day:
//
// 1. A meter's network is too deep only if, at some minute, it has a junction on its last level.
// 2. The first junction to get there does so by a change that adds or routes it, or one between it
//    and the meter. Moving a well changes no junction's level.
// 3. Every such change is noted as soon as a network takes it, by `History.keep_change` for an
//    ordinary line and by `Record.replay` when its day is gone through again. A late routing of a
//    junction has that done at once, for all the days since.
// 4. No meter is ever taken out.
part of network

// The walks over a tree are recursive, and a much deeper one would overflow the stack. The meter is
// the first level.
const max_levels = 4096

// The meters that have ever had a junction on the last level, by any version of the record.
pub type DeepMeters { pub readonly names: Set<Text> = Set(), junction_count: Int = 0 }

pub fn DeepMeters.new() -> DeepMeters { DeepMeters {} }

// `network` has just taken the change. A replay has no additions, so no junction is counted twice.
pub fn DeepMeters.note(edit self, change: Change, network: Network) {
  if change is :add_junction(_, _) { @junction_count += 1 }

  // It takes a junction on every level but the meter's.
  if @junction_count < max_levels - 1 { return }

  (:add_junction(name, _) | :route(name, _)) = change else return
  if network.meter_filled_by(network.ids[name]) is some(meter) { @names.add(meter) }
}

// The node's meter, if the node or one behind it is now a junction on the last level.
fn Network.meter_filled_by(self, id: Id) -> Str? {
  var at = id, level = 1
  while @nodes[at].outlet is some(outlet) {
    // A node beyond the last level is behind a junction that got there earlier.
    if level == max_levels { return none }
    at = outlet
    level += 1
  }

  if @has_junction_at(id, max_levels - level) { @nodes[at].name } else { none }
}

// Whether a junction is now just so many pipes upstream of this node.
fn Network.has_junction_at(self, id: Id, pipes: Int) -> Bool {
  node = @nodes[id]
  node.kind is :junction
    and (pipes == 0 or node.inlets_today.any((inlet, _) => {
      @nodes[inlet].outlet == id and @has_junction_at(inlet, pipes - 1)
    }))
}
