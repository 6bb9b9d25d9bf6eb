// The wells, junctions and meters, and what has been open and piped where during the current day.
//
// This file has the state, the rules that it always keeps, and the lookups by name. Each other job
// has a part.
part network/meaning    // What a change means.
part network/changes    // Applying changes.
part network/rates      // Applying well tests.
part network/tracing    // The tree behind a meter.
part network/flows      // The proof that the tree is right.
part network/depth      // The limit on a tree's depth.
part network/rewinding  // Going back to an earlier day, for late lines.

import ./branches { Branch, has_test, minutes_of }
import ./day_tests { DayTests }
import ./entries { BadLine, Change, Liters, Minute, Verdict, bad_line, minutes_per_day }
import ./minutes { Minutes, all_day, no_minutes }

pub type Id = index of Network.nodes
type Kind = meter | junction | well

type Node {
  name: Text,
  kind: Kind,
  rate: Liters? = none,           // A well's last accepted test that stands.
  midnight_rate: Liters? = none,  // The one that it began the day with.
  outlet: Id? = none,             // Only a meter has none, unless the network has been rewound.
  is_open: Bool = true,
  open_today: Minutes = all_day,
  inlets_today: Map<Id, Minutes> = Map(),  // When each of them was piped into this node.
}

pub type Network {
  nodes: List<Node> = [],
  ids: Map<Text, Id> = Map(),
  changed_today: Set<Id> = Set(),
  pub readonly tests_today: DayTests = DayTests.new(),
  midnight_settings: Map<Id, Setting> = Map(),  // Of the nodes that today's changes are about.
  pub readonly retired: Set<Text> = Set(),  // The wells that are shut for good.
  pub readonly clock: ProofOnly<Int> = proof_only(0),  // The time of the day's latest change.
}
  claim 0 <= @clock < minutes_per_day

  // Each name stands for one node.
  claim every name, id in @ids { @node(id) is some(node) and node.name == name }
  claim every id: Id {
    if @node(id) is some(node) { @ids.get(node.name) == id }
  }

  // Nothing is piped to two places in the same minute.
  claim every id: Id {
    every outlet: Id {
      every other: Id {
        every minute in 0..minutes_per_day {
          if @is_piped(id, outlet, minute) and @is_piped(id, other, minute) { outlet == other }
        }
      }
    }
  }

  // Nothing is piped out of a meter or into a well.
  claim every id: Id {
    every outlet: Id {
      every minute in 0..minutes_per_day {
        if @is_piped(id, outlet, minute) {
          @node(id) is some(from)
            and from.kind is not :meter
            and @node(outlet) is some(to)
            and to.kind is not :well
        }
      }
    }
  }

  // A well's rate is that of its last test that stands, so it's never one that was struck out.
  claim every id: Id {
    if @node(id) is some(node) {
      node.rate == (@tests_today.of(id).last() else node.midnight_rate)
    }
  }
  claim every id, _ in @tests_today.standing { @node(id) is not none }

  // A retired well isn't open.
  claim every name in @retired {
    @ids.get(name) is some(id)
      and @node(id) is some(node)
      and node.kind is :well
      and not node.is_open
  }

  // From the latest change on, and all day for a node that hasn't changed, it's as it is now.
  claim every id: Id {
    every minute in 0..minutes_per_day {
      if minute >= @clock or not @changed_today.has(id) {
        @is_open_at(id, minute) == (@node(id) is some(node) and node.is_open)
      }
    }
  }
  claim every id: Id {
    every outlet: Id {
      every minute in 0..minutes_per_day {
        if minute >= @clock or not @changed_today.has(outlet) {
          @is_piped(id, outlet, minute) == (@outlet_now(id) == outlet)
        }
      }
    }
  }

spec fn Network.node(self, id: Id) -> Node? { @nodes.get(Int(id)) }

pub spec fn Network.id_of(self, name: Str) -> Id? { @ids.get(name) }

pub spec fn Network.is_meter(self, id: Id) -> Bool {
  @node(id) is some(node) and node.kind is :meter
}

pub spec fn Network.is_well(self, id: Id) -> Bool { @node(id) is some(node) and node.kind is :well }

// The well's last accepted test, if it has one.
pub spec fn Network.last_test(self, id: Id) -> Liters? {
  if @node(id) is some(node) { node.rate } else { none }
}

spec fn Network.outlet_now(self, id: Id) -> Id? {
  opaque
  if @node(id) is some(node) { node.outlet } else { none }
}

pub spec fn Network.is_open_at(self, id: Id, minute: Int) -> Bool {
  @node(id) is some(node) and node.open_today.has(minute)
}

pub spec fn Network.is_piped(self, id: Id, outlet: Id, minute: Int) -> Bool {
  opaque
  @node(outlet) is some(node) and node.inlets_today.get(id) is some(joined) and joined.has(minute)
}

pub fn Network.new() -> Network { Network {} }

fn Network.find(self, name: Str) -> Id { @ids.get(name) else fail unknown_name(name) }

pub fn unknown_name(name: Str) -> BadLine {
  bad_line("there's no well, junction or meter named '{name}'")
}

pub fn Network.find_meter(self, name: Str) -> Id {
  claim if succeeds { @ids.get(name) == result and @is_meter(result) }

  @find_kind(name, :meter)
}

pub fn Network.find_well(self, name: Str) -> Id { @find_kind(name, :well) }

fn Network.find_kind(self, name: Str, kind: Kind) -> Id {
  id = @find(name)
  found = @nodes[id].kind
  if found != kind {
    fail bad_line("'{name}' is a {found.name}, not a {kind.name}")
  }

  id
}

fn Network.find_outlet(self, name: Str) -> Id {
  id = @find(name)
  if @nodes[id].kind is :well {
    fail bad_line("'{name}' is a well, so nothing can flow into it")
  }

  id
}

// The two ends of a routing, which have to be of kinds that a pipe can join.
pub fn Network.find_route(self, name: Str, outlet: Str) -> (Id, Id) {
  (from, to) = (@find(name), @find_outlet(outlet))
  if @nodes[from].kind is :meter {
    fail bad_line("'{name}' is a meter, which ends its network and can't be routed")
  }

  (from, to)
}

// These last two are for late lines and their adjustments.
pub fn Network.has_well(self, name: Str) -> Bool {
  @ids.get(name) is some(id) and @nodes[id].kind is :well
}

// Both names have to be in the network.
pub fn Network.is_added_before(self, name: Str, other: Str) -> Bool { @ids[name] < @ids[other] }
