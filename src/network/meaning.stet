// What each change, and the start of a new day, does to a network, in the terms that claims use.
// It's kept apart from the code that it checks, and none of it is built into the program.
part of network

// All that a change at `start` does. What's added is open all day, but is only piped from then on.
pub spec fn Network.has_taken(self, change: Change, start: Int, before: Network) -> Bool {
  match change {
    :add_meter(name) => @has_added(name, :meter, before)
      and @has_set_open(name, true, 0, before)
      and @has_same_pipes(before)
    :add_junction(name, outlet) => @has_added(name, :junction, before)
      and @has_set_open(name, true, 0, before)
      and @has_piped(name, outlet, start, before)
    :add_well(name, outlet) => @has_added(name, :well, before)
      and @has_set_open(name, true, 0, before)
      and @has_piped(name, outlet, start, before)
    :route(name, outlet) => @has_same_nodes(before)
      and @has_same_valves(before)
      and @has_piped(name, outlet, start, before)
    :shut(name) | :retire(name) => @has_same_nodes(before)
      and @has_set_open(name, false, start, before)
      and @has_same_pipes(before)
    :open(name) => @has_same_nodes(before)
      and @has_set_open(name, true, start, before)
      and @has_same_pipes(before)
  }
}

// The same nodes, all day as they were in the last minute of `before`.
pub spec fn Network.is_day_after(self, before: Network) -> Bool {
  @has_same_nodes(before)
    and @tests_today.standing.is_empty()
    and every minute in 0..minutes_per_day {
      every id: Id {
        @is_open_at(id, minute) == before.is_open_at(id, minutes_per_day - 1) and every outlet: Id {
          @is_piped(id, outlet, minute) == before.is_piped(id, outlet, minutes_per_day - 1)
        }
      }
    }
}

// The well is retired, and is shut in every minute from `start` to midnight.
pub spec fn Network.is_plugged(self, well: Str, start: Int) -> Bool {
  @retired.has(well)
    and @ids.get(well) is some(id)
    and every minute in 0..minutes_per_day { minute < start or not @is_open_at(id, minute) }
}

// The same, with one more, which has no test yet.
spec fn Network.has_added(self, name: Str, kind: Kind, before: Network) -> Bool {
  not before.ids.has(name)
    and @nodes.size == before.nodes.size + 1
    and @nodes.last() is some(added)
    and added.name == name
    and added.kind == kind
    and added.rate is none
    and every at, node in before.nodes {
      @nodes[at].name == node.name and @nodes[at].kind == node.kind and @nodes[at].rate == node.rate
    }
}

// From `start` on, `name` is open or shut. Everything else is open just when it was before.
spec fn Network.has_set_open(self, name: Str, is_open: Bool, start: Int, before: Network) -> Bool {
  @ids.get(name) is some(named) and every id: Id {
    every minute in 0..minutes_per_day {
      @is_open_at(id, minute)
        == if id == named and minute >= start { is_open } else { before.is_open_at(id, minute) }
    }
  }
}

// From `start` on, `name` is piped to `target` alone. Everything else is piped as it was before.
spec fn Network.has_piped(self, name: Str, target: Str, start: Int, before: Network) -> Bool {
  @ids.get(name) is some(named) and @ids.get(target) is some(targeted) and every id: Id {
    every outlet: Id {
      every minute in 0..minutes_per_day {
        @is_piped(id, outlet, minute)
          == if id == named and minute >= start {
            outlet == targeted
          } else {
            before.is_piped(id, outlet, minute)
          }
      }
    }
  }
}

// The same names stand for the same wells, junctions and meters, with the same tests.
spec fn Network.has_same_nodes(self, before: Network) -> Bool {
  identical(@ids, before.ids) and @nodes.size == before.nodes.size and every at, node in @nodes {
    node.name == before.nodes[at].name
      and node.kind == before.nodes[at].kind
      and node.rate == before.nodes[at].rate
  }
}

spec fn Network.has_same_valves(self, before: Network) -> Bool {
  every id: Id {
    every minute in 0..minutes_per_day { @is_open_at(id, minute) == before.is_open_at(id, minute) }
  }
}

spec fn Network.has_same_pipes(self, before: Network) -> Bool {
  every id: Id {
    every outlet: Id {
      every minute in 0..minutes_per_day {
        @is_piped(id, outlet, minute) == before.is_piped(id, outlet, minute)
      }
    }
  }
}

pub spec fn Network.has_meters_of(self, before: Network) -> Bool {
  every id: Id { @is_meter(id) == before.is_meter(id) }
}
