// What it means for a well's oil to reach a place, and the lemmas that `Network.trace` rests on.
// None of this is built into the program.
part of network

spec data Pipes { count: Int }

// In this minute there's a way from `well` to `place` with nothing shut on it, the ends included.
pub spec fn Network.flows(self, well: Id, place: Id, minute: Int) -> Bool {
  opaque
  any pipes: Pipes { @flows_through(pipes.count, well, place, minute) }
}

spec fn Network.flows_through(self, pipes: Int, well: Id, place: Id, minute: Int) -> Bool {
  decreases max(pipes, 0)

  if pipes < 0 or not @is_open_at(place, minute) { return false }
  if pipes == 0 { return well == place }
  any inlet: Id {
    @is_piped(inlet, place, minute) and @flows_through(pipes - 1, well, inlet, minute)
  }
}

pub spec fn Network.has_any_flow(self, meter: Id) -> Bool {
  any well: Id {
    @is_well(well) and any minute in 0..minutes_per_day { @flows(well, meter, minute) }
  }
}

// Over all its rows, a well has each minute in which its oil reached the meter, and has it once.
pub spec fn Network.is_traced(self, meter: Id, tree: Branch) -> Bool {
  @has_true_wells(tree) and every name, well in @ids {
    if @is_well(well) {
      minutes_of(name, tree)
        == range_list(0, minutes_per_day).count(minute => @flows(well, meter, minute))
    }
  }
}

// Every well in the tree is one of the network's, with its last accepted test.
spec fn Network.has_true_wells(self, branch: Branch) -> Bool {
  match branch.source {
    :well(rate) => @ids.get(branch.name) is some(id)
      and @node(id) is some(node)
      and node.kind is :well
      and node.rate == rate
    :junction => every inlet in branch.inlets { @has_true_wells(inlet) }
  }
}

// No minute of a well's oil is counted at two meters.
pub proof fn reaches_one_meter(network: Network, well: Id, meter: Id, other: Id, minute: Minute) {
  require network.is_meter(meter) and network.flows(well, meter, minute)
  require network.is_meter(other) and network.flows(well, other, minute)
  claim meter == other

  prove every a: Pipes {
    every b: Pipes {
      if network.flows_through(a.count, well, meter, minute)
          and network.flows_through(b.count, well, other, minute) {
        meter == other
      }
    }
  } by {
    stops_at_meter(network, a.count, b.count, well, meter, minute)
    stops_at_meter(network, b.count, a.count, well, other, minute)
    takes_one_way(network, a.count, well, minute)
  }
}

pub proof fn shut_well_never_flows(network: Network, well: Id, place: Id, minute: Minute) {
  require not network.is_open_at(well, minute)
  claim not network.flows(well, place, minute)

  prove every pipes: Pipes { not network.flows_through(pipes.count, well, place, minute) } by {
    never_leaves(network, pipes.count, well, minute)
  }
}

proof fn never_leaves(network: Network, pipes: Int, well: Id, minute: Minute) {
  require not network.is_open_at(well, minute)
  decreases max(pipes, 0)
  claim every place: Id { not network.flows_through(pipes, well, place, minute) }

  if pipes > 0 { never_leaves(network, pipes - 1, well, minute) }
}

proof fn is_open_if_any_flowed(network: Network, meter: Id, tree: Branch) {
  require network.is_traced(meter, tree)
  claim (tree.open_minutes > 0) == network.has_any_flow(meter)

  has_open_well(network, tree)
}

proof fn has_open_well(network: Network, branch: Branch) {
  require network.has_true_wells(branch)
  claim if branch.open_minutes > 0 {
    any name, well in network.ids { network.is_well(well) and minutes_of(name, branch) > 0 }
  }

  if branch.inlets.first_where(inlet => inlet.open_minutes > 0) is some(inlet) {
    has_open_well(network, inlet)
  }
}

pub proof fn has_last_test(network: Network, name: Str, well: Id, branch: Branch) {
  require network.has_true_wells(branch) and network.id_of(name) == well
  claim has_test(name, network.last_test(well), branch)

  prove every inlet in branch.inlets { has_test(name, network.last_test(well), inlet) } by {
    has_last_test(network, name, well, inlet)
  }
}

proof fn takes_one_way(network: Network, pipes: Int, well: Id, minute: Minute) {
  decreases max(pipes, 0)
  claim every place: Id {
    every other: Id {
      if network.flows_through(pipes, well, place, minute)
          and network.flows_through(pipes, well, other, minute) {
        place == other
      }
    }
  }

  if pipes > 0 { takes_one_way(network, pipes - 1, well, minute) }
}

proof fn stops_at_meter(
  network: Network,
  pipes: Int,
  more: Int,
  well: Id,
  meter: Id,
  minute: Minute,
) {
  require network.is_meter(meter) and network.flows_through(pipes, well, meter, minute)
  decreases max(more, 0)
  claim more <= pipes or every place: Id { not network.flows_through(more, well, place, minute) }

  if more > pipes {
    takes_one_way(network, pipes, well, minute)
    stops_at_meter(network, pipes, more - 1, well, meter, minute)
  }
}

// No oil goes round a loop through `place`.
spec fn Network.is_passed_once(self, place: Id, during: Minutes) -> Bool {
  opaque
  every well: Id {
    every minute in 0..minutes_per_day {
      not during.has(minute) or @passes_once(well, place, minute)
    }
  }
}

spec fn Network.passes_once(self, well: Id, place: Id, minute: Int) -> Bool {
  opaque
  every a: Pipes {
    every b: Pipes {
      if @flows_through(a.count, well, place, minute)
          and @flows_through(b.count, well, place, minute) {
        a.count == b.count
      }
    }
  }
}

proof fn meter_is_passed_once(network: Network, meter: Id) {
  require network.is_meter(meter)
  claim network.is_passed_once(meter, all_day)

  prove every well: Id {
    every minute in 0..minutes_per_day { network.passes_once(well, meter, minute) }
  } by {
    passes_meter_once(network, well, meter, minute)
  }
}

proof fn passes_meter_once(network: Network, well: Id, meter: Id, minute: Minute) {
  require network.is_meter(meter)
  claim network.passes_once(well, meter, minute)

  prove every a: Pipes {
    every b: Pipes {
      if network.flows_through(a.count, well, meter, minute)
          and network.flows_through(b.count, well, meter, minute) {
        a.count == b.count
      }
    }
  } by {
    stops_at_meter(network, a.count, b.count, well, meter, minute)
    stops_at_meter(network, b.count, a.count, well, meter, minute)
  }
}

// One more pipe, for the prover to follow forward.
proof fn flows_on(network: Network, well: Id, inlet: Id, place: Id, minute: Minute) {
  require network.is_piped(inlet, place, minute) and network.is_open_at(place, minute)
  claim if network.flows(well, inlet, minute) { network.flows(well, place, minute) }
  claim if network.passes_once(well, place, minute) { network.passes_once(well, inlet, minute) }

  prove every pipes: Pipes {
    if network.flows_through(pipes.count, well, inlet, minute) {
      any more: Pipes {
        more.count == pipes.count + 1 and network.flows_through(more.count, well, place, minute)
      }
    }
  } by {
    prove network.flows_through(Pipes { count: pipes.count + 1 }.count, well, place, minute)
    is_long_enough(network, Pipes { count: pipes.count + 1 }, well, place, minute)
  }
}

proof fn is_long_enough(network: Network, pipes: Pipes, well: Id, place: Id, minute: Minute) {
  require network.flows_through(pipes.count, well, place, minute)
  claim any same: Pipes {
    same.count == pipes.count and network.flows_through(same.count, well, place, minute)
  }

  claim network.flows(well, place, minute)
}

proof fn flows_back(network: Network, well: Id, place: Id, minute: Minute) {
  claim network.flows(well, place, minute)
    == (network.is_open_at(place, minute)
      and (well == place or any inlet: Id {
        network.is_piped(inlet, place, minute) and network.flows(well, inlet, minute)
      }))

  if network.is_open_at(place, minute) {
    prove every inlet: Id {
      if network.is_piped(inlet, place, minute) and network.flows(well, inlet, minute) {
        network.flows(well, place, minute)
      }
    } by {
      flows_on(network, well, inlet, place, minute)
    }
  }
}

proof fn enters_by_one_inlet(
  network: Network,
  well: Id,
  inlet: Id,
  other: Id,
  place: Id,
  minute: Minute,
) {
  require network.is_open_at(place, minute) and network.passes_once(well, place, minute)
  require network.is_piped(inlet, place, minute) and network.flows(well, inlet, minute)
  require network.is_piped(other, place, minute) and network.flows(well, other, minute)
  claim inlet == other

  prove every a: Pipes {
    every b: Pipes {
      if network.flows_through(a.count, well, inlet, minute)
          and network.flows_through(b.count, well, other, minute) {
        inlet == other
      }
    }
  } by {
    is_long_enough(network, Pipes { count: a.count + 1 }, well, place, minute)
    is_long_enough(network, Pipes { count: b.count + 1 }, well, place, minute)
    takes_one_way(network, a.count, well, minute)
  }
}

// How many of these minutes the well's oil reaches `place`.
spec fn Network.flow_count(self, well: Id, place: Id, during: Minutes) -> Int {
  opaque
  range_list(0, minutes_per_day).count(minute => during.has(minute) and @flows(well, place, minute))
}

// The same, by way of the first `done` of its inlets.
spec fn Network.inflow_count(
  self,
  well: Id,
  place: Id,
  inlets: [Id],
  done: Int,
  during: Minutes,
) -> Int {
  opaque
  range_list(0, minutes_per_day)
    .count(minute => during.has(minute) and @flows_in(well, place, inlets, done, minute))
}

spec fn Network.flows_in(self, well: Id, place: Id, inlets: [Id], done: Int, minute: Int) -> Bool {
  any at, inlet in inlets {
    at < done and @is_piped(inlet, place, minute) and @flows(well, inlet, minute)
  }
}

// `flowing` is the part of `clear` when `place` was open.
spec fn Network.is_open_part(self, flowing: Minutes, clear: Minutes, place: Id) -> Bool {
  every minute in 0..minutes_per_day {
    flowing.has(minute) == (clear.has(minute) and @is_open_at(place, minute))
  }
}

proof fn count_at_well(network: Network, place: Id, clear: Minutes, flowing: Minutes) {
  require network.is_well(place) and network.is_open_part(flowing, clear, place)
  claim every well: Id {
    network.flow_count(well, place, clear)
      == if well == place {
        range_list(0, minutes_per_day).count(minute => flowing.has(minute))
      } else {
        0
      }
  } by {
    prove every minute in 0..minutes_per_day {
      network.flows(well, place, minute) == (well == place and network.is_open_at(place, minute))
    } by {
      flows_back(network, well, place, minute)
    }
  }
}

proof fn count_at_junction(
  network: Network,
  place: Id,
  inlets: [Id],
  clear: Minutes,
  flowing: Minutes,
) {
  require network.is_open_part(flowing, clear, place)
  require network.node(place) is some(node)
    and every inlet, _ in node.inlets_today { inlets.has(inlet) }
  claim every well: Id { network.inflow_count(well, place, inlets, 0, flowing) == 0 }
  claim every well: Id {
    if well != place {
      network.inflow_count(well, place, inlets, inlets.size, flowing)
        == network.flow_count(well, place, clear)
    }
  } by {
    prove every minute in 0..minutes_per_day {
      network.flows(well, place, minute)
        == (network.is_open_at(place, minute)
          and network.flows_in(well, place, inlets, inlets.size, minute))
    } by {
      flows_back(network, well, place, minute)
    }
  }
}

proof fn count_next_inlet(
  network: Network,
  place: Id,
  inlets: [Id],
  at: Int,
  clear: Minutes,
  flowing: Minutes,
  inlet_clear: Minutes,
) {
  require 0 <= at < inlets.size and inlets.all_distinct(inlet => inlet)
  require network.is_passed_once(place, clear) and network.is_open_part(flowing, clear, place)
  require every minute in 0..minutes_per_day {
    inlet_clear.has(minute) == (flowing.has(minute) and network.is_piped(inlets[at], place, minute))
  }

  claim network.is_passed_once(inlets[at], inlet_clear) by {
    prove every well: Id {
      every minute in 0..minutes_per_day {
        if inlet_clear.has(minute) { network.passes_once(well, inlets[at], minute) }
      }
    } by {
      flows_on(network, well, inlets[at], place, minute)
    }
  }

  claim if every minute in 0..minutes_per_day { not inlet_clear.has(minute) } {
    every well: Id { network.flow_count(well, inlets[at], inlet_clear) == 0 }
  }

  claim every well: Id {
    network.inflow_count(well, place, inlets, at + 1, flowing)
      == network.inflow_count(well, place, inlets, at, flowing)
        + network.flow_count(well, inlets[at], inlet_clear)
  } by {
    prove every minute in 0..minutes_per_day {
      every earlier in 0..at {
        if inlet_clear.has(minute)
            and network.flows(well, inlets[at], minute)
            and network.is_piped(inlets[earlier], place, minute)
            and network.flows(well, inlets[earlier], minute) {
          inlets[at] == inlets[earlier]
        }
      }
    } by {
      enters_by_one_inlet(network, well, inlets[at], inlets[earlier], place, minute)
    }

    next = inlets[at]
    counts_add(
      range_list(0, minutes_per_day),
      minute => flowing.has(minute) and network.flows_in(well, place, inlets, at + 1, minute),
      minute => flowing.has(minute) and network.flows_in(well, place, inlets, at, minute),
      minute => inlet_clear.has(minute) and network.flows(well, next, minute),
    )
  }
}

proof fn counts_add(
  xs: [Int],
  either: fn(Int) -> Bool,
  first: fn(Int) -> Bool,
  second: fn(Int) -> Bool,
) {
  require every x in xs { Int(either(x)) == Int(first(x)) + Int(second(x)) }
  claim xs.count(either) == xs.count(first) + xs.count(second)
}
