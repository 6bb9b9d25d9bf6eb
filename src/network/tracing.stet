// Works out the tree of wells and junctions that was behind a meter during the day.
part of network

// All that was piped to the meter today, with each junction's inlets in the order they were added.
pub fn Network.trace(self, meter: Id) -> Branch {
  proved require @is_meter(meter)
  claim if succeeds { @is_traced(meter, result) }
  claim if succeeds { (result.open_minutes > 0) == @has_any_flow(meter) } by {
    is_open_if_any_flowed(self, meter, result)
  }

  proof minutes.all_day_has_every_minute()
  proof meter_is_passed_once(self, meter)
  prove every well: Id {
    @flow_count(well, meter, all_day)
      == range_list(0, minutes_per_day).count(minute => @flows(well, meter, minute))
  }

  @trace_from(meter, all_day, all_day) catch TooDeep(_) {
    fail bad_line("the network behind '{@nodes[meter].name}' is more than {max_levels} levels deep")
  }
}

// `piped` is when the node led to the meter by the way that we came, and `clear` is the part of
// that when nothing on the way was shut.
fn Network.trace_from(self, id: Id, piped: Minutes, clear: Minutes) -> Branch {
  max_depth max_levels
  proved require every minute in 0..minutes_per_day { not clear.has(minute) or piped.has(minute) }
  proved require @is_passed_once(id, clear)
  claim if succeeds { @has_true_wells(result) }
  claim if succeeds {
    every name, well in @ids {
      if @is_well(well) { minutes_of(name, result) == @flow_count(well, id, clear) }
    }
  }

  node = @nodes[id]
  flowing = clear.intersection(node.open_today)
  if node.kind is :well {
    proof count_at_well(self, id, clear, flowing)
    return branches.well(node.name, node.rate, flowing.count())
  }

  var inlets = List<Branch>()
  order = node.inlets_today.keys().sorted()
  proof count_at_junction(self, id, order, clear, flowing)
  for at, inlet in order {
    invariant every branch in inlets { @has_true_wells(branch) }
    invariant every name, well in @ids {
      if @is_well(well) {
        inlets.sum(branch => minutes_of(name, branch))
          == @inflow_count(well, id, order, at, flowing)
      }
    }

    joined = node.inlets_today[inlet]
    inlet_piped = piped.intersection(joined)
    inlet_clear = flowing.intersection(joined)
    proof count_next_inlet(self, id, order, at, clear, flowing, inlet_clear)
    if inlet_piped.is_empty() { continue }
    inlets.push(@trace_from(inlet, inlet_piped, inlet_clear))
  }

  branches.junction(node.name, inlets)
}
