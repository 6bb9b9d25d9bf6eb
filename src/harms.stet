// What must never happen to a well or to a total, from the network's record of a day to the shares.
import ./branches
import ./entries { Liters, Minute, minutes_per_day }
import ./network { Id, Network }
import ./sharing { Carries, allocate, has_nothing }

// A well that was shut all day gets nothing at any meter, whatever it's owed.
pub proof fn shut_well_gets_nothing(
  field: Network,
  name: Str,
  well: Id,
  meter: Id,
  total: Liters,
  carries: Carries,
) {
  require field.id_of(name) == well and field.is_well(well) and field.is_meter(meter)
  require every minute in 0..minutes_per_day { not field.is_open_at(well, minute) }
  claim if field.trace(meter) returns tree {
    if allocate(tree, total, carries) returns allocation {
      has_nothing(name, allocation.share, tree)
    }
  }

  prove every minute in 0..minutes_per_day { not field.flows(well, meter, minute) } by {
    network.shut_well_never_flows(field, well, meter, minute)
  }
}

// A retired well's oil reaches no place from the minute of its retirement on.
pub proof fn retired_well_never_flows(
  field: Network,
  name: Str,
  well: Id,
  start: Minute,
  place: Id,
  minute: Minute,
) {
  require field.id_of(name) == well and field.is_plugged(name, start) and minute >= start
  claim not field.flows(well, place, minute)

  network.shut_well_never_flows(field, well, place, minute)
}

// One minute of one well's oil is enough to have all of a total shared, and without it none is.
pub proof fn only_unexplained_oil_is_unallocated(
  field: Network,
  meter: Id,
  total: Liters,
  carries: Carries,
) {
  require field.is_meter(meter)
  claim if field.trace(meter) returns tree {
    if allocate(tree, total, carries) returns allocation {
      allocation.unallocated == if field.has_any_flow(meter) { 0 } else { total }
    }
  }
}

// A well that tested at zero gets nothing from a meter, whatever it's owed, if oil could have
// come there from any well that didn't.
pub proof fn dry_well_gets_nothing(
  field: Network,
  name: Str,
  dry: Id,
  other_name: Str,
  other: Id,
  meter: Id,
  total: Liters,
  carries: Carries,
) {
  require field.id_of(name) == dry and field.last_test(dry) == 0 and field.is_meter(meter)
  require field.id_of(other_name) == other and field.is_well(other) and field.last_test(other) != 0
  require any minute in 0..minutes_per_day { field.flows(other, meter, minute) }
  claim if field.trace(meter) returns tree {
    if allocate(tree, total, carries) returns allocation {
      has_nothing(name, allocation.share, tree)
    }
  }

  if field.trace(meter) returns tree {
    network.has_last_test(field, name, dry, tree)
    network.has_last_test(field, other_name, other, tree)
    branches.counts_unless_dry(other_name, field.last_test(other), tree)
  }
}
