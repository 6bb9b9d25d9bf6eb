// The wells, junctions and meters, and what has been open and piped where during the current day.
//
// A change is recorded as lasting until midnight, so a day can be traced at any point, and a later
// change overwrites the rest of it. Changes have to come in the order of their times.
import ./branches { Branch }
import ./entries { Change, Liters, Minute, Verdict, bad_line }
import ./minutes { Minutes, all_day, no_minutes }

// The walks over a tree are recursive, and a much deeper one would overflow the stack.
const max_levels = 4096

pub type Id = index of Network.nodes
type Kind = meter | junction | well

type Node {
  name: Text,
  kind: Kind,
  rate: Liters? = none,  // A well's last accepted test.
  outlet: Id? = none,    // Only a meter has none.
  is_open: Bool = true,
  open_today: Minutes = all_day,
  inlets_today: Map<Id, Minutes> = Map(),  // When each of them was piped into this node.
}

pub type Network {
  nodes: List<Node> = [],
  ids: Map<Text, Id> = Map(),
  changed_today: Set<Id> = Set(),
}

pub fn Network.new() -> Network { Network {} }

pub fn Network.apply(edit self, change: Change, minute: Minute) {
  match change {
    :add_meter(name) => _ = @add(name, :meter)
    :add_junction(name, outlet) => @add_piped(name, :junction, outlet, minute)
    :add_well(name, outlet) => @add_piped(name, :well, outlet, minute)
    :route(name, outlet) => @reroute(@find(name), @find_outlet(outlet), minute)
    :shut(name) => @set_open(@find(name), false, minute)
    :open(name) => @set_open(@find(name), true, minute)
  }
}

pub fn Network.record_test(edit self, well: Str, rate: Liters, verdict: Verdict) {
  id = @find_kind(well, :well)
  if verdict is :accepted { @nodes[id].rate = rate }
}

pub fn Network.find_meter(self, name: Str) -> Id { @find_kind(name, :meter) }

// Forgets the day's history. What's open and piped at midnight stays so.
pub fn Network.start_next_day(edit self) {
  for id in replace(edit @changed_today, Set()) {
    var inlets = Map<Id, Minutes>()
    for inlet, _ in @nodes[id].inlets_today {
      if @nodes[inlet].outlet == id { inlets[inlet] = all_day }
    }

    edit node = @nodes[id]
    node.inlets_today = inlets
    node.open_today = if node.is_open { all_day } else { no_minutes }
  }
}

// All that was piped to the meter today, with each junction's inlets in the order they were added.
pub fn Network.trace(self, meter: Id) -> Branch {
  @trace_from(meter, all_day, all_day) catch TooDeep(_) {
    fail bad_line("the network behind '{@nodes[meter].name}' is more than {max_levels} levels deep")
  }
}

// `piped` is when the node led to the meter by the way that we came, and `clear` is the part of
// that when nothing on the way was shut.
fn Network.trace_from(self, id: Id, piped: Minutes, clear: Minutes) -> Branch {
  max_depth max_levels

  node = @nodes[id]
  flowing = clear.intersection(node.open_today)
  if node.kind is :well { return branches.well(node.name, node.rate, flowing.count()) }

  var inlets = List<Branch>()
  for inlet in node.inlets_today.keys().sorted() {
    joined = node.inlets_today[inlet]
    inlet_piped = piped.intersection(joined)
    if inlet_piped.is_empty() { continue }
    inlets.push(@trace_from(inlet, inlet_piped, flowing.intersection(joined)))
  }

  branches.junction(node.name, inlets)
}

fn Network.find(self, name: Str) -> Id {
  @ids.get(name) else fail bad_line("there's no well, junction or meter named '{name}'")
}

fn Network.find_kind(self, name: Str, kind: Kind) -> Id {
  id = @find(name)
  found = @nodes[id].kind
  if found != kind {
    fail bad_line("'{name}' is a {found.name}, not a {kind.name}")
  }

  id
}

fn Network.find_outlet(self, name: Str) -> Id {
  id = @find(name)
  if @nodes[id].kind is :well {
    fail bad_line("'{name}' is a well, so nothing can flow into it")
  }

  id
}

fn Network.add(edit self, name: Str, kind: Kind) -> Id {
  if @ids.has(name) { fail bad_line("the name '{name}' is already in use") }
  @nodes.push(Node { name, kind })
  id = Id.at(@nodes, @nodes.size - 1)
  @ids[name] = id
  id
}

fn Network.add_piped(edit self, name: Str, kind: Kind, outlet_name: Str, minute: Minute) {
  outlet = @find_outlet(outlet_name)
  id = @add(name, kind)
  @pipe(id, outlet, minute)
}

fn Network.reroute(edit self, id: Id, outlet: Id, minute: Minute) {
  name = @nodes[id].name
  former = @nodes[id].outlet
    else fail bad_line("'{name}' is a meter, which ends its network and can't be routed")
  if @leads_to(outlet, id) {
    fail bad_line("routing '{name}' into '{@nodes[outlet].name}' would make a loop")
  }

  @nodes[former].inlets_today[id].set_from(minute, false)
  @changed_today.add(former)
  @pipe(id, outlet, minute)
}

fn Network.leads_to(self, start: Id, target: Id) -> Bool {
  var at = start
  while at != target { at = @nodes[at].outlet else return false }
  true
}

fn Network.pipe(edit self, id: Id, outlet: Id, minute: Minute) {
  @nodes[id].outlet = outlet
  @nodes[outlet].inlets_today.get_or_insert(id, no_minutes).set_from(minute, true)
  @changed_today.add(outlet)
}

fn Network.set_open(edit self, id: Id, is_open: Bool, minute: Minute) {
  @nodes[id].is_open = is_open
  @nodes[id].open_today.set_from(minute, is_open)
  @changed_today.add(id)
}
