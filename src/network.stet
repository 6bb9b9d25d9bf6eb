// The wells, junctions and meters, and what has been open and piped where during the current day.
//
// A change is recorded as lasting until midnight, so a day can be traced at any point, and a later
// change overwrites the rest of it. Changes have to come in the order of their times.
part flows, network/depth, rewinding

import ./branches { Branch, has_test, minutes_of }
import ./day_tests { DayTests }
import ./entries { BadLine, Change, Liters, Minute, Verdict, bad_line, minutes_per_day }
import ./minutes { Minutes, all_day, no_minutes }

pub type Id = index of Network.nodes
type Kind = meter | junction | well

type Node {
  name: Text,
  kind: Kind,
  rate: Liters? = none,           // A well's last accepted test that stands.
  midnight_rate: Liters? = none,  // The one that it began the day with.
  outlet: Id? = none,             // Only a meter has none, unless the network has been rewound.
  is_open: Bool = true,
  open_today: Minutes = all_day,
  inlets_today: Map<Id, Minutes> = Map(),  // When each of them was piped into this node.
}

pub type Network {
  nodes: List<Node> = [],
  ids: Map<Text, Id> = Map(),
  changed_today: Set<Id> = Set(),
  pub readonly tests_today: DayTests = DayTests.new(),
  midnight_settings: Map<Id, Setting> = Map(),  // Of the nodes that today's changes are about.
  pub readonly retired: Set<Text> = Set(),  // The wells that are shut for good.
  pub readonly clock: ProofOnly<Int> = proof_only(0),  // The time of the day's latest change.
}
  claim 0 <= @clock < minutes_per_day

  // Each name stands for one node.
  claim every name, id in @ids { @node(id) is some(node) and node.name == name }
  claim every id: Id {
    if @node(id) is some(node) { @ids.get(node.name) == id }
  }

  // Nothing is piped to two places in the same minute.
  claim every id: Id {
    every outlet: Id {
      every other: Id {
        every minute in 0..minutes_per_day {
          if @is_piped(id, outlet, minute) and @is_piped(id, other, minute) { outlet == other }
        }
      }
    }
  }

  // Nothing is piped out of a meter or into a well.
  claim every id: Id {
    every outlet: Id {
      every minute in 0..minutes_per_day {
        if @is_piped(id, outlet, minute) {
          @node(id) is some(from)
            and from.kind is not :meter
            and @node(outlet) is some(to)
            and to.kind is not :well
        }
      }
    }
  }

  // A well's rate is that of its last test that stands, so it's never one that was struck out.
  claim every id: Id {
    if @node(id) is some(node) {
      node.rate == (@tests_today.of(id).last() else node.midnight_rate)
    }
  }
  claim every id, _ in @tests_today.standing { @node(id) is not none }

  // A retired well isn't open.
  claim every name in @retired {
    @ids.get(name) is some(id)
      and @node(id) is some(node)
      and node.kind is :well
      and not node.is_open
  }

  // From the latest change on, and all day for a node that hasn't changed, it's as it is now.
  claim every id: Id {
    every minute in 0..minutes_per_day {
      if minute >= @clock or not @changed_today.has(id) {
        @is_open_at(id, minute) == (@node(id) is some(node) and node.is_open)
      }
    }
  }
  claim every id: Id {
    every outlet: Id {
      every minute in 0..minutes_per_day {
        if minute >= @clock or not @changed_today.has(outlet) {
          @is_piped(id, outlet, minute) == (@outlet_now(id) == outlet)
        }
      }
    }
  }

spec fn Network.node(self, id: Id) -> Node? { @nodes.get(Int(id)) }

pub spec fn Network.id_of(self, name: Str) -> Id? { @ids.get(name) }

pub spec fn Network.is_meter(self, id: Id) -> Bool {
  @node(id) is some(node) and node.kind is :meter
}

pub spec fn Network.has_meters_of(self, before: Network) -> Bool {
  every id: Id { @is_meter(id) == before.is_meter(id) }
}

pub spec fn Network.is_well(self, id: Id) -> Bool { @node(id) is some(node) and node.kind is :well }

// The well's last accepted test, if it has one.
pub spec fn Network.last_test(self, id: Id) -> Liters? {
  if @node(id) is some(node) { node.rate } else { none }
}

spec fn Network.outlet_now(self, id: Id) -> Id? {
  opaque
  if @node(id) is some(node) { node.outlet } else { none }
}

pub spec fn Network.is_open_at(self, id: Id, minute: Int) -> Bool {
  @node(id) is some(node) and node.open_today.has(minute)
}

pub spec fn Network.is_piped(self, id: Id, outlet: Id, minute: Int) -> Bool {
  opaque
  @node(outlet) is some(node) and node.inlets_today.get(id) is some(joined) and joined.has(minute)
}

// The well is retired, and is shut in every minute from `start` to midnight.
pub spec fn Network.is_plugged(self, well: Str, start: Int) -> Bool {
  @retired.has(well)
    and @ids.get(well) is some(id)
    and every minute in 0..minutes_per_day { minute < start or not @is_open_at(id, minute) }
}

// The same names stand for the same wells, junctions and meters, with the same tests.
spec fn Network.has_same_nodes(self, before: Network) -> Bool {
  identical(@ids, before.ids) and @nodes.size == before.nodes.size and every at, node in @nodes {
    node.name == before.nodes[at].name
      and node.kind == before.nodes[at].kind
      and node.rate == before.nodes[at].rate
  }
}

// The same, with one more, which has no test yet.
spec fn Network.has_added(self, name: Str, kind: Kind, before: Network) -> Bool {
  not before.ids.has(name)
    and @nodes.size == before.nodes.size + 1
    and @nodes.last() is some(added)
    and added.name == name
    and added.kind == kind
    and added.rate is none
    and every at, node in before.nodes {
      @nodes[at].name == node.name and @nodes[at].kind == node.kind and @nodes[at].rate == node.rate
    }
}

// From `start` on, `name` is open or shut. Everything else is open just when it was before.
spec fn Network.has_set_open(self, name: Str, is_open: Bool, start: Int, before: Network) -> Bool {
  @ids.get(name) is some(named) and every id: Id {
    every minute in 0..minutes_per_day {
      @is_open_at(id, minute)
        == if id == named and minute >= start { is_open } else { before.is_open_at(id, minute) }
    }
  }
}

// From `start` on, `name` is piped to `target` alone. Everything else is piped as it was before.
spec fn Network.has_piped(self, name: Str, target: Str, start: Int, before: Network) -> Bool {
  @ids.get(name) is some(named) and @ids.get(target) is some(targeted) and every id: Id {
    every outlet: Id {
      every minute in 0..minutes_per_day {
        @is_piped(id, outlet, minute)
          == if id == named and minute >= start {
            outlet == targeted
          } else {
            before.is_piped(id, outlet, minute)
          }
      }
    }
  }
}

spec fn Network.has_same_valves(self, before: Network) -> Bool {
  every id: Id {
    every minute in 0..minutes_per_day { @is_open_at(id, minute) == before.is_open_at(id, minute) }
  }
}

spec fn Network.has_same_pipes(self, before: Network) -> Bool {
  every id: Id {
    every outlet: Id {
      every minute in 0..minutes_per_day {
        @is_piped(id, outlet, minute) == before.is_piped(id, outlet, minute)
      }
    }
  }
}

// All that a change at `start` does. What's added is open all day, but is only piped from then on.
pub spec fn Network.has_taken(self, change: Change, start: Int, before: Network) -> Bool {
  match change {
    :add_meter(name) => @has_added(name, :meter, before)
      and @has_set_open(name, true, 0, before)
      and @has_same_pipes(before)
    :add_junction(name, outlet) => @has_added(name, :junction, before)
      and @has_set_open(name, true, 0, before)
      and @has_piped(name, outlet, start, before)
    :add_well(name, outlet) => @has_added(name, :well, before)
      and @has_set_open(name, true, 0, before)
      and @has_piped(name, outlet, start, before)
    :route(name, outlet) => @has_same_nodes(before)
      and @has_same_valves(before)
      and @has_piped(name, outlet, start, before)
    :shut(name) | :retire(name) => @has_same_nodes(before)
      and @has_set_open(name, false, start, before)
      and @has_same_pipes(before)
    :open(name) => @has_same_nodes(before)
      and @has_set_open(name, true, start, before)
      and @has_same_pipes(before)
  }
}

pub fn Network.new() -> Network { Network {} }

pub fn Network.apply(edit self, change: Change, minute: Minute) {
  proved require minute >= @clock
  claim @clock <= minute
  claim if fails { identical(self, old self) }
  claim if succeeds { @has_taken(change, minute, old self) }
  claim identical(@tests_today, old @tests_today)

  // Only its own line retires a well, and no change brings one back, even for a minute.
  claim if succeeds {
    every well: Text {
      @retired.has(well) == ((old @retired).has(well) or change == :retire(well))
    }
  }

  claim if succeeds and change is :retire(well) { @is_plugged(well, minute) }
  claim every well: Text {
    every start in 0..minutes_per_day {
      if (old self).is_plugged(well, start) { @is_plugged(well, start) }
    }
  }

  match change {
    :add_meter(name) => _ = @add(name, :meter)
    :add_junction(name, outlet) => @add_piped(name, :junction, outlet, minute)
    :add_well(name, outlet) => @add_piped(name, :well, outlet, minute)
    :route(name, outlet) => @reroute(name, outlet, minute)
    :shut(name) => @set_open(@find(name), false, minute)
    :open(name) => {
      if @retired.has(name) { fail bad_line("'{name}' is retired, so it can't be opened") }
      @set_open(@find(name), true, minute)
    }
    :retire(well) => {
      @set_open(@find_well(well), false, minute)
      @retired.add(well)
    }
  }
}

pub fn Network.record_test(edit self, well: Str, rate: Liters, verdict: Verdict) {
  claim if fails { identical(self, old self) }

  // An accepted test goes after the well's others of today. A rejected one strikes out all of those
  // that have its rate, and no others.
  claim if succeeds {
    @ids.get(well) is some(id)
      and @tests_today.of(id)
        == if verdict is :accepted {
          (old @tests_today).of(id) + [rate]
        } else {
          (old @tests_today).of(id).filter(other => other != rate)
        }
  }

  // Nothing changes but that well's tests and its rate.
  claim if succeeds {
    @ids.get(well) is some(id)
      and (old self).node(id) is some(node)
      and identical(self, Network {
        ..old self,
        nodes: (old @nodes).with_item_at(Int(id), Node { ..node, rate: @last_test(id) }),
        tests_today: @tests_today,
      })
      and every other: Id {
        other == id or @tests_today.of(other) == (old @tests_today).of(other)
      }
  }

  @update_rate(@find_well(well), rate, verdict)
}

// Takes all of a day's tests, as that day is gone through again.
pub fn Network.replay_tests(edit self, tests: DayTests) {
  for well, rates in tests.standing {
    for rate in rates { @update_rate(well, rate, :accepted) }
  }
}

fn Network.update_rate(edit self, well: Id, rate: Liters, verdict: Verdict) {
  edit node = @nodes[well]
  node.rate = @tests_today.record(well, rate, verdict) else node.midnight_rate
}

// The tests that stand at midnight are the ones that the next day begins with.
fn Network.forget_tests(edit self) {
  claim @tests_today.standing.is_empty() and @clock == old @clock
  claim @has_same_nodes(old self) and @has_same_valves(old self) and @has_same_pipes(old self)

  for well, _ in @tests_today.standing { @nodes[well].midnight_rate = @nodes[well].rate }
  @tests_today.clear()
}

pub fn Network.find_meter(self, name: Str) -> Id {
  claim if succeeds { @ids.get(name) == result and @is_meter(result) }

  @find_kind(name, :meter)
}

pub fn Network.find_well(self, name: Str) -> Id { @find_kind(name, :well) }

pub fn Network.has_well(self, name: Str) -> Bool {
  @ids.get(name) is some(id) and @nodes[id].kind is :well
}

// Takes on the tests, valves and pipes of the same network as late lines have corrected it.
pub fn Network.correct_to(edit self, take corrected: Network) {
  require corrected.nodes.size == @nodes.size
  require every at, node in @nodes {
    corrected.nodes[at].name == node.name and corrected.nodes[at].kind == node.kind
  }

  claim identical(self, corrected) and @has_meters_of(old self)

  self = corrected
}

// Both names have to be in the network.
pub fn Network.is_added_before(self, name: Str, other: Str) -> Bool { @ids[name] < @ids[other] }

// The same nodes, all day as they were in the last minute of `before`.
pub spec fn Network.is_day_after(self, before: Network) -> Bool {
  @has_same_nodes(before)
    and @tests_today.standing.is_empty()
    and every minute in 0..minutes_per_day {
      every id: Id {
        @is_open_at(id, minute) == before.is_open_at(id, minutes_per_day - 1) and every outlet: Id {
          @is_piped(id, outlet, minute) == before.is_piped(id, outlet, minutes_per_day - 1)
        }
      }
    }
}

// Forgets the day's history. What's open and piped at midnight stays so.
pub fn Network.start_next_day(edit self) {
  claim @clock == 0 and @tests_today.standing.is_empty()
  claim @has_same_nodes(old self)
  claim every well in old @retired { @is_plugged(well, 0) }

  // The new day is all as the last minute of the old one was.
  claim every id: Id {
    every minute in 0..minutes_per_day {
      @is_open_at(id, minute) == (old self).is_open_at(id, minutes_per_day - 1)
    }
  }

  claim every id: Id {
    every outlet: Id {
      every minute in 0..minutes_per_day {
        @is_piped(id, outlet, minute) == (old self).is_piped(id, outlet, minutes_per_day - 1)
      }
    }
  }

  proof minutes.all_day_has_every_minute()
  changed = replace(edit @changed_today, Set())
  for id in changed {
    invariant @nodes.size == old @nodes.size
    invariant every at, node in @nodes {
      identical(node, Node {
        ..(old @nodes)[at],
        open_today: node.open_today,
        inlets_today: node.inlets_today,
      })
    }

    invariant every other: Id {
      if _rest.has(other) or not changed.has(other) {
        identical(@node(other), (old self).node(other))
      }
    }

    invariant every done in changed {
      every minute in 0..minutes_per_day {
        _rest.has(done)
          or @is_open_at(done, minute) == (old self).is_open_at(done, minutes_per_day - 1)
      }
    }

    invariant every done in changed {
      every inlet: Id {
        every minute in 0..minutes_per_day {
          _rest.has(done)
            or @is_piped(inlet, done, minute)
              == (old self).is_piped(inlet, done, minutes_per_day - 1)
        }
      }
    }

    former = @nodes[id].inlets_today
    var inlets = Map<Id, Minutes>()
    for inlet, _ in former {
      invariant every other: Id {
        inlets.has(other)
          == (not _rest.has(other) and (old self).is_piped(other, id, minutes_per_day - 1))
      }

      invariant every _, joined in inlets { joined == all_day }

      if @nodes[inlet].outlet == id { inlets[inlet] = all_day }
    }

    edit node = @nodes[id]
    node.inlets_today = inlets
    node.open_today = if node.is_open { all_day } else { no_minutes }
  }

  @midnight_settings = Map()
  @clock = proof_only(0)
  @forget_tests()
}

// All that was piped to the meter today, with each junction's inlets in the order they were added.
pub fn Network.trace(self, meter: Id) -> Branch {
  proved require @is_meter(meter)
  claim if succeeds { @is_traced(meter, result) }
  claim if succeeds { (result.open_minutes > 0) == @has_any_flow(meter) } by {
    is_open_if_any_flowed(self, meter, result)
  }

  proof minutes.all_day_has_every_minute()
  proof meter_is_passed_once(self, meter)
  prove every well: Id {
    @flow_count(well, meter, all_day)
      == range_list(0, minutes_per_day).count(minute => @flows(well, meter, minute))
  }

  @trace_from(meter, all_day, all_day) catch TooDeep(_) {
    fail bad_line("the network behind '{@nodes[meter].name}' is more than {max_levels} levels deep")
  }
}

// `piped` is when the node led to the meter by the way that we came, and `clear` is the part of
// that when nothing on the way was shut.
fn Network.trace_from(self, id: Id, piped: Minutes, clear: Minutes) -> Branch {
  max_depth max_levels
  proved require every minute in 0..minutes_per_day { not clear.has(minute) or piped.has(minute) }
  proved require @is_passed_once(id, clear)
  claim if succeeds { @has_true_wells(result) }
  claim if succeeds {
    every name, well in @ids {
      if @is_well(well) { minutes_of(name, result) == @flow_count(well, id, clear) }
    }
  }

  node = @nodes[id]
  flowing = clear.intersection(node.open_today)
  if node.kind is :well {
    proof count_at_well(self, id, clear, flowing)
    return branches.well(node.name, node.rate, flowing.count())
  }

  var inlets = List<Branch>()
  order = node.inlets_today.keys().sorted()
  proof count_at_junction(self, id, order, clear, flowing)
  for at, inlet in order {
    invariant every branch in inlets { @has_true_wells(branch) }
    invariant every name, well in @ids {
      if @is_well(well) {
        inlets.sum(branch => minutes_of(name, branch))
          == @inflow_count(well, id, order, at, flowing)
      }
    }

    joined = node.inlets_today[inlet]
    inlet_piped = piped.intersection(joined)
    inlet_clear = flowing.intersection(joined)
    proof count_next_inlet(self, id, order, at, clear, flowing, inlet_clear)
    if inlet_piped.is_empty() { continue }
    inlets.push(@trace_from(inlet, inlet_piped, inlet_clear))
  }

  branches.junction(node.name, inlets)
}

fn Network.find(self, name: Str) -> Id { @ids.get(name) else fail unknown_name(name) }

pub fn unknown_name(name: Str) -> BadLine {
  bad_line("there's no well, junction or meter named '{name}'")
}

fn Network.find_kind(self, name: Str, kind: Kind) -> Id {
  id = @find(name)
  found = @nodes[id].kind
  if found != kind {
    fail bad_line("'{name}' is a {found.name}, not a {kind.name}")
  }

  id
}

fn Network.find_outlet(self, name: Str) -> Id {
  id = @find(name)
  if @nodes[id].kind is :well {
    fail bad_line("'{name}' is a well, so nothing can flow into it")
  }

  id
}

// The two ends of a routing, which have to be of kinds that a pipe can join.
pub fn Network.find_route(self, name: Str, outlet: Str) -> (Id, Id) {
  (from, to) = (@find(name), @find_outlet(outlet))
  if @nodes[from].kind is :meter {
    fail bad_line("'{name}' is a meter, which ends its network and can't be routed")
  }

  (from, to)
}

fn Network.add(edit self, name: Str, kind: Kind) -> Id {
  claim @clock == old @clock
  claim if fails {
    identical(self, old self)
  } else {
    @ids.get(name) == result
      and @has_added(name, kind, old self)
      and @has_set_open(name, true, 0, old self)
      and @has_same_pipes(old self)
  }

  proof minutes.all_day_has_every_minute()
  if @ids.has(name) { fail bad_line("the name '{name}' is already in use") }
  @nodes.push(Node { name, kind })
  id = Id.at(@nodes, @nodes.size - 1)
  @ids[name] = id
  id
}

fn Network.add_piped(edit self, name: Str, kind: Kind, outlet_name: Str, minute: Minute) {
  proved require minute >= @clock and kind is not :meter
  claim @clock <= minute
  claim if fails {
    identical(self, old self)
  } else {
    @has_added(name, kind, old self)
      and @has_set_open(name, true, 0, old self)
      and @has_piped(name, outlet_name, minute, old self)
  }

  outlet = @find_outlet(outlet_name)
  id = @add(name, kind)
  @pipe(id, outlet, minute)
}

fn Network.reroute(edit self, name: Str, outlet_name: Str, minute: Minute) {
  proved require minute >= @clock

  (id, outlet) = @find_route(name, outlet_name)
  if @leads_to(outlet, id) {
    fail bad_line("routing '{name}' into '{outlet_name}' would make a loop")
  }

  @pipe(id, outlet, minute)
}

fn Network.leads_to(self, start: Id, target: Id) -> Bool {
  var at = start
  while at != target { at = @nodes[at].outlet else return false }
  true
}

fn Network.pipe(edit self, id: Id, outlet: Id, minute: Minute) {
  proved require minute >= @clock
  proved require @node(id) is some(from) and from.kind is not :meter
  proved require @node(outlet) is some(to) and to.kind is not :well
  claim @clock == minute and @has_same_nodes(old self) and @has_same_valves(old self)
  claim every other: Id {
    every place: Id {
      every at in 0..minutes_per_day {
        @is_piped(other, place, at)
          == if other == id and at >= minute {
            place == outlet
          } else {
            (old self).is_piped(other, place, at)
          }
      }
    }
  }

  proof minutes.all_day_has_every_minute()
  @note_setting(id)
  if @nodes[id].outlet is some(former) {
    @nodes[former].inlets_today[id].set_from(minute, false)
    @changed_today.add(former)
  }

  prove every other: Id {
    every place: Id {
      every at in 0..minutes_per_day {
        @is_piped(other, place, at)
          == ((other != id or at < minute) and (old self).is_piped(other, place, at))
      }
    }
  }

  spec unpiped = self
  @nodes[id].outlet = outlet
  @nodes[outlet].inlets_today.get_or_insert(id, no_minutes).set_from(minute, true)
  prove every other: Id {
    every place: Id {
      every at in 0..minutes_per_day {
        @is_piped(other, place, at)
          == ((other == id and place == outlet and at >= minute)
            or unpiped.is_piped(other, place, at))
      }
    }
  }

  @changed_today.add(outlet)
  @clock = proof_only(minute)
  prove every other: Id {
    @outlet_now(other) == if other == id { some(outlet) } else { (old self).outlet_now(other) }
  }

  prove every place: Id {
    @changed_today.has(place)
      == ((old @changed_today).has(place) or place == outlet or (old self).outlet_now(id) == place)
  }
}

fn Network.set_open(edit self, id: Id, is_open: Bool, minute: Minute) {
  proved require minute >= @clock
  proved require if is_open { @node(id) is some(node) and not @retired.has(node.name) }
  claim @clock == minute and @has_same_nodes(old self) and @has_same_pipes(old self)
  claim @node(id) is some(node) and @has_set_open(node.name, is_open, minute, old self)

  @note_setting(id)
  @nodes[id].is_open = is_open
  @nodes[id].open_today.set_from(minute, is_open)
  @changed_today.add(id)
  @clock = proof_only(minute)
}
