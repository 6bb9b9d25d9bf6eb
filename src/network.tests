import random

// Meters M and N. Junctions J and K flow into M, and wells A and B into J and K.
fn field() -> Network {
  var network = Network.new()
  network.apply(:add_meter("M"), 0)
  network.apply(:add_meter("N"), 0)
  network.apply(:add_junction("J", "M"), 0)
  network.apply(:add_junction("K", "M"), 0)
  network.apply(:add_well("A", "J"), 0)
  network.apply(:add_well("B", "K"), 0)
  network
}

// Writes a tree with each well's minutes open, as in "M(J(A=1440))".
fn outline(branch: Branch) -> Text {
  if branch.source is :well(_) { return "{branch.name}={branch.open_minutes}" }
  "{branch.name}({branch.inlets.map(inlet => outline(inlet)).join(" ")})"
}

fn Network.behind(self, meter: Str) -> Text { outline(@trace(@find_meter(meter))) }

fn refusal(change: Change) -> Text {
  var network = field()
  network.apply(change, 0) catch e { return e.reason }
  "accepted"
}

test "a shutdown lasts until the well is opened" {
  var network = field()
  network.apply(:shut("A"), 100)
  network.apply(:shut("A"), 200)
  expect network.behind("M") == "M(J(A=100) K(B=1440))"
  network.start_next_day()
  expect network.behind("M") == "M(J(A=0) K(B=1440))"
  network.start_next_day()
  network.apply(:open("A"), 1439)
  expect network.behind("M") == "M(J(A=1) K(B=1440))"
}

test "shutting a junction stops the wells behind it, and opening it doesn't open them" {
  var network = field()
  network.apply(:shut("J"), 100)
  network.apply(:shut("A"), 200)
  network.apply(:open("J"), 300)
  expect network.behind("M") == "M(J(A=100) K(B=1440))"
}

test "a retired well is shut for good, whether it was open or shut" {
  var network = field()
  network.apply(:shut("B"), 50)
  for well in ["A", "B"] { network.apply(:retire(well), 100) }
  expect network.behind("M") == "M(J(A=100) K(B=50))"

  network.start_next_day()
  network.record_test("A", 5, :accepted)
  network.apply(each<Change>(:shut("A"), :retire("A"), :route("A", "J"), :open("J")), 200)
  expect network.apply(:open("A"), 300) fails entries.BadLine {
    reason: "'A' is retired, so it can't be opened",
  }

  expect network.apply(:add_well("A", "M"), 300) fails entries.BadLine {
    reason: "the name 'A' is already in use",
  }

  expect network.behind("M") == "M(J(A=0) K(B=0))"
}

test "only a well can be retired" {
  expect refusal(:retire("J")) == "'J' is a junction, not a well"
  expect refusal(:retire("M")) == "'M' is a meter, not a well"
  expect refusal(:retire("X")) == "there's no well, junction or meter named 'X'"
}

test "a rerouted junction takes its wells' hours with it" {
  var network = field()
  network.apply(:route("J", "N"), 400)
  network.apply(:add_well("C", "J"), 1000)
  expect network.behind("M") == "M(J(A=400) K(B=1440))"
  expect network.behind("N") == "N(J(A=1040 C=440))"
  network.start_next_day()
  expect network.behind("M") == "M(K(B=1440))"
  expect network.behind("N") == "N(J(A=1440 C=1440))"
}

test "a pipe can be reversed within a day" {
  var network = field()
  network.apply(:route("J", "K"), 0)
  network.apply(:route("J", "M"), 400)
  network.apply(:route("K", "J"), 400)
  expect network.behind("M") == "M(J(K(B=1040) A=1040) K(J(A=400) B=400))"
}

test "only an accepted test counts" {
  var network = field()
  network.record_test("A", 5, :accepted)
  network.record_test("A", 7, :accepted)
  network.record_test("A", 9, :rejected)
  expect network.trace(network.find_meter("M")).estimate == 7 * 1440
}

test "impossible changes are refused" {
  expect refusal(:shut("X")) == "there's no well, junction or meter named 'X'"
  expect refusal(:add_junction("X", "X")) == "there's no well, junction or meter named 'X'"
  expect refusal(:add_well("J", "M")) == "the name 'J' is already in use"
  expect refusal(:route("B", "A")) == "'A' is a well, so nothing can flow into it"
  expect refusal(:route("J", "J")) == "routing 'J' into 'J' would make a loop"
  expect refusal(:route("M", "N")) == "'M' is a meter, which ends its network and can't be routed"

  var network = field()
  network.apply(:route("K", "J"), 0)
  expect network.apply(:route("J", "K"), 0) fails entries.BadLine { .. }
  expect network.find_meter("J") fails entries.BadLine { reason: "'J' is a junction, not a meter" }
  expect network.record_test("M", 1, :rejected) fails entries.BadLine {
    reason: "'M' is a meter, not a well",
  }
}

// Takes a change or a test, unless it's refused. Wells C and D and junction L start out unused.
fn Network.take_drawn(edit self, edit rng: random.Rng, minute: Minute) {
  wells: List<Str> = ["A", "B", "C", "D"]
  outlets: List<Str> = ["J", "K", "L", "M", "N"]
  (well, outlet) = (wells[rng.below(4)], outlets[rng.below(5)])
  name = if rng.below(2) == 0 { well } else { outlets[rng.below(5)] }
  {
    match rng.below(20) {
      0 => @apply(:retire(well), minute)
      1 => @apply(:add_well(well, outlet), minute)
      2 => @apply(:add_junction("L", outlet), minute)
      3..=5 => @apply(:shut(name), minute)
      6..=8 => @apply(:open(name), minute)
      9..=13 => @apply(:route(name, outlet), minute)
      14..=17 => @record_test(well, rng.below(3), :accepted)
      else => @record_test(well, rng.below(3), :rejected)
    }
  } catch entries.BadLine(_) {}
}

fn Network.picture(self) -> (List<Branch>, Set<Text>, List<Text>) {
  trees = ["M", "N"].map(meter => @trace(@find_meter(meter)))
  (trees, @retired, @nodes.filter(node => not node.is_open).map(node => node.name))
}

test "rewinding leaves a network just as it was at the start of each earlier day" (seed: u64) {
  var rng = random.new(seed), network = field(), starts = List<Network>(), undos = List<Undo>()
  for day in 0..6 {
    if day > 0 { undos.push(network.undo_of_today()) }
    network.start_next_day()
    starts.push(network)
    for hour in 0..rng.below(12) { network.take_drawn(edit rng, hour * 60) }
  }

  var earlier = network.at_start_of_day()
  for start in reverse starts {
    expect earlier.picture() == start.picture()
    if undos.pop() is some(undo) { earlier.rewind(undo) }
  }
}
