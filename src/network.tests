// Meters M and N. Junctions J and K flow into M, and wells A and B into J and K.
fn field() -> Network {
  var network = Network.new()
  network.apply(:add_meter("M"), 0)
  network.apply(:add_meter("N"), 0)
  network.apply(:add_junction("J", "M"), 0)
  network.apply(:add_junction("K", "M"), 0)
  network.apply(:add_well("A", "J"), 0)
  network.apply(:add_well("B", "K"), 0)
  network
}

// Writes a tree with each well's minutes open, as in "M(J(A=1440))".
fn outline(branch: Branch) -> Text {
  if branch.source is :well(_) { return "{branch.name}={branch.open_minutes}" }
  "{branch.name}({branch.inlets.map(inlet => outline(inlet)).join(" ")})"
}

fn Network.behind(self, meter: Str) -> Text { outline(@trace(@find_meter(meter))) }

fn refusal(change: Change) -> Text {
  var network = field()
  network.apply(change, 0) catch e { return e.reason }
  "accepted"
}

test "a shutdown lasts until the well is opened" {
  var network = field()
  network.apply(:shut("A"), 100)
  network.apply(:shut("A"), 200)
  expect network.behind("M") == "M(J(A=100) K(B=1440))"
  network.start_next_day()
  expect network.behind("M") == "M(J(A=0) K(B=1440))"
  network.start_next_day()
  network.apply(:open("A"), 1439)
  expect network.behind("M") == "M(J(A=1) K(B=1440))"
}

test "shutting a junction stops the wells behind it, and opening it doesn't open them" {
  var network = field()
  network.apply(:shut("J"), 100)
  network.apply(:shut("A"), 200)
  network.apply(:open("J"), 300)
  expect network.behind("M") == "M(J(A=100) K(B=1440))"
}

test "a retired well is shut for good, whether it was open or shut" {
  var network = field()
  network.apply(:shut("B"), 50)
  for well in ["A", "B"] { network.apply(:retire(well), 100) }
  expect network.behind("M") == "M(J(A=100) K(B=50))"

  network.start_next_day()
  network.record_test("A", 5, :accepted)
  network.apply(each<Change>(:shut("A"), :retire("A"), :route("A", "J"), :open("J")), 200)
  expect network.apply(:open("A"), 300) fails entries.BadLine {
    reason: "'A' is retired, so it can't be opened",
  }

  expect network.apply(:add_well("A", "M"), 300) fails entries.BadLine {
    reason: "the name 'A' is already in use",
  }

  expect network.behind("M") == "M(J(A=0) K(B=0))"
}

test "only a well can be retired" {
  expect refusal(:retire("J")) == "'J' is a junction, not a well"
  expect refusal(:retire("M")) == "'M' is a meter, not a well"
  expect refusal(:retire("X")) == "there's no well, junction or meter named 'X'"
}

test "a rerouted junction takes its wells' hours with it" {
  var network = field()
  network.apply(:route("J", "N"), 400)
  network.apply(:add_well("C", "J"), 1000)
  expect network.behind("M") == "M(J(A=400) K(B=1440))"
  expect network.behind("N") == "N(J(A=1040 C=440))"
  network.start_next_day()
  expect network.behind("M") == "M(K(B=1440))"
  expect network.behind("N") == "N(J(A=1440 C=1440))"
}

test "a pipe can be reversed within a day" {
  var network = field()
  network.apply(:route("J", "K"), 0)
  network.apply(:route("J", "M"), 400)
  network.apply(:route("K", "J"), 400)
  expect network.behind("M") == "M(J(K(B=1040) A=1040) K(J(A=400) B=400))"
}

test "only an accepted test counts" {
  var network = field()
  network.record_test("A", 5, :accepted)
  network.record_test("A", 7, :accepted)
  network.record_test("A", 9, :rejected)
  expect network.trace(network.find_meter("M")).estimate == 7 * 1440
}

test "impossible changes are refused" {
  expect refusal(:shut("X")) == "there's no well, junction or meter named 'X'"
  expect refusal(:add_junction("X", "X")) == "there's no well, junction or meter named 'X'"
  expect refusal(:add_well("J", "M")) == "the name 'J' is already in use"
  expect refusal(:route("B", "A")) == "'A' is a well, so nothing can flow into it"
  expect refusal(:route("J", "J")) == "routing 'J' into 'J' would make a loop"
  expect refusal(:route("M", "N")) == "'M' is a meter, which ends its network and can't be routed"

  var network = field()
  network.apply(:route("K", "J"), 0)
  expect network.apply(:route("J", "K"), 0) fails entries.BadLine { .. }
  expect network.find_meter("J") fails entries.BadLine { reason: "'J' is a junction, not a meter" }
  expect network.record_test("M", 1, :rejected) fails entries.BadLine {
    reason: "'M' is a meter, not a well",
  }
}
