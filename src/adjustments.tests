import ./entries { Change, Liters }
import ./sharing { Carries, allocate }

// Wells A and C flow into meter M, and B does by way of junction J. Junction K is empty.
fn field(changes: [Change]) -> Network {
  var network = Network.new()
  network.apply(:add_meter("M"), 0)
  network.apply(:add_well("A", "M"), 0)
  network.apply(:add_junction("J", "M"), 0)
  network.apply(:add_well("B", "J"), 0)
  network.apply(:add_well("C", "M"), 0)
  network.apply(:add_junction("K", "M"), 0)
  for change in changes { network.apply(change, 0) }
  network
}

fn division(liters: Liters, changes: [Change] = []) -> Division {
  network = field(changes)
  tree = network.trace(network.find_meter("M"))
  Division { liters, tree, allocation: allocate(tree, liters, Carries.new()) }
}

fn rows(before: Division?, after: Division, shows_junctions: Bool = true) -> List<Text> {
  date = time.Date.of(2027, 1, 9) else panic("that's a date")
  network = field([])
  var printed = List<Text>()
  Writer { date, then: date.with_day(2), network, shows_junctions }.write(before, after, row => {
    printed.push(row.strip_prefix("2027-01-09 adjust 2027-01-02 ") else panic("wrong dates"))
  })

  printed
}

test "only the figures that changed get rows" {
  expect rows(division(30), division(30)).is_empty()
  expect rows(division(30), division(31)) == ["share A +1 via=M now=11"]
  expect rows(none, division(0)).is_empty()
}

test "a new total is measured from zero, and subtotals need --junctions" {
  wells: List<Text> = ["share A +1 via=M now=1", "share B +1 via=M/J now=1"]
  expect rows(none, division(2), shows_junctions: false) == wells
  expect rows(none, division(2)) == [wells[0], "subtotal J +1 via=M now=1", wells[1]]
}

test "ways that are gone and ways that are new come in the order of ordinary rows" {
  expect rows(division(30), division(30, [:route("J", "K"), :route("A", "K")])) == [
    "share A -10 via=M now=0",
    "subtotal J -10 via=M now=0",
    "share B -10 via=M/J now=0",
    "subtotal K +20 via=M now=20",
    "share A +10 via=M/K now=10",
    "subtotal J +10 via=M/K now=10",
    "share B +10 via=M/K/J now=10",
  ]
}

test "unallocated volume comes last" {
  shut = division(1, [:shut("M")])
  expect rows(division(1), shut) == ["share A -1 via=M now=0", "unallocated M +1 now=1"]
  expect rows(shut, division(1)) == ["share A +1 via=M now=1", "unallocated M -1 now=0"]
}
