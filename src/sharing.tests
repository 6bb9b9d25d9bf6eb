import random
import ./branches { junction, well }

// Writes a tree of shares as in "10(7 3)".
fn outline(share: Share) -> Text {
  if share.inlets.is_empty() { return "{share.liters}" }
  "{share.liters}({share.inlets.map(inlet => outline(inlet)).join(" ")})"
}

fn shares(meter: Branch, total: Liters) -> Text {
  outline(allocate(meter, total, Carries.new()).share)
}

test "shares follow the test times the hours open" {
  north = junction("north", [well("A", 100, 1440), well("B", 400, 720)])
  expect shares(junction("M", [north, well("C", 200, 1440)]), 1000) == "1000(600(200 400) 400)"
}

test "a junction is rounded as a whole, so spare liters don't pile up behind one" {
  four = junction("J", List.filled(4, well("A", 1, 1440)))
  expect shares(junction("M", [four, four]), 4) == "4(2(1 1 0 0) 2(1 1 0 0))"
}

test "a shut well and an untested one get nothing beside a tested one" {
  meter = junction("M", [well("A", 900, 0), well("B", none, 1440), well("C", 1, 1)])
  expect shares(meter, 7) == "7(0 0 7)"
}

test "with no estimate, the untested wells share by their hours, and a dry one gets nothing" {
  meter = junction("M", [well("A", 900, 0), well("B", none, 1440), well("C", 0, 720)])
  expect shares(meter, 9) == "9(0 9 0)"
  expect shares(junction("N", [meter, well("D", none, 720)]), 9) == "9(6(0 6 0) 3)"
}

test "if every open well is dry, they share by their hours" {
  shut = junction("J", [well("A", 900, 0), well("B", none, 0)])
  meter = junction("M", [shut, well("C", 0, 1440), well("D", 0, 720)])
  expect shares(meter, 9) == "9(0(0 0) 6 3)"
}

test "volume with no open well behind it is unallocated" {
  allocation = allocate(junction("M", [well("A", 900, 0), junction("J", [])]), 7, Carries.new())
  expect allocation.unallocated == 7 and outline(allocation.share) == "0(0 0)"
}

test "the largest numbers are exact" {
  meter = junction("M", List.filled(3, well("A", entries.max_liters, 1440)))
  expect shares(meter, entries.max_liters)
    == "1000000000000(333333333334 333333333333 333333333333)"
}

fn next_day(meter: Branch, total: Liters, edit carries: Carries) -> Text {
  outline(carries.settle(meter, total).share)
}

test "equal wells take turns at a spare liter, across junctions" {
  pair = junction("J", [well("A", 1, 1440), well("B", 1, 1440)])
  meter = junction("M", [pair, well("C", 1, 1440)])
  var carries = Carries.new()
  for _ in 0..10 {
    expect next_day(meter, 1, edit carries) == "1(1(1 0) 0)"
    expect next_day(meter, 1, edit carries) == "1(1(0 1) 0)"
    expect next_day(meter, 1, edit carries) == "1(0(0 0) 1)"
  }
}

test "a well that's due a hundredth of a liter a day gets one in a hundred days" {
  meter = junction("M", [well("A", 999, 1440), junction("J", [well("B", 1, 1440)])])
  var carries = Carries.new(), days = List<Text>()
  for _ in 0..100 { days.push(next_day(meter, 10, edit carries)) }
  expect days.count(day => day == "10(9 1(1))") == 1
  expect days.count(day => day == "10(10 0(0))") == 99
  expect carries.of("A") == 0 and carries.of("B") == 0
}

test "a carry waits while its well is shut, and follows it to another meter" {
  (a, b, c) = (well("A", 1, 1440), well("B", 1, 1440), well("C", 1, 1440))
  var carries = Carries.new()
  expect next_day(junction("M", [a, b]), 1, edit carries) == "1(1 0)"
  expect next_day(junction("M", [a, well("B", 1, 0)]), 1, edit carries) == "1(1 0)"
  expect carries.of("B") == billion / 2
  expect next_day(junction("N", [c, b]), 1, edit carries) == "1(0 1)"
}

test "a dry well doesn't get a spare liter, though it's owed most" {
  var carries = Carries.new()
  expect next_day(junction("M", [well("A", 0, 1), well("B", 0, 1)]), 1, edit carries) == "1(1 0)"
  meter =
    junction("M", [well("B", 0, 1440), well("C", none, 1), well("D", none, 1), well("E", none, 1)])
  expect next_day(meter, 1, edit carries) == "1(0 1 0 0)"
  expect carries.of("B") == billion / 2
}

test "twelve wells that stay put keep their carries under two liters for 500 days" {
  var rng = random.new(1), carries = Carries.new()
  for _ in 0..500 {
    var groups = List<Branch>()
    for group in 0..3 {
      wells = List.filled_by(4, n => well("{group}-{n}", 1 + n * n * 7, rng.below(3) * 720))
      groups.push(junction("J{group}", wells))
    }

    _ = next_day(junction("M", groups), rng.below(20), edit carries)
    expect carries.by_well.all((_, carry) => carry.abs() < 2 * billion)
  }
}

test "a well that visits six junctions a day can be five liters ahead, and pays it back" {
  stops = List.filled_by(6, n => junction("J{n}", [well("W{n}", 13, 1440), well("X", 8, 240)]))
  meter = junction("M", stops)
  var carries = Carries.new()

  // X's exact share is 66 * 8 / 86 liters a day, which is 264 in 43 days.
  for _ in 0..20 {
    var liters = 0, lowest = 0
    for _ in 0..43 {
      share = carries.settle(meter, 66).share
      liters += share.inlets.sum(stop => stop.inlets[1].liters)
      lowest = min(lowest, carries.of("X"))
    }

    expect liters == 264 and lowest / (billion / 1000) == -5023
  }
}

// Two equal wells share one liter while the rest are shut, and the losers go on to meet each other.
// Whoever is chosen, one of them is owed half a liter more, so no rule could put a limit on
// carries.
test "shutdowns alone can raise a carry by half a liter each time the field doubles" {
  var carries = Carries.new(), losers = List.filled_by(64, n => "W{n}")
  while losers.size > 1 {
    losers = losers.chunks(2).map(pair => {
      meter = junction("M", pair.map(name => well(name, 1, 1440)))
      if next_day(meter, 1, edit carries) == "1(1 0)" { copy pair[1] } else { copy pair[0] }
    })
  }

  expect carries.of(losers[0]) == 3 * billion

  // It's still repaid before the well that won the last round, which is owed two liters.
  expect losers[0] == "W63" and carries.of("W31") == 2 * billion
  meter = junction("M", [well("W31", 1, 1440), well("W63", 1, 1440)])
  expect next_day(meter, 1, edit carries) == "1(0 1)"
}
