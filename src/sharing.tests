import ./branches { junction, well }

// Writes a tree of shares as in "10(7 3)".
fn outline(share: Share) -> Text {
  if share.inlets.is_empty() { return "{share.liters}" }
  "{share.liters}({share.inlets.map(inlet => outline(inlet)).join(" ")})"
}

fn shares(meter: Branch, total: Liters) -> Text { outline(allocate(meter, total).share) }

test "shares follow the test times the hours open" {
  north = junction("north", [well("A", 100, 1440), well("B", 400, 720)])
  expect shares(junction("M", [north, well("C", 200, 1440)]), 1000) == "1000(600(200 400) 400)"
}

test "a junction is rounded as a whole, so spare liters don't pile up behind one" {
  four = junction("J", List.filled(4, well("A", 1, 1440)))
  expect shares(junction("M", [four, four]), 4) == "4(2(1 1 0 0) 2(1 1 0 0))"
}

test "a shut well and an untested one get nothing beside a tested one" {
  meter = junction("M", [well("A", 900, 0), well("B", none, 1440), well("C", 1, 1)])
  expect shares(meter, 7) == "7(0 0 7)"
}

test "open wells with no estimate share by their hours" {
  meter = junction("M", [well("A", 900, 0), well("B", none, 1440), well("C", 0, 720)])
  expect shares(meter, 9) == "9(0 6 3)"
}

test "volume with no open well behind it is unallocated" {
  allocation = allocate(junction("M", [well("A", 900, 0), junction("J", [])]), 7)
  expect allocation.unallocated == 7 and outline(allocation.share) == "0(0 0)"
}

test "the largest numbers are exact" {
  meter = junction("M", List.filled(3, well("A", entries.max_liters, 1440)))
  expect shares(meter, entries.max_liters)
    == "1000000000000(333333333334 333333333333 333333333333)"
}
