import ./branches { junction, well }

// Wells A and B are open, the second behind junction J, and C is shut.
fn field(a: Liters? = 100, b_minutes: branches.OpenMinutes = 720, c: Liters? = 50) -> Branch {
  junction("M", [well("A", a, 1440), junction("J", [well("B", 100, b_minutes), well("C", c, 0)])])
}

fn divided(liters: Liters, tree: Branch) -> Total {
  var total = Total { liters }, carries = Carries.new()
  expect total.is_affected(tree) and total.divide_again(tree, edit carries) is none
  total
}

test "a total is affected by its liters, an open well's test, or the minutes on a way" {
  total = divided(10, field())
  expect Total { ..total, liters: 11 }.is_affected(field())
  expect total.is_affected(field(a: each(none, 0, 101)))
  expect total.is_affected(field(b_minutes: each(0, 719)))
  expect total.is_affected(junction("M", [
    well("A", 100, 1440),
    junction("K", [well("B", 100, 720)]),
  ]))
}

test "a total isn't affected by a shut well's test, or by where that well is piped" {
  total = divided(10, field())
  expect not total.is_affected(field(c: each(none, 50, 60)))

  open = [well("A", 100, 1440), junction("J", [well("B", 100, 720)])]
  expect not total.is_affected(junction("M", open))
  expect not total.is_affected(junction("M", [open[0], open[1], junction("K", [well("C", 50, 0)])]))
}

test "however often a total is divided, the carries hold only its last remainders" (
  versions: List<(Liters, Liters?, branches.OpenMinutes)>,
) {
  var total = Total { liters: 0 }, carries = Carries.new()
  for (liters, rate, minutes) in versions {
    tree = field(a: rate, b_minutes: minutes)
    total.liters = liters
    _ = total.divide_again(tree, edit carries)

    var once = Carries.new()
    allocation = once.settle(tree, liters)
    expect total.division == Division { liters, tree, allocation }
    expect ["A", "B", "C"].all(name => carries.of(name) == once.of(name))
  }
}
