// Rounds the exact shares at one junction to whole liters that add up.
//
// An exact share is a fraction, `due / whole` liters. Every share of one meter's total has the same
// `whole`, so the dues can be added and compared without any rounding.

pub type Due = i128 where it >= 0
pub type Whole = i128 where it > 0

// One inlet's exact share. The higher `owed` is, the sooner it gets a spare liter.
pub data Part { due: Due, owed: Int }

// Whether `liters` is `due / whole` rounded up or down, and exactly that if it's a whole number.
pub spec fn is_rounding(liters: Int, due: Int, whole: Int) -> Bool {
  (liters - 1) * whole < due < (liters + 1) * whole
}

spec fn is_ahead(parts: [Part], first: Int, second: Int) -> Bool {
  parts.get(first) is some(a)
    and parts.get(second) is some(b)
    and (a.owed > b.owed or (a.owed == b.owed and first < second))
}

// Rounds every part down, and gives the liters that are left to the parts that are owed most.
pub fn split(liters: Int, parts: [Part], whole: Whole) -> List<Int> {
  proved require is_rounding(liters, parts.sum(part => part.due), whole)
  claim result.size == parts.size
  claim result.sum() == liters
  claim every at in 0..parts.size { is_rounding(result[at], parts[at].due, whole) }

  // A part that's rounded up is owed more than one that's rounded down, or as much and comes first.
  claim every up in 0..parts.size {
    every down in 0..parts.size {
      if result[up] * whole > parts[up].due and result[down] * whole < parts[down].due {
        is_ahead(parts, up, down)
      }
    }
  }

  // Of the parts that are rounded the same way as their sum, none is past the one that's next in
  // line.
  claim if next_in_line(parts, whole) returns some(next) {
    every at, part in parts {
      if liters * whole < parts.sum(each => each.due) and result[at] * whole < part.due {
        part.owed <= next
      }
    }
  }

  claim if next_in_line(parts, whole) returns some(next) {
    every at, part in parts {
      if liters * whole > parts.sum(each => each.due) and result[at] * whole > part.due {
        part.owed >= next
      }
    }
  }

  var shares = parts.map(part => Int(part.due / whole))
  spare = liters - shares.sum()
  waiting = queue(parts, whole)

  // The queue never runs out, so the sum doesn't rest on a check at run time.
  prove spare <= waiting.size
  proof dues_are_floors_and_fractions(parts, whole)
  spec fractions = parts.sum(part => part.due % whole)
  prove liters * whole - parts.sum(part => part.due) == spare * whole - fractions
  prove if spare * whole < fractions { fractions / whole == spare and fractions % whole != 0 }
  prove if spare * whole > fractions { fractions / whole == spare - 1 and fractions % whole != 0 }

  for turn in 0..spare {
    invariant every later in turn..waiting.size {
      shares[waiting[later]] == parts[waiting[later]].due / whole
    }

    invariant every at in 0..parts.size {
      shares[at] == parts[at].due / whole + Int(waiting[..turn].has(at))
    }

    shares[waiting[turn]] += 1
  }

  shares
}

// What the part is owed that would get one more liter if the parts' sum were rounded up instead of
// down. It's none if the sum is a whole number.
pub fn next_in_line(parts: [Part], whole: Whole) -> Int? {
  claim (result is none) == (parts.sum(part => part.due) % whole == 0)

  proof dues_are_floors_and_fractions(parts, whole)
  fractions = parts.sum(part => part.due % whole)
  if fractions % whole == 0 { return none }
  parts[queue(parts, whole)[Int(fractions / whole)]].owed
}

// The positions of the parts that can be rounded up, with the most owed first. Ties keep their
// order.
fn queue(parts: [Part], whole: Whole) -> List<Int> {
  claim every at in result { 0 <= at < parts.size and parts[at].due % whole != 0 }
  claim every at, part in parts { part.due % whole == 0 or result.has(at) }
  claim result.all_distinct(at => at)
  claim every later in 0..result.size {
    every earlier in 0..later { is_ahead(parts, result[earlier], result[later]) }
  }

  claim parts.sum(part => part.due) <= (parts.sum(part => part.due / whole) + result.size) * whole

  var waiting = List<Int>()
  for at, part in parts {
    invariant every later in 0..waiting.size {
      every earlier in 0..later { waiting[earlier] < waiting[later] }
    }

    if part.due % whole != 0 { waiting.push(at) }
  }

  waiting.sort_by(at => -parts[at].owed)
  waiting
}

proof fn dues_are_floors_and_fractions(parts: [Part], whole: Whole) {
  claim parts.sum(part => part.due)
    == parts.sum(part => part.due / whole) * whole + parts.sum(part => part.due % whole)
}
