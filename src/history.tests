import random
import ./filter { Filter, feed }

const field = """
  2027-01-01 meter M
  2027-01-01 meter N
  2027-01-01 well A M
  2027-01-01 well B N
  2027-01-01 total M 10

  """

// The adjustments for these lines after `field`, and then the reason if one is refused.
fn adjusted(lines: [Str], late: Reach = 7) -> List<Text> {
  var filter = Filter.new(shows_junctions: false, late), printed = List<Text>()
  {
    for line in field.lines() + lines { filter.read_line("{line}\n", text => printed.push(text)) }

    filter.finish(text => printed.push(text))
  } catch BadLine(bad) {
    return printed.filter(text => text.contains(" adjust ")) + [bad.reason]
  }

  printed.filter(text => text.contains(" adjust "))
}

test "a late total keeps its place, and a new one goes after its day's others" {
  expect adjusted([
    "2027-01-04 late 2027-01-02 total N 3",
    "2027-01-04 late 2027-01-02 total M 4",
    "2027-01-04 late 2027-01-01 total N 5",
    "2027-01-04 late 2027-01-01 total M 6",
    "2027-01-04 late 2027-01-02 total N 7",
  ])
    == [
      "2027-01-04 adjust 2027-01-01 share A -4 via=M now=6",
      "2027-01-04 adjust 2027-01-01 share B +5 via=N now=5",
      "2027-01-04 adjust 2027-01-02 share B +7 via=N now=7",
      "2027-01-04 adjust 2027-01-02 share A +4 via=M now=4",
    ]
}

test "a late line reaches back just as many days as the option says" {
  expect adjusted(["2027-01-02 close", "2027-01-03 late 2027-01-01 total M 11"], late: 2)
    == ["2027-01-03 adjust 2027-01-01 share A +1 via=M now=11"]
  expect adjusted(["2054-05-18 late 2027-01-01 total M 11"], late: 9999)
    == ["2054-05-18 adjust 2027-01-01 share A +1 via=M now=11"]
  expect adjusted(["2054-05-19 late 2027-01-01 total M 11"], late: 9999)
    == ["2027-01-01 is too long before 2054-05-19 for --late 9999"]
  expect adjusted(["2027-01-02 late {each("2027-01-02", "2027-01-03")} total M 11"])
    == ["a late line has to be for a day before 2027-01-02"]
}

test "a late total needs a meter that was there that day" {
  expect adjusted(["2027-01-02 late 2027-01-01 total A 1"]) == ["'A' is a well, not a meter"]
  expect adjusted(["2027-01-02 late 2026-12-31 total M 1"])
    == ["'M' wasn't added until 2027-01-01T00:00"]
  expect adjusted(["2027-01-02T23:59 meter O", "2027-01-03 late 2027-01-02 total O 1"])
    == ["2027-01-03 adjust 2027-01-02 unallocated O +1 now=1"]
}

test "a closed day takes no late lines" {
  expect adjusted(["2027-01-02 close", "2027-01-02 late 2027-01-01 total M 1"])
    == ["2027-01-02 is already closed"]
}

test "only the days within reach are kept" {
  var history = History.new(3)
  first = time.Date.of(2027, 1, 1) else panic("that's a date")
  for day in 1..=31 {
    history.end_day(first.with_day(day), Network.new())
    expect history.past.size == min(day, 3)
  }
}

// Two more lines put wells A and B behind M, where B tested at 10 a day.
const pair: List<Text> = ["2027-01-01 route B M", "2027-01-01 test B 10 accepted"]

fn adjusted_pair(lines: [Str], late: Reach = 7) -> List<Text> {
  adjusted(pair.map(line => line[..]) + lines, late)
}

fn a_gets(liters: Int, was: Int, date: Str, then: Str) -> List<Text> {
  (for_a, for_b) = if liters > was { ("+", "-") } else { ("-", "+") }
  change = (liters - was).abs()
  [
    "{date} adjust {then} share A {for_a}{change} via=M now={liters}",
    "{date} adjust {then} share B {for_b}{change} via=M now={10 - liters}",
  ]
}

test "a late test goes after its day's others, whatever its time" {
  expect adjusted_pair([
    "2027-01-01T18:00 test A 10 accepted",
    "2027-01-02 late 2027-01-01T20:00 test A 90 accepted",
    "2027-01-02 late 2027-01-01T06:00 test A 40 accepted",
  ]) == a_gets(8, was: 5, "2027-01-02", "2027-01-01")
}

test "a rejection strikes out every test of that date and rate, back to one that's out of reach" {
  lines = [
    "2027-01-01 test A 10 accepted",
    "2027-01-05 test A 40 accepted",
    "2027-01-05 test A 40 accepted",
    "2027-01-05 total M 10",
    "2027-01-06 late 2027-01-05 test A 40 accepted",
    "2027-01-06 late 2027-01-05 test A 40 rejected",
  ]
  expect adjusted_pair(lines, late: 1) == a_gets(5, was: 8, "2027-01-06", "2027-01-05")
}

test "a well whose only test is struck out is untested again" {
  expect adjusted_pair(["2027-01-02 late 2027-01-01 test B 10 rejected"])
    == a_gets(5, was: 0, "2027-01-02", "2027-01-01")
}

test "a rejection needs a test of that well, date and rate that still stands" {
  (then, well, rate) = each(
    ("2027-01-02", "B", 10),
    ("2027-01-01", "A", 10),
    ("2027-01-01", "B", 11),
    ("2027-01-01", "B", 12),
    ("2027-01-01", "B", 13),
  )
  expect adjusted_pair([
    "2027-01-01 test B 12 rejected",
    "2027-01-01 test B 13 accepted",
    "2027-01-03 late 2027-01-01 test B 13 rejected",
    "2027-01-03 late {then} test {well} {rate} rejected",
  ]) == ["'{well}' has no accepted test of {rate} on {then} to strike out"]
}

test "a late test needs a well that was there that day" {
  expect adjusted(["2027-01-02 late 2027-01-01 test M 1 accepted"])
    == ["'M' is a meter, not a well"]
  expect adjusted(["2027-01-02 well C M", "2027-01-02 late 2027-01-01 test C 1 accepted"])
    == ["'C' wasn't added until 2027-01-02T00:00"]
  expect adjusted([
    "2027-01-02T12:00 well C M",
    "2027-01-03 late 2027-01-02T06:00 test C 1 accepted",
  ]).is_empty()
}

test "a late change goes after those of its own minute, and before later ones" {
  lines = ["2027-01-01 test A 10 accepted", "2027-01-01T06:00 open B"]
  expect adjusted_pair([lines[0], lines[1], "2027-01-02 late 2027-01-01T06:00 shut B"])
    == a_gets(8, was: 5, "2027-01-02", "2027-01-01")
  expect adjusted_pair([lines[0], lines[1], "2027-01-02 late 2027-01-01T05:59 shut B"]).is_empty()
}

test "a late change can't use a name before the minute when it's added" {
  (line, problem) = each(
    ("shut J", "'J' wasn't added until 2027-01-02T12:00"),
    ("open J", "'J' wasn't added until 2027-01-02T12:00"),
    ("route J M", "on 2027-01-02, there's no well, junction or meter named 'J'"),
    ("route A J", "on 2027-01-02, there's no well, junction or meter named 'J'"),
  )
  added = "2027-01-02T12:00 junction J M"
  expect adjusted([added, "2027-01-03 late 2027-01-02T11:59 {line}"]) == [problem]
  expect adjusted([added, "2027-01-03 late 2027-01-02T12:00 {line}"]).is_empty()
}

test "a late routing of the wrong kinds is refused as it comes" {
  (line, problem) = each(
    ("route A B", "'B' is a well, so nothing can flow into it"),
    ("route M N", "'M' is a meter, which ends its network and can't be routed"),
    ("route A X", "there's no well, junction or meter named 'X'"),
  )
  expect adjusted(["2027-01-02 late 2027-01-01 {line}", "nonsense"]) == ["on 2027-01-01, {problem}"]
}

test "a late routing is judged with today's lines, and later lines are judged with it" {
  (j, k) = ("2027-01-01 junction J M", "2027-01-01 junction K M")
  (today, late) = ("2027-01-02 route K J", "2027-01-02 late 2027-01-01 route J K")
  undo = "2027-01-02 late 2027-01-01 route J M"
  expect adjusted([j, k, today, late, undo]) == ["today, routing 'K' into 'J' would make a loop"]
  expect adjusted([j, k, late, today]) == ["routing 'K' into 'J' would make a loop"]
  expect adjusted([j, k, late, undo, today]).is_empty()
}

// A line of junctions from J1 to J{count} is put behind N, and then `lines` follow.
fn adjusted_chain(count: Int, lines: [Str]) -> List<Text> {
  chain = List.filled_by(count, n => {
    "2027-01-01 junction J{n + 1} {if n == 0 { "N" } else { "J{n}" }}"
  })

  adjusted(chain.map(line => line[..]) + lines)
}

const too_deep = "the network behind 'N' is more than 4096 levels deep"

test "a late routing or total that makes a past day too deep is refused as it comes" {
  (route, total) = ("late 2027-01-01T12:00 route B J4095", "late 2027-01-02 total N 1")
  undo = "2027-01-03 late 2027-01-01T12:00 route B N"
  (first, second) = each((route, total), (total, route))
  expect adjusted_chain(4095, ["2027-01-03 {first}", "2027-01-03 {second}", undo])
    == ["on 2027-01-02, {too_deep}"]
}

test "a day of the greatest depth can be adjusted" {
  lines = ["2027-01-01 total N 1", "2027-01-02 late 2027-01-01 route B J4094"]
  path = List.filled_by(4094, n => "J{n + 1}").join("/")
  expect adjusted_chain(4094, lines) == [
    "2027-01-02 adjust 2027-01-01 share B -1 via=N now=0",
    "2027-01-02 adjust 2027-01-01 share B +1 via=N/{path} now=1",
  ]
}

test "a day that's refused as it closes prints no adjustments" {
  expect adjusted_chain(4095, [
    "2027-01-02 total N 1",
    "2027-01-02 late 2027-01-01 total M 11",
    "2027-01-02 late 2027-01-01 route B J4095",
  ]) == [too_deep]
}

// A line of junctions from `{name}1` to `{name}{levels}`, or else a well or a meter.
data Piece { name: Text, levels: Int }

// The two long lines, a meter and the well just fit in 4,096 levels.
const pieces: List<Piece> = [
  Piece { name: "M", levels: 1 },
  Piece { name: "N", levels: 1 },
  Piece { name: "P", levels: 2047 },
  Piece { name: "Q", levels: 2047 },
  Piece { name: "R", levels: 1 },
  Piece { name: "W", levels: 1 },
]

fn Piece.at(self, level: Int) -> Text { "{@name}{level}" }

// From a half of a day on, one piece flows into an earlier one, so there are no loops.
data Move { half: Int, piece: Int, outlet: Int }

fn drawn_move(edit rng: random.Rng, half: Int) -> Move {
  piece = 2 + rng.below(4)
  Move { half, piece, outlet: if rng.below(3) > 0 { piece - 1 } else { rng.below(piece) } }
}

fn Move.line(self) -> Text {
  (from, to) = (pieces[@piece], pieces[@outlet])
  "2027-01-0{1 + @half / 2}T{if @half % 2 == 0 { "00" } else { "12" }}:00 "
    + "route {from.at(1)} {to.at(to.levels)}"
}

// The meter that a piece leads to in that half of a day, and the level of its far end.
fn depth_of(piece: Int, half: Int, moves: [Move]) -> (Int, Int) {
  if piece < 2 { return (piece, 1) }
  made = moves.filter(move => move.piece == piece and move.half <= half)
  (meter, level) = depth_of(made.sorted_by(move => move.half).last()?.outlet else 0, half, moves)
  (meter, level + pieces[piece].levels)
}

fn is_too_deep(day: Int, meter: Int, moves: [Move]) -> Bool {
  [day * 2, day * 2 + 1].any(half => [2, 3, 4, 5].any(piece => {
    (reached, level) = depth_of(piece, half, moves)
    reached == meter and level > 4096
  }))
}

test "a late line is refused just when it would put a total behind too many levels" {
  set_time_limit(120s)
  var rng = random.new(u64(each(0..30))), filter = Filter.new(shows_junctions: false, late: 7)
  for at, piece in pieces {
    for level in 1..=piece.levels {
      outlet = if level == 1 { "M1" } else { piece.at(level - 1) }
      _ = feed(
        edit filter,
        "2027-01-01 " + match at {
          0..=1 => "meter {piece.at(1)}"
          2..=4 => "junction {piece.at(level)} {outlet}"
          else => "well {piece.at(1)} {outlet}"
        },
      )
    }
  }

  var moves = List.filled_by(6, half => drawn_move(edit rng, half)), totals = List<(Int, Int)>()
  for move in moves { _ = feed(edit filter, move.line()) }
  _ = feed(edit filter, "2027-01-04 shut W1")
  for _ in 0..20 {
    (move, day, meter) = (drawn_move(edit rng, rng.below(6)), rng.below(3), rng.below(2))
    (line, new_moves, new_totals) = if rng.below(3) > 0 {
      (move.line(), moves + [move], totals)
    } else {
      ("2027-01-0{1 + day} total {pieces[meter].at(1)} 5", moves, totals + [(day, meter)])
    }

    var next = copy filter
    if new_totals.any(total => is_too_deep(total.0, total.1, new_moves)) {
      expect feed(edit next, "2027-01-04 late {line}") fails BadLine { .. }
    } else {
      _ = feed(edit next, "2027-01-04 late {line}")
      filter = next
      moves = new_moves
      totals = new_totals
    }
  }

  filter.finish(_ => {})
}

// By the third day B is owed more than A, so dividing the first day again gives B its liter.
const spare_liter: List<Text> = [
  "2027-01-01 well C M",
  "2027-01-01 well D M",
  "2027-01-01 shut C",
  "2027-01-01 shut D",
  "2027-01-01 test A 10 accepted",
  "2027-01-02 total M 1",
  "2027-01-03 shut A",
  "2027-01-03 open D",
  "2027-01-03 test D 90 accepted",
  "2027-01-03 total M 1",
]

fn adjusted_spare_liter(lines: [Str]) -> List<Text> {
  late = lines.map(line => "2027-01-04 late 2027-01-02{line}")
  adjusted_pair((spare_liter + late).map(line => line[..]))
}

test "a total that no correction affects keeps its spare liter, though the carries have moved" {
  expect adjusted_spare_liter(
    each<List<Str>>(
      [" total M 1"],
      [" total M 2", " total M 1"],
      [" test A 10 accepted"],
      [" test A 11 accepted", " test A 11 rejected"],
      [" test C 50 accepted"],
      [" route C N"],
      ["T06:00 shut A", "T06:00 open A"],
    )
  ).is_empty()
}

test "a total that's affected is divided by the carries as they now stand" {
  expect adjusted_spare_liter(["T06:00 shut M", "T07:00 open M"]) == [
    "2027-01-04 adjust 2027-01-02 share A -1 via=M now=0",
    "2027-01-04 adjust 2027-01-02 share B +1 via=M now=1",
  ]
}

// B is shut from the start, and retired at 06:00 on the second day and again on the third.
const plugged: List<Text> = [
  "2027-01-01 test A 10 accepted",
  "2027-01-01 shut B",
  "2027-01-02T06:00 retire B",
  "2027-01-02 total M 10",
  "2027-01-03T12:00 retire B",
  "2027-01-03 total M 10",
]

fn adjusted_plugged(line: Str, late: Reach = 7) -> List<Text> {
  adjusted_pair(plugged.map(text => text[..]) + [line], late)
}

const was_retired = "'B' was retired at 2027-01-02T06:00, so it can't be opened from then on"

test "a late opening is refused from the minute of a well's first retirement" {
  when = each("2027-01-02T06:00", "2027-01-02T06:01", "2027-01-03", "2027-01-03T12:00")
  expect adjusted_plugged("2027-01-04 late {when} open B") == [was_retired]
}

test "a retirement that's out of reach still bars a late opening" {
  expect adjusted_plugged("2028-01-02 late 2028-01-01 open B", late: 1) == [was_retired]
}

test "an earlier late opening lasts until the retirement, and the well's figure is adjusted" {
  expect adjusted_plugged("2027-01-04 late 2027-01-02 open B")
    == a_gets(8, was: 10, "2027-01-04", "2027-01-02")
  expect adjusted_plugged("2027-01-04 late 2027-01-02T05:59 open B").is_empty()
}

test "no other late line brings a retired well back" {
  line = each("shut B", "route B M", "route B N", "test B 90 accepted", "open M")
  expect adjusted_plugged("2027-01-04 late 2027-01-03 {line}").is_empty()
}

test "a plugging that's reported late takes back the well's liters, though it's now retired" {
  (shut, retire) = ("2027-01-02 late 2027-01-01T06:00 shut B", "2027-01-02 retire B")
  (first, second) = each((shut, retire), (retire, shut))
  expect adjusted_pair(["2027-01-01 test A 10 accepted", first, second])
    == a_gets(8, was: 5, "2027-01-02", "2027-01-01")
}

// An ordinary line for a day, which may well be a bad one. Names ending in 2 start out unused.
fn drawn_line(edit rng: random.Rng, date: time.Date) -> Text {
  (well, junction) = ("W{rng.below(3)}", "J{rng.below(3)}")
  meter = if rng.below(2) == 0 { "M" } else { "N" }
  source = if rng.below(2) == 0 { well[..] } else { junction[..] }
  outlet = if rng.below(2) == 0 { meter[..] } else { "J{rng.below(3)}" }
  now = "{date}T{(rng.below(4) * 6).zero_pad(2)}:00"
  match rng.below(30) {
    0 => "{now} retire {well}"
    1 => "{now} well {well} {outlet}"
    2 => "{now} junction {junction} {outlet}"
    3..=5 => "{now} shut {source}"
    6..=9 => "{now} open {source}"
    10..=15 => "{now} route {source} {outlet}"
    16..=20 => "{date} test {well} {rng.below(3)} accepted"
    21..=23 => "{date} test {well} {rng.below(3)} rejected"
    else => "{date} total {meter} {rng.below(30)}"
  }
}

test "a stream that's accepted gives the same output with any larger DAYS" (seed: u64) {
  set_time_limit(120s)
  var rng = random.new(seed), date = time.Date.of(2027, 1, 1) else panic("that's a date")
  reach = 1 + rng.below(4)
  var filter = Filter.new(shows_junctions: true, late: reach)
  var larger = [reach + 1, 9999].map(late => Filter.new(shows_junctions: true, late))
  var lines = [
    "meter M", "meter N", "junction J0 M", "junction J1 J0", "well W0 J1", "well W1 M",
  ].map(line => "{date} {line}")

  for _ in 0..200 {
    if rng.below(8) == 0 {
      date = date.plus_days(1 + rng.below(2)) else panic("the run is short")
    }

    then = date.plus_days(-1 - rng.below(reach)) else panic("the run is short")
    lines.push(
      if rng.below(3) == 0 {
        "{date} late {drawn_line(edit rng, then)}"
      } else {
        drawn_line(edit rng, date)
      }
    )
  }

  for line in lines + ["{date} close"] {
    // A line that's refused is left out of the stream.
    var next = copy filter
    printed = feed(edit next, line) catch BadLine(_) { continue }
    filter = next
    for edit other in larger { expect feed(edit other, line) == printed }
  }
}
