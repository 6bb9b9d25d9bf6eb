// One day's changes and totals, kept so that late lines can correct them and the day can be gone
// through again.
import ./adjustments
import ./day_tests { DayTests }
import ./divisions { Total }
import ./entries { Change, Liters, Minute }
import ./network { DeepMeters, Network }
import ./sharing { Carries }

// A Change that owns its names. A rewound network still has all its nodes, so an addition is kept
// as what it does to a node that's already there.
type KeptChange =
  | route(name: Text, outlet: Text)
  | shut(name: Text)
  | open(name: Text)
  | retire(well: Text)

fn keep(change: Change) -> KeptChange {
  match change {
    :route(name, outlet) | :add_junction(name, outlet) | :add_well(name, outlet) =>
      :route(name, outlet)
    :shut(name) => :shut(name)
    :open(name) | :add_meter(name) => :open(name)
    :retire(well) => :retire(well)
  }
}

fn KeptChange.borrowed(self) -> Change {
  match self {
    :route(name, outlet) => :route(name, outlet)
    :shut(name) => :shut(name)
    :open(name) => :open(name)
    :retire(well) => :retire(well)
  }
}

data TimedChange { minute: Minute, change: KeptChange }

pub type Record {
  changes: List<TimedChange> = [],
  pub totals: Map<Text, Total> = Map(),  // By meter, in the order in which they're divided.
}
  claim every later in 0..@changes.size {
    every earlier in 0..later { @changes[earlier].minute <= @changes[later].minute }
  }

// The time of the day's latest change.
pub spec fn Record.clock(self) -> Int { @changes.last()?.minute else 0 }

// What the day's totals have added to the well's carry.
pub spec fn Record.carried(self, well: Str) -> Int {
  @totals.values().sum(total => total.carried(well))
}

pub fn Record.new() -> Record { Record {} }

// The change goes after all those at or before its minute.
pub fn Record.add_change(edit self, change: Change, minute: Minute) {
  claim @clock() == max((old self).clock(), minute)

  at = @changes.partition_point(earlier => earlier.minute <= minute)
  @changes.insert(at, TimedChange { minute, change: keep(change) })
}

// Replaces the meter's total in its place, or else adds one after the others.
pub fn Record.set_total(edit self, meter: Str, liters: Liters) {
  claim every well: Text { @carried(well) == (old self).carried(well) }

  @totals.get_or_insert(meter, Total { liters }).liters = liters
}

// Takes the network from the end of the day before to the end of this one, which had `tests`.
pub fn Record.replay(self, tests: DayTests, edit network: Network, edit deep_meters: DeepMeters) {
  claim network.clock <= @clock()

  // Whatever late lines have put in the day, a well is shut from its retirement on.
  claim every well in (old network).retired { network.is_plugged(well, 0) }
  claim if succeeds {
    every timed in @changes {
      if timed.change is :retire(well) { network.is_plugged(well, timed.minute) }
    }
  }

  network.start_next_day()
  for at, timed in @changes {
    invariant every done in @changes[..at] {
      if done.change is :retire(well) { network.is_plugged(well, done.minute) }
    }

    change = timed.change.borrowed()
    network.apply(change, timed.minute)
    deep_meters.note(change, network)
  }

  network.replay_tests(tests)
}

// Divides again each of the day's totals that's affected, and prints what changed. The writer has
// the network as it ended this day.
pub fn Record.adjust<E>(
  edit self,
  writer: adjustments.Writer,
  edit carries: Carries,
  print: fn(Str) fails E,
) {
  claim every well: Text {
    carries.of(well) - @carried(well) == (old carries).of(well) - (old self).carried(well)
  }

  for meter, edit total in @totals {
    tree = writer.network.trace(writer.network.find_meter(meter))
    if not total.is_affected(tree) { continue }
    before = total.divide_again(tree, edit carries)
    writer.write(before, total.division else panic("it's just been divided"), print)
  }
}
