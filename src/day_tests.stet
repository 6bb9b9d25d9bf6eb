// One day's well tests. The network has today's, and the history has those of each past day.
import ./entries { Liters, Verdict }
import ./network { Id }

// The accepted tests that haven't been struck out, with each well's in their order.
pub type DayTests { pub readonly standing: Map<Id, List<Liters>> = Map() }

pub spec fn DayTests.of(self, well: Id) -> [Liters] { @standing.get(well) else [] }

pub fn DayTests.new() -> DayTests { DayTests {} }

pub fn DayTests.has(self, well: Id, rate: Liters) -> Bool {
  @standing.get(well) is some(rates) and rates.has(rate)
}

// An accepted test goes after the well's others. A rejected one strikes out all that have its rate.
// Returns the well's last test that then stands.
pub fn DayTests.record(edit self, well: Id, rate: Liters, verdict: Verdict) -> ignorable Liters? {
  edit rates = @standing.get_or_insert(well, [])
  match verdict {
    :accepted => rates.push(rate)
    :rejected => rates.retain(other => other != rate)
  }

  rates.last()
}

pub fn DayTests.clear(edit self) { @standing.clear() }
