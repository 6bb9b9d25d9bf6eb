// Keeps each well's rate in step with the day's tests.
part of network

pub fn Network.record_test(edit self, well: Str, rate: Liters, verdict: Verdict) {
  claim if fails { identical(self, old self) }

  // An accepted test goes after the well's others of today. A rejected one strikes out all of those
  // that have its rate, and no others.
  claim if succeeds {
    @ids.get(well) is some(id)
      and @tests_today.of(id)
        == if verdict is :accepted {
          (old @tests_today).of(id) + [rate]
        } else {
          (old @tests_today).of(id).filter(other => other != rate)
        }
  }

  // Nothing changes but that well's tests and its rate.
  claim if succeeds {
    @ids.get(well) is some(id)
      and (old self).node(id) is some(node)
      and identical(self, Network {
        ..old self,
        nodes: (old @nodes).with_item_at(Int(id), Node { ..node, rate: @last_test(id) }),
        tests_today: @tests_today,
      })
      and every other: Id {
        other == id or @tests_today.of(other) == (old @tests_today).of(other)
      }
  }

  @update_rate(@find_well(well), rate, verdict)
}

// Takes all of a day's tests, as that day is gone through again.
pub fn Network.replay_tests(edit self, tests: DayTests) {
  for well, rates in tests.standing {
    for rate in rates { @update_rate(well, rate, :accepted) }
  }
}

fn Network.update_rate(edit self, well: Id, rate: Liters, verdict: Verdict) {
  edit node = @nodes[well]
  node.rate = @tests_today.record(well, rate, verdict) else node.midnight_rate
}

// The tests that stand at midnight are the ones that the next day begins with.
fn Network.forget_tests(edit self) {
  claim @tests_today.standing.is_empty() and @clock == old @clock
  claim @has_same_nodes(old self) and @has_same_valves(old self) and @has_same_pipes(old self)

  for well, _ in @tests_today.standing { @nodes[well].midnight_rate = @nodes[well].rate }
  @tests_today.clear()
}
