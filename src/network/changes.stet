// Applies a day's changes, and starts the next day.
//
// A change is recorded as lasting until midnight, so a day can be traced at any point, and a later
// change overwrites the rest of it. Changes have to come in the order of their times.
part of network

pub fn Network.apply(edit self, change: Change, minute: Minute) {
  proved require minute >= @clock
  claim @clock <= minute
  claim if fails { identical(self, old self) }
  claim if succeeds { @has_taken(change, minute, old self) }
  claim identical(@tests_today, old @tests_today)
  claim every at, node in old @nodes { @nodes[at].midnight_rate == node.midnight_rate }

  // Only its own line retires a well, and no change brings one back, even for a minute.
  claim if succeeds {
    every well: Text {
      @retired.has(well) == ((old @retired).has(well) or change == :retire(well))
    }
  }

  claim if succeeds and change is :retire(well) { @is_plugged(well, minute) }
  claim every well: Text {
    every start in 0..minutes_per_day {
      if (old self).is_plugged(well, start) { @is_plugged(well, start) }
    }
  }

  match change {
    :add_meter(name) => _ = @add(name, :meter)
    :add_junction(name, outlet) => @add_piped(name, :junction, outlet, minute)
    :add_well(name, outlet) => @add_piped(name, :well, outlet, minute)
    :route(name, outlet) => @reroute(name, outlet, minute)
    :shut(name) => @set_open(@find(name), false, minute)
    :open(name) => {
      if @retired.has(name) { fail bad_line("'{name}' is retired, so it can't be opened") }
      @set_open(@find(name), true, minute)
    }
    :retire(well) => {
      @set_open(@find_well(well), false, minute)
      @retired.add(well)
    }
  }
}

fn Network.add(edit self, name: Str, kind: Kind) -> Id {
  claim @clock == old @clock
  claim if fails {
    identical(self, old self)
  } else {
    @ids.get(name) == result
      and @has_added(name, kind, old self)
      and @has_set_open(name, true, 0, old self)
      and @has_same_pipes(old self)
  }

  proof minutes.all_day_has_every_minute()
  if @ids.has(name) { fail bad_line("the name '{name}' is already in use") }
  @nodes.push(Node { name, kind })
  id = Id.at(@nodes, @nodes.size - 1)
  @ids[name] = id
  id
}

fn Network.add_piped(edit self, name: Str, kind: Kind, outlet_name: Str, minute: Minute) {
  proved require minute >= @clock and kind is not :meter
  claim @clock <= minute
  claim if fails {
    identical(self, old self)
  } else {
    @has_added(name, kind, old self)
      and @has_set_open(name, true, 0, old self)
      and @has_piped(name, outlet_name, minute, old self)
  }

  outlet = @find_outlet(outlet_name)
  id = @add(name, kind)
  @pipe(id, outlet, minute)
}

fn Network.reroute(edit self, name: Str, outlet_name: Str, minute: Minute) {
  proved require minute >= @clock

  (id, outlet) = @find_route(name, outlet_name)
  if @leads_to(outlet, id) {
    fail bad_line("routing '{name}' into '{outlet_name}' would make a loop")
  }

  @pipe(id, outlet, minute)
}

fn Network.leads_to(self, start: Id, target: Id) -> Bool {
  var at = start
  while at != target { at = @nodes[at].outlet else return false }
  true
}

fn Network.pipe(edit self, id: Id, outlet: Id, minute: Minute) {
  proved require minute >= @clock
  proved require @node(id) is some(from) and from.kind is not :meter
  proved require @node(outlet) is some(to) and to.kind is not :well
  claim @clock == minute and @has_same_nodes(old self) and @has_same_valves(old self)
  claim every other: Id {
    every place: Id {
      every at in 0..minutes_per_day {
        @is_piped(other, place, at)
          == if other == id and at >= minute {
            place == outlet
          } else {
            (old self).is_piped(other, place, at)
          }
      }
    }
  }

  proof minutes.all_day_has_every_minute()
  @note_setting(id)
  if @nodes[id].outlet is some(former) {
    @nodes[former].inlets_today[id].set_from(minute, false)
    @changed_today.add(former)
  }

  prove every other: Id {
    every place: Id {
      every at in 0..minutes_per_day {
        @is_piped(other, place, at)
          == ((other != id or at < minute) and (old self).is_piped(other, place, at))
      }
    }
  }

  spec unpiped = self
  @nodes[id].outlet = outlet
  @nodes[outlet].inlets_today.get_or_insert(id, no_minutes).set_from(minute, true)
  prove every other: Id {
    every place: Id {
      every at in 0..minutes_per_day {
        @is_piped(other, place, at)
          == ((other == id and place == outlet and at >= minute)
            or unpiped.is_piped(other, place, at))
      }
    }
  }

  @changed_today.add(outlet)
  @clock = proof_only(minute)
  prove every other: Id {
    @outlet_now(other) == if other == id { some(outlet) } else { (old self).outlet_now(other) }
  }

  prove every place: Id {
    @changed_today.has(place)
      == ((old @changed_today).has(place) or place == outlet or (old self).outlet_now(id) == place)
  }
}

fn Network.set_open(edit self, id: Id, is_open: Bool, minute: Minute) {
  proved require minute >= @clock
  proved require if is_open { @node(id) is some(node) and not @retired.has(node.name) }
  claim @clock == minute and @has_same_nodes(old self) and @has_same_pipes(old self)
  claim @node(id) is some(node) and @has_set_open(node.name, is_open, minute, old self)

  @note_setting(id)
  @nodes[id].is_open = is_open
  @nodes[id].open_today.set_from(minute, is_open)
  @changed_today.add(id)
  @clock = proof_only(minute)
}

// Forgets the day's history. What's open and piped at midnight stays so.
pub fn Network.start_next_day(edit self) {
  claim @clock == 0 and @tests_today.standing.is_empty()
  claim @has_same_nodes(old self)
  claim every well in old @retired { @is_plugged(well, 0) }

  // The new day is all as the last minute of the old one was.
  claim every id: Id {
    every minute in 0..minutes_per_day {
      @is_open_at(id, minute) == (old self).is_open_at(id, minutes_per_day - 1)
    }
  }

  claim every id: Id {
    every outlet: Id {
      every minute in 0..minutes_per_day {
        @is_piped(id, outlet, minute) == (old self).is_piped(id, outlet, minutes_per_day - 1)
      }
    }
  }

  proof minutes.all_day_has_every_minute()
  changed = replace(edit @changed_today, Set())
  for id in changed {
    invariant @nodes.size == old @nodes.size
    invariant every at, node in @nodes {
      identical(node, Node {
        ..(old @nodes)[at],
        open_today: node.open_today,
        inlets_today: node.inlets_today,
      })
    }

    invariant every other: Id {
      if _rest.has(other) or not changed.has(other) {
        identical(@node(other), (old self).node(other))
      }
    }

    invariant every done in changed {
      every minute in 0..minutes_per_day {
        _rest.has(done)
          or @is_open_at(done, minute) == (old self).is_open_at(done, minutes_per_day - 1)
      }
    }

    invariant every done in changed {
      every inlet: Id {
        every minute in 0..minutes_per_day {
          _rest.has(done)
            or @is_piped(inlet, done, minute)
              == (old self).is_piped(inlet, done, minutes_per_day - 1)
        }
      }
    }

    former = @nodes[id].inlets_today
    var inlets = Map<Id, Minutes>()
    for inlet, _ in former {
      invariant every other: Id {
        inlets.has(other)
          == (not _rest.has(other) and (old self).is_piped(other, id, minutes_per_day - 1))
      }

      invariant every _, joined in inlets { joined == all_day }

      if @nodes[inlet].outlet == id { inlets[inlet] = all_day }
    }

    edit node = @nodes[id]
    node.inlets_today = inlets
    node.open_today = if node.is_open { all_day } else { no_minutes }
  }

  @midnight_settings = Map()
  @clock = proof_only(0)
  @forget_tests()
}
