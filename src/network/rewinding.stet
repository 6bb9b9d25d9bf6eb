// Takes a network back to an earlier day, in time that follows what has changed since, and puts
// the corrected one in its place. Only late lines need any of this.
//
// Nothing is ever removed, so an id means the same on every day. Before it was added, a well or a
// junction is piped nowhere, which leaves it out of every meter's tree.
part of network

data Setting { outlet: Id?, is_open: Bool, is_retired: Bool }

// How things stood at the start of a day, for all that changed during it.
pub type Undo { settings: List<(Id, Setting)> = [], rates: List<(Id, Liters?)> = [] }

pub fn Undo.new() -> Undo { Undo {} }

// Comes before each change to a node's valve or outlet.
fn Network.note_setting(edit self, id: Id) {
  claim identical(self, Network { ..old self, midnight_settings: @midnight_settings })

  if @midnight_settings.has(id) { return }
  node = @nodes[id]
  setting = Setting {
    outlet: node.outlet,
    is_open: node.is_open,
    is_retired: @retired.has(node.name),
  }

  @midnight_settings[id] = setting
}

// What it takes to undo today's lines so far.
pub fn Network.undo_of_today(self) -> Undo {
  Undo {
    settings: @midnight_settings.map((id, setting) => (id, setting)),
    rates: @tests_today.standing.map((id, _) => (id, @nodes[id].midnight_rate)),
  }
}

pub spec fn Network.is_at_midnight(self) -> Bool {
  @clock == 0 and @tests_today.standing.is_empty()
}

// The network as it was before today's first line.
pub fn Network.at_start_of_day(self) -> Network {
  claim result.is_at_midnight()

  var earlier = copy self
  earlier.start_next_day()
  earlier.rewind(@undo_of_today())
  earlier
}

// Goes from the end of a day back to its start.
pub fn Network.rewind(edit self, day: Undo) {
  proved require @is_at_midnight()
  claim @is_at_midnight()

  for (id, setting) in day.settings { @restore(id, setting) }
  for (id, rate) in day.rates {
    @nodes[id].rate = rate
    @nodes[id].midnight_rate = rate
  }
}

fn Network.restore(edit self, id: Id, setting: Setting) {
  proved require @is_at_midnight()
  claim @is_at_midnight()

  if not setting.is_retired {
    @retired.swap_remove(@nodes[id].name)
    @set_open(id, setting.is_open, 0)
  }

  if setting.outlet == @nodes[id].outlet { return }
  outlet = setting.outlet else return @unpipe(id)
  if @nodes[id].kind is :meter or @nodes[outlet].kind is :well { panic("it was once piped there") }
  @pipe(id, outlet, 0)
}

fn Network.unpipe(edit self, id: Id) {
  proved require @is_at_midnight()
  claim @is_at_midnight()

  former = @nodes[id].outlet else return
  @nodes[former].inlets_today[id] = no_minutes
  @changed_today.add(former)
  @nodes[id].outlet = none
}

// Takes on the tests, valves and pipes of the same network as late lines have corrected it.
pub fn Network.correct_to(edit self, take corrected: Network) {
  require corrected.nodes.size == @nodes.size
  require every at, node in @nodes {
    corrected.nodes[at].name == node.name and corrected.nodes[at].kind == node.kind
  }

  claim identical(self, corrected) and @has_meters_of(old self)

  self = corrected
}
