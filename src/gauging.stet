// Putting gauges on a network, and taking them off. No flow depends on a gauge.

part of networks

// Returns the gauges' names in order.
pub fn Network.gauge_names(self) -> List<Text> { @gauges.rows.keys().sorted() }

// Puts on a gauge that reads the level at a terminal.
pub fn Network.add_level_gauge(take self, name: Str, at: Str) -> Network fails Problem {
  @check_terminal(at)
  add_gauge(edit @gauges, name, Linear.level(at))
  self
}

// Puts on a gauge that reads the flow that enters this network at a terminal. It doesn't count
// whatever is joined or merged to that terminal later.
pub fn Network.add_intake_gauge(take self, name: Str, at: Str) -> Network fails Problem {
  @check_terminal(at)
  add_gauge(edit @gauges, name, @flows[at])
  self
}

// Renames gauges, given as (old, new). All change at once, so two can swap their names.
pub fn Network.rename_gauges(take self, changes: [(Text, Text)]) -> Network fails Problem {
  var moved = Map<Text, Linear>()
  for (name, _) in changes {
    if moved.has(name) { fail :gauge_repeated(name) }
    moved[name] = @gauges.remove(name) else fail :unknown_gauge(name)
  }

  for (name, new_name) in changes { add_gauge(edit @gauges, new_name, moved[name]) }
  self
}

pub fn Network.remove_gauges(take self, names: [Text]) -> Network fails Problem {
  for name in names {
    if not @gauges.rows.has(name) { fail :unknown_gauge(name) }
  }

  for name in names { _ = @gauges.remove(name) }
  self
}

pub fn Network.remove_all_gauges(take self) -> Network { Network { flows: @flows } }

fn add_gauge(edit gauges: Gauges, name: Str, take row: Linear) fails Problem {
  if gauges.rows.has(name) { fail :gauge_name_taken(name) }
  gauges.add(name, row)
}

// Adds another network's gauges. They're taken in order, so that a failure names the first clash.
fn add_gauges(edit gauges: Gauges, others: Gauges) fails Problem {
  for name in others.rows.keys().sorted() { add_gauge(edit gauges, name, others.rows[name]) }
}
