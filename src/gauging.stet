// Putting gauges on a network, taking them off, and keeping them true when junctions are hidden. No
// flow depends on a gauge.

part of networks

// Returns the gauges' names in order.
pub fn Network.gauge_names(self) -> List<Text> { @gauges.rows.keys().sorted() }

// Puts on a gauge that reads the level at a terminal.
pub fn Network.add_level_gauge(take self, name: Str, at: Str) -> Network fails Problem {
  @check_terminal(at)
  add_gauge(edit @gauges, name, Linear.level(at))
  self
}

// Puts on a gauge that reads the flow that enters this network at a terminal. It doesn't count
// whatever is joined or merged to that terminal later.
pub fn Network.add_intake_gauge(take self, name: Str, at: Str) -> Network fails Problem {
  @check_terminal(at)
  add_gauge(edit @gauges, name, @flows[at])
  self
}

// Renames gauges, given as (old, new). All change at once, so two can swap their names.
pub fn Network.rename_gauges(take self, changes: [(Text, Text)]) -> Network fails Problem {
  var moved = Map<Text, Linear>()
  for (name, _) in changes {
    if moved.has(name) { fail :gauge_repeated(name) }
    moved[name] = @gauges.remove(name) else fail :unknown_gauge(name)
  }

  for (name, new_name) in changes { add_gauge(edit @gauges, new_name, moved[name]) }
  self
}

pub fn Network.remove_gauges(take self, names: [Text]) -> Network fails Problem {
  for name in names {
    if not @gauges.rows.has(name) { fail :unknown_gauge(name) }
  }

  for name in names { _ = @gauges.remove(name) }
  self
}

pub fn Network.remove_all_gauges(take self) -> Network { Network { flows: @flows } }

fn add_gauge(edit gauges: Gauges, name: Str, take row: Linear) fails Problem {
  if gauges.rows.has(name) { fail :gauge_name_taken(name) }
  gauges.add(name, row)
}

// Adds another network's gauges. They're taken in order, so that a failure names the first clash.
fn add_gauges(edit gauges: Gauges, others: Gauges) fails Problem {
  for name in others.rows.keys().sorted() { add_gauge(edit gauges, name, others.rows[name]) }
}

// This was found by timing.
const work_per_reader = 8

// Rewrites the gauges so that they depend on none of the junctions that these steps eliminated.
//
// Each gauge could follow the steps as the flows did, which keeps the numbers short. But gauges
// gather at the last junctions, where they would all repeat the same work. So a step waits until
// the end if its work is out of proportion to the gauges that read its junction at first. That
// level is then worked out once, in terms of the terminals that are kept.
fn hide_from_gauges(edit gauges: Gauges, steps: [Step]) {
  budgets = steps.map(step => work_per_reader * (gauges.reader_count(step.name) + 1))
  var waiting = List<Step>(), awaited = Set<Text>()
  for at, step in steps {
    work = gauges.reader_count(step.name) * step.level.terms.size
    if awaited.has(step.name) or work > budgets[at] {
      awaited.extend(step.level.terms.keys())
      waiting.push(step)
    } else {
      gauges.substitute(step.name, step.level)
    }
  }

  // Each level depends only on those that were eliminated after it.
  var known = Map<Text, Linear>()
  for step in reverse waiting {
    level = step.level.with_levels(known)
    gauges.substitute(step.name, level)
    known[step.name] = level
  }
}
