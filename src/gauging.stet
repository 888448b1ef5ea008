// Putting gauges on a network, taking them off, and keeping them true when junctions are hidden. No
// flow depends on a gauge.

part of networks

// Returns the gauges' names in order.
pub fn Network.gauge_names(self) -> List<Text> {
  claim every gauge: Text { result.has(gauge) == @has_gauge(gauge) }
  claim every j in 0..result.size {
    every i in 0..j { result[i] < result[j] }
  }

  @gauges.rows.keys().sorted()
}

// Puts on a gauge that reads the level at a terminal.
pub fn Network.add_level_gauge(take self, name: Str, at: Str) -> Network fails Problem {
  spec was = old self

  claim succeeds == (was.has(at) and not was.has_gauge(name))
  claim if succeeds { result.adds_gauge(name, was) }
  claim if succeeds {
    every levels: Amounts { result.reading(name, levels) == levels.at(at) }
  }

  @check_terminal(at)
  add_gauge(edit @gauges, name, Linear.level(at))
  self
}

// Puts on a gauge that reads the flow that enters this network at a terminal. It doesn't count
// whatever is joined or merged to that terminal later.
pub fn Network.add_intake_gauge(take self, name: Str, at: Str) -> Network fails Problem {
  spec was = old self

  claim succeeds == (was.has(at) and not was.has_gauge(name))
  claim if succeeds { result.adds_gauge(name, was) }
  claim if succeeds {
    every levels: Amounts { result.reading(name, levels) == was.flow_at(at, levels) }
  }

  @check_terminal(at)
  add_gauge(edit @gauges, name, @flows[at])
  self
}

// Renames gauges, given as (old, new). All change at once, so two can swap their names.
pub fn Network.rename_gauges(take self, changes: [(Text, Text)]) -> Network fails Problem {
  spec was = old self

  claim if succeeds { result.has_flows_of(was) }
  claim if succeeds {
    every change in changes {
      result.has_gauge(change.1) and every levels: Amounts {
        result.reading(change.1, levels) == was.reading(change.0, levels)
      }
    }
  }

  // The other gauges stay as they are, and there are no more.
  claim if succeeds {
    every gauge: Text, levels: Amounts {
      if was.has_gauge(gauge) and every change in changes { change.0 != gauge } {
        result.has_gauge(gauge) and result.reading(gauge, levels) == was.reading(gauge, levels)
      } else {
        result.has_gauge(gauge) == any change in changes { change.1 == gauge }
      }
    }
  }

  var moved = Map<Text, Linear>()
  for at, (name, _) in changes {
    invariant identical(@flows, was.flows)
    invariant every gauge: Text {
      moved.has(gauge) == any change in changes[..at] { change.0 == gauge }
    }

    invariant every gauge: Text {
      if moved.has(gauge) {
        identical(moved.get(gauge), was.gauges.rows.get(gauge)) and not @gauges.rows.has(gauge)
      } else {
        identical(@gauges.rows.get(gauge), was.gauges.rows.get(gauge))
      }
    }

    if moved.has(name) { fail :gauge_repeated(name) }
    moved[name] = @gauges.remove(name) else fail :unknown_gauge(name)
  }

  spec rest = @gauges.rows
  for at, (name, new_name) in changes {
    invariant identical(@flows, was.flows)
    invariant every change in changes[..at] {
      @gauges.rows.has(change.1)
        and identical(@gauges.rows.get(change.1), was.gauges.rows.get(change.0))
    }

    invariant every gauge: Text {
      identical(@gauges.rows.get(gauge), rest.get(gauge))
        or (not rest.has(gauge) and any change in changes[..at] { change.1 == gauge })
    }

    invariant every terminal: Text { @flows.has(terminal) or @gauges.ignore(terminal) }

    add_gauge(edit @gauges, new_name, moved[name])
  }

  @gauges.free_spare_room()
  self
}

pub fn Network.remove_gauges(take self, names: [Text]) -> Network fails Problem {
  spec was = old self

  claim succeeds == every name in names { was.has_gauge(name) }
  claim if succeeds { result.has_flows_of(was) }
  claim if succeeds {
    every gauge: Text {
      result.has_gauge(gauge) == (was.has_gauge(gauge) and not names.has(gauge))
    }
  }

  claim if succeeds {
    every gauge: Text, levels: Amounts {
      names.has(gauge) or result.reading(gauge, levels) == was.reading(gauge, levels)
    }
  }

  for name in names {
    if not @gauges.rows.has(name) { fail :unknown_gauge(name) }
  }

  for at, name in names {
    invariant identical(@flows, was.flows)
    invariant every gauge: Text {
      if names[..at].has(gauge) {
        not @gauges.rows.has(gauge)
      } else {
        identical(@gauges.rows.get(gauge), was.gauges.rows.get(gauge))
      }
    }

    _ = @gauges.remove(name)
  }

  @gauges.free_spare_room()
  self
}

pub fn Network.remove_all_gauges(take self) -> Network {
  claim result.has_flows_of(old self) and every gauge: Text { not result.has_gauge(gauge) }

  Network { flows: @flows, room: @room }
}

fn add_gauge(edit gauges: Gauges, name: Str, take row: Linear) fails Problem {
  spec was = old gauges

  claim succeeds == not was.rows.has(name)
  claim if fails problem { problem is :gauge_name_taken(taken) and taken == name }
  claim if succeeds { identical(gauges.rows.get(name), some(old row)) }
  claim every other: Text {
    other == name or identical(gauges.rows.get(other), was.rows.get(other))
  }

  if gauges.rows.has(name) { fail :gauge_name_taken(name) }
  gauges.add(name, row)
}

// Adds another network's gauges. They're taken in order, so that a failure names the first clash.
fn add_gauges(edit gauges: Gauges, others: Gauges) fails Problem {
  spec was = old gauges

  claim succeeds == every name: Text { not (was.rows.has(name) and others.rows.has(name)) }
  claim if fails problem {
    problem is :gauge_name_taken(first)
      and was.rows.has(first)
      and others.rows.has(first)
      and every name: Text {
        if was.rows.has(name) and others.rows.has(name) { first <= name }
      }
  }

  claim if succeeds {
    every name: Text {
      identical(
        gauges.rows.get(name),
        if was.rows.has(name) { was.rows.get(name) } else { others.rows.get(name) },
      )
    }
  }

  names = others.rows.keys().sorted()
  for at, name in names {
    invariant every other: Text {
      if names[..at].has(other) {
        not was.rows.has(other) and identical(gauges.rows.get(other), others.rows.get(other))
      } else {
        identical(gauges.rows.get(other), was.rows.get(other))
      }
    }

    add_gauge(edit gauges, name, others.rows[name])
  }
}

// This was found by timing.
const work_per_reader = 8

// Rewrites the gauges so that they depend on none of the junctions that these steps eliminated.
//
// Each gauge could follow the steps as the flows did, which keeps the numbers short. But gauges
// gather at the last junctions, where they would all repeat the same work. So a step waits until
// the end if its work is out of proportion to the gauges that read its junction at first. That
// level is then worked out once, in terms of the terminals that are kept.
fn hide_from_gauges(edit gauges: Gauges, steps: [Step]) {
  proved require can_be_unwound(steps)
  claim is_rewritten(gauges, old gauges, steps)

  waiting = follow_cheap_steps(edit gauges, steps)
  unwind_into(edit gauges, waiting)
}

// Returns the steps that have to wait: the costly ones, and those whose levels they depend on.
fn follow_cheap_steps(edit gauges: Gauges, steps: [Step]) -> List<Step> {
  spec was = old gauges

  proved require can_be_unwound(steps)

  claim can_be_unwound(result) and reads_the_same(gauges, was, steps)
  claim every levels: Amounts {
    if obeys(levels, steps) { obeys(levels, result) }
  }

  claim every name: Text {
    if has_step(steps, name) or (was.ignore(name) and all_ignore(steps, name)) {
      has_step(result, name) or (gauges.ignore(name) and all_ignore(result, name))
    }
  }

  budgets = steps.map(step => work_per_reader * (gauges.reader_count(step.name) + 1))
  var waiting = List<Step>(), awaited = Set<Text>()
  for at, step in steps {
    invariant can_be_unwound(waiting) and reads_the_same(gauges, was, steps)
    invariant every levels: Amounts {
      if obeys(levels, steps) { obeys(levels, waiting) }
    }

    invariant every earlier in waiting { has_step(steps[..at], earlier.name) }
    invariant every name: Text { awaited.has(name) or all_ignore(waiting, name) }
    invariant every name: Text {
      if has_step(steps[..at], name) or (was.ignore(name) and all_ignore(steps, name)) {
        has_step(waiting, name) or (gauges.ignore(name) and not awaited.has(name))
      }
    }

    prove every name: Text {
      if has_step(steps[..at], name) { name != step.name and step.level.entry(name) == zero() }
    }

    prove step.level.entry(step.name) == zero()
    prove every name: Text {
      has_step(steps[..=at], name) == (has_step(steps[..at], name) or name == step.name)
    }

    work = gauges.reader_count(step.name) * step.level.terms.size
    if awaited.has(step.name) or work > budgets[at] {
      spec before = waiting
      awaited.extend(step.level.terms.keys())
      waiting.push(step)
      prove every name: Text {
        has_step(waiting, name) == (has_step(before, name) or name == step.name)
      }
    } else {
      gauges.substitute(step.name, step.level)
    }
  }

  waiting
}

// Works out each junction's level in terms of the terminals that are kept, and writes it in.
fn unwind_into(edit gauges: Gauges, steps: [Step]) {
  spec was = old gauges

  proved require can_be_unwound(steps)
  claim is_rewritten(gauges, was, steps)

  // Each level depends only on those that were eliminated after it.
  var known = Map<Text, Linear>()
  for at, step in reverse steps {
    invariant reads_the_same(gauges, was, steps)
    invariant every j in at..steps.size {
      known.has(steps[j].name) and gauges.ignore(steps[j].name)
    }

    invariant every name: Text {
      if has_step(steps, name) or all_ignore(steps, name) { linear.are_free_of(known, name) }
    }

    invariant every name: Text {
      if was.ignore(name) and all_ignore(steps, name) { gauges.ignore(name) }
    }

    invariant every levels: Amounts {
      if obeys(levels, steps) { linear.are_right(known, levels) }
    }

    level = step.level.with_levels(known)
    prove every j in 0..steps.size { level.entry(steps[j].name) == zero() }
    prove every name: Text {
      if has_step(steps, name) or all_ignore(steps, name) { level.entry(name) == zero() }
    }

    prove every levels: Amounts {
      if obeys(levels, steps) { level.at(levels) == levels.at(step.name) }
    }

    gauges.substitute(step.name, level)
    known[step.name] = level
  }
}
