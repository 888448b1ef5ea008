// The calls that list a network's gauges, put them on, rename them and take them off. No flow
// depends on a gauge.

part of networks

// Returns the gauges' names in order.
pub fn Network.gauge_names(self) -> List<Text> {
  claim every gauge: Text { result.has(gauge) == @has_gauge(gauge) }
  claim every j in 0..result.size {
    every i in 0..j { result[i] < result[j] }
  }

  @gauges.rows.keys().sorted()
}

// Puts on a gauge that reads the level at a terminal.
pub fn Network.add_level_gauge(take self, name: Str, at: Str) -> Network fails Problem {
  spec was = old self

  claim succeeds == (was.has(at) and not was.has_gauge(name))
  claim if succeeds { result.adds_gauge(name, was) }
  claim if succeeds {
    every levels: Amounts { result.reading(name, levels) == levels.at(at) }
  }

  @check_terminal(at)
  add_gauge(edit @gauges, name, Linear.level(at))
  self
}

// Puts on a gauge that reads the flow that enters this network at a terminal. It doesn't count
// whatever is joined or merged to that terminal later.
pub fn Network.add_intake_gauge(take self, name: Str, at: Str) -> Network fails Problem {
  spec was = old self

  claim succeeds == (was.has(at) and not was.has_gauge(name))
  claim if succeeds { result.adds_gauge(name, was) }
  claim if succeeds {
    every levels: Amounts { result.reading(name, levels) == was.flow_at(at, levels) }
  }

  @check_terminal(at)
  add_gauge(edit @gauges, name, @flows.rows[at])
  self
}

// Renames gauges, given as (old, new). All change at once, so two can swap their names.
pub fn Network.rename_gauges(take self, changes: [(Text, Text)]) -> Network fails Problem {
  spec was = old self

  claim if succeeds { result.has_flows_of(was) }
  claim if succeeds {
    every change in changes {
      result.has_gauge(change.1) and every levels: Amounts {
        result.reading(change.1, levels) == was.reading(change.0, levels)
      }
    }
  }

  // The other gauges stay as they are, and there are no more.
  claim if succeeds {
    every gauge: Text, levels: Amounts {
      if was.has_gauge(gauge) and every change in changes { change.0 != gauge } {
        result.has_gauge(gauge) and result.reading(gauge, levels) == was.reading(gauge, levels)
      } else {
        result.has_gauge(gauge) == any change in changes { change.1 == gauge }
      }
    }
  }

  var moved = Map<Text, Linear>()
  for at, (name, _) in changes {
    invariant identical(@flows, was.flows)
    invariant every gauge: Text {
      moved.has(gauge) == any change in changes[..at] { change.0 == gauge }
    }

    invariant every gauge: Text {
      if moved.has(gauge) {
        identical(moved.get(gauge), was.gauges.rows.get(gauge)) and not @gauges.rows.has(gauge)
      } else {
        identical(@gauges.rows.get(gauge), was.gauges.rows.get(gauge))
      }
    }

    if moved.has(name) { fail :gauge_repeated(name) }
    moved[name] = @gauges.remove(name) else fail :unknown_gauge(name)
  }

  spec rest = @gauges.rows
  for at, (name, new_name) in changes {
    invariant identical(@flows, was.flows)
    invariant every change in changes[..at] {
      @gauges.rows.has(change.1)
        and identical(@gauges.rows.get(change.1), was.gauges.rows.get(change.0))
    }

    invariant every gauge: Text {
      identical(@gauges.rows.get(gauge), rest.get(gauge))
        or (not rest.has(gauge) and any change in changes[..at] { change.1 == gauge })
    }

    invariant every terminal: Text { @flows.rows.has(terminal) or @gauges.ignore(terminal) }

    add_gauge(edit @gauges, new_name, moved[name])
  }

  @gauges.free_spare_room()
  self
}

pub fn Network.remove_gauges(take self, names: [Text]) -> Network fails Problem {
  spec was = old self

  claim succeeds == every name in names { was.has_gauge(name) }
  claim if succeeds { result.has_flows_of(was) }
  claim if succeeds {
    every gauge: Text {
      result.has_gauge(gauge) == (was.has_gauge(gauge) and not names.has(gauge))
    }
  }

  claim if succeeds {
    every gauge: Text, levels: Amounts {
      names.has(gauge) or result.reading(gauge, levels) == was.reading(gauge, levels)
    }
  }

  for name in names {
    if not @gauges.rows.has(name) { fail :unknown_gauge(name) }
  }

  for at, name in names {
    invariant identical(@flows, was.flows)
    invariant every gauge: Text {
      if names[..at].has(gauge) {
        not @gauges.rows.has(gauge)
      } else {
        identical(@gauges.rows.get(gauge), was.gauges.rows.get(gauge))
      }
    }

    _ = @gauges.remove(name)
  }

  @gauges.free_spare_room()
  self
}

pub fn Network.remove_all_gauges(take self) -> Network {
  claim result.has_flows_of(old self) and every gauge: Text { not result.has_gauge(gauge) }

  Network { flows: @flows }
}

fn add_gauge(edit gauges: Gauges, name: Str, take row: Linear) fails Problem {
  spec was = old gauges

  claim succeeds == not was.rows.has(name)
  claim if fails problem { problem is :gauge_name_taken(taken) and taken == name }
  claim if succeeds { identical(gauges.rows.get(name), some(old row)) }
  claim every other: Text {
    other == name or identical(gauges.rows.get(other), was.rows.get(other))
  }

  if gauges.rows.has(name) { fail :gauge_name_taken(name) }
  gauges.add(name, row)
}

// Adds another network's gauges. They're taken in order, so that a failure names the first clash.
fn add_gauges(edit gauges: Gauges, others: Gauges) fails Problem {
  spec was = old gauges

  claim succeeds == every name: Text { not (was.rows.has(name) and others.rows.has(name)) }
  claim if fails problem {
    problem is :gauge_name_taken(first)
      and was.rows.has(first)
      and others.rows.has(first)
      and every name: Text {
        if was.rows.has(name) and others.rows.has(name) { first <= name }
      }
  }

  claim if succeeds {
    every name: Text {
      identical(
        gauges.rows.get(name),
        if was.rows.has(name) { was.rows.get(name) } else { others.rows.get(name) },
      )
    }
  }

  names = others.rows.keys().sorted()
  for at, name in names {
    invariant every other: Text {
      if names[..at].has(other) {
        not was.rows.has(other) and identical(gauges.rows.get(other), others.rows.get(other))
      } else {
        identical(gauges.rows.get(other), was.rows.get(other))
      }
    }

    add_gauge(edit gauges, name, others.rows[name])
  }
}
