// Joining networks, renaming terminals, and wiring terminals to each other or to a fixed level.

part of networks

// Connects two networks at the terminals whose names they share. Those remain terminals. It fails
// with `gauge_name_taken` if both have a gauge of the same name.
pub fn Network.join(take self, take other: Network) -> Network fails Problem {
  spec was = old self

  claim succeeds == every gauge: Text { not (was.has_gauge(gauge) and other.has_gauge(gauge)) }
  claim if fails problem {
    problem is :gauge_name_taken(first)
      and was.has_gauge(first)
      and other.has_gauge(first)
      and every gauge: Text {
        if was.has_gauge(gauge) and other.has_gauge(gauge) { first <= gauge }
      }
  }

  claim if succeeds {
    every gauge: Text {
      result.has_gauge(gauge) == (was.has_gauge(gauge) or other.has_gauge(gauge))
    }
  }

  claim if succeeds {
    every gauge: Text, levels: Amounts {
      owner = if was.has_gauge(gauge) { was } else { other }
      result.reading(gauge, levels) == owner.reading(gauge, levels)
    }
  }

  claim if succeeds {
    every name: Text { result.has(name) == (was.has(name) or other.has(name)) }
  }

  claim if succeeds {
    every row: Text, column: Text? {
      result.entry(row, column) == was.entry(row, column).plus(other.entry(row, column))
    }
  }

  claim if succeeds {
    every name: Text, levels: Amounts {
      result.flow_at(name, levels) == was.flow_at(name, levels).plus(other.flow_at(name, levels))
    }
  }

  // The work is in proportion to the network that's added, so that has to be the smaller one.
  if other.is_larger_than(self) { other.absorb(self) } else { @absorb(other) }
}

// Adds another network's flows and gauges to this one's.
fn Network.absorb(take self, other: Network) -> Network fails Problem {
  spec was = old self

  for name, flow in other.flows.rows {
    invariant identical(@gauges, was.gauges)
    invariant every row: Text {
      if _rest.has(row) or not other.has(row) {
        identical(@flows.rows.get(row), was.flows.rows.get(row))
      } else {
        @flows.rows.has(row) and is_added(@flows, was.flows, row, other.flows.rows[row])
      }
    }

    @flows.add(name, flow)
  }

  add_gauges(edit @gauges, other.gauges)
  self
}

// Networks with up to this many entries are all quick to add, so they count as the same size.
const small_entry_count = 64

// Compares two networks' sizes roughly, with work in proportion to the smaller.
fn Network.is_larger_than(self, other: Network) -> Bool {
  var limit = small_entry_count
  while limit <= Size.max_items() and @has_more_entries_than(limit) {
    decreases 2 * Size.max_items() - limit

    if not other.has_more_entries_than(limit) { return true }
    limit *= 2
  }

  false
}

fn Network.has_more_entries_than(self, limit: Int) -> Bool {
  count_entries(@flows.rows, limit) + count_entries(@gauges.rows, limit) > limit
}

// Counts the entries in a table, but stops once there are more than `limit`.
fn count_entries(rows: Map<Text, Linear>, limit: Int) -> Int {
  var count = 0
  for _, row in rows {
    count += row.entry_count()
    if count > limit { break }
  }

  count
}

// Renames terminals, given as (old, new). All change at once, so two can swap their names. It fails
// with `name_taken` if two would end up with one name: to connect them, use `merge`.
pub fn Network.rename(self, changes: [(Text, Text)]) -> Network fails Problem {
  claim if succeeds {
    every name: Text {
      result.has(name) == any a: Text { @has(a) and name_after(changes, a) == name }
    }
  }

  claim if succeeds {
    every a: Text, b: Text {
      if @has(a) and @has(b) {
        (a == b or name_after(changes, a) != name_after(changes, b))
          and result.entry(name_after(changes, a), name_after(changes, b)) == @entry(a, b)
          and result.entry(name_after(changes, a), none) == @entry(a, none)
      }
    }
  }

  claim if succeeds { result.has_gauges_of(self) }
  claim if succeeds {
    every gauge: Text, a: Text {
      result.weight(gauge, none) == @weight(gauge, none)
        and (not @has(a) or result.weight(gauge, name_after(changes, a)) == @weight(gauge, a))
    }
  }

  @check_distinct_terminals(changes.map(change => change.0))
  var new_names = Map.of(@flows.rows.keys(), name => (name, name))
  for at, (name, new_name) in changes {
    invariant every a: Text {
      if new_names.has(a) { new_names[a] == name_after(changes[..at], a) }
    }

    invariant every a: Text { new_names.has(a) == @has(a) }

    new_names[name] = new_name
  }

  var old_names = Map<Text, Text>()
  for name, new_name in new_names {
    invariant every a: Text {
      if new_names.has(a) and not _rest.has(a) { old_names.get(new_names[a]) == a }
    }

    invariant every b: Text {
      if old_names.has(b) { new_names.get(old_names[b]) == b }
    }

    if old_names.has(new_name) { fail :name_taken(new_name) }
    old_names[new_name] = name
  }

  var flows = Flows {}
  for new_name, name in old_names {
    invariant every b: Text { flows.rows.has(b) == (old_names.has(b) and not _rest.has(b)) }
    invariant every b: Text {
      if flows.rows.has(b) {
        old_names.get(b) is some(a)
          and @flows.rows.get(a) is some(flow)
          and flows.rows[b].is_renamed(flow, old_names)
      }
    }

    prove every a: Text { @flows.rows[name].entry(a) == @entry(a, name) }
    prove @flows.rows[name].can_be_renamed(new_names, old_names)
    flows.rows[new_name] = @flows.rows[name].renamed(new_names, proof_only(old_names))
  }

  prove every a: Text, b: Text {
    entry(flows, a, b)
      == if old_names.has(a) and old_names.has(b) {
        @entry(old_names[a], old_names[b])
      } else {
        zero()
      }
  }

  // An importer proves this again without the saved proofs, and needs these two steps.
  prove every name: Text {
    anchor_at(flows, name)
      == if old_names.has(name) { anchor_at(@flows, old_names[name]) } else { zero() }
  }

  prove is_passive(flows)
  prove every gauge: Text {
    if @gauges.rows.get(gauge) is some(row) { row.can_be_renamed(new_names, old_names) }
  } by {
    prove every a: Text { @has(a) or @weight(gauge, a) == zero() }
  }

  Network { flows, gauges: @gauges.with_terminals_renamed(new_names, proof_only(old_names)) }
}

pub spec fn name_after(changes: [(Text, Text)], name: Text) -> Text {
  (from, to) = changes.last() else return name
  if from == name { to } else { name_after(changes[..changes.size - 1], name) }
}

// Connects two terminals with no resistance between them, so that only `into` remains.
pub fn Network.merge(take self, name: Str, into: Str) -> Network fails Problem {
  spec was = old self

  claim succeeds == (was.has(name) and was.has(into))
  claim if succeeds and name == into { identical(result, was) }
  claim if succeeds and name != into {
    every row: Text { result.has(row) == (was.has(row) and row != name) }
  }

  // When the two are at one level, `into` takes the flows of both, and no other flow changes.
  claim if succeeds and name != into {
    every row: Text, levels: Amounts {
      if row != name and levels.at(name) == levels.at(into) {
        moved = if row == into { was.flow_at(name, levels) } else { zero() }
        result.flow_at(row, levels) == was.flow_at(row, levels).plus(moved)
      }
    }
  }

  claim if succeeds { result.has_gauges_of(was) }
  claim if succeeds {
    every levels: Amounts {
      if levels.at(name) == levels.at(into) { result.reads_like(was, levels) }
    }
  }

  @check_terminal(name)
  @check_terminal(into)
  if name == into { return self }

  level = Linear.level(into)
  var flow = @flows.remove(name, level)
  flow.substitute(name, level)
  spec removed = @flows
  @flows.add(into, flow)
  @gauges.substitute(name, level)
  proof merging_laws(@flows, removed, was.flows, name, into, level, flow)
  proof removal_laws(removed, was.flows, name, level)
  proof linear.substitution_laws(flow, was.flows.rows[name], name, level)
  @free_spare_room()
  self
}

// Holds a terminal at a level for good, and hides it. Whatever was connected to it is then
// anchored.
pub fn Network.hold(take self, name: Str, level: Fraction) -> Network fails Problem {
  spec was = old self

  claim succeeds == was.has(name)
  claim if succeeds {
    every row: Text { result.has(row) == (was.has(row) and row != name) }
  }

  // The other terminals take what they did when it was at that level.
  claim if succeeds {
    every row: Text, levels: Amounts {
      if row != name and levels.at(name) == level.number() {
        result.flow_at(row, levels) == was.flow_at(row, levels)
      }
    }
  }

  claim if succeeds { result.has_gauges_of(was) }
  claim if succeeds {
    every levels: Amounts {
      if levels.at(name) == level.number() { result.reads_like(was, levels) }
    }
  }

  @check_terminal(name)
  fixed = Linear.fixed(level)
  _ = @flows.remove(name, fixed)
  @gauges.substitute(name, fixed)
  proof removal_laws(@flows, was.flows, name, fixed)
  @free_spare_room()
  self
}
