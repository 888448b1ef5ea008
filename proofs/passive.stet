// Why each change to a network leaves its table symmetric, and no conductance negative.

part of networks

proof fn removal_laws(now: Flows, was: Flows, name: Text, level: Linear) {
  require was.rows.has(name), is_removed(now, was, name, level)
  claim every row: Text, column: Text? {
    rest = if column == name { zero() } else { entry(was, row, column) }
    entry(now, row, column)
      == if row == name {
        zero()
      } else {
        rest.plus(entry(was, row, name).times(level.entry(column)))
      }
  }

  claim every row: Text {
    lost = entry(was, row, name).times(level.slope().minus(one()))
    anchor_at(now, row) == if row == name { zero() } else { anchor_at(was, row).plus(lost) }
  } by {
    if now.rows.has(row) {
      linear.substitution_laws(now.rows[row], was.rows[row], name, level)
    }
  }

  claim every row: Text, levels: Amounts {
    if level.at(levels) == levels.at(name) {
      flow_at(now, row, levels) == if row == name { zero() } else { flow_at(was, row, levels) }
    }
  }
}

// A terminal's own coefficient is the sum of its conductors and its anchor.
proof fn own_entry_laws(flows: Flows, name: Text) {
  require is_passive(flows), flows.rows.has(name)
  claim entry(flows, name, name).sign() >= 0
  claim every other: Text {
    entry(flows, name, name) != zero() or entry(flows, name, other) == zero()
  } by {
    amounts.nothing_cancels(
      Amounts.nothing.plus_multiple(one().negated(), flows.rows[name].coefficients().without(name)),
      other,
    )
  }

  prove every other: Text { other == name or flows.rows[name].entry(other).sign() <= 0 }

  prove anchor_at(flows, name).sign() >= 0

  others = flows.rows[name].coefficients().without(name)
  amounts.total_splits(flows.rows[name].coefficients(), name)
  amounts.plus_multiple_total(:nothing, one().negated(), others)
  amounts.nothing_cancels(Amounts.nothing.plus_multiple(one().negated(), others), name)
}

proof fn eliminating_keeps_passive(now: Flows, was: Flows, name: Text, level: Linear) {
  require is_passive(was), was.rows.has(name), level.is_solved(was.rows[name], name)
  require is_removed(now, was, name, level)
  claim is_passive(now)

  removal_laws(now, was, name, level)
  own_entry_laws(was, name)
  linear.solution_laws(level, was.rows[name], name)
  factor = entry(was, name, name).negated().inverted()
  prove every b: Text {
    level.entry(b) == if b == name { zero() } else { factor.times(entry(was, name, b)) }
  }

  prove every a: Text, b: Text { entry(now, a, b) == entry(now, b, a) } by {
    numbers.times_associates(entry(was, a, name), factor, entry(was, name, b))
  }

  // The junction's level is an average of its neighbors' and its anchor's.
  prove every b: Text { level.entry(b).sign() >= 0 }
}

proof fn merging_laws(
  now: Flows,
  removed: Flows,
  was: Flows,
  name: Text,
  into: Text,
  level: Linear,
  moved: Linear,
) {
  require is_passive(was), was.rows.has(name), name != into, level.slope() == one()
  require every column: Text? {
    level.entry(column) == if column == into { one() } else { zero() }
  }

  require is_removed(removed, was, name, level), moved.is_substituted(was.rows[name], name, level)
  require is_added(now, removed, into, moved)
  require every row: Text {
    row == into or identical(now.rows.get(row), removed.rows.get(row))
  }

  claim is_passive(now)

  removal_laws(removed, was, name, level)
  linear.substitution_laws(moved, was.rows[name], name, level)
  prove every a: Text, b: Text {
    if a != into or b != into {
      entry(now, a, b)
        == if a == name or b == name {
          zero()
        } else if a == into {
          entry(was, into, b).plus(entry(was, name, b))
        } else if b == into {
          entry(was, a, into).plus(entry(was, a, name))
        } else {
          entry(was, a, b)
        }
    }
  } by {
    prove entry(removed, a, b) == entry(now, a, b) or a == into
  }

  prove is_reciprocal(now)
  prove every a: Text { anchor_at(now, a).sign() >= 0 }
}

// Some rows of a table, which have no conductor to any of the others.
proof fn sections_are_passive(some_rows: Flows, whole: Flows) {
  require is_passive(whole)
  require every row: Text {
    if some_rows.rows.has(row) { identical(some_rows.rows.get(row), whole.rows.get(row)) }
  }

  require every a: Text, b: Text {
    if some_rows.rows.has(a) and entry(whole, a, b) != zero() { some_rows.rows.has(b) }
  }

  claim is_passive(some_rows)
}
