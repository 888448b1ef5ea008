// Why the terminals can't tell that junctions have been hidden.

part of networks

// A flow depends only on the levels at the network's own terminals.
internal proof fn only_terminals_matter(network: Network, a: Amounts, b: Amounts) {
  require every name: Text {
    if network.has(name) { a.at(name) == b.at(name) }
  }

  claim every name: Text { network.flow_at(name, a) == network.flow_at(name, b) } by {
    if network.flows.rows.get(name) is some(flow) { linear.ignores_other_levels(flow, a, b) }
  }
}

// A reading depends only on the levels at the network's own terminals.
internal proof fn gauges_read_only_terminals(network: Network, a: Amounts, b: Amounts) {
  require every name: Text {
    if network.has(name) { a.at(name) == b.at(name) }
  }

  claim every gauge: Text { network.reading(gauge, a) == network.reading(gauge, b) } by {
    if network.gauges.rows.get(gauge) is some(row) { linear.ignores_other_levels(row, a, b) }
  }
}

proof fn room_changes_no_reduction(now: Network, reduced: Network, whole: Network) {
  require reduced.is_reduction_of(whole), now.behaves_like(reduced)
  claim now.is_reduction_of(whole)
}

proof fn eliminating_reduces(now: Network, was: Network, junction: Text, level: Linear) {
  require was.has(junction), level.is_solved(was.flows.rows[junction], junction)
  require is_removed(now.flows, was.flows, junction, level), identical(now.gauges, was.gauges)
  claim now.is_reduction_of(was)

  removal_laws(now.flows, was.flows, junction, level)
  linear.solution_laws(level, was.flows.rows[junction], junction)
  prove every levels: Amounts {
    any inner: Amounts { now.settles(was, levels, inner) }
  } by {
    settled = levels.adding(junction, level.at(levels).minus(levels.at(junction)))
    numbers.minus_undoes_plus(level.at(levels), levels.at(junction))
    linear.ignores_other_levels(level, levels, settled)
    prove now.settles(was, levels, settled)
  }
}

internal proof fn reductions_chain(now: Network, between: Network, was: Network) {
  require now.is_reduction_of(between), between.is_reduction_of(was)
  claim now.is_reduction_of(was)

  prove every levels: Amounts {
    any inner: Amounts { now.settles(was, levels, inner) }
  } by {
    prove every middle: Amounts, inner: Amounts {
      if now.settles(between, levels, middle) and between.settles(was, middle, inner) {
        now.settles(was, levels, inner)
      }
    } by {
      only_terminals_matter(between, middle, inner)
    }
  }
}

// `now` is `between` less one junction, and `steps` are `earlier` with that junction's level.
proof fn step_is_recorded(
  now: Network,
  between: Network,
  whole: Network,
  steps: [Step],
  earlier: [Step],
) {
  spec last = steps[steps.size - 1]

  require steps.size > 0, identical(steps, earlier + [last])
  require between.is_reduction_of(whole),
    between.is_reached_by(earlier, whole),
    between.has(last.name)
  require every name: Text {
    now.has(name) == (between.has(name) and name != last.name)
      and (now.has(name) or last.level.entry(name) == zero())
  }

  require every levels: Amounts {
    (between.flow_at(last.name, levels) == zero())
      == (last.level.at(levels) == levels.at(last.name))
  }

  claim now.is_reached_by(steps, whole)

  prove every name: Text {
    has_step(steps, name) == (has_step(earlier, name) or name == last.name)
  }

  // Once the earlier junctions are at rest, the new step holds just when nothing enters at its own.
  prove every levels: Amounts {
    if between.is_at_rest(whole, levels) {
      between.flow_at(last.name, levels) == whole.flow_at(last.name, levels)
    }
  }
}

// Any reduction that loses just one junction has the table that a step of Gaussian elimination
// gives.
proof fn hiding_one_is_a_gaussian_step(
  now: Network,
  whole: Network,
  junction: Text,
  names: [Text],
) {
  require now.is_reduction_of(whole), whole.can_hide(names), names.has(junction)
  require every name: Text { now.has(name) == (whole.has(name) and name != junction) }
  claim now.is_without(junction, whole)

  junction_conducts(whole, whole, names, junction)
  factor = whole.entry(junction, junction).negated().inverted()
  prove every row: Text, column: Text? {
    now.entry(row, column) == whole.entry_without(junction, row, column)
  } by {
    if column == junction {
      prove now.entry(row, junction) == now.entry(junction, row)
    } else if now.has(row) {
      share = whole.entry(row, junction).times(factor)
      prove every levels: Amounts {
        now.flow_at(row, levels)
          == whole.flow_at(row, levels).plus(share.times(whole.flow_at(junction, levels)))
      } by {
        junction_shares_its_flow(now, whole, junction, row, levels)
      }

      linear.values_combine(
        now.flows.rows[row],
        whole.flows.rows[row],
        share,
        whole.flows.rows[junction],
        column,
      )
      numbers.times_associates(whole.entry(row, junction), factor, whole.entry(junction, column))
    }
  }
}

// The junction rises until nothing enters there, so each neighbor takes a share of what did.
proof fn junction_shares_its_flow(
  now: Network,
  whole: Network,
  junction: Text,
  row: Text,
  levels: Amounts,
) {
  spec factor = whole.entry(junction, junction).negated().inverted()
  spec flow = whole.flow_at(junction, levels)

  require now.is_reduction_of(whole), now.has(row), whole.entry(junction, junction) != zero()
  require every name: Text { now.has(name) == (whole.has(name) and name != junction) }

  claim now.flow_at(row, levels)
    == whole.flow_at(row, levels).plus(whole.entry(row, junction).times(factor).times(flow))

  rise = factor.times(flow)
  settled = levels.adding(junction, rise)
  linear.raising_one_level(whole.flows.rows[junction], levels, junction, rise)
  numbers.times_negated(factor, whole.entry(junction, junction).negated())
  numbers.times_associates(whole.entry(junction, junction), factor, flow)
  prove whole.flow_at(junction, settled) == zero()
  flows_are_the_whole_ones(now, whole, levels, settled)
  linear.raising_one_level(whole.flows.rows[row], levels, junction, rise)
  numbers.times_associates(whole.entry(row, junction), factor, flow)
}

// Both show what the whole network does once its junctions are at rest.
internal proof fn reductions_agree(a: Network, b: Network, whole: Network) {
  require a.is_reduction_of(whole), b.is_reduction_of(whole)
  require every name: Text { a.has(name) == b.has(name) }
  claim a.behaves_like(b)

  prove every name: Text, levels: Amounts {
    a.flow_at(name, levels) == b.flow_at(name, levels)
  } by {
    prove every inner: Amounts {
      if a.settles(whole, levels, inner) { a.flow_at(name, levels) == b.flow_at(name, levels) }
    } by {
      if a.settles(whole, levels, inner) {
        only_terminals_matter(a, levels, inner)
        only_terminals_matter(b, levels, inner)
      }
    }
  }

  prove every levels: Amounts { a.reads_like(b, levels) } by {
    prove every inner: Amounts {
      if a.settles(whole, levels, inner) { a.reads_like(b, levels) }
    } by {
      gauges_read_only_terminals(a, levels, inner)
      gauges_read_only_terminals(b, levels, inner)
    }
  }
}

internal proof fn table_is_behavior(a: Network, b: Network) {
  claim a.has_same_table(b) == a.behaves_like(b)

  if a.has_same_table(b) {
    prove every name: Text, levels: Amounts {
      a.flow_at(name, levels) == b.flow_at(name, levels)
    } by {
      if a.has(name) {
        linear.entries_decide(a.flows.rows[name], b.flows.rows[name], levels)
      }
    }

    prove every gauge: Text, levels: Amounts {
      a.reading(gauge, levels) == b.reading(gauge, levels)
    } by {
      if a.has_gauge(gauge) {
        prove every column: Text? { a.weight(gauge, column) == b.weight(gauge, column) }
        linear.entries_decide(a.gauges.rows[gauge], b.gauges.rows[gauge], levels)
      }
    }
  }

  if a.behaves_like(b) {
    prove every row: Text, column: Text? { a.entry(row, column) == b.entry(row, column) } by {
      if a.has(row) {
        linear.values_decide(a.flows.rows[row], b.flows.rows[row], column)
      }
    }

    prove every gauge: Text, column: Text? {
      a.weight(gauge, column) == b.weight(gauge, column)
    } by {
      if a.has_gauge(gauge) {
        prove every levels: Amounts { a.reading(gauge, levels) == b.reading(gauge, levels) }
        linear.values_decide(a.gauges.rows[gauge], b.gauges.rows[gauge], column)
      }
    }
  }
}

// A reduced network's flows at some levels are the whole one's, once its junctions have settled.
internal proof fn flows_are_the_whole_ones(
  reduced: Network,
  whole: Network,
  levels: Amounts,
  inner: Amounts,
) {
  require reduced.is_reduction_of(whole), reduced.settles(whole, levels, inner)
  claim every name: Text { reduced.flow_at(name, levels) == whole.flow_at(name, inner) }

  only_terminals_matter(reduced, levels, inner)
}
