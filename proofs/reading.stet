// Why holding one terminal of each floating section, its *ground*, gives the right readings.
//
// Any steady levels stay steady if each section is lowered until its ground is at zero, and only
// one set of steady levels has its grounds there. A gauge that notices no section's rise can't tell
// that they were lowered.

part of networks

// Whether nothing enters at any terminal.
spec fn Network.rests_at(self, levels: Amounts) -> Bool {
  every name: Text { @flow_at(name, levels) == zero() }
}

// Whether the grounds are at zero, and nothing enters at the other terminals.
spec fn Network.is_grounded(self, levels: Amounts, grounds: [Text]) -> Bool {
  every name: Text {
    if grounds.has(name) { levels.at(name) == zero() } else { @flow_at(name, levels) == zero() }
  }
}

spec fn are_grounds(grounds: [Text], sections: [Section]) -> Bool {
  grounds.size == sections.size and every i in 0..sections.size { sections[i].has(grounds[i]) }
}

proof fn steady_is_resting(
  rest: Network,
  whole: Network,
  conditions: [Condition],
  held: Map<Text, Fraction>,
) {
  require rest.is_under(whole, conditions, held)
  claim every levels: Amounts {
    whole.is_steady(levels, conditions) == (includes(levels, held) and rest.rests_at(levels))
  } by {
    prove every name: Text {
      if rest.has(name) and includes(levels, held) {
        (rest.flow_at(name, levels) == zero())
          == (whole.flow_at(name, levels) == fed_by(conditions).at(name))
      }
    } by {
      numbers.minus_undoes_plus(rest.flow_at(name, levels), fed_by(conditions).at(name))
    }
  }
}

// A loose group would have the whole of some section, and so its ground.
proof fn grounds_leave_nothing_floating(
  network: Network,
  sections: [Section],
  grounds: [Text],
  free: [Text],
) {
  spec all = network.names()

  require network.is_split_into(sections, all), are_grounds(grounds, sections)
  require fit_in_code(free)
  require every name: Text {
    free.has(name) == (network.has(name) and not grounds.has(name))
  }

  claim every name: Text { not network.floats(name, free) }

  prove every group: Section, name: Text {
    not (network.is_loose(group, free) and group.has(name))
  } by {
    if network.is_loose(group, free) and group.has(name) {
      prove network.is_loose(group, all)
      prove is_among(name, sections)
      if sections.find_where(section => section.has(name)) is some(i) {
        prove network.is_in_one_piece(sections[i], all)
        prove group.has(grounds[i])
      }
    }
  }

  loose_is_floating(network, [], free, free)
}

proof fn levels_feed_nothing(conditions: [Condition]) {
  require every condition in conditions { condition is :level(_, _) }
  claim fed_by(conditions) == :nothing

  if conditions.size > 0 { levels_feed_nothing(conditions[..conditions.size - 1]) }
}

proof fn grounds_can_be_held(
  network: Network,
  sections: [Section],
  grounds: [Text],
  conditions: [Condition],
) {
  require network.is_split_into(sections, network.names()), are_grounds(grounds, sections)
  require conditions.size == grounds.size
  require every i in 0..grounds.size { conditions[i] is :level(at, _) and at == grounds[i] }

  claim network.accepts(conditions) and fed_by(conditions) == :nothing
  claim every name: Text { is_held(conditions, name) == grounds.has(name) }
  claim every name: Text { not network.floats(name, network.unheld(conditions)) }

  levels_feed_nothing(conditions)
  prove every name: Text { is_held(conditions, name) == grounds.has(name) }
  grounds_leave_nothing_floating(network, sections, grounds, network.unheld(conditions))
}

// Levels are the same if they are at the grounds, and have the same flows at the other terminals.
proof fn grounds_fix_levels(
  network: Network,
  sections: [Section],
  grounds: [Text],
  a: Amounts,
  b: Amounts,
) {
  require network.is_split_into(sections, network.names()), are_grounds(grounds, sections)
  require every name: Text {
    if grounds.has(name) {
      a.at(name) == b.at(name)
    } else {
      network.flow_at(name, a) == network.flow_at(name, b)
    }
  }

  claim every name: Text {
    if network.has(name) { a.at(name) == b.at(name) }
  }

  free = network.names().filter(name => not grounds.has(name))
  grounds_leave_nothing_floating(network, sections, grounds, free)
  terminals_agree(network, free, a, b)
}

// If nothing floats, the held levels and the other flows decide the level at every terminal.
proof fn terminals_agree(network: Network, free: [Text], a: Amounts, b: Amounts) {
  require every name: Text { not network.floats(name, free) }
  require every name: Text {
    if free.has(name) {
      network.flow_at(name, a) == network.flow_at(name, b)
    } else {
      not network.has(name) or a.at(name) == b.at(name)
    }
  }

  claim every name: Text {
    if network.has(name) { a.at(name) == b.at(name) }
  }

  inside = amounts.ones_at(network.names())
  only_terminals_matter(network, a, a.weighted(inside))
  only_terminals_matter(network, b, b.weighted(inside))
  difference_drifts(network, free, a.weighted(inside), b.weighted(inside))
}

// The levels, with each of the first `count` sections lowered until its ground is at zero.
spec fn lowered(levels: Amounts, sections: [Section], grounds: [Text], count: Int) -> Amounts {
  decreases count

  if count <= 0 or count > sections.size or count > grounds.size { return levels }
  lowered(levels, sections, grounds, count - 1)
    .plus_multiple(levels.at(grounds[count - 1]).negated(), amounts.ones_at(sections[count - 1]))
}

proof fn lowered_at(levels: Amounts, sections: [Section], grounds: [Text], count: Int, name: Text) {
  spec level = lowered(levels, sections, grounds, count).at(name)

  require are_grounds(grounds, sections), share_no_name(sections), 0 <= count <= sections.size
  require name.size <= Size.max_items()
  decreases count

  claim if every i in 0..count { not sections[i].has(name) } { level == levels.at(name) }
  claim every i in 0..count {
    if grounds[i] == name { level == zero() }
  }

  if count > 0 { lowered_at(levels, sections, grounds, count - 1, name) }
}

proof fn lowering_is_unnoticed(
  row: Linear,
  levels: Amounts,
  sections: [Section],
  grounds: [Text],
  count: Int,
) {
  require 0 <= count <= sections.size == grounds.size
  require every section in sections { row.coefficients().dot(amounts.ones_at(section)) == zero() }
  decreases count
  claim row.at(lowered(levels, sections, grounds, count)) == row.at(levels)

  if count > 0 {
    lowering_is_unnoticed(row, levels, sections, grounds, count - 1)
    linear.shift_laws(
      row,
      lowered(levels, sections, grounds, count - 1),
      levels.at(grounds[count - 1]).negated(),
      amounts.ones_at(sections[count - 1]),
    )
  }
}

proof fn lowering_laws(network: Network, sections: [Section], grounds: [Text], levels: Amounts) {
  spec low = lowered(levels, sections, grounds, sections.size)

  require network.is_split_into(sections, network.names()), are_grounds(grounds, sections)

  claim every name: Text {
    (network.has(name) or low.at(name) == levels.at(name))
      and (not grounds.has(name) or low.at(name) == zero())
  } by {
    lowered_at(levels, sections, grounds, sections.size, name)
  }

  claim every name: Text { network.flow_at(name, low) == network.flow_at(name, levels) } by {
    prove every section in sections {
      network.change_at(name, amounts.ones_at(section)) == zero()
    } by {
      loose_can_rise(network, section, network.names())
    }

    if network.flows.rows.get(name) is some(flow) {
      lowering_is_unnoticed(flow, levels, sections, grounds, sections.size)
    }
  }
}

// If the network can rest at all, nothing has to enter at its grounds to hold them at zero.
proof fn grounds_take_nothing(
  network: Network,
  sections: [Section],
  grounds: [Text],
  found: Amounts,
  resting: Amounts,
) {
  require network.is_split_into(sections, network.names()), are_grounds(grounds, sections)
  require network.rests_at(resting)
  require network.is_grounded(found, grounds)

  claim network.rests_at(found)

  low = lowered(resting, sections, grounds, sections.size)
  lowering_laws(network, sections, grounds, resting)
  grounds_fix_levels(network, sections, grounds, found, low)
  only_terminals_matter(network, found, low)
}

proof fn unnoticed_rises_fix(
  rest: Network,
  whole: Network,
  conditions: [Condition],
  held: Map<Text, Fraction>,
  sections: [Section],
) {
  require rest.is_under(whole, conditions, held), rest.is_split_into(sections, rest.names())
  require every section in sections {
    every gauge: Text {
      whole.gauges.change(gauge, amounts.ones_at(section)) == zero()
    }
  }

  claim whole.fixes_readings(conditions)

  steady_is_resting(rest, whole, conditions, held)
  grounds = sections.map(section => section.first() else "")
  prove every a: Amounts, b: Amounts, gauge: Text {
    if whole.is_steady(a, conditions) and whole.is_steady(b, conditions) {
      whole.reading(gauge, a) == whole.reading(gauge, b)
    }
  } by {
    low_a = lowered(a, sections, grounds, sections.size)
    low_b = lowered(b, sections, grounds, sections.size)
    lowering_laws(rest, sections, grounds, a)
    lowering_laws(rest, sections, grounds, b)
    grounds_fix_levels(rest, sections, grounds, low_a, low_b)
    gauges_read_only_terminals(whole, low_a, low_b)
    if whole.gauges.rows.get(gauge) is some(row) {
      prove every section in sections {
        whole.gauges.change(gauge, amounts.ones_at(section)) == zero()
      }

      lowering_is_unnoticed(row, a, sections, grounds, sections.size)

      // Both are lowered to the same levels, and the gauge notices neither move.
      lowering_is_unnoticed(row, b, sections, grounds, sections.size)
    }
  }
}

// The network is still steady once the section has risen, and a gauge then reads something else.
proof fn noticed_rise_unfixes(
  rest: Network,
  whole: Network,
  conditions: [Condition],
  held: Map<Text, Fraction>,
  section: Section,
  levels: Amounts,
) {
  spec rise = amounts.ones_at(section)

  require rest.is_under(whole, conditions, held), rest.is_loose(section, rest.names())
  require whole.is_steady(levels, conditions)
  require any gauge: Text { whole.gauges.change(gauge, rise) != zero() }

  claim not whole.fixes_readings(conditions)

  risen = levels.plus_multiple(one(), rise)
  steady_is_resting(rest, whole, conditions, held)
  loose_can_rise(rest, section, rest.names())
  prove includes(levels, held) and rest.rests_at(levels)
  prove every name: Text { rest.flow_at(name, risen) == zero() } by {
    shift_changes_flow(rest, name, levels, rise)
  }

  prove includes(risen, held)

  // So these are a second steady state.
  prove whole.is_steady(risen, conditions)
  prove every gauge: Text {
    (whole.reading(gauge, risen) == whole.reading(gauge, levels))
      == (whole.gauges.change(gauge, rise) == zero())
  } by {
    if whole.gauges.rows.get(gauge) is some(row) { linear.shift_laws(row, levels, one(), rise) }
  }
}

internal proof fn fixed_levels_fix_readings(network: Network, conditions: [Condition]) {
  spec free = network.unheld(conditions)

  require every name: Text { not network.floats(name, free) }

  claim network.fixes_readings(conditions)

  prove every name: Text {
    free.has(name) == (network.has(name) and not is_held(conditions, name))
  }

  prove every a: Amounts, b: Amounts, gauge: Text {
    if network.is_steady(a, conditions) and network.is_steady(b, conditions) {
      network.reading(gauge, a) == network.reading(gauge, b)
    }
  } by {
    terminals_agree(network, free, a, b)
    gauges_read_only_terminals(network, a, b)
  }
}

proof fn only_terminals_are_fed(network: Network, conditions: [Condition], name: Text) {
  require every condition in conditions { network.has(condition.name()) }
  require not network.has(name)
  claim fed_by(conditions).at(name) == zero() and not is_held(conditions, name)

  if conditions.size > 0 {
    only_terminals_are_fed(network, conditions[..conditions.size - 1], name)
  }
}

// The whole network is steady just where the reduced one is and the junctions are at rest.
proof fn reduction_is_steady_alike(reduced: Network, whole: Network, conditions: [Condition]) {
  require reduced.is_reduction_of(whole), reduced.accepts(conditions)

  claim every levels: Amounts {
    if whole.is_steady(levels, conditions) {
      reduced.is_steady(levels, conditions) and reduced.reads_like(whole, levels)
    }
  }

  claim every levels: Amounts, inner: Amounts {
    if reduced.is_steady(levels, conditions) and reduced.settles(whole, levels, inner) {
      whole.is_steady(inner, conditions) and every gauge: Text {
        reduced.reading(gauge, levels) == whole.reading(gauge, inner)
      }
    }
  } by {
    flows_are_the_whole_ones(reduced, whole, levels, inner)
    gauges_read_only_terminals(reduced, levels, inner)
  }

  prove every name: Text {
    reduced.has(name) or (fed_by(conditions).at(name) == zero() and not is_held(conditions, name))
  } by {
    if not reduced.has(name) { only_terminals_are_fed(reduced, conditions, name) }
  }
}

internal proof fn reduction_reads_alike(reduced: Network, whole: Network, conditions: [Condition]) {
  require reduced.is_reduction_of(whole), reduced.accepts(conditions)

  claim whole.accepts(conditions) and reduced.has_gauges_of(whole)
  claim reduced.can_be_steady(conditions) == whole.can_be_steady(conditions)
  claim reduced.fixes_readings(conditions) == whole.fixes_readings(conditions)
  claim every levels: Amounts {
    if whole.is_steady(levels, conditions) {
      reduced.is_steady(levels, conditions) and reduced.reads_like(whole, levels)
    }
  }

  reduction_is_steady_alike(reduced, whole, conditions)
  prove every levels: Amounts {
    any inner: Amounts { reduced.settles(whole, levels, inner) }
  }
}
