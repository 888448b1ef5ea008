// Why the sections that a search finds are just those whose level nothing fixes.
//
// A *loose* group of free terminals has no anchor, and no conductor that leads out of it. All of
// its levels can rise together. And no other level can drift, since the terminals that rose the
// most would have to be a loose group too.

part of networks

spec fn Network.is_loose(self, group: [Text], free: [Text]) -> Bool {
  every a: Text {
    if group.has(a) { free.has(a) and anchor_at(@flows, a) == zero() }
  } and @is_closed(group)
}

// Whether no conductor leads out of a group.
spec fn Network.is_closed(self, group: [Text]) -> Bool {
  every a: Text, b: Text {
    if group.has(a) and @entry(a, b) != zero() { group.has(b) }
  }
}

// Whether a program could hold these names. A lemma's lists have no limit, but `every` only ranges
// over those that do.
spec fn fit_in_code(names: [Text]) -> Bool {
  names.size <= Size.max_items() and every name in names { name.size <= Size.max_items() }
}

// Whether each section is loose, and they have every member of every loose group.
spec fn Network.are_all_loose_ones(self, sections: [Section], free: [Text]) -> Bool {
  every section in sections { section.size > 0 and @is_loose(section, free) }
    and every group: Section, name: Text {
      if @is_loose(group, free) and group.has(name) { is_among(name, sections) }
    }
}

// Whether a loose group that has any of a section has all of it.
spec fn Network.is_in_one_piece(self, section: [Text], free: [Text]) -> Bool {
  every group: Section, a: Text, b: Text {
    if @is_loose(group, free) and section.has(a) and section.has(b) and group.has(a) {
      group.has(b)
    }
  }
}

spec fn share_no_name(sections: [Section]) -> Bool {
  every j in 0..sections.size {
    every i in 0..j {
      every name: Text { not (sections[i].has(name) and sections[j].has(name)) }
    }
  }
}

// Whether the loose terminals are split into these sections, and couldn't be split any further.
spec fn Network.is_split_into(self, sections: [Section], free: [Text]) -> Bool {
  @are_all_loose_ones(sections, free)
    and share_no_name(sections)
    and every section in sections { fit_in_code(section) and @is_in_one_piece(section, free) }
}

proof fn loose_is_floating(network: Network, sections: [Section], free: [Text], names: [Text]) {
  require network.are_all_loose_ones(sections, free), fit_in_code(free)
  require every name: Text { free.has(name) == names.has(name) }
  claim network.is_reported(sections, names)

  prove every name: Text { not is_among(name, sections) or network.floats(name, names) } by {
    if sections.first_where(section => section.has(name)) is some(section) {
      loose_can_rise(network, section, names)
    }
  }

  prove every name: Text, shift: Amounts {
    if network.can_drift(shift, names) and not is_among(name, sections) { shift.at(name) == zero() }
  } by {
    if network.can_drift(shift, names) and not is_among(name, sections) {
      opposite = Amounts.nothing.plus_multiple(one().negated(), shift)
      prove every row: Text {
        if names.has(row) { network.change_at(row, opposite) == zero() }
      } by {
        changes_combine(network, row, :nothing, one().negated(), shift)
        no_shift(network, row)
      }

      only_loose_can_rise(network, sections, free, names, shift, name)
      only_loose_can_rise(network, sections, free, names, opposite, name)
    }
  }
}

proof fn changes_combine(network: Network, name: Text, a: Amounts, factor: Number, b: Amounts) {
  claim network.change_at(name, a.plus_multiple(factor, b))
    == network.change_at(name, a).plus(factor.times(network.change_at(name, b)))

  if network.flows.rows.get(name) is some(flow) {
    amounts.weights_combine(flow.coefficients(), a, factor, b)
  }
}

proof fn no_shift(network: Network, name: Text) {
  claim network.change_at(name, :nothing) == zero()

  if network.flows.rows.get(name) is some(flow) {
    amounts.same_dot(flow.coefficients(), :nothing, :nothing, :nothing)
  }
}

proof fn loose_can_rise(network: Network, group: [Text], free: [Text]) {
  require network.is_loose(group, free)
  claim every name: Text { not group.has(name) or network.floats(name, free) }
  claim every row: Text { network.change_at(row, amounts.ones_at(group)) == zero() }

  rise = amounts.ones_at(group)
  prove every row: Text { network.change_at(row, rise) == zero() } by {
    if network.flows.rows.get(row) is some(flow) {
      prove every other: Text {
        flow.entry(other) == network.entry(row, other)
          and flow.entry(other) == network.entry(other, row)
      }

      if group.has(row) {
        amounts.same_total(flow.coefficients().weighted(rise), flow.coefficients())
      } else {
        amounts.same_total(flow.coefficients().weighted(rise), :nothing)
      }
    }
  }

  // So the whole group can rise by one.
  prove network.can_drift(rise, free)
}

// The name whose amount is the greatest.
spec fn highest(levels: Amounts, names: [Text]) -> Text {
  require names.size > 0

  last = names[names.size - 1]
  if names.size == 1 { return last }
  best = highest(levels, names[..names.size - 1])
  if levels.at(last).minus(levels.at(best)).sign() <= 0 { best } else { last }
}

proof fn highest_laws(levels: Amounts, names: [Text], name: Text) {
  require names.size > 0
  claim names.has(highest(levels, names))
  claim if names.has(name) {
    levels.at(name).minus(levels.at(highest(levels, names))).sign() <= 0
  }

  if names.size > 1 {
    highest_laws(levels, names[..names.size - 1], name)
    best = levels.at(highest(levels, names[..names.size - 1]))
    last = levels.at(names[names.size - 1])
    numbers.differences_chain(levels.at(name), best, last)
    numbers.differences_chain(last, best, last)
  }
}

proof fn only_loose_can_rise(
  network: Network,
  sections: [Section],
  free: [Text],
  names: [Text],
  shift: Amounts,
  name: Text,
) {
  require network.are_all_loose_ones(sections, free), network.can_drift(shift, names)
  require fit_in_code(free), every other: Text { free.has(other) == names.has(other) }
  require name.size <= Size.max_items(), not is_among(name, sections)
  claim shift.at(name).sign() <= 0

  if shift.at(name).sign() > 0 {
    others = free.filter(other => not is_among(other, sections))

    // Only a free level can move, so there's a highest one.
    prove free.has(name)
    highest_laws(shift, others, name)
    top = highest(shift, others)
    peak = shift.at(top)
    prove peak.sign() > 0
    group = others.filter(other => shift.at(other) == peak)
    prove every a: Text { group.has(a) == (others.has(a) and shift.at(a) == peak) }
    prove every a: Text, b: Text {
      if others.has(a) and network.entry(a, b) != zero() { not is_among(b, sections) }
    }

    prove every b: Text {
      if not is_among(b, sections) { shift.at(b).minus(peak).sign() <= 0 }
    } by {
      highest_laws(shift, others, b)
    }

    prove every a: Text {
      if group.has(a) {
        anchor_at(network.flows, a) == zero()
          and every b: Text { network.entry(a, b) == zero() or shift.at(b) == peak }
      }
    } by {
      if group.has(a) { peak_is_level(network, a, shift) }
    }

    // The terminals that rose the most are loose, so they'd have been reported after all.
    prove network.is_loose(group, free)
  }
}

// If a terminal rises at least as far as its neighbors do, each conductor and its anchor can only
// carry more away. So its flow only stays the same if none of them does.
proof fn peak_is_level(network: Network, name: Text, shift: Amounts) {
  spec peak = shift.at(name)

  require peak.sign() > 0, network.change_at(name, shift) == zero()
  require every other: Text {
    network.entry(name, other) == zero() or shift.at(other).minus(peak).sign() <= 0
  }

  claim anchor_at(network.flows, name) == zero()
  claim every other: Text {
    network.entry(name, other) == zero() or shift.at(other) == peak
  }

  if network.flows.rows.get(name) is some(flow) {
    row = flow.coefficients()
    extra = row.weighted(shift).plus_multiple(peak.negated(), row)
    prove every other: Text {
      extra.at(other) == network.entry(name, other).times(shift.at(other).minus(peak))
    } by {
      numbers.distributes(row.at(other), shift.at(other), peak.negated())
    }

    // What each conductor carries away isn't negative, and they add up to nothing.
    prove every other: Text { extra.at(other).sign() >= 0 }
    amounts.plus_multiple_total(row.weighted(shift), peak.negated(), row)
    prove anchor_at(network.flows, name).sign() >= 0
    prove extra.total() == zero()
    prove every other: Text {
      network.entry(name, other) == zero() or shift.at(other) == peak
    } by {
      amounts.nothing_cancels(extra, other)
      numbers.minus_undoes_plus(shift.at(other), peak)
    }
  }
}

internal proof fn shift_changes_flow(
  network: Network,
  name: Text,
  levels: Amounts,
  shift: Amounts,
) {
  spec moved = network.flow_at(name, levels.plus_multiple(one(), shift))

  claim moved == network.flow_at(name, levels).plus(network.change_at(name, shift))
  claim moved.minus(network.flow_at(name, levels)) == network.change_at(name, shift)

  changes_combine(network, name, levels, one(), shift)
  numbers.plus_associates(
    network.entry(name, none),
    network.change_at(name, levels),
    network.change_at(name, shift),
  )
  numbers.minus_undoes_plus(network.change_at(name, shift), network.flow_at(name, levels))
}

// Two sets of levels differ by a drift if they have the same flows at the free terminals, and the
// same levels at the others.
internal proof fn difference_drifts(network: Network, free: [Text], a: Amounts, b: Amounts) {
  require every name: Text {
    if free.has(name) {
      network.flow_at(name, a) == network.flow_at(name, b)
    } else {
      a.at(name) == b.at(name)
    }
  }

  claim every name: Text { network.floats(name, free) or a.at(name) == b.at(name) }

  shift = a.plus_multiple(one().negated(), b)
  prove every name: Text {
    if free.has(name) { network.change_at(name, shift) == zero() }
  } by {
    changes_combine(network, name, a, one().negated(), b)
    numbers.minus_undoes_plus(network.change_at(name, a), network.entry(name, none))
    numbers.minus_undoes_plus(network.change_at(name, b), network.entry(name, none))
  }

  prove network.can_drift(shift, free)
  prove every name: Text { network.floats(name, free) or a.at(name) == b.at(name) } by {
    numbers.minus_undoes_plus(a.at(name), b.at(name))
    prove shift.at(name) == a.at(name).minus(b.at(name))
  }
}

internal proof fn same_flows_float_alike(a: Network, b: Network, free: [Text]) {
  require a.has_flows_of(b)
  claim every name: Text { a.floats(name, free) == b.floats(name, free) }
}

proof fn same_names_float_alike(network: Network, a: [Text], b: [Text]) {
  require every name: Text { a.has(name) == b.has(name) }
  claim every name: Text { network.floats(name, a) == network.floats(name, b) }
}

// Building the conditions in leaves the same levels unfixed.
proof fn conditions_float_alike(
  rest: Network,
  whole: Network,
  conditions: [Condition],
  held: Map<Text, Fraction>,
) {
  spec free = whole.unheld(conditions)

  require rest.is_under(whole, conditions, held)

  claim every name: Text { rest.floats(name, rest.names()) == whole.floats(name, free) }

  prove every name: Text {
    free.has(name) == rest.has(name) and rest.names().has(name) == rest.has(name)
  }

  prove every shift: Amounts {
    rest.can_drift(shift, rest.names()) == whole.can_drift(shift, free)
  } by {
    if every name: Text { rest.has(name) or shift.at(name) == zero() } {
      levels = amounts_in(held)
      prove every name: Text {
        if rest.has(name) { rest.change_at(name, shift) == whole.change_at(name, shift) }
      } by {
        shift_changes_flow(rest, name, levels, shift)
        shift_changes_flow(whole, name, levels, shift)
        fed = fed_by(conditions).at(name)
        numbers.plus_associates(rest.change_at(name, shift), rest.flow_at(name, levels), fed)
        numbers.minus_undoes_plus(rest.change_at(name, shift), whole.flow_at(name, levels))
      }
    }
  }
}

// A junction whose flow doesn't depend on its own level has no conductor at all, so it would float.
proof fn junction_conducts(now: Network, was: Network, free: [Text], name: Text) {
  require now.is_reduction_of(was), now.has(name), not was.floats(name, free)
  require free.has(name),
    every other: Text { now.has(other) or not was.has(other) or free.has(other) }
  claim now.entry(name, name) != zero()

  if now.entry(name, name) == zero() {
    own_entry_laws(now.flows, name)
    raised = Amounts.nothing.adding(name, one())
    prove every row: Text { now.flow_at(row, raised) == now.flow_at(row, :nothing) } by {
      if now.flows.rows.get(row) is some(flow) {
        linear.ignores_other_levels(flow, raised, :nothing)
      }
    }

    prove every a: Amounts, b: Amounts {
      not (now.settles(was, raised, a) and now.settles(was, :nothing, b))
    } by {
      if now.settles(was, raised, a) and now.settles(was, :nothing, b) {
        flows_are_the_whole_ones(now, was, raised, a)
        flows_are_the_whole_ones(now, was, :nothing, b)
        difference_drifts(was, free, a, b)

        // The same flows would give it two levels.
        prove a.at(name) == one() and b.at(name) == zero()
      }
    }
  }
}
