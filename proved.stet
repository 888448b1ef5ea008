// Laws about several calls.

import ./networks {
  Amounts, Condition, Fraction, Label, Network, Part, carried_by, is_among, lost_by, supplied_by,
}
import ./src/amounts { amounts_in }
import ./src/number { one }

// Two networks have the same table exactly when they behave the same.
pub proof fn tables_show_behavior(a: Network, b: Network) {
  claim a.has_same_table(b) == a.behaves_like(b)

  networks.table_is_behavior(a, b)
}

// Hides each group of names in a call of its own.
fn hide_in_turn(whole: Network, groups: [List<Text>]) -> Network {
  claim if succeeds { result.is_reduction_of(whole) }
  claim if succeeds {
    every name: Text {
      result.has(name) == (whole.has(name) and not is_among(name, groups))
    }
  }

  var network = copy whole
  for names in groups {
    spec before = network
    network = network.hide(names)
    proof networks.reductions_chain(network, before, whole)
  }

  network
}

// Hiding the same junctions gives the same table, in whatever order and in however many calls.
pub fn order_is_ignored(
  whole: Network,
  one_way: [List<Text>],
  another: [List<Text>],
) -> ProofOnly<Bool> {
  proved require every name: Text { is_among(name, one_way) == is_among(name, another) }
  claim if succeeds { result }

  first = hide_in_turn(whole, one_way)
  second = hide_in_turn(whole, another)
  proof networks.reductions_agree(first, second, whole)
  proof tables_show_behavior(first, second)
  proof_only(first.has_same_table(second))
}

// Hiding junctions and then joining another network, which doesn't use their names, gives the same
// table as joining first.
pub fn joining_shows_nothing_hidden(
  whole: Network,
  names: [Text],
  other: Network,
) -> ProofOnly<Bool> {
  proved require every name in names { not other.has(name) }
  claim if succeeds { result }

  reduced = whole.hide(names)
  hidden_first = (copy reduced).join(other)
  joined = whole.join(other)
  joined_first = (copy joined).hide(names)
  proof networks.joining_keeps_reduction(reduced, whole, other, hidden_first, joined)
  proof networks.reductions_agree(hidden_first, joined_first, joined)
  proof tables_show_behavior(hidden_first, joined_first)
  proof_only(hidden_first.has_same_table(joined_first))
}

// So does holding a terminal, before or after the junctions are hidden.
pub fn holding_shows_nothing_hidden(
  whole: Network,
  names: [Text],
  name: Text,
  level: Fraction,
) -> ProofOnly<Bool> {
  claim if succeeds { result }

  reduced = whole.hide(names)
  hidden_first = (copy reduced).hold(name, level)
  held = whole.hold(name, level)
  held_first = (copy held).hide(names)
  proof networks.wiring_keeps_reduction(
    reduced,
    whole,
    hidden_first,
    held,
    Label { text: name },
    :to_level(level.number()),
  )
  proof networks.reductions_agree(hidden_first, held_first, held)
  proof tables_show_behavior(hidden_first, held_first)
  proof_only(hidden_first.has_same_table(held_first))
}

// And so does merging two terminals.
pub fn merging_shows_nothing_hidden(
  whole: Network,
  names: [Text],
  name: Text,
  into: Text,
) -> ProofOnly<Bool> {
  claim if succeeds { result }

  reduced = whole.hide(names)
  hidden_first = (copy reduced).merge(name, into)
  merged = whole.merge(name, into)
  merged_first = (copy merged).hide(names)
  proof if name != into {
    networks.wiring_keeps_reduction(
      reduced,
      whole,
      hidden_first,
      merged,
      Label { text: name },
      :to_terminal(Label { text: into }),
    )
  }

  proof networks.reductions_agree(hidden_first, merged_first, merged)
  proof tables_show_behavior(hidden_first, merged_first)
  proof_only(hidden_first.has_same_table(merged_first))
}

// Hide any junctions and solve what's left. The junctions then have levels at which nothing enters
// there, and at any such levels, each reading is the one that the whole network's gauge has.
pub fn gauges_read_as_if_nothing_were_hidden(
  whole: Network,
  junctions: [Text],
  conditions: [Condition],
) -> ProofOnly<Bool> {
  claim if succeeds { result }

  reduced = whole.hide(junctions)
  solution = reduced.solve(conditions)
  spec levels = amounts_in(solution.levels)
  spec readings = amounts_in(solution.readings)
  prove every inner: Amounts {
    if reduced.settles(whole, levels, inner) {
      every gauge: Text { readings.at(gauge) == whole.reading(gauge, inner) }
    }
  } by {
    networks.gauges_read_only_terminals(reduced, levels, inner)
  }

  proof_only(
    every gauge: Text { solution.readings.has(gauge) == whole.has_gauge(gauge) }
      and any inner: Amounts { reduced.settles(whole, levels, inner) }
      and every inner: Amounts {
        if reduced.settles(whole, levels, inner) {
          every gauge: Text { readings.at(gauge) == whole.reading(gauge, inner) }
        }
      }
  )
}

// Wherever `solve` gives readings, `read_gauges` gives the same ones.
pub fn reading_agrees_with_solving(network: Network, conditions: [Condition]) -> ProofOnly<Bool> {
  claim succeeds and result

  solution = network.solve(conditions) catch _ { return proof_only(true) }
  prove network.is_steady(amounts_in(solution.levels), conditions)
  proof networks.fixed_levels_fix_readings(network, conditions)
  readings = network.read_gauges(conditions)
  proof_only(
    every gauge: Text {
      readings.has(gauge) == solution.readings.has(gauge)
        and amounts_in(readings).at(gauge) == amounts_in(solution.readings).at(gauge)
    }
  )
}

// Hide any junctions that have no condition. `read_gauges` then answers exactly when it did before,
// and with the same readings.
pub fn hiding_changes_no_reading(
  whole: Network,
  junctions: [Text],
  conditions: [Condition],
) -> ProofOnly<Bool> {
  claim succeeds and result

  reduced = whole.hide(junctions) catch _ { return proof_only(true) }
  proof if reduced.accepts(conditions) {
    networks.reduction_reads_alike(reduced, whole, conditions)
  }

  before = whole.read_gauges(conditions) catch _ {
    _ = reduced.read_gauges(conditions) catch _ { return proof_only(true) }
    return proof_only(false)
  }

  after = reduced.read_gauges(conditions) catch _ {
    return proof_only(not reduced.accepts(conditions))
  }

  proof_only(
    every gauge: Text {
      after.has(gauge) == before.has(gauge)
        and amounts_in(after).at(gauge) == amounts_in(before).at(gauge)
    }
  )
}

// With or without its gauges, the same terminals of a network float.
pub fn gauges_change_no_floating(network: Network, free: [Text]) -> ProofOnly<Bool> {
  claim result

  bare = network.remove_all_gauges()
  proof_only(every name: Text { bare.floats(name, free) == network.floats(name, free) })
}

// With or without its gauges, a network's solution has the same levels and flows.
pub fn gauges_change_no_solution(network: Network, conditions: [Condition]) -> ProofOnly<Bool> {
  claim if succeeds { result }

  gauged = network.solve(conditions)
  stripped = network.remove_all_gauges()
  bare = stripped.solve(conditions)
  spec (a, b) = (amounts_in(gauged.levels), amounts_in(bare.levels))
  spec free = network.unheld(conditions)
  prove every name: Text {
    free.has(name) == (network.has(name) and not networks.is_held(conditions, name))
  }

  proof fixed_levels_are_certain(network, free, a, b)
  proof networks.only_terminals_matter(network, a, b)
  proof_only(
    every name: Text {
      a.at(name) == b.at(name)
        and amounts_in(gauged.flows).at(name) == amounts_in(bare.flows).at(name)
    }
  )
}

// Build a network, hide any junctions and solve it. The junctions then have levels at which nothing
// enters there. At any such levels, the solution has just the flows that the parts carry, and what
// enters at the terminals and the sources is what leaves through the anchors.
pub fn flows_balance(parts: [Part], junctions: [Text], conditions: [Condition]) -> ProofOnly<Bool> {
  claim if succeeds { result }

  whole = Network.of(parts)
  reduced = (copy whole).hide(junctions)
  solution = reduced.solve(conditions)
  spec levels = amounts_in(solution.levels)
  spec flows = amounts_in(solution.flows)
  prove every inner: Amounts {
    if reduced.settles(whole, levels, inner) {
      every name: Text { flows.at(name) == carried_by(parts, inner).at(name) }
        and flows.total().plus(supplied_by(parts)) == lost_by(parts, inner)
    }
  } by {
    if reduced.settles(whole, levels, inner) {
      networks.flows_are_the_whole_ones(reduced, whole, levels, inner)
      amounts.same_total(flows, carried_by(parts, inner))
      networks.parts_balance(parts, inner)
    }
  }

  proof_only(
    any inner: Amounts { reduced.settles(whole, levels, inner) } and every inner: Amounts {
      if reduced.settles(whole, levels, inner) {
        every name: Text { flows.at(name) == carried_by(parts, inner).at(name) }
          and flows.total().plus(supplied_by(parts)) == lost_by(parts, inner)
      }
    }
  )
}

// However a network was made, a solution's flows balance with its own sources and anchors.
pub fn any_flows_balance(network: Network, conditions: [Condition]) -> ProofOnly<Bool> {
  claim if succeeds { result }

  solution = network.solve(conditions)
  parts = network.parts()
  spec levels = amounts_in(solution.levels)
  spec flows = amounts_in(solution.flows)
  proof amounts.same_total(flows, carried_by(parts, levels))
  proof networks.parts_balance(parts, levels)
  proof_only(flows.total().plus(supplied_by(parts)) == lost_by(parts, levels))
}

// If two sets of levels have the same flows at the free
// terminals, and the same levels at the others, they're the same wherever nothing floats.
pub proof fn fixed_levels_are_certain(network: Network, free: [Text], a: Amounts, b: Amounts) {
  require every name: Text {
    if free.has(name) {
      network.flow_at(name, a) == network.flow_at(name, b)
    } else {
      a.at(name) == b.at(name)
    }
  }

  claim every name: Text { network.floats(name, free) or a.at(name) == b.at(name) }

  networks.difference_drifts(network, free, a, b)
}

// From any levels, a drift leads to others that have the same flows at the free terminals.
pub proof fn drifting_changes_no_flow(
  network: Network,
  free: [Text],
  levels: Amounts,
  shift: Amounts,
) {
  require network.can_drift(shift, free)
  claim every name in free {
    network.flow_at(name, levels.plus_multiple(one(), shift)) == network.flow_at(name, levels)
  } by {
    networks.shift_changes_flow(network, name, levels, shift)
  }
}

// Any network can be built again from its parts, and then has the same table.
pub fn parts_build_it_again(network: Network) -> ProofOnly<Bool> {
  claim succeeds and result

  again = Network.of(network.parts())
  proof tables_show_behavior(again, network)
  proof_only(again.has_same_table(network))
}
