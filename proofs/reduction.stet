// Why the terminals can't tell that junctions have been hidden.

part of networks

// A flow depends only on the levels at the network's own terminals.
internal proof fn only_terminals_matter(network: Network, a: Amounts, b: Amounts) {
  require every name: Text {
    if network.has(name) { a.at(name) == b.at(name) }
  }

  claim every name: Text { network.flow_at(name, a) == network.flow_at(name, b) } by {
    if network.flows.get(name) is some(flow) {
      prove every other: Text { flow.entry(other) == network.entry(other, name) }
      linear.ignores_other_levels(flow, a, b)
    }
  }
}

proof fn reduces_to_itself(network: Network) {
  claim network.is_reduction_of(network)

  prove every levels: Amounts {
    any inner: Amounts { network.settles(network, levels, inner) }
  } by {
    prove network.settles(network, levels, levels)
  }
}

proof fn eliminating_reduces(now: Network, was: Network, junction: Text, level: Linear) {
  require was.has(junction), level.is_solved(was.flows[junction], junction)
  require is_removed(now.flows, was.flows, junction, level)
  claim now.is_reduction_of(was)

  removal_laws(now.flows, was.flows, junction, level)
  linear.solution_laws(level, was.flows[junction], junction)
  prove every levels: Amounts {
    any inner: Amounts { now.settles(was, levels, inner) }
  } by {
    settled = levels.adding(junction, level.at(levels).minus(levels.at(junction)))
    numbers.minus_undoes_plus(level.at(levels), levels.at(junction))
    linear.ignores_other_levels(level, levels, settled)
    prove level.at(settled) == settled.at(junction)
    prove now.settles(was, levels, settled)
  }

  prove every inner: Amounts {
    if now.is_at_rest(was, inner) {
      every name: Text { now.flow_at(name, inner) == was.flow_at(name, inner) }
    }
  } by {
    if now.is_at_rest(was, inner) {
      prove was.flow_at(junction, inner) == zero()
      prove level.at(inner) == inner.at(junction)
    }
  }
}

proof fn reductions_chain(now: Network, between: Network, was: Network) {
  require now.is_reduction_of(between), between.is_reduction_of(was)
  claim now.is_reduction_of(was)

  unfold now.is_reduction_of(between)
  unfold between.is_reduction_of(was)
  prove every levels: Amounts {
    any inner: Amounts { now.settles(was, levels, inner) }
  } by {
    prove every middle: Amounts, inner: Amounts {
      if now.settles(between, levels, middle) and between.settles(was, middle, inner) {
        now.settles(was, levels, inner)
      }
    } by {
      only_terminals_matter(between, middle, inner)
    }
  }

  prove every inner: Amounts {
    if now.is_at_rest(was, inner) {
      every name: Text { now.flow_at(name, inner) == was.flow_at(name, inner) }
    }
  } by {
    if now.is_at_rest(was, inner) {
      prove between.is_at_rest(was, inner)
      prove now.is_at_rest(between, inner)
    }
  }
}
