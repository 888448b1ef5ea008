// Building a network from parts, and turning it back into them.

part of networks

// Each name in a part becomes a terminal, except for a gauge's own.
pub type Part =
  // A terminal that needn't be connected to anything.
  | terminal(name: Text)
  // Carries `conductance` times the difference in level, from the higher end to the lower.
  | conductor(a: Text, b: Text, conductance: Fraction)
  // A conductor whose conductance is one divided by `resistance`.
  | resistor(a: Text, b: Text, resistance: Fraction)
  // A conductor to a level that never changes, such as the ground or the outdoor air.
  | anchor(at: Text, conductance: Fraction, level: Fraction)
  // Feeds in a steady flow, as a heater does. A negative one is a drain.
  | source(at: Text, flow: Fraction)
  // Moves a steady flow from one terminal to another, whatever their levels are.
  | pump(from: Text, to: Text, flow: Fraction)
  // Keeps `plus` above `minus` by `rise`, less what its own resistance takes from the flow.
  | battery(minus: Text, plus: Text, rise: Fraction, resistance: Fraction)
  // One of the six parts above, with a gauge that reads the flow through it alone, from its first
  // terminal to its second. An anchor's reads what leaves through it, and a source's what it feeds
  // in.
  | gauged(gauge: Text, part: Part)
  // A gauge that reads `constant`, plus each weight times the level at its terminal.
  | formula(gauge: Text, constant: Fraction, weights: List<(Text, Fraction)>)

// Builds a network from parts, which are connected wherever they use the same name.
pub fn Network.of(parts: [Part]) -> Network fails Problem {
  claim succeeds == (every part in parts { part.is_valid() } and has_distinct_gauges(parts))
  claim if succeeds { result.has_gauges_in(parts) }
  claim if succeeds {
    every name: Text {
      result.has(name) == any part in parts { part.names(name) }
    }
  }

  claim if succeeds {
    every name: Text, levels: Amounts {
      result.flow_at(name, levels) == carried_by(parts, levels).at(name)
    }
  }

  var network = Network.empty()
  for at, part in parts {
    invariant every earlier in parts[..at] { earlier.is_valid() }
    invariant has_distinct_gauges(parts[..at]) and network.has_gauges_in(parts[..at])

    spec before = network
    network.add_part(part)
    network.add_gauge_of(part)
    proof gauge_is_built(network, before, parts[..=at])
  }

  network
}

// Adds the gauge that a part has, if any, once its terminals are there.
fn Network.add_gauge_of(edit self, part: Part) fails Problem {
  spec was = old self

  proved require part.is_valid() and every name: Text { @has(name) or not part.names(name) }

  claim fails == (part.gauge_name() is some(gauge) and was.has_gauge(gauge))
  claim if succeeds {
    if part.gauge_name() is some(gauge) {
      @adds_gauge(gauge, was)
        and every levels: Amounts { @reading(gauge, levels) == part.reading(levels) }
    } else {
      identical(self, was)
    }
  }

  match part {
    :gauged(gauge, inner) => add_gauge(edit @gauges, gauge, flow_through(inner))
    :formula(gauge, constant, weights) =>
      add_gauge(edit @gauges, gauge, weighted_sum(constant, weights))
    else => {}
  }
}

// Adds a part's terminals and flows, but not its gauge.
fn Network.add_part(edit self, part: Part) fails Problem {
  spec was = old self

  claim succeeds == part.is_valid()
  claim identical(@gauges, was.gauges)
  claim if succeeds {
    every name: Text { @has(name) == (was.has(name) or part.names(name)) }
  }

  claim if succeeds {
    every name: Text, levels: Amounts {
      @flow_at(name, levels) == was.flow_at(name, levels).plus(part.carried(levels).at(name))
    }
  }

  match part {
    :terminal(name) => add_own(edit @flows, name, Linear.zero())
    :formula(_, _, weights) => for (name, _) in weights {
      invariant is_passive(@flows) and identical(@gauges, was.gauges)

      add_own(edit @flows, name, Linear.zero())
    }
    :gauged(_, inner) => add_carrier(edit @flows, inner)
    else => add_carrier(edit @flows, part)
  }
}

// Adds a part that carries a flow.
fn add_carrier(edit flows: Flows, part: Part) fails Problem {
  spec was = old flows

  claim succeeds == (part.can_be_gauged() and part.is_valid())
  claim if is_passive(was) { is_passive(flows) }
  claim every name: Text {
    flows.rows.has(name) == (was.rows.has(name) or (succeeds and part.names(name)))
  }

  claim if succeeds {
    every name: Text, levels: Amounts {
      flow_at(flows, name, levels) == flow_at(was, name, levels).plus(part.carried(levels).at(name))
    }
  }

  match part {
    :conductor(a, b, _) | :resistor(a, b, _) | :pump(a, b, _) | :battery(a, b, _, _) =>
      add_branch(edit flows, a, b, flow_through(part))
    :anchor(at, _, _) => add_own(edit flows, at, flow_through(part))
    :source(at, flow) => add_own(edit flows, at, Linear.fixed(flow.neg()))
    :terminal(_) | :formula(_, _, _) | :gauged(_, _) => fail :cannot_be_gauged(part)
  }
}

// Returns the flow that a part's gauge would read.
fn flow_through(part: Part) -> Linear fails Problem {
  claim succeeds == (part.can_be_gauged() and part.is_valid())
  claim if succeeds {
    every name: Text { part.names(name) or result.entry(name) == zero() }
  }

  claim if succeeds {
    every levels: Amounts { result.at(levels) == part.reading(levels) }
  }

  match part {
    :conductor(a, b, conductance) => {
      if conductance.sign() < 0 { fail :negative_conductance(part) }
      level_difference(a, b).times(conductance)
    }
    :resistor(a, b, resistance) => {
      conductance = conductance_of(resistance) else fail :resistance_not_positive(part)
      level_difference(a, b).times(conductance)
    }
    :anchor(at, conductance, level) => {
      if conductance.sign() < 0 { fail :negative_conductance(part) }
      Linear.level(at).minus(Linear.fixed(level)).times(conductance)
    }
    :source(_, flow) | :pump(_, _, flow) => Linear.fixed(flow)
    :battery(minus, plus, rise, resistance) => {
      conductance = conductance_of(resistance) else fail :resistance_not_positive(part)
      level_difference(minus, plus).plus(Linear.fixed(rise)).times(conductance)
    }
    :terminal(_) | :formula(_, _, _) | :gauged(_, _) => fail :cannot_be_gauged(part)
  }
}

fn weighted_sum(constant: Fraction, weights: [(Text, Fraction)]) -> Linear {
  claim every levels: Amounts {
    result.at(levels) == formula_at(constant.number(), weights, levels)
  }

  claim every name: Text {
    result.entry(name) == zero() or any weight in weights { weight.0 == name }
  }

  var sum = Linear.fixed(constant)
  for (name, weight) in weights { sum.add_multiple(weight, Linear.level(name)) }

  sum
}

// Adds a flow that involves no other terminal.
fn add_own(edit flows: Flows, at: Str, flow: Linear) {
  spec was = old flows
  spec is_own = flow.slope().sign() >= 0
    and every name: Text { name == at or flow.entry(name) == zero() }

  claim if is_passive(was) and is_own { is_passive(flows) }
  claim every name: Text { flows.rows.has(name) == (was.rows.has(name) or name == at) }
  claim every name: Text, levels: Amounts {
    flow_at(flows, name, levels)
      == flow_at(was, name, levels).plus(if name == at { flow.at(levels) } else { zero() })
  }

  flows.add(at, flow)
  prove if is_own {
    every a: Text, b: Text { a == b or entry(flows, a, b) == entry(was, a, b) }
  }
}

// Adds a path on which a flow enters at one terminal and leaves at another.
fn add_branch(edit flows: Flows, from: Str, to: Str, flow: Linear) {
  spec was = old flows
  spec is_branch = flow.slope() == zero()
    and flow.entry(from).sign() >= 0
    and flow.entry(to) == flow.entry(from).negated()
    and every name: Text { name == from or name == to or flow.entry(name) == zero() }

  claim if is_passive(was) and is_branch { is_passive(flows) }
  claim every name: Text {
    flows.rows.has(name) == (was.rows.has(name) or name == from or name == to)
  }

  claim every name: Text, levels: Amounts {
    flow_at(flows, name, levels)
      == flow_at(was, name, levels).plus(between(from, to, flow.at(levels)).at(name))
  } by {
    numbers.minus_undoes_plus(flow_at(was, name, levels), flow.at(levels))
  }

  flows.add(from, flow)
  flows.add(to, flow.times(Fraction(-1)))
  prove every a: Text, b: Text {
    added = if a == from and a != to {
      flow.entry(b)
    } else if a == to and a != from {
      flow.entry(b).negated()
    } else {
      zero()
    }

    entry(flows, a, b) == entry(was, a, b).plus(added)
  } by {
    numbers.minus_undoes_plus(entry(was, a, b), flow.entry(b))
  }
}

fn level_difference(a: Str, b: Str) -> Linear { Linear.level(a).minus(Linear.level(b)) }

fn conductance_of(resistance: Fraction) -> Fraction? {
  if resistance.sign() > 0 { resistance.inverse() } else { none }
}

// Returns parts that build this network and name nothing but its terminals. There's at most one
// conductor between two terminals, and at most one anchor or source at each. Each gauge follows
// them as a formula, in order of name. Equal networks give the same list.
pub fn Network.parts(self) -> List<Part> {
  claim every part in result {
    (part.is_plain() or part is :formula(_, _, _)) and part.is_valid()
  }

  claim has_distinct_gauges(result) and @has_gauges_in(result)
  claim every name: Text {
    @has(name) == any part in result { part.names(name) }
  }

  claim every name: Text, levels: Amounts {
    carried_by(result, levels).at(name) == @flow_at(name, levels)
  }

  var parts = @carrying_parts()
  names = @gauge_names()
  for at, name in names {
    invariant @is_described(parts, names[..at])

    spec before = parts
    parts.push(formula_for(name, @gauges.rows[name]))
    proof formula_is_added(self, parts, before, names[..at], name)
  }

  parts
}

fn formula_for(gauge: Str, row: Linear) -> Part {
  claim is_formula_for(result, gauge, row)

  names = row.terms.keys().sorted()
  weights = names.map(name => (name, row.terms[name]))
  prove every levels: Amounts {
    formula_at(row.entry(none), weights, levels) == row.at(levels)
  } by {
    formula_is_row(weights, row, levels)
  }

  :formula(gauge, row.constant, weights)
}

// Returns the parts that build this network without its gauges.
fn Network.carrying_parts(self) -> List<Part> {
  claim every part in result { part.is_plain() and part.is_valid() }
  claim every name: Text {
    @has(name) == any part in result { part.names(name) }
  }

  claim every name: Text, levels: Amounts {
    carried_by(result, levels).at(name) == @flow_at(name, levels)
  }

  var parts = List<Part>()
  terminals = @terminals()
  for at, name in terminals {
    invariant @is_listed(parts, terminals[..at], terminals[..at])

    spec before = parts
    flow = @flows.rows[name]
    if own_part(name, flow) is some(part) { parts.push(part) }
    proof own_part_is_added(self, parts, before, terminals[..at], name)
    spec owned = parts
    others = flow.terms.keys().sorted()
    for done, other in others {
      invariant @adds_conductors(parts, owned, name, others[..done])

      spec earlier = parts
      if name < other { parts.push(:conductor(name, other, flow.terms[other].neg())) }
      proof other_is_done(self, parts, earlier, owned, terminals[..at], name, others[..done], other)
      prove others[..=done] == others[..done] + [other]
    }

    proof terminal_is_listed(self, parts, owned, terminals[..at], name, others)
    prove terminals[..=at] == terminals[..at] + [name]
  }

  proof listed_parts_behave(self, parts, terminals)
  parts
}

// Returns the part that accounts for whatever a terminal's conductors don't, if it needs one.
fn own_part(name: Str, flow: Linear) -> Part? {
  claim is_own_part(result, name, flow) by {
    numbers.times_associates(flow.slope(), flow.slope().inverted(), flow.entry(none).negated())
  }

  // Raising every level together changes nothing in a conductor, so it only shows the anchor.
  conductance = flow.sum_of_coefficients()
  supply = flow.constant.neg()
  if supply.div(conductance) is some(level) { return :anchor(name, conductance, level) }
  if not supply.is_zero() { return :source(name, supply) }
  if flow.terms.is_empty() { :terminal(name) } else { none }
}
