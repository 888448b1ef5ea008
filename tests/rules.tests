// What a reduced network shows at its terminals, checked against the parts that were hidden in it.

import networks { Fraction, Network, Part }
import ./model
import ./samples { Name, Setting, Sketch, conditions_for, network_of, parts_of, terminals_among }

test "hiding never changes what the terminals see" (
  sketches: List<Sketch>,
  names: List<Name>,
  settings: List<Setting>,
) {
  whole = network_of(sketches)
  reduced = whole.hide(terminals_among(whole, names)) catch :floating(_) { return }
  conditions = conditions_for(reduced.terminals(), settings)
  outside = reduced.solve(conditions) catch :floating(_) {
    expect whole.solve(conditions) fails :floating(_)
    return
  }

  inside = whole.solve(conditions)
  flows = model.flows_at(parts_of(sketches), inside.levels)
  for name, level in inside.levels {
    if reduced.terminals().has(name) {
      expect (outside.levels[name], outside.flows[name]) == (level, flows[name])
    } else {
      expect flows[name].is_zero()
    }
  }
}

test "hiding before a join is the same as hiding after it" (
  left: List<Sketch>,
  right: List<Sketch>,
  names: List<Name>,
) {
  inner = network_of(left)
  junctions = terminals_among(inner, names)
  outer = Network.of(parts_of(right).filter(part => not touches(part, junctions)))
  before: Network? = inner.hide(junctions).join(outer) catch :floating(_) { none }
  after: Network? = inner.join(outer).hide(junctions) catch :floating(_) { none }
  expect before == after
}

fn touches(part: Part, names: [Text]) -> Bool {
  model.names_in([part]).any(name => names.has(name))
}

test "what enters at the terminals and the sources leaves through the anchors" (
  sketches: List<Sketch>,
  names: List<Name>,
  settings: List<Setting>,
) {
  whole = network_of(sketches)
  reduced = whole.hide(terminals_among(whole, names)) catch :floating(_) { return }
  conditions = conditions_for(reduced.terminals(), settings)
  outside = reduced.solve(conditions) catch :floating(_) { return }
  levels = whole.solve(conditions).levels

  var entering = Fraction(0), leaving = Fraction(0)
  for _, flow in outside.flows { entering = entering.add(flow) }
  for part in parts_of(sketches) {
    if part is :source(_, flow) { entering = entering.add(flow) }
    if part is :anchor(at, conductance, level) {
      leaving = leaving.add(conductance.mul(levels[at].sub(level)))
    }
  }

  expect entering == leaving
}

// The flows with every level at zero, and then with each one raised in turn. They're linear in the
// levels, so these decide all the rest.
fn behavior(parts: [Part]) -> List<Map<Text, Fraction>> {
  names = model.names_in(parts)
  (["none of them"] + names).map(raised => {
    model.flows_at(
      parts,
      Map.of(names, name => (name, Fraction(if name == raised { 1 } else { 0 }))),
    )
  })
}

test "networks are equal exactly when they behave the same" (
  common: List<Sketch>,
  left: Sketch,
  right: Sketch?,
) {
  one = common + [left]
  other = if right is some(sketch) { common + [sketch] } else { common }
  expect (network_of(one) == network_of(other))
    == (behavior(parts_of(one)) == behavior(parts_of(other)))
}

test "every call leaves the table symmetric" (sketches: List<Sketch>, names: List<Name>) {
  (a, b) = (Name.plain.text, Name.next.text)
  ends = Network.of([:terminal(a), :terminal(b)])
  network = network_of(sketches).join(ends)
  reduced = network.hide(terminals_among(network, names)) catch :floating(_) { network }
  results = [
    network,
    reduced,
    network.rename([(a, b), (b, "z")]),
    network.merge(a, into: b),
    network.hold(a, Fraction(3)),
  ]

  for made in results {
    table = made.table().coefficients
    for i, row in table { expect row == table.map(other => other[i]) }
  }
}

test "gauges change no level, flow, resistance or floating section" (
  sketches: List<Sketch>,
  settings: List<Setting>,
  names: List<Name>,
) {
  plain = network_of(sketches)
  ends = terminals_among(plain, names)
  across: Part = :formula("across", Fraction(1), ends.map(name => (name, Fraction(1))))
  var gauged = Network.of(model.with_gauges(parts_of(sketches)) + [across])
  for name in ends {
    gauged = gauged.add_level_gauge(name, name).add_intake_gauge("into {name}", name)
  }

  expect gauged.floating() == plain.floating()
  for a in ends {
    expect gauged.resistance_to_anchors(a) == plain.resistance_to_anchors(a)
    for b in ends { expect gauged.resistance(a, b) == plain.resistance(a, b) }
  }

  conditions = conditions_for(plain.terminals(), settings)
  expected = plain.solve(conditions) catch refusal {
    expect gauged.solve(conditions) fails problem and problem == refusal
    return
  }

  solution = gauged.solve(conditions)
  expect (solution.levels, solution.flows) == (expected.levels, expected.flows)
}
