// Why a network has the gauges that its parts have, and its formulas read what its gauges do.

part of networks

// `now` is `was` with the last part's gauge, if it has one.
proof fn gauge_is_built(now: Network, was: Network, parts: [Part]) {
  spec earlier = parts[..parts.size - 1]
  spec last = parts[parts.size - 1]

  require parts.size > 0, has_distinct_gauges(earlier), was.has_gauges_in(earlier)
  require every gauge: Text {
    now.has_gauge(gauge) == (was.has_gauge(gauge) or last.gauge_name() == gauge)
  }

  require if last.gauge_name() is some(gauge) { not was.has_gauge(gauge) }
  require every gauge: Text, levels: Amounts {
    now.reading(gauge, levels)
      == if last.gauge_name() == gauge { last.reading(levels) } else { was.reading(gauge, levels) }
  }

  claim has_distinct_gauges(parts) and now.has_gauges_in(parts)
}

spec fn is_formula_for(part: Part, gauge: Text, row: Linear) -> Bool {
  part is :formula(name, _, _)
    and name == gauge
    and every terminal: Text { not part.names(terminal) or row.entry(terminal) != zero() }
    and every levels: Amounts { part.reading(levels) == row.at(levels) }
}

// Whether the parts have a network's terminals and flows, and a formula for each of these gauges.
spec fn Network.is_described(self, parts: [Part], gauges: [Text]) -> Bool {
  every part in parts {
    (part.is_plain() or part is :formula(_, _, _)) and part.is_valid()
  }
    and every name: Text {
      @has(name) == any part in parts { part.names(name) }
    }
    and every name: Text, levels: Amounts {
      carried_by(parts, levels).at(name) == @flow_at(name, levels)
    }
    and has_distinct_gauges(parts)
    and every gauge: Text {
      gauges.has(gauge) == any part in parts { part.gauge_name() == gauge }
    }
    and every part in parts {
      if part.gauge_name() is some(gauge) {
        every levels: Amounts { @reading(gauge, levels) == part.reading(levels) }
      }
    }
}

proof fn formula_is_added(network: Network, now: [Part], was: [Part], done: [Text], gauge: Text) {
  spec last = now[now.size - 1]

  require network.is_described(was, done), network.has_gauge(gauge), not done.has(gauge)
  require now.size > 0, now == was + [last], is_formula_for(last, gauge, network.gauges.rows[gauge])

  claim network.is_described(now, done + [gauge])

  prove every name: Text { is_named(now, name) == is_named(was, name) }
  prove every levels: Amounts { carried_by(now, levels) == carried_by(was, levels) }
}

spec fn weights_in(weights: [(Text, Fraction)]) -> Amounts {
  (name, weight) = weights.last() else return :nothing
  weights_in(weights[..weights.size - 1]).adding(name, weight.number())
}

spec fn are_distinct(weights: [(Text, Fraction)]) -> Bool {
  every j in 0..weights.size {
    every i in 0..j { weights[i].0 != weights[j].0 }
  }
}

proof fn weights_at(weights: [(Text, Fraction)], name: Text) {
  require are_distinct(weights)
  claim every weight in weights {
    if weight.0 == name { weights_in(weights).at(name) == weight.1.number() }
  }

  claim if every weight in weights { weight.0 != name } { weights_in(weights).at(name) == zero() }

  if weights.size > 0 { weights_at(weights[..weights.size - 1], name) }
}

proof fn formula_is_dot(constant: Number, weights: [(Text, Fraction)], levels: Amounts) {
  claim formula_at(constant, weights, levels) == constant.plus(weights_in(weights).dot(levels))

  if weights.last() is some((name, weight)) {
    before = weights[..weights.size - 1]
    formula_is_dot(constant, before, levels)
    numbers.plus_associates(
      constant,
      weights_in(before).dot(levels),
      weight.number().times(levels.at(name)),
    )
  }
}

// A formula that lists each of a row's terms once reads what the row does.
proof fn formula_is_row(weights: [(Text, Fraction)], row: Linear, levels: Amounts) {
  require are_distinct(weights),
    every weight in weights { weight.1.number() == row.entry(weight.0) }
  require every name: Text {
    row.entry(name) == zero() or any weight in weights { weight.0 == name }
  }

  claim formula_at(row.entry(none), weights, levels) == row.at(levels)

  prove every name: Text { weights_in(weights).at(name) == row.entry(name) } by {
    weights_at(weights, name)
  }

  formula_is_dot(row.entry(none), weights, levels)
  amounts.same_dot(weights_in(weights), levels, row.coefficients(), levels)
}
