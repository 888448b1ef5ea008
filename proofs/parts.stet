// Why the parts that a network is turned back into behave as it does. They add up to its table.

part of networks

// The coefficients that plain parts give to the flow at `row`.
spec fn terms_of(parts: [Part], row: Text) -> Amounts {
  last = parts.last() else return :nothing
  before = terms_of(parts[..parts.size - 1], row)
  match last {
    :conductor(a, b, conductance) if row == a or row == b => before
      .adding(row, conductance.number())
      .adding(if row == a { b } else { a }, conductance.number().negated())
    :anchor(at, conductance, _) if row == at => before.adding(at, conductance.number())
    else => before
  }
}

spec fn offset_of(parts: [Part], row: Text) -> Number {
  last = parts.last() else return zero()
  offset_of(parts[..parts.size - 1], row).plus(last.offset(row))
}

spec fn Part.offset(self, row: Text) -> Number {
  match self {
    :anchor(at, conductance, level) if row == at =>
      conductance.number().times(level.number()).negated()
    :source(at, flow) if row == at => flow.number().negated()
    else => zero()
  }
}

spec fn is_named(parts: [Part], name: Text) -> Bool {
  any part in parts { part.names(name) }
}

// Whether the parts have the anchors and sources of the terminals that are `owned`, and the
// conductors that lead from those that are `linked` to later names, and nothing else.
spec fn Network.is_listed(self, parts: [Part], owned: [Text], linked: [Text]) -> Bool {
  every part in parts { part.is_plain() and part.is_valid() }
    and every name: Text {
      if is_named(parts, name) { @has(name) }
    }
    and every name in owned {
      if @flows.rows.get(name) is some(flow) and flow.terms.is_empty() { is_named(parts, name) }
    }
    and every name: Text {
      terms_of(parts, name).total()
        == if owned.has(name) { anchor_at(@flows, name) } else { zero() }
    }
    and every name: Text {
      offset_of(parts, name) == if owned.has(name) { @entry(name, none) } else { zero() }
    }
    and every a: Text, b: Text {
      a == b
        or terms_of(parts, a).at(b)
          == if linked.has(if a < b { a } else { b }) { @entry(a, b) } else { zero() }
    }
}

spec fn is_own_part(own: Part?, name: Text, flow: Linear) -> Bool {
  part = own
    else return flow.entry(none) == zero() and flow.slope() == zero() and not flow.terms.is_empty()
  part.is_plain()
    and part is not :conductor(_, _, _)
    and every other: Text { part.names(other) == (other == name) }
    and part.offset(name) == flow.entry(none)
    and flow.slope()
      == if part is :anchor(_, conductance, _) { conductance.number() } else { zero() }
}

proof fn own_part_is_added(network: Network, now: [Part], was: [Part], done: [Text], name: Text) {
  spec own = if now.size > was.size { now.last() } else { none }

  require network.has(name), not done.has(name), network.is_listed(was, done, done)
  require is_own_part(own, name, network.flows.rows[name])
  require now == if own is some(part) { was + [part] } else { was }

  claim network.is_listed(now, done + [name], done)

  prove anchor_at(network.flows, name).sign() >= 0
  if own is some(part) {
    prove now[..now.size - 1] == was
    prove every other: Text {
      is_named(now, other) == (is_named(was, other) or other == name)
    }

    prove every other: Text {
      offset_of(now, other) == offset_of(was, other)
        .plus(if other == name { network.entry(name, none) } else { zero() })
    }

    prove every other: Text {
      terms_of(now, other).total() == terms_of(was, other)
        .total()
        .plus(if other == name { anchor_at(network.flows, name) } else { zero() })
    }

    prove every a: Text, b: Text { a == b or terms_of(now, a).at(b) == terms_of(was, a).at(b) }
  }
}

// Whether the parts have gained just the conductors from `name` to the later ones of `others`.
spec fn Network.adds_conductors(
  self,
  now: [Part],
  was: [Part],
  name: Text,
  others: [Text],
) -> Bool {
  every part in now { part.is_plain() and part.is_valid() }
    and every a: Text {
      if is_named(now, a) { @has(a) } else { not is_named(was, a) }
    }
    and every a: Text {
      offset_of(now, a) == offset_of(was, a)
        and terms_of(now, a).total() == terms_of(was, a).total()
    }
    and every a: Text, b: Text {
      is_new = (a == name and a < b and others.has(b)) or (b == name and b < a and others.has(a))
      a == b or terms_of(now, a).at(b) == if is_new { @entry(a, b) } else { terms_of(was, a).at(b) }
    }
}

proof fn other_is_done(
  network: Network,
  now: [Part],
  was: [Part],
  owned: [Part],
  done: [Text],
  name: Text,
  others: [Text],
  other: Text,
) {
  require network.is_listed(owned, done + [name], done), not done.has(name)
  require network.adds_conductors(was, owned, name, others), not others.has(other)
  require network.entry(name, other) != zero()
  require if name < other {
    now.last() is some(part)
      and now == was + [part]
      and part is :conductor(a, b, conductance)
      and a == name
      and b == other
      and conductance.number() == network.entry(name, other).negated()
  } else {
    now == was
  }

  claim network.adds_conductors(now, owned, name, others + [other])

  prove network.entry(name, other) == network.entry(other, name)

  if name < other and now.last() is some(:conductor(_, _, conductance)) {
    conductor_is_added(now, was, name, other, conductance)
    prove network.entry(name, other).sign() <= 0
    prove terms_of(was, name).at(other) == zero() and terms_of(was, other).at(name) == zero()
  }
}

proof fn terminal_is_listed(
  network: Network,
  now: [Part],
  owned: [Part],
  done: [Text],
  name: Text,
  others: [Text],
) {
  require network.is_listed(owned, done + [name], done),
    network.adds_conductors(now, owned, name, others)
  require every other: Text { others.has(other) or network.entry(name, other) == zero() }
  claim network.is_listed(now, done + [name], done + [name])
}

proof fn conductor_is_added(now: [Part], was: [Part], a: Text, b: Text, conductance: Fraction) {
  require now == was + [Part.conductor(a, b, conductance)], a != b
  claim every name: Text { offset_of(now, name) == offset_of(was, name) }
  claim every name: Text { terms_of(now, name).total() == terms_of(was, name).total() } by {
    numbers.minus_undoes_plus(terms_of(was, name).total(), conductance.number())
  }

  claim every x: Text, y: Text {
    added = if (x == a and y == b) or (x == b and y == a) {
      conductance.number().negated()
    } else {
      zero()
    }

    x == y or terms_of(now, x).at(y) == terms_of(was, x).at(y).plus(added)
  }

  prove now[..now.size - 1] == was
}

proof fn plain_parts_are_linear(parts: [Part], row: Text, levels: Amounts) {
  require every part in parts { part.is_plain() }
  claim carried_by(parts, levels).at(row)
    == offset_of(parts, row).plus(terms_of(parts, row).dot(levels))

  if parts.last() is some(last) {
    before = parts[..parts.size - 1]
    plain_parts_are_linear(before, row, levels)
    was = terms_of(before, row).dot(levels)
    last_part_is_linear(parts, row, levels)
    numbers.sums_regroup(offset_of(before, row), was, last.offset(row), last.varying(row, levels))
  }
}

// What a plain part carries away from `row` because of the levels.
spec fn Part.varying(self, row: Text, levels: Amounts) -> Number {
  match self {
    :conductor(a, b, conductance) if row == a or row == b => conductance.number()
      .times(levels.at(row))
      .plus(conductance.number().negated().times(levels.at(if row == a { b } else { a })))
    :anchor(at, conductance, _) if row == at => conductance.number().times(levels.at(at))
    else => zero()
  }
}

proof fn last_part_is_linear(parts: [Part], row: Text, levels: Amounts) {
  spec last = parts[parts.size - 1]
  spec was = terms_of(parts[..parts.size - 1], row).dot(levels)

  require parts.size > 0 and last.is_plain()

  claim terms_of(parts, row).dot(levels) == was.plus(last.varying(row, levels))
  claim last.carried(levels).at(row) == last.offset(row).plus(last.varying(row, levels))

  if last is :conductor(a, b, conductance) {
    g = conductance.number()
    (x, y) = (levels.at(a), levels.at(b))
    numbers.distributes(g, x, y.negated())
    numbers.times_negated(g, y)
    numbers.times_negated(x, g)
    numbers.times_negated(y, g)
    numbers.negated_difference(g.times(x), g.times(y))
    numbers.plus_associates(was, g.times(x), g.negated().times(y))
    numbers.plus_associates(was, g.times(y), g.negated().times(x))
    prove terms_of(parts[..parts.size - 1], row).adding(row, g).dot(levels)
        == was.plus(g.times(levels.at(row)))
      or (row != a and row != b)
  }

  if last is :anchor(at, conductance, level) {
    numbers.distributes(conductance.number(), levels.at(at), level.number().negated())
  }
}

proof fn unnamed_has_no_terms(parts: [Part], name: Text) {
  claim is_named(parts, name) or terms_of(parts, name) is :nothing

  if parts.size > 0 { unnamed_has_no_terms(parts[..parts.size - 1], name) }
}

// A terminal's own coefficient is whatever the others leave of their total.
proof fn row_is_listed(network: Network, parts: [Part], all: [Text], row: Text) {
  require network.is_listed(parts, all, all),
    every name: Text { all.has(name) == network.has(name) }
  claim every name: Text { terms_of(parts, row).at(name) == network.entry(row, name) }

  terms = terms_of(parts, row)
  wanted = if network.flows.rows.get(row) is some(flow) {
    flow.coefficients()
  } else {
    Amounts.nothing
  }

  prove every name: Text { wanted.at(name) == network.entry(row, name) }
  prove every name: Text { name == row or terms.at(name) == wanted.at(name) }

  prove terms.total() == wanted.total()
  amounts.same_total(terms.without(row), wanted.without(row))
  amounts.total_splits(terms, row)
  amounts.total_splits(wanted, row)
  numbers.minus_undoes_plus(terms.at(row), terms.without(row).total())
  numbers.minus_undoes_plus(wanted.at(row), terms.without(row).total())
}

proof fn listed_parts_behave(network: Network, parts: [Part], all: [Text]) {
  require network.is_listed(parts, all, all),
    every name: Text { all.has(name) == network.has(name) }
  claim every name: Text { network.has(name) == is_named(parts, name) } by {
    row_is_listed(network, parts, all, name)
    unnamed_has_no_terms(parts, name)
    if network.flows.rows.get(name) is some(flow) and not flow.terms.is_empty() {
      first = flow.terms.keys()[0]
      prove network.entry(name, first) != zero() and terms_of(parts, name).at(first) != zero()
    }
  }

  claim every name: Text, levels: Amounts {
    carried_by(parts, levels).at(name) == network.flow_at(name, levels)
  } by {
    row_is_listed(network, parts, all, name)
    plain_parts_are_linear(parts, name, levels)
    wanted = if network.flows.rows.get(name) is some(flow) {
      flow.coefficients()
    } else {
      Amounts.nothing
    }

    amounts.same_dot(terms_of(parts, name), levels, wanted, levels)
    prove offset_of(parts, name) == network.entry(name, none)
  }
}
