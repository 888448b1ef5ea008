// What each way of making amounts does to the one at a name, and to their total.

part of amounts

pub proof fn map_at(map: Map<Text, Fraction>, name: Text) {
  about amounts_in(map).at(name)
  claim amounts_in(map).at(name)
    == if map.get(name) is some(amount) { amount.number() } else { zero() }

  entries_at(map.entry_list(), name)
}

proof fn entries_at(entries: [MapEntry<Text, Fraction>], name: Text) {
  require every j in 0..entries.size {
    every i in 0..j { entries[i].key != entries[j].key }
  }

  claim every entry in entries {
    if entry.key == name { amounts_among(entries).at(name) == entry.value.number() }
  }

  claim if every entry in entries { entry.key != name } {
    amounts_among(entries).at(name) == zero()
  }

  if entries.size > 0 { entries_at(entries[..entries.size - 1], name) }
}

pub proof fn without_at(amounts: Amounts, gone: Text, name: Text) {
  about amounts.without(gone).at(name)
  claim amounts.without(gone).at(name) == if name == gone { zero() } else { amounts.at(name) }

  if amounts is :more(_, _, rest) { without_at(rest, gone, name) }
}

pub proof fn weighted_at(amounts: Amounts, weights: Amounts, name: Text) {
  about amounts.weighted(weights).at(name)
  claim amounts.weighted(weights).at(name) == amounts.at(name).times(weights.at(name))

  if amounts is :more(_, amount, rest) {
    weighted_at(rest, weights, name)
    numbers.distributes(weights.at(name), rest.at(name), amount)
  }
}

pub proof fn plus_multiple_at(a: Amounts, factor: Number, b: Amounts, name: Text) {
  about a.plus_multiple(factor, b).at(name)
  claim a.plus_multiple(factor, b).at(name) == a.at(name).plus(factor.times(b.at(name)))

  if b is :more(_, amount, rest) {
    plus_multiple_at(a, factor, rest, name)
    numbers.distributes(factor, rest.at(name), amount)
    numbers.plus_associates(a.at(name), factor.times(rest.at(name)), factor.times(amount))
  }
}

pub proof fn plus_multiple_total(a: Amounts, factor: Number, b: Amounts) {
  claim a.plus_multiple(factor, b).total() == a.total().plus(factor.times(b.total()))

  if b is :more(_, amount, rest) {
    plus_multiple_total(a, factor, rest)
    numbers.distributes(factor, rest.total(), amount)
    numbers.plus_associates(a.total(), factor.times(rest.total()), factor.times(amount))
  }
}

pub proof fn total_splits(amounts: Amounts, gone: Text) {
  claim amounts.total() == amounts.without(gone).total().plus(amounts.at(gone))

  if amounts is :more(_, amount, rest) {
    total_splits(rest, gone)
    numbers.plus_associates(rest.without(gone).total(), rest.at(gone), amount)
  }
}

// A total doesn't depend on how the amounts are listed.
pub proof fn same_total(a: Amounts, b: Amounts) {
  require every name: Text { a.at(name) == b.at(name) }
  decreases a.size() + b.size()
  claim a.total() == b.total()

  if (if a is :nothing { b } else { a }) is :more(first, _, _) {
    same_total(a.without(first.text), b.without(first.text))
    total_splits(a, first.text)
    total_splits(b, first.text)
  }
}

// Amounts that are never negative can't cancel.
pub proof fn nothing_cancels(amounts: Amounts, wanted: Text) {
  require every name: Text { amounts.at(name).sign() >= 0 }
  decreases amounts.size()
  claim amounts.total().sign() >= amounts.at(wanted).sign() >= 0

  if amounts is :more(first, _, _) {
    nothing_cancels(amounts.without(first.text), wanted)
    total_splits(amounts, first.text)
  }
}

pub proof fn same_dot(a: Amounts, x: Amounts, b: Amounts, y: Amounts) {
  require every name: Text { a.at(name).times(x.at(name)) == b.at(name).times(y.at(name)) }
  claim a.dot(x) == b.dot(y)

  same_total(a.weighted(x), b.weighted(y))
}

pub proof fn totals_combine(sum: Amounts, a: Amounts, factor: Number, b: Amounts) {
  require every name: Text { sum.at(name) == a.at(name).plus(factor.times(b.at(name))) }
  claim sum.total() == a.total().plus(factor.times(b.total()))

  same_total(sum, a.plus_multiple(factor, b))
  plus_multiple_total(a, factor, b)
}

pub proof fn dots_combine(sum: Amounts, a: Amounts, factor: Number, b: Amounts, weights: Amounts) {
  require every name: Text { sum.at(name) == a.at(name).plus(factor.times(b.at(name))) }
  claim sum.dot(weights) == a.dot(weights).plus(factor.times(b.dot(weights)))

  prove every name: Text {
    sum.weighted(weights).at(name)
      == a.weighted(weights).at(name).plus(factor.times(b.weighted(weights).at(name)))
  } by {
    numbers.distributes(weights.at(name), a.at(name), factor.times(b.at(name)))
    numbers.times_associates(factor, b.at(name), weights.at(name))
  }

  totals_combine(sum.weighted(weights), a.weighted(weights), factor, b.weighted(weights))
}

pub proof fn ones_at_name(names: [Text], name: Text) {
  about ones_at(names).at(name)
  claim ones_at(names).at(name)
    == if names.has(name) and name.size <= Size.max_items() { one() } else { zero() }

  if names.size > 0 { ones_at_name(names[..names.size - 1], name) }
}

pub proof fn weights_combine(amounts: Amounts, a: Amounts, factor: Number, b: Amounts) {
  spec sum = a.plus_multiple(factor, b)

  claim amounts.dot(sum) == amounts.dot(a).plus(factor.times(amounts.dot(b)))

  dots_combine(sum, a, factor, b, amounts)
  same_dot(amounts, sum, sum, amounts)
  same_dot(amounts, a, a, amounts)
  same_dot(amounts, b, b, amounts)
}
