// A number for each name, such as the levels in a network, or its flows. None of it is built.

part amounts_laws

import ./fraction { Fraction }
import ./number as numbers { Number, one, zero }

// A name that's listed twice gets the sum of its amounts, and one that isn't listed gets zero.
pub spec type Amounts = nothing | more(name: Label, amount: Number, rest: Amounts)

// A spec type's own Text could be any bytes. This one is a text that a program could hold.
pub data Label { text: Text }

pub spec fn Amounts.at(self, wanted: Text) -> Number {
  :more(name, amount, rest) = self else return zero()
  if name.text == wanted { rest.at(wanted).plus(amount) } else { rest.at(wanted) }
}

pub spec fn Amounts.total(self) -> Number {
  :more(_, amount, rest) = self else return zero()
  rest.total().plus(amount)
}

pub spec fn Amounts.adding(self, name: Text, amount: Number) -> Amounts {
  :more(Label { text: name }, amount, self)
}

// Each amount times the other's at the same name.
pub spec fn Amounts.weighted(self, weights: Amounts) -> Amounts {
  :more(name, amount, rest) = self else return :nothing
  rest.weighted(weights).adding(name.text, amount.times(weights.at(name.text)))
}

pub spec fn Amounts.dot(self, weights: Amounts) -> Number { @weighted(weights).total() }

pub spec fn Amounts.plus_multiple(self, factor: Number, other: Amounts) -> Amounts {
  :more(name, amount, rest) = other else return self
  @plus_multiple(factor, rest).adding(name.text, factor.times(amount))
}

pub spec fn Amounts.without(self, gone: Text) -> Amounts {
  claim result.size() <= @size()
  claim if self is :more(name, _, _) and name.text == gone { result.size() < @size() }

  :more(name, amount, rest) = self else return :nothing
  if name.text == gone { rest.without(gone) } else { :more(name, amount, rest.without(gone)) }
}

spec fn Amounts.size(self) -> Int {
  claim result >= 0

  if self is :more(_, _, rest) { rest.size() + 1 } else { 0 }
}

// One at each of these names that a program could hold.
pub spec fn ones_at(names: [Text]) -> Amounts {
  last = names.last() else return :nothing
  before = ones_at(names[..names.size - 1])
  if last.size <= Size.max_items() { before.without(last).adding(last, one()) } else { before }
}

pub spec fn amounts_in(map: Map<Text, Fraction>) -> Amounts { amounts_among(map.entry_list()) }

pub spec fn amounts_among(entries: [MapEntry<Text, Fraction>]) -> Amounts {
  last = entries.last() else return :nothing
  amounts_among(entries[..entries.size - 1]).adding(last.key, last.value.number())
}
