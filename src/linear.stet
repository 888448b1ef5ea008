// Quantities that depend linearly on the levels at named terminals.

import ./fraction { Fraction }
import ./ratio { Ratio, ratio }

// The sum of a constant and of each terminal's level times its coefficient. A coefficient of zero
// is never stored, so `==` compares values.
pub type Linear {
  pub readonly terms: Map<Text, Fraction> = Map(),
  pub readonly constant: Fraction = Fraction.zero(),
}
  claim every _, coefficient in @terms { coefficient.value().top != 0 }

// The coefficient of the level that a column names, or the constant if it names none.
pub spec fn Linear.entry(self, column: Text?) -> Ratio {
  name = column else return @constant.value()
  if @terms.get(name) is some(coefficient) { coefficient.value() } else { ratio(0, 1) }
}

// A quantity that depends on no level.
pub fn Linear.fixed(take constant: Fraction) -> Linear { Linear { constant } }

pub fn Linear.zero() -> Linear { Linear {} }

// The level at one terminal.
pub fn Linear.level(name: Str) -> Linear { Linear { terms: Map.of_pairs([(name, Fraction(1))]) } }

pub fn Linear.coefficient(self, name: Str) -> Fraction { @terms.get(name) else Fraction.zero() }

// Works the quantity out. `levels` has to have every level that it depends on.
pub fn Linear.value(self, levels: Map<Text, Fraction>) -> Fraction {
  var sum = @constant
  for name, coefficient in @terms { sum = sum.add_product(coefficient, levels[name]) }
  sum
}

// How much the quantity changes when every level rises by one.
pub fn Linear.sum_of_coefficients(self) -> Fraction {
  var sum = Fraction.zero()
  for _, coefficient in @terms { sum = sum.add(coefficient) }
  sum
}

// Adds `factor` times another quantity to this one.
pub fn Linear.add_multiple(edit self, factor: Fraction, other: Linear) {
  claim every column: Text? {
    @entry(column).equals((old self).entry(column).plus(factor.value().times(other.entry(column))))
  }

  for name, coefficient in other.terms {
    invariant @constant == old @constant
    invariant every column: Text {
      if _rest.has(column) or not other.terms.has(column) {
        @entry(column) == (old self).entry(column)
      } else {
        @entry(column)
          .equals((old self).entry(column).plus(factor.value().times(other.entry(column))))
      }
    }

    sum = @coefficient(name).add_product(factor, coefficient)
    if sum.is_zero() { @terms.swap_remove(name) } else { @terms[name] = sum }
  }

  @constant = @constant.add_product(factor, other.constant)
}

pub fn Linear.plus(take self, other: Linear) -> Linear {
  @add_multiple(Fraction(1), other)
  self
}

pub fn Linear.minus(take self, other: Linear) -> Linear {
  @add_multiple(Fraction(-1), other)
  self
}

pub fn Linear.times(self, factor: Fraction) -> Linear {
  claim every column: Text? {
    result.entry(column).equals(factor.value().times(@entry(column)))
  }

  var product = Linear.zero()
  product.add_multiple(factor, self)
  product
}

// Returns the level at `name` that makes this quantity zero, in terms of the other levels. Returns
// none if the quantity doesn't depend on that level.
pub fn Linear.solved_for(take self, name: Str) -> Linear? {
  spec was = old self

  claim (result is none) == (was.entry(name).top == 0)
  claim if result is some(level) {
    every column: Text? {
      if column == name {
        level.entry(column).top == 0
      } else {
        level.entry(column).equals(was.entry(name).negated().inverted().times(was.entry(column)))
      }
    }
  }

  coefficient = try @terms.swap_remove(name)
  @times(try coefficient.neg().inverse())
}

// Writes `level` in place of the level at `name`.
pub fn Linear.substitute(edit self, name: Str, level: Linear) {
  spec was = old self

  claim every column: Text? {
    rest = if column == name { ratio(0, 1) } else { was.entry(column) }
    @entry(column).equals(rest.plus(was.entry(name).times(level.entry(column))))
  }

  if @terms.swap_remove(name) is some(coefficient) { @add_multiple(coefficient, level) }
}

// `new_names` has to have a different name for each level that the quantity depends on.
pub fn Linear.renamed(self, new_names: Map<Text, Text>) -> Linear {
  terms = Map.of_pairs(@terms.map((name, coefficient) => (new_names[name], coefficient)))
  Linear { terms, constant: @constant }
}

// Prints as "1/2 [a] - 1/2 [b] + 3", where [a] is the level at a.
pub Linear is Shown {
  fn text(self) -> Text {
    var text = ""
    for name in @terms.keys().sorted() { add_term(edit text, @terms[name], " [{name}]") }
    if text.is_empty() or not @constant.is_zero() { add_term(edit text, @constant, "") }
    text
  }
}

fn add_term(edit text: Text, amount: Fraction, suffix: Str) {
  text.add(
    if text.is_empty() {
      "{amount}{suffix}"
    } else if amount.sign() < 0 {
      " - {amount.neg()}{suffix}"
    } else {
      " + {amount}{suffix}"
    }
  )
}
