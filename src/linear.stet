// Quantities that depend linearly on the levels at named terminals.

part linear_laws

import ./amounts { Amounts, amounts_in }
import ./fraction { Fraction }
import ./number as numbers { Number, one, zero }

// The sum of a constant and of each terminal's level times its coefficient. A coefficient of zero
// is never stored, so `==` compares values.
pub type Linear {
  pub readonly terms: Map<Text, Fraction> = Map(),
  pub readonly constant: Fraction = Fraction.zero(),
}
  claim every _, coefficient in @terms { coefficient.number() != zero() }

// The coefficient of the level that a column names, or the constant if it names none.
pub spec fn Linear.entry(self, column: Text?) -> Number {
  name = column else return @constant.number()
  if @terms.get(name) is some(coefficient) { coefficient.number() } else { zero() }
}

pub spec fn Linear.coefficients(self) -> Amounts {
  opaque
  amounts_in(@terms)
}

// What the quantity comes to at these levels.
pub spec fn Linear.at(self, levels: Amounts) -> Number {
  opaque
  @constant.number().plus(@coefficients().dot(levels))
}

// How much the quantity changes when every level rises by one.
pub spec fn Linear.slope(self) -> Number { @coefficients().total() }

// Whether two quantities are the same, whatever room their maps have.
pub spec fn Linear.is_same_as(self, other: Linear) -> Bool {
  every column: Text? { @entry(column) == other.entry(column) }
    and @slope() == other.slope()
    and every levels: Amounts { @at(levels) == other.at(levels) }
}

pub spec fn are_same_rows(now: Map<Text, Linear>, was: Map<Text, Linear>) -> Bool {
  every name: Text {
    now.has(name) == was.has(name) and (not now.has(name) or now[name].is_same_as(was[name]))
  }
}

// Whether this is the level at `name` that makes another quantity zero.
pub spec fn Linear.is_solved(self, was: Linear, name: Text) -> Bool {
  factor = was.entry(name).negated().inverted()
  was.entry(name) != zero() and every column: Text? {
    @entry(column) == if column == name { zero() } else { factor.times(was.entry(column)) }
  }
}

// Whether `old_names` undoes `new_names`, which has every level that the quantity depends on.
pub spec fn Linear.can_be_renamed(
  self,
  new_names: Map<Text, Text>,
  old_names: Map<Text, Text>,
) -> Bool {
  every name: Text {
    not @terms.has(name) or (new_names.has(name) and old_names.get(new_names[name]) == name)
  }
    and every name: Text {
      not old_names.has(name) or new_names.get(old_names[name]) == name
    }
}

// Whether this is another quantity, in which each level had the name that `old_names` gives.
pub spec fn Linear.is_renamed(self, was: Linear, old_names: Map<Text, Text>) -> Bool {
  @entry(none) == was.entry(none) and @slope() == was.slope() and every name: Text {
    @entry(name) == if old_names.get(name) is some(before) { was.entry(before) } else { zero() }
  }
}

// Whether this is another quantity, with `level` written in place of the level at `name`.
pub spec fn Linear.is_substituted(self, was: Linear, name: Text, level: Linear) -> Bool {
  every column: Text? {
    rest = if column == name { zero() } else { was.entry(column) }
    @entry(column) == rest.plus(was.entry(name).times(level.entry(column)))
  }
}

// Whether none of these quantities depends on the level at `name`.
pub spec fn are_free_of(known: Map<Text, Linear>, name: Text) -> Bool {
  every other: Text { not known.has(other) or known[other].entry(name) == zero() }
}

// Whether each quantity comes to the level at its own name.
pub spec fn are_right(known: Map<Text, Linear>, levels: Amounts) -> Bool {
  every name: Text {
    not known.has(name) or known[name].at(levels) == levels.at(name)
  }
}

// A quantity that depends on no level.
pub fn Linear.fixed(take constant: Fraction) -> Linear {
  claim every column: Text? {
    result.entry(column) == if column is none { constant.number() } else { zero() }
  }

  claim result.slope() == zero()
    and every levels: Amounts { result.at(levels) == constant.number() }

  Linear { constant }
}

pub fn Linear.zero() -> Linear {
  claim every column: Text? { result.entry(column) == zero() }
  claim result.slope() == zero() and every levels: Amounts { result.at(levels) == zero() }

  Linear {}
}

// The level at one terminal.
pub fn Linear.level(name: Str) -> Linear {
  claim every column: Text? {
    result.entry(column) == if column == name { one() } else { zero() }
  }

  claim result.slope() == one()
      and every levels: Amounts { result.at(levels) == levels.at(name) } by {
    is_one_level(result, name)
  }

  Linear { terms: Map.of_pairs([(name, Fraction(1))]) }
}

pub fn Linear.coefficient(self, name: Str) -> Fraction {
  claim result.number() == @entry(name)

  @terms.get(name) else Fraction.zero()
}

// Works the quantity out. `levels` has to have every level that it depends on.
pub fn Linear.value(self, levels: Map<Text, Fraction>) -> Fraction {
  claim result.number() == @at(amounts_in(levels))
  claim every name: Text { levels.has(name) or @entry(name) == zero() }

  var sum = @constant
  spec var done: Amounts = :nothing
  for name, coefficient in @terms {
    invariant every other: Text {
      done.at(other) == if _rest.has(other) { zero() } else { @entry(other) }
    }

    invariant sum.number() == @constant.number().plus(done.dot(amounts_in(levels)))

    spec term = coefficient.number().times(amounts_in(levels).at(name))
    proof numbers.plus_associates(@constant.number(), done.dot(amounts_in(levels)), term)
    spec done = done.adding(name, coefficient.number())
    sum = sum.add_product(coefficient, levels[name])
  }

  proof amounts.same_dot(done, amounts_in(levels), @coefficients(), amounts_in(levels))
  sum
}

pub fn Linear.sum_of_coefficients(self) -> Fraction {
  claim result.number() == @slope()

  var sum = Fraction.zero()
  spec var done: Amounts = :nothing
  for name, coefficient in @terms {
    invariant sum.number() == done.total()

    spec done = done.adding(name, coefficient.number())
    sum = sum.add(coefficient)
  }

  proof amounts.same_total(done, @coefficients())
  sum
}

// Adds `factor` times another quantity to this one.
pub fn Linear.add_multiple(edit self, factor: Fraction, other: Linear) {
  spec was = old self
  spec times = factor.number()

  claim every column: Text? {
    @entry(column) == was.entry(column).plus(times.times(other.entry(column)))
  }

  claim @slope() == was.slope().plus(times.times(other.slope()))
  claim every levels: Amounts {
    @at(levels) == was.at(levels).plus(times.times(other.at(levels)))
  }

  for name, coefficient in other.terms {
    invariant @constant == was.constant
    invariant every column: Text {
      if _rest.has(column) or not other.terms.has(column) {
        @entry(column) == was.entry(column)
      } else {
        @entry(column) == was.entry(column).plus(times.times(other.entry(column)))
      }
    }

    sum = @coefficient(name).add_product(factor, coefficient)
    if sum.is_zero() { @terms.swap_remove(name) } else { @terms[name] = sum }
  }

  @constant = @constant.add_product(factor, other.constant)
  proof combines(self, was.constant.number(), was.coefficients(), times, other)
}

pub fn Linear.plus(take self, other: Linear) -> Linear {
  spec was = old self

  claim every column: Text? {
    result.entry(column) == was.entry(column).plus(other.entry(column))
  }

  claim result.slope() == was.slope().plus(other.slope())
  claim every levels: Amounts { result.at(levels) == was.at(levels).plus(other.at(levels)) }

  @add_multiple(Fraction(1), other)
  self
}

pub fn Linear.minus(take self, other: Linear) -> Linear {
  spec was = old self

  claim every column: Text? {
    result.entry(column) == was.entry(column).minus(other.entry(column))
  }

  claim result.slope() == was.slope().minus(other.slope())
  claim every levels: Amounts { result.at(levels) == was.at(levels).minus(other.at(levels)) }

  @add_multiple(Fraction(-1), other)
  self
}

pub fn Linear.times(self, factor: Fraction) -> Linear {
  claim every column: Text? {
    result.entry(column) == factor.number().times(@entry(column))
  }

  claim result.slope() == factor.number().times(@slope())
  claim every levels: Amounts { result.at(levels) == factor.number().times(@at(levels)) }

  var product = Linear.zero()
  product.add_multiple(factor, self)
  product
}

// Returns the level at `name` that makes this quantity zero, in terms of the other levels. Returns
// none if the quantity doesn't depend on that level.
pub fn Linear.solved_for(take self, name: Str) -> Linear? {
  spec was = old self

  claim (result is none) == (was.entry(name) == zero())
  claim if result is some(level) { level.is_solved(was, name) }

  coefficient = try @terms.swap_remove(name)
  @times(try coefficient.neg().inverse())
}

// Writes `level` in place of the level at `name`.
pub fn Linear.substitute(edit self, name: Str, level: Linear) {
  claim @is_substituted(old self, name, level)

  if @terms.swap_remove(name) is some(coefficient) { @add_multiple(coefficient, level) }
}

// Returns this quantity with each level that's known written in its place.
pub fn Linear.with_levels(self, known: Map<Text, Linear>) -> Linear {
  claim every name: Text {
    if are_free_of(known, name) and (known.has(name) or @entry(name) == zero()) {
      result.entry(name) == zero()
    }
  }

  claim every levels: Amounts {
    if are_right(known, levels) { result.at(levels) == @at(levels) }
  }

  var written = copy self
  for name, _ in @terms {
    invariant every other: Text {
      is_gone = (known.has(other) and not _rest.has(other)) or @entry(other) == zero()
      if are_free_of(known, other) and is_gone { written.entry(other) == zero() }
    }

    level = known.get(name) else continue
    spec before = written
    written.substitute(name, level)
    proof substitution_laws(written, before, name, level)
  }

  written
}

// Counts the terms and the constant.
pub fn Linear.entry_count(self) -> Int { @terms.size + 1 }

pub fn Linear.shrink_to_fit(edit self) {
  claim @is_same_as(old self)

  @terms.shrink_to_fit()
}

// `new_names` has to have a different name for each level that the quantity depends on.
pub fn Linear.renamed(
  self,
  new_names: Map<Text, Text>,
  old_names: ProofOnly<Map<Text, Text>>,
) -> Linear {
  spec are_inverse = @can_be_renamed(new_names, old_names)

  claim if are_inverse { result.is_renamed(self, old_names) }

  var terms = Map<Text, Fraction>()
  spec var done: Amounts = :nothing
  spec var made: Amounts = :nothing
  for name, coefficient in @terms {
    invariant every other: Text {
      done.at(other) == if _rest.has(other) { zero() } else { @entry(other) }
    }

    invariant if are_inverse {
      every other: Text {
        identical(
          terms.get(other),
          if old_names.get(other) is some(before) and not _rest.has(before) {
            @terms.get(before)
          } else {
            none
          },
        )
      }
    }

    invariant if are_inverse {
      every other: Text { made.at(other) == amounts_in(terms).at(other) }
    }

    invariant made.total() == done.total()

    terms[new_names[name]] = coefficient
    spec done = done.adding(name, coefficient.number())
    spec made = made.adding(new_names[name], coefficient.number())
  }

  proof amounts.same_total(done, @coefficients())
  proof if are_inverse { amounts.same_total(made, amounts_in(terms)) }
  Linear { terms, constant: @constant }
}

// Prints as "1/2 [a] - 1/2 [b] + 3", where [a] is the level at a.
pub Linear is Shown {
  fn text(self) -> Text {
    var text = ""
    for name in @terms.keys().sorted() { add_term(edit text, @terms[name], " [{name}]") }
    if text.is_empty() or not @constant.is_zero() { add_term(edit text, @constant, "") }
    text
  }
}

fn add_term(edit text: Text, amount: Fraction, suffix: Str) {
  text.add(
    if text.is_empty() {
      "{amount}{suffix}"
    } else if amount.sign() < 0 {
      " - {amount.neg()}{suffix}"
    } else {
      " + {amount}{suffix}"
    }
  )
}
