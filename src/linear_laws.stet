// From what an operation does to each coefficient, to what it does to the quantity as a whole.

part of linear

pub proof fn coefficient_at(linear: Linear, name: Text) {
  about linear.coefficients().at(name)
  claim linear.coefficients().at(name) == linear.entry(name)
}

proof fn is_one_level(level: Linear, name: Text) {
  require name.size <= Size.max_items()
  require every column: Text? {
    level.entry(column) == if column == name { one() } else { zero() }
  }

  claim level.slope() == one() and every levels: Amounts { level.at(levels) == levels.at(name) }

  alone = Amounts.nothing.adding(name, one())
  amounts.same_total(level.coefficients(), alone)
  prove every levels: Amounts { level.at(levels) == levels.at(name) } by {
    amounts.same_dot(level.coefficients(), levels, alone, levels)
    prove alone.dot(levels) == levels.at(name) and level.entry(none) == zero()
  }
}

// `sum` is a multiple of `other`, added to a quantity that has this constant and these
// coefficients.
proof fn combines(sum: Linear, constant: Number, base: Amounts, factor: Number, other: Linear) {
  require sum.entry(none) == constant.plus(factor.times(other.entry(none)))
  require every name: Text {
    sum.entry(name) == base.at(name).plus(factor.times(other.entry(name)))
  }

  claim sum.slope() == base.total().plus(factor.times(other.slope()))
  claim every levels: Amounts {
    sum.at(levels) == constant.plus(base.dot(levels)).plus(factor.times(other.at(levels)))
  } by {
    varying = other.coefficients().dot(levels)
    amounts.dots_combine(sum.coefficients(), base, factor, other.coefficients(), levels)
    numbers.distributes(factor, other.entry(none), varying)
    numbers.sums_regroup(
      constant,
      factor.times(other.entry(none)),
      base.dot(levels),
      factor.times(varying),
    )
  }

  amounts.totals_combine(sum.coefficients(), base, factor, other.coefficients())
}

// Writing in a level that's right changes nothing.
pub proof fn substitution_laws(now: Linear, was: Linear, name: Text, level: Linear) {
  spec factor = was.entry(name)

  require name.size <= Size.max_items(), now.is_substituted(was, name, level)

  claim now.slope() == was.slope().plus(factor.times(level.slope().minus(one())))
  claim every levels: Amounts {
    if level.at(levels) == levels.at(name) { now.at(levels) == was.at(levels) }
  }

  base = was.coefficients().adding(name, factor.negated())
  combines(now, was.entry(none), base, factor, level)
  numbers.distributes(factor, level.slope(), one().negated())
  numbers.plus_associates(was.slope(), factor.negated(), factor.times(level.slope()))
  prove every levels: Amounts {
    if level.at(levels) == levels.at(name) { now.at(levels) == was.at(levels) }
  } by {
    term = factor.times(levels.at(name))
    numbers.times_negated(levels.at(name), factor)
    numbers.plus_associates(was.entry(none), was.coefficients().dot(levels), term.negated())
    numbers.minus_undoes_plus(was.at(levels), term)
  }
}

// A quantity is zero exactly when the level that it was solved for is right.
pub proof fn solution_laws(level: Linear, was: Linear, name: Text) {
  spec factor = was.entry(name).negated().inverted()

  require name.size <= Size.max_items(), level.is_solved(was, name)

  claim level.slope().minus(one()) == factor.times(was.slope())
  claim every levels: Amounts {
    (level.at(levels) == levels.at(name)) == (was.at(levels) == zero())
  }

  numbers.times_negated(factor, was.entry(name).negated())
  prove factor.times(was.entry(name)) == one().negated()
  base = Amounts.nothing.adding(name, one())
  combines(level, zero(), base, factor, was)
  numbers.minus_undoes_plus(factor.times(was.slope()), one())
  prove every levels: Amounts {
    (level.at(levels) == levels.at(name)) == (was.at(levels) == zero())
  } by {
    numbers.minus_undoes_plus(factor.times(was.at(levels)), levels.at(name))
  }
}

pub proof fn shift_laws(linear: Linear, levels: Amounts, factor: Number, shift: Amounts) {
  spec change = factor.times(linear.coefficients().dot(shift))
  spec moved = linear.at(levels.plus_multiple(factor, shift))

  claim (moved == linear.at(levels)) == (change == zero())

  amounts.weights_combine(linear.coefficients(), levels, factor, shift)
  numbers.plus_associates(linear.entry(none), linear.coefficients().dot(levels), change)
  numbers.minus_undoes_plus(change, linear.at(levels))
}

// A level that has no coefficient doesn't matter.
pub proof fn ignores_other_levels(linear: Linear, a: Amounts, b: Amounts) {
  require every name: Text { linear.entry(name) == zero() or a.at(name) == b.at(name) }
  claim linear.at(a) == linear.at(b)

  amounts.same_dot(linear.coefficients(), a, linear.coefficients(), b)
}

pub proof fn entries_decide(a: Linear, b: Linear, levels: Amounts) {
  require every column: Text? { a.entry(column) == b.entry(column) }
  claim a.at(levels) == b.at(levels)

  prove a.entry(none) == b.entry(none)

  amounts.same_dot(a.coefficients(), levels, b.coefficients(), levels)
}

// The constant shows when every level is zero, and a coefficient when its level alone is one.
pub proof fn values_decide(a: Linear, b: Linear, column: Text?) {
  require every levels: Amounts { a.at(levels) == b.at(levels) }
  claim a.entry(column) == b.entry(column)

  amounts.same_dot(a.coefficients(), :nothing, :nothing, :nothing)
  amounts.same_dot(b.coefficients(), :nothing, :nothing, :nothing)
  prove a.at(:nothing) == a.entry(none) and b.at(:nothing) == b.entry(none)
  if column is some(name) and (a.terms.has(name) or b.terms.has(name)) {
    alone = Amounts.nothing.adding(name, one())
    amounts.same_dot(a.coefficients(), alone, alone, a.coefficients())
    amounts.same_dot(b.coefficients(), alone, alone, b.coefficients())
    prove a.at(alone) == a.entry(name).plus(a.entry(none))
    numbers.minus_undoes_plus(a.entry(name), a.entry(none))
    numbers.minus_undoes_plus(b.entry(name), a.entry(none))
  }
}
