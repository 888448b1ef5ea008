// From what an operation does to each coefficient, to what it does to the quantity as a whole.

part of linear

pub proof fn coefficient_at(linear: Linear, name: Text) {
  about linear.coefficients().at(name)
  claim linear.coefficients().at(name) == linear.entry(name)
}

proof fn is_one_level(level: Linear, name: Text) {
  require name.size <= Size.max_items()
  require every column: Text? {
    level.entry(column) == if column == name { one() } else { zero() }
  }

  claim level.slope() == one() and every levels: Amounts { level.at(levels) == levels.at(name) }

  alone = Amounts.nothing.adding(name, one())
  amounts.same_total(level.coefficients(), alone)
  prove every levels: Amounts { level.at(levels) == levels.at(name) } by {
    amounts.same_dot(level.coefficients(), levels, alone, levels)
    prove alone.dot(levels) == levels.at(name) and level.entry(none) == zero()
  }
}

// `sum` is a multiple of `other`, added to a quantity that has this constant and these
// coefficients.
proof fn combines(sum: Linear, constant: Number, base: Amounts, factor: Number, other: Linear) {
  require sum.entry(none) == constant.plus(factor.times(other.entry(none)))
  require every name: Text {
    sum.entry(name) == base.at(name).plus(factor.times(other.entry(name)))
  }

  claim sum.slope() == base.total().plus(factor.times(other.slope()))
  claim every levels: Amounts {
    sum.at(levels) == constant.plus(base.dot(levels)).plus(factor.times(other.at(levels)))
  } by {
    varying = other.coefficients().dot(levels)
    amounts.dots_combine(sum.coefficients(), base, factor, other.coefficients(), levels)
    numbers.distributes(factor, other.entry(none), varying)
    numbers.sums_regroup(
      constant,
      factor.times(other.entry(none)),
      base.dot(levels),
      factor.times(varying),
    )
  }

  amounts.totals_combine(sum.coefficients(), base, factor, other.coefficients())
}

// Writing in a level that's right changes nothing.
pub proof fn substitution_laws(now: Linear, was: Linear, name: Text, level: Linear) {
  spec factor = was.entry(name)

  require name.size <= Size.max_items(), now.is_substituted(was, name, level)

  claim now.slope() == was.slope().plus(factor.times(level.slope().minus(one())))
  claim every levels: Amounts {
    if level.at(levels) == levels.at(name) { now.at(levels) == was.at(levels) }
  }

  base = was.coefficients().adding(name, factor.negated())
  combines(now, was.entry(none), base, factor, level)
  numbers.distributes(factor, level.slope(), one().negated())
  numbers.plus_associates(was.slope(), factor.negated(), factor.times(level.slope()))
  prove every levels: Amounts {
    if level.at(levels) == levels.at(name) { now.at(levels) == was.at(levels) }
  } by {
    term = factor.times(levels.at(name))
    numbers.times_negated(levels.at(name), factor)
    numbers.plus_associates(was.entry(none), was.coefficients().dot(levels), term.negated())
    numbers.minus_undoes_plus(was.at(levels), term)
  }
}

// A quantity is zero exactly when the level that it was solved for is right.
pub proof fn solution_laws(level: Linear, was: Linear, name: Text) {
  spec factor = was.entry(name).negated().inverted()

  require name.size <= Size.max_items(), level.is_solved(was, name)

  claim level.slope().minus(one()) == factor.times(was.slope())
  claim every levels: Amounts {
    (level.at(levels) == levels.at(name)) == (was.at(levels) == zero())
  }

  numbers.times_negated(factor, was.entry(name).negated())
  prove factor.times(was.entry(name)) == one().negated()
  base = Amounts.nothing.adding(name, one())
  combines(level, zero(), base, factor, was)
  numbers.minus_undoes_plus(factor.times(was.slope()), one())
  prove every levels: Amounts {
    (level.at(levels) == levels.at(name)) == (was.at(levels) == zero())
  } by {
    numbers.minus_undoes_plus(factor.times(was.at(levels)), levels.at(name))
  }
}

pub proof fn shift_laws(linear: Linear, levels: Amounts, factor: Number, shift: Amounts) {
  spec change = factor.times(linear.coefficients().dot(shift))
  spec moved = linear.at(levels.plus_multiple(factor, shift))

  claim (moved == linear.at(levels)) == (change == zero())

  amounts.weights_combine(linear.coefficients(), levels, factor, shift)
  numbers.plus_associates(linear.entry(none), linear.coefficients().dot(levels), change)
  numbers.minus_undoes_plus(change, linear.at(levels))
}

pub proof fn raising_one_level(linear: Linear, levels: Amounts, name: Text, rise: Number) {
  require name.size <= Size.max_items()
  claim linear.at(levels.adding(name, rise))
    == linear.at(levels).plus(rise.times(linear.entry(name)))

  raised = levels.adding(name, rise)
  amounts.same_dot(linear.coefficients(), raised, raised, linear.coefficients())
  amounts.same_dot(linear.coefficients(), levels, levels, linear.coefficients())
  numbers.plus_associates(
    linear.entry(none),
    linear.coefficients().dot(levels),
    rise.times(linear.entry(name)),
  )
}

// A level that has no coefficient doesn't matter.
pub proof fn ignores_other_levels(linear: Linear, a: Amounts, b: Amounts) {
  require every name: Text { linear.entry(name) == zero() or a.at(name) == b.at(name) }
  claim linear.at(a) == linear.at(b)

  amounts.same_dot(linear.coefficients(), a, linear.coefficients(), b)
}

pub proof fn entries_decide(a: Linear, b: Linear, levels: Amounts) {
  require every column: Text? { a.entry(column) == b.entry(column) }
  claim a.at(levels) == b.at(levels)

  prove a.entry(none) == b.entry(none)

  amounts.same_dot(a.coefficients(), levels, b.coefficients(), levels)
}

// The constant shows when every level is zero, and a coefficient when its level alone is one.
proof fn values_show_entries(linear: Linear, name: Text) {
  require name.size <= Size.max_items()
  claim linear.at(:nothing) == linear.entry(none)
  claim linear.at(Amounts.nothing.adding(name, one()))
    == linear.entry(none).plus(linear.entry(name))

  amounts.same_dot(linear.coefficients(), :nothing, :nothing, :nothing)
  raising_one_level(linear, :nothing, name, one())
}

pub proof fn values_decide(a: Linear, b: Linear, column: Text?) {
  require every levels: Amounts { a.at(levels) == b.at(levels) }
  claim a.entry(column) == b.entry(column)

  values_combine(a, b, zero(), b, column)
}

// If one quantity always comes to another plus a multiple of a third, so does each of its entries.
pub proof fn values_combine(sum: Linear, a: Linear, factor: Number, b: Linear, column: Text?) {
  require every levels: Amounts {
    sum.at(levels) == a.at(levels).plus(factor.times(b.at(levels)))
  }

  claim sum.entry(column) == a.entry(column).plus(factor.times(b.entry(column)))

  values_show_entries(sum, "")
  values_show_entries(a, "")
  values_show_entries(b, "")
  if column is some(name) and (sum.terms.has(name) or a.terms.has(name) or b.terms.has(name)) {
    values_show_entries(sum, name)
    values_show_entries(a, name)
    values_show_entries(b, name)
    numbers.distributes(factor, b.entry(none), b.entry(name))
    numbers.sums_regroup(
      a.entry(none),
      a.entry(name),
      factor.times(b.entry(none)),
      factor.times(b.entry(name)),
    )
    numbers.minus_undoes_plus(sum.entry(name), sum.entry(none))
    numbers.minus_undoes_plus(a.entry(name).plus(factor.times(b.entry(name))), sum.entry(none))
  }
}
