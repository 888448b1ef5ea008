// Lemmas about one entry of the table, for the claims in src/hiding.stet.

part of networks

proof fn only_neighbors_change(
  now: Network,
  was: Network,
  name: Text,
  level: Linear,
  row: Text,
  column: Text?,
) {
  require was.is_reciprocal()
  claim if was.entry(name, row).top == 0 and now.entry(row, column) == was.entry(row, column) {
    now.is_substituted(was, name, level, row, column)
  }

  prove was.entry(name, row).equals(was.entry(row, name))

  if was.entry(name, row).top == 0 {
    prove was.entry(row, name).top == 0
    prove level.entry(column).bottom > 0 and was.entry(row, column).bottom > 0
  }
}

proof fn substituting_reduces(
  now: Network,
  was: Network,
  name: Text,
  level: Linear,
  row: Text,
  column: Text?,
) {
  spec inverse = was.entry(name, name).negated().inverted()

  require if row == name {
    now.entry(row, column) == ratio(0, 1)
  } else {
    now.is_substituted(was, name, level, row, column)
  }

  require if column == name {
    level.entry(column).top == 0
  } else {
    level.entry(column).equals(inverse.times(was.entry(name, column)))
  }

  claim now.entry(row, column).equals(was.entry_without(name, row, column))

  if row != name and column != name {
    direct = was.entry(row, column)
    inward = was.entry(row, name)
    found = level.entry(column)
    wanted = inverse.times(was.entry(name, column))
    ratios.equal_products(inward, found, inward, wanted)
    ratios.equal_sums(direct, inward.times(found), direct, inward.times(wanted))
    ratios.equals_through(
      now.entry(row, column),
      direct.plus(inward.times(found)),
      direct.plus(inward.times(wanted)),
    )
  }
}

proof fn stays_reciprocal(now: Network, was: Network, junction: Text) {
  require was.is_reciprocal(), now.is_without(junction, was)
  claim now.is_reciprocal()

  prove every a: Text, b: Text { now.entry(a, b).equals(now.entry(b, a)) } by {
    pair_stays_reciprocal(now, was, junction, a, b)
  }
}

proof fn pair_stays_reciprocal(now: Network, was: Network, junction: Text, a: Text, b: Text) {
  require was.is_reciprocal(), now.is_without(junction, was)
  claim now.entry(a, b).equals(now.entry(b, a))

  there = was.entry_without(junction, a, b)
  back = was.entry_without(junction, b, a)
  prove now.entry(a, b).equals(there) and now.entry(b, a).equals(back)
  if a != junction and b != junction {
    step = was.step(junction, b, a)
    turned = Step { ..step, inward: step.outward, outward: step.inward }
    ratios.equal_outcomes(was.step(junction, a, b), turned)
    prove turned.outcome() == back
  }

  ratios.equals_through(now.entry(a, b), there, back)
}
