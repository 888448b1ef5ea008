// The terms in which the claims describe a network. None of this is built.

part of networks

// How the flow at `row` depends on the level at `column`, or its offset if the column is none. It's
// zero for a name that isn't a terminal.
pub spec fn Network.entry(self, row: Text, column: Text?) -> Ratio {
  if @flows.get(row) is some(flow) { flow.entry(column) } else { ratio(0, 1) }
}

// Conductors work both ways: a's level does to b's flow just what b's level does to a's.
pub spec fn Network.is_reciprocal(self) -> Bool {
  every a: Text, b: Text { @entry(a, b).equals(@entry(b, a)) }
}

// Whether this is what another network should be once a junction in it is hidden.
pub spec fn Network.is_without(self, junction: Text, whole: Network) -> Bool {
  whole.entry(junction, junction).top != 0
    and every name: Text {
      @flows.has(name) == (name != junction and whole.flows.has(name))
    }
    and every row: Text, column: Text? {
      @entry(row, column).equals(whole.entry_without(junction, row, column))
    }
}

spec fn Network.entry_without(self, junction: Text, row: Text, column: Text?) -> Ratio {
  if row == junction or column == junction { return ratio(0, 1) }
  @step(junction, row, column).outcome()
}

internal spec fn Network.step(self, junction: Text, row: Text, column: Text?) -> Step {
  Step {
    direct: @entry(row, column),
    inward: @entry(row, junction),
    pivot: @entry(junction, junction),
    outward: @entry(junction, column),
  }
}

// Whether an entry is what it was before, with `level` written in place of the level at `name`.
spec fn Network.is_substituted(
  self,
  was: Network,
  name: Text,
  level: Linear,
  row: Text,
  column: Text?,
) -> Bool {
  rest = if column == name { ratio(0, 1) } else { was.entry(row, column) }
  @entry(row, column).equals(rest.plus(was.entry(row, name).times(level.entry(column))))
}

// Whether two networks have the same terminals, and the same number in each place of their tables.
pub spec fn Network.has_same_table(self, other: Network) -> Bool {
  every name: Text { @flows.has(name) == other.flows.has(name) }
    and every row: Text, column: Text? { @entry(row, column).equals(other.entry(row, column)) }
}
