// The terms in which the claims describe a network. None of this is built.

part of networks

// How the flow at `row` depends on the level at `column`, or its offset if the column is none. It's
// zero for a name that isn't a terminal.
pub spec fn Network.entry(self, row: Text, column: Text?) -> Number {
  if @flows.get(row) is some(flow) { flow.entry(column) } else { zero() }
}

// Conductors work both ways: a's level does to b's flow just what b's level does to a's.
pub spec fn Network.is_reciprocal(self) -> Bool {
  every a: Text, b: Text { @entry(a, b) == @entry(b, a) }
}

// Whether this is what another network should be once a junction in it is hidden.
pub spec fn Network.is_without(self, junction: Text, whole: Network) -> Bool {
  whole.entry(junction, junction) != zero()
    and every name: Text {
      @flows.has(name) == (name != junction and whole.flows.has(name))
    }
    and every row: Text, column: Text? {
      @entry(row, column) == whole.entry_without(junction, row, column)
    }
}

// A step of Gaussian elimination.
spec fn Network.entry_without(self, junction: Text, row: Text, column: Text?) -> Number {
  if row == junction or column == junction { return zero() }
  level = @entry(junction, junction).negated().inverted().times(@entry(junction, column))
  @entry(row, column).plus(@entry(row, junction).times(level))
}

// Whether an entry is what it was before, with `level` written in place of the level at `name`.
spec fn Network.is_substituted(
  self,
  was: Network,
  name: Text,
  level: Linear,
  row: Text,
  column: Text?,
) -> Bool {
  rest = if column == name { zero() } else { was.entry(row, column) }
  @entry(row, column) == rest.plus(was.entry(row, name).times(level.entry(column)))
}

// Whether two networks have the same terminals, and the same number in each place of their tables.
pub spec fn Network.has_same_table(self, other: Network) -> Bool {
  every name: Text { @flows.has(name) == other.flows.has(name) }
    and every row: Text, column: Text? { @entry(row, column) == other.entry(row, column) }
}
