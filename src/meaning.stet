// The terms in which the claims describe a network. None of this is built.

part of networks

pub spec fn Network.has(self, name: Text) -> Bool { @flows.rows.has(name) }

// What has to enter at a terminal to keep the network at these levels. It's zero for any other
// name.
pub spec fn Network.flow_at(self, name: Text, levels: Amounts) -> Number {
  flow_at(@flows, name, levels)
}

// How the flow at `row` depends on the level at `column`, or its offset if the column is none. It's
// zero for a name that isn't a terminal.
pub spec fn Network.entry(self, row: Text, column: Text?) -> Number { entry(@flows, row, column) }

pub spec fn Network.has_gauge(self, gauge: Text) -> Bool { @gauges.rows.has(gauge) }

// What a gauge reads at these levels. It's zero for a name that isn't a gauge's.
pub spec fn Network.reading(self, gauge: Text, levels: Amounts) -> Number {
  @gauges.reading(gauge, levels)
}

// How a gauge depends on the level at `column`, or its constant if the column is none.
pub spec fn Network.weight(self, gauge: Text, column: Text?) -> Number {
  @gauges.weight(gauge, column)
}

// Whether this network's terminals and flows are just as they are in another, whatever its gauges
// are.
pub spec fn Network.has_flows_of(self, other: Network) -> Bool {
  identical(@flows.rows, other.flows.rows)
}

// Whether two networks have gauges of the same names.
pub spec fn Network.has_gauges_of(self, other: Network) -> Bool {
  every gauge: Text { @has_gauge(gauge) == other.has_gauge(gauge) }
}

// Whether each gauge reads what it does in another network, at these levels.
pub spec fn Network.reads_like(self, other: Network, levels: Amounts) -> Bool {
  every gauge: Text { @reading(gauge, levels) == other.reading(gauge, levels) }
}

// Whether this is another network with one more gauge, and no other change.
pub spec fn Network.adds_gauge(self, name: Text, was: Network) -> Bool {
  @has_flows_of(was)
    and every gauge: Text { @has_gauge(gauge) == (gauge == name or was.has_gauge(gauge)) }
    and every gauge: Text, levels: Amounts {
      gauge == name or @reading(gauge, levels) == was.reading(gauge, levels)
    }
}

spec fn flow_at(flows: Flows, name: Text, levels: Amounts) -> Number {
  if flows.rows.get(name) is some(flow) { flow.at(levels) } else { zero() }
}

spec fn entry(flows: Flows, row: Text, column: Text?) -> Number {
  if flows.rows.get(row) is some(flow) { flow.entry(column) } else { zero() }
}

// The conductance from a terminal to the anchors. Raising every level together changes nothing in a
// conductor, so it only shows that.
spec fn anchor_at(flows: Flows, name: Text) -> Number {
  if flows.rows.get(name) is some(flow) { flow.slope() } else { zero() }
}

// Conductors work both ways: a's level does to b's flow just what b's level does to a's.
spec fn is_reciprocal(flows: Flows) -> Bool {
  every a: Text, b: Text { entry(flows, a, b) == entry(flows, b, a) }
}

// Whether conductors work both ways, and none of them, and no anchor, is negative.
spec fn is_passive(flows: Flows) -> Bool {
  is_reciprocal(flows)
    and every a: Text, b: Text { a == b or entry(flows, a, b).sign() <= 0 }
    and every name: Text { anchor_at(flows, name).sign() >= 0 }
}

// Whether this is another network with some junctions hidden, which its terminals and gauges can't
// tell.
pub spec fn Network.is_reduction_of(self, whole: Network) -> Bool {
  opaque
  every name: Text {
    if @has(name) { whole.has(name) }
  }
    and @has_gauges_of(whole)
    // Whatever the other levels are, the junctions have levels at which nothing enters there.
    and every levels: Amounts {
      any inner: Amounts { @settles(whole, levels, inner) }
    }
    // At any such levels, the two networks have the same flows and readings.
    and every inner: Amounts {
      if @is_at_rest(whole, inner) {
        every name: Text { @flow_at(name, inner) == whole.flow_at(name, inner) }
          and @reads_like(whole, inner)
      }
    }
}

// Whether nothing enters the whole network at the junctions that this one doesn't have.
pub spec fn Network.is_at_rest(self, whole: Network, inner: Amounts) -> Bool {
  every name: Text { @has(name) or whole.flow_at(name, inner) == zero() }
}

// Whether those junctions are at rest at `inner`, which is otherwise the same as `levels`.
pub spec fn Network.settles(self, whole: Network, levels: Amounts, inner: Amounts) -> Bool {
  @is_at_rest(whole, inner) and every name: Text {
    (whole.has(name) and not @has(name)) or inner.at(name) == levels.at(name)
  }
}

// Whether this is what another network should be once a junction in it is hidden.
pub spec fn Network.is_without(self, junction: Text, whole: Network) -> Bool {
  whole.entry(junction, junction) != zero()
    and every name: Text {
      @flows.rows.has(name) == (name != junction and whole.flows.rows.has(name))
    }
    and every row: Text, column: Text? {
      @entry(row, column) == whole.entry_without(junction, row, column)
    }
}

// A step of Gaussian elimination.
spec fn Network.entry_without(self, junction: Text, row: Text, column: Text?) -> Number {
  if row == junction or column == junction { return zero() }
  level = @entry(junction, junction).negated().inverted().times(@entry(junction, column))
  @entry(row, column).plus(@entry(row, junction).times(level))
}

// Whether two networks have the same terminals and gauges, and the same number in each place of
// their tables.
pub spec fn Network.has_same_table(self, other: Network) -> Bool {
  every name: Text { @flows.rows.has(name) == other.flows.rows.has(name) }
    and every row: Text, column: Text? { @entry(row, column) == other.entry(row, column) }
    and @has_gauges_of(other)
    and every gauge: Text, column: Text? { @weight(gauge, column) == other.weight(gauge, column) }
}

// Whether two networks have the same terminals and gauges, with the same flows and readings at any
// levels.
pub spec fn Network.behaves_like(self, other: Network) -> Bool {
  every name: Text { @has(name) == other.has(name) }
    and every name: Text, levels: Amounts { @flow_at(name, levels) == other.flow_at(name, levels) }
    and @has_gauges_of(other)
    and every levels: Amounts { @reads_like(other, levels) }
}

// How much a terminal's flow changes when the levels move by `shift`.
pub spec fn Network.change_at(self, name: Text, shift: Amounts) -> Number {
  if @flows.rows.get(name) is some(flow) { flow.coefficients().dot(shift) } else { zero() }
}

// Whether `shift` moves only the free terminals' levels, and changes none of their flows.
pub spec fn Network.can_drift(self, shift: Amounts, free: [Text]) -> Bool {
  every name: Text {
    if free.has(name) { @change_at(name, shift) == zero() } else { shift.at(name) == zero() }
  }
}

// Whether nothing fixes a level, when those of all but the free terminals are held.
pub spec fn Network.floats(self, name: Text, free: [Text]) -> Bool {
  opaque
  any shift: Amounts { @can_drift(shift, free) and shift.at(name) != zero() }
}

// Whether the sections have just the names that float, and none of them is empty.
pub spec fn Network.is_reported(self, sections: [Section], free: [Text]) -> Bool {
  every name: Text { is_among(name, sections) == @floats(name, free) }
    and every section in sections { section.size > 0 }
}

pub spec fn is_among(name: Text, groups: [List<Text>]) -> Bool {
  any names in groups { names.has(name) }
}

// The terminals' names, in no particular order.
pub spec fn Network.names(self) -> [Text] { @flows.rows.keys() }

// Whether each condition has a terminal of its own.
pub spec fn Network.accepts(self, conditions: [Condition]) -> Bool {
  every j in 0..conditions.size {
    @has(conditions[j].name()) and every i in 0..j { conditions[i].name() != conditions[j].name() }
  }
}

spec fn Condition.name(self) -> Text {
  match self {
    :level(at, _) | :flow(at, _) => at
  }
}

// Whether the solution has the flows and readings that the network has at its levels, and meets the
// conditions.
pub spec fn Network.is_solved_by(self, solution: Solution, conditions: [Condition]) -> Bool {
  levels = amounts_in(solution.levels)
  flows = amounts_in(solution.flows)
  every name: Text {
    solution.levels.has(name) == @has(name) and solution.flows.has(name) == @has(name)
  }
    and every name: Text { flows.at(name) == @flow_at(name, levels) }
    and every gauge: Text { solution.readings.has(gauge) == @has_gauge(gauge) }
    and every gauge: Text {
      amounts_in(solution.readings).at(gauge) == @reading(gauge, levels)
    }
    and every condition in conditions {
      if condition is :level(at, level) { solution.levels.get(at) == level }
    }
    and every name: Text {
      if @has(name) and not is_held(conditions, name) {
        flows.at(name) == fed_by(conditions).at(name)
      }
    }
}

// Whether these levels meet the conditions, with nothing entering at a terminal that has none.
pub spec fn Network.is_steady(self, levels: Amounts, conditions: [Condition]) -> Bool {
  every condition in conditions {
    if condition is :level(at, level) { levels.at(at) == level.number() }
  }
    and every name: Text {
      if @has(name) and not is_held(conditions, name) {
        @flow_at(name, levels) == fed_by(conditions).at(name)
      }
    }
}

pub spec fn Network.can_be_steady(self, conditions: [Condition]) -> Bool {
  any levels: Amounts { @is_steady(levels, conditions) }
}

// Whether each gauge reads the same at all the levels at which the network is steady.
pub spec fn Network.fixes_readings(self, conditions: [Condition]) -> Bool {
  every a: Amounts, b: Amounts, gauge: Text {
    if @is_steady(a, conditions) and @is_steady(b, conditions) {
      @reading(gauge, a) == @reading(gauge, b)
    }
  }
}

// Whether these are just the network's gauges, and what they read wherever it's steady.
pub spec fn Network.is_read_as(
  self,
  readings: Map<Text, Fraction>,
  conditions: [Condition],
) -> Bool {
  every gauge: Text { readings.has(gauge) == @has_gauge(gauge) }
    and every levels: Amounts, gauge: Text {
      if @is_steady(levels, conditions) {
        amounts_in(readings).at(gauge) == @reading(gauge, levels)
      }
    }
}

pub spec fn is_held(conditions: [Condition], name: Text) -> Bool {
  any condition in conditions { condition is :level(at, _) and at == name }
}

pub spec fn Network.unheld(self, conditions: [Condition]) -> [Text] {
  @names().filter(name => not is_held(conditions, name))
}

// The flow that the conditions feed in at each terminal.
pub spec fn fed_by(conditions: [Condition]) -> Amounts {
  last = conditions.last() else return :nothing
  before = fed_by(conditions[..conditions.size - 1])
  if last is :flow(at, flow) { before.adding(at, flow.number()) } else { before }
}

// Whether this is another network with the conditions built in, and `held` has the levels they
// hold.
spec fn Network.is_under(
  self,
  whole: Network,
  conditions: [Condition],
  held: Map<Text, Fraction>,
) -> Bool {
  every name: Text { held.has(name) == is_held(conditions, name) }
    and every name: Text { @has(name) == (whole.has(name) and not held.has(name)) }
    and every condition in conditions {
      if condition is :level(at, level) { held.get(at) == level }
    }
    and every name: Text, levels: Amounts {
      if @has(name) and includes(levels, held) {
        @flow_at(name, levels).plus(fed_by(conditions).at(name)) == whole.flow_at(name, levels)
      }
    }
}

spec fn includes(levels: Amounts, held: Map<Text, Fraction>) -> Bool {
  every name: Text {
    if held.get(name) is some(level) { levels.at(name) == level.number() }
  }
}

// Whether a row is what it was before, plus `flow`.
spec fn is_added(now: Flows, was: Flows, row: Text, flow: Linear) -> Bool {
  every column: Text? {
    entry(now, row, column) == entry(was, row, column).plus(flow.entry(column))
  }
    and anchor_at(now, row) == anchor_at(was, row).plus(flow.slope())
    and every levels: Amounts {
      flow_at(now, row, levels) == flow_at(was, row, levels).plus(flow.at(levels))
    }
}

// Whether a terminal is gone, and `level` is written in place of its level in every other flow.
spec fn is_removed(now: Flows, was: Flows, name: Text, level: Linear) -> Bool {
  every row: Text { now.rows.has(row) == (row != name and was.rows.has(row)) } and every row: Text {
    if now.rows.has(row) { now.rows[row].is_substituted(was.rows[row], name, level) }
  }
}
