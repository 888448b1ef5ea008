// Finding the steady state, for `solve` and `read_gauges`. The conditions are built into the
// network, all of its terminals are eliminated, and their levels are worked out from the last to
// the first.

part of networks

// What the outside does to a terminal.
pub type Condition =
  // Holds it at a level, and supplies whatever flow that takes.
  | level(at: Text, level: Fraction)
  // Feeds a flow into it. A negative one is drawn out.
  | flow(at: Text, flow: Fraction)

fn Condition.terminal(self) -> Text {
  claim result == @name()

  match self {
    :level(at, _) | :flow(at, _) => at
  }
}

// Returns the network with the conditions built in and no gauges, and the levels that they hold.
fn Network.under(self, conditions: [Condition]) -> (Network, Map<Text, Fraction>) fails Problem {
  spec is_valid = @accepts(conditions)

  claim if is_valid { succeeds and result.0.is_under(self, conditions, result.1) }
  claim if succeeds { result.0.gauges.rows.is_empty() }

  var rest = Network { flows: @flows }, held = Map<Text, Fraction>()
  for done, condition in conditions {
    invariant if is_valid { rest.is_under(self, conditions[..done], held) }
    invariant every gauge: Text { not rest.has_gauge(gauge) }

    prove if is_valid { not held.has(condition.terminal()) }
    spec (was, before) = (rest, held)
    match condition {
      :level(at, level) => {
        rest = rest.hold(at, level)
        held[at] = level
        prove every all: Amounts {
          if is_valid and includes(all, held) {
            includes(all, before) and all.at(at) == level.number()
          }
        }
      }
      :flow(at, flow) => {
        rest.add_part(:source(at, flow))
        prove every all: Amounts {
          rest.flow_at(at, all).plus(fed_by(conditions[..=done]).at(at))
            == was.flow_at(at, all).plus(fed_by(conditions[..done]).at(at))
        } by {
          numbers.sums_regroup(
            was.flow_at(at, all),
            flow.number().negated(),
            fed_by(conditions[..done]).at(at),
            flow.number(),
          )
        }
      }
    }
  }

  (rest, held)
}

// Returns the levels at which nothing enters at any terminal, with others that are already known.
fn Network.resting_survey(take self, take known: Map<Text, Fraction>, keeping: Keeping) -> Survey {
  spec was = old self
  spec given = old known

  proved require @gauges.rows.is_empty()
  proved require every name: Text { not @floats(name, @names()) }
  proved require every name: Text { not (known.has(name) and @has(name)) }

  claim before Network.eliminate(now, name) { now.entry(name, name) != zero() }
  claim result.has_marks(given)
  claim any levels: Amounts { was.rests_at(levels) and includes(levels, given) }
  claim every levels: Amounts {
    if was.rests_at(levels) and includes(levels, given) { result.agrees_with(levels) }
  }

  steps = @eliminate_in_steps(@flows.rows.keys())
  prove any levels: Amounts { @settles(was, amounts_in(given), levels) }

  // Each level depends only on those that were eliminated after it.
  var surveyed = Survey.of(known, keeping)
  for step in reverse steps {
    // The survey only ever has levels that the steps call for.
    invariant every levels: Amounts {
      if obeys(levels, steps) and includes(levels, given) { surveyed.agrees_with(levels) }
    }

    surveyed.add(step.name, step.level)
  }

  surveyed
}

// Returns each gauge's reading, in order of name.
fn Network.readings_in(self, surveyed: Survey) -> Map<Text, Fraction> {
  claim every gauge: Text { result.has(gauge) == @has_gauge(gauge) }
  claim every levels: Amounts, gauge: Text {
    if surveyed.agrees_with(levels) { amounts_in(result).at(gauge) == @reading(gauge, levels) }
  }

  var readings = Map<Text, Fraction>()
  names = @gauge_names()
  for at, name in names {
    invariant every gauge: Text { readings.has(gauge) == names[..at].has(gauge) }
    invariant every levels: Amounts, gauge: Text {
      if surveyed.agrees_with(levels) and readings.get(gauge) is some(reading) {
        reading.number() == @reading(gauge, levels)
      }
    }

    readings[name] = surveyed.value(@gauges.rows[name])
  }

  readings
}
