// Finding the levels and flows in a network.

part of networks

// What the outside does to a terminal.
pub type Condition =
  // Holds it at a level, and supplies whatever flow that takes.
  | level(at: Text, level: Fraction)
  // Feeds a flow into it. A negative one is drawn out.
  | flow(at: Text, flow: Fraction)

// The level at every terminal, the flow that enters there from outside, and every gauge's reading.
// Each is in order of name.
pub data Solution {
  levels: Map<Text, Fraction>,
  flows: Map<Text, Fraction>,
  readings: Map<Text, Fraction> = Map(),
}

// Finds the steady state. A terminal may have one condition, and nothing enters at a terminal that
// has none. It fails with `floating` if some section has neither an anchor nor a held level.
pub fn Network.solve(self, conditions: [Condition]) -> Solution fails Problem {
  spec free = @unheld(conditions)

  claim succeeds == (@accepts(conditions) and every name: Text { not @floats(name, free) })
  claim if fails problem { (problem is :floating(_)) == @accepts(conditions) }
  claim if fails :floating(sections) { @is_reported(sections, free) }
  claim if succeeds { @is_solved_by(result, conditions) }

  @check_distinct_terminals(conditions.map(condition => condition.terminal()))
  var levels = Map<Text, Fraction>()
  rest = @under(conditions, edit levels)
  spec (open, held) = (rest, levels)
  proof conditions_float_alike(open, self, conditions, held)
  resting = rest.resting_levels()
  add_levels(edit levels, resting)
  proof only_terminals_matter(open, amounts_in(levels), amounts_in(resting))
  prove includes(amounts_in(levels), held)
  @solution_at(levels)
}

fn add_levels(edit levels: Map<Text, Fraction>, more: Map<Text, Fraction>) {
  spec was = old levels

  claim every name: Text {
    identical(levels.get(name), if more.has(name) { more.get(name) } else { was.get(name) })
  }

  for name, level in more { levels[name] = level }
}

// Returns the network with the conditions built in and no gauges, and notes each level that's held.
fn Network.under(self, conditions: [Condition], edit held: Map<Text, Fraction>) -> Network
    fails Problem {
  spec is_valid = (old held).is_empty() and @accepts(conditions)

  claim if is_valid { succeeds and result.is_under(self, conditions, held) }
  claim if succeeds { result.gauges.rows.is_empty() }

  var rest = Network { flows: @flows }
  for done, condition in conditions {
    invariant if is_valid { rest.is_under(self, conditions[..done], held) }
    invariant every gauge: Text { not rest.has_gauge(gauge) }

    prove if is_valid { not held.has(condition.terminal()) }
    spec (was, before) = (rest, held)
    match condition {
      :level(at, level) => {
        rest = rest.hold(at, level)
        held[at] = level
        prove every all: Amounts {
          if is_valid and includes(all, held) {
            includes(all, before) and all.at(at) == level.number()
          }
        }
      }
      :flow(at, flow) => {
        rest.add_part(:source(at, flow))
        prove every all: Amounts {
          rest.flow_at(at, all).plus(fed_by(conditions[..=done]).at(at))
            == was.flow_at(at, all).plus(fed_by(conditions[..done]).at(at))
        } by {
          numbers.sums_regroup(
            was.flow_at(at, all),
            flow.number().negated(),
            fed_by(conditions[..done]).at(at),
            flow.number(),
          )
        }
      }
    }
  }

  rest
}

fn Network.solution_at(self, levels: Map<Text, Fraction>) -> Solution {
  claim every name: Text {
    result.levels.has(name) == @has(name) and result.flows.has(name) == @has(name)
  }

  claim every name: Text {
    if @has(name) { result.levels.get(name) == levels.get(name) }
  }

  claim every name: Text {
    amounts_in(result.flows).at(name) == @flow_at(name, amounts_in(levels))
  }

  claim every name: Text {
    @flow_at(name, amounts_in(result.levels)) == @flow_at(name, amounts_in(levels))
  } by {
    only_terminals_matter(self, amounts_in(levels), amounts_in(result.levels))
  }

  claim every gauge: Text { result.readings.has(gauge) == @has_gauge(gauge) }
  claim every gauge: Text {
    amounts_in(result.readings).at(gauge) == @reading(gauge, amounts_in(result.levels))
  } by {
    gauges_read_only_terminals(self, amounts_in(levels), amounts_in(result.levels))
  }

  var solution = Solution { levels: Map(), flows: Map(), readings: @readings_at(levels) }
  terminals = @terminals()
  for at, name in terminals {
    invariant every other: Text {
      solution.levels.has(other) == terminals[..at].has(other)
        and solution.flows.has(other) == terminals[..at].has(other)
    }

    invariant every other: Text {
      if solution.levels.has(other) { identical(solution.levels.get(other), levels.get(other)) }
    }

    invariant every other: Text {
      if solution.flows.get(other) is some(flow) {
        flow.number() == @flow_at(other, amounts_in(levels))
      }
    }

    solution.levels[name] = levels[name]
    solution.flows[name] = @flows.rows[name].value(levels)
  }

  solution
}

fn Network.readings_at(self, levels: Map<Text, Fraction>) -> Map<Text, Fraction> {
  claim every gauge: Text { result.has(gauge) == @has_gauge(gauge) }
  claim every gauge: Text {
    amounts_in(result).at(gauge) == @reading(gauge, amounts_in(levels))
  }

  var readings = Map<Text, Fraction>()
  names = @gauge_names()
  for at, name in names {
    invariant every gauge: Text { readings.has(gauge) == names[..at].has(gauge) }
    invariant every gauge: Text {
      if readings.get(gauge) is some(reading) {
        reading.number() == @reading(gauge, amounts_in(levels))
      }
    }

    readings[name] = @gauges.rows[name].value(levels)
  }

  readings
}

fn Condition.terminal(self) -> Text {
  claim result == @name()

  match self {
    :level(at, _) | :flow(at, _) => at
  }
}

// Returns the levels at which nothing enters at any terminal.
fn Network.resting_levels(take self) -> Map<Text, Fraction> fails Problem {
  spec was = old self

  proved require @gauges.rows.is_empty()

  claim before Network.eliminate(now, name) { now.entry(name, name) != zero() }
  claim succeeds == every name: Text { not was.floats(name, was.names()) }
  claim if fails problem {
    problem is :floating(sections) and was.is_reported(sections, was.names())
  }

  claim if succeeds {
    every name: Text {
      if result.has(name) { was.has(name) }
    }
  }

  claim if succeeds {
    every name: Text { was.flow_at(name, amounts_in(result)) == zero() }
  }

  terminals = @flows.rows.keys()
  @check_not_floating(terminals)
  steps = @eliminate_in_steps(terminals)

  // Each level depends only on those that were eliminated after it.
  var levels = Map<Text, Fraction>()
  for at, step in reverse steps {
    invariant every j in at..steps.size {
      steps[j].level.at(amounts_in(levels)) == amounts_in(levels).at(steps[j].name)
    }

    spec before = amounts_in(levels)
    levels[step.name] = step.level.value(levels)
    prove every j in at..steps.size {
      steps[j].level.at(amounts_in(levels)) == steps[j].level.at(before)
    } by {
      linear.ignores_other_levels(steps[j].level, amounts_in(levels), before)
    }
  }

  prove obeys(amounts_in(levels), steps)
  levels
}
