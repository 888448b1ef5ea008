// Solving a network in which every level is fixed, for all of its levels, flows and readings.

part of networks

// The level at every terminal, the flow that enters there from outside, and every gauge's reading.
// Each is in order of name.
pub data Solution {
  levels: Map<Text, Fraction>,
  flows: Map<Text, Fraction>,
  readings: Map<Text, Fraction> = Map(),
}

// Finds the steady state. A terminal may have one condition, and nothing enters at a terminal that
// has none. It fails with `floating` if some section has neither an anchor nor a held level.
pub fn Network.solve(self, conditions: [Condition]) -> Solution fails Problem {
  spec free = @unheld(conditions)

  claim succeeds == (@accepts(conditions) and every name: Text { not @floats(name, free) })
  claim if fails problem { (problem is :floating(_)) == @accepts(conditions) }
  claim if fails :floating(sections) { @is_reported(sections, free) }
  claim if succeeds { @is_solved_by(result, conditions) }

  @check_distinct_terminals(conditions.map(condition => condition.terminal()))
  (rest, held) = @under(conditions)
  spec (open, given) = (rest, held)
  proof conditions_float_alike(open, self, conditions, given)
  sections = rest.floating()
  prove if sections.size > 0 { is_among(sections[0][0], sections) }
  if not sections.is_empty() { fail :floating(sections) }

  surveyed = rest.resting_survey(held, :in_full)
  prove any levels: Amounts {
    @is_steady(levels, conditions) and surveyed.agrees_with(levels)
  }

  @solution_in(surveyed)
}

fn Network.solution_in(self, surveyed: Survey) -> Solution {
  claim every name: Text {
    result.levels.has(name) == @has(name) and result.flows.has(name) == @has(name)
  }

  claim every name: Text {
    if @has(name) and surveyed.marks.has(name) {
      result.levels.get(name) == surveyed.marks.get(name)
    }
  }

  claim every gauge: Text { result.readings.has(gauge) == @has_gauge(gauge) }
  claim every levels: Amounts, name: Text {
    if surveyed.agrees_with(levels) {
      amounts_in(result.flows).at(name) == @flow_at(name, levels)
        and @flow_at(name, amounts_in(result.levels)) == @flow_at(name, levels)
    }
  } by {
    only_terminals_matter(self, levels, amounts_in(result.levels))
  }

  claim every levels: Amounts, gauge: Text {
    if surveyed.agrees_with(levels) {
      amounts_in(result.readings).at(gauge) == @reading(gauge, amounts_in(result.levels))
    }
  } by {
    gauges_read_only_terminals(self, levels, amounts_in(result.levels))
  }

  var solution = Solution { levels: Map(), flows: Map(), readings: @readings_in(surveyed) }
  terminals = @terminals()
  for at, name in terminals {
    invariant every other: Text {
      solution.levels.has(other) == terminals[..at].has(other)
        and solution.flows.has(other) == terminals[..at].has(other)
    }

    invariant every other: Text {
      if solution.levels.has(other) and surveyed.marks.has(other) {
        identical(solution.levels.get(other), surveyed.marks.get(other))
      }
    }

    invariant every levels: Amounts, other: Text {
      if surveyed.agrees_with(levels) and solution.levels.has(other) {
        amounts_in(solution.levels).at(other) == levels.at(other)
          and amounts_in(solution.flows).at(other) == @flow_at(other, levels)
      }
    }

    solution.levels[name] = surveyed.level(name)
    solution.flows[name] = surveyed.value(@flows.rows[name])
  }

  solution
}
