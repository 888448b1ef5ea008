// Reading the gauges of a network whose levels needn't all be fixed, such as a closed loop.

part of networks

// Returns each gauge's reading, in order of name. It takes the same conditions as `solve`, but a
// section may float. It fails with `unbalanced` if the flows into such a section don't add up to
// zero, and with `floating` if a reading depends on its level.
pub fn Network.read_gauges(self, conditions: [Condition]) -> Map<Text, Fraction> fails Problem {
  spec is_valid = @accepts(conditions)

  claim succeeds == (is_valid and @can_be_steady(conditions) and @fixes_readings(conditions))
  claim if succeeds { @is_read_as(result, conditions) }
  claim if fails problem {
    match problem {
      :unbalanced(_) => is_valid and not @can_be_steady(conditions)
      :floating(_) => is_valid and @can_be_steady(conditions)
      else => not is_valid
    }
  }

  @check_distinct_terminals(conditions.map(condition => condition.terminal()))
  var levels = Map<Text, Fraction>()
  rest = @under(conditions, edit levels)
  spec held = levels
  proof steady_is_resting(rest, self, conditions, held)
  sections = rest.floating()
  resting = rest.grounded_levels(sections)
  add_levels(edit levels, resting)
  proof only_terminals_matter(rest, amounts_in(levels), amounts_in(resting))
  prove @is_steady(amounts_in(levels), conditions)

  // The grounds were made up, so no reading may depend on one.
  needed = sections.filter(section => @gauges.notice_rise(section))
  if not needed.is_empty() {
    proof noticed_rise_unfixes(rest, self, conditions, held, needed[0], amounts_in(levels))
    fail :floating(needed)
  }

  proof unnoticed_rises_fix(rest, self, conditions, held, sections)
  @readings_at(levels)
}

// Returns levels at which nothing enters at any terminal, with one in each floating section at
// zero.
fn Network.grounded_levels(self, sections: [Section]) -> Map<Text, Fraction> fails Problem {
  proved require @is_split_into(sections, @names())

  claim succeeds == any levels: Amounts { @rests_at(levels) }
  claim if fails problem { problem is :unbalanced(_) }
  claim if succeeds {
    @rests_at(amounts_in(result)) and every name: Text { result.has(name) == @has(name) }
  }

  grounds = sections.map(section => @ground_of(section))
  conditions = grounds.map(ground => Condition.level(ground, Fraction.zero()))
  proof grounds_can_be_held(self, sections, grounds, conditions)
  solution = @solve(conditions)
  spec found = amounts_in(solution.levels)

  prove every levels: Amounts {
    if @rests_at(levels) { @rests_at(found) }
  } by {
    if @rests_at(levels) { grounds_take_nothing(self, sections, grounds, found, levels) }
  }

  // Whatever a section has left over can only leave by its ground.
  unbalanced = sections.filter(section => section.any(name => not solution.flows[name].is_zero()))
  prove every name: Text {
    if @has(name) {
      solution.flows[name].is_zero() == (@flow_at(name, found) == zero())
    }
  }

  prove if unbalanced.size > 0 {
    any name in unbalanced[0] { @flow_at(name, found) != zero() }
  }

  if not unbalanced.is_empty() { fail :unbalanced(unbalanced) }
  prove every i in 0..sections.size { @flow_at(grounds[i], found) == zero() }
  solution.levels
}

// Any terminal gives the same readings. But holding the one with the most neighbors, such as the
// rail of a ladder, leaves the least to work out.
fn Network.ground_of(self, section: Section) -> Text {
  claim section.has(result)

  section.max_by(name => @flows[name].terms.size) else panic("a section has a terminal")
}
