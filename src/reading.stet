// Reading the gauges of a network whose levels needn't all be fixed, such as a closed loop.

part of networks

// Returns each gauge's reading, in order of name. It takes the same conditions as `solve`, but a
// section may float. It fails with `unbalanced` if the flows into such a section don't add up to
// zero, and with `floating` if a reading depends on its level.
pub fn Network.read_gauges(self, conditions: [Condition]) -> Map<Text, Fraction> fails Problem {
  @check_distinct_terminals(conditions.map(condition => condition.terminal()))
  var levels = Map<Text, Fraction>()
  rest = @under(conditions, edit levels)
  sections = rest.floating()
  add_levels(edit levels, rest.grounded_levels(sections))

  // The grounds were made up, so no reading may depend on one.
  needed = sections.filter(section => @gauges.notice_rise(section))
  if not needed.is_empty() { fail :floating(needed) }
  @readings_at(levels)
}

// Returns levels at which nothing enters at any terminal, with one in each floating section at
// zero.
fn Network.grounded_levels(self, sections: [Section]) -> Map<Text, Fraction> fails Problem {
  solution = @solve(sections.map(section => Condition.level(@ground_of(section), Fraction.zero())))

  // Whatever a section has left over can only leave by its ground.
  unbalanced = sections.filter(section => section.any(name => not solution.flows[name].is_zero()))
  if not unbalanced.is_empty() { fail :unbalanced(unbalanced) }
  solution.levels
}

// Any terminal gives the same readings. But holding the one with the most neighbors, such as the
// rail of a ladder, leaves the least to work out.
fn Network.ground_of(self, section: Section) -> Text {
  section.max_by(name => @flows[name].terms.size) else panic("a section has a terminal")
}
