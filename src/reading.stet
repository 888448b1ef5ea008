// Reading the gauges of a network whose levels needn't all be fixed, such as a closed loop.

part of networks

// Returns each gauge's reading, in order of name. It takes the same conditions as `solve`, but a
// section may float. It fails with `unbalanced` if the flows into such a section don't add up to
// zero, and with `floating` if a reading depends on its level.
pub fn Network.read_gauges(self, conditions: [Condition]) -> Map<Text, Fraction> fails Problem {
  spec is_valid = @accepts(conditions)

  claim succeeds == (is_valid and @can_be_steady(conditions) and @fixes_readings(conditions))
  claim if succeeds { @is_read_as(result, conditions) }
  claim if fails problem {
    match problem {
      :unbalanced(_) => is_valid and not @can_be_steady(conditions)
      :floating(_) => is_valid and @can_be_steady(conditions)
      else => not is_valid
    }
  }

  @check_distinct_terminals(conditions.map(condition => condition.terminal()))
  (rest, held) = @under(conditions)
  proof steady_is_resting(rest, self, conditions, held)
  sections = rest.floating()
  grounds = sections.map(section => rest.ground_of(section))
  surveyed = rest.grounded_survey(grounds, held, proof_only(sections))
  rest.check_balance(sections, grounds, surveyed)

  // The grounds were made up, so no reading may depend on one.
  needed = sections.filter(section => @gauges.notice_rise(section))
  if not needed.is_empty() {
    prove every levels: Amounts {
      if @is_steady(levels, conditions) { not @fixes_readings(conditions) }
    } by {
      if @is_steady(levels, conditions) {
        noticed_rise_unfixes(rest, self, conditions, held, needed[0], levels)
      }
    }

    fail :floating(needed)
  }

  proof unnoticed_rises_fix(rest, self, conditions, held, sections)
  @readings_in(surveyed)
}

// Picks the terminal that a floating section's levels are measured from, which is its *ground*.
//
// Any terminal gives the same readings. But holding the one with the most neighbors, such as the
// rail of a ladder, leaves the least to work out. It may be far from the other levels, which a
// Survey makes up for.
fn Network.ground_of(self, section: Section) -> Text {
  claim section.has(result)

  section.max_by(name => @flows.rows[name].terms.size) else panic("a section has a terminal")
}

// Returns the levels at which the grounds are at zero, and nothing enters at the other terminals.
// They include those that were `held`, which are no longer terminals.
fn Network.grounded_survey(
  self,
  grounds: [Text],
  held: Map<Text, Fraction>,
  sections: ProofOnly<List<Section>>,
) -> Survey fails Problem {
  proved require @is_split_into(sections, @names()) and are_grounds(grounds, sections)
  proved require every name: Text { not (held.has(name) and @has(name)) }

  claim succeeds and any found: Amounts {
    @is_grounded(found, grounds) and includes(found, held) and result.agrees_with(found)
  }

  conditions = grounds.map(ground => Condition.level(ground, Fraction.zero()))
  proof grounds_can_be_held(self, sections, grounds, conditions)
  (rest, zeros) = @under(conditions)
  spec (open, at_grounds) = (rest, zeros)
  proof conditions_float_alike(open, self, conditions, at_grounds)
  proof steady_is_resting(open, self, conditions, at_grounds)
  known = combined(zeros, held)
  spec both = known
  prove every found: Amounts {
    if open.rests_at(found) and includes(found, both) {
      includes(found, held) and @is_grounded(found, grounds)
    }
  } by {
    prove if includes(found, both) { includes(found, at_grounds) and includes(found, held) }
  }

  rest.resting_survey(known, :with_offsets)
}

fn combined(take levels: Map<Text, Fraction>, more: Map<Text, Fraction>) -> Map<Text, Fraction> {
  spec was = old levels

  claim every name: Text {
    identical(result.get(name), if more.has(name) { more.get(name) } else { was.get(name) })
  }

  for name, level in more { levels[name] = level }
  levels
}

// Whatever a section has left over can only leave by its ground, so it balances if nothing does.
fn Network.check_balance(self, sections: [Section], grounds: [Text], surveyed: Survey)
    fails Problem {
  proved require @is_split_into(sections, @names()) and are_grounds(grounds, sections)
  proved require any found: Amounts { @is_grounded(found, grounds) and surveyed.agrees_with(found) }

  claim succeeds == any levels: Amounts { @rests_at(levels) }
  claim if fails problem { problem is :unbalanced(_) }
  claim every found: Amounts {
    if succeeds and @is_grounded(found, grounds) and surveyed.agrees_with(found) {
      @rests_at(found)
    }
  }

  prove every found: Amounts, levels: Amounts {
    if @is_grounded(found, grounds) and @rests_at(levels) { @rests_at(found) }
  } by {
    if @is_grounded(found, grounds) and @rests_at(levels) {
      grounds_take_nothing(self, sections, grounds, found, levels)
    }
  }

  var unbalanced = List<Section>()
  for at, ground in grounds {
    invariant every found: Amounts {
      if surveyed.agrees_with(found) {
        unbalanced.is_empty() == every name in grounds[..at] { @flow_at(name, found) == zero() }
      }
    }

    if not surveyed.value(@flows.rows[ground]).is_zero() { unbalanced.push(sections[at]) }
  }

  if not unbalanced.is_empty() { fail :unbalanced(unbalanced) }
}
