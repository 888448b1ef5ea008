// Reading the gauges of a network whose levels needn't all be fixed, such as a closed loop.

part of networks

// Returns each gauge's reading, in order of name. It takes the same conditions as `solve`, but a
// section may float. It fails with `unbalanced` if the flows into such a section don't add up to
// zero, and with `floating` if a reading depends on its level.
pub fn Network.read_gauges(self, conditions: [Condition]) -> Map<Text, Fraction> fails Problem {
  spec is_valid = @accepts(conditions)

  claim succeeds == (is_valid and @can_be_steady(conditions) and @fixes_readings(conditions))
  claim if succeeds { @is_read_as(result, conditions) }
  claim if fails problem {
    match problem {
      :unbalanced(_) => is_valid and not @can_be_steady(conditions)
      :floating(_) => is_valid and @can_be_steady(conditions)
      else => not is_valid
    }
  }

  @check_distinct_terminals(conditions.map(condition => condition.terminal()))
  var held = Map<Text, Fraction>()
  rest = @under(conditions, edit held)
  proof steady_is_resting(rest, self, conditions, held)
  sections = rest.floating()
  surveyed = rest.grounded_survey(sections, held)

  // The grounds were made up, so no reading may depend on one.
  needed = sections.filter(section => @gauges.notice_rise(section))
  if not needed.is_empty() {
    prove every levels: Amounts {
      if @is_steady(levels, conditions) { not @fixes_readings(conditions) }
    } by {
      if @is_steady(levels, conditions) {
        noticed_rise_unfixes(rest, self, conditions, held, needed[0], levels)
      }
    }

    fail :floating(needed)
  }

  proof unnoticed_rises_fix(rest, self, conditions, held, sections)
  @readings_in(surveyed)
}

fn Network.readings_in(self, surveyed: Survey) -> Map<Text, Fraction> {
  claim every gauge: Text { result.has(gauge) == @has_gauge(gauge) }
  claim every levels: Amounts, gauge: Text {
    if surveyed.agrees_with(levels) { amounts_in(result).at(gauge) == @reading(gauge, levels) }
  }

  var readings = Map<Text, Fraction>()
  names = @gauge_names()
  for at, name in names {
    invariant every gauge: Text { readings.has(gauge) == names[..at].has(gauge) }
    invariant every levels: Amounts, gauge: Text {
      if surveyed.agrees_with(levels) and readings.get(gauge) is some(reading) {
        reading.number() == @reading(gauge, levels)
      }
    }

    readings[name] = surveyed.value(@gauges.rows[name])
  }

  readings
}

// Returns levels at which nothing enters at any terminal, with one in each floating section at
// zero. They include those that were `held`, which are no longer terminals.
fn Network.grounded_survey(self, sections: [Section], held: Map<Text, Fraction>) -> Survey
    fails Problem {
  proved require @is_split_into(sections, @names())
  proved require every name: Text { not (held.has(name) and @has(name)) }

  claim succeeds == any levels: Amounts { @rests_at(levels) }
  claim if fails problem { problem is :unbalanced(_) }
  claim if succeeds {
    any levels: Amounts {
      @rests_at(levels) and includes(levels, held) and result.agrees_with(levels)
    }
  }

  grounds = sections.map(section => @ground_of(section))
  conditions = grounds.map(ground => Condition.level(ground, Fraction.zero()))
  proof grounds_can_be_held(self, sections, grounds, conditions)
  var known = Map<Text, Fraction>()
  rest = @under(conditions, edit known)
  spec (open, zeros) = (rest, known)
  proof conditions_float_alike(open, self, conditions, zeros)
  proof steady_is_resting(open, self, conditions, zeros)
  add_levels(edit known, held)
  spec both = known
  surveyed = rest.resting_survey(known)

  prove every found: Amounts {
    if open.rests_at(found) and includes(found, both) {
      includes(found, held) and @is_grounded(found, grounds)
    }
  } by {
    prove if includes(found, both) { includes(found, zeros) and includes(found, held) }
  }

  prove any found: Amounts {
    @is_grounded(found, grounds) and includes(found, held) and surveyed.agrees_with(found)
  }

  prove every found: Amounts, levels: Amounts {
    if @is_grounded(found, grounds) and @rests_at(levels) { @rests_at(found) }
  } by {
    if @is_grounded(found, grounds) and @rests_at(levels) {
      grounds_take_nothing(self, sections, grounds, found, levels)
    }
  }

  // Whatever a section has left over can only leave by its ground.
  var unbalanced = List<Section>()
  for at, ground in grounds {
    invariant every found: Amounts {
      if surveyed.agrees_with(found) {
        unbalanced.is_empty() == every name in grounds[..at] { @flow_at(name, found) == zero() }
      }
    }

    if not surveyed.value(@flows.rows[ground]).is_zero() { unbalanced.push(sections[at]) }
  }

  if not unbalanced.is_empty() { fail :unbalanced(unbalanced) }
  surveyed
}

// Returns the levels at which nothing enters at any terminal, with others that are already known.
fn Network.resting_survey(take self, take known: Map<Text, Fraction>) -> Survey {
  spec was = old self
  spec given = old known

  proved require @gauges.rows.is_empty()
  proved require every name: Text { not @floats(name, @names()) }
  proved require every name: Text { not (known.has(name) and @has(name)) }

  claim before Network.eliminate(now, name) { now.entry(name, name) != zero() }
  claim any levels: Amounts { was.rests_at(levels) and includes(levels, given) }
  claim every levels: Amounts {
    if was.rests_at(levels) and includes(levels, given) { result.agrees_with(levels) }
  }

  steps = @eliminate_in_steps(@flows.rows.keys())
  prove any levels: Amounts { @settles(was, amounts_in(given), levels) }

  // Each level depends only on those that were eliminated after it.
  var surveyed = Survey.of(known)
  for step in reverse steps {
    invariant every levels: Amounts {
      if obeys(levels, steps) and includes(levels, given) { surveyed.agrees_with(levels) }
    }

    surveyed.add(step.name, step.level)
  }

  surveyed
}

// Any terminal gives the same readings. But holding the one with the most neighbors, such as the
// rail of a ladder, leaves the least to work out. It may be far from the other levels, which a
// Survey makes up for.
fn Network.ground_of(self, section: Section) -> Text {
  claim section.has(result)

  section.max_by(name => @flows.rows[name].terms.size) else panic("a section has a terminal")
}
