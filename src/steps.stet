// The steps that an elimination took, and following them to keep the gauges true once the junctions
// are hidden.

part of networks

// A junction's level, in terms of the terminals that remained when it was eliminated.
type Step { name: Text, level: Linear }

spec fn obeys(levels: Amounts, steps: [Step]) -> Bool {
  every step in steps { step.level.at(levels) == levels.at(step.name) }
}

// Whether each step is about a new junction, and depends only on those that come after it.
spec fn can_be_unwound(steps: [Step]) -> Bool {
  every j in 0..steps.size {
    every i in 0..=j {
      steps[j].level.entry(steps[i].name) == zero() and (i == j or steps[i].name != steps[j].name)
    }
  }
}

spec fn has_step(steps: [Step], name: Text) -> Bool {
  any step in steps { step.name == name }
}

// Whether no step depends on the level at `name`.
spec fn all_ignore(steps: [Step], name: Text) -> Bool {
  every step in steps { step.level.entry(name) == zero() }
}

// Whether these steps lead from a whole network to this one, and hold just where the junctions that
// it has lost are at rest.
spec fn Network.is_reached_by(self, steps: [Step], whole: Network) -> Bool {
  can_be_unwound(steps)
    and every name: Text {
      has_step(steps, name) == (whole.has(name) and not @has(name))
    }
    and every name: Text { whole.has(name) or all_ignore(steps, name) }
    and every levels: Amounts { obeys(levels, steps) == @is_at_rest(whole, levels) }
}

// Whether these are the same gauges, and read the same at any levels that obey the steps.
spec fn reads_the_same(now: Gauges, was: Gauges, steps: [Step]) -> Bool {
  every gauge: Text { now.rows.has(gauge) == was.rows.has(gauge) }
    and every gauge: Text, levels: Amounts {
      if obeys(levels, steps) { now.reading(gauge, levels) == was.reading(gauge, levels) }
    }
}

// Whether they also depend on none of the steps' junctions, and on no level that's new to both.
spec fn is_rewritten(now: Gauges, was: Gauges, steps: [Step]) -> Bool {
  reads_the_same(now, was, steps) and every name: Text {
    if has_step(steps, name) or (was.ignore(name) and all_ignore(steps, name)) { now.ignore(name) }
  }
}

// This was found by timing.
const work_per_reader = 8

// Rewrites the gauges so that they depend on none of the junctions that these steps eliminated.
//
// Each gauge could follow the steps as the flows did, which keeps the numbers short. But gauges
// gather at the last junctions, where they would all repeat the same work. So a step waits until
// the end if its work is out of proportion to the gauges that read its junction at first. That
// level is then worked out once, in terms of the terminals that are kept.
fn hide_from_gauges(edit gauges: Gauges, steps: [Step]) {
  proved require can_be_unwound(steps)
  claim is_rewritten(gauges, old gauges, steps)

  waiting = follow_cheap_steps(edit gauges, steps)
  unwind_into(edit gauges, waiting)
}

// Returns the steps that have to wait: the costly ones, and those whose levels they depend on.
fn follow_cheap_steps(edit gauges: Gauges, steps: [Step]) -> List<Step> {
  spec was = old gauges

  proved require can_be_unwound(steps)

  claim can_be_unwound(result) and reads_the_same(gauges, was, steps)
  claim every levels: Amounts {
    if obeys(levels, steps) { obeys(levels, result) }
  }

  claim every name: Text {
    if has_step(steps, name) or (was.ignore(name) and all_ignore(steps, name)) {
      has_step(result, name) or (gauges.ignore(name) and all_ignore(result, name))
    }
  }

  budgets = steps.map(step => work_per_reader * (gauges.reader_count(step.name) + 1))
  var waiting = List<Step>(), awaited = Set<Text>()
  for at, step in steps {
    invariant can_be_unwound(waiting) and reads_the_same(gauges, was, steps)
    invariant every levels: Amounts {
      if obeys(levels, steps) { obeys(levels, waiting) }
    }

    invariant every earlier in waiting { has_step(steps[..at], earlier.name) }
    invariant every name: Text { awaited.has(name) or all_ignore(waiting, name) }
    invariant every name: Text {
      if has_step(steps[..at], name) or (was.ignore(name) and all_ignore(steps, name)) {
        has_step(waiting, name) or (gauges.ignore(name) and not awaited.has(name))
      }
    }

    prove every name: Text {
      if has_step(steps[..at], name) { name != step.name and step.level.entry(name) == zero() }
    }

    prove step.level.entry(step.name) == zero()
    prove every name: Text {
      has_step(steps[..=at], name) == (has_step(steps[..at], name) or name == step.name)
    }

    work = gauges.reader_count(step.name) * step.level.terms.size
    if awaited.has(step.name) or work > budgets[at] {
      spec before = waiting
      awaited.extend(step.level.terms.keys())
      waiting.push(step)
      prove every name: Text {
        has_step(waiting, name) == (has_step(before, name) or name == step.name)
      }
    } else {
      gauges.substitute(step.name, step.level)
    }
  }

  waiting
}

// Works out each junction's level in terms of the terminals that are kept, and writes it in.
fn unwind_into(edit gauges: Gauges, steps: [Step]) {
  spec was = old gauges

  proved require can_be_unwound(steps)
  claim is_rewritten(gauges, was, steps)

  // Each level depends only on those that were eliminated after it.
  var known = Map<Text, Linear>()
  for at, step in reverse steps {
    invariant reads_the_same(gauges, was, steps)
    invariant every j in at..steps.size {
      known.has(steps[j].name) and gauges.ignore(steps[j].name)
    }

    invariant every name: Text {
      if has_step(steps, name) or all_ignore(steps, name) { linear.are_free_of(known, name) }
    }

    invariant every name: Text {
      if was.ignore(name) and all_ignore(steps, name) { gauges.ignore(name) }
    }

    invariant every levels: Amounts {
      if obeys(levels, steps) { linear.are_right(known, levels) }
    }

    level = step.level.with_levels(known)
    prove every j in 0..steps.size { level.entry(steps[j].name) == zero() }
    prove every name: Text {
      if has_step(steps, name) or all_ignore(steps, name) { level.entry(name) == zero() }
    }

    prove every levels: Amounts {
      if obeys(levels, steps) { level.at(levels) == levels.at(step.name) }
    }

    gauges.substitute(step.name, level)
    known[step.name] = level
  }
}
