// Hiding junctions. Nothing enters a hidden junction from outside, so its level is the one that
// makes its flow zero, and that can be written in its place in every other flow.

part of networks

// Turns these terminals into interior junctions, of which the result keeps no trace. It fails with
// `floating` if they include the whole of a floating section, whose sources would be lost.
pub fn Network.hide(take self, names: [Text]) -> Network fails Problem {
  spec was = old self

  claim succeeds
    == (every name in names { was.has(name) } and every name: Text { not was.floats(name, names) })
  claim if fails problem {
    match problem {
      :unknown_terminal(name) => names.has(name) and not was.has(name)
      :floating(sections) => was.is_reported(sections, names)
      else => false
    }
  }

  claim if succeeds {
    every name: Text { result.has(name) == (was.has(name) and not names.has(name)) }
  }

  claim if succeeds { result.is_reduction_of(was) }
  claim if succeeds and names is [junction] { result.is_without(junction, was) }

  // It never has to divide by zero.
  claim before Network.eliminate(now, name) { now.entry(name, name) != zero() }

  @check_terminals(names)
  @check_not_floating(names)
  var gauges = replace(edit @gauges, Gauges.empty())
  spec bare = self
  proof same_flows_float_alike(bare, was, names)
  if gauges.rows.is_empty() {
    @eliminate_all(names)
  } else {
    hide_from_gauges(edit gauges, @eliminate_in_steps(names))
  }

  @gauges = gauges
  spec reduced = self
  @free_spare_room()
  proof room_changes_no_reduction(self, reduced, was)
  proof if names is [junction] { hiding_one_is_a_gaussian_step(self, was, junction, names) }
  self
}

// Hides every terminal but these.
pub fn Network.keep(take self, names: [Text]) -> Network fails Problem {
  spec was = old self
  spec others = was.names().filter(name => not names.has(name))

  claim succeeds
    == (every name in names { was.has(name) } and every name: Text { not was.floats(name, others) })
  claim if fails problem {
    match problem {
      :unknown_terminal(name) => names.has(name) and not was.has(name)
      :floating(sections) => was.is_reported(sections, others)
      else => false
    }
  }

  claim if succeeds {
    every name: Text { result.has(name) == names.has(name) }
  }

  claim if succeeds { result.is_reduction_of(was) }

  @check_terminals(names)
  junctions = Set.of(@flows.rows.keys()).difference(Set.of(names)).keys()
  proof same_names_float_alike(self, junctions, others)
  @hide(junctions)
}

// Whether these are terminals, and none floats once the others are held.
spec fn Network.can_hide(self, names: [Text]) -> Bool {
  every name in names { @has(name) and not @floats(name, names) }
}

// Whether this is a network with no gauges, whose junctions are hidden except for those still in
// the queue.
spec fn Network.is_partway(self, whole: Network, names: [Text], queue: Queue) -> Bool {
  @is_reduction_of(whole)
    and @gauges.rows.is_empty()
    and every name: Text { names.has(name) or not queue.has(name) }
    and every name: Text {
      @has(name) == if names.has(name) { queue.has(name) } else { whole.has(name) }
    }
}

// Eliminates junctions, and keeps nothing of them.
fn Network.eliminate_all(edit self, names: [Text]) {
  spec was = old self

  proved require @gauges.rows.is_empty() and @can_hide(names)

  claim before Network.eliminate(now, name) { now.entry(name, name) != zero() }
  claim @is_reduction_of(was) and @gauges.rows.is_empty()
  claim every name: Text { @has(name) == (was.has(name) and not names.has(name)) }

  var queue = Queue.of(names, @flows.rows)
  while queue.pop() is some(next) {
    invariant @is_partway(was, names, queue)

    spec before = self
    proof junction_conducts(self, was, names, next.name)
    level = @eliminate(next.name)
    proof reductions_chain(self, before, was)
    queue.note_eliminated(next, level, @flows.rows)
  }
}

// Eliminates junctions, and returns the steps that their levels can be worked out from. Those can
// take far more memory than what's left of the network.
fn Network.eliminate_in_steps(edit self, names: [Text]) -> List<Step> {
  spec was = old self

  proved require @gauges.rows.is_empty() and @can_hide(names)

  claim before Network.eliminate(now, name) { now.entry(name, name) != zero() }
  claim @is_reduction_of(was) and @gauges.rows.is_empty()
  claim every name: Text { @has(name) == (was.has(name) and not names.has(name)) }
  claim @is_reached_by(result, was)

  var queue = Queue.of(names, @flows.rows), steps = List<Step>()
  while queue.pop() is some(next) {
    invariant @is_partway(was, names, queue) and @is_reached_by(steps, was)

    spec (before, earlier) = (self, steps)
    proof junction_conducts(self, was, names, next.name)
    level = @eliminate(next.name)
    proof reductions_chain(self, before, was)
    queue.note_eliminated(next, level, @flows.rows)
    steps.push(Step { name: next.name, level })
    proof step_is_recorded(self, before, was, steps, earlier)
  }

  steps
}

// Removes one junction, and returns its level in terms of the terminals that remain.
fn Network.eliminate(edit self, name: Str) -> Linear {
  spec was = old self

  proved require @gauges.rows.is_empty()

  claim @is_reduction_of(was) and @gauges.rows.is_empty()
  claim every other: Text { @has(other) == (was.has(other) and other != name) }
  claim every levels: Amounts {
    (was.flow_at(name, levels) == zero()) == (result.at(levels) == levels.at(name))
  }

  claim every other: Text { @has(other) or result.entry(other) == zero() } by {
    prove was.entry(name, other) == was.entry(other, name)
  }

  claim every row: Text, levels: Amounts {
    if result.at(levels) == levels.at(name) { @flow_at(row, levels) == was.flow_at(row, levels) }
  }

  claim every row: Text {
    row == name or result.terms.has(row) or identical(@flows.rows.get(row), was.flows.rows.get(row))
  }

  level = @flows.rows[name].solved_for(name) else panic("a junction that doesn't float conducts")
  _ = @flows.remove(name, level)
  proof eliminating_keeps_passive(@flows, was.flows, name, level)
  proof removal_laws(@flows, was.flows, name, level)
  proof linear.solution_laws(level, was.flows.rows[name], name)
  proof eliminating_reduces(self, was, name, level)
  level
}
