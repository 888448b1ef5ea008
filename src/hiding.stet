// Hiding junctions. Nothing enters a hidden junction from outside, so its level is the one that
// makes its flow zero, and that can be written in its place in every other flow.

part of networks

// Turns these terminals into interior junctions, of which the result keeps no trace. It fails with
// `floating` if they include the whole of a floating section, whose sources would be lost.
pub fn Network.hide(take self, names: [Text]) -> Network fails Problem {
  spec was = old self

  claim succeeds
    == (every name in names { was.has(name) } and every name: Text { not was.floats(name, names) })
  claim if fails problem {
    match problem {
      :unknown_terminal(name) => names.has(name) and not was.has(name)
      :floating(sections) => was.is_reported(sections, names)
      else => false
    }
  }

  claim if succeeds {
    every name: Text { result.has(name) == (was.has(name) and not names.has(name)) }
  }

  claim if succeeds { result.is_reduction_of(was) }
  claim if succeeds and names is [junction] { result.is_without(junction, was) }

  // It never has to divide by zero.
  claim before Network.eliminate(now, name) { now.entry(name, name) != zero() }

  @check_terminals(names)
  @check_not_floating(names)
  var gauges = replace(edit @gauges, Gauges.empty())
  spec bare = self
  proof same_flows_float_alike(bare, was, names)
  steps = @eliminate_all(names, keeps_steps: not gauges.rows.is_empty())
  hide_from_gauges(edit gauges, steps)
  prove every name: Text { @has(name) or gauges.ignore(name) }
  @gauges = gauges
  spec reduced = self
  @free_spare_room()
  proof room_changes_no_reduction(self, reduced, was)
  self
}

// Hides every terminal but these.
pub fn Network.keep(take self, names: [Text]) -> Network fails Problem {
  spec was = old self
  spec others = was.names().filter(name => not names.has(name))

  claim succeeds
    == (every name in names { was.has(name) } and every name: Text { not was.floats(name, others) })
  claim if fails problem {
    match problem {
      :unknown_terminal(name) => names.has(name) and not was.has(name)
      :floating(sections) => was.is_reported(sections, others)
      else => false
    }
  }

  claim if succeeds {
    every name: Text { result.has(name) == names.has(name) }
  }

  claim if succeeds { result.is_reduction_of(was) }

  @check_terminals(names)
  junctions = Set.of(@flows.rows.keys()).difference(Set.of(names)).keys()
  proof same_names_float_alike(self, junctions, others)
  @hide(junctions)
}

// Eliminates junctions that don't float. It returns the steps if it's asked to keep them.
//
// The order doesn't change the result, so it's chosen to save work: see Candidate.
fn Network.eliminate_all(edit self, names: [Text], keeps_steps: Bool) -> List<Step> {
  spec was = old self
  spec are_fixed = every name in names { not was.floats(name, names) }

  proved require @gauges.rows.is_empty()

  claim @gauges.rows.is_empty()
  claim before Network.eliminate(now, name) { not are_fixed or now.entry(name, name) != zero() }
  claim every name: Text { @has(name) == (was.has(name) and not names.has(name)) }
  claim @is_reduction_of(was)
  claim if names is [junction] { @is_without(junction, was) }
  claim can_be_unwound(result) and every step in result { was.has(step.name) }
  claim every levels: Amounts {
    if keeps_steps and obeys(levels, result) { @is_at_rest(was, levels) }
  }

  claim every levels: Amounts {
    if @is_at_rest(was, levels) { obeys(levels, result) }
  }

  claim every name: Text { was.has(name) or all_ignore(result, name) }
  claim every name: Text {
    if keeps_steps and was.has(name) { @has(name) or has_step(result, name) }
  }

  junctions = Set.of(names)
  var queue = Heap<Candidate>(), depths = Depths(), steps = List<Step>()
  for name in junctions {
    invariant every entry in queue.items() { junctions.has(entry.name) }
    invariant every other: Text {
      if junctions.has(other) and not _rest.has(other) {
        @has(other) and @is_queued(other, queue, depths)
      }
    }

    queue.push(@candidate(name, depths), goes_before)
  }

  proof reduces_to_itself(self)
  while queue.pop(goes_before) is some(next) {
    invariant every entry in queue.items() { junctions.has(entry.name) }
    invariant every name: Text {
      if junctions.has(name) {
        @is_queued(name, queue, depths)
      } else {
        @has(name) == was.has(name)
      }
    }

    invariant @is_reduction_of(was) and @gauges.rows.is_empty()
    invariant every levels: Amounts {
      if @is_at_rest(was, levels) { obeys(levels, steps) }
    }

    invariant every name: Text { was.has(name) or all_ignore(steps, name) }
    invariant every name: Text {
      if keeps_steps and was.has(name) { @has(name) or has_step(steps, name) }
    }

    invariant every name: Text {
      if @has(name) { was.has(name) }
    }

    invariant can_be_unwound(steps)
      and every step in steps { was.has(step.name) and not @has(step.name) }
    invariant every levels: Amounts, name: Text {
      if keeps_steps and obeys(levels, steps) {
        @flow_at(name, levels) == was.flow_at(name, levels)
      }
    }

    invariant if names is [junction] {
      @is_without(junction, was) or (identical(self, was) and was.has(junction))
    }

    // A junction is queued again whenever its neighbors change, so this entry may be out of date.
    if not @flows.rows.has(next.name) or next != @candidate(next.name, depths) { continue }
    spec before = self
    proof if are_fixed { junction_conducts(self, was, names, next.name) }
    level = @eliminate(next.name)
    proof reductions_chain(self, before, was)
    prove every levels: Amounts {
      if @is_at_rest(was, levels) {
        before.is_at_rest(was, levels) and level.at(levels) == levels.at(next.name)
      }
    } by {
      prove before.is_at_rest(was, levels)
      prove before.flow_at(next.name, levels) == was.flow_at(next.name, levels)
    }

    depth = if is_dead_end(level) { next.depth } else { next.depth + 1 }
    for neighbor, _ in level.terms {
      invariant every entry in queue.items() { junctions.has(entry.name) }
      invariant every name: Text {
        if junctions.has(name) and not _rest.has(name) { @is_queued(name, queue, depths) }
      }

      if not junctions.has(neighbor) { continue }
      spec (old_queue, old_depths) = (queue, depths)
      depths[neighbor] = max(depths.get(neighbor) else 0, depth)
      queue.push(@candidate(neighbor, depths), goes_before)
      prove @is_queued(neighbor, queue, depths)
      prove every name: Text {
        if name != neighbor and @is_queued(name, old_queue, old_depths) {
          @is_queued(name, queue, depths)
        }
      }
    }

    if keeps_steps { steps.push(Step { name: next.name, level }) }
  }

  steps
}

// Whether a junction that's still there has an entry in the queue that's up to date.
spec fn Network.is_queued(self, name: Text, queue: Heap<Candidate>, depths: Depths) -> Bool {
  flow = @flows.rows.get(name) else return true
  any entry in queue.items() {
    entry.name == name
      and entry.term_count == flow.terms.size
      and entry.depth == (depths.get(name) else 0)
  }
}

// A junction is costly to eliminate if it has many neighbors, since they all get connected to each
// other. It's also costly if it's deep, which means that a long run of eliminations has led to it,
// and each has made its numbers longer. So a long, thin network is far cheaper to reduce all over
// than to work along from one end.
type Candidate { name: Text, term_count: Size, depth: Int }

// A junction that isn't listed has a depth of zero.
type Depths = Map<Text, Int>

fn Network.candidate(self, name: Str, depths: Depths) -> Candidate {
  Candidate { name, term_count: @flows.rows[name].terms.size, depth: depths.get(name) else 0 }
}

// This was found by timing. It's high enough to leave a grid to be ordered by its neighbors.
const depth_per_neighbor = 8

fn Candidate.cost(self) -> Int { max(@term_count, @depth / depth_per_neighbor) }

fn goes_before(a: Candidate, b: Candidate) -> Bool { (a.cost(), a.depth) < (b.cost(), b.depth) }

// Whether a junction just follows its only neighbor. Eliminating it then makes no number longer.
fn is_dead_end(level: Linear) -> Bool {
  level.terms.size == 1 and level.sum_of_coefficients() == Fraction(1)
}

// Removes one junction, and returns its level in terms of the terminals that remain.
fn Network.eliminate(edit self, name: Str) -> Linear {
  spec was = old self

  proved require @gauges.rows.is_empty()

  claim @is_without(name, was) and @is_reduction_of(was) and @gauges.rows.is_empty()
  claim every levels: Amounts {
    if was.flow_at(name, levels) == zero() { result.at(levels) == levels.at(name) }
  }

  claim every other: Text { @has(other) or result.entry(other) == zero() } by {
    prove was.entry(name, other) == was.entry(other, name)
  }

  claim every row: Text, levels: Amounts {
    if result.at(levels) == levels.at(name) { @flow_at(row, levels) == was.flow_at(row, levels) }
  }

  claim every row: Text {
    row == name or result.terms.has(row) or identical(@flows.rows.get(row), was.flows.rows.get(row))
  }

  level = @flows.rows[name].solved_for(name) else panic("a junction that doesn't float conducts")
  _ = @flows.remove(name, level)
  proof eliminating_keeps_passive(@flows, was.flows, name, level)
  proof removal_laws(@flows, was.flows, name, level)
  proof linear.solution_laws(level, was.flows.rows[name], name)
  proof eliminating_reduces(self, was, name, level)
  level
}
