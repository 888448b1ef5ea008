// Hiding junctions. Nothing enters a hidden junction from outside, so its level is the one that
// makes its flow zero, and that can be written in its place in every other flow.

part of networks

// Turns these terminals into interior junctions, of which the result keeps no trace. It fails with
// `floating` if they include the whole of a floating section, whose sources would be lost.
pub fn Network.hide(take self, names: [Text]) -> Network fails Problem {
  spec was = old self

  claim if succeeds and names is [junction] { result.is_without(junction, was) }

  for name in names { @check_terminal(name) }
  junctions = Set.of(names)
  @check_not_floating(junctions)
  @eliminate_all(junctions, (_, _) => {})
  self
}

// Hides every terminal but these.
pub fn Network.keep(take self, names: [Text]) -> Network fails Problem {
  for name in names { @check_terminal(name) }
  others = Set.of(@flows.keys()).difference(Set.of(names))
  @hide(others.keys())
}

// Eliminates junctions that don't float, and reports each one's level in terms of what remains.
//
// Eliminating a junction connects all of its neighbors to each other. The order doesn't change the
// result, so the one with the fewest neighbors goes first, which keeps the table sparse.
fn Network.eliminate_all(edit self, junctions: Set<Text>, report: fn(Str, Linear)) {
  spec was = old self

  claim if junctions.keys() is [junction] { @is_without(junction, was) }

  var queue = Heap<Candidate>()
  for name in junctions {
    invariant every entry in queue.items() {
      junctions.has(entry.name) and entry.term_count == @flows[entry.name].terms.size
    }

    invariant queue.size + _rest.size() == junctions.size

    queue.push(@candidate(name), goes_before)
  }

  while queue.pop(goes_before) is some(next) {
    invariant every entry in queue.items() { junctions.has(entry.name) }
    invariant if junctions.keys() is [junction] {
      @is_without(junction, was)
        or (identical(self, was)
          and was.flows.has(junction)
          and queue.size > 0
          and every entry in queue.items() { entry.term_count == was.flows[junction].terms.size })
    }

    // A junction is queued again whenever its neighbors change, so this entry may be out of date.
    if not @flows.has(next.name) or next != @candidate(next.name) { continue }
    level = @eliminate(next.name)
    report(next.name, level)
    for neighbor, _ in level.terms {
      if junctions.has(neighbor) { queue.push(@candidate(neighbor), goes_before) }
    }
  }
}

type Candidate { name: Text, term_count: Size }

fn Network.candidate(self, name: Str) -> Candidate {
  Candidate { name, term_count: @flows[name].terms.size }
}

fn goes_before(a: Candidate, b: Candidate) -> Bool { a.term_count < b.term_count }

// Removes one junction, and returns its level in terms of the terminals that remain.
fn Network.eliminate(edit self, name: Str) -> Linear {
  spec was = old self

  claim @is_without(name, was)

  level = @flows[name].solved_for(name) else panic("a junction that doesn't float conducts")
  _ = remove_terminal(edit @flows, name, level)
  proof eliminating_keeps_passive(@flows, was.flows, name, level)
  proof removal_laws(@flows, was.flows, name, level)
  level
}
