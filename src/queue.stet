// The order in which junctions are eliminated. It doesn't change the result, so it's chosen to save
// work.

import ./fraction { Fraction }
import ./linear { Linear }

// The junctions that are still to go. One is pushed again whenever its rank changes, so the heap
// also has entries that are out of date.
pub type Queue { ranks: Map<Text, Rank>, heap: Heap<Candidate> }
  claim every name: Text { is_in_heap(name, @ranks, @heap) }

// A junction is costly to eliminate if it has many neighbors, since they all get connected to each
// other. It's also costly if it's deep, which means that a long run of eliminations has led to it,
// and each has made its numbers longer. So a long, thin network is far cheaper to reduce all over
// than to work along from one end.
type Rank { term_count: Size, depth: Int }

pub type Candidate { pub readonly name: Text, rank: Rank }

pub spec fn Queue.has(self, name: Text) -> Bool { @ranks.has(name) }

// Whether a junction that's still to go has an entry that's up to date.
spec fn is_in_heap(name: Text, ranks: Map<Text, Rank>, heap: Heap<Candidate>) -> Bool {
  rank = ranks.get(name) else return true
  any entry in heap.items() { entry.name == name and entry.rank == rank }
}

// `flows` has to have each of these junctions.
pub fn Queue.of(names: [Text], flows: Map<Text, Linear>) -> Queue {
  claim every name: Text { result.has(name) == names.has(name) }

  var queue = Queue { ranks: Map(), heap: Heap() }
  for name in names {
    if queue.ranks.has(name) { continue }
    queue.put(name, Rank { term_count: flows[name].terms.size, depth: 0 })
  }

  queue
}

// Takes out the junction that's cheapest to eliminate, or returns none if there are no more.
pub fn Queue.pop(edit self) -> Candidate? {
  spec was = old self

  claim if result is some(next) { was.has(next.name) }
  claim every name: Text {
    if result is some(next) {
      @has(name) == (was.has(name) and name != next.name)
    } else {
      not @has(name) and not was.has(name)
    }
  }

  while @heap.pop(goes_before) is some(next) {
    invariant identical(@ranks, was.ranks)

    if @ranks.get(next.name) == next.rank {
      @ranks.swap_remove(next.name)
      return next
    }
  }

  none
}

// Ranks a junction's neighbors again, given the level that it had and the flows that it left.
pub fn Queue.note_eliminated(edit self, gone: Candidate, level: Linear, flows: Map<Text, Linear>) {
  spec was = old self

  claim every name: Text { @has(name) == was.has(name) }

  depth = if is_dead_end(level) { gone.rank.depth } else { gone.rank.depth + 1 }
  for neighbor, _ in level.terms {
    rank = @ranks.get(neighbor) else continue
    @put(neighbor, Rank { term_count: flows[neighbor].terms.size, depth: max(rank.depth, depth) })
  }
}

fn Queue.put(edit self, name: Str, rank: Rank) {
  claim every other: Text { @has(other) == (other == name or (old self).has(other)) }

  @ranks[name] = rank
  @heap.push(Candidate { name, rank }, goes_before)
}

// This was found by timing. It's high enough to leave a grid to be ordered by its neighbors.
const depth_per_neighbor = 8

fn Rank.cost(self) -> Int { max(@term_count, @depth / depth_per_neighbor) }

fn goes_before(a: Candidate, b: Candidate) -> Bool {
  (a.rank.cost(), a.rank.depth) < (b.rank.cost(), b.rank.depth)
}

// Whether a junction just follows its only neighbor. Eliminating it then makes no number longer.
fn is_dead_end(level: Linear) -> Bool {
  level.terms.size == 1 and level.sum_of_coefficients() == Fraction(1)
}
