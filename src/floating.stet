// Finding the sections whose level nothing fixes.

part of networks

// The names of terminals that are connected to each other, in order.
pub type Section = List<Text>

// Returns each section that has no path to an anchor, so that all of its levels could rise together
// with no change in any flow. A pump isn't a path, since its flow doesn't depend on any level.
pub fn Network.floating(self) -> List<Section> {
  claim @is_reported(result, @names())
  claim @is_split_into(result, @names())

  terminals = Set.of(@flows.rows.keys())
  sections = @floating_among(terminals)
  proof loose_is_floating(self, sections, terminals.keys(), @names())
  sections
}

fn Network.check_not_floating(self, names: [Text]) fails Problem {
  claim succeeds == every name: Text { not @floats(name, names) }
  claim if fails problem {
    problem is :floating(sections) and @is_reported(sections, names)
  }

  free = Set.of(names)
  sections = @floating_among(free)
  proof loose_is_floating(self, sections, free.keys(), names)
  prove if sections.size > 0 { is_among(sections[0][0], sections) }
  if not sections.is_empty() { fail :floating(sections) }
}

// Returns the sections of `free` that float when every other terminal's level is fixed.
fn Network.floating_among(self, free: Set<Text>) -> List<Section> {
  claim @is_split_into(result, free.keys())

  prove every name: Text { free.keys().has(name) == free.has(name) }
  var sections = List<Section>(), seen = Set<Text>()
  starts = free.keys().sorted()
  for at, start in starts {
    invariant every name in starts[..at] { seen.has(name) }
    invariant every section in sections { section.size > 0 and @is_loose(section, free.keys()) }
    invariant every section in sections { @is_in_one_piece(section, free.keys()) }
    invariant share_no_name(sections)
    invariant every section in sections {
      every name: Text { seen.has(name) or not section.has(name) }
    }

    invariant every group: Section, name: Text {
      if @is_loose(group, free.keys()) and group.has(name) and seen.has(name) {
        is_among(name, sections)
      }
    }

    if seen.has(start) { continue }
    section = @section_of(start, name => free.has(name))
    seen.extend(section)
    prove every group: Section, name: Text {
      if @is_loose(group, free.keys()) and group.has(name) and section.has(name) {
        every other in section { group.has(other) }
      }
    }

    if not section.any(name => @is_tied(name, free)) { sections.push(section) }
  }

  sections
}

// Returns the terminals that `start` reaches by conductors, going only through free ones.
fn Network.section_of(self, start: Str, is_free: pure fn(Text) -> Bool) -> Section {
  claim every name in result { name == start or is_free(name) }
  claim every group: Section, name: Text {
    if @is_closed(group) and result.has(name) { group.has(name) == group.has(start) }
  }

  claim result.has(start)
  claim every a: Text, b: Text {
    if result.has(a) and is_free(b) and @entry(a, b) != zero() { result.has(b) }
  }

  var reached = Set<Text>(), waiting: List<Text> = [start]
  while waiting.pop() is some(name) {
    invariant reached.has(start) or waiting.has(start)
    invariant every a: Text {
      if reached.has(a) or waiting.has(a) { a == start or is_free(a) }
    }

    invariant every group: Section, a: Text {
      if @is_closed(group) and (reached.has(a) or waiting.has(a)) {
        group.has(a) == group.has(start)
      }
    }

    invariant every a: Text, b: Text {
      if reached.has(a) and is_free(b) and @entry(a, b) != zero() {
        reached.has(b) or waiting.has(b)
      }
    }

    if reached.has(name) { continue }
    spec before = waiting
    flow = @flows.rows[name]
    for neighbor, _ in flow.terms {
      invariant every b: Text {
        if before.has(b) { waiting.has(b) }
      }

      invariant every b: Text {
        if waiting.has(b) {
          before.has(b) or (is_free(b) and @entry(name, b) != zero() and @entry(b, name) != zero())
        }
      }

      invariant every b: Text {
        if not _rest.has(b) and is_free(b) and @entry(name, b) != zero() {
          reached.has(b) or waiting.has(b)
        }
      }

      if is_free(neighbor) and not reached.has(neighbor) { waiting.push(neighbor) }
    }

    reached.add(name)
  }

  reached.keys().sorted()
}

// Whether a terminal has an anchor, or a conductor to a terminal that isn't free.
fn Network.is_tied(self, name: Str, free: Set<Text>) -> Bool {
  claim result
    == (anchor_at(@flows, name) != zero()
      or any other: Text { @entry(name, other) != zero() and not free.has(other) })

  flow = @flows.rows[name]
  flow.terms.any((neighbor, _) => not free.has(neighbor))
    or not flow.sum_of_coefficients().is_zero()
}
