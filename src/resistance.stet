// Resistance: how far a level moves for each unit of extra flow. Sources don't affect it, and
// nothing enters at the terminals that aren't asked about.

part of networks

// Returns the resistance that a flow meets if it enters at one terminal and leaves at the other. It
// may pass out through one anchor and back in through another. Returns none if it has no path.
pub fn Network.resistance(self, a: Str, b: Str) -> Fraction? fails Problem {
  reached = @reached_from([a, b])
  if a == b { return Fraction.zero() }
  if reached.floating().any(section => section.has(a) != section.has(b)) { return none }

  seen = reached.keep([a, b])
  direct = seen.flows.rows[a].coefficient(b).neg()
  by_anchors =
    in_series(seen.flows.rows[a].sum_of_coefficients(), seen.flows.rows[b].sum_of_coefficients())
  direct.add(by_anchors).inverse() else panic("a path conducts")
}

// Returns the resistance between a terminal and all of the anchors, or none if it's floating.
pub fn Network.resistance_to_anchors(self, name: Str) -> Fraction? fails Problem {
  reached = @reached_from([name])
  if not reached.floating().is_empty() { return none }
  reached.keep([name]).flows.rows[name].coefficient(name).inverse() else panic("a path conducts")
}

// Returns just the sections that these terminals are in, so it doesn't matter whether others float.
fn Network.reached_from(self, names: [Text]) -> Network fails Problem {
  var reached = Flows {}
  for name in names {
    invariant every a: Text, b: Text {
      if reached.rows.has(a) and @entry(a, b) != zero() { reached.rows.has(b) }
    }

    @check_terminal(name)
    if reached.rows.has(name) { continue }
    section = @section_of(name, is_free: _ => true)
    spec before = reached
    for at, member in section {
      invariant every row: Text {
        reached.rows.has(row) == (before.rows.has(row) or section[..at].has(row))
      }

      reached.rows[member] = @flows.rows[member]
    }
  }

  proof sections_are_passive(reached, @flows)
  Network { flows: reached }
}

// Returns the conductance of two conductors, one after the other.
fn in_series(first: Fraction, second: Fraction) -> Fraction {
  // The sum is only zero if neither conducts.
  first.mul(second).div(first.add(second)) else Fraction.zero()
}
