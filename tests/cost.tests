// What calls cost. Each step of the arithmetic allocates its answer, so the bytes that a call
// allocates measure its work, and are the same on every machine.

import networks { Fraction, Network, Part }
import sim

// One segment of a cooling fin, which loses heat to the air as it passes it along.
fn fin_segment(at: Int) -> List<Part> {
  [
    :resistor("{at}", "{at + 1}", Fraction(13_001, 1_000_000)),
    :anchor("{at}", Fraction(2_707, 1_000_000), Fraction(20)),
  ]
}

fn fin_by_halves(from: Int, to: Int) -> Network {
  if to == from + 1 { return Network.of(fin_segment(from)) }
  middle = (from + to) / 2
  fin_by_halves(from, middle).join(fin_by_halves(middle, to)).hide(["{middle}"])
}

test "a long fin is reduced with little more work than it takes by halves" {
  parts = List.filled_by(2000, at => fin_segment(at)).flat_map(segment => segment)
  var at_once = Network.empty(), by_halves = Network.empty()
  work = sim.bytes_allocated(() => { at_once = Network.of(parts).keep(["0"]) })
  enough = sim.bytes_allocated(() => { by_halves = fin_by_halves(0, 2000).keep(["0"]) })
  expect at_once == by_halves
  expect work <= 2 * enough
}
