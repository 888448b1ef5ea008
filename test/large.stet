// Reduces networks with thousands of junctions, whose answers are known or can be checked.

import big { Integer }
import networks { Fraction, Network, Part }
import ./helpers { all_read_one, chain, check, plate, resistor, with_gauges }

fn is_chain_measured(length: Size) -> Bool {
  Network.of(chain(length)).resistance("0", "{length}") == Fraction(length)
}

// Hiding the hub first would connect every spoke to every other.
fn is_wheel_measured(spokes: Size) -> Bool {
  var parts = List<Part>()
  for i in 0..spokes {
    parts.extend([resistor("hub", "{i}"), resistor("{i}", "rim")])
  }

  network = Network.of(parts + [resistor("axle", "hub")])
  network.resistance("axle", "rim") == Fraction(spokes + 2, spokes)
}

// Every junction is connected to every other, so each has as many neighbors as it can.
fn is_clique_reduced(size: Size) -> Bool {
  var parts = List<Part>()
  for i in 0..size {
    for j in 0..i { parts.push(resistor("{i}", "{j}")) }
  }

  Network.of(parts).keep(["0", "1"]) == Network.of([:resistor("0", "1", Fraction(2, size))])
}

// A ladder's resistance is the ratio of two Fibonacci numbers.
fn is_ladder_measured(rungs: Size) -> Bool {
  var parts = List<Part>(), previous = Integer.from_int(0), current = Integer.from_int(1)
  for i in 0..rungs {
    parts.extend([resistor("{i}", "{i + 1}"), resistor("{i + 1}", "ground")])
    previous = previous.add(current)
    current = current.add(previous)
  }

  Network.of(parts).resistance("0", "ground") == Fraction.of(current, previous)
}

// Heats one corner of a square plate, and holds the opposite one at zero.
fn is_plate_solved(side: Size) -> Bool {
  corner = "{side - 1},{side - 1}"
  heated = Network.of(plate(side) + [:source("0,0", Fraction(1))])
  solution = heated.solve([:level(corner, Fraction(0))])
  solution.flows.all((name, flow) => flow == Fraction(if name == corner { -1 } else { 0 }))
}

fn is_gauged_chain_solved(length: Size, keeps_ends: Bool) -> Bool {
  var network = Network.of(with_gauges(chain(length)))
  if keeps_ends { network = network.keep(["0", "{length}"]) }
  solution = network.solve([:level("0", Fraction(length)), :level("{length}", Fraction(0))])
  all_read_one(solution.readings, length)
}

fn is_ring_read(length: Size) -> Bool {
  battery = Part.battery("{length}", "0", rise: Fraction(length + 1), resistance: Fraction(1))
  all_read_one(Network.of(with_gauges(chain(length)) + [battery]).read_gauges([]), length)
}

fn main() {
  check("a chain of 100,000", () => is_chain_measured(100_000))
  check("a wheel of 20,000", () => is_wheel_measured(20_000))
  for size in [30, 60, 120] { check("a clique of {size}", () => is_clique_reduced(size)) }

  check("a ladder of 20,000", () => is_ladder_measured(20_000))
  check("a plate of 20 by 20", () => is_plate_solved(20))
  check("a whole chain of 20,000 gauges", () => is_gauged_chain_solved(20_000, keeps_ends: false))
  check("a reduced chain of 20,000 gauges", () => is_gauged_chain_solved(20_000, keeps_ends: true))
  check("a ring of 20,000 gauges", () => is_ring_read(20_000))
}
