// Reduces networks with thousands of junctions, whose answers are known or can be checked.

import big { Integer }
import networks { Fraction, Network, Part }

fn check(what: Str, is_right: Bool) {
  if not is_right { panic("wrong answer: {what}") }
  Console.print("ok: {what}")
}

fn resistor(a: Text, b: Text) -> Part { :resistor(a, b, Fraction(1)) }

fn check_chain(length: Size) {
  chain = Network.of(List.filled_by(length, i => resistor("{i}", "{i + 1}")))
  check("a chain of {length}", chain.resistance("0", "{length}") == Fraction(length))
}

// Hiding the hub first would connect every spoke to every other.
fn check_wheel(spokes: Size) {
  var parts = List<Part>()
  for i in 0..spokes {
    parts.extend([resistor("hub", "{i}"), resistor("{i}", "rim")])
  }

  network = Network.of(parts + [resistor("axle", "hub")])
  check("a wheel of {spokes}", network.resistance("axle", "rim") == Fraction(spokes + 2, spokes))
}

// Every junction is connected to every other, so each has as many neighbors as it can.
fn check_clique(size: Size) {
  var parts = List<Part>()
  for i in 0..size {
    for j in 0..i { parts.push(resistor("{i}", "{j}")) }
  }

  reduced = Network.of(parts).keep(["0", "1"])
  check("a clique of {size}", reduced == Network.of([:resistor("0", "1", Fraction(2, size))]))
}

// A ladder's resistance is the ratio of two Fibonacci numbers.
fn check_ladder(rungs: Size) {
  var parts = List<Part>(), previous = Integer.from_int(0), current = Integer.from_int(1)
  for i in 0..rungs {
    parts.extend([resistor("{i}", "{i + 1}"), resistor("{i + 1}", "ground")])
    previous = previous.add(current)
    current = current.add(previous)
  }

  resistance = Network.of(parts).resistance("0", "ground")
  check("a ladder of {rungs}", resistance == Fraction.of(current, previous))
}

// Heats one corner of a square plate, and holds the opposite one at zero.
fn check_grid(side: Size) {
  var parts: List<Part> = [:source("0,0", Fraction(1))]
  for i in 0..side {
    for j in 1..side {
      parts.extend([resistor("{i},{j - 1}", "{i},{j}"), resistor("{j - 1},{i}", "{j},{i}")])
    }
  }

  corner = "{side - 1},{side - 1}"
  solution = Network.of(parts).solve([:level(corner, Fraction(0))])
  balances =
    solution.flows.all((name, flow) => flow == Fraction(if name == corner { -1 } else { 0 }))
  check("a grid of {side} by {side}", balances)
}

fn with_gauges(parts: [Part]) -> List<Part> {
  List.filled_by(parts.size, i => :gauged("pipe {i}", parts[i]))
}

fn check_gauged_chain(length: Size, keeps_ends: Bool) {
  start = Clock.monotonic()
  var chain = Network.of(with_gauges(List.filled_by(length, i => resistor("{i}", "{i + 1}"))))
  if keeps_ends { chain = chain.keep(["0", "{length}"]) }
  readings = chain.solve([:level("0", Fraction(length)), :level("{length}", Fraction(0))]).readings
  what = "a {if keeps_ends { "reduced" } else { "whole" }} chain of {length} gauges"
  check(what, readings.size == length and readings.all((_, reading) => reading == Fraction(1)))
  check("{what}, in under 10 seconds", Clock.monotonic() - start < 10s)
}

fn check_ring(length: Size) {
  start = Clock.monotonic()
  chain = with_gauges(List.filled_by(length, i => resistor("{i}", "{i + 1}")))
  battery = Part.battery("{length}", "0", rise: Fraction(length + 1), resistance: Fraction(1))
  readings = Network.of(chain + [battery]).read_gauges([])
  what = "a ring of {length} gauges"
  check(what, readings.size == length and readings.all((_, reading) => reading == Fraction(1)))
  check("{what}, in under 10 seconds", Clock.monotonic() - start < 10s)
}

fn main() {
  check_chain(100_000)
  check_wheel(20_000)
  for size in [30, 60, 120] { check_clique(size) }
  check_ladder(20_000)
  check_grid(20)
  for keeps_ends in [false, true] { check_gauged_chain(20_000, keeps_ends) }
  check_ring(20_000)
}
