// What large.stet and timed.stet share.

import networks { Fraction, Part, Problem }

// Panics if the answer is wrong, or if it takes 10 seconds to build the network and find it.
pub fn check(what: Str, is_right: fn() -> Bool fails Problem) {
  start = Clock.monotonic()
  if not is_right() { panic("wrong answer: {what}") }
  taken = Clock.monotonic() - start
  if taken >= 10s { panic("took {taken}: {what}") }
  Console.print("ok in {taken.ms()} ms: {what}")
}

pub fn resistor(a: Text, b: Text) -> Part { :resistor(a, b, Fraction(1)) }

pub fn chain(length: Size, prefix: Str = "") -> List<Part> {
  List.filled_by(length, i => resistor("{prefix}{i}", "{prefix}{i + 1}"))
}

// A square of resistors, from "0,0" to the opposite corner.
pub fn plate(side: Size) -> List<Part> {
  var parts = List<Part>()
  for i in 0..side {
    for j in 1..side {
      parts.extend([resistor("{i},{j - 1}", "{i},{j}"), resistor("{j - 1},{i}", "{j},{i}")])
    }
  }

  parts
}

pub fn with_gauges(parts: [Part], prefix: Str = "pipe") -> List<Part> {
  List.filled_by(parts.size, i => :gauged("{prefix} {i}", parts[i]))
}

pub fn all_read_one(readings: Map<Text, Fraction>, count: Size) -> Bool {
  readings.size == count and readings.all((_, reading) => reading == Fraction(1))
}
