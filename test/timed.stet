// Large uses that once took minutes, and each have to take well under 10 seconds.

import networks { Fraction, Network, Part }
import ./helpers { all_read_one, chain, check, plate, resistor, with_gauges }

fn is_built_with_each_piece_first(parts: [Part]) -> Bool {
  var total = Network.empty()
  for part in parts { total = Network.of([part]).join(total) }
  total == Network.of(parts) and total.resistance("0", "{parts.size}") == Fraction(parts.size)
}

// A ladder that's reduced to two terminals, between which the resistance has thousands of digits.
fn ladder(rungs: Size) -> Network {
  var parts = List<Part>()
  for i in 0..rungs {
    parts.push(:resistor("{i}", "{i + 1}", Fraction(13, 1000)))
    parts.push(:resistor("{i + 1}", "rail", Fraction(2707, 10)))
  }

  Network.of(parts).keep(["0", "rail"])
}

fn is_pumped_ring_read(inlet: Text, drain: Text) -> Bool {
  load = ladder(5_000).rename([("0", inlet), ("rail", drain)])
  pipes = Network.of(with_gauges(chain(20_000, "p")))
  fittings = Network.of([
    resistor("p20000", inlet),
    resistor(drain, "sump"),
    :pump("sump", "p0", Fraction(1)),
  ])

  all_read_one(load.join(pipes).join(fittings).read_gauges([]), 20_000)
}

fn are_torches_measured(count: Size) -> Bool {
  var parts = List<Part>()
  for i in 0..count {
    parts.push(:battery("m{i}", "p{i}", rise: Fraction(12), resistance: Fraction(1)))
    parts.push(:gauged("lamp {i}", :resistor("p{i}", "m{i}", Fraction(5))))
  }

  torches = Network.of(parts)
  for i in 0..count {
    if torches.resistance("m{i}", "p{i}") != Fraction(5, 6) { return false }
    if torches.resistance_to_anchors("m{i}") is not none { return false }
  }

  torches.resistance("m0", "p1") is none
}

fn is_plate_filmed(side: Size) -> Bool {
  var parts = plate(side)
  var filmed = Network.of(parts)
  for at in filmed.terminals() {
    film = Network.of([resistor(at, "film"), :anchor("film", Fraction(1), Fraction(20))])
    filmed = filmed.join(film).hide(["film"])
    parts.push(:anchor(at, Fraction(1, 2), Fraction(20)))
  }

  filmed == Network.of(parts)
}

fn are_gauges_renamed_in_turn(count: Size) -> Bool {
  var network = Network.of(with_gauges(chain(count), "old"))
  for i in 0..count { network = network.rename_gauges([("old {i}", "new {i}")]) }
  network == Network.of(with_gauges(chain(count), "new"))
}

fn main() {
  check("a chain of 20,000 pieces", () => is_built_with_each_piece_first(chain(20_000)))
  check("a chain of 20,000 gauged pieces", () => {
    is_built_with_each_piece_first(with_gauges(chain(20_000)))
  })

  for drain in ["drain", "outlet", "a", "z"] {
    check("a ring that ends at {drain}", () => is_pumped_ring_read("inlet", drain))
  }

  for inlet in ["a", "z"] {
    check("a ring through {inlet}", () => is_pumped_ring_read(inlet, "drain"))
  }

  check("the resistances of 50,000 torches", () => are_torches_measured(50_000))
  check("renaming 59,050 gauges", () => are_gauges_renamed_in_turn(59_050))
  check("a film on a plate of 243 by 243", () => is_plate_filmed(243))
}
