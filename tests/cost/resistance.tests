// What it costs to find a resistance.

import networks { Fraction, Network, Part }
import random
import ./shapes { Bulk, bulky, cell, point, segment }
import ./work { work_of }

fn plate(side: Size, edit rng: random.Rng) -> List<Part> {
  List.filled_by(side, cut => segment(cut, side, :nothing, edit rng)).flat_map(segment => segment)
}

// Returns a resistance, to the anchors if there's no other terminal, and the work that it took.
fn measure(network: Network, from: Text, to: Text?) -> (Fraction?, Int) {
  var answer: Fraction? = none
  work = work_of(() => {
    answer = if to is some(other) {
      network.resistance(from, other)
    } else {
      network.resistance_to_anchors(from)
    }
  })

  (answer, work)
}

test "a floating plate isn't reduced to find that it has no path to an anchor" {
  var rng = random.new(1)
  network = Network.of(plate(6, edit rng))
  enough = work_of(() => { _ = network.floating() })
  work = work_of(() => { expect network.resistance_to_anchors(point(0, 0)) is none })
  expect work <= 5 * enough
}

test "a resistance of zero or none takes no more than a few searches of the network" {
  var rng = random.new(1)
  var parts = plate(6, edit rng) + [:resistor("x", "y", Fraction(1))]
  for name in [point(0, 0), "y"] {
    if each(false, true) { parts.push(:anchor(name, Fraction(1), Fraction(0))) }
  }

  network = Network.of(parts)
  names = [point(0, 0), point(6, 5), "x"]
  (from, to) = (names[each(0..3)], names.get(each(0..4)))
  (answer, work) = measure(network, from, to)
  if answer is none or answer == Fraction(0) {
    expect work <= 5 * work_of(() => { _ = network.floating() })
  }
}

test "a resistance takes no more work for the sections that it doesn't reach" {
  asked = Network.of([
    :gauged("cell", cell("minus", "plus")),
    :resistor("plus", "switch", Fraction(2)),
    :resistor("wall", "room", Fraction(3)),
    :anchor("wall", Fraction(1), Fraction(20)),
    :anchor("cellar", Fraction(1), Fraction(5)),
  ])

  // A pump isn't a path, and nor is a gauge.
  ties = Network.of([
    :pump("plus", point(0, 0), Fraction(1)),
    :formula("tie", Fraction(0), [("room", Fraction(1)), (point(0, 0), Fraction(1))]),
  ])

  whole = bulky(each(Bulk.all), 1000).join(ties).join(copy asked)
  for from in asked.terminals() {
    for to in asked.terminals().map(name => some(name)) + [none] {
      (alone, enough) = measure(asked, from, to)
      (answer, work) = measure(whole, from, to)
      expect answer == alone
      expect work <= 2 * enough
    }
  }
}
