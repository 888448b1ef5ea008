import networks { Condition, Fraction, Network, Part }
import ./model
import ./samples { Name, Sketch, network_of, parts_of, terminals_among }
import ./shorthand { resistor }

test "a cube of resistors has the well-known resistances" {
  var edges = List<Part>()
  for corner in 0..8 {
    for bit in [1, 2, 4] {
      if corner & bit == 0 { edges.push(resistor("{corner}", "{corner + bit}", 1)) }
    }
  }

  cube = Network.of(edges)
  expect cube.resistance("0", "0") == Fraction(0)
  expect cube.resistance("0", "1") == Fraction(7, 12)
  expect cube.resistance("0", "3") == Fraction(3, 4)
  expect cube.resistance("0", "7") == Fraction(5, 6)
}

test "a bridge is neither in series nor in parallel" {
  bridge = Network.of([
    resistor("top", "left", 1),
    resistor("top", "right", 2),
    resistor("left", "right", 5),
    resistor("left", "bottom", 3),
    resistor("right", "bottom", 4),
  ])

  expect bridge.resistance("top", "bottom") == Fraction(170, 71)
}

test "a flow can go by way of the anchors" {
  network = Network.of([
    :anchor("a", Fraction(1, 2), Fraction(20)),
    :anchor("b", Fraction(1, 3), Fraction(-5)),
  ])

  expect network.resistance("a", "b") == Fraction(5)
  expect network.resistance_to_anchors("b") == Fraction(3)
}

test "a held terminal counts as an anchor" {
  rod = Network.of([resistor("a", "b", 2), resistor("b", "c", 3)])
  expect rod.resistance_to_anchors("a") is none
  held = rod.hold("c", Fraction(7))
  expect held.resistance_to_anchors("a") == Fraction(5)
  expect held.parts()
    == [:conductor("a", "b", Fraction(1, 2)), :anchor("b", Fraction(1, 3), Fraction(7))]
}

test "there's no resistance where there's no path" {
  network = Network.of([
    resistor("a", "b", 2),
    :pump("b", "x", Fraction(1)),
    :anchor("x", Fraction(1), Fraction(0)),
    :source("stray", Fraction(1)),
  ])

  expect network.resistance("a", "b") == Fraction(2)
  expect network.resistance("a", "x") is none
  expect network.resistance("a", "stray") is none
  expect network.resistance_to_anchors("a") is none
  expect network.resistance("a", "z") fails :unknown_terminal("z")
  expect network.resistance("z", "z") fails :unknown_terminal("z")
  expect network.resistance_to_anchors("z") fails :unknown_terminal("z")
}

// Returns how far each level moves when these flows are fed in. One terminal of each floating
// section is held, and the answer is none if any of the flow goes there.
fn rise_from(parts: [Part], feeds: [Condition]) -> Map<Text, Fraction>? {
  ties = model.floating_sections(parts, held: []).map(section => section[0])
  anchors: List<Part> = ties.map(name => :anchor(name, Fraction(1), Fraction(0)))
  tied = Network.of(parts + anchors)
  before = tied.solve([]).levels
  after = tied.solve(feeds).levels
  if ties.any(name => after[name] != before[name]) { return none }
  Map.of(after.keys(), name => (name, after[name].sub(before[name])))
}

test "resistance is the rise that a unit of flow causes" (sketches: List<Sketch>) {
  parts = parts_of(sketches)
  network = network_of(sketches)
  for a in network.terminals() {
    rise = rise_from(parts, [:flow(a, Fraction(1))])
    expect network.resistance_to_anchors(a) == rise.map(levels => levels[a])
    for b in network.terminals().filter(name => name != a) {
      rises = rise_from(parts, [:flow(a, Fraction(1)), :flow(b, Fraction(-1))])
      expect network.resistance(a, b) == rises.map(levels => levels[a].sub(levels[b]))
    }
  }
}

test "hiding never changes a resistance" (sketches: List<Sketch>, names: List<Name>) {
  whole = network_of(sketches)
  reduced = whole.hide(terminals_among(whole, names)) catch :floating(_) { return }
  for a in reduced.terminals() {
    expect reduced.resistance_to_anchors(a) == whole.resistance_to_anchors(a)
    for b in reduced.terminals() { expect reduced.resistance(a, b) == whole.resistance(a, b) }
  }
}
