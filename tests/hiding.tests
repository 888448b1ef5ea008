import networks { Fraction, Network }
import ./model
import ./samples { Name, Sketch, network_of, parts_of, terminals_among }
import ./shorthand { resistor }

test "resistors in series become one" {
  chain = Network.of([resistor("a", "m", 2), resistor("m", "n", 3), resistor("n", "b", 4)])
  expect chain.hide(["m", "n"]) == Network.of([resistor("a", "b", 9)])
  expect chain.hide(["n", "m", "n"]) == chain.keep(["b", "a", "b"])
  expect chain.hide([]) == chain
}

test "a star becomes a triangle" {
  star = Network.of([resistor("hub", "a", 1), resistor("hub", "b", 2), resistor("hub", "c", 3)])
  expect star.hide(["hub"]) == Network.of([
    :resistor("a", "b", Fraction(11, 3)),
    :resistor("a", "c", Fraction(11, 2)),
    :resistor("b", "c", Fraction(11)),
  ])
}

test "a hidden source is shared out between the terminals" {
  rod = Network.of([resistor("a", "m", 1), :source("m", Fraction(8)), resistor("m", "b", 3)])
  expect rod.hide(["m"]).parts()
    == [:source("a", Fraction(6)), :conductor("a", "b", Fraction(1, 4)), :source("b", Fraction(2))]
}

test "a divider looks like a smaller battery" {
  divider = Network.of([
    :battery("ground", "top", rise: Fraction(12), resistance: Fraction(1)),
    resistor("top", "out", 5),
    resistor("out", "ground", 3),
  ])

  expect divider.hide(["top"])
    == Network.of([:battery("ground", "out", rise: Fraction(4), resistance: Fraction(2))])
}

test "a name that isn't a terminal is refused" {
  network = Network.of([resistor("a", "b", 1)])
  expect network.hide(["a", "z"]) fails :unknown_terminal("z")
  expect network.keep(["a", "z"]) fails :unknown_terminal("z")
  expect network.hide(["a"]).hide(["a"]) fails :unknown_terminal("a")
}

test "a floating section can't be hidden whole" {
  network = Network.of([resistor("a", "b", 1), resistor("x", "y", 1), :source("y", Fraction(1))])
  expect network.keep(["a"]) fails :floating(sections) and sections == [["x", "y"]]
  expect network.keep([]) fails problem
    and "{problem}" == "floating, with nothing to fix the level: a, b; x, y"
  expect network.keep(["a", "x"]) == Network.of([:terminal("a"), :source("x", Fraction(1))])
}

test "an anchored section can be hidden whole" {
  network = Network.of([resistor("a", "b", 1), :anchor("b", Fraction(1), Fraction(5))])
  expect network.keep([]) == Network.empty()
}

fn hide_one_by_one(take network: Network, names: [Text]) -> Network? {
  for name in names {
    network = network.hide([name]) catch :floating(_) { return none }
  }

  network
}

test "the order of hiding doesn't matter" (sketches: List<Sketch>, order: List<Name>) {
  network = network_of(sketches)
  names = terminals_among(network, order)
  together: Network? = network.hide(names) catch :floating(_) { none }
  expect hide_one_by_one(network, names) == together
  expect hide_one_by_one(network, names.reversed()) == together
  expect hide_one_by_one(network, names.sorted()) == together
}

test "hiding fails just when it would lose a section" (sketches: List<Sketch>, names: List<Name>) {
  network = network_of(sketches)
  hidden = terminals_among(network, names)
  kept = network.terminals().filter(name => not hidden.has(name))
  lost = model.floating_sections(parts_of(sketches), held: kept)
  if lost.is_empty() {
    expect network.hide(hidden).terminals() == kept
  } else {
    expect network.hide(hidden) fails :floating(sections) and sections == lost
  }
}

test "hiding never changes which terminals float" (sketches: List<Sketch>, names: List<Name>) {
  network = network_of(sketches)
  hidden = terminals_among(network, names)
  reduced = network.hide(hidden) catch :floating(_) { return }
  expected = network.floating().map(section => section.filter(name => not hidden.has(name)))
  expect reduced.floating() == expected.sorted()
}

test "a reduced network's parts build it again" (sketches: List<Sketch>, names: List<Name>) {
  network = network_of(sketches)
  reduced = network.hide(terminals_among(network, names)) catch :floating(_) { return }
  expect model.names_in(reduced.parts()) == reduced.terminals()
  expect Network.of(reduced.parts()) == reduced
}
