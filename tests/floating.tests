import networks { Fraction, Network }
import ./model
import ./samples { Sketch, network_of, parts_of }

test "a section floats until it's joined to an anchor" {
  pipes = Network.of([
    :resistor("c", "b", Fraction(1)),
    :resistor("b", "a", Fraction(1)),
    :resistor("x", "y", Fraction(1)),
    :terminal("m"),
  ])

  expect pipes.floating() == [["a", "b", "c"], ["m"], ["x", "y"]]
  drain = Network.of([:anchor("c", Fraction(1, 1_000_000_000_000), Fraction(0))])
  expect pipes.join(drain).floating() == [["m"], ["x", "y"]]
  expect Network.empty().floating().is_empty()
}

test "the faintest path to an anchor still fixes a level" {
  faint = Fraction.parse(each("1e-16", "1e-400")) else panic("it's a number")
  strong = Fraction.parse(each("1", "1e400")) else panic("it's a number")
  network = Network.of([
    :anchor("a", faint, Fraction(7)),
    :conductor("a", "b", strong),
    :conductor("b", "c", faint),
  ])

  expect network.floating().is_empty()
  expect network.solve([]).levels.values() == [Fraction(7), Fraction(7), Fraction(7)]
  expect network.hide(["a", "b"]).floating().is_empty()
  expect network.keep([]) == Network.empty()
}

test "sources, pumps and conductances of zero fix no level" {
  network = Network.of([
    :anchor("a", Fraction(1), Fraction(0)),
    :pump("a", "b", Fraction(1)),
    :conductor("a", "b", Fraction(0)),
    :source("b", Fraction(-1)),
    :anchor("b", Fraction(0), Fraction(5)),
  ])

  expect network.floating() == [["b"]]
}

test "a section floats exactly when it has no path to an anchor" (sketches: List<Sketch>) {
  expect network_of(sketches).floating() == model.floating_sections(parts_of(sketches), held: [])
}
