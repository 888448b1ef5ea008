import networks { Condition, Fraction, Network, Part }
import ./shorthand { by_reading, by_solving, flow, formula, level, resistor, wall_layers }

fn torch() -> Network {
  Network.of([
    :gauged("cell", :battery("minus", "plus", rise: Fraction(12), resistance: Fraction(1))),
    :gauged("lamp", resistor("plus", "minus", 5)),
  ])
}

fn heating() -> Network {
  Network.of([
    :gauged("pump", :pump("return", "supply", Fraction(6))),
    resistor("supply", "tee", 1),
    :gauged("kitchen", resistor("tee", "return", 2)),
    :gauged("bedroom", resistor("tee", "return", 4)),
    formula("head", 0, [("supply", 1), ("return", -1)]),
  ])
}

fn pipes() -> Network {
  Network.of([
    :gauged("wide", resistor("in", "out", 2)),
    :gauged("narrow", resistor("in", "out", 3)),
  ])
}

fn winter() -> List<Condition> { [level("inside", 20), level("outside", -5)] }

test "a torch is read with no conditions, though it can't be solved" {
  expect by_reading(torch(), []) == "cell 2, lamp 2"
  expect torch().solve([]) fails :floating(sections) and sections == [["minus", "plus"]]
}

test "a heating circuit reads the same with a level, with none, and once it's reduced" {
  expected = "bedroom 2, head 14, kitchen 4, pump 6"
  expect by_reading(heating(), []) == expected
  expect by_reading(heating(), [level("return", 100)]) == expected
  expect by_reading(heating().keep(["supply"]), []) == expected
}

test "a run of pipes needs only the flows in and out" {
  expect by_reading(pipes(), [flow("in", 1), flow("out", -1)]) == "narrow 2/5, wide 3/5"
}

test "a wall reads what it does by solving" {
  expect by_reading(wall_layers(), winter()) == "dew -1"
  expect wall_layers().read_gauges(winter()) == wall_layers().solve(winter()).readings
}

test "several loops are read beside a section that has a level" {
  expect by_reading(wall_layers().join(torch()).join(heating()), winter())
    == "bedroom 2, cell 2, dew -1, head 14, kitchen 4, lamp 2, pump 6"
}

test "a condition needs a terminal of its own" {
  expect torch().read_gauges([level("earth", 0)]) fails :unknown_terminal("earth")
  expect torch().read_gauges([level("plus", 0), flow("plus", 1)]) fails :repeated("plus")
}

test "with no gauges, there are no readings" {
  expect torch().remove_all_gauges().read_gauges([]).is_empty()
  expect Network.empty().read_gauges([]).is_empty()
}

test "a gauge is never read at a made-up level" {
  network = torch().join(heating()).add_level_gauge("volts", at: each("minus", "plus"))
  expect network.read_gauges([]) fails :floating(sections) and sections == [["minus", "plus"]]
  expect network.keep(["plus", "tee"]).read_gauges([]) fails :floating(kept) and kept == [["plus"]]
  expect network.read_gauges([level("plus", 10)])["lamp"] == Fraction(2)
}

test "a formula's weights have to cancel in each floating section by itself" {
  loops = torch().join(heating())
  apart = loops.join(Network.of([formula("gap", 0, [("plus", 1), ("tee", -1)])]))
  expect apart.read_gauges([]) fails :floating(sections)
    and sections == [["minus", "plus"], ["return", "supply", "tee"]]
  expect apart.read_gauges([level("tee", 0)]) fails :floating(left) and left == [["minus", "plus"]]

  drops = formula("sum", 0, [("plus", 1), ("minus", -1), ("supply", 1), ("tee", 1), ("return", -2)])
  expect loops.join(Network.of([drops])).read_gauges([])["sum"] == Fraction(32)
}

test "a loop of pumps has flows, but no head" {
  network = Network.of([:gauged("out", :pump("a", "b", Fraction(3))), :pump("b", "a", Fraction(3))])
  expect by_reading(network, []) == "out 3"
  with_head = network.join(Network.of([formula("head", 0, [("b", 1), ("a", -1)])]))
  expect with_head.read_gauges([]) fails :floating(sections) and sections == [["a"], ["b"]]
}

test "flows that don't balance are refused, whatever the gauges are" {
  network = each(pipes(), pipes().remove_all_gauges(), pipes().add_level_gauge("depth", at: "in"))
    .join(wall_layers())
  expect network.read_gauges(winter() + [flow("in", 2), flow("out", -1)]) fails problem
    and problem == :unbalanced([["in", "out"]])
}

test "each floating section has to balance by itself" {
  network = pipes().join(torch()).join(heating())
  expect network.read_gauges([flow("in", 1), flow("plus", -1)]) fails :unbalanced(sections)
    and sections == [["in", "out"], ["minus", "plus"]]
}

test "a source or a pump can balance a condition" {
  feed: Part = each(Part.source("in", Fraction(5)), Part.pump("well", "in", Fraction(5)))
  network = pipes().join(Network.of([feed, :anchor("well", Fraction(1), Fraction(0))]))
  expect by_reading(network, [flow("out", -5)]) == "narrow 2, wide 3"
  expect network.read_gauges([]) fails :unbalanced(sections) and sections == [["in", "out"]]
}

test "a merge makes two loops one section" {
  loops = torch().join(Network.of([
    :battery("low", "high", rise: Fraction(6), resistance: Fraction(1)),
    resistor("high", "low", 2),
    formula("gap", 0, [("plus", 1), ("high", -1)]),
  ]))

  expect loops.read_gauges([]) fails :floating(sections)
    and sections == [["high", "low"], ["minus", "plus"]]
  expect by_reading(loops.merge("low", into: "minus"), []) == "cell 2, gap 6, lamp 2"
}

test "a loop can be discarded on purpose, by holding one of its terminals" {
  gone = torch().remove_gauges(["cell"]).hold("minus", Fraction(100)).keep([])
  expect by_reading(gone, []) == "lamp 2" and by_solving(gone, []) == "lamp 2"
  expect "{gone}" == "gauge lamp = 2"
}

test "short differences are exact beside a long one" {
  long = Fraction.parse("1e100") else panic("it's a number")
  ring = Network.of([
    resistor("a", "b", 1),
    :resistor("b", "c", long),
    resistor("c", "d", 2),
    :pump("d", "a", Fraction(1)),
    formula("first", 0, [("a", 1), ("b", -1)]),
    formula("last", 0, [("c", 1), ("d", -1)]),
    formula("all", 0, [("a", 1), ("d", -1)]),
  ])

  expected = "all 1{"0".repeat(99)}3, first 1, last 2"
  expect by_reading(ring, []) == expected
  expect by_solving(ring, [level(each("a", "b", "c", "d"), 0)]) == expected
}
