import networks { Fraction, Network, Part, Table }
import ./shorthand { by_solving, formula, level, resistor, wall }

test "a level gauge still reads after its terminal is hidden" {
  expect wall().gauge_names() == ["dew"]
  expect by_solving(wall(), [level("inside", 20), level("outside", -5)]) == "dew -1"
  expect wall() != Network.of([:resistor("inside", "outside", Fraction(1, 8))])
}

test "a hidden name can be used again, and a gauge stays with the junction that had it" {
  rod = Network.of([resistor("a", "m", 1), resistor("m", "b", 2)]).add_level_gauge("old", at: "m")
  longer = rod.hide(["m"]).join(Network.of([resistor("b", "m", 3)]))
  solution = longer.solve([level("a", 6), level("m", 0)])
  expect solution.levels["b"] == Fraction(3) and solution.flows["a"] == Fraction(1)
  expect solution.readings["old"] == Fraction(5)
}

test "an intake gauge doesn't count what's joined or merged to its terminal later" {
  pipe = Network.of([resistor("a", "b", 2)]).add_intake_gauge("in", at: "a")
  joined = pipe.join(Network.of([resistor("a", "b", 1), resistor("c", "b", 1)]))
  ends = [level("a", 6), level("b", 0)]
  expect by_solving(joined, ends) == "in 3"
  expect by_solving(joined.merge("c", into: "a"), ends) == "in 3"
  expect by_solving(joined.merge("a", into: "c"), [level("c", 6), level("b", 0)]) == "in 3"
}

test "gauges are listed and read in order of name, even with no terminal left" {
  var network = Network.of([:anchor("a", Fraction(2), Fraction(1))])
  network = network.add_level_gauge("z", at: "a").add_intake_gauge("a", at: "a")
  network = network.add_level_gauge("B", at: "a").hold("a", Fraction(5))
  expect network.terminals().is_empty() and network.gauge_names() == ["B", "a", "z"]
  expect by_solving(network, []) == "B 5, a 8, z 5"
}

test "renaming a terminal leaves a gauge of the same name alone" {
  network = Network.of([resistor("a", "b", 1)]).add_level_gauge("a", at: "a")
  swapped = network.rename([("a", "b"), ("b", "a")])
  expect swapped == Network.of([resistor("a", "b", 1)]).add_level_gauge("a", at: "b")
}

test "a gauge needs a terminal, and a name of its own" {
  expect wall().add_level_gauge("damp", at: "wool") fails :unknown_terminal("wool")
  expect wall().add_intake_gauge("dew", at: "dew") fails :unknown_terminal("dew")
  expect wall().add_level_gauge("dew", at: "inside") fails :gauge_name_taken("dew")
  expect wall().add_intake_gauge("dew", at: "inside") fails :gauge_name_taken("dew")
}

fn with_level_gauges(names: [Text]) -> Network {
  var network = Network.of([:terminal("a")])
  for name in names { network = network.add_level_gauge(name, at: "a") }
  network
}

test "a join is refused if two gauges would share a name, and reports the first in order" {
  expect wall().join(wall()) fails :gauge_name_taken("dew")
  expect wall().join(wall().rename([("inside", "bedroom")])) fails :gauge_name_taken("dew")
  padding = List.filled_by(each(0, 200), at => "spare {at}")
  left = with_level_gauges(["z", "n2", "n10", "a"])
  right = with_level_gauges(padding + ["n2", "z", "n10"])
  expect left.join(right) fails :gauge_name_taken("n10")
  expect right.join(left) fails :gauge_name_taken("n10")
}

test "the table and the printed form show the gauges after the flows, in order of name" {
  network =
    wall().join(Network.of([:source("inside", Fraction(3))])).add_intake_gauge("a", "inside")
  expect "{network}".lines() == [
    "flow at inside = 8 [inside] - 8 [outside] - 3",
    "flow at outside = -8 [inside] + 8 [outside]",
    "gauge a = 8 [inside] - 8 [outside] - 3",
    "gauge dew = 4/25 [inside] + 21/25 [outside]",
  ]

  expect network.table() == Table {
    terminals: ["inside", "outside"],
    coefficients: [[Fraction(8), Fraction(-8)], [Fraction(-8), Fraction(8)]],
    offsets: [Fraction(-3), Fraction(0)],
    gauges: ["a", "dew"],
    weights: [[Fraction(8), Fraction(-8)], [Fraction(4, 25), Fraction(21, 25)]],
    constants: [Fraction(-3), Fraction(0)],
  }
}

test "a gauge's row is just a constant once no terminal is left" {
  network = wall().hold("inside", Fraction(20)).hold("outside", Fraction(-5))
  expect "{network}" == "gauge dew = -1"
  expect network.table().weights == [[]] and network.table().constants == [Fraction(-1)]
}

test "a copy can be joined once its gauge is renamed" {
  bedroom = wall().rename([("inside", "bedroom")]).rename_gauges([("dew", "bedroom dew")])
  conditions = [level("inside", 20), level("bedroom", 15), level("outside", -5)]
  expect by_solving(wall().join(bedroom), conditions) == "bedroom dew -9/5, dew -1"
}

fn gauged_ends(first: Text, second: Text) -> Network {
  Network.of([resistor("a", "b", 1)]).add_level_gauge(first, "a").add_level_gauge(second, "b")
}

test "gauges are renamed all at once, and terminals keep their names" {
  expect gauged_ends("a", "b").rename_gauges([("a", "b"), ("b", "a")]) == gauged_ends("b", "a")
  expect gauged_ends("a", "b").rename_gauges([("a", "b"), ("b", "c")]) == gauged_ends("b", "c")
  expect gauged_ends("a", "b").rename_gauges([("a", "a")]) == gauged_ends("a", "b")
}

test "renaming gauges never gives two one name, or ignores a name" {
  network = gauged_ends("x", "y")
  expect network.rename_gauges([("x", "y")]) fails :gauge_name_taken("y")
  expect network.rename_gauges([("x", "z"), ("y", "z")]) fails :gauge_name_taken("z")
  expect network.rename_gauges([("x", "z"), ("x", "z")]) fails :gauge_repeated("x")
  expect network.rename_gauges([("a", "z")]) fails :unknown_gauge("a")
  expect network.rename_gauges([("x", "z"), ("z", "w")]) fails :unknown_gauge("z")
  expect network.rename([("x", "z")]) fails :unknown_terminal("x")
}

test "removing a gauge leaves no trace of it" {
  plain = Network.of([:resistor("inside", "outside", Fraction(1, 8))])
  expect wall().remove_gauges(["dew"]) == plain
  expect wall().add_intake_gauge("in", "inside").remove_gauges(["in", "in"]) == wall()
  expect wall().add_intake_gauge("in", "inside").remove_all_gauges() == plain
  expect wall().remove_gauges([]) == wall()
  expect wall().remove_gauges(["dew", "inside"]) fails :unknown_gauge("inside")
}

test "a formula's names become terminals, but it's no path and fixes no level" {
  network =
    Network.of([:anchor("a", Fraction(1), Fraction(0)), formula("drop", 0, [("a", 1), ("b", -1)])])
  expect network.terminals() == ["a", "b"] and network.floating() == [["b"]]
  expect network.resistance("a", "b") is none
  expect network.hide(["b"]) fails :floating(sections) and sections == [["b"]]
  expect network.solve([]) fails :floating(sections) and sections == [["b"]]
  expect by_solving(network, [level("b", 3)]) == "drop -3"
}

test "the weights of a name that's given twice add, and a name with none is still a terminal" {
  network =
    Network.of([formula("f", 7, [("z", 1), ("b", 2), ("a", 0), ("b", -2), ("z", 3), ("c", 5)])])
  expect network.terminals() == ["a", "b", "c", "z"]
  expect network.parts().last() == formula("f", 7, [("c", 5), ("z", 4)])
  expect Network.of(network.parts()) == network
}

test "gauges come back as formulas, after the other parts and in order of name" {
  dew: Part =
    :formula("dew", Fraction(0), [("inside", Fraction(4, 25)), ("outside", Fraction(21, 25))])
  conductor: Part = :conductor("inside", "outside", Fraction(8))
  expect wall().parts() == [conductor, dew]
  expect Network.of(wall().parts()) == wall()
  (first, last) = (formula("a", 1, []), formula("z", 0, []))
  expect Network.of([last, dew, first, conductor]).parts() == [conductor, first, dew, last]
}

test "gauges that read the same are equal, however they were put on" {
  pipe = Network.of([resistor("a", "b", 1)])
  expect pipe.add_level_gauge("g", "a") == pipe.join(Network.of([formula("g", 0, [("a", 1)])]))
  expect pipe.add_intake_gauge("g", "b")
    == Network.of([formula("g", 0, [("b", 1), ("a", -1)]), resistor("a", "b", 1)])
  expect pipe.add_level_gauge("g", "a") != pipe.add_level_gauge("g", "b")
  expect pipe.add_level_gauge("g", "a") != pipe.add_level_gauge("h", "a")
  expect Network.of([formula("g", 0, [])]) != Network.of([formula("g", 1, [])])
  expect Network.of([formula("g", 0, [])]) != Network.empty()
}

test "two formulas can't share a name, even if they read the same" {
  expect Network.of([formula("g", 1, []), formula("g", 1, [])]) fails :gauge_name_taken("g")
}

test "a house's gauges tell what each piece takes, once no terminal is left" {
  fittings = Network.of([
    :gauged("window", :conductor("inside", "outside", Fraction(12))),
    :source("inside", Fraction(500)),
  ])

  house = wall().add_intake_gauge("wall", "inside").join(fittings)
  winter =
    house.add_intake_gauge("weather", "outside").hold("outside", Fraction(-5)).hide(["inside"])
  expect winter.terminals().is_empty()
  expect by_solving(winter, []) == "dew -1, wall 200, weather -500, window 300"
}

fn supply() -> Part {
  :gauged("supply", :battery("ground", "top", rise: Fraction(12), resistance: Fraction(1)))
}

test "a bridge's gauges read the same in either order of hiding" {
  bridge = Network.of([
    supply(),
    resistor("top", "left", 1),
    resistor("left", "ground", 2),
    resistor("top", "right", 2),
    resistor("right", "ground", 1),
    :gauged("middle", resistor("left", "right", 1)),
  ])

  reduced = bridge.hide(["left"]).hide(["right"])
  expect reduced == bridge.hide(["right"]).hide(["left"])
  expect "{reduced}".lines().has("gauge middle = -1/7 [ground] + 1/7 [top]")
  expect by_solving(each(bridge, reduced), [level("ground", 0)]) == "middle 1, supply 5"
}

test "a merge bypasses a part, and an intake gauge reads what the wire carries" {
  parts = [supply(), :gauged("bypassed", resistor("top", "out", 2)), resistor("out", "ground", 3)]
  network = Network.of(parts).add_intake_gauge("wire", "out")
  expect by_solving(network, [level("ground", 0)]) == "bypassed 2, supply 2, wire 0"
  expect by_solving(network.merge("out", into: "top"), [level("ground", 0)])
    == "bypassed 0, supply 3, wire 3"
}

test "a source, a pump and an anchor each have their own direction" {
  network = Network.of([
    :gauged("a", :source("a", Fraction(5))),
    :gauged("pump", :pump("a", "b", Fraction(2))),
    :gauged("drain", :anchor("a", Fraction(1), Fraction(10))),
    :anchor("b", Fraction(4), Fraction(0)),
    formula("head", 1, [("a", 1), ("b", -1)]),
  ])

  expect by_solving(network, []) == "a 5, drain 3, head 27/2, pump 2"
  expect each(network, network.remove_all_gauges()).resistance("a", "b") == Fraction(5, 4)
}

test "a part whose ends meet still carries a flow" {
  network = Network.of([
    :gauged("battery", :battery("a", "a", rise: Fraction(6), resistance: Fraction(2))),
    :gauged("pump", :pump("a", "a", Fraction(4))),
    :gauged("resistor", resistor("a", "a", 1)),
  ])

  expect by_solving(network, [level("a", 9)]) == "battery 3, pump 4, resistor 0"
}

test "a part's gauge needs a valid part with a flow, and a name of its own" {
  part = each(Part.terminal("a"), formula("f", 0, []), supply())
  expect Network.of([:gauged("g", part)]) fails :cannot_be_gauged(refused) and refused == part
  expect Network.of([:gauged("g", resistor("a", "b", 0))]) fails :resistance_not_positive(refused)
    and refused == resistor("a", "b", 0)
  expect Network.of([supply(), supply()]) fails :gauge_name_taken("supply")
  expect Network.of([formula("supply", 0, []), supply()]) fails :gauge_name_taken("supply")
}
