import networks { Fraction, Network }
import ./model
import ./samples { Amount, Name, Sketch, bare, network_of, parts_of, terminals_among }
import ./shorthand { resistor }

fn cell() -> Network {
  Network.of([:battery("a", "b", rise: Fraction(2), resistance: Fraction(1))])
}

test "a renamed copy can be joined in series" {
  pair = cell().join(cell().rename([("a", "b"), ("b", "c")])).hide(["b"])
  expect pair == Network.of([:battery("a", "c", rise: Fraction(4), resistance: Fraction(2))])
}

test "two terminals can swap their names" {
  expect cell().rename([("a", "b"), ("b", "a")])
    == Network.of([:battery("b", "a", rise: Fraction(2), resistance: Fraction(1))])
}

test "renaming never connects terminals, or ignores a name" {
  expect cell().rename([("a", "b")]) fails :name_taken("b")
  expect cell().rename([("a", "x"), ("b", "x")]) fails :name_taken("x")
  expect cell().rename([("a", "x"), ("a", "y")]) fails :repeated("a")
  expect cell().rename([("z", "x")]) fails :unknown_terminal("z")
}

test "a renaming with several clashes reports one of them" {
  pair = Network.of([resistor("a", "b", 1), resistor("c", "d", 1)])
  expect pair.rename([("a", "b"), ("c", "d")]) fails :name_taken(name) and name is "b" | "d"
}

test "renaming is the same as renaming the parts" (sketches: List<Sketch>, names: List<Name>) {
  network = network_of(sketches)
  moved = terminals_among(network, names)
  changes = List.filled_by(moved.size, i => (moved[i], moved[(i + 1) % moved.size]))
  new_names = Map.of_pairs(changes)
  parts = parts_of(sketches).map(part => model.renamed(part, name => new_names.get(name) else name))
  expect network.rename(changes) == Network.of(parts)
}

test "a shorted battery shows nothing" {
  expect cell().merge("b", into: "a") == Network.of([:terminal("a")])
  expect cell().merge("b", into: "z") fails :unknown_terminal("z")
  expect cell().merge("z", into: "z") fails :unknown_terminal("z")
}

test "merging is the same as using one name for both" (
  sketches: List<Sketch>,
  from: Name,
  to: Name,
) {
  all = sketches + [bare(from), bare(to)]
  parts = parts_of(all).map(part => {
    model.renamed(part, name => if name == from.text { to.text } else { name })
  })

  expect network_of(all).merge(from.text, into: to.text) == Network.of(parts)
}

test "holding a terminal anchors its neighbors" {
  expect cell().hold("a", Fraction(10)).parts() == [:anchor("b", Fraction(1), Fraction(12))]
  expect cell().hold("a", Fraction(10)).keep([]) == Network.empty()
  expect cell().hold("z", Fraction(10)) fails :unknown_terminal("z")
}

test "a held terminal acts as it did at that level" (
  sketches: List<Sketch>,
  held: Name,
  amounts: [Amount; 6],
) {
  all = sketches + [bare(held)]
  levels = Map.of(Name.all, name => (Text(name.text), Fraction(amounts[Int(name)])))
  rest = network_of(all).hold(held.text, levels[held.text])
  var expected = model.flows_at(parts_of(all), levels)
  expected.swap_remove(held.text)
  expect model.flows_at(rest.parts(), levels) == expected
}
