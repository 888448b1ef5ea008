import networks { Fraction, Network, Part, Table }
import ./model
import ./samples { Sketch, network_of, parts_of }

test "each part has its own table" {
  expect "{Network.of([:terminal("a")])}" == "flow at a = 0"
  expect "{Network.of([:source("a", Fraction(3))])}" == "flow at a = -3"
  expect "{Network.of([:anchor("a", Fraction(2), Fraction(5))])}" == "flow at a = 2 [a] - 10"
  expect "{Network.of([:pump("a", "b", Fraction(3))])}" == "flow at a = 3\nflow at b = -3"
  expect "{Network.of([:resistor("b", "a", Fraction(2))])}"
    == "flow at a = 1/2 [a] - 1/2 [b]\nflow at b = -1/2 [a] + 1/2 [b]"
  expect "{Network.of([:battery("a", "b", rise: Fraction(9), resistance: Fraction(1, 2))])}"
    == "flow at a = 2 [a] - 2 [b] + 18\nflow at b = -2 [a] + 2 [b] - 18"
}

test "the table lists the terminals in order" {
  network = Network.of([:source("c", Fraction(1)), :conductor("b", "a", Fraction(2))])
  expect network.table() == Table {
    terminals: ["a", "b", "c"],
    coefficients: [
      [Fraction(2), Fraction(-2), Fraction(0)],
      [Fraction(-2), Fraction(2), Fraction(0)],
      [Fraction(0), Fraction(0), Fraction(0)],
    ],
    offsets: [Fraction(0), Fraction(0), Fraction(-1)],
  }
}

test "conductances that are joined side by side add up" {
  two = Network.of([:conductor("a", "b", Fraction(2))])
  three = Network.of([:resistor("b", "a", Fraction(1, 3))])
  expect two.join(three) == Network.of([:conductor("a", "b", Fraction(5))])
  expect two.join(Network.empty()) == two
  expect two != three
}

test "a part that has no effect leaves only its terminals" {
  part: Part = each(
    :conductor("a", "b", Fraction(0)),
    :resistor("a", "a", Fraction(4)),
    :battery("b", "b", Fraction(9), Fraction(1)),
    :pump("a", "a", Fraction(1)),
    :anchor("a", Fraction(0), Fraction(7)),
  )

  bare = Network.of([:terminal("a"), :terminal("b")])
  expect bare.join(Network.of([part])) == bare
  expect bare != Network.of([:terminal("a")])
}

test "a negative conductance is refused" {
  part: Part = each(:conductor("a", "b", Fraction(-1)), :anchor("a", Fraction(-1), Fraction(0)))
  expect Network.of([part]) fails :negative_conductance(refused) and refused == part
}

test "a resistance has to be above zero" {
  resistance = Fraction(each(0, -1))
  part: Part = each(:resistor("a", "b", resistance), :battery("a", "b", Fraction(9), resistance))
  expect Network.of([part]) fails :resistance_not_positive(refused) and refused == part
}

test "joining is the same as building from all the parts" (
  left: List<Sketch>,
  right: List<Sketch>,
) {
  // A join adds a small network to a much larger one, whichever is written first.
  padding = List.filled_by(each(0, 200), at => Part.terminal("spare {at}"))
  padded = Network.of(parts_of(right) + padding)
  whole = Network.of(parts_of(left + right) + padding)
  expect network_of(left).join(padded) == whole
  expect padded.join(network_of(left)) == whole
}

test "a network's parts build it again" (sketches: List<Sketch>) {
  network = network_of(sketches)
  expect Network.of(network.parts()) == network
  expect network_of(sketches.reversed()).parts() == network.parts()
}

test "parts that act together come back as one" {
  network = Network.of([
    :terminal("d"),
    :battery("b", "a", rise: Fraction(6), resistance: Fraction(2)),
    :resistor("a", "b", Fraction(2)),
    :anchor("c", Fraction(1), Fraction(10)),
    :anchor("c", Fraction(3), Fraction(2)),
  ])

  expect network.parts() == [
    :source("a", Fraction(3)),
    :conductor("a", "b", Fraction(1)),
    :source("b", Fraction(-3)),
    :anchor("c", Fraction(4), Fraction(4)),
    :terminal("d"),
  ]
}

test "any text can be a name" (sketches: List<Sketch>, prefix: Text, suffix: Text) {
  parts = parts_of(sketches).map(part => { model.renamed(part, name => "{prefix}{name}{suffix}") })

  network = Network.of(parts)
  expect network.terminals() == model.names_in(parts)
  expect network.floating() == model.floating_sections(parts, held: [])
  expect Network.of(network.parts()) == network
}

test "a conductor comes back whatever its ends are called" {
  (a, b): (Text, Text) = each(("n1", "n2"), ("n1", "n10"), ("N", "n"), ("", " "), ("z", "é"))
  expect Network.of([:conductor(b, a, Fraction(2))]).parts() == [:conductor(a, b, Fraction(2))]
}
