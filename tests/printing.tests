// Values print just as Stet prints types of the same shape, which are declared again here.

import networks { Fraction }

type Part =
  | terminal(Text)
  | conductor(Text, Text, Fraction)
  | resistor(Text, Text, Fraction)
  | anchor(Text, Fraction, Fraction)
  | source(Text, Fraction)
  | pump(Text, Text, Fraction)
  | battery(Text, Text, Fraction, Fraction)
  | gauged(Text, Part)
  | formula(Text, Fraction, List<(Text, Fraction)>)

type Condition = level(Text, Fraction) | flow(Text, Fraction)

type Named = Map<Text, Fraction>
data Solution { levels: Named, flows: Named, readings: Named }

data Table {
  terminals: List<Text>,
  coefficients: List<List<Fraction>>,
  offsets: List<Fraction>,
  gauges: List<Text>,
  weights: List<List<Fraction>>,
  constants: List<Fraction>,
}

// These have to be escaped, or look like what's printed around them.
const awkward: List<Text> = ["", "\"", "\\", "a\nb\t", "[a]", "(a, b)", "\u{1b}", "é\u{202e}"]

fn plain(part: networks.Part) -> Part {
  match part {
    :terminal(name) => :terminal(name)
    :conductor(a, b, conductance) => :conductor(a, b, conductance)
    :resistor(a, b, resistance) => :resistor(a, b, resistance)
    :anchor(at, conductance, level) => :anchor(at, conductance, level)
    :source(at, flow) => :source(at, flow)
    :pump(from, to, flow) => :pump(from, to, flow)
    :battery(minus, plus, rise, resistance) => :battery(minus, plus, rise, resistance)
    :gauged(gauge, inner) => :gauged(gauge, plain(inner))
    :formula(gauge, constant, weights) => :formula(gauge, constant, weights)
  }
}

test "every part and condition prints by its parts, alone or in a list" (name: Text, top: i32) {
  (x, y) = (Fraction(top, 6), Fraction(-7))
  for a in awkward + [name] {
    parts: List<networks.Part> = [
      :terminal(a),
      :conductor(a, "b", x),
      :resistor("b", a, x),
      :anchor(a, x, y),
      :source(a, x),
      :pump(a, "b", x),
      :battery(a, "b", x, y),
      :gauged(a, :gauged("b", :terminal(a))),
      :formula(a, x, []),
      :formula("b", x, [(a, y), ("b", x)]),
    ]

    for part in parts { expect "{part}" == "{plain(part)}" }
    expect "{parts}" == "{parts.map(plain)}"

    expect "{networks.Condition.level(a, x)}" == "{Condition.level(a, x)}"
    expect "{[networks.Condition.flow(a, x)]}" == "{[Condition.flow(a, x)]}"
  }
}

test "a solution and a table print by their fields, however long or empty those are" {
  names = (awkward + List.filled_by(300, at => "{at}"))[..each(0, 1, 308)].list()
  levels = Map.of(names, name => (name, Fraction(name.size, 2)))
  (flows, readings) = (levels.filter((name, _) => name.size == 1), Named())
  expect "{networks.Solution { levels, flows, readings }}"
    == "{Solution { levels, flows, readings }}"

  (terminals, gauges) = (names, names.reversed())
  (offsets, constants) = (levels.values(), flows.values())
  (coefficients, weights) = ([offsets, constants].list(), [constants].list())
  expect "{networks.Table { terminals, coefficients, offsets, gauges, weights, constants }}"
    == "{Table { terminals, coefficients, offsets, gauges, weights, constants }}"
}
