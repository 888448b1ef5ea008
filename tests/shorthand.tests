// Short ways to write parts and conditions with whole numbers, and networks that several tests use.

import networks { Condition, Fraction, Network, Part }

pub fn resistor(a: Text, b: Text, ohms: Int) -> Part { :resistor(a, b, Fraction(ohms)) }

pub fn formula(gauge: Text, constant: Int, weights: [(Text, Int)]) -> Part {
  :formula(gauge, Fraction(constant), weights.map(((name, weight)) => (name, Fraction(weight))))
}

pub fn level(at: Text, level: Int) -> Condition { :level(at, Fraction(level)) }

pub fn flow(at: Text, flow: Int) -> Condition { :flow(at, Fraction(flow)) }

// Lists what `solve` reads, in its own order.
pub fn by_solving(network: Network, conditions: [Condition]) -> Text {
  listed(network.solve(conditions).readings)
}

// Lists what `read_gauges` reads, in its own order.
pub fn by_reading(network: Network, conditions: [Condition]) -> Text {
  listed(network.read_gauges(conditions))
}

fn listed(readings: Map<Text, Fraction>) -> Text {
  readings.map((name, reading) => "{name} {reading}").join(", ")
}

// Three layers with a gauge behind the insulation, and nothing hidden.
pub fn wall_layers() -> Network {
  layers = Network.of([
    :resistor("inside", "plaster", Fraction(1, 200)),
    :resistor("plaster", "wool", Fraction(1, 10)),
    :resistor("wool", "outside", Fraction(1, 50)),
  ])

  layers.add_level_gauge("dew", at: "wool")
}

pub fn wall() -> Network { wall_layers().keep(["inside", "outside"]) }
