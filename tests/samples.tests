// Generated networks. They have few names and small numbers, so that parts often meet and cancel.

import networks { Condition, Fraction, Network, Part }

pub type Name = a | b | c | d | e | f
pub type Amount = Int where -6 <= it <= 6
pub type Divisor = Int where 1 <= it <= 4

pub type Sketch =
  | terminal(Name)
  | conductor(Name, Name, Amount)
  | resistor(Name, Name, Divisor)
  | anchor(Name, Divisor, Amount)
  | source(Name, Amount)
  | pump(Name, Name, Amount)
  | battery(Name, Name, Amount, Divisor)

pub fn parts_of(sketches: [Sketch]) -> List<Part> { sketches.map(part_of) }

fn part_of(sketch: Sketch) -> Part {
  match sketch {
    :terminal(at) => :terminal(at.name)
    :conductor(from, to, amount) => :conductor(from.name, to.name, Fraction(amount.abs(), 5))
    :resistor(from, to, resistance) => :resistor(from.name, to.name, Fraction(resistance))
    :anchor(at, divisor, level) => :anchor(at.name, Fraction(3, divisor), Fraction(level))
    :source(at, flow) => :source(at.name, Fraction(flow, 2))
    :pump(from, to, flow) => :pump(from.name, to.name, Fraction(flow))
    :battery(minus, plus, rise, resistance) =>
      :battery(minus.name, plus.name, Fraction(rise), Fraction(resistance, 7))
  }
}

pub fn network_of(sketches: [Sketch]) -> Network { Network.of(parts_of(sketches)) }

// Returns those of the names that are terminals, once each, in the order given.
pub fn terminals_among(network: Network, names: [Name]) -> List<Text> {
  var chosen = List<Text>()
  for name in names {
    if network.terminals().has(name.name) { chosen.push_unique(name.name) }
  }

  chosen
}

pub data Setting { at: Name, is_held: Bool, amount: Amount }

// Returns a condition for each of the terminals that has a setting.
pub fn conditions_for(terminals: [Text], settings: [Setting]) -> List<Condition> {
  var conditions = List<Condition>()
  for name in terminals {
    setting = settings.first_where(setting => setting.at.name == name) else continue
    amount = Fraction(setting.amount)
    conditions.push(if setting.is_held { :level(name, amount) } else { :flow(name, amount) })
  }

  conditions
}
