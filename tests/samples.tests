// Generated networks. They have few names and few numbers, so that parts often meet and cancel.

import networks { Condition, Fraction, Network, Part }

// These are easily taken for each other, or put in the wrong order.
pub table Name | text: Str {
  plain        | "n1"
  next         | "n2"
  longer       | "n10"
  upper        | "N1"
  spaced       | "n1\u{a0}"
  empty        | ""
}

pub type Amount = Int where -6 <= it <= 6
pub type Divisor = Int where 1 <= it <= 4

// Factors that would be lost if a number were rounded, or kept in a float or a machine word.
pub table Scale | text: Str {
  tiny          | "1e-25"
  huge          | "1e20"
  nearly_one    | "1.00000000000000000001"
}

pub type Shape =
  | terminal(Name)
  | conductor(Name, Name, Amount)
  | resistor(Name, Name, Divisor)
  | anchor(Name, Divisor, Amount)
  | source(Name, Amount)
  | pump(Name, Name, Amount)
  | battery(Name, Name, Amount, Divisor)

pub type Sketch = plain(Shape) | scaled(Shape, Scale)

pub fn bare(name: Name) -> Sketch { :plain(:terminal(name)) }

pub fn parts_of(sketches: [Sketch]) -> List<Part> {
  sketches.map(sketch => match sketch {
    :plain(shape) => part_of(shape, Fraction(1))
    :scaled(shape, scale) => part_of(shape, Fraction.parse(scale.text) else panic("it's a number"))
  })
}

fn part_of(shape: Shape, scale: Fraction) -> Part {
  match shape {
    :terminal(at) => :terminal(at.text)
    :conductor(from, to, amount) =>
      :conductor(from.text, to.text, Fraction(amount.abs(), 5).mul(scale))
    :resistor(from, to, resistance) =>
      :resistor(from.text, to.text, Fraction(resistance).mul(scale))
    :anchor(at, divisor, level) =>
      :anchor(at.text, Fraction(3, divisor).mul(scale), Fraction(level))
    :source(at, flow) => :source(at.text, Fraction(flow, 2).mul(scale))
    :pump(from, to, flow) => :pump(from.text, to.text, Fraction(flow).mul(scale))
    :battery(minus, plus, rise, resistance) =>
      :battery(minus.text, plus.text, Fraction(rise).mul(scale), Fraction(resistance, 7))
  }
}

pub fn network_of(sketches: [Sketch]) -> Network { Network.of(parts_of(sketches)) }

// Returns those of the names that are terminals, once each, in the order given.
pub fn terminals_among(network: Network, names: [Name]) -> List<Text> {
  var chosen = List<Text>()
  for name in names {
    if network.terminals().has(name.text) { chosen.push_unique(name.text) }
  }

  chosen
}

pub data Setting { at: Name, is_held: Bool, amount: Amount }

// Returns a condition for each of the terminals that has a setting.
pub fn conditions_for(terminals: [Text], settings: [Setting]) -> List<Condition> {
  var conditions = List<Condition>()
  for name in terminals {
    setting = settings.first_where(setting => setting.at.text == name) else continue
    amount = Fraction(setting.amount)
    conditions.push(if setting.is_held { :level(name, amount) } else { :flow(name, amount) })
  }

  conditions
}
