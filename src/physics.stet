// What each part does, as physics has it. Claims compare networks with this. None of it is built.

part of networks

pub spec fn Part.names(self, name: Text) -> Bool {
  match self {
    :terminal(at) | :anchor(at, _, _) | :source(at, _) => name == at
    :conductor(a, b, _) | :resistor(a, b, _) | :pump(a, b, _) | :battery(a, b, _, _) =>
      name == a or name == b
  }
}

pub spec fn Part.is_valid(self) -> Bool {
  match self {
    :conductor(_, _, conductance) | :anchor(_, conductance, _) => conductance.number().sign() >= 0
    :resistor(_, _, resistance) | :battery(_, _, _, resistance) => resistance.number().sign() > 0
    :terminal(_) | :source(_, _) | :pump(_, _, _) => true
  }
}

// What a part carries away from each of its ends, at these levels.
pub spec fn Part.carried(self, levels: Amounts) -> Amounts {
  match self {
    :terminal(_) => :nothing
    :conductor(a, b, conductance) =>
      between(a, b, conductance.number().times(levels.at(a).minus(levels.at(b))))
    :resistor(a, b, resistance) =>
      between(a, b, levels.at(a).minus(levels.at(b)).times(resistance.number().inverted()))
    :anchor(at, conductance, level) =>
      Amounts.nothing.adding(at, conductance.number().times(levels.at(at).minus(level.number())))
    :source(at, flow) => Amounts.nothing.adding(at, flow.number().negated())
    :pump(from, to, flow) => between(from, to, flow.number())
    :battery(minus, plus, rise, resistance) => {
      drive = levels.at(minus).minus(levels.at(plus)).plus(rise.number())
      between(minus, plus, drive.times(resistance.number().inverted()))
    }
  }
}

spec fn between(from: Text, to: Text, flow: Number) -> Amounts {
  Amounts.nothing.adding(from, flow).adding(to, flow.negated())
}

pub spec fn carried_by(parts: [Part], levels: Amounts) -> Amounts {
  last = parts.last() else return :nothing
  carried_by(parts[..parts.size - 1], levels).plus_multiple(one(), last.carried(levels))
}
