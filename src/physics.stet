// What each part does, as physics has it. Claims compare networks with this. None of it is built.

part of networks

// A gauge makes no difference to what a part does.
pub spec fn Part.ungauged(self) -> Part {
  if self is :gauged(_, part) { part } else { self }
}

// Whether a part has a flow that a gauge could read.
pub spec fn Part.can_be_gauged(self) -> Bool {
  self is not :terminal(_) | :formula(_, _, _) | :gauged(_, _)
}

pub spec fn Part.names(self, name: Text) -> Bool {
  match @ungauged() {
    :terminal(at) | :anchor(at, _, _) | :source(at, _) => name == at
    :conductor(a, b, _) | :resistor(a, b, _) | :pump(a, b, _) | :battery(a, b, _, _) =>
      name == a or name == b
    :formula(_, _, weights) => any weight in weights { weight.0 == name }
    :gauged(_, _) => false
  }
}

pub spec fn Part.is_valid(self) -> Bool {
  if self is :gauged(_, part) and not part.can_be_gauged() { return false }
  match @ungauged() {
    :conductor(_, _, conductance) | :anchor(_, conductance, _) => conductance.number().sign() >= 0
    :resistor(_, _, resistance) | :battery(_, _, _, resistance) => resistance.number().sign() > 0
    :terminal(_) | :source(_, _) | :pump(_, _, _) | :formula(_, _, _) | :gauged(_, _) => true
  }
}

// The kinds of part that a network's flows are turned back into.
pub spec fn Part.is_plain(self) -> Bool {
  self is :terminal(_) | :conductor(_, _, _) | :anchor(_, _, _) | :source(_, _)
}

// What a part carries away from each of its ends, at these levels.
pub spec fn Part.carried(self, levels: Amounts) -> Amounts {
  match @ungauged() {
    :terminal(_) | :formula(_, _, _) | :gauged(_, _) => :nothing
    :conductor(a, b, conductance) =>
      between(a, b, conductance.number().times(levels.at(a).minus(levels.at(b))))
    :resistor(a, b, resistance) =>
      between(a, b, levels.at(a).minus(levels.at(b)).times(resistance.number().inverted()))
    :anchor(at, conductance, level) =>
      Amounts.nothing.adding(at, conductance.number().times(levels.at(at).minus(level.number())))
    :source(at, flow) => Amounts.nothing.adding(at, flow.number().negated())
    :pump(from, to, flow) => between(from, to, flow.number())
    :battery(minus, plus, rise, resistance) => {
      drive = levels.at(minus).minus(levels.at(plus)).plus(rise.number())
      between(minus, plus, drive.times(resistance.number().inverted()))
    }
  }
}

// The name of the gauge that a part puts on, if it has one.
pub spec fn Part.gauge_name(self) -> Text? {
  if self is :gauged(gauge, _) | :formula(gauge, _, _) { gauge } else { none }
}

// What that gauge reads at these levels.
pub spec fn Part.reading(self, levels: Amounts) -> Number {
  match @ungauged() {
    :conductor(a, b, conductance) => conductance.number().times(levels.at(a).minus(levels.at(b)))
    :resistor(a, b, resistance) =>
      levels.at(a).minus(levels.at(b)).times(resistance.number().inverted())
    :anchor(at, conductance, level) =>
      conductance.number().times(levels.at(at).minus(level.number()))
    :source(_, flow) | :pump(_, _, flow) => flow.number()
    :battery(minus, plus, rise, resistance) => {
      drive = levels.at(minus).minus(levels.at(plus)).plus(rise.number())
      drive.times(resistance.number().inverted())
    }
    :formula(_, constant, weights) => formula_at(constant.number(), weights, levels)
    :terminal(_) | :gauged(_, _) => zero()
  }
}

spec fn formula_at(constant: Number, weights: [(Text, Fraction)], levels: Amounts) -> Number {
  (name, weight) = weights.last() else return constant
  formula_at(constant, weights[..weights.size - 1], levels)
    .plus(weight.number().times(levels.at(name)))
}

pub spec fn has_distinct_gauges(parts: [Part]) -> Bool {
  every j in 0..parts.size {
    every i in 0..j {
      parts[j].gauge_name() is none or parts[i].gauge_name() != parts[j].gauge_name()
    }
  }
}

// Whether a network has just these parts' gauges, and each reads what its part says.
pub spec fn Network.has_gauges_in(self, parts: [Part]) -> Bool {
  every gauge: Text {
    @has_gauge(gauge) == any part in parts { part.gauge_name() == gauge }
  }
    and every part in parts {
      if part.gauge_name() is some(gauge) {
        every levels: Amounts { @reading(gauge, levels) == part.reading(levels) }
      }
    }
}

spec fn between(from: Text, to: Text, flow: Number) -> Amounts {
  Amounts.nothing.adding(from, flow).adding(to, flow.negated())
}

pub spec fn carried_by(parts: [Part], levels: Amounts) -> Amounts {
  last = parts.last() else return :nothing
  carried_by(parts[..parts.size - 1], levels).plus_multiple(one(), last.carried(levels))
}

// What the sources feed in, all together.
pub spec fn supplied_by(parts: [Part]) -> Number {
  last = parts.last() else return zero()
  supplied = if last.ungauged() is :source(_, flow) { flow.number() } else { zero() }
  supplied_by(parts[..parts.size - 1]).plus(supplied)
}

// What leaves through the anchors at these levels, all together.
pub spec fn lost_by(parts: [Part], levels: Amounts) -> Number {
  last = parts.last() else return zero()
  lost = if last.ungauged() is :anchor(at, conductance, level) {
    conductance.number().times(levels.at(at).minus(level.number()))
  } else {
    zero()
  }

  lost_by(parts[..parts.size - 1], levels).plus(lost)
}

// Every other part gives up at one end just what it takes in at the other.
internal proof fn parts_balance(parts: [Part], levels: Amounts) {
  claim carried_by(parts, levels).total().plus(supplied_by(parts)) == lost_by(parts, levels)

  if parts.last() is some(last) {
    before = parts[..parts.size - 1]
    supplied = if last.ungauged() is :source(_, flow) { flow.number() } else { zero() }
    parts_balance(before, levels)
    prove last.carried(levels).total().plus(supplied)
      == if last.ungauged() is :anchor(at, conductance, level) {
        conductance.number().times(levels.at(at).minus(level.number()))
      } else {
        zero()
      }

    amounts.plus_multiple_total(carried_by(before, levels), one(), last.carried(levels))
    numbers.sums_regroup(
      carried_by(before, levels).total(),
      last.carried(levels).total(),
      supplied_by(before),
      supplied,
    )
  }
}
