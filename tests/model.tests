// A slow, plain model of a list of parts, written from the physics. Of the package, it uses only
// the Part type and the fractions, which have tests of their own.

import networks { Fraction, Part }

// Returns every name that the parts use, in order.
pub fn names_in(parts: [Part]) -> List<Text> {
  var names = Set<Text>()
  for part in parts {
    match part {
      :terminal(at) | :anchor(at, _, _) | :source(at, _) => names.add(at)
      :conductor(a, b, _) | :resistor(a, b, _) | :pump(a, b, _) | :battery(a, b, _, _) => {
        names.add(a)
        names.add(b)
      }
      :formula(_, _, weights) => for (name, _) in weights { names.add(name) }
      :gauged(_, inner) => names.extend(names_in([inner]))
    }
  }

  names.keys().sorted()
}

// Returns the two ends of a part whose flow depends on the difference between their levels.
fn path_in(part: Part) -> (Text, Text)? {
  match part {
    :conductor(a, b, conductance) if not conductance.is_zero() => (a, b)
    :resistor(a, b, _) | :battery(a, b, _, _) => (a, b)
    :gauged(_, inner) => path_in(inner)
    else => none
  }
}

// Returns the names that have a path to one of `starts`, in order.
pub fn reached_from(parts: [Part], starts: [Text]) -> List<Text> {
  var reached = Set.of(starts)
  for _ in names_in(parts) {
    for (a, b) in parts.filter_map(path_in) {
      if reached.has(a) or reached.has(b) { reached.extend([a, b]) }
    }
  }

  reached.keys().sorted()
}

pub fn ungauged(part: Part) -> Part {
  if part is :gauged(_, inner) { inner } else { part }
}

pub fn anchored_names(parts: [Part]) -> List<Text> {
  parts.filter_map(part => if ungauged(part) is :anchor(at, g, _) and not g.is_zero() {
    at
  } else {
    none
  })
}

// Returns the sections that have no path to an anchor, or to a name whose level is held.
pub fn floating_sections(parts: [Part], held: [Text]) -> List<List<Text>> {
  fixed = reached_from(parts, anchored_names(parts) + held)
  var sections = List<List<Text>>()
  for name in names_in(parts) {
    if not fixed.has(name) { sections.push_unique(reached_from(parts, [name])) }
  }

  sections
}

fn drop(levels: Map<Text, Fraction>, from: Str, to: Str) -> Fraction {
  levels[from].sub(levels[to])
}

fn through(resistance: Fraction, drive: Fraction) -> Fraction {
  drive.div(resistance) else panic("a resistance is above zero")
}

// Returns what a part carries away from each of its ends.
fn carried_by(part: Part, levels: Map<Text, Fraction>) -> List<(Text, Fraction)> {
  match part {
    :terminal(_) | :formula(_, _, _) => []
    :anchor(at, conductance, level) => [(at, conductance.mul(levels[at].sub(level)))]
    :source(at, flow) => [(at, flow.neg())]
    :conductor(a, b, conductance) => between(a, b, conductance.mul(drop(levels, a, b)))
    :resistor(a, b, resistance) => between(a, b, through(resistance, drop(levels, a, b)))
    :pump(from, to, flow) => between(from, to, flow)
    :battery(minus, plus, rise, resistance) =>
      between(plus, minus, through(resistance, drop(levels, plus, minus).sub(rise)))
    :gauged(_, inner) => carried_by(inner, levels)
  }
}

fn between(from: Text, to: Text, flow: Fraction) -> List<(Text, Fraction)> {
  [(from, flow), (to, flow.neg())]
}

// Returns what has to enter at each name to keep it at these levels.
pub fn flows_at(parts: [Part], levels: Map<Text, Fraction>) -> Map<Text, Fraction> {
  var flows = Map.of(names_in(parts), name => (name, Fraction(0)))
  for part in parts {
    for (name, flow) in carried_by(part, levels) { flows[name] = flows[name].add(flow) }
  }

  flows
}

// Returns the same part, attached to other names.
pub fn renamed(part: Part, new_name: fn(Text) -> Text) -> Part {
  match part {
    :terminal(at) => :terminal(new_name(at))
    :anchor(at, conductance, level) => :anchor(new_name(at), conductance, level)
    :source(at, flow) => :source(new_name(at), flow)
    :conductor(a, b, conductance) => :conductor(new_name(a), new_name(b), conductance)
    :resistor(a, b, resistance) => :resistor(new_name(a), new_name(b), resistance)
    :pump(from, to, flow) => :pump(new_name(from), new_name(to), flow)
    :battery(minus, plus, rise, resistance) =>
      :battery(new_name(minus), new_name(plus), rise, resistance)
    :formula(gauge, constant, weights) =>
      :formula(gauge, constant, weights.map(((name, weight)) => (new_name(name), weight)))
    :gauged(gauge, inner) => :gauged(gauge, renamed(inner, new_name))
  }
}

// What a gauge is attached to, in a network that has nothing hidden.
pub type Probe =
  | level(Text)
  | part(Part)
  // The parts that met at a terminal when the gauge was put on, and which end of each was there.
  | intake(List<(Part, Int)>)
  | formula(Fraction, List<(Text, Fraction)>)

pub fn probe_in(part: Part) -> (Text, Probe)? {
  match part {
    :gauged(gauge, inner) => (gauge, :part(inner))
    :formula(gauge, constant, weights) => (gauge, :formula(constant, weights))
    else => none
  }
}

pub fn intake_at(parts: [Part], at: Text) -> Probe {
  any_levels = Map.of(names_in(parts), name => (name, Fraction(0)))
  var ends = List<(Part, Int)>()
  for part in parts {
    for end, (name, _) in carried_by(part, any_levels) {
      if name == at { ends.push((part, end)) }
    }
  }

  :intake(ends)
}

pub fn Probe.reading(self, levels: Map<Text, Fraction>) -> Fraction {
  match self {
    :level(at) => levels[at]
    :part(:source(_, flow)) => flow
    :part(:battery(minus, plus, rise, resistance)) =>
      through(resistance, rise.sub(drop(levels, plus, minus)))
    :part(part) => carried_by(part, levels)[0].1
    :intake(ends) => sum(ends.map(((part, end)) => carried_by(part, levels)[end].1))
    :formula(constant, weights) =>
      constant.add(sum(weights.map(((name, weight)) => weight.mul(levels[name]))))
  }
}

pub fn sum(amounts: [Fraction]) -> Fraction {
  var total = Fraction(0)
  for amount in amounts { total = total.add(amount) }
  total
}

pub fn Probe.renamed(self, new_name: fn(Text) -> Text) -> Probe {
  match self {
    :level(at) => :level(new_name(at))
    :part(part) => :part(renamed(part, new_name))
    :intake(ends) => :intake(ends.map(((part, end)) => (renamed(part, new_name), end)))
    :formula(constant, weights) =>
      :formula(constant, weights.map(((name, weight)) => (new_name(name), weight)))
  }
}

// Gives each part that has a flow a gauge, which is named after its place in the list.
pub fn with_gauges(parts: [Part]) -> List<Part> {
  List.filled_by(parts.size, at => {
    if parts[at] is :terminal(_) { parts[at] } else { :gauged("part {at}", parts[at]) }
  })
}
