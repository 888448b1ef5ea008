// Generated networks that are read with few levels or none, checked against the plain model.

import networks { Condition, Fraction, Network, Part, Problem }
import ./model
import ./samples { Amount, Name, Setting, Sketch, conditions_for, parts_of, terminals_among }

// Most of these cancel, as they have to on a floating section.
type Formula = level(Name) | difference(Name, Name, Amount) | two_drops(Name, Name, Name, Name)

type Sketches = List<Sketch> where it.size <= 10
type Formulas = List<Formula> where it.size <= 2
type Settings = List<Setting> where it.size <= 3

// Flows seldom balance by chance, so `is_drained` adds the drains that make them.
data Sample { sketches: Sketches, formulas: Formulas, settings: Settings, is_drained: Bool }

type Circuit { parts: List<Part>, conditions: List<Condition> }

fn weights_of(formula: Formula) -> List<(Text, Fraction)> {
  weights: List<(Name, Int)> = match formula {
    :level(at) => [(at, 1)]
    :difference(a, b, factor) => [(a, factor), (b, -factor)]
    :two_drops(a, b, c, d) => [(a, 1), (b, -1), (c, 2), (d, -2)]
  }

  weights.map(((name, weight)) => (Text(name.text), Fraction(weight)))
}

fn circuit_of(sample: Sample) -> Circuit {
  var parts = model.with_gauges(parts_of(sample.sketches))
  for at, formula in sample.formulas {
    parts.push(:formula("formula {at}", Fraction(at), weights_of(formula)))
  }

  conditions = conditions_for(model.names_in(parts), sample.settings)
  var circuit = Circuit { parts, conditions }
  if sample.is_drained {
    for section in circuit.floating() {
      circuit.parts.push(:source(section[0], circuit.surplus(section).neg()))
    }
  }

  circuit
}

fn Circuit.floating(self) -> List<List<Text>> {
  held: List<Text> =
    @conditions.filter_map(condition => if condition is :level(at, _) { at } else { none })
  model.floating_sections(@parts, held)
}

// Returns a level of one at these names, and of zero at the others.
fn Circuit.raised(self, names: [Text]) -> Map<Text, Fraction> {
  Map.of(model.names_in(@parts), name => (name, Fraction(if names.has(name) { 1 } else { 0 })))
}

fn Circuit.fed(self, name: Text) -> Fraction {
  model.sum(@conditions.filter_map(condition => {
    if condition is :flow(at, flow) and at == name { flow } else { none }
  }))
}

// Returns how much more is fed into a floating section than is drawn out.
fn Circuit.surplus(self, section: [Text]) -> Fraction {
  taken = model.flows_at(@parts, @raised([]))
  model.sum(section.map(name => @fed(name).sub(taken[name])))
}

fn Circuit.readings_at(self, levels: Map<Text, Fraction>) -> Map<Text, Fraction> {
  probes = @parts.filter_map(model.probe_in).sorted_by(((gauge, _)) => gauge)
  Map.of(probes, ((gauge, probe)) => (gauge, probe.reading(levels)))
}

// The package proposes levels, with an anchor on each floating section. The model checks that the
// parts are steady at those levels without the anchors.
fn Circuit.readings(self) -> Map<Text, Fraction> fails Problem {
  sections = @floating()
  unbalanced = sections.filter(section => not @surplus(section).is_zero())
  if not unbalanced.is_empty() { fail :unbalanced(unbalanced) }
  needed = sections.filter(section => @readings_at(@raised(section)) != @readings_at(@raised([])))
  if not needed.is_empty() { fail :floating(needed) }

  anchors = sections.map(section => Part.anchor(section[0], Fraction(3), Fraction(17)))
  levels = Network.of(@parts + anchors).solve(@conditions).levels
  for name, flow in model.flows_at(@parts, levels) {
    expect flow == @fed(name)
      or @conditions.any(condition => condition == :level(name, levels[name]))
  }

  @readings_at(levels)
}

test "gauges read what the parts do, unless flows don't balance or a gauge needs a level" (
  sample: Sample,
) {
  circuit = circuit_of(sample)
  network = Network.of(circuit.parts)
  expected = circuit.readings() catch refusal {
    expect network.read_gauges(circuit.conditions) fails problem and problem == refusal
    return
  }

  expect network.read_gauges(circuit.conditions).entry_list() == expected.entry_list()
}

test "wherever solving gives readings, reading gives the same ones" (sample: Sample) {
  circuit = circuit_of(sample)
  network = Network.of(circuit.parts)
  solution = network.solve(circuit.conditions) catch :floating(_) { return }
  expect network.read_gauges(circuit.conditions).entry_list() == solution.readings.entry_list()
}

test "any conditions are refused just as solving refuses them" (
  sketches: Sketches,
  settings: List<Setting>,
) {
  network = Network.of(model.with_gauges(parts_of(sketches)))
  conditions = settings.flat_map(setting => conditions_for([setting.at.text], [setting]))
  _ = network.solve(conditions) catch refusal {
    if refusal is :floating(_) { return }
    expect network.read_gauges(conditions) fails problem and problem == refusal
    return
  }
}

fn without(sections: [List<Text>], hidden: [Text]) -> List<List<Text>> {
  sections.map(section => section.filter(name => not hidden.has(name))).sorted()
}

test "hiding junctions first changes no reading, and no refusal" (
  sample: Sample,
  names: List<Name>,
) {
  circuit = circuit_of(sample)
  whole = Network.of(circuit.parts)

  // A terminal stays if it has a condition, and so does one in each section that would be lost.
  var hidden = terminals_among(whole, names.filter(name => sample.settings.all(s => s.at != name)))
  kept = whole.terminals().filter(name => not hidden.has(name))
  lost = model.floating_sections(circuit.parts, held: kept)
  hidden.retain(name => lost.all(section => section[0] != name))

  reduced = whole.hide(hidden)
  expected = whole.read_gauges(circuit.conditions) catch refusal {
    shortened: Problem = match refusal {
      :unbalanced(sections) => :unbalanced(without(sections, hidden))
      :floating(sections) => :floating(without(sections, hidden))
      else => panic("the conditions are valid")
    }

    expect reduced.read_gauges(circuit.conditions) fails problem and problem == shortened
    return
  }

  expect reduced.read_gauges(circuit.conditions).entry_list() == expected.entry_list()
}
