// Runs of mixed calls, checked against a model that never reduces anything. It keeps every part,
// and gives a name that's hidden or held a new one that no call can use.

import networks { Condition, Fraction, Network, Part, Problem }
import ./model { Probe }
import ./samples { Amount, Name, Sketch, parts_of }

type Names = List<Name> where it.size <= 3
type Piece = List<Sketch> where it.size <= 8
type Changes = List<(Name, Name)> where it.size <= 3

type Call =
  | join(Piece)
  | hide(Names)
  | keep_all_but(Names)
  | rename(Changes)
  | swap(Name, Name)
  | merge(Name, Name)
  | hold(Name, Amount)
  | rebuild

type Run = List<Call> where it.size <= 24

type Circuit {
  parts: List<Part>,
  hidden: List<Text> = [],
  held: Map<Text, Fraction> = Map(),
  probes: Map<Text, Probe> = Map(),
}

fn Circuit.terminals(self) -> List<Text> {
  model.names_in(@parts).filter(name => not @hidden.has(name) and not @held.has(name))
}

fn Circuit.check(self, name: Text) fails Problem {
  if not @terminals().has(name) { fail :unknown_terminal(name) }
}

fn Circuit.move(edit self, new_names: Map<Text, Text>) {
  @parts = @parts.map(part => model.renamed(part, name => new_names.get(name) else name))
  for _, edit probe in @probes { probe = probe.renamed(name => new_names.get(name) else name) }
}

fn Circuit.move_inside(edit self, name: Text) -> Text {
  inside = "inside {@hidden.size + @held.size}"
  @move(Map.of_pairs([(name, inside)]))
  inside
}

// The floating sections as a user sees them, with these names' levels fixed.
fn Circuit.floating(self, fixed: [Text]) -> List<List<Text>> {
  sections = model.floating_sections(@parts, held: @held.keys() + fixed)
  sections.map(section => section.filter(name => not @hidden.has(name))).sorted()
}

fn Circuit.hide(edit self, names: [Text]) fails Problem {
  for name in names { @check(name) }
  lost = @floating(@terminals().filter(name => not names.has(name)))
  if not lost.is_empty() { fail :floating(lost) }
  for name in Set.of(names) {
    inside = @move_inside(name)
    @hidden.push(inside)
  }
}

fn Circuit.rename(edit self, changes: [(Text, Text)]) fails Problem {
  var new_names = Map<Text, Text>()
  for (name, new_name) in changes {
    @check(name)
    if new_names.has(name) { fail :repeated(name) }
    new_names[name] = new_name
  }

  after = @terminals().map(name => new_names.get(name) else name)
  if after.first_where(name => after.count(other => other == name) > 1) is some(name) {
    fail :name_taken(name)
  }

  @move(new_names)
}

fn texts(names: [Name]) -> List<Text> { names.map(name => Text(name.text)) }

fn pairs(changes: [(Name, Name)]) -> List<(Text, Text)> {
  changes.map(((from, to)) => (Text(from.text), Text(to.text)))
}

fn Circuit.after(take self, call: Call) -> Circuit fails Problem {
  match call {
    :join(piece) => @parts.extend(parts_of(piece))
    :hide(names) => @hide(texts(names))
    :keep_all_but(names) => @hide(@terminals().filter(name => texts(names).has(name)))
    :rename(changes) => @rename(pairs(changes))
    :swap(a, b) => @rename(pairs([(a, b), (b, a)]))
    :merge(name, into) => {
      @check(name.text)
      @check(into.text)
      @move(Map.of_pairs(pairs([(name, into)])))
    }
    :hold(name, level) => {
      @check(name.text)
      inside = @move_inside(name.text)
      @held[inside] = Fraction(level)
    }
    :rebuild => {}
  }

  self
}

fn after(take network: Network, call: Call) -> Network fails Problem {
  match call {
    :join(piece) => network.join(Network.of(parts_of(piece)))
    :hide(names) => network.hide(texts(names))
    :keep_all_but(names) => {
      kept = network.terminals().filter(name => not texts(names).has(name))
      network.keep(kept)
    }
    :rename(changes) => network.rename(pairs(changes))
    :swap(a, b) => network.rename(pairs([(a, b), (b, a)]))
    :merge(name, into) => network.merge(name.text, into: into.text)
    :hold(name, level) => network.hold(name.text, Fraction(level))
    :rebuild => Network.of(network.parts())
  }
}

// Returns every level when one terminal is at 1, and the others are at 0. The package proposes the
// hidden levels, and the model checks that nothing enters there.
fn Circuit.levels(self, raised: Text?) -> Map<Text, Fraction> {
  var fixed = copy @held
  for name in @terminals() {
    fixed[name] = Fraction(if name == raised { 1 } else { 0 })
  }

  conditions: List<Condition> = fixed.map((name, level) => :level(name, level))
  var levels = Network.of(@parts).solve(conditions).levels
  for name, level in fixed { levels[name] = level }
  flows = model.flows_at(@parts, levels)
  expect @hidden.all(name => flows[name].is_zero())
  levels
}

fn Circuit.flows(self, raised: Text?) -> List<Fraction> {
  flows = model.flows_at(@parts, @levels(raised))
  @terminals().map(name => flows[name])
}

fn expect_the_same(network: Network, circuit: Circuit) {
  table = network.table()
  expect table.terminals == circuit.terminals()
  expect table.offsets == circuit.flows(raised: none)
  for i, name in table.terminals {
    expect List.filled_by(table.terminals.size, j => table.coefficients[j][i].add(table.offsets[j]))
      == circuit.flows(raised: name)
  }

  expect network.floating() == circuit.floating([])
  expect Network.of(network.parts()) == network
}

test "any run of calls behaves as all of its parts do" (start: Piece, run: Run) {
  var circuit = Circuit { parts: parts_of(start) + Name.all.map(name => Part.terminal(name.text)) }
  var network = Network.of(circuit.parts)
  for call in run {
    circuit = circuit.after(call) catch expected {
      // If several names would be taken twice, any of them may be reported.
      expect after(network, call) fails problem
        and (problem == expected or (problem is :name_taken(_) and expected is :name_taken(_)))
      continue
    }

    network = after(network, call)
    expect_the_same(network, circuit)
  }
}

// Gauges use the terminals' names, so that the two often share one, and gauges often clash.
type Fitting = plain(Sketch) | gauged(Name, Sketch) | formula(Name, Amount, Weights)
type Weights = List<(Name, Amount)> where it.size <= 4
type Fittings = List<Fitting> where it.size <= 3

type GaugedCall =
  | any(Call)
  | join(Fittings)
  | add_level_gauge(Name, Name)
  | add_intake_gauge(Name, Name)
  | rename_gauges(Changes)
  | remove_gauges(Names)
  | remove_all_gauges

type GaugedRun = List<GaugedCall> where it.size <= 24

fn part_for(fitting: Fitting) -> Part {
  match fitting {
    :plain(sketch) => parts_of([sketch])[0]
    :gauged(gauge, sketch) => :gauged(gauge.text, parts_of([sketch])[0])
    :formula(gauge, constant, weights) => {
      terms = weights.map(((name, weight)) => (Text(name.text), Fraction(weight)))
      :formula(gauge.text, Fraction(constant), terms)
    }
  }
}

fn Circuit.attach(edit self, gauge: Text, probe: Probe) fails Problem {
  if @probes.has(gauge) { fail :gauge_name_taken(gauge) }
  @probes[gauge] = probe
}

// The circuit's own parts have no gauges, so its levels and flows can't depend on any.
fn Circuit.join(edit self, parts: [Part]) fails Problem {
  var piece = Circuit { parts: [] }
  for part in parts {
    if part is :gauged(_, :terminal(at)) { fail :cannot_be_gauged(:terminal(at)) }
    if model.probe_in(part) is some((gauge, probe)) { piece.attach(gauge, probe) }
    if part is not :formula(_, _, _) { @parts.push(model.ungauged(part)) }
  }

  @parts.extend(model.names_in(parts).map(name => Part.terminal(name)))
  for gauge in piece.probes.keys().sorted() { @attach(gauge, piece.probes[gauge]) }
}

fn Circuit.rename_gauges(edit self, changes: [(Text, Text)]) fails Problem {
  for at, (gauge, _) in changes {
    if not @probes.has(gauge) { fail :unknown_gauge(gauge) }
    if changes[..at].any(change => change.0 == gauge) { fail :gauge_repeated(gauge) }
  }

  before = copy @probes
  @probes.retain((gauge, _) => changes.all(change => change.0 != gauge))
  for (gauge, new_name) in changes { @attach(new_name, before[gauge]) }
}

fn Circuit.after_gauged(take self, call: GaugedCall) -> Circuit fails Problem {
  match call {
    :any(other) => return @after(other)
    :join(fittings) => @join(fittings.map(part_for))
    :add_level_gauge(gauge, at) => {
      @check(at.text)
      @attach(gauge.text, :level(at.text))
    }
    :add_intake_gauge(gauge, at) => {
      @check(at.text)
      @attach(gauge.text, model.intake_at(@parts, at.text))
    }
    :rename_gauges(changes) => @rename_gauges(pairs(changes))
    :remove_gauges(names) => {
      gauges = texts(names)
      if gauges.first_where(gauge => not @probes.has(gauge)) is some(gauge) {
        fail :unknown_gauge(gauge)
      }

      @probes.retain((gauge, _) => not gauges.has(gauge))
    }
    :remove_all_gauges => @probes.clear()
  }

  self
}

fn after_gauged(take network: Network, call: GaugedCall) -> Network fails Problem {
  match call {
    :any(other) => after(network, other)
    :join(fittings) => network.join(Network.of(fittings.map(part_for)))
    :add_level_gauge(gauge, at) => network.add_level_gauge(gauge.text, at.text)
    :add_intake_gauge(gauge, at) => network.add_intake_gauge(gauge.text, at.text)
    :rename_gauges(changes) => network.rename_gauges(pairs(changes))
    :remove_gauges(names) => network.remove_gauges(texts(names))
    :remove_all_gauges => network.remove_all_gauges()
  }
}

fn expect_the_same_readings(network: Network, circuit: Circuit) {
  table = network.table()
  expect table.gauges == circuit.probes.keys().sorted() and network.gauge_names() == table.gauges
  for column in 0..=table.terminals.size {
    levels = circuit.levels(raised: table.terminals.get(column))
    expected = table.gauges.map(gauge => circuit.probes[gauge].reading(levels))
    for row, constant in table.constants {
      expect constant.add(table.weights[row].get(column) else Fraction(0)) == expected[row]
    }

    readings =
      network.solve(table.terminals.map(name => Condition.level(name, levels[name]))).readings
    expect readings.keys() == table.gauges and readings.values() == expected
  }
}

test "through any run of calls, gauges read what they would with nothing hidden" (
  start: Piece,
  run: GaugedRun,
) {
  parts = model.with_gauges(parts_of(start)) + Name.all.map(name => Part.terminal(name.text))
  var circuit = Circuit { parts: [] }, network = Network.of(parts)
  circuit.join(parts)
  for call in run {
    circuit = circuit.after_gauged(call) catch expected {
      expect after_gauged(network, call) fails problem
        and (problem == expected or (problem is :name_taken(_) and expected is :name_taken(_)))
      continue
    }

    network = after_gauged(network, call)
    expect_the_same(network, circuit)
    expect_the_same_readings(network, circuit)
  }
}
