// What calls cost. Work is counted in the test runner's steps, which are the same on every machine.

import networks { Condition, Fraction, Network, Part }
import random
import runtime
import sim
import ./model

fn steps_so_far() -> Int {
  runtime.read(:test_steps) else panic("a test counts its steps")
}

fn work_of<E>(call: fn() fails E) -> Int fails E {
  before = steps_so_far()
  call()
  steps_so_far() - before
}

// A long, thin network is a list of segments, each of which leads from one cut to the next.
type Segment = List<Part>

fn point(cut: Int, row: Int) -> Text { "{cut}.{row}" }

// Reduces each half to its ends, joins the two, and hides the cut between them.
fn by_halves(segments: [Segment], from: Size, to: Size, rows: Size) -> Network {
  if to == from + 1 { return Network.of(segments[from]) }
  middle = (from + to) / 2
  joined = by_halves(segments, from, middle, rows).join(by_halves(segments, middle, to, rows))
  joined.hide(List.filled_by(rows, row => point(middle, row)))
}

fn expect_little_more_work_than_by_halves(
  segments: [Segment],
  rows: Size,
  parts: [Part],
  kept: [Text],
) {
  var at_once = Network.empty(), halved = Network.empty()
  work = work_of(() => { at_once = Network.of(parts).keep(kept) })
  enough = work_of(() => {
    halved = by_halves(segments, 0, segments.size, rows).keep(kept)
  })

  expect at_once == halved
  expect work <= 2 * enough
}

test "a long fin is reduced with little more work than it takes by halves" {
  segments: List<Segment> = List.filled_by(1000, cut => [
    :resistor(point(cut, 0), point(cut + 1, 0), Fraction(13_001, 1_000_000)),
    :anchor(point(cut, 0), Fraction(2_707, 1_000_000), Fraction(20)),
  ])

  parts = segments.flat_map(segment => segment)
  expect_little_more_work_than_by_halves(segments, 1, parts, [point(0, 0)])
}

// Values with many digits make a short network's numbers grow as a long one's do.
fn measured(edit rng: random.Rng) -> Fraction {
  Fraction(rng.between(1, 1 << 60), rng.between(1, 1 << 60))
}

// What each segment has besides its resistors.
type Fitting = nothing | anchor | source | battery | rung_to_ground

fn segment(cut: Int, rows: Size, fitting: Fitting, edit rng: random.Rng) -> Segment {
  var parts = List<Part>()
  for row in 0..rows {
    parts.push(:resistor(point(cut, row), point(cut + 1, row), measured(edit rng)))
    if row > 0 {
      parts.push(:resistor(point(cut, row - 1), point(cut, row), measured(edit rng)))
    }
  }

  at = point(cut, 0)
  match fitting {
    :nothing => {}
    :anchor => parts.push(:anchor(at, measured(edit rng), Fraction(20)))
    :source => parts.push(:source(at, measured(edit rng)))
    :battery => parts.push(:battery(at, point(cut + 1, rows - 1), Fraction(3), measured(edit rng)))
    :rung_to_ground => parts.push(:resistor(at, "ground", measured(edit rng)))
  }

  parts
}

test "any long, thin network is reduced with little more work than it takes by halves" {
  set_time_limit(120s)
  (rows, fitting) = (each(1, 2), each(Fitting.all))
  (keeps_far_end, is_shuffled) = (each(false, true), each(false, true))
  var rng = random.new(1)
  segments = List.filled_by(120, cut => segment(cut, rows, fitting, edit rng))
  var parts = segments.flat_map(segment => segment)
  if is_shuffled { rng.shuffle(edit parts) }
  var kept: List<Text> = [point(0, 0)]
  if keeps_far_end { kept.push(point(segments.size, 0)) }
  if fitting == :rung_to_ground { kept.push("ground") }
  expect_little_more_work_than_by_halves(segments, rows, parts, kept)
}

fn work_of_dead_end(length: Size) -> Int {
  var rng = random.new(1)
  segments = List.filled_by(length, cut => segment(cut, 1, :nothing, edit rng))
  chain = Network.of(segments.flat_map(segment => segment))
  work_of(() => { _ = chain.keep([point(0, 0)]) })
}

test "a dead end takes work in proportion to its length" {
  expect work_of_dead_end(1000) <= 12 * work_of_dead_end(100)
}

// A copy has as much spare room as its original, so it shows what a value holds on to.
fn bytes_in(network: Network) -> Int {
  var copies = List<Network>()
  copies.reserve(1)
  bytes = sim.bytes_allocated(() => copies.push(copy network))
  expect copies == [network]
  bytes
}

fn expect_no_larger_than_new(network: Network) {
  expect bytes_in(network) <= 2 * bytes_in(Network.of(network.parts()))
}

test "a long chain that's reduced to its ends is as small as one resistor" {
  chain = Network.of(List.filled_by(5000, at => Part.resistor("{at}", "{at + 1}", Fraction(1))))
  expect_no_larger_than_new(chain.keep(["0", "5000"]))
}

// Each call that removes terminals.
type Removal = keep | hide_in_turn | hold_in_turn | merge_in_turn | hide_between_other_calls

type Spokes = Int where 0 <= it <= 600
type Few = Int where 0 <= it <= 8

// The hub's own row is as long as the whole table, so both have to shrink.
test "a network is as small as its table, however its terminals were removed" (
  removal: Removal,
  kept: Few,
  removed: Spokes,
  has_gauge: Bool,
) {
  spokes = List.filled_by(kept + removed, at => "{at}")
  var network =
    Network.of(spokes.map(spoke => Part.resistor("hub", spoke, Fraction(1))) + [:terminal("hub")])

  if has_gauge { network = network.add_intake_gauge("all", at: "hub") }
  match removal {
    :keep => network = network.keep(spokes[..kept] + ["hub"])
    :hide_in_turn => for spoke in spokes[kept..] { network = network.hide([spoke]) }
    :hold_in_turn => for spoke in spokes[kept..] { network = network.hold(spoke, Fraction(1)) }
    :merge_in_turn => for spoke in spokes[kept..] { network = network.merge(spoke, into: "hub") }
    :hide_between_other_calls => for spoke in spokes[kept..] {
      network = Network.empty().join(network.hide([spoke]).remove_all_gauges())
    }
  }

  expect_no_larger_than_new(network)
}

test "a network keeps no room for the gauges that it has lost" (kept: Few, removed: Spokes) {
  pipes = List.filled(kept + removed, Part.resistor("a", "b", Fraction(1)))
  gauged = Network.of(model.with_gauges(pipes))
  expect_no_larger_than_new(gauged.remove_gauges(gauged.gauge_names()[kept..]))
}

// An intake gauge reads nothing once its terminal is hidden, so its whole row goes at once.
test "a gauge keeps no room for weights that cancel" {
  star = Network.of(List.filled_by(40, at => Part.resistor("hub", "{at}", Fraction(1))))
  grounded = star.hold("0", Fraction(0))
  expect_no_larger_than_new(grounded.add_intake_gauge("in", at: "hub").hide(["hub"]).keep([]))
}

fn plate(side: Size, edit rng: random.Rng) -> List<Part> {
  List.filled_by(side, cut => segment(cut, side, :nothing, edit rng)).flat_map(segment => segment)
}

test "a floating plate isn't reduced to find that it has no path to an anchor" {
  var rng = random.new(1)
  network = Network.of(plate(6, edit rng))
  enough = work_of(() => { _ = network.floating() })
  work = work_of(() => { expect network.resistance_to_anchors(point(0, 0)) is none })
  expect work <= 5 * enough
}

test "a resistance of zero or none takes no more than a few searches of the network" {
  var rng = random.new(1)
  var parts = plate(6, edit rng) + [:resistor("x", "y", Fraction(1))]
  for name in [point(0, 0), "y"] {
    if each(false, true) { parts.push(:anchor(name, Fraction(1), Fraction(0))) }
  }

  network = Network.of(parts)
  names = [point(0, 0), point(6, 5), "x"]
  (from, to) = (names[each(0..3)], names.get(each(0..4)))
  (answer, work) = measure(network, from, to)
  if answer is none or answer == Fraction(0) {
    expect work <= 5 * work_of(() => { _ = network.floating() })
  }
}

fn work_of_keeping(parts: [Part], kept: [Text]) -> Int {
  network = Network.of(parts)
  work_of(() => { _ = network.keep(kept) })
}

fn even_plate(rows: Size, cuts: Size) -> List<Part> {
  var parts = List<Part>()
  for cut in 0..cuts {
    for row in 0..rows {
      parts.push(:resistor(point(cut, row), point(cut + 1, row), Fraction(1)))
      if row > 0 {
        parts.push(:resistor(point(cut, row - 1), point(cut, row), Fraction(1)))
      }
    }
  }

  parts
}

test "a gauge on every pipe adds little to the work of reducing a chain or a plate" {
  (rows, cuts) = each((1, 2000), (14, 14))
  parts = even_plate(rows, cuts)
  ends = [point(0, 0), point(cuts, rows - 1)]
  expect work_of_keeping(model.with_gauges(parts), ends) <= 5 * work_of_keeping(parts, ends)
}

test "a formula over a whole fin takes about as much work again as the fin does" {
  var rng = random.new(1)
  parts = List.filled_by(120, cut => segment(cut, 1, :anchor, edit rng)).flat_map(parts => parts)
  weights = model.names_in(parts).map(name => (name, Fraction(1)))
  formulas = List.filled_by(each(1, 12), at => Part.formula("{at}", Fraction(0), weights))
  expect work_of_keeping(parts + formulas, [point(0, 0)])
    <= (2 * formulas.size + 1) * work_of_keeping(parts, [point(0, 0)])
}

// Each call that changes just one place in a network.
type SmallChange = hide | hold | merge | join | add_gauge | rename_gauge | remove_gauge

fn work_of_changes_along_chain(length: Size, change: SmallChange) -> Int {
  parts = even_plate(1, length)
  weights = model.names_in(parts).map(name => (name, Fraction(1)))
  var chain = Network.of(model.with_gauges(parts) + [:formula("sum", Fraction(0), weights)])
  before = steps_so_far()
  for cut in 1..length by 2 {
    at = point(cut, 0)
    chain = match change {
      :hide => chain.hide([at])
      :hold => chain.hold(at, Fraction(1))
      :merge => chain.merge(at, into: point(cut + 1, 0))
      :join => chain.join(Network.of([:gauged(at, :source(at, Fraction(1)))]))
      :add_gauge => chain.add_intake_gauge(at, at)
      :rename_gauge => chain.rename_gauges([("part {cut}", at)])
      :remove_gauge => chain.remove_gauges(["part {cut}"])
    }
  }

  steps_so_far() - before
}

test "a small change doesn't visit the gauges that it leaves alone" {
  change = each(SmallChange.all)
  expect work_of_changes_along_chain(1000, change) <= 12 * work_of_changes_along_chain(100, change)
}

// Each pair of small changes that takes something away and puts as much back.
type Seesaw = hide | hold | merge | rename_gauge | gauge_on_new_terminal | weight_of_formula

fn rock(take network: Network, seesaw: Seesaw) -> Network {
  film = Network.of([:resistor(point(0, 0), "film", Fraction(1))])
  match seesaw {
    :hide => network.join(film).hide(["film"])
    :hold => network.join(Network.of([:terminal("film")])).hold("film", Fraction(0))
    :merge => network.join(film).merge("film", into: point(0, 0))
    :rename_gauge => network.rename_gauges([("sum", "total")]).rename_gauges([("total", "sum")])
    :gauge_on_new_terminal => network.add_level_gauge("dew", at: "bare").remove_gauges(["dew"])
    :weight_of_formula => {
      // The weight at the tip is split between two terminals, and one of them becomes the tip.
      fork = Network.of(["left", "right"].map(end => Part.resistor("tip", end, Fraction(1))))
      split = network.join(fork).hide(["tip"]).join(Network.of([:terminal("tip")]))
      split.merge("left", into: "tip").merge("right", into: "tip")
    }
  }
}

// Rocks a gauged star of this size. Moving a map takes few steps, so this counts bytes instead.
fn bytes_for_rocking(seesaw: Seesaw, size: Size) -> Int {
  parts = List.filled_by(size, at => Part.resistor(point(0, 0), point(at + 1, 0), Fraction(1)))
  followed = if seesaw == :weight_of_formula { model.names_in(parts) } else { [point(0, 0)].list() }
  weights = (followed + ["tip"]).map(name => (name, Fraction(1)))
  others: List<Part> = [:formula("sum", Fraction(0), weights), :terminal("bare")]
  var network = Network.of(model.with_gauges(parts) + others)
  sim.bytes_allocated(() => {
    for _ in 0..100 {
      network = rock(replace(edit network, Network.empty()), seesaw)
    }
  })
}

test "a small change takes about as much work at every size" {
  set_time_limit(120s)
  seesaw = each(Seesaw.all)
  enough = bytes_for_rocking(seesaw, 10)
  slow_sizes = List
    .filled_by(270, size => size + 1)
    .filter(size => { bytes_for_rocking(seesaw, size) > 2 * enough })

  expect slow_sizes == []
}

// Each way for a network to be large. The last two have fewer terminals or gauges than a piece.
type Bulk = chain | gauged_chain | star | long_formula | clique | gauges_on_one_pipe

fn bulky(bulk: Bulk, size: Size) -> Network {
  ends = List.filled_by(size, cut => point(cut, 0))
  few = ends[..size.isqrt()]
  Network.of(match bulk {
    :chain => even_plate(1, size)
    :gauged_chain => model.with_gauges(even_plate(1, size))
    :star => ends.map(end => Part.resistor(ends[0], end, Fraction(1)))
    :long_formula => [:formula("sum", Fraction(0), ends.map(end => (end, Fraction(1))))]
    :clique => few.flat_map(a => few.map(b => Part.resistor(a, b, Fraction(1))))
    :gauges_on_one_pipe => model.with_gauges(List.filled(size, even_plate(1, 1)[0]))
  })
}

// The piece's junctions and gauges are removed each time, so the network stays the size it was.
fn work_of_joining_pieces(bulk: Bulk, size: Size, is_piece_first: Bool) -> Int {
  junctions = List.filled_by(40, at => "junction {at}")
  probes = ["a", "b"].map(gauge => Part.gauged(gauge, :source(point(0, 0), Fraction(1))))
  piece = Network.of(junctions.map(name => Part.terminal(name)) + probes)
  var total = bulky(bulk, size), work = 0
  for _ in 0..10 {
    before = steps_so_far()
    total = if is_piece_first { (copy piece).join(total) } else { total.join(copy piece) }
    work += steps_so_far() - before
    for name in junctions { total = total.hold(name, Fraction(0)) }
    total = total.remove_gauges(["a", "b"])
  }

  work
}

test "a join doesn't visit the larger network, whichever is written first" {
  (bulk, is_piece_first) = (each(Bulk.all), each(false, true))
  expect work_of_joining_pieces(bulk, 1500, is_piece_first)
    <= 2 * work_of_joining_pieces(bulk, 300, is_piece_first: false)
}

// Returns a resistance, to the anchors if there's no other terminal, and the work that it took.
fn measure(network: Network, from: Text, to: Text?) -> (Fraction?, Int) {
  before = steps_so_far()
  answer = if to is some(other) {
    network.resistance(from, other)
  } else {
    network.resistance_to_anchors(from)
  }

  (answer, steps_so_far() - before)
}

test "a resistance takes no more work for the sections that it doesn't reach" {
  asked = Network.of([
    :gauged("cell", cell("minus", "plus")),
    :resistor("plus", "switch", Fraction(2)),
    :resistor("wall", "room", Fraction(3)),
    :anchor("wall", Fraction(1), Fraction(20)),
    :anchor("cellar", Fraction(1), Fraction(5)),
  ])

  // A pump isn't a path, and nor is a gauge.
  ties = Network.of([
    :pump("plus", point(0, 0), Fraction(1)),
    :formula("tie", Fraction(0), [("room", Fraction(1)), (point(0, 0), Fraction(1))]),
  ])

  whole = bulky(each(Bulk.all), 1000).join(ties).join(copy asked)
  for from in asked.terminals() {
    for to in asked.terminals().map(name => some(name)) + [none] {
      (alone, enough) = measure(asked, from, to)
      (answer, work) = measure(whole, from, to)
      expect answer == alone
      expect work <= 2 * enough
    }
  }
}

type Circuit = ring | ladder | plate | many_loops | loops_under_one_formula

fn cell(minus: Text, plus: Text) -> Part { :battery(minus, plus, Fraction(3), Fraction(1)) }

// Returns a closed circuit, and the terminals that its user would hold at zero to solve it.
fn closed(circuit: Circuit) -> (List<Part>, List<Text>) {
  var rng = random.new(1)
  match circuit {
    :ring => (model.with_gauges(even_plate(1, 1000) + [cell("1000.0", "0.0")]), ["0.0"])
    :plate => (model.with_gauges(even_plate(8, 8) + [cell("8.7", "0.0")]), ["0.0"])
    :ladder => {
      rungs = List.filled_by(60, cut => segment(cut, 1, :rung_to_ground, edit rng))
      (rungs.flat_map(parts => parts) + [:gauged("cell", cell("ground", "0.0"))], ["ground"])
    }
    :many_loops | :loops_under_one_formula => {
      var parts = List<Part>(), weights = List<(Text, Fraction)>()
      for at in 0..500 {
        (minus, plus) = (point(at, 0), point(at, 1))
        parts.extend([cell(minus, plus), :gauged("{at}", :resistor(plus, minus, Fraction(2)))])
        weights.extend([(plus, Fraction(1)), (minus, Fraction(-1))])
      }

      if circuit == :loops_under_one_formula { parts.push(:formula("all", Fraction(0), weights)) }
      (parts, List.filled_by(500, at => point(at, 0)))
    }
  }
}

test "reading a closed circuit takes little more work than solving it with levels given" {
  (parts, grounds) = closed(each(Circuit.all))
  network = Network.of(parts)
  conditions = grounds.map(name => Condition.level(name, Fraction(0)))
  var solved = Map<Text, Fraction>(), readings = Map<Text, Fraction>()
  enough = work_of(() => { solved = network.solve(conditions).readings })
  work = work_of(() => { readings = network.read_gauges([]) })
  expect readings == solved
  expect work <= 2 * enough
}

// Many gauged pipes, whose levels differ by short numbers.
type Pipework = run | loop_of_pipes | run_reduced_to_its_ends

fn pipework(kind: Pipework, length: Size) -> Network {
  run = even_plate(1, length) + [:resistor(point(length, 0), "near", Fraction(1))]
  bypass: List<Part> = if kind == :loop_of_pipes { [cell("0.0", "near")] } else { [] }
  pipes = Network.of(model.with_gauges(run) + bypass)
  if kind == :run_reduced_to_its_ends { pipes.keep(["0.0", "near"]) } else { pipes }
}

// Something between "near" and "far", across which a pump's flow makes a long difference in level.
type Gap = reduced_ladder | whole_ladder | long_rise | two_ladders

fn ladder(rungs: Size, from: Text, to: Text) -> Network {
  var rng = random.new(1)
  parts = List.filled_by(rungs, cut => segment(cut, 1, :rung_to_ground, edit rng))
  whole = Network.of(parts.flat_map(rung => rung))
  inner = whole.terminals().filter(name => name != "0.0" and name != "ground")
  whole.rename(inner.map(name => (name, "{to} {name}")) + [("0.0", from), ("ground", to)])
}

fn reduced_ladder(rungs: Size, from: Text, to: Text) -> Network {
  ladder(rungs, from, to).keep([from, to])
}

fn gap(kind: Gap) -> Network {
  match kind {
    :reduced_ladder => reduced_ladder(30, "near", "far")
    :whole_ladder => ladder(15, "near", "far")
    :long_rise => {
      rise = reduced_ladder(30, "a", "b").resistance("a", "b") else panic("a ladder conducts")
      Network.of([:battery("far", "near", rise, Fraction(1))])
    }
    :two_ladders => reduced_ladder(10, "near", "mid").join(reduced_ladder(60, "mid", "far"))
  }
}

// Returns the work of reading a circuit, and that of solving it from the start of its pipes.
fn works_of_reading_and_solving(network: Network) -> (Int, Int) {
  var solved = Map<Text, Fraction>(), readings = Map<Text, Fraction>()
  enough = work_of(() => {
    solved = network.solve([:level("0.0", Fraction(0))]).readings
  })

  work = work_of(() => { readings = network.read_gauges([]) })
  expect readings == solved
  (work, enough)
}

test "a circuit is read as quickly as it's solved from its pipes, whatever lies beyond them" {
  set_time_limit(120s)
  (kind, beyond) = (each(Pipework.all), gap(each(Gap.all)))

  // The far side may come first or last in order of name, and may have the most neighbors.
  (far, stub_count) = each(("!", 1), ("~", 1), ("~", 4))
  stubs = List.filled_by(stub_count, at => Part.resistor(far, "stub {at}", Fraction(1)))
  fittings = Network.of(stubs + [:pump("stub 0", "0.0", Fraction(1))])
  rest = beyond.rename([("far", far)]).join(fittings)
  if kind == :loop_of_pipes and stub_count > 1 {
    // Reducing the loop then takes a few steps with long numbers, so only more pipes are compared.
    (work, enough) = works_of_reading_and_solving(pipework(kind, 1600).join(copy rest))
    (more_work, more_enough) = works_of_reading_and_solving(pipework(kind, 6400).join(rest))
    expect more_work - work <= 2 * (more_enough - enough)
  } else {
    (work, enough) = works_of_reading_and_solving(pipework(kind, 400).join(rest))
    expect work <= 2 * enough
  }
}
