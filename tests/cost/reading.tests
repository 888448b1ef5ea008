// What it costs to read gauges, beside what it costs to solve.

import networks { Condition, Fraction, Network, Part }
import random
import ../model
import ./shapes { cell, chain, even_plate, point, segment }
import ./work { work_of }

type Circuit = ring | ladder | plate | many_loops | loops_under_one_formula

// Returns a closed circuit, and the terminals that its user would hold at zero to solve it.
fn closed(circuit: Circuit) -> (List<Part>, List<Text>) {
  var rng = random.new(1)
  match circuit {
    :ring => (model.with_gauges(chain(1000) + [cell("1000.0", "0.0")]), ["0.0"])
    :plate => (model.with_gauges(even_plate(8, 8) + [cell("8.7", "0.0")]), ["0.0"])
    :ladder => {
      rungs = List.filled_by(60, cut => segment(cut, 1, :rung_to_ground, edit rng))
      (rungs.flat_map(parts => parts) + [:gauged("cell", cell("ground", "0.0"))], ["ground"])
    }
    :many_loops | :loops_under_one_formula => {
      var parts = List<Part>(), weights = List<(Text, Fraction)>()
      for at in 0..500 {
        (minus, plus) = (point(at, 0), point(at, 1))
        parts.extend([cell(minus, plus), :gauged("{at}", :resistor(plus, minus, Fraction(2)))])
        weights.extend([(plus, Fraction(1)), (minus, Fraction(-1))])
      }

      if circuit == :loops_under_one_formula { parts.push(:formula("all", Fraction(0), weights)) }
      (parts, List.filled_by(500, at => point(at, 0)))
    }
  }
}

test "reading a closed circuit takes little more work than solving it with levels given" {
  (parts, grounds) = closed(each(Circuit.all))
  network = Network.of(parts)
  conditions = grounds.map(name => Condition.level(name, Fraction(0)))
  var solved = Map<Text, Fraction>(), readings = Map<Text, Fraction>()
  enough = work_of(() => { solved = network.solve(conditions).readings })
  work = work_of(() => { readings = network.read_gauges([]) })
  expect readings == solved
  expect work <= 2 * enough
}

// Many gauged pipes, whose levels differ by short numbers.
type Pipework = run | loop_of_pipes | run_reduced_to_its_ends

fn pipework(kind: Pipework, length: Size) -> Network {
  run = chain(length) + [:resistor(point(length, 0), "near", Fraction(1))]
  bypass: List<Part> = if kind == :loop_of_pipes { [cell("0.0", "near")] } else { [] }
  pipes = Network.of(model.with_gauges(run) + bypass)
  if kind == :run_reduced_to_its_ends { pipes.keep(["0.0", "near"]) } else { pipes }
}

// Something between "near" and "far", across which a pump's flow makes a long difference in level.
type Gap = reduced_ladder | whole_ladder | long_rise | two_ladders

fn ladder(rungs: Size, from: Text, to: Text) -> Network {
  var rng = random.new(1)
  parts = List.filled_by(rungs, cut => segment(cut, 1, :rung_to_ground, edit rng))
  whole = Network.of(parts.flat_map(rung => rung))
  inner = whole.terminals().filter(name => name != "0.0" and name != "ground")
  whole.rename(inner.map(name => (name, "{to} {name}")) + [("0.0", from), ("ground", to)])
}

fn reduced_ladder(rungs: Size, from: Text, to: Text) -> Network {
  ladder(rungs, from, to).keep([from, to])
}

fn gap(kind: Gap) -> Network {
  match kind {
    :reduced_ladder => reduced_ladder(30, "near", "far")
    :whole_ladder => ladder(15, "near", "far")
    :long_rise => {
      rise = reduced_ladder(30, "a", "b").resistance("a", "b") else panic("a ladder conducts")
      Network.of([:battery("far", "near", rise, Fraction(1))])
    }
    :two_ladders => reduced_ladder(10, "near", "mid").join(reduced_ladder(60, "mid", "far"))
  }
}

// Returns the work of reading a circuit, and that of solving it from the start of its pipes.
fn works_of_reading_and_solving(network: Network) -> (Int, Int) {
  var solved = Map<Text, Fraction>(), readings = Map<Text, Fraction>()
  enough = work_of(() => {
    solved = network.solve([:level("0.0", Fraction(0))]).readings
  })

  work = work_of(() => { readings = network.read_gauges([]) })
  expect readings == solved
  (work, enough)
}

test "a circuit is read as quickly as it's solved from its pipes, whatever lies beyond them" {
  set_time_limit(120s)
  (kind, beyond) = (each(Pipework.all), gap(each(Gap.all)))

  // The far side may come first or last in order of name, and may have the most neighbors.
  (far, stub_count) = each(("!", 1), ("~", 1), ("~", 4))
  stubs = List.filled_by(stub_count, at => Part.resistor(far, "stub {at}", Fraction(1)))
  fittings = Network.of(stubs + [:pump("stub 0", "0.0", Fraction(1))])
  rest = beyond.rename([("far", far)]).join(fittings)
  if kind == :loop_of_pipes and stub_count > 1 {
    // Reducing the loop then takes a few steps with long numbers, so only more pipes are compared.
    (work, enough) = works_of_reading_and_solving(pipework(kind, 1600).join(copy rest))
    (more_work, more_enough) = works_of_reading_and_solving(pipework(kind, 6400).join(rest))
    expect more_work - work <= 2 * (more_enough - enough)
  } else {
    (work, enough) = works_of_reading_and_solving(pipework(kind, 400).join(rest))
    expect work <= 2 * enough
  }
}
