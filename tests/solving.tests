import networks { Fraction, Network }
import ./model
import ./samples { Setting, Sketch, conditions_for, network_of, parts_of }

fn divider() -> Network {
  Network.of([:resistor("top", "out", Fraction(2)), :resistor("out", "ground", Fraction(1))])
}

test "held levels give the other levels, and the flows" {
  solution = divider().solve([:level("top", Fraction(5)), :level("ground", Fraction(0))])
  expect solution.levels.keys() == ["ground", "out", "top"]
  expect solution.levels.values() == [Fraction(0), Fraction(5, 3), Fraction(5)]
  expect solution.flows.values() == [Fraction(-5, 3), Fraction(0), Fraction(5, 3)]
}

test "a solution is in order of name, however the network was built" {
  network = Network.of([
    :anchor("m", Fraction(1), Fraction(0)),
    :resistor("z", "m", Fraction(1)),
    :resistor("a", "m", Fraction(1)),
    :resistor("B", "m", Fraction(1)),
  ])

  solution = network.solve([:level("z", Fraction(2)), :flow("a", Fraction(1))])
  expect solution.levels.keys() == ["B", "a", "m", "z"]
  expect solution.flows.keys() == ["B", "a", "m", "z"]
}

test "a flow that's fed in leaves where a level is held" {
  solution = divider().solve([:flow("top", Fraction(2)), :level("ground", Fraction(10))])
  expect solution.levels["top"] == Fraction(16)
  expect solution.flows["ground"] == Fraction(-2)
}

test "an anchored network needs no conditions" {
  room = Network.of([:source("room", Fraction(900)), :anchor("room", Fraction(50), Fraction(2))])
  expect room.solve([]).levels["room"] == Fraction(20)
  expect Network.empty().solve([]).levels.is_empty()
}

test "flows alone fix no level, even when they balance" {
  expect divider()
      .solve([:flow("top", Fraction(1)), :flow("ground", Fraction(-1))]) fails :floating(sections)
    and sections == [["ground", "out", "top"]]
}

test "a condition needs a terminal of its own" {
  expect divider().solve([:level("tip", Fraction(1))]) fails :unknown_terminal("tip")
  expect divider().solve([:level("top", Fraction(1)), :flow("top", Fraction(1))]) fails :repeated(
    "top"
  )
}

test "a solution obeys every part, unless a section floats" (
  sketches: List<Sketch>,
  settings: List<Setting>,
) {
  parts = parts_of(sketches)
  network = network_of(sketches)
  conditions = conditions_for(network.terminals(), settings)
  held: List<Text> =
    conditions.filter_map(condition => if condition is :level(at, _) { at } else { none })
  floating = model.floating_sections(parts, held)
  if not floating.is_empty() {
    expect network.solve(conditions) fails :floating(sections) and sections == floating
    return
  }

  solution = network.solve(conditions)
  expect solution.levels.keys() == model.names_in(parts)
  expect solution.flows.keys() == model.names_in(parts)
  expect solution.flows == model.flows_at(parts, solution.levels)
  var open = Set.of(model.names_in(parts))
  for condition in conditions {
    match condition {
      :level(at, level) => {
        expect solution.levels[at] == level
        open.swap_remove(at)
      }
      :flow(at, flow) => {
        expect solution.flows[at] == flow
        open.swap_remove(at)
      }
    }
  }

  for name in open { expect solution.flows[name].is_zero() }
}
