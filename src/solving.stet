// Finding the levels and flows in a network.

part of networks

// What the outside does to a terminal.
pub type Condition =
  // Holds it at a level, and supplies whatever flow that takes.
  | level(at: Text, level: Fraction)
  // Feeds a flow into it. A negative one is drawn out.
  | flow(at: Text, flow: Fraction)

// The level at every terminal, and the flow that enters there from outside, in order of name.
pub data Solution { levels: Map<Text, Fraction>, flows: Map<Text, Fraction> }

// Finds the steady state. A terminal may have one condition, and nothing enters at a terminal that
// has none. It fails with `floating` if some section has neither an anchor nor a held level.
pub fn Network.solve(self, conditions: [Condition]) -> Solution fails Problem {
  @check_distinct_terminals(conditions.map(condition => condition.terminal()))

  var rest = copy self, levels = Map<Text, Fraction>()
  for condition in conditions {
    match condition {
      :level(at, level) => {
        rest = rest.hold(at, level)
        levels[at] = level
      }
      :flow(at, flow) => rest.add_part(:source(at, flow))
    }
  }

  for name, level in rest.resting_levels() { levels[name] = level }
  terminals = @terminals()
  Solution {
    levels: Map.of(terminals, name => (name, levels[name])),
    flows: Map.of(terminals, name => (name, @flows[name].value(levels))),
  }
}

fn Condition.terminal(self) -> Text {
  match self {
    :level(at, _) | :flow(at, _) => at
  }
}

// Returns the levels at which nothing enters at any terminal.
fn Network.resting_levels(take self) -> Map<Text, Fraction> fails Problem {
  terminals = Set.of(@flows.keys())
  @check_not_floating(terminals)
  var steps = List<(Text, Linear)>()
  @eliminate_all(terminals, (name, level) => steps.push((name, level)))

  // Each level depends only on those that were eliminated after it.
  var levels = Map<Text, Fraction>()
  while steps.pop() is some((name, level)) { levels[name] = level.value(levels) }
  levels
}
