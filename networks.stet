// Linear networks of conductances and sources, reduced to how they behave at their named terminals.
//
// A *level* is a temperature, a pressure or a voltage, and a *flow* is heat, fluid or current. The
// flow at a terminal is what enters the network there from outside.

pub module

part src/flows, src/parts, src/floating, src/wiring, src/hiding, src/steps, src/gauge_calls
part src/steady, src/solving, src/reading, src/resistance, src/printing, src/meaning, src/physics
part proofs/passive, proofs/reduction, proofs/wiring, proofs/floating, proofs/parts
part proofs/gauge_parts, proofs/reading

import ./src/amounts { amounts_in }
import ./src/fraction
import ./src/gauges { Gauges }
import ./src/linear { Linear }
import ./src/number as numbers { one, zero }
import ./src/queue { Queue }
import ./src/ratio as ratios
import ./src/room { Room }
import ./src/survey { Keeping, Survey }

pub type Fraction = fraction.Fraction

// What a fraction is worth, in claims.
pub type Ratio = ratios.Ratio
pub type Number = numbers.Number

// A number for each name, in claims.
pub type Amounts = amounts.Amounts
pub type Label = amounts.Label

// A network's value is how the flow at each terminal and the reading of each gauge depend on the
// levels. Its two tables also track their spare room, which `==` ignores. So two networks are `==`
// exactly when they have the same terminals and gauges, and those behave the same.
pub type Network { flows: Flows, gauges: Gauges = Gauges.empty() }
  // Whatever calls made it, conductors, anchors and sources could have built it.
  claim is_passive(@flows)
  // A gauge keeps nothing of what was hidden.
  claim every name: Text { @flows.rows.has(name) or @gauges.ignore(name) }

Network is Equal

pub type Problem =
  | negative_conductance(Part)
  | resistance_not_positive(Part)
  | unknown_terminal(Text)
  | repeated(Text)
  | name_taken(Text)
  | floating(List<Section>)
  | cannot_be_gauged(Part)
  | unknown_gauge(Text)
  | gauge_repeated(Text)
  | gauge_name_taken(Text)
  | unbalanced(List<Section>)

// The network with no terminals, which changes nothing that it's joined to.
pub fn Network.empty() -> Network { Network { flows: Flows {} } }

// Returns the terminals' names in order.
pub fn Network.terminals(self) -> List<Text> {
  claim every name: Text { result.has(name) == @has(name) }
  claim every j in 0..result.size {
    every i in 0..j { result[i] < result[j] }
  }

  @flows.rows.keys().sorted()
}

fn Network.check_terminal(self, name: Str) fails Problem {
  if not @flows.rows.has(name) { fail :unknown_terminal(name) }
}

fn Network.check_terminals(self, names: [Text]) fails Problem {
  claim succeeds == every name in names { @has(name) }
  claim if fails problem {
    problem is :unknown_terminal(name) and names.has(name) and not @has(name)
  }

  for name in names { @check_terminal(name) }
}

// Checks that each name is a terminal's, and that none is given twice.
fn Network.check_distinct_terminals(self, names: [Text]) fails Problem {
  claim succeeds
    == (every name in names { @has(name) } and every j in 0..names.size {
      every i in 0..j { names[i] != names[j] }
    })

  claim never fails :floating(_)

  var seen = Set<Text>()
  for at, name in names {
    invariant every other: Text { seen.has(other) == names[..at].has(other) }
    invariant every j in 0..at {
      @has(names[j]) and every i in 0..j { names[i] != names[j] }
    }

    @check_terminal(name)
    if seen.has(name) { fail :repeated(name) }
    seen.add(name)
  }
}

// The flow at terminal i is offsets[i], plus coefficients[i][j] times the level at each terminal j.
// In the same way, gauge i reads constants[i], plus weights[i][j] times the level at each j.
pub data Table {
  terminals: List<Text>,
  coefficients: List<List<Fraction>>,
  offsets: List<Fraction>,
  gauges: List<Text> = [],
  weights: List<List<Fraction>> = [],
  constants: List<Fraction> = [],
}

pub fn Network.table(self) -> Table {
  terminals = @terminals()
  names = @gauge_names()
  Table {
    coefficients: terminals.map(
      row => terminals.map(column => @flows.rows[row].coefficient(column))
    ),
    offsets: terminals.map(row => @flows.rows[row].constant),
    weights: names.map(row => terminals.map(column => @gauges.rows[row].coefficient(column))),
    constants: names.map(row => @gauges.rows[row].constant),
    gauges: names,
    terminals,
  }
}
