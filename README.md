# networks
Heat through a wall, slow flow through pipes and current through resistors obey the same linear rules. This package lets you build such networks with named terminals, join them, and hide the junctions that no longer matter. A `Network` keeps only an exact table of how the *flow* that enters at each terminal depends on the *levels* (temperatures, pressures or voltages), so two are `==` when they behave the same.

Add it with `stet add DIR scope/networks`, where DIR is this folder.

```stet
import scope/networks { Fraction, Network }

fn main() {
  supply = Network.of([:battery("ground", "top", rise: Fraction(12), resistance: Fraction(1))])
  divider =
    Network.of([:resistor("top", "out", Fraction(5)), :resistor("out", "ground", Fraction(3))])
  circuit = supply.join(divider).hide(["top"])

  // From outside, that's just a smaller battery.
  smaller = Network.of([:battery("ground", "out", rise: Fraction(4), resistance: Fraction(2))])
  Console.print("{circuit == smaller}")  // true

  // Draw a third of an amp from it.
  solution = circuit.solve([:level("ground", Fraction(0)), :flow("out", Fraction(-1, 3))])
  Console.print("{solution.levels["out"]} volts")  // 10/3 volts
}
```

demo/main.stet is a longer example, which heats a cabin.

| Call | What it does |
|-|-|
| `Network.of(parts)` | Builds a network from `conductor`, `resistor`, `anchor`, `source`, `pump`, `battery` and `terminal` parts, which src/parts.stet describes. An *anchor* is a conductor to a fixed level. |
| `join(other)` | Connects two networks at the names that they share. |
| `hide(names)`, `keep(names)` | Hides these terminals, or all the others. |
| `rename(pairs)` | Renames terminals, so that one network can be used in several places. |
| `merge(name, into)` | Connects two terminals with no resistance between them. |
| `hold(name, level)` | Holds a terminal at a level for good, and hides it. |
| `solve(conditions)` | Finds every level and flow, given a `level` or a `flow` at any of the terminals. |
| `resistance(a, b)`, `resistance_to_anchors(a)` | Returns the resistance, or none if there's no path. |
| `floating()` | Lists the sections whose level nothing fixes. |
| `parts()` | Turns the value back into parts, with no interior junctions. |
| `terminals()`, `table()` | Returns the names, or the whole table. A network also prints as its table. |

A call that can't be answered fails with a `Problem`, such as `unknown_terminal` or `floating`. Numbers are fractions of any size: `Fraction(13, 100)` and `Fraction.parse("0.13")` make one, and `to_fixed(places)` and `to_float()` round one for display.

Exact numbers grow with the network, and they set the cost. A chain of a million resistors takes about 8 seconds, a ladder of 20,000 rungs 22, a grid of 40 by 40 junctions 4, and one of 60 by 60 about 80.

## What's proved
These cover every call that returns an answer.
- Adding, subtracting, multiplying, dividing and comparing fractions is exact, and only a division by zero has no answer. That canceling leaves no remainder is checked on every call.
- A join has the terminals of both networks, and its table is the sum of theirs.
- Hiding one junction removes just that terminal, and gives exactly the table that a step of Gaussian elimination should.
- Hiding one junction and then another gives the same terminals, and the same number in each place of the table, as the other order does (proved.stet).

The last two assume that the table is symmetric, as conductors make it. Hiding is proved to keep it so, and for the other calls that's only tested.

## What's only tested
Generated networks are checked against a plain model of their parts (tests/model.tests), against each other, and beside well-known circuits. That covers:
- hiding three or more junctions in any order, or several in one call
- that hiding changes no level, flow or resistance at the terminals, before or after a join
- that flows balance with the sources
- which sections float, and when each call fails
- `Network.of`, `parts`, `table`, `solve`, the resistances, `keep`, `rename`, `merge` and `hold`
- that `==` means "behaves the same", which needs fractions to be in lowest terms

Reading and printing fractions is only tested too, and test/large.stet reduces networks of up to 100,000 junctions.
