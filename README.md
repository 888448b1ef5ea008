# networks
Heat through a wall, slow flow through pipes and current through resistors obey the same linear rules. This package lets you build such networks with named terminals, join them, and hide the junctions that no longer matter. A `Network` keeps only an exact table of how the *flow* that enters at each terminal depends on the *levels* (temperatures, pressures or voltages), and a row for each *gauge* that you put on it, so two are `==` when they behave the same.

Add it with `stet add DIR scope/networks`, where DIR is this folder.

```stet
import scope/networks { Fraction, Network }

fn main() {
  supply = Network.of([:battery("ground", "top", rise: Fraction(12), resistance: Fraction(1))])
  divider =
    Network.of([:resistor("top", "out", Fraction(5)), :resistor("out", "ground", Fraction(3))])
  circuit = supply.join(divider).hide(["top"])

  // From outside, that's just a smaller battery.
  smaller = Network.of([:battery("ground", "out", rise: Fraction(4), resistance: Fraction(2))])
  Console.print("{circuit == smaller}")  // true

  // Draw a third of an amp from it.
  solution = circuit.solve([:level("ground", Fraction(0)), :flow("out", Fraction(-1, 3))])
  Console.print("{solution.levels["out"]} volts")  // 10/3 volts
}
```

demo/main.stet is a longer example, which heats a cabin. To copy it, change its import to `scope/networks`.

| Call | What it does |
|-|-|
| `Network.of(parts)` | Builds a network from `conductor`, `resistor`, `anchor`, `source`, `pump`, `battery`, `terminal`, `gauged` and `formula` parts, which src/parts.stet describes. An *anchor* is a conductor to a fixed level. |
| `join(other)` | Connects two networks at the names that they share. It fails if both have a gauge of the same name. Adding a piece to a large network is quick, whichever is written first. |
| `hide(names)`, `keep(names)` | Hides these terminals, or all the others. |
| `rename(pairs)` | Renames terminals, so that one network can be used in several places. |
| `merge(name, into)` | Connects two terminals with no resistance between them. |
| `hold(name, level)` | Holds a terminal at a level for good, and hides it. |
| `solve(conditions)` | Finds every level, flow and gauge's reading, given a `level` or a `flow` at any of the terminals. |
| `read_gauges(conditions)` | Gives just the gauges' readings, under the same conditions. A closed loop needs no level. |
| `resistance(a, b)`, `resistance_to_anchors(a)` | Returns the resistance, or none if there's no path. It only visits the sections that those terminals are in. |
| `floating()` | Lists the sections whose level nothing fixes. |
| `parts()` | Turns the value back into parts, with no interior junctions. Each gauge comes last, as a `formula`. |
| `terminals()`, `table()` | Returns the names, or the whole table. A network also prints as its table. |
| `add_level_gauge(name, at)`, `add_intake_gauge(name, at)` | Puts on a gauge that reads the level at a terminal, or the flow that enters this network there. |
| `gauge_names()`, `rename_gauges(pairs)` | Lists the gauges, or renames them. |
| `remove_gauges(names)`, `remove_all_gauges()` | Takes gauges off. |

A `Part`, a `Condition`, a `Solution` and a `Table` all print, as in `anchor("a", 1, 5/2)`.

A call that can't be answered fails with a `Problem`, such as `unknown_terminal` or `floating`. Numbers are fractions of any size: `Fraction(13, 100)` and `Fraction.parse("0.13")` make one, and `to_fixed(places)` and `to_float()` round one for display.

Exact numbers grow with the network, and they set the cost. Reducing a ladder of 20,000 rungs takes under a second, a chain of a million equal resistors about 9, a grid of 40 by 40 junctions 5, and one of 60 by 60 about 45. Values with more digits take longer. `solve` works out a long number for every terminal, which takes 16 seconds for a cooling fin of 3,000 segments, so first `keep` the terminals that you need. `merge` visits each neighbor of the terminal that goes, so merge many terminals into one, and not each into the next.

## Gauges
A gauge still reads after what it was put on is hidden, merged or held, even when no terminal is left. It changes nothing else, and its name is separate from the terminals'.

```stet
import scope/networks { Fraction, Network }

fn main() {
  layers = Network.of([
    :resistor("inside", "plaster", Fraction(1, 200)),
    :gauged("loss", :resistor("plaster", "wool", Fraction(1, 10))),
    :resistor("wool", "outside", Fraction(1, 50)),
    :formula("across the wool", Fraction(0), [("plaster", Fraction(1)), ("wool", Fraction(-1))]),
  ])

  wall = layers.add_level_gauge("dew", at: "wool").keep(["inside", "outside"])
  winter = wall.solve([:level("inside", Fraction(20)), :level("outside", Fraction(-5))])
  for gauge, reading in winter.readings {
    Console.print("{gauge}: {reading}")  // across the wool: 20, then dew: -1, then loss: 200
  }
}
```

| Gauge | What it reads |
|-|-|
| Level | The level at a terminal. |
| Intake | The flow that enters the network at a terminal. What's joined or merged there later isn't counted. |
| `gauged(name, part)` | The flow through that part alone, from its first terminal to its second. An anchor's reads what leaves through it, and a source's what it feeds in. |
| `formula(name, constant, weights)` | The constant, plus each weight times the level at its terminal. |

With a gauge on every pipe, a chain of 20,000 is built and reduced to its ends in under half a second, and a grid of 40 by 40 takes about as long as with none. But each gauge has an exact number for each terminal that's kept, so keeping a whole edge of that grid takes 24 seconds in place of 7. On a long fin those numbers are long too, and 2,000 segments take 25 seconds. Hide a gauged chain's junctions in one call, since hiding them one by one from an end rewrites every gauge behind, and takes minutes for 20,000.

### Closed loops
`solve` refuses a section whose level nothing fixes. `read_gauges` takes the same conditions, and returns just the readings, in order of name. So it can read a closed loop, or a run of pipes that's only given the flows in and out. A network may have any number of those, beside sections that do have a level.

```stet
import scope/networks { Fraction, Network }

fn main() {
  torch = Network.of([
    :gauged("cell", :battery("minus", "plus", rise: Fraction(12), resistance: Fraction(1))),
    :gauged("lamp", :resistor("plus", "minus", Fraction(5))),
    :formula("volts", Fraction(0), [("plus", Fraction(1)), ("minus", Fraction(-1))]),
  ])

  for gauge, reading in torch.read_gauges([]) {
    Console.print("{gauge}: {reading}")  // cell: 2, then lamp: 2, then volts: 10
  }
}
```

It refuses bad conditions as `solve` does. Otherwise it fails in two ways, and each lists the sections at fault:
- `unbalanced`: what's fed into a floating section isn't what's drawn out, so there's no steady state. That's refused even if no gauge is on the section.
- `floating`: a reading depends on a level that nothing fixes, as a level gauge on the torch would. Give that section a level, or remove the gauge.

It usually takes no more than twice as long as solving from the best terminal, whatever the terminals are called. A ring of 20,000 gauges is read in 0.3 seconds, and 100,000 separate loops in 1.

Some networks with very long numbers stay slower to read, since each floating section is reduced with its best-connected terminal held, which isn't always the best one. If a ladder of 5,000 rungs, reduced to its ends, lies between that terminal and a loop of 20,000 pipes, reading takes a second and solving from a pipe 0.2. A hub with thousands of different resistances also takes several times as long.

## What's proved
These hold for any names, numbers and size, and for every network that the calls can make. They don't say how long a call takes, or that it can't panic. Networks have *the same table* when they have the same terminals and gauges, and equal numbers in each row. That they're then `==` is only tested.

src/physics.stet says what each part does, src/meaning.stet defines the other terms, and proved.stet has the laws about several calls.

**Hiding**
- `hide` and `keep` remove just the names that they should, however many there are.
- The terminals see no change. Whatever their levels are, the hidden junctions have levels at which nothing enters there, and at those the whole network takes the same flows as the reduced one.
- Any two ways of hiding the same junctions give the same table, if both succeed. They may be hidden in any order, and in one call or many. They may also be hidden before or after a `merge`, a `hold`, or a join with a network that doesn't use their names.

**Flows**
- A network that's built from parts takes just the flows that those parts carry. It's refused exactly when a conductance is negative, a resistance isn't above zero, two gauges share a name, or `gauged` is given a bare terminal, a formula or another `gauged`.
- A solution has the flows that the network takes at its levels. It meets each condition, and nothing enters at a terminal that has none. No other levels would do.
- Flows balance: what enters at the terminals and the sources is what leaves through the anchors. That's proved for the sources and anchors in any network's `parts()`. It's also proved for those that were given to `Network.of`, if the only change since is hiding. After `hold`, those may not balance, since flow can also leave where the level is held.

**Floating**
- `floating()` lists a terminal exactly when nothing fixes its level, which means that the level could move with no change in any flow.
- Given valid names, `hide` and `keep` fail exactly when they would hide the whole of a floating section, such as a closed loop. `solve` fails exactly when a floating section is given no level. Each reports just those sections' terminals, and never has to divide by zero.

**Gauges**
- Each of the four kinds reads what the table above says, at any levels. A solution has just the network's gauges, and what they read at its levels.
- After `hide` or `keep`, every gauge is still there, and reads what it does in the whole network once nothing enters at the hidden junctions. It depends on no level but the remaining terminals'.
- `join` keeps both networks' gauges as they are. It's refused exactly when they share a gauge's name, and reports the first in order. After `merge` and `hold`, each gauge reads what it did with those two at one level, or that terminal at its level. `rename` moves each weight to its terminal's new name.
- Putting a gauge on is refused exactly when the terminal isn't there or the name is taken, and `remove_gauges` exactly when a name isn't a gauge's. Those calls, and a `rename_gauges` that succeeds, change no flow and no other gauge, and a renamed gauge reads what it did.
- Removing a network's gauges changes neither what floats nor a solution's levels and flows. But each name in a `formula` becomes a terminal, which stays when the gauge is removed, and floats if nothing fixes its level.

**Reading gauges**
- A network is *steady* at levels that meet the conditions, with nothing entering at the other terminals. `read_gauges` gives just the network's gauges, and what each reads at all such levels.
- It answers exactly when the conditions' names are valid, the network can be steady, and no gauge reads differently in two steady states. Given valid names, it fails with `unbalanced` if there's no steady state, and otherwise only with `floating`.
- Wherever `solve` gives readings, it answers too, with the same ones.
- After hiding junctions that have no condition, it answers exactly when it did before, with the same readings. A floating section has to keep at least one terminal, or the hiding itself is refused.

**The other calls**
- `join` adds two networks' flows, `merge` gives one terminal the flows of both, `hold` leaves the flows as they were at that level, and a `rename` that succeeds changes nothing but names.
- `parts()` names just the terminals, is never refused by `Network.of`, and builds the same table again.
- Two networks have the same table exactly when they have the same terminals and gauges, and the same flows and readings at any levels.
- Every table is symmetric, and has no negative conductance or anchor.
- Adding, subtracting, multiplying, dividing and comparing fractions is exact, and only a division by zero has no answer. One step is checked on every call instead: that a common factor divides out with no remainder.

## What's only tested
- **That networks with the same table are `==`.** The proofs compare what the numbers are worth. `==` also needs them to be in lowest terms, which rests on the library's gcd.
- `resistance` and `resistance_to_anchors`, including that hiding and gauges don't change them.
- That one order of hiding fails exactly when another does.
- How floating terminals are grouped into sections, and the order of those, of `parts()`, of a solution and of any readings.
- Which sections `read_gauges` lists when it fails.
- That `parts()` gives equal networks the same list, with one conductor at most between two terminals and no zero weight in a formula.
- When `rename` and `rename_gauges` fail, which problem a bad part or a bad name gives (except in `hide`, `keep` and `join`), and the messages.
- `table()`, printing a network, a part, a condition, a solution or a table, and reading, printing and rounding fractions.
- That calls end, and don't panic in some other way.
- What calls cost (tests/cost/): that a long, thin network is reduced with little more work than it takes by halves, that a reduced network frees what was hidden, that finding no path is cheap, that a resistance doesn't visit other sections, that a gauge on every pipe adds little to reducing a chain or a plate, that a small change doesn't visit the other gauges and costs about the same at every size, that a join doesn't visit the larger network, and that reading a closed circuit takes little more work than solving it, even beside long numbers.

The tests check generated networks against a plain model of their parts (tests/model.tests), against each other, and beside well-known circuits. They use names that look alike, numbers from 1e-25 to 1e20, runs of up to 24 mixed calls with and without gauges (tests/runs.tests), loops with no level (tests/loops.tests), and crowded networks of up to 20 terminals. test/large.stet reduces networks of up to 100,000 junctions and a chain of 20,000 gauges, and reads a ring of as many. test/timed.stet has large uses that each have to take under 10 seconds. test/importer.sh checks that another program can prove claims from these, and test/printing.sh that it can print each public type.
