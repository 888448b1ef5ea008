# networks
Heat through a wall, slow flow through pipes and current through resistors obey the same linear rules. With this package you build such networks from small parts, reduce them to how they look from outside, and solve them exactly.

A network has named *terminals*. Each has a *level*, which is a temperature, a pressure or a voltage, and a *flow* of heat, fluid or current may enter there. A `Network` is an exact table of how those flows depend on the levels. Once you hide a junction, the table keeps no trace of it, so two networks are `==` when they behave the same, however they were built.

To use the package, run `stet add DIR scope/networks` in your project, where DIR is this folder.

## Build, reduce and solve a network
```stet
import scope/networks { Fraction, Network }

fn main() {
  // Build two networks, and join them at the names that they share.
  supply = Network.of([:battery("ground", "top", rise: Fraction(12), resistance: Fraction(1))])
  divider =
    Network.of([:resistor("top", "out", Fraction(5)), :resistor("out", "ground", Fraction(3))])
  whole = supply.join(divider)

  // Reduce it, by hiding the junction that no longer matters.
  circuit = whole.hide(["top"])
  smaller = Network.of([:battery("ground", "out", rise: Fraction(4), resistance: Fraction(2))])
  Console.print("It's just a smaller battery: {circuit == smaller}")

  // Solve it, with the ground at zero and a third of an amp drawn out.
  solution = circuit.solve([:level("ground", Fraction(0)), :flow("out", Fraction(-1, 3))])
  Console.print("It gives {solution.levels["out"]} volts.")
}
```
Put that in src/main.stet, and `stet run` prints:
```text
It's just a smaller battery: true
It gives 10/3 volts.
```

**Build** a network with `Network.of`, from parts that are connected wherever they use the same name. A `conductor` or a `resistor` carries a flow from the higher level to the lower. An `anchor` is a conductor to a fixed level, such as the outdoor air. A `source` feeds in a steady flow, a `pump` moves one between two terminals, and a `battery` raises one terminal above another. A bare `terminal` just adds a name. src/parts.stet gives each part's fields.

**Reduce** it with `hide`, or with `keep`, which hides every terminal but those that you name. The remaining terminals see no change.

**Solve** it by giving a `level` or a `flow` at any of the terminals. Nothing enters at the others. Each connected section needs an anchor or a given level, or else it's *floating*, and `solve` refuses it.

A call that can't be answered fails with a `Problem`, such as `unknown_terminal` or `floating`. Numbers are fractions of any size. You can make one with `Fraction(13, 100)` or `Fraction.parse("0.13")`, and round it for display with `to_fixed(places)` or `to_float()`.

demo/main.stet is a longer example, which heats a cabin. To copy it, change its import to `scope/networks`.

## Gauges
A *gauge* reports a level or a flow inside a network. It still reads after what it was put on is hidden, merged or held, even when no terminal is left. It changes nothing else, and its name is separate from the terminals'.

```stet
import scope/networks { Fraction, Network }

fn main() {
  layers = Network.of([
    :resistor("inside", "plaster", Fraction(1, 200)),
    :gauged("loss", :resistor("plaster", "wool", Fraction(1, 10))),
    :resistor("wool", "outside", Fraction(1, 50)),
    :formula("across the wool", Fraction(0), [("plaster", Fraction(1)), ("wool", Fraction(-1))]),
  ])

  wall = layers.add_level_gauge("dew", at: "wool").keep(["inside", "outside"])
  winter = wall.solve([:level("inside", Fraction(20)), :level("outside", Fraction(-5))])
  for gauge, reading in winter.readings { Console.print("{gauge}: {reading}") }
}
```
```text
across the wool: 20
dew: -1
loss: 200
```

There are four kinds of gauge. The first two are put on by a call, and the others are parts.

| Gauge | What it reads |
|-|-|
| `add_level_gauge(name, at)` | It reads the level at a terminal. |
| `add_intake_gauge(name, at)` | It reads the flow that enters the network at a terminal. What's joined or merged there later isn't counted. |
| `gauged(name, part)` | It reads the flow through that part alone, from its first terminal to its second. An anchor's reads what leaves through it, and a source's what it feeds in. |
| `formula(name, constant, weights)` | It reads the constant, plus each weight times the level at its terminal. |

### Closed loops
A closed loop floats, so `solve` refuses it. `read_gauges` takes the same conditions, and returns just the readings, in order of name. So it can read a closed loop, or a run of pipes that's only given the flows in and out. A network may have any number of those, beside sections that do have a level.

```stet
import scope/networks { Fraction, Network }

fn main() {
  torch = Network.of([
    :gauged("cell", :battery("minus", "plus", rise: Fraction(12), resistance: Fraction(1))),
    :gauged("lamp", :resistor("plus", "minus", Fraction(5))),
    :formula("volts", Fraction(0), [("plus", Fraction(1)), ("minus", Fraction(-1))]),
  ])

  for gauge, reading in torch.read_gauges([]) { Console.print("{gauge}: {reading}") }
}
```
```text
cell: 2
lamp: 2
volts: 10
```

It refuses bad conditions as `solve` does. Otherwise it fails in two ways, and each lists the sections at fault.
- It fails with `unbalanced` if what's fed into a floating section isn't what's drawn out, so that there's no steady state. That's refused even if no gauge is on the section.
- It fails with `floating` if a reading depends on a level that nothing fixes, as a level gauge on the torch would. Give that section a level, or remove the gauge.

## All of the calls
| Call | What it does |
|-|-|
| `Network.of(parts)`, `Network.empty()` | Builds a network from parts, or one with no terminals. |
| `join(other)` | Connects two networks at the names that they share. It fails if both have a gauge of the same name. |
| `rename(pairs)` | Renames terminals, so that one network can be used in several places. |
| `merge(name, into)` | Connects two terminals with no resistance between them. |
| `hold(name, level)` | Holds a terminal at a level for good, and hides it. What was connected to it is then anchored. |
| `hide(names)`, `keep(names)` | Hides these terminals, or all the others. |
| `solve(conditions)` | Finds every level, flow and gauge's reading. |
| `read_gauges(conditions)` | Finds just the gauges' readings. A closed loop needs no level. |
| `resistance(a, b)`, `resistance_to_anchors(a)` | Returns the resistance, or none if there's no path. |
| `floating()` | Lists the sections whose level nothing fixes. |
| `parts()` | Turns the value back into parts, with no interior junctions. Each gauge comes last, as a `formula`. |
| `terminals()`, `table()` | Returns the names, or the whole table. |
| `add_level_gauge(name, at)`, `add_intake_gauge(name, at)` | Puts on a gauge. |
| `gauge_names()`, `rename_gauges(pairs)` | Lists the gauges, or renames them. |
| `remove_gauges(names)`, `remove_all_gauges()` | Takes gauges off. |

A network prints as its table. A `Part`, a `Condition`, a `Solution` and a `Table` print too, as in `anchor("a", 1, 5/2)`. NOTES.md has the finer rules.

## Costs
Exact numbers grow with the network, and they set the cost, so values with more digits take longer. These times are a rough guide.

| Job | Time |
|-|-|
| Reducing a ladder of 20,000 rungs | Under a second |
| Reducing a chain of a million equal resistors | 9 seconds |
| Reducing a plate of 40 by 40 junctions, with or without a gauge on every pipe | 5 seconds |
| Reducing a plate of 60 by 60 | 45 seconds |
| Building a chain of 20,000 gauged pipes, and reducing it to its ends | Under half a second |
| Reading a ring of 20,000 gauges | 0.3 seconds |
| Reading 100,000 separate loops | 1 second |

Joining a piece to a large network is quick, whichever is written first. A resistance only visits the sections that its terminals are in. `read_gauges` usually takes no more than twice as long as solving from the best terminal, whatever the terminals are called.

### What to avoid
- **`solve` works out a long number for every terminal.** That takes 16 seconds for a cooling fin of 3,000 segments. First `keep` just the terminals that you need.
- **Each gauge has an exact number for each terminal that's kept.** With a gauge on every pipe, keeping a whole edge of the 40 by 40 plate takes 24 seconds in place of 7. On a long fin those numbers are long too, and 2,000 gauged segments take 25 seconds. Remove the gauges that you won't read before you reduce, and keep few terminals.
- **Merging each terminal into the next is slow,** because `merge` visits each neighbor of the terminal that goes. Merge them all into the same one instead.
- **Hiding a gauged chain's junctions one by one from an end rewrites every gauge behind.** That takes minutes for a chain of 20,000. Hide them in one call instead.
- **Catching a problem from `hide` in a loop copies the network each time,** since the old value has to survive a failure. That takes about a minute for a chain of 20,000, and under a second without the catch. Hide the junctions in one call, or put the loop in a function and catch what that fails with.
- **`read_gauges` reduces the network before it refuses.** An unbalanced plate of 60 by 60 takes about a minute, and `solve` refuses it at once. Refusing with `floating` is slow too. If nothing is meant to float, call `floating()` first, which is quick. Otherwise check that each section that it lists is given a level, or has flows that add up to zero and no gauge that depends on its level.
- **Some networks with very long numbers are slower to read than to solve.** `read_gauges` reduces each floating section with its best-connected terminal held, which isn't always the best one. If a ladder of 5,000 rungs, reduced to its ends, lies between that terminal and a loop of 20,000 pipes, reading takes a second and solving from a pipe 0.2. A hub with thousands of different resistances also takes several times as long. If you know a better terminal to hold, such as one of the pipes, give it a level yourself.
- **A printed number of more than 5,000 digits needs `max_digits` to be read back.** A large network's answers can be that long, and `Fraction.parse` returns none for them, as it does for nonsense. Allow as many digits as you need, as in `Fraction.parse(text, max_digits: 20_000)`.

## What's proved
Stet's compiler proves the statements below. They hold for any names, numbers and size, and for every network that the calls can make. They don't say how long a call takes, or that it can't panic. Networks have *the same table* when they have the same terminals and gauges, and equal numbers in each row. That they're then `==` is only tested.

The claims are at the top of each function. src/physics.stet says what each part does, src/meaning.stet defines the other terms, and proved.stet has the laws about several calls.

### Hiding
- `hide` and `keep` remove just the names that they should, however many there are.
- The terminals see no change. Whatever their levels are, the hidden junctions have levels at which nothing enters there, and at those the whole network takes the same flows as the reduced one.
- Any two ways of hiding the same junctions give the same table, if both succeed. They may be hidden in any order, and in one call or many. They may also be hidden before or after a `merge`, a `hold`, or a join with a network that doesn't use their names.

### Flows
- A network that's built from parts takes just the flows that those parts carry. It's refused exactly when a conductance is negative, a resistance isn't above zero, two gauges share a name, or `gauged` is given a bare terminal, a formula or another `gauged`.
- A solution has the flows that the network takes at its levels. It meets each condition, and nothing enters at a terminal that has none. No other levels would do.
- Flows balance: what enters at the terminals and the sources is what leaves through the anchors. That's proved for the sources and anchors in any network's `parts()`. It's also proved for those that were given to `Network.of`, if the only change since is hiding. After `hold`, those may not balance, since flow can also leave where the level is held.

### Floating
- `floating()` lists a terminal exactly when nothing fixes its level, which means that the level could move with no change in any flow.
- Given valid names, `hide` and `keep` fail exactly when they would hide the whole of a floating section, such as a closed loop. `solve` fails exactly when a floating section is given no level. Each reports just those sections' terminals, and never has to divide by zero.

### Gauges
- Each of the four kinds reads what the table above says, at any levels. A solution has just the network's gauges, and what they read at its levels.
- After `hide` or `keep`, every gauge is still there, and reads what it does in the whole network once nothing enters at the hidden junctions. It depends on no level but the remaining terminals'.
- `join` keeps both networks' gauges as they are. It's refused exactly when they share a gauge's name, and reports the first in order. After `merge` and `hold`, each gauge reads what it did with those two at one level, or that terminal at its level. `rename` moves each weight to its terminal's new name.
- Putting a gauge on is refused exactly when the terminal isn't there or the name is taken, and `remove_gauges` exactly when a name isn't a gauge's. Those calls, and a `rename_gauges` that succeeds, change no flow and no other gauge, and a renamed gauge reads what it did.
- Removing a network's gauges changes neither what floats nor a solution's levels and flows. But each name in a `formula` becomes a terminal, which stays when the gauge is removed, and floats if nothing fixes its level.

### Reading gauges
- A network is *steady* at levels that meet the conditions, with nothing entering at the other terminals. `read_gauges` gives just the network's gauges, and what each reads at all such levels.
- It answers exactly when the conditions' names are valid, the network can be steady, and no gauge reads differently in two steady states. Given valid names, it fails with `unbalanced` if there's no steady state, and otherwise only with `floating`.
- Wherever `solve` gives readings, it answers too, with the same ones.
- After hiding junctions that have no condition, it answers exactly when it did before, with the same readings. A floating section has to keep at least one terminal, or the hiding itself is refused.

### The other calls
- `join` adds two networks' flows, `merge` gives one terminal the flows of both, `hold` leaves the flows as they were at that level, and a `rename` that succeeds changes nothing but names.
- `parts()` names just the terminals, is never refused by `Network.of`, and builds the same table again.
- Two networks have the same table exactly when they have the same terminals and gauges, and the same flows and readings at any levels.
- Every table is symmetric, and has no negative conductance or anchor.
- Adding, subtracting, multiplying, dividing and comparing fractions is exact, and only a division by zero has no answer. One step is checked on every call instead: that a common factor divides out with no remainder.

## What's only tested
- **Networks with the same table are `==`.** The proofs compare what the numbers are worth. `==` also needs them to be in lowest terms, which rests on the library's gcd.
- `resistance` and `resistance_to_anchors` give the right answers, and neither hiding nor gauges change them.
- One order of hiding fails exactly when another does.
- Floating terminals are grouped into the right sections, and `read_gauges` lists the right ones when it fails.
- Sections, `parts()`, a solution and any readings are in order.
- `parts()` gives equal networks the same list, with one conductor at most between two terminals and no zero weight in a formula.
- `rename` and `rename_gauges` fail just when they should.
- A bad part or a bad name gives the right problem and message. The problem is only proved for `hide`, `keep` and `join`.
- `table()` is right, every type prints as it should, and fractions are read and rounded correctly.
- Calls end, and don't panic in some other way.

### How the answers are tested
The tests check generated networks against a plain model of their parts (tests/model.tests), against each other, and beside well-known circuits. They use names that look alike, and numbers from 1e-25 to 1e20. They include runs of up to 24 mixed calls, loops with no level, and crowded networks of up to 20 terminals.

Scripts try the package at full size and from outside.
- test/large.stet and test/timed.stet use networks of up to 100,000 junctions, and each case has to take under 10 seconds.
- test/importer.sh checks that another program can prove claims of its own from those above.
- test/printing.sh checks that such a program can print each public type.
- test/readme.sh runs the examples on this page.

### How the costs are tested
No cost is proved. The tests in tests/cost/ count steps and bytes, and check these things.
- A long, thin network is reduced with little more work than it takes by halves.
- A gauge on every pipe adds little to reducing a chain or a plate.
- A reduced network frees what was hidden.
- A small change doesn't visit the other gauges, and costs about the same at every size.
- A join doesn't visit the larger network.
- A resistance doesn't visit other sections, and finding that there's no path is cheap.
- Reading a closed circuit takes little more work than solving it, even beside long numbers.
