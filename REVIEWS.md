# Reviews

## 2027-01-09, at 8d86c64
No wrong answer or panic was found. Two uses take minutes where a second would do.

Tried, from a program that imports the package:
- 4,000 runs of 30 mixed calls, with gauges, closed loops, look-alike names and numbers around 2^64. All 70,000 answers and refusals matched a separate exact model that keeps every junction, as did their order and the sections listed.
- 30,000 numbers each through `parse`, `to_fixed` and `to_float`, against Python's, and odd text at the limits of digits and exponents.
- Times for rings, trees, manifolds, wheels, stars, grids and random networks, changing the size, the order or the level given. `read_gauges` took under twice as long as `solve`, except on a ring in series with a long ladder: 4 times as long with the level given on the ring, and the same with it on the ladder's rail.

### Bugs
**1. Building a network piece by piece takes minutes if the new piece is on the left of `join`.**
```stet
var total = Network.empty()
for i in 0..20_000 {
  piece = Network.of([:resistor("{i}", "{i + 1}", Fraction(1))])
  total = piece.join(total)
}
```
This should take under a second, since `total.join(piece)` gives an equal network in 0.07 seconds, and nothing tells a user that the order matters. It took 309 seconds. With 5,000 pieces it took 8 seconds, against 0.02.

**2. At certain sizes, joining a small piece and hiding its junction is 500 times slower.** Build a square plate of resistors of 1, with 243 by 243 terminals, and put a film on each:
```stet
for at in plate.terminals() {
  film = Network.of([:resistor(at, "film", Fraction(1)), :anchor("film", Fraction(1), Fraction(20))])
  plate = plate.join(film).hide(["film"])
}
```
This should take under a second, since plates of 242 by 242 and 244 by 244 take 0.6. It took 302 seconds. The other sizes seen to do this:
- A plate of 81 by 81 took 1.1 seconds, against 0.13 for 80 by 80.
- 10,000 such steps on a chain of 59,049 terminals took 35 seconds, against 0.09 with 59,048.
- Renaming a chain's gauges one call at a time took 11 seconds with 59,050 gauges, against 0.05 with 59,049. README.md says that a small change doesn't visit the other gauges.

### For the owner to decide
- **A section with no gauge can stop the others being read.** Join the ticket's torch to `:source("x", Fraction(1))`, and `read_gauges([])` fails with `unbalanced`. It still does with every gauge removed, though the ticket says that with no gauges there are no readings. This is the open question in NOTES.md.
- **A closed loop can't be hidden entirely.** The torch reads 2 and 2, but `torch.keep([])` fails with `floating`. So a program with many loops has to keep or hold a terminal in each, which is like the chore that the ticket removes. NOTES.md gives this as a rule.
- **A misspelled name in a formula makes a terminal, which outlasts the gauge.** Add `:formula("f", Fraction(0), [("typo", Fraction(0))])` to an anchored network, and "typo" floats. `solve` is refused even after `remove_gauges(["f"])`. NOTES.md gives this as a rule too, but its rule 9 says that gauges never change what floats.
- **An importer can't print a `Part`, `Condition`, `Solution` or `Table`.** So demo/main.stet, which README.md offers as an example, doesn't compile in a program that added the package with `stet add`. Its line 47 gives `not-printable`. It runs inside this project.

## 2027-01-09, at c59890f
A second review of the same code, which looks where the first didn't. No wrong answer or panic was found. Four more uses take minutes where a second would do, and the first of them breaks a line of the ticket.

Tried, from a program that imports the package:
- 12,000 pairs of fractions with up to tens of thousands of digits, with shared factors and awkward bit patterns. Their arithmetic, lowest terms, order, printing and rounding all matched Python's.
- Resistances with known answers: cubes of up to 8 dimensions, a Sierpinski triangle of 59,049 resistors, and Foster's theorem on 150 networks with anchors, pumps and separate sections.
- 40 networks of 100 to 250 terminals with a gauge on every part, built and hidden in two orders. The values were `==`, read as before, and came back from `parts()`.
- The empty network, the least Int, printed problems, and one network used by 200 tasks.
- README.md's three examples, `stet release` and `stet prove deps` in the importer. All passed.
- Times, changing just a name, the direction of a call, or one call into many.

### Bugs
**1. `read_gauges` can take 1,000 times as long as `solve`, depending on a terminal's name.** A pump drives a ring of 20,000 gauged pipes, through a ladder that was reduced to two terminals:
```stet
var rungs = List<Part>()
for i in 0..5_000 {
  rungs.push(:resistor("{i}", "{i + 1}", Fraction(13, 1000)))
  rungs.push(:resistor("{i + 1}", "rail", Fraction(2707, 10)))
}
ladder = Network.of(rungs).keep(["0", "rail"]).rename([("0", "inlet"), ("rail", "drain")])
pipes = List.filled_by(20_000, i => Part.gauged("{i}", :resistor("p{i}", "p{i + 1}", Fraction(1))))
circuit = Network.of(pipes).join(ladder).join(Network.of([
  :resistor("p20000", "inlet", Fraction(1)),
  :resistor("drain", "sump", Fraction(1)),
  :pump("sump", "p0", Fraction(1)),
]))
readings = circuit.read_gauges([])
```
This should take about 0.1 seconds. The ticket says that it's about as quick as solving with a level given, and `solve` takes 0.1 with a level at "p0", "p777", "p20000" or "inlet". It took 103 seconds to read 1 on every gauge. With "drain" named "outlet", it took 0.1. (`solve` is as slow with the level at "drain", but there the user can pick another terminal.)

**2. Asking each of many separate loops for its resistance takes minutes.** Build 50,000 torches in one network, each a `:battery("m{i}", "p{i}", Fraction(12), Fraction(1))` and a gauged `:resistor("p{i}", "m{i}", Fraction(5))`. Then call `resistance("m{i}", "p{i}")` for each.

This should take about a second. NOTES.md says that `resistance` ignores the sections that it can't reach, building and asking each torch by itself takes 0.4 seconds in all, and `read_gauges` reads them all in 0.6. It took 319 seconds to give 5/6 for each. With 20,000 torches it took 27.

**3. Wiring terminals together takes minutes if each is merged into the next.**
```stet
var lamps = Network.of(List.filled_by(20_000, i => Part.resistor("a{i}", "b{i}", Fraction(1))))
for i in 1..20_000 { lamps = lamps.merge("a{i - 1}", into: "a{i}") }
```
This should take under a second, since `merge("a{i}", into: "a0")` gives the same network but for one name in 0.04 seconds, and nothing tells a user that the direction matters. It took 241 seconds. It's like the first review's bug with `join`, in another call.

**4. Hiding a gauged chain's junctions one at a time, from one end, takes minutes.**
```stet
var chain = Network.of(List.filled_by(20_000, i => Part.gauged("{i}", :resistor("{i}", "{i + 1}", Fraction(1)))))
for i in 1..20_000 { chain = chain.hide(["{i}"]) }
```
This should take about a second. README.md says that this chain is reduced in under half a second, and doesn't say that the order affects the time. One `keep` gives an equal network in 0.4 seconds, and so do the same 19,999 calls if they take every other junction in each round. Without the gauges, this loop takes 0.04. It took 285 seconds. The owner may prefer a warning in README.md here, since each call does change the row of every gauge behind it.

### For the owner to decide
- **Catching a problem makes a small change copy the whole network.** On a chain of 20,000 with no gauges, a loop of `chain = chain.hide(["{i}"]) catch :floating(_) { continue }` took 40 seconds though nothing failed, against 0.05 without the `catch`. The compiler warns and says to edit in place, but the package has no call that does.
- **`read_gauges` is slow to refuse.** A plate of 60 by 60 resistors of 1, with a flow of 1 in at a corner and none out, took 53 seconds to fail with `unbalanced`. `solve` refuses the same conditions at once.
- **An answer that was printed may not read back.** The resistance of test/large.stet's ladder prints with 8,360 digits above the line and as many below. `Fraction.parse` returns none for that text, as it does for nonsense, unless it's given `max_digits`. NOTES.md gives this as a rule, but README.md doesn't mention it.
