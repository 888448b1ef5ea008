# Reviews

## 2027-01-09, at 8d86c64
No wrong answer or panic was found. Two uses take minutes where a second would do.

Tried, from a program that imports the package:
- 4,000 runs of 30 mixed calls, with gauges, closed loops, look-alike names and numbers around 2^64. All 70,000 answers and refusals matched a separate exact model that keeps every junction, as did their order and the sections listed.
- 30,000 numbers each through `parse`, `to_fixed` and `to_float`, against Python's, and odd text at the limits of digits and exponents.
- Times for rings, trees, manifolds, wheels, stars, grids and random networks, changing the size, the order or the level given. `read_gauges` took under twice as long as `solve`, except on a ring in series with a long ladder: 4 times as long with the level given on the ring, and the same with it on the ladder's rail.

### Bugs
**1. Building a network piece by piece takes minutes if the new piece is on the left of `join`.**
```stet
var total = Network.empty()
for i in 0..20_000 {
  piece = Network.of([:resistor("{i}", "{i + 1}", Fraction(1))])
  total = piece.join(total)
}
```
This should take under a second, since `total.join(piece)` gives an equal network in 0.07 seconds, and nothing tells a user that the order matters. It took 309 seconds. With 5,000 pieces it took 8 seconds, against 0.02.

**2. At certain sizes, joining a small piece and hiding its junction is 500 times slower.** Build a square plate of resistors of 1, with 243 by 243 terminals, and put a film on each:
```stet
for at in plate.terminals() {
  film = Network.of([:resistor(at, "film", Fraction(1)), :anchor("film", Fraction(1), Fraction(20))])
  plate = plate.join(film).hide(["film"])
}
```
This should take under a second, since plates of 242 by 242 and 244 by 244 take 0.6. It took 302 seconds. The other sizes seen to do this:
- A plate of 81 by 81 took 1.1 seconds, against 0.13 for 80 by 80.
- 10,000 such steps on a chain of 59,049 terminals took 35 seconds, against 0.09 with 59,048.
- Renaming a chain's gauges one call at a time took 11 seconds with 59,050 gauges, against 0.05 with 59,049. README.md says that a small change doesn't visit the other gauges.

### For the owner to decide
- **A section with no gauge can stop the others being read.** Join the ticket's torch to `:source("x", Fraction(1))`, and `read_gauges([])` fails with `unbalanced`. It still does with every gauge removed, though the ticket says that with no gauges there are no readings. This is the open question in NOTES.md.
- **A closed loop can't be hidden entirely.** The torch reads 2 and 2, but `torch.keep([])` fails with `floating`. So a program with many loops has to keep or hold a terminal in each, which is like the chore that the ticket removes. NOTES.md gives this as a rule.
- **A misspelled name in a formula makes a terminal, which outlasts the gauge.** Add `:formula("f", Fraction(0), [("typo", Fraction(0))])` to an anchored network, and "typo" floats. `solve` is refused even after `remove_gauges(["f"])`. NOTES.md gives this as a rule too, but its rule 9 says that gauges never change what floats.
- **An importer can't print a `Part`, `Condition`, `Solution` or `Table`.** So demo/main.stet, which README.md offers as an example, doesn't compile in a program that added the package with `stet add`. Its line 47 gives `not-printable`. It runs inside this project.
