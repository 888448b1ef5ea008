# Notes

## Rules that must always hold
1. Hiding junctions in any order, together or one by one, gives exactly the same value, gauges included.
2. Hiding a junction never changes what the remaining terminals see or what a gauge reads, by `solve` or by `read_gauges`, whatever is joined, merged or held afterwards.
3. Flows balance with the sources: what enters at the terminals and the sources is what leaves through the anchors.
4. A section is reported as floating exactly when nothing fixes its level. It's never given a made-up level, and never silently dropped.
5. Two networks are equal exactly when they have the same terminals, behave the same there, and have the same gauge names, each reading the same at all levels.
6. A value turned back into parts has no interior junctions, and those parts build the same value, gauges included.
7. No number is ever rounded or overflows.
8. Gauges never change a level, a flow, a resistance or what floats at the terminals.
9. Two gauges in a network never share a name, even if both read the same. A call that would make them is refused with `gauge_name_taken`. A join reports the first such name in order, and building and renaming report the first in their list.
10. Wherever `solve` gives readings, `read_gauges` gives exactly the same ones.

## Other rules
### Names
- Names are compared exactly. Lists of them, a solution, and the rows of a table or a printed network are in the order of the names' bytes, with the gauges' rows after the flows'.
- A terminal stays a terminal until it's hidden, merged or held, even if nothing is connected to it or all of its parts cancel.
- `hide`, `keep` and `remove_gauges` accept a name twice. `solve`, `read_gauges` and `rename` fail with `repeated`, and `rename_gauges` with `gauge_repeated`, since the two could disagree.
- `rename` and `rename_gauges` change all of their names at once. `rename` never connects two terminals: it's refused with `name_taken`, and if there are several clashes, it may report any one of those names.
- `rename_gauges` and `remove_gauges` refuse a name that isn't a gauge's with `unknown_gauge`. Putting a gauge on checks the terminal before the gauge's name.

### Parts
- An ideal battery is `hold`, or a `level` condition, because a table of flows can't describe a terminal whose level can't move.
- A battery's gauge reads from minus to plus.
- A name in a formula becomes a terminal even if its weight is zero, and the weights of a name that's given twice add.
- `parts` returns only conductors, anchors, sources and bare terminals, and then the formulas in order of name, each with its weights in order of terminal. A pump comes back as a source at each end, and a battery as those and a conductor. Where a terminal has an anchor, its source becomes part of that anchor's level.

### Floating and resistance
- A pump, a source, a gauge and a conductance of zero aren't paths: they don't stop a section from floating.
- When hiding fails with `floating`, the report can only name the junctions that weren't hidden earlier. To discard a section on purpose, `hold` one of its terminals and hide the rest.
- `read_gauges` takes each floating section by itself. Its sources, pumps and conditions have to balance, and no reading may change when its levels alone all rise together. So a formula across two sections that only pumps connect is refused. Every section at fault is reported, and no other.
- `resistance` needs no fixed level. All anchors lead to one outside, so the resistance between two anchored terminals includes the way round through it. Sources don't affect a resistance, and a terminal's resistance to itself is zero.

### Numbers and printing
- `Fraction(n, 0)` panics, while `Fraction.of`, `parse` and `div` return none for a zero divisor.
- A printed network and a message show names as they are, without quotes, so they're for people to read. `table()` and a `Problem` have the exact names. A part, a condition, a solution and a table print with their names quoted and escaped, even in a message.
