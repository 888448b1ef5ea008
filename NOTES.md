# Notes

## Open questions about the spec
- Which name should `rename` report if it would give two or more different names to two terminals each? It's always refused with `name_taken` and one of those names, but which one depends on the order that the terminals are stored in. That order is different now that a join adds the smaller network to the larger. So after `small.join(large)`, where the larger has over 64 entries, such a `rename` may report another of its clashes than it used to, although every refusal was to stay as it was. A fixed rule, such as the first in order, would change more refusals, so none was added.

## Rules that must always hold
1. Hiding junctions in any order, together or one by one, gives exactly the same value, gauges included.
2. Hiding a junction never changes what the remaining terminals see, even after they're joined to something else.
3. Flows balance with the sources: what enters at the terminals and the sources is what leaves through the anchors.
4. A section is reported as floating exactly when nothing fixes its level. It's never given a made-up level, and never silently dropped.
5. Two networks are equal exactly when they have the same terminals, behave the same there, and have the same gauge names, each reading the same at all levels.
6. A value turned back into parts has no interior junctions, and those parts build the same value, gauges included.
7. No number is ever rounded or overflows.
8. A gauge reads exactly what it would if nothing had been hidden, whatever is joined, merged or held afterwards.
9. Gauges never change a level, a flow, a resistance or what floats at the terminals.
10. Two gauges in a network never share a name.
11. Wherever `solve` gives readings, `read_gauges` gives exactly the same ones.
12. Hiding junctions first changes none of the readings that `read_gauges` gives.

## Other rules
- Hiding a whole floating section fails with `floating`, since dropping it would silently lose any source in it. The report can only name the junctions that weren't hidden earlier. To discard a section on purpose, `hold` one of its terminals and hide the rest.
- A battery needs a resistance above zero, because a table of flows can't describe a terminal whose level can't move. An ideal one is `hold`, or a `level` condition of `solve`.
- A negative conductance is refused.
- A terminal stays a terminal until it's hidden, merged or held, even if nothing is connected to it or all of its parts cancel.
- Names are compared exactly, and lists of them are in the order of their bytes.
- A pump, a source, a gauge and a conductance of zero aren't paths: they don't stop a section from floating.
- `solve` fails if any section floats, even one that has no condition or whose flows balance. `resistance` doesn't need a fixed level, and ignores the sections that it can't reach.
- `read_gauges` needs no level for a floating section, and gives it none. It fails with `floating` if a reading would change when one such section's levels all rose together, as a level gauge's would, or that of a formula across two sections that only pumps connect. It reports just those sections.
- `read_gauges` fails with `unbalanced` if what the sources, pumps and conditions feed into a floating section isn't what they draw out of it. Each section has to balance by itself, even if there's no gauge on it or on the network, and all that don't are reported. It checks the conditions' names first, then the balance, and then the gauges.
- All anchors lead to one outside, so the resistance between two anchored terminals includes the way round through it. Sources don't affect a resistance, and a terminal's resistance to itself is zero.
- `hide` and `keep` accept a name twice. `solve` and `rename` fail with `repeated`, since the two could disagree.
- `rename` changes all of its names at once, and never connects two terminals.
- `parts` returns only conductors, anchors, sources and bare terminals, and then a formula for each gauge, in order of name. A formula's weights are in order of terminal, and none is zero. A pump comes back as a source at each end, and a battery as those and a conductor. Where a terminal has an anchor, its source becomes part of that anchor's level.
- A part's gauge reads from its first terminal to its second, and a battery's from minus to plus. An anchor's reads what leaves through it, and a source's what it feeds in. A bare terminal, a formula and a part that already has a gauge can't be given one.
- An intake gauge reads what enters the network that it was put on. What's joined or merged to that terminal later isn't counted.
- Each name in a formula becomes a terminal, even if its weight is zero, and the weights of a name that's given twice add.
- A gauge stays until it's removed, even when no terminal is left. The table and the printed form show the gauges after the flows, in order of name, which is also the order of a solution's readings.
- Gauges' names are separate from terminals', and have problems of their own: `unknown_gauge`, `gauge_repeated` and `gauge_name_taken`.
- A name that two gauges would share is refused even if both read the same. A join reports the first such name in order, and building and renaming report the first in their list. Putting a gauge on checks the terminal before the gauge's name.
- `rename_gauges` changes all of its names at once, and refuses an old name that's given twice. `remove_gauges` accepts a name twice. Both refuse a name that isn't a gauge's.
- `Fraction.parse` returns none for a number of more than 5,000 digits, unless it's given a larger `max_digits`. A large network's numbers can print longer than that.
- `Fraction(n, 0)` panics, while `Fraction.of`, `parse` and `div` return none for a zero divisor.
- A printed network and a message show names as they are, without quotes, so they're for people to read. `table()` and a `Problem` have the exact names. A part, a condition, a solution and a table print with their names quoted and escaped, even in a message.
