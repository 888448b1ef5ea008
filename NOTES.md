# Notes

## Open questions about the spec
- **What does hiding a whole floating section do?** The spec says that such a section is reported, but not when. Here hiding it fails with `floating`, since dropping it would silently lose any source in it. Whether it fails doesn't depend on the order, but the report can only name the junctions that weren't hidden earlier. To discard a section on purpose, `hold` one of its terminals and hide the rest.
- **Is a source a flow or a level?** Both are offered. A level source that's a part has a resistance above zero, because a table of flows can't describe a terminal whose level can't move. An ideal one is `hold`, or a `level` condition of `solve`.
- **May a conductance be negative?** Here it may not. Walls, pipes and resistors have none, and with one a section could be connected and still have no definite level.

## Rules that must always hold
1. Hiding junctions in any order, together or one by one, gives exactly the same value.
2. Hiding a junction never changes what the remaining terminals see, even after they're joined to something else.
3. Flows balance with the sources: what enters at the terminals and the sources is what leaves through the anchors.
4. A section is reported as floating exactly when nothing fixes its level. It's never given a made-up level, and never silently dropped.
5. Two networks are equal exactly when they have the same terminals and behave the same there.
6. A value turned back into parts has no interior junctions, and those parts build the same value.
7. No number is ever rounded or overflows.

## Other rules
- A terminal stays a terminal until it's hidden, merged or held, even if nothing is connected to it or all of its parts cancel.
- Names are compared exactly, and lists of them are in the order of their bytes.
- A pump, a source and a conductance of zero aren't paths: they don't stop a section from floating.
- `solve` fails if any section floats, even one that has no condition or whose flows balance. `resistance` doesn't need a fixed level, and ignores the sections that it can't reach.
- All anchors lead to one outside, so the resistance between two anchored terminals includes the way round through it. Sources don't affect a resistance, and a terminal's resistance to itself is zero.
- `hide` and `keep` accept a name twice. `solve` and `rename` fail with `repeated`, since the two could disagree.
- `rename` changes all of its names at once, and never connects two terminals.
- `parts` returns only conductors, anchors, sources and bare terminals. A pump comes back as a source at each end, and a battery as those and a conductor. Where a terminal has an anchor, its source becomes part of that anchor's level.
- `Fraction.parse` returns none for a number of more than 5,000 digits, unless it's given a larger `max_digits`. A large network's numbers can print longer than that.
- `Fraction(n, 0)` panics, while `Fraction.of`, `parse` and `div` return none for a zero divisor.
- Printing and messages show names as they are, without quotes, so they're for people to read. `table()` and a `Problem` have the exact names.
