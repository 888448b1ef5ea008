// Networks between the smallest and the largest, in which a junction can have many neighbors.

import networks { Condition, Fraction, Network, Part }
import random
import ./model

type Count = Int where 7 <= it <= 20
type Percent = Int where 0 <= it <= 100

// Each two names are connected by this chance. Some have an anchor or a source.
fn mesh(count: Count, chance: Percent, edit rng: random.Rng) -> List<Part> {
  var parts = List<Part>()
  for i in 0..count {
    parts.push(:source("n{i}", Fraction(rng.between(-2, 2))))
    if rng.below(6) == 0 {
      parts.push(:anchor("n{i}", Fraction(1), Fraction(rng.below(4))))
    }

    for j in 0..i {
      if rng.below(100) < chance {
        parts.push(:conductor("n{i}", "n{j}", Fraction(rng.between(1, 3))))
      }
    }
  }

  parts
}

test "a crowded network is reduced as it is one junction at a time" (
  count: Count,
  chance: Percent,
  seed: u64,
) {
  var rng = random.new(seed)
  parts = mesh(count, chance, edit rng)
  whole = Network.of(parts)
  var names = model.names_in(parts)
  rng.shuffle(edit names)
  kept = names.split_off(rng.below(count + 1)).sorted()
  lost = model.floating_sections(parts, held: kept)
  if not lost.is_empty() {
    expect whole.hide(names) fails :floating(sections) and sections == lost
    return
  }

  reduced = whole.hide(names)
  expect reduced.terminals() == kept
  expect whole.keep(kept) == reduced
  var stepwise = copy whole
  for name in names { stepwise = stepwise.hide([name]) }
  expect stepwise == reduced

  conditions: List<Condition> = kept.map(name => :level(name, Fraction(rng.below(10))))
  flows = model.flows_at(parts, whole.solve(conditions).levels)
  expect names.all(name => flows[name].is_zero())
  expect reduced.solve(conditions).flows == Map.of(kept, name => (name, flows[name]))
}

test "a crowded network's gauges read the same, however its junctions are hidden" (
  count: Count,
  chance: Percent,
  gauged: Percent,
  seed: u64,
) {
  var rng = random.new(seed)
  plain = mesh(count, chance, edit rng) + [:anchor("n0", Fraction(1), Fraction(2))]
  var parts = model.with_gauges(plain), names = model.names_in(plain)
  for at, part in plain {
    if rng.below(100) >= gauged { parts[at] = part }
  }

  parts.push(:formula("all", Fraction(1), names.map(name => (name, Fraction(rng.below(3))))))
  rng.shuffle(edit names)
  var kept = names.split_off(rng.below(count + 1))

  // A section that would be lost keeps one terminal.
  kept.extend(model.floating_sections(parts, held: kept).map(section => section[0]))
  names.retain(name => not kept.has(name))

  whole = Network.of(parts)
  reduced = whole.keep(kept)
  var stepwise = copy whole
  for name in names { stepwise = stepwise.hide([name]) }
  expect stepwise == reduced and Network.of(reduced.parts()) == reduced
  expect reduced.remove_all_gauges() == Network.of(plain).keep(kept)

  conditions: List<Condition> = kept.map(name => :level(name, Fraction(rng.below(10))))
  levels = Network.of(plain).solve(conditions).levels
  probes = parts.filter_map(model.probe_in)
  expected = Map.of(probes, ((gauge, probe)) => (gauge, probe.reading(levels)))
  expect reduced.solve(conditions).readings == expected
  expect whole.solve(conditions).readings == expected
}
