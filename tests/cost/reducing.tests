// What it costs to hide many junctions at once.

import networks { Fraction, Network, Part }
import random
import ../model
import ./shapes { Fitting, Segment, even_plate, point, segment }
import ./work { work_of }

// Reduces each half to its ends, joins the two, and hides the cut between them.
fn by_halves(segments: [Segment], from: Size, to: Size, rows: Size) -> Network {
  if to == from + 1 { return Network.of(segments[from]) }
  middle = (from + to) / 2
  joined = by_halves(segments, from, middle, rows).join(by_halves(segments, middle, to, rows))
  joined.hide(List.filled_by(rows, row => point(middle, row)))
}

fn expect_little_more_work_than_by_halves(
  segments: [Segment],
  rows: Size,
  parts: [Part],
  kept: [Text],
) {
  var at_once = Network.empty(), halved = Network.empty()
  work = work_of(() => { at_once = Network.of(parts).keep(kept) })
  enough = work_of(() => {
    halved = by_halves(segments, 0, segments.size, rows).keep(kept)
  })

  expect at_once == halved
  expect work <= 2 * enough
}

test "a long fin is reduced with little more work than it takes by halves" {
  segments: List<Segment> = List.filled_by(1000, cut => [
    :resistor(point(cut, 0), point(cut + 1, 0), Fraction(13_001, 1_000_000)),
    :anchor(point(cut, 0), Fraction(2_707, 1_000_000), Fraction(20)),
  ])

  parts = segments.flat_map(segment => segment)
  expect_little_more_work_than_by_halves(segments, 1, parts, [point(0, 0)])
}

test "any long, thin network is reduced with little more work than it takes by halves" {
  set_time_limit(120s)
  (rows, fitting) = (each(1, 2), each(Fitting.all))
  (keeps_far_end, is_shuffled) = (each(false, true), each(false, true))
  var rng = random.new(1)
  segments = List.filled_by(120, cut => segment(cut, rows, fitting, edit rng))
  var parts = segments.flat_map(segment => segment)
  if is_shuffled { rng.shuffle(edit parts) }
  var kept: List<Text> = [point(0, 0)]
  if keeps_far_end { kept.push(point(segments.size, 0)) }
  if fitting == :rung_to_ground { kept.push("ground") }
  expect_little_more_work_than_by_halves(segments, rows, parts, kept)
}

fn work_of_keeping(parts: [Part], kept: [Text]) -> Int {
  network = Network.of(parts)
  work_of(() => { _ = network.keep(kept) })
}

fn work_of_dead_end(length: Size) -> Int {
  var rng = random.new(1)
  segments = List.filled_by(length, cut => segment(cut, 1, :nothing, edit rng))
  work_of_keeping(segments.flat_map(segment => segment), [point(0, 0)])
}

test "a dead end takes work in proportion to its length" {
  expect work_of_dead_end(1000) <= 12 * work_of_dead_end(100)
}

test "a gauge on every pipe adds little to the work of reducing a chain or a plate" {
  (rows, cuts) = each((1, 2000), (14, 14))
  parts = even_plate(rows, cuts)
  ends = [point(0, 0), point(cuts, rows - 1)]
  expect work_of_keeping(model.with_gauges(parts), ends) <= 5 * work_of_keeping(parts, ends)
}

test "a formula over a whole fin takes about as much work again as the fin does" {
  var rng = random.new(1)
  parts = List.filled_by(120, cut => segment(cut, 1, :anchor, edit rng)).flat_map(parts => parts)
  weights = model.names_in(parts).map(name => (name, Fraction(1)))
  formulas = List.filled_by(each(1, 12), at => Part.formula("{at}", Fraction(0), weights))
  expect work_of_keeping(parts + formulas, [point(0, 0)])
    <= (2 * formulas.size + 1) * work_of_keeping(parts, [point(0, 0)])
}
