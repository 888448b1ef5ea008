// The networks whose costs are measured.

import networks { Fraction, Network, Part }
import random
import ../model

pub fn point(cut: Int, row: Int) -> Text { "{cut}.{row}" }

pub fn cell(minus: Text, plus: Text) -> Part { :battery(minus, plus, Fraction(3), Fraction(1)) }

pub fn even_plate(rows: Size, cuts: Size) -> List<Part> {
  var parts = List<Part>()
  for cut in 0..cuts {
    for row in 0..rows {
      parts.push(:resistor(point(cut, row), point(cut + 1, row), Fraction(1)))
      if row > 0 {
        parts.push(:resistor(point(cut, row - 1), point(cut, row), Fraction(1)))
      }
    }
  }

  parts
}

// Resistors of 1, from point(0, 0) to point(length, 0).
pub fn chain(length: Size) -> List<Part> { even_plate(1, length) }

// A long, thin network is a list of segments, each of which leads from one cut to the next.
pub type Segment = List<Part>

// What each segment has besides its resistors.
pub type Fitting = nothing | anchor | source | battery | rung_to_ground

pub fn segment(cut: Int, rows: Size, fitting: Fitting, edit rng: random.Rng) -> Segment {
  var parts = List<Part>()
  for row in 0..rows {
    parts.push(:resistor(point(cut, row), point(cut + 1, row), measured(edit rng)))
    if row > 0 {
      parts.push(:resistor(point(cut, row - 1), point(cut, row), measured(edit rng)))
    }
  }

  at = point(cut, 0)
  match fitting {
    :nothing => {}
    :anchor => parts.push(:anchor(at, measured(edit rng), Fraction(20)))
    :source => parts.push(:source(at, measured(edit rng)))
    :battery => parts.push(:battery(at, point(cut + 1, rows - 1), Fraction(3), measured(edit rng)))
    :rung_to_ground => parts.push(:resistor(at, "ground", measured(edit rng)))
  }

  parts
}

// Values with many digits make a short network's numbers grow as a long one's do.
fn measured(edit rng: random.Rng) -> Fraction {
  Fraction(rng.between(1, 1 << 60), rng.between(1, 1 << 60))
}

// Each way for a network to be large. The last two have fewer terminals or gauges than a piece.
pub type Bulk = chain | gauged_chain | star | long_formula | clique | gauges_on_one_pipe

pub fn bulky(bulk: Bulk, size: Size) -> Network {
  ends = List.filled_by(size, cut => point(cut, 0))
  few = ends[..size.isqrt()]
  Network.of(match bulk {
    :chain => chain(size)
    :gauged_chain => model.with_gauges(chain(size))
    :star => ends.map(end => Part.resistor(ends[0], end, Fraction(1)))
    :long_formula => [:formula("sum", Fraction(0), ends.map(end => (end, Fraction(1))))]
    :clique => few.flat_map(a => few.map(b => Part.resistor(a, b, Fraction(1))))
    :gauges_on_one_pipe => model.with_gauges(List.filled(size, chain(1)[0]))
  })
}
