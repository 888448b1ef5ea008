// The levels in a network, kept so that neighbors are quick to compare.
//
// A large part of a network may be at levels that are all long numbers, but that differ by short
// ones, as the pipes are beyond a reduced ladder. So just one of those levels is worked out, as a
// *mark*, and the others are kept as offsets from it. The mark then cancels from their differences
// with no arithmetic, and it hardly matters where the levels are measured from.

import ./amounts { Amounts, amounts_in }
import ./fraction { Fraction }
import ./linear { Linear }
import ./number as numbers

// Each offset is the level at one mark, plus a constant.
pub type Survey {
  pub readonly marks: Map<Text, Fraction>,
  offsets: Map<Text, Linear>,
  keeping: Keeping,
}

// Offsets take work to find, which is wasted if every level is wanted anyway. So a survey can keep
// its levels in full, as marks.
pub type Keeping = in_full | with_offsets

// Whether it has these levels, just as they're written.
pub spec fn Survey.has_marks(self, known: Map<Text, Fraction>) -> Bool {
  every name: Text {
    not known.has(name) or identical(@marks.get(name), known.get(name))
  }
}

pub spec fn Survey.agrees_with(self, levels: Amounts) -> Bool {
  linear.are_right(@offsets, levels) and every name: Text {
    if @marks.get(name) is some(level) { levels.at(name) == level.number() }
  }
}

pub fn Survey.of(take known: Map<Text, Fraction>, keeping: Keeping) -> Survey {
  claim result.has_marks(old known)
  claim every levels: Amounts {
    result.agrees_with(levels) == every name: Text {
      if (old known).get(name) is some(level) { levels.at(name) == level.number() }
    }
  }

  Survey { marks: known, offsets: Map(), keeping }
}

// Returns a level that the survey has.
pub fn Survey.level(self, name: Str) -> Fraction {
  claim if @marks.get(name) is some(level) { identical(result, level) }
  claim every levels: Amounts {
    if @agrees_with(levels) { result.number() == levels.at(name) }
  }

  @marks.get(name) else @value_at_marks(@offsets[name])
}

// Works a quantity out. The survey has to have every level that it depends on.
pub fn Survey.value(self, quantity: Linear) -> Fraction {
  claim every levels: Amounts {
    if @agrees_with(levels) { result.number() == quantity.at(levels) }
  }

  if @offsets.is_empty() { return @value_at_marks(quantity) }
  @value_at_marks(quantity.with_levels(@offsets))
}

fn Survey.value_at_marks(self, quantity: Linear) -> Fraction {
  claim every levels: Amounts {
    if @agrees_with(levels) { result.number() == quantity.at(levels) }
  } by {
    linear.ignores_other_levels(quantity, levels, amounts_in(@marks))
  }

  quantity.value(@marks)
}

// Adds a terminal whose level is given in terms of its neighbors, which the survey already has.
pub fn Survey.add(edit self, name: Str, level: Linear) {
  claim every other: Text {
    other == name or identical(@marks.get(other), (old self).marks.get(other))
  }

  claim every levels: Amounts {
    if (old self).agrees_with(levels) and level.at(levels) == levels.at(name) {
      @agrees_with(levels)
    }
  }

  if @keeping == :in_full {
    @marks[name] = @value(level)
    return
  }

  relative = level.with_levels(@offsets)
  mark = @latest_mark_in(relative) else {
    @marks[name] = @value_at_marks(relative)
    return
  }

  rise = @value_at_marks(relative.minus(Linear.level(mark)))
  prove every levels: Amounts {
    if @agrees_with(levels) and level.at(levels) == levels.at(name) {
      levels.at(mark).plus(rise.number()) == levels.at(name)
    }
  } by {
    numbers.minus_undoes_plus(levels.at(name), levels.at(mark))
  }

  if is_much_shorter(rise, @marks[mark]) and not @has_nearer_neighbor(level, rise) {
    @offsets[name] = Linear.level(mark).plus(Linear.fixed(rise))
  } else {
    @marks[name] = @marks[mark].add(rise)
  }
}

// Any of its marks would do, but always taking the latest makes neighbors end up with the same one.
fn Survey.latest_mark_in(self, quantity: Linear) -> Text? {
  quantity.terms.keys().max_by(mark => @marks.position(mark) else panic("it's in terms of marks"))
}

// Whether neighbors share most of a long offset, which a new mark would take out.
fn Survey.has_nearer_neighbor(self, level: Linear, rise: Fraction) -> Bool {
  level.terms.any((neighbor, _) => {
    @offsets.get(neighbor) is some(offset) and is_much_shorter(rise.sub(offset.constant), rise)
  })
}

// Numbers of up to this many bits are all quick to work with.
const short_bits = 256

fn is_much_shorter(a: Fraction, b: Fraction) -> Bool { 4 * bits_in(a) + short_bits < bits_in(b) }

fn bits_in(number: Fraction) -> Int {
  number.numerator.magnitude.bit_length() + number.denominator.magnitude.bit_length()
}
