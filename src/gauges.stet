// The table of a network's gauges: how each reading depends on the levels at the terminals.

import ./amounts { Amounts, amounts_in, ones_at }
import ./fraction { Fraction }
import ./linear { Linear }
import ./number { Number, one, zero }
import ./room { Room }

// `readers` has the gauges that depend on each terminal, so that removing a terminal only visits
// those. It has nothing else, and no empty set, so `==` compares just the rows.
pub type Gauges { pub readonly rows: Map<Text, Linear>, readers: Readers, room: Room }
  claim every terminal: Text, name: Text {
    is_reader(@readers, terminal, name) == (@weight(name, terminal) != zero())
  }
  claim has_no_empty_set(@readers)

Gauges is Equal

type Readers = Map<Text, Set<Text>>

// How a gauge depends on the level at `column`, or its constant if the column is none.
pub spec fn Gauges.weight(self, name: Text, column: Text?) -> Number {
  if @rows.get(name) is some(row) { row.entry(column) } else { zero() }
}

pub spec fn Gauges.reading(self, name: Text, levels: Amounts) -> Number {
  if @rows.get(name) is some(row) { row.at(levels) } else { zero() }
}

// How much a reading changes when the levels move by `shift`.
pub spec fn Gauges.change(self, name: Text, shift: Amounts) -> Number {
  if @rows.get(name) is some(row) { row.coefficients().dot(shift) } else { zero() }
}

// Whether no gauge depends on the level at a terminal.
pub spec fn Gauges.ignore(self, terminal: Text) -> Bool {
  every name: Text { @weight(name, terminal) == zero() }
}

spec fn is_reader(readers: Readers, terminal: Text, name: Text) -> Bool {
  readers.get(terminal) is some(names) and names.has(name)
}

spec fn has_no_empty_set(readers: Readers) -> Bool {
  every terminal: Text { not readers.has(terminal) or readers[terminal].size > 0 }
}

pub fn Gauges.empty() -> Gauges {
  claim result.rows.is_empty()

  Gauges { rows: Map(), readers: Map(), room: Room() }
}

// Returns how many gauges depend on the level at a terminal.
pub fn Gauges.reader_count(self, terminal: Str) -> Size { @readers.get(terminal)?.size else 0 }

// Whether any reading changes when the levels at these terminals all rise together. It only visits
// the gauges that depend on them.
pub fn Gauges.notice_rise(self, terminals: [Text]) -> Bool {
  claim result == any name: Text { @change(name, ones_at(terminals)) != zero() }

  var changes = Map<Text, Fraction>()
  spec var done: Amounts = :nothing
  distinct = Set.of(terminals)
  for terminal in distinct {
    invariant every t: Text {
      done.at(t) == if distinct.has(t) and not _rest.has(t) { one() } else { zero() }
    }

    invariant every name: Text { amounts_in(changes).at(name) == @weighed(name, done) }

    @add_weights(edit changes, terminal)
    spec done = done.adding(terminal, one())
  }

  prove every name: Text {
    amounts_in(changes).at(name) == @change(name, ones_at(terminals))
  } by {
    if @rows.get(name) is some(row) {
      amounts.same_dot(done, row.coefficients(), row.coefficients(), ones_at(terminals))
    }
  }

  prove every name, change in changes { change.number() == @change(name, ones_at(terminals)) }
  changes.any((_, change) => not change.is_zero())
}

// The same as `change`, but summed in the order of the shift.
spec fn Gauges.weighed(self, name: Text, shift: Amounts) -> Number {
  if @rows.get(name) is some(row) { shift.dot(row.coefficients()) } else { zero() }
}

// Adds each gauge's weight at a terminal to its sum.
fn Gauges.add_weights(self, edit sums: Map<Text, Fraction>, terminal: Str) {
  spec was = amounts_in(old sums)

  claim every name: Text {
    amounts_in(sums).at(name) == was.at(name).plus(@weight(name, terminal))
  }

  names = @readers.get(terminal) else return
  for name in names {
    invariant every g: Text {
      added = if _rest.has(g) { zero() } else { @weight(g, terminal) }
      amounts_in(sums).at(g) == was.at(g).plus(added)
    }

    sums[name] = @rows[name].coefficient(terminal).add(sums.get(name) else Fraction.zero())
  }
}

pub fn Gauges.add(edit self, name: Str, take row: Linear) {
  spec was = old self

  proved require not @rows.has(name)

  claim identical(@rows.get(name), some(old row))
  claim every other: Text {
    other == name or identical(@rows.get(other), was.rows.get(other))
  }

  for terminal, _ in row.terms {
    invariant has_no_empty_set(@readers)
    invariant every t: Text, g: Text {
      is_reader(@readers, t, g)
        == (is_reader(was.readers, t, g) or (g == name and row.terms.has(t) and not _rest.has(t)))
    }

    add_reader(edit @readers, terminal, name)
  }

  @rows[name] = row
}

// Returns the gauge's row, or none if there's no such gauge.
pub fn Gauges.remove(edit self, name: Str) -> Linear? {
  spec was = old self

  claim identical(result, was.rows.get(name)) and not @rows.has(name)
  claim every other: Text {
    other == name or identical(@rows.get(other), was.rows.get(other))
  }

  row = try @rows.swap_remove(name)
  for terminal, _ in row.terms {
    invariant has_no_empty_set(@readers)
    invariant every t: Text, g: Text {
      is_reader(@readers, t, g) == (is_reader(was.readers, t, g) and (g != name or _rest.has(t)))
    }

    remove_reader(edit @readers, terminal, name)
  }

  @room.note_loss(row.entry_count())
  row
}

// Writes `level` in place of the level at a terminal, in every row.
pub fn Gauges.substitute(edit self, terminal: Str, level: Linear) {
  spec was = old self

  claim every name: Text { @rows.has(name) == was.rows.has(name) }
  claim every other: Text {
    if (other == terminal or was.ignore(other)) and level.entry(other) == zero() { @ignore(other) }
  }

  claim every name: Text, levels: Amounts {
    if level.at(levels) == levels.at(terminal) {
      @reading(name, levels) == was.reading(name, levels)
    }
  } by {
    if @rows.has(name) {
      linear.substitution_laws(@rows[name], was.rows[name], terminal, level)
    }
  }

  names = @readers.swap_remove(terminal) else return
  for name in names {
    invariant has_no_empty_set(@readers)
    invariant every g: Text { @rows.has(g) == was.rows.has(g) }
    invariant every g: Text {
      if names.has(g) and not _rest.has(g) {
        @rows.has(g) and @rows[g].is_substituted(was.rows[g], terminal, level)
      } else {
        identical(@rows.get(g), was.rows.get(g))
      }
    }

    invariant every t: Text, g: Text {
      is_reader(@readers, t, g)
        == (@rows.get(g) is some(row) and row.terms.has(t) and not (t == terminal and _rest.has(g)))
    }

    lost = substitute_in_row(edit @rows[name], edit @readers, name, terminal, level)
    @room.note_loss(lost)
  }
}

// Frees the room that's left by removing and substituting, if there's enough of it.
pub fn Gauges.free_spare_room(edit self) {
  claim linear.are_same_rows(@rows, old @rows)

  if not @room.free_if_worthwhile(edit @rows) { return }
  @readers.shrink_to_fit()
  spec (rows, readers) = (@rows, @readers)
  for _, edit names in @readers {
    invariant identical(@rows, rows) and has_no_empty_set(@readers)
    invariant every t: Text, g: Text { is_reader(@readers, t, g) == is_reader(readers, t, g) }

    names.shrink_to_fit()
  }
}

// `readers` no longer has this gauge for that terminal. Returns how many terms the row has lost,
// which are that terminal's and any that cancel.
fn substitute_in_row(
  edit row: Linear,
  edit readers: Readers,
  name: Str,
  terminal: Str,
  level: Linear,
) -> Int {
  spec was = old readers

  proved require has_no_empty_set(readers)
  proved require every t: Text {
    is_reader(readers, t, name) == (t != terminal and row.terms.has(t))
  }

  claim row.is_substituted(old row, terminal, level) and has_no_empty_set(readers)
  claim every t: Text, g: Text {
    is_reader(readers, t, g) == if g == name { row.terms.has(t) } else { is_reader(was, t, g) }
  }

  row.substitute(terminal, level)
  var lost = 1
  prove every t: Text { row.terms.has(t) == (row.entry(t) != zero()) }
  for other, _ in level.terms {
    invariant every t: Text, g: Text {
      is_done = g == name and level.terms.has(t) and not _rest.has(t)
      is_reader(readers, t, g) == if is_done { row.terms.has(t) } else { is_reader(was, t, g) }
    }

    if row.terms.has(other) {
      add_reader(edit readers, other, name)
    } else {
      remove_reader(edit readers, other, name)
      lost += 1
    }
  }

  lost
}

fn add_reader(edit readers: Readers, terminal: Str, name: Str) {
  claim if has_no_empty_set(old readers) { has_no_empty_set(readers) }
  claim every t: Text, g: Text {
    is_reader(readers, t, g) == (is_reader(old readers, t, g) or (t == terminal and g == name))
  }

  readers.get_or_insert(terminal, Set()).add(name)
}

fn remove_reader(edit readers: Readers, terminal: Str, name: Str) {
  claim if has_no_empty_set(old readers) { has_no_empty_set(readers) }
  claim every t: Text, g: Text {
    is_reader(readers, t, g) == (is_reader(old readers, t, g) and (t != terminal or g != name))
  }

  edit names = readers.get(terminal) else return
  names.swap_remove(name)
  if names.is_empty() { readers.swap_remove(terminal) }
}

// `new_names` has to have a different name for each terminal that a row depends on.
pub fn Gauges.with_terminals_renamed(
  self,
  new_names: Map<Text, Text>,
  old_names: ProofOnly<Map<Text, Text>>,
) -> Gauges {
  claim every name: Text { result.rows.has(name) == @rows.has(name) }
  claim every name: Text {
    if @rows.get(name) is some(row) and row.can_be_renamed(new_names, old_names) {
      result.rows[name].is_renamed(row, old_names)
    }
  }

  var renamed = Gauges.empty()
  for name, row in @rows {
    invariant every g: Text { renamed.rows.has(g) == (@rows.has(g) and not _rest.has(g)) }
    invariant every g: Text {
      if renamed.rows.has(g) and @rows[g].can_be_renamed(new_names, old_names) {
        renamed.rows[g].is_renamed(@rows[g], old_names)
      }
    }

    renamed.add(name, row.renamed(new_names, old_names))
  }

  renamed
}
