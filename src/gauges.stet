// The gauges of a network: for each one, how its reading depends on the levels at the terminals.

import ./linear { Linear }
import ./room { has_passed_power_of_three, is_power_of_three }

// `readers` has the gauges that depend on each terminal, so that removing a terminal only visits
// those. It has nothing else, and no empty set, so `==` compares just the rows.
pub type Gauges { pub readonly rows: Map<Text, Linear>, readers: Readers }

Gauges is Equal

type Readers = Map<Text, Set<Text>>

pub fn Gauges.empty() -> Gauges { Gauges { rows: Map(), readers: Map() } }

// Returns how many gauges depend on the level at a terminal.
pub fn Gauges.reader_count(self, terminal: Str) -> Size { @readers.get(terminal)?.size else 0 }

// The name has to be a new one.
pub fn Gauges.add(edit self, name: Str, take row: Linear) {
  for terminal, _ in row.terms { add_reader(edit @readers, terminal, name) }
  @rows[name] = row
}

// Returns the gauge's row, or none if there's no such gauge.
pub fn Gauges.remove(edit self, name: Str) -> Linear? {
  row = try @rows.swap_remove(name)
  for terminal, _ in row.terms { remove_reader(edit @readers, terminal, name) }
  if is_power_of_three(@rows.size) { @rows.shrink_to_fit() }
  row
}

// Writes `level` in place of the level at a terminal, in every row.
pub fn Gauges.substitute(edit self, terminal: Str, level: Linear) {
  names = remove_readers(edit @readers, terminal) else return
  for name in names {
    edit row = @rows[name]
    size = row.terms.size
    row.substitute(terminal, level)
    if has_passed_power_of_three(size, row.terms.size) { row.shrink_to_fit() }
    for other, _ in level.terms {
      if row.terms.has(other) {
        add_reader(edit @readers, other, name)
      } else {
        remove_reader(edit @readers, other, name)
      }
    }
  }
}

fn add_reader(edit readers: Readers, terminal: Str, name: Str) {
  readers.get_or_insert(terminal, Set()).add(name)
}

fn remove_reader(edit readers: Readers, terminal: Str, name: Str) {
  edit names = readers.get(terminal) else return
  if not names.swap_remove(name) { return }
  if is_power_of_three(names.size) { names.shrink_to_fit() }
  if names.is_empty() { _ = remove_readers(edit readers, terminal) }
}

fn remove_readers(edit readers: Readers, terminal: Str) -> Set<Text>? {
  names = try readers.swap_remove(terminal)
  if is_power_of_three(readers.size) { readers.shrink_to_fit() }
  names
}

// `new_names` has to have a different name for each terminal that a row depends on.
pub fn Gauges.with_terminals_renamed(
  self,
  new_names: Map<Text, Text>,
  old_names: ProofOnly<Map<Text, Text>>,
) -> Gauges {
  var renamed = Gauges.empty()
  for name, row in @rows { renamed.add(name, row.renamed(new_names, old_names)) }
  renamed
}
