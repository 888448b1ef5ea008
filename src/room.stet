// Freeing a table's spare room. A map keeps the room of the entries that it loses, and freeing it
// costs up to as much as a copy. So that waits until the table has lost enough to pay for it. Going
// by its size alone would free it on every call, for a table that goes up and down by one.

import ./linear { Linear, are_same_rows }

// What a table has lost since its room was last freed, and how many entries it had then.
pub type Room { lost: Int = 0, entries_when_freed: Int = 0 }

// Room is no part of a network's value.
Room is Equal {
  fn equals(self, _other: Self) -> Bool { true }
}

pub fn Room.new() -> Room { Room {} }

pub fn Room.note_loss(edit self, entries: Int) { @lost += entries }

// Frees the spare room in a table and in each of its rows, if it has lost enough. Returns whether
// it did.
pub fn Room.free_if_worthwhile(edit self, edit rows: Map<Text, Linear>) -> Bool {
  claim are_same_rows(rows, old rows)

  if @lost <= max(@entries_when_freed, rows.size) / 4 { return false }
  rows.shrink_to_fit()
  var entries = 0
  for _, edit row in rows {
    invariant are_same_rows(rows, old rows)

    row.shrink_to_fit()
    entries += row.entry_count()
  }

  self = Room { entries_when_freed: entries }
  true
}
