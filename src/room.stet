// When to free a table's spare room. A map keeps the room of the entries that it loses, and freeing
// it costs up to as much as a copy. So that waits until the table has lost enough to pay for it.
// Going by its size alone would free it on every call, for a table that goes up and down by one.

// What a table has lost since its room was last freed, and how many entries it had then.
pub type Room { lost: Int = 0, entries_when_freed: Int = 0 }

// Room is no part of a network's value.
Room is Equal {
  fn equals(self, _other: Self) -> Bool { true }
}

pub fn Room.new(entries: Int = 0) -> Room { Room { entries_when_freed: entries } }

pub fn Room.note_loss(edit self, entries: Int) { @lost += entries }

// Whether a table that now has this many rows should free its room.
pub fn Room.is_worth_freeing(self, rows: Size) -> Bool {
  @lost > max(@entries_when_freed, rows) / 4
}
