// When to free a map's spare room. A map keeps the room of the entries that it loses, and freeing
// it costs up to as much as a copy, so that's only done as its size falls to a power of three.

pub fn is_power_of_three(size: Size) -> Bool {
  var rest = size
  while rest > 1 and rest % 3 == 0 {
    decreases rest

    rest /= 3
  }

  rest == 1
}

// For a map that may have lost several entries at once.
pub fn has_passed_power_of_three(before: Size, after: Size) -> Bool {
  for size in after..before {
    if is_power_of_three(size) { return true }
  }

  false
}
