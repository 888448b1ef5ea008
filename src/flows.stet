// The two edits that a network's table is changed by. One of them alone may leave it lopsided, as
// when a conductor has only been added at one end, so they take the table and not the network.

part of networks

// How the flow at each terminal depends on the levels.
type Flows = Map<Text, Linear>

fn add_flow(edit flows: Flows, name: Str, flow: Linear) {
  spec was = old flows

  claim flows.has(name) and is_added(flows, was, name, flow)
  claim every row: Text { row == name or identical(flows.get(row), was.get(row)) }

  flows.get_or_insert(name, Linear.zero()).add_multiple(Fraction(1), flow)
}

// Removes a terminal whose level is known in terms of the others, and returns the flow it had.
fn remove_terminal(edit flows: Flows, edit room: Room, name: Str, level: Linear) -> Linear {
  spec was = old flows

  claim identical(was.get(name), some(result))
  claim if is_reciprocal(was) { is_removed(flows, was, name, level) }
  claim every row: Text {
    row == name or result.terms.has(row) or identical(flows.get(row), was.get(row))
  }

  flow = flows.swap_remove(name) else panic("only a terminal is removed")

  // Conductors work both ways, so the flows that depend on this level are those of its neighbors.
  for neighbor, _ in flow.terms {
    invariant every row: Text { flows.has(row) == (row != name and was.has(row)) }
    invariant every row: Text {
      if flows.has(row) {
        if _rest.has(row) or not flow.terms.has(row) {
          identical(flows[row], was[row])
        } else {
          flows[row].is_substituted(was[row], name, level)
        }
      }
    }

    if edit flows.get(neighbor) is some(other) { other.substitute(name, level) }
  }

  prove every row: Text {
    if is_reciprocal(was) and flows.has(row) { flows[row].is_substituted(was[row], name, level) }
  } by {
    prove if is_reciprocal(was) { entry(was, row, name) == entry(was, name, row) }
  }

  // Its own row is gone, and a term from each neighbor's.
  room.note_loss(2 * flow.terms.size + 1)
  flow
}

// Each call that removes terminals ends with this, or a network would stay as large as it ever was.
fn Network.free_spare_room(edit self) {
  claim linear.are_same_rows(@flows, old @flows)
  claim linear.are_same_rows(@gauges.rows, (old self).gauges.rows)

  @gauges.free_spare_room()
  if not @room.is_worth_freeing(@flows.size) { return }
  shrink_table(edit @flows)
  @room = Room(count_entries(@flows))
}
