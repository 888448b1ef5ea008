// The table of a network's flows, and the edits that it's changed by. Adding or removing one flow
// may leave it lopsided, as when a conductor has only been added at one end. So the claim that it's
// symmetric is on Network, and not here.

part of networks

// How the flow at each terminal depends on the levels.
type Flows { rows: Map<Text, Linear> = Map(), room: Room = Room() }

Flows is Equal

fn Flows.add(edit self, name: Str, flow: Linear) {
  spec was = old self

  claim @rows.has(name) and is_added(self, was, name, flow)
  claim every row: Text { row == name or identical(@rows.get(row), was.rows.get(row)) }

  @rows.get_or_insert(name, Linear.zero()).add_multiple(Fraction(1), flow)
}

// Removes a terminal whose level is known in terms of the others, and returns the flow it had.
fn Flows.remove(edit self, name: Str, level: Linear) -> Linear {
  spec was = old self

  claim identical(was.rows.get(name), some(result))
  claim if is_reciprocal(was) { is_removed(self, was, name, level) }
  claim every row: Text {
    row == name or result.terms.has(row) or identical(@rows.get(row), was.rows.get(row))
  }

  flow = @rows.swap_remove(name) else panic("only a terminal is removed")

  // Conductors work both ways, so the flows that depend on this level are those of its neighbors.
  for neighbor, _ in flow.terms {
    invariant every row: Text { @rows.has(row) == (row != name and was.rows.has(row)) }
    invariant every row: Text {
      if @rows.has(row) {
        if _rest.has(row) or not flow.terms.has(row) {
          identical(@rows[row], was.rows[row])
        } else {
          @rows[row].is_substituted(was.rows[row], name, level)
        }
      }
    }

    if edit @rows.get(neighbor) is some(other) { other.substitute(name, level) }
  }

  prove every row: Text {
    if is_reciprocal(was) and @rows.has(row) {
      @rows[row].is_substituted(was.rows[row], name, level)
    }
  } by {
    prove if is_reciprocal(was) { entry(was, row, name) == entry(was, name, row) }
  }

  // Its own row is gone, and a term from each neighbor's.
  @room.note_loss(2 * flow.terms.size + 1)
  flow
}

// Each call that removes terminals ends with this, or a network would stay as large as it ever was.
fn Network.free_spare_room(edit self) {
  claim linear.are_same_rows(@flows.rows, (old self).flows.rows)
  claim linear.are_same_rows(@gauges.rows, (old self).gauges.rows)

  @gauges.free_spare_room()
  _ = @flows.room.free_if_worthwhile(edit @flows.rows)
}
