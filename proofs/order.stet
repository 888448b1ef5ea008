// Why two junctions, x and y, can be hidden in either order.
//
// An entry of the result depends on nine of the network's: those in the rows of x, of y and of the
// entry, and in the same three columns. With each row over a common bottom, both orders give the
// determinant of all nine, divided by that of the junctions' four.

import ../networks { Network }
import ../src/ratio { Ratio, Step, equal_outcomes, equals_through, ratio }

pub proof fn both_orders_agree(
  network: Network,
  after_x: Network,
  x_then_y: Network,
  after_y: Network,
  y_then_x: Network,
  x: Text,
  y: Text,
  row: Text,
  column: Text?,
) {
  require after_x.is_without(x, network), x_then_y.is_without(y, after_x)
  require after_y.is_without(y, network), y_then_x.is_without(x, after_y)
  claim x_then_y.entry(row, column).equals(y_then_x.entry(row, column))

  if row != x and row != y and column != x and column != y {
    one = Columns { x, y, last: column }
    other = Columns { x: y, y: x, last: column }
    one_order(network, after_x, x_then_y, one, row)
    one_order(network, after_y, y_then_x, other, row)
    answer = by_determinants(network, one, row)

    // Swapping x and y swaps two rows and two columns, which leaves both determinants as they were.
    prove answer == by_determinants(network, other, row)
  } else {
    stays_gone(network, after_x, x_then_y, x, y, row, column)
    stays_gone(network, after_y, y_then_x, y, x, row, column)
  }
}

// The second step brings nothing back to the first junction's row or column.
proof fn stays_gone(
  network: Network,
  after_x: Network,
  after_both: Network,
  x: Text,
  y: Text,
  row: Text,
  column: Text?,
) {
  require after_x.is_without(x, network), after_both.is_without(y, after_x)
  require row == x or row == y or column == x or column == y
  claim after_both.entry(row, column).equals(ratio(0, 1))

  if row != y and column != y {
    step = after_x.step(y, row, column)
    prove step.direct.top == 0 and (step.inward.top == 0 or step.outward.top == 0)
    prove step.outcome().top == 0
  }
}

spec data Columns { x: Text, y: Text, last: Text? }

// A row's entries in the three columns, as whole numbers over one bottom.
spec data Row { x: Int, y: Int, last: Int, bottom: Int }

spec fn row_of(network: Network, name: Text, columns: Columns) -> Row {
  x = network.entry(name, columns.x)
  y = network.entry(name, columns.y)
  last = network.entry(name, columns.last)
  Row {
    x: x.top * y.bottom * last.bottom,
    y: x.bottom * y.top * last.bottom,
    last: x.bottom * y.bottom * last.top,
    bottom: x.bottom * y.bottom * last.bottom,
  }
}

spec fn has_row(network: Network, name: Text, columns: Columns, row: Row) -> Bool {
  network.entry(name, columns.x).equals(ratio(row.x, row.bottom))
    and network.entry(name, columns.y).equals(ratio(row.y, row.bottom))
    and network.entry(name, columns.last).equals(ratio(row.last, row.bottom))
}

spec fn by_determinants(network: Network, columns: Columns, name: Text) -> Ratio {
  determinants(
    row_of(network, columns.x, columns),
    row_of(network, columns.y, columns),
    row_of(network, name, columns),
  )
}

spec fn determinants(p: Row, q: Row, r: Row) -> Ratio {
  minor = p.x * q.y - p.y * q.x
  ratio(
    r.last * minor - r.y * (p.x * q.last - p.last * q.x) + r.x * (p.y * q.last - p.last * q.y),
    r.bottom * minor,
  )
}

proof fn one_order(
  network: Network,
  after_x: Network,
  after_both: Network,
  at: Columns,
  row: Text,
) {
  require after_x.is_without(at.x, network), after_both.is_without(at.y, after_x)
  require at.x != at.y, row != at.x, row != at.y, at.last != at.x, at.last != at.y
  claim after_both.entry(row, at.last).equals(by_determinants(network, at, row))

  // Each of the three rows is put over one bottom.
  common_bottom(network, at.x, at)
  common_bottom(network, at.y, at)
  common_bottom(network, row, at)
  p = row_of(network, at.x, at)
  q = row_of(network, at.y, at)
  r = row_of(network, row, at)
  first_step(network, after_x, at, at.y, p, q)
  first_step(network, after_x, at, row, p, r)
  entry = after_both.entry(row, at.last)
  prove entry.equals(after_x.step(at.y, row, at.last).outcome())
  second_step(entry, after_x.step(at.y, row, at.last), p, q, r)
}

proof fn common_bottom(network: Network, name: Text, columns: Columns) {
  claim has_row(network, name, columns, row_of(network, name, columns))
}

// What's left of a row once x, whose row is p, is gone.
spec fn Row.without_x(self, p: Row) -> Row {
  Row { x: 0, y: @y * p.x - @x * p.y, last: @last * p.x - @x * p.last, bottom: @bottom * p.x }
}

proof fn first_step(network: Network, after_x: Network, at: Columns, name: Text, p: Row, r: Row) {
  spec rest = r.without_x(p)

  require after_x.is_without(at.x, network), at.x != at.y, at.last != at.x, name != at.x
  require has_row(network, at.x, at, p), has_row(network, name, at, r)

  claim after_x.entry(name, at.y).equals(ratio(rest.y, rest.bottom))
  claim after_x.entry(name, at.last).equals(ratio(rest.last, rest.bottom))

  to_y = network.step(at.x, name, at.y)
  whole_step(after_x.entry(name, at.y), to_y, r.y, r.x, r.bottom, p.x, p.y, p.bottom)
  to_last = network.step(at.x, name, at.last)
  whole_step(after_x.entry(name, at.last), to_last, r.last, r.x, r.bottom, p.x, p.last, p.bottom)
}

proof fn second_step(entry: Ratio, step: Step, p: Row, q: Row, r: Row) {
  spec pivot = q.without_x(p)
  spec rest = r.without_x(p)

  require entry.equals(step.outcome())
  require step.direct.equals(ratio(rest.last, rest.bottom))
  require step.inward.equals(ratio(rest.y, rest.bottom))
  require step.pivot.equals(ratio(pivot.y, pivot.bottom))
  require step.outward.equals(ratio(pivot.last, pivot.bottom))

  claim entry.equals(determinants(p, q, r))

  whole_step(entry, step, rest.last, rest.y, rest.bottom, pivot.y, pivot.last, pivot.bottom)

  // This is the ratio of the determinants, with p.x as an extra factor of its top and its bottom.
  found = ratio(rest.last * pivot.y - rest.y * pivot.last, rest.bottom * pivot.y)
  equals_through(entry, found, determinants(p, q, r))
}

// The outcome of a step whose row is over the bottom r, and whose pivot's row is over p.
proof fn whole_step(entry: Ratio, step: Step, a: Int, b: Int, r: Int, c: Int, d: Int, p: Int) {
  require entry.equals(step.outcome())
  require step.direct.equals(ratio(a, r)), step.inward.equals(ratio(b, r))
  require step.pivot.equals(ratio(c, p)), step.outward.equals(ratio(d, p))
  claim entry.equals(ratio(a * c - b * d, r * c))

  same = Step { direct: ratio(a, r), inward: ratio(b, r), pivot: ratio(c, p), outward: ratio(d, p) }
  equal_outcomes(step, same)
  equals_through(entry, same.outcome(), ratio(a * c - b * d, r * c))
}
