// Laws about several calls.

import ./networks { Network }
import ./proofs/order { both_orders_agree }

// Hiding one junction and then another gives the same table as hiding them the other way round.
pub fn order_is_ignored(network: Network, x: Text, y: Text) -> ProofOnly<Bool> {
  proved require network.is_reciprocal()
  claim if succeeds { result }

  after_x = network.hide([x])
  x_then_y = (copy after_x).hide([y])
  after_y = network.hide([y])
  y_then_x = (copy after_y).hide([x])
  prove every row: Text, column: Text? {
    x_then_y.entry(row, column).equals(y_then_x.entry(row, column))
  } by {
    both_orders_agree(network, after_x, x_then_y, after_y, y_then_x, x, y, row, column)
  }

  proof_only(x_then_y.has_same_table(y_then_x))
}
