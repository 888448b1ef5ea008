// What it costs to join a piece to a large network.

import networks { Fraction, Network, Part }
import ./shapes { Bulk, bulky, point }
import ./work { work_of }

// The piece's junctions and gauges are removed each time, so the network stays the size it was.
fn work_of_joining_pieces(bulk: Bulk, size: Size, is_piece_first: Bool) -> Int {
  junctions = List.filled_by(40, at => "junction {at}")
  probes = ["a", "b"].map(gauge => Part.gauged(gauge, :source(point(0, 0), Fraction(1))))
  piece = Network.of(junctions.map(name => Part.terminal(name)) + probes)
  var total = bulky(bulk, size), work = 0
  for _ in 0..10 {
    work += work_of(() => {
      large = replace(edit total, Network.empty())
      total = if is_piece_first { (copy piece).join(large) } else { large.join(copy piece) }
    })

    for name in junctions { total = total.hold(name, Fraction(0)) }
    total = total.remove_gauges(["a", "b"])
  }

  work
}

test "a join doesn't visit the larger network, whichever is written first" {
  (bulk, is_piece_first) = (each(Bulk.all), each(false, true))
  expect work_of_joining_pieces(bulk, 1500, is_piece_first)
    <= 2 * work_of_joining_pieces(bulk, 300, is_piece_first: false)
}
