// That a network frees the room of what it has lost.

import networks { Fraction, Network, Part }
import sim
import ../model
import ./shapes { chain, point }

// A copy has as much spare room as its original, so it shows what a value holds on to.
fn bytes_in(network: Network) -> Int {
  var copies = List<Network>()
  copies.reserve(1)
  bytes = sim.bytes_allocated(() => copies.push(copy network))
  expect copies == [network]
  bytes
}

fn expect_no_larger_than_new(network: Network) {
  expect bytes_in(network) <= 2 * bytes_in(Network.of(network.parts()))
}

test "a long chain that's reduced to its ends is as small as one resistor" {
  expect_no_larger_than_new(Network.of(chain(5000)).keep([point(0, 0), point(5000, 0)]))
}

// Each call that removes terminals.
type Removal = keep | hide_in_turn | hold_in_turn | merge_in_turn | hide_between_other_calls

type Spokes = Int where 0 <= it <= 600
type Few = Int where 0 <= it <= 8

// The hub's own row is as long as the whole table, so both have to shrink.
test "a network is as small as its table, however its terminals were removed" (
  removal: Removal,
  kept: Few,
  removed: Spokes,
  has_gauge: Bool,
) {
  spokes = List.filled_by(kept + removed, at => "{at}")
  var network =
    Network.of(spokes.map(spoke => Part.resistor("hub", spoke, Fraction(1))) + [:terminal("hub")])

  if has_gauge { network = network.add_intake_gauge("all", at: "hub") }
  match removal {
    :keep => network = network.keep(spokes[..kept] + ["hub"])
    :hide_in_turn => for spoke in spokes[kept..] { network = network.hide([spoke]) }
    :hold_in_turn => for spoke in spokes[kept..] { network = network.hold(spoke, Fraction(1)) }
    :merge_in_turn => for spoke in spokes[kept..] { network = network.merge(spoke, into: "hub") }
    :hide_between_other_calls => for spoke in spokes[kept..] {
      network = Network.empty().join(network.hide([spoke]).remove_all_gauges())
    }
  }

  expect_no_larger_than_new(network)
}

test "a network keeps no room for the gauges that it has lost" (kept: Few, removed: Spokes) {
  pipes = List.filled(kept + removed, Part.resistor("a", "b", Fraction(1)))
  gauged = Network.of(model.with_gauges(pipes))
  expect_no_larger_than_new(gauged.remove_gauges(gauged.gauge_names()[kept..]))
}

// An intake gauge reads nothing once its terminal is hidden, so its whole row goes at once.
test "a gauge keeps no room for weights that cancel" {
  star = Network.of(List.filled_by(40, at => Part.resistor("hub", "{at}", Fraction(1))))
  grounded = star.hold("0", Fraction(0))
  expect_no_larger_than_new(grounded.add_intake_gauge("in", at: "hub").hide(["hub"]).keep([]))
}
