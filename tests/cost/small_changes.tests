// That a change to one place costs little, however large the network is.

import networks { Fraction, Network, Part }
import sim
import ../model
import ./shapes { chain, point }
import ./work { work_of }

// Each call that changes just one place in a network.
type SmallChange = hide | hold | merge | join | add_gauge | rename_gauge | remove_gauge

fn after(take network: Network, change: SmallChange, cut: Int) -> Network {
  at = point(cut, 0)
  match change {
    :hide => network.hide([at])
    :hold => network.hold(at, Fraction(1))
    :merge => network.merge(at, into: point(cut + 1, 0))
    :join => network.join(Network.of([:gauged(at, :source(at, Fraction(1)))]))
    :add_gauge => network.add_intake_gauge(at, at)
    :rename_gauge => network.rename_gauges([("part {cut}", at)])
    :remove_gauge => network.remove_gauges(["part {cut}"])
  }
}

fn work_of_changes_along_chain(length: Size, change: SmallChange) -> Int {
  parts = chain(length)
  weights = model.names_in(parts).map(name => (name, Fraction(1)))
  var network = Network.of(model.with_gauges(parts) + [:formula("sum", Fraction(0), weights)])
  work_of(() => {
    for cut in 1..length by 2 {
      network = after(replace(edit network, Network.empty()), change, cut)
    }
  })
}

test "a small change doesn't visit the gauges that it leaves alone" {
  change = each(SmallChange.all)
  expect work_of_changes_along_chain(1000, change) <= 12 * work_of_changes_along_chain(100, change)
}

// Each pair of small changes that takes something away and puts as much back.
type Seesaw = hide | hold | merge | rename_gauge | gauge_on_new_terminal | weight_of_formula

fn rock(take network: Network, seesaw: Seesaw) -> Network {
  film = Network.of([:resistor(point(0, 0), "film", Fraction(1))])
  match seesaw {
    :hide => network.join(film).hide(["film"])
    :hold => network.join(Network.of([:terminal("film")])).hold("film", Fraction(0))
    :merge => network.join(film).merge("film", into: point(0, 0))
    :rename_gauge => network.rename_gauges([("sum", "total")]).rename_gauges([("total", "sum")])
    :gauge_on_new_terminal => network.add_level_gauge("dew", at: "bare").remove_gauges(["dew"])
    :weight_of_formula => {
      // The weight at the tip is split between two terminals, and one of them becomes the tip.
      fork = Network.of(["left", "right"].map(end => Part.resistor("tip", end, Fraction(1))))
      split = network.join(fork).hide(["tip"]).join(Network.of([:terminal("tip")]))
      split.merge("left", into: "tip").merge("right", into: "tip")
    }
  }
}

// Rocks a gauged star of this size. Moving a map takes few steps, so this counts bytes instead.
fn bytes_for_rocking(seesaw: Seesaw, size: Size) -> Int {
  parts = List.filled_by(size, at => Part.resistor(point(0, 0), point(at + 1, 0), Fraction(1)))
  followed = if seesaw == :weight_of_formula { model.names_in(parts) } else { [point(0, 0)].list() }
  weights = (followed + ["tip"]).map(name => (name, Fraction(1)))
  others: List<Part> = [:formula("sum", Fraction(0), weights), :terminal("bare")]
  var network = Network.of(model.with_gauges(parts) + others)
  sim.bytes_allocated(() => {
    for _ in 0..100 {
      network = rock(replace(edit network, Network.empty()), seesaw)
    }
  })
}

test "a small change takes about as much work at every size" {
  set_time_limit(120s)
  seesaw = each(Seesaw.all)
  enough = bytes_for_rocking(seesaw, 10)
  slow_sizes = List
    .filled_by(270, size => size + 1)
    .filter(size => { bytes_for_rocking(seesaw, size) > 2 * enough })

  expect slow_sizes == []
}
