#!/bin/sh
# A program that imports the package proves its claims again if it relies on them, without the
# proofs that are saved here. This checks that one can.
set -eu

. test/new_importer.sh
cat > src/main.stet <<'END'
import scope/networks { Fraction, Network, Solution }

fn ends_of(rod: Network) -> Network {
  claim if succeeds { result.is_reduction_of(rod) and not result.has("middle") }

  rod.keep(["left", "right"])
}

fn without(network: Network, junction: Text) -> Network {
  claim if succeeds { result.is_without(junction, network) }

  network.hide([junction])
}

fn at_rest(network: Network) -> Solution {
  claim if succeeds { network.is_solved_by(result, []) }

  network.solve([])
}

fn readings_of(network: Network) -> Map<Text, Fraction> {
  claim if succeeds { network.is_read_as(result, []) }

  network.read_gauges([])
}

fn main() {
  halves = Network.of([:resistor("left", "middle", Fraction(1)), :resistor("middle", "right", Fraction(2))])
  rod = ends_of(halves.add_level_gauge("core", at: "middle")).hold("left", Fraction(7))
  Console.print("{at_rest(rod).levels["right"]} {at_rest(rod).readings["core"]} {readings_of(rod)["core"]}")
  Console.print("{without(halves, "middle") == ends_of(halves)}")
}
END
stet prove
stet run src/main.stet > printed
diff - printed <<'END'
7 7 7
true
END
