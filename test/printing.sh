#!/bin/sh
# A type that prints inside the package may not print in a program that has added it, so this tries
# printing from one.
set -eu

package=$PWD
folder=$(mktemp -d)
trap 'rm -rf "$folder"' EXIT
stet new "$folder/app" tool empty
cd "$folder/app"
stet add "$package" scope/networks
rm -f src/*.tests

cat > src/main.stet <<'END'
import scope/networks { Condition, Fraction, Network, Part }

fn main() {
  network = Network.of([:gauged("g", :anchor("a", Fraction(1), Fraction(5, 2)))])
  for part in network.parts() { Console.print("{part}") }
  condition = Condition.level("a", Fraction(1))
  Console.print("{condition}")
  Console.print("{network.solve([condition])}")
  Console.print("{network.table()}")
  Console.print("{Part.gauged("lamp", :resistor("plus", "minus", Fraction(5)))}")
}
END
stet run src/main.stet > printed
diff - printed <<'END'
anchor("a", 1, 5/2)
formula("g", -5/2, [("a", 1)])
level("a", 1)
Solution { levels: Map { "a": 1 }, flows: Map { "a": -3/2 }, readings: Map { "g": -3/2 } }
Table { terminals: ["a"], coefficients: [[1]], offsets: [-5/2], gauges: ["g"], weights: [[1]], constants: [-5/2] }
gauged("lamp", resistor("plus", "minus", 5))
END

# The cabin example needs nothing changed but the package's name.
sed 's|^import networks|import scope/networks|' "$package/demo/main.stet" > src/main.stet
stet run src/main.stet > printed
(cd "$package" && stet run demo/main.stet) | diff - printed
test "$(tail -n 1 printed)" = "As a part, that's anchor(\"bedroom\", 35, 115/7)"
