#!/bin/sh
# A type that prints inside the package may not print in a program that has added it, so this tries
# printing from one.
set -eu

. test/new_importer.sh

# Every public type prints, including any that's added later. Those left out are only for claims.
cat > src/main.stet <<'END'
import scope/networks

fn main() {}
END
files=$(cd "$package" && grep -l -e '^pub module' -e '^part of networks' ./*.stet src/*.stet)
types=$(cd "$package" && sed -n -E 's/^pub (type|data) ([A-Za-z]+).*/\2/p' $files)
echo "$types" | grep -q -x Part
for type in $(echo "$types" | grep -v -x -e Amounts -e Label -e Number -e Ratio); do
  name=$(echo "$type" | tr A-Z a-z)
  echo "pub fn show_$name(value: networks.$type) -> Text { \"{value}\" }" >> src/main.stet
done
stet check

cat > src/main.stet <<'END'
import scope/networks { Condition, Fraction, Network, Part }

fn main() {
  network = Network.of([:gauged("g", :anchor("a", Fraction(1), Fraction(5, 2)))])
  for part in network.parts() { Console.print("{part}") }
  condition = Condition.level("a", Fraction(1))
  Console.print("{condition}")
  Console.print("{network.solve([condition])}")
  Console.print("{network.table()}")
  Console.print("{Part.gauged("lamp", :resistor("plus", "minus", Fraction(5)))}")
}
END
stet run src/main.stet > printed
diff - printed <<'END'
anchor("a", 1, 5/2)
formula("g", -5/2, [("a", 1)])
level("a", 1)
Solution { levels: Map { "a": 1 }, flows: Map { "a": -3/2 }, readings: Map { "g": -3/2 } }
Table { terminals: ["a"], coefficients: [[1]], offsets: [-5/2], gauges: ["g"], weights: [[1]], constants: [-5/2] }
gauged("lamp", resistor("plus", "minus", 5))
END

# The cabin example needs nothing changed but the package's name.
sed 's|^import networks|import scope/networks|' "$package/demo/main.stet" > src/main.stet
stet run src/main.stet > printed
(cd "$package" && stet run demo/main.stet) | diff - printed
test "$(tail -n 1 printed)" = "As a part, that's anchor(\"bedroom\", 35, 115/7)"
