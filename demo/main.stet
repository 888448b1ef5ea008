// Heats a two-room cabin. Levels are in °C, flows are in watts, and resistances are in °C per watt.

import networks { Fraction, Network, Part }

// Three layers, one after the other. Only the wall's two faces remain as terminals, but a gauge
// still tells how cold it gets behind the insulation.
fn wall() -> Network {
  layers = Network.of([
    :resistor("inside", "behind plaster", Fraction(1, 200)),
    :resistor("behind plaster", "behind wool", Fraction(1, 10)),
    :resistor("behind wool", "outside", Fraction(1, 50)),
  ])

  layers.add_level_gauge("behind the wool", at: "behind wool").keep(["inside", "outside"])
}

// A wall and a window, side by side.
fn room(name: Text) -> Network {
  window = Network.of([:conductor("inside", "outside", Fraction(12))])
  named = wall().rename_gauges([("behind the wool", "behind the {name}'s wool")])
  named.join(window).rename([("inside", name)])
}

fn cabin() -> Network {
  fittings =
    Network.of([:source("kitchen", Fraction(1000)), :conductor("kitchen", "bedroom", Fraction(60))])

  room("kitchen").join(room("bedroom")).join(fittings)
}

fn main() {
  if wall().resistance("inside", "outside") is some(resistance) {
    Console.print("A wall's resistance is {resistance} °C per watt.")
  }

  for section in cabin().floating() {
    Console.print("Nothing fixes the temperature of {section.join(", ")}.")
  }

  winter = cabin().solve([:level("outside", Fraction(-5))])
  for name, level in winter.levels { Console.print("  {name}: {level.to_fixed(1)} °C") }
  Console.print("{winter.flows["outside"].neg()} watts leave for the outside.")
  for gauge, level in winter.readings { Console.print("It's {level.to_fixed(1)} °C {gauge}.") }

  bedroom = cabin().remove_all_gauges().hold("outside", Fraction(-5)).keep(["bedroom"])
  Console.print("Seen from the bedroom, all of it is: {bedroom}")
  for part in bedroom.parts() { Console.print("As a part, that's {part}") }
}
