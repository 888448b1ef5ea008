import system { FakeStdout }

test "the demo heats the cabin" {
  var stdout = FakeStdout.new()
  code = with Console = edit stdout { main() }
  expect code == 0
  expect stdout.out.utf8_lossy().lines() == [
    "A wall's resistance is 1/8 °C per watt.",
    "Nothing fixes the temperature of bedroom, kitchen, outside.",
    "  bedroom: 16.4 °C",
    "  kitchen: 23.6 °C",
    "  outside: -5.0 °C",
    "1000 watts leave for the outside.",
    "It's -1.6 °C behind the bedroom's wool.",
    "It's -0.4 °C behind the kitchen's wool.",
    "Seen from the bedroom, all of it is: flow at bedroom = 35 [bedroom] - 575",
    "As a part, that's anchor(\"bedroom\", 35, 115/7)",
  ]
}
