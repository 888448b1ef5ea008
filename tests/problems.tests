import networks { Fraction, Problem }

fn message(problem: Problem) -> Text { "{problem}" }

test message {
  :unknown_terminal("tap")         => "there's no terminal named tap"
  :repeated("tap")                 => "the terminal tap is given twice"
  :name_taken("tap")               => "two terminals would be named tap"
  :floating([["a", "b"], ["c"]])   => "floating, with nothing to fix the level: a, b; c"
  :unknown_gauge("dew")            => "there's no gauge named dew"
  :gauge_repeated("dew")           => "the gauge dew is given twice"
  :gauge_name_taken("dew")         => "two gauges would be named dew"
  :unbalanced([["a", "b"], ["c"]]) => "floating, with flows that don't balance: a, b; c"
}

test "a message about a part shows the part" {
  expect message(:negative_conductance(:conductor("a", "b", Fraction(-1, 2))))
    == `a conductance can't be negative, in conductor("a", "b", -1/2)`
  expect message(:resistance_not_positive(:resistor("a", "b", Fraction(0))))
    == `a resistance has to be above zero, in resistor("a", "b", 0)`
  expect message(:cannot_be_gauged(:terminal("a")))
    == `there's no flow of its own for a gauge to read, in terminal("a")`
}
