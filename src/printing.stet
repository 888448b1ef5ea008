// How networks, problems, parts, conditions, solutions and tables print.

part of networks

// Prints a line for each terminal, such as "flow at a = 2 [a] - 2 [b] + 3", where [a] is a's level.
// Then it prints one for each gauge, such as "gauge drop = 1 [a] - 1 [b]".
pub Network is Shown {
  fn text(self) -> Text {
    flows = @terminals().map(name => "flow at {name} = {@flows.rows[name]}")
    readings = @gauge_names().map(name => "gauge {name} = {@gauges.rows[name]}")
    (flows + readings).join("\n")
  }
}

pub Problem is Shown {
  fn text(self) -> Text {
    match self {
      :negative_conductance(part) => "a conductance can't be negative, in {part}"
      :resistance_not_positive(part) => "a resistance has to be above zero, in {part}"
      :unknown_terminal(name) => "there's no terminal named {name}"
      :repeated(name) => "the terminal {name} is given twice"
      :name_taken(name) => "two terminals would be named {name}"
      :floating(sections) => "floating, with nothing to fix the level: {listed(sections)}"
      :cannot_be_gauged(part) => "there's no flow of its own for a gauge to read, in {part}"
      :unknown_gauge(name) => "there's no gauge named {name}"
      :gauge_repeated(name) => "the gauge {name} is given twice"
      :gauge_name_taken(name) => "two gauges would be named {name}"
      :unbalanced(sections) => "floating, with flows that don't balance: {listed(sections)}"
    }
  }
}

fn listed(sections: [Section]) -> Text { sections.map(section => section.join(", ")).join("; ") }

// This and the types below are written as Stet would write them by default, but Stet doesn't do
// that in a program that has added the package.
pub Part is Shown {
  fn text(self) -> Text {
    match self {
      :terminal(name) => "terminal({quoted(name)})"
      :conductor(a, b, conductance) => "conductor({quoted(a)}, {quoted(b)}, {conductance})"
      :resistor(a, b, resistance) => "resistor({quoted(a)}, {quoted(b)}, {resistance})"
      :anchor(at, conductance, level) => "anchor({quoted(at)}, {conductance}, {level})"
      :source(at, flow) => "source({quoted(at)}, {flow})"
      :pump(from, to, flow) => "pump({quoted(from)}, {quoted(to)}, {flow})"
      :battery(minus, plus, rise, resistance) =>
        "battery({quoted(minus)}, {quoted(plus)}, {rise}, {resistance})"
      :gauged(gauge, part) => "gauged({quoted(gauge)}, {part})"
      :formula(gauge, constant, weights) => "formula({quoted(gauge)}, {constant}, {weights})"
    }
  }
}

pub Condition is Shown {
  fn text(self) -> Text {
    match self {
      :level(at, level) => "level({quoted(at)}, {level})"
      :flow(at, flow) => "flow({quoted(at)}, {flow})"
    }
  }
}

pub Solution is Shown {
  fn text(self) -> Text {
    "Solution \{ levels: {@levels}, flows: {@flows}, readings: {@readings} }"
  }
}

pub Table is Shown {
  fn text(self) -> Text {
    flows = "terminals: {@terminals}, coefficients: {@coefficients}, offsets: {@offsets}"
    "Table \{ {flows}, gauges: {@gauges}, weights: {@weights}, constants: {@constants} }"
  }
}

// A name is only quoted and escaped inside another value, such as a list.
fn quoted(name: Str) -> Text {
  in_list = "{[name]}"
  in_list[1..in_list.size - 1]
}
