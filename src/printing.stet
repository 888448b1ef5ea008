// How parts, conditions, solutions and tables print. Each is written as Stet would write it by
// default, but Stet doesn't do that in a program that has added the package.

part of networks

pub Part is Shown {
  fn text(self) -> Text {
    match self {
      :terminal(name) => "terminal({quoted(name)})"
      :conductor(a, b, conductance) => "conductor({quoted(a)}, {quoted(b)}, {conductance})"
      :resistor(a, b, resistance) => "resistor({quoted(a)}, {quoted(b)}, {resistance})"
      :anchor(at, conductance, level) => "anchor({quoted(at)}, {conductance}, {level})"
      :source(at, flow) => "source({quoted(at)}, {flow})"
      :pump(from, to, flow) => "pump({quoted(from)}, {quoted(to)}, {flow})"
      :battery(minus, plus, rise, resistance) =>
        "battery({quoted(minus)}, {quoted(plus)}, {rise}, {resistance})"
      :gauged(gauge, part) => "gauged({quoted(gauge)}, {part})"
      :formula(gauge, constant, weights) => "formula({quoted(gauge)}, {constant}, {weights})"
    }
  }
}

pub Condition is Shown {
  fn text(self) -> Text {
    match self {
      :level(at, level) => "level({quoted(at)}, {level})"
      :flow(at, flow) => "flow({quoted(at)}, {flow})"
    }
  }
}

pub Solution is Shown {
  fn text(self) -> Text {
    "Solution \{ levels: {@levels}, flows: {@flows}, readings: {@readings} }"
  }
}

pub Table is Shown {
  fn text(self) -> Text {
    flows = "terminals: {@terminals}, coefficients: {@coefficients}, offsets: {@offsets}"
    "Table \{ {flows}, gauges: {@gauges}, weights: {@weights}, constants: {@constants} }"
  }
}

// A name is only quoted and escaped inside another value, such as a list.
fn quoted(name: Str) -> Text {
  in_list = "{[name]}"
  in_list[1..in_list.size - 1]
}
