// Rational numbers for claims. Each has just one form, so `==` compares values, and a proof needs
// only the laws in number_laws.stet, and never a top or a bottom. None of it is built.

part number_laws

import ./ratio as ratios { Ratio, ratio }

pub spec type Number { ratio: Ratio }
  claim is_lowest(@ratio)

// The number that a ratio stands for.
pub spec fn number(r: Ratio) -> Number {
  opaque
  if r.bottom == 0 { Number { ratio: ratio(0, 1) } } else { lowest(r) }
}

pub spec fn zero() -> Number {
  opaque
  number(ratio(0, 1))
}

pub spec fn one() -> Number {
  opaque
  number(ratio(1, 1))
}

pub spec fn Number.plus(self, other: Number) -> Number {
  opaque
  number(@ratio.plus(other.ratio))
}

pub spec fn Number.negated(self) -> Number {
  opaque
  number(@ratio.negated())
}

pub spec fn Number.minus(self, other: Number) -> Number { @plus(other.negated()) }

pub spec fn Number.times(self, other: Number) -> Number {
  opaque
  number(@ratio.times(other.ratio))
}

pub spec fn Number.inverted(self) -> Number {
  opaque
  number(@ratio.inverted())
}

pub spec fn Number.sign(self) -> Int {
  opaque
  if @ratio.top < 0 { -1 } else if @ratio.top == 0 { 0 } else { 1 }
}
