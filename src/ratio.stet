// The arithmetic of fractions as it's taught at school, with nothing ever canceled. Claims use it
// to say what the code's numbers are worth. None of it is built.

pub spec data Ratio { top: Int, bottom: Int }

pub spec fn ratio(top: Int, bottom: Int) -> Ratio { Ratio { top, bottom } }

// Whether two ratios are the same number. One whose bottom is zero isn't a number.
pub spec fn Ratio.equals(self, other: Ratio) -> Bool {
  @bottom != 0 and other.bottom != 0 and @top * other.bottom == other.top * @bottom
}

pub spec fn Ratio.negated(self) -> Ratio { ratio(-@top, @bottom) }

pub spec fn Ratio.inverted(self) -> Ratio { ratio(@bottom, @top) }

pub spec fn Ratio.plus(self, other: Ratio) -> Ratio {
  ratio(@top * other.bottom + other.top * @bottom, @bottom * other.bottom)
}

pub spec fn Ratio.times(self, other: Ratio) -> Ratio {
  ratio(@top * other.top, @bottom * other.bottom)
}

// A step of Gaussian elimination, whose outcome is direct - inward * outward / pivot.
pub spec data Step { direct: Ratio, inward: Ratio, pivot: Ratio, outward: Ratio }

pub spec fn Step.outcome(self) -> Ratio {
  @direct.plus(@inward.times(@pivot.negated().inverted().times(@outward)))
}

pub proof fn equals_through(a: Ratio, b: Ratio, c: Ratio) {
  require a.equals(b), b.equals(c)
  claim a.equals(c)
}

pub proof fn equal_sums(a: Ratio, b: Ratio, same_a: Ratio, same_b: Ratio) {
  require a.equals(same_a), b.equals(same_b)
  claim a.plus(b).equals(same_a.plus(same_b))
}

pub proof fn equal_products(a: Ratio, b: Ratio, same_a: Ratio, same_b: Ratio) {
  require a.equals(same_a), b.equals(same_b)
  claim a.times(b).equals(same_a.times(same_b))
}

pub proof fn equal_outcomes(step: Step, same: Step) {
  require step.direct.equals(same.direct), step.inward.equals(same.inward)
  require step.pivot.equals(same.pivot), step.outward.equals(same.outward), step.pivot.top != 0
  claim step.outcome().equals(same.outcome())

  inverse = step.pivot.negated().inverted()
  same_inverse = same.pivot.negated().inverted()
  equal_products(inverse, step.outward, same_inverse, same.outward)
  level = inverse.times(step.outward)
  same_level = same_inverse.times(same.outward)
  equal_sums(step.direct, step.inward.times(level), same.direct, same.inward.times(same_level))
}
