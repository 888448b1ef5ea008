// The arithmetic of fractions as it's taught at school, with nothing ever canceled. Claims use it
// to say what the code's numbers are worth. None of it is built.

pub spec data Ratio { top: Int, bottom: Int }

pub spec fn ratio(top: Int, bottom: Int) -> Ratio { Ratio { top, bottom } }

// Whether two ratios are the same number. One whose bottom is zero isn't a number.
pub spec fn Ratio.equals(self, other: Ratio) -> Bool {
  @bottom != 0 and other.bottom != 0 and @top * other.bottom == other.top * @bottom
}

pub spec fn Ratio.negated(self) -> Ratio { ratio(-@top, @bottom) }

pub spec fn Ratio.inverted(self) -> Ratio { ratio(@bottom, @top) }

pub spec fn Ratio.plus(self, other: Ratio) -> Ratio {
  ratio(@top * other.bottom + other.top * @bottom, @bottom * other.bottom)
}

pub spec fn Ratio.times(self, other: Ratio) -> Ratio {
  ratio(@top * other.top, @bottom * other.bottom)
}
