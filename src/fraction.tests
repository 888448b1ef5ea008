type Numerator = Int where -1000 <= it <= 1000
type Denominator = Int where -1000 <= it <= 1000 and it != 0

// Whether a fraction is the lowest terms of top/bottom, as machine integers work them out.
fn is_lowest_terms_of(fraction: Fraction, top: Int, bottom: Int) -> Bool {
  factor = top.gcd(bottom) * bottom.sign()
  fraction.numerator.to_int() == top / factor and fraction.denominator.to_int() == bottom / factor
}

test "arithmetic is exact and in lowest terms" (
  a: Numerator,
  b: Denominator,
  c: Numerator,
  d: Denominator,
) {
  x = Fraction(a, b)
  y = Fraction(c, d)
  expect is_lowest_terms_of(x, a, b)
  expect is_lowest_terms_of(x.add(y), a * d + c * b, b * d)
  expect is_lowest_terms_of(x.sub(y), a * d - c * b, b * d)
  expect is_lowest_terms_of(x.mul(y), a * c, b * d)
  expect x.compare(y) == ((a * d - c * b) * b * d).sign()
  expect x.sign() == (a * b).sign()
  match x.div(y) {
    some(quotient) => expect is_lowest_terms_of(quotient, a * d, b * c)
    none => expect c == 0
  }
}

test "there's only one zero" {
  expect Fraction(0, -7) == Fraction.zero()
  expect Fraction(5, 6).sub(Fraction(5, 6)) == Fraction.zero()
  expect Fraction(-5, 6).mul(Fraction.zero()) == Fraction.zero()
  expect Fraction.of(Integer.from_int(1), Integer.from_int(0)) is none
}

test "numbers outgrow a machine word and come back" (a: Int, b: Int, c: Int) {
  if b == 0 or c == 0 { return }
  x = Fraction(a, b).mul(Fraction(a, c))
  y = Fraction(c, b).mul(Fraction(Int.min_value(), Int.max_value()))
  expect x.add(y).sub(y) == x
  expect x.mul(y).div(y) == x
}
