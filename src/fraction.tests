type Numerator = Int where -1000 <= it <= 1000
type Denominator = Int where -1000 <= it <= 1000 and it != 0

// Whether a fraction is the lowest terms of top/bottom, as machine integers work them out.
fn is_lowest_terms_of(fraction: Fraction, top: Int, bottom: Int) -> Bool {
  factor = top.gcd(bottom) * bottom.sign()
  fraction.numerator.to_int() == top / factor and fraction.denominator.to_int() == bottom / factor
}

test "arithmetic is exact and in lowest terms" (
  a: Numerator,
  b: Denominator,
  c: Numerator,
  d: Denominator,
) {
  x = Fraction(a, b)
  y = Fraction(c, d)
  expect is_lowest_terms_of(x, a, b)
  expect is_lowest_terms_of(x.add(y), a * d + c * b, b * d)
  expect is_lowest_terms_of(x.sub(y), a * d - c * b, b * d)
  expect is_lowest_terms_of(x.mul(y), a * c, b * d)
  expect x.compare(y) == ((a * d - c * b) * b * d).sign()
  expect x.sign() == (a * b).sign()
  match x.div(y) {
    some(quotient) => expect is_lowest_terms_of(quotient, a * d, b * c)
    none => expect c == 0
  }
}

test "there's only one zero" {
  expect Fraction(0, -7) == Fraction.zero()
  expect Fraction(5, 6).sub(Fraction(5, 6)) == Fraction.zero()
  expect Fraction(-5, 6).mul(Fraction.zero()) == Fraction.zero()
  expect Fraction.of(Integer.from_int(1), Integer.from_int(0)) is none
}

test "numbers outgrow a machine word and come back" (a: Int, b: Int, c: Int) {
  if b == 0 or c == 0 { return }
  x = Fraction(a, b).mul(Fraction(a, c))
  y = Fraction(c, b).mul(Fraction(Int.min_value(), Int.max_value()))
  expect x.add(y).sub(y) == x
  expect x.mul(y).div(y) == x
}

test "what's printed is read back" (top: Int, bottom: Denominator) {
  fraction = Fraction(top, bottom)
  expect Fraction.parse("{fraction}") == fraction
}

expect "{Fraction(2, -6)} {Fraction(6, 2)}" == "-1/3 3"

test "decimals are read exactly" {
  expect Fraction.parse("0.13") == Fraction(13, 100)
  expect Fraction.parse("-.5") == Fraction(-1, 2)
  expect Fraction.parse("4.7e3") == Fraction(4700)
  expect Fraction.parse("25E-3") == Fraction(1, 40)
  expect Fraction.parse("-0.0") == Fraction.zero()
}

test "other text is refused" {
  expect Fraction.parse(each("", ".", "1/0", "1/", "/2", "1/2/3", "0.5/2", " 1", "inf")) is none
}

test "a number can't be made huge by accident" {
  expect Fraction.parse(each("1e99999999999", "1e-99999999999999999999", "1e5001")) is none
  expect Fraction.parse("1e5001", max_digits: 5001) is not none
}

test "a long number is only read back if its digits are allowed" {
  tiny = Fraction.parse("1e-5000") else panic("it's within the limit")
  printed = "{tiny}"
  expect printed.size == 5003
  expect Fraction.parse(printed) is none
  expect Fraction.parse(printed, max_digits: 5001) == tiny
}

test "it's rounded only for display" {
  expect Fraction(2, 3).to_fixed(3) == "0.667"
  expect Fraction(-1, 8).to_fixed(2) == "-0.13"
  expect Fraction(-1, 1000).to_fixed(2) == "0.00"
  expect Fraction(25, 2).to_fixed(0) == "13"
  expect Fraction(1, 10).to_float() == 0.1
  expect Fraction.parse("1e400")?.to_float() is none
}

// Euclid's method, since the library's own gcd is what's being checked.
fn plain_gcd(a: Integer, b: Integer) -> Integer {
  division = a.div_rem_truncated(b) else return a.abs()
  plain_gcd(b, division.remainder)
}

type Factors = List<Int> where it.size <= 6

fn product_of(factors: Factors) -> Integer {
  var product = Integer.from_int(1)
  for factor in factors { product = product.mul_int(factor) }
  product
}

// `==` on networks depends on this, and no claim covers it.
test "large numbers are in lowest terms too" (a: Factors, b: Factors, c: Factors, common: Factors) {
  scale = product_of(common)
  x = Fraction.of(product_of(a), product_of(b).mul(scale)) else return
  y = Fraction.of(product_of(b).mul(scale), product_of(c).mul(scale)) else return
  z = Fraction.of(product_of(c).sub(product_of(a)), scale) else return
  for made in [x, y, z, x.add(z), x.sub(y), x.mul(y), z.div(y) else z, x.add(z).sub(x)] {
    expect plain_gcd(made.numerator, made.denominator).to_int() == 1
  }
}
