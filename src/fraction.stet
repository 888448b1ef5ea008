// Exact fractions of any size.

import big { Integer }
import decimal
import ./number as numbers { Number }
import ./ratio { Ratio, ratio }

// A fraction is always in lowest terms with a positive denominator, so `==` compares values.
pub type Fraction { pub readonly numerator: Integer, pub readonly denominator: Integer }
  claim @denominator.value() > 0

Fraction is Equal

pub spec fn Fraction.value(self) -> Ratio { ratio(@numerator.value(), @denominator.value()) }

// The same value, in the form that claims about networks use.
pub spec fn Fraction.number(self) -> Number {
  opaque
  numbers.number(@value())
}

// Fraction(3) is three, and Fraction(13, 100) is 0.13.
pub fn Fraction.new(numerator: Int, denominator: Int = 1) -> Fraction {
  require denominator != 0
  claim result.value().equals(ratio(numerator, denominator))
  claim result.number() == numbers.number(ratio(numerator, denominator)) by {
    numbers.same_number(result.value(), ratio(numerator, denominator))
  }

  Fraction.of(Integer.from_int(numerator), Integer.from_int(denominator))
    else panic("the denominator isn't zero")
}

// Returns none if the denominator is zero.
pub fn Fraction.of(numerator: Integer, denominator: Integer) -> Fraction? {
  claim (result is none) == (denominator.value() == 0)
  claim if result is some(made) {
    made.value().equals(ratio(numerator.value(), denominator.value()))
  }

  if denominator.is_zero() { return none }
  signed = if denominator.negative { numerator.neg() } else { numerator }
  lowest = cancel(signed, denominator.abs())
  Fraction { numerator: lowest.top, denominator: lowest.bottom }
}

pub fn Fraction.zero() -> Fraction {
  claim result.value() == ratio(0, 1)
  claim result.number() == numbers.zero()

  Fraction { numerator: Integer.from_int(0), denominator: Integer.from_int(1) }
}

pub fn Fraction.is_zero(self) -> Bool {
  claim result == (@value().top == 0)
  claim result == (@number() == numbers.zero()) by { numbers.sign_of(@value()) }

  @numerator.is_zero()
}

// Returns -1, 0 or 1, as the fraction is negative, zero or positive.
pub fn Fraction.sign(self) -> Int {
  claim result == if @value().top < 0 { -1 } else if @value().top == 0 { 0 } else { 1 }
  claim result == @number().sign() by { numbers.sign_of(@value()) }

  @numerator.sign()
}

// Returns -1, 0 or 1, as this fraction is less than, equal to or greater than the other.
pub fn Fraction.compare(self, other: Fraction) -> Int {
  spec difference = @value().plus(other.value().negated())

  claim result == if difference.top < 0 { -1 } else if difference.top == 0 { 0 } else { 1 }

  @numerator.mul(other.denominator).compare(other.numerator.mul(@denominator))
}

pub fn Fraction.neg(self) -> Fraction {
  claim result.value() == @value().negated()
  claim result.number() == @number().negated() by { numbers.negation_of(@value()) }

  Fraction { numerator: @numerator.neg(), denominator: @denominator }
}

pub fn Fraction.add(self, other: Fraction) -> Fraction {
  claim result.value().equals(@value().plus(other.value()))
  claim result.number() == @number().plus(other.number()) by {
    numbers.sum_of(@value(), other.value())
    numbers.same_number(result.value(), @value().plus(other.value()))
  }

  // Only a factor that the denominators share can cancel, which keeps the second gcd small.
  denominators = cancel(@denominator, other.denominator)
  sum = @numerator.mul(denominators.bottom).add(other.numerator.mul(denominators.top))
  lowest = cancel(sum, denominators.factor)
  Fraction {
    numerator: lowest.top,
    denominator: denominators.top.mul(denominators.bottom).mul(lowest.bottom),
  }
}

pub fn Fraction.sub(self, other: Fraction) -> Fraction {
  claim result.value().equals(@value().plus(other.value().negated()))

  @add(other.neg())
}

pub fn Fraction.mul(self, other: Fraction) -> Fraction {
  claim result.value().equals(@value().times(other.value()))
  claim result.number() == @number().times(other.number()) by {
    numbers.product_of(@value(), other.value())
    numbers.same_number(result.value(), @value().times(other.value()))
  }

  // Canceling crosswise first leaves the product in lowest terms.
  left = cancel(@numerator, other.denominator)
  right = cancel(other.numerator, @denominator)
  Fraction { numerator: left.top.mul(right.top), denominator: left.bottom.mul(right.bottom) }
}

// Returns this fraction plus the product of two others.
pub fn Fraction.add_product(self, a: Fraction, b: Fraction) -> Fraction {
  claim result.value().equals(@value().plus(a.value().times(b.value())))
  claim result.number() == @number().plus(a.number().times(b.number()))

  @add(a.mul(b))
}

// Returns one divided by this fraction, or none if it's zero.
pub fn Fraction.inverse(self) -> Fraction? {
  claim (result is none) == @is_zero()
  claim if result is some(inverse) { inverse.value().equals(@value().inverted()) }
  claim if result is some(inverse) { inverse.number() == @number().inverted() } by {
    numbers.inverse_of(@value())
    if result is some(inverse) { numbers.same_number(inverse.value(), @value().inverted()) }
  }

  if @is_zero() { return none }
  Fraction {
    numerator: if @numerator.negative { @denominator.neg() } else { @denominator },
    denominator: @numerator.abs(),
  }
}

// Returns none if the divisor is zero.
pub fn Fraction.div(self, divisor: Fraction) -> Fraction? {
  claim (result is none) == divisor.is_zero()
  claim if result is some(quotient) {
    quotient.value().equals(@value().times(divisor.value().inverted()))
  }

  claim if result is some(quotient) {
    quotient.number() == @number().times(divisor.number().inverted())
  }

  @mul(try divisor.inverse())
}

// Prints as "3" or "-1/3".
pub Fraction is Shown {
  fn text(self) -> Text {
    if @denominator.to_int() == 1 { "{@numerator}" } else { "{@numerator}/{@denominator}" }
  }
}

// Reads "3", "-1/3", "0.13" or "4.7e3" exactly, and returns none for anything else. It also returns
// none for a number that has more than max_digits digits, or whose exponent would add more than
// that, since a text as short as "1e99999999999" could otherwise fill the memory.
pub fn Fraction.parse(text: Str, max_digits: Size = big.max_decimal_digits) -> Fraction? {
  (top, bottom) = text.cut('/')
  if bottom is none { return parse_decimal(top, max_digits) }
  Fraction.of(
    try Integer.parse_decimal(top, max_digits),
    try Integer.parse_decimal(try bottom, max_digits),
  )
}

fn parse_decimal(text: Str, max_digits: Size) -> Fraction? {
  written = try decimal.split(text)
  magnitude = try big.Nat.parse_decimal(written.digits(), max_digits)
  digits = Integer.from_sign_and_magnitude(written.is_negative, magnitude)
  scale = written.scale()
  if scale.abs() > max_digits { return none }
  Fraction.of(digits.mul(power_of_ten(max(scale, 0))), power_of_ten(max(-scale, 0)))
}

// Writes the fraction with this many digits after the point. A tie is rounded away from zero.
pub fn Fraction.to_fixed(self, places: Size) -> Text {
  units = @numerator.mul(power_of_ten(places)).div_rounded(@denominator, :half_up)
    else panic("a denominator isn't zero")
  digits = units.magnitude.decimal().pad_start(places + 1, '0')
  point = digits.size - places
  sign = if units.negative { "-" } else { "" }
  if places == 0 { "{sign}{digits}" } else { "{sign}{digits[..point]}.{digits[point..]}" }
}

// Returns the nearest float, or none if the fraction is too large for one.
pub fn Fraction.to_float(self) -> F64? { @numerator.divide_to_float(@denominator) }

fn power_of_ten(exponent: Size) -> Integer { Integer.from_int(10).pow(exponent) }

type Canceled { top: Integer, bottom: Integer, factor: Integer }

// Divides two numbers by their greatest common factor.
fn cancel(top: Integer, bottom: Integer) -> Canceled {
  proved require bottom.value() > 0
  claim result.factor.value() > 0 and result.bottom.value() > 0
  claim top.value() == result.top.value() * result.factor.value()
  claim bottom.value() == result.bottom.value() * result.factor.value()

  factor = top.magnitude.gcd(bottom.magnitude).to_integer()
  if factor.to_int() == 1 {
    return Canceled { top: copy top, bottom: copy bottom, factor }
  }

  Canceled { top: divide_exactly(top, factor), bottom: divide_exactly(bottom, factor), factor }
}

fn divide_exactly(number: Integer, factor: Integer) -> Integer {
  claim factor.value() != 0 and number.value() == result.value() * factor.value()

  division = number.div_rem_truncated(factor) else panic("a common factor isn't zero")
  if not division.remainder.is_zero() { panic("a common factor leaves no remainder") }
  division.quotient
}
