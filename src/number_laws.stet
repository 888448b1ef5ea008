// Why each number has one form, and the laws of arithmetic. A law with an `about` is used by any
// proof that mentions its terms. The others could be applied without end, so they have to be cited.

part of number

spec fn is_lowest(r: Ratio) -> Bool {
  opaque
  r.bottom > 0 and every bottom in 1..r.bottom { not fits(r, bottom) }
}

// Whether a ratio can be written over this bottom.
spec fn fits(r: Ratio, bottom: Int) -> Bool {
  opaque
  r.bottom != 0 and r.top * bottom % r.bottom == 0
}

spec fn least_bottom(r: Ratio, from: Int) -> Int {
  require r.bottom != 0, 1 <= from <= r.bottom.abs()
  decreases r.bottom.abs() - from
  claim from <= result and fits(r, result)
  claim every bottom in from..result { not fits(r, bottom) }

  if fits(r, from) { from } else { least_bottom(r, from + 1) }
}

spec fn lowest(r: Ratio) -> Number {
  opaque

  require r.bottom != 0
  claim result.ratio.equals(r)

  bottom = least_bottom(r, 1)
  least = ratio(r.top * bottom / r.bottom, bottom)
  prove least.equals(r)
  prove every other in 1..bottom { not fits(least, other) } by { fit_alike(least, r, other) }
  Number { ratio: least }
}

proof fn fit_alike(a: Ratio, b: Ratio, bottom: Int) {
  require a.equals(b)
  claim if fits(a, bottom) { fits(b, bottom) }

  if fits(a, bottom) {
    top = a.top * bottom / a.bottom
    prove a.top * bottom == top * a.bottom
  }
}

proof fn one_form(a: Number, b: Number) {
  claim (a == b) == a.ratio.equals(b.ratio)

  if a.ratio.equals(b.ratio) {
    fit_alike(a.ratio, b.ratio, a.ratio.bottom)
    fit_alike(b.ratio, a.ratio, b.ratio.bottom)
  }
}

proof fn keeps_value(r: Ratio) {
  require r.bottom != 0
  claim number(r).ratio.equals(r) and number(r).ratio.bottom > 0
}

pub proof fn same_number(a: Ratio, b: Ratio) {
  require a.bottom != 0, b.bottom != 0
  claim (number(a) == number(b)) == a.equals(b)

  keeps_value(a)
  one_form(number(a), number(b))
}

proof fn own_number(a: Number) {
  claim a.ratio.bottom > 0 and number(a.ratio) == a

  one_form(number(a.ratio), a)
}

pub proof fn sum_of(a: Ratio, b: Ratio) {
  require a.bottom != 0, b.bottom != 0
  claim number(a).plus(number(b)) == number(a.plus(b))

  same_number(number(a).ratio.plus(number(b).ratio), a.plus(b))
}

pub proof fn product_of(a: Ratio, b: Ratio) {
  require a.bottom != 0, b.bottom != 0
  claim number(a).times(number(b)) == number(a.times(b))

  keeps_value(a)
  keeps_value(b)
  same_number(number(a).ratio.times(number(b).ratio), a.times(b))
}

pub proof fn negation_of(a: Ratio) {
  require a.bottom != 0
  claim number(a).negated() == number(a.negated())

  same_number(number(a).ratio.negated(), a.negated())
}

pub proof fn inverse_of(a: Ratio) {
  require a.bottom != 0, a.top != 0
  claim number(a).inverted() == number(a.inverted())

  same_number(number(a).ratio.inverted(), a.inverted())
}

pub proof fn sign_of(a: Ratio) {
  require a.bottom > 0
  claim number(a).sign() == if a.top < 0 { -1 } else if a.top == 0 { 0 } else { 1 }
  claim (number(a) == zero()) == (a.top == 0)
}

proof fn sums_associate(a: Ratio, b: Ratio, c: Ratio) {
  require a.bottom > 0, b.bottom > 0, c.bottom > 0
  claim number(a).plus(number(b)).plus(number(c)) == number(a).plus(number(b).plus(number(c)))

  prove a.plus(b).plus(c) == a.plus(b.plus(c))

  sum_of(a, b)
  sum_of(b, c)
  sum_of(a.plus(b), c)
  sum_of(a, b.plus(c))
}

proof fn products_associate(a: Ratio, b: Ratio, c: Ratio) {
  require a.bottom > 0, b.bottom > 0, c.bottom > 0
  claim number(a).times(number(b)).times(number(c)) == number(a).times(number(b).times(number(c)))

  prove a.times(b).times(c) == a.times(b.times(c))

  product_of(a, b)
  product_of(b, c)
  product_of(a.times(b), c)
  product_of(a, b.times(c))
}

proof fn products_distribute(a: Ratio, b: Ratio, c: Ratio) {
  require a.bottom > 0, b.bottom > 0, c.bottom > 0
  claim number(a).times(number(b).plus(number(c)))
    == number(a).times(number(b)).plus(number(a).times(number(c)))

  prove a.times(b.plus(c)).equals(a.times(b).plus(a.times(c)))

  same_number(a.times(b.plus(c)), a.times(b).plus(a.times(c)))
  sum_of(b, c)
  product_of(a, b)
  product_of(a, c)
  product_of(a, b.plus(c))
  sum_of(a.times(b), a.times(c))
}

pub proof fn sign_laws(a: Number) {
  about a.sign()
  claim -1 <= a.sign() <= 1 and (a.sign() == 0) == (a == zero())
  claim one().sign() == 1
}

pub proof fn sum_laws(a: Number, b: Number) {
  about a.plus(b)
  claim a.plus(b) == b.plus(a)
  claim if b == zero() { a.plus(b) == a }
  claim if a == zero() { a.plus(b) == b }

  own_number(b)
  sum_of(a.ratio, ratio(0, 1))
}

pub proof fn product_laws(a: Number, b: Number) {
  about a.times(b)
  claim a.times(b) == b.times(a)
  claim if b == one() { a.times(b) == a }
  claim if a == one() { a.times(b) == b }
  claim (a.times(b) == zero()) == (a == zero() or b == zero())

  own_number(a)
  own_number(b)
  product_of(a.ratio, ratio(1, 1))
  sign_of(a.ratio)
  sign_of(b.ratio)
  sign_of(a.ratio.times(b.ratio))
}

pub proof fn negation_laws(a: Number) {
  about a.negated()
  claim a.plus(a.negated()) == zero()
  claim a.negated().negated() == a
  claim a.negated().sign() == -a.sign()

  own_number(a)
  negation_of(a.ratio.negated())
  sum_of(a.ratio, a.ratio.negated())
  sign_of(a.ratio.plus(a.ratio.negated()))
}

pub proof fn inverse_laws(a: Number) {
  about a.inverted()
  claim if a != zero() {
    a.times(a.inverted()) == one() and a.inverted().sign() == a.sign()
  }

  own_number(a)
  if a != zero() {
    product_of(a.ratio, a.ratio.inverted())
    same_number(a.ratio.times(a.ratio.inverted()), ratio(1, 1))
  }
}

pub proof fn sign_of_sum(a: Number, b: Number) {
  about a.plus(b)
  claim if a.sign() >= 0 and b.sign() >= 0 { a.plus(b).sign() == max(a.sign(), b.sign()) }
  claim if a.sign() <= 0 and b.sign() <= 0 { a.plus(b).sign() == min(a.sign(), b.sign()) }
}

pub proof fn sign_of_product(a: Number, b: Number) {
  about a.times(b)
  claim a.times(b).sign()
    == if a.sign() < 0 { -b.sign() } else if a.sign() == 0 { 0 } else { b.sign() }
}

pub proof fn plus_associates(a: Number, b: Number, c: Number) {
  claim a.plus(b).plus(c) == a.plus(b.plus(c))

  own_number(a)
  sums_associate(a.ratio, b.ratio, c.ratio)
}

pub proof fn times_associates(a: Number, b: Number, c: Number) {
  claim a.times(b).times(c) == a.times(b.times(c))

  own_number(c)
  products_associate(a.ratio, b.ratio, c.ratio)
}

pub proof fn distributes(a: Number, b: Number, c: Number) {
  claim a.times(b.plus(c)) == a.times(b).plus(a.times(c))

  own_number(b)
  products_distribute(a.ratio, b.ratio, c.ratio)
}

pub proof fn times_negated(a: Number, b: Number) {
  claim a.times(b.negated()) == a.times(b).negated()

  own_number(a)
  product_of(a.ratio, b.ratio.negated())
  negation_of(a.ratio.times(b.ratio))
}

pub proof fn times_minus_one(a: Number, b: Number) {
  about a.times(b)
  claim if a == one().negated() { a.times(b) == b.negated() }

  times_negated(b, one())
}

pub proof fn sums_regroup(a: Number, b: Number, c: Number, d: Number) {
  claim a.plus(b).plus(c.plus(d)) == a.plus(c).plus(b.plus(d))

  plus_associates(b, c, d)
  plus_associates(c, b, d)
}

pub proof fn minus_undoes_plus(a: Number, b: Number) {
  claim a.plus(b).minus(b) == a and a.minus(b).plus(b) == a

  plus_associates(a, b.negated(), b)
}

pub proof fn units(r: Ratio) {
  about number(r)
  claim if r == ratio(1, 1) { number(r) == one() and one().sign() == 1 }
  claim if r == ratio(-1, 1) { number(r) == one().negated() }
}

pub proof fn differences_chain(a: Number, b: Number, c: Number) {
  claim a.minus(b).plus(b.minus(c)) == a.minus(c)

  plus_associates(a.minus(b), b, c.negated())
  minus_undoes_plus(a, b)
}

pub proof fn negated_difference(a: Number, b: Number) {
  claim a.minus(b).negated() == b.minus(a)

  differences_chain(b, a, b)
  minus_undoes_plus(b.minus(a), a.minus(b))
}
