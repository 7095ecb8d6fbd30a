// The rational numbers, which the claims about angles, speeds and times are written in. None of
// this is built.

import ./divisors { cofactor, gcd, is_lowest }

// It's in its lowest terms, so `==` compares values.
pub spec data Rational { top: Int, bottom: Int } where bottom > 0 and is_lowest(top, bottom)

// Returns top / bottom, for a positive bottom.
pub spec fn over(top: Int, bottom: Int) -> Rational {
  opaque

  claim if bottom > 0 { result.top * bottom == top * result.bottom }

  proof divisors.lowest_by(0, 1, 0, 1)

  if bottom <= 0 { return Rational { top: 0, bottom: 1 } }

  common = gcd(top, bottom)
  proof divisors.gcd_divides(top, bottom)
  proof divisors.canceled_is_lowest(top, bottom, cofactor(common, top), cofactor(common, bottom))
  Rational { top: cofactor(common, top), bottom: cofactor(common, bottom) }
}

pub spec fn integer(n: Int) -> Rational { over(n, 1) }

pub spec fn zero() -> Rational { integer(0) }

pub spec fn Rational.plus(self, other: Rational) -> Rational {
  opaque
  over(@top * other.bottom + other.top * @bottom, @bottom * other.bottom)
}

pub spec fn Rational.times(self, other: Rational) -> Rational {
  opaque
  over(@top * other.top, @bottom * other.bottom)
}

pub spec fn Rational.minus(self, other: Rational) -> Rational { @plus(integer(-1).times(other)) }

pub spec fn Rational.sign(self) -> Int {
  if @top < 0 { -1 } else { Int(@top > 0) }
}

// Returns -1, 0 or 1, as this is less than, equal to or greater than the other.
pub spec fn Rational.compare(self, other: Rational) -> Int {
  opaque

  claim -1 <= result <= 1

  difference = @top * other.bottom - other.top * @bottom
  if difference < 0 { -1 } else { Int(difference > 0) }
}

pub proof fn over_equal(a: Int, b: Int, c: Int, d: Int) {
  require b > 0, d > 0
  claim (over(a, b) == over(c, d)) == (a * d == c * b)

  (x, y) = (over(a, b), over(c, d))
  if a * d == c * b { divisors.lowest_is_unique(x.top, x.bottom, y.top, y.bottom) }
}

pub proof fn over_itself(x: Rational) { claim over(x.top, x.bottom) == x }

pub proof fn plus_over(a: Int, b: Int, c: Int, d: Int) {
  require b > 0, d > 0
  claim over(a, b).plus(over(c, d)) == over(a * d + c * b, b * d)

  (x, y) = (over(a, b), over(c, d))
  over_equal(x.top * y.bottom + y.top * x.bottom, x.bottom * y.bottom, a * d + c * b, b * d)
}

pub proof fn times_over(a: Int, b: Int, c: Int, d: Int) {
  require b > 0, d > 0
  claim over(a, b).times(over(c, d)) == over(a * c, b * d)

  (x, y) = (over(a, b), over(c, d))
  over_equal(x.top * y.top, x.bottom * y.bottom, a * c, b * d)
}

pub proof fn compare_over(a: Int, b: Int, c: Int, d: Int) {
  require b > 0, d > 0
  claim over(a, b).compare(over(c, d)) == if a * d < c * b { -1 } else { Int(a * d > c * b) }
}

pub proof fn sign_over(top: Int, bottom: Int) {
  require bottom > 0
  claim over(top, bottom).sign() == if top < 0 { -1 } else { Int(top > 0) }
}

pub proof fn minus_over(a: Int, b: Int, c: Int, d: Int) {
  require b > 0, d > 0
  claim over(a, b).minus(over(c, d)) == over(a * d - c * b, b * d)

  times_over(-1, 1, c, d)
  plus_over(a, b, -c, d)
}

pub proof fn commutes(x: Rational, y: Rational) {
  claim x.plus(y) == y.plus(x), x.times(y) == y.times(x)
}

pub proof fn associates(x: Rational, y: Rational, z: Rational) {
  claim x.plus(y).plus(z) == x.plus(y.plus(z)), x.times(y).times(z) == x.times(y.times(z))

  over_itself(x)
  plus_over(x.top * y.bottom + y.top * x.bottom, x.bottom * y.bottom, z.top, z.bottom)
  plus_over(x.top, x.bottom, y.top * z.bottom + z.top * y.bottom, y.bottom * z.bottom)
  times_over(x.top * y.top, x.bottom * y.bottom, z.top, z.bottom)
}

pub proof fn distributes(x: Rational, y: Rational, z: Rational) {
  claim x.plus(y).times(z) == x.times(z).plus(y.times(z))
  claim z.times(x.plus(y)) == z.times(x).plus(z.times(y))

  (top, bottom) = (x.top * y.bottom + y.top * x.bottom, x.bottom * y.bottom)
  over_itself(z)
  times_over(top, bottom, z.top, z.bottom)
  plus_over(x.top * z.top, x.bottom * z.bottom, y.top * z.top, y.bottom * z.bottom)
  over_equal(top * z.top, bottom * z.bottom, top * z.top * z.bottom, bottom * z.bottom * z.bottom)
}

// What 0 and 1 do.
pub proof fn identities(x: Rational) {
  claim x.plus(zero()) == x, zero().plus(x) == x, x.minus(x) == zero(), x.minus(zero()) == x
  claim x.times(zero()) == zero(), zero().times(x) == zero(), integer(1).times(x) == x
  claim (x.sign() == 0) == (x == zero())

  over_itself(x)
  minus_over(x.top, x.bottom, x.top, x.bottom)
  minus_over(x.top, x.bottom, 0, 1)
  times_over(x.top, x.bottom, 0, 1)
  times_over(1, 1, x.top, x.bottom)
  over_equal(0, x.bottom, 0, 1)
  over_equal(0, x.bottom * x.bottom, 0, 1)
}

pub proof fn minus_undoes_plus(x: Rational, y: Rational) {
  claim x.minus(y).plus(y) == x, x.plus(y).minus(y) == x

  opposite = integer(-1).times(y)
  associates(x, opposite, y)
  associates(x, y, opposite)
  identities(x)
  identities(y)
}

pub proof fn compares_by_difference(x: Rational, y: Rational) {
  claim x.compare(y) == x.minus(y).sign(), x.compare(y) == -y.compare(x)
  claim (x.compare(y) == 0) == (x == y)

  over_itself(x)
  minus_over(x.top, x.bottom, y.top, y.bottom)
  sign_over(x.top * y.bottom - y.top * x.bottom, x.bottom * y.bottom)
  over_equal(x.top, x.bottom, y.top, y.bottom)
}

pub proof fn signs(x: Rational, y: Rational) {
  claim x.times(y).sign() == x.sign() * y.sign()
  claim if x.sign() * y.sign() >= 0 { x.plus(y).sign() == (x.sign() + y.sign()).sign() }
}

// The last two of a sum can change places.
pub proof fn swaps(x: Rational, y: Rational, z: Rational) {
  claim x.plus(y).plus(z) == x.plus(z).plus(y)

  associates(x, y, z)
  associates(x, z, y)
}

// Going from x to y and then to z is going from x to z.
pub proof fn steps_add_up(x: Rational, y: Rational, z: Rational) {
  claim y.minus(x).plus(z.minus(y)) == z.minus(x)

  swaps(y, integer(-1).times(x), z.minus(y))
  minus_undoes_plus(z, y)
}

pub proof fn is_ordered(x: Rational, y: Rational, z: Rational) {
  claim if x.compare(y) <= 0 and y.compare(z) <= 0 {
    x.compare(z) == min(x.compare(y), y.compare(z))
  }
}
