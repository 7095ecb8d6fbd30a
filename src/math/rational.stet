// The rational numbers, which the claims about angles, speeds and times are written in. None of
// this is built.

import ./divisors { cofactor, gcd, is_lowest }

// It's in its lowest terms, so `==` compares values.
pub spec data Rational { top: Int, bottom: Int } where bottom > 0 and is_lowest(top, bottom)

// Returns top / bottom, for a positive bottom.
pub spec fn over(top: Int, bottom: Int) -> Rational {
  opaque

  claim if bottom > 0 { result.top * bottom == top * result.bottom }

  proof divisors.lowest_by(0, 1, 0, 1)

  if bottom <= 0 { return Rational { top: 0, bottom: 1 } }

  common = gcd(top, bottom)
  proof divisors.gcd_divides(top, bottom)
  proof divisors.canceled_is_lowest(top, bottom, cofactor(common, top), cofactor(common, bottom))
  Rational { top: cofactor(common, top), bottom: cofactor(common, bottom) }
}

pub spec fn integer(n: Int) -> Rational { over(n, 1) }

pub spec fn zero() -> Rational { integer(0) }

pub spec fn Rational.plus(self, other: Rational) -> Rational {
  opaque
  over(@top * other.bottom + other.top * @bottom, @bottom * other.bottom)
}

pub spec fn Rational.times(self, other: Rational) -> Rational {
  opaque
  over(@top * other.top, @bottom * other.bottom)
}

pub spec fn Rational.minus(self, other: Rational) -> Rational { @plus(integer(-1).times(other)) }

pub spec fn Rational.sign(self) -> Int {
  if @top < 0 { -1 } else { Int(@top > 0) }
}

// Returns -1, 0 or 1, as this is less than, equal to or greater than the other.
pub spec fn Rational.compare(self, other: Rational) -> Int {
  opaque

  claim -1 <= result <= 1

  difference = @top * other.bottom - other.top * @bottom
  if difference < 0 { -1 } else { Int(difference > 0) }
}

pub proof fn over_equal(a: Int, b: Int, c: Int, d: Int) {
  require b > 0, d > 0
  claim (over(a, b) == over(c, d)) == (a * d == c * b)

  (x, y) = (over(a, b), over(c, d))
  prove (x.top * y.bottom - y.top * x.bottom) * (b * d) == (a * d - c * b) * (x.bottom * y.bottom)
  if a * d == c * b { divisors.lowest_is_unique(x.top, x.bottom, y.top, y.bottom) }
}

pub proof fn over_itself(x: Rational) {
  claim over(x.top, x.bottom) == x

  y = over(x.top, x.bottom)
  divisors.lowest_is_unique(x.top, x.bottom, y.top, y.bottom)
}

pub proof fn plus_over(a: Int, b: Int, c: Int, d: Int) {
  require b > 0, d > 0
  claim over(a, b).plus(over(c, d)) == over(a * d + c * b, b * d)

  (x, y) = (over(a, b), over(c, d))
  over_equal(x.top * y.bottom + y.top * x.bottom, x.bottom * y.bottom, a * d + c * b, b * d)
}

pub proof fn times_over(a: Int, b: Int, c: Int, d: Int) {
  require b > 0, d > 0
  claim over(a, b).times(over(c, d)) == over(a * c, b * d)

  (x, y) = (over(a, b), over(c, d))
  over_equal(x.top * y.top, x.bottom * y.bottom, a * c, b * d)
}

pub proof fn compare_over(a: Int, b: Int, c: Int, d: Int) {
  require b > 0, d > 0
  claim over(a, b).compare(over(c, d)) == if a * d < c * b { -1 } else { Int(a * d > c * b) }

  (x, y) = (over(a, b), over(c, d))
  prove (x.top * y.bottom - y.top * x.bottom) * (b * d) == (a * d - c * b) * (x.bottom * y.bottom)
}

pub proof fn sign_over(top: Int, bottom: Int) {
  require bottom > 0
  claim over(top, bottom).sign() == if top < 0 { -1 } else { Int(top > 0) }
}

pub proof fn minus_over(a: Int, b: Int, c: Int, d: Int) {
  require b > 0, d > 0
  claim over(a, b).minus(over(c, d)) == over(a * d - c * b, b * d)

  times_over(-1, 1, c, d)
  plus_over(a, b, -c, d)
}
