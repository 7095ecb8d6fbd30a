// Divisors and lowest terms, for claims and proofs. None of this is built.

pub spec fn divides(divisor: Int, number: Int) -> Bool {
  opaque
  divisor > 0 and number % divisor == 0
}

// The number that a divisor is multiplied by.
pub spec fn cofactor(divisor: Int, number: Int) -> Int {
  opaque

  claim if divides(divisor, number) { divisor > 0 and number == divisor * result }

  if divisor > 0 { number / divisor } else { 0 }
}

pub proof fn divides_by(divisor: Int, number: Int, times: Int) {
  require divisor > 0, number == divisor * times
  claim divides(divisor, number)
}

// Euclid's algorithm, which is never negative.
pub spec fn gcd(a: Int, b: Int) -> Int {
  opaque

  decreases b.abs()
  claim result >= 0, (result == 0) == (a == 0 and b == 0)

  if b == 0 { a.abs() } else { gcd(b, a % b) }
}

pub spec fn is_lowest(top: Int, bottom: Int) -> Bool { gcd(top, bottom) == 1 }

// Bézout's identity: the gcd is a sum of multiples of the two numbers.
pub spec fn bezout(a: Int, b: Int) -> (Int, Int) {
  opaque

  decreases b.abs()
  claim a * result.0 + b * result.1 == gcd(a, b)

  if b == 0 {
    return (if a < 0 { -1 } else { 1 }, 0)
  }

  (x, y) = bezout(b, a % b)
  (y, x - a / b * y)
}

pub proof fn divides_sum(d: Int, a: Int, b: Int, x: Int, y: Int) {
  require divides(d, a), divides(d, b)
  claim divides(d, a * x + b * y)
}

pub proof fn divides_in_turn(a: Int, b: Int, c: Int) {
  require divides(a, b), divides(b, c)
  claim divides(a, c)
}

pub proof fn gcd_divides(a: Int, b: Int) {
  require a != 0 or b != 0
  decreases b.abs()
  claim divides(gcd(a, b), a), divides(gcd(a, b), b)

  if b != 0 { gcd_divides(b, a % b) }
}

pub proof fn divides_gcd(d: Int, a: Int, b: Int) {
  require divides(d, a), divides(d, b)
  claim divides(d, gcd(a, b))
}

pub proof fn divisor_is_smaller(d: Int, n: Int) {
  require divides(d, n), n != 0
  claim 0 < d <= n.abs()
}

// A common divisor that the gcd divides is the gcd.
pub proof fn is_gcd(d: Int, a: Int, b: Int) {
  require divides(d, a), divides(d, b), divides(gcd(a, b), d)
  claim d == gcd(a, b)

  divides_gcd(d, a, b)
}

// A step that can be undone in whole numbers keeps the gcd.
pub proof fn gcd_is_kept(x: Int, y: Int, a: Int, b: Int, c: Int, d: Int) {
  require (a * d - b * c).abs() == 1
  claim gcd(x * a + y * b, x * c + y * d) == gcd(x, y)

  (u, v, sign) = (x * a + y * b, x * c + y * d, a * d - b * c)
  prove x == u * (d * sign) + v * (-b * sign) and y == u * (-c * sign) + v * (a * sign)
  if x != 0 or y != 0 {
    divides_sum(gcd(x, y), x, y, a, b)
    gcd_divides(u, v)
    divides_sum(gcd(u, v), u, v, d * sign, -b * sign)
    divides_gcd(gcd(u, v), x, y)
    is_gcd(gcd(x, y), u, v)
  }
}

pub proof fn gcd_ignores_signs(a: Int, b: Int) {
  claim gcd(a.abs(), b.abs()) == gcd(a, b), gcd(b, a) == gcd(a, b), gcd(-a, b) == gcd(a, b)
  claim gcd(b.abs(), a.abs()) == gcd(a, b)

  gcd_is_kept(a, b, if a < 0 { -1 } else { 1 }, 0, 0, if b < 0 { -1 } else { 1 })
  gcd_is_kept(a, b, 0, 1, 1, 0)
  gcd_is_kept(a, b, -1, 0, 0, 1)
}

pub proof fn lowest_by(a: Int, b: Int, x: Int, y: Int) {
  require a * x + b * y == 1
  claim is_lowest(a, b), is_lowest(b, a)

  gcd_divides(a, b)
  divides_sum(gcd(a, b), a, b, x, y)
  divisor_is_smaller(gcd(a, b), 1)
}

pub proof fn lowest_with_one(n: Int) { claim is_lowest(n, 1), is_lowest(1, n) }

// Canceling the gcd leaves nothing more to cancel.
pub proof fn canceled_is_lowest(a: Int, b: Int, top: Int, bottom: Int) {
  require a != 0 or b != 0, top * gcd(a, b) == a, bottom * gcd(a, b) == b
  claim is_lowest(top, bottom), is_lowest(bottom, top)

  (x, y) = bezout(a, b)
  lowest_by(top, bottom, x, y)
}

// Euclid's lemma.
pub proof fn divides_other_factor(d: Int, a: Int, b: Int) {
  require is_lowest(a, d), divides(d, a * b)
  claim divides(d, b)

  (x, y) = bezout(a, d)
  prove b == a * b * x + d * b * y
  divides_by(d, b, cofactor(d, a * b) * x + b * y)
}

// A value has only one form in its lowest terms.
pub proof fn lowest_is_unique(a: Int, b: Int, c: Int, d: Int) {
  require b > 0, d > 0, is_lowest(a, b), is_lowest(c, d), a * d == c * b
  claim a == c, b == d

  divides_other_factor(b, a, d)
  divides_other_factor(d, c, b)
}

pub proof fn divides_multiple(d: Int, n: Int, times: Int) {
  require divides(d, n)
  claim divides(d, n * times)
}

pub proof fn odd_ignores_twos(odd: Int, n: Int, twos: Int) {
  require twos >= 0, odd % 2 == 1, divides(odd, n << twos)
  decreases twos
  claim divides(odd, n)

  if twos > 0 { odd_ignores_twos(odd, n, twos - 1) }
}

pub proof fn gcd_scales(a: Int, b: Int, scale: Int) {
  require scale > 0, a != 0 or b != 0
  claim gcd(a * scale, b * scale) == gcd(a, b) * scale

  (common, (x, y)) = (gcd(a, b), bezout(a, b))
  gcd_divides(a, b)
  divides_sum(gcd(a * scale, b * scale), a * scale, b * scale, x, y)
  is_gcd(common * scale, a * scale, b * scale)
}

// Once a divisor of `a * b` has lost all that it shares with a, what's left of it divides b.
pub proof fn rest_divides(left: Int, lost: Int, a: Int, b: Int) {
  require left > 0, divides(left * lost, a * b), divides(gcd(left * lost, a), lost)
  claim divides(left, b)

  (d, (x, y)) = (left * lost, bezout(left * lost, a))
  common = gcd(d, a)
  times = b * x + cofactor(d, a * b) * y
  divides_by(left, b, cofactor(common, lost) * times)
}

// A factor that has nothing in common with `a` makes no difference to a gcd with it.
pub proof fn gcd_ignores_factor(a: Int, factor: Int, b: Int) {
  require is_lowest(a, factor), b != 0, factor != 0
  claim gcd(a, factor * b) == gcd(a, b)

  (x, y) = bezout(a, factor)
  common = gcd(a, factor * b)
  gcd_divides(a, factor * b)
  prove b == a * (x * b) + factor * b * y
  divides_sum(common, a, factor * b, x * b, y)
  divides_gcd(common, a, b)
  gcd_divides(a, b)
  divides_multiple(gcd(a, b), b, factor)
  is_gcd(gcd(a, b), a, factor * b)
}

pub proof fn gcd_ignores_multiple(a: Int, b: Int, times: Int) {
  claim gcd(a + b * times, b) == gcd(a, b)

  gcd_is_kept(a, b, 1, times, 0, 1)
}

pub proof fn factors_are_lowest(a: Int, b: Int, rest_of_a: Int, rest_of_b: Int) {
  require is_lowest(a * rest_of_a, b * rest_of_b)
  claim is_lowest(a, b), is_lowest(b, a)

  (x, y) = bezout(a * rest_of_a, b * rest_of_b)
  lowest_by(a, b, rest_of_a * x, rest_of_b * y)
}

pub proof fn product_is_lowest(a: Int, b: Int, c: Int) {
  require is_lowest(a, c), is_lowest(b, c)
  claim is_lowest(a * b, c), is_lowest(c, a * b)

  ((x, y), (u, v)) = (bezout(a, c), bezout(b, c))
  lowest_by(a * b, c, x * u, a * x * v + y * b * u + c * y * v)
}
