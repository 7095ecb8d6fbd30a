// Why a sum and a product of long fractions are exact, and in their lowest terms.

part of fraction

proof fn Fraction.has_value(self, top: Int, bottom: Int) {
  require bottom > 0, @equals(top, bottom)
  claim @value() == over(top, bottom)

  rational.over_equal(@top().value(), @bottom().value(), top, bottom)
}

internal proof fn Fraction.has_parts(self) {
  claim @value().top == @top().value(), @value().bottom == @bottom().value()
  claim is_lowest(@top().value(), @bottom().value())

  divisors.lowest_is_unique(@value().top, @value().bottom, @top().value(), @bottom().value())
}

proof fn sum_is_canceled(x: Fraction, y: Fraction, mine: Int, theirs: Int, above: Int, rest: Int) {
  spec (a, b, c, d) = (x.top().value(), x.bottom().value(), y.top().value(), y.bottom().value())
  spec shared = gcd(b, d)
  spec sum = a * theirs + c * mine
  spec common = gcd(sum, shared)

  require mine * shared == b, theirs * shared == d, above * common == sum, rest * common == d

  claim is_lowest(above, mine * rest)
  claim above * (b * d) == (a * d + c * b) * (mine * rest)

  x.has_parts()
  y.has_parts()
  divisors.canceled_is_lowest(b, d, mine, theirs)
  divisors.factors_are_lowest(a, mine, 1, shared)
  divisors.product_is_lowest(a, theirs, mine)
  divisors.gcd_ignores_multiple(a * theirs, mine, c)
  divisors.factors_are_lowest(c, theirs, 1, shared)
  divisors.gcd_ignores_multiple(c * mine, theirs, a)
  divisors.gcd_ignores_factor(sum, theirs, shared)
  divisors.gcd_ignores_factor(sum, mine, d)
  divisors.canceled_is_lowest(sum, mine * d, above, mine * rest)
}

// `left` and `right` are the two fractions with their denominators swapped.
proof fn product_is_canceled(x: Fraction, y: Fraction, left: Fraction, right: Fraction) {
  spec (a, b, c, d) = (x.top().value(), x.bottom().value(), y.top().value(), y.bottom().value())
  spec (e, f) = (left.top().value(), left.bottom().value())
  spec (g, h) = (right.top().value(), right.bottom().value())

  require e * gcd(a, d) == a, f * gcd(a, d) == d, g * gcd(c, b) == c, h * gcd(c, b) == b

  claim is_lowest(e * g, f * h), e * g * (b * d) == a * c * (f * h)

  x.has_parts()
  y.has_parts()
  left.has_parts()
  right.has_parts()
  divisors.factors_are_lowest(e, h, gcd(a, d), gcd(c, b))
  divisors.factors_are_lowest(g, f, gcd(c, b), gcd(a, d))
  divisors.product_is_lowest(e, g, f)
}
