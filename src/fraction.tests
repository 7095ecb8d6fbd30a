import ./whole { Positive }

// Whether `got` is top / bottom, in its lowest terms.
fn is_reduced(got: Fraction, top: big.Integer, bottom: big.Integer) -> Bool {
  got.numerator().mul(bottom) == top.mul(got.denominator())
    and got.numerator().magnitude.gcd(got.denominator().magnitude) == big.Nat.from_u64(1)
}

test "arithmetic on fractions is exact and in lowest terms" (
  x: (Int, Positive),
  y: (Int, Positive),
) {
  expect_exact(x, y)
}

test "fractions are exact and in lowest terms on both sides of the short path's limit" {
  top = each(-(1 << 31), 1 - (1 << 31), 0, 6, (1 << 31) - 1, 1 << 31)
  bottoms = [1, 4, (1 << 31) - 2, 1 << 31]
  expect_exact((top, each(bottoms)), (each(top, -top, 10), each(bottoms)))
}

fn expect_exact(x: (Int, Positive), y: (Int, Positive)) {
  left = Fraction(x.0, x.1)
  right = Fraction(y.0, y.1)
  [a, b, c, d] = [x.0, x.1, y.0, y.1].map(n => big.Integer.from_int(n)) else panic("there are four")
  expect is_reduced(left, a, b)
  expect is_reduced(left.add(right), a.mul(d).add(c.mul(b)), b.mul(d))
  expect is_reduced(left.sub(right), a.mul(d).sub(c.mul(b)), b.mul(d))
  expect is_reduced(left.mul(right), a.mul(c), b.mul(d))
  if y.0 != 0 {
    expect is_reduced(left.div(right), a.mul(d), b.mul(c))
    expect left.mul(right).div(right) == left
  }

  expect left.add(right).sub(right) == left
  expect left.floor().to_int() == x.0.floor_div(x.1)
  for result in [left, left.add(right), left.mul(right), left.mul(right).mul(right)] {
    expect_nearest_float(result)
    expect result.fractional_part() == result.sub(result.floor())
  }
}

fn expect_nearest_float(got: Fraction) {
  expect got.to_float() == got.numerator().divide_to_float(got.denominator())
}

test "a fraction that's about halfway between two floats goes to the nearer one" {
  halfway = Fraction((1 << 53) + each(1, 3), each(1, 1 << 20)).mul(Fraction(each(1, -1, 1 << 50)))
  for bottom in [1, 3, 1001, (1 << 40) + 1, Int.max_value()] {
    for top in -2..=2 { expect_nearest_float(halfway.add(Fraction(top, bottom))) }
  }
}

test "a negative angle points the right way" {
  angle = Fraction(-14, 8)
  expect "{angle} {angle.floor()} {angle.fractional_part()}" == "-7/4 -2 1/4"
  expect angle.to_float() == -1.75
  expect angle.to_int() is none
}

expect Fraction(1, 6).sub(Fraction(1, 6)) == zero
expect Fraction(0, 5).mul(Fraction(1, 3)) == zero
expect Fraction(1, 3).compare(Fraction(1, 2)) == -1
