// Makes numbers on both sides of an Int's limits.
fn near(base: Int, scale: i8, offset: i8) -> big.Integer {
  big.Integer.from_int(base).mul_int(scale).add_int(offset)
}

test "wholes agree with big integers, and equal ones are ==" (x: (Int, i8, i8), y: (Int, i8, i8)) {
  expect_agreement(near(x.0, x.1, x.2), near(y.0, y.1, y.2))
}

test "wholes agree with big integers on both sides of 64 and of 128 bits" {
  var numbers = List<big.Integer>()
  for power in [0, 63, 64, 126, 127] {
    for sign in [-1, 1] {
      for offset in -1..=1 {
        numbers.push(big.Integer.from_int(sign).shl(power).add_int(offset))
      }
    }
  }

  for a in numbers {
    for b in numbers { expect_agreement(a, b) }
  }
}

fn expect_agreement(a: big.Integer, b: big.Integer) {
  left = Whole.from_big(a)
  right = Whole.from_big(b)
  expect left.add(right) == Whole.from_big(a.add(b))
  expect left.sub(right) == Whole.from_big(a.sub(b))
  expect left.mul(right) == Whole.from_big(a.mul(b))
  expect left.gcd(right) == Whole.from_big(a.magnitude.gcd(b.magnitude).to_integer())
  expect left.compare(right) == a.compare(b)
  if b.sign() > 0 {
    expect left.floor_div(right).to_big() == a.div_rem_floor(b)?.quotient
  }
}

test "the gcd of long numbers is the one that big finds" (
  a: List<u64>,
  b: List<u64>,
  common: List<u64>,
) {
  [x, y] = [a, b].map(limbs => big.Nat.from_limbs(limbs).mul(big.Nat.from_limbs(common)))
    else panic("there are two")
  for shift in [0, 1, 61, 200] {
    expect_agreement(x.to_integer().neg(), y.shl(shift).to_integer())
  }
}

// They take the most steps for their size.
test "neighboring Fibonacci numbers have nothing in common" {
  var a = one, b = one
  for _ in 0..700 {
    (a, b) = (b, a.add(b))
    expect a.gcd(b) == one and b.mul(a).gcd(a.mul(a)) == a
  }
}

test "the lowest Int can be negated, and comes back small" {
  lowest = Whole.small(Int.min_value())
  expect "{lowest.neg()}" == "9223372036854775808"
  expect lowest.neg().neg() == lowest
  expect lowest.gcd(lowest) == lowest.neg()
}

expect Whole.small(4).lcm(:small(6)) == :small(12)
