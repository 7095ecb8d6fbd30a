// Integers of any size that cost little more than an Int while they fit in one.
//
// A toy's numbers nearly always fit, but the ratio of a long train doesn't, and no tooth may drift
// because of that. So each operation has an inline path for small numbers, and falls back on `big`.

import big

// A number that fits in an Int is always `small`, so `==` compares values.
pub type Whole = small(Int) | large(Frozen<big.Integer>)

pub const zero: Whole = :small(0)
pub const one: Whole = :small(1)

Whole is Shown {
  fn text(self) -> Text { @to_big().decimal() }
}

pub spec fn Whole.value(self) -> Int {
  match self {
    :small(n) => n
    :large(n) => n.value.value()
  }
}

pub fn Whole.from_big(take n: big.Integer) -> Whole {
  claim result.value() == (old n).value()

  if n.to_int() is some(small) { :small(small) } else { :large(Frozen.of(n)) }
}

pub fn Whole.to_big(self) -> big.Integer {
  claim result.value() == @value()

  match self {
    :small(n) => big.Integer.from_int(n)
    :large(n) => n.value
  }
}

pub fn Whole.to_int(self) -> Int? {
  if self is :small(n) { n } else { none }
}

pub inline fn Whole.sign(self) -> Int {
  claim result == if @value() < 0 { -1 } else if @value() == 0 { 0 } else { 1 }

  match self {
    :small(n) => n.sign()
    :large(n) => n.value.sign()
  }
}

// Returns -1, 0 or 1, as this number is less than, equal to or greater than the other.
pub inline fn Whole.compare(self, other: Whole) -> Int {
  claim result == if @value() < other.value() { -1 } else { Int(@value() > other.value()) }

  if self is :small(a) and other is :small(b) { return Int(a > b) - Int(a < b) }
  @to_big().compare(other.to_big())
}

pub inline fn Whole.add(self, other: Whole) -> Whole {
  claim result.value() == @value() + other.value()

  if self is :small(a) and other is :small(b) and a.checked_add(b) is some(n) { return :small(n) }
  Whole.from_big(@to_big().add(other.to_big()))
}

pub inline fn Whole.sub(self, other: Whole) -> Whole {
  claim result.value() == @value() - other.value()

  if self is :small(a) and other is :small(b) and a.checked_sub(b) is some(n) { return :small(n) }
  Whole.from_big(@to_big().sub(other.to_big()))
}

pub inline fn Whole.neg(self) -> Whole { zero.sub(self) }

pub inline fn Whole.mul(self, other: Whole) -> Whole {
  claim result.value() == @value() * other.value()

  if self is :small(a) and other is :small(b) and a.checked_mul(b) is some(n) { return :small(n) }
  Whole.from_big(@to_big().mul(other.to_big()))
}

// Divides by a positive number, and rounds down.
pub inline fn Whole.floor_div(self, divisor: Whole) -> Whole {
  require divisor.sign() > 0
  claim 0 <= @value() - result.value() * divisor.value() < divisor.value()

  if self is :small(a) and divisor is :small(b) {
    // Most divisors are a gcd that turned out to be 1, and a test is cheaper than a division.
    return :small(if b == 1 { a } else { a.floor_div(b) })
  }

  division = @to_big().div_rem_floor(divisor.to_big()) else panic("the divisor is positive")
  Whole.from_big(division.quotient)
}

// Divides by a positive number that's known to be a factor. A remainder would be a lost part of a
// tooth, so it panics.
pub inline fn Whole.exact_div(self, factor: Whole) -> Whole {
  require factor.sign() > 0
  claim result.value() * factor.value() == @value()

  quotient = @floor_div(factor)
  if quotient.mul(factor).compare(self) != 0 { panic("a factor leaves no remainder") }
  quotient
}

// Returns the greatest common divisor, which is never negative.
pub fn Whole.gcd(self, other: Whole) -> Whole {
  if self is :small(1) or other is :small(1) { return one }
  if self is :small(a) and other is :small(b) and min(a, b) > Int.min_value() {
    return :small(a.gcd(b))
  }

  Whole.from_big(@to_big().magnitude.gcd(other.to_big().magnitude).to_integer())
}

// Returns the least common multiple of two positive numbers.
pub fn Whole.lcm(self, other: Whole) -> Whole { @exact_div(@gcd(other)).mul(other) }
