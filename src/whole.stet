// Integers of any size that cost little more than an Int while they fit in one.
//
// A toy's numbers nearly always fit, but the ratio of a long train doesn't, and no tooth may drift
// because of that. So each operation has an inline path for small numbers. Behind it is one for 128
// bits, which still needs no memory, and behind that is `big`.

import big

// A number is always in the first case that can hold it, so `==` compares values.
pub type Whole = small(Int) | wide(i128) | large(Frozen<big.Integer>)

pub type Positive = Int where it > 0

pub const zero: Whole = :small(0)
pub const one: Whole = :small(1)

Whole is Shown {
  fn text(self) -> Text { @to_big().decimal() }
}

pub spec fn Whole.value(self) -> Int {
  match self {
    :small(n) => n
    :wide(n) => n
    :large(n) => n.value.value()
  }
}

pub inline fn Whole.from_i128(n: i128) -> Whole {
  claim result.value() == n

  if Int.of(n) is some(small) { :small(small) } else { :wide(n) }
}

pub fn Whole.from_big(take n: big.Integer) -> Whole {
  claim result.value() == (old n).value()

  if n.to_i128() is some(wide) { Whole.from_i128(wide) } else { :large(Frozen.of(n)) }
}

pub fn Whole.to_big(self) -> big.Integer {
  claim result.value() == @value()

  match self {
    :small(n) => big.Integer.from_int(n)
    :wide(n) => big.Integer.from_i128(n)
    :large(n) => n.value
  }
}

pub inline fn Whole.to_int(self) -> Int? {
  if self is :small(n) { n } else { none }
}

pub inline fn Whole.to_i128(self) -> i128? {
  claim if result is some(n) { n == @value() }

  match self {
    :small(n) => i128(n)
    :wide(n) => n
    :large(_) => none
  }
}

pub inline fn Whole.sign(self) -> Int {
  claim result == if @value() < 0 { -1 } else if @value() == 0 { 0 } else { 1 }

  match self {
    :small(n) => n.sign()
    :wide(n) => Int(n.sign())
    :large(n) => n.value.sign()
  }
}

// Returns -1, 0 or 1, as this number is less than, equal to or greater than the other.
pub inline fn Whole.compare(self, other: Whole) -> Int {
  claim result == if @value() < other.value() { -1 } else { Int(@value() > other.value()) }

  if self is :small(a) and other is :small(b) { return Int(a > b) - Int(a < b) }
  @long_compare(other)
}

fn Whole.long_compare(self, other: Whole) -> Int {
  claim result == if @value() < other.value() { -1 } else { Int(@value() > other.value()) }

  if @to_i128() is some(a) and other.to_i128() is some(b) { return Int(a > b) - Int(a < b) }
  @to_big().compare(other.to_big())
}

pub inline fn Whole.add(self, other: Whole) -> Whole {
  claim result.value() == @value() + other.value()

  if self is :small(a) and other is :small(b) and a.checked_add(b) is some(n) { return :small(n) }
  @long_add(other)
}

fn Whole.long_add(self, other: Whole) -> Whole {
  claim result.value() == @value() + other.value()

  if @to_i128() is some(a) and other.to_i128() is some(b) and a.checked_add(b) is some(n) {
    return Whole.from_i128(n)
  }

  Whole.from_big(@to_big().add(other.to_big()))
}

pub inline fn Whole.sub(self, other: Whole) -> Whole {
  claim result.value() == @value() - other.value()

  if self is :small(a) and other is :small(b) and a.checked_sub(b) is some(n) { return :small(n) }
  @long_sub(other)
}

fn Whole.long_sub(self, other: Whole) -> Whole {
  claim result.value() == @value() - other.value()

  if @to_i128() is some(a) and other.to_i128() is some(b) and a.checked_sub(b) is some(n) {
    return Whole.from_i128(n)
  }

  Whole.from_big(@to_big().sub(other.to_big()))
}

pub inline fn Whole.neg(self) -> Whole { zero.sub(self) }

pub inline fn Whole.mul(self, other: Whole) -> Whole {
  claim result.value() == @value() * other.value()

  if self is :small(a) and other is :small(b) and a.checked_mul(b) is some(n) { return :small(n) }
  @long_mul(other)
}

fn Whole.long_mul(self, other: Whole) -> Whole {
  claim result.value() == @value() * other.value()

  if @to_i128() is some(a) and other.to_i128() is some(b) and a.checked_mul(b) is some(n) {
    return Whole.from_i128(n)
  }

  Whole.from_big(@to_big().mul(other.to_big()))
}

// Divides by a positive number, and rounds down.
pub inline fn Whole.floor_div(self, divisor: Whole) -> Whole {
  require divisor.sign() > 0
  claim 0 <= @value() - result.value() * divisor.value() < divisor.value()

  if self is :small(a) and divisor is :small(b) {
    // Most divisors are a gcd that turned out to be 1, and a test is cheaper than a division.
    return :small(if b == 1 { a } else { a.floor_div(b) })
  }

  @long_floor_div(divisor)
}

fn Whole.long_floor_div(self, divisor: Whole) -> Whole {
  require divisor.sign() > 0
  claim 0 <= @value() - result.value() * divisor.value() < divisor.value()

  if divisor is :small(1) { return self }
  if @to_i128() is some(a) and divisor.to_i128() is some(b) {
    return Whole.from_i128(a.floor_div(b))
  }

  division = @to_big().div_rem_floor(divisor.to_big()) else panic("the divisor is positive")
  Whole.from_big(division.quotient)
}

// Divides by a positive number that's known to be a factor. A remainder would be a lost part of a
// tooth, so it panics.
pub inline fn Whole.exact_div(self, factor: Whole) -> Whole {
  require factor.sign() > 0
  claim result.value() * factor.value() == @value()

  if factor is :small(1) { return self }
  quotient = @floor_div(factor)
  if quotient.mul(factor).compare(self) != 0 { panic("a factor leaves no remainder") }
  quotient
}

// Returns the greatest common divisor, which is never negative.
pub fn Whole.gcd(self, other: Whole) -> Whole {
  if self is :small(1) or other is :small(1) { return one }
  if self is :small(a) and other is :small(b) and min(a, b) > Int.min_value() {
    return :small(a.gcd(b))
  }

  if @to_i128() is some(a) and other.to_i128() is some(b) and min(a, b) > i128.min_value() {
    return Whole.from_i128(wide_gcd(a.abs(), b.abs()))
  }

  Whole.from_big(@to_big().magnitude.gcd(other.to_big().magnitude).to_integer())
}

fn wide_gcd(first: i128, second: i128) -> i128 {
  require first >= 0, second >= 0

  var a = max(first, second), b = min(first, second)
  while a > Int.max_value() {
    if b == 0 { return a }
    (a, b) = (b, a % b)
  }

  Int(a).gcd(Int(b))
}

// Returns the least common multiple of two positive numbers.
pub fn Whole.lcm(self, other: Whole) -> Whole { @exact_div(@gcd(other)).mul(other) }
