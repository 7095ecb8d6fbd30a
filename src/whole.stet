// Integers of any size that cost little more than an Int while they fit in one.
//
// A toy's numbers nearly always fit, but the ratio of a long train doesn't, and no tooth may drift
// because of that. So each operation has an inline path for small numbers. Behind it is one for 128
// bits, which still needs no memory, and behind that is `big`.

import big
import ./math/divisors { divides }

// A number is always in the first case that can hold it, so `==` compares values.
pub type Whole = small(Int) | wide(Wide) | large(Frozen<Large>)

pub type Wide = i128 where it < Int.min_value() or it > Int.max_value()

pub type Large { number: big.Integer }
  claim @number.value() < i128.min_value() or @number.value() > i128.max_value()

pub type Positive = Int where it > 0

pub const zero: Whole = :small(0)
pub const one: Whole = :small(1)

pub Large is Equal

Whole is Shown {
  fn text(self) -> Text { @to_big().decimal() }
}

pub spec fn Whole.value(self) -> Int {
  match self {
    :small(n) => n
    :wide(n) => n
    :large(n) => n.number.value()
  }
}

pub proof fn Whole.equals_by_value(self, other: Whole) {
  claim (self == other) == (@value() == other.value())

  if self is :large(a) and other is :large(b) { a.number.equals_by_value(b.number) }
}

pub inline fn Whole.from_i128(n: i128) -> Whole {
  claim result.value() == n

  if Int.of(n) is some(small) { :small(small) } else { :wide(n) }
}

pub fn Whole.from_big(take n: big.Integer) -> Whole {
  claim result.value() == (old n).value()

  if n.to_i128() is some(wide) {
    Whole.from_i128(wide)
  } else {
    :large(Frozen.of(Large { number: n }))
  }
}

pub fn Whole.to_big(self) -> big.Integer {
  claim result.value() == @value()

  match self {
    :small(n) => big.Integer.from_int(n)
    :wide(n) => big.Integer.from_i128(n)
    :large(n) => n.number
  }
}

pub inline fn Whole.to_int(self) -> Int? {
  claim (result is not none) == (Int.min_value() <= @value() <= Int.max_value())
  claim if result is some(n) { n == @value() }

  if self is :small(n) { n } else { none }
}

pub inline fn Whole.to_i128(self) -> i128? {
  claim if result is some(n) { n == @value() }

  match self {
    :small(n) => i128(n)
    :wide(n) => n
    :large(_) => none
  }
}

pub inline fn Whole.sign(self) -> Int {
  claim result == if @value() < 0 { -1 } else if @value() == 0 { 0 } else { 1 }

  match self {
    :small(n) => n.sign()
    :wide(n) => Int(n.sign())
    :large(n) => n.number.sign()
  }
}

// Returns -1, 0 or 1, as this number is less than, equal to or greater than the other.
pub inline fn Whole.compare(self, other: Whole) -> Int {
  claim result == if @value() < other.value() { -1 } else { Int(@value() > other.value()) }

  if self is :small(a) and other is :small(b) { return Int(a > b) - Int(a < b) }
  @long_compare(other)
}

fn Whole.long_compare(self, other: Whole) -> Int {
  claim result == if @value() < other.value() { -1 } else { Int(@value() > other.value()) }

  if @to_i128() is some(a) and other.to_i128() is some(b) { return Int(a > b) - Int(a < b) }
  @to_big().compare(other.to_big())
}

pub inline fn Whole.add(self, other: Whole) -> Whole {
  claim result.value() == @value() + other.value()

  if self is :small(a) and other is :small(b) and a.checked_add(b) is some(n) { return :small(n) }
  @long_add(other)
}

fn Whole.long_add(self, other: Whole) -> Whole {
  claim result.value() == @value() + other.value()

  if @to_i128() is some(a) and other.to_i128() is some(b) and a.checked_add(b) is some(n) {
    return Whole.from_i128(n)
  }

  Whole.from_big(@to_big().add(other.to_big()))
}

pub inline fn Whole.sub(self, other: Whole) -> Whole {
  claim result.value() == @value() - other.value()

  if self is :small(a) and other is :small(b) and a.checked_sub(b) is some(n) { return :small(n) }
  @long_sub(other)
}

fn Whole.long_sub(self, other: Whole) -> Whole {
  claim result.value() == @value() - other.value()

  if @to_i128() is some(a) and other.to_i128() is some(b) and a.checked_sub(b) is some(n) {
    return Whole.from_i128(n)
  }

  Whole.from_big(@to_big().sub(other.to_big()))
}

pub inline fn Whole.neg(self) -> Whole { zero.sub(self) }

pub inline fn Whole.mul(self, other: Whole) -> Whole {
  claim result.value() == @value() * other.value()

  if self is :small(a) and other is :small(b) and a.checked_mul(b) is some(n) { return :small(n) }
  @long_mul(other)
}

fn Whole.long_mul(self, other: Whole) -> Whole {
  claim result.value() == @value() * other.value()

  if @to_i128() is some(a) and other.to_i128() is some(b) and a.checked_mul(b) is some(n) {
    return Whole.from_i128(n)
  }

  Whole.from_big(@to_big().mul(other.to_big()))
}

// Divides by a positive number, and rounds down.
pub inline fn Whole.floor_div(self, divisor: Whole) -> Whole {
  require divisor.sign() > 0
  claim 0 <= @value() - result.value() * divisor.value() < divisor.value()

  if self is :small(a) and divisor is :small(b) {
    // Most divisors are a gcd that turned out to be 1, and a test is cheaper than a division.
    return :small(if b == 1 { a } else { a.floor_div(b) })
  }

  @long_floor_div(divisor)
}

fn Whole.long_floor_div(self, divisor: Whole) -> Whole {
  require divisor.sign() > 0
  claim 0 <= @value() - result.value() * divisor.value() < divisor.value()

  if divisor is :small(1) { return self }
  if @to_i128() is some(a) and divisor.to_i128() is some(b) {
    return Whole.from_i128(a.floor_div(b))
  }

  division = @to_big().div_rem_floor(divisor.to_big()) else panic("the divisor is positive")
  Whole.from_big(division.quotient)
}

// Divides by a positive number that's known to be a factor. A remainder would be a lost part of a
// tooth, so it panics.
pub inline fn Whole.exact_div(self, factor: Whole) -> Whole {
  require factor.sign() > 0
  claim result.value() * factor.value() == @value()

  if factor is :small(1) { return self }
  if self is :large(dividend) { return dividend.exact_div(factor) }
  quotient = @floor_div(factor)
  if quotient.mul(factor).compare(self) != 0 { panic("a factor leaves no remainder") }
  quotient
}

fn Large.exact_div(self, factor: Whole) -> Whole {
  claim result.value() * factor.value() == @number.value()

  division = @number.div_rem_floor(factor.to_big()) else panic("the factor is positive")
  if division.remainder.sign() != 0 { panic("a factor leaves no remainder") }
  Whole.from_big(division.quotient)
}

// Returns the greatest common divisor, which is never negative.
pub fn Whole.gcd(self, other: Whole) -> Whole {
  claim result.value() == divisors.gcd(@value(), other.value())

  if self is :small(1) or other is :small(1) { return one }

  if self is :small(a) and other is :small(b) and min(a, b) > Int.min_value() {
    return :small(small_gcd(a, b))
  }

  proof divisors.gcd_ignores_signs(@value(), other.value())
  if @to_i128() is some(a) and other.to_i128() is some(b) and min(a, b) > i128.min_value() {
    return Whole.from_i128(wide_gcd(a.abs(), b.abs()))
  }

  long_gcd(@to_big().magnitude, other.to_big().magnitude)
}

pub inline fn small_gcd(a: Int, b: Int) -> Int {
  require a > Int.min_value(), b > Int.min_value()
  claim result == divisors.gcd(a, b)

  common = a.gcd(b)
  proof if a != 0 or b != 0 {
    divisors.gcd_divides(a, b)

    divisors.is_gcd(common, a, b)
  }

  common
}

fn wide_gcd(first: i128, second: i128) -> i128 {
  require first >= 0, second >= 0
  claim result == divisors.gcd(first, second)

  var a = max(first, second), b = min(first, second)
  while a > Int.max_value() {
    invariant 0 <= b <= a, divisors.gcd(a, b) == divisors.gcd(first, second)

    if b == 0 { return a }
    (a, b) = (b, a % b)
  }

  small_gcd(Int(a), Int(b))
}

// Lehmer's method. `big` has a gcd too, but it isn't proved, and lowest terms rest on this.
fn long_gcd(first: big.Nat, second: big.Nat) -> Whole {
  claim result.value() == divisors.gcd(first.value(), second.value())

  var a = copy first, b = copy second
  loop {
    invariant divisors.gcd(a.value(), b.value()) == divisors.gcd(first.value(), second.value())

    proof divisors.gcd_ignores_signs(a.value(), b.value())
    if a.compare(b) < 0 { swap(edit a, edit b) }
    if a.to_u64() is some(x) and b.to_u64() is some(y) { return Whole.from_i128(wide_gcd(x, y)) }

    steps = if a.limbs.size > 2 { leading_steps(a, b) } else { Steps {} }
    if steps.b == 0 {
      division = a.div_rem(b) else return Whole.from_big(a.to_integer())
      (a, b) = (b, division.remainder)
    } else {
      (a, b) = steps.apply(a, b)
    }
  }
}

// Several of Euclid's steps, which take (x, y) to (a x + b y, c x + d y). They can be undone in
// whole numbers, so they keep the gcd.
type Steps { a: Int = 1, b: Int = 0, c: Int = 0, d: Int = 1 }
  claim (@a * @d - @b * @c).abs() == 1

// Takes the steps that two numbers' leading bits are enough to decide. The first is the larger.
fn leading_steps(first: big.Nat, second: big.Nat) -> Steps {
  shift = first.bit_length() - 62
  var x = bits_from(first, shift), y = bits_from(second, shift), steps = Steps {}
  while y + steps.c > 0 and y + steps.d > 0 {
    Steps { a, b, c, d } = steps
    times = (x + a) / (y + c)
    if times != (x + b) / (y + d) { break }
    steps = Steps { a: c, b: d, c: a - times * c, d: b - times * d }
    (x, y) = (y, x - times * y)
  }

  steps
}

inline fn bits_from(number: big.Nat, shift: Size) -> Int {
  [low, high] = [number.limbs.get(shift / 64) else 0, number.limbs.get(shift / 64 + 1) else 0]
  Int(((i128(high) << 64) | low) >> (shift % 64))
}

fn Steps.apply(self, take first: big.Nat, take second: big.Nat) -> (big.Nat, big.Nat) {
  claim divisors.gcd(result.0.value(), result.1.value())
    == divisors.gcd(first.value(), second.value())

  (x, y) = (first.to_integer(), second.to_integer())
  (new_x, new_y) = (x.mul_int(@a).add(y.mul_int(@b)), x.mul_int(@c).add(y.mul_int(@d)))
  proof divisors.gcd_is_kept(x.value(), y.value(), @a, @b, @c, @d)
  proof divisors.gcd_ignores_signs(new_x.value(), new_y.value())
  (new_x.magnitude, new_y.magnitude)
}

// Returns the least common multiple of two positive numbers.
pub fn Whole.lcm(self, other: Whole) -> Whole { @exact_div(@gcd(other)).mul(other) }
