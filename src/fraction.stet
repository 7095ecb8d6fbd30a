// Exact fractions of any size, for angles, speeds and times.

part proofs/fraction

import big
import ./math/divisors { gcd, is_lowest }
import ./math/rational { Rational, integer, over }
import ./whole { Positive, Whole }

// It's always in its lowest terms, and is short if both of those fit in an Int, so `==` compares
// values. A short one is three words, and takes one test to read or to drop.
pub type Fraction { form: Form }
  claim match @form {
    :short(top, bottom) => is_lowest(top, bottom)
    :long(parts) => is_lowest(parts.top.value(), parts.bottom.value())
      and not (parts.top is :small(_) and parts.bottom is :small(_))
  }

type Form = short(Int, Positive) | long(Frozen<Parts>)

data Parts { top: Whole, bottom: Whole } where bottom.sign() > 0

internal inline fn Fraction.top(self) -> Whole {
  match @form {
    :short(top, _) => :small(top)
    :long(parts) => parts.top
  }
}

internal inline fn Fraction.bottom(self) -> Whole {
  claim result.value() > 0

  match @form {
    :short(_, bottom) => :small(bottom)
    :long(parts) => parts.bottom
  }
}

// Returns the numerator and the denominator, if both fit in an Int.
internal inline fn Fraction.to_ints(self) -> (Int, Positive)? {
  if @form is :short(top, bottom) { (top, bottom) } else { none }
}

internal inline fn from_ints(top: Int, bottom: Positive) -> Fraction {
  proved require is_lowest(top, bottom)

  Fraction { form: :short(top, bottom) }
}

// The same, for numbers of any size.
internal fn from_parts(take top: Whole, take bottom: Whole) -> Fraction {
  require bottom.sign() > 0
  proved require is_lowest(top.value(), bottom.value())
  claim result.top().value() == (old top).value(), result.bottom().value() == (old bottom).value()

  if top is :small(above) and bottom is :small(below) { return from_ints(above, below) }
  Fraction { form: :long(Frozen.of(Parts { top, bottom })) }
}

pub Fraction is Equal

// Prints as "3", or as "-7/2".
pub Fraction is Shown {
  fn text(self) -> Text {
    if @bottom() == whole.one { "{@top()}" } else { "{@top()}/{@bottom()}" }
  }
}

pub const zero = Fraction(0)
pub const one = Fraction(1)

internal spec fn Fraction.value(self) -> Rational { over(@top().value(), @bottom().value()) }

internal spec fn values(fractions: [Fraction]) -> [Rational] {
  opaque

  claim result.size == fractions.size
  claim every at in 0..result.size { result[at] == fractions[at].value() }

  fractions.map(number => number.value())
}

// Whether this is exactly top / bottom.
spec fn Fraction.equals(self, top: Int, bottom: Int) -> Bool {
  @top().value() * bottom == top * @bottom().value()
}

pub proof fn Fraction.equals_by_value(self, other: Fraction) {
  claim (self == other) == (@value() == other.value())

  @has_parts()
  other.has_parts()
  @top().equals_by_value(other.top())
  @bottom().equals_by_value(other.bottom())
}

// `Fraction(3, 4)` is three quarters, and `Fraction(3)` is three.
pub fn Fraction.new(numerator: Int, denominator: Int = 1) -> Fraction {
  require denominator > 0
  claim result.equals(numerator, denominator)
  claim result.value() == over(numerator, denominator) by {
    result.has_value(numerator, denominator)
  }

  if denominator == 1 { return from_ints(numerator, 1) }

  if numerator == Int.min_value() { return ratio(:small(numerator), :small(denominator)) }
  small_ratio(numerator, denominator)
}

// Returns top / bottom in its lowest terms.
pub fn ratio(top: Whole, bottom: Whole) -> Fraction {
  require bottom.sign() > 0
  claim result.equals(top.value(), bottom.value())
  claim result.top().value() * gcd(top.value(), bottom.value()) == top.value()
  claim result.bottom().value() * gcd(top.value(), bottom.value()) == bottom.value()
  claim result.value() == over(top.value(), bottom.value()) by {
    result.has_value(top.value(), bottom.value())
  }

  common = top.gcd(bottom)
  (above, below) = (top.exact_div(common), bottom.exact_div(common))
  proof divisors.canceled_is_lowest(top.value(), bottom.value(), above.value(), below.value())
  from_parts(above, below)
}

// Numbers that can be cross-multiplied and added without leaving an Int. Nearly all of a toy's are.
type Short = Int where -(1 << 31) < it < 1 << 31

inline fn Fraction.as_shorts(self) -> (Short, Short)? {
  (top, bottom) = try @to_ints()
  (try Short.of(top), try Short.of(bottom))
}

// The same as `ratio`, for numbers that are known to be small.
inline fn small_ratio(top: Int, bottom: Int) -> Fraction {
  require top > Int.min_value(), bottom > 0
  claim result.equals(top, bottom)

  common = if bottom == 1 { 1 } else { whole.small_gcd(top, bottom) }
  if common == 1 { return from_ints(top, bottom) }

  proof divisors.canceled_is_lowest(top, bottom, top / common, bottom / common)
  from_ints(top / common, bottom / common)
}

pub fn Fraction.numerator(self) -> big.Integer { @top().to_big() }

// The denominator is always positive.
pub fn Fraction.denominator(self) -> big.Integer { @bottom().to_big() }

// Returns the nearest float, as for drawing, or none if this is too large for one.
pub inline fn Fraction.to_float(self) -> F64? {
  // A float holds these exactly, so the division is the only rounding.
  if @form is :short(top, bottom) and -(1 << 53) <= top <= 1 << 53 and bottom <= 1 << 53 {
    return F64(top) / F64(bottom)
  }

  @long_to_float()
}

fn Fraction.long_to_float(self) -> F64? {
  if @top().to_i128() is some(top)
      and @bottom().to_i128() is some(bottom)
      and top > i128.min_value()
      and nearest_float(top.abs(), bottom) is some(float) {
    return if top < 0 { -float } else { float }
  }

  @numerator().divide_to_float(@denominator())
}

// Divides the leading bits of two numbers. Returns none if the rest could change the rounding.
fn nearest_float(top: i128, bottom: i128) -> F64? {
  require top >= 0, bottom > 0

  top_shift = 127 - bit_width(top)
  bottom_shift = 127 - bit_width(bottom)
  dividend = (top << top_shift) >> 2
  divisor = u64((bottom << bottom_shift) >> 63)

  // This is from 2^60 to 2^62, and is within 1 of the true quotient.
  (quotient, _) = u64(dividend >> 64).div_wide(u64.wrap(dividend), divisor)
  float = F64(Int(quotient) - 1)
  if float != F64(Int(quotient) + 1) { return none }
  float.ldexp(bottom_shift - top_shift - 61)
}

fn bit_width(n: i128) -> Int {
  require n >= 0

  if n >> 64 == 0 { u64(n).bit_width() } else { 64 + u64(n >> 64).bit_width() }
}

// Returns -1, 0 or 1.
pub fn Fraction.sign(self) -> Int {
  claim result == @value().sign()

  @top().sign()
}

// Returns -1, 0 or 1, as this is less than, equal to or greater than the other.
pub fn Fraction.compare(self, other: Fraction) -> Int {
  spec difference =
    @top().value() * other.bottom().value() - other.top().value() * @bottom().value()

  claim result == if difference < 0 { -1 } else { Int(difference > 0) }
  claim result == @value().compare(other.value())

  proof rational.compare_over(
    @top().value(),
    @bottom().value(),
    other.top().value(),
    other.bottom().value(),
  )
  @top().mul(other.bottom()).compare(other.top().mul(@bottom()))
}

pub fn Fraction.neg(self) -> Fraction {
  claim result.equals(-@top().value(), @bottom().value())
  claim result.value() == integer(-1).times(@value())

  proof rational.times_over(-1, 1, @top().value(), @bottom().value())
  proof divisors.gcd_ignores_signs(@top().value(), @bottom().value())
  from_parts(@top().neg(), @bottom())
}

pub fn Fraction.add(self, other: Fraction) -> Fraction {
  spec top = @top().value() * other.bottom().value() + other.top().value() * @bottom().value()
  spec bottom = @bottom().value() * other.bottom().value()

  claim result.equals(top, bottom)
  claim result.value() == @value().plus(other.value()) by {
    rational.plus_over(
      @top().value(),
      @bottom().value(),
      other.top().value(),
      other.bottom().value(),
    )
    result.has_value(top, bottom)
  }

  if @as_shorts() is some((a, b)) and other.as_shorts() is some((c, d)) {
    // Adding a whole number leaves nothing to cancel.
    if b == 1 or d == 1 {
      proof if b == 1 {
        divisors.gcd_ignores_multiple(c, d, a)
      } else {
        divisors.gcd_ignores_multiple(a, b, c)
      }

      return from_ints(a * d + c * b, b * d)
    }

    return small_ratio(a * d + c * b, b * d)
  }

  // Only a factor that the denominators share can cancel, which keeps both gcds small.
  shared_factor = @bottom().gcd(other.bottom())
  mine = @bottom().exact_div(shared_factor)
  theirs = other.bottom().exact_div(shared_factor)
  sum = @top().mul(theirs).add(other.top().mul(mine))
  common = sum.gcd(shared_factor)
  (above, rest) = (sum.exact_div(common), other.bottom().exact_div(common))
  proof sum_is_canceled(self, other, mine.value(), theirs.value(), above.value(), rest.value())
  from_parts(above, mine.mul(rest))
}

pub fn Fraction.sub(self, other: Fraction) -> Fraction {
  claim result.equals(
    @top().value() * other.bottom().value() - other.top().value() * @bottom().value(),
    @bottom().value() * other.bottom().value(),
  )
  claim result.value() == @value().minus(other.value())

  @add(other.neg())
}

pub fn Fraction.mul(self, other: Fraction) -> Fraction {
  spec top = @top().value() * other.top().value()
  spec bottom = @bottom().value() * other.bottom().value()

  claim result.equals(top, bottom)
  claim result.value() == @value().times(other.value()) by {
    rational.times_over(
      @top().value(),
      @bottom().value(),
      other.top().value(),
      other.bottom().value(),
    )
    result.has_value(top, bottom)
  }

  if @as_shorts() is some((a, b)) and other.as_shorts() is some((c, d)) {
    return small_ratio(a * c, b * d)
  }

  // Canceling crosswise first keeps the products as small as they can be.
  left = ratio(@top(), other.bottom())
  right = ratio(other.top(), @bottom())
  proof product_is_canceled(self, other, left, right)
  from_parts(left.top().mul(right.top()), left.bottom().mul(right.bottom()))
}

pub fn Fraction.div(self, other: Fraction) -> Fraction {
  require other.sign() != 0
  claim result.equals(
    @top().value() * other.bottom().value(),
    @bottom().value() * other.top().value(),
  )
  claim result.value().times(other.value()) == @value() by {
    (top, bottom) = (result.top().value(), result.bottom().value())
    rational.times_over(top, bottom, other.top().value(), other.bottom().value())
    @has_value(top * other.top().value(), bottom * other.bottom().value())
  }

  proof divisors.gcd_is_kept(other.top().value(), other.bottom().value(), 0, -1, -1, 0)
  @mul(
    if other.sign() > 0 {
      from_parts(other.bottom(), other.top())
    } else {
      from_parts(other.bottom().neg(), other.top().neg())
    }
  )
}

// Returns the greatest whole number that isn't above this. For an angle, that's its whole turns.
pub fn Fraction.floor(self) -> Fraction {
  spec floor = result.top().value()

  claim floor == @top().value().floor_div(@bottom().value()), result.bottom().value() == 1
  claim integer(floor).compare(@value()) <= 0, @value().compare(integer(floor + 1)) < 0 by {
    rational.compare_over(floor, 1, @top().value(), @bottom().value())
    rational.compare_over(@top().value(), @bottom().value(), floor + 1, 1)
  }

  turns = @top().floor_div(@bottom())
  proof divisors.lowest_with_one(turns.value())
  from_parts(turns, whole.one)
}

// Returns what's left above the floor, from 0 up to 1. For an angle, that's where the shaft points.
pub inline fn Fraction.fractional_part(self) -> Fraction {
  spec floor = @top().value().floor_div(@bottom().value())

  claim 0 <= result.top().value() < result.bottom().value()
  claim result.value() == @value().minus(integer(floor))

  proof divisors.gcd_ignores_multiple(@top().value(), @bottom().value(), -floor)
  proof rational.minus_over(@top().value(), @bottom().value(), floor, 1)
  if @form is :short(top, bottom) { return from_ints(top.floor_mod(bottom), bottom) }

  from_parts(@top().sub(@floor().top().mul(@bottom())), @bottom())
}

// Returns none if this isn't a whole number, or doesn't fit in an Int.
pub inline fn Fraction.to_int(self) -> Int? {
  claim if result is some(n) { @value() == integer(n) }

  if @form is :short(top, 1) { top } else { none }
}
