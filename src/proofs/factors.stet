// Why canceling by inverses keeps a fraction's value, and leaves it in its lowest terms.

part of factors

// A proof can go through a short table an entry at a time. These facts have too many cases for
// that, so they're in the tables' types, which the build checks.
type SetTable = [u8; common_product]
  where common_product.all_below(remainder => is_set_of(remainder, it[remainder]))

type ProductTable = [Int; 128]
  where every a in 0..128 {
    every b in 0..128 { is_overlap_right(u8(a), u8(b), it[a], it[b], it[a & b]) }
  }

fn is_set_of(remainder: Int, set: u8) -> Bool {
  set < 128
    and is_filled(set)
    and common_products[set] == whole.small_gcd(common_product, remainder)
}

fn is_overlap_right(a: u8, b: u8, in_a: Int, in_b: Int, in_both: Int) -> Bool {
  not (is_filled(a) and is_filled(b))
    or (is_filled(a & b) and in_both == whole.small_gcd(in_a, in_b))
}

// Whether each prime's bits are filled from the lowest.
fn is_filled(set: u8) -> Bool { (set >> 1) & ~set & 0b001_0111 == 0 }

proof fn prime_is_right(index: Int) {
  require 0 <= index < 64
  claim prime_numbers[index] > 0
  claim every d in 2..prime_numbers[index] { prime_numbers[index] % d != 0 }
  claim prime_numbers[index] * primes[index].inverse % (1 << 64) == 1
  claim primes[index].limit == ((1 << 64) - 1) / prime_numbers[index]
}

proof fn common_inverse_is_right(set: Int) {
  require 0 <= set < 128
  claim common_products[set] % 2 == 1, divides(common_products[set], common_product)
  claim common_products[set] * common_inverses[set] % (1 << 64) == 1
}

proof fn common_set_is_gcd(number: u64) {
  claim common_set(number) < 128, is_filled(common_set(number))
  claim common_products[common_set(number)] == gcd(number, common_product)

  prove is_set_of(number % common_product, common_set(number))
}

proof fn overlap_is_gcd(a: CommonSet, b: CommonSet) {
  require is_filled(a), is_filled(b)
  claim is_filled(a & b), common_products[a & b] == gcd(common_products[a], common_products[b])
}

// Multiplying by an inverse divides a multiple, and takes anything else over the limit.
proof fn inverse_divides(divisor: Int, inverse: u64, number: u64) {
  require divisor > 0, divisor * inverse % (1 << 64) == 1
  claim divides(divisor, number) == (number *% inverse <= ((1 << 64) - 1) / divisor)
  claim if divides(divisor, number) { (number *% inverse) * divisor == number }

  wraps = divisor * inverse / (1 << 64)
  quotient = number *% inverse
  lost = number * inverse / (1 << 64)
  prove quotient == number * inverse - lost * (1 << 64)
  if divides(divisor, number) {
    exact = cofactor(divisor, number)
    prove quotient == exact + (exact * wraps - lost) * (1 << 64)
  } else {
    prove quotient * divisor == number + (number * wraps - lost * divisor) * (1 << 64)
  }
}

proof fn prime_divides(index: Int, number: u64) {
  spec prime = primes[index]

  require 0 <= index < 64

  claim prime_numbers[index] > 0
  claim divides(prime_numbers[index], number) == (number *% prime.inverse <= prime.limit)
  claim if divides(prime_numbers[index], number) {
    (number *% prime.inverse) * prime_numbers[index] == number
  }

  prime_is_right(index)
  inverse_divides(prime_numbers[index], prime.inverse, number)
}

proof fn odd_part_is_of(odd: Int, twos: Int) {
  require odd > 0, 0 <= twos <= 63
  claim divides(odd, odd << twos), divides(odd << twos, odd << 63)

  prove (1 << twos) * (1 << (63 - twos)) == 1 << 63
}

// The fraction that's being canceled.
spec data Goal { top: Int, bottom: Int, divides_bottom: Bool }

// Whether above / below is that fraction, with only factors of `left` still to cancel.
spec fn Goal.is_left(self, above: Int, below: Int, left: Int) -> Bool {
  opaque

  0 <= above <= @top
    and 0 < below <= @bottom
    and above * @bottom == @top * below
    and divides(gcd(above, below), left)
    and (not @divides_bottom or divides(left, below))
}

// Takes out `shared`, which is all that the two have in common with `factor`.
proof fn Goal.step(self, above: Int, below: Int, shared: Int, factor: Int, left: Int) {
  require above >= 0, left > 0, @is_left(above * shared, below * shared, factor * left)
  require divides(shared, factor), divides(gcd(gcd(above * shared, below * shared), factor), shared)
  claim @is_left(above, below, left)

  unfold @is_left(above * shared, below * shared, factor * left)
  divisors.gcd_scales(above, below, shared)
  divisors.rest_divides(gcd(above, below), shared, factor, left)
  if @divides_bottom {
    times = cofactor(shared, factor) * cofactor(factor * left, below * shared)
    divisors.divides_by(left, below, times)
  }
}

proof fn Goal.twos_step(self, above: Int, below: Int, twos: Int, product: Int) {
  require twos >= 0, above >= 0, below > 0, above << twos == @top, below << twos == @bottom
  require above % 2 == 1 or below % 2 == 1
  require product % 2 == 1, divides(gcd(@top, @bottom), product << 63)
  require if @divides_bottom { divides(product, @bottom) }
  claim @is_left(above, below, product)

  common = gcd(above, below)
  divisors.gcd_divides(above, below)
  divisors.gcd_scales(above, below, 1 << twos)
  divisors.divides_by(common, gcd(@top, @bottom), 1 << twos)
  divisors.odd_ignores_twos(common, product, 63)
  if @divides_bottom { divisors.odd_ignores_twos(product, below, twos) }
}

// The set that's canceled is the gcd of the two numbers and the common factors.
proof fn shared_set_is_right(
  factors: Factors,
  top: u64,
  bottom: u64,
  divides_bottom: Bool,
  shared: u8,
) {
  spec known = common_products[factors.common]
  spec in_bottom = if divides_bottom { factors.common } else { factors.common & common_set(bottom) }

  require bottom > 0, shared == in_bottom & common_set(top)
  require if divides_bottom { divides(factors.product(), bottom) }

  claim shared < 128
  claim divides(common_products[shared], top), divides(common_products[shared], bottom)
  claim divides(common_products[shared], known)
  claim divides(gcd(gcd(top, bottom), known), common_products[shared])

  all = gcd(gcd(top, bottom), known)
  common_inverse_is_right(factors.common)
  divisors.gcd_divides(top, bottom)
  if not divides_bottom { narrowed(factors.common, bottom, all) }

  narrowed(in_bottom, top, all)
  divisors.divides_in_turn(common_products[shared], common_products[in_bottom], bottom)
}

// Narrows a set to the factors that a number has too, and keeps any divisor of both.
proof fn narrowed(set: CommonSet, number: u64, d: Int) {
  spec both = common_products[set & common_set(number)]

  require is_filled(set), divides(d, common_products[set]), divides(d, number)

  claim is_filled(set & common_set(number))
  claim divides(both, common_products[set]), divides(both, number), divides(d, both)

  common_inverse_is_right(set)
  common_set_is_gcd(number)
  overlap_is_gcd(set, common_set(number))
  divisors.gcd_divides(common_products[set], gcd(number, common_product))
  divisors.divides_gcd(d, number, common_product)
  divisors.divides_gcd(d, common_products[set], gcd(number, common_product))
}

proof fn Goal.common_step(
  self,
  above: Int,
  below: Int,
  twos: Int,
  least_above: Int,
  least_below: Int,
  shared: Int,
  factor: Int,
  left: Int,
) {
  require twos >= 0, below > 0, above << twos == @top, below << twos == @bottom, left > 0
  require least_above >= 0, least_above * shared == above, least_below * shared == below
  require @is_left(above, below, factor * left)
  require divides(shared, factor), divides(gcd(gcd(@top, @bottom), factor), shared)
  claim @is_left(least_above, least_below, left)

  common = gcd(gcd(above, below), factor)
  divisors.gcd_scales(above, below, 1 << twos)
  divisors.gcd_divides(gcd(above, below), factor)
  divisors.divides_gcd(common, gcd(@top, @bottom), factor)
  divisors.divides_in_turn(common, gcd(gcd(@top, @bottom), factor), shared)
  @step(least_above, least_below, shared, factor, left)
}

proof fn Goal.prime_step(self, above: u64, below: u64, index: Int, left: Int) {
  spec prime = primes[index]
  spec (above_divided, below_divided) = (above *% prime.inverse, below *% prime.inverse)
  spec tested = if @divides_bottom { above_divided } else { max(above_divided, below_divided) }

  require 0 <= index < 64, left > 0, @is_left(above, below, prime_numbers[index] * left)

  claim if tested <= prime.limit {
    @is_left(above_divided, below_divided, left)
  } else {
    @is_left(above, below, left)
  }

  number = prime_numbers[index]
  prime_is_right(index)
  prime_divides(index, above)
  prime_divides(index, below)
  divisors.gcd_divides(above, below)
  divisors.gcd_divides(gcd(above, below), number)
  if @divides_bottom { divisors.divides_in_turn(number, number * left, below) }

  if tested <= prime.limit {
    @step(above_divided, below_divided, number, number, left)
  } else {
    @step(above, below, 1, number, left)
  }
}

proof fn Goal.last_step(self, above: Int, below: Int, factor: Int) {
  spec shared = gcd(gcd(above, factor), below)

  require factor > 0, @is_left(above, below, factor)

  claim shared > 0, @is_left(above / shared, below / shared, 1)

  common = gcd(gcd(above, below), factor)
  divisors.gcd_divides(above, factor)
  divisors.gcd_divides(gcd(above, factor), below)
  divisors.divides_in_turn(shared, gcd(above, factor), above)
  divisors.gcd_divides(above, below)
  divisors.gcd_divides(gcd(above, below), factor)
  divisors.divides_gcd(common, above, factor)
  @step(above / shared, below / shared, shared, factor, 1)
}

proof fn Goal.is_reached(self, above: Int, below: Int) {
  require @is_left(above, below, 1)
  claim 0 <= above <= @top, 0 < below <= @bottom
  claim above * @bottom == @top * below, is_lowest(above, below)
}
