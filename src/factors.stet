// Cancels fractions without dividing, when the denominator's prime factors are known beforehand.
//
// A gear's denominator is a product of tooth counts, so its primes are few and small. Multiplying
// by an odd prime's inverse, modulo 2^64, divides a multiple of that prime exactly, and takes any
// other number above `limit`. So one multiplication is both the test and the division.

import ./whole { Positive }

// Most of the factors are these, so they're all tested at once, by looking up a remainder. A set
// of them has a bit for each, and a prime's bits are filled from the lowest.
const common_primes = [3, 3, 3, 3, 5, 5, 7]
const common_product = 3 * 3 * 3 * 3 * 5 * 5 * 7

// The set that divides each remainder, and the inverse of each set's product.
const common_sets: [u8; common_product] = all_common_sets()
const common_inverses: [u64; 1 << common_primes.size] = all_common_inverses()

fn all_common_sets() -> [u8; common_product] {
  var sets = [u8(0); common_product]
  for remainder, edit set in sets {
    var rest = remainder
    for bit, prime in common_primes {
      if rest % prime != 0 { continue }
      rest /= prime
      set |= u8(1) << bit
    }
  }

  sets
}

fn all_common_inverses() -> [u64; 1 << common_primes.size] {
  var inverses = [u64(1); 1 << common_primes.size]
  for set, edit inverse in inverses {
    for bit, prime in common_primes {
      if (set >> bit) & 1 == 1 { inverse *%= inverse_of(u64(prime)) }
    }
  }

  inverses
}

inline fn common_set(number: u64) -> u8 { common_sets[number % common_product] }

// Each of Newton's steps doubles the number of bits that are right, starting from three.
fn inverse_of(odd: u64) -> u64 {
  var inverse = odd
  for _ in 0..5 { inverse *%= 2 -% odd *% inverse }
  inverse
}

data Prime { inverse: u64, limit: u64 }

const index_bits = 6
const index_mask = (1 << index_bits) - 1

// The odd primes up to 311, from index 1.
const primes: [Prime; 1 << index_bits] = first_primes()

fn first_primes() -> [Prime; 1 << index_bits] {
  var found = [Prime { inverse: 1, limit: 0 }; 1 << index_bits], number = 1
  for index in 1..found.size {
    number += 2
    while number.any_below(divisor => divisor > 1 and number % divisor == 0) { number += 2 }
    found[index] = Prime { inverse: inverse_of(u64(number)), limit: u64.max_value() / u64(number) }
  }

  found
}

type CommonSet = u8 where it < 1 << common_primes.size

// The odd part of a number. After the common factors, `indexes` is packed with an index of `primes`
// for each other one. `rest` is the product of any that are too large, or that it has no room for.
pub type Factors { indexes: u64 = 0, rest: u64 = 1, common: CommonSet = 0 }

pub const of_one = Factors {}

pub fn Factors.of(number: Positive) -> Factors {
  common = common_set(u64(number))
  var rest = u64(number >> number.trailing_zeros()) *% common_inverses[common], indexes: u64 = 0
  for index in 1..primes.size {
    if rest == 1 { break }
    while rest *% primes[index].inverse <= primes[index].limit
        and indexes >> (64 - index_bits) == 0 {
      rest *%= primes[index].inverse
      indexes = (indexes << index_bits) | u64(index)
    }
  }

  Factors { indexes, rest, common }
}

// Returns top / bottom in its lowest terms. The factored number has to divide `bottom`, and be a
// multiple of every odd number that the two have in common.
pub inline fn Factors.cancel(self, top: Int, bottom: Positive) -> (Int, Int) {
  @cancel_shared(top, bottom, divides_bottom: true)
}

// The same, for a `bottom` that divides the factored number.
pub inline fn Factors.cancel_over_divisor(self, top: Int, bottom: Positive) -> (Int, Int) {
  @cancel_shared(top, bottom, divides_bottom: false)
}

inline fn Factors.cancel_shared(
  self,
  top: Int,
  bottom: Positive,
  divides_bottom: Bool,
) -> (Int, Int) {
  // This is two's complement, in which `sign` is all ones for a negative number.
  sign = u64.wrap(top >> 63)
  var above = (u64.wrap(top) ^ sign) -% sign, below = u64(bottom)

  // A number that isn't 0 has fewer than 64 trailing zeros.
  twos = (above | below).trailing_zeros() & 63
  in_bottom = if divides_bottom { @common } else { @common & common_set(below) }
  inverse = common_inverses[in_bottom & common_set(above)]
  above = (above >> twos) *% inverse
  below = (below >> twos) *% inverse

  var indexes = @indexes
  while indexes != 0 {
    prime = primes[indexes & index_mask]
    above_divided = above *% prime.inverse
    below_divided = below *% prime.inverse
    tested = if divides_bottom { above_divided } else { max(above_divided, below_divided) }
    above = if tested <= prime.limit { above_divided } else { above }
    below = if tested <= prime.limit { below_divided } else { below }
    indexes >>= index_bits
  }

  if @rest != 1 { (above, below) = cancel_by_gcd(@rest, above, below) }

  (Int.wrap((above ^ sign) -% sign), Int.wrap(below))
}

fn cancel_by_gcd(factor: u64, top: u64, bottom: u64) -> (u64, u64) {
  shared_factor = top.gcd(factor).gcd(bottom)
  (top / shared_factor, bottom / shared_factor)
}
