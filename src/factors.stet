// Cancels fractions without dividing, when the denominator's prime factors are known beforehand.
//
// A gear's denominator is a product of tooth counts, so its primes are few and small. Multiplying
// by an odd prime's inverse, modulo 2^64, divides a multiple of that prime exactly, and takes any
// other number above `limit`. So one multiplication is both the test and the division.

part proofs/factors

import ./math/divisors { cofactor, divides, gcd, is_lowest }
import ./whole { Positive }

// Most of the factors are these, so they're all tested at once, by looking up a remainder. A set
// of them has a bit for each, and a prime's bits are filled from the lowest.
const common_primes = [3, 3, 3, 3, 5, 5, 7]
const common_product = 3 * 3 * 3 * 3 * 5 * 5 * 7

// The set that divides each remainder, and each set's product and the inverse of that.
const common_sets: SetTable = all_common_sets()
const common_products: ProductTable = all_common_products()
const common_inverses: [u64; 1 << common_primes.size] = all_common_inverses()

fn all_common_sets() -> [u8; common_product] {
  var sets = [u8(0); common_product]
  for remainder, edit set in sets {
    var rest = remainder
    for bit, prime in common_primes {
      if rest % prime != 0 { continue }
      rest /= prime
      set |= u8(1) << bit
    }
  }

  sets
}

fn all_common_inverses() -> [u64; 1 << common_primes.size] {
  var inverses = [u64(1); 1 << common_primes.size]
  for set, edit inverse in inverses { inverse = inverse_of(u64(common_products[set])) }
  inverses
}

fn all_common_products() -> [Int; 1 << common_primes.size] {
  var products = [1; 1 << common_primes.size]
  for set, edit product in products {
    for bit, prime in common_primes {
      if (set >> bit) & 1 == 1 { product *= prime }
    }
  }

  products
}

inline fn common_set(number: u64) -> u8 { common_sets[number % common_product] }

// Each of Newton's steps doubles the number of bits that are right, starting from three.
fn inverse_of(odd: u64) -> u64 {
  var inverse = odd
  for _ in 0..5 { inverse *%= 2 -% odd *% inverse }
  inverse
}

data Prime { inverse: u64, limit: u64 }

const index_bits = 6
const index_mask = (1 << index_bits) - 1

// The number 1, and then the odd primes up to 311.
const prime_numbers: [Int; 1 << index_bits] = first_primes()
const primes: [Prime; 1 << index_bits] = all_primes()

fn first_primes() -> [Int; 1 << index_bits] {
  var found = [1; 1 << index_bits], number = 1
  for index in 1..found.size {
    number += 2
    while number.any_below(divisor => divisor > 1 and number % divisor == 0) { number += 2 }
    found[index] = number
  }

  found
}

fn all_primes() -> [Prime; 1 << index_bits] {
  var found = [prime_of(1); 1 << index_bits]
  for index, edit prime in found { prime = prime_of(prime_numbers[index]) }
  found
}

fn prime_of(number: Int) -> Prime {
  Prime { inverse: inverse_of(u64(number)), limit: u64.max_value() / u64(number) }
}

type CommonSet = u8 where it < 1 << common_primes.size

// The odd part of a number. After the common factors, `indexes` is packed with an index of `primes`
// for each other one. `rest` is the product of any that are too large, or that it has no room for.
pub type Factors { indexes: u64 = 0, rest: Positive = 1, common: CommonSet = 0 }
  claim is_filled(@common)

pub const of_one = Factors {}

spec fn Factors.product(self) -> Int {
  common_products[@common] * (packed_product(@indexes) * @rest)
}

spec fn packed_product(indexes: Int) -> Int {
  claim result > 0 by { prime_is_right(indexes.abs() % 64) }

  if indexes <= 0 { 1 } else { prime_numbers[indexes % 64] * packed_product(indexes / 64) }
}

// Whether these are all of a number's factors, apart from its twos.
pub spec fn Factors.are_of(self, number: Int) -> Bool {
  opaque

  number > 0
    and @product() % 2 == 1
    and divides(@product(), number)
    and divides(number, @product() << 63)
}

pub fn Factors.of(number: Positive) -> Factors {
  claim result.are_of(number)

  twos = number.trailing_zeros()
  odd = u64(number >> twos)
  common = common_set(u64(number))
  prove 0 <= twos <= 63 and odd << twos == number and odd % 2 == 1 by bits
  var rest = without_common(odd, common, proof_only(twos)), indexes: u64 = 0
  for index in 1..primes.size {
    invariant rest > 0, common_products[common] * (packed_product(indexes) * rest) == odd

    if rest == 1 { break }
    while rest *% primes[index].inverse <= primes[index].limit
        and indexes >> (64 - index_bits) == 0 {
      invariant rest > 0, common_products[common] * (packed_product(indexes) * rest) == odd

      proof prime_divides(index, rest)
      spec before = indexes
      rest *%= primes[index].inverse
      indexes = (indexes << index_bits) | u64(index)
      prove indexes == before * 64 + index
      prove packed_product(indexes) == prime_numbers[index] * packed_product(before)
    }
  }

  proof odd_part_is_of(odd, twos)
  Factors { indexes, rest: Int(rest), common }
}

// Divides a number by a set's product, which divides it or divided it before it lost some twos.
inline fn without_common(number: u64, set: CommonSet, twos: ProofOnly<Int>) -> u64 {
  proved require 0 <= twos <= 63, divides(common_products[set], number << twos)
  claim result * common_products[set] == number

  proof {
    divisors.odd_ignores_twos(common_products[set], number, twos)
    inverse_divides(common_products[set], common_inverses[set], number)
  }

  number *% common_inverses[set]
}

// Returns top / bottom in its lowest terms. The factored number has to divide `bottom`, and be a
// multiple of the gcd of the two.
pub inline fn Factors.cancel(
  self,
  top: Int,
  bottom: Positive,
  number: ProofOnly<Int>,
) -> (Int, Positive) {
  proved require @are_of(number), divides(number, bottom), divides(gcd(top, bottom), number)
  claim result.0 * bottom == top * result.1, is_lowest(result.0, result.1)

  proof unfold @are_of(number)
  @cancel_shared(top, bottom, divides_bottom: true)
}

// The same, for a `bottom` that divides the factored number.
pub inline fn Factors.cancel_over_divisor(
  self,
  top: Int,
  bottom: Positive,
  number: ProofOnly<Int>,
) -> (Int, Positive) {
  proved require @are_of(number), divides(bottom, number)
  claim result.0 * bottom == top * result.1, is_lowest(result.0, result.1)

  proof divisors.gcd_divides(top, bottom)
  @cancel_shared(top, bottom, divides_bottom: false)
}

inline fn Factors.cancel_shared(
  self,
  top: Int,
  bottom: Positive,
  divides_bottom: Bool,
) -> (Int, Positive) {
  proved require @product() % 2 == 1, divides(gcd(top, bottom), @product() << 63)
  proved require if divides_bottom { divides(@product(), bottom) }
  claim result.0 * bottom == top * result.1, is_lowest(result.0, result.1)

  // This is two's complement, in which `sign` is all ones for a negative number.
  sign = u64.wrap(top >> 63)
  size = (u64.wrap(top) ^ sign) -% sign
  prove size == top.abs()
  proof divisors.gcd_ignores_signs(top, bottom)
  spec goal = Goal { top: size, bottom, divides_bottom }

  var (above, below) = @cancel_common(size, u64(bottom), divides_bottom)
  var indexes = @indexes
  while indexes != 0 {
    invariant goal.is_left(above, below, packed_product(indexes) * @rest)

    prime = primes[indexes & index_mask]
    above_divided = above *% prime.inverse
    below_divided = below *% prime.inverse
    tested = if divides_bottom { above_divided } else { max(above_divided, below_divided) }
    proof goal.prime_step(above, below, indexes % 64, packed_product(indexes / 64) * @rest)
    above = if tested <= prime.limit { above_divided } else { above }
    below = if tested <= prime.limit { below_divided } else { below }
    indexes >>= index_bits
  }

  if @rest != 1 {
    (above, below) = cancel_by_gcd(@rest, above, below, proof_only(goal))
  }

  proof goal.is_reached(above, below)
  proof divisors.gcd_ignores_signs(above, below)

  signed = Int.wrap((above ^ sign) -% sign)
  prove signed == if top < 0 { -Int(above) } else { Int(above) }
  (signed, Int.wrap(below))
}

// Cancels the twos and the common primes.
inline fn Factors.cancel_common(self, top: u64, bottom: u64, divides_bottom: Bool) -> (u64, u64) {
  spec goal = Goal { top, bottom, divides_bottom }

  proved require bottom > 0, @product() % 2 == 1, divides(gcd(top, bottom), @product() << 63)
  proved require if divides_bottom { divides(@product(), bottom) }
  claim goal.is_left(result.0, result.1, packed_product(@indexes) * @rest)

  // A number that isn't 0 has fewer than 64 trailing zeros.
  twos = (top | bottom).trailing_zeros() & 63
  (above, below) = (top >> twos, bottom >> twos)
  proof goal.twos_step(above, below, twos, @product())

  in_bottom = if divides_bottom { @common } else { @common & common_set(bottom) }
  shared = in_bottom & common_set(top)
  proof shared_set_is_right(self, top, bottom, divides_bottom, shared)
  least = (
    without_common(above, shared, proof_only(twos)),
    without_common(below, shared, proof_only(twos)),
  )
  proof goal.common_step(
    above,
    below,
    twos,
    least.0,
    least.1,
    common_products[shared],
    common_products[@common],
    packed_product(@indexes) * @rest,
  )
  least
}

fn cancel_by_gcd(factor: Positive, top: u64, bottom: u64, goal: ProofOnly<Goal>) -> (u64, u64) {
  proved require goal.is_left(top, bottom, factor)
  claim goal.is_left(result.0, result.1, 1)

  shared_factor = u64(whole.small_gcd(whole.small_gcd(factor, Int(top % u64(factor))), Int(bottom)))
  proof goal.last_step(top, bottom, factor)
  (top / shared_factor, bottom / shared_factor)
}
