// Cancels fractions without dividing, when the denominator's prime factors are known beforehand.
//
// A gear's denominator is a product of tooth counts, so its primes are few and small. Multiplying
// by an odd prime's inverse, modulo 2^64, divides a multiple of that prime exactly, and takes any
// other number above `limit`. So one multiplication is both the test and the division.

import hint

data Prime { inverse: u64, limit: u64 }

const index_bits = 6
const index_mask = (1 << index_bits) - 1
const indexes_per_word = 64 / index_bits

// The odd primes up to 311, from index 1.
const primes: [Prime; 1 << index_bits] = first_primes()

fn first_primes() -> [Prime; 1 << index_bits] {
  var found = [Prime { inverse: 1, limit: 0 }; 1 << index_bits], number = 1
  for index in 1..found.size {
    number += 2
    while number.any_below(divisor => divisor > 1 and number % divisor == 0) { number += 2 }

    // Each of Newton's steps doubles the number of bits that are right, starting from three.
    prime = u64(number)
    var inverse = prime
    for _ in 0..5 { inverse = inverse *% (2 -% prime *% inverse) }
    found[index] = Prime { inverse, limit: u64.max_value() / prime }
  }

  found
}

// The odd part of a number. `first` and `more` are packed with an index of `primes` for each time
// that one divides it, and `rest` is the product of any factors that those have no room for.
pub type Factors { first: u64 = 0, more: u64 = 0, rest: u64 = 1 }

pub const of_one = Factors {}

pub fn Factors.of(number: Int) -> Factors {
  require number > 0

  var words = [u64(0); 2], count = 0, rest = u64(number >> number.trailing_zeros())
  for index in 1..primes.size {
    if rest == 1 { break }
    while rest *% primes[index].inverse <= primes[index].limit and count < 2 * indexes_per_word {
      rest *%= primes[index].inverse
      words[count / indexes_per_word] |= u64(index) << (count % indexes_per_word * index_bits)
      count += 1
    }
  }

  Factors { first: words[0], more: words[1], rest }
}

// Returns top / bottom in its lowest terms. The factored number has to divide `bottom`, and be a
// multiple of every odd number that the two have in common.
pub inline fn Factors.cancel(self, top: Int, bottom: Int) -> (Int, Int) {
  @cancel_common(top, bottom, divides_bottom: true)
}

// The same, for a `bottom` that divides the factored number.
pub inline fn Factors.cancel_over_divisor(self, top: Int, bottom: Int) -> (Int, Int) {
  @cancel_common(top, bottom, divides_bottom: false)
}

inline fn Factors.cancel_common(self, top: Int, bottom: Int, divides_bottom: Bool) -> (Int, Int) {
  require bottom > 0

  // This is two's complement, in which `sign` is all ones for a negative number.
  sign = u64.wrap(top >> 63)
  twos = (top | bottom).trailing_zeros()
  var above = ((u64.wrap(top) ^ sign) -% sign) >> twos, below = u64(bottom) >> twos
  (above, below) = cancel_word(@first, above, below, divides_bottom)
  if @more != 0 or @rest != 1 { (above, below) = @cancel_others(above, below) }
  (Int.wrap((above ^ sign) -% sign), Int.wrap(below))
}

inline fn cancel_word(word: u64, top: u64, bottom: u64, divides_bottom: Bool) -> (u64, u64) {
  var indexes = word, above = top, below = bottom
  while indexes != 0 {
    prime = primes[indexes & index_mask]
    above_divided = above *% prime.inverse
    below_divided = below *% prime.inverse
    tested = if divides_bottom { above_divided } else { max(above_divided, below_divided) }
    above = if tested <= prime.limit { above_divided } else { above }
    below = if tested <= prime.limit { below_divided } else { below }
    indexes >>= index_bits
  }

  (above, below)
}

fn Factors.cancel_others(self, top: u64, bottom: u64) -> (u64, u64) {
  hint.no_inline()
  (above, below) = cancel_word(@more, top, bottom, divides_bottom: false)
  if @rest == 1 { return (above, below) }

  common = above.gcd(@rest).gcd(below)
  (above / common, below / common)
}
