// Small primes, the last one in the table, and some that aren't in it.
type Factor = Int where 0 <= it < 9
const choices = [2, 3, 3, 3, 5, 7, 311, 313, 1_000_003]

fn product(factors: [Factor]) -> Int {
  var total = 1
  for factor in factors { total = total.checked_mul(choices[factor]) else total }
  total
}

fn lowest_terms(top: Int, bottom: Int) -> (Int, Int) {
  common = (top % bottom).gcd(bottom)
  (top / common, bottom / common)
}

test "canceling agrees with a gcd" (above: List<Factor>, below: List<Factor>, other: Int) {
  bottom = product(below)
  divisor = bottom.gcd(product(above.reversed()))
  for top in [product(above), -product(above), bottom, 0, other, Int.min_value()] {
    expect Factors.of(bottom).cancel(top, bottom, proof_only(bottom)) == lowest_terms(top, bottom)
    expect Factors.of(bottom).cancel_over_divisor(top, divisor, proof_only(bottom))
      == lowest_terms(top, divisor)
  }
}

test "a number with more factors than there's room for is canceled in full" {
  bottom = Int(3).pow(39)
  top = -Int(3).pow(each(0..=39))
  expect Factors.of(bottom).cancel(top, bottom, proof_only(bottom)) == lowest_terms(top, bottom)
}
