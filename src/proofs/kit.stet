// What the weights that each kind of part gives its shafts come to.

part of kit

spec fn weigh(weights: [(Shaft, Int)], motion: [Rational]) -> Rational {
  (shaft, weight) = weights.last() else return rational.zero()
  weigh(weights[..weights.size - 1], motion).plus(integer(weight).times(shaft.turns(motion)))
}

proof fn frame_weighs_nothing(weights: [(Shaft, Int)], motion: [Rational]) {
  spec turning = weights.filter(((shaft, _)) => shaft != frame)
  spec terms =
    turning.map(((shaft, n)) => Term { unknown: shaft.index, coefficient: Whole.small(n) })

  claim linear.total(terms, motion) == weigh(weights, motion)

  (_, weight) = weights.last() else return
  frame_weighs_nothing(weights[..weights.size - 1], motion)
  rational.identities(integer(weight))
  rational.identities(weigh(weights[..weights.size - 1], motion))
}

proof fn pair_weighs(a: Shaft, m: Int, b: Shaft, n: Int, motion: [Rational]) {
  spec sum = integer(m).times(a.turns(motion)).plus(integer(n).times(b.turns(motion)))

  claim weigh([(a, m)], motion) == integer(m).times(a.turns(motion))
  claim weigh([(a, m), (b, n)], motion) == sum, (sum.sign() == 0) == (sum == rational.zero())

  rational.identities(integer(m).times(a.turns(motion)))
  rational.identities(sum)
}

proof fn difference_weighs(a: Shaft, m: Int, b: Shaft, n: Int, motion: [Rational]) {
  spec (x, y) = (integer(m).times(a.turns(motion)), integer(n).times(b.turns(motion)))

  claim weigh([(a, m), (b, -n)], motion).sign() == x.compare(y), (x.compare(y) == 0) == (x == y)

  pair_weighs(a, m, b, -n, motion)
  rational.times_over(-1, 1, n, 1)
  rational.associates(integer(-1), integer(n), b.turns(motion))
  rational.compares_by_difference(x, y)
}

proof fn lead_weighs(a: Shaft, b: Shaft, motion: [Rational]) {
  spec (x, y) = (a.turns(motion), b.turns(motion))

  claim weigh([(a, 1)], motion) == x, x.compare(rational.zero()) == x.sign()
  claim weigh([(a, 1), (b, -1)], motion).sign() == x.compare(y), (x.compare(y) == 0) == (x == y)

  pair_weighs(a, 1, b, -1, motion)
  difference_weighs(a, 1, b, 1, motion)
  rational.identities(x)
  rational.identities(y)
  rational.compares_by_difference(x, rational.zero())
}

proof fn planetary_weighs(sun: Gear, ring: Gear, carrier: Shaft, motion: [Rational]) {
  spec weights = [
    (sun.shaft, Int(sun.teeth)),
    (ring.shaft, Int(ring.teeth)),
    (carrier, -sun.teeth),
    (carrier, -ring.teeth),
  ]
  spec sides = sun.passes(motion).plus(ring.passes(motion))
  spec carried = integer(sun.teeth + ring.teeth).times(carrier.turns(motion))

  claim (weigh(weights, motion).sign() == 0) == (sides == carried)

  (s, r, turns) = (integer(-sun.teeth), integer(-ring.teeth), carrier.turns(motion))
  pair_weighs(sun.shaft, sun.teeth, ring.shaft, ring.teeth, motion)
  prove weigh(weights[..3], motion) == sides.plus(s.times(turns))
  rational.associates(sides, s.times(turns), r.times(turns))
  rational.distributes(s, r, turns)
  rational.plus_over(-sun.teeth, 1, -ring.teeth, 1)
  rational.times_over(-1, 1, sun.teeth + ring.teeth, 1)
  rational.associates(integer(-1), integer(sun.teeth + ring.teeth), turns)
  rational.compares_by_difference(sides, carried)
}
