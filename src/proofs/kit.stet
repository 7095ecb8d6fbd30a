// What each kind of part's weights come to, and how allowed motions add up.

part of kit

spec fn weigh(weights: [(Shaft, Int)], motion: [Rational]) -> Rational {
  (shaft, weight) = weights.last() else return rational.zero()
  weigh(weights[..weights.size - 1], motion).plus(integer(weight).times(shaft.turns(motion)))
}

proof fn frame_weighs_nothing(weights: [(Shaft, Int)], motion: [Rational]) {
  spec turning = weights.filter(((shaft, _)) => shaft != frame)
  spec terms =
    turning.map(((shaft, n)) => Term { unknown: shaft.index, coefficient: Whole.small(n) })

  claim linear.total(terms, motion) == weigh(weights, motion)

  (_, weight) = weights.last() else return
  frame_weighs_nothing(weights[..weights.size - 1], motion)
  rational.identities(integer(weight))
  rational.identities(weigh(weights[..weights.size - 1], motion))
}

proof fn pair_weighs(a: Shaft, m: Int, b: Shaft, n: Int, motion: [Rational]) {
  spec sum = integer(m).times(a.turns(motion)).plus(integer(n).times(b.turns(motion)))

  claim weigh([(a, m)], motion) == integer(m).times(a.turns(motion))
  claim weigh([(a, m), (b, n)], motion) == sum, (sum.sign() == 0) == (sum == rational.zero())

  rational.identities(integer(m).times(a.turns(motion)))
  rational.identities(sum)
}

proof fn difference_weighs(a: Shaft, m: Int, b: Shaft, n: Int, motion: [Rational]) {
  spec (x, y) = (integer(m).times(a.turns(motion)), integer(n).times(b.turns(motion)))

  claim weigh([(a, m), (b, -n)], motion).sign() == x.compare(y), (x.compare(y) == 0) == (x == y)

  pair_weighs(a, m, b, -n, motion)
  rational.times_over(-1, 1, n, 1)
  rational.associates(integer(-1), integer(n), b.turns(motion))
  rational.compares_by_difference(x, y)
}

proof fn lead_weighs(a: Shaft, b: Shaft, motion: [Rational]) {
  spec (x, y) = (a.turns(motion), b.turns(motion))

  claim weigh([(a, 1)], motion) == x, x.compare(rational.zero()) == x.sign()
  claim weigh([(a, 1), (b, -1)], motion).sign() == x.compare(y), (x.compare(y) == 0) == (x == y)

  pair_weighs(a, 1, b, -1, motion)
  difference_weighs(a, 1, b, 1, motion)
  rational.identities(x)
  rational.identities(y)
}

proof fn planetary_weighs(sun: Gear, ring: Gear, carrier: Shaft, motion: [Rational]) {
  spec weights = [
    (sun.shaft, Int(sun.teeth)),
    (ring.shaft, Int(ring.teeth)),
    (carrier, -sun.teeth),
    (carrier, -ring.teeth),
  ]
  spec sides = sun.passes(motion).plus(ring.passes(motion))
  spec carried = integer(sun.teeth + ring.teeth).times(carrier.turns(motion))

  claim (weigh(weights, motion).sign() == 0) == (sides == carried)

  (s, r, turns) = (integer(-sun.teeth), integer(-ring.teeth), carrier.turns(motion))
  pair_weighs(sun.shaft, sun.teeth, ring.shaft, ring.teeth, motion)
  rational.associates(sides, s.times(turns), r.times(turns))
  rational.distributes(s, r, turns)
  rational.plus_over(-sun.teeth, 1, -ring.teeth, 1)
  rational.times_over(-1, 1, sun.teeth + ring.teeth, 1)
  rational.associates(integer(-1), integer(sun.teeth + ring.teeth), turns)
  rational.compares_by_difference(sides, carried)
}

proof fn ratio_weighs(shaft: Shaft, ratio: Fraction, motion: [Rational]) {
  spec terms = [
    Term { unknown: shaft.index, coefficient: ratio.bottom() },
    Term { unknown: crank.index, coefficient: ratio.top().neg() },
  ]

  claim if value_of(crank.index, motion) == integer(1) and linear.total(terms, motion).sign() == 0 {
    value_of(shaft.index, motion) == ratio.value()
  }

  (top, bottom, x) = (ratio.top().value(), ratio.bottom().value(), value_of(shaft.index, motion))
  rational.over_itself(x)
  rational.times_over(bottom, 1, x.top, x.bottom)
  rational.times_over(-top, 1, 1, 1)
  rational.identities(terms[0].worth(motion))
  rational.plus_over(bottom * x.top, x.bottom, -top, 1)
  rational.sign_over(bottom * x.top - top * x.bottom, x.bottom)
  rational.over_equal(x.top, x.bottom, top, bottom)
}

// A rigid link permits going backward in time too.
proof fn part_permits_more(part: Part, from: [Rational], speeds: [Rational], time: Rational) {
  require from.size == speeds.size
  claim if part.permits(from)
      and part.permits(speeds)
      and (time.sign() >= 0 or every link in part.links { not link.is_pawl }) {
    part.permits(moved(from, speeds, time))
  }

  prove every link in part.links {
    if link.permits(from) and link.permits(speeds) and (time.sign() >= 0 or not link.is_pawl) {
      link.permits(moved(from, speeds, time))
    }
  } by {
    linear.total_moves(link.row.terms, from, speeds, time)
    rational.signs(linear.total(link.row.terms, speeds), time)
  }
}

internal proof fn Kit.allows_more(
  self,
  clutches: [Bool],
  so_far: [Rational],
  speeds: [Rational],
  time: Rational,
) {
  require so_far.size == speeds.size, time.sign() >= 0
  require @allows(clutches, so_far), @allows(clutches, speeds)
  claim @allows(clutches, moved(so_far, speeds, time))

  rational.identities(time)
  rational.identities(rational.zero())
  prove every part in @parts {
    if part.applies(clutches) { part.permits(moved(so_far, speeds, time)) }
  } by {
    part_permits_more(part, so_far, speeds, time)
  }
}

internal proof fn Kit.stays_in_step(self, angles: [Rational], speeds: [Rational], time: Rational) {
  require angles.size == speeds.size, @is_in_step(angles), @allows([], speeds)
  claim @is_in_step(moved(angles, speeds, time))

  rational.identities(time)
  rational.identities(rational.zero())
  prove every part in @parts {
    if part.kind is :gearing { part.permits(moved(angles, speeds, time)) }
  } by {
    part_permits_more(part, angles, speeds, time)
  }
}

internal proof fn Kit.allows_rest(self, clutches: [Bool], motion: [Rational]) {
  require is_still(motion)
  claim @allows(clutches, motion), @is_in_step(motion)

  prove every part in @parts { part.permits(motion) } by {
    prove every link in part.links { link.permits(motion) } by {
      linear.total_of_zeros(link.row.terms, motion)
    }
  }
}

internal proof fn Kit.allows_when_released(self, clutches: [Bool], motion: [Rational]) {
  require @allows(clutches, motion)
  claim @allows([], motion)
}

// Whether a shaft isn't the frame, and each part that's on it permits a motion.
internal spec fn Kit.allows_on(self, shaft: Int, clutches: [Bool], motion: [Rational]) -> Bool {
  shaft != frame.index and 0 <= shaft < @parts_on.size and every part in @parts_on[shaft] {
    part < @parts.size
      and if @parts[part].applies(clutches) { @parts[part].permits(motion) } else { true }
  }
}

// Only the parts on the shafts that have changed need to be looked at again.
internal proof fn Kit.still_allows(self, clutches: [Bool], before: [Rational], after: [Rational]) {
  require @allows(clutches, before), before.size == after.size
  require every shaft in 0..after.size {
    after[shaft] == before[shaft] or @allows_on(shaft, clutches, after)
  }

  claim @allows(clutches, after)

  prove every part in @parts {
    if part.applies(clutches) { part.permits(after) }
  } by {
    prove every link in part.links { link.permits(after) } by {
      linear.total_ignores_others(link.row.terms, before, after)
    }
  }
}
