// Lemmas about the totals of rows.

part of linear

proof fn total_without(terms: [Term], at: Int, values: [Rational]) {
  require 0 <= at < terms.size
  claim total(terms, values) == total(terms.without(at), values).plus(terms[at].worth(values))

  front = terms[..terms.size - 1]
  if at == front.size { return }

  total_without(front, at, values)
  rational.swaps(
    total(front.without(at), values),
    terms[at].worth(values),
    terms[front.size].worth(values),
  )
}

proof fn order_is_ignored(a: [Term], b: [Term], values: [Rational]) {
  require is_permutation(a, b)
  claim total(a, values) == total(b, values)

  last = a.last() else return
  at = b.find(last) else return
  total_without(b, at, values)
  order_is_ignored(a[..a.size - 1], b.without(at), values)
}

proof fn merging_adds(before: [Term], term: Term, after: [Term], values: [Rational]) {
  require after == before + [term]
    or (after.size == before.size
      and before.last() is some(was)
      and after.last() is some(now)
      and after[..after.size - 1] == before[..before.size - 1]
      and was.unknown == term.unknown
      and now.unknown == term.unknown
      and now.coefficient.value() == was.coefficient.value() + term.coefficient.value())
  claim total(after, values) == total(before, values).plus(term.worth(values))

  if after.size > before.size { return }
  was = before[before.size - 1]
  (old_weight, added) = (was.coefficient.value(), term.coefficient.value())
  rational.plus_over(old_weight, 1, added, 1)
  rational.distributes(integer(old_weight), integer(added), value_of(term.unknown, values))
  rational.associates(
    total(before[..before.size - 1], values),
    was.worth(values),
    term.worth(values),
  )
}

proof fn zeros_are_ignored(terms: [Term], values: [Rational]) {
  claim total(terms.filter(term => term.coefficient.value() != 0), values) == total(terms, values)

  last = terms.last() else return
  zeros_are_ignored(terms[..terms.size - 1], values)
  rational.identities(value_of(last.unknown, values))
  rational.identities(total(terms[..terms.size - 1], values))
}

proof fn held_term_is_ignored(terms: [Term], unknown: Size, values: [Rational]) {
  claim total(terms.filter(term => term.unknown != unknown), values)
    == total(terms, holding(unknown, values))

  last = terms.last() else return
  held_term_is_ignored(terms[..terms.size - 1], unknown, values)
  rational.identities(integer(last.coefficient.value()))
  rational.identities(total(terms[..terms.size - 1], holding(unknown, values)))
}

pub proof fn total_moves(terms: [Term], from: [Rational], speeds: [Rational], time: Rational) {
  require from.size == speeds.size
  claim total(terms, moved(from, speeds, time))
    == total(terms, from).plus(total(terms, speeds).times(time))

  rational.identities(time)
  rational.identities(rational.zero())
  last = terms.last() else return
  front = terms[..terms.size - 1]
  total_moves(front, from, speeds, time)
  (weight, start, speed) = (
    integer(last.coefficient.value()),
    value_of(last.unknown, from),
    value_of(last.unknown, speeds),
  )
  rational.distributes(start, speed.times(time), weight)
  rational.associates(weight, speed, time)
  prove last.worth(moved(from, speeds, time))
    == last.worth(from).plus(last.worth(speeds).times(time))

  (a, b, c, d) = (
    total(front, from),
    total(front, speeds).times(time),
    last.worth(from),
    last.worth(speeds).times(time),
  )
  rational.distributes(total(front, speeds), last.worth(speeds), time)
  rational.associates(a.plus(b), c, d)
  rational.swaps(a, b, c)
  rational.associates(a.plus(c), b, d)
}

pub proof fn total_of_zeros(terms: [Term], values: [Rational]) {
  require is_still(values)
  claim total(terms, values) == rational.zero(), rational.zero().sign() == 0

  rational.identities(rational.zero())
  last = terms.last() else return
  total_of_zeros(terms[..terms.size - 1], values)
  rational.identities(integer(last.coefficient.value()))
}

pub proof fn total_ignores_others(terms: [Term], a: [Rational], b: [Rational]) {
  claim if every term in terms { value_of(term.unknown, a) == value_of(term.unknown, b) } {
    total(terms, a) == total(terms, b)
  }

  if terms.size > 0 { total_ignores_others(terms[..terms.size - 1], a, b) }
}

proof fn total_scales(terms: [Term], scaled: [Term], factor: Int, values: [Rational]) {
  require scaled.size == terms.size
  require every at, term in terms {
    scaled[at].unknown == term.unknown
      and scaled[at].coefficient.value() == term.coefficient.value() * factor
  }

  claim total(scaled, values) == integer(factor).times(total(terms, values))

  rational.identities(integer(factor))
  last = terms.last() else return
  front = terms[..terms.size - 1]
  total_scales(front, scaled[..front.size], factor, values)
  rational.distributes(total(front, values), last.worth(values), integer(factor))
  rational.times_over(factor, 1, last.coefficient.value(), 1)
  rational.associates(
    integer(factor),
    integer(last.coefficient.value()),
    value_of(last.unknown, values),
  )
}

pub proof fn totals_add(a: [Term], b: [Term], values: [Rational]) {
  claim total(a + b, values) == total(a, values).plus(total(b, values))

  rational.identities(total(a, values))
  last = b.last() else return
  front = b[..b.size - 1]
  totals_add(a, front, values)
  rational.associates(total(a, values), total(front, values), last.worth(values))
}

pub proof fn one_term_weighs(term: Term, values: [Rational]) {
  claim total([term], values).sign()
    == term.coefficient.value().sign() * value_of(term.unknown, values).sign()

  rational.identities(term.worth(values))
  rational.signs(integer(term.coefficient.value()), value_of(term.unknown, values))
}

proof fn rows_combine(a: Row, m: Whole, b: Row, n: Whole, values: [Rational]) {
  claim every x: [Term], y: [Term] {
    if a.is_met_by(values)
        and b.is_met_by(values)
        and total(x, values) == integer(m.value()).times(total(a.terms, values))
        and total(y, values) == integer(n.value()).times(total(b.terms, values)) {
      total(x + y, values).sign() == 0
    }
  } by {
    totals_add(x, y, values)
    rational.signs(integer(m.value()), total(a.terms, values))
    rational.signs(integer(n.value()), total(b.terms, values))
    rational.signs(total(x, values), total(y, values))
  }
}
