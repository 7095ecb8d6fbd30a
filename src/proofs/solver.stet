// The work that the forces in a jam would do.

part of solver

proof fn push_does_work(push: Term, motion: [Rational]) {
  claim total([push], motion).sign()
    == push.coefficient.value().sign() * value_of(push.unknown, motion).sign()

  rational.identities(push.worth(motion))
  rational.signs(integer(push.coefficient.value()), value_of(push.unknown, motion))
}

proof fn load_takes_no_work(net: [Term], row: Row, load: Int, force: Row, motion: [Rational]) {
  require total(force.terms, motion) == integer(load).times(total(row.terms, motion))
  claim if total(net, motion).sign() > 0 and load.sign() * total(row.terms, motion).sign() >= 0 {
    total(net + force.terms, motion).sign() > 0
  }

  linear.totals_add(net, force.terms, motion)
  rational.signs(integer(load), total(row.terms, motion))
  rational.signs(total(net, motion), total(force.terms, motion))
}
