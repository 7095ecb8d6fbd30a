// The work that the forces in a jam would do.

part of solver

proof fn load_takes_no_work(net: [Term], row: Row, load: Int, force: Row, motion: [Rational]) {
  require total(force.terms, motion) == integer(load).times(total(row.terms, motion))
  claim if total(net, motion).sign() > 0 and load.sign() * total(row.terms, motion).sign() >= 0 {
    total(net + force.terms, motion).sign() > 0
  }

  linear.totals_add(net, force.terms, motion)
  rational.signs(integer(load), total(row.terms, motion))
  rational.signs(total(net, motion), total(force.terms, motion))
}
