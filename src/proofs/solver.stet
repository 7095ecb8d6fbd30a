// The work that the forces in a jam would do.

part of solver

proof fn load_takes_no_work(net: [Term], row: Row, load: Int, force: Row, motion: [Rational]) {
  require total(force.terms, motion) == integer(load).times(total(row.terms, motion))
  claim if total(net, motion).sign() > 0 and load.sign() * total(row.terms, motion).sign() >= 0 {
    total(net + force.terms, motion).sign() > 0
  }

  linear.totals_add(net, force.terms, motion)
  rational.signs(integer(load), total(row.terms, motion))
  rational.signs(total(net, motion), total(force.terms, motion))
}

// No pawl slips backward, so if their slips add up to nothing, none of them slips.
proof fn slips_add_up(pawls: [Link], motion: [Rational]) {
  spec sum = total(pawls.flat_map(pawl => pawl.row.terms), motion)

  claim if all_permit(pawls, motion) {
    sum.sign() > 0 or (sum.sign() == 0 and every pawl in pawls { pawl.row.is_met_by(motion) })
  }

  last = pawls.last() else return
  front = pawls[..pawls.size - 1].flat_map(pawl => pawl.row.terms)
  slips_add_up(pawls[..pawls.size - 1], motion)
  linear.totals_add(front, last.row.terms, motion)
  rational.signs(total(front, motion), total(last.row.terms, motion))
}
