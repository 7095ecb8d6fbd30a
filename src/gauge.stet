// Checks the speeds that the shafts have ended up with against the kit's own parts.
//
// The speeds come from stages that are solved apart, kept, and looked up only when they're thought
// to be stale. Nothing here relies on any of that, so a slip there can't let a tooth drift.

import ./course { Courses }
import ./fraction { Fraction }
import ./kit { Combination, Kit, crank, frame }
import ./linear { Row, Term, total }
import ./math/motion { value_of }
import ./math/rational { Rational, over }
import ./solver { Link }
import ./whole

// Whether the crank and the frame have their speeds, and every part is met.
internal fn suits_all(
  design: Kit,
  combination: Combination,
  courses: Courses,
  ticks_per_turn: Int,
) -> Bool {
  claim if result {
    design.allows(combination.clutches, courses.speeds())
      and courses.speeds().get(crank.index) == over(combination.direction.sign, ticks_per_turn)
  }

  proof rational.identities(value_of(frame.index, courses.speeds()))
  courses.speed(crank.index) == Fraction(combination.direction.sign, ticks_per_turn)
    and courses.heading(frame.index) == 0
    and design.parts.size.all_below(part => is_met(design, part, combination, courses))
}

// The same, if it was so until these shafts changed their speeds and these wheels came to an edge.
internal inline fn suits_changes(
  design: Kit,
  combination: Combination,
  courses: Courses,
  shafts: [Size],
  wheels: [Size],
) -> Bool {
  claim if result {
    every shaft in shafts {
      shaft != crank.index and design.allows_on(shaft, combination.clutches, courses.speeds())
    }
  }

  for shaft in shafts {
    if shaft == crank.index or shaft == frame.index { return false }
    for part in design.parts_on[shaft] {
      if design.parts[part].kind is :intermittent(wheel) and wheels.has(wheel) { continue }
      if not is_met(design, part, combination, courses) { return false }
    }
  }

  wheels.all(wheel => is_wheel_met(design, wheel, combination, courses))
}

// Whether a part has what it demands in this combination.
inline fn is_met(design: Kit, part: Size, combination: Combination, courses: Courses) -> Bool {
  claim part < design.parts.size
  claim if result and design.parts[part].applies(combination.clutches) {
    design.parts[part].permits(courses.speeds())
  }

  match design.parts[part].kind {
    :intermittent(wheel) => is_wheel_met(design, wheel, combination, courses)
    else => not design.parts[part].is_in_play(combination.clutches)
      or are_met(design.parts[part].links, courses)
  }
}

// A driver that's on an edge is in mesh if it's heading into its teeth.
fn is_wheel_met(design: Kit, wheel: Size, combination: Combination, courses: Courses) -> Bool {
  intermittent = design.intermittents[wheel]
  is_meshed = match combination.phases.get(wheel) {
    :at_start => courses.heading(intermittent.driver) > 0
    :meshed => true
    :at_end => courses.heading(intermittent.driver) < 0
    :clear => false
  }

  are_met(if is_meshed { intermittent.fork.meshed } else { intermittent.fork.clear }, courses)
}

inline fn are_met(links: [Link], courses: Courses) -> Bool {
  claim result == solver.all_permit(links, courses.speeds())

  for link in links {
    sign = sign_of(link.row, courses)
    if sign < 0 or (sign > 0 and not link.is_pawl) { return false }
  }

  true
}

// Returns the sign of a sum of speeds. That needs no canceling.
inline fn sign_of(row: Row, courses: Courses) -> Int {
  claim result == total(row.terms, courses.speeds()).sign()

  short_sign_of(row, courses) else long_sign_of(row, courses)
}

// Returns none if the sum so far, `top / bottom`, outgrows Ints before the last term.
inline fn short_sign_of(row: Row, courses: Courses) -> Int? {
  claim if result is some(sign) { sign == total(row.terms, courses.speeds()).sign() }

  var top: i128 = 0, bottom: i128 = 1
  for at, term in row.terms {
    invariant bottom > 0, over(top, bottom) == total(row.terms[..at], courses.speeds())

    (above, below) = try courses.speed(term.unknown).to_ints()
    proof term_is_added(row.terms, at, courses.speeds(), top, bottom, above, below)
    if above == 0 { continue }

    weighted = try above.checked_mul(try term.coefficient.to_int())
    (short_top, short_bottom) = (try Int.of(top), try Int.of(bottom))
    top = i128(short_top) * below + i128(weighted) * short_bottom
    bottom = i128(short_bottom) * below
  }

  proof rational.sign_over(top, bottom)
  Int(top.sign())
}

fn long_sign_of(row: Row, courses: Courses) -> Int {
  claim result == total(row.terms, courses.speeds()).sign()

  var top = whole.zero, bottom = whole.one
  for at, term in row.terms {
    // The terms so far come to `top / bottom`.
    invariant bottom.value() > 0
    invariant over(top.value(), bottom.value()) == total(row.terms[..at], courses.speeds())

    speed = courses.speed(term.unknown)
    proof term_is_added(
      row.terms,
      at,
      courses.speeds(),
      top.value(),
      bottom.value(),
      speed.top().value(),
      speed.bottom().value(),
    )
    top = top.mul(speed.bottom()).add(term.coefficient.mul(speed.top()).mul(bottom))
    bottom = bottom.mul(speed.bottom())
  }

  proof rational.sign_over(top.value(), bottom.value())
  top.sign()
}

proof fn term_is_added(
  terms: [Term],
  at: Int,
  speeds: [Rational],
  top: Int,
  bottom: Int,
  above: Int,
  below: Int,
) {
  require 0 <= at < terms.size, bottom > 0, below > 0
  require total(terms[..at], speeds) == over(top, bottom)
  require value_of(terms[at].unknown, speeds) == over(above, below)
  claim total(terms[..at + 1], speeds)
    == over(top * below + terms[at].coefficient.value() * above * bottom, bottom * below)
  claim if above == 0 { total(terms[..at + 1], speeds) == over(top, bottom) }

  weight = terms[at].coefficient.value()
  rational.times_over(weight, 1, above, below)
  rational.plus_over(top, bottom, weight * above, below)
  rational.over_equal(top * below, bottom * below, top, bottom)
}
