// Checks the speeds that the shafts have ended up with against the kit's own parts.
//
// The speeds come from stages that are solved apart, kept, and looked up only when they're thought
// to be stale. Nothing here relies on any of that, so a slip there can't let a tooth drift.

import ./course { Courses }
import ./fraction { Fraction }
import ./kit { Combination, Kit, crank, frame }
import ./linear { Row }
import ./solver { Link }
import ./whole

// Whether the crank and the frame have their speeds, and every part is met.
internal fn suits_all(
  design: Kit,
  combination: Combination,
  courses: Courses,
  ticks_per_turn: Int,
) -> Bool {
  courses.speed(crank.index) == Fraction(combination.direction.sign, ticks_per_turn)
    and courses.heading(frame.index) == 0
    and design.parts.size.all_below(part => is_met(design, part, combination, courses))
}

// The same, if it was so until these shafts changed their speeds and these wheels came to an edge.
internal inline fn suits_changes(
  design: Kit,
  combination: Combination,
  courses: Courses,
  shafts: [Size],
  wheels: [Size],
) -> Bool {
  for shaft in shafts {
    if shaft == crank.index or shaft == frame.index { return false }
    for part in design.parts_on[shaft] {
      if design.parts[part].kind is :intermittent(wheel) and wheels.has(wheel) { continue }
      if not is_met(design, part, combination, courses) { return false }
    }
  }

  wheels.all(wheel => is_wheel_met(design, wheel, combination, courses))
}

// Whether a part has what it demands in this combination.
inline fn is_met(design: Kit, part: Size, combination: Combination, courses: Courses) -> Bool {
  match design.parts[part].kind {
    :intermittent(wheel) => is_wheel_met(design, wheel, combination, courses)
    else => not design.parts[part].is_in_play(combination.clutches)
      or are_met(design.parts[part].links, courses)
  }
}

// A driver that's on an edge is in mesh if it's heading into its teeth.
fn is_wheel_met(design: Kit, wheel: Size, combination: Combination, courses: Courses) -> Bool {
  intermittent = design.intermittents[wheel]
  is_meshed = match combination.phases.get(wheel) {
    :at_start => courses.heading(intermittent.driver) > 0
    :meshed => true
    :at_end => courses.heading(intermittent.driver) < 0
    :clear => false
  }

  are_met(if is_meshed { intermittent.fork.meshed } else { intermittent.fork.clear }, courses)
}

inline fn are_met(links: [Link], courses: Courses) -> Bool {
  for link in links {
    sign = sign_of(link.row, courses)
    if sign < 0 or (sign > 0 and not link.is_pawl) { return false }
  }

  true
}

// Returns the sign of a sum of speeds. That needs no canceling.
inline fn sign_of(row: Row, courses: Courses) -> Int {
  short_sign_of(row, courses) else long_sign_of(row, courses)
}

// Returns none if the sum so far, `top / bottom`, outgrows Ints before the last term.
inline fn short_sign_of(row: Row, courses: Courses) -> Int? {
  var top: i128 = 0, bottom: i128 = 1
  for term in row.terms {
    (above, below) = try courses.speed(term.unknown).to_ints()
    if above == 0 { continue }

    weighted = try above.checked_mul(try term.coefficient.to_int())
    (short_top, short_bottom) = (try Int.of(top), try Int.of(bottom))
    top = i128(short_top) * below + i128(weighted) * short_bottom
    bottom = i128(short_bottom) * below
  }

  Int(top.sign())
}

fn long_sign_of(row: Row, courses: Courses) -> Int {
  var top = whole.zero, bottom = whole.one
  for term in row.terms {
    speed = courses.speed(term.unknown)
    top = top.mul(speed.bottom()).add(term.coefficient.mul(speed.top()).mul(bottom))
    bottom = bottom.mul(speed.bottom())
  }

  top.sign()
}
