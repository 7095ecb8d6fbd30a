// The three rules of SPEC.md, and one for clutches, proved in terms of what a caller does and sees.
// The package doesn't call these.
//
// All but the last add a part to any kit, and are about any machine whose kit begins with those
// parts. Every method of a Kit claims to keep the parts that it has, and those of a Machine keep
// its kit.

import ./fraction { Fraction }
import ./kit { Gear, Kit, Shaft }
import ./machine { Machine }
import ./math/motion { between, value_of }
import ./math/rational { Rational, integer }

// After any number of turns, meshed gears stand in exactly the ratio of their teeth.
pub fn gears_keep_their_ratio(take design: Kit, name: Str, a: Gear, b: Gear, toy: Machine) -> Bool {
  claim result

  design.mesh(name, a, b)
  if not toy.design.parts.starts_with(design.parts) { return true }

  passed = toy.angle(a.shaft).mul(Fraction(a.teeth)).add(toy.angle(b.shaft).mul(Fraction(b.teeth)))
  proof {
    prove design.newest().permits(toy.angles())
    rational.commutes(a.shaft.turns(toy.angles()), integer(a.teeth))
    rational.commutes(b.shaft.turns(toy.angles()), integer(b.teeth))
  }

  passed.sign() == 0
}

// A ratchet never runs backward, and never falls behind its driver, even in a turn that jams.
pub fn ratchets_hold(
  take design: Kit,
  name: Str,
  driver: Shaft,
  wheel: Shaft,
  edit toy: Machine,
  ticks: Int,
) -> Bool {
  claim result

  design.ratchet(name, driver, wheel)
  if not toy.design.parts.starts_with(design.parts) { return true }

  spec start = toy.state()
  (driver_start, wheel_start) = (toy.angle(driver), toy.angle(wheel))
  toy.turn(ticks) catch _ {}
  (driven, gone) = (toy.angle(driver).sub(driver_start), toy.angle(wheel).sub(wheel_start))
  proof {
    toy.state().holds(start, toy.design, held: [])
    prove design.newest().permits(between(start.angles, toy.angles()))
    rational.identities(rational.zero())
  }

  gone.sign() >= 0 and gone.compare(driven) >= 0
}

// Nor does it when any shaft is set by hand, or is refused.
pub fn ratchets_hold_by_hand(
  take design: Kit,
  name: Str,
  driver: Shaft,
  wheel: Shaft,
  edit toy: Machine,
  shaft: Shaft,
  angle: Fraction,
) -> Bool {
  claim result

  design.ratchet(name, driver, wheel)
  if not toy.design.parts.starts_with(design.parts) { return true }

  spec start = toy.angles()
  (driver_start, wheel_start) = (toy.angle(driver), toy.angle(wheel))
  toy.set_angle(shaft, angle) catch _ {}
  (driven, gone) = (toy.angle(driver).sub(driver_start), toy.angle(wheel).sub(wheel_start))
  proof {
    prove design.newest().permits(between(start, toy.angles()))
    rational.identities(rational.zero())
  }

  gone.sign() >= 0 and gone.compare(driven) >= 0
}

// A clutch that's engaged, whether by the caller or by a trip, stays so and doesn't slip in any
// turn that lists no change to it.
pub fn clutches_hold(
  take design: Kit,
  name: Str,
  a: Shaft,
  b: Shaft,
  edit toy: Machine,
  ticks: Int,
) -> Bool {
  claim result

  clutch = design.clutch(name, a, b)
  if not toy.design.parts.starts_with(design.parts) or not toy.is_engaged(clutch) { return true }

  _ = toy.take_changes()
  spec start = toy.state()
  (a_start, b_start) = (toy.angle(a), toy.angle(b))
  toy.turn(ticks) catch _ {}
  spec end = toy.state()
  if toy.take_changes().any(change => change.clutch == clutch) { return true }

  proof {
    held = List.filled(clutch.index + 1, false).with_item_at(clutch.index, true)
    end.holds(start, toy.design, held)
    prove design.newest().permits(between(start.angles, toy.angles()))
    rational.identities(rational.zero())
    rational.compares_by_difference(
      a.turns(between(start.angles, toy.angles())),
      b.turns(between(start.angles, toy.angles())),
    )
  }

  toy.is_engaged(clutch) and toy.angle(a).sub(a_start).compare(toy.angle(b).sub(b_start)) == 0
}

// If the gearing, ratchets and engaged clutches allow no motion in which the crank goes this way,
// a jam is reported, and no shaft moves.
pub fn contradictions_jam(edit toy: Machine, ticks: Int, shaft: Shaft) -> Bool {
  proved require ticks != 0
  proved require every motion: [Rational] {
    if toy.design.allows(toy.combination.clutches, motion) {
      value_of(kit.crank.index, motion).sign() != ticks.sign()
    }
  }

  claim result

  start = toy.angle(shaft)
  toy.turn(ticks) catch _ { return toy.angle(shaft).compare(start) == 0 }
  false
}
