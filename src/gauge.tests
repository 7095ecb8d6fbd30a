import ./arc { Phase }
import ./course { Speed }
import ./kit { Sector }
import ./time { Time }

// The shafts are the crank, the frame, a meshed gear, a ratchet's wheel, a clutched shaft and an
// intermittent wheel.
fn one_of_each(teeth: Int) -> Kit {
  var design = Kit()
  [geared, ratcheted, clutched, indexed] = [
    design.shaft(),
    design.shaft(),
    design.shaft(),
    design.shaft(),
  ]
  design.mesh("mesh", crank.gear(teeth), geared.gear(teeth + 1))
  design.ratchet("click", crank, ratcheted)
  _ = design.clutch("dog", geared, clutched)
  design.intermittent("index", geared.gear(4), Sector { first: 0, teeth: 1 }, indexed.gear(2))
  design
}

fn at_speeds(speeds: [Fraction]) -> Courses {
  var courses = Courses.at_rest(speeds.size)
  for shaft, speed in speeds { courses.change_speed(shaft, Speed(speed), Time.at_tick(0)) }
  courses
}

test "the right speeds pass, and any one that's a hair too slow is noticed" {
  (teeth, ticks_per_turn) = each((3, 1), (1 << 31, 360), (1 << 62, 1 << 62))
  design = one_of_each(teeth)
  var combination = Combination { ..design.first_combination(), clutches: [true] }
  combination.phases.set(0, :meshed)
  turn = Fraction(1, ticks_per_turn)
  geared = turn.mul(Fraction(-teeth, teeth + 1))
  right = [turn, Fraction(0), geared, turn, geared, geared.mul(Fraction(-2))]
  expect suits_all(design, combination, at_speeds(right), ticks_per_turn)
  expect suits_changes(design, combination, at_speeds(right), shafts: [2, 3, 4, 5], wheels: [0])

  for shaft in 0..right.size {
    var wrong = copy right
    wrong[shaft] = right[shaft].sub(turn.mul(Fraction(1, teeth)))
    expect not suits_all(design, combination, at_speeds(wrong), ticks_per_turn)
    expect not suits_changes(design, combination, at_speeds(wrong), shafts: [shaft], wheels: [])
  }
}

test "a wheel that goes on as it was, past an edge of its teeth, is noticed" {
  design = one_of_each(teeth: 1)
  var combination = design.first_combination()
  phase = each(Phase.all)
  combination.phases.set(0, phase)

  // The driver is going backward. The ratchet slips, and the clutch is released.
  for is_turning in [false, true] {
    speeds = [2, 0, -1, 5, 7, 2 * Int(is_turning)].map(halves => Fraction(halves, 2))
    is_right = suits_changes(design, combination, at_speeds(speeds), shafts: [3, 4], wheels: [0])
    expect is_right == (is_turning == (phase is :meshed | :at_end))
  }
}
