// What a scene costs doesn't depend on how it's driven. Nearly all of a slow machine's time goes on
// solving, so these count its solutions.

import clockwork { Clutch, Fraction, Kit, Machine, Sector, Shaft, crank, frame }
import random
import ./builders { Assembled }
import ./calls { start }
import ./generators { random_gearbox }

// A kit, and the clutches that are engaged from the start.
data Rig { kit: Kit, engaged: List<Clutch> = [] }

// Adds a shaft that turns once while this one goes through the angle.
fn Rig.gear_down(edit self, shaft: Shaft, angle: Fraction) -> Shaft {
  top = angle.numerator().to_int() else panic("the gears are small")
  bottom = angle.denominator().to_int() else panic("the gears are small")
  output = @kit.shaft()
  (from, to) = (shaft.gear(bottom), output.gear(top.abs()))
  if top > 0 { @kit.chain("to speed", from, to) } else { @kit.mesh("to speed", from, to) }
  output
}

data Show { angles: List<Fraction>, solutions: Int }

// Hangs ten wheels from a shaft, and turns the crank each way. A wheel that's out of use has a
// brake to `casing`, which is a shaft that stands still.
fn Rig.show(take self, main_shaft: Shaft, casing: Shaft = frame) -> Show {
  var wheels = List<Shaft>()
  for teeth in [23, 29, 31, 37, 41, 43, 47, 53, 59, 61] {
    [cam, wheel] = [@kit.shaft(), @kit.shaft()]
    @kit.chain("chain", main_shaft.gear(40), cam.gear(teeth))
    @kit.intermittent("index", cam.gear(4), Sector { first: 1, teeth: 2 }, wheel.gear(4))
    wheels.push(wheel)
  }

  unused = @kit.shaft()
  @kit.ratchet("slipping", wheels[0], unused)
  @engaged.push(@kit.clutch("brake", unused, casing))

  var machine = start(@kit, @engaged)
  for ticks in [6, -3] { machine.turn(ticks) }
  Show { angles: wheels.map(wheel => machine.angle(wheel)), solutions: machine.solutions_kept() }
}

fn Rig.show_by_ratchet(take self, driver: Shaft, casing: Shaft) -> Show {
  main_shaft = @kit.shaft()
  @kit.ratchet("main ratchet", driver, main_shaft)
  @show(main_shaft, casing)
}

test "any shaft whose speed a gearbox fixes drives a scene as cheaply as the crank" (seed: Int) {
  try_gearbox(seed)
}

test "a fixed shaft that's the mean of two loose ones drives a scene as cheaply as the crank" {
  try_gearbox(seed: 35150010253286)
}

fn try_gearbox(seed: Int) {
  var rng = random.new(seed)
  gearbox = Assembled(random_gearbox(edit rng))
  rig = Rig { kit: gearbox.kit, engaged: gearbox.clutches.values() }
  var machine = start(rig.kit, rig.engaged)
  motion = machine.forecast(:forward) catch _ { return }
  fixed = gearbox.shafts[2..].filter(shaft => {
    motion.speed(shaft).sign() != 0 and not motion.loose_shafts().has(shaft)
  })

  shaft = rng.choice(fixed) else return
  var geared = copy rig
  output = geared.gear_down(shaft, motion.speed(shaft))
  expect_as_cheap(geared.show_by_ratchet(output, frame), rig.show_by_ratchet(crank, frame))
}

test "a ring that a band holds is as cheap as the frame, for whatever else is on it" {
  var rig = Rig { kit: Kit() }
  [ring, arm] = [rig.kit.shaft(), rig.kit.shaft()]
  rig.kit.planetary("gearbox", crank.gear(20), ring.gear(40), arm)
  rig.engaged.push(rig.kit.clutch("band", ring, frame))
  output = rig.gear_down(arm, Fraction(1, 3))
  expect_as_cheap(rig.show_by_ratchet(output, casing: ring), rig.show_by_ratchet(crank, frame))
}

fn expect_as_cheap(show: Show, usual: Show) {
  expect show.angles == usual.angles
  expect show.solutions <= 2 * usual.solutions
}

// Adds a shaft that turns just as this one does, by one of several kinds of gearing.
fn Rig.add_follower(edit self, edit rng: random.Rng, shaft: Shaft) -> Shaft {
  [follower, other] = [@kit.shaft(), @kit.shaft()]
  match rng.below(4) {
    0 => @engaged.push(@kit.clutch("clutch", shaft, follower))
    1 => {
      @kit.mesh("down", shaft.gear(10), other.gear(30))
      @kit.mesh("up", other.gear(30), follower.gear(10))
    }
    2 => {
      @kit.planetary("gearbox", shaft.gear(20), other.gear(40), follower)
      @engaged.push(@kit.clutch("direct", other, follower))
    }
    else => {
      @kit.planetary("gearbox", shaft.gear(20), other.gear(40), follower)
      @engaged.push(@kit.clutch("band", other, frame))
      return @gear_down(follower, Fraction(1, 3))
    }
  }

  follower
}

// Drives each of these wheels by a ratchet, the first as the crank goes forward, the next as it
// goes back, and so on, each more slowly than the last.
fn Rig.wound_by(take self, wheels: [Shaft]) -> Rig {
  for nth, wheel in wheels {
    driver = @gear_down(crank, Fraction(if nth % 2 == 0 { nth + 1 } else { -nth - 1 }))
    @kit.ratchet("ratchet", driver, wheel)
  }

  self
}

test "shafts that are geared together are as cheap as one, whichever the ratchets drive" (
  seed: Int,
) {
  var rng = random.new(seed), rig = Rig { kit: Kit() }
  var shafts: List<Shaft> = [rig.kit.shaft()]
  for _ in 0..1 + rng.below(4) {
    from = shafts[rng.below(shafts.size)]
    shafts.push(rig.add_follower(edit rng, from))
  }

  wheels = List.filled_by(2 + rng.below(2), _ => shafts[rng.below(shafts.size)])
  main_shaft = shafts[rng.below(shafts.size)]
  expect_as_cheap(
    rig.wound_by(wheels).show(main_shaft),
    rig.wound_by(List.filled(wheels.size, main_shaft)).show(main_shaft),
  )
}
