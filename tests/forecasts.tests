import clockwork { Fraction, Jam, Kit, Machine, Motion, Sector, crank, frame }
import random
import ./builders { Assembled }
import ./generators { random_web }

test "a forecast gives ratios and jams, and moves nothing" {
  var kit = Kit()
  wheel = kit.shaft()
  kit.intermittent("index", crank.gear(20), Sector { first: 0, teeth: 5 }, wheel.gear(30))
  kit.ratchet("backstop", frame, crank)

  var machine = Machine(kit, ticks_per_turn: 8)
  for speed in [Fraction(-2, 3), Fraction(-2, 3), Fraction(0), Fraction(0)] {
    before = machine.angle(crank)
    expect machine.forecast(:forward).speed(wheel) == speed
    expect machine.forecast(:backward) fails Jam { parts: ["backstop"], cause: :conflict }
    expect machine.angle(crank) == before
    machine.turn(1)
  }

  expect machine.angle(wheel) == Fraction(-1, 6)
}

test "a differential's bare outputs are loose, but an idle shaft and a ratchet's wheel aren't" {
  var kit = Kit()
  left = kit.shaft()
  right = kit.shaft()
  idle = kit.shaft()
  barrel = kit.shaft()
  kit.differential("axle", left, right, carrier: crank)
  kit.ratchet("click", crank, barrel)
  brake = kit.clutch("brake", left, frame)

  var machine = Machine(kit, ticks_per_turn: 8)
  expect machine.forecast(:forward).loose_shafts() == [left, right]
  expect machine.forecast(:forward).speed(idle) == Fraction(0)

  machine.set_clutch(brake, true)
  expect machine.forecast(:forward).loose_shafts().is_empty()
  expect machine.forecast(:backward).speed(right) == Fraction(-2)
}

test "a ratchet on one output of a differential doesn't fix the other's speed" {
  var kit = Kit()
  [left, right] = [kit.shaft(), kit.shaft()]
  kit.differential("axle", left, right, carrier: crank)
  kit.ratchet("click", crank, left)

  // Any more drag on the right would send the left ahead of its pawl.
  var machine = Machine(kit, ticks_per_turn: 8)
  expect machine.forecast(:forward).speed(left) == Fraction(1)
  expect machine.forecast(:forward).loose_shafts() == [right]
}

fn forward(kit: Kit) -> Motion {
  var machine = Machine(kit, ticks_per_turn: 1)
  machine.forecast(:forward)
}

test "a shaft is loose exactly when more friction on it would change the motion" (seed: Int) {
  var rng = random.new(seed)
  var design = random_web(edit rng)
  design.parts.retain(part => part is not :intermittent(_))
  for _ in 0..1 + rng.below(5) {
    (driver, wheel) = (rng.below(design.shaft_count) * rng.below(2), rng.below(design.shaft_count))
    design.parts.push(:ratchet(driver, wheel))
  }

  assembled = Assembled(design)
  motion = forward(assembled.kit) catch _ { return }
  for shaft in assembled.shafts {
    // A fan that's geared up adds to the drag on its shaft, and holds nothing.
    var kit = copy assembled.kit
    fan = kit.shaft()
    kit.chain("fan", shaft.gear(1 << 20), fan.gear(1))
    fanned = forward(kit)
    is_changed = assembled.shafts.any(other => fanned.speed(other) != motion.speed(other))
    expect motion.loose_shafts().has(shaft) == is_changed
  }
}
