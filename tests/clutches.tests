import clockwork { Fraction, Jam, Kit, Machine, crank, frame }

test "a gearbox keeps one solution for each gear, and jams with both engaged" {
  var kit = Kit()
  slow = kit.shaft()
  fast = kit.shaft()
  output = kit.shaft()
  kit.chain("slow chain", crank.gear(10), slow.gear(30))
  kit.chain("fast chain", crank.gear(20), fast.gear(10))
  low = kit.clutch("low", slow, output)
  high = kit.clutch("high", fast, output)

  var gearbox = Machine(kit, ticks_per_turn: 4)
  gearbox.turn(3)
  expect gearbox.angle(output) == Fraction(0)

  for round in 1..=50 {
    for clutch in [low, high] {
      gearbox.set_clutch(clutch, true)
      gearbox.turn(1)
      gearbox.turn(3)
      gearbox.set_clutch(clutch, false)
    }

    expect gearbox.angle(output) == Fraction(7 * round, 3)
  }

  expect gearbox.solutions_kept() == 3

  gearbox.set_clutch(low, true)
  gearbox.set_clutch(high, true)
  expect gearbox.turn(1) fails Jam {
    parts: ["slow chain", "fast chain", "low", "high"],
    cause: :conflict,
  }

  expect gearbox.angle(output) == Fraction(350, 3) and gearbox.angle(crank) == Fraction(403, 4)

  gearbox.set_clutch(low, false)
  gearbox.turn(2)
  expect gearbox.angle(output) == Fraction(353, 3)
  expect gearbox.is_engaged(high) and not gearbox.is_engaged(low)
}

test "braking one side of a differential doubles the other, and braking both jams it" {
  var kit = Kit()
  left = kit.shaft()
  right = kit.shaft()
  kit.differential("axle", left, right, carrier: crank)
  left_brake = kit.clutch("left brake", left, frame)
  right_brake = kit.clutch("right brake", right, frame)

  var cart = Machine(kit, ticks_per_turn: 1)
  cart.turn(1)
  cart.set_clutch(left_brake, true)
  cart.turn(1)
  expect cart.angle(left) == Fraction(1) and cart.angle(right) == Fraction(3)

  cart.set_clutch(right_brake, true)
  expect cart.turn(1) fails Jam { parts: ["axle", "left brake", "right brake"], cause: :conflict }
}

test "a gearbox has a low gear, a direct one and a neutral, and jams in two at once" {
  var kit = Kit()
  [ring, arm] = [kit.shaft(), kit.shaft()]
  kit.planetary("gearbox", crank.gear(20), ring.gear(40), arm)
  (band, direct) = (kit.clutch("band", ring, frame), kit.clutch("direct", ring, arm))

  var machine = Machine(kit, ticks_per_turn: 360)
  machine.set_clutch(band, true)
  machine.turn(360)
  expect machine.angle(arm) == Fraction(1, 3) and machine.angle(ring) == Fraction(0)

  machine.set_clutch(band, false)
  machine.set_clutch(direct, true)
  machine.turn(360)
  expect machine.angle(arm) == Fraction(4, 3) and machine.angle(ring) == Fraction(1)

  machine.set_clutch(band, true)
  expect machine.turn(1) fails Jam { parts: ["gearbox", "band", "direct"], cause: :conflict }

  for clutch in [band, direct] { machine.set_clutch(clutch, false) }
  motion = machine.forecast(:forward)
  expect motion.speed(arm) == Fraction(3, 13) and motion.speed(ring) == Fraction(-2, 13)
  expect motion.loose_shafts() == [ring, arm]
}
