import clockwork { Fraction, Jam, Kit, Machine, Sector, crank, frame }

fn heard(edit machine: Machine) -> Text {
  machine.take_strikes().map(strike => "{strike.bell.number} at {strike.crank_angle}").join(", ")
}

test "bells strike in order, at exact angles, however coarse the tick" {
  var kit = Kit()
  barrel = kit.shaft()
  kit.chain("drive", crank.gear(10), barrel.gear(20))
  _ = kit.bell(barrel, [Fraction(1, 2), Fraction(0), Fraction(1, 7), Fraction(-1, 2)])
  _ = kit.bell(barrel, [Fraction(1, 8), Fraction(1, 2)])
  _ = kit.bell(barrel, [])
  _ = kit.bell(frame, [Fraction(0)])

  ticks_per_turn = each(1, 7, 1000)
  var machine = Machine(kit, ticks_per_turn)
  for _ in 0..2 * ticks_per_turn { machine.turn(1) }
  expect heard(edit machine) == "1 at 1/4, 0 at 2/7, 0 at 1, 1 at 1, 0 at 2"
  expect heard(edit machine) == ""
}

test "a strike comes in the tick that reaches its pin, and never going backward" {
  var kit = Kit()
  _ = kit.bell(crank, [Fraction(1, 2)])
  var machine = Machine(kit, ticks_per_turn: 4)
  for (ticks, strikes) in [
    (1, 0),
    (1, 1),
    (1, 0),
    (-1, 0),
    (1, 0),
    (-2, 0),
    (1, 1),
    (-9, 0),
    (9, 3),
  ] {
    machine.turn(ticks)
    expect machine.take_strikes().size == strikes
  }
}

test "a wheel that comes to rest on a pin strikes once" {
  var kit = Kit()
  wheel = kit.shaft()
  kit.intermittent("index", crank.gear(8), Sector { first: 0, teeth: 2 }, wheel.gear(8))
  _ = kit.bell(wheel, [Fraction(1, 4), Fraction(1, 2)])

  var machine = Machine(kit, ticks_per_turn: 1)
  machine.turn(-4)
  expect heard(edit machine) == "0 at -1, 0 at -2"
}

test "the strikes before a jam are kept" {
  var kit = Kit()
  kit.intermittent("stop", crank.gear(8), Sector { first: 4, teeth: 1 }, frame.gear(8))
  _ = kit.bell(crank, [Fraction(1, 4), Fraction(1, 2), Fraction(3, 4)])

  var machine = Machine(kit, ticks_per_turn: 1)
  expect machine.turn(1) fails Jam { parts: ["stop"], cause: :conflict }
  expect heard(edit machine) == "0 at 1/4, 0 at 1/2"
}

test "a strike that's more ticks away than an Int can count comes on the very tick" {
  var kit = Kit()
  slow = kit.shaft()
  kit.chain("reduction", crank.gear(1), slow.gear(3))
  _ = kit.bell(slow, [Fraction(0)])

  var machine = Machine(kit, ticks_per_turn: Int.max_value())
  for ticks in [1, Int.max_value(), Int.max_value(), Int.max_value() - 2] { machine.turn(ticks) }
  expect heard(edit machine) == ""
  machine.turn(1)
  expect heard(edit machine) == "0 at 3"
}
