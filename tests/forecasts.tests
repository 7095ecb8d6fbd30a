import clockwork { Fraction, Jam, Kit, Machine, Sector, crank, frame }

test "a forecast gives ratios and jams, and moves nothing" {
  var kit = Kit()
  wheel = kit.shaft()
  kit.intermittent("index", crank.gear(20), Sector { first: 0, teeth: 5 }, wheel.gear(30))
  kit.ratchet("backstop", frame, crank)

  var machine = Machine(kit, ticks_per_turn: 8)
  for speed in [Fraction(-2, 3), Fraction(-2, 3), Fraction(0), Fraction(0)] {
    before = machine.angle(crank)
    expect machine.forecast(:forward).speed(wheel) == speed
    expect machine.forecast(:backward) fails Jam { parts: ["backstop"], cause: :conflict }
    expect machine.angle(crank) == before
    machine.turn(1)
  }

  expect machine.angle(wheel) == Fraction(-1, 6)
}

test "a differential's bare outputs are loose, but an idle shaft and a ratchet's wheel aren't" {
  var kit = Kit()
  left = kit.shaft()
  right = kit.shaft()
  idle = kit.shaft()
  barrel = kit.shaft()
  kit.differential("axle", left, right, carrier: crank)
  kit.ratchet("click", crank, barrel)
  brake = kit.clutch("brake", left, frame)

  var machine = Machine(kit, ticks_per_turn: 8)
  expect machine.forecast(:forward).loose_shafts() == [left, right]
  expect machine.forecast(:forward).speed(idle) == Fraction(0)

  machine.set_clutch(brake, true)
  expect machine.forecast(:forward).loose_shafts().is_empty()
  expect machine.forecast(:backward).speed(right) == Fraction(-2)
}

test "a ratchet on one output of a differential doesn't fix the other's speed" {
  var kit = Kit()
  [left, right] = [kit.shaft(), kit.shaft()]
  kit.differential("axle", left, right, carrier: crank)
  kit.ratchet("click", crank, left)

  // Any more drag on the right would send the left ahead of its pawl.
  var machine = Machine(kit, ticks_per_turn: 8)
  expect machine.forecast(:forward).speed(left) == Fraction(1)
  expect machine.forecast(:forward).loose_shafts() == [right]
}
