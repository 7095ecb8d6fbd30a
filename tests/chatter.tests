import clockwork { Fraction, Jam, Kit, Machine, Sector, crank }

// Each sector reverses the other's driver as it engages, and each bounce is shorter than the last.
// The bounces add up to less than a turn of the crank.
fn dying_bounce() -> Kit {
  var kit = Kit()
  drivers = [kit.shaft(), kit.shaft()]
  for side, (first, teeth) in [(1, 300), (-10, 2000)] {
    wheel = kit.shaft()
    spare = kit.shaft()
    kit.differential("drag {side}", wheel, spare, carrier: crank)
    kit.differential("feed {side}", drivers[1 - side], crank, carrier: wheel)
    sector = Sector { first, teeth: 10 }
    kit.intermittent("sector {side}", drivers[side].gear(20), sector, wheel.gear(teeth), :free)
  }

  kit
}

test "wheels that bounce without end stop the crank, until it's reversed" {
  var machine = Machine(dying_bounce(), ticks_per_turn: 10)
  expect machine.turn(10) fails Jam { parts: ["sector 0", "sector 1"], cause: :chatter }

  stopped_at = machine.angle(crank)
  expect machine.turn(1) fails Jam { parts: ["sector 0", "sector 1"], cause: :chatter }
  expect machine.angle(crank) == stopped_at

  machine.turn(-1)
  expect machine.angle(crank) == stopped_at.sub(Fraction(1, 10))
}

test "a driver that's only fast doesn't chatter" {
  var kit = Kit()
  fast = kit.shaft()
  wheel = kit.shaft()
  kit.chain("step up", crank.gear(1000), fast.gear(1))
  kit.intermittent("index", fast.gear(10), Sector { first: 0, teeth: 1 }, wheel.gear(10))

  var machine = Machine(kit, ticks_per_turn: 1, max_rebounds: 0)
  machine.turn(1)
  machine.turn(-2)
  expect machine.angle(wheel) == Fraction(100)
}
