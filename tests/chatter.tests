import clockwork { Fraction, Jam, Kit, Machine, Sector, crank }
import ./designs { dying_bounce }

test "wheels that bounce without end stop the crank, until it's reversed" {
  var machine = Machine(dying_bounce(), ticks_per_turn: 10)
  expect machine.turn(10) fails Jam { parts: ["sector 0", "sector 1"], cause: :chatter }

  stopped_at = machine.angle(crank)
  expect machine.turn(1) fails Jam { parts: ["sector 0", "sector 1"], cause: :chatter }
  expect machine.angle(crank) == stopped_at

  machine.turn(-1)
  expect machine.angle(crank) == stopped_at.sub(Fraction(1, 10))
}

test "a driver that's only fast doesn't chatter" {
  var kit = Kit()
  fast = kit.shaft()
  wheel = kit.shaft()
  kit.chain("step up", crank.gear(1000), fast.gear(1))
  kit.intermittent("index", fast.gear(10), Sector { first: 0, teeth: 1 }, wheel.gear(10))

  var machine = Machine(kit, ticks_per_turn: 1, max_rebounds: 0)
  machine.turn(1)
  machine.turn(-2)
  expect machine.angle(wheel) == Fraction(100)
}
