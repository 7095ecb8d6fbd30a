import clockwork { Fraction, Jam, Kit, Machine, Sector, crank }
import random
import ./designs { dying_bounce, random_rocking }

test "wheels that bounce without end stop the crank, until it's reversed" {
  var machine = Machine(dying_bounce(), ticks_per_turn: 10)
  expect machine.turn(10) fails Jam { parts: ["sector 0", "sector 1"], cause: :chatter }

  stopped_at = machine.angle(crank)
  expect machine.turn(1) fails Jam { parts: ["sector 0", "sector 1"], cause: :chatter }
  expect machine.angle(crank) == stopped_at

  machine.turn(-1)
  expect machine.angle(crank) == stopped_at.sub(Fraction(1, 10))
}

test "a wheel that keeps going round doesn't hide chatter, and isn't named in it" {
  var kit = dying_bounce()
  [fast, wheel] = [kit.shaft(), kit.shaft()]
  kit.chain("step up", crank.gear(50), fast.gear(1))
  kit.intermittent("index", fast.gear(10), Sector { first: 0, teeth: 1 }, wheel.gear(10))

  var machine = Machine(kit, ticks_per_turn: 1)
  expect machine.turn(1) fails Jam { parts: ["sector 0", "sector 1"], cause: :chatter }
}

test "a driver that's only fast doesn't chatter" {
  var kit = Kit()
  fast = kit.shaft()
  wheel = kit.shaft()
  kit.chain("step up", crank.gear(1000), fast.gear(1))
  kit.intermittent("index", fast.gear(10), Sector { first: 0, teeth: 1 }, wheel.gear(10))

  var machine = Machine(kit, ticks_per_turn: 1, max_rebounds: 0)
  machine.turn(1)
  machine.turn(-2)
  expect machine.angle(wheel) == Fraction(100)
}

// An arm rocks 200 times in each turn of the crank, while a differential carries it slowly past the
// start of a sector. So it spends less and less time outside the teeth, and then stays in them.
test "a driver that rocks as it creeps past an edge doesn't chatter" {
  var kit = Kit()
  [fast, mirror, arm] = [kit.shaft(), kit.shaft(), kit.shaft()]
  kit.chain("step up", crank.gear(200), fast.gear(1))
  kit.mesh("mirror", fast.gear(20), mirror.gear(20))
  kit.intermittent("down", fast.gear(20), Sector { first: 0, teeth: 10 }, arm.gear(40), :free)
  kit.intermittent("up", mirror.gear(20), Sector { first: 0, teeth: 10 }, arm.gear(40), :free)

  [slow, driver, wheel] = [kit.shaft(), kit.shaft(), kit.shaft()]
  kit.chain("creep", crank.gear(1), slow.gear(5))
  kit.differential("sum", arm, slow, carrier: driver)
  kit.intermittent("index", driver.gear(16), Sector { first: -1, teeth: 8 }, wheel.gear(20))

  ticks_per_turn = each(1, 360)
  var machine = Machine(kit, ticks_per_turn)
  expect machine.turn(ticks_per_turn) succeeds
  expect machine.angle(wheel) == Fraction(-2, 25)
}

// The limit is far below the number of times that these drivers come back to an edge in the tick.
test "wheels that don't steer their own drivers never chatter, however they rock" (seed: Int) {
  var rng = random.new(seed)
  assembled = random_rocking(edit rng).kit()
  var machine = Machine(assembled.kit, ticks_per_turn: 1, max_rebounds: 4)
  for ticks in [2, -4] { expect machine.turn(ticks) succeeds }
}
