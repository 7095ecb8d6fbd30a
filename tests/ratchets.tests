import clockwork { Fraction, Jam, Kit, Machine, crank, frame }

test "a ratchet follows the crank forward, and stays put when it goes back" {
  var kit = Kit()
  barrel = kit.shaft()
  kit.ratchet("click", driver: crank, wheel: barrel)

  var winder = Machine(kit, ticks_per_turn: 8)
  for ticks in [3, -5, 1, -1, 2] { winder.turn(ticks) }
  expect winder.angle(crank) == Fraction(0) and winder.angle(barrel) == Fraction(6, 8)
}

test "of several ratchets on one wheel, the fastest drives it, whichever way the crank goes" {
  var kit = Kit()
  fast = kit.shaft()
  reversed = kit.shaft()
  wheel = kit.shaft()
  kit.chain("step up", crank.gear(30), fast.gear(10))
  kit.mesh("reverser", crank.gear(10), reversed.gear(20))
  kit.ratchet("slow pawl", crank, wheel)
  kit.ratchet("fast pawl", fast, wheel)
  kit.ratchet("reverse pawl", reversed, wheel)

  var machine = Machine(kit, ticks_per_turn: 1)
  machine.turn(1)
  expect machine.angle(wheel) == Fraction(3)
  machine.turn(-1)
  expect machine.angle(wheel) == Fraction(7, 2)
}

test "gearing that would force a ratchet backward jams, and frees when the crank is reversed" {
  var kit = Kit()
  wheel = kit.shaft()
  kit.mesh("drive", crank.gear(10), wheel.gear(20))
  kit.ratchet("backstop", frame, wheel)

  var machine = Machine(kit, ticks_per_turn: 1)
  expect machine.turn(1) fails Jam { parts: ["drive", "backstop"], cause: :conflict }
  expect machine.angle(crank) == Fraction(0)
  machine.turn(-1)
  expect machine.angle(wheel) == Fraction(1, 2)
}

test "a ratchet jams if its wheel is geared to lag behind its driver" {
  var kit = Kit()
  wheel = kit.shaft()
  kit.chain("slow chain", crank.gear(10), wheel.gear(11))
  kit.ratchet("click", crank, wheel)

  var machine = Machine(kit, ticks_per_turn: 1)
  expect machine.turn(1) fails Jam { parts: ["slow chain", "click"], cause: :conflict }
}

test "backstops on a differential send each direction of the crank to its own output" {
  var kit = Kit()
  left = kit.shaft()
  right = kit.shaft()
  mirror = kit.shaft()
  kit.differential("splitter", left, right, carrier: crank)
  kit.mesh("mirror", right.gear(20), mirror.gear(20))
  kit.ratchet("left stop", frame, left)
  kit.ratchet("right stop", frame, mirror)

  var machine = Machine(kit, ticks_per_turn: 1)
  machine.turn(3)
  machine.turn(-2)
  expect machine.angle(left) == Fraction(6) and machine.angle(mirror) == Fraction(4)
}
