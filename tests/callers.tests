// What a caller can do with the package's types, which a change of their insides could take away.

import clockwork { Fraction, Jam, Kit, Machine, crank }

test "an angle is a key, however it was arrived at" {
  var kit = Kit()
  wheel = kit.shaft()
  kit.chain("chain", crank.gear(21), wheel.gear(55))

  var machine = Machine(kit, ticks_per_turn: 6), visits = Map<Fraction, Int>()
  for _ in 0..2 * 110 {
    machine.turn(1)
    visits.increment(machine.angle(wheel).fractional_part())
  }

  expect visits == Map.of(List.filled_by(110, top => top), top => (Fraction(top, 110), 2))
}

test "a copy of a machine goes its own way" {
  var kit = Kit()
  _ = kit.bell(crank, [Fraction(1, 2)])
  var machine = Machine(kit, ticks_per_turn: 4)
  machine.turn(1)

  var twin = copy machine
  twin.turn(1)
  machine.turn(-2)
  expect twin.angle(crank) == Fraction(1, 2) and twin.take_strikes().size == 1
  expect machine.angle(crank) == Fraction(-1, 4) and machine.take_strikes().is_empty()
}

test "a machine has its own copy of the kit, and takes another kit's shaft by its number" {
  var kit = Kit()
  wheel = kit.shaft()
  kit.mesh("m", wheel.gear(20), crank.gear(10))
  var first = Machine(kit, ticks_per_turn: 360)

  kit.chain("c", crank.gear(10), wheel.gear(20))
  var second = Machine(kit, ticks_per_turn: 360)
  expect second.turn(360) fails Jam { parts: ["m", "c"], cause: :conflict }
  expect first.turn(360) succeeds
  expect first.angle(wheel) == Fraction(-1, 2)

  var other_kit = Kit()
  expect first.angle(other_kit.shaft()) == Fraction(-1, 2)
}
