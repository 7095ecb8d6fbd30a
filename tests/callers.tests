// What a caller can do with the package's types, which a change of their insides could take away.

import clockwork { Fraction, Kit, Machine, crank }

test "an angle is a key, however it was arrived at" {
  var kit = Kit()
  wheel = kit.shaft()
  kit.chain("chain", crank.gear(21), wheel.gear(55))

  var machine = Machine(kit, ticks_per_turn: 6), visits = Map<Fraction, Int>()
  for _ in 0..2 * 110 {
    machine.turn(1)
    visits.increment(machine.angle(wheel).fractional_part())
  }

  expect visits == Map.of(List.filled_by(110, top => top), top => (Fraction(top, 110), 2))
}

test "a copy of a machine goes its own way" {
  var kit = Kit()
  _ = kit.bell(crank, [Fraction(1, 2)])
  var machine = Machine(kit, ticks_per_turn: 4)
  machine.turn(1)

  var twin = copy machine
  twin.turn(1)
  machine.turn(-2)
  expect twin.angle(crank) == Fraction(1, 2) and twin.take_strikes().size == 1
  expect machine.angle(crank) == Fraction(-1, 4) and machine.take_strikes().is_empty()
}
