// Differentials that add up many intermittent wheels, whose drivers all stand on an edge.

import clockwork { Fraction, Jam, Kit, Machine, Sector, crank, frame }

test "a jam is found promptly when the crank pushes on 24 locked wheels" {
  var kit = Kit(), sum = crank, names = List<Text>()
  for nth in 0..24 {
    [driver, wheel, rest] = [kit.shaft(), kit.shaft(), kit.shaft()]
    kit.intermittent("index {nth}", driver.gear(20), Sector { first: 0, teeth: 5 }, wheel.gear(20))
    kit.differential("adder {nth}", wheel, rest, carrier: sum)
    names += ["index {nth}", "adder {nth}"]
    sum = rest
  }

  brake = kit.clutch("brake", sum, frame)
  var machine = Machine(kit, ticks_per_turn: 360)
  machine.set_clutch(brake, true)
  machine.turn(1) catch jam { expect jam == Jam { parts: names + ["brake"] } }
  expect machine.angle(crank) == Fraction(0)
}
