// Differentials that add up many intermittent wheels, whose drivers all stand on an edge.

import clockwork { Fraction, Jam, Kit, Machine, Sector, crank, frame }
import random
import ./builders { Built }
import ./generators { random_adder }

test "a jam is found promptly when the crank pushes on 24 locked wheels" {
  var kit = Kit(), sum = crank, names = List<Text>()
  for nth in 0..24 {
    [driver, wheel, rest] = [kit.shaft(), kit.shaft(), kit.shaft()]
    kit.intermittent("index {nth}", driver.gear(20), Sector { first: 0, teeth: 5 }, wheel.gear(20))
    kit.differential("adder {nth}", wheel, rest, carrier: sum)
    names += ["index {nth}", "adder {nth}"]
    sum = rest
  }

  brake = kit.clutch("brake", sum, frame)
  var machine = Machine(kit, ticks_per_turn: 360)
  machine.set_clutch(brake, true)
  machine.turn(1) catch jam { expect jam == Jam { parts: names + ["brake"] } }
  expect machine.angle(crank) == Fraction(0)
}

// Trying both sides of every edge would take 2^24 solutions, so the time limit is part of the test.
test "a jam is found promptly among 24 wheels that are held in any mix of ways" {
  var rng = random.new(each(0..10))
  design = random_adder(edit rng, wheel_count: 24)
  var built = Built(design, ticks_per_turn: 360)
  blamed = built.turn(1) else panic("the crank turned")
  expect blamed.count(part => design.parts[part] is :planetary(_, _, _)) == 24
}
