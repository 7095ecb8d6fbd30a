// Many wheels that drive their own sectors from an edge, where only one motion is possible.
// Doubling the work for each wheel would never end, so the time limit is part of each test.

import clockwork { Fraction, Kit, Machine, Sector, Shaft, crank }
import random
import ./builders { Built }
import ./generators { random_pickups }

data Counter { digits: List<Shaft>, pinions: List<Shaft> = [] }

fn Counter.new(edit kit: Kit, size: Int) -> Counter {
  var counter = Counter { digits: [kit.shaft()] }
  for nth in 1..size {
    [pinion, next] = [kit.shaft(), kit.shaft()]
    carry = Sector { first: 18, teeth: 2 }
    kit.intermittent("carry {nth}", counter.top().gear(20), carry, pinion.gear(20))
    kit.mesh("mesh {nth}", pinion.gear(20), next.gear(20))
    counter.digits.push(next)
    counter.pinions.push(pinion)
  }

  counter
}

fn Counter.top(self) -> Shaft { @digits[@digits.size - 1] }

fn Counter.expect_set_back(self, machine: Machine) {
  expect @digits.all(digit => machine.angle(digit) == Fraction(-1, 10))
  expect @pinions.all(pinion => machine.angle(pinion) == Fraction(1, 10))
}

test "setting back a counter's top digit takes all the others along" {
  var kit = Kit()
  counter = Counter(edit kit, size: each(20, 40))
  var machine = Machine(kit, ticks_per_turn: 360)
  machine.set_angle(counter.top(), Fraction(-1, 10))
  counter.expect_set_back(machine)
}

test "setting back a knob on three counters takes all their digits along" {
  var kit = Kit()
  counters = List.filled_by(3, _ => Counter(edit kit, size: 8))
  knob = kit.shaft()
  for counter in counters { kit.chain("chain", knob.gear(20), counter.top().gear(20)) }

  var machine = Machine(kit, ticks_per_turn: 360)
  machine.set_angle(knob, Fraction(-1, 10))
  for counter in counters { counter.expect_set_back(machine) }
}

test "a bar picks up all its cams, by hand or by the crank" {
  var kit = Kit()
  bar = kit.shaft()
  cams = List.filled_by(each(20, 40), _ => kit.shaft())
  for cam in cams {
    kit.intermittent("cam", cam.gear(20), Sector { first: 0, teeth: 5 }, bar.gear(20))
  }

  go = kit.clutch("go", crank, bar)
  var posed = Machine(kit, ticks_per_turn: 360), cranked = Machine(kit, ticks_per_turn: 360)
  posed.set_angle(bar, Fraction(-1, 8))
  expect cams.all(cam => posed.angle(cam) == Fraction(1, 8))

  cranked.set_clutch(go, true)
  motion = cranked.forecast(:backward)
  expect motion.speed(bar) == Fraction(-1) and cams.all(cam => motion.speed(cam) == Fraction(1))
  cranked.turn(-45)
  expect cranked.angle(bar) == Fraction(-1, 8)
  expect cams.all(cam => cranked.angle(cam) == Fraction(1, 8))
}

test "any tree of wheels that drive their sectors makes its one motion, in any order" (seed: Int) {
  var rng = random.new(seed)
  (design, speeds) = random_pickups(edit rng, count: 32)
  var built = Built(design, ticks_per_turn: 360)
  motion = built.machine.forecast(:forward)
  expect built.shafts.map(shaft => motion.speed(shaft)) == speeds.map(speed => Fraction(speed))
  built.machine.turn(1)
  expect built.angles() == speeds.map(speed => Fraction(speed, 360))
}
