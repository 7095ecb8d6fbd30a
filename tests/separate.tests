// Groups of shafts that are joined only through the crank and the frame leave each other alone.

import clockwork { Direction, Fraction, Jam, Kit, Machine, Sector, Shaft, crank, frame }
import random
import ./builders { Built }
import ./designs { Design }
import ./generators { random_steering, random_toy, random_tree, random_wavering }

// A scene that has two motions once its carrier has left an edge. It keeps to the first unless it's
// made to pick again, and the second jams. `spare` is joined to nothing.
data Scene { kit: Kit, side: Shaft, carrier: Shaft, spare: Shaft }

fn Scene.new() -> Scene {
  var kit = Kit()
  [side, carrier, spare] = [kit.shaft(), kit.shaft(), kit.shaft()]
  kit.differential("sum", crank, side, carrier)
  kit.intermittent("a", side.gear(20), Sector { first: 10, teeth: 10 }, crank.gear(40), :free)
  kit.intermittent("b", carrier.gear(20), Sector { first: 15, teeth: 5 }, side.gear(20), :free)
  Scene { kit, side, carrier, spare }
}

// Makes one turn, with a pause for something else on the way.
fn Scene.expect_undisturbed<E>(self, pause: fn(edit Machine) fails E) -> ignorable Machine {
  var machine = Machine(@kit, ticks_per_turn: 360)
  machine.turn(18)
  pause(edit machine)
  expect machine.forecast(:forward).speed(@carrier) == Fraction(1, 2)
  expect machine.turn(342) succeeds
  expect [crank, @side, @carrier].map(shaft => machine.angle(shaft))
    == [Fraction(1), Fraction(0), Fraction(1, 2)]
  machine
}

test "a scene with a choice of motions keeps to the one that it picked" {
  Scene().expect_undisturbed((edit _) => {})
}

test "a scene keeps its pick when another group's shaft is posed" {
  scene = Scene()
  scene.expect_undisturbed((edit machine) => machine.set_angle(scene.spare, Fraction(1, 4)))
}

test "a scene keeps its pick when another group's shaft, or the crank, is braked and let go" {
  var scene = Scene()
  brake = scene.kit.clutch("brake", each(scene.spare, crank), frame)
  scene.expect_undisturbed((edit machine) => {
    for is_engaged in [true, false] { machine.set_clutch(brake, is_engaged) }
  })
}

test "a scene keeps its pick beside a counter" {
  var scene = Scene()
  sector = Sector { first: each(1, 5), teeth: 2 }
  scene.kit.intermittent("count", crank.gear(20), sector, scene.spare.gear(20))
  expect scene.expect_undisturbed((edit _) => {}).angle(scene.spare) == Fraction(-1, 10)
}

test "a scene keeps its pick when another group won't let the crank go back" {
  var scene = Scene()
  scene.kit.chain("chain", crank.gear(20), scene.spare.gear(20))
  scene.kit.ratchet("backstop", frame, scene.spare)
  scene.expect_undisturbed((edit machine) => { expect machine.turn(-1) fails })
}

test "a group picks afresh when its clutch is engaged and released, or its shaft is posed" {
  var scene = Scene()
  link = scene.kit.clutch("link", scene.side, scene.spare)
  var machine = Machine(scene.kit, ticks_per_turn: 360)
  machine.turn(18)
  if each(true, false) {
    for is_engaged in [true, false] { machine.set_clutch(link, is_engaged) }
  } else {
    machine.set_angle(scene.spare, Fraction(1, 4))
  }

  expect machine.turn(342) fails Jam { parts: ["sum", "a", "b"], cause: :conflict }
  expect [crank, scene.side, scene.carrier].map(shaft => machine.angle(shaft))
    == [Fraction(1, 10), Fraction(-1, 10), Fraction(0)]
}

test "a group keeps its pick when its clutch and its shaft are set as they already are" {
  var scene = Scene()
  link = scene.kit.clutch("link", scene.side, scene.spare)
  scene.expect_undisturbed((edit machine) => {
    machine.set_clutch(link, false)
    machine.set_angle(scene.spare, Fraction(0))
  })
}

fn any_group(edit rng: random.Rng) -> Design {
  match rng.below(4) {
    0 => random_toy(edit rng)
    1 => random_steering(edit rng)
    2 => random_tree(edit rng, shaft_count: 5, least_teeth: 4)
    else => random_wavering(edit rng)
  }
}

fn speeds(edit built: Built, shafts: [Int], direction: Direction) -> List<Fraction>? {
  motion = built.machine.forecast(direction) catch _ { return none }
  shafts.map(shaft => motion.speed(built.shafts[shaft]))
}

fn is_chattering(edit machine: Machine) -> Bool {
  for direction in Direction.all {
    _ = machine.forecast(direction) catch jam {
      if jam.cause == :chatter { return true }
    }
  }

  false
}

// Runs a group alone and beside another, whose shafts are posed and whose clutches are changed.
fn expect_as_alone(group: Design, edit rng: random.Rng) {
  other = any_group(edit rng)
  var design = copy other
  shafts = design.add_beside(group)
  own_shafts = List.filled_by(group.shaft_count, shaft => shaft)
  var alone = Built(group, ticks_per_turn: 24), both = Built(design, ticks_per_turn: 24)
  for _ in 0..12 {
    // If only the other group stops the crank from starting, it's as if it hadn't been tried.
    (ticks, before) = (rng.below(7) - 2, copy alone)
    _ = (alone.turn(ticks), both.turn(ticks))
    if both.angles()[0] != alone.angles()[0] { alone = before }
    if both.angles()[0] != alone.angles()[0] { return }
    expect shafts.map(shaft => both.angles()[shaft]) == alone.angles()

    // The groups share the count of bounces, which a change to either one starts again.
    if is_chattering(edit alone.machine) { return }

    if rng.below(3) == 0 {
      _ = both.set(rng.below(other.shaft_count), Fraction(rng.below(12), 12))
    }

    if rng.below(3) == 0 and rng.choice(other.clutches()) is some(number) {
      both.machine.set_clutch(both.clutches[number], rng.below(2) == 0)
    }

    direction = Direction.all[rng.below(2)]
    if speeds(edit both, shafts, direction) is some(beside) {
      expect speeds(edit alone, own_shafts, direction) == beside
    }
  }
}

test "while the crank turns, any group moves and is forecast as it would be alone" (seed: Int) {
  var rng = random.new(seed)
  group = any_group(edit rng)
  expect_as_alone(group, edit rng)
}

test "a group that often has a choice moves and is forecast as it would be alone" (seed: Int) {
  var rng = random.new(seed)
  for _ in 0..20 {
    group = random_wavering(edit rng)
    expect_as_alone(group, edit rng)
  }
}
