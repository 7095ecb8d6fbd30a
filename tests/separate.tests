// Groups of shafts that are joined only through the crank and the frame leave each other alone.

import clockwork { Fraction, Kit, Machine, Sector, Shaft, crank, frame }

// A scene that has two motions once its carrier has left an edge. It keeps to the first unless it's
// made to pick again, and the second jams. `spare` is joined to nothing.
data Scene { kit: Kit, side: Shaft, carrier: Shaft, spare: Shaft }

fn Scene.new() -> Scene {
  var kit = Kit()
  [side, carrier, spare] = [kit.shaft(), kit.shaft(), kit.shaft()]
  kit.differential("sum", crank, side, carrier)
  kit.intermittent("a", side.gear(20), Sector { first: 10, teeth: 10 }, crank.gear(40), :free)
  kit.intermittent("b", carrier.gear(20), Sector { first: 15, teeth: 5 }, side.gear(20), :free)
  Scene { kit, side, carrier, spare }
}

// Makes one turn, with a pause for something else on the way.
fn Scene.expect_undisturbed<E>(self, pause: fn(edit Machine) fails E) -> ignorable Machine {
  var machine = Machine(@kit, ticks_per_turn: 360)
  machine.turn(18)
  pause(edit machine)
  expect machine.forecast(:forward).speed(@carrier) == Fraction(1, 2)
  expect machine.turn(342) succeeds
  expect [crank, @side, @carrier].map(shaft => machine.angle(shaft))
    == [Fraction(1), Fraction(0), Fraction(1, 2)]
  machine
}

test "a scene with a choice of motions keeps to the one that it picked" {
  Scene().expect_undisturbed((edit _) => {})
}

test "so it does when another shaft is posed" {
  scene = Scene()
  scene.expect_undisturbed((edit machine) => machine.set_angle(scene.spare, Fraction(1, 4)))
}

test "so it does when another shaft, or the crank, is braked and let go" {
  var scene = Scene()
  brake = scene.kit.clutch("brake", each(scene.spare, crank), frame)
  scene.expect_undisturbed((edit machine) => {
    for is_engaged in [true, false] { machine.set_clutch(brake, is_engaged) }
  })
}

test "so it does beside a counter" {
  var scene = Scene()
  sector = Sector { first: each(1, 5), teeth: 2 }
  scene.kit.intermittent("count", crank.gear(20), sector, scene.spare.gear(20))
  expect scene.expect_undisturbed((edit _) => {}).angle(scene.spare) == Fraction(-1, 10)
}

test "so it does when another group won't let the crank go back" {
  var scene = Scene()
  scene.kit.chain("chain", crank.gear(20), scene.spare.gear(20))
  scene.kit.ratchet("backstop", frame, scene.spare)
  scene.expect_undisturbed((edit machine) => { expect machine.turn(-1) fails })
}
