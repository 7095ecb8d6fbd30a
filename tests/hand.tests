// Setting a shaft by hand.

import clockwork { Clutch, Fraction, Kit, Machine, Refusal, Sector, Shaft, crank, frame }

// A machine in which the clutch `go` joins the crank to a figure.
data Toy { machine: Machine, figure: Shaft, go: Clutch }

fn Toy.new(ticks_per_turn: Int, add_parts: fn(edit Kit, Shaft, Clutch)) -> Toy {
  var kit = Kit()
  figure = kit.shaft()
  go = kit.clutch("go", crank, figure)
  add_parts(edit kit, figure, go)
  Toy { machine: Machine(kit, ticks_per_turn), figure, go }
}

fn Toy.bare() -> Toy {
  Toy(ticks_per_turn: 4, (_, _, _) => {})
}

fn Toy.with_bell(ticks_per_turn: Int = 4) -> Toy {
  Toy(ticks_per_turn, (kit, figure, _) => {
    _ = kit.bell(figure, [Fraction(1, 4), Fraction(1, 2)])
  })
}

fn Toy.set(edit self, angle: Fraction) { @machine.set_angle(@figure, angle) }

fn Toy.angle(self) -> Fraction { @machine.angle(@figure) }

fn Toy.run(edit self, ticks: Int) {
  @machine.set_clutch(@go, true)
  @machine.turn(ticks)
  @machine.set_clutch(@go, false)
}

fn strikes(edit machine: Machine) -> Text {
  machine.take_strikes().map(strike => "{strike.crank_angle}").join(", ")
}

fn changes(edit machine: Machine) -> Text {
  machine.take_changes().map(change => "{change.trip} at {change.crank_angle}").join(", ")
}

test "a figure is set to exactly the angle asked for, and the crank stays where it is" {
  var toy = Toy.bare()
  toy.set(Fraction(1, 3))
  expect toy.angle() == Fraction(1, 3) and toy.machine.angle(crank) == Fraction(0)
  toy.run(4)
  expect toy.angle() == Fraction(4, 3)
  toy.set(Fraction(-5, 2))
  expect toy.angle() == Fraction(-5, 2) and toy.machine.angle(crank) == Fraction(1)
}

test "no bell strikes, and a pin that it ends on next strikes when it comes round" {
  ticks_per_turn = each(4, 1, 360)
  var toy = Toy.with_bell(ticks_per_turn)
  toy.set(Fraction(9, 4))
  expect strikes(edit toy.machine) == ""
  toy.run(ticks_per_turn)
  expect toy.angle() == Fraction(13, 4) and strikes(edit toy.machine) == "1/4, 1"
}

test "strikes that haven't been taken are kept, and a figure that's set back strikes again" {
  var toy = Toy.with_bell()
  toy.run(3)
  toy.set(Fraction(0))
  toy.run(1)
  expect strikes(edit toy.machine) == "1/4, 1/2, 1"
}

test "no trip acts, whether the figure ends on its pin or passes it" {
  var toy = Toy(ticks_per_turn: 4, (kit, figure, go) => {
    kit.trip("start", figure, go, engages_at: [Fraction(1, 4)])
  })

  toy.set(Fraction(1, 4))
  toy.set(Fraction(3))
  toy.machine.turn(4)
  expect toy.angle() == Fraction(3) and not toy.machine.is_engaged(toy.go)
  expect changes(edit toy.machine) == ""
}

test "a figure that stops itself goes by its new angle, and changes are kept" {
  var kit = Kit()
  [fast, figure, cam] = [kit.shaft(), kit.shaft(), kit.shaft()]
  kit.chain("step up", crank.gear(70), fast.gear(30))
  kit.chain("step down", crank.gear(10), cam.gear(40))
  go = kit.clutch("go", fast, figure)
  kit.trip("start", cam, go, engages_at: [Fraction(1, 8)])
  kit.trip("stop", figure, go, releases_at: [Fraction(0)])

  var machine = Machine(kit, ticks_per_turn: 12)
  machine.set_angle(figure, Fraction(1, 2))
  machine.turn(8 * 12)
  expect machine.angle(figure) == Fraction(2)
  if each(false, true) { machine.set_angle(figure, Fraction(0)) }
  expect changes(edit machine) == "start at 1/2, stop at 5/7, start at 9/2, stop at 69/14"
}

test "a sector goes by its driver's new angle" {
  var wheel = frame
  var toy = Toy(ticks_per_turn: 4, (kit, figure, _) => {
    wheel = kit.shaft()
    kit.intermittent("index", figure.gear(20), Sector { first: 10, teeth: 5 }, wheel.gear(20))
  })

  toy.set(Fraction(1, 4))
  toy.run(1)
  expect toy.machine.angle(wheel) == Fraction(0)
  toy.run(1)
  expect toy.machine.angle(wheel) == Fraction(-1, 4)
}

test "the crank and the frame are always refused" {
  var toy = Toy.bare()
  angle = each(Fraction(1, 2), Fraction(0))
  expect toy.machine.set_angle(crank, angle) fails :is_crank
  expect toy.machine.set_angle(frame, angle) fails :is_frame
  expect [crank, frame, toy.figure].all(shaft => toy.machine.angle(shaft) == Fraction(0))
  toy.machine.turn(1)
  expect toy.machine.angle(crank) == Fraction(1, 4)
}

test "a refusal says why" {
  expect "{Refusal.is_crank}" == "the crank can't be set by hand"
  expect "{Refusal.is_frame}" == "the frame can't be set by hand"

  var toy = Toy.bare(), reason = ""
  toy.machine.set_clutch(toy.go, true)
  toy.set(Fraction(1, 2)) catch refusal { reason = "{refusal}" }
  expect reason == "while the crank is held, the shaft is stopped by go"
}
