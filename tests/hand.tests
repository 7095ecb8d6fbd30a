// Setting a shaft by hand.

import clockwork { Clutch, Fraction, Jam, Kit, Machine, Refusal, Sector, Shaft, crank, frame }
import ./calls { changes, strikes }

// A machine in which the clutch `go` joins the crank to a figure.
data Toy { machine: Machine, figure: Shaft, go: Clutch }

fn Toy.new(ticks_per_turn: Int, add_parts: fn(edit Kit, Shaft, Clutch)) -> Toy {
  var kit = Kit()
  figure = kit.shaft()
  go = kit.clutch("go", crank, figure)
  add_parts(edit kit, figure, go)
  Toy { machine: Machine(kit, ticks_per_turn), figure, go }
}

fn Toy.bare() -> Toy {
  Toy(ticks_per_turn: 4, (_, _, _) => {})
}

fn Toy.with_bell(ticks_per_turn: Int = 4) -> Toy {
  Toy(ticks_per_turn, (kit, figure, _) => {
    _ = kit.bell(figure, [Fraction(1, 4), Fraction(1, 2)])
  })
}

fn Toy.set(edit self, angle: Fraction) { @machine.set_angle(@figure, angle) }

fn Toy.angle(self) -> Fraction { @machine.angle(@figure) }

fn Toy.run(edit self, ticks: Int) {
  @machine.set_clutch(@go, true)
  @machine.turn(ticks)
  @machine.set_clutch(@go, false)
}

test "a figure is set to exactly the angle asked for, and the crank stays where it is" {
  var toy = Toy.bare()
  toy.set(Fraction(1, 3))
  expect toy.angle() == Fraction(1, 3) and toy.machine.angle(crank) == Fraction(0)
  toy.run(4)
  expect toy.angle() == Fraction(4, 3)
  toy.set(Fraction(-5, 2))
  expect toy.angle() == Fraction(-5, 2) and toy.machine.angle(crank) == Fraction(1)
}

test "a setting strikes no bell, and a pin that it ends on next strikes when it comes round" {
  ticks_per_turn = each(4, 1, 360)
  var toy = Toy.with_bell(ticks_per_turn)
  toy.set(Fraction(9, 4))
  expect strikes(edit toy.machine) == ""
  toy.run(ticks_per_turn)
  expect toy.angle() == Fraction(13, 4) and strikes(edit toy.machine) == "1/4, 1"
}

test "strikes that haven't been taken are kept, and a figure that's set back strikes again" {
  var toy = Toy.with_bell()
  toy.run(3)
  toy.set(Fraction(0))
  toy.run(1)
  expect strikes(edit toy.machine) == "1/4, 1/2, 1"
}

test "a setting works no trip, whether the figure ends on its pin or passes it" {
  var toy = Toy(ticks_per_turn: 4, (kit, figure, go) => {
    kit.trip("start", figure, go, engages_at: [Fraction(1, 4)])
  })

  toy.set(Fraction(1, 4))
  toy.set(Fraction(3))
  toy.machine.turn(4)
  expect toy.angle() == Fraction(3) and not toy.machine.is_engaged(toy.go)
  expect changes(edit toy.machine) == ""
}

test "a figure that stops itself goes by its new angle, and changes are kept" {
  var kit = Kit()
  [fast, figure, cam] = [kit.shaft(), kit.shaft(), kit.shaft()]
  kit.chain("step up", crank.gear(70), fast.gear(30))
  kit.chain("step down", crank.gear(10), cam.gear(40))
  go = kit.clutch("go", fast, figure)
  kit.trip("start", cam, go, engages_at: [Fraction(1, 8)])
  kit.trip("stop", figure, go, releases_at: [Fraction(0)])

  var machine = Machine(kit, ticks_per_turn: 12)
  machine.set_angle(figure, Fraction(1, 2))
  machine.turn(8 * 12)
  expect machine.angle(figure) == Fraction(2)
  if each(false, true) { machine.set_angle(figure, Fraction(0)) }
  expect changes(edit machine) == "start at 1/2, stop at 5/7, start at 9/2, stop at 69/14"
}

// The teeth are in mesh from 1/2 to 3/4 of each of the figure's turns.
fn indexing_toy() -> (Toy, Shaft) {
  var wheel = frame
  toy = Toy(ticks_per_turn: 4, (kit, figure, _) => {
    wheel = kit.shaft()
    kit.intermittent("index", figure.gear(20), Sector { first: 10, teeth: 5 }, wheel.gear(20))
  })

  (toy, wheel)
}

test "a sector goes by its driver's new angle" {
  var (toy, wheel) = indexing_toy()
  toy.set(Fraction(1, 4))
  toy.run(1)
  expect toy.machine.angle(wheel) == Fraction(0)
  toy.run(1)
  expect toy.machine.angle(wheel) == Fraction(-1, 4)
}

test "setting the crank or the frame is always refused" {
  var toy = Toy.bare()
  angle = each(Fraction(1, 2), Fraction(0))
  expect toy.machine.set_angle(crank, angle) fails :is_crank
  expect toy.machine.set_angle(frame, angle) fails :is_frame
  expect [crank, frame, toy.figure].all(shaft => toy.machine.angle(shaft) == Fraction(0))
  toy.machine.turn(1)
  expect toy.machine.angle(crank) == Fraction(1, 4)
}

test "a refusal says why" {
  expect "{Refusal.is_crank}" == "the crank can't be set by hand"
  expect "{Refusal.is_frame}" == "the frame can't be set by hand"

  var toy = Toy.bare(), reason = ""
  toy.machine.set_clutch(toy.go, true)
  toy.set(Fraction(1, 2)) catch refusal { reason = "{refusal}" }
  expect reason == "while the crank is held, the shaft is stopped by go"
}

test "a setting takes geared and clutched shafts along, and they work no bell or trip" {
  var kit = Kit()
  [figure, head, hat, cloak] = [kit.shaft(), kit.shaft(), kit.shaft(), kit.shaft()]
  kit.mesh("neck", figure.gear(12), head.gear(30))
  pin = kit.clutch("pin", head, hat)
  clasp = kit.clutch("clasp", head, cloak)
  _ = kit.bell(hat, [Fraction(1, 2)])
  kit.trip("unpin", hat, pin, releases_at: [Fraction(1, 4)])

  var machine = Machine(kit, ticks_per_turn: 4)
  machine.set_clutch(pin, true)
  machine.set_angle(figure, Fraction(-5, 3))
  expect [head, hat, cloak].map(shaft => machine.angle(shaft))
    == [Fraction(2, 3), Fraction(2, 3), Fraction(0)]
  expect machine.is_engaged(pin) and not machine.is_engaged(clasp)
  expect strikes(edit machine) == "" and changes(edit machine) == ""
}

test "a shaft is refused if the crank, a brake or a lock holds it, unless it's there already" {
  var kit = Kit()
  [idler, geared, braked, locked] = [kit.shaft(), kit.shaft(), kit.shaft(), kit.shaft()]
  kit.mesh("first", crank.gear(10), idler.gear(20))
  brake = kit.clutch("brake", braked, frame)
  kit.mesh("second", idler.gear(10), geared.gear(20))
  kit.mesh("rack", locked.gear(10), frame.gear(20))

  var machine = Machine(kit, ticks_per_turn: 4)
  machine.set_clutch(brake, true)
  machine.turn(4)
  expect machine.set_angle(geared, Fraction(5, 4)) fails :conflict(["first", "second"])
  expect machine.set_angle(braked, Fraction(1)) fails :conflict(["brake"])
  expect machine.set_angle(locked, Fraction(1)) fails :conflict(["rack"])
  machine.set_angle(geared, Fraction(1, 4))
  machine.set_angle(braked, Fraction(0))
}

test "a ratchet's wheel can be set forward but not back, and its driver pushes it" {
  var kit = Kit()
  [driver, wheel] = [kit.shaft(), kit.shaft()]
  kit.ratchet("click", driver, wheel)

  var machine = Machine(kit, ticks_per_turn: 4)
  machine.set_angle(wheel, Fraction(1, 3))
  expect machine.set_angle(wheel, Fraction(1, 4)) fails :conflict(["click"])
  expect machine.angle(driver) == Fraction(0)

  machine.set_angle(driver, Fraction(-1))
  expect machine.angle(wheel) == Fraction(1, 3)
  machine.set_angle(driver, Fraction(1))
  expect machine.angle(wheel) == Fraction(7, 3)
}

test "one side of a differential on the crank turns the other side back" {
  var kit = Kit()
  [left, right] = [kit.shaft(), kit.shaft()]
  kit.differential("split", left, right, carrier: crank)

  var machine = Machine(kit, ticks_per_turn: 4)
  machine.turn(1)
  machine.set_angle(left, Fraction(2))
  expect machine.angle(right) == Fraction(-3, 2)

  // The machine was coasting, and it goes on at the same speeds.
  machine.turn(1)
  expect machine.angle(left) == Fraction(9, 4) and machine.angle(right) == Fraction(-5, 4)
}

test "setting one side of a free differential moves the other, even if that was set before" {
  var kit = Kit()
  [left, right, carrier] = [kit.shaft(), kit.shaft(), kit.shaft()]
  kit.differential("sum", left, right, carrier)

  var machine = Machine(kit, ticks_per_turn: 360)
  machine.set_angle(left, Fraction(1, 2))
  expect machine.angle(right) == Fraction(-1, 10) and machine.angle(carrier) == Fraction(1, 5)
  machine.set_angle(right, Fraction(1, 2))
  expect machine.angle(left) == Fraction(19, 50) and machine.angle(carrier) == Fraction(11, 25)
}

test "a sector steps its wheel for all the teeth that pass, either way" {
  var (toy, wheel) = indexing_toy()
  toy.set(Fraction(21, 8))
  expect toy.machine.angle(wheel) == Fraction(-5, 8)
  toy.run(1)
  expect toy.machine.angle(wheel) == Fraction(-3, 4)
  toy.set(Fraction(-1))
  expect toy.machine.angle(wheel) == Fraction(1, 4)
}

test "a wheel can be set as far as its teeth go, and its rim refuses the whole of any more" {
  var (toy, wheel) = indexing_toy()
  expect toy.machine.set_angle(wheel, Fraction(-1, 8)) fails :conflict(["index"])

  toy.set(Fraction(5, 8))
  expect toy.machine.set_angle(wheel, Fraction(-1, 2)) fails :conflict(["index"])
  expect toy.angle() == Fraction(5, 8) and toy.machine.angle(wheel) == Fraction(-1, 8)

  toy.machine.set_angle(wheel, Fraction(-1, 4))
  expect toy.angle() == Fraction(3, 4)
}

test "a setting can clear a jam or make one, and a refusal leaves it as it was" {
  // The crank turns the wheel through a ratchet, but only while the cam's rim isn't locking it.
  var kit = Kit()
  [cam, wheel] = [kit.shaft(), kit.shaft()]
  kit.ratchet("push", crank, wheel)
  kit.intermittent("index", cam.gear(4), Sector { first: 1, teeth: 2 }, wheel.gear(4))

  var machine = Machine(kit, ticks_per_turn: 4)
  expect machine.turn(1) fails Jam { parts: ["push", "index"], cause: :conflict }
  expect machine.set_angle(cam, Fraction(1)) fails :conflict(["push", "index"])
  expect machine.turn(1) fails Jam { parts: ["push", "index"], cause: :conflict }

  machine.set_angle(cam, Fraction(-1, 3))
  expect machine.forecast(:forward).speed(cam) == Fraction(-1)
  machine.turn(1)
  expect machine.angle(cam) == Fraction(-7, 12)

  machine.set_angle(cam, Fraction(-1))
  expect machine.forecast(:forward) fails Jam { parts: ["push", "index"], cause: :conflict }
  expect machine.turn(1) fails Jam { parts: ["push", "index"], cause: :conflict }
}

test "locks go by the angle that a shaft has been set to" {
  var kit = Kit()
  [cam, wheel] = [kit.shaft(), kit.shaft()]
  kit.intermittent("index", cam.gear(4), Sector { first: 1, teeth: 2 }, wheel.gear(4))
  grip = kit.clutch("grip", cam, wheel)

  var machine = Machine(kit, ticks_per_turn: 4)
  machine.set_angle(cam, Fraction(1, 2))
  machine.set_clutch(grip, true)
  expect machine.locked_shafts() == [cam, wheel]

  machine.set_clutch(grip, false)
  machine.set_angle(cam, Fraction(1))
  machine.set_clutch(grip, true)
  expect machine.locked_shafts().is_empty()
}

test "an angle may be far away, or longer than an Int, and so may the time so far" {
  var toy = Toy.with_bell()
  toy.machine.turn(1 << 62)
  far = Fraction(Int.max_value()).mul(Fraction(Int.max_value()))
  angle = far.mul(Fraction(each(-1, 1))).add(Fraction(1).div(far))
  toy.set(angle)
  expect toy.angle() == angle

  toy.run(1)
  expect toy.machine.take_strikes().map(strike => strike.crank_angle)
    == [Fraction(1 << 60).add(Fraction(1, 4)).sub(Fraction(1).div(far))]
}
