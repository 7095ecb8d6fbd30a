import clockwork { Change, Clutch, Fraction, Jam, Kit, Machine, Sector, Shaft, crank, frame }
import ./calls { changes, strikes }

test "a figure that stops itself makes exactly one turn, whatever the size of a tick" {
  var kit = Kit()
  [fast, figure, cam] = [kit.shaft(), kit.shaft(), kit.shaft()]
  kit.chain("step up", crank.gear(70), fast.gear(30))
  go = kit.clutch("go", fast, figure)
  kit.chain("step down", crank.gear(10), cam.gear(40))
  kit.trip("start", cam, go, engages_at: [Fraction(1, 8)])
  kit.trip("stop", figure, go, releases_at: [Fraction(0)])
  _ = kit.bell(figure, [Fraction(0)])

  ticks_per_turn = each(1, 360)
  var machine = Machine(kit, ticks_per_turn)
  for _ in 0..8 * ticks_per_turn { machine.turn(1) }
  expect machine.angle(figure) == Fraction(2)
  expect machine.take_changes() == [
    Change { trip: "start", clutch: go, is_engaged: true, crank_angle: Fraction(1, 2) },
    Change { trip: "stop", clutch: go, is_engaged: false, crank_angle: Fraction(13, 14) },
    Change { trip: "start", clutch: go, is_engaged: true, crank_angle: Fraction(9, 2) },
    Change { trip: "stop", clutch: go, is_engaged: false, crank_angle: Fraction(69, 14) },
  ]

  expect strikes(edit machine) == "13/14, 69/14"
  expect machine.take_changes().is_empty()

  machine.turn(3992 * ticks_per_turn)
  expect machine.angle(figure) == Fraction(1000) and machine.take_changes().size == 1996
}

data Gearbox { machine: Machine, out: Shaft, low: Clutch, high: Clutch }

// It starts in low gear, and is in high gear from 1/3 to 2/3 of each turn.
fn Gearbox.new(low_ends_at: Fraction) -> Gearbox {
  var kit = Kit()
  [slow, out] = [kit.shaft(), kit.shaft()]
  kit.chain("half", crank.gear(20), slow.gear(40))
  (low, high) = (kit.clutch("low", slow, out), kit.clutch("high", crank, out))
  kit.trip("up", crank, high, engages_at: [Fraction(1, 3)], releases_at: [Fraction(2, 3)])
  kit.trip("down", crank, low, engages_at: [Fraction(2, 3)], releases_at: [low_ends_at])

  var machine = Machine(kit, ticks_per_turn: 4)
  machine.set_clutch(low, true)
  Gearbox { machine, out, low, high }
}

test "changing over between two gears at one moment doesn't jam" {
  var box = Gearbox(low_ends_at: Fraction(1, 3))
  box.machine.turn(4)
  expect box.machine.angle(box.out) == Fraction(2, 3)
  expect changes(edit box.machine) == "up at 1/3, down at 1/3, up at 2/3, down at 2/3"
}

test "changing over too late jams exactly at the pin, and names the clutches" {
  var box = Gearbox(low_ends_at: Fraction(1, 2))
  for ticks in [4, -1] {
    expect box.machine.turn(ticks) fails Jam { parts: ["half", "low", "high"], cause: :conflict }
    expect box.machine.angle(crank) == Fraction(1, 3)
    expect box.machine.angle(box.out) == Fraction(1, 6) and box.machine.is_engaged(box.high)
    expect changes(edit box.machine) == if ticks == 4 { "up at 1/3" } else { "" }
  }

  box.machine.set_clutch(box.high, false)
  box.machine.turn(1)
  expect box.machine.angle(crank) == Fraction(7, 12)
  expect box.machine.angle(box.out) == Fraction(1, 4)
  expect not box.machine.is_engaged(box.low) and not box.machine.is_engaged(box.high)
  expect changes(edit box.machine) == "down at 1/2"
}

test "a pin has acted when a turn ends on it, and going backward neither works nor undoes it" {
  var kit = Kit()
  figure = kit.shaft()
  go = kit.clutch("go", crank, figure)
  kit.trip("start", crank, go, engages_at: [Fraction(1, 4)])

  var machine = Machine(kit, ticks_per_turn: 4)
  machine.turn(1)
  expect machine.is_engaged(go) and machine.angle(figure) == Fraction(0)
  expect changes(edit machine) == "start at 1/4"
  expect machine.forecast(:forward).speed(figure) == Fraction(1)

  machine.turn(-1)
  expect machine.is_engaged(go) and machine.angle(figure) == Fraction(-1, 4)

  machine.set_clutch(go, false)
  machine.turn(-4)
  expect not machine.is_engaged(go) and changes(edit machine) == ""

  machine.turn(1)
  expect machine.is_engaged(go) and changes(edit machine) == "start at -3/4"
}

test "a clutch that's both engaged and released ends up released, by the first trip to do that" {
  var kit = Kit()
  figure = kit.shaft()
  go = kit.clutch("go", crank, figure)
  kit.trip("on", crank, go, engages_at: [Fraction(1, 2)])
  kit.trip("off", crank, go, releases_at: [Fraction(3, 2)])
  kit.trip("off too", crank, go, releases_at: [Fraction(-1, 2)])

  (was_engaged, angle, listed) =
    each((false, Fraction(0), ""), (true, Fraction(1, 2), "off at 1/2"))
  var machine = Machine(kit, ticks_per_turn: 1)
  machine.set_clutch(go, was_engaged)
  machine.turn(1)
  expect machine.angle(figure) == angle and changes(edit machine) == listed
}

test "a clutch ends up released if one trip has both kinds of pin at an angle" {
  var kit = Kit()
  figure = kit.shaft()
  go = kit.clutch("go", crank, figure)
  kit.trip("idle", crank, go)
  kit.trip("both", crank, go, [Fraction(1, 4), Fraction(1, 2)], releases_at: [Fraction(-1, 2)])

  var machine = Machine(kit, ticks_per_turn: 1)
  machine.turn(1)
  expect machine.angle(figure) == Fraction(1, 4)
  expect changes(edit machine) == "both at 1/4, both at 1/2"
}

fn braked_wheel(released_at: Fraction) -> (Machine, Shaft) {
  var kit = Kit()
  wheel = kit.shaft()
  kit.intermittent("index", crank.gear(20), Sector { first: 0, teeth: 5 }, wheel.gear(20))
  brake = kit.clutch("brake", wheel, frame)
  kit.trip("hold", crank, brake, engages_at: [Fraction(1, 4)], releases_at: [released_at])
  (Machine(kit, ticks_per_turn: 1), wheel)
}

test "a brake can go on and off at the very ends of a sector" {
  (machine, wheel) = braked_wheel(released_at: Fraction(0))
  var toy = machine
  toy.turn(3)
  expect toy.angle(wheel) == Fraction(-3, 4)
  expect changes(edit toy)
    == "hold at 1/4, hold at 1, hold at 5/4, hold at 2, hold at 9/4, hold at 3"
}

test "a brake that comes off a tooth too late jams the sector" {
  (machine, wheel) = braked_wheel(released_at: Fraction(1, 20))
  var toy = machine
  expect toy.turn(3) fails Jam { parts: ["index", "brake"], cause: :conflict }
  expect toy.angle(crank) == Fraction(1) and toy.angle(wheel) == Fraction(-1, 4)
}

test "a trip can lock its own shaft while the crank turns on, and a bell there still strikes" {
  var kit = Kit()
  [left, right, slow, out] = [kit.shaft(), kit.shaft(), kit.shaft(), kit.shaft()]
  kit.differential("axle", left, right, carrier: crank)
  kit.chain("half", left.gear(20), slow.gear(40))
  (low, high) = (kit.clutch("low", slow, out), kit.clutch("high", left, out))
  kit.trip("up", left, high, engages_at: [Fraction(1, 3)])
  _ = kit.bell(left, [Fraction(1, 3)])

  var machine = Machine(kit, ticks_per_turn: 12)
  machine.set_clutch(low, true)
  expect machine.locked_shafts().is_empty()
  expect machine.forecast(:forward).loose_shafts() == [left, right, slow, out]

  // The shorter turn ends on the pin.
  ticks = each(5, 12)
  machine.turn(ticks)
  expect changes(edit machine) == "up at 5/12" and strikes(edit machine) == "5/12"
  expect machine.locked_shafts() == [left, slow, out]
  expect machine.forecast(:forward).loose_shafts().is_empty()
  for shaft in [left, slow, out] {
    expect machine.locking_parts(shaft) == ["half", "low", "high"]
  }

  machine.turn(12 - ticks)
  expect machine.angle(left) == Fraction(1, 3) and machine.angle(right) == Fraction(5, 3)
  expect changes(edit machine) == "" and strikes(edit machine) == ""
}

test "trips shift a planetary gearbox that steps a dial, whatever the tick or room for solutions" {
  var kit = Kit()
  [ring, arm, dial] = [kit.shaft(), kit.shaft(), kit.shaft()]
  kit.planetary("gearbox", crank.gear(20), ring.gear(40), arm)
  (band, direct) = (kit.clutch("band", ring, frame), kit.clutch("direct", ring, arm))
  kit.intermittent("index", arm.gear(20), Sector { first: 18, teeth: 2 }, dial.gear(20))
  kit.trip("low", crank, band, engages_at: [Fraction(0)], releases_at: [Fraction(1, 2)])
  kit.trip("high", crank, direct, engages_at: [Fraction(1, 2)], releases_at: [Fraction(0)])
  _ = (kit.bell(arm, [Fraction(0)]), kit.bell(ring, [Fraction(1, 2)]))

  ticks_per_turn = each(360, 1)
  var machine = Machine(kit, ticks_per_turn, max_solutions: each(10_000, 2))
  machine.set_clutch(band, true)
  expect machine.turn(3 * ticks_per_turn) succeeds
  expect [ring, arm, dial].map(shaft => machine.angle(shaft))
    == [Fraction(3, 2), Fraction(2), Fraction(-1, 5)]
  expect machine.take_changes().size == 12
  expect machine.take_strikes().map(strike => "{strike.bell.number} at {strike.crank_angle}")
    == ["1 at 1", "0 at 5/3", "0 at 3", "1 at 3"]
}
