import clockwork { Fraction, Jam, Kit, Machine, Sector, Shaft, crank, frame }

// Each drum carries to the next in the last tenth of its turn. Meshing reverses the direction, so
// every second drum counts backward.
fn counter(edit kit: Kit, digits: Int) -> List<Shaft> {
  var drums: List<Shaft> = [crank]
  for place in 1..digits {
    drum = kit.shaft()
    carry = Sector { first: if place % 2 == 1 { 18 } else { 0 }, teeth: 2 }
    kit.intermittent("carry {place}", drums[place - 1].gear(20), carry, drum.gear(20))
    drums.push(drum)
  }

  drums
}

test "a counter carries through all its digits, forward and back" {
  var kit = Kit()
  drums = counter(edit kit, digits: 4)
  var machine = Machine(kit, ticks_per_turn: 10), count = 0
  for ticks in [9, 1, 89, 1, 899, 1, 234, -235, -999] {
    machine.turn(ticks)
    count += ticks
    for place, drum in drums {
      tenths = count / Int(10).pow(place)
      expect machine.angle(drum) == Fraction(if place % 2 == 0 { tenths } else { -tenths }, 10)
    }
  }
}

test "teeth take up and let go in the middle of a tick" {
  var kit = Kit()
  wheel = kit.shaft()
  kit.intermittent("index", crank.gear(14), Sector { first: 3, teeth: 2 }, wheel.gear(12))

  var machine = Machine(kit, ticks_per_turn: 3)
  machine.turn(1)  // That's 4 2/3 teeth, of which 1 2/3 were in mesh.
  expect machine.angle(wheel) == Fraction(-5, 36)
  machine.turn(1)
  expect machine.angle(wheel) == Fraction(-1, 6)
  machine.turn(3 * 599)
  expect machine.angle(wheel) == Fraction(-100)
}

test "two sectors rock a free wheel to and fro" {
  var kit = Kit()
  mirror = kit.shaft()
  arm = kit.shaft()
  kit.mesh("mirror", crank.gear(20), mirror.gear(20))
  kit.intermittent("down", crank.gear(20), Sector { first: 0, teeth: 10 }, arm.gear(40), :free)
  kit.intermittent("up", mirror.gear(20), Sector { first: 0, teeth: 10 }, arm.gear(40), :free)

  var machine = Machine(kit, ticks_per_turn: 4)
  for eighths in [-1, -2, -1, 0, -1, -2, -1, 0] {
    machine.turn(1)
    expect machine.angle(arm) == Fraction(eighths, 8)
  }
}

test "teeth that meet a braked wheel stop the crank exactly there, and it can back away" {
  var kit = Kit()
  wheel = kit.shaft()
  kit.intermittent("index", crank.gear(7), Sector { first: 3, teeth: 2 }, wheel.gear(12))
  brake = kit.clutch("brake", wheel, frame)

  var machine = Machine(kit, ticks_per_turn: 2)
  machine.set_clutch(brake, true)
  for _ in 0..2 {
    expect machine.turn(10) fails Jam { parts: ["index", "brake"], cause: :conflict }
    expect machine.angle(crank) == Fraction(3, 7)
  }

  machine.turn(-1)
  expect machine.angle(crank) == Fraction(-1, 14)
  machine.turn(1)
  machine.set_clutch(brake, false)
  machine.turn(1)
  expect machine.angle(wheel) == Fraction(-1, 6)
}

test "turning exactly up to a jam succeeds, and only going past it fails" {
  var kit = Kit()
  wheel = kit.shaft()
  kit.intermittent("index", crank.gear(20), Sector { first: 5, teeth: 5 }, wheel.gear(20))
  brake = kit.clutch("brake", wheel, frame)

  var machine = Machine(kit, ticks_per_turn: 360)
  machine.set_clutch(brake, true)
  for ticks in [90, 0] { expect machine.turn(ticks) succeeds }
  expect machine.forecast(:forward) fails Jam { parts: ["index", "brake"], cause: :conflict }
  expect machine.turn(1) fails Jam { parts: ["index", "brake"], cause: :conflict }
  expect machine.angle(crank) == Fraction(1, 4)
}

test "a locked wheel can't be turned by another part" {
  var kit = Kit()
  wheel = kit.shaft()
  kit.intermittent("index", crank.gear(8), Sector { first: 0, teeth: 2 }, wheel.gear(8))
  kit.mesh("full gear", crank.gear(8), wheel.gear(8))

  var machine = Machine(kit, ticks_per_turn: 1)
  expect machine.turn(1) fails Jam { parts: ["index", "full gear"], cause: :conflict }
  expect machine.angle(wheel) == Fraction(-1, 4)
}

// Returns a driver and its wheel. The driver goes at 1/9 of the crank's speed while its teeth are
// away, and at 2/27 in mesh. It would go backward if the wheel were neither locked nor in mesh.
fn add_dragged_driver(edit kit: Kit) -> (Shaft, Shaft) {
  [driver, wheel, between] = [kit.shaft(), kit.shaft(), kit.shaft()]
  [left, right] = [kit.shaft(), kit.shaft()]
  kit.differential("middle", driver, between, carrier: wheel)
  kit.differential("left", wheel, crank, carrier: left)
  kit.differential("right", between, crank, carrier: right)
  kit.intermittent("index", driver.gear(9), Sector { first: 1, teeth: 2 }, wheel.gear(9))
  (driver, wheel)
}

test "a driver that's only dragged along goes through its teeth" {
  var kit = Kit()
  (driver, wheel) = add_dragged_driver(edit kit)

  var machine = Machine(kit, ticks_per_turn: 1)
  machine.turn(1 + 3 + 1)
  expect machine.angle(driver) == Fraction(4, 9)
  expect machine.angle(wheel) == Fraction(-2, 9)
}

test "several dragged drivers that come to their teeth together go through them" {
  var kit = Kit()
  drivers = List.filled_by(each(2, 3, 12), _ => add_dragged_driver(edit kit).0)

  var machine = Machine(kit, ticks_per_turn: 1)
  machine.turn(1)
  for driver in drivers {
    expect machine.forecast(:forward).speed(driver) == Fraction(2, 27)
  }

  machine.turn(3 + 1)
  for driver in drivers { expect machine.angle(driver) == Fraction(4, 9) }
}
