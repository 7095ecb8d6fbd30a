import ./kit { Sector, crank }

test "only a tick in which something happens leaves the counting path" {
  var design = Kit()
  wheel = design.shaft()
  design.intermittent("index", crank.gear(10), Sector { first: 2, teeth: 3 }, wheel.gear(10))
  _ = design.bell(crank, [Fraction(3, 4)])

  var machine = Machine(design, ticks_per_turn: 100), eventful = List<Int>()
  for tick in 1..=100 {
    if machine.coast(1) { continue }
    eventful.push(tick)
    machine.drive(1)
  }

  // An edge that's reached as a tick ends is left in the next one.
  expect eventful == [1, 20, 21, 50, 51, 75]
}

test "with trips, only a tick in which a pin acts leaves the counting path" {
  var design = Kit()
  figure = design.shaft()
  go = design.clutch("go", crank, figure)
  design.trip("start", crank, go, engages_at: [Fraction(1, 10), Fraction(2, 10)])
  design.trip("stop", figure, go, releases_at: [Fraction(1, 3)])

  var machine = Machine(design, ticks_per_turn: 100), eventful = List<Int>()
  for tick in 1..=100 {
    if machine.coast(1) { continue }
    eventful.push(tick)
    machine.drive(1)
  }

  // A clutch that's changed as a tick ends gives the shafts their new speeds in the next one.
  expect eventful == [1, 10, 11, 20, 44]
}
