import ./kit { crank, frame }

test "the suspects in a jam leave out the trains that end in nothing" {
  var design = Kit()
  [drive, held, idler, end] = [design.shaft(), design.shaft(), design.shaft(), design.shaft()]
  design.ratchet("click", crank, drive)
  design.mesh("to the idler", drive.gear(10), idler.gear(20))
  design.mesh("to the brake", drive.gear(10), held.gear(20))
  design.ratchet("to the end", idler, end)
  _ = design.clutch("brake", held, frame)

  expect suspects(design, [true]) == [0, 2, 4]
  expect suspects(design, [false]).is_empty()
}

test "a ratchet stays a suspect if only its driver is bare" {
  var design = Kit()
  bare = design.shaft()
  design.ratchet("click", driver: bare, wheel: crank)
  expect suspects(design, []) == [0]
}
