import ./kit { Sector, crank, frame }

fn outline(design: Kit, clutches: [Bool]) -> List<Text> {
  stages(design, clutches).map(stage => {
    "{stage.members} from {stage.inputs}{if stage.is_tangle { " in a tangle" } else { "" }}"
  })
}

test "a main ratchet is a gate, a scene is one stage, and a braked wheel is another" {
  var design = Kit()
  [drive, scene, driver, wheel] = [design.shaft(), design.shaft(), design.shaft(), design.shaft()]
  design.ratchet("click", crank, drive)
  _ = design.clutch("scene", drive, scene)
  design.mesh("mesh", scene.gear(10), driver.gear(20))
  design.intermittent("index", driver.gear(10), Sector { first: 1, teeth: 2 }, wheel.gear(10))
  _ = design.clutch("brake", wheel, frame)

  expect outline(design, [false, true]) == ["[] from []", "[2] from [0]"]
  expect outline(design, [true, each(false, true)])
    == ["[] from []", "[2] from [0]", "[3, 4] from [2]", "[5] from [4]"]
}

test "a ratchet's wheel that a differential can drag ahead is in a tangle" {
  var design = Kit()
  [wheel, mirror, carrier] = [design.shaft(), design.shaft(), design.shaft()]
  design.ratchet("click", crank, wheel)
  design.mesh("mirror", crank.gear(60), mirror.gear(10))
  design.differential("sum", wheel, mirror, carrier)

  expect outline(design, []) == ["[3] from [0]", "[2, 4] from [0, 3] in a tangle"]
}

test "a gearbox is a tangle only in neutral, and a ring that's held is in no stage" {
  var design = Kit()
  [ring, arm, drive] = [design.shaft(), design.shaft(), design.shaft()]
  design.planetary("gearbox", crank.gear(20), ring.gear(40), arm)
  _ = (design.clutch("band", ring, frame), design.clutch("direct", ring, arm))
  design.ratchet("click", arm, drive)

  expect outline(design, [true, false]) == ["[] from []", "[3] from [0, 2]", "[4] from [3]"]
  expect outline(design, [false, true]) == ["[] from []", "[2, 3] from [0]", "[4] from [3]"]
  expect outline(design, [false, false]) == ["[] from []", "[2, 3, 4] from [0] in a tangle"]
}

test "the wheels of a two-way winder are one gate while they're clutched together" {
  var design = Kit()
  [back, ahead, astern, idler] = [design.shaft(), design.shaft(), design.shaft(), design.shaft()]
  design.mesh("back", crank.gear(20), back.gear(20))
  design.ratchet("ahead", crank, ahead)
  design.ratchet("astern", back, astern)
  _ = (design.clutch("both ways", ahead, astern), design.clutch("scene", ahead, idler))

  expect outline(design, [true, true]) == ["[2] from [0]", "[3, 4] from [0, 2]", "[5] from [3]"]
}
