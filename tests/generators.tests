// Random mechanisms of many kinds.

import random
import ./designs { Cam, Chime, Cog, Design, Index, Part }

// Most shafts hang from an earlier one, so that the crank reaches them. The other parts go
// anywhere, and make loops and jams. Its gears have from `least_teeth` to twice as many.
pub fn random_design(edit rng: random.Rng, shaft_count: Int, least_teeth: Int = 2) -> Design {
  var parts = List<Part>()
  for shaft in 2..shaft_count {
    from = rng.below(shaft)
    driver = if from == 1 { 0 } else { from }
    if rng.below(8) > 0 {
      parts.push(random_part(edit rng, driver, shaft, shaft_count, least_teeth))
    }
  }

  for _ in 0..rng.below(4) {
    from = rng.below(shaft_count)
    to = 1 + rng.below(shaft_count - 1)
    parts.push(random_part(edit rng, from, to, shaft_count, least_teeth))
  }

  rng.shuffle(edit parts)
  bells = List.filled_by(2, _ => {
    Chime { shaft: rng.below(shaft_count), pins: [rng.below(12), rng.below(12)] }
  })

  Design { shaft_count, parts, bells }
}

fn random_part(
  edit rng: random.Rng,
  from: Int,
  to: Int,
  shaft_count: Int,
  least_teeth: Int,
) -> Part {
  a = Cog { shaft: from, teeth: least_teeth + rng.below(least_teeth + 1) }
  b = Cog { shaft: to, teeth: least_teeth + rng.below(least_teeth + 1) }
  match rng.below(7) {
    0 => :mesh(a, b)
    1 => :chain(a, b)
    2 => :planetary(Cog { ..a, shaft: rng.below(shaft_count) }, b, from)
    3 => :clutch(from, to)
    4 => :ratchet(from, to)
    else => {
      first = rng.below(a.teeth)
      kept = 1 + rng.below(a.teeth - 1)
      :intermittent(Index { driver: a, first, kept, wheel: b, is_locked: rng.below(2) == 0 })
    }
  }
}

// Returns a mechanism with a differential on the crank, and extra ratchets and loops, so that some
// of it is often locked while the rest turns.
pub fn random_knot(edit rng: random.Rng, shaft_count: Int, least_teeth: Int) -> Design {
  require shaft_count >= 4

  var parts: List<Part> = [:planetary(Cog { shaft: 2, teeth: 1 }, Cog { shaft: 3, teeth: 1 }, 0)]
  for _ in 0..2 + rng.below(shaft_count) {
    (from, to) = (1 + rng.below(shaft_count - 1), 1 + rng.below(shaft_count - 1))
    parts.push(
      if rng.below(4) == 0 {
        :ratchet(from, to)
      } else {
        random_part(edit rng, from, to, shaft_count, least_teeth)
      }
    )
  }

  rng.shuffle(edit parts)
  Design { shaft_count, parts, bells: [] }
}

// Returns a mechanism that's more like a real toy, in which each shaft hangs from earlier ones, and
// only brakes close a loop. Its gears have from `least_teeth` to twice as many.
pub fn random_tree(edit rng: random.Rng, shaft_count: Int, least_teeth: Int) -> Design {
  var parts = List<Part>(), bells = List<Chime>()
  for shaft in 2..shaft_count {
    from = rng.below(shaft)
    a = Cog { shaft: if from == 1 { 0 } else { from }, teeth: least_teeth + rng.below(least_teeth) }
    b = Cog { shaft, teeth: least_teeth + rng.below(least_teeth) }
    parts.push(match rng.below(9) {
      0 => :mesh(a, b)
      1 | 2 => :chain(a, b)
      3 => :planetary(a, Cog { ..b, shaft: rng.below(shaft) }, shaft)
      4 => :clutch(a.shaft, shaft)
      5 => :ratchet(a.shaft, shaft)
      else => {
        first = rng.below(3) * rng.below(a.teeth)
        kept = 1 + rng.below(a.teeth - 1)
        :intermittent(Index { driver: a, first, kept, wheel: b, is_locked: rng.below(4) > 0 })
      }
    })

    if rng.below(12) == 0 { parts.push(:clutch(shaft, 1)) }
    if rng.below(2) == 0 {
      bells.push(Chime { shaft, pins: List.filled_by(3, _ => rng.below(12)) })
    }
  }

  rng.shuffle(edit parts)
  Design { shaft_count, parts, bells }
}

// Returns a small tangled mechanism with 32 or more locking wheels hung on it. The phases of that
// many take several words, and the tangle's own wheels may be in any of them. None of the added
// wheels starts on an edge.
pub fn random_crowd(edit rng: random.Rng, wheel_count: Int) -> Design {
  shaft_count = 3 + rng.below(4)
  var design = random_design(edit rng, shaft_count)
  for _ in 0..wheel_count {
    from = rng.below(design.shaft_count) * rng.below(2)
    driver = Cog { shaft: if from == 1 { 0 } else { from }, teeth: 20 + rng.below(20) }
    wheel = Cog { shaft: design.shaft_count, teeth: 20 + rng.below(20) }
    (first, kept) = (1 + rng.below(9), 1 + rng.below(9))
    design.parts.push(:intermittent(Index { driver, first, kept, wheel, is_locked: true }))
    design.shaft_count += 1
  }

  design.bells.push(Chime { shaft: design.shaft_count - 1, pins: [0, 11] })
  rng.shuffle(edit design.parts)
  design
}

// Returns two differentials with bare outputs, and sectors between those that start on an edge.
// Their drivers are free to go either way, so there's often a choice of motions.
pub fn random_steering(edit rng: random.Rng) -> Design {
  cogs = List.filled_by(4, nth => Cog { shaft: 2 + nth, teeth: 2 + rng.below(5) })
  var parts: List<Part> = [:planetary(cogs[0], cogs[1], 0), :planetary(cogs[2], cogs[3], 0)]
  for _ in 0..2 + rng.below(2) {
    (driver, wheel) = (cogs[rng.below(4)], Cog { shaft: 2 + rng.below(4), teeth: 1 + rng.below(9) })
    kept = 1 + rng.below(driver.teeth - 1)
    first = -kept * rng.below(2)
    parts.push(:intermittent(Index { driver, first, kept, wheel, is_locked: rng.below(3) == 0 }))
  }

  Design { shaft_count: 6, parts, bells: [Chime { shaft: 2, pins: [0, 1, 7] }] }
}

// Returns a differential on the crank, and free wheels among its shafts that start on an edge.
// Often one driver stalls while another leaves, and then picking again would give a different
// motion.
pub fn random_wavering(edit rng: random.Rng) -> Design {
  var ends = [0, 2, 3]
  rng.shuffle(edit ends)
  cogs = ends.map(shaft => Cog { shaft, teeth: 1 + rng.below(2) })
  var parts: List<Part> = [:planetary(cogs[0], cogs[1], ends[2])]
  for _ in 0..2 + rng.below(2) {
    rng.shuffle(edit ends)
    (driver, wheel) =
      (Cog { shaft: ends[0], teeth: 4 }, Cog { shaft: ends[1], teeth: 1 + rng.below(9) })
    kept = 1 + rng.below(3)
    first = -kept * rng.below(2)
    parts.push(:intermittent(Index { driver, first, kept, wheel, is_locked: false }))
  }

  Design { shaft_count: 4, parts, bells: [] }
}

// Returns differentials that tie shafts 2 and 3 loosely to each other and to the crank. They may be
// fed through a wheel that's on an edge, and a wheel whose idle driver is on one may lock a shaft.
pub fn random_web(edit rng: random.Rng) -> Design {
  var parts = List<Part>(), shafts: List<Int> = [2, 3, 0]
  if rng.below(2) == 0 {
    (driver, wheel) = (Cog { shaft: 0, teeth: 2 }, Cog { shaft: 4, teeth: 2 })
    parts.push(:intermittent(Index { driver, first: 0, kept: 1, wheel, is_locked: true }))
    shafts[2] = wheel.shaft
  }

  if rng.below(2) == 0 {
    (driver, wheel) = (Cog { shaft: 5, teeth: 2 }, Cog { shaft: 6, teeth: 2 })
    parts.push(:intermittent(Index { driver, first: 0, kept: 1, wheel, is_locked: true }))
    shafts.push(wheel.shaft)
  }

  shaft_count = 10 + rng.below(2)
  for added in 7..shaft_count {
    rng.shuffle(edit shafts)
    var ends = [shafts[0], shafts[1], added]
    rng.shuffle(edit ends)
    cogs = ends.map(shaft => Cog { shaft, teeth: 1 + rng.below(3) })
    parts.push(:planetary(cogs[0], cogs[1], ends[2]))
    shafts.push(added)
  }

  rng.shuffle(edit parts)
  Design { shaft_count, parts, bells: [] }
}

// Returns an arm that two sectors rock many times in a turn of the crank, and sectors whose drivers
// rock with it as they creep. No wheel has any effect on its own driver.
pub fn random_rocking(edit rng: random.Rng) -> Design {
  [fast, mirror, arm] = [2, 3, 4]
  rocked = Cog { shaft: arm, teeth: 2 + rng.below(4) }
  var parts: List<Part> = [
    :chain(Cog { shaft: 0, teeth: 20 + rng.below(20) }, Cog { shaft: fast, teeth: 1 }),
    :mesh(Cog { shaft: fast, teeth: 1 }, Cog { shaft: mirror, teeth: 1 }),
  ]

  for shaft in [fast, mirror] {
    driver = Cog { shaft, teeth: 2 }
    parts.push(:intermittent(Index { driver, first: 0, kept: 1, wheel: rocked, is_locked: false }))
  }

  var shaft_count = 5, rocking: List<Int> = [arm]
  for _ in 0..1 + rng.below(3) {
    [slow, driver, wheel] = [shaft_count, shaft_count + 1, shaft_count + 2]
    shaft_count += 3
    from = Cog { shaft: rocking[rng.below(rocking.size)], teeth: 1 + rng.below(3) }
    parts.push(:chain(Cog { shaft: 0, teeth: 1 }, Cog { shaft: slow, teeth: 2 + rng.below(6) }))
    parts.push(:planetary(from, Cog { shaft: slow, teeth: 1 }, driver))
    parts.push(:intermittent(Index {
      driver: Cog { shaft: driver, teeth: 24 },
      first: rng.below(7) - 3,
      kept: 1 + rng.below(23),
      wheel: Cog { shaft: wheel, teeth: 12 + rng.below(24) },
      is_locked: rng.below(2) == 0,
    }))

    rocking.push(wheel)
  }

  rng.shuffle(edit parts)
  Design { shaft_count, parts, bells: [] }
}

// Returns a row of differentials by which the crank pushes on some locked wheels, whose drivers all
// stand on an edge. Going forward, each wheel is kept from giving way, for one reason or another.
pub fn random_adder(edit rng: random.Rng, wheel_count: Int) -> Design {
  [frame, scene] = [Cog { shaft: 1, teeth: 1 }, Cog { shaft: 2, teeth: 3 }]
  var parts: List<Part> = [:ratchet(1, scene.shaft)], shaft_count = 3, sum = 0
  for _ in 0..wheel_count {
    cogs = List.filled_by(4, nth => Cog { shaft: shaft_count + nth, teeth: 2 + rng.below(5) })
    (driver, wheel, rest, feeder) = (cogs[0], cogs[1], cogs[2], cogs[3])
    shaft_count += 4
    parts.push(:planetary(wheel, rest, sum))
    sum = rest.shaft

    // At the end of its teeth, a driver would be turned back into them if nothing held it.
    holder: Part? = match rng.below(5) {
      0 => none
      1 => :mesh(driver, frame)
      2 => :ratchet(1, driver.shaft)
      3 => :chain(scene, driver)
      else =>
        :intermittent(Index { driver: feeder, first: -1, kept: 1, wheel: driver, is_locked: true })
    }

    if holder is some(part) { parts.push(part) }
    first = if holder is none { 0 } else { -rng.below(2) }
    parts.push(:intermittent(Index { driver, first, kept: 1, wheel, is_locked: true }))
  }

  parts.push(:mesh(Cog { shaft: sum, teeth: 1 }, frame))
  rng.shuffle(edit parts)
  Design { shaft_count, parts, bells: [] }
}

// Returns a tree of locking wheels that drive their own sectors from an edge, and each shaft's
// speed as the crank goes forward. Some hang from a differential whose other side is a wheel that
// can't give way, which may be added long after. So a wrong guess at one edge shows only at
// another.
pub fn random_pickups(edit rng: random.Rng, count: Int) -> (Design, List<Int>) {
  var parts = List<Part>(), stops = List<Part>(), speeds: List<Int> = [1, 0], ends: List<Int> = [0]
  (shape, odds) = (rng.below(3), rng.below(3))
  for _ in 0..count {
    from = ends[[0, ends.size - 1, rng.below(ends.size)][shape]]
    (way, wheel, driver) = (speeds[from], speeds.size, speeds.size + 1)
    speeds += [way, -way]
    parts.push(one_way_wheel(driver, wheel, way))
    ends.push(driver)
    if rng.below(2) >= odds {
      parts.push(:chain(Cog { shaft: from, teeth: 1 }, Cog { shaft: wheel, teeth: 1 }))
      continue
    }

    [sun, stop, idle] = [speeds.size, speeds.size + 1, speeds.size + 2]
    speeds += [2 * way, 0, 0]
    parts.push(:chain(Cog { shaft: from, teeth: 2 }, Cog { shaft: sun, teeth: 1 }))
    parts.push(:planetary(Cog { shaft: sun, teeth: 1 }, Cog { shaft: stop, teeth: 1 }, wheel))
    stops.push(one_way_wheel(idle, stop, way))
  }

  parts += stops.reversed()
  match rng.below(3) {
    0 => parts.reverse()
    1 => rng.shuffle(edit parts)
    else => {}
  }

  (Design { shaft_count: speeds.size, parts, bells: [] }, speeds)
}

// Returns a locking wheel whose driver is on an edge, so that it can turn only this way.
fn one_way_wheel(driver: Int, wheel: Int, way: Int) -> Part {
  :intermittent(Index {
    driver: Cog { shaft: driver, teeth: 4 },
    first: if way > 0 { -1 } else { 0 },
    kept: 1,
    wheel: Cog { shaft: wheel, teeth: 4 },
    is_locked: true,
  })
}

// Returns a mechanism of any of several kinds, with trips.
pub fn random_toy(edit rng: random.Rng) -> Design {
  shaft_count = 3 + rng.below(5)
  var design = match rng.below(7) {
    0 | 1 => random_design(edit rng, shaft_count)
    2 => random_steering(edit rng)
    3 | 4 => random_reversing(edit rng)
    else =>
      random_tree(edit rng, shaft_count, least_teeth: if rng.below(4) == 0 { 1 << 40 } else { 2 })
  }

  add_trips(edit design, edit rng)
  design
}

// Adds more clutches, and trips that work any of them. Many pins are at the same angles as each
// other, or as bells' pins and the ends of sectors.
pub fn add_trips(edit design: Design, edit rng: random.Rng) {
  for _ in 0..1 + rng.below(2) {
    (from, to) = (rng.below(design.shaft_count), rng.below(2 * design.shaft_count))
    design.parts.push(:clutch(from, min(to, design.shaft_count)))
    if to >= design.shaft_count { design.shaft_count += 1 }
  }

  clutches = design.clutches()
  for _ in 0..2 + rng.below(4) {
    shaft = rng.below(design.shaft_count) * min(rng.below(3), 1)
    (clutch, step) = (clutches[rng.below(clutches.size)], 1 + rng.below(4))
    engages_at = List.filled_by(rng.below(4), _ => step * (rng.below(12) - 3))
    releases_at = List.filled_by(rng.below(3), _ => step * (rng.below(12) - 3))
    design.trips.insert(rng.below(design.trips.size + 1), Cam {
      shaft,
      clutch,
      engages_at,
      releases_at,
    })
  }
}

// Returns two shafts that trips reverse, each as it comes forward to a pin. They go back more
// slowly or more quickly, so their bounces may die away or grow. One of them may drive a sector.
fn random_reversing(edit rng: random.Rng) -> Design {
  [back, x, y, wheel] = [2, 3, 4, 5]
  var parts: List<Part> = [:clutch(x, 0), :clutch(y, back), :clutch(x, back), :clutch(y, 0)]
  parts.push(:mesh(Cog { shaft: 0, teeth: 2 }, Cog { shaft: back, teeth: 1 + rng.below(4) }))
  if rng.below(2) == 0 {
    (driver, driven) = (Cog { shaft: x, teeth: 12 }, Cog { shaft: wheel, teeth: 5 })
    parts.push(:intermittent(Index {
      driver,
      first: rng.below(4),
      kept: 2,
      wheel: driven,
      is_locked: true,
    }))
  }

  // The crank's trips set x going forward again in each turn, as y's do.
  var trips = List<Cam>()
  for (shaft, pin) in [(x, 1 + rng.below(3)), (y, 0), (0, 1)] {
    for clutch in 0..4 {
      trips.push(
        if (clutch < 2) == (shaft == x) {
          Cam { shaft, clutch, releases_at: [pin] }
        } else {
          Cam { shaft, clutch, engages_at: [pin] }
        }
      )
    }
  }

  rng.shuffle(edit trips)
  Design { shaft_count: 6, parts, bells: [Chime { shaft: x, pins: [1, 2] }], trips }
}

// Returns planetaries that are tied to each other and to the frame in any way. Some of their shafts
// may be left loose, and they may jam.
pub fn random_gearbox(edit rng: random.Rng) -> Design {
  var parts = List<Part>(), shaft_count = 2
  for _ in 0..1 + rng.below(3) {
    from = rng.below(shaft_count)
    var ends = [if from == 1 { 0 } else { from }, shaft_count, shaft_count + 1]
    rng.shuffle(edit ends)
    cogs = ends.map(shaft => Cog { shaft, teeth: 1 + rng.below(4) })
    planetary: Part = :planetary(cogs[0], cogs[1], ends[2])
    parts.push(planetary)
    shaft_count += 2

    // A twin on the same two shafts has a third that's fixed, even if those two are loose.
    if rng.below(4) == 0 {
      to = List.filled_by(shaft_count, shaft => if shaft < shaft_count - 2 {
        shaft_count
      } else {
        shaft
      })

      parts.push(planetary.moved(to))
      shaft_count += 1
    }
  }

  for _ in 0..rng.below(4) {
    a = Cog { shaft: 2 + rng.below(shaft_count - 2), teeth: 1 + rng.below(4) }
    b = Cog { shaft: 2 + rng.below(shaft_count - 2), teeth: 1 + rng.below(4) }
    parts.push(match rng.below(3) {
      0 => :clutch(a.shaft, 1)
      1 => :clutch(a.shaft, b.shaft)
      else => :mesh(a, b)
    })
  }

  rng.shuffle(edit parts)
  Design { shaft_count, parts, bells: [] }
}
