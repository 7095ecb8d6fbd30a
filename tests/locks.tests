// Trains that can't turn, whether or not the crank needs them to.

import clockwork { Fraction, Jam, Kit, Machine, Sector, Shaft, crank, frame }

fn mesh(edit kit: Kit, name: Str, a: Shaft, b: Shaft) { kit.mesh(name, a.gear(20), b.gear(20)) }

// Makes the crank the carrier of a differential, and returns its two sides.
fn split(edit kit: Kit) -> (Shaft, Shaft) {
  [left, right] = [kit.shaft(), kit.shaft()]
  kit.differential("split", left, right, carrier: crank)
  (left, right)
}

test "a ring on one side of a differential is locked, though the crank turns" {
  is_ring = each(true, false)
  var kit = Kit()
  (a, right) = split(edit kit)
  [b, c, d] = [kit.shaft(), kit.shaft(), kit.shaft()]
  mesh(edit kit, "ab", a, b)
  mesh(edit kit, "bc", b, c)
  if is_ring { mesh(edit kit, "ca", c, a) } else { kit.chain("ca", c.gear(20), a.gear(20)) }
  mesh(edit kit, "cd", c, d)

  var machine = Machine(kit, ticks_per_turn: 1)
  if not is_ring {
    expect machine.locked_shafts().is_empty()
    return
  }

  expect machine.locked_shafts() == [a, b, c, d]
  expect machine.locking_parts(a) == ["ab", "bc", "ca"]
  expect machine.locking_parts(d) == ["ab", "bc", "ca", "cd"]
  expect machine.locking_parts(right).is_empty() and machine.locking_parts(frame).is_empty()
  machine.turn(1)
  expect machine.angle(right) == Fraction(2) and machine.angle(a) == Fraction(0)
}

test "a gearbox is locked while both of its gears are engaged" {
  var kit = Kit()
  (a, _) = split(edit kit)
  [p, q, out] = [kit.shaft(), kit.shaft(), kit.shaft()]
  kit.mesh("slow", a.gear(20), p.gear(40))
  mesh(edit kit, "fast", a, q)
  low = kit.clutch("low", p, out)
  high = kit.clutch("high", q, out)

  var machine = Machine(kit, ticks_per_turn: 1)
  machine.set_clutch(low, true)
  expect machine.locked_shafts().is_empty()
  machine.set_clutch(high, true)
  expect machine.locked_shafts() == [a, p, q, out]
  for shaft in [a, p, q, out] {
    expect machine.locking_parts(shaft) == ["slow", "fast", "low", "high"]
  }

  machine.set_clutch(high, false)
  expect machine.locked_shafts().is_empty()
}

test "a brake locks nothing, whichever end the frame is at" {
  var kit = Kit()
  (a, _) = split(edit kit)
  brake = if each(true, false) {
    kit.clutch("brake", a, frame)
  } else {
    kit.clutch("brake", frame, a)
  }

  var machine = Machine(kit, ticks_per_turn: 1)
  machine.set_clutch(brake, true)
  expect machine.locked_shafts().is_empty() and machine.locking_parts(a).is_empty()
}

test "a wheel that only its rim holds isn't listed as locked" {
  var kit = Kit()
  wheel = kit.shaft()
  kit.intermittent("index", crank.gear(20), Sector { first: 5, teeth: 2 }, wheel.gear(20))
  expect Machine(kit, ticks_per_turn: 1).locked_shafts().is_empty()
}

test "backstops on two meshed gears lock both, and one alone locks neither" {
  var kit = Kit()
  [a, b] = [kit.shaft(), kit.shaft()]
  mesh(edit kit, "pair", a, b)
  kit.ratchet("stop a", frame, a)
  expect Machine(kit, ticks_per_turn: 1).locked_shafts().is_empty()

  kit.ratchet("stop b", frame, b)
  machine = Machine(kit, ticks_per_turn: 1)
  expect machine.locked_shafts() == [a, b]
  for shaft in [a, b] {
    expect machine.locking_parts(shaft) == ["pair", "stop a", "stop b"]
  }
}

test "a sector counts only when it's in mesh and not on an edge" {
  first = each(-1, 0, 1, -5)
  var kit = Kit()
  [a, b] = [kit.shaft(), kit.shaft()]
  kit.chain("belt", a.gear(20), b.gear(20))
  kit.intermittent("index", a.gear(20), Sector { first, teeth: 5 }, b.gear(20))

  machine = Machine(kit, ticks_per_turn: 1)
  if first == -1 {
    expect machine.locked_shafts() == [a, b]
    for shaft in [a, b] { expect machine.locking_parts(shaft) == ["belt", "index"] }
  } else {
    expect machine.locked_shafts().is_empty()
  }
}

test "a ring that has the crank in it is locked, and still jams" {
  var kit = Kit()
  [b, c] = [kit.shaft(), kit.shaft()]
  mesh(edit kit, "ab", crank, b)
  mesh(edit kit, "bc", b, c)
  mesh(edit kit, "ca", c, crank)

  var machine = Machine(kit, ticks_per_turn: 1)
  for _ in 0..2 {
    expect machine.locked_shafts() == [crank, b, c]
    for shaft in [crank, b, c] { expect machine.locking_parts(shaft) == ["ab", "bc", "ca"] }
    expect machine.turn(1) fails Jam { parts: ["ab", "bc", "ca"], cause: :conflict }
  }
}

test "a lock is found promptly in a ring of 1,001 gears, and behind 100 ratchets" {
  var kit = Kit(), last = crank
  for nth in 0..1000 {
    next = kit.shaft()
    mesh(edit kit, "mesh {nth}", last, next)
    last = next
  }

  mesh(edit kit, "closing mesh", last, crank)
  ring = Machine(kit, ticks_per_turn: 1)
  expect ring.locked_shafts().size == 1001 and ring.locking_parts(last).size == 1001

  // The crank can still go backward.
  kit = Kit()
  wheels = List.filled_by(100, _ => kit.shaft())
  for nth, wheel in wheels {
    kit.ratchet("ratchet {nth}", if nth == 0 { crank } else { wheels[nth - 1] }, wheel)
  }

  mesh(edit kit, "fixed gear", wheels[99], frame)
  expect Machine(kit, ticks_per_turn: 1).locked_shafts() == wheels
}
