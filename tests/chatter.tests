import clockwork { Clutch, Fraction, Jam, Kit, Machine, Refusal, Sector, Shaft, crank }
import random
import ./builders { Assembled }
import ./calls { start }
import ./generators { random_rocking }
import ./toys { add_dying_bounce, add_swinging_wheels, dying_bounce, tiny_swing }

test "wheels that bounce without end stop the crank, until it's reversed" {
  var machine = Machine(dying_bounce(), ticks_per_turn: 10)
  expect machine.turn(10) fails Jam { parts: ["sector 0", "sector 1"], cause: :chatter }

  stopped_at = machine.angle(crank)
  expect machine.turn(1) fails Jam { parts: ["sector 0", "sector 1"], cause: :chatter }
  expect machine.angle(crank) == stopped_at

  machine.turn(-1)
  expect machine.angle(crank) == stopped_at.sub(Fraction(1, 10))
}

test "a wheel that keeps going round doesn't hide chatter, and isn't named in it" {
  var kit = dying_bounce()
  [fast, wheel] = [kit.shaft(), kit.shaft()]
  kit.chain("step up", crank.gear(50), fast.gear(1))
  kit.intermittent("index", fast.gear(10), Sector { first: 0, teeth: 1 }, wheel.gear(10))

  var machine = Machine(kit, ticks_per_turn: 1)
  expect machine.turn(1) fails Jam { parts: ["sector 0", "sector 1"], cause: :chatter }
}

test "a driver that's only fast doesn't chatter" {
  var kit = Kit()
  fast = kit.shaft()
  wheel = kit.shaft()
  kit.chain("step up", crank.gear(1000), fast.gear(1))
  kit.intermittent("index", fast.gear(10), Sector { first: 0, teeth: 1 }, wheel.gear(10))

  var machine = Machine(kit, ticks_per_turn: 1, max_rebounds: 0)
  machine.turn(1)
  machine.turn(-2)
  expect machine.angle(wheel) == Fraction(100)
}

// Adds a driver that rocks with an arm, while a shaft that's geared down from the crank carries it
// slowly forward. Returns the wheel that its sector steps.
fn add_creeping_driver(edit kit: Kit, arm: Shaft, reduction: Int, teeth: Int) -> Shaft {
  [slow, driver, wheel] = [kit.shaft(), kit.shaft(), kit.shaft()]
  kit.chain("creep", crank.gear(1), slow.gear(reduction))
  kit.differential("sum", arm, slow, carrier: driver)
  kit.intermittent("index", driver.gear(teeth), Sector { first: -1, teeth: 8 }, wheel.gear(20))
  wheel
}

// An arm rocks 200 times in each turn of the crank, while a differential carries it slowly past the
// start of a sector. So it spends less and less time outside the teeth, and then stays in them.
test "a driver that rocks as it creeps past an edge doesn't chatter" {
  var kit = Kit()
  [fast, mirror, arm] = [kit.shaft(), kit.shaft(), kit.shaft()]
  kit.chain("step up", crank.gear(200), fast.gear(1))
  kit.mesh("mirror", fast.gear(20), mirror.gear(20))
  kit.intermittent("down", fast.gear(20), Sector { first: 0, teeth: 10 }, arm.gear(40), :free)
  kit.intermittent("up", mirror.gear(20), Sector { first: 0, teeth: 10 }, arm.gear(40), :free)

  wheel = add_creeping_driver(edit kit, arm, reduction: 5, teeth: 16)

  ticks_per_turn = each(1, 360)
  var machine = Machine(kit, ticks_per_turn)
  expect machine.turn(ticks_per_turn) succeeds
  expect machine.angle(wheel) == Fraction(-2, 25)
}

// The limit is far below the number of times that these drivers come back to an edge in the tick.
test "wheels that don't steer their own drivers never chatter, however they rock" (seed: Int) {
  var rng = random.new(seed)
  assembled = Assembled(random_rocking(edit rng))
  var machine = Machine(assembled.kit, ticks_per_turn: 1, max_rebounds: 4)
  for ticks in [2, -4] { expect machine.turn(ticks) succeeds }
}

// Shafts x and y go opposite ways, and whichever comes forward to its pins reverses them both. They
// go back at half speed, so each bounce takes half as long as the last. `between` adds more to the
// kit, after the trips on x and before those on y.
fn bouncing_trips(between: fn(edit Kit, Shaft, Clutch)) -> (Kit, List<Clutch>) {
  var kit = Kit()
  [back, x, y] = [kit.shaft(), kit.shaft(), kit.shaft()]
  kit.mesh("back", crank.gear(20), back.gear(40))
  (xf, yf) = (kit.clutch("xf", x, crank), kit.clutch("yf", y, crank))
  (xb, yb) = (kit.clutch("xb", x, back), kit.clutch("yb", y, back))

  (quarter, zero) = ([Fraction(1, 4)], [Fraction(0)])
  kit.trip("x1", x, xf, releases_at: quarter)
  kit.trip("x2", x, yb, releases_at: quarter)
  kit.trip("x3", x, xb, engages_at: quarter)
  kit.trip("x4", x, yf, engages_at: quarter)
  between(edit kit, x, xf)
  kit.trip("y1", y, xf, engages_at: zero)
  kit.trip("y2", y, yb, engages_at: zero)
  kit.trip("y3", y, xb, releases_at: zero)
  kit.trip("y4", y, yf, releases_at: zero)
  (kit, [xf, yb])
}

fn chatter_in(edit machine: Machine) -> Text {
  machine.turn(1) catch jam {
    expect jam.cause == :chatter
    return jam.parts.join(" ")
  }

  "none"
}

test "trips that bounce without end stop the crank, and their changes are kept" {
  (kit, engaged) = bouncing_trips((edit _, _, _) => {})
  var machine = start(kit, engaged)
  expect chatter_in(edit machine) == "x1 x2 x3 x4 y1 y2 y3 y4"

  stopped_at = machine.angle(crank)
  expect stopped_at.compare(Fraction(499, 1000)) > 0 and stopped_at.compare(Fraction(1, 2)) < 0

  changes = machine.take_changes()
  var to_go = Fraction(1, 4)
  for at, change in changes {
    expect change.trip == "{if at % 8 < 4 { "x" } else { "y" }}{at % 4 + 1}"
    expect change.crank_angle == Fraction(1, 2).sub(to_go)
    if at % 4 == 3 { to_go = to_go.div(Fraction(2)) }
  }

  expect changes.size % 4 == 0 and changes.last()?.crank_angle == stopped_at
  expect chatter_in(edit machine) == "x1 x2 x3 x4 y1 y2 y3 y4"
  expect machine.angle(crank) == stopped_at and machine.take_changes().is_empty()
}

test "trips chatter at the same limit as wheels, and those that bounce together are named together" {
  (kit, engaged) = bouncing_trips((edit _, _, _) => {})
  (limit, names, stopped_at) = each(
    (0, "y1 y2 y3 y4", Fraction(15, 32)),
    (1, "x1 x2 x3 x4 y1 y2 y3 y4", Fraction(63, 128)),
    (2, "x1 x2 x3 x4 y1 y2 y3 y4", Fraction(255, 512)),
  )

  var machine = start(kit, engaged, max_rebounds: limit)
  expect chatter_in(edit machine) == names and machine.angle(crank) == stopped_at
}

test "chatter names wheels and trips in the order added, but no trip that only goes forward" {
  (kit, engaged) = bouncing_trips((edit kit, x, xf) => {
    [turned, wheel, fast] = [kit.shaft(), kit.shaft(), kit.shaft()]
    kit.trip("idle", x, xf, releases_at: [Fraction(1, 4)])
    kit.intermittent("index", x.gear(20), Sector { first: 5, teeth: 5 }, wheel.gear(20))
    kit.chain("step up", crank.gear(50), fast.gear(1))
    spin = kit.clutch("spin", fast, turned)
    kit.trip("fast", fast, spin, engages_at: [Fraction(1, 7)], releases_at: [Fraction(6, 7)])
  })

  var machine = start(kit, engaged)
  expect chatter_in(edit machine) == "x1 x2 x3 x4 idle index y1 y2 y3 y4"
}

test "a trip whose shaft only goes forward doesn't chatter, however often it acts" {
  var kit = Kit()
  [fast, figure] = [kit.shaft(), kit.shaft()]
  kit.chain("step up", crank.gear(1000), fast.gear(1))
  go = kit.clutch("go", fast, figure)
  kit.trip("work", fast, go, engages_at: [Fraction(1, 4)], releases_at: [Fraction(1, 2)])

  var machine = start(kit, engaged: [], max_rebounds: each(0, 100))
  machine.turn(1)
  expect machine.take_changes().size == 2000 and machine.angle(figure) == Fraction(250)
}

test "a trip whose shaft only goes forward doesn't chatter, even if its pins come ever sooner" {
  var kit = Kit()
  figure = kit.shaft()
  go = kit.clutch("go", crank, figure)
  kit.trip(
    "work",
    crank,
    go,
    engages_at: List.filled_by(200, nth => Fraction(-1, 2 * nth + 2)),
    releases_at: List.filled_by(200, nth => Fraction(-1, 2 * nth + 3)),
  )

  var machine = start(kit, engaged: [], max_rebounds: each(0, 100))
  machine.turn(1)
  expect machine.take_changes().size == 400
}

// Adds an arm that reverses itself this far either side of 0. Returns the clutch that starts it.
fn add_swinging_arm(edit kit: Kit, reach: Fraction) -> (Shaft, Clutch) {
  [back, arm, mirror] = [kit.shaft(), kit.shaft(), kit.shaft()]
  kit.mesh("back", crank.gear(20), back.gear(20))
  kit.mesh("mirror", arm.gear(20), mirror.gear(20))
  (up, down) = (kit.clutch("up", crank, arm), kit.clutch("down", back, arm))
  for (shaft, from, to) in [(arm, up, down), (mirror, down, up)] {
    kit.trip("let go", shaft, from, releases_at: [reach])
    kit.trip("take up", shaft, to, engages_at: [reach])
  }

  (arm, up)
}

test "trips that swing an arm steadily don't chatter, however small the swing" {
  var kit = Kit()
  (arm, up) = add_swinging_arm(edit kit, reach: Fraction(1, 4000))
  var machine = start(kit, engaged: [up], max_rebounds: each(1, 100))
  machine.turn(1)
  expect machine.take_changes().size == 4000 and machine.angle(arm) == Fraction(0)
}

test "a driver that a swinging arm rocks as it creeps past an edge doesn't chatter" {
  var kit = Kit()
  (arm, up) = add_swinging_arm(edit kit, reach: Fraction(1, 800))
  wheel = add_creeping_driver(edit kit, arm, reduction: 1000, teeth: 3200)

  var machine = start(kit, engaged: [up], max_rebounds: each(4, 100))
  expect machine.turn(1) succeeds
  expect machine.angle(wheel) == Fraction(-2, 25)
}

test "an arm that swings steadily doesn't hide chatter, and isn't named in it" {
  var kit = dying_bounce()
  (_, up) = add_swinging_arm(edit kit, reach: Fraction(1, 997))
  var machine = start(kit, engaged: [up])
  expect chatter_in(edit machine) == "sector 0 sector 1"
}

test "a driver that trips rock as it creeps past an edge doesn't chatter" {
  var kit = Kit()
  [fast, mirror, arm] = [kit.shaft(), kit.shaft(), kit.shaft()]
  kit.chain("step up", crank.gear(200), fast.gear(1))
  kit.mesh("mirror", fast.gear(20), mirror.gear(20))
  (up, down) = (kit.clutch("up", fast, arm), kit.clutch("down", mirror, arm))
  kit.trip("lower", fast, down, engages_at: [Fraction(0)], releases_at: [Fraction(1, 2)])
  kit.trip("raise", fast, up, engages_at: [Fraction(1, 2)], releases_at: [Fraction(0)])

  wheel = add_creeping_driver(edit kit, arm, reduction: 5, teeth: 16)

  var machine = start(kit, engaged: [down], max_rebounds: 4)
  expect machine.turn(1) succeeds
  expect machine.angle(wheel) == Fraction(-2, 25)
}

test "wheels that bounce without end refuse a setting by hand, by the machine's own limit" {
  var kit = Kit()
  knob = kit.shaft()
  add_dying_bounce(edit kit, input: knob)

  // The crank would get this far before its fifth bounce was too many.
  var cranked = Machine(dying_bounce(), ticks_per_turn: 1, max_rebounds: 5)
  expect cranked.turn(1) fails Jam { cause: :chatter, .. }
  reach = cranked.angle(crank)

  var machine = Machine(kit, ticks_per_turn: 10), touchy = Machine(kit, 10, max_rebounds: 2)
  expect machine.set_angle(knob, Fraction(1)) fails :chatter(["sector 0", "sector 1"])
  expect touchy.set_angle(knob, reach) fails :chatter(["sector 0", "sector 1"])
  expect machine.angle(knob) == Fraction(0)
  machine.set_angle(knob, reach)
}

test "backing out of chatter into a tiny steady swing is chatter too" {
  var machine = Machine(tiny_swing(), ticks_per_turn: 360)
  expect machine.turn(1440) fails Jam { parts: ["c", "e"], cause: :chatter }
  for _ in 0..924 { machine.turn(-1) }
  for _ in 924..1080 { expect machine.turn(-1) fails Jam { cause: :chatter, .. } }
}

test "any wheels that keep bouncing are chatter, by crank or hand, whatever trips look on" (
  seed: Int,
) {
  var rng = random.new(seed), kit = Kit(), engaged = List<Clutch>()
  input = if rng.below(3) == 0 { kit.shaft() } else { crank }
  gearing = (2 * rng.below(2) - 1) * (100 + rng.below(100))
  drivers = add_swinging_wheels(edit kit, input, teeth: 1 << (34 + rng.below(6)), gearing)
  if rng.below(2) == 0 {
    // With the same drag on both drivers, the swing stays steady, and its numbers stay short.
    [twin, mirror, figure] = [kit.shaft(), kit.shaft(), kit.shaft()]
    kit.mesh("twin", drivers[0].gear(1), twin.gear(100))
    kit.mesh("mirror", drivers[1].gear(1), mirror.gear(100))
    go = kit.clutch("go", crank, figure)
    kit.trip("start", drivers[1], go, engages_at: [Fraction(0)])
    kit.trip("stop", mirror, go, releases_at: [Fraction(0)])
  }

  if rng.below(2) == 0 {
    (_, up) = add_swinging_arm(edit kit, reach: Fraction(1, 1 << 33))
    engaged.push(up)
  }

  var machine = start(kit, engaged)
  if input == crank {
    expect chatter_in(edit machine).starts_with("sector 0 sector 1")
  } else {
    expect machine.set_angle(input, Fraction(1)) fails :chatter(["sector 0", "sector 1"])
  }
}

test "wheels whose bounces come ever later, and whose numbers grow with each, are chatter" {
  set_time_limit(5m)
  var kit = Kit()
  drivers = add_swinging_wheels(edit kit, crank, teeth: 1 << 34, gearing: -10)
  fan = kit.shaft()
  kit.mesh("fan", drivers[1].gear(1), fan.gear(10))

  var machine = start(kit, engaged: [])
  expect chatter_in(edit machine) == "sector 0 sector 1"
}

// These drivers come back to their edges about once in a turn for every 4.6 teeth.
test "a steady swing may return 1,000 times in a tick, or ten times max_rebounds" {
  (max_rebounds, thousands) = each((5, 1), (100, 1), (1200, 12))
  var wider = Kit(), narrower = Kit()
  _ = add_swinging_wheels(edit wider, crank, teeth: 4400 * thousands, gearing: 100)
  _ = add_swinging_wheels(edit narrower, crank, teeth: 4800 * thousands, gearing: 100)

  var under = start(wider, engaged: [], max_rebounds), over = start(narrower, [], max_rebounds)
  expect under.turn(2) succeeds
  expect chatter_in(edit over) == "sector 0 sector 1"

  var fine = Machine(narrower, ticks_per_turn: 2, max_rebounds)
  expect fine.turn(4) succeeds
}

test "a driver that trips swing across an edge has no limit" {
  var kit = Kit()
  (arm, up) = add_swinging_arm(edit kit, reach: Fraction(1, 8000))
  wheel = kit.shaft()
  kit.intermittent("index", arm.gear(20), Sector { first: 0, teeth: 5 }, wheel.gear(20))

  var machine = start(kit, engaged: [up])
  expect machine.turn(1) succeeds
  expect machine.take_changes().size == 8000 and machine.angle(wheel) == Fraction(0)
}

test "a jam and a refusal for chatter print the parts and the limit" {
  (jam, refusal) = (Jam { parts: ["c", "e"], cause: :chatter }, Refusal.chatter(["c", "e"]))
  expect "{jam}" == "the crank is stopped by chatter in c, e (over max_rebounds in one tick)"
  expect "{refusal}" == "the shaft is stopped by chatter in c, e (over max_rebounds)"
}
