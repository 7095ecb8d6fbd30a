// Runs the machine beside its plain version, and compares all that a caller can see.

import random
import /bench/display { Display, Layout }
import /tests/builders { Assembled }
import /tests/calls { Forecast, jam_in }
import /tests/designs { Design }
import /tests/generators {
  add_trips, random_crowd, random_design, random_toy, random_tree, random_wavering,
}
import /tests/toys { add_swinging_wheels, dying_bounce }
import ./fraction { Fraction }
import ./kit { Clutch, Kit, Shaft }
import ./machine { Machine }
import ./motions { Jam, Motion }
import ./plain { PlainMachine }
import ./solver { Direction }

data Pair { tuned: Machine, plain: PlainMachine, shafts: List<Shaft> }

fn Pair.new(design: Kit, ticks_per_turn: Int, max_rebounds: Size = 100) -> Pair {
  Pair {
    tuned: Machine(design, ticks_per_turn, max_rebounds),
    plain: PlainMachine(design, ticks_per_turn, max_rebounds),
    shafts: List.filled_by(design.shaft_count, index => Shaft { index }),
  }
}

fn Pair.set_clutch(edit self, clutch: Clutch, is_engaged: Bool) {
  @tuned.set_clutch(clutch, is_engaged)
  @plain.set_clutch(clutch, is_engaged)
}

fn Pair.turn(edit self, ticks: Int) -> ignorable Jam? {
  jam = jam_in(() => @tuned.turn(ticks))
  expect jam == jam_in(() => @plain.turn(ticks))
  expect @shafts.map(shaft => @tuned.angle(shaft)) == @shafts.map(shaft => @plain.angle(shaft))
  expect @tuned.take_strikes() == @plain.take_strikes()
  expect @tuned.take_changes() == @plain.take_changes()
  jam
}

// A refusal isn't passed on, so the two part ways if it changed anything.
fn Pair.set_angle(edit self, shaft: Shaft, angle: Fraction) {
  @tuned.set_angle(shaft, angle) catch _ { return }
  if angle != @plain.angle(shaft) {
    @plain.stand_at(shaft, @shafts.map(other => @tuned.angle(other)))
  }
}

// The work returns the motion that each shaft follows.
fn forecast_of(shafts: [Shaft], work: fn() -> List<Frozen<Motion>> fails Jam) -> Forecast {
  followed = work() catch jam { return :jams(jam) }
  :moves(
    shafts.map(shaft => followed[shaft.index].speed(shaft)),
    shafts.filter(shaft => followed[shaft.index].loose_shafts().has(shaft)),
  )
}

fn Pair.forecast(edit self, direction: Direction) {
  shafts = copy @shafts
  tuned = forecast_of(shafts, () => List.filled(shafts.size, Frozen.of(@tuned.forecast(direction))))
  expect tuned == forecast_of(shafts, () => @plain.forecast(direction))
}

fn play_at_random(
  design: Design,
  edit rng: random.Rng,
  ticks_per_turn: Int,
  uses_hand: Bool = false,
) {
  built = Assembled(design)
  clutches = built.clutches.values()
  var pair = Pair(built.kit, ticks_per_turn, max_rebounds: rng.below(4))
  for clutch in clutches { pair.set_clutch(clutch, rng.below(3) > 0) }
  for _ in 0..30 {
    if uses_hand and rng.below(2) == 0 {
      shaft = pair.shafts[rng.below(pair.shafts.size)]
      turns = pair.tuned.angle(shaft).floor()
      pair.set_angle(shaft, turns.add(Fraction(rng.below(36) - 12, 12)))
    }

    match rng.below(8) {
      0 => if rng.choice(clutches) is some(clutch) {
        pair.set_clutch(clutch, not pair.tuned.is_engaged(clutch))
      }
      1 => pair.forecast(if rng.below(2) == 0 { :forward } else { :backward })
      2 => pair.turn(-rng.below(ticks_per_turn + 1))
      3 | 4 => pair.turn(1)
      else => pair.turn(rng.below(ticks_per_turn + 1))
    }
  }
}

test "small tangled mechanisms agree with the plain machine" (seed: Int) { play_tangled(seed) }

// This one goes another way if its tangle is solved alone.
test "a tangle on an edge, fed by a wheel that's on one too, agrees with the plain machine" {
  play_tangled(seed: -427873671)
}

fn play_tangled(seed: Int) {
  var rng = random.new(seed)
  shaft_count = 3 + rng.below(10)
  design = random_design(edit rng, shaft_count)
  play_at_random(design, edit rng, ticks_per_turn: 1 + rng.below(12))
}

test "branching toys with short and long numbers agree with the plain machine" (seed: Int) {
  var rng = random.new(seed)
  shaft_count = 3 + rng.below(16)
  least_teeth = rng.choice([2, 8, 90, 1 << 10, 1 << 20, 1 << 40]) else panic("there are some")
  design = random_tree(edit rng, shaft_count, least_teeth)
  ticks_per_turn = rng.choice([1, 7, 360, 1 << 35, 1 << 62]) else panic("there are some")
  play_at_random(design, edit rng, ticks_per_turn)
}

test "mechanisms whose phases take two or three words agree with the plain machine" (seed: Int) {
  var rng = random.new(seed)
  wheel_count = 32 + rng.below(40)
  design = random_crowd(edit rng, wheel_count)
  play_at_random(design, edit rng, ticks_per_turn: 7)
}

test "toys with trips, and their chatter, agree with the plain machine" (seed: Int) {
  var rng = random.new(seed)
  design = random_toy(edit rng)
  ticks_per_turn = rng.choice([1, 2, 12, 360]) else panic("there are some")
  play_at_random(design, edit rng, ticks_per_turn)
}

// These don't reverse themselves. One that does can be left with a swing of a few ticks, and then a
// turn has more changes than could ever be listed.
test "branching toys with trips agree with the plain machine when times are long" (seed: Int) {
  var rng = random.new(seed)
  shaft_count = 3 + rng.below(10)
  var design = random_tree(edit rng, shaft_count, least_teeth: 8)
  add_trips(edit design, edit rng)
  play_at_random(design, edit rng, ticks_per_turn: 1 << 62)
}

test "toys set by hand, often onto pins and edges, agree with the plain machine" (seed: Int) {
  var rng = random.new(seed)
  shaft_count = 3 + rng.below(10)
  design = match rng.below(3) {
    0 => random_toy(edit rng)
    1 => random_tree(edit rng, shaft_count, least_teeth: 2)
    else => random_design(edit rng, shaft_count)
  }

  ticks_per_turn = rng.choice([1, 2, 12, 360]) else panic("there are some")
  play_at_random(design, edit rng, ticks_per_turn, uses_hand: true)
}

test "separate groups with a choice of motions agree with the plain machine" (seed: Int) {
  var rng = random.new(seed)
  for _ in 0..10 {
    var design = random_wavering(edit rng)
    _ = design.add_beside(random_wavering(edit rng))
    if rng.below(2) == 0 { add_trips(edit design, edit rng) }
    play_at_random(design, edit rng, ticks_per_turn: 24, uses_hand: true)
  }
}

test "chatter stops the crank where it does in the plain machine, again and again" {
  ticks_per_turn = each(1, 10, 1000)
  var pair = Pair(dying_bounce(), ticks_per_turn, max_rebounds: each(0, 1, 5))
  for _ in 0..3 {
    expect pair.turn(2 * ticks_per_turn)?.cause == :chatter
    pair.forecast(:forward)
    pair.forecast(:backward)
    pair.turn(-1)
  }
}

test "a steady swing that's too small stops the crank where it does in the plain machine" {
  var design = Kit()
  _ = add_swinging_wheels(edit design, kit.crank, teeth: 1 << 20, gearing: 100)
  var pair = Pair(design, ticks_per_turn: 10, max_rebounds: each(5, 100))
  expect pair.turn(1)?.cause == :chatter
  pair.forecast(:forward)
  pair.turn(-1)
}

test "the shop-window display agrees with the plain machine, through a jam and a reversal" {
  set_time_limit(120s)
  window = Display(seed: 1, layout: each(Layout.all))
  var pair = Pair(window.kit, display.ticks_per_turn), jams = 0
  for scene in window.scenes { pair.set_clutch(scene, true) }
  for round in 0..4 {
    pair.set_clutch(window.brakes[round % window.brakes.size], true)
    for _ in 0..4 {
      if pair.turn(11) is none { continue }
      jams += 1
      for brake in window.brakes { pair.set_clutch(brake, false) }
    }

    pair.set_clutch(window.scenes[5 - round], false)
    pair.turn(-3)
    for _ in 0..5 { pair.turn(1) }
  }

  expect jams > 0
}
