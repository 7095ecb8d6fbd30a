// What a machine keeps or forgets changes nothing else that a caller can see.

import clockwork { Change, Clutch, Direction, Fraction, Jam, Machine, Refusal, Shaft, Strike }
import random
import /bench/display { Display }
import ./builders { Assembled }
import ./calls { Forecast, jam_in, refusal_of }
import ./designs { Design }
import ./generators { random_crowd, random_design, random_steering, random_toy, random_tree }

fn forecast(edit machine: Machine, shafts: [Shaft], direction: Direction) -> Forecast {
  motion = machine.forecast(direction) catch jam { return :jams(jam) }
  :moves(shafts.map(shaft => motion.speed(shaft)), motion.loose_shafts())
}

data Outcome { jam: Jam?, angles: List<Fraction>, strikes: List<Strike>, changes: List<Change> }

fn turn(edit machine: Machine, shafts: [Shaft], ticks: Int) -> Outcome {
  jam = jam_in(() => machine.turn(ticks))
  angles = shafts.map(shaft => machine.angle(shaft))
  Outcome { jam, angles, strikes: machine.take_strikes(), changes: machine.take_changes() }
}

// Two machines that get the same calls, but `busy` also forecasts after every turn.
data Twins { busy: Machine, quiet: Machine, shafts: List<Shaft>, limit: Size }

fn Twins.set_clutch(edit self, clutch: Clutch, is_engaged: Bool) {
  @busy.set_clutch(clutch, is_engaged)
  @quiet.set_clutch(clutch, is_engaged)
}

fn Twins.set_angle(edit self, shaft: Shaft, angle: Fraction) {
  expect refusal_of(edit @busy, shaft, angle) == refusal_of(edit @quiet, shaft, angle)
}

// Returns whether they jammed.
fn Twins.turn(edit self, ticks: Int) -> ignorable Bool {
  outcome = turn(edit @busy, @shafts, ticks)
  expect outcome == turn(edit @quiet, @shafts, ticks)
  expect @busy.solutions_kept() <= @limit

  _ = @busy.forecast(:forward) catch _ {}
  expect @busy.solutions_kept() <= @limit
  outcome.jam is not none
}

test "a machine with room for few solutions does the same as one with room for all" (seed: Int) {
  var rng = random.new(seed)
  (shaft_count, limit) = (3 + rng.below(12), 2 + rng.below(4) * rng.below(10))
  design = match rng.below(7) {
    0 => random_crowd(edit rng, wheel_count: shaft_count)
    1 | 2 => random_tree(edit rng, shaft_count, least_teeth: 8)
    3 => random_steering(edit rng)
    else => random_design(edit rng, shaft_count)
  }

  play_twins(design, limit, edit rng)
}

test "with trips, room for few solutions gives the same answers as room for all" (seed: Int) {
  var rng = random.new(seed)
  limit = 2 + rng.below(4) * rng.below(10)
  design = random_toy(edit rng)
  play_twins(design, limit, edit rng)
}

test "under the hand, room for few solutions gives the same answers as room for all" (seed: Int) {
  var rng = random.new(seed)
  limit = 2 + rng.below(4) * rng.below(10)
  design = random_toy(edit rng)
  play_twins(design, limit, edit rng, uses_hand: true)
}

fn play_twins(design: Design, limit: Size, edit rng: random.Rng, uses_hand: Bool = false) {
  built = Assembled(design)
  var twins = Twins {
    busy: Machine(built.kit, ticks_per_turn: 7, max_solutions: limit),
    quiet: Machine(built.kit, ticks_per_turn: 7, max_solutions: 1 << 40),
    shafts: built.shafts,
    limit,
  }

  for _ in 0..20 {
    if rng.choice(built.clutches.values()) is some(clutch) {
      twins.set_clutch(clutch, rng.below(3) > 0)
    }

    if uses_hand {
      shaft = built.shafts[rng.below(built.shafts.size)]
      twins.set_angle(shaft, Fraction(rng.below(36) - 12, 12))
    }

    twins.turn(rng.below(10) - 3)
    direction = Direction.all[rng.below(2)]
    var asked = copy twins.quiet
    expect forecast(edit twins.busy, built.shafts, direction)
      == forecast(edit asked, built.shafts, direction)
  }
}

// test/window.sh compares the forecasts with those of a machine that kept every solution.
test "a forecast after every tick changes nothing in 30 turns of the display" {
  set_time_limit(120s)
  window = Display(seed: 1)
  var twins = Twins {
    busy: window.start(),
    quiet: window.start(),
    shafts: window.shafts,
    limit: 10_000,
  }

  var rng = random.new(1), jams = 0
  for nth in 0..30 {
    cue = window.cue(edit rng, nth)
    if cue.switched_scene is some(scene) {
      twins.set_clutch(scene, not twins.busy.is_engaged(scene))
    }

    if cue.brake is some(brake) { twins.set_clutch(brake, true) }
    back = if cue.goes_back { display.ticks_per_turn / 4 } else { 0 }
    for tick in 0..back + display.ticks_per_turn {
      if not twins.turn(if tick < back { -1 } else { 1 }) { continue }
      jams += 1
      for brake in window.brakes { twins.set_clutch(brake, false) }
    }
  }

  expect jams > 0
}
