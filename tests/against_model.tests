import clockwork { Fraction }
import random
import ./designs { Design, random_crowd, random_design, random_tree }
import ./model { Ending, Model }
import ./ratio { Ratio }

fn plain(fraction: Fraction) -> Ratio {
  Ratio { top: fraction.numerator(), bottom: fraction.denominator() }
}

fn compare_small(seed: Int) -> Ending {
  var rng = random.new(seed)
  shaft_count = 3 + rng.below(4)
  design = random_design(edit rng, shaft_count)
  compare_runs(design, edit rng)
}

// Runs a mechanism on both, and returns how its last turn ended.
fn compare_runs(design: Design, edit rng: random.Rng) -> Ending {
  var built = design.build(ticks_per_turn: 5), model = Model(design), ending = Ending.finished
  for _ in 0..6 {
    engaged = built.shift(edit rng)
    parts = List
      .filled_by(design.parts.size, part => part)
      .filter(part => design.parts[part] is not :clutch(_, _) or engaged.has(part))

    ticks = rng.below(15) - 7
    ending = model.turn(parts, ticks.sign(), Ratio(ticks.abs(), 5))
    if ending == :undecided { break }

    jam = built.turn(ticks)
    strikes = built.machine.take_strikes()
      .map(strike => (Int(strike.bell.number), plain(strike.crank_angle)))
    expect built.angles().map(plain) == model.angles
    expect strikes == replace(edit model.strikes, [])
    expect (jam is not none) == (ending == :jammed)

    // The parts that are named jam by themselves, and would turn without any one of them.
    blamed = jam else continue
    expect blamed.all(part => parts.has(part)) and model.motions(blamed, ticks.sign()).is_empty()
    for left_out in blamed {
      expect not model.motions(blamed.filter(part => part != left_out), ticks.sign()).is_empty()
    }
  }

  ending
}

test "angles, strikes and jams agree with the plain model" (seed: Int) { _ = compare_small(seed) }

fn any_least_teeth(edit rng: random.Rng) -> Int {
  rng.choice([2, 8, 90, 1 << 20, 1 << 40]) else panic("there are some")
}

test "so do those of larger tangles, with short and long numbers" (seed: Int) {
  var rng = random.new(seed)
  (shaft_count, least_teeth) = (5 + rng.below(8), any_least_teeth(edit rng))
  design = random_design(edit rng, shaft_count, least_teeth)
  _ = compare_runs(design, edit rng)
}

test "so do those of branching mechanisms" (seed: Int) {
  var rng = random.new(seed)
  (shaft_count, least_teeth) = (5 + rng.below(12), any_least_teeth(edit rng))
  design = random_tree(edit rng, shaft_count, least_teeth)
  _ = compare_runs(design, edit rng)
}

test "so do those of more than 31 intermittent wheels" {
  set_time_limit(120s)
  var rng = random.new(each(1, 2, 3))
  design = random_crowd(edit rng, wheel_count: 34)
  _ = compare_runs(design, edit rng)
}

test "the random mechanisms include plenty that turn and plenty that jam" {
  set_time_limit(120s)
  endings = List.filled_by(200, compare_small)
  expect endings.count(ending => ending == :finished) >= 80
  expect endings.count(ending => ending == :jammed) >= 20
}
