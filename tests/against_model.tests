import clockwork { Fraction }
import random
import ./builders { Built, number_of }
import ./designs { Design }
import ./generators {
  random_adder, random_crowd, random_design, random_knot, random_steering, random_toy, random_tree,
}
import ./model { Change, Ending, Model, Motion }
import ./ratio { Ratio }

fn plain(fraction: Fraction) -> Ratio {
  Ratio { top: fraction.numerator(), bottom: fraction.denominator() }
}

// How a run's last turn ended, whether any began with a choice of motions or a loose shaft or ended
// in chatter, all that trips changed, and what came of each setting by hand.
data Run {
  ending: Ending = :finished,
  had_choice: Bool = false,
  had_loose: Bool = false,
  had_chatter: Bool = false,
  changes: List<Change> = [],
  settings: List<Setting> = [],
}

// A setting moves some number of shafts, or it's refused at the start or on the way.
type Setting = moved(Int) | held | stopped | chattered

fn compare_small(seed: Int) -> Run {
  var rng = random.new(seed)
  shaft_count = 3 + rng.below(4)
  design = random_design(edit rng, shaft_count)
  compare_runs(design, edit rng)
}

fn forecast(edit built: Built, direction: Int) -> Motion? {
  motion = built.machine.forecast(if direction > 0 { :forward } else { :backward }) catch _ {
    return none
  }

  Motion {
    speeds: built.shafts.map(shaft => plain(motion.speed(shaft))),
    loose: motion.loose_shafts()
      .map(shaft => Int(built.shafts.find(shaft) else panic("it's there"))),
  }
}

fn turn(edit built: Built, ticks: Int) -> (Ending, List<Int>) {
  built.machine.turn(ticks) catch jam {
    parts = jam.parts.map(number_of)
    return (if jam.cause == :conflict { :jammed } else { :chattering }, parts)
  }

  (:finished, [])
}

fn strikes(edit built: Built) -> List<(Int, Ratio)> {
  built.machine.take_strikes().map(strike => (Int(strike.bell.number), plain(strike.crank_angle)))
}

fn changes(edit built: Built, design: Design) -> List<Change> {
  built.machine.take_changes().map(change => Change {
    trip: number_of(change.trip) - design.parts.size,
    clutch: design.clutches().first_where(part => built.clutches[part] == change.clutch)
      else panic("it's there"),
    is_engaged: change.is_engaged,
    crank_angle: plain(change.crank_angle),
  })
}

// Sets any shaft but the crank and the frame, and brings the model to the same angles.
fn compare_setting(edit built: Built, edit model: Model, edit rng: random.Rng) -> Setting {
  shaft = 2 + rng.below(built.shafts.size - 2)
  (sign, size) = (2 * rng.below(2) - 1, Fraction(1 + rng.below(4), 7 + 5 * rng.below(2)))
  refusal = built.set(shaft, built.angles()[shaft].add(size.mul(Fraction(sign))))
  expect strikes(edit built).is_empty() and built.machine.take_changes().is_empty()
  expect built.engaged() == model.engaged

  (before, start) = (model.angles, model.in_hand(shaft))
  model.angles = built.angles().map(plain)
  if refusal is none {
    wanted = model.in_hand(shaft)
    expect start.could_end(sign, plain(size), :finished, end => end == wanted)
    return :moved(List.filled_by(before.size, at => Int(before[at] != model.angles[at])).sum())
  }

  expect model.angles == before
  some(:conflict(names)) = refusal else return :chattered

  // With the crank held, the named parts stop it somewhere, and wouldn't without any one of them.
  blamed = names.map(number_of)
  holder = start.design.parts.size - 1
  expect blamed == model.parts_in_play().filter(part => blamed.has(part))
  expect start.could_end(sign, plain(size), :jammed, end => {
    end.motions(blamed + [holder], sign).is_empty() and blamed.all(left_out => {
      not end.motions(blamed.filter(part => part != left_out) + [holder], sign).is_empty()
    })
  })

  if start.motions(start.parts_in_play(), sign).is_empty() { :held } else { :stopped }
}

fn compare_runs(design: Design, edit rng: random.Rng, settings_per_turn: Int = 0) -> Run {
  var built = Built(design, ticks_per_turn: 5), model = Model(design), run = Run {}
  for _ in 0..6 {
    // Trips are mostly left to work the clutches by themselves.
    if design.trips.is_empty() or rng.below(4) == 0 { model.engaged = built.shift(edit rng) }

    for _ in 0..settings_per_turn {
      run.settings.push(compare_setting(edit built, edit model, edit rng))
      if run.settings.last() is some(:moved(_)) { run.ending = :finished }
    }

    ticks = rng.below(15) - 7
    if ticks != 0 and run.ending != :chattering {
      motions = model.motions(model.parts_in_play(), ticks.sign())
      motion = forecast(edit built, ticks.sign())
      expect if motion is some(chosen) { motions.has(chosen) } else { motions.is_empty() }
      run.had_choice = run.had_choice or motions.size > 1
      run.had_loose = run.had_loose or motion?.loose.is_empty() == false
    }

    // Choices multiply, so the model follows a copy of the machine a tick at a time.
    start = built.angles()[0]
    var stepped = copy built, heard = List<(Int, Ratio)>(), listed = List<Change>()
    for _ in 0..ticks.abs() {
      (ending, _) = turn(edit stepped, ticks.sign())
      reached = Model {
        design,
        angles: stepped.angles().map(plain),
        engaged: stepped.engaged(),
        strikes: strikes(edit stepped),
        changes: changes(edit stepped, design),
      }

      expect model.could_end(ticks.sign(), Ratio(1, 5), ending, end => end == reached)
      heard += reached.strikes
      listed += reached.changes
      model = reached
      if ending != :finished { break }
    }

    (ending, blamed) = turn(edit built, ticks)
    expect built.angles().map(plain) == model.angles and strikes(edit built) == heard
    expect built.engaged() == model.engaged and changes(edit built, design) == listed
    run.changes += listed
    expect (ending == :finished) == (stepped.angles()[0] == start.add(Fraction(ticks, 5)))
    if ticks != 0 { run.ending = ending }
    if ending == :chattering { run.had_chatter = true }
    if ending != :jammed { continue }

    // The parts that are named jam by themselves, and would turn without any one of them.
    parts = model.parts_in_play()
    expect blamed.all(part => parts.has(part)) and model.motions(blamed, ticks.sign()).is_empty()
    for left_out in blamed {
      expect not model.motions(blamed.filter(part => part != left_out), ticks.sign()).is_empty()
    }
  }

  run
}

test "angles, strikes, jams and forecasts agree with the plain model" (seed: Int) {
  _ = compare_small(seed)
}

fn any_least_teeth(edit rng: random.Rng) -> Int {
  rng.choice([2, 8, 90, 1 << 20, 1 << 40]) else panic("there are some")
}

test "larger tangles, with short and long numbers, agree with the model" (seed: Int) {
  var rng = random.new(seed)
  (shaft_count, least_teeth) = (5 + rng.below(8), any_least_teeth(edit rng))
  design = random_design(edit rng, shaft_count, least_teeth)
  _ = compare_runs(design, edit rng)
}

test "branching mechanisms agree with the model" (seed: Int) {
  var rng = random.new(seed)
  (shaft_count, least_teeth) = (5 + rng.below(12), any_least_teeth(edit rng))
  design = random_tree(edit rng, shaft_count, least_teeth)
  _ = compare_runs(design, edit rng)
}

test "a few wheels that differentials add up agree with the model" (seed: Int) {
  var rng = random.new(seed)
  wheel_count = 1 + rng.below(2)
  design = random_adder(edit rng, wheel_count)
  _ = compare_runs(design, edit rng)
}

fn compare_steering(seed: Int) -> Run {
  var rng = random.new(seed)
  design = random_steering(edit rng)
  compare_runs(design, edit rng)
}

test "where sectors leave a choice, the machine takes one of the model's ways" (seed: Int) {
  _ = compare_steering(seed)
}

test "a shaft that's held only by a sector that has stalled on its edge is loose" {
  _ = compare_steering(seed: 163696)
}

test "more than 31 intermittent wheels agree with the model" {
  set_time_limit(120s)
  var rng = random.new(each(1, 2))
  design = random_crowd(edit rng, wheel_count: 34)
  _ = compare_runs(design, edit rng)
}

test "the random mechanisms include plenty that turn, jam, leave a choice and have loose shafts" {
  set_time_limit(120s)
  runs = List.filled_by(200, compare_small)
  expect runs.count(run => run.ending == :finished) >= 80
  expect runs.count(run => run.ending == :jammed) >= 20

  steered = List.filled_by(40, compare_steering)
  expect steered.count(run => run.had_choice) >= 10
  expect steered.count(run => run.had_loose) >= 10
}

fn compare_toy(seed: Int) -> Run {
  var rng = random.new(seed)
  design = random_toy(edit rng)
  compare_runs(design, edit rng)
}

test "toys with trips agree with the model, as do their clutches and changes" (seed: Int) {
  _ = compare_toy(seed)
}

test "the random toys include plenty whose trips act, act together, jam and chatter" {
  set_time_limit(120s)
  runs = List.filled_by(100, compare_toy).filter(run => not run.changes.is_empty())
  expect runs.count(run => run.ending == :finished) >= 20
  expect runs.count(run => run.ending == :jammed) >= 20
  expect runs.count(run => run.had_chatter) >= 2
  expect runs.count(run => {
    (run.changes.size - 1).any_below(at => {
      run.changes[at].crank_angle == run.changes[at + 1].crank_angle
    })
  }) >= 10
}

fn compare_posed(seed: Int) -> Run {
  var rng = random.new(seed)
  (shaft_count, least_teeth) = (4 + rng.below(5), any_least_teeth(edit rng))
  design = match rng.below(4) {
    0 => random_toy(edit rng)
    1 => random_tree(edit rng, shaft_count, least_teeth)
    2 => random_knot(edit rng, shaft_count, least_teeth)
    else => random_design(edit rng, shaft_count, least_teeth)
  }

  compare_runs(design, edit rng, settings_per_turn: 2)
}

test "settings by hand, their refusals and the turns after them agree with the model" (seed: Int) {
  _ = compare_posed(seed)
}

test "the random settings include plenty that take others along, are held and stop on the way" {
  set_time_limit(120s)
  settings = List.filled_by(100, compare_posed).flat_map(run => run.settings)
  expect settings.count(setting => setting is :moved(count) and count > 1) >= 100
  expect settings.count(setting => setting == :held) >= 100
  expect settings.count(setting => setting == :stopped) >= 3
  expect settings.count(setting => setting == :chattered) <= 3
}

// Compares what's locked now, and returns the parts that lock each shaft.
fn compare_locks(design: Design, built: Built, engaged: [Int]) -> List<List<Int>> {
  model = Model { design, angles: built.angles().map(plain) }
  counted = List.filled_by(design.parts.size, part => part).filter(part => {
    model.counts(part) and (design.parts[part] is not :clutch(_, _) or engaged.has(part))
  })

  locked = model.locked(counted, [0] + List.filled_by(design.shaft_count - 2, nth => 2 + nth))
  expect built.machine.locked_shafts() == locked.map(shaft => built.shafts[shaft])

  List.filled_by(design.shaft_count, shaft => {
    names = built.machine.locking_parts(built.shafts[shaft])
    parts = names.map(number_of)
    expect parts.is_empty() != locked.has(shaft)

    // They all count, come in order, lock it by themselves, and wouldn't without any one of them.
    expect parts == counted.filter(part => parts.has(part))
    if locked.has(shaft) { expect model.locked(parts, [shaft]) == [shaft] }
    for left_out in parts {
      expect model.locked(parts.filter(part => part != left_out), [shaft]).is_empty()
    }

    parts
  })
}

// Whether a run had a lock while the crank turned, one with two ratchets, and one with a sector.
data Locks { was_hidden: Bool = false, had_ratchets: Bool = false, had_sector: Bool = false }

fn compare_locks_in_a_run(seed: Int) -> Locks {
  var rng = random.new(seed)
  (shaft_count, least_teeth) = (4 + rng.below(6), any_least_teeth(edit rng))
  design = if rng.below(3) == 0 {
    random_design(edit rng, shaft_count, least_teeth)
  } else {
    random_knot(edit rng, shaft_count, least_teeth)
  }

  var built = Built(design, ticks_per_turn: 12), seen = Locks {}
  for _ in 0..4 {
    engaged = built.shift(edit rng)
    _ = compare_locks(design, built, engaged)
    has_turned = built.turn((1 + rng.below(12)) * (2 * rng.below(2) - 1)) is none
    for parts in compare_locks(design, built, engaged) {
      if has_turned and not parts.is_empty() { seen.was_hidden = true }
      if parts.count(part => design.parts[part] is :ratchet(_, _)) >= 2 { seen.had_ratchets = true }
      if parts.any(part => design.parts[part] is :intermittent(_)) { seen.had_sector = true }
    }
  }

  seen
}

test "a shaft is locked exactly when the model can't turn it, by parts with no bystander" (
  seed: Int,
) {
  _ = compare_locks_in_a_run(seed)
}

test "locks agree with the model in the settings that trips leave" (seed: Int) {
  var rng = random.new(seed)
  design = random_toy(edit rng)
  var built = Built(design, ticks_per_turn: 12)
  for _ in 0..3 {
    _ = built.turn(rng.below(16) - 3)
    _ = compare_locks(design, built, built.engaged())
  }
}

test "locks agree with the model at the angles that a hand leaves" (seed: Int) {
  var rng = random.new(seed)
  shaft_count = 4 + rng.below(6)
  design = random_knot(edit rng, shaft_count, least_teeth: 2)
  var built = Built(design, ticks_per_turn: 12)
  for _ in 0..3 {
    _ = built.set(2 + rng.below(shaft_count - 2), Fraction(rng.below(49) - 24, 12))
    engaged = built.shift(edit rng)
    _ = compare_locks(design, built, engaged)
  }
}

test "the random locks include plenty that don't jam, and that have ratchets or sectors" {
  set_time_limit(120s)
  runs = List.filled_by(100, compare_locks_in_a_run)
  expect runs.count(run => run.was_hidden) >= 25
  expect runs.count(run => run.had_ratchets) >= 8
  expect runs.count(run => run.had_sector) >= 8
}
