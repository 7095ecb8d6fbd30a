// Times the package on mechanisms that are much larger than a toy, and checks where they end up.

import clockwork { Fraction, Kit, Machine, Sector, Shaft, crank, frame }

// Runs some work that returns whether its result was right, and prints the time for each item.
fn time<E>(title: Str, items: Int, work: fn() -> Bool fails E) fails E {
  start = Clock.monotonic()
  if not work() { panic("a benchmark got the wrong answer") }
  nanoseconds = (Clock.monotonic() - start).float_seconds() * 1e9 / F64(items)
  Console.print("{nanoseconds.to_fixed(1).pad_start(14)} ns  {title}")
}

// Adds a train that steps down and up in turn, and returns its last shaft, which follows the first.
fn add_train(edit kit: Kit, pairs: Int, from: Shaft = crank) -> Shaft {
  var last = from
  for pair in 0..pairs {
    idler = kit.shaft()
    next = kit.shaft()
    kit.mesh("down {pair}", last.gear(12), idler.gear(13 + pair % 50))
    kit.mesh("up {pair}", idler.gear(13 + pair % 50), next.gear(12))
    last = next
  }

  last
}

fn time_long_train() {
  var kit = Kit()
  last = add_train(edit kit, pairs: 500)
  brake = kit.clutch("brake", last, frame)
  var machine = Machine(kit, ticks_per_turn: 360)
  time(
    "solving a train of 1,000 meshes",
    1,
    () => machine.forecast(:forward).speed(last) == Fraction(1),
  )

  time("an ordinary tick of that train", 360_000_000, () => {
    for _ in 0..360_000_000 { machine.turn(1) }
    machine.angle(last) == Fraction(1_000_000)
  })

  time("a tick, and reading an angle", 3_600_000, () => {
    var whole_turns = 0
    for _ in 0..3_600_000 {
      machine.turn(1)
      whole_turns += Int(machine.angle(last).to_int() is not none)
    }

    whole_turns == 10_000
  })

  machine.set_clutch(brake, true)
  time("finding a jam of 1,001 parts", 1, () => {
    machine.turn(1) catch jam { return jam.parts.size == 1001 }
    false
  })
}

fn time_ratchets() {
  var kit = Kit(), last = crank
  for stage in 0..100 {
    next = kit.shaft()
    kit.ratchet("ratchet {stage}", last, next)
    last = next
  }

  brake = kit.clutch("brake", last, frame)
  var machine = Machine(kit, ticks_per_turn: 360)
  time(
    "solving 100 ratchets in a row",
    1,
    () => machine.forecast(:forward).speed(last) == Fraction(1),
  )

  machine.set_clutch(brake, true)
  time("finding a jam of those ratchets", 1, () => {
    machine.turn(1) catch jam { return jam.parts.size == 101 }
    false
  })
}

fn time_counter() {
  var kit = Kit(), drums: List<Shaft> = [crank]
  for place in 1..10 {
    drum = kit.shaft()
    carry = Sector { first: if place % 2 == 1 { 18 } else { 0 }, teeth: 2 }
    kit.intermittent("carry {place}", drums[place - 1].gear(20), carry, drum.gear(20))
    drums.push(drum)
  }

  var machine = Machine(kit, ticks_per_turn: 10)
  time("a turn of a ten-digit counter, with its carries", 1_000_000, () => {
    machine.turn(10_000_000)
    machine.angle(drums[6]) == Fraction(1)
  })
}

fn time_music_box() {
  var kit = Kit()
  barrel = kit.shaft()
  kit.chain("drive", crank.gear(1), barrel.gear(50))
  for note in 0..72 {
    _ = kit.bell(barrel, List.filled_by(25, beat => Fraction(beat * 72 + note, 1800)))
  }

  var machine = Machine(kit, ticks_per_turn: 360)
  time("a strike in a music box of 72 bells", 1_800_000, () => {
    var strikes = 0
    for _ in 0..50_000 {
      machine.turn(360)
      strikes += machine.take_strikes().size
    }

    strikes == 1_800_000
  })
}

// Each figure is started by a cam of its own, and stops itself after one turn.
fn time_trips(figure_count: Int, turns: Int) {
  var kit = Kit(), figures = List<Shaft>()
  fast = kit.shaft()
  kit.chain("step up", crank.gear(70), fast.gear(30))
  for nth in 0..figure_count {
    [cam, figure] = [kit.shaft(), kit.shaft()]
    kit.chain("step down {nth}", crank.gear(10), cam.gear(40))
    go = kit.clutch("go {nth}", fast, figure)
    kit.trip("start {nth}", cam, go, engages_at: [Fraction(nth + 1, 2 * figure_count)])
    kit.trip("stop {nth}", figure, go, releases_at: [Fraction(0)])
    figures.push(figure)
  }

  var machine = Machine(kit, ticks_per_turn: 360)
  time("a change by a trip, among {2 * figure_count} trips", figure_count * turns / 2, () => {
    var changes = 0
    for _ in 0..turns {
      machine.turn(360)
      changes += machine.take_changes().size
    }

    changes == figure_count * turns / 2
      and figures.all(figure => machine.angle(figure) == Fraction(turns, 4))
  })
}

// A figure that's off the crank has a train of its own, and a sector at the end of that.
fn time_settings(pairs: Int, count: Int, turns: Int) {
  var kit = Kit()
  [figure, wheel] = [kit.shaft(), kit.shaft()]
  last = add_train(edit kit, pairs, from: figure)
  kit.intermittent("index", last.gear(20), Sector { first: 10, teeth: 5 }, wheel.gear(20))

  var machine = Machine(kit, ticks_per_turn: 360)
  time("setting a figure of {2 * pairs} meshes on by {turns} turns of a sector", count, () => {
    for nth in 1..=count { machine.set_angle(figure, Fraction(nth * turns)) }
    machine.angle(wheel) == Fraction(-count * turns, 4)
  })
}

// Every digit stands on an edge, and is driven by its own carry.
fn time_setting_back() {
  var kit = Kit()
  lowest = kit.shaft()
  var top = lowest
  for place in 1..40 {
    [pinion, digit] = [kit.shaft(), kit.shaft()]
    carry = Sector { first: 18, teeth: 2 }
    kit.intermittent("carry {place}", top.gear(20), carry, pinion.gear(20))
    kit.mesh("mesh {place}", pinion.gear(20), digit.gear(20))
    top = digit
  }

  var machine = Machine(kit, ticks_per_turn: 360)
  time("setting back a counter of 40 digits by its top one", 1, () => {
    machine.set_angle(top, Fraction(-1, 10))
    machine.angle(lowest) == Fraction(-1, 10)
  })
}

fn main() {
  time_long_train()
  time_ratchets()
  time_counter()
  time_music_box()
  time_trips(figure_count: 1, turns: 1_000_000)
  time_trips(figure_count: 70, turns: 4000)
  time_trips(figure_count: 1000, turns: 4)
  time_settings(pairs: 1, count: 10_000, turns: 1)
  time_settings(pairs: 500, count: 100, turns: 1)
  time_settings(pairs: 1, count: 1, turns: 10_000_000)
  time_setting_back()
}
