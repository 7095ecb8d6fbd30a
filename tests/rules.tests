// The rules in NOTES.md, tried on random mechanisms.

import clockwork { Fraction, Jam }
import random
import ./builders { Built }
import ./calls { jam_in }
import ./designs { Cog, Design, Index }
import ./generators { random_crowd, random_design, random_toy, random_tree }

fn teeth_passed(cog: Cog, angles: [Fraction]) -> Fraction {
  angles[cog.shaft].mul(Fraction(cog.teeth))
}

// Returns how many of a driver's kept teeth have gone by, from the start of its sector.
fn kept_teeth_passed(index: Index, angles: [Fraction]) -> Fraction {
  turns = angles[index.driver.shaft].sub(Fraction(index.first, index.driver.teeth))
  in_this_turn = turns.fractional_part().mul(Fraction(index.driver.teeth))
  kept = Fraction(index.kept)
  turns.floor().mul(kept).add(if in_this_turn.compare(kept) < 0 { in_this_turn } else { kept })
}

fn expect_no_slip(design: Design, engaged: [Int], before: [Fraction], after: [Fraction]) {
  moved = List.filled_by(after.size, shaft => after[shaft].sub(before[shaft]))
  expect after[1] == Fraction(0)
  for number, part in design.parts {
    match part {
      :mesh(a, b) => expect teeth_passed(a, after) == teeth_passed(b, after).neg()
      :chain(a, b) => expect teeth_passed(a, after) == teeth_passed(b, after)
      :planetary(sun, ring, carrier) => {
        both = teeth_passed(sun, after).add(teeth_passed(ring, after))
        expect both == after[carrier].mul(Fraction(sun.teeth + ring.teeth))
      }
      :clutch(a, b) => if engaged.has(number) { expect moved[a] == moved[b] }
      :ratchet(driver, wheel) =>
        expect moved[wheel].sign() >= 0 and moved[wheel].compare(moved[driver]) >= 0
      :intermittent(index) => if index.is_locked {
        passed = kept_teeth_passed(index, after).sub(kept_teeth_passed(index, before))
        expect teeth_passed(index.wheel, moved) == passed.neg()
      }
    }
  }
}

test "no tooth drifts, no ratchet runs backward, and a jam moves nothing" (seed: Int) {
  var rng = random.new(seed)
  shaft_count = 3 + rng.below(8)
  design = random_design(edit rng, shaft_count)
  expect_rules_kept(design, edit rng)
}

test "nothing slips, and a jam moves nothing, among more than 31 intermittent wheels" (seed: Int) {
  var rng = random.new(seed)
  wheel_count = 32 + rng.below(40)
  design = random_crowd(edit rng, wheel_count)
  expect_rules_kept(design, edit rng)
}

fn expect_rules_kept(design: Design, edit rng: random.Rng) {
  var built = Built(design, ticks_per_turn: 5)
  for _ in 0..12 {
    engaged = built.shift(edit rng)
    ticks = rng.below(25) - 12
    before = built.angles()
    jam = built.turn(ticks)
    after = built.angles()
    expect_no_slip(design, engaged, before, after)

    if jam is none {
      expect after[0] == before[0].add(Fraction(ticks, 5))
    } else {
      _ = built.machine.take_strikes()
      expect built.turn(ticks) == jam
      expect built.angles() == after and built.machine.take_strikes().is_empty()
    }
  }
}

test "one call of coarse ticks does the same as many calls of fine ones" (seed: Int) {
  var rng = random.new(seed)
  shaft_count = 3 + rng.below(8)
  design = random_design(edit rng, shaft_count)
  var coarse = Built(design, ticks_per_turn: 2), fine = Built(design, ticks_per_turn: 2 * 21)
  for _ in 0..8 {
    var same_rng = copy rng
    expect coarse.shift(edit rng) == fine.shift(edit same_rng)

    ticks = rng.below(11) - 5
    var jam: List<Int>? = none
    for _ in 0..ticks.abs() * 21 { jam = fine.turn(ticks.sign()) }
    expect coarse.turn(ticks) == jam
    expect coarse.angles() == fine.angles()
    expect coarse.machine.take_strikes() == fine.machine.take_strikes()
  }
}

test "with trips, a clutch changes only as is listed, and never slips while it's engaged" (
  seed: Int,
) {
  var rng = random.new(seed)
  design = random_toy(edit rng)
  var built = Built(design, ticks_per_turn: 24)
  _ = built.shift(edit rng)
  for _ in 0..100 {
    (before, engaged) = (built.angles(), built.engaged())
    is_jammed = built.turn(rng.below(5) - 1) is not none
    changes = built.machine.take_changes()
    for number, clutch in built.clutches {
      var is_engaged = engaged.has(number)
      for change in changes.filter(change => change.clutch == clutch) {
        expect change.is_engaged != is_engaged
        is_engaged = change.is_engaged
      }

      expect built.machine.is_engaged(clutch) == is_engaged
    }

    // One that's released just as the turn ends has held all the way.
    sooner = changes.filter(change => change.crank_angle != built.angles()[0])
    held =
      engaged.filter(number => not sooner.any(change => change.clutch == built.clutches[number]))
    expect_no_slip(design, held, before, built.angles())
    if is_jammed { _ = built.shift(edit rng) }
  }
}

test "the size of a tick doesn't change what trips do, short of chatter" (seed: Int) {
  var rng = random.new(seed)
  design = random_toy(edit rng)
  var coarse = Built(design, ticks_per_turn: 2), fine = Built(design, ticks_per_turn: 2 * 18)
  for _ in 0..8 {
    ticks = rng.below(9) - 3
    var jam: Jam? = none
    for _ in 0..ticks.abs() * 18 { jam = jam_in(() => fine.machine.turn(ticks.sign())) }
    coarse_jam = jam_in(() => coarse.machine.turn(ticks))
    if coarse_jam?.cause == :chatter { return }

    expect coarse_jam == jam and coarse.angles() == fine.angles()
    expect coarse.machine.take_strikes() == fine.machine.take_strikes()
    expect coarse.machine.take_changes() == fine.machine.take_changes()
    if jam is not none {
      var same_rng = copy rng
      expect coarse.shift(edit rng) == fine.shift(edit same_rng)
    }
  }
}

fn any_design(edit rng: random.Rng) -> Design {
  shaft_count = 3 + rng.below(8)
  match rng.below(4) {
    0 => random_toy(edit rng)
    1 => random_tree(edit rng, shaft_count, least_teeth: 8)
    2 => random_crowd(edit rng, wheel_count: 34)
    else => random_design(edit rng, shaft_count)
  }
}

test "a setting by hand is exact, slips nothing, and leaves the strikes and changes" (seed: Int) {
  var rng = random.new(seed)
  design = any_design(edit rng)
  var built = Built(design, ticks_per_turn: 5)
  for _ in 0..8 {
    _ = built.turn(rng.below(9) - 2)
    engaged = built.shift(edit rng)
    var before = copy built
    (shaft, angle) = (rng.below(design.shaft_count), Fraction(rng.below(73) - 24, 12))
    if built.set(shaft, angle) is none {
      expect shaft >= 2 and built.angles()[shaft] == angle
    } else {
      expect built.angles() == before.angles()
    }

    expect built.angles()[0] == before.angles()[0] and built.engaged() == engaged
    expect_no_slip(design, engaged, before.angles(), built.angles())

    var after = copy built.machine
    expect after.take_strikes() == before.machine.take_strikes()
    expect after.take_changes() == before.machine.take_changes()
  }
}
