import big
import clockwork { Fraction, Jam, Kit, Machine, crank, frame }

test "a clock's hour hand goes round once for twelve turns of its minute hand" {
  var kit = Kit()
  idler = kit.shaft()
  hours = kit.shaft()
  kit.mesh("cannon pinion", crank.gear(10), idler.gear(30))
  kit.mesh("hour wheel", idler.gear(8), hours.gear(32))

  var clock = Machine(kit, ticks_per_turn: 60)
  for _ in 0..12 * 60 { clock.turn(1) }
  expect clock.angle(hours) == Fraction(1) and clock.angle(idler) == Fraction(-4)
  clock.turn(-1)
  expect clock.angle(hours) == Fraction(719, 720)
  expect clock.solutions_kept() == 2
}

test "a differential adds two inputs, and a planetary with a fixed ring reduces" {
  var kit = Kit()
  side = kit.shaft()
  mean = kit.shaft()
  output = kit.shaft()
  kit.chain("chain", crank.gear(10), side.gear(20))
  kit.differential("adder", crank, side, carrier: mean)
  kit.planetary("reducer", sun: mean.gear(12), ring: frame.gear(60), carrier: output)

  var machine = Machine(kit, ticks_per_turn: 1)
  machine.turn(1)
  expect machine.angle(mean) == Fraction(3, 4) and machine.angle(output) == Fraction(1, 8)
  expect machine.angle(frame) == Fraction(0)
}

test "a ratio and a count of turns that are too large for an Int stay exact" {
  var kit = Kit(), last = crank
  for stage in 0..60 {
    next = kit.shaft()
    kit.mesh("stage {stage}", last.gear(7), next.gear(97))
    last = next
  }

  var machine = Machine(kit, ticks_per_turn: 1)
  for ticks in [1, Int.max_value(), Int.max_value(), 1] { machine.turn(ticks) }
  expect machine.angle(last).numerator() == big.Integer.from_int(7).pow(60).shl(64)
  expect machine.angle(last).denominator() == big.Integer.from_int(97).pow(60)
  for _ in 0..2 { machine.turn(Int.min_value()) }
  expect machine.angle(last) == Fraction(0)
}

test "three gears in a ring jam, and nothing moves" {
  var kit = Kit()
  a = kit.shaft()
  b = kit.shaft()
  bystander = kit.shaft()
  kit.mesh("first", crank.gear(20), a.gear(30))
  kit.mesh("bystander", crank.gear(20), bystander.gear(30))
  kit.mesh("second", a.gear(30), b.gear(40))
  kit.mesh("third", b.gear(40), crank.gear(20))

  var machine = Machine(kit, ticks_per_turn: 10)
  machine.turn(0)
  for ticks in [1, 1, -5] {
    expect machine.turn(ticks) fails Jam { parts: ["first", "second", "third"], cause: :conflict }
  }

  expect [crank, a, b, bystander].all(shaft => machine.angle(shaft) == Fraction(0))
}

test "two paths to one shaft turn if they agree, and jam if they're a tooth apart" {
  teeth = each(1_000_000, 1_000_001)
  var kit = Kit()
  output = kit.shaft()
  kit.mesh("small", crank.gear(1), output.gear(2))
  kit.mesh("large", crank.gear(500_000), output.gear(teeth))

  var machine = Machine(kit, ticks_per_turn: 1)
  machine.turn(1) catch jam {
    expect teeth == 1_000_001 and "{jam}" == "the crank is jammed by small, large"
    return
  }

  expect teeth == 1_000_000 and machine.angle(output) == Fraction(-1, 2)
}

test "a ring of a thousand gears turns, and one more jams them all" {
  count = each(1000, 1001)
  var kit = Kit(), last = crank.gear(10)
  for number in 1..count {
    next = kit.shaft().gear(10 + number % 89)
    kit.mesh("mesh {number}", last, next)
    last = next
  }

  kit.mesh("closing mesh", last, crank.gear(10))
  var machine = Machine(kit, ticks_per_turn: 360)
  machine.turn(360_000_000_000) catch jam {
    expect count == 1001 and jam.parts.size == 1001
    return
  }

  expect count == 1000 and machine.angle(last.shaft) == Fraction(-10_000_000_000, last.teeth)
}
