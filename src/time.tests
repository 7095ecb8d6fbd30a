import ./whole { Positive }

// Makes short, long and far times, and pairs that are very close together.
fn time_from(top: Int, bottom: Positive, nudge: Positive?) -> Fraction {
  ticks = Fraction(top, bottom)
  if nudge is some(size) { ticks.add(Fraction(1, size)) } else { ticks }
}

test "times keep their value and their order" (top: Int, bottom: Positive, nudges: [Positive?; 2]) {
  [first, second] = [time_from(top, bottom, nudges[0]), time_from(top, bottom, nudges[1])]
  expect Time.of(first).ticks() == first
  expect Time.of(first).compare(Time.of(second)) == first.compare(second)
}

test "times that are long before time 0 keep their order too" {
  expect Time.of(Fraction(-(1 << 50))).compare(Time.of(Fraction(-3 << 45))) == -1
}

test "the product of a time and a rate is given just when it's whole" (
  top: u32,
  bottom: u16,
  rate: i32,
) {
  ticks = Fraction(top, 1 + Int(bottom))
  for each_rate in [Int(rate), Int(rate) * (1 + Int(bottom))] {
    expect Time.of(ticks).times(each_rate) == ticks.mul(Fraction(each_rate)).to_int()
  }
}

test "a time just after a tick isn't taken for that tick, and nor is one just before" {
  tick = Fraction(5)
  far = Fraction(1 << 50)
  hair = Fraction(1, each(1 << 20, Int.max_value())).mul(Fraction(1, each(1, Int.max_value())))
  expect Time.of(tick).tick() == 5
  expect Time.of(tick.add(hair)).tick() is none and Time.of(tick.sub(hair)).tick() is none
  expect [tick.sub(hair), tick, tick.add(hair)].map(ticks => Time.of(ticks).tick_before())
    == [4, 4, 5]
  expect [far, far.add(hair)].map(ticks => Time.of(ticks).tick_before() - (1 << 50)) == [-1, 0]
}
