// Where each shaft is at any time, for as long as its speed stays the same.
//
// An angle is `offset + speed * time`. Nothing is added up from tick to tick, so nothing drifts.
//
// A shaft soon has a grid, which is a denominator that suits every offset and speed that it gets.
// On that, a change of speed is integer arithmetic with no gcd. Each such step checks that it's
// exact and that it fits. If not, it's done in Fractions, and the grid is made finer.

import ./factors { Factors }
import ./fraction { Fraction }
import ./time { Time }
import ./whole { Positive, Whole }

// A speed in turns for each tick, with the factors of its denominator if that's small.
pub data Speed { value: Fraction, factors: Factors }

pub fn Speed.new(take value: Fraction) -> Speed {
  Speed {
    factors: if value.bottom() is :small(bottom) { Factors.of(bottom) } else { factors.of_one },
    value,
  }
}

// The angles that are whole multiples of 1 / `size`.
pub type Grid { size: Positive = 1, factors: Factors = factors.of_one }

pub fn Grid.new() -> Grid { Grid {} }

fn Grid.of(size: Int) -> Grid { Grid { size, factors: Factors.of(size) } }

// The angle is `(start + step * time) / size`.
data Line { start: Int = 0, step: Int = 0, size: Positive = 1 }
data LongLine { start: Whole, step: Whole, size: Whole }

// A course in its lowest terms, as it's read. Only the speed's factors can cancel at a whole tick.
// If the course is long, the line has only the speed's sign as its step, and it's never at rest.
data Dial {
  line: Line = Line {},
  factors: Factors = factors.of_one,
  is_long: Bool = false,
  is_at_rest: Bool = true,
}

inline fn Dial.of(line: Line, speed: Speed) -> Dial {
  Dial { line, factors: speed.factors, is_at_rest: line.step == 0 }
}

// A course whose numbers don't fit in Ints. The line is in its lowest terms.
data LongCourse { offset: Fraction, line: LongLine }

// `start` and `step` are on the grid, and mean nothing if the course is long.
data Course {
  speed: Fraction = fraction.zero,
  start: Int = 0,
  step: Int = 0,
  grid: Grid = Grid(),
  long: Frozen<LongCourse>? = none,
}

// The dials are kept apart, so that drawing every shaft reads little memory.
pub type Courses { dials: List<Dial>, courses: List<Course> }

pub fn Courses.at_rest(shaft_count: Size) -> Courses {
  Courses { dials: List.filled(shaft_count, Dial {}), courses: List.filled(shaft_count, Course {}) }
}

pub inline fn Courses.angle(self, shaft: Size, tick: Int) -> Fraction {
  dial = @dials[shaft]
  if dial.is_at_rest { return fraction.from_ints(dial.line.start, dial.line.size) }

  if not dial.is_long
      and dial.line.step.checked_mul(tick) is some(moved)
      and dial.line.start.checked_add(moved) is some(position) {
    (top, bottom) =
      dial.factors.cancel(position, dial.line.size, proof_only(@speed(shaft).bottom().value()))
    return fraction.from_ints(top, bottom)
  }

  @long_angle(shaft, tick)
}

fn Courses.long_angle(self, shaft: Size, tick: Int) -> Fraction {
  if @courses[shaft].long is some(long) {
    if @heading(shaft) == 0 { return long.offset }

    position = long.line.start.add(long.line.step.mul(:small(tick)))
    common = common_factor(position, @speed(shaft).bottom(), @dials[shaft].factors)
    return fraction.from_parts(position.exact_div(common), long.line.size.exact_div(common))
  }

  line = @dials[shaft].line
  fraction.ratio(Whole.from_i128(i128(line.step) * tick + line.start), :small(line.size))
}

// Returns the gcd of a number and a denominator, which has these factors if it's small.
fn common_factor(number: Whole, bottom: Whole, known: Factors) -> Whole {
  if number.to_i128() is some(wide) and bottom is :small(small) {
    return :small(small / known.cancel(Int(wide % small), small, proof_only(small)).1)
  }

  number.gcd(bottom)
}

fn Courses.offset(self, shaft: Size) -> Fraction {
  if @courses[shaft].long is some(long) { return long.offset }
  Fraction(@dials[shaft].line.start, @dials[shaft].line.size)
}

pub inline fn Courses.speed(self, shaft: Size) -> read Fraction { @courses[shaft].speed }

// Returns -1, 0 or 1, as the shaft is going backward, is still or is going forward.
pub inline fn Courses.heading(self, shaft: Size) -> Int { @dials[shaft].line.step.sign() }

pub fn Courses.angle_at(self, shaft: Size, time: Time) -> Fraction {
  @offset(shaft).add(@speed(shaft).mul(time.ticks()))
}

// The same, but faster once the caller's grid has come to suit the angles that it asks for.
pub inline fn Courses.angle_on(self, edit grid: Grid, shaft: Size, time: Time) -> Fraction {
  dial = @dials[shaft]
  if not dial.is_long and position_on(grid, dial.line, time) is some(position) {
    (top, bottom) = grid.factors.cancel(position, grid.size, proof_only(grid.size))
    return fraction.from_ints(top, bottom)
  }

  angle = @angle_at(shaft, time)
  if not dial.is_long and angle.bottom().lcm(:small(dial.line.size)) is :small(needed) {
    grid = Grid.of(Whole.small(needed).lcm(:small(grid.size)).to_int() else needed)
  }

  angle
}

inline fn position_on(grid: Grid, line: Line, time: Time) -> Int? {
  scale = try exact_quotient(grid.size, line.size)
  moved = try time.times(try line.step.checked_mul(scale))
  moved.checked_add(try line.start.checked_mul(scale))
}

inline fn exact_quotient(number: Positive, divisor: Positive) -> Int? {
  quotient = number / divisor
  if quotient * divisor == number { quotient } else { none }
}

// Returns when a moving shaft gets to the angle `turn + mark`.
pub inline fn Courses.time_at(self, shaft: Size, turn: Whole, mark: Fraction) -> Time {
  dial = @dials[shaft]
  if not dial.is_long and short_time_at(dial.line, turn, mark) is some(time) { return time }
  @long_time_at(shaft, turn, mark)
}

inline fn short_time_at(line: Line, turn: Whole, mark: Fraction) -> Time? {
  (within_turn, parts) = try mark.to_ints()
  target = try (try (try turn.to_int()).checked_mul(parts)).checked_add(within_turn)
  rate = try line.step.checked_mul(parts)
  if rate == 0 or rate == Int.min_value() { return none }

  distance = i128(target) * line.size - i128(line.start) * parts
  Time.of_ratio(if rate < 0 { -distance } else { distance }, rate.abs())
}

fn Courses.long_time_at(self, shaft: Size, turn: Whole, mark: Fraction) -> Time {
  angle = fraction.ratio(turn, whole.one).add(mark)
  Time.of(angle.sub(@offset(shaft)).div(@speed(shaft)))
}

// Goes on from where the shaft is now, at a new speed.
pub inline fn Courses.change_speed(edit self, shaft: Size, speed: Speed, now: Time) {
  if @change_on_grid(shaft, speed, now) is none { @change_off_grid(shaft, speed, now) }
}

// Returns none, and changes nothing, if the new course isn't on the shaft's grid.
inline fn Courses.change_on_grid(edit self, shaft: Size, speed: Speed, now: Time) -> ()? {
  edit course = @courses[shaft]
  if course.long is not none { return none }

  (top, bottom) = try speed.value.to_ints()
  scale = try exact_quotient(course.grid.size, bottom)
  step = try top.checked_mul(scale)
  start = try course.start.checked_add(try now.times(try course.step.checked_sub(step)))
  course.speed = speed.value
  course.start = start
  course.step = step

  (least_start, least_scale) =
    course.grid.factors.cancel_over_divisor(start, scale, proof_only(course.grid.size))
  line = Line { start: least_start, step: top * least_scale, size: bottom * least_scale }
  @dials[shaft] = Dial.of(line, speed)
  ()
}

fn Courses.change_off_grid(edit self, shaft: Size, speed: Speed, now: Time) {
  @set(shaft, @offset(shaft).add(@speed(shaft).sub(speed.value).mul(now.ticks())), speed)
}

// Makes this time the new time 0.
pub fn Courses.move_origin(edit self, origin: Fraction) {
  for shaft in 0..@dials.size {
    if @heading(shaft) == 0 { continue }
    speed = Speed { value: @speed(shaft), factors: @dials[shaft].factors }
    @set(shaft, @offset(shaft).add(speed.value.mul(origin)), speed)
  }
}

fn Courses.set(edit self, shaft: Size, take offset: Fraction, speed: Speed) {
  common = offset.bottom().gcd(speed.value.bottom())
  offset_scale = speed.value.bottom().exact_div(common)
  line = LongLine {
    start: offset.top().mul(offset_scale),
    step: speed.value.top().mul(offset.bottom().exact_div(common)),
    size: offset.bottom().mul(offset_scale),
  }

  if line.start is :small(start) and line.step is :small(step) and line.size is :small(size) {
    short = Line { start, step, size }
    @dials[shaft] = Dial.of(short, speed)
    @courses[shaft] = on_finer_grid(short, speed.value, @courses[shaft].grid)
      else Course { speed: speed.value, start, step, grid: Grid.of(size) }
  } else {
    @dials[shaft] = Dial {
      line: Line { step: speed.value.sign() },
      factors: speed.factors,
      is_long: true,
      is_at_rest: false,
    }

    @courses[shaft].speed = speed.value
    @courses[shaft].long = Frozen.of(LongCourse { offset, line })
  }
}

// Puts a line on a grid that includes the old one, if the numbers fit.
fn on_finer_grid(line: Line, speed: Fraction, old_grid: Grid) -> Course? {
  scale = old_grid.size / old_grid.size.gcd(line.size)
  size = try line.size.checked_mul(scale)
  Course {
    speed,
    start: try line.start.checked_mul(scale),
    step: try line.step.checked_mul(scale),
    grid: if size == old_grid.size { old_grid } else { Grid.of(size) },
  }
}
