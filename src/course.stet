// Where each shaft is at any time, for as long as its speed stays the same.
//
// An angle is `offset + speed * time`. Nothing is added up from tick to tick, so nothing drifts.
//
// A shaft soon has a grid, which is a denominator that suits every offset and speed that it gets.
// On that, a change of speed is integer arithmetic with no gcd. Each such step checks that it's
// exact and that it fits. If not, it's done in Fractions, and the grid is made finer.

part proofs/course

import ./factors { Factors }
import ./fraction { Fraction }
import ./math/divisors { cofactor, divides, gcd, is_lowest }
import ./math/motion { moved }
import ./math/rational { Rational, integer, over }
import ./time { Time }
import ./whole { Positive, Whole }

// A speed in turns for each tick, with the factors of its denominator if that's small.
pub type Speed { pub readonly value: Fraction, factors: Factors }
  claim suit(@factors, @value)

spec fn suit(known: Factors, speed: Fraction) -> Bool {
  if speed.bottom() is :small(bottom) { known.are_of(bottom) } else { true }
}

pub fn Speed.new(take value: Fraction) -> Speed {
  claim result.value == old value

  Speed {
    factors: if value.bottom() is :small(bottom) { Factors.of(bottom) } else { factors.of_one },
    value,
  }
}

// The angles that are whole multiples of 1 / `size`.
pub type Grid { size: Positive = 1, factors: Factors = factors.of_one }
  claim @factors.are_of(@size)

pub fn Grid.new() -> Grid { Grid {} }

fn Grid.of(size: Int) -> Grid { Grid { size, factors: Factors.of(size) } }

// The angle is `(start + step * time) / size`.
data Line { start: Int = 0, step: Int = 0, size: Positive = 1 }
data LongLine { start: Whole, step: Whole, size: Whole }

// A course in its lowest terms, as it's read. Only the speed's factors can cancel at a whole tick.
// If the course is long, the line has only the speed's sign as its step, and it's never at rest.
data Dial {
  line: Line = Line {},
  factors: Factors = factors.of_one,
  is_long: Bool = false,
  is_at_rest: Bool = true,
}

inline fn Dial.of(line: Line, speed: Speed) -> Dial {
  Dial { line, factors: speed.factors, is_at_rest: line.step == 0 }
}

// A course whose numbers don't fit in Ints. The line is in its lowest terms.
data LongCourse { offset: Fraction, line: LongLine }

// `start` and `step` are on the grid, and mean nothing if the course is long.
data Course {
  speed: Fraction = fraction.zero,
  start: Int = 0,
  step: Int = 0,
  grid: Grid = Grid(),
  long: Frozen<LongCourse>? = none,
}

// The dials are kept apart, so that drawing every shaft reads little memory.
pub type Courses { dials: List<Dial>, courses: List<Course> }
  claim @dials.size == @courses.size
  claim every shaft in 0..@dials.size { shows(@dials[shaft], @courses[shaft]) }

// What a course stands for.
pub spec data Path { offset: Rational, speed: Rational }

pub spec fn Path.at(self, time: Rational) -> Rational { @offset.plus(@speed.times(time)) }

pub spec fn Courses.paths(self) -> [Path] {
  opaque

  claim result.size == @courses.size
  claim every shaft in 0..result.size { result[shaft] == path_of(@courses[shaft]) }

  @courses.map(course => path_of(course))
}

pub spec fn Courses.speeds(self) -> [Rational] {
  opaque

  claim result.size == @paths().size
  claim every shaft in 0..result.size { result[shaft] == @paths()[shaft].speed }

  @paths().map(path => path.speed)
}

pub spec fn Courses.angles_at(self, time: Rational) -> [Rational] {
  opaque

  claim result.size == @paths().size
  claim every shaft in 0..result.size { result[shaft] == @paths()[shaft].at(time) }

  @paths().map(path => path.at(time))
}

spec fn path_of(course: Course) -> Path {
  offset = if course.long is some(long) {
    long.offset.value()
  } else {
    over(course.start, course.grid.size)
  }

  Path { offset, speed: course.speed.value() }
}

pub fn Courses.at_rest(shaft_count: Size) -> Courses {
  claim result.paths().size == shaft_count
  claim every path in result.paths() {
    path == Path { offset: rational.zero(), speed: rational.zero() }
  }

  (dial, course) = (Dial {}, Course {})
  proof is_least_by(0, 0, 1, 1, course.speed)
  Courses { dials: List.filled(shaft_count, dial), courses: List.filled(shaft_count, course) }
}

pub inline fn Courses.angle(self, shaft: Size, tick: Int) -> Fraction {
  claim shaft < @paths().size, result.value() == @paths()[shaft].at(integer(tick))

  dial = @dials[shaft]
  proof read_at_tick(dial, @courses[shaft], tick)
  if dial.is_at_rest { return fraction.from_ints(dial.line.start, dial.line.size) }

  if not dial.is_long
      and dial.line.step.checked_mul(tick) is some(moved)
      and dial.line.start.checked_add(moved) is some(position) {
    (top, bottom) =
      dial.factors.cancel(position, dial.line.size, proof_only(@speed(shaft).bottom().value()))
    proof rational.over_equal(top, bottom, position, dial.line.size)
    return fraction.from_ints(top, bottom)
  }

  @long_angle(shaft, tick)
}

fn Courses.long_angle(self, shaft: Size, tick: Int) -> Fraction {
  claim shaft < @paths().size, result.value() == @paths()[shaft].at(integer(tick))

  dial = @dials[shaft]
  proof read_at_tick(dial, @courses[shaft], tick)
  if @courses[shaft].long is some(long) {
    proof rational.identities(long.offset.value())
    proof rational.identities(integer(tick))
    proof rational.identities(@speed(shaft).value())

    if @heading(shaft) == 0 { return long.offset }

    position = long.line.start.add(long.line.step.mul(:small(tick)))
    common = common_factor(position, @speed(shaft).bottom(), dial.factors)
    (top, bottom) = (position.exact_div(common), long.line.size.exact_div(common))
    proof divisors.canceled_is_lowest(
      position.value(),
      long.line.size.value(),
      top.value(),
      bottom.value(),
    )
    proof rational.over_equal(top.value(), bottom.value(), position.value(), long.line.size.value())
    prove @paths()[shaft].at(integer(tick)) == over(position.value(), long.line.size.value())
    return fraction.from_parts(top, bottom)
  }

  line = dial.line
  fraction.ratio(Whole.from_i128(i128(line.step) * tick + line.start), :small(line.size))
}

// Returns the gcd of a number and a denominator, which has these factors if it's small.
fn common_factor(number: Whole, bottom: Whole, known: Factors) -> Whole {
  proved require if bottom is :small(small) { small > 0 and known.are_of(small) }
  claim result.value() == gcd(number.value(), bottom.value())

  if number.to_i128() is some(wide) and bottom is :small(small) {
    remainder = Int(wide % small)
    proof divisors.gcd_divides(remainder, small)
    (_top, rest) = known.cancel(remainder, small, proof_only(small))
    proof canceled_by_gcd(remainder, small, _top, rest)
    return :small(small / rest)
  }

  number.gcd(bottom)
}

fn Courses.offset(self, shaft: Size) -> Fraction {
  claim shaft < @paths().size, result.value() == @paths()[shaft].offset

  if @courses[shaft].long is some(long) { return long.offset }
  proof read_dial(@dials[shaft], @courses[shaft])
  Fraction(@dials[shaft].line.start, @dials[shaft].line.size)
}

pub inline fn Courses.speed(self, shaft: Size) -> read Fraction {
  claim shaft < @paths().size, result.value() == @paths()[shaft].speed

  @courses[shaft].speed
}

// Returns -1, 0 or 1, as the shaft is going backward, is still or is going forward.
pub inline fn Courses.heading(self, shaft: Size) -> Int {
  claim shaft < @paths().size, result == @paths()[shaft].speed.sign()

  dial = @dials[shaft]
  proof read_dial(dial, @courses[shaft])
  dial.line.step.sign()
}

pub fn Courses.angle_at(self, shaft: Size, time: Time) -> Fraction {
  claim shaft < @paths().size, result.value() == @paths()[shaft].at(time.value())

  @offset(shaft).add(@speed(shaft).mul(time.ticks()))
}

// The same, but faster once the caller's grid has come to suit the angles that it asks for.
pub inline fn Courses.angle_on(self, edit grid: Grid, shaft: Size, time: Time) -> Fraction {
  claim shaft < @paths().size, result.value() == @paths()[shaft].at(time.value())

  dial = @dials[shaft]
  if not dial.is_long and position_on(grid, dial.line, time) is some(position) {
    proof read_dial(dial, @courses[shaft])
    proof divisors.gcd_divides(position, grid.size)
    (top, bottom) = grid.factors.cancel(position, grid.size, proof_only(grid.size))
    proof rational.over_equal(top, bottom, position, grid.size)
    return fraction.from_ints(top, bottom)
  }

  angle = @angle_at(shaft, time)
  if not dial.is_long and angle.bottom().lcm(:small(dial.line.size)) is :small(needed) {
    grid = Grid.of(Whole.small(needed).lcm(:small(grid.size)).to_int() else needed)
  }

  angle
}

inline fn position_on(grid: Grid, line: Line, time: Time) -> Int? {
  claim if result is some(position) { over(position, grid.size) == line.path().at(time.value()) }

  scale = try exact_quotient(grid.size, line.size)
  moved = try time.times(try line.step.checked_mul(scale))
  proof {
    (top, bottom) = (time.value().top, time.value().bottom)
    line_at(line.start, line.step, line.size, top, bottom)
    rational.over_itself(time.value())
    rational.over_equal(
      moved + line.start * scale,
      grid.size,
      line.start * bottom + line.step * top,
      line.size * bottom,
    )
  }

  moved.checked_add(try line.start.checked_mul(scale))
}

inline fn exact_quotient(number: Positive, divisor: Positive) -> Int? {
  claim if result is some(quotient) { quotient > 0 and quotient * divisor == number }

  quotient = number / divisor
  if quotient * divisor == number { quotient } else { none }
}

// Returns when a moving shaft gets to the angle `turn + mark`.
pub inline fn Courses.time_at(self, shaft: Size, turn: Whole, mark: Fraction) -> Time {
  claim shaft < @paths().size
  claim @paths()[shaft].at(result.value()) == integer(turn.value()).plus(mark.value())

  dial = @dials[shaft]
  proof read_dial(dial, @courses[shaft])
  if not dial.is_long and short_time_at(dial.line, turn, mark) is some(time) { return time }
  @long_time_at(shaft, turn, mark)
}

inline fn short_time_at(line: Line, turn: Whole, mark: Fraction) -> Time? {
  claim if result is some(time) {
    line.path().at(time.value()) == integer(turn.value()).plus(mark.value())
  }

  (within_turn, parts) = try mark.to_ints()
  target = try (try (try turn.to_int()).checked_mul(parts)).checked_add(within_turn)
  rate = try line.step.checked_mul(parts)
  if rate == 0 or rate == Int.min_value() { return none }

  distance = i128(target) * line.size - i128(line.start) * parts
  (top, bottom) = (if rate < 0 { -distance } else { distance }, rate.abs())
  proof line_at(line.start, line.step, line.size, top, bottom)
  proof rational.plus_over(turn.value(), 1, within_turn, parts)
  proof rational.over_equal(
    line.start * bottom + line.step * top,
    line.size * bottom,
    target,
    parts,
  )
  prove (line.start * bottom + line.step * top) * parts == target * (line.size * bottom)
  Time.of_ratio(top, bottom)
}

fn Courses.long_time_at(self, shaft: Size, turn: Whole, mark: Fraction) -> Time {
  claim shaft < @paths().size
  claim @paths()[shaft].at(result.value()) == integer(turn.value()).plus(mark.value())

  angle = fraction.ratio(turn, whole.one).add(mark)
  ticks = angle.sub(@offset(shaft)).div(@speed(shaft))
  proof {
    path = @paths()[shaft]
    rational.commutes(ticks.value(), path.speed)
    rational.commutes(path.offset, angle.value().minus(path.offset))
    rational.minus_undoes_plus(angle.value(), path.offset)
  }

  Time.of(ticks)
}

// The path that leaves this one at a time, with a new speed.
pub spec fn Path.turned(self, speed: Rational, time: Rational) -> Path {
  opaque

  claim result.speed == speed, result.at(time) == @at(time)

  proof {
    rational.associates(@offset, @speed.minus(speed).times(time), speed.times(time))
    rational.distributes(@speed.minus(speed), speed, time)
    rational.minus_undoes_plus(@speed, speed)
  }

  Path { offset: @offset.plus(@speed.minus(speed).times(time)), speed }
}

// Goes on from where the shaft is now, at a new speed.
pub inline fn Courses.change_speed(edit self, shaft: Size, speed: Speed, now: Time) {
  spec before = (old self).paths()

  claim shaft < before.size
  claim @paths()
    == before.with_item_at(shaft, before[shaft].turned(speed.value.value(), now.value()))
  claim @angles_at(now.value()) == (old self).angles_at(now.value())
  claim @speeds() == (old self).speeds().with_item_at(shaft, speed.value.value())

  if @change_on_grid(shaft, speed, now) is none { @change_off_grid(shaft, speed, now) }
}

// Returns none, and changes nothing, if the new course isn't on the shaft's grid.
inline fn Courses.change_on_grid(edit self, shaft: Size, speed: Speed, now: Time) -> ()? {
  spec before = (old self).paths()

  claim shaft < before.size
  claim @paths()
    == if result is none {
      before
    } else {
      before.with_item_at(shaft, before[shaft].turned(speed.value.value(), now.value()))
    }

  edit course = @courses[shaft]
  spec old_course = course
  if course.long is not none { return none }

  (top, bottom) = try speed.value.to_ints()
  scale = try exact_quotient(course.grid.size, bottom)
  step = try top.checked_mul(scale)
  start = try course.start.checked_add(try now.times(try course.step.checked_sub(step)))
  course.speed = speed.value
  course.start = start
  course.step = step

  (least_start, least_scale) =
    course.grid.factors.cancel_over_divisor(start, scale, proof_only(course.grid.size))
  line = Line { start: least_start, step: top * least_scale, size: bottom * least_scale }
  dial = Dial.of(line, speed)
  proof is_least_by(line.start, line.step, line.size, least_scale, speed.value)
  proof turned_on_grid(@dials[shaft], old_course, course, scale, now.value())
  @dials[shaft] = dial
  ()
}

fn Courses.change_off_grid(edit self, shaft: Size, speed: Speed, now: Time) {
  spec before = (old self).paths()

  claim shaft < before.size
  claim @paths()
    == before.with_item_at(shaft, before[shaft].turned(speed.value.value(), now.value()))

  @set(shaft, @offset(shaft).add(@speed(shaft).sub(speed.value).mul(now.ticks())), speed)
}

// The same path, with its times counted from a later one.
pub spec fn Path.from(self, origin: Rational) -> Path {
  Path { offset: @at(origin), speed: @speed }
}

// Makes this time the new time 0.
pub fn Courses.move_origin(edit self, origin: Fraction) {
  spec before = (old self).paths()

  claim @paths().size == before.size
  claim every shaft, path in before { @paths()[shaft] == path.from(origin.value()) }
  claim @speeds() == (old self).speeds()
  claim @angles_at(rational.zero()) == (old self).angles_at(origin.value()) by {
    prove every path in @paths() { path.at(rational.zero()) == path.offset } by {
      rational.identities(path.speed)
      rational.identities(path.offset)
    }
  }

  for shaft in 0..@dials.size {
    invariant every other, path in before {
      @paths()[other] == if other < shaft { path.from(origin.value()) } else { path }
    }

    proof rational.identities(before[shaft].speed)
    proof rational.identities(before[shaft].offset)
    proof rational.identities(origin.value())
    if @heading(shaft) == 0 { continue }

    proof read_dial(@dials[shaft], @courses[shaft])
    speed = Speed { value: @speed(shaft), factors: @dials[shaft].factors }
    @set(shaft, @offset(shaft).add(speed.value.mul(origin)), speed)
  }
}

spec fn Path.shifted(self, distance: Rational) -> Path {
  Path { offset: @offset.plus(distance), speed: @speed }
}

// Moves each shaft on by a distance, and leaves its speed as it is.
pub fn Courses.shift(edit self, distances: [Fraction]) {
  spec before = (old self).paths()

  proved require distances.size == @paths().size
  claim @speeds() == (old self).speeds()
  claim every time: Rational {
    @angles_at(time) == moved((old self).angles_at(time), fraction.values(distances), integer(1))
  } by {
    @has_shifted(old self, fraction.values(distances), time)
  }

  for shaft, distance in distances {
    invariant every other, path in before {
      @paths()[other] == if other < shaft { path.shifted(distances[other].value()) } else { path }
    }

    proof rational.identities(before[shaft].offset)
    proof rational.identities(distance.value())
    if distance.sign() == 0 { continue }

    proof read_dial(@dials[shaft], @courses[shaft])
    speed = Speed { value: @speed(shaft), factors: @dials[shaft].factors }
    @set(shaft, @offset(shaft).add(distance), speed)
  }
}

fn Courses.set(edit self, shaft: Size, take offset: Fraction, speed: Speed) {
  spec path = Path { offset: (old offset).value(), speed: speed.value.value() }

  claim shaft < (old self).paths().size, @paths() == (old self).paths().with_item_at(shaft, path)

  (dial, course) = set_out(offset, speed, @courses[shaft].grid)
  @dials[shaft] = dial
  @courses[shaft] = course
}

// Returns a course and its dial. The grid includes the old one, if the numbers fit.
inline fn set_out(take offset: Fraction, speed: Speed, old_grid: Grid) -> (Dial, Course) {
  claim shows(result.0, result.1)
  claim path_of(result.1) == Path { offset: (old offset).value(), speed: speed.value.value() }

  line = least_line(offset, speed.value)
  if line.start is :small(start) and line.step is :small(step) and line.size is :small(size) {
    short = Line { start, step, size }
    course = on_finer_grid(short, speed.value, old_grid)
      else Course { speed: speed.value, start, step, grid: Grid.of(size) }
    return (Dial.of(short, speed), course)
  }

  dial = Dial {
    line: Line { step: speed.value.sign() },
    factors: speed.factors,
    is_long: true,
    is_at_rest: false,
  }

  (
    dial,
    Course { speed: speed.value, grid: old_grid, long: Frozen.of(LongCourse { offset, line }) },
  )
}

inline fn least_line(offset: Fraction, speed: Fraction) -> LongLine {
  claim is_least(result.start.value(), result.step.value(), result.size.value(), speed)
  claim result.size.value() > 0, over(result.start.value(), result.size.value()) == offset.value()

  common = offset.bottom().gcd(speed.bottom())
  offset_scale = speed.bottom().exact_div(common)
  scale = offset.bottom().exact_div(common)
  line = LongLine {
    start: offset.top().mul(offset_scale),
    step: speed.top().mul(scale),
    size: offset.bottom().mul(offset_scale),
  }

  proof {
    (top, bottom) = (offset.top().value(), offset.bottom().value())
    offset.has_parts()
    divisors.canceled_is_lowest(bottom, speed.bottom().value(), scale.value(), offset_scale.value())
    divisors.factors_are_lowest(top, scale.value(), 1, common.value())
    divisors.product_is_lowest(top, offset_scale.value(), scale.value())
    is_least_by(line.start.value(), line.step.value(), line.size.value(), scale.value(), speed)
    rational.over_equal(line.start.value(), line.size.value(), top, bottom)
  }

  line
}

// Puts a line on a grid that includes the old one, if the numbers fit.
fn on_finer_grid(line: Line, speed: Fraction, old_grid: Grid) -> Course? {
  claim if result is some(course) {
    course.speed == speed
      and course.long is none
      and course.is_on(line)
      and over(course.start, course.grid.size) == over(line.start, line.size)
  }

  scale = old_grid.size / old_grid.size.gcd(line.size)
  size = try line.size.checked_mul(scale)
  grid = if size == old_grid.size { old_grid } else { Grid.of(size) }
  proof rational.over_equal(line.start * scale, size, line.start, line.size)
  Course {
    speed,
    start: try line.start.checked_mul(scale),
    step: try line.step.checked_mul(scale),
    grid,
  }
}
