// How a course and its dial stand for the same path, and why a dial reads in its lowest terms.

part of course

spec fn shows(dial: Dial, course: Course) -> Bool {
  opaque

  suit(dial.factors, course.speed) and match course.long {
    none => not dial.is_long
      and dial.is_at_rest == (dial.line.step == 0)
      and is_least(dial.line.start, dial.line.step, dial.line.size, course.speed)
      and course.is_on(dial.line)
    some(long) => dial.is_long
      and not dial.is_at_rest
      and dial.line.step == course.speed.value().sign()
      and is_least(
        long.line.start.value(),
        long.line.step.value(),
        long.line.size.value(),
        course.speed,
      )
      and over(long.line.start.value(), long.line.size.value()) == long.offset.value()
  }
}

spec fn Course.is_on(self, line: Line) -> Bool {
  @start * line.size == line.start * @grid.size and @step * line.size == line.step * @grid.size
}

spec fn Line.path(self) -> Path {
  Path { offset: over(@start, @size), speed: over(@step, @size) }
}

// Whether a line has this speed, and has nothing to cancel.
spec fn is_least(start: Int, step: Int, size: Int, speed: Fraction) -> Bool {
  opaque

  scale = cofactor(speed.bottom().value(), size)
  scale > 0
    and size == speed.bottom().value() * scale
    and step == speed.top().value() * scale
    and is_lowest(start, scale)
}

proof fn is_least_by(start: Int, step: Int, size: Int, scale: Int, speed: Fraction) {
  require scale > 0, size == speed.bottom().value() * scale, step == speed.top().value() * scale
  require is_lowest(start, scale)
  claim is_least(start, step, size, speed)
}

proof fn line_at(start: Int, step: Int, size: Int, top: Int, bottom: Int) {
  spec path = Path { offset: over(start, size), speed: over(step, size) }

  require size > 0, bottom > 0

  claim path.at(over(top, bottom)) == over(start * bottom + step * top, size * bottom)

  rational.times_over(step, size, top, bottom)
  rational.plus_over(start, size, step * top, size * bottom)
  rational.over_equal(
    (start * bottom + step * top) * size,
    size * size * bottom,
    start * bottom + step * top,
    size * bottom,
  )
}

// At a whole tick, only the factors of the speed's denominator can cancel.
proof fn read_line(start: Int, step: Int, size: Int, speed: Fraction, tick: Int) {
  spec (position, bottom) = (start + step * tick, speed.bottom().value())
  spec path = Path { offset: over(start, size), speed: speed.value() }

  require is_least(start, step, size, speed)

  claim size > 0, over(step, size) == speed.value(), step.sign() == speed.value().sign()
  claim path.at(integer(tick)) == over(position, size)
  claim gcd(position, size) == gcd(position, bottom)
  claim divides(bottom, size), divides(gcd(position, size), bottom)
  claim if step == 0 { is_lowest(start, size) }

  scale = cofactor(bottom, size)
  unfold is_least(start, step, size, speed)
  rational.over_equal(step, size, speed.top().value(), bottom)
  line_at(start, step, size, tick, 1)
  divisors.gcd_ignores_multiple(start, scale, speed.top().value() * tick)
  divisors.gcd_ignores_factor(position, scale, bottom)
  divisors.gcd_divides(position, bottom)
  speed.has_parts()
  divisors.gcd_ignores_signs(0, bottom)
}

proof fn read_dial(dial: Dial, course: Course) {
  require shows(dial, course)
  claim suit(dial.factors, course.speed), dial.line.step.sign() == course.speed.value().sign()
  claim dial.is_long == (course.long is not none)
  claim if not dial.is_long {
    dial.line.path() == path_of(course)
      and over(course.step, course.grid.size) == course.speed.value()
  }

  if not dial.is_long {
    read_line(dial.line.start, dial.line.step, dial.line.size, course.speed, 0)
    rational.over_equal(course.start, course.grid.size, dial.line.start, dial.line.size)
    rational.over_equal(course.step, course.grid.size, dial.line.step, dial.line.size)
  }
}

spec fn line_of(dial: Dial, course: Course) -> (Int, Int, Int) {
  match course.long {
    none => (dial.line.start, dial.line.step, Int(dial.line.size))
    some(long) => (long.line.start.value(), long.line.step.value(), long.line.size.value())
  }
}

proof fn read_at_tick(dial: Dial, course: Course, tick: Int) {
  spec (start, step, size) =
    (line_of(dial, course).0, line_of(dial, course).1, line_of(dial, course).2)
  spec (position, bottom) = (start + step * tick, course.speed.bottom().value())

  require shows(dial, course)

  claim size > 0, path_of(course).at(integer(tick)) == over(position, size)
  claim gcd(position, size) == gcd(position, bottom), suit(dial.factors, course.speed)
  claim dial.is_long == (course.long is not none)
  claim if dial.is_at_rest { not dial.is_long and step == 0 and is_lowest(start, size) }
  claim if not dial.is_long {
    bottom <= size
      and dial.factors.are_of(bottom)
      and divides(bottom, size)
      and divides(gcd(position, size), bottom)
  }

  read_dial(dial, course)
  read_line(start, step, size, course.speed, tick)
}

proof fn canceled_by_gcd(a: Int, b: Int, top: Int, bottom: Int) {
  require b > 0, bottom > 0, top * b == a * bottom, is_lowest(top, bottom)
  claim b / bottom == gcd(a, b)

  divisors.divides_other_factor(bottom, top, b)
  common = cofactor(bottom, b)
  divisors.gcd_scales(top, bottom, common)
}

proof fn turned_on_grid(dial: Dial, before: Course, after: Course, scale: Int, time: Rational) {
  spec size = before.grid.size

  require shows(dial, before), before.long is none, after.long is none, after.grid.size == size
  require size == after.speed.bottom().value() * scale,
    after.step == after.speed.top().value() * scale
  require (after.start - before.start) * time.bottom == (before.step - after.step) * time.top

  claim path_of(after) == path_of(before).turned(after.speed.value(), time)

  read_dial(dial, before)
  rational.over_equal(after.step, size, after.speed.top().value(), after.speed.bottom().value())
  rational.over_itself(time)
  line_at(before.start, before.step, size, time.top, time.bottom)
  line_at(after.start, after.step, size, time.top, time.bottom)
  turned = path_of(before).turned(after.speed.value(), time)
  prove path_of(after).at(time) == turned.at(time)
  rational.minus_undoes_plus(turned.offset, turned.speed.times(time))
  rational.minus_undoes_plus(path_of(after).offset, turned.speed.times(time))
}

pub proof fn Courses.angles_follow_speeds(self, from: Rational, to: Rational) {
  spec later = moved(@angles_at(from), @speeds(), to.minus(from))

  claim @angles_at(to) == later

  prove every shaft, path in @paths() { path.at(to) == later[shaft] } by {
    rational.associates(path.offset, path.speed.times(from), path.speed.times(to.minus(from)))
    rational.distributes(from, to.minus(from), path.speed)
    rational.commutes(from, to.minus(from))
    rational.minus_undoes_plus(to, from)
  }
}

proof fn Courses.has_shifted(self, before: Courses, distances: [Rational], time: Rational) {
  spec later = moved(before.angles_at(time), distances, integer(1))

  require @paths().size == before.paths().size, distances.size == @paths().size
  require every shaft, path in before.paths() { @paths()[shaft] == path.shifted(distances[shaft]) }

  claim @angles_at(time) == later

  motion.distances_are_kept(before.angles_at(time), distances)
  prove every shaft, path in before.paths() { @paths()[shaft].at(time) == later[shaft] } by {
    rational.swaps(path.offset, distances[shaft], path.speed.times(time))
  }
}
