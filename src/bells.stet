// Bells, and when each will next be struck.

import ./course { Course }
import ./fraction { Fraction }

// Bells are numbered from 0, in the order that they were added to their kit.
pub type Bell { pub readonly number: Size }

pub Bell is Equal

// `crank_angle` is where the crank was at the very moment of the strike.
pub data Strike { bell: Bell, crank_angle: Fraction }

// The pins that strike one bell. Their angles are in order, from 0 up to 1.
internal data Pins { bell: Bell, shaft: Size, angles: List<Fraction> }

// A pin that's coming up, in a certain turn of its shaft.
data Due { time: Fraction, bell: Size, turn: Fraction, pin: Size }

internal type Bells {
  internal pins: List<Pins> = [],
  queue: Heap<Due> = Heap(),
  struck: List<Strike> = [],
}

internal fn Bells.new() -> Bells { Bells {} }

internal fn Bells.add(edit self, shaft: Size, angles: [Fraction]) -> Bell {
  var in_one_turn = angles.map(angle => angle.fractional_part())
  in_one_turn.sort_with((a, b) => a.compare(b) < 0)
  in_one_turn.dedup()

  bell = Bell { number: @pins.size }
  @pins.push(Pins { bell, shaft, angles: in_one_turn })
  bell
}

// Finds each bell's next strike after `now`. Call it whenever a shaft with pins changes its speed.
internal fn Bells.reschedule(edit self, courses: [Course], now: Fraction) {
  @queue.clear()
  for pins in @pins {
    course = courses[pins.shaft]
    if course.speed.sign() <= 0 or pins.angles.is_empty() { continue }

    angle = course.angle_at(now)
    within_turn = angle.fractional_part()
    passed = pins.angles.partition_point(pin => pin.compare(within_turn) <= 0)
    @queue.push(pins.due(course, angle.floor(), passed), is_sooner)
  }
}

internal fn Bells.are_on(self, shaft: Size) -> Bool { @pins.any(pins => pins.shaft == shaft) }

internal fn Bells.next_strike(self) -> Fraction? { @queue.peek()?.time }

// Records each strike up to and including `time`.
internal fn Bells.ring_until(edit self, time: Fraction, courses: [Course], crank: Course) {
  while @queue.peek() is some(due) and due.time.compare(time) <= 0 {
    pins = @pins[due.bell]
    @struck.push(Strike { bell: pins.bell, crank_angle: crank.angle_at(due.time) })
    next = pins.due(courses[pins.shaft], due.turn, due.pin + 1)
    @queue.replace_first(next, is_sooner)
  }
}

internal fn Bells.take_strikes(edit self) -> List<Strike> { replace(edit @struck, []) }

// Returns the next pin to come up, once `passed` of them have in this turn.
fn Pins.due(self, course: Course, this_turn: Fraction, passed: Size) -> Due {
  (turn, pin) = if passed < @angles.size {
    (this_turn, passed)
  } else {
    (this_turn.add(fraction.one), 0)
  }

  Due { time: course.time_at(turn.add(@angles[pin])), bell: @bell.number, turn, pin }
}

fn is_sooner(a: Due, b: Due) -> Bool { (a.time.compare(b.time), a.bell) < (0, b.bell) }
