// Bells, and which pin will strike each one next.

import ./course { Courses, Grid }
import ./fraction { Fraction }
import ./solver
import ./time { Time }
import ./whole { Whole }

// Bells are numbered from 0, in the order that they were added to their kit.
pub type Bell { pub readonly number: Size }

pub Bell is Equal

internal inline fn Bell.new(number: Size) -> Bell { Bell { number } }

// `crank_angle` is where the crank was at the very moment of the strike.
pub data Strike { bell: Bell, crank_angle: Fraction }

// The pins that strike one hammer. Their angles are in order, from 0 up to 1.
internal data Pins { shaft: Size, angles: List<Fraction> }

internal fn Pins.new(shaft: Size, angles: [Fraction]) -> Pins {
  var in_one_turn = angles.map(angle => angle.fractional_part())
  in_one_turn.sort_with((a, b) => a.compare(b) < 0)
  in_one_turn.dedup()
  Pins { shaft, angles: in_one_turn }
}

// One of a shaft's pins, in a certain turn of that shaft.
internal data Pin { turn: Whole, index: Size }

// `next` is the pin that's coming up, which has to be found again after the shaft has gone
// backward. `grid` is for the crank's angles at its strikes.
internal type Hammer {
  internal readonly next: Pin = Pin { turn: whole.zero, index: 0 },
  is_lost: Bool = true,
  grid: Grid = Grid(),
}

internal fn Hammer.new() -> Hammer { Hammer {} }

// Returns when the next strike after `now` is due. Call it whenever the shaft changes its speed.
internal inline fn Hammer.aim(edit self, pins: Pins, courses: Courses, now: Time) -> Time? {
  heading = courses.heading(pins.shaft)
  if heading < 0 { @is_lost = true }
  if heading <= 0 or pins.angles.is_empty() { return none }

  if @is_lost { @find_pin(pins, courses.angle_at(pins.shaft, now)) }
  @due(pins, courses)
}

fn Hammer.find_pin(edit self, pins: Pins, angle: Fraction) {
  within_turn = angle.fractional_part()
  @next.turn = angle.floor().top()
  @pass(pins, pins.angles.partition_point(pin => pin.compare(within_turn) <= 0))
  @is_lost = false
}

// Moves on to the pin that comes once this many have passed in the turn.
internal inline fn Hammer.pass(edit self, pins: Pins, passed: Size) {
  if passed < pins.angles.size {
    @next.index = passed
  } else {
    @next.index = 0
    @next.turn = @next.turn.add(whole.one)
  }
}

internal inline fn Hammer.due(self, pins: Pins, courses: Courses) -> Time {
  courses.time_at(pins.shaft, @next.turn, pins.angles[@next.index])
}

// Makes the strike that's due now, and moves on to the next pin. Returns the crank's angle.
internal inline fn Hammer.strike(edit self, pins: Pins, courses: Courses, now: Time) -> Fraction {
  @pass(pins, @next.index + 1)
  courses.angle_on(edit @grid, solver.crank, now)
}
