// The toothed part of an intermittent wheel's driver, and where the driver stands against it.

import ./fraction { Fraction }

// These are in the order that a driver goes through them as it turns forward.
pub type Phase = at_start | meshed | at_end | clear

// The teeth are in mesh from the angle `start` to `end`, in every turn of the driver. The start is
// from 0 up to 1, and the end is less than a turn after it.
pub type Arc { pub readonly start: Fraction, pub readonly end: Fraction }

pub fn Arc.new(start: Fraction, span: Fraction) -> Arc {
  Arc { start: start.fractional_part(), end: start.fractional_part().add(span) }
}

fn Arc.span(self) -> Fraction { @end.sub(@start) }

// Returns the same teeth, for a driver whose angles are counted from this one.
pub fn Arc.from(self, angle: Fraction) -> Arc { Arc(start: @start.sub(angle), span: @span()) }

// Where a driver is, as the number of phases since the start of the teeth in its first turn. So
// the even places are edges.
pub type Place { count: Int }

pub Place is Equal

// Returns the place of a driver whose angle is 0.
pub fn Arc.first_place(self) -> Place { @place_at(fraction.zero) }

pub fn Arc.place_at(self, angle: Fraction) -> Place {
  turns = angle.sub(@start)
  turn = turns.floor().to_int() else panic("a driver passes its edges one at a time")
  past_start = turns.fractional_part()
  phase = if past_start.sign() == 0 { 0 } else { 2 + past_start.compare(@span()) }
  Place { count: 4 * turn + phase }
}

pub inline fn Place.phase(self) -> Phase { Phase.all[@count & 3] }

pub inline fn Place.is_edge(self) -> Bool { @count & 1 == 0 }

// Returns the next place forward if `heading` is 1, or backward if it's -1.
pub inline fn Place.next(self, heading: Int) -> Place { Place { count: @count + heading } }

// Returns the first edge that a driver comes to, not counting one that it's on.
pub inline fn Place.next_edge(self, heading: Int) -> Place {
  Place { count: @count + heading * (2 - (@count & 1)) }
}

// An edge's angle is the sum of its turn and its mark.
pub inline fn Place.turn(self) -> Int { @count >> 2 }

pub inline fn Arc.mark(self, edge: Place) -> read Fraction {
  if edge.count & 2 == 0 { @start } else { @end }
}
