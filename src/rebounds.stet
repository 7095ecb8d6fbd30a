// Notices a mechanism that chatters.
//
// Sectors that steer each other's drivers can bounce ever faster, so that a tick has no end of
// events in it. Speeds are bounded, so then some driver comes back to one edge of its teeth sooner
// and sooner, and in the end no driver has time to advance to another edge. Only that is counted,
// and not a driver that's merely fast, that's rocked by another wheel or that's being wound back
// out of a bounce.

import ./arc { Place }
import ./fraction { Fraction }
import ./time { Time }

// A driver's returns to one edge, within one tick and one spell. `count` is how many came sooner
// than any before, and `shortest_gap` means nothing until there has been one.
data Run {
  edge: Place? = none,
  spell: Int = 0,
  last: Time = Time.at_tick(0),
  shortest_gap: Fraction = fraction.one,
  count: Int = 0,
}

// Ticks are counted from when the machine was built, which was `origin` before time 0. A new spell
// begins whenever any driver comes to an edge other than its last.
pub type Rebounds {
  limit: Size,
  runs: List<Run>,
  origin: Fraction = fraction.zero,
  spell: Int = 0,
  pub readonly are_too_many: Bool = false,
}

pub fn Rebounds.new(wheel_count: Size, limit: Size) -> Rebounds {
  Rebounds { limit, runs: List.filled(wheel_count, Run {}) }
}

// Notes that a wheel's driver has come to an edge.
pub inline fn Rebounds.record(edit self, wheel: Size, edge: Place, now: Time) {
  if @runs[wheel].edge != edge {
    @spell += 1
    @are_too_many = false
  }

  if @runs[wheel].spell == @spell { @record_return(wheel, now) } else { @runs[wheel].count = 0 }
  @runs[wheel].edge = edge
  @runs[wheel].spell = @spell
  @runs[wheel].last = now
}

fn Rebounds.record_return(edit self, wheel: Size, now: Time) {
  is_same_tick = @tick_of(@runs[wheel].last) == @tick_of(now)
  edit run = @runs[wheel]
  if not is_same_tick {
    run.count = 0
    return
  }

  gap = now.ticks().sub(run.last.ticks())
  if run.count == 0 or gap.compare(run.shortest_gap) < 0 {
    run.shortest_gap = gap
    run.count += 1
  }

  if run.count > @limit { @are_too_many = true }
}

fn Rebounds.tick_of(self, moment: Time) -> Fraction { @origin.add(moment.ticks()).floor() }

// Whether a wheel's driver has come back to an edge in this spell, and in the tick of this time.
pub fn Rebounds.include(self, wheel: Size, now: Time) -> Bool {
  run = @runs[wheel]
  run.count > 0 and run.spell == @spell and @tick_of(run.last) == @tick_of(now)
}

pub fn Rebounds.forget(edit self) {
  for edit run in @runs {
    run.edge = none
    run.count = 0
  }

  @are_too_many = false
}

// Makes this time the new time 0.
pub fn Rebounds.move_origin(edit self, origin: Fraction) {
  @origin = @origin.add(origin)
  for edit run in @runs {
    if run.edge is not none { run.last = Time.of(run.last.ticks().sub(origin)) }
  }
}
