// Notices a mechanism that chatters.
//
// Sectors that steer each other's drivers can bounce ever faster, so that a tick has no end of
// events in it. Speeds are bounded, so then some driver comes back to one edge of its teeth sooner
// and sooner. Only that is counted, and not a driver that's merely fast, that rocks steadily or
// that's being wound back out of a bounce.

import ./fraction { Fraction }

// A driver's returns to one edge within one tick. `count` is how many came sooner than any before.
data Run { edge: Fraction, last: Fraction, shortest_gap: Fraction = fraction.one, count: Int = 0 }

pub type Rebounds { limit: Size, runs: List<Run?>, pub readonly are_too_many: Bool = false }

pub fn Rebounds.new(wheel_count: Size, limit: Size) -> Rebounds {
  Rebounds { limit, runs: List<Run?>.filled(wheel_count, none) }
}

// Notes that a wheel's driver has come to the edge at this angle.
pub fn Rebounds.record(edit self, wheel: Size, edge: Fraction, time: Fraction) {
  if edit @runs[wheel] is some(run) and run.edge == edge and run.last.floor() == time.floor() {
    gap = time.sub(run.last)
    run.last = time
    if gap.compare(run.shortest_gap) < 0 {
      run.shortest_gap = gap
      run.count += 1
    }

    if run.count > @limit { @are_too_many = true }
  } else {
    @runs[wheel] = Run { edge, last: time }
  }
}

// Whether a wheel's driver has come back to an edge in the tick that has this time.
pub fn Rebounds.include(self, wheel: Size, time: Fraction) -> Bool {
  @runs[wheel] is some(run) and run.count > 0 and run.last.floor() == time.floor()
}

pub fn Rebounds.forget(edit self) {
  for edit run in @runs { run = none }
  @are_too_many = false
}
