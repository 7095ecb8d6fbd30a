// Notices a mechanism that chatters.
//
// Sectors that steer each other's drivers can bounce ever faster, so that a tick has no end of
// events in it. Speeds are bounded, so then some driver comes back to one edge of its teeth sooner
// and sooner, and in the end no driver has time to advance to another edge. Only that is counted,
// and not a driver that's merely fast, that's rocked by another wheel or that's being wound back
// out of a bounce. A trip's shaft is a driver too, and its pins are like edges.

import ./arc { Place }
import ./fraction { Fraction }
import ./time { Time }
import ./whole { Whole }

// An edge of a sector, or one of a trip's pins in a certain turn of its shaft.
pub type Mark = edge(Place) | pin(Whole, Size)

// A driver's returns to one mark, within one tick and one spell. `count` is how many came sooner
// than any before, and `shortest_gap` means nothing until there has been one. Only a trip has a
// `longest_gap`, which lasts from one spell to the next.
data Run {
  mark: Mark? = none,
  spell: Int = 0,
  last: Time = Time.at_tick(0),
  shortest_gap: Fraction = fraction.one,
  longest_gap: Fraction? = none,
  count: Int = 0,
}

// Ticks are counted from when the machine was built, which was `origin` before time 0. A new spell
// begins whenever any driver comes to a mark other than its last, or a trip makes a steady swing.
pub type Rebounds {
  pub readonly limit: Size,
  runs: List<Run>,
  origin: Fraction = fraction.zero,
  spell: Int = 0,
  pub readonly are_too_many: Bool = false,
}

pub fn Rebounds.new(driver_count: Size, limit: Size) -> Rebounds {
  Rebounds { limit, runs: List.filled(driver_count, Run {}) }
}

// Notes that a driver has come to a mark. Call `count` next.
pub inline fn Rebounds.reach(edit self, driver: Size, take mark: Mark) {
  if @runs[driver].mark == mark { return }
  @runs[driver].mark = mark
  @begin_spell()
}

// The same, for a trip. Two trips can swing an arm for ever with one pin each. A swing that takes
// as long as any before it in the tick is an advance, since a tick has room for only so many of
// those.
pub fn Rebounds.reach_pin(edit self, driver: Size, take mark: Mark, now: Time) {
  last = @runs[driver].last
  if @runs[driver].mark != mark or @tick_of(last) != @tick_of(now) {
    @runs[driver].longest_gap = none
    @reach(driver, mark)
    return
  }

  gap = now.ticks().sub(last.ticks())
  if @runs[driver].longest_gap is some(longest) {
    if gap.compare(longest) < 0 { return }
    @begin_spell()
  }

  @runs[driver].longest_gap = gap
}

inline fn Rebounds.begin_spell(edit self) {
  @spell += 1
  @are_too_many = false
}

// Counts a driver's arrival as a bounce, if it has been there before in this spell.
pub inline fn Rebounds.count(edit self, driver: Size, now: Time) {
  if @runs[driver].spell == @spell { @record_return(driver, now) } else { @runs[driver].count = 0 }
  @runs[driver].spell = @spell
  @runs[driver].last = now
}

fn Rebounds.record_return(edit self, driver: Size, now: Time) {
  is_same_tick = @tick_of(@runs[driver].last) == @tick_of(now)
  edit run = @runs[driver]
  if not is_same_tick {
    run.count = 0
    return
  }

  gap = now.ticks().sub(run.last.ticks())
  if run.count == 0 or gap.compare(run.shortest_gap) < 0 {
    run.shortest_gap = gap
    run.count += 1
  }

  if run.count > @limit { @are_too_many = true }
}

fn Rebounds.tick_of(self, moment: Time) -> Fraction { @origin.add(moment.ticks()).floor() }

// Whether a driver has come back to a mark in this spell, and in the tick of this time.
pub fn Rebounds.include(self, driver: Size, now: Time) -> Bool {
  run = @runs[driver]
  run.count > 0 and run.spell == @spell and @tick_of(run.last) == @tick_of(now)
}

pub fn Rebounds.forget(edit self) {
  for edit run in @runs {
    run.mark = none
    run.count = 0
  }

  @are_too_many = false
}

// Makes this time the new time 0.
pub fn Rebounds.move_origin(edit self, origin: Fraction) {
  @origin = @origin.add(origin)
  for edit run in @runs {
    if run.mark is not none { run.last = Time.of(run.last.ticks().sub(origin)) }
  }
}
