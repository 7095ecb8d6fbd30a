// Notices a mechanism that chatters.
//
// Sectors that steer each other's drivers can bounce ever faster, so that a tick has no end of
// events in it. Speeds are bounded, so then some driver comes back to one edge of its teeth sooner
// and sooner, and in the end no driver has time to advance to another edge. Only that counts
// toward the limit, and not a driver that's merely fast, that's rocked by another wheel or that's
// being wound back out of a bounce. A trip's shaft is a driver too, and its pins are like edges.
//
// Wheels can also swing steadily, by so little that the tick would never end in practice. So all of
// their returns are counted too, against a higher limit. Trips may be worked by such a swing, and
// so their pins don't start that count again.

import ./arc { Place }
import ./fraction { Fraction }
import ./time { Time }
import ./whole { Whole }

// An edge of a sector, or one of a trip's pins in a certain turn of its shaft.
pub type Mark = edge(Place) | pin(Whole, Size)

// A driver's returns to one mark, within one tick and one spell. `count` is how many came sooner
// than any before, and `shortest_gap` means nothing until there has been one. Only a trip has a
// `longest_gap`, which lasts from one spell to the next. So does `returns`, which only a wheel has.
data Run {
  mark: Mark? = none,
  spell: Int = 0,
  last: Time = Time.at_tick(0),
  shortest_gap: Fraction = fraction.one,
  longest_gap: Fraction? = none,
  count: Int = 0,
  returns: Int = 0,
}

// Ticks are counted from when the machine was built, which was `origin` before time 0. A new spell
// begins whenever any driver comes to a mark other than its last, or a trip makes a steady swing.
pub type Rebounds {
  pub readonly limit: Size,
  runs: List<Run>,
  origin: Fraction = fraction.zero,
  spell: Int = 0,
  are_ever_sooner: Bool = false,

  // The spell that began when a wheel's driver last got to another edge, and whether any has
  // returned too often since then.
  last_crossing: Int = 0,
  are_endless: Bool = false,
}

pub fn Rebounds.new(driver_count: Size, limit: Size) -> Rebounds {
  Rebounds { limit, runs: List.filled(driver_count, Run {}) }
}

pub inline fn Rebounds.are_too_many(self) -> Bool { @are_ever_sooner or @are_endless }

// Returns whether the mark is a new one for the driver.
inline fn Rebounds.reach(edit self, driver: Size, take mark: Mark) -> ignorable Bool {
  if @runs[driver].mark == mark { return false }
  @runs[driver].mark = mark
  @begin_spell()
  true
}

// Notes that a wheel's driver has come to an edge. Call `count` next.
pub inline fn Rebounds.reach_edge(edit self, driver: Size, edge: Place) {
  if not @reach(driver, :edge(edge)) { return }
  @last_crossing = @spell
  @are_endless = false
}

// The same, for a trip. Two trips can swing an arm for ever with one pin each. A swing that takes
// as long as any before it in the tick is an advance, since a tick has room for only so many of
// those.
pub fn Rebounds.reach_pin(edit self, driver: Size, take mark: Mark, now: Time) {
  last = @runs[driver].last
  if @runs[driver].mark != mark or @tick_of(last) != @tick_of(now) {
    @runs[driver].longest_gap = none
    @reach(driver, mark)
    return
  }

  gap = now.ticks().sub(last.ticks())
  if @runs[driver].longest_gap is some(longest) {
    if gap.compare(longest) < 0 { return }
    @begin_spell()
  }

  @runs[driver].longest_gap = gap
}

// Notes that a trip has started, stopped or reversed a wheel's driver, whose swing is then the
// trip's.
pub fn Rebounds.excuse(edit self, driver: Size) { @runs[driver].returns = 0 }

inline fn Rebounds.begin_spell(edit self) {
  @spell += 1
  @are_ever_sooner = false
}

// Counts a driver's arrival as a bounce, if it has been there before with no advance in between.
pub inline fn Rebounds.count(edit self, driver: Size, now: Time) {
  since = if @runs[driver].mark is some(:edge(_)) { @last_crossing } else { @spell }
  if @runs[driver].spell >= since and @tick_of(@runs[driver].last) == @tick_of(now) {
    @record_return(driver, now)
  } else {
    @runs[driver].count = 0
    @runs[driver].returns = 0
  }

  @runs[driver].spell = @spell
  @runs[driver].last = now
}

fn Rebounds.record_return(edit self, driver: Size, now: Time) {
  edit run = @runs[driver]
  if run.mark is some(:edge(_)) { run.returns += 1 }
  if run.returns > max_returns(@limit) { @are_endless = true }
  if run.spell != @spell {
    run.count = 0
    return
  }

  gap = now.ticks().sub(run.last.ticks())
  if run.count == 0 or gap.compare(run.shortest_gap) < 0 {
    run.shortest_gap = gap
    run.count += 1
  }

  if run.count > @limit { @are_ever_sooner = true }
}

// How often a wheel may return, even if it's no sooner. Backing out of chatter takes as many
// returns as led into it, and that may be several for each that came sooner.
fn max_returns(limit: Size) -> Int { max(10 * limit, 1000) }

fn Rebounds.tick_of(self, moment: Time) -> Fraction { @origin.add(moment.ticks()).floor() }

// Whether a driver has come back to a mark in this chatter, and in the tick of this time.
pub fn Rebounds.include(self, driver: Size, now: Time) -> Bool {
  run = @runs[driver]
  has_returned = (run.count > 0 and run.spell == @spell)
    or (@are_endless and run.returns > 0 and run.spell >= @last_crossing)
  has_returned and @tick_of(run.last) == @tick_of(now)
}

pub fn Rebounds.forget(edit self) {
  for edit run in @runs {
    run.mark = none
    run.count = 0
  }

  @are_ever_sooner = false
  @are_endless = false
}

// Makes this time the new time 0.
pub fn Rebounds.move_origin(edit self, origin: Fraction) {
  @origin = @origin.add(origin)
  for edit run in @runs {
    if run.mark is not none { run.last = Time.of(run.last.ticks().sub(origin)) }
  }
}
