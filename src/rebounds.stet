// Notices a mechanism that chatters, which would give a tick no end of events.
//
// A wheel's driver returns when it comes to the same edge twice running within one tick, and so
// does a trip's shaft at a pin. A return's gap is the time since the arrival before it. There are
// three rules about returns, each with a type of its own: `Bounces`, `Swing` and `Returns`.

import ./arc { Place }
import ./bells { Pin }
import ./fraction { Fraction }
import ./time { Time }
import ./trips { Action }

// Wheels and trips that steer each other can bounce ever faster. Speeds are bounded, so then some
// shaft returns sooner and sooner, and in the end none has time to get to another edge or pin.
//
// So this counts a shaft's returns that come sooner than any before them, within one spell. A spell
// ends when any shaft gets to another edge or pin, or a trip swings steadily. That leaves out a
// shaft that's merely fast, that's rocked by another or that's being wound back out of a bounce.
type Bounces { spell: Int = 0, count: Int = 0, shortest_gap: Fraction? = none }

inline fn Bounces.note(edit self, spell: Int, gap: Fraction?) {
  if spell == @spell and gap is some(latest) {
    if @shortest_gap is some(shortest) and latest.compare(shortest) >= 0 { return }
    @shortest_gap = latest
    @count += 1
  } else {
    self = Bounces { spell }
  }
}

fn Bounces.has_any_in(self, spell: Int) -> Bool { @spell == spell and @count > 0 }

// Two trips can swing an arm for ever with one pin each, and that isn't chatter. A trip's return is
// a steady swing if it takes as long as each one before it, since a tick has room for only so many
// of those.
type Swing { longest_gap: Fraction? = none }

// Returns whether the arrival is a steady swing.
inline fn Swing.note(edit self, gap: Fraction?) -> Bool {
  if gap is some(latest) and @longest_gap is some(longest) {
    if latest.compare(longest) < 0 { return false }
    @longest_gap = latest
    return true
  }

  @longest_gap = gap
  false
}

// Wheels can swing steadily too, by so little that the tick would never end in practice.
//
// So this counts all of a driver's returns, within one crossing. That lasts until any wheel's
// driver gets to another edge. Pins don't end it, since such a swing may be what works them.
type Returns { crossing: Int = 0, count: Int = 0 }

fn Returns.has_any_in(self, crossing: Int) -> Bool { @crossing == crossing and @count > 0 }

// Backing out of chatter takes as many returns as led into it, and that may be several for each
// bounce.
fn max_returns(max_bounces: Size) -> Int { max(10 * max_bounces, 1000) }

// The edge that a wheel's driver last came to, when that was, and the rules that apply to it.
type WheelHistory {
  edge: Place? = none,
  time: Time = Time.at_tick(0),
  bounces: Bounces = Bounces {},
  returns: Returns = Returns {},
}

// The same for a trip, with the gap of its last arrival if that was a return.
type TripHistory {
  pin: Pin? = none,
  time: Time = Time.at_tick(0),
  gap: Fraction? = none,
  bounces: Bounces = Bounces {},
  swing: Swing = Swing {},
}

internal type Rebounds {
  internal readonly limit: Size,
  wheels: List<WheelHistory>,
  trips: List<TripHistory>,

  // Ticks are counted from when the machine was built, which was this long before time 0.
  origin: Fraction = fraction.zero,

  // The number of the present spell, and whether any shaft has too many `Bounces` in it.
  spell: Int = 0,
  has_too_many_bounces: Bool = false,

  // The number of the present crossing, and whether any driver has too many `Returns` in it.
  crossing: Int = 0,
  has_too_many_returns: Bool = false,
}

internal fn Rebounds.new(wheel_count: Size, trip_count: Size, limit: Size) -> Rebounds {
  Rebounds {
    limit,
    wheels: List.filled(wheel_count, WheelHistory {}),
    trips: List.filled(trip_count, TripHistory {}),
  }
}

internal inline fn Rebounds.are_too_many(self) -> Bool {
  @has_too_many_bounces or @has_too_many_returns
}

// Notes that a wheel's driver has come to an edge.
internal inline fn Rebounds.note_edge(edit self, wheel: Size, edge: Place, now: Time) {
  if @wheels[wheel].edge != edge { @begin_crossing() }

  // A gap is slow to work out, and neither rule looks back to an earlier crossing.
  edit history = @wheels[wheel]
  is_recent = history.returns.crossing == @crossing
  if is_recent and gap_between(@origin, history.time, now) is some(gap) {
    history.bounces.note(@spell, gap)
    history.returns.count += 1
    if history.bounces.count > @limit { @has_too_many_bounces = true }
    if history.returns.count > max_returns(@limit) { @has_too_many_returns = true }
  } else {
    history.bounces = Bounces { spell: @spell }
    history.returns = Returns { crossing: @crossing }
  }

  history.edge = edge
  history.time = now
}

// Notes all the pins that arrive at one moment.
internal inline fn Rebounds.note_pins(edit self, actions: [Action], now: Time) {
  for action in actions {
    edit history = @trips[action.trip]
    is_same_pin = history.pin == action.pin
    history.gap = if is_same_pin { gap_between(@origin, history.time, now) } else { none }
    history.pin = action.pin
    history.time = now
    is_steady = history.swing.note(history.gap)
    if is_steady or not is_same_pin { @begin_spell() }
  }

  // They arrive together, so they're all counted in a spell that any of them has begun.
  for action in actions {
    edit history = @trips[action.trip]
    history.bounces.note(@spell, history.gap)
    if history.bounces.count > @limit { @has_too_many_bounces = true }
  }
}

// Notes that a trip has started, stopped or reversed a wheel's driver, whose swing is then the
// trip's.
internal fn Rebounds.excuse(edit self, wheel: Size) { @wheels[wheel].returns.count = 0 }

// Starts every count again, and has no shaft's next arrival be a return.
internal fn Rebounds.forget(edit self) {
  @begin_crossing()
  for edit history in @wheels { history.edge = none }
  for edit history in @trips { history.pin = none }
}

inline fn Rebounds.begin_spell(edit self) {
  @spell += 1
  @has_too_many_bounces = false
}

inline fn Rebounds.begin_crossing(edit self) {
  @begin_spell()
  @crossing += 1
  @has_too_many_returns = false
}

// Whether a wheel is to be named in the chatter that there is now.
internal fn Rebounds.is_wheel_chattering(self, wheel: Size, now: Time) -> Bool {
  history = @wheels[wheel]
  has_returned = history.bounces.has_any_in(@spell)
    or (@has_too_many_returns and history.returns.has_any_in(@crossing))
  has_returned and gap_between(@origin, history.time, now) is not none
}

// Whether a trip is to be named in the chatter that there is now.
internal fn Rebounds.is_trip_chattering(self, trip: Size, now: Time) -> Bool {
  history = @trips[trip]
  history.bounces.has_any_in(@spell) and gap_between(@origin, history.time, now) is not none
}

// Returns how long it is from one time to another, or none if they're in different ticks.
fn gap_between(origin: Fraction, earlier: Time, later: Time) -> Fraction? {
  (from, to) = (earlier.ticks(), later.ticks())
  if origin.add(from).floor() == origin.add(to).floor() { to.sub(from) } else { none }
}

// Makes this time the new time 0.
internal fn Rebounds.move_origin(edit self, origin: Fraction) {
  @origin = @origin.add(origin)
  for edit history in @wheels {
    if history.edge is not none { history.time = Time.of(history.time.ticks().sub(origin)) }
  }

  for edit history in @trips {
    if history.pin is not none { history.time = Time.of(history.time.ticks().sub(origin)) }
  }
}
