// Exact times, in a form that's quick to put in order.
//
// A time is the number of ticks that the crank has traveled, in either direction, so it only grows.
// It's a fraction, since a part can engage in the middle of a tick.

import ./fraction { Fraction }
import ./whole { Whole }

const rank_bits = 16

// The machine moves the origin of its times up, so that it never starts on events later than this.
pub const last_tick = 1 << 45

// The rank of all the times that are too late to have their own.
const far_rank = 1 << 62

// `rank` is the time in 65,536ths of a tick, rounded up, so times with different ranks are in their
// order. The exact time is `shortfall / bottom` of one of those sooner, unless it's `long`.
pub type Time {
  pub readonly rank: Int,
  shortfall: u64 = 0,
  bottom: u64 = 1,
  long: Frozen<Fraction>? = none,
}

pub inline fn Time.at_tick(tick: Int) -> Time {
  require 0 <= tick <= last_tick

  Time { rank: tick << rank_bits }
}

// Returns the time that's this many ticks after a tick, whichever way they go.
pub inline fn after(tick: Int, ticks: Int) -> Time {
  require 0 <= tick <= last_tick

  if tick - last_tick <= ticks <= last_tick - tick { return Time.at_tick(tick + ticks.abs()) }
  Time.of(Fraction(tick).add(Fraction(ticks).mul(Fraction(ticks.sign()))))
}

// Returns top / bottom, or none if that's negative or far away.
pub inline fn Time.of_ratio(top: i128, bottom: Int) -> Time? {
  require bottom > 0

  if top < 0 or top >> 46 >= bottom { return none }
  rounded_up = (top << rank_bits) + (bottom - 1)
  (rank, remainder) = u64(rounded_up >> 64).div_wide(u64.wrap(rounded_up), u64(bottom))
  Time { rank: Int(rank), shortfall: u64(bottom - 1) - remainder, bottom: u64(bottom) }
}

pub fn Time.of(take ticks: Fraction) -> Time {
  if ticks.top().to_i128() is some(top)
      and ticks.bottom() is :small(bottom)
      and Time.of_ratio(top, bottom) is some(time) {
    return time
  }

  rank = ticks.top().mul(:small(-(1 << rank_bits))).floor_div(ticks.bottom()).neg()
  Time { rank: min(rank.to_int() else ticks.sign() * far_rank, far_rank), long: Frozen.of(ticks) }
}

pub fn Time.ticks(self) -> Fraction {
  if @long is some(ticks) { return ticks.value }

  top = (i128(@rank) * i128(@bottom) - i128(@shortfall)) >> rank_bits
  fraction.ratio(Whole.from_i128(top), :small(Int(@bottom)))
}

// Returns the tick that ends at this time, if there's one up to `last_tick`.
pub inline fn Time.tick(self) -> Int? {
  tick = @rank >> rank_bits
  is_whole = @rank == tick << rank_bits and @shortfall == 0 and @long is none
  if is_whole and tick <= last_tick { tick } else { none }
}

// Returns the last tick that ends before this time, or the last that an Int can count.
pub inline fn Time.tick_before(self) -> Int {
  if @rank < far_rank { (@rank - 1) >> rank_bits } else { @far_tick_before() }
}

fn Time.far_tick_before(self) -> Int {
  @ticks().neg().floor().neg().sub(fraction.one).to_int() else Int.max_value()
}

// Returns -1, 0 or 1, as this is before, at or after the other.
pub inline fn Time.compare(self, other: Time) -> Int {
  if @rank != other.rank {
    return if @rank < other.rank { -1 } else { 1 }
  }

  @compare_within_rank(other)
}

fn Time.compare_within_rank(self, other: Time) -> Int {
  if @long is not none or other.long is not none { return @ticks().compare(other.ticks()) }

  Int(
    (i128(Int(other.shortfall)) * Int(@bottom) - i128(Int(@shortfall)) * Int(other.bottom)).sign()
  )
}

// Returns this time multiplied by a rate, or none if that isn't a whole number, or isn't short.
pub inline fn Time.times(self, rate: Int) -> Int? {
  if @long is not none or rate == Int.min_value() { return none }

  size = rate.abs()
  missing = i128(size) * Int(@shortfall)
  (missing_ranks, remainder) = u64(missing >> 64).div_wide(u64.wrap(missing), @bottom)
  ranks = i128(size) * @rank - missing_ranks
  if remainder != 0 or u16.wrap(ranks) != 0 { return none }

  product = try Int.of(ranks >> rank_bits)
  if rate < 0 { -product } else { product }
}
