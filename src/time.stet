// Exact times, in a form that's quick to put in order.
//
// A time is the number of ticks that the crank has traveled, in either direction, so it only grows.
// It's a fraction, since a part can engage in the middle of a tick.

import ./fraction { Fraction }
import ./math/rational { Rational, integer, over }
import ./whole { Whole }

const rank_bits = 16

// The machine moves the origin of its times up, so that it never starts on events later than this.
pub const last_tick = 1 << 45

// The rank of all the times that are too late to have their own. Those too early have its negative.
const far_rank = 1 << 62

// `rank` is the time in 65,536ths of a tick, rounded up, so times with different ranks are in their
// order. The exact time is `shortfall / bottom` of one of those sooner, unless it's `long`.
pub type Time {
  pub readonly rank: Int,
  shortfall: u64 = 0,
  bottom: u64 = 1,
  long: Frozen<Fraction>? = none,
}
  claim -far_rank <= @rank <= far_rank, @shortfall < @bottom <= Int.max_value()
  claim match @long {
    some(ticks) => has_rank(ticks.top().value(), ticks.bottom().value(), @rank)
    none => @rank >= 0 and (@rank * @bottom - @shortfall) % (1 << rank_bits) == 0
  }

spec fn has_rank(top: Int, bottom: Int, rank: Int) -> Bool {
  (rank == -far_rank or (rank - 1) * bottom < top << rank_bits)
    and (rank == far_rank or top << rank_bits <= rank * bottom)
}

// A numerator and a denominator for the time in ticks.
spec fn Time.parts(self) -> (Int, Int) {
  claim result.1 > 0, has_rank(result.0, result.1, @rank)

  match @long {
    some(ticks) => (ticks.top().value(), ticks.bottom().value())
    none => ((@rank * @bottom - @shortfall) / (1 << rank_bits), @bottom)
  }
}

pub spec fn Time.value(self) -> Rational {
  opaque

  over(@parts().0, @parts().1)
}

pub inline fn Time.at_tick(tick: Int) -> Time {
  require 0 <= tick <= last_tick
  claim result.value() == integer(tick)

  Time { rank: tick << rank_bits }
}

// Returns the time that's this many ticks after a tick, whichever way they go.
pub inline fn after(tick: Int, ticks: Int) -> Time {
  require 0 <= tick <= last_tick
  claim result.value() == integer(tick + ticks.abs())

  if tick - last_tick <= ticks <= last_tick - tick { return Time.at_tick(tick + ticks.abs()) }
  proof rational.times_over(ticks, 1, ticks.sign(), 1)
  proof rational.plus_over(tick, 1, ticks.abs(), 1)
  Time.of(Fraction(tick).add(Fraction(ticks).mul(Fraction(ticks.sign()))))
}

// Returns top / bottom, or none if that's negative or far away.
pub inline fn Time.of_ratio(top: i128, bottom: Int) -> Time? {
  require bottom > 0
  claim if result is some(time) { time.value() == over(top, bottom) }

  if top < 0 or top >> 46 >= bottom { return none }
  rounded_up = (top << rank_bits) + (bottom - 1)
  (rank, remainder) = u64(rounded_up >> 64).div_wide(u64.wrap(rounded_up), u64(bottom))
  Time { rank: Int(rank), shortfall: u64(bottom - 1) - remainder, bottom: u64(bottom) }
}

pub fn Time.of(take ticks: Fraction) -> Time {
  claim result.value() == (old ticks).value()

  if ticks.top().to_i128() is some(top)
      and ticks.bottom() is :small(bottom)
      and Time.of_ratio(top, bottom) is some(time) {
    return time
  }

  rank = ticks.top().mul(:small(-(1 << rank_bits))).floor_div(ticks.bottom()).neg()
  near = rank.to_int() else rank.sign() * far_rank
  Time { rank: near.clamp(-far_rank, far_rank), long: Frozen.of(ticks) }
}

pub fn Time.ticks(self) -> Fraction {
  claim result.value() == @value()

  if @long is some(ticks) { return ticks.value }

  top = (i128(@rank) * i128(@bottom) - i128(@shortfall)) >> rank_bits
  fraction.ratio(Whole.from_i128(top), :small(Int(@bottom)))
}

// Returns the tick that ends at this time, if there's one up to `last_tick`.
pub inline fn Time.tick(self) -> Int? {
  claim if result is some(tick) { 0 <= tick <= last_tick and @value() == integer(tick) }

  tick = @rank >> rank_bits
  is_whole = @rank == tick << rank_bits and @shortfall == 0 and @long is none
  proof rational.over_equal(@parts().0, @parts().1, tick, 1)
  if is_whole and tick <= last_tick { tick } else { none }
}

// Returns the last tick that ends before this time, or the last that an Int can count.
pub inline fn Time.tick_before(self) -> Int {
  claim result < 0 or integer(result).compare(@value()) < 0 by {
    rational.compare_over(result, 1, @parts().0, @parts().1)
  }

  if @rank < far_rank { (@rank - 1) >> rank_bits } else { @far_tick_before() }
}

fn Time.far_tick_before(self) -> Int {
  proved require @rank == far_rank
  claim integer(result).compare(@value()) < 0

  ticks = @ticks()
  tick = ticks.top().sub(whole.one).floor_div(ticks.bottom())
  proof {
    (top, bottom) = (ticks.top().value(), ticks.bottom().value())
    rational.sign_over(top, bottom)
    rational.compare_over(min(tick.value(), Int.max_value()), 1, top, bottom)
  }

  tick.to_int() else Int.max_value()
}

// Returns -1, 0 or 1, as this is before, at or after the other.
pub inline fn Time.compare(self, other: Time) -> Int {
  claim result == @value().compare(other.value())
  claim if @rank != other.rank {
    result == if @rank < other.rank { -1 } else { 1 }
  }

  if @rank != other.rank {
    proof if @rank < other.rank { in_order_of_rank(self, other) }

    return if @rank < other.rank { -1 } else { 1 }
  }

  @compare_within_rank(other)
}

pub proof fn in_order_of_rank(sooner: Time, later: Time) {
  require sooner.rank < later.rank
  claim sooner.value().compare(later.value()) == -1, later.value().compare(sooner.value()) == 1

  ((a, b), (c, d)) = (sooner.parts(), later.parts())
  mul_monotonic(a << rank_bits, sooner.rank * b, d)
  mul_monotonic(sooner.rank, later.rank - 1, b * d)
  rational.compare_over(a, b, c, d)
}

fn Time.compare_within_rank(self, other: Time) -> Int {
  proved require @rank == other.rank
  claim result == @value().compare(other.value())

  if @long is not none or other.long is not none { return @ticks().compare(other.ticks()) }

  spec ((a, b), (c, d)) = (@parts(), other.parts())
  proof rational.compare_over(a, b, c, d)
  prove a << rank_bits == @rank * b - @shortfall and c << rank_bits == @rank * d - other.shortfall
  Int(
    (i128(Int(other.shortfall)) * Int(@bottom) - i128(Int(@shortfall)) * Int(other.bottom)).sign()
  )
}

// Returns this time multiplied by a rate, or none if that isn't a whole number, or isn't short.
pub inline fn Time.times(self, rate: Int) -> Int? {
  claim if result is some(product) { product * @value().bottom == rate * @value().top }

  if @long is not none or rate == Int.min_value() { return none }

  size = rate.abs()
  missing = i128(size) * Int(@shortfall)
  (missing_ranks, remainder) = u64(missing >> 64).div_wide(u64.wrap(missing), @bottom)
  ranks = i128(size) * @rank - missing_ranks
  if remainder != 0 or u16.wrap(ranks) != 0 { return none }

  product = try Int.of(ranks >> rank_bits)
  prove missing_ranks * @bottom == missing and product << rank_bits == ranks
  prove @parts().0 << rank_bits == @rank * @bottom - @shortfall
  prove product * @bottom == size * @parts().0
  prove @value().top * @bottom == @parts().0 * @value().bottom
  if rate < 0 { -product } else { product }
}
