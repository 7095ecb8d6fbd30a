// Where a shaft is at any time, for as long as its speed stays the same.
//
// A time is the number of ticks that the crank has traveled, in either direction, so it only grows.
// It's a fraction, since a part can engage in the middle of a tick.

import ./fraction { Fraction }

// The angle is `offset + speed * time`. Nothing is added up from tick to tick, so nothing drifts.
pub type Course { offset: Fraction = fraction.zero, pub readonly speed: Fraction = fraction.zero }

pub fn Course.at_rest() -> Course { Course {} }

pub fn Course.angle_at(self, time: Fraction) -> Fraction { @offset.add(@speed.mul(time)) }

// Returns when a moving shaft gets to an angle.
pub fn Course.time_at(self, angle: Fraction) -> Fraction { angle.sub(@offset).div(@speed) }

// Goes on from where the shaft is now, at a new speed.
pub fn Course.change_speed(edit self, speed: Fraction, now: Fraction) {
  @offset = @offset.add(@speed.sub(speed).mul(now))
  @speed = speed
}
