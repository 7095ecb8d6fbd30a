// A mechanism in motion.
//
// Between one event and the next, every shaft has a steady speed, so its angle follows from the
// time. An ordinary tick only counts, and the fractions are touched when something happens.

import ./course { Course }
import ./fraction { Fraction }
import ./kit { Clutch, Combination, Kit, Shaft }
import ./motions { Jam, Motions }
import ./solver { Direction }

pub type Machine {
  design: Kit,
  motions: Motions,
  combination: Combination,
  courses: List<Course>,

  // The time, not counting the ordinary ticks since it was last brought up to date.
  time: Fraction = fraction.zero,

  // Those ticks, and how many more can pass before anything happens. Both are negative if the crank
  // is going backward.
  coasted: Int = 0,
  room: Int = 0,
}

// Builds a machine from a copy of the kit, with every shaft at an angle of 0.
pub fn Machine.new(take design: Kit, ticks_per_turn: Int) -> Machine {
  require ticks_per_turn >= 1

  courses = List.filled(design.shaft_count, Course.at_rest())
  combination = design.first_combination()
  Machine { design, motions: Motions(ticks_per_turn), combination, courses }
}

// Returns how many turns the shaft has made, less those that it has made backward.
pub fn Machine.angle(self, shaft: Shaft) -> Fraction { @courses[shaft.index].angle_at(@now()) }

// Returns how many combinations of engaged parts have been solved and kept.
pub fn Machine.solutions_kept(self) -> Size { @motions.size() }

pub fn Machine.is_engaged(self, clutch: Clutch) -> Bool { @combination.clutches[clutch.index] }

// Engages or releases a clutch. Nothing moves, and a jam that it causes is found by the next turn.
pub fn Machine.set_clutch(edit self, clutch: Clutch, is_engaged: Bool) {
  if @is_engaged(clutch) == is_engaged { return }
  @stop_coasting()
  @combination.clutches[clutch.index] = is_engaged
}

// Turns the crank by a number of ticks, or backward if that's negative. If the train jams, the
// crank goes no further, and the call fails.
pub inline fn Machine.turn(edit self, ticks: Int) fails Jam {
  if not @coast(ticks) { @drive(ticks) }
}

// Takes the ticks and returns true if they're all ordinary ones.
inline fn Machine.coast(edit self, ticks: Int) -> Bool {
  claim never allocates

  if not min(@room, 0) <= ticks <= max(@room, 0) { return false }
  @room -= ticks
  @coasted += ticks
  true
}

fn Machine.now(self) -> Fraction { @time.add(Fraction(@coasted.abs())) }

// Brings the time up to date, and has the next tick take the slow path.
fn Machine.stop_coasting(edit self) {
  @time = @now()
  @coasted = 0
  @room = 0
}

fn Machine.drive(edit self, ticks: Int) fails Jam {
  @stop_coasting()
  direction: Direction = if ticks > 0 { :forward } else { :backward }
  @combination.direction = direction
  @engage()
  @time = @time.add(Fraction(ticks).mul(Fraction(direction.sign)))
  @room = Int.max_value() * direction.sign
}

// Gives each shaft its speed for the present combination.
fn Machine.engage(edit self) fails Jam {
  motion = @motions.get(@design, @combination)
  for index, speed in motion.speeds {
    if speed != @courses[index].speed { @courses[index].change_speed(speed, @time) }
  }
}
