// A mechanism in motion.
//
// Between one event and the next, every shaft has a steady speed, so its angle follows from the
// time. An ordinary tick only counts, and the fractions are touched when something happens.

import ./arc { Edge }
import ./bells { Bells, Strike }
import ./course { Course }
import ./fraction { Fraction }
import ./kit { Clutch, Combination, Kit, Shaft }
import ./motions { Jam, Motion, Motions }
import ./rebounds { Rebounds }
import ./solver { Direction }
import ./speeds { Speeds }

// The edge that an intermittent wheel's driver is heading for, and when it will get there.
data Approach { edge: Edge, time: Fraction }

// The shafts have their speeds unless a wheel has just arrived at an edge, or something was changed
// from outside.
type Status = running | arrived | changed | jammed(Jam)

pub type Machine {
  design: Kit,
  motions: Motions,
  combination: Combination,
  seen: Set<Combination> = Set(),
  speeds: Speeds,
  status: Status = :changed,

  // The combination in which the shafts were given their speeds.
  engaged: Combination,
  courses: List<Course>,

  // One for each intermittent wheel, which is none if its driver is still or has just arrived.
  approaches: List<Approach?>,
  rebounds: Rebounds,
  bells: Bells,

  // The time, not counting the ordinary ticks since it was last brought up to date.
  time: Fraction = fraction.zero,

  // Those ticks, and how many more can pass before anything happens. Both are negative if the crank
  // is going backward.
  coasted: Int = 0,
  room: Int = 0,
}

// Builds a machine from a copy of the kit, with every shaft at an angle of 0.
//
// Intermittent wheels can be made to bounce without end. So if a driver comes back to one end of
// its teeth, ever sooner, more than `max_rebounds` times within one tick, that's reported as a jam.
pub fn Machine.new(take design: Kit, ticks_per_turn: Int, max_rebounds: Size = 100) -> Machine {
  require ticks_per_turn >= 1

  Machine {
    motions: Motions(ticks_per_turn),
    combination: design.first_combination(),
    speeds: Speeds(design.shaft_count, ticks_per_turn),
    engaged: design.first_combination(),
    courses: List.filled(design.shaft_count, Course.at_rest()),
    approaches: List<Approach?>.filled(design.intermittents.size, none),
    rebounds: Rebounds(design.intermittents.size, limit: max_rebounds),
    bells: design.bells,
    design,
  }
}

// Returns how many turns the shaft has made, less those that it has made backward.
pub fn Machine.angle(self, shaft: Shaft) -> Fraction { @courses[shaft.index].angle_at(@now()) }

// Returns how many combinations of engaged parts have been solved and kept.
pub fn Machine.solutions_kept(self) -> Size { @seen.size }

pub fn Machine.is_engaged(self, clutch: Clutch) -> Bool { @combination.clutches[clutch.index] }

// Engages or releases a clutch. Nothing moves, and a jam that it causes is found by the next turn.
pub fn Machine.set_clutch(edit self, clutch: Clutch, is_engaged: Bool) {
  if @is_engaged(clutch) == is_engaged { return }
  @combination.clutches[clutch.index] = is_engaged
  @start_afresh()
}

// Turns the crank by a number of ticks, or backward if that's negative. If the train jams, even in
// the middle of a tick, everything stops exactly there, and the call fails.
pub inline fn Machine.turn(edit self, ticks: Int) fails Jam {
  if not @coast(ticks) { @drive(ticks) }
}

// Returns the strikes since the last call, in order, including any that came before a jam. Bells
// that are struck at the same moment come in the order of their numbers.
pub fn Machine.take_strikes(edit self) -> List<Strike> { @bells.take_strikes() }

// Returns how the shafts would start to move if the crank were turned this way, or fails with the
// jam that it would meet at once. Nothing moves.
pub fn Machine.forecast(edit self, direction: Direction) -> Motion fails Jam {
  if direction == @combination.direction {
    if @status is :running { return @motions.get(@design, @engaged).value }
    if @rebounds.are_too_many { fail @chatter() }
  }

  combination = Combination { ..@combination, direction }
  @seen.add(combination)
  @motions.get(@design, combination).value
}

// Takes the ticks and returns true if they're all ordinary ones.
inline fn Machine.coast(edit self, ticks: Int) -> Bool {
  claim never allocates

  if not min(@room, 0) <= ticks <= max(@room, 0) { return false }
  @room -= ticks
  @coasted += ticks
  true
}

fn Machine.now(self) -> Fraction { @time.add(Fraction(@coasted.abs())) }

// Brings the time up to date, and has the next tick take the slow path.
fn Machine.stop_coasting(edit self) {
  @time = @now()
  @coasted = 0
  @room = 0
}

// Drops what was known about the way ahead, after a change from outside.
fn Machine.start_afresh(edit self) {
  @stop_coasting()
  @status = :changed
  @rebounds.forget()
}

// Goes from one edge of an intermittent wheel's teeth to the next, until the ticks are used up.
fn Machine.drive(edit self, ticks: Int) fails Jam {
  @stop_coasting()
  direction: Direction = if ticks > 0 { :forward } else { :backward }
  if direction != @combination.direction {
    @combination.direction = direction
    @start_afresh()
  }

  goal = @time.add(Fraction(ticks).mul(Fraction(direction.sign)))
  while @time != goal {
    if @status is not :running { @engage() }
    @advance(if @next_arrival() is some(time) and time.compare(goal) < 0 { time } else { goal })
  }

  if @status is :running { @room = @ordinary_ticks_ahead() * direction.sign }
}

// Gives each shaft its speed for the present combination.
fn Machine.engage(edit self) fails Jam {
  if @status is :jammed(jam) { fail jam }
  if @rebounds.are_too_many { fail @chatter() }

  @seen.add(@combination)
  if @status is :changed { @speeds.restart(@design, @combination) }
  if not @speeds.update(@design, @combination, edit @motions) {
    jam = @motions.jam(@design, @combination)
    @status = :jammed(jam)
    fail jam
  }

  var are_bells_affected = false
  shafts: List<Size> = if @status is :changed {
    List.filled_by(@courses.size, shaft => shaft)
  } else {
    copy @speeds.changed
  }

  for shaft in shafts {
    speed = @speeds.value(@speeds.of_shaft[shaft])
    if speed == @courses[shaft].speed { continue }

    @courses[shaft].change_speed(speed, @time)
    if @bells.are_on(shaft) { are_bells_affected = true }
    for index, wheel in @design.intermittents {
      if wheel.driver == shaft { @approaches[index] = none }
    }
  }

  for index, wheel in @design.intermittents {
    driver = @courses[wheel.driver]
    if @approaches[index] is none and driver.speed.sign() != 0 {
      edge = wheel.arc.next_edge(driver.angle_at(@time), is_forward: driver.speed.sign() > 0)
      @approaches[index] = Approach { edge, time: driver.time_at(edge.angle) }
    }
  }

  if are_bells_affected { @bells.reschedule(@courses, @time) }
  @engaged = @combination
  @status = :running
}

fn Machine.chatter(self) -> Jam {
  var parts = List<Text>()
  for index, wheel in @design.intermittents {
    if @rebounds.include(index, @time) { parts.push(@design.parts[wheel.fork.part].name) }
  }

  Jam { parts, cause: :chatter }
}

// Moves on to a later time, which isn't after the next arrival.
fn Machine.advance(edit self, take time: Fraction) {
  @bells.ring_until(time, @courses, crank: @courses[solver.crank])
  for index in 0..@approaches.size {
    approach = @approaches[index] else continue
    if approach.time == time {
      @combination.phases[index] = approach.edge.on_arrival
      @rebounds.record(index, approach.edge.angle, time)
      @approaches[index] = none
      @speeds.note_arrival(@design.intermittents[index].fork.part)
      @status = :arrived
    } else {
      @combination.phases[index] = approach.edge.on_the_way
    }
  }

  @time = time
}

// Returns the next time at which a driver gets to an edge of its teeth.
fn Machine.next_arrival(self) -> Fraction? {
  var earliest: Fraction? = none
  for approach in @approaches { earliest = earlier(earliest, approach?.time) }
  earliest
}

fn earlier(take a: Fraction?, take b: Fraction?) -> Fraction? {
  if a is some(first) and b is some(second) and second.compare(first) < 0 { b } else { a else b }
}

// Returns how many ticks end before the next event, or as many of them as an Int can count.
fn Machine.ordinary_ticks_ahead(self) -> Int {
  event = earlier(@next_arrival(), @bells.next_strike()) else return Int.max_value()
  ticks_to_reach = @time.sub(event).floor().neg()
  ticks_to_reach.sub(fraction.one).to_int() else Int.max_value()
}
