// A slow, plain machine to compare the tuned one with. It solves the whole mechanism for each
// combination, and keeps every angle and time as a Fraction. It shares the kit and the solver, but
// repeats the machine's own rules on purpose, so that one slip can't change both.

import ./bells { Bell, Strike }
import ./fraction { Fraction }
import ./kit { Clutch, Combination, Kit, Shaft }
import ./motions { Jam, Motion, Motions }
import ./solver { Direction }
import ./arc { Arc, Phase }
import ./trips { Change, Trip }

// The angle is `offset + speed * time`.
data Course { offset: Fraction = fraction.zero, speed: Fraction = fraction.zero }

fn Course.angle_at(self, time: Fraction) -> Fraction { @offset.add(@speed.mul(time)) }

fn Course.time_at(self, angle: Fraction) -> Fraction { angle.sub(@offset).div(@speed) }

// One end of a sector's teeth. The driver is in the phase `on_the_way` until it gets to `angle`.
data Edge { angle: Fraction, on_the_way: Phase, on_arrival: Phase }

data Approach { edge: Edge, time: Fraction }

// A driver's returns to one edge within one tick. `count` is how many came sooner than any before.
data Run { last: Fraction, shortest_gap: Fraction = fraction.one, count: Int = 0 }

pub type PlainMachine {
  design: Kit,
  max_rebounds: Size,
  motions: Motions,
  combination: Combination,
  is_running: Bool = false,
  has_tripped: Bool = false,

  // For each shaft, the least shaft in its group, and the motion that the group picked when the
  // crank was last moving `picked_way`.
  groups: List<Size>,
  picks: List<Frozen<Motion>?>,
  picked_way: Direction = :forward,

  courses: List<Course>,
  approaches: List<Approach?>,

  // These are for the wheels, and then for the trips, whose pins count as edges.
  last_edges: List<Fraction?>,
  runs: List<Run?>,

  // The times of each trip's arrivals at its latest pin, in the latest tick.
  arrivals: List<List<Fraction>>,
  are_ever_sooner: Bool = false,

  // The tick of each wheel's last arrival, and its returns in that tick, since any driver got to
  // another edge.
  returns: Map<Size, (Fraction, Int)> = Map(),
  struck: List<Strike> = [],
  changes: List<Change> = [],
  time: Fraction = fraction.zero,
}

pub fn PlainMachine.new(take design: Kit, ticks_per_turn: Int, max_rebounds: Size) -> PlainMachine {
  PlainMachine {
    max_rebounds,
    motions: Motions(ticks_per_turn, limit: Int.max_value(), design: proof_only(design)),
    combination: design.first_combination(),
    groups: groups_of(design),
    picks: List<Frozen<Motion>?>.filled(design.shaft_count, none),
    courses: List.filled(design.shaft_count, Course {}),
    approaches: List<Approach?>.filled(design.intermittents.size, none),
    last_edges: List<Fraction?>.filled(design.intermittents.size + design.trips.size, none),
    runs: List<Run?>.filled(design.intermittents.size + design.trips.size, none),
    arrivals: List.filled(design.trips.size, List<Fraction>()),
    design,
  }
}

fn shafts_of(design: Kit, clutch: Clutch) -> List<Size> {
  design.parts.filter(part => part.kind == :clutch(clutch.index))[0].shafts
}

fn groups_of(design: Kit) -> List<Size> {
  var groups = List<Size>.filled_by(design.shaft_count, shaft => shaft)
  joints = design.parts.map(part => part.shafts)
    + design.trips.map(trip => shafts_of(design, trip.clutch) + [trip.pins.shaft])
  for shafts in joints {
    merged = shafts.filter(shaft => shaft >= 2).map(shaft => groups[shaft])
    least = merged.min() else continue
    groups = groups.map(group => if merged.has(group) { least } else { group })
  }

  groups
}

// Has the groups that these shafts are in pick their motions afresh.
fn PlainMachine.disturb(edit self, shafts: [Size]) {
  @is_running = false
  for other, group in @groups {
    if shafts.any(shaft => @groups[shaft] == group) { @picks[other] = none }
  }
}

pub fn PlainMachine.angle(self, shaft: Shaft) -> Fraction { @courses[shaft.index].angle_at(@time) }

pub fn PlainMachine.take_strikes(edit self) -> List<Strike> { replace(edit @struck, []) }

pub fn PlainMachine.take_changes(edit self) -> List<Change> { replace(edit @changes, []) }

pub fn PlainMachine.set_clutch(edit self, clutch: Clutch, is_engaged: Bool) {
  if @combination.clutches[clutch.index] == is_engaged { return }
  @combination.clutches[clutch.index] = is_engaged
  @disturb(shafts_of(@design, clutch))
  @start_afresh()
}

// Takes the angles that a hand on one shaft has left. It doesn't work them out.
pub fn PlainMachine.stand_at(edit self, shaft: Shaft, angles: [Fraction]) {
  @disturb([shaft.index])
  @courses = angles.map(offset => Course { offset })
  for index, wheel in @design.intermittents {
    angle = angles[wheel.driver]
    ahead = next_edge(wheel.arc, angle, is_forward: true)
    behind = next_edge(wheel.arc, ahead.angle, is_forward: false)
    @combination.phases.set(
      index,
      if behind.angle == angle { behind.on_arrival } else { ahead.on_the_way },
    )
    @approaches[index] = none
  }

  @start_afresh()
}

// Returns the motion that each shaft follows.
pub fn PlainMachine.forecast(edit self, direction: Direction) -> List<Frozen<Motion>> fails Jam {
  if direction == @combination.direction and @is_chattering() { fail @chatter() }

  fresh = @motions.get(@design, Combination { ..@combination, direction })
  @picks.map(pick => if direction == @picked_way { pick else fresh } else { fresh })
}

pub fn PlainMachine.turn(edit self, ticks: Int) fails Jam {
  if ticks == 0 { return }
  direction: Direction = if ticks > 0 { :forward } else { :backward }
  if direction != @combination.direction {
    @combination.direction = direction
    @start_afresh()
  }

  goal = @time.add(Fraction(ticks).mul(Fraction(direction.sign)))
  while @time != goal {
    if not @is_running { @engage() }
    var stop = copy goal
    for approach in @approaches {
      if approach?.time is some(time) and time.compare(stop) < 0 { stop = time }
    }

    for trip in @design.trips {
      if @next_pin(trip) is some(pin) and pin.time.compare(stop) < 0 { stop = pin.time }
    }

    @advance(stop)
  }
}

fn PlainMachine.start_afresh(edit self) {
  @is_running = false
  for edit edge in @last_edges { edge = none }
  @returns.clear()
  @end_runs()
}

fn PlainMachine.end_runs(edit self) {
  for edit run in @runs { run = none }
  @are_ever_sooner = false
}

fn PlainMachine.is_chattering(self) -> Bool { @are_ever_sooner or @is_endless() }

fn PlainMachine.is_endless(self) -> Bool {
  @returns.any((_, (_, count)) => count > 1000 and count > 10 * @max_rebounds)
}

fn PlainMachine.chatter(self) -> Jam {
  var parts = List<Text>()
  for place in 0..=@design.parts.size {
    for number, trip in @design.trips {
      if trip.parts_before == place and @is_bouncing(@approaches.size + number) {
        parts.push(trip.name)
      }
    }

    if @design.parts.get(place) is some(part)
        and part.kind is :intermittent(index)
        and @is_bouncing(index) {
      parts.push(part.name)
    }
  }

  Jam { parts, cause: :chatter }
}

fn PlainMachine.is_bouncing(self, index: Size) -> Bool {
  if @is_endless() and @returns.get(index) is some((tick, count)) {
    return count > 0 and tick == @time.floor()
  }

  @runs[index] is some(run) and run.count > 0 and run.last.floor() == @time.floor()
}

fn PlainMachine.disturb_jammed_groups(edit self) {
  for group in Set.of(@groups[2..]) {
    parts = @design.all_parts().filter(part => {
      @design.parts[part].shafts.any(shaft => @groups[shaft] == group)
    })

    if @design.problem(@combination, parts).speeds() is none { @disturb([group]) }
  }
}

fn PlainMachine.engage(edit self) fails Jam {
  picks = @forecast(@combination.direction) catch jam {
    @disturb_jammed_groups()
    fail jam
  }

  speeds = List.filled_by(picks.size, shaft => picks[shaft].speeds[shaft])
  for index, wheel in @design.intermittents {
    if speeds[wheel.driver] != @courses[wheel.driver].speed { @approaches[index] = none }

    is_turned = speeds[wheel.driver].sign() != @courses[wheel.driver].speed.sign()
    if @has_tripped and is_turned and @returns.has(index) { @returns[index].1 = 0 }
  }

  for index, speed in speeds {
    @picks[index] = picks[index]
    edit course = @courses[index]
    course.offset = course.offset.add(course.speed.sub(speed).mul(@time))
    course.speed = speed
  }

  for index, wheel in @design.intermittents {
    driver = @courses[wheel.driver]
    if @approaches[index] is none and driver.speed.sign() != 0 {
      edge = next_edge(wheel.arc, driver.angle_at(@time), is_forward: driver.speed.sign() > 0)
      @approaches[index] = Approach { edge, time: driver.time_at(edge.angle) }
    }
  }

  @picked_way = @combination.direction
  @is_running = true
  @has_tripped = false
}

// Returns the first edge that a driver comes to, not counting one that it's on.
fn next_edge(teeth: Arc, angle: Fraction, is_forward: Bool) -> Edge {
  // These are the edges of the last teeth to have started.
  start = teeth.start.add(angle.sub(teeth.start).floor())
  end = start.add(teeth.end.sub(teeth.start))
  if is_forward {
    if angle.compare(end) < 0 {
      return Edge { angle: end, on_the_way: :meshed, on_arrival: :at_end }
    }

    return Edge { angle: start.add(fraction.one), on_the_way: :clear, on_arrival: :at_start }
  }

  if angle == start {
    Edge { angle: end.sub(fraction.one), on_the_way: :clear, on_arrival: :at_end }
  } else if angle.compare(end) <= 0 {
    Edge { angle: start, on_the_way: :meshed, on_arrival: :at_start }
  } else {
    Edge { angle: end, on_the_way: :clear, on_arrival: :at_end }
  }
}

// Moves on to a later time, which isn't after the next arrival.
fn PlainMachine.advance(edit self, take time: Fraction) {
  @ring_until(time)
  for index in 0..@approaches.size {
    approach = @approaches[index] else continue
    if approach.time == time {
      @combination.phases.set(index, approach.edge.on_arrival)
      @count_return(index, approach.edge.angle, time.floor())
      @note_edge(index, approach.edge.angle)
      @record_arrival(index, time)
      @approaches[index] = none
      @disturb(@design.parts[@design.intermittents[index].fork.part].shafts)
    } else {
      @combination.phases.set(index, approach.edge.on_the_way)
    }
  }

  @work_clutches(time)
  @time = time
}

data Pin { angle: Fraction, time: Fraction, engages: Bool }

fn PlainMachine.next_pin(self, trip: Trip) -> Pin? {
  course = @courses[trip.pins.shaft]
  if course.speed.sign() <= 0 { return none }

  var next: Pin? = none
  for at, mark in trip.pins.angles {
    angle = mark.add(course.angle_at(@time).sub(mark).floor()).add(fraction.one)
    if next is some(pin) and pin.angle.compare(angle) < 0 { continue }
    next = Pin { angle, time: course.time_at(angle), engages: trip.engages[at] }
  }

  next
}

// Records an arrival, and returns whether it's a return that took as long as each of those before.
fn PlainMachine.is_steady_swing(edit self, trip: Size, pin: Pin) -> Bool {
  edit times = @arrivals[trip]
  if @last_edges[@approaches.size + trip] != pin.angle { times.clear() }
  times.retain(time => time.floor() == pin.time.floor())
  times.push(pin.time)

  var gaps = List.filled_by(times.size - 1, at => times[at + 1].sub(times[at]))
  latest = gaps.pop() else return false
  not gaps.is_empty() and gaps.all(gap => gap.compare(latest) <= 0)
}

fn PlainMachine.work_clutches(edit self, time: Fraction) {
  var acting = List<(Size, Trip, Bool)>()
  for number, trip in copy @design.trips {
    if @next_pin(trip) is some(pin) and pin.time == time {
      if @is_steady_swing(number, pin) { @end_runs() }
      @note_edge(@approaches.size + number, pin.angle)
      acting.push((number, trip, pin.engages))
    }
  }

  for (number, trip, is_engaged) in acting {
    @record_arrival(@approaches.size + number, time)
    is_released = acting.any(((_, other, engages)) => other.clutch == trip.clutch and not engages)
    if is_engaged == is_released or is_engaged == @combination.clutches[trip.clutch.index] {
      continue
    }

    @combination.clutches[trip.clutch.index] = is_engaged
    crank_angle = @courses[solver.crank].angle_at(time)
    @changes.push(Change { trip: trip.name, clutch: trip.clutch, is_engaged, crank_angle })
    @has_tripped = true
    @disturb(shafts_of(@design, trip.clutch))
  }

  if @is_chattering() { @is_running = false }
}

fn PlainMachine.ring_until(edit self, time: Fraction) {
  var strikes = List<(Fraction, Bell)>()
  for number, pins in @design.bells {
    course = @courses[pins.shaft]
    from = course.angle_at(@time)
    to = course.angle_at(time)
    for pin in pins.angles {
      var angle = pin.add(from.sub(pin).floor()).add(fraction.one)
      while angle.compare(to) <= 0 {
        strikes.push((course.time_at(angle), Bell(number)))
        angle = angle.add(fraction.one)
      }
    }
  }

  strikes.sort_with((a, b) => a.0.compare(b.0) < 0)
  for (struck_at, bell) in strikes {
    @struck.push(Strike { bell, crank_angle: @courses[solver.crank].angle_at(struck_at) })
  }
}

fn PlainMachine.count_return(edit self, wheel: Size, edge: Fraction, tick: Fraction) {
  if @last_edges[wheel] != edge { @returns.clear() }
  count = if @returns.get(wheel) is some((last, before)) and last == tick { before + 1 } else { 0 }
  @returns[wheel] = (tick, count)
}

fn PlainMachine.note_edge(edit self, wheel: Size, edge: Fraction) {
  if @last_edges[wheel] != edge { @end_runs() }
  @last_edges[wheel] = edge
}

fn PlainMachine.record_arrival(edit self, wheel: Size, time: Fraction) {
  if edit @runs[wheel] is some(run) and run.last.floor() == time.floor() {
    gap = time.sub(run.last)
    run.last = time
    if gap.compare(run.shortest_gap) < 0 {
      run.shortest_gap = gap
      run.count += 1
    }

    if run.count > @max_rebounds { @are_ever_sooner = true }
  } else {
    @runs[wheel] = Run { last: time }
  }
}
