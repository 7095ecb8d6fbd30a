// A mechanism in motion.
//
// Between one event and the next, every shaft has a steady speed, so its angle follows from the
// time. An ordinary tick only counts, and an event touches only the shafts whose speeds it changes.

import ./agenda { Agenda }
import ./arc { Phase, Place }
import ./bells { Hammer, Strike }
import ./course { Courses }
import ./fraction { Fraction }
import ./gauge
import ./history { History, Title }
import ./kit { Clutch, Combination, Kit, Shaft }
import ./motions { Jam, Motion, Motions }
import ./rebounds { Rebounds }
import ./solver { Direction }
import ./speeds { SpeedId, Speeds }
import ./time { Time }

// The shafts have their speeds unless a wheel has just arrived at an edge, or something was changed
// from outside. A jam stays until something is.
type Status = running | arrived | changed | jammed

// `watchers` are the sources of events that depend on the shaft.
data Track { speed: SpeedId = speeds.still, watchers: List<Size> = [] }

pub type Machine {
  // The time, and how many more ticks can pass before anything happens, which is negative if the
  // crank is going backward. After a jam in the middle of a tick, time starts again from there.
  now: Int = 0,
  room: Int = 0,

  design: Kit,
  combination: Combination,
  status: Status = :changed,
  last_jam: Jam = Jam { parts: [] },
  history: History = History(),
  motions: Motions,
  speeds: Speeds,
  courses: Courses,
  tracks: List<Track>,
  ticks_per_turn: Int where it >= 1,

  // The shafts that were put on new courses at the last event.
  turned: List<Size> = [],

  // Its sources are the bells and then the intermittent wheels, so that at any one moment the
  // strikes come first.
  agenda: Agenda,
  hammers: List<Hammer>,
  struck: List<Strike> = [],

  // Where each wheel's driver is. `leaving` has the wheels that may be about to move off an edge,
  // and `left` has those that did when the shafts were last given their speeds.
  places: List<Place>,
  leaving: List<Size> = [],
  left: List<(Size, Phase)> = [],
  rebounds: Rebounds,
}

// Builds a machine from a copy of the kit, with every shaft at an angle of 0.
//
// Intermittent wheels can be made to bounce without end. So if a driver comes back to one end of
// its teeth, ever sooner, more than `max_rebounds` times within one tick, that's reported as a jam.
pub fn Machine.new(take design: Kit, ticks_per_turn: Int, max_rebounds: Size = 100) -> Machine {
  require ticks_per_turn >= 1

  watched = design.bells.map(pins => pins.shaft) + design.intermittents.map(wheel => wheel.driver)
  var tracks = List.filled(design.shaft_count, Track {})
  for source, shaft in watched { tracks[shaft].watchers.push(source) }

  Machine {
    combination: design.first_combination(),
    motions: Motions(ticks_per_turn),
    speeds: Speeds(design.shaft_count, ticks_per_turn),
    courses: Courses.at_rest(design.shaft_count),
    tracks,
    ticks_per_turn,
    agenda: Agenda(watched.size),
    hammers: List.filled(design.bells.size, Hammer()),
    places: design.intermittents.map(wheel => wheel.arc.first_place()),
    rebounds: Rebounds(design.intermittents.size, limit: max_rebounds),
    design,
  }
}

// Returns how many turns the shaft has made, less those that it has made backward.
pub inline fn Machine.angle(self, shaft: Shaft) -> Fraction { @courses.angle(shaft.index, @now) }

// Returns how many combinations of engaged parts have been solved and kept, in stages or whole.
pub fn Machine.solutions_kept(self) -> Size { @history.size }

pub fn Machine.is_engaged(self, clutch: Clutch) -> Bool { @combination.clutches[clutch.index] }

// Engages or releases a clutch. Nothing moves, and a jam that it causes is found by the next turn.
pub fn Machine.set_clutch(edit self, clutch: Clutch, is_engaged: Bool) {
  if @is_engaged(clutch) == is_engaged { return }
  @combination.clutches[clutch.index] = is_engaged
  @start_afresh()
}

// Turns the crank by a number of ticks, or backward if that's negative. If the train jams, even in
// the middle of a tick, everything stops exactly there, and the call fails.
pub inline fn Machine.turn(edit self, ticks: Int) fails Jam {
  if not @coast(ticks) { @drive(ticks) }
}

// Returns the strikes since the last call, in order, including any that came before a jam. Bells
// that are struck at the same moment come in the order of their numbers.
pub fn Machine.take_strikes(edit self) -> List<Strike> { replace(edit @struck, []) }

// Returns how the shafts would start to move if the crank were turned this way, or fails with the
// jam that it would meet at once. Nothing moves.
pub fn Machine.forecast(edit self, direction: Direction) -> Motion fails Jam {
  var combination = Combination { ..@combination, direction }
  if direction == @combination.direction {
    @fail_if_stopped(Time.of(Fraction(@now)))

    // The shafts keep the motion that they were given until the next event.
    if @status is :running {
      for (wheel, edge) in @left { combination.phases.set(wheel, edge) }
    }
  }

  if @status is :changed { @take_up_clutches() }
  @history.add(direction, combination.phases)
  @motions.get(@design, combination).value
}

// Takes the ticks and returns true if they're all ordinary ones.
inline fn Machine.coast(edit self, ticks: Int) -> Bool {
  claim never allocates

  if not min(@room, 0) <= ticks <= max(@room, 0) { return false }
  @room -= ticks
  @now += ticks.abs()
  true
}

// Drops what was known about the way ahead, after a change from outside.
fn Machine.start_afresh(edit self) {
  @room = 0
  @status = :changed
  @rebounds.forget()
}

fn Machine.take_up_clutches(edit self) {
  @speeds.plan_for(@design, @combination.clutches)
  var standing = copy @combination.phases
  @speeds.each_driven_wheel(wheel => standing.set(wheel, :at_start))
  @history.turn_to(Title { clutches: @combination.clutches, standing })
}

// Goes from one event to the next, until the ticks are used up.
fn Machine.drive(edit self, ticks: Int) fails Jam {
  direction: Direction = if ticks > 0 { :forward } else { :backward }
  if direction != @combination.direction {
    @combination.direction = direction
    @start_afresh()
  }

  @room = 0
  if @now > time.last_tick { @move_origin(Fraction(@now)) }
  if @status is not :running { @engage(Time.at_tick(@now)) }

  goal = time.after(@now, ticks)
  while @agenda.first_until(goal) is some(source) {
    if source < @hammers.size {
      @strike(source)
      continue
    }

    moment = copy @agenda.time_of(source)
    @arrive(source, moment)
    while @agenda.first_until(moment) is some(another) { @arrive(another, moment) }
    if moment.compare(goal) < 0 { @engage(moment) }
  }

  @stop_at(goal)
  if @status is :running {
    last = if @agenda.first() is some(source) {
      @agenda.time_of(source).tick_before()
    } else {
      Int.max_value()
    }

    @room = (last - @now) * direction.sign
  }
}

inline fn Machine.strike(edit self, bell: Size) {
  pins = @design.bells[bell]
  edit hammer = @hammers[bell]
  @struck.push(hammer.strike(pins, @courses, @agenda.time_of(bell)))
  @agenda.schedule(bell, hammer.due(pins, @courses))
}

// Puts a wheel's driver on the edge that it was heading for.
fn Machine.arrive(edit self, source: Size, moment: Time) {
  wheel = source - @hammers.size
  edge = @places[wheel].next(@courses.heading(@design.intermittents[wheel].driver))
  @move_to(wheel, edge)
  @rebounds.record(wheel, edge, moment)
  @speeds.note_arrival(wheel)
  @status = :arrived

  // The driver usually goes on as it was. If it doesn't, this is done again.
  @watch_wheel(wheel)
}

inline fn Machine.move_to(edit self, wheel: Size, place: Place) {
  @places[wheel] = place
  @combination.phases.set(wheel, place.phase())
}

// Gives each shaft its speed for the present combination, or stops here if there's a jam.
fn Machine.engage(edit self, moment: Time) fails Jam {
  @fail_if_stopped(moment)
  if @status is :changed {
    @take_up_clutches()
    @speeds.restart(@combination.direction)
  }

  @history.add(@combination.direction, @combination.phases)
  if not @speeds.update(@design, @combination, edit @motions) {
    jam = @motions.jam(@design, @combination)
    fail @stop_for(jam, moment)
  }

  @follow_speeds(moment)
  for at in 0..@turned.size {
    shaft = @turned[at]
    for index in 0..@tracks[shaft].watchers.size { @watch(@tracks[shaft].watchers[index], moment) }
  }

  @left.clear()
  while @leaving.pop() is some(wheel) {
    place = @places[wheel]
    heading = @courses.heading(@design.intermittents[wheel].driver)
    if place.is_edge() and heading != 0 {
      @left.push((wheel, place.phase()))
      @move_to(wheel, place.next(heading))
    }
  }

  @status = :running
}

inline fn Machine.fail_if_stopped(edit self, moment: Time) fails Jam {
  if @status is :jammed { fail @last_jam }
  if @rebounds.are_too_many { fail @stop_for(@chatter(moment), moment) }
}

fn Machine.chatter(self, moment: Time) -> Jam {
  var parts = List<Text>()
  for index, wheel in @design.intermittents {
    if @rebounds.include(index, moment) { parts.push(@design.parts[wheel.fork.part].name) }
  }

  Jam { parts, cause: :chatter }
}

fn Machine.stop_for(edit self, take jam: Jam, moment: Time) -> Jam {
  @rebounds.forget()
  @stop_at(moment)
  @status = :jammed
  @last_jam = jam
  jam
}

// Puts each shaft whose speed has changed on a new course, and checks every part that could mind.
inline fn Machine.follow_speeds(edit self, moment: Time) {
  @turned.clear()
  while @speeds.take_changed_shaft() is some(shaft) {
    speed = @speeds.of_shaft[shaft]
    if speed == @tracks[shaft].speed { continue }

    @tracks[shaft].speed = speed
    @courses.change_speed(shaft, @speeds.speed(speed), moment)
    @turned.push(shaft)
  }

  is_sound = if @status is :changed {
    gauge.suits_all(@design, @combination, @courses, @ticks_per_turn)
  } else {
    gauge.suits_changes(@design, @combination, @courses, shafts: @turned, wheels: @leaving)
  }

  if not is_sound { panic("the shafts' speeds break one of the kit's parts") }
}

// Puts a source's next event on the agenda.
fn Machine.watch(edit self, source: Size, moment: Time) {
  if source >= @hammers.size {
    @watch_wheel(source - @hammers.size)
  } else if @hammers[source].aim(@design.bells[source], @courses, moment) is some(due) {
    @agenda.schedule(source, due)
  } else {
    @agenda.cancel(source)
  }
}

fn Machine.watch_wheel(edit self, wheel: Size) {
  source = @hammers.size + wheel
  intermittent = @design.intermittents[wheel]
  heading = @courses.heading(intermittent.driver)
  if heading == 0 {
    @agenda.cancel(source)
    return
  }

  place = @places[wheel]
  if place.is_edge() { @leaving.push(wheel) }
  edge = place.next_edge(heading)
  due = @courses.time_at(intermittent.driver, :small(edge.turn()), intermittent.arc.mark(edge))
  @agenda.schedule(source, due)
}

// Makes this the present time.
inline fn Machine.stop_at(edit self, moment: Time) {
  if moment.tick() is some(tick) { @now = tick } else { @move_origin(moment.ticks()) }
}

// Makes a time the new time 0, so that the present is a whole number of ticks, and events have
// short times.
fn Machine.move_origin(edit self, origin: Fraction) {
  @now = 0
  @courses.move_origin(origin)
  @rebounds.move_origin(origin)
  for source in 0..@hammers.size + @places.size { @watch(source, Time.at_tick(0)) }
}
