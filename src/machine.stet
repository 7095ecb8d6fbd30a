// A mechanism in motion.
//
// Between one event and the next, every shaft has a steady speed, so its angle follows from the
// time. An ordinary tick only counts, and an event touches only the shafts whose speeds it changes.

part hand, proofs/machine

import ./arc { Place }
import ./bells { Bell, Hammer, Strike }
import ./course { Courses }
import ./events { Events, Source }
import ./fraction { Fraction }
import ./gauge
import ./kit { Clutch, Combination, Kit, Shaft }
import ./math/motion { between, moved, value_of }
import ./math/rational { Rational, integer, over }
import ./motions { Jam, Motion, Motions }
import ./picks { Picks }
import ./rebounds { Rebounds }
import ./solver { Direction }
import ./speeds { Speeds }
import ./time { Time }
import ./trips { Action, Change, State }

// The shafts have their speeds unless a wheel has just arrived at an edge, or a clutch, the
// direction or an angle has been changed. A jam stays until the caller changes one of those.
type Status = running | arrived | changed | jammed

pub type Machine {
  // The time, and how many more ticks can pass before anything happens, which is negative if the
  // crank is going backward. After a jam in the middle of a tick, time starts again from there.
  now: Int where it >= 0 = 0,
  room: Int = 0,

  internal readonly design: Kit,
  internal readonly combination: Combination,
  status: Status = :changed,
  last_jam: Jam = Jam { parts: [] },
  motions: Motions,
  speeds: Speeds,
  picks: Picks,
  courses: Courses,
  events: Events,
  rebounds: Rebounds,
  ticks_per_turn: Int where it >= 1,
  max_solutions: Size,

  // The shafts that were put on new courses at the last event.
  turned: List<Size> = [],

  // Where each wheel's driver is. `leaving` has the wheels that may be about to move off an edge.
  places: List<Place>,
  leaving: List<Size> = [],

  bell_hammers: List<Hammer>,
  struck: List<Strike> = [],

  trip_hammers: List<Hammer>,
  internal readonly changes: List<Change> = [],

  // Where all the shafts stood each time that a trip changed a clutch. The proofs cut a turn at
  // these, to show that no clutch slips while it's engaged, even for part of a tick.
  angles_at_changes: ProofOnly<List<List<Rational>>> = proof_only([]),
}
  // Meshed gears always stand in the ratio of their teeth.
  claim @design.is_in_step(@angles())
  claim @angles().size == @design.shaft_count, @design.allows([], @courses.speeds())
  claim if @status is :running | :arrived {
    @design.allows(@combination.clutches, @courses.speeds())
      and value_of(solver.crank, @courses.speeds()) == @crank_speed()
  }
  claim @room == 0 or (@status is :running and @room.sign() == @combination.direction.sign)

  // The parts that a jam names conflict by themselves.
  claim identical(@motions.design, @design), if @status is :jammed { @explains(@last_jam) }

  claim @speeds.limit + @motions.limit == @max_solutions

  // Coasting stops short of the next event.
  claim @room == 0 or @events.agenda.is_clear_until(integer(@now + @room.abs()))

internal spec fn Machine.angles(self) -> [Rational] { @courses.angles_at(integer(@now)) }

internal spec fn Machine.state(self) -> State { @state_at(integer(@now)) }

spec fn Machine.state_at(self, time: Rational) -> State {
  State {
    angles: @courses.angles_at(time),
    clutches: @combination.clutches,
    changes: @changes,
    angles_at_changes: @angles_at_changes,
  }
}

internal spec fn Machine.explains(self, jam: Jam) -> Bool {
  jam.cause is :chatter or jam.is_conflict_in(@design, @combination)
}

spec fn Machine.crank_speed(self) -> Rational { over(@combination.direction.sign, @ticks_per_turn) }

internal spec fn Machine.is_built_as(self, other: Machine) -> Bool {
  identical(@design, other.design)
    and @ticks_per_turn == other.ticks_per_turn
    and @max_solutions == other.max_solutions
}

// Whether it's the same mechanism, and nothing has moved.
internal spec fn Machine.is_as(self, other: Machine) -> Bool {
  @is_built_as(other) and @angles() == other.angles()
}

// Builds a machine from a copy of the kit, with every shaft at an angle of 0.
//
// Intermittent wheels and trips can be made to bounce without end. So if a shaft comes back to one
// end of its teeth or one pin, ever sooner, more than `max_rebounds` times within one tick, while
// none gets to a different one, that's reported as a jam. So is a wheel's driver that comes back
// over 1,000 times, or ten times `max_rebounds` if that's more, even if it's no sooner.
//
// It keeps at most `max_solutions` solutions. A lower limit costs time, and changes no answer.
pub fn Machine.new(
  take design: Kit,
  ticks_per_turn: Int,
  max_rebounds: Size = 100,
  max_solutions: Size = 10_000,
) -> Machine {
  require ticks_per_turn >= 1, max_solutions >= 2
  claim identical(result.design, old design), motion.is_still(result.angles())
  claim result.ticks_per_turn == ticks_per_turn, result.max_solutions == max_solutions

  // Solutions of the whole machine are far larger than those of a stage, so they get a fifth.
  max_whole = max_solutions.ceil_div(5)

  courses = Courses.at_rest(design.shaft_count)
  proof starts_in_step(design, courses)
  Machine {
    combination: design.first_combination(),
    motions: Motions(ticks_per_turn, limit: max_whole, design: proof_only(design)),
    speeds: Speeds(design.shaft_count, ticks_per_turn, limit: max_solutions - max_whole),
    picks: Picks(design),
    courses,
    ticks_per_turn,
    max_solutions,
    events: Events(design),
    bell_hammers: List.filled(design.bells.size, Hammer()),
    places: design.intermittents.map(wheel => wheel.arc.first_place()),
    rebounds: Rebounds(design.intermittents.size, design.trips.size, limit: max_rebounds),
    trip_hammers: List.filled(design.trips.size, Hammer()),
    design,
  }
}

// Returns how many turns the shaft has made, less those that it has made backward.
pub inline fn Machine.angle(self, shaft: Shaft) -> Fraction {
  claim result.value() == shaft.turns(@angles())

  @courses.angle(shaft.index, @now)
}

// Returns how many solutions it holds now, whether of one stage or of the whole machine.
pub fn Machine.solutions_kept(self) -> Size {
  claim result <= @max_solutions

  @speeds.size + @motions.size()
}

pub fn Machine.is_engaged(self, clutch: Clutch) -> Bool { @combination.clutches[clutch.index] }

// Engages or releases a clutch, until a trip's pin next acts on it. Nothing moves, and a jam that
// it causes is found by the next turn.
pub fn Machine.set_clutch(edit self, clutch: Clutch, is_engaged: Bool) {
  claim @is_as(old self), @changes == old @changes
  claim @combination.clutches == (old @combination.clutches).with_item_at(clutch.index, is_engaged)

  if @is_engaged(clutch) == is_engaged { return }
  @start_afresh()
  @change_clutch(clutch, is_engaged)
}

// Turns the crank by a number of ticks, or backward if that's negative. If the train jams, even in
// the middle of a tick, everything stops exactly there, and the call fails.
pub inline fn Machine.turn(edit self, ticks: Int) fails Jam {
  spec start = (old self).angles()
  spec asked = over(ticks, old @ticks_per_turn)

  claim @is_built_as(old self)

  // No tooth or engaged clutch slips, no ratchet runs backward, and a clutch changes only as
  // listed.
  claim @state().follows((old self).state(), @design)
  claim if @design.trips.is_empty() {
    @combination.clutches == old @combination.clutches
      and @design.allows(@combination.clutches, between(start, @angles()))
  }

  // If the crank can't start to turn, nothing happens.
  claim if ticks != 0 and not @design.can_turn(old @combination.clutches, ticks.sign()) {
    fails and @state() == (old self).state()
  }

  // The crank goes all the way, or else it stops short. Nothing moves unless the crank does.
  claim if succeeds { @crank_since(start) == asked }
  claim if fails {
    ticks != 0 and asked.compare(@crank_since(start)) == ticks.sign()
  }

  claim @angles() == start or (ticks != 0 and @crank_since(start).sign() == ticks.sign())

  // The parts in a jam do conflict, and it stays until something is changed.
  claim if fails jam { @explains(jam) }
  claim if fails jam { @is_jammed_by(jam, ticks) }
  claim if (old self).is_jammed_by(old @last_jam, ticks) {
    fails and @last_jam == old @last_jam and @state() == (old self).state()
  }

  proof @runs_freely(ticks)
  if not @coast(ticks) { @drive(ticks) }
}

internal spec fn Machine.crank_since(self, start: [Rational]) -> Rational {
  value_of(solver.crank, between(start, @angles()))
}

internal spec fn Machine.is_jammed_by(self, jam: Jam, ticks: Int) -> Bool {
  @status is :jammed and @last_jam == jam and ticks.sign() == @combination.direction.sign
}

// Returns the strikes since the last call, in order, including any that came before a jam. Bells
// that are struck at the same moment come in the order of their numbers.
pub fn Machine.take_strikes(edit self) -> List<Strike> {
  claim @is_as(old self), @combination == old @combination, @changes == old @changes

  replace(edit @struck, [])
}

// Returns the changes that trips have made since the last call, in order, including any that came
// before a jam. Those at the same moment come in the order that their trips were added.
pub fn Machine.take_changes(edit self) -> List<Change> {
  claim @is_as(old self), @combination == old @combination
  claim result == old @changes, @changes.is_empty()

  replace(edit @changes, [])
}

// Returns how the shafts would start to move if the crank were turned this way, or fails with the
// jam that it would meet at once. Nothing moves.
pub fn Machine.forecast(edit self, direction: Direction) -> Motion fails Jam {
  claim @is_as(old self), @combination == old @combination, @changes == old @changes

  combination = Combination { ..@combination, direction }
  if direction == @combination.direction { @fail_if_stopped(Time.of(Fraction(@now))) }

  picked = @motions.get(@design, @picks.as_picked(combination)) catch _ {
    // Of several conflicts, this names the one that a turn would.
    fail @motions.jam(@design, combination)
  }

  picked.value
}

// Returns the shafts that can turn neither way, whatever the crank does, in the order that they
// were made. Brakes and locking rims hold on purpose, so they don't count, and nor does a sector
// that's on an edge.
pub fn Machine.locked_shafts(self) -> List<Shaft> {
  claim every shaft in result { @design.is_locked(@combination, shaft) }

  @design.lock_problem(@combination).locked_shafts().map(index => Shaft { index })
}

// Returns the names of some parts that lock a shaft by themselves, and wouldn't without any one of
// them, in the order that they were added. There are none if it isn't locked.
pub fn Machine.locking_parts(self, shaft: Shaft) -> List<Text> {
  require shaft.index < @design.shaft_count
  claim result.is_empty() or any parts: [Size] {
    @design.has_names(parts, result) and @design.is_lock(@combination, parts, shaft)
  }

  parts = @design.lock_problem(@combination).locking_parts(shaft.index) else return []
  prove @design.is_lock(@combination, parts, shaft)
  parts.map(part => @design.parts[part].name)
}

// Takes the ticks and returns true if they're all ordinary ones.
inline fn Machine.coast(edit self, ticks: Int) -> Bool {
  claim never allocates
  claim if result { @now == old @now + ticks.abs() } else { identical(self, old self) }
  claim if result and ticks != 0 { @events.agenda.is_clear_until(integer(@now)) }

  if not min(@room, 0) <= ticks <= max(@room, 0) { return false }
  proof @can_stop_at(integer(@now + ticks.abs()))
  proof @events.agenda.is_clear_sooner(@now + ticks.abs(), @now + @room.abs())
  @room -= ticks
  @now += ticks.abs()
  true
}

// Drops what was known about the way ahead, after a change from outside.
fn Machine.start_afresh(edit self) {
  @room = 0
  @status = :changed
  @rebounds.forget()
}

// Engages or releases a clutch, for the caller or for a trip.
inline fn Machine.change_clutch(edit self, clutch: Clutch, is_engaged: Bool) {
  proved require @room == 0

  @status = :changed
  @picks.note_clutch(clutch)
  @combination.clutches[clutch.index] = is_engaged
}

// Goes from one event to the next, until the ticks are used up.
fn Machine.drive(edit self, ticks: Int) fails Jam {
  spec start = (old self).state()

  proved require ticks != 0
  claim @combination.direction.sign == ticks.sign()
  claim @setting().has_turned(start, @state(), ticks, is_finished: succeeds)
  claim @design.can_turn(start.clutches, ticks.sign()) or (fails and @state() == start)
  claim if fails jam { @is_jammed_by(jam, ticks) }
  claim if (old self).is_jammed_by(old @last_jam, ticks) {
    fails and @last_jam == old @last_jam and @state() == (old self).state()
  }

  direction: Direction = if ticks > 0 { :forward } else { :backward }
  if direction != @combination.direction {
    @start_afresh()
    @combination.direction = direction
  }

  @room = 0
  if @now > time.last_tick { @move_origin(Fraction(@now)) }
  goal = time.after(@now, ticks)
  var present = Time.at_tick(@now)
  proof @starts_run(ticks)
  if @status is not :running { @resume(present) }
  proof @can_start()

  while @events.first_until(goal) is some(source) {
    invariant @status is :running, present.value().compare(goal.value()) <= 0
    invariant goal.value() == integer(@now + ticks.abs()), @room == 0

    // The stretches between the events so far add up to a motion that the kit allows.
    invariant @has_run(start, until: present.value())

    if source is :bell(bell) {
      @strike(bell)
      continue
    }

    moment = copy @events.time_of(source)
    if moment.compare(present) < 0 { panic("an event is due in the past") }
    proof @runs_on(start, present.value(), moment.value(), ticks)
    present = moment
    var due: Source? = source
    while due is some(:wheel(wheel)) {
      invariant @status is :running | :arrived, @has_run(start, until: present.value())

      @arrive(wheel, present)
      due = @events.first_until(present)
    }

    if due is not none { @work_clutches(present) }
    proof rational.compares_by_difference(present.value(), goal.value())
    if present.compare(goal) == 0 { break }
    proof @runs_on(start, present.value(), present.value(), ticks)
    if @status is not :running { @resume(present) }
  }

  proof @runs_on(start, present.value(), goal.value(), ticks)
  @stop_at(goal)
  if @status is :running { @make_room() }
}

// Lets the ticks that end before the next event be ordinary ones.
inline fn Machine.make_room(edit self) {
  proved require @status is :running
  claim @angles() == (old self).angles()

  last = @events.agenda.last_clear_tick()
  @room = if last > @now { (last - @now) * @combination.direction.sign } else { 0 }
}

inline fn Machine.strike(edit self, bell: Size) {
  proved require @room == 0

  pins = @design.bells[bell]
  edit hammer = @bell_hammers[bell]
  crank_angle = hammer.strike(pins, @courses, @events.time_of(:bell(bell)))
  @struck.push(Strike { bell: Bell(bell), crank_angle })
  @events.schedule(:bell(bell), hammer.due(pins, @courses))
}

// Lets all the pins that arrive now act together. If they change no clutch, the shafts go on as
// they were, unless that's chatter.
fn Machine.work_clutches(edit self, moment: Time) {
  proved require @status is :running | :arrived, @room == 0
  claim @status is not :jammed, @combination.direction == old @combination.direction
  claim @has_kept_runs(old self, moment.value())

  var actions = List<Action>()
  while @events.first_until(moment) is some(:trip(trip)) { actions.push(@reach_pin(trip, moment)) }

  @rebounds.note_pins(actions, moment)
  if @rebounds.are_too_many() { @status = :arrived }

  trips.overrule(edit actions)
  for action in actions { @act(action, moment) }
}

inline fn Machine.reach_pin(edit self, number: Size, moment: Time) -> Action {
  proved require @room == 0

  trip = @design.trips[number]
  edit hammer = @trip_hammers[number]
  pin = copy hammer.next
  hammer.pass(trip.pins, pin.index + 1)
  action = Action { trip: number, clutch: trip.clutch, engages: trip.engages[pin.index], pin }
  @watch(:trip(number), moment)
  action
}

// Sets a trip's clutch, and lists that if it's a change.
fn Machine.act(edit self, action: Action, moment: Time) {
  proved require @status is not :jammed, @room == 0
  claim @status is not :jammed, @combination.direction == old @combination.direction
  claim @has_kept_runs(old self, moment.value())

  spec before = @state_at(moment.value())
  trip = @design.trips[action.trip]
  if @is_engaged(trip.clutch) == action.engages { return }

  @change_clutch(trip.clutch, action.engages)
  crank_angle = @courses.angle_at(solver.crank, moment)
  change = Change { trip: trip.name, clutch: trip.clutch, is_engaged: action.engages, crank_angle }
  prove every start: State {
    if before.follows(start, @design) { before.after(change).follows(start, @design) }
  } by {
    before.changes_by(start, @design, change)
  }

  @changes.push(change)
  @angles_at_changes = proof_only(@angles_at_changes + [before.angles])
}

// Puts a wheel's driver on the edge that it was heading for.
fn Machine.arrive(edit self, wheel: Size, moment: Time) {
  proved require @status is :running | :arrived, @room == 0
  claim @status is :arrived

  edge = @places[wheel].next(@courses.heading(@design.intermittents[wheel].driver))
  @move_to(wheel, edge)
  @rebounds.note_edge(wheel, edge, moment)
  @picks.note_arrival(wheel, edit @speeds)
  @status = :arrived

  // The driver usually goes on as it was. If it doesn't, this is done again.
  @watch(:wheel(wheel), moment)
}

inline fn Machine.move_to(edit self, wheel: Size, place: Place) {
  proved require @status is not :jammed

  @places[wheel] = place
  @combination.phases.set(wheel, place.phase())
}

// Sets the shafts going again after an event or a change, or stops here if there's a jam.
fn Machine.resume(edit self, moment: Time) fails Jam {
  spec angles = (old @courses).angles_at(moment.value())

  proved require @status is not :running, if @status is :jammed { moment.value() == integer(@now) }
  claim @room == 0, @combination.clutches == old @combination.clutches
  claim if succeeds {
    @status is :running and @now == old @now and @courses.angles_at(moment.value()) == angles
  }

  claim if fails jam {
    @status is :jammed and @last_jam == jam and @angles() == angles
  }

  claim if old @status is :jammed { fails and @last_jam == old @last_jam }

  @fail_if_stopped(moment)
  @find_speeds(moment)
  if @status is :changed { @excuse_swings() }
  @follow_speeds(moment)
  @watch_turned(moment)
  @leave_edges()
  @status = :running
}

// Finds the speeds for the present combination, or stops here if its parts conflict. An arrival has
// only its own group's stages looked up.
inline fn Machine.find_speeds(edit self, moment: Time) fails Jam {
  can_turn = if @status is :changed {
    @picks.find_all_speeds(edit @speeds, @design, @combination, edit @motions)
  } else {
    @picks.update_speeds(edit @speeds, @design, @combination, edit @motions)
  }

  if not can_turn {
    jam = @motions.jam(@design, @combination)
    fail @stop_for(jam, moment)
  }
}

// Moves each driver that's on an edge off it, unless that driver has stalled.
inline fn Machine.leave_edges(edit self) {
  proved require @status is not :jammed

  while @leaving.pop() is some(wheel) {
    place = @places[wheel]
    heading = @courses.heading(@design.intermittents[wheel].driver)
    if place.is_edge() and heading != 0 {
      @picks.note_departure(wheel, place.phase())
      @move_to(wheel, place.next(heading))
    }
  }

  @picks.keep_where_stalled(@speeds, @combination)
}

// A driver isn't bouncing if it's a change of clutch that starts, stops or reverses it.
fn Machine.excuse_swings(edit self) {
  for wheel in 0..@places.size {
    driver = @design.intermittents[wheel].driver
    if @speeds.speed_of(driver).value.sign() != @courses.heading(driver) { @rebounds.excuse(wheel) }
  }
}

inline fn Machine.fail_if_stopped(edit self, moment: Time) fails Jam {
  if @status is :jammed { fail @last_jam }
  if @rebounds.are_too_many() { fail @stop_for(@chatter(moment), moment) }
}

fn Machine.chatter(self, moment: Time) -> Jam {
  var named = List<(Size, Text)>()
  for number, trip in @design.trips {
    if @rebounds.is_trip_chattering(number, moment) { named.push((trip.parts_before, trip.name)) }
  }

  for index, wheel in @design.intermittents {
    part = wheel.fork.part
    if @rebounds.is_wheel_chattering(index, moment) { named.push((part, @design.parts[part].name)) }
  }

  // The sort is stable, so a trip stays ahead of the part that was added next.
  named.sort_by(((parts_before, _)) => parts_before)
  Jam { parts: named.map(((_, name)) => name), cause: :chatter }
}

fn Machine.stop_for(edit self, take jam: Jam, moment: Time) -> Jam {
  proved require @explains(jam)
  claim @angles() == (old @courses).angles_at(moment.value())
  claim @status is :jammed, @last_jam == result

  @room = 0
  @rebounds.forget()
  @stop_at(moment)
  @status = :jammed
  @last_jam = jam
  jam
}

// Puts each shaft whose speed has changed on a new course, and checks every part that could mind.
inline fn Machine.follow_speeds(edit self, moment: Time) {
  spec angles = (old @courses).angles_at(moment.value())
  spec before = (old @courses).speeds()

  proved require @status is :changed | :arrived
  claim @courses.angles_at(moment.value()) == angles
  claim @design.allows(@combination.clutches, @courses.speeds())
  claim value_of(solver.crank, @courses.speeds()) == @crank_speed()

  proof @can_stop_at(moment.value())
  @turned.clear()
  while @speeds.take_changed_shaft() is some(shaft) {
    invariant @courses.angles_at(moment.value()) == angles
    invariant every other, speed in @courses.speeds() {
      speed == value_of(other, before) or @turned.has(other)
    }

    @courses.change_speed(shaft, @speeds.speed_of(shaft), moment)
    @turned.push(shaft)
  }

  is_sound = if @status is :changed {
    gauge.suits_all(@design, @combination, @courses, @ticks_per_turn)
  } else {
    gauge.suits_changes(@design, @combination, @courses, shafts: @turned, wheels: @leaving)
  }

  if not is_sound { panic("the shafts' speeds break one of the kit's parts") }
  proof {
    if @status is :arrived {
      @design.still_allows(@combination.clutches, before, @courses.speeds())
    }

    @design.allows_when_released(@combination.clutches, @courses.speeds())
    is_always_in_step(@design, @courses, moment.value(), integer(@now))
  }
}

// Schedules again the events that depend on the shafts which have been put on new courses.
inline fn Machine.watch_turned(edit self, moment: Time) {
  proved require @room == 0

  for at in 0..@turned.size { @watch_shaft(@turned[at], moment) }
}

// Schedules the next event of each source on a shaft.
inline fn Machine.watch_shaft(edit self, shaft: Size, moment: Time) {
  proved require @room == 0

  for at in 0..@events.sources_on[shaft].size { @watch(@events.sources_on[shaft][at], moment) }
}

// Schedules a source's next event.
inline fn Machine.watch(edit self, source: Source, moment: Time) {
  proved require @room == 0

  due = match source {
    :bell(bell) => @bell_hammers[bell].aim(@design.bells[bell], @courses, moment)
    :wheel(wheel) => @aim_wheel(wheel)
    :trip(trip) => @trip_hammers[trip].aim(@design.trips[trip].pins, @courses, moment)
  }

  @events.schedule(source, due)
}

// Returns when a wheel's driver will come to its next edge, and notes if it's about to leave one.
inline fn Machine.aim_wheel(edit self, wheel: Size) -> Time? {
  intermittent = @design.intermittents[wheel]
  heading = @courses.heading(intermittent.driver)
  if heading == 0 { return none }

  place = @places[wheel]
  if place.is_edge() { @leaving.push(wheel) }
  edge = place.next_edge(heading)
  @courses.time_at(intermittent.driver, :small(edge.turn()), intermittent.arc.mark(edge))
}

// Makes this the present time.
inline fn Machine.stop_at(edit self, moment: Time) {
  proved require @room == 0
  claim @angles() == (old @courses).angles_at(moment.value())

  proof @can_stop_at(moment.value())
  if moment.tick() is some(tick) { @now = tick } else { @move_origin(moment.ticks()) }
}

// Makes a time the new time 0, so that the present is a whole number of ticks, and events have
// short times.
fn Machine.move_origin(edit self, origin: Fraction) {
  proved require @room == 0
  claim @angles() == (old @courses).angles_at(origin.value()),
    @courses.speeds() == (old @courses).speeds()

  proof @can_stop_at(origin.value())
  @now = 0
  @courses.move_origin(origin)
  @rebounds.move_origin(origin)
  for shaft in 0..@design.shaft_count { @watch_shaft(shaft, Time.at_tick(0)) }
}
