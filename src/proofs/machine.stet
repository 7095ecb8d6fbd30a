// How the stretches between events add up to a turn of the crank that breaks no part.

part of machine

// What stays the same during one call of `turn`.
spec data Setting { design: Kit, sign: Int, ticks_per_turn: Int }

spec fn Machine.setting(self) -> Setting {
  Setting { design: @design, sign: @combination.direction.sign, ticks_per_turn: @ticks_per_turn }
}

// Whether a machine can have gone from one state to another in this much time.
spec fn Setting.is_run(self, from: State, to: State, time: Rational) -> Bool {
  opaque

  time.sign() >= 0
    and (time.sign() > 0 or to.angles == from.angles)
    and to.follows(from, @design)
    and value_of(solver.crank, between(from.angles, to.angles))
      == over(@sign, @ticks_per_turn).times(time)
}

// The same, for a run that began at the time `now`.
spec fn Machine.has_run(self, start: State, until: Rational) -> Bool {
  @setting().is_run(start, @state_at(until), until.minus(integer(@now)))
}

// Whether it has gone on from any state that another had, by this time.
spec fn Machine.has_kept_runs(self, other: Machine, time: Rational) -> Bool {
  every start: State {
    if other.state_at(time).follows(start, @design) { @state_at(time).follows(start, @design) }
  }
}

// What `turn` claims.
spec fn Setting.has_turned(self, from: State, to: State, ticks: Int, is_finished: Bool) -> Bool {
  opaque

  (turned, asked) =
    (value_of(solver.crank, between(from.angles, to.angles)), over(ticks, @ticks_per_turn))
  to.follows(from, @design)
    and (to.angles == from.angles or (ticks != 0 and turned.sign() == ticks.sign()))
    and if is_finished { turned == asked } else { asked.compare(turned) == ticks.sign() }
}

proof fn starts_in_step(design: Kit, courses: Courses) {
  require every path in courses.paths() {
    path.offset == rational.zero() and path.speed == rational.zero()
  }

  claim motion.is_still(courses.angles_at(integer(0)))
  claim design.is_in_step(courses.angles_at(integer(0))), design.allows([], courses.speeds())

  design.allows_rest([], courses.angles_at(integer(0)))
}

proof fn is_always_in_step(design: Kit, courses: Courses, known: Rational, time: Rational) {
  require design.is_in_step(courses.angles_at(known)), design.allows([], courses.speeds())
  claim design.is_in_step(courses.angles_at(time))

  courses.angles_follow_speeds(known, time)
  design.stays_in_step(courses.angles_at(known), courses.speeds(), time.minus(known))
}

proof fn Machine.can_stop_at(self, time: Rational) {
  claim @design.is_in_step(@courses.angles_at(time))

  is_always_in_step(@design, @courses, integer(@now), time)
}

// A run can be empty, and one that is has stopped short of any ticks.
proof fn Machine.starts_run(self, ticks: Int) {
  spec (now, goal) = (integer(@now), integer(@now + ticks.abs()))

  claim @has_run(@state(), until: now)
  claim @setting().has_turned(@state(), @state(), ticks, is_finished: ticks == 0)
  claim now.compare(goal) <= 0

  motion.no_time_moves_nothing(@angles(), [])
  @state().stays(@design)
  rational.identities(now)
  rational.identities(@crank_speed())
  rational.over_equal(ticks, @ticks_per_turn, 0, 1)
  rational.compare_over(ticks, @ticks_per_turn, 0, 1)
  rational.compare_over(@now, 1, @now + ticks.abs(), 1)
}

// The speeds that the shafts have are a way to turn the crank.
proof fn Machine.can_start(self) {
  require @status is :running
  claim @design.can_turn(@combination.clutches, @combination.direction.sign)
}

// A run goes on at the present speeds.
proof fn Machine.runs_on(self, start: State, from: Rational, to: Rational, ticks: Int) {
  spec (now, goal) = (integer(@now), integer(@now + ticks.abs()))

  require @status is :running or to == from, ticks.sign() == @combination.direction.sign
  require @has_run(start, until: from), to.compare(from) >= 0

  claim @has_run(start, until: to)
  claim if to.compare(goal) < 0 {
    @setting().has_turned(start, @state_at(to), ticks, is_finished: false)
  }

  claim if to == goal {
    @setting().has_turned(start, @state_at(to), ticks, is_finished: true)
  }

  (before, time) = (@courses.angles_at(from), to.minus(from))
  rational.compares_by_difference(to, from)
  @courses.angles_follow_speeds(from, to)
  motion.distance_grows(start.angles, before, @courses.speeds(), time)
  if to != from {
    @state_at(from).goes_on(start, @design, @courses.speeds(), time)
  }

  rational.steps_add_up(now, from, to)
  rational.signs(from.minus(now), time)
  rational.distributes(from.minus(now), time, @crank_speed())
  crank_turns(@now, to, ticks, @ticks_per_turn)
}

proof fn crank_turns(now: Int, to: Rational, ticks: Int, ticks_per_turn: Int) {
  spec (time, goal) = (to.minus(integer(now)), integer(now + ticks.abs()))
  spec (turned, asked) =
    (over(ticks.sign(), ticks_per_turn).times(time), over(ticks, ticks_per_turn))

  require ticks != 0, ticks_per_turn > 0

  claim turned.sign() == ticks.sign() * time.sign()
  claim if to.compare(goal) < 0 { asked.compare(turned) == ticks.sign() }
  claim if to == goal { turned == asked }

  (top, bottom) = (to.top - now * to.bottom, to.bottom)
  rational.over_itself(to)
  rational.minus_over(to.top, bottom, now, 1)
  rational.times_over(ticks.sign(), ticks_per_turn, top, bottom)
  rational.signs(over(ticks.sign(), ticks_per_turn), time)
  rational.sign_over(ticks.sign(), ticks_per_turn)
  rational.compare_over(to.top, bottom, now + ticks.abs(), 1)
  rational.compare_over(ticks, ticks_per_turn, ticks.sign() * top, ticks_per_turn * bottom)
  rational.over_equal(ticks, ticks_per_turn, ticks.sign() * top, ticks_per_turn * bottom)
}

// Ticks that there's room for are a whole run.
proof fn Machine.runs_freely(self, ticks: Int) {
  spec (now, goal) = (integer(@now), integer(@now + ticks.abs()))

  claim if min(@room, 0) <= ticks <= max(@room, 0) {
    @setting().has_turned(@state(), @state_at(goal), ticks, is_finished: true)
      and (ticks == 0 or @design.can_turn(@combination.clutches, ticks.sign()))
  }

  @starts_run(ticks)
  if ticks != 0 and min(@room, 0) <= ticks <= max(@room, 0) { @runs_on(@state(), now, goal, ticks) }
}
