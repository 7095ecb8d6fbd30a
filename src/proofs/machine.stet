// How the stretches between events add up to a turn of the crank that breaks no part.

part of machine

// What stays the same during one call of `turn`.
spec data Setting { design: Kit, clutches: List<Bool>, sign: Int, ticks_per_turn: Int }

spec fn Machine.setting(self) -> Setting {
  Setting {
    design: @design,
    clutches: @combination.clutches,
    sign: @combination.direction.sign,
    ticks_per_turn: @ticks_per_turn,
  }
}

// Whether the shafts can have gone from some angles to others in this much time.
spec fn Setting.is_run(self, from: [Rational], to: [Rational], time: Rational) -> Bool {
  opaque

  time.sign() >= 0
    and (time.sign() > 0 or to == from)
    and @design.allows(@clutches, between(from, to))
    and value_of(solver.crank, between(from, to)) == over(@sign, @ticks_per_turn).times(time)
}

// The same, for a run that began at the time `now`.
spec fn Machine.has_run(self, start: [Rational], until: Rational) -> Bool {
  @setting().is_run(start, @courses.angles_at(until), until.minus(integer(@now)))
}

// What `turn` claims.
spec fn Setting.has_turned(
  self,
  from: [Rational],
  to: [Rational],
  ticks: Int,
  is_finished: Bool,
) -> Bool {
  opaque

  (turned, asked) = (value_of(solver.crank, between(from, to)), over(ticks, @ticks_per_turn))
  @design.allows(@clutches, between(from, to))
    and (to == from or (ticks != 0 and turned.sign() == ticks.sign()))
    and if is_finished { turned == asked } else { asked.compare(turned) == ticks.sign() }
}

proof fn starts_in_step(design: Kit, courses: Courses) {
  require every path in courses.paths() {
    path.offset == rational.zero() and path.speed == rational.zero()
  }

  claim motion.is_still(courses.angles_at(integer(0)))
  claim design.is_in_step(courses.angles_at(integer(0))), design.allows([], courses.speeds())

  design.allows_rest([], courses.angles_at(integer(0)))
}

proof fn is_always_in_step(design: Kit, courses: Courses, known: Rational, time: Rational) {
  require design.is_in_step(courses.angles_at(known)), design.allows([], courses.speeds())
  claim design.is_in_step(courses.angles_at(time))

  courses.angles_follow_speeds(known, time)
  design.stays_in_step(courses.angles_at(known), courses.speeds(), time.minus(known))
}

proof fn Machine.can_stop_at(self, time: Rational) {
  claim @design.is_in_step(@courses.angles_at(time))

  is_always_in_step(@design, @courses, integer(@now), time)
}

// A run can be empty, and one that is has stopped short of any ticks.
proof fn Machine.starts_run(self, ticks: Int) {
  spec (now, goal) = (integer(@now), integer(@now + ticks.abs()))

  claim @has_run(@angles(), until: now)
  claim @setting().has_turned(@angles(), @angles(), ticks, is_finished: ticks == 0)
  claim now.compare(goal) <= 0

  motion.no_time_moves_nothing(@angles(), [])
  @design.allows_rest(@combination.clutches, between(@angles(), @angles()))
  rational.identities(now)
  rational.identities(@crank_speed())
  rational.over_equal(ticks, @ticks_per_turn, 0, 1)
  rational.compare_over(ticks, @ticks_per_turn, 0, 1)
  rational.compare_over(@now, 1, @now + ticks.abs(), 1)
}

// A run goes on at the present speeds.
proof fn Machine.runs_on(self, start: [Rational], from: Rational, to: Rational, ticks: Int) {
  spec (now, goal) = (integer(@now), integer(@now + ticks.abs()))
  spec angles = @courses.angles_at(to)

  require @status is :running | :arrived, ticks.sign() == @combination.direction.sign
  require @has_run(start, until: from), to.compare(from) >= 0

  claim @has_run(start, until: to)
  claim if to.compare(goal) < 0 {
    @setting().has_turned(start, angles, ticks, is_finished: false)
  }

  claim if to == goal {
    @setting().has_turned(start, angles, ticks, is_finished: true)
  }

  (before, time) = (@courses.angles_at(from), to.minus(from))
  rational.compares_by_difference(to, from)
  @courses.angles_follow_speeds(from, to)
  motion.distance_grows(start, before, @courses.speeds(), time)
  @design.allows_more(@combination.clutches, between(start, before), @courses.speeds(), time)
  rational.steps_add_up(now, from, to)
  rational.signs(from.minus(now), time)
  rational.distributes(from.minus(now), time, @crank_speed())
  crank_turns(@now, to, ticks, @ticks_per_turn)
}

proof fn crank_turns(now: Int, to: Rational, ticks: Int, ticks_per_turn: Int) {
  spec (time, goal) = (to.minus(integer(now)), integer(now + ticks.abs()))
  spec (turned, asked) =
    (over(ticks.sign(), ticks_per_turn).times(time), over(ticks, ticks_per_turn))

  require ticks != 0, ticks_per_turn > 0

  claim turned.sign() == ticks.sign() * time.sign()
  claim if to.compare(goal) < 0 { asked.compare(turned) == ticks.sign() }
  claim if to == goal { turned == asked }

  (top, bottom) = (to.top - now * to.bottom, to.bottom)
  rational.over_itself(to)
  rational.minus_over(to.top, bottom, now, 1)
  rational.times_over(ticks.sign(), ticks_per_turn, top, bottom)
  rational.signs(over(ticks.sign(), ticks_per_turn), time)
  rational.sign_over(ticks.sign(), ticks_per_turn)
  rational.compare_over(to.top, bottom, now + ticks.abs(), 1)
  rational.compare_over(ticks, ticks_per_turn, ticks.sign() * top, ticks_per_turn * bottom)
  rational.over_equal(ticks, ticks_per_turn, ticks.sign() * top, ticks_per_turn * bottom)
}

// Ticks that there's room for are a whole run.
proof fn Machine.runs_freely(self, ticks: Int) {
  spec (now, goal) = (integer(@now), integer(@now + ticks.abs()))

  claim if min(@room, 0) <= ticks <= max(@room, 0) {
    @setting().has_turned(@angles(), @courses.angles_at(goal), ticks, is_finished: true)
  }

  @starts_run(ticks)
  if ticks != 0 and min(@room, 0) <= ticks <= max(@room, 0) {
    @runs_on(@angles(), now, goal, ticks)
  }
}
