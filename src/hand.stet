// Sets a shaft by hand, while the crank is held.
//
// The hand is the crank of a second machine, which has the same parts but no bells or trips. That
// one finds how far each shaft goes, or the jam on the way, before anything here has changed.

part of machine

// Why a shaft can't be set. In a conflict, the parts with these names don't let it get there while
// the crank stands still. In chatter, they're intermittent wheels that bounce without end.
pub type Refusal = is_crank | is_frame | conflict(List<Text>) | chatter(List<Text>)

pub Refusal is Shown {
  fn text(self) -> Text {
    match self {
      :is_crank => "the crank can't be set by hand"
      :is_frame => "the frame can't be set by hand"
      :conflict(parts) => "while the crank is held, the shaft is stopped by {parts.join(", ")}"
      :chatter(parts) => "the shaft is stopped by chatter in {parts.join(", ")} (over max_rebounds)"
    }
  }
}

// Turns a shaft by hand to an angle in net turns, along with whatever its parts make it take. The
// crank and the clutches stay as they are, no bell strikes and no trip acts. If it can't get all
// the way there, the call fails, and nothing changes.
pub fn Machine.set_angle(edit self, shaft: Shaft, angle: Fraction) fails Refusal {
  spec start = (old self).angles()

  require shaft.index < @design.shaft_count
  claim @is_built_as(old self)

  // The shaft gets exactly there, and the crank doesn't move.
  claim if succeeds { shaft.turns(@angles()) == angle.value() }
  claim kit.crank.turns(@angles()) == kit.crank.turns(start)

  // No tooth or engaged clutch slips, and no ratchet runs backward.
  claim @design.allows(@combination.clutches, between(start, @angles()))

  // No bell strikes, and no trip acts.
  claim @struck == old @struck, @changes == old @changes
  claim @combination.clutches == old @combination.clutches

  claim if fails { identical(self, old self) }
  claim if shaft == kit.crank or shaft == kit.frame { fails }

  proof motion.no_time_moves_nothing(start, [])
  proof @design.allows_rest(@combination.clutches, between(start, start))
  if shaft == kit.crank { fail :is_crank }
  if shaft == kit.frame { fail :is_frame }

  distance = angle.sub(@angle(shaft))
  proof rational.compares_by_difference(angle.value(), shaft.turns(start))
  if distance.sign() == 0 { return }

  distances = @distances_by_hand(shaft, distance)
  proof motion.distances_are_kept(start, fraction.values(distances))
  proof rational.identities(kit.crank.turns(start))
  proof rational.minus_undoes_plus(angle.value(), shaft.turns(start))
  proof rational.commutes(distance.value(), shaft.turns(start))
  @shift(distances)
  @picks.note_hand(shaft)
}

// Returns how far each shaft would go if this one were turned by hand.
fn Machine.distances_by_hand(self, shaft: Shaft, distance: Fraction) -> List<Fraction> {
  proved require shaft != kit.crank, shaft.index < @design.shaft_count
  claim if succeeds {
    result.size == @design.shaft_count
      and @design.allows(@combination.clutches, fraction.values(result))
      and result[solver.crank].value() == rational.zero()
      and result[shaft.index].value() == distance.value()
  }

  angles = List.filled_by(@design.shaft_count, index => @angle(Shaft { index }))
  var trial = Machine(
    kit_with_hand(@design, shaft, distance, angles),
    ticks_per_turn: 1,
    max_rebounds: @rebounds.limit,
    max_solutions: @max_solutions,
  )

  trial.combination.clutches = @combination.clutches
  spec start = trial.angles()
  trial.turn(1) catch jam { fail refusal_for(jam) }

  var distances = List.filled_by(@design.shaft_count, index => trial.angle(Shaft { index }))
  distances[solver.crank] = fraction.zero
  prove every index, turns in trial.angles() { between(start, trial.angles())[index] == turns } by {
    rational.identities(turns)
  }

  prove between(start, trial.angles()) == trial.angles()
  prove fraction.values(distances) == motion.holding(solver.crank, trial.angles())
  distances
}

// Returns the second machine's kit. Its last part is the hand, which takes the shaft through the
// distance in one turn.
fn kit_with_hand(design: Kit, shaft: Shaft, distance: Fraction, angles: [Fraction]) -> Kit {
  claim result.shaft_count == design.shaft_count, result.trips.is_empty()
  claim every clutches: [Bool], turns: [Rational] {
    if result.allows(clutches, turns) {
      design.allows(clutches, motion.holding(solver.crank, turns))
    }
  }

  claim every clutches: [Bool], turns: [Rational] {
    if result.allows(clutches, turns) and value_of(solver.crank, turns) == integer(1) {
      value_of(shaft.index, turns) == distance.value()
    }
  }

  var held = design.with_crank_held(angles)
  held.gear_to_crank("hand", shaft, ratio: distance)
  held
}

// Returns the refusal for a jam in that kit. Every conflict there ends with the hand, which isn't
// one of the caller's parts.
fn refusal_for(jam: Jam) -> Refusal {
  match jam.cause {
    :conflict => :conflict(jam.parts[..jam.parts.size - 1])
    :chatter => :chatter(jam.parts)
  }
}

// Moves the shafts at once, and finds the pins and edges that are ahead of them from there.
fn Machine.shift(edit self, distances: [Fraction]) {
  proved require distances.size == @design.shaft_count
  proved require @design.allows(@combination.clutches, fraction.values(distances))
  claim @angles() == moved((old self).angles(), fraction.values(distances), integer(1))
  claim @combination.clutches == old @combination.clutches

  proof @design.stays_in_step(@angles(), fraction.values(distances), integer(1))
  @start_afresh()
  @courses.shift(distances)
  for wheel in 0..@places.size {
    intermittent = @design.intermittents[wheel]
    @move_to(wheel, intermittent.arc.place_at(@courses.angle(intermittent.driver, @now)))
  }

  @leaving.clear()
  @bell_hammers.fill(Hammer())
  @trip_hammers.fill(Hammer())
  @move_origin(Fraction(@now))
}
