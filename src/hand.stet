// Sets a shaft by hand, while the crank is held.
//
// The hand is the crank of a second machine, which has the same parts but no bells or trips. That
// one finds how far each shaft goes, or the jam on the way, before anything here has changed.

part of machine

// Why a shaft can't be set. In a conflict, the parts with these names don't let it get there while
// the crank stands still. In chatter, they're intermittent wheels that bounce without end.
pub type Refusal = is_crank | is_frame | conflict(List<Text>) | chatter(List<Text>)

pub Refusal is Shown {
  fn text(self) -> Text {
    match self {
      :is_crank => "the crank can't be set by hand"
      :is_frame => "the frame can't be set by hand"
      :conflict(parts) => "while the crank is held, the shaft is stopped by {parts.join(", ")}"
      :chatter(parts) => "the shaft is stopped by chatter in {parts.join(", ")} (over max_rebounds)"
    }
  }
}

// Turns a shaft by hand to an angle in net turns, along with whatever its parts make it take. The
// crank and the clutches stay as they are, no bell strikes and no trip acts. If it can't get all
// the way there, the call fails, and nothing changes.
pub fn Machine.set_angle(edit self, shaft: Shaft, angle: Fraction) fails Refusal {
  require shaft.index < @design.shaft_count

  if shaft == kit.crank { fail :is_crank }
  if shaft == kit.frame { fail :is_frame }

  distance = angle.sub(@angle(shaft))
  if distance.sign() != 0 { @shift(@distances_by_hand(shaft, distance)) }
}

// Returns how far each shaft would go if this one were turned by hand.
fn Machine.distances_by_hand(self, shaft: Shaft, distance: Fraction) -> List<Fraction> {
  angles = List.filled_by(@design.shaft_count, index => @angle(Shaft { index }))
  var trial = Machine(
    @design.for_hand(shaft, distance, angles),
    ticks_per_turn: 1,
    max_rebounds: @rebounds.limit,
    max_solutions: @max_solutions,
  )

  trial.combination.clutches = @combination.clutches
  trial.turn(1) catch jam {
    // Every conflict has the hand in it, and that was the last part to be added.
    fail match jam.cause {
      :conflict => Refusal.conflict(jam.parts[..jam.parts.size - 1])
      :chatter => Refusal.chatter(jam.parts)
    }
  }

  var distances = List.filled_by(@design.shaft_count, index => trial.angle(Shaft { index }))
  distances[solver.crank] = fraction.zero
  distances
}

// Moves the shafts at once, and finds the pins and edges that are ahead of them from there.
fn Machine.shift(edit self, distances: [Fraction]) {
  @start_afresh()
  @courses.shift(distances)
  for wheel in 0..@places.size {
    intermittent = @design.intermittents[wheel]
    @move_to(wheel, intermittent.arc.place_at(@courses.angle(intermittent.driver, @now)))
  }

  @leaving.clear()
  @hammers.fill(Hammer())
  @trip_hammers.fill(Hammer())
  @move_origin(Fraction(@now))
}
