// How one state of a machine leads to the next, and what's kept all the way.

part of trips

// A state can lead to itself.
internal proof fn State.stays(self, design: Kit) {
  claim @follows(self, design)

  motion.no_time_moves_nothing(@angles, [])
  design.allows_rest(@clutches, between(@angles, @angles))
}

// The last stretch can go on at any speeds that suit its clutches.
internal proof fn State.goes_on(
  self,
  start: State,
  design: Kit,
  speeds: [Rational],
  time: Rational,
) {
  spec later = State { ..self, angles: moved(@angles, speeds, time) }

  require @follows(start, design), design.allows(@clutches, speeds)
  require @angles.size == speeds.size, time.sign() >= 0

  claim later.follows(start, design)

  from = if @changes.size > start.changes.size {
    @angles_at_changes.last() else []
  } else {
    start.angles
  }

  motion.distance_grows(from, @angles, speeds, time)
  design.allows_more(@clutches, between(from, @angles), speeds, time)
}

internal spec fn State.after(self, change: Change) -> State {
  index = change.clutch.index
  State {
    angles: @angles,
    clutches: if index < @clutches.size {
      @clutches.with_item_at(index, change.is_engaged)
    } else {
      @clutches
    },
    changes: @changes + [change],
    angles_at_changes: @angles_at_changes + [@angles],
  }
}

// A trip can change its clutch at the end of a stretch.
internal proof fn State.changes_by(self, start: State, design: Kit, change: Change) {
  require @follows(start, design), @clutches.get(change.clutch.index) == not change.is_engaged
  require change.is_made_at(@angles, design)
  claim @after(change).follows(start, design)

  motion.no_time_moves_nothing(@angles, [])
  design.allows_rest(@after(change).clutches, between(@angles, @angles))
}

// Whether each of some clutches was engaged at the start, and has had no change listed since.
internal spec fn State.has_left_alone(self, held: [Bool], start: State) -> Bool {
  every index, is_held in held {
    if is_held {
      start.clutches.get(index) == true
        and every at in start.changes.size..@changes.size { @changes[at].clutch.index != index }
    }
  }
}

// Such clutches hold all the way, as gears and ratchets do.
internal proof fn State.holds(self, start: State, design: Kit, held: [Bool]) {
  require @follows(start, design), @has_left_alone(held, start)
  decreases @changes.size

  claim design.allows(held, between(start.angles, @angles))
  claim every index, is_held in held {
    if is_held { @clutches.get(index) == true }
  }

  if @changes.size <= start.changes.size { return }

  before = @before() else return
  before.holds(start, design, held)
  (so_far, rest) = (between(start.angles, before.angles), between(before.angles, @angles))
  design.allows_more(held, so_far, rest, rational.integer(1))
  motion.distances_add_up(start.angles, before.angles, @angles)
}
