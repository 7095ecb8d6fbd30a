// Trips, which let pins on a shaft work a clutch.

part proofs/trips

import ./bells { Pin, Pins }
import ./fraction { Fraction }
import ./kit { Clutch, Kit }
import ./math/motion { between, moved, value_of }
import ./math/rational { Rational }
import ./solver

// What a trip did to its clutch. `crank_angle` is where the crank was at that very moment.
pub data Change { trip: Text, clutch: Clutch, is_engaged: Bool, crank_angle: Fraction }

// `engages` says what each of its pins does. The kit had `parts_before` parts when it was added.
internal data Trip {
  name: Text,
  clutch: Clutch,
  pins: Pins,
  engages: List<Bool>,
  parts_before: Size,
}

internal fn Trip.new(
  name: Str,
  shaft: Size,
  clutch: Clutch,
  engages_at: [Fraction],
  releases_at: [Fraction],
  parts_before: Size,
) -> Trip {
  pins = Pins(shaft, angles: engages_at + releases_at)
  releasing = Set.of(Pins(shaft, angles: releases_at).angles)
  engages = pins.angles.map(angle => not releasing.has(angle))
  Trip { name, clutch, pins, engages, parts_before }
}

// A pin's arrival at the trip with this number.
internal data Action { trip: Size, pin: Pin, clutch: Clutch, engages: Bool }

// Drops each of one moment's actions that engages a clutch which another releases.
internal fn overrule(edit actions: List<Action>) {
  if actions.size < 2 { return }

  released = Set.of(actions.filter(action => not action.engages).map(action => action.clutch.index))
  actions.retain(action => not (action.engages and released.has(action.clutch.index)))
}

// What a caller can see of a machine, and where all its shafts stood at each change.
internal spec data State {
  angles: List<Rational>,
  clutches: List<Bool>,
  changes: List<Change>,
  angles_at_changes: List<List<Rational>>,
}

// Whether a machine can have come to this state from another. The changes that have been added are
// all that happened to the clutches, and they cut the way into stretches. In each of those, no
// tooth or engaged clutch slips, and no ratchet runs backward.
internal spec fn State.follows(self, start: State, design: Kit) -> Bool {
  opaque

  decreases @changes.size

  claim if result { start.changes.is_prefix_of(@changes) }

  if @changes.size <= start.changes.size {
    return self == State { ..start, angles: @angles }
      and design.allows(@clutches, between(start.angles, @angles))
  }

  before = @before() else return false
  before.follows(start, design)
    and @changes[@changes.size - 1].is_made_at(before.angles, design)
    and before.angles.size == @angles.size
    and design.allows(@clutches, between(before.angles, @angles))
}

// The state just before the last change, or none if that change isn't how its clutch was left.
spec fn State.before(self) -> State? {
  (change, angles) = (try @changes.last(), try @angles_at_changes.last())
  if @clutches.get(change.clutch.index) != change.is_engaged { return none }

  State {
    angles,
    clutches: @clutches.with_item_at(change.clutch.index, not change.is_engaged),
    changes: @changes[..@changes.size - 1],
    angles_at_changes: @angles_at_changes[..@angles_at_changes.size - 1],
  }
}

// Whether it names a trip that works its clutch, and has the crank's angle among these.
internal spec fn Change.is_made_at(self, angles: [Rational], design: Kit) -> Bool {
  @crank_angle.value() == value_of(solver.crank, angles)
    and any trip in design.trips { trip.name == @trip and trip.clutch == @clutch }
}
