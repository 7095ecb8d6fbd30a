// Keeps each group of shafts to the motion that it picked, until something happens in that group.
//
// While a driver is stalled on an edge, its group may have a choice of motions. The solver's pick
// depends on which other drivers are on edges, and those move off as soon as it's made. So they're
// remembered, and are put back on their edges whenever the group has to be solved again.

import ./arc { Phase }
import ./groups { Groups }
import ./kit { Combination, Kit }
import ./solver { Direction }

// A wheel's driver left this edge when its group last picked a motion.
data Departure { group: Size, wheel: Size, edge: Phase }

// `direction` is the way that the crank last moved.
internal type Picks {
  internal readonly groups: Groups,
  direction: Direction = :forward,
  departures: List<Departure> = [],
}

internal fn Picks.new(design: Kit) -> Picks { Picks { groups: Groups(design) } }

// Returns the combination to solve in place of this one, so that each group keeps to its pick.
internal fn Picks.as_picked(self, take combination: Combination) -> Combination {
  if combination.direction == @direction {
    for departure in @departures { combination.phases.set(departure.wheel, departure.edge) }
  }

  combination
}

// Has a group pick afresh.
internal inline fn Picks.drop(edit self, group: Size) { @retain(other => other != group) }

// The same, for all but some groups.
internal inline fn Picks.retain(edit self, is_kept: fn(Size) -> Bool) {
  @departures.retain(departure => is_kept(departure.group))
}

// Notes that the crank is starting to move. If it has reversed, every group has picked afresh.
internal fn Picks.note_start(edit self, direction: Direction) {
  if direction != @direction { @departures.clear() }
  @direction = direction
}

internal inline fn Picks.note_departure(edit self, wheel: Size, edge: Phase) {
  @departures.push(Departure { group: @groups.of_wheel[wheel], wheel, edge })
}

// Notes that the crank can't move. A group that won't let it reverse picks afresh, but nothing has
// happened to the others.
internal fn Picks.note_jam(edit self, design: Kit, combination: Combination) {
  if combination.direction == @direction { return }

  for group in Set.of(@departures.map(departure => departure.group)) {
    parts = design.all_parts().filter(part => @groups.of_part[part] == group)
    if design.problem(combination, parts).speeds() is none { @drop(group) }
  }
}
