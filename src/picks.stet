// Keeps each group of shafts to the motion that it picked, until something happens in that group.
//
// While a driver is stalled on an edge, its group may have a choice of motions. The solver's pick
// depends on which other drivers are on edges, and those move off as soon as it's made. So they're
// remembered, and are put back on their edges whenever the group has to be solved again.
//
// The machine reports what happens, and gets its speeds by way of this module. Neither it nor
// `Speeds` knows about groups.

import ./arc { Phase }
import ./groups { Groups }
import ./kit { Clutch, Combination, Kit, Shaft }
import ./motions { Motions }
import ./solver { Direction }
import ./speeds { Speeds }

// A wheel's driver left this edge when its group last picked a motion.
data Departure { group: Size, wheel: Size, edge: Phase }

// The place in the plan of a tangle that had a wheel on an edge when it was last looked up. Only
// such a stage can have more than one motion.
data Choice { group: Size, place: Size }

// `direction` is the way that the crank last moved.
internal type Picks {
  groups: Groups,
  direction: Direction = :forward,
  departures: List<Departure> = [],
  choices: List<Choice> = [],
}

internal fn Picks.new(design: Kit) -> Picks { Picks { groups: Groups(design) } }

// A group picks afresh when one of its clutches is engaged or released.
internal inline fn Picks.note_clutch(edit self, clutch: Clutch) {
  @drop(@groups.of_clutch[clutch.index])
}

// A group picks afresh when one of its shafts is moved by hand.
internal fn Picks.note_hand(edit self, shaft: Shaft) { @drop(@groups.of_shaft[shaft.index]) }

// A group picks afresh when one of its wheels' drivers comes to an edge. So the next update looks
// up each of its choices, as well as that wheel's stage.
internal inline fn Picks.note_arrival(edit self, wheel: Size, edit speeds: Speeds) {
  group = @groups.of_wheel[wheel]
  @drop(group)
  speeds.make_stale(speeds.place_of(wheel))
  for at in reverse 0..@choices.size {
    if @choices[at].group == group { speeds.make_stale(@choices.swap_remove(at).place) }
  }
}

// Every group picks afresh when the crank reverses. If it's jammed instead, nothing has happened to
// those that would have let it go.
fn Picks.note_reversal(edit self, design: Kit, combination: Combination, can_turn: Bool) {
  if can_turn {
    @direction = combination.direction
    @departures.clear()
    return
  }

  for group in Set.of(@departures.map(departure => departure.group)) {
    parts = design.all_parts().filter(part => @groups.of_part[part] == group)
    if design.problem(combination, parts).speeds() is none { @drop(group) }
  }
}

inline fn Picks.drop(edit self, group: Size) {
  @departures.retain(departure => departure.group != group)
}

// Returns the combination to solve in place of this one, so that each group keeps to its pick.
internal fn Picks.as_picked(self, take combination: Combination) -> Combination {
  if combination.direction == @direction {
    for departure in @departures { combination.phases.set(departure.wheel, departure.edge) }
  }

  combination
}

// Finds every speed again, after a change of direction, of a clutch or of an angle. Returns false
// if the train jams.
internal inline fn Picks.find_all_speeds(
  edit self,
  edit speeds: Speeds,
  design: Kit,
  combination: Combination,
  edit motions: Motions,
) -> Bool {
  proved require identical(design, motions.design)
  claim identical(design, motions.design)

  picked = @as_picked(combination)
  @choices.clear()
  speeds.restart(design, picked)
  can_turn = @update_speeds(edit speeds, design, picked, edit motions)
  if combination.direction != @direction { @note_reversal(design, combination, can_turn) }
  can_turn
}

// Looks up only the stages that are stale. Returns false if the train jams.
internal fn Picks.update_speeds(
  edit self,
  edit speeds: Speeds,
  design: Kit,
  combination: Combination,
  edit motions: Motions,
) -> Bool {
  proved require identical(design, motions.design)
  claim identical(design, motions.design)

  speeds.update(design, combination, edit motions, needs_whole: (so_far, place) => {
    choice = @choice_at(place, so_far, combination) else return false
    @choices.push(choice)

    // Which way a tangle goes from an edge depends on the order in which the solver comes to its
    // group's edges, including any in earlier stages. It never depends on another group.
    place.any_below(earlier => {
      is_on_an_edge(@groups, choice.group, so_far.wheels_at(earlier), combination)
    })
  })
}

// Returns the choice that the tangle at a place has, if any. All of a tangle is in one group.
fn Picks.choice_at(self, place: Size, speeds: Speeds, combination: Combination) -> Choice? {
  wheels = speeds.wheels_at(place)
  group = @groups.of_wheel[try wheels.first()]
  if is_on_an_edge(@groups, group, wheels, combination) { Choice { group, place } } else { none }
}

// Notes that a wheel's driver is moving off an edge, in the motion that has just been picked.
internal inline fn Picks.note_departure(edit self, wheel: Size, edge: Phase) {
  @departures.push(Departure { group: @groups.of_wheel[wheel], wheel, edge })
}

// Once the drivers have moved off, this keeps the picks of only the groups that still have a
// choice. Any other would just be slower to solve with its drivers put back on their edges.
internal inline fn Picks.keep_where_stalled(edit self, speeds: Speeds, combination: Combination) {
  @departures.retain(departure => @choices.any(choice => {
    choice.group == departure.group
      and is_on_an_edge(@groups, choice.group, speeds.wheels_at(choice.place), combination)
  }))
}

// Whether any of these wheels is in the group, and has its driver on an edge.
fn is_on_an_edge(groups: Groups, group: Size, wheels: [Size], combination: Combination) -> Bool {
  wheels.any(wheel => {
    groups.of_wheel[wheel] == group and combination.phases.get(wheel) is :at_start | :at_end
  })
}
