// Splits a mechanism into stages that can be solved one after another.
//
// Thirty intermittent wheels have a billion combinations, but each wheel matters only to the few
// shafts that hang from it. So the shafts are put in stages, whose speeds depend only on their own
// parts and on earlier stages. The speeds are the same as if everything were solved at once,
// because a stage starts from one of these:
// - A shaft that a rigid part drives from earlier ones. It has no choice of speed.
// - A gate, which is the only way in to a group of shafts, as the wheel of a main ratchet is.
//   Everything behind it moves in proportion, so the least drag there is at the gate's least speed.
// - A tangle, which is a whole group of shafts that's driven in several places. It's solved as one.
// Shafts that nothing joins to the crank are in no stage, and stand still.

import ./kit { Kit }
import ./solver

// `parts` are those whose last shafts are among the `members`, and `inputs` are their other shafts.
// `wheels` numbers the intermittent ones.
internal data Stage {
  members: List<Size>,
  parts: List<Size>,
  inputs: List<Size>,
  wheels: List<Size>,
  is_tangle: Bool,
}

// Returns the stages in order, for one setting of the clutches. The first has the shafts that are
// geared to the crank, which is its input.
internal fn stages(design: Kit, clutches: [Bool]) -> List<Stage> {
  var planner = Planner {
    design,
    clutches,
    stage_of: List<Size?>.filled(design.shaft_count, none),
    open_shafts: design.parts.map(part => part.shafts.size),
    visited_for: List.filled(design.shaft_count, 0),
  }

  planner.add_stage([solver.crank])
  loop {
    planner.add_driven_shafts()
    part = planner.reached.pop() else return planner.stages
    if planner.open_shaft(part) is some(shaft) { planner.add_group(shaft) }
  }
}

// Returns the shafts that are in tangles, in order. Drag can't change the speed of any other.
internal fn tangled_shafts(design: Kit, clutches: [Bool]) -> List<Size> {
  tangles = stages(design, clutches).filter(stage => stage.is_tangle)
  tangles.flat_map(stage => stage.members).sorted()
}

// A shaft is open until it's in a stage.
type Planner {
  design: read Kit,
  clutches: [Bool],
  stages: List<Stage> = [],
  stage_of: List<Size?>,

  // How many of each part's shafts are open.
  open_shafts: List<Int>,

  // The parts that have a shaft in a stage, and those of them that have one open shaft left.
  reached: List<Size> = [],
  nearly_closed: List<Size> = [],

  // For each shaft, the stage for which a search last visited it.
  visited_for: List<Int>,
}

fn Planner.is_in_play(self, part: Size) -> Bool { @design.parts[part].is_in_play(@clutches) }

fn Planner.open_shaft(self, part: Size) -> Size? {
  for shaft in @design.parts[part].shafts {
    if @stage_of[shaft] is none { return shaft }
  }

  none
}

fn Planner.add_driven_shafts(edit self) {
  while @nearly_closed.pop() is some(part) {
    if @open_shaft(part) is some(shaft) and @fixes(part, shaft) { @add_stage([shaft]) }
  }
}

// Whether a part always fixes this shaft's speed, given those of its others.
fn Planner.fixes(self, part: Size, shaft: Size) -> Bool {
  match @design.parts[part].kind {
    :gearing | :clutch(_) => true
    :ratchet(_) => false
    :intermittent(index) => {
      wheel = @design.intermittents[index]
      shaft != wheel.driver and not wheel.fork.clear.is_empty()
    }
  }
}

// Adds the gate of the group of open shafts that this one is in, or else all of them as a tangle.
fn Planner.add_group(edit self, first: Size) {
  design = @design
  var group: List<Size> = [first], has_other_way_in = false, next = 0
  @visited_for[first] = @stages.size
  while next < group.size {
    shaft = group[next]
    next += 1
    for part in design.parts_on[shaft] {
      if not @is_in_play(part) { continue }

      shafts = design.parts[part].shafts
      is_way_in = @open_shafts[part] < shafts.size
      if is_way_in and (shaft != first or @is_steered_by(part, shaft)) { has_other_way_in = true }
      for other in shafts {
        if @stage_of[other] is none and @visited_for[other] != @stages.size {
          @visited_for[other] = @stages.size
          group.push(other)
        }
      }
    }
  }

  if has_other_way_in { @add_stage(group, is_tangle: true) } else { @add_stage([first]) }
}

// A sector's driver may have a choice of ways to go, so it can't be a gate.
fn Planner.is_steered_by(self, part: Size, shaft: Size) -> Bool {
  @design.parts[part].kind is :intermittent(index) and @design.intermittents[index].driver == shaft
}

// Adds a stage of these shafts, and of all that are geared to them alone.
fn Planner.add_stage(edit self, take members: List<Size>, is_tangle: Bool = false) {
  design = @design
  stage = @stages.size
  for shaft in members { @stage_of[shaft] = stage }

  var parts = List<Size>(), next = 0
  while next < members.size {
    shaft = members[next]
    next += 1
    for part in design.parts_on[shaft] {
      if not @is_in_play(part) { continue }

      @open_shafts[part] -= 1
      if @open_shafts[part] == 0 {
        parts.push(part)
      } else if @is_geared_to(part, stage) and @open_shaft(part) is some(follower) {
        @stage_of[follower] = stage
        members.push(follower)
      } else {
        @reached.push(part)
        if @open_shafts[part] == 1 { @nearly_closed.push(part) }
      }
    }
  }

  members.retain(shaft => shaft != solver.crank)
  @stages.push(describe(design, members, parts, is_tangle))
}

// Whether a part is gearing that has one open shaft, and all its others in this stage.
fn Planner.is_geared_to(self, part: Size, stage: Size) -> Bool {
  @design.parts[part].kind is :gearing
    and @open_shafts[part] == 1
    and @design.parts[part].shafts.all(shaft => (@stage_of[shaft] else stage) == stage)
}

fn describe(
  design: Kit,
  take members: List<Size>,
  take parts: List<Size>,
  is_tangle: Bool,
) -> Stage {
  members.sort()
  parts.sort()
  var inputs = List<Size>(), wheels = List<Size>()
  for part in parts {
    for shaft in design.parts[part].shafts {
      if position_in(members, shaft) is none { inputs.push(shaft) }
    }

    if design.parts[part].kind is :intermittent(index) { wheels.push(index) }
  }

  inputs.sort()
  inputs.dedup()
  Stage { members, parts, inputs, wheels, is_tangle }
}

// Finds a shaft in a sorted list.
internal fn position_in(shafts: [Size], shaft: Size) -> Size? {
  at = shafts.partition_point(other => other < shaft)
  if shafts.get(at) == shaft { at } else { none }
}
