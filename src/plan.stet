// Splits a mechanism into stages that can be solved one after another.
//
// Thirty intermittent wheels have a billion combinations, but each wheel matters only to the few
// shafts that hang from it. So the shafts are put in stages, whose speeds depend only on their own
// parts and on earlier stages. The speeds are the same as if everything were solved at once,
// because a stage starts from one of these:
// - A shaft that a rigid part drives from earlier ones. It has no choice of speed.
// - Shafts that several rigid parts fix between them, as in a gearbox. Nor have they.
// - A gate, which is the only way in to a cluster, as the wheel of a main ratchet is.
//   Everything behind it moves in proportion, so the least drag there is at the gate's least speed.
//   Several shafts that are geared together make one gate, as the wheels of a two-way winder do.
// - A tangle, which is a whole cluster that's driven in several places. It's solved as one.
//
// A shaft is open until it's put in a stage or found to be held. A cluster is all the open shafts
// that are joined to each other by parts in play, so clusters break up as the plan is made.
//
// Shafts that nothing joins to the crank are in no stage, and stand still. So do those that are
// found to be held, as by a brake. Like the frame, they're no way in to a cluster.

import ./kit { Kit }
import ./linear { Row, System, Term }
import ./solver

// `parts` are those whose last shafts are among the `members`, and `inputs` are their other shafts.
// `wheels` numbers the intermittent ones. Gearing that fixes the members by way of later shafts is
// among the parts too, and those shafts are the `helpers`.
internal data Stage {
  members: List<Size>,
  helpers: List<Size>,
  parts: List<Size>,
  inputs: List<Size>,
  wheels: List<Size>,
  is_tangle: Bool,
}

// Returns the stages in order, for one setting of the clutches. The first has the shafts that are
// geared to the crank, which is its input.
internal fn stages(design: Kit, clutches: [Bool]) -> List<Stage> {
  var planner = Planner {
    design,
    clutches,
    standings: List.filled(design.shaft_count, Standing.open),
    open_shafts: design.parts.map(part => part.shafts.size),
    visited_by: List.filled(design.shaft_count, 0),
    use_counts: List.filled(design.shaft_count, 0),
  }

  planner.add_stage([solver.crank])
  loop {
    planner.add_driven_shafts()
    part = planner.reached.last() else return planner.stages
    if planner.open_shaft(part) is some(shaft) {
      planner.enter_cluster(shaft)
    } else {
      _ = planner.reached.pop()
    }
  }
}

// Returns the shafts that are in tangles, in order. Drag can't change the speed of any other.
internal fn tangled_shafts(design: Kit, clutches: [Bool]) -> List<Size> {
  tangles = stages(design, clutches).filter(stage => stage.is_tangle)
  tangles.flat_map(stage => stage.members).sorted()
}

type Standing = open | held | in_stage(Size)

type Planner {
  design: read Kit,
  clutches: [Bool],
  stages: List<Stage> = [],
  standings: List<Standing>,

  // How many of each part's shafts are open.
  open_shafts: List<Int>,

  // The parts that have a shaft in a stage, and those of them that have one open shaft left.
  reached: List<Size> = [],
  nearly_closed: List<Size> = [],

  // For each shaft, the number of the last search that visited it.
  searches: Int = 0,
  visited_by: List<Int>,

  // A count for each shaft, which is 0 outside `without_dead_ends`.
  use_counts: List<Int>,
}

fn Planner.is_in_play(self, part: Size) -> Bool { @design.parts[part].is_in_play(@clutches) }

fn Planner.is_rigid(self, part: Size) -> Bool {
  @design.parts[part].kind is :gearing | :clutch(_) and @is_in_play(part)
}

fn Planner.is_way_in(self, part: Size) -> Bool {
  @is_in_play(part) and @design.parts[part].shafts.any(shaft => @standings[shaft] is :in_stage(_))
}

fn Planner.is_open(self, shaft: Size) -> Bool { @standings[shaft] is :open }

fn Planner.open_shaft(self, part: Size) -> Size? {
  for shaft in @design.parts[part].shafts {
    if @is_open(shaft) { return shaft }
  }

  none
}

fn Planner.add_driven_shafts(edit self) {
  while @nearly_closed.pop() is some(part) {
    if @open_shaft(part) is some(shaft) and @fixes(part, shaft) { @add_stage([shaft]) }
  }
}

// Whether a part always fixes this shaft's speed, given those of its others.
fn Planner.fixes(self, part: Size, shaft: Size) -> Bool {
  match @design.parts[part].kind {
    :gearing | :clutch(_) => true
    :ratchet(_) => false
    :intermittent(index) => {
      wheel = @design.intermittents[index]
      shaft != wheel.driver and not wheel.fork.clear.is_empty()
    }
  }
}

// Closes some of the cluster of open shafts that this one is in. A tangle is the last resort.
fn Planner.enter_cluster(edit self, first: Size) {
  cluster = @joined_to(first, _ => true)
  entrances = cluster.filter(shaft => @design.parts_on[shaft].any(part => @is_way_in(part)))
  may_be_gate = not entrances.any(shaft => @is_steered(shaft))
  if may_be_gate and entrances.size == 1 {
    @add_stage([first])
    return
  }

  // The first try has few parts, and finds a usual gearbox. The second keeps the differentials,
  // since the mean of two shafts can be fixed while both are loose.
  rigid = @rigid_parts_on(cluster)
  if @close_by(@without_dead_ends(rigid, max_open_shafts: 3)) { return }
  if @close_by(@without_dead_ends(rigid, max_open_shafts: 2)) { return }
  if may_be_gate and @add_geared_gate(entrances, rigid) { return }

  @add_stage(cluster, is_tangle: true)
}

// Closes some shafts that these rigid parts hold or fix, or returns false if there are none.
fn Planner.close_by(edit self, gearing: [Size]) -> Bool {
  held = stopped_shafts(@design, gearing, shaft => @standings[shaft] is :held)
    .filter(shaft => @is_open(shaft))
  if not held.is_empty() {
    @hold(held)
    return true
  }

  fixed = stopped_shafts(@design, gearing, shaft => not @is_open(shaft))
  if fixed.is_empty() { return false }

  @add_train(fixed, gearing)
  true
}

// Adds a cluster's entrances as one gate, or returns false if its rigid parts don't keep them in
// proportion. One that's a way in would add its input's speed to theirs.
fn Planner.add_geared_gate(edit self, entrances: [Size], rigid: [Size]) -> Bool {
  if rigid.any(part => @is_way_in(part)) { return false }

  gearing = @without_dead_ends(rigid, max_open_shafts: 3, needed: entrances)
  first = entrances[0]
  geared =
    stopped_shafts(@design, gearing, shaft => shaft == first or not @is_open(shaft)) + [first]
  if not entrances.all(shaft => geared.has(shaft)) { return false }

  @add_train(geared.sorted(), gearing)
  true
}

// Returns this shaft, and the open ones that are joined to it by the parts that count.
fn Planner.joined_to(edit self, first: Size, counts: fn(Size) -> Bool) -> List<Size> {
  design = @design
  var cluster: List<Size> = [first], next = 0
  @searches += 1
  @visited_by[first] = @searches
  while next < cluster.size {
    shaft = cluster[next]
    next += 1
    for part in design.parts_on[shaft] {
      if not @is_in_play(part) or not counts(part) { continue }

      for other in design.parts[part].shafts {
        if @is_open(other) and @visited_by[other] != @searches {
          @visited_by[other] = @searches
          cluster.push(other)
        }
      }
    }
  }

  cluster
}

fn Planner.rigid_parts_on(self, cluster: [Size]) -> List<Size> {
  var parts = List<Size>()
  for shaft in cluster {
    for part in @design.parts_on[shaft] {
      if @is_rigid(part) and @open_shaft(part) == shaft { parts.push(part) }
    }
  }

  parts
}

// Drops each part, up to a size, that has one of its open shafts to itself, and so says nothing
// about the others, unless that shaft is needed. That's nearly all of a toy's gearing, so there's
// little left to eliminate.
fn Planner.without_dead_ends(
  edit self,
  take parts: List<Size>,
  max_open_shafts: Int,
  needed: [Size] = [],
) -> List<Size> {
  for shaft in needed { @use_counts[shaft] += 1 }
  for part in parts { @count_uses(part, 1) }

  // Each pass goes the other way, so that a long train is dropped at once from either end.
  loop {
    var left = List<Size>(), count = parts.size
    while parts.pop() is some(part) {
      if 2 <= @open_shafts[part] <= max_open_shafts and @has_own_shaft(part) {
        @count_uses(part, -1)
      } else {
        left.push(part)
      }
    }

    parts = left
    if parts.size == count { break }
  }

  for part in parts { @count_uses(part, -1) }
  for shaft in needed { @use_counts[shaft] -= 1 }
  parts
}

fn Planner.count_uses(edit self, part: Size, change: Int) {
  design = @design
  for shaft in design.parts[part].shafts { @use_counts[shaft] += change }
}

fn Planner.has_own_shaft(self, part: Size) -> Bool {
  @design.parts[part].shafts.any(shaft => @is_open(shaft) and @use_counts[shaft] == 1)
}

// Returns the other shafts that some rigid parts keep still while certain ones are, in order.
fn stopped_shafts(design: Kit, parts: [Size], is_still: fn(Size) -> Bool) -> List<Size> {
  var shafts =
    parts.flat_map(part => design.parts[part].shafts).filter(shaft => not is_still(shaft))
  if shafts.is_empty() { return [] }

  sort_and_dedup(edit shafts)
  var system = System(shafts.size, input: 0)
  for part in parts {
    for link in design.parts[part].links {
      system.add(Row(link.row.terms.filter_map(term => {
        position_in(shafts, term.unknown).map(unknown => Term { ..term, unknown })
      })))
    }
  }

  var stopped = List<Size>()
  for unknown, shaft in shafts {
    if system.is_zero(unknown) { stopped.push(shaft) }
  }

  stopped
}

// Sets aside these shafts, and all that they hold. Parts that push on them get a stage with no
// members, which finds any jam.
fn Planner.hold(edit self, take shafts: List<Size>) {
  design = @design
  for shaft in shafts { @standings[shaft] = :held }

  var pushing = List<Size>()
  while shafts.pop() is some(shaft) {
    for part in design.parts_on[shaft] {
      if not @is_in_play(part) { continue }

      @open_shafts[part] -= 1
      if @is_way_in(part) {
        if @open_shafts[part] == 0 { pushing.push(part) }
        if @open_shafts[part] == 1 { @nearly_closed.push(part) }
      } else if @is_rigid(part) and @open_shafts[part] == 1 and @open_shaft(part) is some(next) {
        @standings[next] = :held
        shafts.push(next)
      }
    }
  }

  if not pushing.is_empty() { @stages.push(@describe([], pushing, is_tangle: false)) }
}

// Adds a stage for one train of the gearing that fixes these shafts. Any other train is left for a
// stage of its own, so that their inputs don't make combinations.
fn Planner.add_train(edit self, fixed: [Size], gearing: [Size]) {
  parts = Set.of(gearing)
  train = @joined_to(fixed[0], part => parts.has(part))
  @add_stage(
    train.filter(shaft => position_in(fixed, shaft) is not none),
    parts: @rigid_parts_on(train).filter(part => parts.has(part)),
  )
}

// A sector's driver may have a choice of ways to go, so it can't be a gate.
fn Planner.is_steered(self, shaft: Size) -> Bool {
  @design.parts_on[shaft].any(part => {
    @design.parts[part].kind is :intermittent(index)
      and @design.intermittents[index].driver == shaft
      and @is_way_in(part)
  })
}

// Adds a stage of these shafts, and of all that are geared to them alone.
fn Planner.add_stage(
  edit self,
  take members: List<Size>,
  take parts: List<Size> = [],
  is_tangle: Bool = false,
) {
  design = @design
  stage = @stages.size
  for shaft in members { @standings[shaft] = :in_stage(stage) }

  var next = 0
  while next < members.size {
    shaft = members[next]
    next += 1
    for part in design.parts_on[shaft] {
      if not @is_in_play(part) { continue }

      @open_shafts[part] -= 1
      if @open_shafts[part] == 0 {
        parts.push(part)
      } else if @is_geared_to(part, stage) and @open_shaft(part) is some(follower) {
        @standings[follower] = :in_stage(stage)
        members.push(follower)
      } else {
        @reached.push(part)
        if @open_shafts[part] == 1 { @nearly_closed.push(part) }
      }
    }
  }

  members.retain(shaft => shaft != solver.crank)
  @stages.push(@describe(members, parts, is_tangle))
}

// Whether a part is gearing that has one open shaft, and all its others in this stage.
fn Planner.is_geared_to(self, part: Size, stage: Size) -> Bool {
  @design.parts[part].kind is :gearing
    and @open_shafts[part] == 1
    and @design.parts[part].shafts.all(
      shaft => @is_open(shaft) or @standings[shaft] == :in_stage(stage)
    )
}

fn Planner.describe(
  self,
  take members: List<Size>,
  take parts: List<Size>,
  is_tangle: Bool,
) -> Stage {
  members.sort()
  sort_and_dedup(edit parts)
  var helpers = List<Size>(), inputs = List<Size>(), wheels = List<Size>()
  for part in parts {
    for shaft in @design.parts[part].shafts {
      if position_in(members, shaft) is not none { continue }
      if @is_open(shaft) { helpers.push(shaft) } else { inputs.push(shaft) }
    }

    if @design.parts[part].kind is :intermittent(index) { wheels.push(index) }
  }

  sort_and_dedup(edit helpers)
  sort_and_dedup(edit inputs)
  Stage { members, helpers, parts, inputs, wheels, is_tangle }
}

fn sort_and_dedup(edit numbers: List<Size>) {
  numbers.sort()
  numbers.dedup()
}

// Finds a shaft in a sorted list.
internal fn position_in(shafts: [Size], shaft: Size) -> Size? {
  at = shafts.partition_point(other => other < shaft)
  if shafts.get(at) == shaft { at } else { none }
}
