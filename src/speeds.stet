// Keeps every shaft's speed up to date, by looking up only the stages that a change has reached.
//
// Each stage is solved once for each combination of its own parts and its inputs' speeds, and the
// solution is kept until there are too many. Speeds are numbered, so that a lookup does no
// arithmetic.

import ./course { Speed }
import ./fraction { Fraction }
import ./kit { Combination, Kit }
import ./linear { Row, Term }
import ./motions { Motions }
import ./plan { Stage }
import ./solver
import ./trie { Trie }
import ./whole { Positive }

// A speed's position in `values`. Forgetting changes these, so they never leave this module.
type SpeedId = u32

const still: SpeedId = 0

// A place in a plan. Its stage's node in the trie is `root`. Its members are inputs to the later
// places that the plan's `readers` has from `first_reader` up to `readers_end`.
data Step { stage: u32, root: u32, first_reader: u32, readers_end: u32 }

// The stages for one setting of the clutches, in order, and the place of each intermittent wheel.
data Plan { steps: List<Step> = [], readers: List<u32> = [], wheel_places: List<u32> = [] }

// If a stage turns, its members' speeds start at this position in `solved_speeds`.
type Solution = unsolved | jams | turns(u32)

internal type Speeds {
  // Each shaft's speed, the one that the caller last saw, and the shafts for which those may
  // differ.
  of_shaft: List<SpeedId>,
  seen: List<SpeedId>,
  changed: List<Size> = [],

  values: Set<Speed> = Set.of([Speed(fraction.zero)]),
  ticks_per_turn: Positive,

  // Plans have most of their stages in common, and so share their solutions.
  stages: Set<Stage> = Set(),
  plans: Map<List<Bool>, Frozen<Plan>> = Map(),
  plan: Frozen<Plan> = Frozen.of(Plan {}),

  // A bit for each place in the plan that has to be looked up again.
  stale: List<u64> = [],

  // A solution's node is for its stage, and then its inputs' speeds and its wheels' phases.
  nodes: Trie = Trie(),
  solutions: List<Solution> = [],
  solved_speeds: List<SpeedId> = [],

  // `size` counts the solutions. `load` also counts the plans, and the times that new speeds were
  // copied from a whole solution, since either can pile up while no stage is solved.
  internal readonly size: Size = 0,
  load: Size = 0,
  internal readonly limit: Positive,
}
  claim @size <= @load, @size <= @limit

internal fn Speeds.new(shaft_count: Size, ticks_per_turn: Positive, limit: Positive) -> Speeds {
  at_rest = List.filled(shaft_count, still)
  Speeds { of_shaft: at_rest, seen: at_rest, ticks_per_turn, limit }
}

internal inline fn Speeds.speed_of(self, shaft: Size) -> read Speed {
  @values.key_at(@of_shaft[shaft])
}

// Returns the place in the plan of an intermittent wheel's stage.
internal inline fn Speeds.place_of(self, wheel: Size) -> Size { @plan.wheel_places[wheel] }

internal inline fn Speeds.wheels_at(self, place: Size) -> [Size] { @stage_at(place).wheels }

inline fn Speeds.stage_at(self, place: Size) -> read Stage {
  @stages.key_at(@plan.steps[place].stage)
}

// Takes up the plan for a setting of the clutches.
fn Speeds.plan_for(edit self, design: Kit, clutches: List<Bool>) {
  if not @plans.has(clutches) {
    @plans[clutches] = Frozen.of(@make_plan(design, clutches))
    @load += 1
  }

  @plan = @plans[clutches]
}

fn Speeds.make_plan(edit self, design: Kit, clutches: [Bool]) -> Plan {
  stages = plan.stages(design, clutches)
  var place_of = List.filled(design.shaft_count, u32(0)), reads = List<(u32, u32)>()
  var wheel_places = List.filled(design.intermittents.size, u32(0))
  for place, stage in stages {
    for shaft in stage.members { place_of[shaft] = u32(place) }
    for wheel in stage.wheels { wheel_places[wheel] = u32(place) }

    // Only a restart changes the first stage's speeds, or those of shafts that are in none.
    for shaft in stage.inputs {
      if place_of[shaft] > 0 { reads.push((place_of[shaft], u32(place))) }
    }
  }

  reads.sort_by_int(((source, _)) => source)
  var steps = List<Step>(), readers = List<u32>()
  steps.reserve_exact(stages.size)
  readers.reserve_exact(reads.size)
  for place, stage in stages {
    first_reader = u32(readers.size)
    while reads.get(readers.size) is some((source, reader)) and source == place {
      readers.push(reader)
    }

    @stages.add(stage)
    number = u32(@stages.position(stage) else panic("it was just added"))
    root = @nodes.step(trie.root, number)
    steps.push(Step { stage: number, root, first_reader, readers_end: u32(readers.size) })
  }

  Plan { steps, readers, wheel_places }
}

// Drops all that's kept, apart from the speeds that shafts have. The plan is made again with the
// same places, so an update can go on from where it was.
fn Speeds.forget(edit self, design: Kit, clutches: List<Bool>) {
  claim @size == 0, @load == 0

  before = replace(edit @values, Set.of([Speed(fraction.zero)]))
  for shaft in 0..@of_shaft.size {
    @of_shaft[shaft] = @number(before.key_at(@of_shaft[shaft]).value)
    @seen[shaft] = @number(before.key_at(@seen[shaft]).value)
  }

  @stages.clear()
  @plans.clear()
  @nodes = Trie()
  @solutions.clear()
  @solved_speeds.clear()
  @plan_for(design, clutches)
  @size = 0
  @load = 0
}

// Has the next update find every speed again, after a change of direction or of a clutch.
internal fn Speeds.restart(edit self, design: Kit, combination: Combination) {
  @plan_for(design, combination.clutches)
  @of_shaft.fill(still)
  @of_shaft[solver.crank] = @number(Fraction(combination.direction.sign, @ticks_per_turn))
  @changed.clear()
  for shaft in 0..@of_shaft.size { @changed.push(shaft) }
  @make_all_stale()
}

inline fn Speeds.make_all_stale(edit self) {
  (full_words, rest) = (@plan.steps.size / 64, @plan.steps.size % 64)
  @stale.clear()
  @stale.grow_to(full_words, ~u64(0))
  @stale.push((u64(1) << rest) - 1)
}

// Has the next update look up the stage at a place in the plan.
internal inline fn Speeds.make_stale(edit self, place: Size) {
  @stale[place / 64] |= u64(1) << (place % 64)
}

// Returns a shaft whose speed isn't the one that it had when it was last returned.
internal inline fn Speeds.take_changed_shaft(edit self) -> Size? {
  while @changed.pop() is some(shaft) {
    if @seen[shaft] == @of_shaft[shaft] { continue }
    @seen[shaft] = @of_shaft[shaft]
    return shaft
  }

  none
}

// Brings the speeds up to date. If the train jams, it returns false, and they mean nothing until
// the next restart. `needs_whole` is given the place of each stale tangle, and says whether that
// has to be solved along with the whole machine.
internal inline fn Speeds.update(
  edit self,
  design: Kit,
  combination: Combination,
  edit motions: Motions,
  needs_whole: fn(Speeds, Size) -> Bool,
) -> Bool {
  proved require identical(design, motions.design)
  claim identical(design, motions.design)

  for word in 0..@stale.size {
    while @stale[word] != 0 {
      place = word * 64 + @stale[word].trailing_zeros()
      @stale[word] &= @stale[word] - 1
      if @load >= @limit { @forget(design, combination.clutches) }

      can_turn = if @stage_at(place).is_tangle and needs_whole(self, place) {
        @copy_whole_solution(design, combination, place, edit motions)
      } else {
        @look_up(design, combination, place)
      }

      if not can_turn { return false }
    }
  }

  true
}

// Takes a stage's speeds from its own solution, and makes its readers stale if they've changed.
inline fn Speeds.look_up(edit self, design: Kit, combination: Combination, place: Size) -> Bool {
  proved require @load < @limit

  step = @plan.steps[place]
  stage = @stages.key_at(step.stage)
  var node = step.root
  for shaft in stage.inputs { node = @nodes.step(node, @of_shaft[shaft]) }
  for wheel in stage.wheels { node = @nodes.step(node, combination.phases.code(wheel)) }
  if (@solutions.get(node) else :unsolved) is :unsolved {
    @keep_solution(design, combination, step.stage, node)
  }

  :turns(start) = @solutions[node] else return false
  changed_before = @changed.size
  for index, shaft in @stages.key_at(step.stage).members {
    speed = @solved_speeds[start + index]
    if @of_shaft[shaft] != speed {
      @of_shaft[shaft] = speed
      @changed.push(shaft)
    }
  }

  if @changed.size > changed_before {
    for reader in step.first_reader..step.readers_end { @make_stale(@plan.readers[reader]) }
  }

  true
}

// Takes a tangle's speeds from a solution of the whole machine. No later stage reads them.
fn Speeds.copy_whole_solution(
  edit self,
  design: Kit,
  combination: Combination,
  place: Size,
  edit motions: Motions,
) -> Bool {
  proved require identical(design, motions.design)
  claim identical(design, motions.design)

  motion = motions.get(design, combination) catch _ { return false }
  known = @values.size
  for shaft in copy @stage_at(place).members {
    @of_shaft[shaft] = @number(motion.speeds[shaft])
    @changed.push(shaft)
  }

  if @values.size > known { @load += 1 }
  true
}

fn Speeds.number(edit self, value: Fraction) -> SpeedId {
  speed = Speed(value)
  @values.add(speed)
  u32(@values.position(speed) else panic("it was just added"))
}

fn Speeds.keep_solution(edit self, design: Kit, combination: Combination, stage: u32, node: u32) {
  proved require @load < @limit

  @size += 1
  @load += 1
  @solutions.grow_to(@nodes.size, :unsolved)
  if @solve(design, combination, @stages.key_at(stage)) is some(speeds) {
    @solutions[node] = :turns(u32(@solved_speeds.size))
    for speed in speeds { @solved_speeds.push(@number(speed)) }
  } else {
    @solutions[node] = :jams
  }
}

// Solves a stage as a small machine of its own, whose crank stands for a speed of 1.
fn Speeds.solve(self, design: Kit, combination: Combination, stage: Stage) -> List<Fraction>? {
  problem = design.problem(combination, stage.parts)
    .rewritten(shaft_count: 1 + stage.members.size + stage.helpers.size, row => @within(stage, row))

  speeds = try problem.speeds()
  speeds[1..1 + stage.members.size].map(speed => fraction.ratio(speed, speeds[solver.crank]))
}

// Returns a row with a stage's members and then its helpers numbered from 1, and its inputs as a
// multiple of the crank.
fn Speeds.within(self, stage: Stage, row: Row) -> Row {
  var terms = List<Term>(), known = fraction.zero
  for term in row.terms {
    if plan.position_in(stage.members, term.unknown) is some(member) {
      terms.push(Term { ..term, unknown: 1 + member })
    } else if plan.position_in(stage.helpers, term.unknown) is some(helper) {
      terms.push(Term { ..term, unknown: 1 + stage.members.size + helper })
    } else {
      weight = fraction.ratio(term.coefficient, whole.one)
      known = known.add(weight.mul(@speed_of(term.unknown).value))
    }
  }

  for edit term in terms { term.coefficient = term.coefficient.mul(known.bottom()) }
  terms.push(Term { unknown: solver.crank, coefficient: known.top() })
  Row(terms)
}
