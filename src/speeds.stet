// Keeps every shaft's speed up to date, by looking up only the stages that a change has reached.
//
// Each stage is solved once for each combination of its own parts and its inputs' speeds, and the
// solution is kept. Speeds are numbered, so that a lookup does no arithmetic.

import bitset { BitSet }
import ./course { Speed }
import ./fraction { Fraction }
import ./kit { Combination, Kit }
import ./linear { Row, Term }
import ./motions { Motions }
import ./plan { Stage }
import ./solver { Direction }
import ./whole

// A speed's position among those that have been seen.
internal type SpeedId = u32

internal const still: SpeedId = 0

// The stages for one setting of the clutches, in order, and where among them each part is.
data Plan { stages: List<u32>, place_of: List<u32> }

internal type Speeds {
  // Each shaft's speed, and the shafts whose speeds may have changed without the caller's seeing.
  pub readonly of_shaft: List<SpeedId>,
  changed: List<Size> = [],

  values: Set<Speed> = Set.of([Speed(fraction.zero)]),
  ticks_per_turn: Int where it >= 1,

  // Plans have most of their stages in common, and so share their solutions.
  stages: Set<Stage> = Set(),
  plans: Map<List<Bool>, Frozen<Plan>> = Map(),
  plan: Frozen<Plan> = Frozen.of(Plan { stages: [], place_of: [] }),

  // The places in the plan that have to be looked up again.
  stale: BitSet = BitSet(),
  undecided: List<Size> = [],

  // A key has a stage, its inputs' speeds and its wheels' phases. The value is where its members'
  // speeds start in `solved_speeds`, or none if it jams.
  solutions: Map<List<u32>, Size?> = Map(),
  solved_speeds: List<SpeedId> = [],
  key: List<u32> = [],
}

internal fn Speeds.new(shaft_count: Size, ticks_per_turn: Int) -> Speeds {
  Speeds { of_shaft: List.filled(shaft_count, still), ticks_per_turn }
}

internal inline fn Speeds.speed(self, id: SpeedId) -> read Speed { @values.key_at(id) }

// Takes up the plan for a setting of the clutches. It has to be followed by a restart.
internal fn Speeds.plan_for(edit self, design: Kit, clutches: List<Bool>) {
  @plan =
    @plans.get_or_insert_by(clutches, () => Frozen.of(make_plan(design, clutches, edit @stages)))
}

// Calls a function for each intermittent wheel whose driver might move in this plan.
internal fn Speeds.each_driven_wheel(self, visit: fn(Size)) {
  for stage in @plan.stages {
    for wheel in @stages.key_at(stage).wheels { visit(wheel) }
  }
}

// Has the next update find every speed again, after a change of direction or of a clutch.
internal fn Speeds.restart(edit self, direction: Direction) {
  @of_shaft.fill(still)
  @of_shaft[solver.crank] = @number(Fraction(direction.sign, @ticks_per_turn))
  @changed.clear()
  for shaft in 0..@of_shaft.size { @changed.push(shaft) }
  @undecided.clear()
  @stale.clear()
  _ = @stale.add_range(0, @plan.stages.size)
}

fn make_plan(design: Kit, clutches: [Bool], edit known: Set<Stage>) -> Plan {
  var stages = List<u32>(), place_of = List.filled(design.parts.size, u32(0))
  for stage in plan.stages(design, clutches) {
    for part in stage.parts { place_of[part] = u32(stages.size) }
    known.add(stage)
    stages.push(u32(known.position(stage) else panic("it was just added")))
  }

  Plan { stages, place_of }
}

internal inline fn Speeds.take_changed_shaft(edit self) -> Size? { @changed.pop() }

// Notes that an intermittent wheel's driver has come to an edge of its teeth.
internal fn Speeds.note_arrival(edit self, part: Size) { @stale.add(@plan.place_of[part]) }

// Brings the speeds up to date. If the train jams, it returns false, and they mean nothing until
// the next restart.
internal fn Speeds.update(
  edit self,
  design: Kit,
  combination: Combination,
  edit motions: Motions,
) -> Bool {
  while @undecided.pop() is some(place) { @stale.add(place) }

  var from = 0
  while @stale.first_from(from) is some(place) {
    @stale.remove(place)
    from = place + 1
    stage = @plan.stages[place]
    if @stages.key_at(stage).is_tangle and @is_on_an_edge(place, combination) {
      // Which way a tangle goes from an edge depends on the order in which the solver comes to the
      // edges. So that's asked again at each event, and of the whole machine if others feed it.
      @undecided.push(place)
      if place.any_below(earlier => @is_on_an_edge(earlier, combination)) {
        motion = motions.get(design, combination) catch _ { return false }
        for shaft in copy @stages.key_at(stage).members {
          @set(design, place, shaft, @number(motion.speeds[shaft]))
        }

        continue
      }
    }

    start = @solution(design, combination, stage) else return false
    for index in 0..@stages.key_at(stage).members.size {
      @set(design, place, @stages.key_at(stage).members[index], @solved_speeds[start + index])
    }
  }

  true
}

fn Speeds.is_on_an_edge(self, place: Size, combination: Combination) -> Bool {
  wheels = @stages.key_at(@plan.stages[place]).wheels
  wheels.any(wheel => combination.phases.get(wheel) is :at_start | :at_end)
}

// Sets the speed of a member of the stage at this place, and passes a change on to later ones.
inline fn Speeds.set(edit self, design: Kit, place: Size, shaft: Size, speed: SpeedId) {
  if @of_shaft[shaft] == speed { return }
  @of_shaft[shaft] = speed
  @changed.push(shaft)
  for part in design.parts_on[shaft] {
    if @plan.place_of[part] > place { @stale.add(@plan.place_of[part]) }
  }
}

fn Speeds.number(edit self, value: Fraction) -> SpeedId {
  speed = Speed(value)
  @values.add(speed)
  u32(@values.position(speed) else panic("it was just added"))
}

fn Speeds.solution(edit self, design: Kit, combination: Combination, stage: u32) -> Size? {
  @key.clear()
  @key.push(stage)
  for shaft in @stages.key_at(stage).inputs { @key.push(@of_shaft[shaft]) }
  for wheel in @stages.key_at(stage).wheels { @key.push(combination.phases.code(wheel)) }
  if @solutions.get(@key) is some(kept) { return kept }

  var start: Size? = none
  if @solve(design, combination, @stages.key_at(stage)) is some(speeds) {
    start = @solved_speeds.size
    for speed in speeds { @solved_speeds.push(@number(speed)) }
  }

  @solutions[@key] = start
  start
}

// Solves a stage as a small machine of its own, whose crank stands for a speed of 1.
fn Speeds.solve(self, design: Kit, combination: Combination, stage: Stage) -> List<Fraction>? {
  problem = design.problem(combination, stage.parts)
    .rewritten(shaft_count: 1 + stage.members.size, row => @within(stage, row))

  speeds = try problem.speeds()
  speeds[1..].map(speed => fraction.ratio(speed, speeds[solver.crank]))
}

// Returns a row with a stage's members numbered from 1, and its inputs as a multiple of the crank.
fn Speeds.within(self, stage: Stage, row: Row) -> Row {
  var terms = List<Term>(), known = fraction.zero
  for term in row.terms {
    if plan.position_in(stage.members, term.unknown) is some(member) {
      terms.push(Term { ..term, unknown: 1 + member })
    } else {
      weight = fraction.ratio(term.coefficient, whole.one)
      known = known.add(weight.mul(@speed(@of_shaft[term.unknown]).value))
    }
  }

  for edit term in terms { term.coefficient = term.coefficient.mul(known.bottom) }
  terms.push(Term { unknown: solver.crank, coefficient: known.top })
  Row(terms)
}
