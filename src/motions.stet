// Solves the whole machine at once, for a forecast or to name the parts in a jam, and keeps each
// solution until there are too many.

import ./fraction { Fraction }
import ./kit { Combination, Kit, Shaft }
import ./plan
import ./solver { Answer, Problem }
import ./whole { Positive }

// Why the crank can't turn. It has the names of the parts, in the order that they were added.
pub data Jam { parts: List<Text>, cause: JamCause = :conflict }

// In a conflict, no motion suits all of the parts. In chatter, they're intermittent wheels whose
// drivers keep bouncing off the ends of their teeth, and trips whose shafts do so at a pin.
pub type JamCause = conflict | chatter

pub Jam is Shown {
  fn text(self) -> Text {
    names = @parts.join(", ")
    match @cause {
      :conflict => "the crank is jammed by {names}"
      :chatter => "the crank is stopped by chatter in {names} (over max_rebounds in one tick)"
    }
  }
}

// How the shafts move in one combination of engaged parts. `speeds` is in turns for each tick.
pub type Motion { internal speeds: List<Fraction>, ticks_per_turn: Int, loose: List<Shaft> }

// Returns how far the shaft would turn in one turn of the crank, if nothing engaged or let go.
pub fn Motion.speed(self, shaft: Shaft) -> Fraction {
  @speeds[shaft.index].mul(Fraction(@ticks_per_turn))
}

// Returns the moving shafts that more friction would slow down, such as a differential's two
// bare outputs. They share the motion as if every shaft had the same drag, and a real toy's won't.
pub fn Motion.loose_shafts(self) -> List<Shaft> { @loose }

type Solution = turns(Frozen<Motion>) | jams(Jam)

internal type Motions {
  ticks_per_turn: Int where it >= 1,
  solved: Map<Combination, Solution> = Map(),

  // What came of solving just the suspects in a jam.
  answers: Map<Problem, Answer> = Map(),
  internal readonly limit: Positive,
  internal readonly design: ProofOnly<Kit>,
}
  claim @solved.size + @answers.size <= @limit
  claim every combination, solution in @solved {
    if solution is :jams(jam) { jam.is_conflict_in(@design, combination) }
  }
  claim every problem, answer in @answers {
    if answer is :jams(parts) { problem.is_conflict(parts) }
  }

// Whether it has the names of some parts that conflict by themselves.
internal spec fn Jam.is_conflict_in(self, design: Kit, combination: Combination) -> Bool {
  opaque

  @cause is :conflict and any parts: [Size] {
    design.has_names(parts, @parts) and design.is_conflict(combination, parts)
  }
}

internal fn Motions.new(ticks_per_turn: Int, limit: Positive, design: ProofOnly<Kit>) -> Motions {
  Motions { ticks_per_turn, limit, design }
}

internal fn Motions.size(self) -> Size { @solved.size + @answers.size }

// Forgets everything, unless there's room for one more solution.
fn Motions.make_room(edit self) {
  claim @size() < @limit

  if @size() < @limit { return }
  @solved.clear()
  @answers.clear()
}

internal fn Motions.get(edit self, design: Kit, combination: Combination) -> Frozen<Motion> {
  proved require identical(design, @design)
  claim if fails jam { jam.is_conflict_in(design, combination) }

  @make_room()
  ticks_per_turn = @ticks_per_turn
  match @solved.get_or_insert_by(combination, () => solve(design, combination, ticks_per_turn)) {
    :turns(motion) => motion
    :jams(jam) => fail jam
  }
}

// Returns the jam in a combination that's known to have one.
internal fn Motions.jam(edit self, design: Kit, combination: Combination) -> Jam {
  proved require identical(design, @design)
  claim result.is_conflict_in(design, combination)

  if @solved.get(combination) is some(:jams(jam)) { return jam }

  // If the suspects are all needed for their conflict, there's no other, so solving the whole
  // machine would find the same one.
  parts = suspects(design, combination.clutches)
  if parts.size < design.parts.count(part => part.is_in_play(combination.clutches)) {
    problem = design.problem(combination, parts)
    @make_room()
    if @answers.get_or_insert_by(problem, () => problem.solve()) == :jams(parts) {
      jam = conflict_of(design, parts, proof_only(combination))
      @make_room()
      @solved[combination] = :jams(jam)
      return jam
    }
  }

  _ = @get(design, combination) catch jam { return jam }
  panic("a stage jams only if the whole machine does")
}

// Returns the parts that could be in a conflict. One that drives a shaft with nothing else on it
// can always have its way, so it's dropped, and that may leave another like it.
fn suspects(design: Kit, clutches: [Bool]) -> List<Size> {
  var is_suspect = design.parts.map(part => part.is_in_play(clutches))
  var part_counts = design.parts_on.map(parts => Int(parts.count(part => is_suspect[part])))
  var waiting = List<Size>.filled_by(design.shaft_count, shaft => shaft)
  while waiting.pop() is some(shaft) {
    if shaft == solver.crank or part_counts[shaft] != 1 { continue }

    part = design.parts_on[shaft].first_where(on => is_suspect[on]) else panic("one was counted")
    if not can_drive(design, part, shaft) { continue }

    is_suspect[part] = false
    for other in design.parts[part].shafts {
      part_counts[other] -= 1
      waiting.push(other)
    }
  }

  design.all_parts().filter(part => is_suspect[part])
}

// Whether a part has a speed for this shaft of its own, whatever the speeds of its others are.
fn can_drive(design: Kit, part: Size, shaft: Size) -> Bool {
  match design.parts[part].kind {
    :gearing | :clutch(_) => true
    :ratchet(wheel) => shaft == wheel
    :intermittent(index) => shaft != design.intermittents[index].driver
  }
}

fn conflict_of(design: Kit, parts: [Size], combination: ProofOnly<Combination>) -> Jam {
  proved require design.is_conflict(combination, parts)
  claim result.is_conflict_in(design, combination)

  Jam { parts: parts.map(part => design.parts[part].name) }
}

fn solve(design: Kit, combination: Combination, ticks_per_turn: Int) -> Solution {
  claim if result is :jams(jam) { jam.is_conflict_in(design, combination) }

  problem = design.problem(combination, design.all_parts())
  match problem.solve() {
    :turns(speeds) => {
      scale = speeds[solver.crank].mul(:small(combination.direction.sign * ticks_per_turn))
      tangled = plan.tangled_shafts(design, combination.clutches)
      :turns(Frozen.of(Motion {
        speeds: speeds.map(speed => fraction.ratio(speed, scale)),
        ticks_per_turn,
        loose: problem.loose_shafts(speeds, among: tangled).map(index => Shaft { index }),
      }))
    }
    :jams(parts) => :jams(conflict_of(design, parts, proof_only(combination)))
  }
}
