// Finds the speed of every shaft from the links between them, or the parts that conflict.
//
// Every shaft has the same light drag, and the crank is pushed against that. The speeds at which
// the forces balance are unique, and have the least sum of squares that the links allow. If the
// crank's speed comes out as zero, the links are holding it, and those that bear a force are the
// ones in conflict. Only the ratios of speeds matter here, so all the numbers are whole.

import ./linear { Row, System, Term }
import ./whole { Whole }

// The crank's number among the shafts.
pub const crank = 0

pub table Direction | sign: Int {
  forward           | 1
  backward          | -1
}

// Says that a sum of shafts' speeds is zero, because of a part.
pub data Link { part: Size, row: Row }

pub data Problem { shaft_count: Size, direction: Direction, links: List<Link> }

// The speeds share one positive scale. The parts are in order.
pub type Answer = turns(List<Whole>) | jams(List<Size>)

fn Link.allows(self, speeds: [Whole]) -> Bool { @row.evaluate(speeds).sign() == 0 }

fn Problem.allows(self, speeds: [Whole]) -> Bool {
  speeds[crank].sign() == @direction.sign and @links.all(link => link.allows(speeds))
}

pub fn Problem.solve(self) -> Answer {
  claim if result is :turns(speeds) { @allows(speeds) }

  var system = System(@shaft_count, input: crank)
  for link in @links { system.add(link.row) }
  speeds = balance(system.general_solution(), @direction)
  if speeds[crank].sign() == 0 { return :jams(@loaded_parts(@links)) }
  if not @allows(speeds) { panic("the speeds that were solved for break a link") }
  :turns(speeds)
}

// Returns the speeds at which drag balances a push on the crank. `motions` has each shaft's speed
// as a sum of the ways that the train is free to move, and there's one equation for each of those.
fn balance(motions: [Row], direction: Direction) -> List<Whole> {
  push = motions.size
  var forces = List.filled(motions.size, List<Term>())
  for motion in motions {
    for term in motion.terms {
      forces[term.unknown].extend(motion.times(term.coefficient).terms)
    }
  }

  add_force(edit forces, push, motions[crank].times(:small(-direction.sign)))
  freedoms = solve_forces(forces, input: push).solution()
  motions.map(motion => motion.evaluate(freedoms))
}

// Returns the parts whose forces hold a jammed crank still. The elimination loads only links that
// are independent of each other, so no fewer of them could do it.
fn Problem.loaded_parts(self, links: [Link]) -> List<Size> {
  push = links.size
  var forces = List.filled(@shaft_count, List<Term>())
  for index, link in links { add_force(edit forces, index, link.row) }
  forces[crank].push(Term { unknown: push, coefficient: :small(@direction.sign) })

  loads = solve_forces(forces, input: push).solution()
  if loads[push].sign() <= 0 { panic("the links of a jam don't hold the crank") }

  var parts = List<Size>()
  for index, link in links {
    if loads[index].sign() != 0 { parts.push(link.part) }
  }

  parts.sorted()
}

// Adds an unknown force to each sum that `row` has a term for, with that term as its leverage.
fn add_force(edit sums: [List<Term>], unknown: Size, row: Row) {
  for term in row.terms { sums[term.unknown].push(Term { ..term, unknown }) }
}

// Returns the system in which each sum is zero. The input has to be the last unknown.
fn solve_forces(take sums: List<List<Term>>, input: Size) -> System {
  var system = System(input + 1, input)
  for terms in take sums { system.add(Row(terms)) }
  system
}
