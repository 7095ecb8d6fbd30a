// Finds the speed of every shaft from the links between them, or the parts that conflict.
//
// Every shaft has the same light drag, and the crank is pushed against that. The speeds at which
// the forces balance are unique, and have the least sum of squares that the links allow. If the
// crank's speed comes out as zero, the links are holding it, and those that bear a force are the
// ones in conflict. Only the ratios of speeds matter here, so all the numbers are whole.

part proofs/solver

import ./linear { Row, System, Term, total }
import ./math/motion { value_of }
import ./math/rational { Rational, integer }
import ./whole { Whole }

// The crank's number among the shafts.
pub const crank = 0

pub table Direction | sign: Int {
  forward           | 1
  backward          | -1
}

// Says that a sum of shafts' speeds is zero, because of a part. A pawl also lets it be positive.
pub data Link { part: Size, row: Row, is_pawl: Bool = false }

// A motion is each shaft's speed, or how far each has moved.
pub spec fn Link.permits(self, motion: [Rational]) -> Bool {
  sign = total(@row.terms, motion).sign()
  sign == 0 or (@is_pawl and sign > 0)
}

pub spec fn all_permit(links: [Link], motion: [Rational]) -> Bool {
  every link in links { link.permits(motion) }
}

// A part that's on the point of engaging, so that what it demands depends on which way a shaft
// goes. The `meshed` links apply if the sum `inward` is positive, the `clear` ones if it's
// negative, and either set will do if it's zero.
pub data Fork { part: Size, inward: Row, meshed: List<Link>, clear: List<Link> }
  where meshed.all(link => link.part == part) and clear.all(link => link.part == part)

pub spec fn Fork.permits(self, motion: [Rational]) -> Bool {
  sign = total(@inward.terms, motion).sign()
  (sign >= 0 and all_permit(@meshed, motion)) or (sign <= 0 and all_permit(@clear, motion))
}

pub data Problem {
  shaft_count: Size,
  direction: Direction,
  links: List<Link>,
  forks: List<Fork> = [],
}

// Whether these parts conflict by themselves, so that they permit no motion that turns the crank.
pub spec fn Problem.is_conflict(self, parts: [Size]) -> Bool {
  every motion: [Rational] { not turns_with(@links, @forks, @direction, parts, motion) }
}

pub spec fn turns_with(
  links: [Link],
  forks: [Fork],
  direction: Direction,
  parts: [Size],
  motion: [Rational],
) -> Bool {
  value_of(crank, motion).sign() == direction.sign
    and every link in links {
      if parts.has(link.part) { link.permits(motion) }
    }
    and every fork in forks {
      if parts.has(fork.part) { fork.permits(motion) }
    }
}

// The speeds share one positive scale. The parts are in order.
pub type Answer = turns(List<Whole>) | jams(List<Size>)

fn Link.allows(self, speeds: [Whole]) -> Bool {
  sign = @row.evaluate(speeds).sign()
  sign == 0 or (@is_pawl and sign > 0)
}

fn Fork.allows(self, speeds: [Whole]) -> Bool { @side_allowing(speeds) is not none }

fn Fork.side_allowing(self, speeds: [Whole]) -> List<Link>? {
  sides = @sides(speeds)
  sides.first_where(side => side.all(link => link.allows(speeds)))
}

// Returns the links of each side, starting with the side that these speeds are heading for. Each
// has a pawl that keeps the shaft from crossing to the other.
fn Fork.sides(self, speeds: [Whole]) -> List<List<Link>> {
  claim result.size == 2,
    every side in result {
      every link in side { link.part == @part }
    }

  claim every motion: [Rational] {
    if @permits(motion) {
      all_permit(result[0], motion) or all_permit(result[1], motion)
    }
  } by {
    rational.signs(integer(-1), total(@inward.terms, motion))
  }

  meshed = @meshed + [Link { part: @part, row: @inward, is_pawl: true }]
  clear = @clear + [Link { part: @part, row: @inward.times(:small(-1)), is_pawl: true }]
  if @inward.evaluate(speeds).sign() > 0 { [meshed, clear] } else { [clear, meshed] }
}

fn Problem.allows(self, speeds: [Whole]) -> Bool {
  speeds[crank].sign() == @direction.sign
    and @links.all(link => link.allows(speeds))
    and @forks.all(fork => fork.allows(speeds))
}

pub fn Problem.solve(self) -> Answer {
  claim if result is :turns(speeds) { @allows(speeds) }
  claim if result is :jams(parts) { @is_conflict(parts) }

  answer = @checked_search()
  if answer is :jams(parts) { :jams(@without_bystanders(parts)) } else { answer }
}

// Solves it without the work of naming the parts in a jam.
pub fn Problem.speeds(self) -> List<Whole>? {
  claim if result is some(speeds) { @allows(speeds) }

  if @checked_search() is :turns(speeds) { speeds } else { none }
}

fn Problem.checked_search(self) -> Answer {
  claim if result is :turns(speeds) { @allows(speeds) }
  claim if result is :jams(parts) { @is_conflict(parts) }

  answer = @search(@links)
  if answer is :turns(speeds) and not @allows(speeds) {
    panic("a solution breaks one of its links")
  }

  answer
}

// Returns a problem about other shafts, in which the crank goes forward and each row is replaced.
pub fn Problem.rewritten(self, shaft_count: Size, rewrite: fn(Row) -> Row) -> Problem {
  Problem {
    shaft_count,
    direction: :forward,
    links: rewrite_links(@links, rewrite),
    forks: @forks.map(fork => Fork {
      part: fork.part,
      inward: rewrite(fork.inward),
      meshed: rewrite_links(fork.meshed, rewrite),
      clear: rewrite_links(fork.clear, rewrite),
    }),
  }
}

fn rewrite_links(links: [Link], rewrite: fn(Row) -> Row) -> List<Link> {
  links.map(link => Link { part: link.part, row: rewrite(link.row), is_pawl: link.is_pawl })
}

// Returns the shafts that move in a solution, at speeds that only drag has settled. A pawl that
// isn't slipping counts as rigid.
pub fn Problem.loose_shafts(self, speeds: [Whole]) -> List<Size> {
  var links = copy @links
  for fork in @forks {
    links.extend(fork.side_allowing(speeds) else panic("a solution suits every fork"))
  }

  var system = System(@shaft_count, input: crank)
  for link in links {
    if link.row.evaluate(speeds).sign() == 0 { system.add(link.row) }
  }

  var loose = List<Size>()
  for shaft, motion in system.general_solution() {
    if speeds[shaft].sign() != 0 and motion.terms.any(term => term.unknown != crank) {
      loose.push(shaft)
    }
  }

  loose
}

// Solves for these links, and takes a side at each fork that the answer would break. It backs up if
// that side jams, so it only reports a jam if every way through the forks has one.
// allow(may-not-terminate): each level settles one more fork, which then stays settled.
fn Problem.search(self, links: [Link]) -> Answer {
  claim if result is :jams(parts) {
    every motion: [Rational] { not turns_with(links, @forks, @direction, parts, motion) }
  }

  answer = @settle(links)
  :turns(speeds) = answer else return answer
  fork = @forks.first_where(each_fork => not each_fork.allows(speeds)) else return answer

  var blamed = List<Size>()
  sides = fork.sides(speeds)
  for at, side in sides {
    invariant at == 0 or blamed.has(fork.part)
    invariant every motion: [Rational] {
      if turns_with(links, @forks, @direction, blamed, motion) {
        every tried in sides[..at] { not all_permit(tried, motion) }
      }
    }

    attempt = @search(links + side)

    // A conflict that doesn't involve this fork would be there on its other side too.
    if attempt is :jams(parts) and parts.has(fork.part) {
      blamed.extend(parts)
    } else {
      return attempt
    }
  }

  :jams(in_order(blamed))
}

// Solves for these links, by finding which of the pawls bear a load.
//
// A pawl that's being overrun backward is made to bear, and one that would have to pull is let go.
// Changing only the first such pawl each time is Murty's rule, which can't go round in a circle.
fn Problem.settle(self, links: [Link]) -> Answer {
  claim if result is :jams(parts) {
    every motion: [Rational] { not turns_with(links, [], @direction, parts, motion) }
  }

  rigid = links.filter(link => not link.is_pawl)
  pawls = links.filter(link => link.is_pawl)
  var system = System(@shaft_count, input: crank)
  for link in rigid { system.add(link.row) }

  train = Train(system.general_solution(), pawls, @direction)
  var is_bearing = List.filled(pawls.size, false)
  var values = train.catch_pawls(edit is_bearing)
  while train.first_wrong_pawl(is_bearing, values) is some(pawl) {
    is_bearing[pawl] = not is_bearing[pawl]
    values = train.balance(is_bearing)
  }

  speeds = train.shafts.map(shaft => shaft.evaluate(values))
  if speeds[crank].sign() != 0 { return :turns(speeds) }

  var holding = rigid
  for index, pawl in pawls {
    invariant every link in holding { links.has(link) }

    if is_bearing[index] { holding.push(pawl) }
  }

  :jams(@loaded_parts(holding))
}

// What's left to solve once the rigid links have been eliminated. Its unknowns are the ways in
// which the train is free to move (numbered like shafts), then each pawl's load, and last the push
// on the crank.
type Train {
  // Each shaft's speed, and how fast each pawl is slipping.
  shafts: List<Row>,
  slips: List<Row>,

  // For each way of moving, the drag and the push along it.
  forces: List<List<Term>>,
}

fn Train.new(take shafts: List<Row>, pawls: [Link], direction: Direction) -> Train {
  var forces = List.filled(shafts.size, List<Term>())
  for shaft in shafts {
    for term in shaft.terms {
      forces[term.unknown].extend(shaft.times(term.coefficient).terms)
    }
  }

  add_force(edit forces, shafts.size + pawls.size, shafts[crank].times(:small(-direction.sign)))
  slips = pawls.map(pawl => pawl.row.substitute(shafts))
  Train { shafts, slips, forces }
}

// Returns the unknowns' values at which the forces balance, and the bearing pawls don't slip.
fn Train.balance(self, is_bearing: [Bool]) -> List<Whole> {
  var sums = copy @forces
  for pawl, slip in @slips {
    if is_bearing[pawl] {
      add_force(edit sums, @shafts.size + pawl, slip.times(:small(-1)))
      sums.push(slip.terms)
    }
  }

  solve_sums(sums, input: @shafts.size + @slips.size)
}

// Makes a first guess, which is usually right, by catching all the pawls that slip backward at
// once, until none does. It returns the balance. A pawl that follows from the others is left out,
// since the loads have to be unique.
fn Train.catch_pawls(self, edit is_bearing: [Bool]) -> List<Whole> {
  var caught = System(@shafts.size, input: crank)
  loop {
    values = @balance(is_bearing)
    var is_settled = true
    for pawl, slip in @slips {
      if slip.evaluate(values).sign() < 0 and caught.add(slip) {
        is_bearing[pawl] = true
        is_settled = false
      }
    }

    if is_settled { return values }
  }
}

fn Train.first_wrong_pawl(self, is_bearing: [Bool], values: [Whole]) -> Size? {
  for pawl, slip in @slips {
    load_or_slip = if is_bearing[pawl] {
      values[@shafts.size + pawl]
    } else {
      slip.evaluate(values)
    }

    if load_or_slip.sign() < 0 { return pawl }
  }

  none
}

// Returns the parts whose forces hold a jammed crank still. The elimination loads only links that
// are independent of each other, so no fewer of them could do it.
fn Problem.loaded_parts(self, links: [Link]) -> List<Size> {
  claim every motion: [Rational] { not turns_with(links, [], @direction, result, motion) }

  push = links.size
  var forces = List.filled(@shaft_count, List<Term>())
  for index, link in links { add_force(edit forces, index, link.row) }
  forces[crank].push(Term { unknown: push, coefficient: :small(@direction.sign) })

  loads = solve_sums(forces, input: push)
  if loads[push].sign() <= 0 { panic("the links of a jam don't hold the crank") }

  // In any motion that the loaded links permit, the push does work and they take none away. So
  // there's no such motion if the forces cancel on every shaft.
  pushing = Term { unknown: crank, coefficient: loads[push].mul(:small(@direction.sign)) }
  var parts = List<Size>(), net: List<Term> = [pushing]
  prove every motion: [Rational] {
    if value_of(crank, motion).sign() == @direction.sign { total(net, motion).sign() > 0 }
  } by {
    push_does_work(net[0], motion)
  }

  for index, link in links {
    invariant every motion: [Rational] {
      if turns_with(links, [], @direction, parts, motion) { total(net, motion).sign() > 0 }
    }

    load = loads[index]
    if link.is_pawl and load.sign() < 0 { panic("a pawl holds a jam by pulling") }
    if load.sign() == 0 { continue }

    force = link.row.times(load)
    prove every motion: [Rational] {
      if total(net, motion).sign() > 0 and link.permits(motion) {
        total(net + force.terms, motion).sign() > 0
      }
    } by {
      load_takes_no_work(net, link.row, load.value(), force, motion)
    }

    parts.push(link.part)
    net.extend(force.terms)
  }

  if not Row(net).terms.is_empty() { panic("the forces in a jam don't cancel") }
  in_order(parts)
}

fn in_order(take parts: List<Size>) -> List<Size> {
  claim every part in old parts { result.has(part) }

  parts.sort()
  parts.dedup()
  parts
}

// Drops each part that the others jam without. Every link of a conflict is needed, but a part with
// two links can stand in for another part with the one that bears no load.
fn Problem.without_bystanders(self, parts: [Size]) -> List<Size> {
  proved require @is_conflict(parts)
  claim @is_conflict(result)

  var needed = copy parts
  suspects = @with_only(parts)
  if suspects.forks.is_empty() and not suspects.links.any(link => link.is_pawl) { return needed }

  for suspect in parts {
    if not needed.has(suspect) { continue }
    others = suspects.with_only(needed.filter(part => part != suspect))
    if others.search(others.links) is :jams(fewer) { needed = fewer }
  }

  needed
}

fn Problem.with_only(self, parts: [Size]) -> Problem {
  claim result.direction == @direction
  claim every link in result.links { @links.has(link) },
    every fork in result.forks { @forks.has(fork) }

  chosen = Set.of(parts)
  Problem {
    ..self,
    links: @links.filter(link => chosen.has(link.part)),
    forks: @forks.filter(fork => chosen.has(fork.part)),
  }
}

// Adds an unknown force to each sum that `row` has a term for, with that term as its leverage.
fn add_force(edit sums: [List<Term>], unknown: Size, row: Row) {
  for term in row.terms { sums[term.unknown].push(Term { ..term, unknown }) }
}

// Returns values that make each sum zero. The input has to be the last unknown.
fn solve_sums(take sums: List<List<Term>>, input: Size) -> List<Whole> {
  var system = System(input + 1, input)
  for terms in take sums { system.add(Row(terms)) }
  system.solution()
}
