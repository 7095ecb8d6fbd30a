// Finds the speed of every shaft from the links between them, or the parts that conflict.
//
// Every shaft has the same light drag, and the crank is pushed against that. The speeds at which
// the forces balance are unique, and have the least sum of squares that the links allow. If the
// crank's speed comes out as zero, the links are holding it, and those that bear a force are the
// ones in conflict. Only the ratios of speeds matter here, so all the numbers are whole.

part locks, search, proofs/solver

import ./linear { Row, System, Term, total }
import ./math/motion { value_of }
import ./math/rational { Rational, integer }
import ./whole { Whole }

// The crank's number among the shafts.
pub const crank = 0

pub table Direction | sign: Int {
  forward           | 1
  backward          | -1
}

// Says that a sum of shafts' speeds is zero, because of a part. A pawl also lets it be positive.
pub data Link { part: Size, row: Row, is_pawl: Bool = false }

// A motion is each shaft's speed, or how far each has moved.
pub spec fn Link.permits(self, motion: [Rational]) -> Bool {
  sign = total(@row.terms, motion).sign()
  sign == 0 or (@is_pawl and sign > 0)
}

pub spec fn all_permit(links: [Link], motion: [Rational]) -> Bool {
  every link in links { link.permits(motion) }
}

// A part that's on the point of engaging, so that what it demands depends on which way a shaft
// goes. The `meshed` links apply if the sum `inward` is positive, the `clear` ones if it's
// negative, and either set will do if it's zero.
pub data Fork { part: Size, inward: Row, meshed: List<Link>, clear: List<Link> }
  where meshed.all(link => link.part == part) and clear.all(link => link.part == part)

pub spec fn Fork.permits(self, motion: [Rational]) -> Bool {
  sign = total(@inward.terms, motion).sign()
  (sign >= 0 and all_permit(@meshed, motion)) or (sign <= 0 and all_permit(@clear, motion))
}

pub data Problem {
  shaft_count: Size,
  direction: Direction,
  links: List<Link>,
  forks: List<Fork> = [],
}

// Whether these parts conflict by themselves, so that they permit no motion that turns the crank.
pub spec fn Problem.is_conflict(self, parts: [Size]) -> Bool {
  every motion: [Rational] { not turns_with(@links, @forks, @direction, parts, motion) }
}

pub spec fn turns_with(
  links: [Link],
  forks: [Fork],
  direction: Direction,
  parts: [Size],
  motion: [Rational],
) -> Bool {
  value_of(crank, motion).sign() == direction.sign
    and every link in links {
      if parts.has(link.part) { link.permits(motion) }
    }
    and every fork in forks {
      if parts.has(fork.part) { fork.permits(motion) }
    }
}

// The speeds share one positive scale. The parts are in order.
pub type Answer = turns(List<Whole>) | jams(List<Size>)

fn Link.allows(self, speeds: [Whole]) -> Bool {
  sign = @row.evaluate(speeds).sign()
  sign == 0 or (@is_pawl and sign > 0)
}

// Returns 1 if the shaft is going into mesh, -1 if it's going clear, and 0 if it has stalled.
fn Fork.heading(self, speeds: [Whole]) -> Int { @inward.evaluate(speeds).sign() }

fn Fork.allows(self, speeds: [Whole]) -> Bool { @side_allowing(speeds) is not none }

fn Fork.side_allowing(self, speeds: [Whole]) -> List<Link>? {
  sides = @sides(speeds)
  sides.first_where(side => side.all(link => link.allows(speeds)))
}

// Returns the links of each side, starting with the side that these speeds are heading for. Each
// has a pawl that keeps the shaft from crossing to the other.
fn Fork.sides(self, speeds: [Whole]) -> List<List<Link>> {
  claim result.size == 2,
    every side in result {
      every link in side { link.part == @part }
    }

  claim every motion: [Rational] {
    if @permits(motion) {
      all_permit(result[0], motion) or all_permit(result[1], motion)
    }
  } by {
    rational.signs(integer(-1), total(@inward.terms, motion))
  }

  meshed = @meshed + [Link { part: @part, row: @inward, is_pawl: true }]
  clear = @clear + [Link { part: @part, row: @inward.times(:small(-1)), is_pawl: true }]
  if @heading(speeds) > 0 { [meshed, clear] } else { [clear, meshed] }
}

fn Problem.allows(self, speeds: [Whole]) -> Bool {
  speeds[crank].sign() == @direction.sign
    and @links.all(link => link.allows(speeds))
    and @forks.all(fork => fork.allows(speeds))
}

pub fn Problem.solve(self) -> Answer {
  claim if result is :turns(speeds) { @allows(speeds) }
  claim if result is :jams(parts) { @is_conflict(parts) }

  match @search(@links, @crank_goal()) {
    :moves(found) => :turns(@final_speeds(found))
    :held(hold) => :jams(@least_conflict(hold.parts()))
  }
}

// Solves it without the work of naming the parts in a jam.
pub fn Problem.speeds(self) -> List<Whole>? {
  claim if result is some(speeds) { @allows(speeds) }

  :moves(found) = @search(@links, @crank_goal()) else return none
  @final_speeds(found)
}

// Frees any shaft that a search has stalled for no reason, and checks the result.
fn Problem.final_speeds(self, take found: List<Whole>) -> List<Whole> {
  claim @allows(result)

  speeds = @without_false_stalls(found)
  if not @allows(speeds) { panic("a solution breaks one of its links") }
  speeds
}

// The search guesses a fork's side from speeds that break that fork, and perhaps others. A wrong
// guess stalls the shaft, though nothing holds it. So this puts such forks on their right sides.
fn Problem.without_false_stalls(self, take speeds: List<Whole>) -> List<Whole> {
  var links = copy @links
  while @way_out_of_a_stall(links, speeds) is some((side, freed)) {
    links.extend(side)
    speeds = freed
  }

  // However many had stalled, none is left with a way out.
  prove @way_out_of_a_stall(links, speeds) is none
  speeds
}

// Looks for a stalled shaft that's pushed to one side of its fork, and keeps going when it's there.
// Returns that side, and a solution for it and these links.
fn Problem.way_out_of_a_stall(self, links: [Link], speeds: [Whole]) -> (List<Link>, List<Whole>)? {
  stalled = @forks.filter(fork => fork.heading(speeds) == 0)
  if stalled.is_empty() { return none }

  // With their teeth away, the stalled shafts are free to show which way they're pushed.
  var unheld = copy @links
  for fork in @forks {
    unheld.extend(if fork.heading(speeds) == 0 { fork.clear } else { fork.sides(speeds)[0] })
  }

  goal = @crank_goal()
  :moves(pushed) = @settle(unheld, goal) else panic("these links allow the speeds")

  for fork in stalled {
    if fork.heading(pushed) == 0 { continue }

    // Most stalls are real, which a trial shows at far less cost than a search.
    side = fork.sides(pushed)[0]
    trial = @settle(unheld.filter(link => link.part != fork.part) + side, goal)
    if trial is :moves(tried)
        and fork.heading(tried) != 0
        and @search(links + side, goal) is :moves(freed)
        and fork.heading(freed) != 0 {
      return (side, freed)
    }
  }

  none
}

// Returns a problem about other shafts, in which the crank goes forward and each row is replaced.
pub fn Problem.rewritten(self, shaft_count: Size, rewrite: fn(Row) -> Row) -> Problem {
  Problem {
    shaft_count,
    direction: :forward,
    links: rewrite_links(@links, rewrite),
    forks: @forks.map(fork => fork.rewritten(rewrite)),
  }
}

pub fn Fork.rewritten(self, rewrite: fn(Row) -> Row) -> Fork {
  Fork {
    part: @part,
    inward: rewrite(@inward),
    meshed: rewrite_links(@meshed, rewrite),
    clear: rewrite_links(@clear, rewrite),
  }
}

pub fn rewrite_links(links: [Link], rewrite: fn(Row) -> Row) -> List<Link> {
  links.map(link => Link { part: link.part, row: rewrite(link.row), is_pawl: link.is_pawl })
}

// Returns those of these shafts that move in a solution, but that more drag would slow down. They
// can be turned back while the crank is held, perhaps by lifting a pawl.
pub fn Problem.loose_shafts(self, speeds: [Whole], among: [Size]) -> List<Size> {
  if among.is_empty() { return [] }

  var links = copy @links
  for fork in @forks {
    links.extend(fork.side_allowing(speeds) else panic("a solution suits every fork"))
  }

  var system = System(@shaft_count, input: crank)
  system.add(@crank_goal())
  for link in links {
    if not link.is_pawl { system.add(link.row) }
  }

  play = system.general_solution()
  touching = links.filter(link => link.is_pawl and link.row.evaluate(speeds).sign() == 0)
  pawls = rewrite_links(touching, row => row.substitute(play))

  // Shafts that are geared together are turned back by the same push.
  var gives_way = Map<Row, Bool>(), loose = List<Size>()
  for shaft in among {
    if speeds[shaft].sign() == 0 { continue }

    push = play[shaft].times(:small(-speeds[shaft].sign())).reduced()
    if gives_way.get_or_insert_by(push, () => @settle(pawls, push) is :moves(_)) {
      loose.push(shaft)
    }
  }

  loose
}

// A link that bears a force. It's pushing if it keeps its sum from going below zero, and pulling if
// it keeps it from going above.
data Load { link: Link, is_pulling: Bool } where not (is_pulling and link.is_pawl)

spec fn Load.permits(self, motion: [Rational]) -> Bool {
  sign = total(@link.row.terms, motion).sign()
  if @is_pulling { sign <= 0 } else { sign >= 0 }
}

// Returns the sum that it keeps from being positive.
fn Load.strain(self) -> Row {
  claim every motion: [Rational] {
    @permits(motion) == (total(result.terms, motion).sign() <= 0)
  } by {
    rational.signs(integer(-1), total(@link.row.terms, motion))
  }

  if @is_pulling { @link.row } else { @link.row.times(:small(-1)) }
}

// The loads and forks that hold something still between them.
data Hold { loads: List<Load> = [], forks: List<Fork> = [] }

spec fn Hold.permits(self, motion: [Rational]) -> Bool {
  every load in @loads { load.permits(motion) } and every fork in @forks { fork.permits(motion) }
}

spec fn Hold.stops(self, goal: Row) -> Bool {
  every motion: [Rational] {
    if @permits(motion) { total(goal.terms, motion).sign() <= 0 }
  }
}

spec fn Hold.is_among(self, links: [Link], forks: [Fork]) -> Bool {
  every load in @loads { links.has(load.link) } and every fork in @forks { forks.has(fork) }
}

fn Hold.loads_on(self, side: [Link]) -> List<Load> { @loads.filter(load => side.has(load.link)) }

fn Hold.is_borne_by(self, links: [Link]) -> Bool { @loads.all(load => links.has(load.link)) }

fn Hold.apart_from(self, side: [Link]) -> Hold {
  Hold { ..self, loads: @loads.filter(load => not side.has(load.link)) }
}

fn Hold.joined(take self, other: Hold) -> Hold {
  loads = other.loads.filter(load => not @loads.has(load))
  forks = other.forks.filter(fork => not @forks.has(fork))
  @loads += loads
  @forks += forks
  self
}

fn Hold.parts(self) -> List<Size> {
  claim every part in result {
    any load in @loads { load.link.part == part } or any fork in @forks { fork.part == part }
  }

  in_order(@loads.map(load => load.link.part) + @forks.map(fork => fork.part))
}

// What comes of pushing on a goal, which is a sum of speeds, to make it positive.
type Finding = moves(List<Whole>) | held(Hold)

fn Problem.crank_goal(self) -> Row { push_on(crank, @direction) }

fn push_on(shaft: Size, direction: Direction) -> Row {
  claim every motion: [Rational] {
    total(result.terms, motion).sign() == direction.sign * value_of(shaft, motion).sign()
  } by {
    linear.one_term_weighs(Term { unknown: shaft, coefficient: :small(direction.sign) }, motion)
  }

  Row([Term { unknown: shaft, coefficient: :small(direction.sign) }])
}

// Solves for these links, by finding which of the pawls bear a load.
//
// A pawl that's being overrun backward is made to bear, and one that would have to pull is let go.
// Changing only the first such pawl each time is Murty's rule, which can't go round in a circle.
fn Problem.settle(self, links: [Link], goal: Row) -> Finding {
  claim if result is :held(hold) { hold.stops(goal) and hold.is_among(links, []) }

  rigid = links.filter(link => not link.is_pawl)
  pawls = links.filter(link => link.is_pawl)
  var system = System(@shaft_count, input: crank)
  for link in rigid { system.add(link.row) }

  train = Train(system.general_solution(), pawls, goal)
  var is_bearing = List.filled(pawls.size, false)
  var values = train.catch_pawls(edit is_bearing)
  while train.first_wrong_pawl(is_bearing, values) is some(pawl) {
    is_bearing[pawl] = not is_bearing[pawl]
    values = train.balance(is_bearing)
  }

  speeds = train.shafts.map(shaft => shaft.evaluate(values))
  if goal.evaluate(speeds).sign() != 0 { return :moves(speeds) }

  var holding = rigid
  for index, pawl in pawls {
    if is_bearing[index] { holding.push(pawl) }
  }

  :held(@hold(holding, goal))
}

// What's left to solve once the rigid links have been eliminated. Its unknowns are the ways in
// which the train is free to move (numbered like shafts), then each pawl's load, and last the push
// on the goal.
type Train {
  // Each shaft's speed, and how fast each pawl is slipping.
  shafts: List<Row>,
  slips: List<Row>,

  // For each way of moving, the drag and the push along it.
  forces: List<List<Term>>,
}

fn Train.new(take shafts: List<Row>, pawls: [Link], goal: Row) -> Train {
  var forces = List.filled(shafts.size, List<Term>())
  for shaft in shafts {
    for term in shaft.terms {
      forces[term.unknown].extend(shaft.times(term.coefficient).terms)
    }
  }

  add_force(edit forces, shafts.size + pawls.size, goal.substitute(shafts).times(:small(-1)))
  slips = pawls.map(pawl => pawl.row.substitute(shafts))
  Train { shafts, slips, forces }
}

// Returns the unknowns' values at which the forces balance, and the bearing pawls don't slip.
fn Train.balance(self, is_bearing: [Bool]) -> List<Whole> {
  var sums = copy @forces
  for pawl, slip in @slips {
    if is_bearing[pawl] {
      add_force(edit sums, @shafts.size + pawl, slip.times(:small(-1)))
      sums.push(slip.terms)
    }
  }

  solve_sums(sums, input: @shafts.size + @slips.size)
}

// Makes a first guess, which is usually right, by catching all the pawls that slip backward at
// once, until none does. It returns the balance. A pawl that follows from the others is left out,
// since the loads have to be unique.
fn Train.catch_pawls(self, edit is_bearing: [Bool]) -> List<Whole> {
  var caught = System(@shafts.size, input: crank)
  loop {
    values = @balance(is_bearing)
    var is_settled = true
    for pawl, slip in @slips {
      if slip.evaluate(values).sign() < 0 and caught.add(slip) {
        is_bearing[pawl] = true
        is_settled = false
      }
    }

    if is_settled { return values }
  }
}

fn Train.first_wrong_pawl(self, is_bearing: [Bool], values: [Whole]) -> Size? {
  for pawl, slip in @slips {
    load_or_slip = if is_bearing[pawl] {
      values[@shafts.size + pawl]
    } else {
      slip.evaluate(values)
    }

    if load_or_slip.sign() < 0 { return pawl }
  }

  none
}

// Returns the loads that hold a goal still. The elimination loads only links that are independent
// of each other, so no fewer of them could do it.
fn Problem.hold(self, links: [Link], goal: Row) -> Hold {
  claim result.stops(goal), result.is_among(links, [])

  push = links.size
  var forces = List.filled(@shaft_count, List<Term>())
  for index, link in links { add_force(edit forces, index, link.row) }
  add_force(edit forces, push, goal)

  sizes = solve_sums(forces, input: push)
  if sizes[push].sign() <= 0 { panic("the links of a jam don't hold its goal") }

  // In any motion that the loads permit, the push does work and they take none away. So there's no
  // such motion if the forces cancel on every shaft.
  var loads = List<Load>(), net = goal.times(sizes[push]).terms
  prove every motion: [Rational] {
    if total(goal.terms, motion).sign() > 0 { total(net, motion).sign() > 0 }
  } by {
    rational.signs(integer(sizes[push].value()), total(goal.terms, motion))
  }

  for index, link in links {
    invariant every motion: [Rational] {
      if total(goal.terms, motion).sign() > 0 and every load in loads { load.permits(motion) } {
        total(net, motion).sign() > 0
      }
    }

    size = sizes[index]
    if link.is_pawl and size.sign() < 0 { panic("a pawl holds a jam by pulling") }
    if size.sign() == 0 { continue }

    load = Load { link, is_pulling: size.sign() < 0 }
    force = link.row.times(size)
    prove every motion: [Rational] {
      if total(net, motion).sign() > 0 and load.permits(motion) {
        total(net + force.terms, motion).sign() > 0
      }
    } by {
      load_takes_no_work(net, link.row, size.value(), force, motion)
    }

    loads.push(load)
    net.extend(force.terms)
  }

  if not Row(net).terms.is_empty() { panic("the forces in a jam don't cancel") }
  Hold { loads }
}

fn in_order(take parts: List<Size>) -> List<Size> {
  claim every part in old parts { result.has(part) }, every part in result { (old parts).has(part) }

  parts.sort()
  parts.dedup()
  parts
}

// Returns a conflict without its bystanders. Every link of a conflict is needed, but a part with
// two links can stand in for another part with the one that bears no load.
fn Problem.least_conflict(self, parts: [Size]) -> List<Size> {
  proved require @is_conflict(parts)
  claim @is_conflict(result)

  suspects = @with_only(parts)
  if suspects.forks.is_empty() and not suspects.has_pawls() { return parts }

  without_bystanders(parts, others => {
    fewer = suspects.with_only(others)
    :held(hold) = fewer.search(fewer.links, fewer.crank_goal()) else return none
    hold.parts()
  })
}

// Takes some parts that hold something still, and drops each one that isn't needed for that. Given
// the rest, `holders_among` returns those of them that still hold it, or none if it moves.
inline fn without_bystanders(
  parts: [Size],
  holders_among: fn([Size]) -> List<Size>?,
) -> List<Size> {
  var needed = copy parts
  for suspect in parts {
    if not needed.has(suspect) { continue }
    if holders_among(needed.filter(part => part != suspect)) is some(fewer) { needed = fewer }
  }

  needed
}

fn Problem.has_pawls(self) -> Bool { @links.any(link => link.is_pawl) }

fn Problem.with_only(self, parts: [Size]) -> Problem {
  claim result.direction == @direction
  claim every link in result.links { @links.has(link) },
    every fork in result.forks { @forks.has(fork) }

  chosen = Set.of(parts)
  Problem {
    ..self,
    links: @links.filter(link => chosen.has(link.part)),
    forks: @forks.filter(fork => chosen.has(fork.part)),
  }
}

// Adds an unknown force to each sum that `row` has a term for, with that term as its leverage.
fn add_force(edit sums: [List<Term>], unknown: Size, row: Row) {
  for term in row.terms { sums[term.unknown].push(Term { ..term, unknown }) }
}

// Returns values that make each sum zero. The input has to be the last unknown.
fn solve_sums(take sums: List<List<Term>>, input: Size) -> List<Whole> {
  var system = System(input + 1, input)
  for terms in take sums { system.add(Row(terms)) }
  system.solution()
}
