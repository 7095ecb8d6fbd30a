// The design of a mechanism: its shafts, and the parts between them.
//
// Each part is turned into links, which are what it demands of the speeds of its shafts. A part's
// name is how a jam refers to it.

part proofs/kit

import ./arc { Arc }
import ./bells { Bell, Pins }
import ./fraction { Fraction }
import ./linear { Row, Term }
import ./math/motion { holding, is_still, moved, value_of }
import ./math/rational { Rational, integer }
import ./phases { Phases }
import ./solver { Direction, Fork, Link, Problem }
import ./trips { Trip }
import ./whole { Whole }

pub type Teeth = Int where it >= 1

// Use a shaft only with the kit that made it, or a machine that's built from that kit.
pub type Shaft { internal index: Size }

pub Shaft is Equal

// Every kit has a crank, and a frame, which is a shaft that never turns.
pub const crank = Shaft { index: solver.crank }
pub const frame = Shaft { index: 1 }

pub data Gear { shaft: Shaft, teeth: Teeth }

// How far this shaft turns in a motion, which has that for each shaft.
internal spec fn Shaft.turns(self, motion: [Rational]) -> Rational {
  if self == frame { rational.zero() } else { value_of(@index, motion) }
}

// How many of this gear's teeth go by in a motion.
internal spec fn Gear.passes(self, motion: [Rational]) -> Rational {
  integer(@teeth).times(@shaft.turns(motion))
}

// Returns a gear that's fixed to this shaft. A shaft may carry any number of them.
pub fn Shaft.gear(self, teeth: Teeth) -> Gear { Gear { shaft: self, teeth } }

// Use a clutch only with a machine that's built from the kit that made it.
pub type Clutch { internal index: Size }

pub Clutch is Equal

// The teeth that are left on an intermittent wheel's driver. They're in mesh from when the driver
// has turned by `first` teeth until it has turned by `first + teeth`, and again in every turn.
pub data Sector { first: Int, teeth: Teeth }

// What an intermittent wheel does while the teeth are away. A rim on the driver locks it, as in a
// counter, or it's left free for other parts to turn.
pub type Dwell = locked | free

// `fork` is what it demands at the start of the arc.
internal data Intermittent { driver: Size, arc: Arc, fork: Fork }

// A ratchet has its wheel's shaft. A clutch or an intermittent wheel has its number among those of
// its kind.
internal type Kind = gearing | ratchet(Size) | clutch(Size) | intermittent(Size)

// `shafts` leaves out the frame. An intermittent wheel has its links in its fork.
internal data Part { name: Text, kind: Kind, links: List<Link>, shafts: List<Size> }

internal spec fn Part.permits(self, motion: [Rational]) -> Bool {
  solver.all_permit(@links, motion)
}

// A clutch that isn't in the list counts as released.
internal spec fn Part.applies(self, clutches: [Bool]) -> Bool {
  if @kind is :clutch(index) { clutches.get(index) == true } else { true }
}

// Whether these are the links for a part with this kind and number.
spec fn suit(links: [Link], kind: Kind, number: Int, intermittents: [Intermittent]) -> Bool {
  every link in links { link.part == number } and match kind {
    :gearing => every link in links { not link.is_pawl }
    :intermittent(index) => links.is_empty() and intermittents.get(index)?.fork.part == number
    else => true
  }
}

// Whether a part is listed for every shaft that its links mention.
spec fn is_listed(number: Int, part: Part, parts_on: [List<Size>]) -> Bool {
  every link in part.links {
    every term in link.row.terms {
      term.unknown < parts_on.size and parts_on[term.unknown].has(number)
    }
  }
}

internal fn Part.is_in_play(self, clutches: [Bool]) -> Bool {
  if @kind is :clutch(index) { clutches[index] } else { true }
}

pub type Kit {
  internal readonly shaft_count: Size = 2,
  internal readonly parts: List<Part> = [],

  // For each shaft, the parts that are on it.
  internal readonly parts_on: List<List<Size>> = [[], []],

  clutch_count: Size = 0,
  internal readonly intermittents: List<Intermittent> = [],
  internal bells: List<Pins> = [],
  internal readonly trips: List<Trip> = [],
}
  claim @parts_on.size == @shaft_count, @shaft_count >= 2
  claim every number, part in @parts {
    is_listed(number, part, @parts_on) and suit(part.links, part.kind, number, @intermittents)
  }

// Whether the frame stays still in a motion, and all the gearing, ratchets and engaged clutches
// permit it. What an intermittent wheel demands depends on where it is, so those aren't included.
internal spec fn Kit.allows(self, clutches: [Bool], motion: [Rational]) -> Bool {
  opaque

  value_of(frame.index, motion) == rational.zero() and every part in @parts {
    if part.applies(clutches) { part.permits(motion) }
  }
}

// Whether they allow any motion in which the crank goes this way.
internal spec fn Kit.can_turn(self, clutches: [Bool], sign: Int) -> Bool {
  any motion: [Rational] {
    @allows(clutches, motion) and value_of(crank.index, motion).sign() == sign
  }
}

// Whether the frame is at 0 and all the gearing stands in its ratios, at these angles.
internal spec fn Kit.is_in_step(self, angles: [Rational]) -> Bool {
  opaque

  value_of(frame.index, angles) == rational.zero() and every part in @parts {
    if part.kind is :gearing { part.permits(angles) }
  }
}

// Whether this kit has all of another's parts, and one more of this kind.
internal spec fn Kit.adds(self, kind: Kind, before: Kit) -> Bool {
  @parts.size == before.parts.size + 1
    and before.parts.is_prefix_of(@parts)
    and @newest().kind == kind
}

internal spec fn Kit.newest(self) -> Part {
  @parts.last() else Part { name: "", kind: :gearing, links: [], shafts: [] }
}

// Returns a kit that has only the crank and the frame.
pub fn Kit.new() -> Kit { Kit {} }

// Adds a shaft, which starts at an angle of 0.
pub fn Kit.shaft(edit self) -> Shaft {
  claim @parts == old @parts
  claim result.index == old @shaft_count, @shaft_count == result.index + 1

  @shaft_count += 1
  @parts_on.push([])
  Shaft { index: @shaft_count - 1 }
}

// Meshes two gears, which then turn opposite ways.
pub fn Kit.mesh(edit self, name: Str, a: Gear, b: Gear) {
  claim @adds(:gearing, old self)
  claim every motion: [Rational] {
    @newest().permits(motion) == (a.passes(motion).plus(b.passes(motion)) == rational.zero())
  } by {
    pair_weighs(a.shaft, a.teeth, b.shaft, b.teeth, motion)
  }

  @add_gearing(name, [(a.shaft, a.teeth), (b.shaft, b.teeth)])
}

// Joins two gears so that they turn the same way, as a chain or an internal gear does.
pub fn Kit.chain(edit self, name: Str, a: Gear, b: Gear) {
  claim @adds(:gearing, old self)
  claim every motion: [Rational] {
    @newest().permits(motion) == (a.passes(motion) == b.passes(motion))
  } by {
    difference_weighs(a.shaft, a.teeth, b.shaft, b.teeth, motion)
  }

  @add_gearing(name, [(a.shaft, a.teeth), (b.shaft, -b.teeth)])
}

// Adds a bevel differential, whose carrier turns by the mean of its two sides.
pub fn Kit.differential(edit self, name: Str, left: Shaft, right: Shaft, carrier: Shaft) {
  claim @adds(:gearing, old self)
  claim every motion: [Rational] {
    @newest().permits(motion)
      == (left.turns(motion).plus(right.turns(motion)) == integer(2).times(carrier.turns(motion)))
  } by {
    rational.identities(left.turns(motion))
    rational.identities(right.turns(motion))
  }

  @planetary(name, left.gear(1), right.gear(1), carrier)
}

// Adds an epicyclic differential. Its carrier turns by the mean of the sun and the ring, weighted
// by their teeth.
pub fn Kit.planetary(edit self, name: Str, sun: Gear, ring: Gear, carrier: Shaft) {
  claim @adds(:gearing, old self)
  claim every motion: [Rational] {
    @newest().permits(motion)
      == (sun.passes(motion).plus(ring.passes(motion))
        == integer(sun.teeth + ring.teeth).times(carrier.turns(motion)))
  } by {
    planetary_weighs(sun, ring, carrier, motion)
  }

  @add_gearing(name, [
    (sun.shaft, sun.teeth),
    (ring.shaft, ring.teeth),
    (carrier, -sun.teeth),
    (carrier, -ring.teeth),
  ])
}

// Adds a clutch, which starts disengaged. While it's engaged, its two shafts turn as one, from
// whatever angles they have. A clutch to the frame is a brake.
pub fn Kit.clutch(edit self, name: Str, a: Shaft, b: Shaft) -> Clutch {
  claim @adds(:clutch(result.index), old self)
  claim every motion: [Rational] {
    @newest().permits(motion) == (a.turns(motion) == b.turns(motion))
  } by {
    lead_weighs(a, b, motion)
  }

  row = @row([(a, 1), (b, -1)])
  @add_part(name, :clutch(@clutch_count), [Link { part: @parts.size, row }], [row])
  @clutch_count += 1
  Clutch { index: @clutch_count - 1 }
}

// Adds a ratchet, whose wheel only ever turns forward. A driving pawl pushes the wheel as the
// driver goes forward, and slips if the driver goes back or the wheel runs ahead. A holding pawl
// stops the wheel from going back, and with the frame as the driver, that's all that the ratchet
// does.
pub fn Kit.ratchet(edit self, name: Str, driver: Shaft, wheel: Shaft) {
  claim @adds(:ratchet(wheel.index), old self)
  claim every motion: [Rational] {
    @newest().permits(motion)
      == (wheel.turns(motion).sign() >= 0
        and wheel.turns(motion).compare(driver.turns(motion)) >= 0)
  } by {
    lead_weighs(wheel, driver, motion)
  }

  driving = @row([(wheel, 1), (driver, -1)])
  holding = @row([(wheel, 1)])
  rows: List<Row> = if driver == frame { [driving] } else { [driving, holding] }
  pawls = rows.map(row => Link { part: @parts.size, row, is_pawl: true })
  @add_part(name, :ratchet(wheel.index), pawls, rows)
}

// Adds an intermittent wheel. It meshes with a driver that has only a sector of its teeth, and
// `driver.teeth` is how many a whole circle would have.
pub fn Kit.intermittent(
  edit self,
  name: Str,
  driver: Gear,
  sector: Sector,
  wheel: Gear,
  dwell: Dwell = :locked,
) {
  require sector.teeth < driver.teeth
  claim @adds(:intermittent(old @intermittents.size), old self), @newest().links.is_empty()
  claim @intermittents.last() is some(added) and every motion: [Rational] {
    linear.total(added.fork.inward.terms, motion) == driver.shaft.turns(motion)
      and solver.all_permit(added.fork.meshed, motion)
        == (driver.passes(motion).plus(wheel.passes(motion)) == rational.zero())
      and solver.all_permit(added.fork.clear, motion)
        == (dwell == :free or wheel.shaft.turns(motion) == rational.zero())
  }

  mesh = @row([(driver.shaft, driver.teeth), (wheel.shaft, wheel.teeth)])
  part = @parts.size
  clear: List<Link> = match dwell {
    :locked => [Link { part, row: @row([(wheel.shaft, 1)]) }]
    :free => []
  }

  @intermittents.push(Intermittent {
    driver: driver.shaft.index,
    arc: Arc(
      start: Fraction(sector.first, driver.teeth),
      span: Fraction(sector.teeth, driver.teeth),
    ),
    fork: Fork {
      part,
      inward: @row([(driver.shaft, 1)]),
      meshed: [Link { part, row: mesh }],
      clear,
    },
  })

  @add_part(name, :intermittent(@intermittents.size - 1), links: [], rows: [mesh])

  prove every motion: [Rational] {
    weigh([(driver.shaft, 1)], motion) == driver.shaft.turns(motion)
      and (weigh([(wheel.shaft, 1)], motion).sign() == 0)
        == (wheel.shaft.turns(motion) == rational.zero())
      and (weigh([(driver.shaft, driver.teeth), (wheel.shaft, wheel.teeth)], motion).sign() == 0)
        == (driver.passes(motion).plus(wheel.passes(motion)) == rational.zero())
  } by {
    pair_weighs(driver.shaft, driver.teeth, wheel.shaft, wheel.teeth, motion)
    lead_weighs(driver.shaft, frame, motion)
    lead_weighs(wheel.shaft, frame, motion)
  }
}

// Adds a bell, which is struck whenever the shaft comes forward to the angle of one of its pins.
// The pins come round in every turn, and the hammer slips over them when they go backward.
pub fn Kit.bell(edit self, shaft: Shaft, pins: [Fraction]) -> Bell {
  require shaft.index < @shaft_count
  claim @parts == old @parts

  @bells.push(Pins(shaft: shaft.index, angles: pins))
  Bell(number: @bells.size - 1)
}

// Adds a trip, whose pins on a shaft engage and release a clutch. A pin acts just when a bell's
// would strike. If pins both engage and release a clutch at one moment, it ends up released.
pub fn Kit.trip(
  edit self,
  name: Str,
  shaft: Shaft,
  clutch: Clutch,
  engages_at: [Fraction] = [],
  releases_at: [Fraction] = [],
) {
  require shaft.index < @shaft_count, clutch.index < @clutch_count
  claim @parts == old @parts
  claim @trips.last() is some(added) and added.name == name and added.clutch == clutch

  @trips.push(Trip(name, shaft.index, clutch, engages_at, releases_at, parts_before: @parts.size))
}

fn Kit.add_gearing(edit self, name: Str, weights: [(Shaft, Int)]) {
  claim @adds(:gearing, old self)
  claim every motion: [Rational] {
    @newest().permits(motion) == (weigh(weights, motion).sign() == 0)
  }

  row = @row(weights)
  @add_part(name, :gearing, [Link { part: @parts.size, row }], [row])
}

// Adds a part, which is on each shaft that the rows mention.
fn Kit.add_part(edit self, name: Str, kind: Kind, take links: List<Link>, rows: [Row]) {
  proved require every link in links { rows.has(link.row) }
  proved require suit(links, kind, @parts.size, @intermittents)
  claim @adds(kind, old self), @newest().links == old links
  claim @clutch_count == old @clutch_count

  shafts = shafts_in(rows)
  for at, shaft in shafts {
    invariant every done in shafts[..at] {
      done < @shaft_count and @parts_on[done].has(@parts.size)
    }

    @parts_on[shaft].push(@parts.size)
  }

  @parts.push(Part { name, kind, links, shafts })
}

fn shafts_in(rows: [Row]) -> List<Size> {
  claim every row in rows {
    every term in row.terms { result.has(term.unknown) }
  }

  var shafts = List<Size>()
  for row in rows {
    for term in row.terms { shafts.push_unique(term.unknown) }
  }

  shafts
}

// Returns a weighted sum of shafts' speeds. The frame's is zero, so it's left out.
fn Kit.row(self, weights: [(Shaft, Int)]) -> Row {
  require weights.all(((shaft, _)) => shaft.index < @shaft_count)
  claim every motion: [Rational] {
    linear.total(result.terms, motion) == weigh(weights, motion)
  } by {
    frame_weighs_nothing(weights, motion)
  }

  turning = weights.filter(((shaft, _)) => shaft != frame)
  Row(turning.map(((shaft, n)) => Term { unknown: shaft.index, coefficient: Whole.small(n) }))
}

// Returns the kit as a hand finds it, with the shafts at these angles, which become its zeros. What
// was on the crank is on the frame. The new crank stands for the hand, and in one turn it takes the
// shaft through the distance, by one more part. There are no bells or trips.
internal fn Kit.for_hand(self, shaft: Shaft, distance: Fraction, angles: [Fraction]) -> Kit {
  claim result.shaft_count == @shaft_count, result.trips.is_empty()
  claim every clutches: [Bool], motion: [Rational] {
    if result.allows(clutches, motion) { @allows(clutches, holding(crank.index, motion)) }
  }

  claim every clutches: [Bool], motion: [Rational] {
    if result.allows(clutches, motion) and value_of(crank.index, motion) == integer(1) {
      value_of(shaft.index, motion) == distance.value()
    }
  } by {
    hand_weighs(shaft, distance, motion)
  }

  var held = Kit {
    shaft_count: @shaft_count,
    parts: @parts.map(part => part.with_crank_held()),
    parts_on: [[]] + @parts_on[1..],
    clutch_count: @clutch_count,
    intermittents: @intermittents.map(wheel => Intermittent {
      driver: frame_for_crank(wheel.driver),
      arc: wheel.arc.from(angles[wheel.driver]),
      fork: wheel.fork.rewritten(row => row.without(crank.index)),
    }),
  }

  row = Row([
    Term { unknown: shaft.index, coefficient: distance.bottom() },
    Term { unknown: crank.index, coefficient: distance.top().neg() },
  ])

  held.add_part("hand", :gearing, [Link { part: @parts.size, row }], [row])
  held
}

fn Part.with_crank_held(self) -> Part {
  claim every motion: [Rational] {
    if result.permits(motion) { @permits(holding(crank.index, motion)) }
  }

  Part {
    name: @name,
    kind: if @kind is :ratchet(wheel) { :ratchet(frame_for_crank(wheel)) } else { @kind },
    links: solver.rewrite_links(@links, row => row.without(crank.index)),
    shafts: @shafts.filter(shaft => shaft != crank.index),
  }
}

fn frame_for_crank(shaft: Size) -> Size {
  if shaft == crank.index { frame.index } else { shaft }
}

internal fn Kit.all_parts(self) -> List<Size> { List.filled_by(@parts.size, part => part) }

// Whether a part has a speed for this shaft of its own, whatever the speeds of its others are.
internal fn Kit.can_drive(self, part: Size, shaft: Size) -> Bool {
  match @parts[part].kind {
    :gearing | :clutch(_) => true
    :ratchet(wheel) => shaft == wheel
    :intermittent(index) => shaft != @intermittents[index].driver
  }
}

// Everything that a machine's speeds depend on.
internal data Combination { direction: Direction, clutches: List<Bool>, phases: Phases }

internal fn Kit.first_combination(self) -> Combination {
  var phases = Phases(@intermittents.size)
  for index, wheel in @intermittents { phases.set(index, wheel.arc.first_place().phase()) }
  Combination { direction: :forward, clutches: List.filled(@clutch_count, false), phases }
}

// Whether a part counts toward a lock. A brake doesn't, and it has only one shaft but the frame.
internal fn Kit.can_lock(self, part: Size, combination: Combination) -> Bool {
  match @parts[part].kind {
    :gearing | :ratchet(_) => true
    :clutch(index) => combination.clutches[index] and @parts[part].shafts.size == 2
    :intermittent(index) => combination.phases.get(index) is :meshed
  }
}

// Returns what the parts that count toward a lock demand.
internal fn Kit.lock_problem(self, combination: Combination) -> Problem {
  claim @demands(combination, result.links, [])
  claim every link in result.links {
    link.part < @parts.size and @can_lock(link.part, combination)
  }

  @problem(combination, @all_parts().filter(part => @can_lock(part, combination)))
}

// Whether a motion gives one part what it demands in a combination. A driver that's on an edge is
// in mesh if it goes into its teeth, and clear if it goes out of them.
internal spec fn Kit.suits(self, part: Int, combination: Combination, motion: [Rational]) -> Bool {
  opaque

  found = @parts.get(part) else return true
  :intermittent(index) =
    found.kind else return not found.applies(combination.clutches) or found.permits(motion)
  fork = @intermittents.get(index)?.fork else return true
  heading = linear.total(fork.inward.terms, motion).sign()
  (is_meshed, is_clear) =
    (solver.all_permit(fork.meshed, motion), solver.all_permit(fork.clear, motion))
  match combination.phases.at(index) {
    :at_start => (heading >= 0 and is_meshed) or (heading <= 0 and is_clear)
    :meshed => is_meshed
    :at_end => (heading <= 0 and is_meshed) or (heading >= 0 and is_clear)
    :clear => is_clear
  }
}

internal spec fn Kit.has_names(self, parts: [Size], names: [Text]) -> Bool {
  names.size == parts.size and every at, part in parts { @parts.get(part)?.name == names[at] }
}

// Whether no motion that turns the crank suits all of these parts.
internal spec fn Kit.is_conflict(self, combination: Combination, parts: [Size]) -> Bool {
  every motion: [Rational] {
    value_of(crank.index, motion).sign() != combination.direction.sign
      or any part in parts { not @suits(part, combination, motion) }
  }
}

// Whether no motion that turns a shaft suits all the parts that count toward a lock.
internal spec fn Kit.is_locked(self, combination: Combination, shaft: Shaft) -> Bool {
  every motion: [Rational] {
    value_of(shaft.index, motion).sign() == 0 or any part in 0..@parts.size {
      @can_lock(part, combination) and not @suits(part, combination, motion)
    }
  }
}

// Whether these parts all count toward a lock, and no motion that turns a shaft suits them all.
internal spec fn Kit.is_lock(self, combination: Combination, parts: [Size], shaft: Shaft) -> Bool {
  every part in parts { @can_lock(part, combination) } and every motion: [Rational] {
    value_of(shaft.index, motion).sign() == 0
      or any part in parts { not @suits(part, combination, motion) }
  }
}

// Whether each link and fork asks no more than its part does.
spec fn Kit.demands(self, combination: Combination, links: [Link], forks: [Fork]) -> Bool {
  every motion: [Rational] {
    every link in links {
      if @suits(link.part, combination, motion) { link.permits(motion) }
    }
      and every fork in forks {
        if @suits(fork.part, combination, motion) { fork.permits(motion) }
      }
  }
}

// Returns what some parts demand in this combination. Give them in order. The order of the links
// decides which of several conflicts is reported.
internal fn Kit.problem(self, combination: Combination, parts: [Size]) -> Problem {
  claim every named: [Size] {
    if result.is_conflict(named) { @is_conflict(combination, named) }
  }

  claim @demands(combination, result.links, []), every link in result.links { parts.has(link.part) }

  var links = List<Link>()
  for part in parts {
    invariant @demands(combination, links, [])

    if @parts[part].kind is :gearing | :ratchet(_) { links.extend(@parts[part].links) }
  }

  for part in parts {
    if @parts[part].kind is :clutch(index) and combination.clutches[index] {
      links.extend(@parts[part].links)
    }
  }

  var forks = List<Fork>()
  for part in parts {
    invariant @demands(combination, links, forks)

    :intermittent(index) = @parts[part].kind else continue
    wheel = @intermittents[index]
    prove every motion: [Rational] {
      integer(-1).times(linear.total(wheel.fork.inward.terms, motion)).sign()
        == -linear.total(wheel.fork.inward.terms, motion).sign()
    } by {
      rational.signs(integer(-1), linear.total(wheel.fork.inward.terms, motion))
    }

    match combination.phases.get(index) {
      :at_start => forks.push(wheel.fork)
      :meshed => links.extend(wheel.fork.meshed)
      :at_end => forks.push(Fork { ..wheel.fork, inward: wheel.fork.inward.times(:small(-1)) })
      :clear => links.extend(wheel.fork.clear)
    }
  }

  Problem { shaft_count: @shaft_count, direction: combination.direction, links, forks }
}
