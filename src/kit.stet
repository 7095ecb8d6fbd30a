// The design of a mechanism: its shafts, and the parts between them.
//
// Each part is turned into links, which are what it demands of the speeds of its shafts. A part's
// name is how a jam refers to it. This file builds a kit, and the kit_ files read one.

part kit_held, kit_locks, kit_problems, proofs/kit

import ./arc { Arc }
import ./bells { Bell, Pins }
import ./fraction { Fraction }
import ./linear { Row, Term }
import ./math/motion { holding, is_still, moved, value_of }
import ./math/rational { Rational, integer }
import ./phases { Phases }
import ./solver { Direction, Fork, Link, Problem }
import ./trips { Trip }
import ./whole { Whole }

pub type Teeth = Int where it >= 1

// Use a shaft only with the kit that made it, or a machine that's built from that kit.
pub type Shaft { internal index: Size }

pub Shaft is Equal

// Every kit has a crank, and a frame, which is a shaft that never turns.
pub const crank = Shaft { index: solver.crank }
pub const frame = Shaft { index: 1 }

pub data Gear { shaft: Shaft, teeth: Teeth }

// How far this shaft turns in a motion, which has that for each shaft.
internal spec fn Shaft.turns(self, motion: [Rational]) -> Rational {
  if self == frame { rational.zero() } else { value_of(@index, motion) }
}

// How many of this gear's teeth go by in a motion.
internal spec fn Gear.passes(self, motion: [Rational]) -> Rational {
  integer(@teeth).times(@shaft.turns(motion))
}

// Returns a gear that's fixed to this shaft. A shaft may carry any number of them.
pub fn Shaft.gear(self, teeth: Teeth) -> Gear { Gear { shaft: self, teeth } }

// Use a clutch only with a machine that's built from the kit that made it.
pub type Clutch { internal index: Size }

pub Clutch is Equal

// The teeth that are left on an intermittent wheel's driver. They're in mesh from when the driver
// has turned by `first` teeth until it has turned by `first + teeth`, and again in every turn.
pub data Sector { first: Int, teeth: Teeth }

// What an intermittent wheel does while the teeth are away. A rim on the driver locks it, as in a
// counter, or it's left free for other parts to turn.
pub type Dwell = locked | free

// `fork` is what it demands at the start of the arc.
internal data Intermittent { driver: Size, arc: Arc, fork: Fork }

// A ratchet has its wheel's shaft. A clutch or an intermittent wheel has its number among those of
// its kind.
internal type Kind = gearing | ratchet(Size) | clutch(Size) | intermittent(Size)

// `shafts` leaves out the frame. An intermittent wheel has its links in its fork.
internal data Part { name: Text, kind: Kind, links: List<Link>, shafts: List<Size> }

internal spec fn Part.permits(self, motion: [Rational]) -> Bool {
  solver.all_permit(@links, motion)
}

// A clutch that isn't in the list counts as released.
internal spec fn Part.applies(self, clutches: [Bool]) -> Bool {
  if @kind is :clutch(index) { clutches.get(index) == true } else { true }
}

// Whether these are the links for a part with this kind and number.
spec fn suit(links: [Link], kind: Kind, number: Int, intermittents: [Intermittent]) -> Bool {
  every link in links { link.part == number } and match kind {
    :gearing => every link in links { not link.is_pawl }
    :intermittent(index) => links.is_empty() and intermittents.get(index)?.fork.part == number
    else => true
  }
}

// Whether a part is listed for every shaft that its links mention.
spec fn is_listed(number: Int, part: Part, parts_on: [List<Size>]) -> Bool {
  every link in part.links {
    every term in link.row.terms {
      term.unknown < parts_on.size and parts_on[term.unknown].has(number)
    }
  }
}

internal fn Part.is_in_play(self, clutches: [Bool]) -> Bool {
  if @kind is :clutch(index) { clutches[index] } else { true }
}

pub type Kit {
  internal readonly shaft_count: Size = 2,
  internal readonly parts: List<Part> = [],

  // For each shaft, the parts that are on it.
  internal readonly parts_on: List<List<Size>> = [[], []],

  clutch_count: Size = 0,
  internal readonly intermittents: List<Intermittent> = [],
  internal bells: List<Pins> = [],
  internal readonly trips: List<Trip> = [],
}
  claim @parts_on.size == @shaft_count, @shaft_count >= 2
  claim every number, part in @parts {
    is_listed(number, part, @parts_on) and suit(part.links, part.kind, number, @intermittents)
  }

// Whether the frame stays still in a motion, and all the gearing, ratchets and engaged clutches
// permit it. What an intermittent wheel demands depends on where it is, so those aren't included.
internal spec fn Kit.allows(self, clutches: [Bool], motion: [Rational]) -> Bool {
  opaque

  value_of(frame.index, motion) == rational.zero() and every part in @parts {
    if part.applies(clutches) { part.permits(motion) }
  }
}

// Whether they allow any motion in which the crank goes this way.
internal spec fn Kit.can_turn(self, clutches: [Bool], sign: Int) -> Bool {
  any motion: [Rational] {
    @allows(clutches, motion) and value_of(crank.index, motion).sign() == sign
  }
}

// Whether the frame is at 0 and all the gearing stands in its ratios, at these angles.
internal spec fn Kit.is_in_step(self, angles: [Rational]) -> Bool {
  opaque

  value_of(frame.index, angles) == rational.zero() and every part in @parts {
    if part.kind is :gearing { part.permits(angles) }
  }
}

// Whether this kit has all of another's parts, and one more of this kind.
internal spec fn Kit.adds(self, kind: Kind, before: Kit) -> Bool {
  @parts.size == before.parts.size + 1
    and before.parts.is_prefix_of(@parts)
    and @newest().kind == kind
}

internal spec fn Kit.newest(self) -> Part {
  @parts.last() else Part { name: "", kind: :gearing, links: [], shafts: [] }
}

// Returns a kit that has only the crank and the frame.
pub fn Kit.new() -> Kit { Kit {} }

// Adds a shaft, which starts at an angle of 0.
pub fn Kit.shaft(edit self) -> Shaft {
  claim @parts == old @parts
  claim result.index == old @shaft_count, @shaft_count == result.index + 1

  @shaft_count += 1
  @parts_on.push([])
  Shaft { index: @shaft_count - 1 }
}

// Meshes two gears, which then turn opposite ways.
pub fn Kit.mesh(edit self, name: Str, a: Gear, b: Gear) {
  claim @adds(:gearing, old self)
  claim every motion: [Rational] {
    @newest().permits(motion) == (a.passes(motion).plus(b.passes(motion)) == rational.zero())
  } by {
    pair_weighs(a.shaft, a.teeth, b.shaft, b.teeth, motion)
  }

  @add_gearing(name, [(a.shaft, a.teeth), (b.shaft, b.teeth)])
}

// Joins two gears so that they turn the same way, as a chain or an internal gear does.
pub fn Kit.chain(edit self, name: Str, a: Gear, b: Gear) {
  claim @adds(:gearing, old self)
  claim every motion: [Rational] {
    @newest().permits(motion) == (a.passes(motion) == b.passes(motion))
  } by {
    difference_weighs(a.shaft, a.teeth, b.shaft, b.teeth, motion)
  }

  @add_gearing(name, [(a.shaft, a.teeth), (b.shaft, -b.teeth)])
}

// Adds a bevel differential, whose carrier turns by the mean of its two sides.
pub fn Kit.differential(edit self, name: Str, left: Shaft, right: Shaft, carrier: Shaft) {
  claim @adds(:gearing, old self)
  claim every motion: [Rational] {
    @newest().permits(motion)
      == (left.turns(motion).plus(right.turns(motion)) == integer(2).times(carrier.turns(motion)))
  } by {
    rational.identities(left.turns(motion))
    rational.identities(right.turns(motion))
  }

  @planetary(name, left.gear(1), right.gear(1), carrier)
}

// Adds an epicyclic differential. Its carrier turns by the mean of the sun and the ring, weighted
// by their teeth.
pub fn Kit.planetary(edit self, name: Str, sun: Gear, ring: Gear, carrier: Shaft) {
  claim @adds(:gearing, old self)
  claim every motion: [Rational] {
    @newest().permits(motion)
      == (sun.passes(motion).plus(ring.passes(motion))
        == integer(sun.teeth + ring.teeth).times(carrier.turns(motion)))
  } by {
    planetary_weighs(sun, ring, carrier, motion)
  }

  @add_gearing(name, [
    (sun.shaft, sun.teeth),
    (ring.shaft, ring.teeth),
    (carrier, -sun.teeth),
    (carrier, -ring.teeth),
  ])
}

// Adds a clutch, which starts disengaged. While it's engaged, its two shafts turn as one, from
// whatever angles they have. A clutch to the frame is a brake.
pub fn Kit.clutch(edit self, name: Str, a: Shaft, b: Shaft) -> Clutch {
  claim @adds(:clutch(result.index), old self)
  claim every motion: [Rational] {
    @newest().permits(motion) == (a.turns(motion) == b.turns(motion))
  } by {
    lead_weighs(a, b, motion)
  }

  row = @row([(a, 1), (b, -1)])
  @add_part(name, :clutch(@clutch_count), [Link { part: @parts.size, row }], [row])
  @clutch_count += 1
  Clutch { index: @clutch_count - 1 }
}

// Adds a ratchet, whose wheel only ever turns forward. A driving pawl pushes the wheel as the
// driver goes forward, and slips if the driver goes back or the wheel runs ahead. A holding pawl
// stops the wheel from going back, and with the frame as the driver, that's all that the ratchet
// does.
pub fn Kit.ratchet(edit self, name: Str, driver: Shaft, wheel: Shaft) {
  claim @adds(:ratchet(wheel.index), old self)
  claim every motion: [Rational] {
    @newest().permits(motion)
      == (wheel.turns(motion).sign() >= 0
        and wheel.turns(motion).compare(driver.turns(motion)) >= 0)
  } by {
    lead_weighs(wheel, driver, motion)
  }

  driving = @row([(wheel, 1), (driver, -1)])
  holding = @row([(wheel, 1)])
  rows: List<Row> = if driver == frame { [driving] } else { [driving, holding] }
  pawls = rows.map(row => Link { part: @parts.size, row, is_pawl: true })
  @add_part(name, :ratchet(wheel.index), pawls, rows)
}

// Adds an intermittent wheel. It meshes with a driver that has only a sector of its teeth, and
// `driver.teeth` is how many a whole circle would have.
pub fn Kit.intermittent(
  edit self,
  name: Str,
  driver: Gear,
  sector: Sector,
  wheel: Gear,
  dwell: Dwell = :locked,
) {
  require sector.teeth < driver.teeth
  claim @adds(:intermittent(old @intermittents.size), old self), @newest().links.is_empty()
  claim @intermittents.last() is some(added) and every motion: [Rational] {
    linear.total(added.fork.inward.terms, motion) == driver.shaft.turns(motion)
      and solver.all_permit(added.fork.meshed, motion)
        == (driver.passes(motion).plus(wheel.passes(motion)) == rational.zero())
      and solver.all_permit(added.fork.clear, motion)
        == (dwell == :free or wheel.shaft.turns(motion) == rational.zero())
  }

  mesh = @row([(driver.shaft, driver.teeth), (wheel.shaft, wheel.teeth)])
  part = @parts.size
  clear: List<Link> = match dwell {
    :locked => [Link { part, row: @row([(wheel.shaft, 1)]) }]
    :free => []
  }

  @intermittents.push(Intermittent {
    driver: driver.shaft.index,
    arc: Arc(
      start: Fraction(sector.first, driver.teeth),
      span: Fraction(sector.teeth, driver.teeth),
    ),
    fork: Fork {
      part,
      inward: @row([(driver.shaft, 1)]),
      meshed: [Link { part, row: mesh }],
      clear,
    },
  })

  @add_part(name, :intermittent(@intermittents.size - 1), links: [], rows: [mesh])

  prove every motion: [Rational] {
    weigh([(driver.shaft, 1)], motion) == driver.shaft.turns(motion)
      and (weigh([(wheel.shaft, 1)], motion).sign() == 0)
        == (wheel.shaft.turns(motion) == rational.zero())
      and (weigh([(driver.shaft, driver.teeth), (wheel.shaft, wheel.teeth)], motion).sign() == 0)
        == (driver.passes(motion).plus(wheel.passes(motion)) == rational.zero())
  } by {
    pair_weighs(driver.shaft, driver.teeth, wheel.shaft, wheel.teeth, motion)
    lead_weighs(driver.shaft, frame, motion)
    lead_weighs(wheel.shaft, frame, motion)
  }
}

// Adds a bell, which is struck whenever the shaft comes forward to the angle of one of its pins.
// The pins come round in every turn, and the hammer slips over them when they go backward.
pub fn Kit.bell(edit self, shaft: Shaft, pins: [Fraction]) -> Bell {
  require shaft.index < @shaft_count
  claim @parts == old @parts

  @bells.push(Pins(shaft: shaft.index, angles: pins))
  Bell(number: @bells.size - 1)
}

// Adds a trip, whose pins on a shaft engage and release a clutch. A pin acts just when a bell's
// would strike. If pins both engage and release a clutch at one moment, it ends up released.
pub fn Kit.trip(
  edit self,
  name: Str,
  shaft: Shaft,
  clutch: Clutch,
  engages_at: [Fraction] = [],
  releases_at: [Fraction] = [],
) {
  require shaft.index < @shaft_count, clutch.index < @clutch_count
  claim @parts == old @parts
  claim @trips.last() is some(added) and added.name == name and added.clutch == clutch

  @trips.push(Trip(name, shaft.index, clutch, engages_at, releases_at, parts_before: @parts.size))
}

// Adds gearing of any ratio, which turns a shaft by that much in each turn of the crank.
internal fn Kit.gear_to_crank(edit self, name: Str, shaft: Shaft, ratio: Fraction) {
  claim @adds(:gearing, old self)
  claim every clutches: [Bool], motion: [Rational] {
    if @allows(clutches, motion) { (old self).allows(clutches, motion) }
  }

  claim every clutches: [Bool], motion: [Rational] {
    if @allows(clutches, motion) and value_of(crank.index, motion) == integer(1) {
      value_of(shaft.index, motion) == ratio.value()
    }
  } by {
    ratio_weighs(shaft, ratio, motion)
  }

  row = Row([
    Term { unknown: shaft.index, coefficient: ratio.bottom() },
    Term { unknown: crank.index, coefficient: ratio.top().neg() },
  ])

  @add_part(name, :gearing, [Link { part: @parts.size, row }], [row])
}

fn Kit.add_gearing(edit self, name: Str, weights: [(Shaft, Int)]) {
  claim @adds(:gearing, old self)
  claim every motion: [Rational] {
    @newest().permits(motion) == (weigh(weights, motion).sign() == 0)
  }

  row = @row(weights)
  @add_part(name, :gearing, [Link { part: @parts.size, row }], [row])
}

// Adds a part, which is on each shaft that the rows mention.
fn Kit.add_part(edit self, name: Str, kind: Kind, take links: List<Link>, rows: [Row]) {
  proved require every link in links { rows.has(link.row) }
  proved require suit(links, kind, @parts.size, @intermittents)
  claim @adds(kind, old self), @newest().links == old links
  claim @clutch_count == old @clutch_count

  shafts = shafts_in(rows)
  for at, shaft in shafts {
    invariant every done in shafts[..at] {
      done < @shaft_count and @parts_on[done].has(@parts.size)
    }

    @parts_on[shaft].push(@parts.size)
  }

  @parts.push(Part { name, kind, links, shafts })
}

fn shafts_in(rows: [Row]) -> List<Size> {
  claim every row in rows {
    every term in row.terms { result.has(term.unknown) }
  }

  var shafts = List<Size>()
  for row in rows {
    for term in row.terms { shafts.push_unique(term.unknown) }
  }

  shafts
}

// Returns a weighted sum of shafts' speeds. The frame's is zero, so it's left out.
fn Kit.row(self, weights: [(Shaft, Int)]) -> Row {
  require weights.all(((shaft, _)) => shaft.index < @shaft_count)
  claim every motion: [Rational] {
    linear.total(result.terms, motion) == weigh(weights, motion)
  } by {
    frame_weighs_nothing(weights, motion)
  }

  turning = weights.filter(((shaft, _)) => shaft != frame)
  Row(turning.map(((shaft, n)) => Term { unknown: shaft.index, coefficient: Whole.small(n) }))
}
