// The design of a mechanism: its shafts, and the parts between them.
//
// Each part is turned into links, which are what it demands of the speeds of its shafts. A part's
// name is how a jam refers to it.

import ./arc { Arc }
import ./bells { Bell, Pins }
import ./fraction { Fraction }
import ./linear { Row, Term }
import ./phases { Phases }
import ./solver { Direction, Fork, Link, Problem }
import ./whole { Whole }

pub type Teeth = Int where it >= 1

// Use a shaft only with the kit that made it, or a machine that's built from that kit.
pub type Shaft { internal index: Size }

pub Shaft is Equal

// Every kit has a crank, and a frame, which is a shaft that never turns.
pub const crank = Shaft { index: solver.crank }
pub const frame = Shaft { index: 1 }

pub data Gear { shaft: Shaft, teeth: Teeth }

// Returns a gear that's fixed to this shaft. A shaft may carry any number of them.
pub fn Shaft.gear(self, teeth: Teeth) -> Gear { Gear { shaft: self, teeth } }

// Use a clutch only with a machine that's built from the kit that made it.
pub type Clutch { internal index: Size }

// The teeth that are left on an intermittent wheel's driver. They're in mesh from when the driver
// has turned by `first` teeth until it has turned by `first + teeth`, and again in every turn.
pub data Sector { first: Int, teeth: Teeth }

// What an intermittent wheel does while the teeth are away. A rim on the driver locks it, as in a
// counter, or it's left free for other parts to turn.
pub type Dwell = locked | free

// `fork` is what it demands at the start of the arc.
internal data Intermittent { driver: Size, arc: Arc, fork: Fork }

// A ratchet has its wheel's shaft. A clutch or an intermittent wheel has its number among those of
// its kind.
internal type Kind = gearing | ratchet(Size) | clutch(Size) | intermittent(Size)

// `shafts` leaves out the frame. An intermittent wheel has its links in its fork.
internal data Part { name: Text, kind: Kind, links: List<Link>, shafts: List<Size> }

internal fn Part.is_in_play(self, clutches: [Bool]) -> Bool {
  if @kind is :clutch(index) { clutches[index] } else { true }
}

pub type Kit {
  internal shaft_count: Size = 2,
  internal parts: List<Part> = [],

  // For each shaft, the parts that are on it.
  internal parts_on: List<List<Size>> = [[], []],

  clutch_count: Size = 0,
  internal intermittents: List<Intermittent> = [],
  internal bells: List<Pins> = [],
}

// Returns a kit that has only the crank and the frame.
pub fn Kit.new() -> Kit { Kit {} }

// Adds a shaft, which starts at an angle of 0.
pub fn Kit.shaft(edit self) -> Shaft {
  @shaft_count += 1
  @parts_on.push([])
  Shaft { index: @shaft_count - 1 }
}

// Meshes two gears, which then turn opposite ways.
pub fn Kit.mesh(edit self, name: Str, a: Gear, b: Gear) {
  @add_gearing(name, [(a.shaft, a.teeth), (b.shaft, b.teeth)])
}

// Joins two gears so that they turn the same way, as a chain or an internal gear does.
pub fn Kit.chain(edit self, name: Str, a: Gear, b: Gear) {
  @add_gearing(name, [(a.shaft, a.teeth), (b.shaft, -b.teeth)])
}

// Adds a bevel differential, whose carrier turns by the mean of its two sides.
pub fn Kit.differential(edit self, name: Str, left: Shaft, right: Shaft, carrier: Shaft) {
  @planetary(name, left.gear(1), right.gear(1), carrier)
}

// Adds an epicyclic differential. Its carrier turns by the mean of the sun and the ring, weighted
// by their teeth.
pub fn Kit.planetary(edit self, name: Str, sun: Gear, ring: Gear, carrier: Shaft) {
  @add_gearing(name, [
    (sun.shaft, sun.teeth),
    (ring.shaft, ring.teeth),
    (carrier, -sun.teeth),
    (carrier, -ring.teeth),
  ])
}

// Adds a clutch, which starts disengaged. While it's engaged, its two shafts turn as one, from
// whatever angles they have. A clutch to the frame is a brake.
pub fn Kit.clutch(edit self, name: Str, a: Shaft, b: Shaft) -> Clutch {
  row = @row([(a, 1), (b, -1)])
  @add_part(name, :clutch(@clutch_count), [Link { part: @parts.size, row }], [row])
  @clutch_count += 1
  Clutch { index: @clutch_count - 1 }
}

// Adds a ratchet, whose wheel only ever turns forward. A driving pawl pushes the wheel as the
// driver goes forward, and slips if the driver goes back or the wheel runs ahead. A holding pawl
// stops the wheel from going back, and with the frame as the driver, that's all that the ratchet
// does.
pub fn Kit.ratchet(edit self, name: Str, driver: Shaft, wheel: Shaft) {
  driving = @row([(wheel, 1), (driver, -1)])
  holding = @row([(wheel, 1)])
  rows: List<Row> = if driver == frame { [driving] } else { [driving, holding] }
  pawls = rows.map(row => Link { part: @parts.size, row, is_pawl: true })
  @add_part(name, :ratchet(wheel.index), pawls, rows)
}

// Adds an intermittent wheel. It meshes with a driver that has only a sector of its teeth, and
// `driver.teeth` is how many a whole circle would have.
pub fn Kit.intermittent(
  edit self,
  name: Str,
  driver: Gear,
  sector: Sector,
  wheel: Gear,
  dwell: Dwell = :locked,
) {
  require sector.teeth < driver.teeth

  mesh = @row([(driver.shaft, driver.teeth), (wheel.shaft, wheel.teeth)])
  part = @parts.size
  @add_part(name, :intermittent(@intermittents.size), links: [], rows: [mesh])
  clear: List<Link> = match dwell {
    :locked => [Link { part, row: @row([(wheel.shaft, 1)]) }]
    :free => []
  }

  @intermittents.push(Intermittent {
    driver: driver.shaft.index,
    arc: Arc(
      start: Fraction(sector.first, driver.teeth),
      span: Fraction(sector.teeth, driver.teeth),
    ),
    fork: Fork {
      part,
      inward: @row([(driver.shaft, 1)]),
      meshed: [Link { part, row: mesh }],
      clear,
    },
  })
}

// Adds a bell, which is struck whenever the shaft comes forward to the angle of one of its pins.
// The pins come round in every turn, and the hammer slips over them when they go backward.
pub fn Kit.bell(edit self, shaft: Shaft, pins: [Fraction]) -> Bell {
  require shaft.index < @shaft_count

  added = Pins(number: @bells.size, shaft: shaft.index, angles: pins)
  @bells.push(added)
  added.bell
}

fn Kit.add_gearing(edit self, name: Str, weights: [(Shaft, Int)]) {
  row = @row(weights)
  @add_part(name, :gearing, [Link { part: @parts.size, row }], [row])
}

// Adds a part, which is on each shaft that the rows mention.
fn Kit.add_part(edit self, name: Str, kind: Kind, take links: List<Link>, rows: [Row]) {
  var shafts = List<Size>()
  for row in rows {
    for term in row.terms { shafts.push_unique(term.unknown) }
  }

  for shaft in shafts { @parts_on[shaft].push(@parts.size) }
  @parts.push(Part { name, kind, links, shafts })
}

// Returns a weighted sum of shafts' speeds. The frame's is zero, so it's left out.
fn Kit.row(self, weights: [(Shaft, Int)]) -> Row {
  require weights.all(((shaft, _)) => shaft.index < @shaft_count)

  turning = weights.filter(((shaft, _)) => shaft != frame)
  Row(turning.map(((shaft, n)) => Term { unknown: shaft.index, coefficient: Whole.small(n) }))
}

internal fn Kit.all_parts(self) -> List<Size> { List.filled_by(@parts.size, part => part) }

// Whether a part has a speed for this shaft of its own, whatever the speeds of its others are.
internal fn Kit.can_drive(self, part: Size, shaft: Size) -> Bool {
  match @parts[part].kind {
    :gearing | :clutch(_) => true
    :ratchet(wheel) => shaft == wheel
    :intermittent(index) => shaft != @intermittents[index].driver
  }
}

// Everything that a machine's speeds depend on.
internal data Combination { direction: Direction, clutches: List<Bool>, phases: Phases }

internal fn Kit.first_combination(self) -> Combination {
  var phases = Phases(@intermittents.size)
  for index, wheel in @intermittents { phases.set(index, wheel.arc.first_place().phase()) }
  Combination { direction: :forward, clutches: List.filled(@clutch_count, false), phases }
}

// Returns what some parts demand in this combination. Give them in order. The order of the links
// decides which of several conflicts is reported.
internal fn Kit.problem(self, combination: Combination, parts: [Size]) -> Problem {
  var links = List<Link>()
  for part in parts {
    if @parts[part].kind is :gearing | :ratchet(_) { links.extend(@parts[part].links) }
  }

  for part in parts {
    if @parts[part].kind is :clutch(index) and combination.clutches[index] {
      links.extend(@parts[part].links)
    }
  }

  var forks = List<Fork>()
  for part in parts {
    :intermittent(index) = @parts[part].kind else continue
    wheel = @intermittents[index]
    match combination.phases.get(index) {
      :at_start => forks.push(wheel.fork)
      :meshed => links.extend(wheel.fork.meshed)
      :at_end => forks.push(Fork { ..wheel.fork, inward: wheel.fork.inward.times(:small(-1)) })
      :clear => links.extend(wheel.fork.clear)
    }
  }

  Problem { shaft_count: @shaft_count, direction: combination.direction, links, forks }
}
