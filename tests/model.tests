// A slow, plain version of the machine, which shares no code with it and keeps no solutions. At
// every end of every sector, and every trip's pin, it tries each way that the sectors could stand,
// and it adds each step to every shaft's angle.

import ./designs { Cog, Design, Index }
import ./motion { Demands, Sum, least_motion }
import ./ratio { Ratio }

// `engaged` has clutches' numbers among the parts, in order.
pub data Model {
  design: Design,
  angles: List<Ratio>,
  engaged: List<Int> = [],
  strikes: List<(Int, Ratio)> = [],
  changes: List<Change> = [],
}

pub data Change { trip: Int, clutch: Int, is_engaged: Bool, crank_angle: Ratio }

pub type Ending = finished | jammed | chattering

pub data Motion { speeds: List<Ratio>, loose: List<Int> }

pub fn Model.new(take design: Design) -> Model {
  Model { angles: List.filled(design.shaft_count, Ratio(0)), design }
}

pub fn Model.parts_in_play(self) -> List<Int> {
  List
    .filled_by(@design.parts.size, part => part)
    .filter(part => @design.parts[part] is not :clutch(_, _) or @engaged.has(part))
}

// Whether turning the crank some way in a direction could end like this. Where sectors at their
// edges leave a choice of motions, it follows each, a step at a time.
pub fn Model.could_end(
  self,
  direction: Int,
  distance: Ratio,
  ending: Ending,
  is_wanted: fn(Model) -> Bool,
) -> Bool {
  var ways: List<(Model, Ratio)> = [(Model { ..self, strikes: [], changes: [] }, distance)]
  var next = 0
  while ways.get(next) is some(way) {
    (model, left) = copy way
    next += 1
    expect next < 1000
    if left.sign() == 0 {
      if ending == :finished and is_wanted(model) { return true }
      continue
    }

    motions = model.motions(model.parts_in_play(), direction)
    if ending == (if motions.is_empty() { :jammed } else { :chattering }) and is_wanted(model) {
      return true
    }

    for Motion { speeds, .. } in motions {
      step = model.distance_to_a_pin(speeds, model.distance_to_an_edge(speeds, left))
      _ = ways.push_unique((model.after(speeds, step), left.minus(step)))
    }
  }

  false
}

// Returns it as a hand on one shaft finds it. That shaft and the crank change numbers, a last part
// holds the crank, and the hammers and trips are clear.
pub fn Model.in_hand(self, shaft: Int) -> Model {
  var to = List.filled_by(@design.shaft_count, number => number), angles = copy @angles
  to.swap(0, shaft)
  angles.swap(0, shaft)

  var parts = @design.parts.map(part => part.moved(to))
  parts.push(:mesh(Cog { shaft, teeth: 1 }, Cog { shaft: 1, teeth: 1 }))
  design = Design { shaft_count: @design.shaft_count, parts, bells: [] }
  Model { design, angles, engaged: @engaged }
}

fn Model.after(self, speeds: [Ratio], step: Ratio) -> Model {
  var model = copy self
  model.ring(speeds, step)
  for shaft, speed in speeds { model.angles[shaft] = @angles[shaft].plus(speed.times(step)) }
  model.work_clutches(speeds)
  model
}

fn Model.distance_to_a_pin(self, speeds: [Ratio], limit: Ratio) -> Ratio {
  var least = copy limit
  for trip in @design.trips {
    if speeds[trip.shaft].sign() <= 0 { continue }
    for pin in trip.engages_at + trip.releases_at {
      turns = @angles[trip.shaft].minus(Ratio(pin, 12))
      distance = Ratio(turns.floor() + 1).minus(turns).over(speeds[trip.shaft])
      if distance.is_below(least) { least = distance }
    }
  }

  least
}

// Whether a shaft has just come forward to one of these pins.
fn Model.has_reached(self, shaft: Int, pins: [Int], speeds: [Ratio]) -> Bool {
  speeds[shaft].sign() > 0 and pins.any(pin => {
    turns = @angles[shaft].minus(Ratio(pin, 12))
    turns == Ratio(turns.floor())
  })
}

// Finds how each clutch ends up after a step at these speeds, and which trip was first to do that.
fn Model.work_clutches(edit self, speeds: [Ratio]) {
  var changes = List<Change>(), engaged = List<Int>()
  for clutch in @design.clutches() {
    engaging = @design.trips.find_where(trip => {
      trip.clutch == clutch and @has_reached(trip.shaft, trip.engages_at, speeds)
    })

    releasing = @design.trips.find_where(trip => {
      trip.clutch == clutch and @has_reached(trip.shaft, trip.releases_at, speeds)
    })

    is_engaged = releasing is none and (engaging is not none or @engaged.has(clutch))
    if is_engaged { engaged.push(clutch) }
    if is_engaged != @engaged.has(clutch) and (releasing else engaging) is some(trip) {
      changes.push(Change { trip, clutch, is_engaged, crank_angle: @angles[0] })
    }
  }

  @engaged = engaged
  @changes += changes.sorted_by(change => change.trip)
}

fn Model.distance_to_an_edge(self, speeds: [Ratio], limit: Ratio) -> Ratio {
  var least = copy limit
  for part in @design.parts {
    :intermittent(Index { driver, first, kept, .. }) = part else continue
    speed = speeds[driver.shaft]
    if speed.sign() == 0 { continue }

    for tooth in [first, first + kept] {
      turns = @angles[driver.shaft].minus(Ratio(tooth, driver.teeth))
      for near in turns.floor() - 1..=turns.floor() + 1 {
        distance = Ratio(near).minus(turns).over(speed)
        if distance.sign() > 0 and distance.is_below(least) { least = distance }
      }
    }
  }

  least
}

fn Model.ring(edit self, speeds: [Ratio], step: Ratio) {
  var strikes = List<(Int, Ratio)>()
  for number, bell in @design.bells {
    from = @angles[bell.shaft]
    to = from.plus(speeds[bell.shaft].times(step))
    for twelfth in from.times(Ratio(12)).floor() + 1..=to.times(Ratio(12)).floor() {
      if bell.pins.has(twelfth.floor_mod(12)) {
        strikes.push((number, Ratio(twelfth, 12).minus(from).over(speeds[bell.shaft])))
      }
    }
  }

  strikes.sort_with((a, b) => a.1.is_below(b.1))
  for (number, after) in strikes {
    @strikes.push((number, @angles[0].plus(speeds[0].times(after))))
  }
}

// Returns the different motions that these parts could make from here. It's empty if they jam.
pub fn Model.motions(self, parts: [Int], direction: Int) -> List<Motion> {
  var cases: List<Demands> = [Demands { zero: [[(1, 1)]] }]
  for part in parts {
    cases = cases.flat_map(so_far => @choices(part).map(choice => Demands {
      zero: so_far.zero + choice.zero,
      not_negative: so_far.not_negative + choice.not_negative,
    }))
  }

  var motions = List<Motion>()
  for demands in cases {
    speeds = least_motion(demands, @design.shaft_count, direction) else continue

    // A driver that stalls on an edge is on both sides of it, and has the play of the clear one.
    clearest = cases.first_where(other => other.allows(speeds)) else panic("one case made them")
    _ = motions.push_unique(Motion { speeds, loose: clearest.loose(speeds) })
  }

  motions
}

// Whether a part that's in play counts toward a lock.
pub fn Model.counts(self, part: Int) -> Bool {
  match @design.parts[part] {
    :clutch(a, b) => a != 1 and b != 1
    :intermittent(index) => {
      turns = @angles[index.driver.shaft].minus(Ratio(index.first, index.driver.teeth))
      past = turns.minus(Ratio(turns.floor()))
      past.sign() > 0 and past.is_below(Ratio(index.kept, index.driver.teeth))
    }
    else => true
  }
}

// Returns those of these shafts that some parts lock. The parts all have to count.
pub fn Model.locked(self, parts: [Int], shafts: [Int]) -> List<Int> {
  var demands = Demands { zero: [[(1, 1)]] }
  for part in parts {
    [choice] = @choices(part) else panic("a sector on an edge doesn't count")
    demands.zero += choice.zero
    demands.not_negative += choice.not_negative
  }

  demands.locked(shafts, @design.shaft_count)
}

fn Model.choices(self, part: Int) -> List<Demands> {
  match @design.parts[part] {
    :mesh(a, b) => [Demands { zero: [[(a.shaft, a.teeth), (b.shaft, b.teeth)]] }]
    :chain(a, b) => [Demands { zero: [[(a.shaft, a.teeth), (b.shaft, -b.teeth)]] }]
    :planetary(sun, ring, carrier) => {
      both = sun.teeth + ring.teeth
      [Demands { zero: [[(sun.shaft, sun.teeth), (ring.shaft, ring.teeth), (carrier, -both)]] }]
    }
    :clutch(a, b) => [Demands { zero: [[(a, 1), (b, -1)]] }]
    :ratchet(driver, wheel) => [
      Demands { not_negative: [[(wheel, 1)], [(wheel, 1), (driver, -1)]] },
    ]
    :intermittent(index) => @sector_choices(index)
  }
}

// On an edge, the clear side comes first.
fn Model.sector_choices(self, index: Index) -> List<Demands> {
  driver = index.driver
  meshed: List<Sum> = [[(driver.shaft, driver.teeth), (index.wheel.shaft, index.wheel.teeth)]]
  clear: List<Sum> = if index.is_locked { [[(index.wheel.shaft, 1)]] } else { [] }

  // How far the driver is past the start of its teeth, in this turn.
  turns = @angles[driver.shaft].minus(Ratio(index.first, driver.teeth))
  past = turns.minus(Ratio(turns.floor()))
  end = Ratio(index.kept, driver.teeth)
  going_on = if past.is_below(end) { meshed } else { clear }
  going_back = if past.sign() == 0 or end.is_below(past) { clear } else { meshed }

  if going_on == going_back { return [Demands { zero: going_on }] }
  inward = if going_on == meshed { 1 } else { -1 }
  [
    Demands { zero: clear, not_negative: [[(driver.shaft, -inward)]] },
    Demands { zero: meshed, not_negative: [[(driver.shaft, inward)]] },
  ]
}
