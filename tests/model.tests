// A slow, plain version of the machine. It keeps no solutions and eliminates nothing. At every
// tooth of every driver it tries each way that the pawls and sectors could stand, and it adds each
// step to every shaft's angle.

import ./designs { Design, Index }
import ./ratio { Ratio }

// Speeds up to a positive scale, or weights for a sum of them.
type Vector = List<i128>

// Sums of speeds that have to be zero, and that mustn't be negative.
data Demands { zero: List<Vector> = [], not_negative: List<Vector> = [] }

pub data Model { design: Design, angles: List<Ratio>, strikes: List<(Int, Ratio)> = [] }

// If sectors at their edges leave a choice of motions, the model doesn't say which is taken.
pub type Ending = finished | jammed | undecided

pub fn Model.new(take design: Design) -> Model {
  Model { angles: List.filled(design.shaft_count, Ratio(0)), design }
}

// Turns the crank some way in a direction, with only these parts in play.
pub fn Model.turn(edit self, parts: [Int], direction: Int, distance: Ratio) -> Ending {
  var left = copy distance
  while left != Ratio(0) {
    motions = @motions(parts, direction)
    if motions.is_empty() { return :jammed }
    [motion] = motions else return :undecided

    speeds = motion.map(speed => Ratio(speed, motion[0].abs()))
    step = @distance_to_a_tooth(speeds, left)
    @ring(speeds, step)
    for shaft, speed in speeds { @angles[shaft] = @angles[shaft].plus(speed.times(step)) }
    left = left.minus(step)
  }

  :finished
}

fn Model.distance_to_a_tooth(self, speeds: [Ratio], limit: Ratio) -> Ratio {
  var least = copy limit
  for part in @design.parts {
    :intermittent(Index { driver, .. }) = part else continue
    speed = speeds[driver.shaft]
    tooth = @angles[driver.shaft].times(Ratio(driver.teeth)).floor()
    for near in tooth - 1..=tooth + 1 {
      if speed == Ratio(0) { break }
      distance = Ratio(near, driver.teeth).minus(@angles[driver.shaft]).over(speed)
      if Ratio(0).is_below(distance) and distance.is_below(least) { least = distance }
    }
  }

  least
}

fn Model.ring(edit self, speeds: [Ratio], step: Ratio) {
  var strikes = List<(Int, Ratio)>()
  for number, bell in @design.bells {
    from = @angles[bell.shaft]
    to = from.plus(speeds[bell.shaft].times(step))
    for twelfth in from.times(Ratio(12)).floor() + 1..=to.times(Ratio(12)).floor() {
      if bell.pins.has(twelfth.floor_mod(12)) {
        strikes.push((number, Ratio(twelfth, 12).minus(from).over(speeds[bell.shaft])))
      }
    }
  }

  strikes.sort_with((a, b) => a.1.is_below(b.1))
  for (number, after) in strikes {
    @strikes.push((number, @angles[0].plus(speeds[0].times(after))))
  }
}

// Returns the different motions that these parts could make from here. It's empty if they jam.
pub fn Model.motions(self, parts: [Int], direction: Int) -> List<Vector> {
  var cases: List<Demands> = [Demands { zero: [@sum([(1, 1)])] }]
  for part in parts {
    cases = cases.flat_map(so_far => @choices(part).map(choice => Demands {
      zero: so_far.zero + choice.zero,
      not_negative: so_far.not_negative + choice.not_negative,
    }))
  }

  var motions = List<Vector>()
  for demands in cases {
    if least_motion(demands, @sum([(0, direction)])) is some(motion) {
      _ = motions.push_unique(motion)
    }
  }

  motions
}

fn Model.choices(self, part: Int) -> List<Demands> {
  match @design.parts[part] {
    :mesh(a, b) => [Demands { zero: [@sum([(a.shaft, a.teeth), (b.shaft, b.teeth)])] }]
    :chain(a, b) => [Demands { zero: [@sum([(a.shaft, a.teeth), (b.shaft, -b.teeth)])] }]
    :planetary(sun, ring, carrier) => {
      both = sun.teeth + ring.teeth
      [
        Demands {
          zero: [@sum([(sun.shaft, sun.teeth), (ring.shaft, ring.teeth), (carrier, -both)])],
        },
      ]
    }
    :clutch(a, b) => [Demands { zero: [@sum([(a, 1), (b, -1)])] }]
    :ratchet(driver, wheel) => [
      Demands { not_negative: [@sum([(wheel, 1)]), @sum([(wheel, 1), (driver, -1)])] },
    ]
    :intermittent(index) => @sector_choices(index)
  }
}

fn Model.sector_choices(self, index: Index) -> List<Demands> {
  driver = index.driver
  meshed: List<Vector> = [
    @sum([(driver.shaft, driver.teeth), (index.wheel.shaft, index.wheel.teeth)]),
  ]
  clear: List<Vector> = if index.is_locked { [@sum([(index.wheel.shaft, 1)])] } else { [] }

  // Tooth n is the stretch from n teeth to n + 1.
  position = @angles[driver.shaft].times(Ratio(driver.teeth))
  ahead = position.floor()
  behind = if position == Ratio(ahead) { ahead - 1 } else { ahead }
  [going_on, going_back] = [ahead, behind].map(tooth => {
    if (tooth - index.first).floor_mod(driver.teeth) < index.kept { meshed } else { clear }
  }) else panic("there are two")

  if going_on == going_back { return [Demands { zero: going_on }] }
  [
    Demands { zero: going_on, not_negative: [@sum([(driver.shaft, 1)])] },
    Demands { zero: going_back, not_negative: [@sum([(driver.shaft, -1)])] },
  ]
}

fn Model.sum(self, weights: [(Int, Int)]) -> Vector {
  var vector = List<i128>.filled(@design.shaft_count, 0)
  for (shaft, weight) in weights { vector[shaft] += weight }
  vector
}

// Returns the allowed motion with the least sum of squares for one turn of the crank. It's the
// crank's own motion, projected square to the zero sums and to some of the others, so try them all.
fn least_motion(demands: Demands, push: Vector) -> Vector? {
  var basis = List<Vector>()
  for row in demands.zero { basis.push(without(row, basis)) }

  var bases: List<List<Vector>> = [basis]
  for row in demands.not_negative {
    bases += bases.filter_map(each_basis => {
      rest = without(row, each_basis)
      if dot(rest, rest) == 0 { none } else { each_basis + [rest] }
    })
  }

  var best: Vector? = none
  for motion in bases.map(each_basis => without(push, each_basis)) {
    if dot(motion, push) <= 0 or demands.not_negative.any(row => dot(row, motion) < 0) { continue }
    if best is some(other) and not drag(motion).is_below(drag(other)) { continue }
    best = motion
  }

  best
}

fn drag(motion: Vector) -> Ratio { Ratio(dot(motion, motion), motion[0] * motion[0]) }

fn dot(a: Vector, b: Vector) -> i128 {
  var sum: i128 = 0
  for at, x in a { sum += x * b[at] }
  sum
}

// Takes away a vector's parts along some others that are square to each other (Gram-Schmidt).
fn without(vector: Vector, basis: [Vector]) -> Vector {
  var rest = copy vector
  for axis in basis {
    along = dot(rest, axis)
    if along == 0 { continue }
    length = dot(axis, axis)
    rest = in_lowest_terms(List.filled_by(rest.size, at => rest[at] * length - axis[at] * along))
  }

  rest
}

fn in_lowest_terms(vector: Vector) -> Vector {
  var common: i128 = 0
  for x in vector {
    var other = x.abs()
    while other != 0 { (common, other) = (other, common % other) }
  }

  if common == 0 { vector } else { vector.map(x => x / common) }
}
