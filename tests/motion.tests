// How the model finds a motion. The package balances forces. This projects the crank's own motion
// onto those that are allowed, which gives the one with the least sum of squared speeds.

import ./ratio { Ratio }

// Shafts and their weights in a sum of speeds.
pub type Sum = List<(Int, Int)>

// Sums that have to be zero, and that mustn't be negative.
pub data Demands { zero: List<Sum> = [], not_negative: List<Sum> = [] }

// A speed for each shaft.
type Vector = List<Ratio>

// Returns the speeds for one turn of the crank, or none if it can't turn this way.
pub fn least_motion(demands: Demands, shaft_count: Int, direction: Int) -> Vector? {
  basis = allowed_by(demands.zero, shaft_count)
  nearest = nearest_allowed(unit(0, shaft_count, direction), basis, demands.not_negative)
  if nearest[0].sign() == 0 { return none }
  nearest.map(speed => speed.over(nearest[0].times(Ratio(direction))))
}

pub fn Demands.allows(self, speeds: Vector) -> Bool {
  @zero.all(sum => total(sum, speeds).sign() == 0)
    and @not_negative.all(sum => total(sum, speeds).sign() >= 0)
}

// Returns the moving shafts that could be turned back by hand, with the crank held and no pawl
// overrun.
pub fn Demands.loose(self, speeds: Vector) -> List<Int> {
  bearing = @not_negative.filter(sum => total(sum, speeds).sign() == 0)
  play = allowed_by(@zero + [[(0, 1)]], speeds.size)
  List.filled_by(speeds.size, shaft => shaft).filter(shaft => {
    back = unit(shaft, speeds.size, -speeds[shaft].sign())
    speeds[shaft].sign() != 0
      and play.any(way => way[shaft].sign() != 0)
      and nearest_allowed(back, play, bearing)[shaft].sign() != 0
  })
}

// Returns those of these shafts that can be turned by hand neither way, with the crank let go.
pub fn Demands.locked(self, shafts: [Int], shaft_count: Int) -> List<Int> {
  play = allowed_by(@zero, shaft_count)
  shafts.filter(shaft => [1, -1].all(way => {
    nearest_allowed(unit(shaft, shaft_count, way), play, @not_negative)[shaft].sign() == 0
  }))
}

// Returns a basis of the motions in which these sums are zero.
fn allowed_by(sums: [Sum], shaft_count: Int) -> List<Vector> {
  var basis = List.filled_by(shaft_count, shaft => unit(shaft, shaft_count, 1))
  for sum in sums { basis = narrowed(basis, sum) }
  basis
}

fn narrowed(basis: [Vector], sum: Sum) -> List<Vector> {
  at = basis.find_where(motion => total(sum, motion).sign() != 0) else return copy basis
  size = total(sum, basis[at])
  (basis[..at] + basis[at + 1..]).map(
    motion => less(motion, total(sum, motion).over(size), basis[at])
  )
}

// If the nearest point without the last limit breaks it, the nearest point with it is right on it.
fn nearest_allowed(point: Vector, basis: [Vector], not_negative: [Sum]) -> Vector {
  last = not_negative.last() else return projected(point, basis)
  others = not_negative[..not_negative.size - 1]
  nearest = nearest_allowed(point, basis, others)
  if total(last, nearest).sign() >= 0 { return nearest }
  nearest_allowed(point, narrowed(basis, last), others)
}

// Makes the basis square (Gram-Schmidt), and adds up the point's parts along it.
fn projected(point: Vector, basis: [Vector]) -> Vector {
  var axes = List<Vector>()
  for motion in basis { axes.push(without(motion, axes)) }
  less(point, Ratio(1), without(point, axes))
}

fn without(vector: Vector, axes: [Vector]) -> Vector {
  var rest = copy vector
  for axis in axes {
    rest = less(rest, dot(rest, axis).over(dot(axis, axis)), axis)
  }

  rest
}

fn unit(shaft: Int, shaft_count: Int, speed: Int) -> Vector {
  var vector = List.filled(shaft_count, Ratio(0))
  vector[shaft] = Ratio(speed)
  vector
}

// Returns `vector - factor * other`.
fn less(vector: Vector, factor: Ratio, other: Vector) -> Vector {
  var rest = copy vector
  for at, x in other {
    if factor.sign() != 0 and x.sign() != 0 { rest[at] = rest[at].minus(factor.times(x)) }
  }

  rest
}

fn total(sum: Sum, speeds: Vector) -> Ratio {
  var so_far = Ratio(0)
  for (shaft, weight) in sum {
    if speeds[shaft].sign() != 0 { so_far = so_far.plus(speeds[shaft].times(Ratio(weight))) }
  }

  so_far
}

fn dot(a: Vector, b: Vector) -> Ratio {
  var so_far = Ratio(0)
  for at, x in a {
    if x.sign() != 0 and b[at].sign() != 0 { so_far = so_far.plus(x.times(b[at])) }
  }

  so_far
}
