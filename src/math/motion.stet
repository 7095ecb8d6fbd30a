// Lists that have an angle, a speed or a distance for each shaft. None of this is built.

import ./rational { Rational, integer }

// Returns where the shafts are after they've kept some speeds for a time.
pub spec fn moved(from: [Rational], speeds: [Rational], time: Rational) -> [Rational] {
  opaque

  claim result.size == from.size
  claim every shaft in 0..from.size {
    result[shaft] == from[shaft].plus(value_of(shaft, speeds).times(time))
  }

  range_list(0, from.size)
    .map(shaft => value_of(shaft, from).plus(value_of(shaft, speeds).times(time)))
}

// Returns how far each shaft has gone.
pub spec fn between(from: [Rational], to: [Rational]) -> [Rational] {
  opaque

  claim result.size == to.size
  claim every shaft in 0..to.size { result[shaft] == to[shaft].minus(value_of(shaft, from)) }

  range_list(0, to.size).map(shaft => value_of(shaft, to).minus(value_of(shaft, from)))
}

// Returns the same motion, but with one shaft still.
pub spec fn holding(shaft: Int, values: [Rational]) -> [Rational] {
  if 0 <= shaft < values.size { values.with_item_at(shaft, rational.zero()) } else { values }
}

// A shaft that isn't in the list counts as zero.
pub spec fn value_of(shaft: Int, values: [Rational]) -> Rational {
  if 0 <= shaft < values.size { values[shaft] } else { rational.zero() }
}

pub spec fn is_still(values: [Rational]) -> Bool {
  every value in values { value == rational.zero() }
}

pub proof fn no_time_moves_nothing(from: [Rational], speeds: [Rational]) {
  claim moved(from, speeds, rational.zero()) == from, is_still(between(from, from))

  prove every shaft in 0..from.size {
    moved(from, speeds, rational.zero())[shaft] == from[shaft]
      and between(from, from)[shaft] == rational.zero()
  } by {
    rational.identities(from[shaft])
    rational.identities(value_of(shaft, speeds))
  }
}

pub proof fn distance_grows(
  start: [Rational],
  from: [Rational],
  speeds: [Rational],
  time: Rational,
) {
  claim between(start, moved(from, speeds, time)) == moved(between(start, from), speeds, time)

  prove every shaft in 0..from.size {
    between(start, moved(from, speeds, time))[shaft]
      == moved(between(start, from), speeds, time)[shaft]
  } by {
    rational.swaps(
      from[shaft],
      value_of(shaft, speeds).times(time),
      integer(-1).times(value_of(shaft, start)),
    )
  }
}

pub proof fn distances_add_up(start: [Rational], stop: [Rational], to: [Rational]) {
  spec sum = moved(between(start, stop), between(stop, to), integer(1))

  require stop.size == to.size

  claim between(start, to) == sum

  prove every shaft in 0..to.size { between(start, to)[shaft] == sum[shaft] } by {
    rational.steps_add_up(value_of(shaft, start), stop[shaft], to[shaft])
    rational.identities(to[shaft].minus(stop[shaft]))
  }
}

pub proof fn distances_are_kept(from: [Rational], distances: [Rational]) {
  spec to = moved(from, distances, integer(1))

  require from.size == distances.size

  claim between(from, to) == distances
  claim every shaft in 0..from.size { to[shaft] == from[shaft].plus(distances[shaft]) }

  prove every shaft in 0..from.size {
    between(from, to)[shaft] == distances[shaft] and to[shaft] == from[shaft].plus(distances[shaft])
  } by {
    rational.commutes(distances[shaft], integer(1))
    rational.identities(distances[shaft])
    rational.minus_undoes_plus(distances[shaft], from[shaft])
  }
}
