// What a kit's parts demand in one combination, as a problem for the solver.

part of kit

// Everything that a machine's speeds depend on.
internal data Combination { direction: Direction, clutches: List<Bool>, phases: Phases }

internal fn Kit.first_combination(self) -> Combination {
  var phases = Phases(@intermittents.size)
  for index, wheel in @intermittents { phases.set(index, wheel.arc.first_place().phase()) }
  Combination { direction: :forward, clutches: List.filled(@clutch_count, false), phases }
}

// Whether a motion gives one part what it demands in a combination. A driver that's on an edge is
// in mesh if it goes into its teeth, and clear if it goes out of them.
internal spec fn Kit.suits(self, part: Int, combination: Combination, motion: [Rational]) -> Bool {
  opaque

  found = @parts.get(part) else return true
  :intermittent(index) =
    found.kind else return not found.applies(combination.clutches) or found.permits(motion)
  fork = @intermittents.get(index)?.fork else return true
  heading = linear.total(fork.inward.terms, motion).sign()
  (is_meshed, is_clear) =
    (solver.all_permit(fork.meshed, motion), solver.all_permit(fork.clear, motion))
  match combination.phases.at(index) {
    :at_start => (heading >= 0 and is_meshed) or (heading <= 0 and is_clear)
    :meshed => is_meshed
    :at_end => (heading <= 0 and is_meshed) or (heading >= 0 and is_clear)
    :clear => is_clear
  }
}

internal spec fn Kit.has_names(self, parts: [Size], names: [Text]) -> Bool {
  names.size == parts.size and every at, part in parts { @parts.get(part)?.name == names[at] }
}

// Whether no motion that turns the crank suits all of these parts.
internal spec fn Kit.is_conflict(self, combination: Combination, parts: [Size]) -> Bool {
  every motion: [Rational] {
    value_of(crank.index, motion).sign() != combination.direction.sign
      or any part in parts { not @suits(part, combination, motion) }
  }
}

// Whether each link and fork asks no more than its part does.
spec fn Kit.demands(self, combination: Combination, links: [Link], forks: [Fork]) -> Bool {
  every motion: [Rational] {
    every link in links {
      if @suits(link.part, combination, motion) { link.permits(motion) }
    }
      and every fork in forks {
        if @suits(fork.part, combination, motion) { fork.permits(motion) }
      }
  }
}

internal fn Kit.all_parts(self) -> List<Size> { List.filled_by(@parts.size, part => part) }

// Returns what some parts demand in this combination. Give them in order. The order of the links
// decides which of several conflicts is reported.
internal fn Kit.problem(self, combination: Combination, parts: [Size]) -> Problem {
  claim every named: [Size] {
    if result.is_conflict(named) { @is_conflict(combination, named) }
  }

  claim @demands(combination, result.links, []), every link in result.links { parts.has(link.part) }

  var links = List<Link>()
  for part in parts {
    invariant @demands(combination, links, [])

    if @parts[part].kind is :gearing | :ratchet(_) { links.extend(@parts[part].links) }
  }

  for part in parts {
    if @parts[part].kind is :clutch(index) and combination.clutches[index] {
      links.extend(@parts[part].links)
    }
  }

  var forks = List<Fork>()
  for part in parts {
    invariant @demands(combination, links, forks)

    :intermittent(index) = @parts[part].kind else continue
    wheel = @intermittents[index]
    prove every motion: [Rational] {
      integer(-1).times(linear.total(wheel.fork.inward.terms, motion)).sign()
        == -linear.total(wheel.fork.inward.terms, motion).sign()
    } by {
      rational.signs(integer(-1), linear.total(wheel.fork.inward.terms, motion))
    }

    match combination.phases.get(index) {
      :at_start => forks.push(wheel.fork)
      :meshed => links.extend(wheel.fork.meshed)
      :at_end => forks.push(Fork { ..wheel.fork, inward: wheel.fork.inward.times(:small(-1)) })
      :clear => links.extend(wheel.fork.clear)
    }
  }

  Problem { shaft_count: @shaft_count, direction: combination.direction, links, forks }
}
