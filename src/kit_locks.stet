// Which parts count toward a lock, and what it means for them to lock a shaft.

part of kit

// Whether a part counts toward a lock. A brake doesn't, and it has only one shaft but the frame.
internal fn Kit.can_lock(self, part: Size, combination: Combination) -> Bool {
  match @parts[part].kind {
    :gearing | :ratchet(_) => true
    :clutch(index) => combination.clutches[index] and @parts[part].shafts.size == 2
    :intermittent(index) => combination.phases.get(index) is :meshed
  }
}

// Returns what the parts that count toward a lock demand.
internal fn Kit.lock_problem(self, combination: Combination) -> Problem {
  claim @demands(combination, result.links, [])
  claim every link in result.links {
    link.part < @parts.size and @can_lock(link.part, combination)
  }

  @problem(combination, @all_parts().filter(part => @can_lock(part, combination)))
}

// Whether no motion that turns a shaft suits all the parts that count toward a lock.
internal spec fn Kit.is_locked(self, combination: Combination, shaft: Shaft) -> Bool {
  every motion: [Rational] {
    value_of(shaft.index, motion).sign() == 0 or any part in 0..@parts.size {
      @can_lock(part, combination) and not @suits(part, combination, motion)
    }
  }
}

// Whether these parts all count toward a lock, and no motion that turns a shaft suits them all.
internal spec fn Kit.is_lock(self, combination: Combination, parts: [Size], shaft: Shaft) -> Bool {
  every part in parts { @can_lock(part, combination) } and every motion: [Rational] {
    value_of(shaft.index, motion).sign() == 0
      or any part in parts { not @suits(part, combination, motion) }
  }
}
