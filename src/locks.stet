// Finds the shafts that the links let turn neither way, and the parts that lock one.
//
// The crank is a shaft like any other here, so the direction doesn't matter. Forks are left out.

part of solver

// Whether these parts lock a shaft by themselves, so that it's still in every motion that they
// permit.
pub spec fn Problem.locks(self, parts: [Size], shaft: Size) -> Bool {
  every motion: [Rational] {
    value_of(shaft, motion).sign() == 0
      or any link in @links { parts.has(link.part) and not link.permits(motion) }
  }
}

pub spec fn Problem.has_links_for(self, parts: [Size]) -> Bool {
  every part in parts {
    any link in @links { link.part == part }
  }
}

// Returns the locked shafts, in order.
pub fn Problem.locked_shafts(self) -> List<Size> {
  claim every motion: [Rational] {
    if all_permit(@links, motion) {
      every shaft in result { value_of(shaft, motion).sign() == 0 }
    }
  }

  // Some motion has all the other pawls slipping at once. So any motion that keeps these links
  // rigid can be added to it, if it's slow enough.
  var system = System(@shaft_count, input: crank)
  for link in @rigid_links() {
    invariant every motion: [Rational] {
      if all_permit(@links, motion) { system.is_met_by(motion) }
    }

    system.add(link.row)
  }

  List<Size>.filled_by(@shaft_count, shaft => shaft).filter(shaft => system.is_zero(shaft))
}

// Returns the links that can't slip in any motion, which may include pawls that hold each other.
fn Problem.rigid_links(self) -> List<Link> {
  claim every motion: [Rational] {
    if all_permit(@links, motion) {
      every link in result { link.row.is_met_by(motion) }
    }
  }

  var links = copy @links
  loop {
    invariant every link in links { @links.has(link) }

    pawls = links.filter(link => link.is_pawl)
    if pawls.is_empty() { return links }

    // This pushes on them all at once. One that slips can be kept slipping, out of the others' way.
    goal = Row(pawls.flat_map(pawl => pawl.row.terms))
    prove every motion: [Rational] {
      if all_permit(@links, motion) and total(goal.terms, motion).sign() <= 0 {
        every pawl in pawls { pawl.row.is_met_by(motion) }
      }
    } by {
      slips_add_up(pawls, motion)
    }

    :moves(speeds) = @settle(links, goal) else return links
    links.retain(link => link.row.evaluate(speeds).sign() == 0)
  }
}

// Returns some parts that lock a shaft with no bystander, in order, or none if it isn't locked.
pub fn Problem.locking_parts(self, shaft: Size) -> List<Size>? {
  claim if result is some(parts) { @locks(parts, shaft) and @has_links_for(parts) }

  parts = try @hold_both_ways(shaft)
  suspects = @with_only(parts)

  // Without pawls, the same links hold it both ways, and no fewer could.
  if not suspects.has_pawls() { return suspects.hold_both_ways(shaft) }

  without_bystanders(parts, others => suspects.with_only(others).hold_both_ways(shaft))
}

// Returns the parts that bear a load when a shaft is pushed each way, or none if it gives.
fn Problem.hold_both_ways(self, shaft: Size) -> List<Size>? {
  claim if result is some(parts) { @locks(parts, shaft) and @has_links_for(parts) }

  :held(forward) = @settle(@links, push_on(shaft, :forward)) else return none
  :held(backward) = @settle(@links, push_on(shaft, :backward)) else return none
  forward.joined(backward).parts()
}
