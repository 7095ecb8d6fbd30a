// A kit as it is while its crank is held still.

part of kit

// Returns the same parts with the shafts at these angles, which become its zeros. What was on the
// crank is on the frame, so the new crank is bare. There are no bells or trips.
internal fn Kit.with_crank_held(self, angles: [Fraction]) -> Kit {
  claim result.shaft_count == @shaft_count, result.trips.is_empty()
  claim every clutches: [Bool], motion: [Rational] {
    if result.allows(clutches, motion) { @allows(clutches, holding(crank.index, motion)) }
  }

  Kit {
    shaft_count: @shaft_count,
    parts: @parts.map(part => part.with_crank_held()),
    parts_on: [[]] + @parts_on[1..],
    clutch_count: @clutch_count,
    intermittents: @intermittents.map(wheel => Intermittent {
      driver: frame_for_crank(wheel.driver),
      arc: wheel.arc.from(angles[wheel.driver]),
      fork: wheel.fork.rewritten(row => row.without(crank.index)),
    }),
  }
}

fn Part.with_crank_held(self) -> Part {
  claim every motion: [Rational] {
    if result.permits(motion) { @permits(holding(crank.index, motion)) }
  }

  Part {
    name: @name,
    kind: if @kind is :ratchet(wheel) { :ratchet(frame_for_crank(wheel)) } else { @kind },
    links: solver.rewrite_links(@links, row => row.without(crank.index)),
    shafts: @shafts.filter(shaft => shaft != crank.index),
  }
}

fn frame_for_crank(shaft: Size) -> Size {
  if shaft == crank.index { frame.index } else { shaft }
}
