fn phase_at(start: Fraction, span: Fraction, angle: Fraction) -> Phase {
  past_start = angle.sub(start).fractional_part()
  if past_start.sign() == 0 { return :at_start }
  match past_start.compare(span) {
    -1 => :meshed
    0 => :at_end
    else => :clear
  }
}

test "the next edge is the one that small steps come to" {
  start = Fraction(each(-1, 0, 1, 3, 6), 4)
  span = Fraction(each(1, 3), 4)
  arc = Arc(start, span)
  var place = arc.first_place(), angle = fraction.zero
  for heading in [each(-1, 1), each(-1, 1)] {
    for _ in 0..each(36..=39) {
      expect place.phase() == phase_at(start, span, angle)
      expect place == arc.place_at(angle)
      edge = place.next_edge(heading)
      if place.is_edge() { place = place.next(heading) }

      angle = angle.add(Fraction(heading, 16))
      if angle == Fraction(edge.turn()).add(arc.mark(edge)) { place = edge }
    }
  }
}
