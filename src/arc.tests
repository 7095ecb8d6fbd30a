test "the next edge is the one that small steps come to" {
  arc = Arc { start: Fraction(each(-1, 0, 3), 4), span: Fraction(each(1, 3), 4) }
  step = Fraction(each(-1, 1), 16)
  var angle = Fraction(each(-9..=9), 8)
  edge = arc.next_edge(angle, is_forward: step.sign() > 0)

  angle = angle.add(step)
  while arc.phase_at(angle) is :meshed | :clear {
    expect arc.phase_at(angle) == edge.on_the_way
    angle = angle.add(step)
  }

  expect edge.angle == angle and edge.on_arrival == arc.phase_at(angle)
}
