type Wheel = Int where 0 <= it < 70

test "packed phases agree with a list" (changes: List<(Wheel, Phase)>) {
  var phases = Phases(70), plain = List.filled(70, Phase.at_start)
  for (wheel, phase) in changes {
    phases.set(wheel, phase)
    plain[wheel] = phase
  }

  expect List.filled_by(70, wheel => phases.get(wheel)) == plain
  expect phases.words.all(word => word >> 62 == 0)
}
