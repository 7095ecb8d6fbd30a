import random
import ./arc { Phase }

test "it counts as a set does, however often a chapter is left and opened again" (seed: Int) {
  var rng = random.new(seed)
  wheel_count = rng.choice([1, 3, 31, 32, 100]) else panic("there are some")
  var history = History(), plain = Set<(Bool, Direction, Phases)>(), phases = Phases(wheel_count)
  for _ in 0..30 {
    is_engaged = rng.below(2) == 0
    history.turn_to(Title { clutches: [is_engaged], standing: Phases(wheel_count) })
    if rng.below(2) == 0 { phases = Phases(wheel_count) }

    // A few wheels that are far apart come back to the same phases often.
    wheels = List.filled_by(1 + rng.below(4), nth => (wheel_count - 1) * nth / 3)
    for _ in 0..rng.below(60) {
      phases.set(wheels[rng.below(wheels.size)], Phase.all[rng.below(4)])
      direction = Direction.all[rng.below(2)]
      history.add(direction, phases)
      plain.add((is_engaged, direction, phases))
      expect history.size == plain.size
    }
  }
}
