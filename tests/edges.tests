// Which way a driver goes from an edge of its teeth, when differentials leave it a choice.

import random
import ./designs { Cog, Design, Index, random_web }

// Adds a wheel as the part with this number, and returns which way its driver starts to turn.
fn heading(web: Design, number: Int, index: Index) -> Int? {
  var design = copy web
  design.parts.insert(number, :intermittent(index))
  var built = design.build(ticks_per_turn: 1)
  motion = built.machine.forecast(:forward) catch _ { return none }
  motion.speed(built.shafts[index.driver.shaft]).sign()
}

test "a driver that goes one way both in and out of mesh goes that way from an edge" (seed: Int) {
  var rng = random.new(seed)
  for _ in 0..10 {
    web = random_web(edit rng)
    number = rng.below(web.parts.size + 1)
    (driver, wheel) = (Cog { shaft: 2, teeth: 4 }, Cog { shaft: 3, teeth: 1 + rng.below(8) })
    clear = Index { driver, first: 1, kept: 2, wheel, is_locked: rng.below(3) > 0 }
    way = heading(web, number, clear) else continue
    if way == 0 or heading(web, number, Index { ..clear, first: -1 }) != way { continue }

    for first in [0, -2] { expect heading(web, number, Index { ..clear, first }) == way }
  }
}
