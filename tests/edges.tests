// Which way a driver goes from an edge of its teeth, when differentials leave it a choice.

import random
import ./builders { Built }
import ./designs { Cog, Design, Index }
import ./generators { random_web }

// Adds a wheel as the part with this number, and returns which way its driver starts to turn.
fn heading(web: Design, number: Int, index: Index) -> Int? {
  var design = copy web
  design.parts.insert(number, :intermittent(index))
  var built = Built(design, ticks_per_turn: 1)
  motion = built.machine.forecast(:forward) catch _ { return none }
  motion.speed(built.shafts[index.driver.shaft]).sign()
}

// A web, and a wheel to add to it whose driver goes the same `way` in and out of mesh.
data Trial { web: Design, number: Int, index: Index, way: Int }

fn random_trial(edit rng: random.Rng) -> Trial? {
  web = random_web(edit rng)
  number = rng.below(web.parts.size + 1)
  (driver, wheel) = (Cog { shaft: 2, teeth: 4 }, Cog { shaft: 3, teeth: 1 + rng.below(8) })
  clear = Index { driver, first: 1, kept: 2, wheel, is_locked: rng.below(3) > 0 }
  way = try heading(web, number, clear)
  if way == 0 or heading(web, number, Index { ..clear, first: -1 }) != way { return none }
  Trial { web, number, index: clear, way }
}

test "a driver that goes one way both in and out of mesh goes that way from an edge" (seed: Int) {
  var rng = random.new(seed)
  for _ in 0..10 {
    Trial { web, number, index, way } = random_trial(edit rng) else continue
    for first in [0, -2] { expect heading(web, number, Index { ..index, first }) == way }
  }
}

test "many drivers on edges together each go the way that they would in and out of mesh" (
  seed: Int,
) {
  var rng = random.new(seed)
  var design = Design { shaft_count: 2, parts: [], bells: [] }, ways = List<(Int, Int)>()
  for _ in 0..1 + rng.below(24) {
    Trial { web, number, index, way } = random_trial(edit rng) else continue
    var on_edge = copy web
    on_edge.parts.insert(number, :intermittent(Index { ..index, first: -2 * rng.below(2) }))
    ways.push((design.add_beside(on_edge)[index.driver.shaft], way))
  }

  var built = Built(design, ticks_per_turn: 1 << 40)
  motion = built.machine.forecast(:forward)
  built.machine.turn(1)
  for (driver, way) in ways {
    expect motion.speed(built.shafts[driver]).sign() == way
    expect built.angles()[driver].sign() == way
  }
}
