// Fixed mechanisms that several tests use.

import clockwork { Kit, Sector, Shaft, crank }

// Each sector reverses the other's driver as it engages, and each bounce is shorter than the last.
// The bounces add up to less than a turn of the crank.
pub fn dying_bounce() -> Kit {
  var kit = Kit()
  add_dying_bounce(edit kit, input: crank)
  kit
}

pub fn add_dying_bounce(edit kit: Kit, input: Shaft) {
  drivers = [kit.shaft(), kit.shaft()]
  for side, (first, teeth) in [(1, 300), (-10, 2000)] {
    wheel = kit.shaft()
    spare = kit.shaft()
    kit.differential("drag {side}", wheel, spare, carrier: input)
    kit.differential("feed {side}", drivers[1 - side], input, carrier: wheel)
    sector = Sector { first, teeth: 10 }
    kit.intermittent("sector {side}", drivers[side].gear(20), sector, wheel.gear(teeth), :free)
  }
}

// Returns a web of free wheels that chatters within four turns of the crank. If that's then turned
// back, it comes to a steady swing that's as tiny as the last bounce was.
pub fn tiny_swing() -> Kit {
  var kit = Kit()
  s = List.filled_by(10, _ => kit.shaft())
  kit.planetary("p", crank.gear(10), s[1].gear(20), s[0])
  for (left, right, carrier) in [(3, 2, 1), (5, 3, 4), (2, 6, 7), (8, 1, 0), (9, 5, 8)] {
    kit.differential("d{carrier}", s[left], s[right], s[carrier])
  }

  kit.intermittent("a", s[7].gear(20), Sector { first: 1, teeth: 14 }, s[9].gear(20), :free)
  kit.intermittent("b", s[4].gear(20), Sector { first: 18, teeth: 15 }, s[8].gear(10), :free)
  kit.intermittent("c", s[7].gear(30), Sector { first: 19, teeth: 8 }, s[3].gear(40), :free)
  kit.intermittent("e", s[0].gear(10), Sector { first: 1, teeth: 3 }, s[4].gear(40), :free)
  kit
}

// Adds two sectors that reverse each other's drivers, which swing steadily across their edges by
// about 1 / `teeth` of a turn. `gearing` is how many times slower the wheels are, and its sign is
// which way they push. Returns the drivers. The second one's edge is at 0.
pub fn add_swinging_wheels(edit kit: Kit, input: Shaft, teeth: Int, gearing: Int) -> [Shaft; 2] {
  drivers = [kit.shaft(), kit.shaft()]
  for side, first in [1, -teeth / 2] {
    [wheel, fed, spare] = [kit.shaft(), kit.shaft(), kit.shaft()]
    kit.differential("drag", fed, spare, carrier: input)
    kit.differential("feed", drivers[1 - side], input, carrier: fed)
    (a, b) = (wheel.gear(1), fed.gear(1))
    if gearing > 0 { kit.chain("link", a, b) } else { kit.mesh("link", a, b) }

    (sector, driven) = (Sector { first, teeth: teeth / 2 }, wheel.gear(teeth * gearing.abs()))
    kit.intermittent("sector {side}", drivers[side].gear(teeth), sector, driven, :free)
  }

  drivers
}
