// Trips, which let pins on a shaft work a clutch.

import ./bells { Pins }
import ./fraction { Fraction }
import ./kit { Clutch }

// What a trip did to its clutch. `crank_angle` is where the crank was at that very moment.
pub data Change { trip: Text, clutch: Clutch, is_engaged: Bool, crank_angle: Fraction }

// `engages` says what each of its pins does. The kit had `parts_before` parts when it was added.
internal data Trip {
  name: Text,
  clutch: Clutch,
  pins: Pins,
  engages: List<Bool>,
  parts_before: Size,
}

internal fn Trip.new(
  name: Str,
  shaft: Size,
  clutch: Clutch,
  engages_at: [Fraction],
  releases_at: [Fraction],
  parts_before: Size,
) -> Trip {
  pins = Pins(shaft, angles: engages_at + releases_at)
  releasing = Set.of(Pins(shaft, angles: releases_at).angles)
  engages = pins.angles.map(angle => not releasing.has(angle))
  Trip { name, clutch, pins, engages, parts_before }
}

// A pin's arrival at the trip with this number.
internal data Action { trip: Size, clutch: Clutch, engages: Bool }

// Drops each of one moment's actions that engages a clutch which another releases.
internal fn overrule(edit actions: List<Action>) {
  released = Set.of(actions.filter(action => not action.engages).map(action => action.clutch.index))
  actions.retain(action => not (action.engages and released.has(action.clutch.index)))
}
