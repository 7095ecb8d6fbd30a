// Sorts a mechanism into groups, which no part or trip joins but through the crank or the frame.

import graph { UnionFind }
import ./kit { Kit, crank, frame }

// The number of the group that each shaft, part, clutch and intermittent wheel is in. A part that's
// on nothing but the crank and the frame is in the crank's, which has no other shaft.
internal data Groups {
  of_shaft: List<Size>,
  of_part: List<Size>,
  of_clutch: List<Size>,
  of_wheel: List<Size>,
}

internal fn Groups.new(design: Kit) -> Groups {
  clutches = design.all_parts().filter(part => design.parts[part].kind is :clutch(_))
  var joined = UnionFind()
  for part in design.parts {
    for shaft in part.shafts { join(edit joined, shaft, own_shaft(part.shafts)) }
  }

  for trip in design.trips {
    clutch = design.parts[clutches[trip.clutch.index]]
    join(edit joined, trip.pins.shaft, own_shaft(clutch.shafts))
  }

  of_shaft = joined.labels(design.shaft_count)
  of_part = design.parts.map(part => of_shaft[own_shaft(part.shafts)])
  Groups {
    of_clutch: clutches.map(part => of_part[part]),
    of_wheel: design.intermittents.map(wheel => of_part[wheel.fork.part]),
    of_shaft,
    of_part,
  }
}

fn is_common(shaft: Size) -> Bool { shaft == crank.index or shaft == frame.index }

fn join(edit joined: UnionFind, a: Size, b: Size) {
  if not is_common(a) and not is_common(b) { _ = joined.union(a, b) }
}

// Returns one of a part's shafts that isn't common to all groups, or else the crank.
fn own_shaft(shafts: [Size]) -> Size {
  shafts.first_where(shaft => not is_common(shaft)) else crank.index
}
