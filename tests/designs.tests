// A mechanism as plain data, which both the package and the model can be given.

// Shaft 0 is the crank, and shaft 1 is the frame.
pub data Cog { shaft: Int, teeth: Int }

pub type Part =
  | mesh(Cog, Cog)
  | chain(Cog, Cog)
  | planetary(Cog, Cog, Int)
  | clutch(Int, Int)
  | ratchet(Int, Int)
  | intermittent(Index)

pub data Index { driver: Cog, first: Int, kept: Int, wheel: Cog, is_locked: Bool }

// A bell's pins are in twelfths of a turn.
pub data Chime { shaft: Int, pins: List<Int> }

// So are a trip's. `clutch` is a part's number.
pub data Cam { shaft: Int, clutch: Int, engages_at: List<Int> = [], releases_at: List<Int> = [] }

pub data Design { shaft_count: Int, parts: List<Part>, bells: List<Chime>, trips: List<Cam> = [] }

// Returns the numbers of the parts that are clutches.
pub fn Design.clutches(self) -> List<Int> {
  List.filled_by(@parts.size, part => part).filter(part => @parts[part] is :clutch(_, _))
}

// Adds another mechanism on the same crank and frame, and returns the new numbers of its shafts.
pub fn Design.add_beside(edit self, other: Design) -> List<Int> {
  to = List.filled_by(other.shaft_count, shaft => if shaft < 2 {
    shaft
  } else {
    @shaft_count + shaft - 2
  })

  @shaft_count += other.shaft_count - 2
  for trip in other.trips {
    @trips.push(Cam { ..trip, shaft: to[trip.shaft], clutch: @parts.size + trip.clutch })
  }

  @parts += other.parts.map(part => part.moved(to))
  to
}

pub fn Part.moved(self, to: [Int]) -> Part {
  match self {
    :mesh(a, b) => :mesh(a.moved(to), b.moved(to))
    :chain(a, b) => :chain(a.moved(to), b.moved(to))
    :planetary(sun, ring, carrier) => :planetary(sun.moved(to), ring.moved(to), to[carrier])
    :clutch(a, b) => :clutch(to[a], to[b])
    :ratchet(driver, wheel) => :ratchet(to[driver], to[wheel])
    :intermittent(index) =>
      :intermittent(Index { ..index, driver: index.driver.moved(to), wheel: index.wheel.moved(to) })
  }
}

fn Cog.moved(self, to: [Int]) -> Cog { Cog { ..self, shaft: to[@shaft] } }
