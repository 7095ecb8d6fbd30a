// Builds a design with the package, and works its machine by the design's own numbers.

import clockwork { Clutch, Fraction, Kit, Machine, Refusal, Sector, Shaft, crank }
import random
import ./calls { jam_in, refusal_of }
import ./designs { Cog, Design }

// Each part is named by its number, and `clutches` goes by those numbers too. The trips' numbers
// follow on from the parts'.
pub data Assembled { kit: Kit, shafts: List<Shaft>, clutches: Map<Int, Clutch> }
pub data Built { machine: Machine, shafts: List<Shaft>, clutches: Map<Int, Clutch> }

pub fn Built.new(design: Design, ticks_per_turn: Int) -> Built {
  Assembled { kit, shafts, clutches } = Assembled(design)
  Built { machine: Machine(kit, ticks_per_turn), shafts, clutches }
}

pub fn Assembled.new(design: Design) -> Assembled {
  var kit = Kit(), clutches = Map<Int, Clutch>()
  var shafts: List<Shaft> = [crank, clockwork.frame]
  for _ in 2..design.shaft_count { shafts.push(kit.shaft()) }

  for number, part in design.parts {
    name = "{number}"
    match part {
      :mesh(a, b) => kit.mesh(name, a.on(shafts), b.on(shafts))
      :chain(a, b) => kit.chain(name, a.on(shafts), b.on(shafts))
      :planetary(sun, ring, carrier) =>
        kit.planetary(name, sun.on(shafts), ring.on(shafts), shafts[carrier])
      :clutch(a, b) => clutches[number] = kit.clutch(name, shafts[a], shafts[b])
      :ratchet(driver, wheel) => kit.ratchet(name, shafts[driver], shafts[wheel])
      :intermittent(index) => {
        sector = Sector { first: index.first, teeth: index.kept }
        dwell: clockwork.Dwell = if index.is_locked { :locked } else { :free }
        kit.intermittent(name, index.driver.on(shafts), sector, index.wheel.on(shafts), dwell)
      }
    }
  }

  for bell in design.bells { _ = kit.bell(shafts[bell.shaft], twelfths(bell.pins)) }
  for number, trip in design.trips {
    (engages_at, releases_at) = (twelfths(trip.engages_at), twelfths(trip.releases_at))
    kit.trip(
      "{design.parts.size + number}",
      shafts[trip.shaft],
      clutches[trip.clutch],
      engages_at,
      releases_at,
    )
  }

  Assembled { kit, shafts, clutches }
}

pub fn number_of(name: Text) -> Int { name.to_int() else panic("each name is a number") }

fn twelfths(pins: [Int]) -> List<Fraction> { pins.map(pin => Fraction(pin, 12)) }

fn Cog.on(self, shafts: [Shaft]) -> clockwork.Gear { shafts[@shaft].gear(@teeth) }

pub fn Built.angles(self) -> List<Fraction> { @shafts.map(shaft => @machine.angle(shaft)) }

// Returns the numbers of the clutches that are engaged.
pub fn Built.engaged(self) -> List<Int> {
  @clutches.keys().filter(number => @machine.is_engaged(@clutches[number]))
}

// Turns the crank, and returns the numbers of the parts in a jam.
pub fn Built.turn(edit self, ticks: Int) -> List<Int>? {
  jam = try jam_in(() => @machine.turn(ticks))
  jam.parts.map(number_of)
}

pub fn Built.set(edit self, shaft: Int, angle: Fraction) -> Refusal? {
  refusal_of(edit @machine, @shafts[shaft], angle)
}

// Sets the clutches at random, and returns the numbers of those that are engaged.
pub fn Built.shift(edit self, edit rng: random.Rng) -> List<Int> {
  for _, clutch in @clutches { @machine.set_clutch(clutch, rng.below(3) > 0) }
  @engaged()
}
