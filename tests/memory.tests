// What a machine holds on to in a long test.

import clockwork { Clutch, Fraction, Kit, Machine, Sector, Shaft, crank, frame }
import random
import sim
import /bench/display { Display }

// A copy takes as much memory as the machine, but for the frozen values that they share.
fn bytes_held(machine: Machine) -> Int {
  sim.bytes_allocated(() => {
    var twin = copy machine
    _ = twin.take_strikes()
  })
}

// Returns the most that a machine holds after any of some rounds of work.
fn most_held(edit machine: Machine, rounds: Int, work: fn(edit Machine)) -> Int {
  var most = 0
  for _ in 0..rounds {
    work(edit machine)
    _ = (machine.take_strikes(), machine.take_changes())
    most = max(most, bytes_held(machine))
  }

  most
}

fn ten_turns(edit machine: Machine) {
  machine.turn(10 * display.ticks_per_turn) catch _ { panic("no brake is on") }
}

test "the display's memory levels off" {
  var machine = Display(seed: 1).start()
  early = most_held(edit machine, rounds: 10, ten_turns)
  expect most_held(edit machine, rounds: 30, ten_turns) <= early
}

// Differentials add up some wheels, so that nearly every combination has speeds of its own. They
// start from the crank, from a bare shaft, or from one that's held by a wheel on an edge. Or else
// the wheels are left apart, and have few solutions among them.
type Start = geared | loose | stalled | apart

data Adder { kit: Kit, clutches: List<Clutch>, brake: Clutch }

fn Adder.new(start: Start, edit rng: random.Rng) -> Adder {
  var kit = Kit(), clutches = List<Clutch>(), wheels = List<Shaft>()
  var sum = if start is :geared | :apart { crank } else { kit.shaft() }
  if start == :stalled {
    [mirror, resting, wheel, idle] = [kit.shaft(), kit.shaft(), kit.shaft(), kit.shaft()]
    kit.mesh("mirror", crank.gear(2), mirror.gear(2))
    kit.ratchet("click", mirror, resting)
    kit.intermittent("resting", resting.gear(2), Sector { first: 0, teeth: 1 }, wheel.gear(2))
    kit.intermittent("idle", idle.gear(2), Sector { first: 0, teeth: 1 }, sum.gear(2))
    kit.mesh("held", idle.gear(2), frame.gear(2))
    wheels.push(wheel)
  }

  for nth in 0..10 {
    [fed, driver, wheel] = [kit.shaft(), kit.shaft(), kit.shaft()]
    kit.chain("chain {nth}", crank.gear(20 + rng.below(90)), fed.gear(47))
    clutches.push(kit.clutch("clutch {nth}", fed, driver))
    kit.intermittent(
      "index {nth}",
      driver.gear(4),
      Sector { first: 1, teeth: 2 },
      wheel.gear(5 + nth),
    )
    if start != :apart { wheels.push(wheel) }
  }

  for nth, wheel in wheels {
    next = kit.shaft()
    kit.differential("adder {nth}", wheel, sum, carrier: next)
    sum = next
  }

  brake = kit.clutch("brake", sum, frame)
  Adder { kit, clutches, brake }
}

// What the caller does as well as turning the crank.
type Habit = nothing | forecasts | shifts | brakes

fn Adder.play(self, edit machine: Machine, habit: Habit, edit rng: random.Rng) {
  match habit {
    :nothing => {}
    :forecasts => _ = machine.forecast(:forward) catch _ { panic("the brake is off") }
    :shifts => for clutch in @clutches { machine.set_clutch(clutch, rng.below(2) == 0) }
    :brakes => machine.set_clutch(@brake, not machine.is_engaged(@brake))
  }

  machine.turn(1) catch _ { expect habit == :brakes }
}

test "a machine's memory levels off, whatever is new in each combination that it comes to" {
  set_time_limit(120s)
  (start, habit) = (each(Start.all), each(Habit.all))
  var rng = random.new(1)
  adder = Adder(start, edit rng)
  var machine = Machine(adder.kit, ticks_per_turn: 12, max_solutions: 100)
  for clutch in adder.clutches { machine.set_clutch(clutch, true) }

  new = bytes_held(machine)
  early = most_held(edit machine, rounds: 120, (edit toy) => adder.play(edit toy, habit, edit rng))
  late = most_held(edit machine, rounds: 360, (edit toy) => adder.play(edit toy, habit, edit rng))
  expect late - new <= (early - new) * 5 / 4
}

test "memory levels off when trips keep coming to new settings of the clutches" {
  var kit = Kit()
  for nth, teeth in [23, 29, 31, 37, 41, 43, 47, 53, 59, 61, 67, 71] {
    [cam, figure] = [kit.shaft(), kit.shaft()]
    kit.chain("chain {nth}", crank.gear(20), cam.gear(teeth))
    go = kit.clutch("clutch {nth}", cam, figure)
    kit.trip("trip {nth}", cam, go, engages_at: [Fraction(1, 3)], releases_at: [Fraction(5, 6)])
  }

  var machine = Machine(kit, ticks_per_turn: 1, max_solutions: 100)
  new = bytes_held(machine)
  early = most_held(edit machine, rounds: 50, (edit toy) => toy.turn(1) catch _ {
    panic("it has no loop")
  })

  late = most_held(edit machine, rounds: 150, (edit toy) => toy.turn(1) catch _ {
    panic("it has no loop")
  })

  expect late - new <= (early - new) * 5 / 4
}

test "memory levels off when a machine is set by hand again and again, and never turned" {
  var kit = Kit()
  [figure, wheel] = [kit.shaft(), kit.shaft()]
  go = kit.clutch("go", crank, figure)
  kit.intermittent("index", figure.gear(4), Sector { first: 0, teeth: 1 }, wheel.gear(4))

  // The figure was last moving, and each setting leaves it on an edge.
  var machine = Machine(kit, ticks_per_turn: 4)
  machine.set_clutch(go, true)
  machine.turn(2)
  machine.set_clutch(go, false)

  early = most_held(edit machine, rounds: 5, toy => set_out_and_back(edit toy, figure))
  expect most_held(edit machine, rounds: 100, toy => set_out_and_back(edit toy, figure)) <= early
}

fn set_out_and_back(edit machine: Machine, shaft: Shaft) {
  for turns in [1, 0] {
    machine.set_angle(shaft, Fraction(turns)) catch _ { panic("nothing holds it") }
  }
}
