// What a machine holds on to in a long test.

import clockwork { Machine }
import sim
import /bench/display { Display }

// A copy takes as much memory as the machine, but for the frozen values that they share.
fn bytes_held(machine: Machine) -> Int {
  sim.bytes_allocated(() => {
    var twin = copy machine
    _ = twin.take_strikes()
  })
}

// Returns the most that a machine holds after any of some rounds of work.
fn most_held(edit machine: Machine, rounds: Int, work: fn(edit Machine)) -> Int {
  var most = 0
  for _ in 0..rounds {
    work(edit machine)
    _ = machine.take_strikes()
    most = max(most, bytes_held(machine))
  }

  most
}

fn ten_turns(edit machine: Machine) {
  machine.turn(10 * display.ticks_per_turn) catch _ { panic("no brake is on") }
}

test "the display's memory levels off" {
  var machine = Display(seed: 1).start()
  early = most_held(edit machine, rounds: 10, ten_turns)
  expect most_held(edit machine, rounds: 30, ten_turns) <= early
}
