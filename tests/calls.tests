// Calls on a machine that many tests make, with answers that are easy to compare.

import clockwork { Clutch, Fraction, Jam, Kit, Machine, Refusal, Shaft }

// Builds a machine with one tick to a turn, and engages some of its clutches.
pub fn start(kit: Kit, engaged: [Clutch], max_rebounds: Size = 100) -> Machine {
  var machine = Machine(kit, ticks_per_turn: 1, max_rebounds)
  for clutch in engaged { machine.set_clutch(clutch, true) }
  machine
}

pub fn jam_in(work: fn() fails Jam) -> Jam? {
  work() catch jam { return jam }
  none
}

pub fn refusal_of(edit machine: Machine, shaft: Shaft, angle: Fraction) -> Refusal? {
  machine.set_angle(shaft, angle) catch refusal { return refusal }
  none
}

// Takes the strikes, and lists the crank's angle at each.
pub fn strikes(edit machine: Machine) -> Text {
  machine.take_strikes().map(strike => "{strike.crank_angle}").join(", ")
}

// Takes the changes, and lists the trip and the crank's angle for each.
pub fn changes(edit machine: Machine) -> Text {
  machine.take_changes().map(change => "{change.trip} at {change.crank_angle}").join(", ")
}

// Each shaft's speed and the loose shafts, or else a jam.
pub type Forecast = moves(List<Fraction>, List<Shaft>) | jams(Jam)
