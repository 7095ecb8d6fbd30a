// A kit of gears, differentials, ratchets and intermittent wheels that turns in exact fractions.
//
// Connect shafts and parts in a Kit, build a Machine from it, and turn the crank.

pub module

import ./src/bells
import ./src/fraction
import ./src/kit
import ./src/machine
import ./src/motions
import ./src/solver
import ./src/trips

// An exact number of any size. Angles are fractions of a turn.
pub type Fraction = fraction.Fraction

// The design of a mechanism, and what it's made of.
pub type Kit = kit.Kit
pub type Shaft = kit.Shaft
pub type Gear = kit.Gear
pub type Teeth = kit.Teeth
pub type Clutch = kit.Clutch
pub type Sector = kit.Sector
pub type Dwell = kit.Dwell
pub type Bell = bells.Bell

// Every kit has a crank, and a frame, which is a shaft that never turns.
pub const crank: kit.Shaft = kit.crank
pub const frame: kit.Shaft = kit.frame

// A mechanism in motion, and what it reports.
pub type Machine = machine.Machine
pub type Direction = solver.Direction
pub type Motion = motions.Motion
pub type Jam = motions.Jam
pub type JamCause = motions.JamCause
pub type Refusal = machine.Refusal
pub type Strike = bells.Strike
pub type Change = trips.Change
