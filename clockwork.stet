// A kit of gears, differentials, ratchets and intermittent wheels that turns in exact fractions.

pub module

import ./src/fraction

// An exact number of any size. Angles are fractions of a turn.
pub type Fraction = fraction.Fraction
