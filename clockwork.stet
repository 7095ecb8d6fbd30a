// A kit of gears, differentials, ratchets and intermittent wheels that turns in exact fractions.

pub module
