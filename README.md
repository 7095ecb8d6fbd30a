# clockwork
A kit of gears, differentials, ratchets and intermittent wheels that turns in exact fractions.
SPEC.md describes it.
