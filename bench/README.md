# Where the time goes
A mechanism is split into stages, such as a scene's gear train or one intermittent wheel. Each stage
is solved by fraction-free elimination, once for each combination of its own parts and its inputs'
speeds, and that's kept. An ordinary tick, in which nothing engages and no pin arrives, only adds
to two counters, and any number of them can be taken at once. A wheel's event touches only the
shafts whose speeds it changes, and checks the parts that are on them. A change of clutch looks up
every stage, and checks every part. Numbers grow as large as they need to. Wherever gearing and
engaged clutches fix a shaft's speed, as in a gearbox, what it drives is as quick as on the crank.
Shafts that are geared together are as quick as one, whichever of them ratchets drive.

bench/window.stet runs a shop-window display of 145 shafts for 4,000 turns, a tick at a time, and
draws one turn in ten. That's 21 million angles, 220,000 strikes and 330,000 combinations, and takes
about 0.3 s and 1 MB on one core of a server. These times are from bench/main.stet.

| Work | About |
|-|-|
| An ordinary tick, however many parts there are | 1 ns |
| A tick, and reading an angle | 6 ns |
| A strike, among 72 bells | 55 ns |
| A turn of a ten-digit counter, with its carries | 0.4 µs |
| A change by a trip, in the toy above | 0.4 µs |
| The same among 70 such figures, in a setting that has come before | 2 µs |
| The same among 1,000, in a new setting | 0.25 ms |
| Setting a figure of 2 meshes by hand, or of 1,000 | 25 µs, or 3 ms |
| Setting back a counter of 40 digits by its top one | 3 ms |
| Solving a train of 1,000 meshes, or finding its jam | 2 to 4 ms |
| Forecasting 100 ratchets in a row | 10 ms |
| Finding a jam that involves all 100 | 0.3 s |

## Large stages
Shafts that have some freedom, and are driven in several places that aren't geared together, are one
stage. While a wheel in such a stage stands on an edge, and so does one of its group's in an earlier
stage, the whole mechanism is solved at that group's events. A wheel that the hand makes drive its
own sector also puts all that's behind it in one stage.

| Work | About |
|-|-|
| A new combination, if a differential ties the display to its crank around the main ratchet | 1 ms |
| A new combination that's solved whole, with ten drivers stalled | 4 ms |
| Setting a wheel by hand that runs the whole display through its own sector | 3 s |
| The display's show, behind a planetary whose ring is left free | Minutes |

## Questions about the whole mechanism
`forecast` solves the whole mechanism for each new combination, and `locked_shafts` keeps nothing.
With a ratchet in the lock, `locking_parts` tries without each part in turn. Naming the parts in a
refusal takes as long as for a jam.

| Work | About |
|-|-|
| A new forecast of the display, or its locked shafts | 0.3 ms |
| A forecast with 300 ratchets and 300 intermittent wheels, dozens of them on edges | 30 s |
| `locking_parts` in a ring of 1,000 meshes, without a ratchet or with one | 5 ms, or 1 s |
| `locking_parts` in a lock of 100 ratchets, or of 300 | 0.4 s, or 11 s |
| Finding a jam among 24 wheels on edges that differentials add up, or among 48 | 0.1 s, or up to 2 s |

## Many events and long numbers
`set_angle` keeps no solutions, and goes through every edge that a sector passes. With no sector,
any distance is as quick.

| Work | About |
|-|-|
| Setting a sector on by 10 million turns | 5 s |
| A tick with 1,000 tiny swings of wheels, as their numbers grow longer | 5 ms to many seconds |
| The display's show with a brake on every figure, which makes its numbers long | 2 s |
| 200 turns of the display, if its differentials drag scenes that are switched off | 5 s |
