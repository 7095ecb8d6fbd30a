# clockwork
A Stet package for testing a mechanism before its gears are cut. Connect shafts, gears,
differentials, clutches, ratchets and intermittent wheels, and turn the crank. You get each shaft's
angle as an exact fraction, the bell strikes, and the parts involved in any jam.

Add it to a project with `stet add PATH shop/clockwork`, where PATH is this folder.

```stet
import shop/clockwork { Fraction, Kit, Machine, crank, frame }

fn main() {
  var kit = Kit()
  drive = kit.shaft()
  barrel = kit.shaft()
  kit.ratchet("click", driver: crank, wheel: drive)
  kit.chain("chain", drive.gear(12), barrel.gear(42))
  brake = kit.clutch("brake", barrel, frame)
  _ = kit.bell(barrel, pins: [Fraction(1, 4), Fraction(1, 2)])

  var toy = Machine(kit, ticks_per_turn: 360)
  toy.turn(720)
  toy.turn(-90)  // The ratchet slips.
  Console.print("the barrel has made {toy.angle(barrel)} of a turn")
  for strike in toy.take_strikes() { Console.print("ding at {strike.crank_angle}") }

  toy.set_clutch(brake, true)
  toy.turn(1) catch jam { Console.print("{jam}") }
}
```
```text
the barrel has made 4/7 of a turn
ding at 7/8
ding at 7/4
the crank is jammed by click, chain, brake
```
demo/main.stet is a larger toy, with a tune, a nodding bird and a counter. Build it with
`stet build demo/main.stet -o tmp/demo`.

## The kit
Every kit has a `crank`, and a `frame` that never turns. Angles are in turns, and all start at 0.
A part's name is how a jam refers to it.

| Call | What it adds |
|-|-|
| `shaft()` | A shaft. `shaft.gear(teeth)` is a gear that's fixed to it. |
| `mesh(name, a, b)` | Two gears that turn opposite ways. |
| `chain(name, a, b)` | Two gears that turn the same way, as with a chain or an internal gear. |
| `differential(name, left, right, carrier)` | A carrier that turns by the mean of two shafts. |
| `planetary(name, sun, ring, carrier)` | The same, with the mean weighted by teeth. |
| `clutch(name, a, b)` | A clutch, which starts disengaged. One to the frame is a brake. |
| `ratchet(name, driver, wheel)` | A wheel that never goes back, and never lags its driver. With the frame as driver, it's a backstop. |
| `intermittent(name, driver, sector, wheel, dwell)` | A mesh whose driver keeps only a `Sector { first, teeth }`. In between, the wheel is `:locked` (the default) or `:free`. |
| `bell(shaft, pins)` | A bell that's struck as the shaft comes forward to each pin's angle. |

## The machine
| Call | What it does |
|-|-|
| `Machine(kit, ticks_per_turn)` | Builds a machine from a copy of the kit. |
| `turn(ticks)` | Turns the crank, backward if `ticks` is negative. At a jam it stops on the spot, even within a tick, and fails with a `Jam`. |
| `set_clutch(clutch, is_engaged)` | Engages or releases a clutch. `is_engaged(clutch)` reads it. |
| `angle(shaft)` | Returns the net turns so far. Its `fractional_part()` is where the shaft points, and `to_float()` is for drawing. |
| `take_strikes()` | Returns the strikes since the last call, in order, each with the crank's exact angle. They're kept until you take them. |
| `forecast(direction)` | Returns each shaft's `speed` and the `loose_shafts()`, or fails with the jam that would come at once. Nothing moves. |
| `solutions_kept()` | Counts the combinations of engaged parts that the machine has tried to turn in or forecast. |

A jam's `cause` is nearly always `:conflict`. Then its `parts` can't turn together, and could
without any one of them. Release a clutch or reverse the crank to go on. Intermittent wheels that
steer each other can also bounce ever faster without end. That's reported as `:chatter`, after 100
such bounces in one tick, or the `max_rebounds` that you give the machine.

If the parts don't fix a shaft's speed, as with a differential's two bare outputs, the motion is
shared as if every shaft had the same light drag. A real toy's friction will differ, so check that
`loose_shafts()` is empty. There's no inertia, backlash or load.

## Speed
A mechanism is split into stages, such as a scene's gear train or one intermittent wheel. Each stage
is solved by fraction-free elimination, once for each combination of its own parts and its inputs'
speeds, and that's kept for the life of the machine. An ordinary tick, in which nothing engages and
no bell strikes, only adds to two counters, and any number of them can be taken at once. An event
touches only the shafts whose speeds it changes. Numbers grow as large as they need to.

bench/window.stet runs a shop-window display of 145 shafts for 4,000 turns, a tick at a time, and
draws one turn in ten. That's 21 million angles, 220,000 strikes and 330,000 combinations, and takes
about 0.26 s and 2.4 MB on one core of a server. These times are from bench/main.stet.

| Work | About |
|-|-|
| An ordinary tick, however many parts there are | 1 ns |
| A tick, and reading an angle | 6 ns |
| A strike, among 72 bells | 55 ns |
| A turn of a ten-digit counter, with its carries | 0.4 µs |
| Solving a train of 1,000 meshes, or finding its jam | 2 to 4 ms |
| Forecasting 100 ratchets in a row | 10 ms |
| Finding a jam that involves all 100 | 0.3 s |

Some things are slower:
- `forecast` solves the whole mechanism for each new combination, which is 0.3 ms for the display.
  That slows steeply with hundreds of ratchets or intermittent wheels. With 300 of each, and dozens
  of the wheels on an edge of their teeth, one forecast took 30 s.
- Shafts that are driven in several places and have some freedom are one stage, however many they
  are. If a differential ties the display back to its crank, around the main ratchet, each new
  combination takes about 1 ms.
- Numbers beyond 64 bits cost more. With a brake on every figure, the display takes 2 s. If its
  differentials drag scenes that are switched off, the fractions keep growing, and 200 turns take
  5 s.

Memory grows by a few bytes for each new combination, which is what `solutions_kept()` counts.

## What's proved, checked and tested
- **Proved:** adding, subtracting, multiplying, dividing and comparing fractions give exact answers
  at any size, whenever they return. For long numbers, that relies on a check in each call that
  canceling leaves no remainder. The code that counts ordinary ticks doesn't allocate.
- **Checked on every solve:** the speeds meet the equations that were solved, whether for one stage
  or for the whole mechanism, and a conflict is confirmed by finding the forces that hold the crank.
  A failed check is a panic.
- **Only tested:** that those equations are the right ones for the parts, and that the stages
  together move as the whole mechanism would; that angles follow the speeds, so that no tooth drifts
  and no ratchet runs backward; that the speeds are those of least drag; that a jam names no
  bystander; when sectors engage and bells strike; that the size of a tick changes nothing; loose
  shafts and chatter; that fractions are in their lowest terms; and `to_float`. A running machine
  works out its angles and times in integers of its own, which the proofs about fractions don't
  cover.

tests/ has examples, and tries random mechanisms against these rules and against a plain model that
shares no code with the package. src/against_plain.tests compares every angle, strike, jam, forecast
and count with a plain machine that solves everything at once and works only in fractions.
test/window.sh runs the whole display.
