# clockwork
A Stet package for testing a mechanism before its gears are cut. Connect shafts, gears,
differentials, clutches, ratchets and intermittent wheels, and turn the crank. You get each shaft's
angle as an exact fraction, the bell strikes, and the parts involved in any jam.

Add it to a project with `stet add PATH shop/clockwork`, where PATH is this folder.

```stet
import shop/clockwork { Fraction, Kit, Machine, crank, frame }

fn main() {
  var kit = Kit()
  drive = kit.shaft()
  barrel = kit.shaft()
  kit.ratchet("click", driver: crank, wheel: drive)
  kit.chain("chain", drive.gear(12), barrel.gear(42))
  brake = kit.clutch("brake", barrel, frame)
  _ = kit.bell(barrel, pins: [Fraction(1, 4), Fraction(1, 2)])

  var toy = Machine(kit, ticks_per_turn: 360)
  toy.turn(720)
  toy.turn(-90)  // The ratchet slips.
  Console.print("the barrel has made {toy.angle(barrel)} of a turn")
  for strike in toy.take_strikes() { Console.print("ding at {strike.crank_angle}") }

  toy.set_clutch(brake, true)
  toy.turn(1) catch jam { Console.print("{jam}") }
}
```
```text
the barrel has made 4/7 of a turn
ding at 7/8
ding at 7/4
the crank is jammed by click, chain, brake
```
demo/main.stet is a larger toy, with a tune, a nodding bird and a counter. Build it with
`stet build demo/main.stet -o tmp/demo`.

## The kit
Every kit has a `crank`, and a `frame` that never turns. Angles are in turns, and all start at 0.
A part's name is how a jam refers to it.

| Call | What it adds |
|-|-|
| `shaft()` | A shaft. `shaft.gear(teeth)` is a gear that's fixed to it. |
| `mesh(name, a, b)` | Two gears that turn opposite ways. |
| `chain(name, a, b)` | Two gears that turn the same way, as with a chain or an internal gear. |
| `differential(name, left, right, carrier)` | A carrier that turns by the mean of two shafts. |
| `planetary(name, sun, ring, carrier)` | The same, with the mean weighted by teeth. |
| `clutch(name, a, b)` | A clutch, which starts disengaged. One to the frame is a brake. |
| `ratchet(name, driver, wheel)` | A wheel that never goes back, and never lags its driver. With the frame as driver, it's a backstop. |
| `intermittent(name, driver, sector, wheel, dwell)` | A mesh whose driver keeps only a `Sector { first, teeth }`. In between, the wheel is `:locked` (the default) or `:free`. |
| `bell(shaft, pins)` | A bell that's struck as the shaft comes forward to each pin's angle. |

## The machine
| Call | What it does |
|-|-|
| `Machine(kit, ticks_per_turn)` | Builds a machine from a copy of the kit. |
| `turn(ticks)` | Turns the crank, backward if `ticks` is negative. At a jam it stops on the spot, even within a tick, and fails with a `Jam`. |
| `set_clutch(clutch, is_engaged)` | Engages or releases a clutch. `is_engaged(clutch)` reads it. |
| `angle(shaft)` | Returns the net turns so far. Its `fractional_part()` is where the shaft points, and `to_float()` is for drawing. |
| `take_strikes()` | Returns the strikes since the last call, in order, each with the crank's exact angle. They're kept until you take them. |
| `forecast(direction)` | Returns each shaft's `speed` and the `loose_shafts()`, or fails with the jam that would come at once. Nothing moves. |
| `solutions_kept()` | Counts the combinations of engaged parts that have been solved. |

A jam's `cause` is nearly always `:conflict`. Then its `parts` can't turn together, and could
without any one of them. Release a clutch or reverse the crank to go on. Intermittent wheels that
steer each other can also bounce ever faster without end. That's reported as `:chatter`, after 100
such bounces in one tick, or the `max_rebounds` that you give the machine.

If the parts don't fix a shaft's speed, as with a differential's two bare outputs, the motion is
shared as if every shaft had the same light drag. A real toy's friction will differ, so check that
`loose_shafts()` is empty. There's no inertia, backlash or load.

## Speed
Each combination of engaged parts is solved once, by fraction-free elimination, and kept for the
life of the machine. An ordinary tick, in which nothing engages and no bell strikes, only adds to
two counters, and any number of them can be taken at once. Numbers grow as large as they need to.
These times are from bench/main.stet, on one core of a server.

| Work | About |
|-|-|
| An ordinary tick, however many parts there are | 1.5 ns |
| A tick, and reading an angle | 50 ns |
| A strike, among 72 bells | 200 ns |
| A turn of a ten-digit counter, with its carries | 1 µs |
| Solving a train of 1,000 meshes, or finding its jam | 1 to 5 ms |
| Solving 100 ratchets in a row | 15 ms |
| Finding a jam that involves all 100 | 0.5 s |

Solving slows steeply with hundreds of ratchets or intermittent wheels. With 300 of each, it took
0.4 s for each new combination.

## What's proved, checked and tested
- **Proved:** adding, subtracting, multiplying, dividing and comparing fractions give exact answers
  at any size, whenever they return. For long numbers, that relies on a check in each call that
  canceling leaves no remainder. The code that counts ordinary ticks doesn't allocate.
- **Checked on every solve:** the speeds meet the equations of every engaged part, and a conflict is
  confirmed by finding the forces that hold the crank. A failed check is a panic.
- **Only tested:** that those equations are the right ones for the parts, and that angles follow the
  speeds, so that no tooth drifts and no ratchet runs backward; that the speeds are those of least
  drag; that a jam names no bystander; when sectors engage and bells strike; that the size of a tick
  changes nothing; loose shafts and chatter; and that fractions are in their lowest terms. tests/
  has examples, and tries random mechanisms against these rules and against a plain model that
  shares no code with the package.
