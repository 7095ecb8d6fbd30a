# clockwork
A Stet package for testing a mechanism before its gears are cut. Connect shafts, gears,
differentials, clutches, ratchets, intermittent wheels and trips, and turn the crank. You get each
shaft's angle as an exact fraction, the bell strikes, and the parts involved in any jam.

Add it to a project with `stet add PATH shop/clockwork`, where PATH is this folder.

```stet
import shop/clockwork { Fraction, Kit, Machine, crank, frame }

fn main() {
  var kit = Kit()
  drive = kit.shaft()
  barrel = kit.shaft()
  kit.ratchet("click", driver: crank, wheel: drive)
  kit.chain("chain", drive.gear(12), barrel.gear(42))
  brake = kit.clutch("brake", barrel, frame)
  _ = kit.bell(barrel, pins: [Fraction(1, 4), Fraction(1, 2)])

  var toy = Machine(kit, ticks_per_turn: 360)
  toy.turn(720)
  toy.turn(-90)  // The ratchet slips.
  Console.print("the barrel has made {toy.angle(barrel)} of a turn")
  for strike in toy.take_strikes() { Console.print("ding at {strike.crank_angle}") }

  toy.set_clutch(brake, true)
  toy.turn(1) catch jam { Console.print("{jam}") }
}
```
```text
the barrel has made 4/7 of a turn
ding at 7/8
ding at 7/4
the crank is jammed by click, chain, brake
```
demo/main.stet is a larger toy, with a tune, a nodding bird and a counter. Build it with
`stet build demo/main.stet -o tmp/demo`.

## The kit
Every kit has a `crank`, and a `frame` that never turns. Angles are in turns, and all start at 0.
A part's name is how a jam refers to it.

| Call | What it adds |
|-|-|
| `shaft()` | A shaft. `shaft.gear(teeth)` is a gear that's fixed to it. |
| `mesh(name, a, b)` | Two gears that turn opposite ways. |
| `chain(name, a, b)` | Two gears that turn the same way, as with a chain or an internal gear. |
| `differential(name, left, right, carrier)` | A carrier that turns by the mean of two shafts. |
| `planetary(name, sun, ring, carrier)` | The same, with the mean weighted by teeth. |
| `clutch(name, a, b)` | A clutch, which starts disengaged. One to the frame is a brake. |
| `ratchet(name, driver, wheel)` | A wheel that never goes back, and never lags its driver. With the frame as driver, it's a backstop. |
| `intermittent(name, driver, sector, wheel, dwell)` | A mesh whose driver keeps only a `Sector { first, teeth }`. In between, the wheel is `:locked` (the default) or `:free`. |
| `bell(shaft, pins)` | A bell that's struck as the shaft comes forward to each pin's angle. |
| `trip(name, shaft, clutch, engages_at, releases_at)` | Pins on a shaft that work a clutch or a brake. Either list of angles may be left out. See Trips, below. |

**Use a shaft or a clutch only with the kit that made it, and that kit's machines.** One from
another kit is silently taken for this kit's one with the same number, so you'd get answers about
the wrong part. The call panics only if this kit has none with that number.

## The machine
| Call | What it does |
|-|-|
| `Machine(kit, ticks_per_turn)` | Builds a machine from a copy of the kit. |
| `turn(ticks)` | Turns the crank, backward if `ticks` is negative. At a jam it stops on the spot, even within a tick, and fails with a `Jam`. |
| `set_clutch(clutch, is_engaged)` | Engages or releases a clutch. `is_engaged(clutch)` reads it. |
| `set_angle(shaft, angle)` | Turns a shaft by hand to an angle, or fails with a `Refusal`. See Setting a shaft by hand, below. |
| `angle(shaft)` | Returns the net turns so far. Its `fractional_part()` is where the shaft points, and `to_float()` is for drawing. |
| `take_strikes()` | Returns the strikes since the last call, in order, each with the crank's exact angle. They're kept until you take them. |
| `take_changes()` | The same, for what trips have done. Each `Change` has the `trip`'s name, the `clutch`, whether it `is_engaged` now, and the `crank_angle`. |
| `forecast(direction)` | Returns each shaft's `speed` and the `loose_shafts()`, or fails with the jam that would come at once. Nothing moves. |
| `locked_shafts()` | Returns the shafts that can turn neither way now, whatever the crank does, in the order they were made. Nothing changes. |
| `locking_parts(shaft)` | Returns the names of parts that lock a shaft by themselves, and wouldn't without any one of them, in the order they were added. It's empty if the shaft isn't locked. |
| `solutions_kept()` | Counts the solutions that the machine holds now, which is at most 10,000 unless you choose another limit. See Memory, below. |

A jam's `cause` is nearly always `:conflict`. Then its `parts` can't turn together, and could
without any one of them. Release a clutch or reverse the crank to go on. Intermittent wheels and
trips that steer each other can also bounce ever faster without end. That's reported as `:chatter`,
after 100 such bounces in one tick, or the `max_rebounds` that you give the machine. It names the
wheels and trips that bounce, in the order they were added. The count starts again whenever any
driver gets from one end of its sector to the other, or a trip's shaft gets to another pin or makes
a steady swing. A trip whose shaft only goes forward never chatters.

Wheels that keep bouncing are chatter even if the bounces come no sooner. **A driver may come back
to the same edge 1,000 times in one tick,** or ten times `max_rebounds` if that's more.
That count starts again whenever any driver gets from one end of its sector to the other. It also
does for a driver that a trip starts, stops or reverses, so a trip's steady swing has no limit.

If the parts don't fix a shaft's speed, as with a differential's two bare outputs, the motion is
shared as if every shaft had the same light drag. A real toy's friction will differ, so check that
`loose_shafts()` is empty. It lists the shafts that more friction would slow down. It doesn't show
where the machine has picked one of several motions. See Choices of motion, below. There's no
inertia, backlash or load.

**Teeth that would clash aren't found.** A sector picks its wheel up at whatever angle it was left,
a clutch grips at any angle, and a ratchet's teeth are taken to be too fine to matter. So check for
yourself that real teeth, or the dogs of a clutch, line up at the angles where they engage.

**Before you cut any gears, check that `locked_shafts()` is empty, as well as `loose_shafts()`.** A
contradictory train doesn't jam the crank if the crank can turn without it. With three meshes in a
ring on one side of a differential, that side stands still and the other runs at twice the speed,
with no jam and no loose shaft. Both answers are for the present moment, so ask in each setting of
the clutches, and as the wheels come into mesh.

Meshes, chains, differentials, planetaries, ratchets and engaged clutches count toward a lock. So
does an intermittent wheel whose driver is in mesh and not on an edge. A brake and a locking rim
hold on purpose, and don't count. The crank can be locked too, and the frame is never listed. If
several sets of parts lock a shaft, `locking_parts` gives one of them.

## Choices of motion
While a driver stands on an edge of its teeth, the parts may allow several motions. The machine
picks one and doesn't report the choice, and a real toy may make another. **Even one wheel on an
edge can hide a choice,** with no shaft listed as loose or locked.

Two groups of shafts are separate when no part or trip joins them, other than through the crank or
the frame. A clutch joins its shafts even while it's released. For as long as the crank turns, a
group moves, and is forecast, exactly as it would be alone. Groups share only jams, which stop the
crank for all, and the count of bounces.

A group picks afresh, and so may change to another of its motions, only when:
- The driver of one of its intermittent wheels comes to an edge.
- One of its clutches is engaged or released, by you or by a trip, even if that's undone at once.
- One of its shafts is moved by hand.
- The crank reverses, or this group jams an attempt to reverse it.

## Trips
Trips let a toy work its own clutches. Here a cam starts a figure in every fourth turn of the crank,
and the figure stops itself after exactly one turn of its own.

```stet
import shop/clockwork { Fraction, Kit, Machine, crank }

fn main() {
  var kit = Kit()
  [fast, figure, cam] = [kit.shaft(), kit.shaft(), kit.shaft()]
  kit.chain("step up", crank.gear(70), fast.gear(30))
  kit.chain("step down", crank.gear(10), cam.gear(40))
  go = kit.clutch("go", fast, figure)
  kit.trip("start", cam, go, engages_at: [Fraction(1, 8)])
  kit.trip("stop", figure, go, releases_at: [Fraction(0)])

  var toy = Machine(kit, ticks_per_turn: 12)
  toy.turn(8 * 12)
  for change in toy.take_changes() { Console.print("{change.trip} at {change.crank_angle}") }
  Console.print("the figure has made {toy.angle(figure)} turns")
}
```
```text
start at 1/2
stop at 13/14
start at 9/2
stop at 69/14
the figure has made 2 turns
```
- A pin acts just when a bell's would strike, as its shaft arrives going forward, even within a
  tick. So one at 0 first acts after a whole turn. Going backward neither works it nor undoes it.
- If a turn ends on a pin, the pin has acted, and forecasts and locks go by the new setting.
- All the pins, strikes and ends of sectors at one moment happen together, so changing over between
  two gears doesn't jam. A clutch that's both engaged and released then ends up released.
- You can still set any clutch, and that stands until the next pin acts on it.
- If the new setting can't turn, the crank stops exactly there, and the clutch stays as the pin left
  it. A conflict or a lock names the clutch, and not the trip.
- `take_changes()` leaves out a pin that changed nothing, and what you set yourself. Changes at one
  moment come in the order their trips were added, and of several that are the same, only the first.

## Setting a shaft by hand
`set_angle` puts a figure in its pose, before the first turn or between any two. The angle is in net
turns, as `angle` gives it, so it may be negative or more than a turn, and needn't fall on a tick.

```stet
import shop/clockwork { Fraction, Kit, Machine, crank }

fn main() {
  var kit = Kit()
  [figure, head] = [kit.shaft(), kit.shaft()]
  go = kit.clutch("go", crank, figure)
  kit.mesh("neck", figure.gear(10), head.gear(20))

  var toy = Machine(kit, ticks_per_turn: 4)
  toy.set_angle(figure, Fraction(1, 3))
  Console.print("the figure is at {toy.angle(figure)}, and its head at {toy.angle(head)}")

  toy.set_clutch(go, true)
  toy.set_angle(head, Fraction(0)) catch refusal { Console.print("{refusal}") }
}
```
```text
the figure is at 1/3, and its head at -1/6
while the crank is held, the shaft is stopped by go, neck
```
- The crank stays where it is, and every clutch stays as it was.
- **What's joined to the shaft moves with it,** as if it were the crank. Gears and engaged clutches
  take their shafts along, a ratchet's driver pushes its wheel, and a sector steps its wheel for all
  the teeth that pass. So setting one shaft can move another that you've already set. Where the
  parts leave a choice, the motion is that of least drag.
- No bell strikes and no trip acts, on any shaft. A pin that a shaft ends on next acts when the
  shaft comes forward to it again. Strikes and changes that you haven't taken are kept.
- From then on, bells, trips, sectors, forecasts, locks and jams all go by the new angles.

If the shaft can't get all the way there, the call fails with a `Refusal`, and nothing changes.

| Refusal | Why |
|-|-|
| `:is_crank`, `:is_frame` | These can never be set, even to the angles that they have. |
| `:conflict(parts)` | With the crank held, these parts stop the shaft, at the start or on the way, and wouldn't without any one of them. They're named in the order they were added. |
| `:chatter(parts)` | These intermittent wheels bounce too often, by the same limits as for the crank. The whole setting counts as one tick. |

The hand lifts no pawl or rim. So a ratchet's wheel can be set forward but never back, and a wheel
that its rim is locking is posed by setting its driver. Release any brake on a figure first, and any
clutch that ties it to the crank. A shaft that's geared to the crank alone can't be moved.

## Speed
A mechanism is split into stages, such as a scene's gear train or one intermittent wheel. Each stage
is solved by fraction-free elimination, once for each combination of its own parts and its inputs'
speeds, and that's kept. An ordinary tick, in which nothing engages and no pin arrives, only adds
to two counters, and any number of them can be taken at once. A wheel's event touches only the
shafts whose speeds it changes, and checks the parts that are on them. A change of clutch looks up
every stage, and checks every part. Numbers grow as large as they need to. Wherever gearing and
engaged clutches fix a shaft's speed, as in a gearbox, what it drives is as quick as on the crank.
Shafts that are geared together are as quick as one, whichever of them ratchets drive.

bench/window.stet runs a shop-window display of 145 shafts for 4,000 turns, a tick at a time, and
draws one turn in ten. That's 21 million angles, 220,000 strikes and 330,000 combinations, and takes
about 0.3 s and 1 MB on one core of a server. These times are from bench/main.stet.

| Work | About |
|-|-|
| An ordinary tick, however many parts there are | 1 ns |
| A tick, and reading an angle | 6 ns |
| A strike, among 72 bells | 55 ns |
| A turn of a ten-digit counter, with its carries | 0.4 µs |
| A change by a trip, in the toy above | 0.4 µs |
| The same among 70 such figures, in a setting that has come before | 2 µs |
| The same among 1,000, in a new setting | 0.25 ms |
| Setting a figure of 2 meshes by hand, or of 1,000 | 25 µs, or 3 ms |
| Setting back a counter of 40 digits by its top one | 3 ms |
| Solving a train of 1,000 meshes, or finding its jam | 2 to 4 ms |
| Forecasting 100 ratchets in a row | 10 ms |
| Finding a jam that involves all 100 | 0.3 s |

Some things are slower:
- `forecast` solves the whole mechanism for each new combination, which is 0.3 ms for the display.
  That slows steeply with hundreds of ratchets or intermittent wheels. With 300 of each, and dozens
  of the wheels on an edge of their teeth, one forecast took 30 s.
- `locked_shafts` keeps nothing, and takes about 0.3 ms for the display each time. `locking_parts`
  takes 5 ms for a ring of 1,000 meshes. With a ratchet in the lock it tries without each part,
  which takes 1 s for 1,000 meshes, 0.4 s for 100 ratchets and 11 s for 300.
- Shafts that have some freedom, and are driven in several places that aren't geared together, are
  one stage, however many they are. If a differential ties the display back to its crank, around the
  main ratchet, each new combination takes about 1 ms.
- **A gearbox in neutral is such a stage, with all that it drives.** Behind a planetary whose ring
  is left free, the display's show takes minutes. To stop a scene, release a clutch after the
  gearbox instead.
- While a wheel in such a stage stands on an edge, and so does one of its group's in an earlier
  stage, the whole mechanism is solved at that group's events. With ten drivers stalled, each new
  combination takes 4 ms.
- Finding a jam among wheels that are on edges, and that differentials add up, takes 0.1 s for 24
  and up to 2 s for 48. It's a search, so no bound is promised, and nor is one for finding a motion
  where many wheels on edges leave a choice.
- Trips that swing a shaft steadily aren't chatter, however small the swing, so each of their
  changes is made and listed. Halving the swing doubles the time and the list.
- Tiny swings of wheels are slow even when they're below the limit for chatter, since each is
  followed exactly. There can be 1,000 in every tick, which take from 5 ms to many seconds as their
  numbers grow longer.
- `set_angle` keeps no solutions, and goes through every edge that a sector passes, so 10 million
  turns of one take 5 s. With no sector, any distance is as quick. A wheel that's made to drive its
  own sector puts all that's behind it in one stage, and one that ran the whole display took 3 s.
  Naming the parts in a refusal takes as long as for a jam.
- Numbers beyond 64 bits cost more. With a brake on every figure, the display takes 2 s. If its
  differentials drag scenes that are switched off, the fractions keep growing, and 200 turns take
  5 s.

## Memory
A machine keeps at most 10,000 solutions, or the `max_solutions` that you give it, which has to be 2
or more. A fifth of those are for the whole mechanism, as a forecast or a jam needs, and the rest
are for stages. When either share is full, the machine forgets it all, and solves again what it
needs. It also forgets the stages after some 8,000 different settings of the clutches, or as many
new motions that had to be solved whole. Forgetting costs time, and changes no answer.

While `set_angle` runs, it also has a copy of the kit, and up to `max_solutions` more of its own.

So memory levels off, apart from numbers that grow longer, and strikes and changes that you haven't
taken. Where it does depends on the size of the mechanism. The display needs under 500 solutions,
and takes 2 MB for 120,000 turns. With a forecast at every tick, it takes 8 MB for 1,000. Trips that
keep coming to new settings take 8 MB with 70 clutches, and 80 MB with 1,000.

## What's proved, checked and tested
Every proof here is about the calls that return, or report a jam or a refusal. That a call doesn't
panic or run forever is only tested, and nothing is proved about how long it takes.

### Checked on every call, and proved from there
The search for the shafts' speeds isn't proved. Its answer is checked, and a failed check panics.
- Whenever speeds change, src/gauge.stet checks them against the kit's own parts: all of them after
  a change of clutch or direction, and otherwise those on the shafts that changed.
- A driver may not reach the end of its sector, nor a trip its pin, at a time that has passed.
- A conflict is confirmed by finding forces in its parts that hold the crank, and that cancel. So
  are the parts that lock a shaft, and ratchets that are said to hold each other still.

It's proved that these checks are enough for the rules below, for any kit and any calls, at any
size. src/rules.stet states the first three in terms of a caller's calls.
1. Meshed gears always stand in exactly the ratio of their teeth. So do chains, and a differential's
   carrier stands at the mean of its sides. The frame stays at 0.
2. After a `turn` or a `set_angle`, even one that fails, a ratchet's wheel hasn't gone back or lost
   ground to its driver. The two shafts of a clutch go equally far for as long as it's engaged,
   whoever engaged it, even if that's for part of a tick.
3. If the gearing, ratchets and engaged clutches allow no motion that turns the crank that way,
   `turn` reports a jam, no shaft moves, and no clutch changes.
4. When `turn` reports a `:conflict`, the parts that it names allow no motion that turns the crank
   that way.
5. A `turn` that succeeds moves the crank by exactly its ticks. One that jams stops short of that,
   and the same jam comes back, with nothing moving, if the next call turns the same way. Apart from
   `set_angle`, nothing moves a shaft unless the crank turns.
6. A shaft that's listed as locked can turn neither way, and the parts that `locking_parts` names
   lock it by themselves. That brakes and rims are left out of a lock is only tested.
7. The changes that a `turn` lists are all that it did to the clutches, in order, with none lost or
   doubled. Each has the crank's angle at that moment, and names a trip that works that clutch. That
   pins make the right changes at the right moments is only tested.
8. After a `set_angle` that succeeds, the shaft is at exactly the angle asked for. The call doesn't
   move the crank, change a clutch, or add or drop a strike or a change. Setting the crank or the
   frame is always refused, and a refusal changes nothing.

**How an intermittent wheel moves isn't proved,** whether the crank or the hand turns it. The rules
above hold in a kit that has such wheels, but none of them says that a wheel keeps in step with its
sector, or that its rim holds it. The wheel's speed is checked against the machine's own record of
which sectors are in mesh or on an edge, and rules 4 and 6 trust that record. The record is only
tested.

### Proved outright
- The equations that the kit makes for each part tie its shafts' speeds together as described. Where
  a sector's teeth and a bell's or a trip's pins are placed is only tested.
- Adding, subtracting, multiplying, dividing and comparing fractions give exact answers at any size,
  and so do `floor` and `fractional_part`. Fractions are in their lowest terms, so `==` compares
  values. For long numbers, all that relies on a check in each call that canceling leaves no
  remainder.
- Nothing is rounded as the machine runs. A shaft's angle at a given time is exact, and so is the
  time when it gets to a given angle. A change of speed leaves the angle as it was, and times are
  compared exactly.
- Of the strikes, trips' pins and ends of sectors that the machine has scheduled, it finds the
  earliest, and ordinary ticks stop short of that. Counting those ticks allocates no memory.
- The number that `solutions_kept()` returns never passes `max_solutions`. That it counts all the
  solutions that the machine holds is only tested.

### Only tested
- That the right events are scheduled. So it's only tested that sectors take up and let go at their
  teeth, that bells strike and trips act once for each pin and in order, that a strike has the right
  angle and is kept until it's taken, and that the size of a tick changes nothing.
- What pins do when they arrive together, which trip is listed, and what chatter names.
- That the speeds are those of least drag, and which way a driver goes from an edge.
- That a separate group moves as it would alone, and that wheels which keep bouncing are reported.
- That a jam names no bystander.
- That a train which can turn does. The proofs allow any `turn` to report chatter.
- That a shaft which can be set by hand is. The proofs allow any setting to be refused.
- Which parts a refusal names, that the other shafts move with the least drag under the hand, and
  that pins and sectors go by the new angles afterward.
- Forecasts, loose shafts and `to_float`. A forecast's speeds are checked against the equations that
  were solved.
- That every locked shaft is listed and has parts named for it, that those have no bystander and
  come in order, and which parts count toward a lock.
- That memory levels off, and that forgetting solutions changes no answer.

tests/ has examples, and tries random mechanisms against the rules in NOTES.md, with up to 70 or so
intermittent wheels. It also compares their angles, strikes, jams, forecasts and loose shafts with a
model that shares no code with the package, on up to 40 shafts and on gears of up to 2^41 teeth.
Locked shafts and their parts are compared with it on up to 9 shafts, and so is all of that for toys
with trips, along with their changes, and for small toys that are set by hand. Where sectors leave a
choice of motions, the model accepts any of them, and tests/edges.tests checks that a driver doesn't
stall when nothing holds it. Loose shafts are checked by adding friction to each shaft in turn.
src/against_plain.tests compares angles, strikes, changes, jams and forecasts with a plain machine,
which solves everything at once, forgets nothing and works only in fractions, but shares the solver,
and is told the angles that a hand leaves. tests/forgetting.tests runs machines with room for as few
as two solutions, and tests/memory.tests measures what a machine holds. tests/separate.tests runs
groups alone and side by side, and tests/drives.tests counts the solutions that a scene needs behind
random gearboxes and winders. test/window.sh runs the whole display, and test/drives.sh runs it
through gearboxes and winders. slow/memory.sh, which is run by hand, measures its two long shows.
