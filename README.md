# clockwork
This Stet package lets you test a mechanism before its gears are cut. You connect shafts with gears,
differentials, clutches, ratchets and intermittent wheels, and turn a crank. It tells you each
shaft's angle as an exact fraction, when the bells strike, and which parts are involved in any jam.

Read [Testing a mechanism](#testing-a-mechanism), [Before you cut gears](#before-you-cut-gears) and
[What's proved](#whats-proved-and-whats-only-tested) first. The rest is for reference.

## Testing a mechanism
Add the package to a project with `stet add PATH shop/clockwork`, where PATH is this folder. Then
describe the mechanism in a `Kit`, build a `Machine` from it, and turn the crank.

```stet
import shop/clockwork { Fraction, Kit, Machine, crank, frame }

fn main() {
  var kit = Kit()
  drive = kit.shaft()
  barrel = kit.shaft()
  kit.ratchet("click", driver: crank, wheel: drive)
  kit.chain("chain", drive.gear(12), barrel.gear(42))
  brake = kit.clutch("brake", barrel, frame)
  _ = kit.bell(barrel, pins: [Fraction(1, 4), Fraction(1, 2)])

  var toy = Machine(kit, ticks_per_turn: 360)
  toy.turn(720)
  toy.turn(-90)  // The ratchet slips.
  Console.print("the barrel has made {toy.angle(barrel)} of a turn")
  for strike in toy.take_strikes() { Console.print("ding at {strike.crank_angle}") }

  toy.set_clutch(brake, true)
  toy.turn(1) catch jam { Console.print("{jam}") }
}
```
```text
the barrel has made 4/7 of a turn
ding at 7/8
ding at 7/4
the crank is jammed by click, chain, brake
```
Every kit has a `crank`, and a `frame` that never turns. Angles are in turns, and all start at 0.
The crank moves in ticks, which are equal parts of a turn, but strikes and jams come at their exact
angles, even within a tick. A jam refers to parts by the names that you gave them.

demo/main.stet is a larger toy, with a tune, a nodding bird and a counter. Build it with
`stet build demo/main.stet -o tmp/demo`.

## Before you cut gears
A crank that turns without a jam doesn't show that a toy will work, so make these checks too. The
machine's answers are for the present moment, so ask in each setting of the clutches, and as wheels
come into mesh.

1. **Check that `locked_shafts()` is empty.** A contradictory train stands still, and jams the crank
   only if the crank needs it to move. With three meshes in a ring on one side of a differential,
   the other side just runs at twice the speed, with no jam and no loose shaft.
2. **Check that `forecast(direction).loose_shafts()` is empty.** It lists the shafts that more
   friction would slow down. Where the parts don't fix a shaft's speed, the machine gives every
   shaft the same light drag, and makes the motion with the least sum of squared speeds. So a shaft
   that nothing pushes stands still, and a differential's two bare outputs share evenly. A real
   toy's friction will differ, and the machine has no inertia, backlash or load.
3. **Check for yourself that teeth line up where they engage,** and the dogs of a clutch too. The
   machine doesn't find clashes. An intermittent wheel is picked up at whatever angle it was left, a
   clutch grips at any angle, and a ratchet's teeth are taken to be too fine to matter.
4. **Look for drivers that rest on an edge.** An intermittent wheel's *driver* keeps only a *sector*
   of its teeth, and an *edge* is either end of that sector. While a driver stands on one, the parts
   may allow several motions. The machine picks one without reporting it, and a real toy may make
   another. Even one wheel can hide such a choice, with no shaft listed as loose or locked.

## What's proved, and what's only tested
Every proof here is about the calls that return, or report a jam or a refusal. That a call doesn't
panic or run forever is only tested, and nothing is proved about how long it takes.

### Checked on every call, and proved from there
The search for the shafts' speeds isn't proved. Its answer is checked, and a failed check panics.
- Whenever speeds change, src/gauge.stet checks them against the kit's own parts: all of them after
  a change of clutch or direction, and otherwise those on the shafts that changed.
- A driver may not reach the end of its sector, nor a trip its pin, at a time that has passed.
- A conflict is confirmed by finding forces in its parts that hold the crank, and that cancel. So
  are the parts that lock a shaft, and ratchets that are said to hold each other still.

It's proved that these checks are enough for the rules below, for any kit and any calls, at any
size. src/rules.stet states the first three in terms of a caller's calls.
1. Meshed gears always stand in exactly the ratio of their teeth. So do chains, and a differential's
   carrier stands at the mean of its sides. The frame stays at 0.
2. After a `turn` or a `set_angle`, even one that fails, a ratchet's wheel hasn't gone back or lost
   ground to its driver. The two shafts of a clutch go equally far for as long as it's engaged,
   whoever engaged it, even if that's for part of a tick.
3. If the gearing, ratchets and engaged clutches allow no motion that turns the crank that way,
   `turn` reports a jam, no shaft moves, and no clutch changes.
4. When `turn` reports a `:conflict`, the parts that it names allow no motion that turns the crank
   that way.
5. A `turn` that succeeds moves the crank by exactly its ticks. One that jams stops short of that,
   and the same jam comes back, with nothing moving, if the next call turns the same way. Apart from
   `set_angle`, nothing moves a shaft unless the crank turns.
6. A shaft that's listed as locked can turn neither way, and the parts that `locking_parts` names
   lock it by themselves. That brakes and rims are left out of a lock is only tested.
7. The changes that a `turn` lists are all that it did to the clutches, in order, with none lost or
   doubled. Each has the crank's angle at that moment, and names a trip that works that clutch. That
   pins make the right changes at the right moments is only tested.
8. After a `set_angle` that succeeds, the shaft is at exactly the angle asked for. The call doesn't
   move the crank, change a clutch, or add or drop a strike or a change. Setting the crank or the
   frame is always refused, and a refusal changes nothing.

**How an intermittent wheel moves isn't proved,** whether the crank or the hand turns it. The rules
above hold in a kit that has such wheels, but none of them says that a wheel keeps in step with its
sector, or that its rim holds it. The wheel's speed is checked against the machine's own record of
which sectors are in mesh or on an edge, and rules 4 and 6 trust that record. The record is only
tested.

### Proved outright
- The equations that the kit makes for each part tie its shafts' speeds together as described. Where
  a sector's teeth and a bell's or a trip's pins are placed is only tested.
- Adding, subtracting, multiplying, dividing and comparing fractions give exact answers at any size,
  and so do `floor` and `fractional_part`. Fractions are in their lowest terms, so `==` compares
  values. For long numbers, all that relies on a check in each call that canceling leaves no
  remainder.
- Nothing is rounded as the machine runs. A shaft's angle at a given time is exact, and so is the
  time when it gets to a given angle. A change of speed leaves the angle as it was, and times are
  compared exactly.
- Of the strikes, trips' pins and ends of sectors that the machine has scheduled, it finds the
  earliest, and ordinary ticks stop short of that. Counting those ticks allocates no memory.
- The number that `solutions_kept()` returns never passes `max_solutions`. That it counts all the
  solutions that the machine holds is only tested.

### Only tested
These rules hold in every test, but aren't proved.
- Sectors take up and let go at their teeth, and the size of a tick changes nothing.
- Bells strike and trips act once for each pin, in order. A strike has the right angle, and is kept
  until it's taken. Pins that arrive together act as described, and the right trip is listed.
- The speeds are those of least drag, a driver goes the right way from an edge, and a separate group
  moves as it would alone.
- A train that can turn does, and a jam names no part that it doesn't need. Wheels that keep
  bouncing are reported, with the right names. The proofs allow any `turn` to report chatter.
- A shaft that can be set by hand is, and a refusal names the right parts. The other shafts follow
  with the least drag, and pins and sectors go by the new angles. The proofs allow any setting to be
  refused.
- Forecasts, loose shafts and `to_float` are right. A forecast's speeds are also checked against the
  equations that were solved.
- Every locked shaft is listed, the right parts count toward a lock, and those named for it are all
  needed and come in order.
- Memory levels off, and forgetting solutions changes no answer.

The tests have examples, and try the rules in NOTES.md on random mechanisms with up to about 70
intermittent wheels. They also compare the package with two slower versions of it.

The model in tests/ shares no code with the package. It checks angles, strikes, jams, forecasts and
loose shafts, on up to 40 shafts and on gears of up to 2^41 teeth. It checks locks on up to 9 shafts,
and trips and settings by hand on small toys. Where there's a choice of motions, it accepts any.

The plain machine in src/plain.tests solves everything at once and forgets nothing, and has to give
the same angles, strikes, changes, jams and forecasts. It shares the package's solver, and is told
the angles that a hand leaves.

`stet prove` checks the proofs, and `stet test --scripts` runs the tests, including this page's
examples and whole shows of a large display. Run slow/memory.sh by hand to measure the memory of two
longer shows.

## Reference
### The kit
| Call | What it adds |
|-|-|
| `shaft()` | A shaft. `shaft.gear(teeth)` is a gear that's fixed to it. |
| `mesh(name, a, b)` | Two gears that turn opposite ways. |
| `chain(name, a, b)` | Two gears that turn the same way, as with a chain or an internal gear. |
| `differential(name, left, right, carrier)` | A carrier that turns by the mean of two shafts. |
| `planetary(name, sun, ring, carrier)` | The same, with the mean weighted by teeth. |
| `clutch(name, a, b)` | A clutch, which starts disengaged. One to the frame is a brake. |
| `ratchet(name, driver, wheel)` | A wheel that never goes back, and never lags its driver. With the frame as driver, it's a backstop. |
| `intermittent(name, driver, sector, wheel, dwell)` | A mesh whose driver keeps only a `Sector { first, teeth }`. In between, the wheel is `:locked` (the default) or `:free`. |
| `bell(shaft, pins)` | A bell that's struck as the shaft comes forward to each pin's angle. |
| `trip(name, shaft, clutch, engages_at, releases_at)` | Pins on a shaft that work a clutch or a brake. Either list of angles may be left out. |

**Use a shaft or a clutch only with the kit that made it, and that kit's machines.** One from
another kit is silently taken for this kit's one with the same number, so you'd get answers about
the wrong part. The call panics only if this kit has none with that number.

### The machine
| Call | What it does |
|-|-|
| `Machine(kit, ticks_per_turn)` | Builds a machine from a copy of the kit. |
| `turn(ticks)` | Turns the crank, backward if `ticks` is negative. At a jam it stops on the spot, even within a tick, and fails with a `Jam`. |
| `set_clutch(clutch, is_engaged)` | Engages or releases a clutch. `is_engaged(clutch)` reads it. |
| `set_angle(shaft, angle)` | Turns a shaft by hand to an angle, or fails with a `Refusal`. |
| `angle(shaft)` | Returns the net turns so far. Its `fractional_part()` is where the shaft points, and `to_float()` is for drawing. |
| `take_strikes()` | Returns the strikes since the last call, in order, each with the crank's exact angle. They're kept until you take them. |
| `take_changes()` | The same, for what trips have done. Each `Change` has the `trip`'s name, the `clutch`, whether it `is_engaged` now, and the `crank_angle`. |
| `forecast(direction)` | Returns each shaft's `speed` and the `loose_shafts()`, or fails with the jam that would come at once. Nothing moves. |
| `locked_shafts()` | Returns the shafts that can turn neither way now, whatever the crank does, in the order they were made. Nothing changes. |
| `locking_parts(shaft)` | Returns the names of parts that lock a shaft by themselves, and wouldn't without any one of them, in the order they were added. It's empty if the shaft isn't locked. |
| `solutions_kept()` | Counts the solutions that the machine holds now. |

### Jams and locks
A jam's `cause` is nearly always `:conflict`. Then its `parts` can't turn together, and could
without any one of them. Release a clutch or reverse the crank to go on.

Meshes, chains, differentials, planetaries, ratchets and engaged clutches count toward a lock. So
does an intermittent wheel whose driver is in mesh and not on an edge. A brake and a locking rim
hold on purpose, and don't count. The crank can be locked too, and the frame is never listed. If
several sets of parts lock a shaft, `locking_parts` gives one of them.

### Edges and choices of motion
A driver on an edge goes the way that it's heading. If that would jam, and a differential lets it go
the other way or *stall*, it does that instead. To stall is to stay on the edge while the crank
turns on. A driver also stalls if it's pushed back to the edge from both sides.

Where that leaves a choice of motions, each separate group of shafts picks its own. Two groups are
separate when no part or trip joins them, other than through the crank or the frame. A clutch joins
its shafts even while it's released. For as long as the crank turns, a group moves, and is forecast,
exactly as it would be alone. Groups share only jams, which stop the crank for all, and the counts
toward chatter.

A group picks afresh, and so may change to another of its motions, only when:
- The driver of one of its intermittent wheels comes to an edge.
- One of its clutches is engaged or released, by you or by a trip, even if that's undone at once.
- One of its shafts is moved by hand.
- The crank reverses, or this group jams an attempt to reverse it.

### Trips
Trips let a toy work its own clutches. Here a cam starts a figure in every fourth turn of the crank,
and the figure stops itself after exactly one turn of its own.

```stet
import shop/clockwork { Fraction, Kit, Machine, crank }

fn main() {
  var kit = Kit()
  [fast, figure, cam] = [kit.shaft(), kit.shaft(), kit.shaft()]
  kit.chain("step up", crank.gear(70), fast.gear(30))
  kit.chain("step down", crank.gear(10), cam.gear(40))
  go = kit.clutch("go", fast, figure)
  kit.trip("start", cam, go, engages_at: [Fraction(1, 8)])
  kit.trip("stop", figure, go, releases_at: [Fraction(0)])

  var toy = Machine(kit, ticks_per_turn: 12)
  toy.turn(8 * 12)
  for change in toy.take_changes() { Console.print("{change.trip} at {change.crank_angle}") }
  Console.print("the figure has made {toy.angle(figure)} turns")
}
```
```text
start at 1/2
stop at 13/14
start at 9/2
stop at 69/14
the figure has made 2 turns
```
- A pin acts just when a bell's would strike, as its shaft arrives going forward, even within a
  tick. So one at 0 first acts after a whole turn. Going backward neither works it nor undoes it.
- If a turn ends on a pin, the pin has acted, and forecasts and locks go by the new setting.
- All the pins, strikes and ends of sectors at one moment happen together, so changing over between
  two gears doesn't jam. A clutch that's both engaged and released then ends up released.
- You can still set any clutch, and that stands until the next pin acts on it.
- If the new setting can't turn, the crank stops exactly there, and the clutch stays as the pin left
  it. A conflict or a lock names the clutch, and not the trip.
- `take_changes()` leaves out a pin that changed nothing, and what you set yourself. Changes at one
  moment come in the order their trips were added, and of several that are the same, only the first.

### Setting a shaft by hand
`set_angle` puts a figure in its pose, before the first turn or between any two. The angle is in net
turns, as `angle` gives it, so it may be negative or more than a turn, and needn't fall on a tick.

```stet
import shop/clockwork { Fraction, Kit, Machine, crank }

fn main() {
  var kit = Kit()
  [figure, head] = [kit.shaft(), kit.shaft()]
  go = kit.clutch("go", crank, figure)
  kit.mesh("neck", figure.gear(10), head.gear(20))

  var toy = Machine(kit, ticks_per_turn: 4)
  toy.set_angle(figure, Fraction(1, 3))
  Console.print("the figure is at {toy.angle(figure)}, and its head at {toy.angle(head)}")

  toy.set_clutch(go, true)
  toy.set_angle(head, Fraction(0)) catch refusal { Console.print("{refusal}") }
}
```
```text
the figure is at 1/3, and its head at -1/6
while the crank is held, the shaft is stopped by go, neck
```
- The crank stays where it is, and every clutch stays as it was.
- **What's joined to the shaft moves with it,** as if it were the crank. Gears and engaged clutches
  take their shafts along, a ratchet's driver pushes its wheel, and a sector steps its wheel for all
  the teeth that pass. So setting one shaft can move another that you've already set. Where the
  parts leave a choice, the motion is that of least drag.
- No bell strikes and no trip acts, on any shaft. A pin that a shaft ends on next acts when the
  shaft comes forward to it again. Strikes and changes that you haven't taken are kept.
- From then on, bells, trips, sectors, forecasts, locks and jams all go by the new angles.

If the shaft can't get all the way there, the call fails with a `Refusal`, and nothing changes.

| Refusal | Why |
|-|-|
| `:is_crank`, `:is_frame` | These can never be set, even to the angles that they have. |
| `:conflict(parts)` | With the crank held, these parts stop the shaft, at the start or on the way, and wouldn't without any one of them. They're named in the order they were added. |
| `:chatter(parts)` | These intermittent wheels bounce too often, by the same limits as for the crank. The whole setting counts as one tick. |

The hand lifts no pawl or rim. So a ratchet's wheel can be set forward but never back, and a wheel
that its rim is locking is posed by setting its driver. Release any brake on a figure first, and any
clutch that ties it to the crank. A shaft that's geared to the crank alone can't be moved.

### Chatter
Intermittent wheels and trips that steer each other can bounce without end. The machine then stops
with a jam whose `cause` is `:chatter`. It names the wheels and trips that bounce, in the order they
were added.

A driver bounces when it comes back to the edge that it was last on. A trip bounces when its shaft
goes back and comes to the same pin again, whether or not that changes its clutch, so one whose
shaft only goes forward never chatters. Bounces are counted within one tick. A whole setting by hand
counts as a tick, and the counts start again after it. Passing either of two limits is chatter, even
if the bounces would have ended.

- **A driver or a trip may bounce ever sooner 100 times,** or the `max_rebounds` that you give the
  machine. This count starts again whenever any driver gets to its other edge, or any trip gets to
  another pin or makes a steady swing. A trip's bounce is a steady swing if it takes as long as each
  of its earlier ones in the tick.
- **A driver may bounce 1,000 times in all,** or ten times `max_rebounds` if that's more. This count
  starts again whenever any driver gets to its other edge. A trip starts it again only for a driver
  that it starts, stops or reverses, so a swing that trips make has no limit.

### Speed
An ordinary tick, in which nothing engages and no pin arrives, takes about a nanosecond, and any
number of them can be taken at once. A display of 145 shafts makes 4,000 turns in about 0.3 s. That
is because a mechanism is split into small stages, each of which is solved once for each of its own
combinations. [bench/README.md](bench/README.md) explains that, and has times for each case below.

Shafts that have some freedom, and are driven in several places that aren't geared together, can't
be split up, however many they are. **A gearbox in neutral does that to all that it drives,** and
makes the display's show take minutes. To stop a scene, release a clutch after the gearbox instead.
Such shafts are slower still while wheels among them and before them stand on edges.

Questions about the whole mechanism cost more than turning it. With hundreds of ratchets or
intermittent wheels, one `forecast` or `locking_parts` can take many seconds. Finding a jam, a
refusal or a motion among many wheels on edges is a search, for which no bound is promised.

Every event is followed exactly. So halving a trip's steady swing doubles the time and the list of
changes, and tiny swings of wheels can take many seconds in each tick without being chatter.
`set_angle` goes through every edge that a sector passes. Numbers grow as large as they need to, and
cost more beyond 64 bits. They keep growing if differentials drag scenes that are switched off.

### Memory
A machine keeps at most 10,000 solutions, or the `max_solutions` that you give it, which has to be 2
or more. A fifth of those are for the whole mechanism, as a forecast or a jam needs, and the rest
are for stages. When either share is full, the machine forgets it all, and solves again what it
needs. It also forgets the stages after some 8,000 different settings of the clutches, or as many
new motions that had to be solved whole. Forgetting costs time, and changes no answer.

While `set_angle` runs, it also has a copy of the kit, and up to `max_solutions` more of its own.

So memory levels off, apart from numbers that grow longer, and strikes and changes that you haven't
taken. Where it does depends on the size of the mechanism. The display needs under 500 solutions,
and takes 2 MB for 120,000 turns. With a forecast at every tick, it takes 8 MB for 1,000. Trips that
keep coming to new settings take 8 MB with 70 clutches, and 80 MB with 1,000.
