# Reviews

## 2027-01-07, of b88b345 (issue 23)
One bug was found, which is about time. No wrong angle, lost strike or panic was seen.

### Bug: minutes to find a motion, when wheels drive their own sectors from an edge
**Input.** A counter of 20 digits, which stands at zero. Its top digit is set back by one figure.
```stet
var kit = Kit()
var digit = kit.shaft()
for n in 1..20 {
  [pinion, next] = [kit.shaft(), kit.shaft()]
  kit.intermittent("carry {n}", digit.gear(20), Sector { first: 18, teeth: 2 }, pinion.gear(20))
  kit.mesh("mesh {n}", pinion.gear(20), next.gear(20))
  digit = next
}

var toy = Machine(kit, ticks_per_turn: 360)
toy.set_angle(digit, Fraction(-1, 10))
```
**Right answer.** Every digit is at -1/10, in well under a second. There's only one possible motion,
and no edge is passed on the way. Setting the lowest digit to -1/10 gives those same angles in under
10 ms. So does the call above, if the lowest digit is first set to -1/1000.

**What it did.** It gave the right angles after 58 s. Each digit doubles the time, so 10 take 0.03 s,
16 take 3 s, and 22 take 261 s. Short counters do it too, if one knob is chained 20 to 20 to all
their top digits and is set to -1/10. Two of 10 digits took 32 s, and three of 8 took 247 s.

It needs neither a counter nor the hand. Give each of 20 idle cams the part
`intermittent(name, cam.gear(20), Sector { first: 0, teeth: 5 }, bar.gear(20))`, with one bar for
all, and put a clutch between the crank and the bar.

| Call, on a new machine with 360 ticks to a turn | Time |
|-|-|
| `set_angle(bar, Fraction(-1, 8))` | 107 s |
| `turn(-45)`, with the clutch engaged | 111 s |
| `forecast(:backward)`, with the clutch engaged | 105 s |
| With 22 cams, setting the first cam to 1/8 | 226 s |
| With 22 cams and `first: -1`, setting the bar to -1/8 | under 10 ms |

All of those succeed, with the right answers. README.md's warnings are of far less: 3 s for a wheel
that runs the whole display, and 30 s for a forecast with 300 wheels. It promises no bound only for
finding a jam among wheels that differentials add up, and here there's no jam and no differential.

### For the owner to decide
These follow README.md or NOTES.md, or look deliberate, but could hurt a user.
1. **Many figures can't be posed at all.** A figure that's meshed to the crank is always refused. So
   is a wheel whose sector is on the crank and whose rim is locking it. A ratchet's wheel that's set
   too far, as to 1/2 in place of 1/4, can't be brought back. This is the open question in NOTES.md.
2. **One setting can undo another, with no warning.** On a bare differential, set the left side to
   1/2 and then the right side to 1/2. The left is now at 19/50. That number comes from the rule of
   equal drag, and the hand has nothing like `loose_shafts()` to say so.
3. **One wheel on an edge can hide a choice.** README.md and NOTES.md warn only of several. Make the
   crank a differential's carrier. Make its left side a locking wheel of 20 teeth, whose idle driver
   has 20 and `Sector { first: -5, teeth: 5 }`. The left stands still, the right runs at 2, and
   nothing is loose or locked. Yet a brake on the right stops it, and the left then runs at 2. So
   more friction would slow the right side, and the motion that was picked hasn't the least drag.
4. **Posing a counter takes as long as cranking it there.** Its higher digits are refused while
   their rims lock them, so the lowest has to go through every turn. Setting 8 digits to all nines
   took 4 s, and 9 digits took 47 s.
5. **A shaft from another kit can now move a part,** as well as give a wrong reading. `set_angle`
   accepted one, and set this kit's shaft with the same number.
6. **A small nudge can make a kit without trips very slow.** Two random webs of sectors and
   differentials were turned by single ticks, and then turned or set by part of a turn. The time
   grew with the ticks to a turn, from 0.02 s at 360 to 2 and 4 s at 2^20, and over 40 s at 2^50,
   with no chatter. It looks like a steady swing, which README.md warns of only for trips.

### What was tried
All of this was done through a caller that isn't committed.
- 29,000 random toys of up to 8 shafts, against a new model in exact fractions, for about 500,000
  turns, settings and changes of clutch. They had trips, bells, gears of up to 2^63 teeth, and parts
  on the frame or twice on one shaft. Angles, strikes, changes and the parts named were compared, up
  to the first chatter or choice of motions. 74 runs differed. In those that were looked at, the
  machine kept a driver on an edge where less drag would move it, as in 3 above.
- 43,000 toys of up to 14 shafts, run again with another size of tick and room for two solutions,
  and again with forecasts and locks asked for before each call. No answer changed, apart from
  chatter. 123 ran out of time, all of them among the toys with the largest gears.
- 131,000 webs of up to 40 shafts, with their sectors on edges. Each forecast matched the next tick.
- Settings by hand in a copy of the display, 3,000 settings to angles with 62-bit denominators,
  turns by the largest and smallest Int, and `to_float` of 80,000 fractions, half of them near ties.

## 2027-01-07, of 7e9c918 (issue 26)
Three more bugs were found. The first is the one that a real toy is likeliest to meet, and the other
two were rare among random toys. No panic was seen. The code hasn't changed since the review above.

### Bug 1: a gearbox with a brake band makes all that it drives 400 times slower
**Input.** In bench/display.stet, make `output` the main ratchet's driver, in place of the crank.
Leave these shafts out of those that are drawn, engage `band` at the start, and run
bench/window.stet for its 4,000 turns.
```stet
[ring, arm, output] = [kit.shaft(), kit.shaft(), kit.shaft()]
kit.planetary("gearbox", crank.gear(20), ring.gear(40), arm)
band = kit.clutch("band", ring, frame)
kit.chain("step up", arm.gear(60), output.gear(20))
```
**Right answer.** The usual show, in about 0.3 s, since `output` turns exactly as the crank does.

**What it did.** It gave the usual angles, strikes and jams, but took minutes.

| Gearbox, always 1 to 1 overall | Time |
|-|-|
| With `frame.gear(40)` as the ring, and no band | 0.3 s |
| As above | 134 s |
| With a ring of 30, and `mesh("back", arm.gear(10), ring.gear(30))` in place of the band | 113 s |

README.md warns of such a cost for shafts that "are driven in several places and have some freedom".
These are driven in one place, and have none. A band on the ring is a usual way to work a planetary.

### Bug 2: backing out of chatter, one tick never returns
**Input.** This has no trips, ordinary gears and the default limits.
```stet
var kit = Kit()
s = List.filled_by(10, _ => kit.shaft())
kit.planetary("p", crank.gear(10), s[1].gear(20), s[0])
for (left, right, carrier) in [(3, 2, 1), (5, 3, 4), (2, 6, 7), (8, 1, 0), (9, 5, 8)] {
  kit.differential("d{carrier}", s[left], s[right], s[carrier])
}
kit.intermittent("a", s[7].gear(20), Sector { first: 1, teeth: 14 }, s[9].gear(20), :free)
kit.intermittent("b", s[4].gear(20), Sector { first: 18, teeth: 15 }, s[8].gear(10), :free)
kit.intermittent("c", s[7].gear(30), Sector { first: 19, teeth: 8 }, s[3].gear(40), :free)
kit.intermittent("e", s[0].gear(10), Sector { first: 1, teeth: 3 }, s[4].gear(40), :free)

var toy = Machine(kit, ticks_per_turn: 360)
toy.turn(4 * 360) catch jam { Log.line("{jam}") }  // This is chatter in c and e.
for _ in 0..3 * 360 { toy.turn(-1) }
```
**Right answer.** Each tick succeeds or reports a jam, within seconds. README.md says to reverse the
crank to go on from a jam, and NOTES.md says that chatter has a limit so that a call can't run
forever. The ticket and README.md excuse only a trip's steady swing.

**What it did.** The 925th tick backward hadn't returned when the run was stopped, after 9 minutes.
With a `max_rebounds` of 2, 10, 12, 14 and 16, the run takes 0.1, 4, 11, 30 and 69 s. At that rate,
the default of 100 would never end in practice. It may be akin to item 6 above, but that took
2^20 ticks to a turn or more.

### Bug 3: touching a shaft that's joined to nothing makes the rest of a toy jam
**Input.**
```stet
var kit = Kit()
[side, carrier, spare] = [kit.shaft(), kit.shaft(), kit.shaft()]
kit.differential("sum", crank, side, carrier)
kit.intermittent("a", side.gear(20), Sector { first: 10, teeth: 10 }, crank.gear(40), :free)
kit.intermittent("b", carrier.gear(20), Sector { first: 15, teeth: 5 }, side.gear(20), :free)

var toy = Machine(kit, ticks_per_turn: 360)
toy.turn(18)
toy.set_angle(spare, Fraction(1, 4))
toy.turn(342)
```
**Right answer.** The same as without the `set_angle`, since no part is on `spare`. Then the turn
succeeds, with the crank at 1, `side` at 0 and `carrier` at 1/2.

**What it did.** The setting reversed the carrier, from a speed of 1/2 to -1/2, and started `side`
at -2. The crank then stopped at 1/10, "jammed by sum, a, b". Just before that turn, nothing was
listed as loose or locked. Either of these, in place of the setting, gives the same jam:
- Engaging a brake on `spare`, and releasing it at once.
- Having the crank step `spare` by `Sector { first: 1, teeth: 2 }`, 20 teeth to 20. With `first: 5`
  there's no jam, but `side` ends at -3/5 and `carrier` at 1/5.

The parts allow both motions, and NOTES.md lets the machine pick one by the order of the parts. It
doesn't say that the machine may change its pick partway, at a moment that's set by an unrelated
figure. So a scene that passed its test can jam once a counter is added or another figure is posed.

### For the owner to decide
These follow README.md or NOTES.md, but could hurt a user.
1. **A two-way winder can be as slow as bug 1.** Give the display a second ratchet, from a shaft
   that's meshed to the crank, so that it runs whichever way it's cranked. If that ratchet's wheel
   is the main shaft, the show takes 0.5 s. If it's a shaft that's chained 1 to 1 to the main shaft,
   the same answers take 126 s. README.md's warning covers this, but its example is far less usual.
2. **Naming a jam among differentials slows steeply.** Put 24 adders in a row, each a differential
   of a shaft and a wheel that it steps from an edge, and brake the last. Trying the crank both ways
   took 2 s, where README.md gives 0.1 s for 24 wheels. It promises no bound.

### What was tried
All of this was done through callers that aren't committed, one of which used `stet add`.
- Locks, jams and loose shafts in 80,000 states of 10,000 random toys, against a new exact test of
  what can move. Every list of locked shafts was complete. All 85,000 locks and 55,000 forecast jams
  named parts that hold by themselves, in order and with no bystander. Loose shafts matched, except
  that some were left out while a driver stood on an edge, as in item 3 above.
- 120,000 toys, run with and without an unrelated counter on the crank. In 39 the motion or the
  outcome changed, which led to bug 3. The counter can also change which of several jams is named.
- 630,000 webs of differentials and sectors, for up to ten turns at a time in either direction.
  About 400 chattered, and four took over 4 s. One is bug 2, one had very long numbers, and
  two seemed to make tiny steady swings, as in item 6 above but at 360 ticks to a turn.
- Rows and fans of up to 48 of 18 common units, timed for turns, forecasts, jams, locks, settings
  and refusals. The bug in the review above showed again.
- Five ways to drive the display, the demo, and slow/memory.sh, which passed at 2 and 8 MB.
