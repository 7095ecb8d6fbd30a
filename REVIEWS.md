# Reviews

## 2027-01-07, of b88b345 (issue 23)
One bug was found, which is about time. No wrong angle, lost strike or panic was seen.

### Bug: minutes to find a motion, when wheels drive their own sectors from an edge
**Input.** A counter of 20 digits, which stands at zero. Its top digit is set back by one figure.
```stet
var kit = Kit()
var digit = kit.shaft()
for n in 1..20 {
  [pinion, next] = [kit.shaft(), kit.shaft()]
  kit.intermittent("carry {n}", digit.gear(20), Sector { first: 18, teeth: 2 }, pinion.gear(20))
  kit.mesh("mesh {n}", pinion.gear(20), next.gear(20))
  digit = next
}

var toy = Machine(kit, ticks_per_turn: 360)
toy.set_angle(digit, Fraction(-1, 10))
```
**Right answer.** Every digit is at -1/10, in well under a second. There's only one possible motion,
and no edge is passed on the way. Setting the lowest digit to -1/10 gives those same angles in under
10 ms. So does the call above, if the lowest digit is first set to -1/1000.

**What it did.** It gave the right angles after 58 s. Each digit doubles the time, so 10 take 0.03 s,
16 take 3 s, and 22 take 261 s. Short counters do it too, if one knob is chained 20 to 20 to all
their top digits and is set to -1/10. Two of 10 digits took 32 s, and three of 8 took 247 s.

It needs neither a counter nor the hand. Give each of 20 idle cams the part
`intermittent(name, cam.gear(20), Sector { first: 0, teeth: 5 }, bar.gear(20))`, with one bar for
all, and put a clutch between the crank and the bar.

| Call, on a new machine with 360 ticks to a turn | Time |
|-|-|
| `set_angle(bar, Fraction(-1, 8))` | 107 s |
| `turn(-45)`, with the clutch engaged | 111 s |
| `forecast(:backward)`, with the clutch engaged | 105 s |
| With 22 cams, setting the first cam to 1/8 | 226 s |
| With 22 cams and `first: -1`, setting the bar to -1/8 | under 10 ms |

All of those succeed, with the right answers. README.md's warnings are of far less: 3 s for a wheel
that runs the whole display, and 30 s for a forecast with 300 wheels. It promises no bound only for
finding a jam among wheels that differentials add up, and here there's no jam and no differential.

### For the owner to decide
These follow README.md or NOTES.md, or look deliberate, but could hurt a user.
1. **Many figures can't be posed at all.** A figure that's meshed to the crank is always refused. So
   is a wheel whose sector is on the crank and whose rim is locking it. A ratchet's wheel that's set
   too far, as to 1/2 in place of 1/4, can't be brought back. This is the open question in NOTES.md.
2. **One setting can undo another, with no warning.** On a bare differential, set the left side to
   1/2 and then the right side to 1/2. The left is now at 19/50. That number comes from the rule of
   equal drag, and the hand has nothing like `loose_shafts()` to say so.
3. **One wheel on an edge can hide a choice.** README.md and NOTES.md warn only of several. Make the
   crank a differential's carrier. Make its left side a locking wheel of 20 teeth, whose idle driver
   has 20 and `Sector { first: -5, teeth: 5 }`. The left stands still, the right runs at 2, and
   nothing is loose or locked. Yet a brake on the right stops it, and the left then runs at 2. So
   more friction would slow the right side, and the motion that was picked hasn't the least drag.
4. **Posing a counter takes as long as cranking it there.** Its higher digits are refused while
   their rims lock them, so the lowest has to go through every turn. Setting 8 digits to all nines
   took 4 s, and 9 digits took 47 s.
5. **A shaft from another kit can now move a part,** as well as give a wrong reading. `set_angle`
   accepted one, and set this kit's shaft with the same number.
6. **A small nudge can make a kit without trips very slow.** Two random webs of sectors and
   differentials were turned by single ticks, and then turned or set by part of a turn. The time
   grew with the ticks to a turn, from 0.02 s at 360 to 2 and 4 s at 2^20, and over 40 s at 2^50,
   with no chatter. It looks like a steady swing, which README.md warns of only for trips.

### What was tried
All of this was done through a caller that isn't committed.
- 29,000 random toys of up to 8 shafts, against a new model in exact fractions, for about 500,000
  turns, settings and changes of clutch. They had trips, bells, gears of up to 2^63 teeth, and parts
  on the frame or twice on one shaft. Angles, strikes, changes and the parts named were compared, up
  to the first chatter or choice of motions. 74 runs differed. In those that were looked at, the
  machine kept a driver on an edge where less drag would move it, as in 3 above.
- 43,000 toys of up to 14 shafts, run again with another size of tick and room for two solutions,
  and again with forecasts and locks asked for before each call. No answer changed, apart from
  chatter. 123 ran out of time, all of them among the toys with the largest gears.
- 131,000 webs of up to 40 shafts, with their sectors on edges. Each forecast matched the next tick.
- Settings by hand in a copy of the display, 3,000 settings to angles with 62-bit denominators,
  turns by the largest and smallest Int, and `to_float` of 80,000 fractions, half of them near ties.
