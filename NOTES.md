# Notes

## Open questions
None.

## Rules that must always hold
1. After any number of turns, meshed gears stand in exactly the ratio of their teeth.
2. A ratchet never runs backward, and never falls behind its driver.
3. A train that can't turn is reported, and nothing in it moves. One that can turn is never
   reported.
4. The parts that a jam names conflict by themselves, and none of them is a bystander.
5. An intermittent wheel takes up and lets go exactly at its teeth, even in the middle of a tick.
6. A bell strikes once for each pin that the crank brings past it, in order. No strike is lost or
   doubled.
7. The size of a tick, and how ticks are split between calls, never changes what happens.
8. A machine never holds more than `max_solutions` solutions, and as many again while a shaft is
   being set by hand. Its memory levels off, apart from numbers that grow longer, and strikes and
   changes that haven't been taken.
9. What a machine keeps or forgets never changes an angle, a strike, a trip's change, a jam or a
   forecast.
10. A shaft is listed as locked exactly when the parts that count allow it no motion. The parts
    named for it lock it by themselves, and none of them is a bystander. Asking changes nothing.
11. A trip's pin acts exactly at its angle, once each time that the crank brings its shaft forward
    to it. The listed changes are all that trips did, in order, with none lost or doubled.
12. All that arrives at one moment happens together, before the machine decides how to go on: pins,
    strikes and the ends of sectors. If pins both engage and release a clutch, it ends up released.
13. A clutch never slips while it's engaged, whoever engaged it.
14. A shaft that has been set by hand is at exactly the angle asked for, and the crank hasn't moved.
15. Setting a shaft strikes no bell and works no trip. The hand lifts no pawl or rim, and slips no
    tooth. A refusal changes nothing.
16. For as long as the crank turns, a separate group moves exactly as it would alone. Groups are
    separate when no part or trip joins them, other than through the crank or the frame.
17. Intermittent wheels that keep bouncing are reported as chatter, and never hang a tick.

Chatter is the one exception to rules 3, 4 and 7. It's counted by the tick, and it names the wheels
and trips that bounce, in the order they were added. Without that limit, a call could run forever.

## Other rules
- Where the parts leave shafts free, each has the same light drag, so the machine makes the motion
  with the least sum of squared speeds. A shaft that nothing pushes stands still, and a differential
  with two bare outputs splits evenly.
- A ratchet has both a holding pawl and a driving pawl, so its wheel goes back neither against the
  frame nor against its driver.
- Teeth never clash. A sector picks its wheel up at whatever angle it was left, a clutch grips at
  any angle, and a ratchet's teeth are taken to be too fine to matter.
- An intermittent wheel is a sector gear, which steps at a steady speed. It stands in for a Geneva
  drive with the same step and dwell, and rests at the same angles.
- The machine's pick among several motions can depend on the order that a group's parts were added
  in, and needn't have the least drag.
- A part that's on nothing but the crank and the frame, such as a brake on the crank, is in no
  group. Working it makes none pick afresh, and trips that work it aren't joined by it.
- More than `max_rebounds` bounces that come ever sooner within one tick are chatter, even if they
  would have ended. So are too many steady ones, by the limit in README.md.
- A trip bounces when its shaft goes back and then comes to the same pin again, whether or not that
  changes its clutch. So one whose shaft only goes forward never does. A return that takes as long
  as each of its earlier ones in the tick is a steady swing, and starts every count of ever sooner
  bounces again. It hides no wheel's returns, unless the trip starts, stops or reverses that driver.
- A shaft or clutch from another kit is taken for this kit's one with the same number.
- A locked train is a jam only when the crank needs it to move. Until then it stands still, the
  crank turns, and `locked_shafts()` is what reports it.
- A gear that meshes with one on the frame is locked. Only a clutch to the frame is a brake.
- A jam is reported only when the crank tries to go past it. Turning exactly up to one succeeds.
- After a jam in the middle of a tick, later ticks are counted from where the crank stopped.
- If there are several conflicts at once, one is reported. Its parts are in the order they were
  added.
- A driver that stands on the end of its sector goes the way that it's heading. If that would jam,
  and a differential lets it stall or go the other way, it does that instead. It also stalls if
  it's pushed back to the edge from both sides.
- A shaft whose speed is fixed only by a driver that has stalled on the end of its sector is loose.
  One that could only be sped up, by friction on a loose one, isn't listed as loose itself.
- A pin strikes or acts on arrival, so one at angle 0 first does after a whole turn. Pins of one
  bell or trip at the same angle are one pin, and a trip's releases if any of them does. Bells that
  strike together come in the order they were added.
- A shaft that's set by hand goes straight from its old angle to the new one, through every whole
  turn between them. The other shafts move as if it were the crank, and the crank were the frame.
- Setting a shaft to the angle that it has does nothing, and is refused only for the crank and the
  frame. Any other setting that succeeds has the next turn look for its jam afresh.
- For chatter, a whole setting by hand counts as one tick. The count then starts again.
- A caller's mistake panics: a shaft or clutch that the kit doesn't have, a gear with no teeth, a
  sector with all of them, fewer than one tick to a turn, room for fewer than two solutions, a
  denominator that isn't positive, or a division by zero.
