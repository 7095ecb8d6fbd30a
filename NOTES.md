# Notes

## Rules that must always hold
1. After any number of turns, meshed gears stand in exactly the ratio of their teeth.
2. A ratchet never runs backward, and never falls behind its driver.
3. A train that can't turn is reported, and nothing in it moves. One that can turn is never
   reported.
4. The parts that a jam names conflict by themselves, and none of them is a bystander.
5. An intermittent wheel takes up and lets go exactly at its teeth, even in the middle of a tick.
6. A bell strikes once for each pin that the crank brings past it, in order. No strike is lost or
   doubled.
7. The size of a tick, and how ticks are split between calls, never changes what happens.
8. A machine never holds more than `max_solutions` solutions, and as many again while a shaft is
   being set by hand. Its memory levels off, apart from numbers that grow longer, and strikes and
   changes that haven't been taken.
9. What a machine keeps or forgets never changes an angle, a strike, a trip's change, a jam or a
   forecast.
10. A shaft is listed as locked exactly when the parts that count allow it no motion. The parts
    named for it lock it by themselves, and none of them is a bystander. Asking changes nothing.
11. A trip's pin acts exactly at its angle, once each time that the crank brings its shaft forward
    to it. The listed changes are all that trips did, in order, with none lost or doubled.
12. All that arrives at one moment happens together, before the machine decides how to go on: pins,
    strikes and the ends of sectors. If pins both engage and release a clutch, it ends up released.
13. A clutch never slips while it's engaged, whoever engaged it.
14. A shaft that has been set by hand is at exactly the angle asked for, and the crank hasn't moved.
15. Setting a shaft strikes no bell and works no trip. The hand lifts no pawl or rim, and slips no
    tooth. A refusal changes nothing.
16. For as long as the crank turns, a separate group moves exactly as it would alone. Groups are
    separate when no part or trip joins them, other than through the crank or the frame.
17. Wheels and trips that keep bouncing, past the limits in README.md, are reported as chatter, and
    never hang a tick. That's the one exception to rules 3, 4 and 7, since it's counted by the tick
    and names the parts that bounce.

## Other rules
- An intermittent wheel is a sector gear, which steps at a steady speed. It stands in for a Geneva
  drive with the same step and dwell, and rests at the same angles.
- The machine's pick among several motions can depend on the order that a group's parts were added
  in, and needn't have the least drag.
- A part that's on nothing but the crank and the frame, such as a brake on the crank, is in no
  group. Working it makes none pick afresh, and trips that work it aren't joined by it.
- A gear that meshes with one on the frame is locked, and doesn't count as braked.
- A jam is reported only when the crank tries to go past it. Turning exactly up to one succeeds.
- After a jam in the middle of a tick, later ticks are counted from where the crank stopped.
- If there are several conflicts at once, one is reported. Its parts are in the order they were
  added.
- A shaft whose speed is fixed only by a driver that has stalled on an edge is loose. One that could
  only be sped up, by friction on a loose one, isn't listed as loose itself.
- Pins of one bell or trip at the same angle are one pin. Bells that strike together come in the
  order they were added.
- A shaft that's set by hand goes straight from its old angle to the new one, through every whole
  turn between them.
- Setting a shaft to the angle that it has does nothing, and is refused only for the crank and the
  frame. Any other setting that succeeds has the next turn look for its jam afresh.
- A caller's mistake panics: a gear with no teeth, a sector with all of them, fewer than one tick to
  a turn, room for fewer than two solutions, a denominator that isn't positive, or a division by
  zero.
