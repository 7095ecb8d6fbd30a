# Notes

## Open questions
- **What moves a shaft that the parts leave free?** SPEC.md doesn't say. Every shaft is given the
  same light drag, so the machine makes the motion with the least sum of squared speeds. A shaft
  that nothing pushes stands still, and a differential with two bare outputs splits evenly.
- **Is a locked train a jam if the crank doesn't drive it?** Here it isn't. It stands still, and is
  reported as soon as the crank needs it to move, as when its clutch is engaged.
- **Does "never runs backward" mean against the frame or against the driver?** Here it means both.
  A ratchet has a holding pawl and a driving pawl.
- **Is an intermittent wheel a Geneva drive?** A Geneva wheel's angles in mid-step aren't fractions,
  so here it's a sector gear, which steps at a steady speed. One with the same step and dwell rests
  at the same angles.
- **Can teeth clash as they come into mesh?** Not here. A sector picks its wheel up at whatever
  angle it was left, and a ratchet's teeth are taken to be too fine to matter.
- **Should a choice between motions be reported?** Several wheels on edges, tied by differentials,
  can leave more than one way to move. Lock each output of a differential with a wheel whose idle
  driver is at the end of its teeth, and either could give way. The machine picks a way, which can
  depend on the order that the parts were added in, needn't have the least drag, and may show no
  loose shaft. Reporting it would mean trying every way, which doubles the work for each such wheel.
- **Should bounces that would have ended be chatter?** Here they are, if more than `max_rebounds`
  come ever sooner within one tick. The machine can't tell them from ones that never end.
- **Should a shaft or clutch from another kit be refused?** Here it's taken for this kit's one with
  the same number, with no warning. To tell them apart, the caller would have to name each kit.
- **Should kept solutions be limited?** Here they're kept for the life of the machine, as SPEC.md
  says, so a show that forecasts at every tick keeps growing. The alternative is to drop old ones.

## Rules that must always hold
1. After any number of turns, meshed gears stand in exactly the ratio of their teeth.
2. A ratchet never runs backward, and never falls behind its driver.
3. A train that can't turn is reported, and nothing in it moves. One that can turn is never
   reported.
4. The parts that a jam names conflict by themselves, and none of them is a bystander.
5. An intermittent wheel takes up and lets go exactly at its teeth, even in the middle of a tick.
6. A bell strikes once for each pin that passes, in order. No strike is lost or doubled.
7. The size of a tick, and how ticks are split between calls, never changes what happens.

Chatter is the one exception to rules 3, 4 and 7. It's counted by the tick, and it names the wheels
that bounce. Without that limit, a call could run forever.

## Other rules
- A jam is reported only when the crank tries to go past it. Turning exactly up to one succeeds.
- After a jam in the middle of a tick, later ticks are counted from where the crank stopped.
- If there are several conflicts at once, one is reported. Its parts are in the order they were
  added.
- A driver that stands on the end of its sector goes the way that it's heading. If that would jam,
  and a differential lets it stall or go the other way, it does that instead. It also stalls if
  it's pushed back to the edge from both sides.
- A shaft whose speed is fixed only by a driver that has stalled on the end of its sector is loose.
  One that could only be sped up, by friction on a loose one, isn't listed as loose itself.
- A pin strikes on arrival, so one at angle 0 first strikes after a whole turn. Pins of one bell at
  the same angle are one pin. Bells that strike together come in the order they were added.
- A caller's mistake panics: a shaft or clutch that the kit doesn't have, a gear with no teeth, a
  sector with all of them, fewer than one tick to a turn, a denominator that isn't positive, or a
  division by zero.
