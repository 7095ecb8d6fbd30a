# Notes

## Open questions
- **What moves a shaft that the parts leave free?** SPEC.md doesn't say. Every shaft is given the
  same light drag, so the machine makes the motion with the least sum of squared speeds. A shaft
  that nothing pushes stands still, and a differential with two bare outputs splits evenly.
- **Is a locked train a jam if the crank doesn't drive it?** Here it isn't. It stands still, and is
  reported as soon as the crank needs it to move, as when its clutch is engaged.
- **Does "never runs backward" mean against the frame or against the driver?** Here it means both.
  A ratchet has a holding pawl and a driving pawl.

## Rules that must always hold
1. After any number of turns, meshed gears stand in exactly the ratio of their teeth.
2. A ratchet never runs backward, and never falls behind its driver.
3. A train that can't turn is reported, and nothing in it moves. One that can turn is never
   reported.
4. The parts that a jam names conflict by themselves, and none of them is a bystander.
5. An intermittent wheel takes up and lets go exactly at its teeth, even in the middle of a tick.
6. A bell strikes once for each pin that passes, in order. No strike is lost or doubled.
7. The size of a tick, and how ticks are split between calls, never changes what happens.

Chatter is the one exception to rules 3, 4 and 7. It's counted by the tick, and it names the wheels
that bounce. Without that limit, a call could run forever.
