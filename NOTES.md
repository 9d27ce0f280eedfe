# Notes

## Open questions about the spec
1. **Should a correction come back inside the band?** The spec says that there it "never grows past
   the one last applied", and a zero command there applies none. Read literally, as it is here, that
   leaves every later command uncorrected until the current leaves the band. So from rest, a command
   that's too small to push the current out of the band gets no help. The same goes for a correction
   that was cut short at full duty: it stays short until the current leaves the band.
2. **Is the notch at a zero command wanted?** Inside the band, a zero command gets no correction
   while its neighbors keep the held one. So with a forward correction held, a command just below
   zero writes more than a zero command does. Both rules are the spec's, so both are kept.
3. **What should a cycle write when the sensor gives no reading?** The spec is silent. Writing
   nothing would leave the motor at its old duty, deaf to a command to stop. So the command is
   written uncorrected, and the cycle then reports the fault.
4. **What's the midpoint of an odd period?** There's no exact one. It's taken to be the tick below.
5. **Should a command that changes sign drop the held correction?** The spec holds it inside the
   band, so it's held. But a gentle reversal then stalls there, which is worse than no correction.
   On the demo's motor, going from 10% to -8% settles at -0.04 V, where -0.96 V is wanted and no
   correction gives -0.48 V. Going to -3% even leaves it slightly forward. Dropping the correction
   would break none of the spec's four guarantees, but would no longer be holding the last decision.
6. **Should a zero command be corrected outside the band?** The spec only exempts it inside, so it
   is. If `dead_time` is set too long, the extra voltage can then keep the current outside the band
   for good. The demo's motor stays at 0.07 V with 23 ticks for its true 20, and at 9 V with 400. A
   sensor that's stuck outside the band has a like effect. `stop` isn't affected.
7. **Should the driver have a time limit of its own?** The spec gives none, so it's left to the
   caller. Without one, a sensor that hangs leaves the motor at its last duty for as long.

## Rules that must always hold
1. The timer never gets a compare value below zero or above its period.
2. The assumed direction of the current changes only when the current leaves the band on the other
   side.
3. Inside the band, the correction never grows past the one last applied.
4. A zero command with the current inside the band writes exactly the uncorrected midpoint.
5. Outside the band, the dead time is made up in full and the way that the current flows, as far as
   the period has room. No correction is ever larger than the dead time.
6. Every cycle sends its command to the timer exactly once, even if the sensor timed out, and a
   device's fault is never hidden. But a canceled task can only stop the motor, and can't drive it.
7. The package's own code in a step or a stop never touches the heap, and never panics.

## Other rules
- "The one last applied" is what really reached the compare value, after it was limited to the period.
- A duty is rounded to the nearest tick, and a tie goes toward the midpoint.
- If both devices fail in one cycle, the timer's fault is the one that's reported.
- A reading decides the direction even if that cycle's write fails. A failed read leaves it alone.
