# Notes

## Open question
**Is it acceptable that one kind of cancel looks like a deadline?** If a step's deadline passes, and
then the first side of a `race`, `all` or `cancel_when` that it runs in is canceled, Stet reports
only the deadline. The step can't tell that from being late, so the two halves of rule 6 clash, and
it writes. Refusing would bring back the fault for every late step. README.md says how to avoid it.

## Rules that must always hold
1. The timer never gets a compare value below zero or above its period.
2. The assumed direction of the current changes only when the current leaves the band on the other
   side.
3. Inside the band, the correction never grows past the one last applied.
4. A zero command with the current inside the band writes exactly the uncorrected midpoint.
5. Outside the band, the dead time is made up in full and the way that the current flows, as far as
   the period has room. No correction is ever larger than the dead time.
6. A working timer gets each step's command exactly once, whatever a late sensor answers, unless the
   step was canceled or is over 5 s late. A device's fault is never hidden. A canceled task can only
   stop the motor, and can't drive it, unless Stet hides the cancel (see above).
7. The package's own code in a step or a stop never touches the heap, and never panics.
8. Inside the band, a command that opposes a driven direction is written exactly uncorrected.

## Reversing
- A command *agrees* with the assumed direction if it's positive and that's forward, or negative and
  that's reverse. It *opposes* it if it has the other sign, and a zero command does neither. The
  direction is the one after that cycle's reading.
- The direction is *driven* once a command has agreed with it. That starts afresh whenever the
  direction is first set or turns, and that cycle's own command counts.
- Inside the band, a command that opposes a driven direction drops the held correction. The
  direction stays as it was, and stays driven. One that isn't driven keeps its correction, since a
  load is taken to be pushing the motor.
- Only a cycle with a reading counts, even if its write fails. A failed read, a stop and
  `drop_correction` don't change whether the direction is driven.

## Other rules
- "The one last applied" is what really reached the compare value, after it was limited to the period.
  So a correction that was cut short stays short until the current is next outside the band.
- A zero command is corrected outside the band, like any other.
- A duty is rounded to the nearest tick, and a tie goes toward the midpoint. The midpoint of an odd
  period is the tick below.
- If both devices fail in one cycle, the timer's fault is the one that's reported.
- A reading decides the direction even if that cycle's write fails. A failed read leaves it alone.
