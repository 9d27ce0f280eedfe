# Notes

## Rules that must always hold
In every rule, the *current* is exactly the reading less the offset, however extreme either is.
The trim isn't a correction, so an *uncorrected* command still has it. The *midpoint* is half the
period, and never has it.

1. The timer never gets a compare value below zero or above its period.
2. The assumed direction of the current changes only when the current leaves the band on the other
   side.
3. Inside the band, the correction never grows past the one last applied, and never works against
   the command. So a positive command while the direction is reverse, or a negative one while it's
   forward, is written exactly uncorrected.
4. A zero command with the current inside the band writes exactly the midpoint.
5. Outside the band, the dead time is made up in full and the way that the current flows, even for a
   zero command, as far as the period has room. No correction is ever larger than the dead time.
6. A working timer gets each step's command exactly once, whatever a late sensor answers, unless the
   step was canceled or is over 5 s late. A device's fault is never hidden. A canceled task can only
   stop the motor, and can't drive it, unless Stet hides the cancel behind a deadline. The owner
   accepts that, and README.md says when it happens.
7. The package's own code in a step or a stop never touches the heap, and never panics.
8. Calibrating never drives harder than the test command, and never puts the timer at 0 or at the
   whole period. However it ends, the last value that it sends is the midpoint.
9. Only a calibration that succeeds changes a driver's settings, and nothing changes its period or
   its trim.
10. The package needs no grant but `may use tasks`.

## Other rules of a step
- A duty is rounded to the nearest tick, and a tie goes toward the midpoint. The midpoint of an odd
  period is the tick below.
- "The one last applied" is what really reached the compare value, after it was limited to the
  period. So a correction that was cut short stays short until the current is next outside the band.
- A step with no reading is trimmed even if its command is zero, since it has no current for rule 4
  to go by.
- A reading decides the direction even if that cycle's write fails. A failed read leaves it alone.
- If both devices fail in one cycle, the timer's fault is the one that's reported.

## Other rules of a calibration
- Half of the test command is rounded toward zero. Each stage writes once, and its *counted*
  readings give its exact mean.
- The offset is the first stage's mean, to the nearest milliamp, with a tie toward zero.
- The band is twice the distance from that offset to the first stage's furthest counted reading, or
  the old band if that's wider.
- The dead time is (A×b − B×a) / (2×(b − a)), to the nearest tick, with a tie going down. A is the
  second stage's compare value less the fourth's, and a is the same for their means. B and b are the
  same for the third and fifth stages.
- A failed read or write, a cancel, a deadline or a reading that's over the limit ends it at once,
  even if that reading isn't counted.
- `:backward`, `:too_little_current` and `:no_fit` are tried in that order, after all five stages.
  They go by the stages' means, the new offset and band, and the rounded dead time. A gain from zero
  starts at the first stage's exact mean, and both directions have to gain.
- A cancel or a deadline fails it even before the first stage, or during the last reading or the
  closing write. If a read or a stage's write then answers `:canceled` or `:timed_out`, the failure
  is that cancel or deadline, and not the device's fault.
- If a limit ends an isolated task that's calibrating, the midpoint is written just as it is after a
  provider's panic.
