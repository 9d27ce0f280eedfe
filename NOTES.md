# Notes

## Rules that must always hold
In every rule, the *current* is exactly the reading less the offset, however extreme either is.
The trim isn't a correction, so an *uncorrected* command still has it. The *midpoint* is half the
period, and never has it.

1. Whatever the trim, the timer never gets a compare value below zero or above its period.
2. The assumed direction of the current changes only when the current leaves the band on the other
   side.
3. Inside the band, the correction never grows past the one last applied.
4. A zero command with the current inside the band writes exactly the midpoint, with no correction
   and no trim.
5. Outside the band, the dead time is made up in full and the way that the current flows, as far as
   the period has room. No correction is ever larger than the dead time.
6. A working timer gets each step's command exactly once, whatever a late sensor answers, unless the
   step was canceled or is over 5 s late. A device's fault is never hidden. A canceled task can only
   stop the motor, and can't drive it, unless Stet hides the cancel behind a deadline. The owner
   accepts that, and README.md says when it happens.
7. The package's own code in a step or a stop never touches the heap, and never panics.
8. Inside the band, a correction never works against the command. One that opposes the assumed
   direction is written exactly uncorrected.
9. Calibrating never drives harder than the test command, and never puts the timer at 0 or at the
   whole period. However it ends, the last value that it sends is the midpoint.
10. Only a calibration that succeeds changes a driver's settings, and nothing changes its period or
    its trim.
11. The package needs no grant but `may use tasks`.
12. With a trim of 0, every value is written just as if there were no such setting.

## Trimming
- A step rounds its command to ticks, adds the trim as far as the period has room, and then corrects
  that value. The correction that's reported and held leaves the trim out.
- An opposing command or a fault doesn't drop the trim. A step with no reading is trimmed even if
  its command is zero, since it has no current for rule 4 to go by.
- A stop and a calibration aren't trimmed. A calibration returns the trim that the driver had.
- A driver or a compensator is refused unless its trim, either way, is less than half of the period.
  If the dead time is too long as well, that's what is reported.

## Slowing and reversing
- A command *opposes* the assumed direction if it's positive and that's reverse, or negative and
  that's forward. That's the command's own sign, whatever the trim.
- Inside the band, such a command always drops the held correction, until the current is next
  outside it. The direction stays as it was.

## Calibrating
- A test command that isn't positive, or that would write 0 or the whole period in either direction,
  is refused with nothing touched. So is a count that isn't from 1 to 1000. If both are wrong, the
  command is reported.
- The five stages are zero, half the test command (rounded toward zero), all of it, minus half and
  minus all. Each writes once, with no correction or trim, and takes twice the count of readings,
  pausing before each. The second half of them are *counted*, and give the stage's exact mean.
- The offset is the first stage's mean, to the nearest milliamp, with a tie toward zero.
- The band is twice the distance from that offset to the first stage's furthest counted reading, or
  the old band if that's wider.
- The dead time is (A×b − B×a) / (2×(b − a)), to the nearest tick, with a tie going down. A is the
  second stage's compare value less the fourth's, and a is the same for their means. B and b are the
  same for the third and fifth stages.
- It ends at once on a failed read or write, a cancel, a deadline, or any reading that's further
  than the limit from the offset: the old offset in the first stage, and the new one afterward.
- After all five stages, it fails with the first of these that applies, by the new offset and band:
  1. Backward: both full commands' mean currents are beyond the band on the wrong side.
  2. Too little current: from zero to half, or from half to full, in either direction, the mean
     current doesn't gain more than the band. "Zero" is the first stage's exact mean.
  3. No fit: the rounded dead time is negative.
- Once begun, it ends as a stop does. If that write fails, its fault replaces any other failure.
- A cancel or a deadline fails it even before the first stage, or during the last reading or the
  closing write. If a read or a stage's write then answers `:canceled` or `:timed_out`, the failure
  is that cancel or deadline, and not the device's fault.
- If a provider's panic or a limit ends an isolated task that's calibrating, the midpoint is still
  written, provided that the ports were provided outside that task.

## Other rules
- "The one last applied" is what really reached the compare value, after it was limited to the period.
  So a correction that was cut short stays short until the current is next outside the band.
- A zero command is corrected outside the band, like any other.
- A duty is rounded to the nearest tick, and a tie goes toward the midpoint. The midpoint of an odd
  period is the tick below.
- If both devices fail in one cycle, the timer's fault is the one that's reported.
- A reading decides the direction even if that cycle's write fails. A failed read leaves it alone.
