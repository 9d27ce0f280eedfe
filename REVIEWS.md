# Reviews

## 2027-01-07, after the trim
I tried the package from a program that adds it:
- Generated runs of steps, stops and failed reads, with any period up to 65,536 and any trim and
  dead time that it allows, against a model written from NOTES.md. They agreed.
- Calibrations built from a known dead time, offset and lean, twice in a row, with pauses of 0 s and
  24 h. Each found the dead time.
- Many late steps in a row, nested deadlines, and a cancel together with a broken timer.
- Both of README.md's programs, with a hung sensor, a timer that goes away, and several signals.
- Right and wrong trims on the demo's motor, and on one that's run tick by tick, so it has ripple.

I found one bug, in an example, and none in the package's own code.

### Bug: the calibration example hides that it couldn't stop the motor
- **Input:** Build README.md's `calibrate_motor`, with plain files in motor/ for devices, as
  test/calibration.py does, and `count: 1, pause: 500ms` to leave time. Once the timer holds 600,
  rename motor/ so that writes fail, and at once send SIGINT or SIGTERM.
- **Right answer:** It prints "couldn't write the timer's compare value (failed): check the timer,
  and that the motor has stopped", as it does without the signal. README.md says "If the closing
  write fails, that's what is reported", and `run_motor` does report its fault in the same case.
- **What it did:** It printed nothing and ended by the signal, just as after a clean stop. The timer
  still held 600, so the stalled motor was left at the full test command. `driver.calibrate` itself
  does fail with `:timer(:failed)` here.

### For the owner to decide
These follow the spec, a ticket or the notes, but could hurt a user. The period is 1000, and the
motor is the demo's (12 V, 2 ohms, dead time 20, band 25) unless it says otherwise.

1. **Calibrating takes a bridge's lean for the sensor's offset, with no warning.** The first stage
   isn't trimmed, so a real current flows in it, even if the driver has the right trim. Take a
   perfect sensor, a bridge that leans 3 ticks toward reverse, a trim of 3, and the tick-by-tick
   motor, with 75 mA of ripple either way and a band of 100. It succeeds with an offset of -36.
   Commands of 6%, 0 and -6% then give 0.72 V, 0.15 V and -0.24 V, where an offset of 0 gives 0.72
   V, -0.07 V and -0.72 V. The demo's motor has no real ripple, and gives -3, or -36 with a dead
   time of 2 and a lean of 5. README.md says to calibrate first, and doesn't list this as a limit.
   Should the first stage be trimmed, or should README.md warn of it?
2. **A trim that's a little too large keeps the motor powered at a zero command.** With a lean of 3
   and a trim of 6, a command of 6% and then 0 writes 526 for good (0.07 V). A trim of 25 gives
   0.53 V, and 499, which is accepted, gives 1000. With a trim of 499, a zero command whose read
   fails writes 999. README.md warns of this for the dead time, but not for the trim.
3. **Even the right trim comes and goes at a zero command,** if the lean beats the dead time. With a
   dead time of 2 and a lean and trim of 5, the value keeps moving between 500 and 503. This is the
   open question in NOTES.md.
4. **A small command from rest is never corrected.** 3%, the command in README.md's `creep`, gives
   0.03 V in place of 0.36 V, since the current never leaves the band.
5. **A second driver's stop leaves the first one's correction.** With a trim of 3, (10%, 300) writes
   573, another driver stops the motor with 500, and (10%, 0) then writes 573 and not 553. That
   matters if a program keeps a `stopper`, as README.md's does, and resumes with the same driver.
6. **The motor can be left running.** `kill -9` or SIGUSR1 left 535 in the loop, and 600 in a
   calibration. And a late step at full duty wrote 1000 after a stop from the other side of
   `cancel_when`. README.md names both, and NOTES.md says that the owner accepts the second.
