# Reviews

## 2027-01-07, after the trim
I tried the package from a program that adds it:
- Generated runs of steps, stops and failed reads, with any period up to 65,536 and any trim and
  dead time that it allows, against a model written from NOTES.md. They agreed.
- Calibrations built from a known dead time, offset and lean, twice in a row, with pauses of 0 s and
  24 h. Each found the dead time.
- Many late steps in a row, nested deadlines, and a cancel together with a broken timer.
- Both of README.md's programs, with a hung sensor, a timer that goes away, and several signals.
- Right and wrong trims on the demo's motor, and on one that's run tick by tick, so it has ripple.

I found one bug, in an example, and none in the package's own code.

### Bug: the calibration example hides that it couldn't stop the motor
- **Input:** Build README.md's `calibrate_motor`, with plain files in motor/ for devices, as
  test/calibration.py does, and `count: 1, pause: 500ms` to leave time. Once the timer holds 600,
  rename motor/ so that writes fail, and at once send SIGINT or SIGTERM.
- **Right answer:** It prints "couldn't write the timer's compare value (failed): check the timer,
  and that the motor has stopped", as it does without the signal. README.md says "If the closing
  write fails, that's what is reported", and `run_motor` does report its fault in the same case.
- **What it did:** It printed nothing and ended by the signal, just as after a clean stop. The timer
  still held 600, so the stalled motor was left at the full test command. `driver.calibrate` itself
  does fail with `:timer(:failed)` here.

### For the owner to decide
These follow the spec, a ticket or the notes, but could hurt a user. The period is 1000, and the
motor is the demo's (12 V, 2 ohms, dead time 20, band 25) unless it says otherwise.

1. **Calibrating takes a bridge's lean for the sensor's offset, with no warning.** The first stage
   isn't trimmed, so a real current flows in it, even if the driver has the right trim. Take a
   perfect sensor, a bridge that leans 3 ticks toward reverse, a trim of 3, and the tick-by-tick
   motor, with 75 mA of ripple either way and a band of 100. It succeeds with an offset of -36.
   Commands of 6%, 0 and -6% then give 0.72 V, 0.15 V and -0.24 V, where an offset of 0 gives 0.72
   V, -0.07 V and -0.72 V. The demo's motor has no real ripple, and gives -3, or -36 with a dead
   time of 2 and a lean of 5. README.md says to calibrate first, and doesn't list this as a limit.
   Should the first stage be trimmed, or should README.md warn of it?
2. **A trim that's a little too large keeps the motor powered at a zero command.** With a lean of 3
   and a trim of 6, a command of 6% and then 0 writes 526 for good (0.07 V). A trim of 25 gives
   0.53 V, and 499, which is accepted, gives 1000. With a trim of 499, a zero command whose read
   fails writes 999. README.md warns of this for the dead time, but not for the trim.
3. **Even the right trim comes and goes at a zero command,** if the lean beats the dead time. With a
   dead time of 2 and a lean and trim of 5, the value keeps moving between 500 and 503. This is the
   open question in NOTES.md.
4. **A small command from rest is never corrected.** 3%, the command in README.md's `creep`, gives
   0.03 V in place of 0.36 V, since the current never leaves the band.
5. **A second driver's stop leaves the first one's correction.** With a trim of 3, (10%, 300) writes
   573, another driver stops the motor with 500, and (10%, 0) then writes 573 and not 553. That
   matters if a program keeps a `stopper`, as README.md's does, and resumes with the same driver.
6. **The motor can be left running.** `kill -9` or SIGUSR1 left 535 in the loop, and 600 in a
   calibration. And a late step at full duty wrote 1000 after a stop from the other side of
   `cancel_when`. README.md names both, and NOTES.md says that the owner accepts the second.

## 2027-01-07, a second look
I looked where the review above didn't, again from a program that adds the package:
- A motor that turns, with inertia and friction, and steps that come straight after a calibration.
- Calibrating with a noisy, clipped or spiking sensor, and with test commands from 5% to 100%.
- Ending a calibration by a CPU or memory limit, endless recursion, and a panic in the timer, in the
  closing write or in another task. Each left the midpoint.
- The extremes of every setting and reading, and a calibration from a known answer at a period of
  4,294,967,292.
- The fakes, with paths built from data, eight motors at once, `simulate` and 200,000 cycles.
- Releasing README.md's first program, and giving it odd text for a reading.

I found one small bug, in the fakes. The bug above is still open. **Item 7 matters more than
either,** though it follows the owner's rule.

### Bug: the fake timer takes one device for two, with no warning
- **Input:** In a test `with hbridge`, where `n` is 0, make `Driver("pwm{n}", "/dev/adc{n}", …)`
  with a period of 1000. Script a reading of 300, call `PwmTimer.set_broken("pwm0", true)`, step at
  full duty, and ask for `PwmTimer.written("pwm0")`.
- **Right answer:** The step fails with `:timer(:failed)`. Without `set_broken`, `written` returns
  `[1000]`. Both paths name the same file, and README.md says that `set_broken` makes a device's
  writes fail and that `written` returns every value that it accepted.
- **What it did:** The step returned 1000, and `written` returned `[]`. So a test that a motor was
  never driven passes while it's at full power. `written("/sys/class/motor/compare")` also missed a
  write to `"{root}/compare"`, where `root` was `/sys/class/motor/`. `"/dev/pwm{n}"` works.

### For the owner to decide
Each of these follows a ticket, so I don't count it as a bug. The settings and the motor are as
above. I saw 7 to 9 both on the demo's equations and on a bridge that's run tick by tick, and 10 to
12 on the demo's.

7. **Slowing down can stall the motor for good, where no correction would keep it turning.** Let the
   shaft turn: each cycle, add 0.02 V of back-EMF for each amp beyond the 60 mA that friction takes.
   From rest, 6% writes 550 and runs at 0.72 V. But 20% and then 6% ends at 510 and 0.02 V, with the
   shaft stopped and no fault. With a dead time of 0 in the settings, it keeps turning, at 0.24 V.
   Braking reverses the current, which is taken for a load, so the -20 is held. 7% and 8% stall too,
   and 9% doesn't. The demo's "slowing" column can't show this, since its shaft is held still, and
   README.md only warns of the opposite mistake. Should a correction that cancels the command be
   held?
8. **A small forward command stalls in the same way, straight after a calibration.** The last stage
   leaves a reverse current that no step drove. Calibrate at 20%, and at once hold 6%: it stays at
   510 and 0.02 V, while -6% gives -0.72 V. Someone who follows "Calibrate first, and then compare"
   in README.md could take that for a lean. Waiting for the current to die away avoids it.
9. **A test command of 100% can give a dead time that keeps the motor powered at a zero command.**
   That's on a timer that doesn't switch at 0 or at the whole period, and so loses no dead time
   there. With a limit of 8000, it succeeds with 37 in place of 20. After 20%, a zero command then
   stays at 537 and 0.41 V. 99% finds 20. Should 100% be refused, or README.md warn of it?
10. **A sensor that clips gives a wrong dead time, and hides an overcurrent.** With a sensor that
    stops at 800 mA, a test command of 20% and a limit of 900, 960 mA flows and it succeeds with a
    dead time of 9. README.md's limits don't say that the sensor has to read up to the limit.
11. **One bad reading widens the band, and calibrating again doesn't undo it.** A spike of 170 mA in
    the first stage, with a count of 200, succeeds with a band of 338. A clean calibration then
    returns 338 too, so it lasts in the settings that README.md says to save.
12. **One failed read can slow a lightly loaded motor for good.** If friction takes 20 mA, which is
    inside the band, 6% runs at 0.72 V. After one failed read it stays at 0.26 V. README.md says
    that a fault drops the correction until the current is next outside the band, but it never is.
