#!/usr/bin/env python3
"""Ends each of README.md's programs in each way, with its timer working and with it gone.

However one ends, it has either stopped the motor or said that it couldn't.
"""

import itertools
import shutil
import signal

from motor_program import STALLED_MOTOR, finish, new_motor_program, swap_in, wait_for
from user_program import expect

# Holds up the first read or write, whichever the file `cue` names, until the script changes that
# file or sends a signal. Otherwise it's the README's own Board.
HELD_BOARD = """\
type HeldBoard {}

fn cue() -> Text { io.read_text("motor/cue", 32) catch _ { "" } }

fn hold(call: Str) {
  if cue() != call { return }
  io.save("motor/cue", "held") catch _ {}
  while cue() == "held" and tasks.sleep(1ms) is :woke {}
  if as_cleanup(cue) == "panic" { panic("a bug in the provider") }
}

HeldBoard is PwmTimer {
  fn write_compare(self, device: Path, compare: u32) -> PwmTimer.write_compare {
    hold("write")
    Board {}.write_compare(device, compare)
  }
}

HeldBoard is CurrentSensor {
  fn read_current(self, device: Path) -> CurrentSensor.read_current {
    hold("read")
    Board {}.read_current(device)
  }
}
"""

SIGNALS = [signal.SIGINT, signal.SIGTERM, signal.SIGHUP]

# The others are a provider's panic, or what the sensor reads from then on: no current, too much for
# the calibration, or a fault.
ENDINGS = [*SIGNALS, "panic", "0", "5000", "not a number"]

# An edit for each program, so that it soon ends by itself.
SHORT = {
    "run_motor": ("creep(edit driver, 1000)", "creep(edit driver, 3)"),
    "calibrate_motor": ("count: 100", "count: 1"),
}


def end_in_a_call(motor, call, ending, is_timer_gone):
    cue = motor.sensor.with_name("cue")
    cue.write_text(call)
    motor.sensor.write_text("0")
    with motor.running() as process:
        wait_for(cue, "held", f"the program never began a {call}")
        motor.timer.write_text("600\n")
        if is_timer_gone:
            shutil.rmtree(motor.timer.parent)

        if ending in SIGNALS:
            process.send_signal(ending)
        else:
            motor.sensor.write_text(ending)
            swap_in(cue, ending)

        return finish(process)


def end_in_a_pause(motor, number, is_timer_gone):
    motor.sensor.write_text("30")
    with motor.running() as process:
        wait_for(motor.timer, "600\n", "the third stage never started")
        if is_timer_gone:
            shutil.rmtree(motor.timer.parent)

        process.send_signal(number)
        return finish(process)


def judge(motor, function, moment, ending, is_timer_gone, done):
    case = f"{function}, ended by {ending!r} in a {moment}, gave {done}"
    if is_timer_gone:
        expect("couldn't write the timer" in done.stderr, f"a failed stop was hidden: {case}")
        expect(done.returncode != 0, f"it exited with 0 after a failed stop: {case}")
    else:
        motor.expect_stopped(case)
        expect("couldn't write" not in done.stderr, f"a timer that worked was blamed: {case}")

    if ending in SIGNALS:
        expect(not done.stdout, f"it went on after the signal: {case}")
        expect(done.returncode == -ending, f"it didn't end by the signal: {case}")
        if not is_timer_gone:
            expect(not done.stderr, f"a clean stop wasn't quiet: {case}")
        elif function == "calibrate_motor":
            expect("that the motor has stopped" in done.stderr, f"it gave no warning: {case}")


with new_motor_program() as motor:
    held = [("= Board {}", "= HeldBoard {}"), ("fn main()", HELD_BOARD + "\nfn main()")]
    for function, short in SHORT.items():
        motor.build(function, short, *held)
        for case in itertools.product(["read", "write"], ENDINGS, [False, True]):
            judge(motor, function, *case, end_in_a_call(motor, *case))

    # With longer pauses, a calibration that's going well can't end before the signal arrives.
    slow = ("count: 100, pause: 1ms", "count: 1, pause: 500ms")
    motor.build("calibrate_motor", *STALLED_MOTOR, slow)
    for case in itertools.product([signal.SIGINT, signal.SIGTERM], [False, True]):
        judge(motor, "calibrate_motor", "pause", *case, end_in_a_pause(motor, *case))
