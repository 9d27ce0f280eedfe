#!/usr/bin/env python3
"""Ends each of README.md's programs in each way, with its timer working and with it gone.

However one ends, it has either stopped the motor or said that it couldn't.
"""

import itertools
import signal
import subprocess
import time

from user_program import EXAMPLES, expect, from_readme, new_program

# Holds up the first read or write, whichever the file `cue` names, until the script changes that
# file or sends a signal. Otherwise it's the README's own Board.
HELD_BOARD = """
type HeldBoard {}

fn cue() -> Text { io.read_text("motor/cue", 32) catch _ { "" } }

fn hold(call: Str) {
  if cue() != call { return }
  io.save("motor/cue", "held") catch _ {}
  while cue() == "held" and tasks.sleep(1ms) is :woke {}
  if as_cleanup(cue) == "panic" { panic("a bug in the provider") }
}

HeldBoard is PwmTimer {
  fn write_compare(self, device: Path, compare: u32) -> PwmTimer.write_compare {
    hold("write")
    Board {}.write_compare(device, compare)
  }
}

HeldBoard is CurrentSensor {
  fn read_current(self, device: Path) -> CurrentSensor.read_current {
    hold("read")
    Board {}.read_current(device)
  }
}
"""

SIGNALS = [signal.SIGINT, signal.SIGTERM, signal.SIGHUP]

# The others are a provider's panic, or what the sensor reads from then on: no current, too much for
# the calibration, or a fault.
ENDINGS = [*SIGNALS, "panic", "0", "5000", "not a number"]


def start_as_a_shell_would():
    for number in SIGNALS:
        signal.signal(number, signal.SIG_DFL)


def build(program, function):
    main = EXAMPLES[0].replace("5s, run_motor)", f"5s, {function})") + "\n" + EXAMPLES[1]
    for old, new in [
        (from_readme(r"/sys/class/motor/compare"), "motor/timer/compare"),
        (from_readme(r"/sys/class/motor/current"), "motor/current"),
        (from_readme(r"creep\(edit driver, 1000\)"), "creep(edit driver, 3)"),
        (from_readme(r"count: 100"), "count: 1"),
        ("= Board {}", "= HeldBoard {}"),
    ]:
        main = main.replace(old, new)

    program.write("src/main.stet", main + HELD_BOARD)
    program.run("stet", "build")


def check(program, function, call, ending, is_timer_gone):
    motor = program.folder / "motor"
    cue, sensor, timer = motor / "cue", motor / "current", motor / "timer/compare"
    timer.parent.mkdir(parents=True, exist_ok=True)
    sensor.write_text("0")
    cue.write_text(call)

    with subprocess.Popen(
        ["tmp/main"],
        cwd=program.folder,
        stderr=subprocess.PIPE,
        text=True,
        preexec_fn=start_as_a_shell_would,
    ) as process:
        try:
            deadline = time.monotonic() + 30
            while cue.read_text() != "held":
                expect(time.monotonic() < deadline, f"{function} never began a {call}")
                time.sleep(0.01)

            timer.write_text("600\n")
            if is_timer_gone:
                timer.unlink()
                timer.parent.rmdir()

            if ending in SIGNALS:
                process.send_signal(ending)
            else:
                sensor.write_text(ending)
                (motor / "next").write_text(ending)
                (motor / "next").replace(cue)

            _, errors = process.communicate(timeout=60)
        finally:
            process.kill()

    case = f"{function}, ended by {ending!r} in a {call},"
    if is_timer_gone:
        expect("couldn't write the timer" in errors, f"{case} hid a failed stop: {errors!r}")
        expect(process.returncode != 0, f"{case} exited with 0 after a failed stop")
    else:
        expect(timer.read_text() == "500\n", f"{case} left the motor running")
        expect("couldn't write" not in errors, f"{case} blamed a timer that worked: {errors}")
        if ending in SIGNALS:
            expect(not errors, f"{case} wasn't quiet: {errors}")
            expect(process.returncode == -ending, f"{case} exited with {process.returncode}")


with new_program() as program:
    manifest = (program.folder / "package.stet").read_text()
    program.write("package.stet", manifest.replace("may run nothing", "may edit motor"))
    for function in ["run_motor", "calibrate_motor"]:
        build(program, function)
        for case in itertools.product(["read", "write"], ENDINGS, [False, True]):
            check(program, function, *case)
