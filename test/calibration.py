#!/usr/bin/env python3
"""Builds and runs README.md's calibration, with plain files for devices."""

import signal
import subprocess
import time

from user_program import EXAMPLES, expect, from_readme, new_program

devices = from_readme(r"`may edit (\S+)`")
main = EXAMPLES[0].replace("5s, run_motor)", "5s, calibrate_motor)") + "\n" + EXAMPLES[1]

# The sensor's file now holds only its offset, and the motor's current is added to that.
main = main.replace(devices, "motor")
main = main.replace(":milliamps(current)", ":milliamps(current + flowing())")
main += """
// A stalled motor with a dead time of 17 ticks, which draws 12 mA for each tick beyond that.
fn flowing() -> Int {
  compare = io.read_text("motor/compare", 32).trim().to_int() catch _ { none }
  ticks = (compare else return 0) - 500
  12 * ticks.sign() * max(ticks.abs() - 17, 0)
}
"""

with new_program() as program:
    manifest = (program.folder / "package.stet").read_text()
    program.write("package.stet", manifest.replace("may run nothing", "may edit motor"))
    (program.folder / "motor").mkdir()
    timer, sensor = program.folder / "motor/compare", program.folder / "motor/current"

    def build(old="", new=""):
        expect(old in main, f"the example no longer says {old}")
        program.write("src/main.stet", main.replace(old, new))
        program.run("stet", "build")

    def check(offset, code, wanted):
        sensor.write_text(f"{offset}\n")
        timer.write_text("")
        report = program.run("tmp/main", code=code)
        expect(wanted in report, f"{report}it didn't print {wanted}")
        expect(timer.read_text() == "500\n", f"{report}the timer was left at {timer.read_text()}")

    build()
    check(30, 0, "period: 1000, dead_time: 17, band: 25, offset: 30")
    check(2001, 1, "the current went over the limit")

    build("count: 100, pause: 1ms", "count: 1000, pause: 0s")
    check(-30, 0, "period: 1000, dead_time: 17, band: 25, offset: -30")

    build("  12 * ticks", '  if ticks == 100 { panic("a bug in the provider") }\n  12 * ticks')
    check(30, 1, "a bug in the provider")

    # With longer pauses, it can't end by itself before the signal arrives.
    build("count: 100, pause: 1ms", "count: 1, pause: 500ms")

    def interrupt(number, meanwhile=lambda: None):
        """Sends the signal once the timer holds 600, and returns what the program then logs."""
        timer.write_text("")
        with subprocess.Popen(
            ["tmp/main"],
            cwd=program.folder,
            stdout=subprocess.PIPE,
            stderr=subprocess.PIPE,
            text=True,
            preexec_fn=lambda: signal.signal(number, signal.SIG_DFL),
        ) as process:
            try:
                deadline = time.monotonic() + 30
                while timer.read_text() != "600\n":
                    expect(time.monotonic() < deadline, "the third stage never started")
                    time.sleep(0.01)
                meanwhile()
                process.send_signal(number)
                printed, errors = process.communicate(timeout=60)
            finally:
                process.kill()

        expect(not printed, f"the calibration went on after {number.name}: {printed}")
        expect(process.returncode == -number, f"it ended with {process.returncode}: {errors}")
        return errors

    for number in [signal.SIGINT, signal.SIGTERM]:
        errors = interrupt(number)
        expect(not errors, f"{number.name} was reported as a fault: {errors}")
        expect(timer.read_text() == "500\n", f"{number.name} left the motor running")

        gone = program.folder / "gone"
        errors = interrupt(number, lambda: timer.parent.rename(gone))
        gone.rename(timer.parent)
        expect(
            "couldn't write the timer" in errors and "that the motor has stopped" in errors,
            f"{number.name} left the timer at {timer.read_text().strip()}, and it said {errors!r}",
        )
