#!/usr/bin/env python3
"""Checks that a read past the end of the fake sensor's script fails a user's test.

A test can't check this from inside, since a panic in a shared fake ends its whole run.
"""

from user_program import expect, new_program

# This loop ignores every fault and reading, so nothing but the fake can fail its tests.
TESTS = """\
import lab/hbridge { CurrentSensor, Driver, Settings }
import tasks

fn run_cycles(cycles: Int) {
  var driver = Driver("/dev/pwm0", "/dev/adc0", Settings { period: 1000, dead_time: 20, band: 25 })
  for _ in 0..cycles { _ = driver.step(0) catch _ {} }
}

test "a control loop" with hbridge {
  CurrentSensor.script("/dev/adc1", [5, 6, 7])
  SCRIPT
  RUN
  expect CurrentSensor.unread("/dev/adc0") == 0
}
"""

READINGS = 'CurrentSensor.script("/dev/adc0", [80, -80])'
FAILURE = 'CurrentSensor.script_failure("/dev/adc0")'
DIRECTLY = "run_cycles(CYCLES)"
IN_A_TASK = "_ = tasks.all(() => run_cycles(CYCLES), () => tasks.sleep(1ms))"
ISOLATED = "tasks.isolated(() => run_cycles(CYCLES)) catch _ {}"

# Each has a script, the number of its entries, and a way to run the loop.
CASES = [
    (READINGS, 2, DIRECTLY),
    (FAILURE, 1, DIRECTLY),
    ("", 0, DIRECTLY),  # Only another device has a script.
    (READINGS, 2, IN_A_TASK),
    (READINGS, 2, ISOLATED),
]

with new_program() as program:
    for script, entries, run in CASES:
        tests = TESTS.replace("SCRIPT", script).replace("RUN", run)

        program.write("src/main.tests", tests.replace("CYCLES", str(entries)))
        report = program.run("stet", "test")
        expect("1 test passed" in report, f"{report}a test that stays in its script didn't pass")

        program.write("src/main.tests", tests.replace("CYCLES", str(entries + 1)))
        report = program.run("stet", "test", code=1)
        expect(
            "the fake sensor has no reading scripted" in report and "/dev/adc0" in report,
            f"{report}the test failed, but didn't say which sensor had run out",
        )
