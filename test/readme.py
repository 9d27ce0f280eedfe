#!/usr/bin/env python3
"""Builds, tests and runs README.md's examples, in a program that adds the package."""

import os
import re
import signal

from motor_program import ENDING_SIGNALS, finish, new_motor_program, swap_in, wait_for
from user_program import EXAMPLES, edited, example, expect, from_readme, new_program

# calibration.py tries the calibration.
expect(len(EXAMPLES) == 4, f"README.md has {len(EXAMPLES)} examples, and the scripts try four")

STEP = "driver.step(30_000)"

# The examples are used exactly as they're printed.
with new_program() as program:
    program.write("src/main.stet", example("PretendBoard"))
    printed = program.run(*from_readme(r"`(stet run .*?)`").split())
    shown = from_readme(r"^```text\n([^`]*)```$")
    expect(printed == shown, f"{printed}isn't what README.md shows for its first example")

    program.allow_editing(from_readme(r"`may edit (\S+)`"))
    program.write("src/main.stet", example("fn run_motor"))
    program.write("src/main.tests", example("with hbridge"))
    program.run("stet", "prove")
    report = program.run("stet", "test")
    expect(re.search(r"\b1 test passed", report), f"{report}the example's test wasn't run")
    program.run("stet", "build")

with new_motor_program() as motor:
    motor.build("run_motor")
    motor.sensor.write_text("80\n")
    motor.check(0)
    motor.sensor.write_text("not a number\n")
    motor.check(1, "couldn't read the motor's current")

    # The README's time limit gets the command past a sensor that hangs, as an empty pipe does.
    limit = from_readme(r"`(tasks.limit_waits.*?)`")
    motor.build("run_motor", (STEP, edited(limit, ("driver.step(command)", STEP), ("5ms", "1s"))))
    motor.sensor.unlink()
    os.mkfifo(motor.sensor)
    motor.check(1, "(timed_out), so the duty is uncorrected")
    motor.sensor.unlink()

    # A controller that overshoots Duty's range panics, here just after it has reached full power.
    motor.build(
        "run_motor",
        ("for _ in 0..cycles", "for cycle in 0..cycles"),
        (STEP, "driver.step(hbridge.Duty(cycle * 500_000))"),
    )
    motor.sensor.write_text("80\n")
    motor.check(1, "Where")

    # With more cycles, it can't end by itself before a signal arrives.
    motor.build("run_motor", ("creep(edit driver, 1000)", "creep(edit driver, 200_000)"))
    for number in ENDING_SIGNALS:
        with motor.running() as process:
            wait_for(motor.timer, "535\n", "the corrected value was never written")
            process.send_signal(number)
            done = finish(process)
        motor.expect_stopped(number.name)

        # Stet's signal thread can read the SIGXCPU that the program raises to end itself. It then
        # exits with the code that a shell would have shown for that signal.
        endings = [-number, 128 + number] if number == signal.SIGXCPU else [-number]
        expect(done.returncode in endings, f"{number.name} gave the wrong exit code: {done}")
        expect(not done.stderr, f"{number.name} was reported as a fault: {done}")

    # After Ctrl-Z, the loop still follows the current.
    with motor.running() as process:
        wait_for(motor.timer, "535\n", "the corrected value was never written")
        process.send_signal(signal.SIGTSTP)
        swap_in(motor.sensor, "-80\n")
        wait_for(motor.timer, "495\n", "Ctrl-Z froze the loop, and left the motor running")
