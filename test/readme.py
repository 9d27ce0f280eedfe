#!/usr/bin/env python3
"""Builds, tests and runs README.md's control loop, in a program that adds the package."""

import contextlib
import os
import re
import resource
import signal
import subprocess
import time

from user_program import EXAMPLES, expect, from_readme, new_program

expect(len(EXAMPLES) == 3, f"README.md has {len(EXAMPLES)} examples, and the scripts try three")
main, _, tests = EXAMPLES  # calibration.py tries the second.
devices = from_readme(r"`may edit (\S+)`")

# What a terminal, a service manager or a limit sends to end a program.
ENDING = [signal.SIGINT, signal.SIGQUIT, signal.SIGHUP, signal.SIGTERM, signal.SIGXCPU]


def start_as_a_shell_would():
    # Ctrl-Z only suspends a group of its own, and a signal that this script ignores is inherited.
    os.setpgrp()
    for number in [*ENDING, signal.SIGTSTP]:
        signal.signal(number, signal.SIG_DFL)
    resource.setrlimit(resource.RLIMIT_CORE, (0, 0))


def wait_for(timer, value, problem):
    deadline = time.monotonic() + 30
    while timer.read_text() != value:
        expect(time.monotonic() < deadline, problem)
        time.sleep(0.01)


@contextlib.contextmanager
def running(program, timer):
    """Starts the program, and yields its process once it's correcting."""
    timer.write_text("")
    with subprocess.Popen(
        ["tmp/main"], cwd=program.folder, stderr=subprocess.PIPE, preexec_fn=start_as_a_shell_would
    ) as process:
        try:
            wait_for(timer, "535\n", "the corrected value was never written")
            yield process
        finally:
            process.kill()


with new_program() as program:
    # The examples are used exactly as they're printed.
    manifest = (program.folder / "package.stet").read_text()
    manifest = manifest.replace("may run nothing", f"may edit {devices}")
    program.write("package.stet", manifest)
    program.write("src/main.stet", main)
    program.write("src/main.tests", tests)
    program.run("stet", "prove")
    report = program.run("stet", "test")
    expect(re.search(r"\b1 test passed", report), f"{report}the example's test wasn't run")
    program.run("stet", "build")

    # To run it, plain files stand in for the devices.
    (program.folder / "motor").mkdir()
    timer, sensor = program.folder / "motor/compare", program.folder / "motor/current"
    program.write("package.stet", manifest.replace(devices, "motor"))
    main = main.replace(devices, "motor")
    program.write("src/main.stet", main)
    program.run("stet", "build")

    sensor.write_text("80\n")
    program.run("tmp/main")
    expect(timer.read_text() == "500\n", "the motor wasn't stopped at the end")

    timer.unlink()
    sensor.write_text("not a number\n")
    report = program.run("tmp/main", code=1)
    expect("couldn't read the motor's current" in report, f"{report}the fault wasn't reported")
    expect(timer.read_text() == "500\n", "the motor wasn't stopped after a fault")

    # The README's time limit gets the command past a sensor that hangs, as an empty pipe does.
    limited = from_readme(r"`(tasks.limit_waits.*?)`").replace("command", "30_000")
    step = from_readme(r"driver.step\(30_000\)")
    program.write("src/main.stet", main.replace(step, limited.replace("5ms", "1s")))
    program.run("stet", "build")
    sensor.unlink()
    os.mkfifo(sensor)
    report = program.run("tmp/main", code=1)
    expect("(timed_out), so the duty is uncorrected" in report, f"{report}the write was refused")
    sensor.unlink()

    # A controller that overshoots Duty's range panics, here just after it has reached full power.
    overshooting = main.replace(from_readme(r"for _ in 0..cycles"), "for cycle in 0..cycles")
    overshooting = overshooting.replace(step, "driver.step(hbridge.Duty(cycle * 500_000))")
    program.write("src/main.stet", overshooting)
    program.run("stet", "build")
    sensor.write_text("80\n")
    done = subprocess.run(["tmp/main"], cwd=program.folder, capture_output=True, timeout=60)
    expect(timer.read_text() == "500\n", f"a panic left the timer at {timer.read_text()}")
    expect(done.returncode == 1 and b"Where" in done.stderr, f"the panic wasn't reported: {done}")

    # With more cycles, it can't end by itself before a signal arrives.
    cycles = from_readme(r"creep\(edit driver, 1000\)")
    program.write("src/main.stet", main.replace(cycles, "creep(edit driver, 200_000)"))
    program.run("stet", "build")
    sensor.write_text("80\n")
    for number in ENDING:
        with running(program, timer) as process:
            process.send_signal(number)
            _, errors = process.communicate(timeout=60)
        code = process.returncode
        expect(timer.read_text() == "500\n", f"{number.name} left the motor running")

        # Stet's signal thread can read the SIGXCPU that the program raises to end itself. It then
        # exits with the code that a shell would have shown for that signal.
        endings = [-number, 128 + number] if number == signal.SIGXCPU else [-number]
        expect(code in endings, f"the program ended with {code} after {number.name}")
        expect(not errors, f"{number.name} was reported as a fault: {errors}")

    # After Ctrl-Z, the loop still follows the current.
    with running(program, timer) as process:
        process.send_signal(signal.SIGTSTP)
        reversed_current = sensor.with_name("reversed")
        reversed_current.write_text("-80\n")
        reversed_current.replace(sensor)
        wait_for(timer, "495\n", "Ctrl-Z froze the loop, and left the motor running")
