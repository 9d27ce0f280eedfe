#!/usr/bin/env python3
"""Checks that a program can't make a driver forget what the timer was last sent.

A copied or edited driver could hold a larger correction than the one that was last applied.
"""

from user_program import expect, new_program

MAIN = """\
import lab/hbridge { Compensator, Driver, Settings }

fn main() {
  settings = Settings { period: 1000, dead_time: 20, band: 25 }
  var driver = Driver("/dev/pwm0", "/dev/adc0", settings)
  LINE
  Console.print("{driver.compensator.correction} {Compensator(settings).correction}")
}
"""

# Each line, and the error that refuses it.
MISUSES = {
    "_ = copy driver": "unmet-trait",
    "_ = driver.compensator.correct(1, 5000)": "private-field",
    "var alone = Compensator(settings); alone.adopt(settings)": "not-public",
    "driver.compensator = Compensator(settings)": "private-field",
}

with new_program() as program:
    program.write("src/main.stet", MAIN.replace("LINE", "_ = copy driver.compensator"))
    program.run("stet", "check")

    for line, error in MISUSES.items():
        program.write("src/main.stet", MAIN.replace("LINE", line))
        report = program.run("stet", "check", code=1)
        expect(f"error: {error}" in report, f"{report}`{line}` was refused for another reason")
