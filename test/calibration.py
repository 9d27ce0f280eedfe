#!/usr/bin/env python3
"""Runs README.md's calibration on a simulated motor. endings.py interrupts it."""

from motor_program import STALLED_MOTOR, new_motor_program

PANIC = ("  12 * ticks", '  if ticks == 100 { panic("a bug in the provider") }\n  12 * ticks')
LARGEST_COUNT = ("count: 100, pause: 1ms", "count: 1000, pause: 0s")

with new_motor_program() as motor:
    motor.build("calibrate_motor", *STALLED_MOTOR)
    motor.sensor.write_text("30\n")
    motor.check(0, "period: 1000, dead_time: 17, band: 25, offset: 30")
    motor.sensor.write_text("2001\n")
    motor.check(1, "the current went over the limit")

    motor.build("calibrate_motor", *STALLED_MOTOR, LARGEST_COUNT)
    motor.sensor.write_text("-30\n")
    motor.check(0, "period: 1000, dead_time: 17, band: 25, offset: -30")

    motor.build("calibrate_motor", *STALLED_MOTOR, PANIC)
    motor.sensor.write_text("30\n")
    motor.check(1, "a bug in the provider")
