#!/usr/bin/env python3
"""Checks that a program can give the package's faults a trait of its own.

Stet refuses that for an alias, so these types can't move to a private module.
"""

from user_program import new_program

MAIN = """\
import lab/hbridge { Cause, Fault }

trait Urgent { is_urgent(self) -> Bool }

Fault is Urgent { fn is_urgent(self) -> Bool { self is :timer(_) } }
Cause is Urgent { fn is_urgent(self) -> Bool { self is :failed } }

fn main() { Console.print("{Fault.timer(:failed).is_urgent()} {Cause.failed.is_urgent()}") }
"""

with new_program() as program:
    program.write("src/main.stet", MAIN)
    program.run("stet", "check")
