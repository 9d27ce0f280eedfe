"""Builds and runs README.md's two motor programs, with plain files standing in for the devices."""

import contextlib
import os
import resource
import signal
import subprocess
import time

from user_program import edited, example, expect, new_program

# What a terminal, a service manager or a limit sends to end a program.
ENDING_SIGNALS = [signal.SIGINT, signal.SIGQUIT, signal.SIGHUP, signal.SIGTERM, signal.SIGXCPU]

# With these edits, the sensor's file holds only its offset, and a motor's current is added to that.
STALLED_MOTOR = [
    (":milliamps(current)", ":milliamps(current + flowing())"),
    (
        "fn main()",
        """\
// A stalled motor with a dead time of 17 ticks, which draws 12 mA for each tick beyond that.
fn flowing() -> Int {
  compare = io.read_text("motor/timer/compare", 32).trim().to_int() catch _ { none }
  ticks = (compare else return 0) - 500
  12 * ticks.sign() * max(ticks.abs() - 17, 0)
}

fn main()""",
    ),
]


def start_as_a_shell_would():
    # Ctrl-Z only suspends a group of its own, and a signal that the script ignores is inherited.
    os.setpgrp()
    for number in [*ENDING_SIGNALS, signal.SIGTSTP]:
        signal.signal(number, signal.SIG_DFL)
    resource.setrlimit(resource.RLIMIT_CORE, (0, 0))


def wait_for(file, text, problem):
    deadline = time.monotonic() + 30
    while file.read_text() != text:
        expect(time.monotonic() < deadline, problem)
        time.sleep(0.01)


def swap_in(file, text):
    """Changes a file in one step, so that a running program never finds it empty."""
    staged = file.with_name("staged")
    staged.write_text(text)
    staged.replace(file)


def finish(process):
    printed, errors = process.communicate(timeout=60)
    return subprocess.CompletedProcess(process.args, process.returncode, printed, errors)


class MotorProgram:
    def __init__(self, program):
        self.program = program
        self.sensor = program.folder / "motor/current"

        # It has a folder of its own, since removing that is the way to make its writes fail.
        self.timer = program.folder / "motor/timer/compare"
        self.timer.parent.mkdir(parents=True)
        program.allow_editing("motor")

    def build(self, function, *edits):
        """Builds the program whose main runs that function, with any (old, new) edits."""
        main = example("fn run_motor")
        if function != "run_motor":
            main = edited(main, ("5s, run_motor)", f"5s, {function})"))
            main += "\n" + example(f"fn {function}")

        main = edited(
            main,
            ("/sys/class/motor/compare", "motor/timer/compare"),
            ("/sys/class/motor/current", "motor/current"),
            *edits,
        )
        self.program.write("src/main.stet", main)
        self.program.run("stet", "build")

    @contextlib.contextmanager
    def running(self):
        """Starts the program with a working timer that has no value yet, and yields its process."""
        self.timer.parent.mkdir(exist_ok=True)
        self.timer.write_text("")
        with subprocess.Popen(
            ["tmp/main"],
            cwd=self.program.folder,
            stdout=subprocess.PIPE,
            stderr=subprocess.PIPE,
            text=True,
            preexec_fn=start_as_a_shell_would,
        ) as process:
            try:
                yield process
            finally:
                process.kill()

    def check(self, code, wanted=""):
        """Runs the program. It has to exit with that code, print that, and stop the motor."""
        with self.running() as process:
            done = finish(process)
        expect(done.returncode == code, f"it didn't exit with {code}: {done}")
        expect(wanted in done.stdout + done.stderr, f"it didn't print {wanted}: {done}")
        self.expect_stopped(done)

    def expect_stopped(self, case):
        compare = self.timer.read_text()
        expect(compare == "500\n", f"the timer was left at {compare!r}: {case}")


@contextlib.contextmanager
def new_motor_program():
    with new_program() as program:
        yield MotorProgram(program)
