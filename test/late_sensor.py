#!/usr/bin/env python3
"""Checks what reaches the timer when a step's sensor is late, in a built program."""

from user_program import expect, new_program

# It steps at full duty, commands zero under an interruption, and stops.
MAIN = """\
import lab/hbridge { CurrentSensor, Driver, PwmTimer, Settings }
import tasks

type Answer = reading | failed | canceled
type Interruption = deadline | no_time | cancel

type Timer {}

Timer is PwmTimer {
  fn write_compare(self, _device: Path, compare: u32) -> PwmTimer.write_compare {
    Console.print("wrote {compare}")
    :done
  }
}

type Sensor { delay: Duration, answer: Answer }

Sensor is CurrentSensor {
  fn read_current(self, _device: Path) -> CurrentSensor.read_current {
    _ = tasks.uncanceled(forever, () => tasks.sleep(@delay))

    match @answer {
      :reading => :milliamps(300)
      :failed => :failed
      :canceled => :canceled
    }
  }
}

fn interrupt(interruption: Interruption, work: fn()) {
  match interruption {
    :deadline => tasks.limit_waits(5ms, work)
    :no_time => tasks.limit_waits(0s, work)
    :cancel => tasks.cancel_when(work, () => { _ = tasks.sleep(5ms) })
  }
}

fn command_zero(edit driver: Driver) {
  compare = driver.step(0) catch fault {
    Console.print(if fault is :sensor(_) { "sensor fault" } else { "timer fault" })
    return
  }

  Console.print("returned {compare}")
}

fn main() {
  names = Env.args().map(argument => argument.text())
  interruption = Interruption.from_name(names[0]) else panic("no such interruption")
  answer = Answer.from_name(names[1]) else panic("no such answer")

  var driver = Driver("/dev/pwm0", "/dev/adc0", Settings { period: 1000, dead_time: 20, band: 25 })
  with PwmTimer = Timer {} {
    with CurrentSensor = Sensor { delay: 0s, answer: :reading } {
      _ = driver.step(hbridge.full_duty)
    }

    with CurrentSensor = Sensor { delay: 50ms, answer } {
      interrupt(interruption, () => command_zero(edit driver))
    }

    driver.stop()
  }
}
"""

CORRECTED = ["wrote 520", "returned 520"]
UNCORRECTED = ["wrote 500", "sensor fault"]
REFUSED = ["timer fault"]

# The program's arguments, and what it prints for the zero command.
CASES = {
    ("deadline", "reading"): CORRECTED,
    ("deadline", "failed"): UNCORRECTED,
    ("deadline", "canceled"): UNCORRECTED,
    ("no_time", "reading"): UNCORRECTED,
    ("cancel", "reading"): REFUSED,
    ("cancel", "failed"): REFUSED,
    ("cancel", "canceled"): REFUSED,
}

with new_program() as program:
    program.write("src/main.stet", MAIN)
    program.run("stet", "build")

    problems = []
    for case, lines in CASES.items():
        printed = program.run("tmp/main", *case).splitlines()
        wanted = ["wrote 1000", *lines, "wrote 500"]
        if printed != wanted:
            problems.append(f"{' '.join(case)}: {printed}, and not {wanted}")

    expect(not problems, "\n".join(problems))
