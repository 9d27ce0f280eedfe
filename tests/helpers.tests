// What the tests share: the usual motor and its calibration, slow devices, and interruptions.

import hbridge { CalibrationPlan, CurrentSensor, Driver, Duty, Milliamps, PwmTimer, Settings }
import tasks

with hbridge

pub const timer: Path = "/dev/pwm0"
pub const sensor: Path = "/dev/adc0"
pub const settings = Settings { period: 1000, dead_time: 20, band: 25 }

// This is 100 ticks from the midpoint.
pub const fifth: Duty = 200_000

// What a calibration starts from, before it has found the dead time.
pub const guess = Settings { ..settings, dead_time: 5 }
pub const plan = CalibrationPlan { command: 200_000, limit: 2000, count: 2, pause: 10ms }

// What that plan writes for its five stages, before the closing midpoint.
pub const stage_compares: List<u32> = [500, 550, 600, 450, 400]

// What it reads from a motor with a dead time of 20, whose sensor reads 60 mA high.
pub const readings: List<Milliamps> = [400, 90, 58, 63]
  + [300, 400, 418, 422]
  + [900, 1000, 1020, 1020]
  + [0, -200, -300, -300]
  + [-700, -880, -900, -900]

// Scripts a stage of equal readings for each level.
pub fn script_steady(levels: [Milliamps], count: Size = plan.count) {
  for level in levels { CurrentSensor.script(sensor, List.filled(2 * count, level)) }
}

// Runs a step for each command, in percent, with its reading, and returns their compare values.
pub fn run(edit driver: Driver, cycles: [(Int, Milliamps)]) -> List<u32> {
  cycles.map(((percent, reading)) => {
    CurrentSensor.script(sensor, [reading])
    driver.step(Duty(percent * 10_000))
  })
}

pub fn each_sensor_answer(currents: [Milliamps] = [300]) -> CurrentSensor.read_current {
  each(:milliamps(each(currents)), :failed, :timed_out, :canceled, :malformed)
}

pub fn each_timer_answer() -> PwmTimer.write_compare {
  each(:done, :failed, :timed_out, :canceled, :malformed)
}

// What a slow device does if its task is interrupted while it waits.
pub type Reaction =
  | gives_up    // It answers `:canceled` at once.
  | hurries     // It gives its usual answer at once.
  | carries_on  // It gives its usual answer after the whole delay.

pub data Slowness {
  delay: Duration,
  reaction: Reaction = :gives_up,
  only_call: Int? = none,  // The one call that's slow, counting from 0. Otherwise they all are.
}

// Holds up a call, and returns false if the device gives up on it.
fn Slowness.wait(self, call: Int) -> Bool {
  if @only_call is some(slow) and slow != call { return true }
  if @reaction is :carries_on {
    return tasks.uncanceled(forever, () => tasks.sleep(@delay)) is :woke
  }

  tasks.sleep(@delay) is :woke or @reaction is :hurries
}

// Gives its answers in turn, and then starts again.
pub data SlowSensor {
  slowness: Slowness,
  answers: List<CurrentSensor.read_current> = [:milliamps(300)],
  answered: Int = 0,
}

pub SlowSensor is CurrentSensor {
  fn read_current(edit self, _device: Path) -> CurrentSensor.read_current {
    if not @slowness.wait(@answered) { return :canceled }
    @answered += 1
    @answers[(@answered - 1) % @answers.size]
  }
}

// Records every value that it's sent, even if it then gives up.
pub data SlowTimer { slowness: Slowness, sent: List<u32> = [] }

pub SlowTimer is PwmTimer {
  fn write_compare(edit self, _device: Path, compare: u32) -> PwmTimer.write_compare {
    @sent.push(compare)
    if @slowness.wait(@sent.size - 1) { :done } else { :canceled }
  }
}

// The last two both cancel the work.
pub type Interruption = deadline | cancel | lost_race

// Runs the work, and interrupts it after some time.
pub fn interrupt(interruption: Interruption, time: Duration, work: fn()) {
  match interruption {
    :deadline => tasks.limit_waits(time, work)
    :cancel => tasks.cancel_when(work, () => { _ = tasks.sleep(time) })
    :lost_race => { _ = tasks.race(work, () => tasks.sleep(time)) }
  }
}
