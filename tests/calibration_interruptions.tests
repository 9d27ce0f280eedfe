// Runs a calibration on the test's clock, under real deadlines and cancels.

import hbridge { CalibrationFailure, CurrentSensor, Driver, PwmTimer, Settings }
import sim
import tasks
import ./helpers {
  Interruption, Slowness, SlowSensor, SlowTimer, guess, interrupt, plan, readings, sensor,
  stage_compares, timer,
}

with hbridge

fn Interruption.failure(self) -> CalibrationFailure {
  if self is :deadline { :timed_out } else { :canceled }
}

// Calibrates with an interruption after some time, and returns why it failed.
fn failure_after(
  edit driver: Driver,
  interruption: Interruption,
  time: Duration,
) -> CalibrationFailure? {
  sim.set_max_delay(0ms)
  var reported: CalibrationFailure? = none
  interrupt(interruption, time, () => {
    _ = driver.calibrate(plan) catch failure { reported = failure }
  })

  reported
}

test "a calibration pauses before each reading, and nowhere else" {
  sim.set_max_delay(0ms)
  var driver = Driver(timer, sensor, guess)
  CurrentSensor.script(sensor, readings)
  start = Clock.monotonic()
  expect driver.calibrate(plan) succeeds
  expect Clock.monotonic() - start == 200ms
}

test "a cancel or a deadline during any pause ends it at once, with the midpoint" {
  interruption = each(Interruption.all)
  pauses = each(0..20)
  time = 10ms * pauses + 5ms
  var driver = Driver(timer, sensor, guess)
  CurrentSensor.script(sensor, readings)

  start = Clock.monotonic()
  expect failure_after(edit driver, interruption, time) == some(interruption.failure())
  expect Clock.monotonic() - start == time
  expect CurrentSensor.read_current.calls.size == pauses
  expect PwmTimer.written(timer) == stage_compares[..pauses / 4 + 1] + [500]
  expect driver.compensator.settings == guess
}

test "after 95 ms, the timer has had three stages and then the midpoint" {
  var driver = Driver(timer, sensor, guess)
  CurrentSensor.script(sensor, readings)
  expect failure_after(edit driver, each(Interruption.all), 95ms) is not none
  expect PwmTimer.written(timer) == [500, 550, 600, 500]
}

test "with no time at all, no stage starts and the motor is still stopped" {
  var driver = Driver(timer, sensor, guess)
  expect failure_after(edit driver, :deadline, 0s) == some(:timed_out)
  expect PwmTimer.written(timer) == [500]
}

test "an interruption during any read starts no further stage, even if the reading comes" {
  interruption = each(Interruption.all)
  slow = each(0..20)
  var driver = Driver(timer, sensor, guess)
  slowness = Slowness { delay: 1s, reaction: each(:gives_up, :carries_on), only_call: slow }
  var slow_sensor = SlowSensor { slowness, answers: readings.map(reading => :milliamps(reading)) }
  with CurrentSensor = edit slow_sensor {
    expect failure_after(edit driver, interruption, 500ms) == some(interruption.failure())
  }

  expect slow_sensor.answered == if slowness.reaction is :carries_on { slow + 1 } else { slow }
  expect PwmTimer.written(timer) == stage_compares[..slow / 4 + 1] + [500]
  expect driver.compensator.settings == guess
}

test "an interruption during any write fails it, even during the closing one" {
  interruption = each(Interruption.all)
  slow = each(0..6)
  var driver = Driver(timer, sensor, guess)
  slowness = Slowness { delay: 1s, reaction: each(:gives_up, :carries_on), only_call: slow }
  var slow_timer = SlowTimer { slowness }
  CurrentSensor.script(sensor, readings)
  with PwmTimer = edit slow_timer {
    expect failure_after(edit driver, interruption, 500ms) == some(interruption.failure())
  }

  expect CurrentSensor.unread(sensor) == readings.size - 4 * slow
  expect slow_timer.sent == stage_compares.first_items(slow + 1) + [500]
  expect driver.compensator.settings == guess
}

test "a device that times out by itself is still blamed" {
  var driver = Driver(timer, sensor, guess)
  CurrentSensor.read_current.answer_next(:timed_out)
  expect driver.calibrate(plan) fails :sensor(:timed_out)
  PwmTimer.write_compare.answer_next(:timed_out)
  expect driver.calibrate(plan) fails :timer(:timed_out)
}

test "if the closing write is cut short after an interruption, the timer is still blamed" {
  var driver = Driver(timer, sensor, guess)
  cause = each(hbridge.Cause.timed_out, :canceled)
  PwmTimer.write_compare.answer_next(if cause is :timed_out { :timed_out } else { :canceled })
  expect failure_after(edit driver, :deadline, 0s) == some(:timer(cause))
}

fn calibrate_motor(own_timer: Path, own_sensor: Path) -> Settings {
  var driver = Driver(own_timer, own_sensor, guess)
  driver.calibrate(plan)
}

test "two motors can be calibrated at the same time" {
  CurrentSensor.script(sensor, readings)
  CurrentSensor.script("/dev/adc1", readings.map(reading => reading - 100))
  (first, second) =
    tasks.all(() => calibrate_motor(timer, sensor), () => calibrate_motor("/dev/pwm1", "/dev/adc1"))
  expect first == Settings { ..guess, dead_time: 20, offset: 60 }
  expect second == Settings { ..guess, dead_time: 20, offset: -39 }
  expect PwmTimer.written(timer) == stage_compares + [500]
  expect PwmTimer.written("/dev/pwm1") == stage_compares + [500]
}

// Reads no current, until the timer has had this many values.
type PanickingSensor { writes: Int }

PanickingSensor is CurrentSensor {
  fn read_current(self, _device: Path) -> CurrentSensor.read_current {
    if PwmTimer.written(timer).size == @writes { panic("the sensor's provider has a bug") }
    :milliamps(0)
  }
}

test "a provider that panics in any stage still leaves the midpoint as the last value" {
  sim.allow_panics(1)
  writes = each(1..=5)
  with CurrentSensor = PanickingSensor { writes } {
    expect tasks.isolated(() => calibrate_motor(timer, sensor)) fails tasks.StopReport { .. }
  }

  expect PwmTimer.written(timer) == stage_compares[..writes] + [500]
}
