// What a trim does to a driver and to a compensator alone, and what it leaves as it was.

import hbridge {
  CalibrationPlan, Compensator, CurrentSensor, DeadTimeTooLong, Driver, PwmTimer, Settings,
  TrimTooLarge,
}

with hbridge

const timer: Path = "/dev/pwm0"
const sensor: Path = "/dev/adc0"
const settings = Settings { period: 1000, dead_time: 20, band: 25, trim: 3 }
const plan = CalibrationPlan { command: 200_000, limit: 2000, count: 2, pause: 10ms }

test "the trim is 0 unless it's given" {
  expect Settings { period: 1000, dead_time: 20, band: 25 }.trim == 0
}

test "a trim of less than half of the period is accepted, either way" {
  given = Settings { ..settings, period: each(1000, 999), trim: each(499, -499) }
  expect Driver(timer, sensor, given).compensator.settings == given
  expect Compensator(given).settings == given
}

test "any larger trim is refused" {
  period: u32 = each(1000, 999)
  trim = each(500, -500, Int.max_value(), Int.min_value())
  given = Settings { ..settings, period, trim }
  expect Driver(timer, sensor, given) fails TrimTooLarge(e) and e == TrimTooLarge { period, trim }
  expect Compensator(given) fails TrimTooLarge(e) and e == TrimTooLarge { period, trim }
}

test "if the dead time is too long as well, that's what is reported" {
  given = Settings { ..settings, dead_time: 500, trim: 500 }
  expect Driver(timer, sensor, given) fails DeadTimeTooLong { period: 1000, dead_time: 500 }
  expect Compensator(given) fails DeadTimeTooLong { period: 1000, dead_time: 500 }
}

test "a refusal's text gives the trim and the period" {
  expect "{TrimTooLarge { period: 999, trim: -500 }}"
    == "a trim of -500 ticks isn't less than half of a period of 999 ticks, either way"
}

test "a calibration isn't trimmed, and keeps the driver's trim" {
  var driver = Driver(timer, sensor, Settings { ..settings, dead_time: 5 })
  for level in [0, 360, 960, -360, -960] { CurrentSensor.script(sensor, [level; 4]) }
  expect driver.calibrate(plan) == settings
  expect driver.compensator.settings == settings
  expect PwmTimer.written(timer) == [500, 550, 600, 450, 400, 500]
}
