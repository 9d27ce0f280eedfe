// What a step reads and writes when both devices work.

import hbridge { CurrentSensor, Driver, Duty, PwmTimer, Settings }
import tasks
import ./helpers { fifth, sensor, settings, timer }

with hbridge

test "each cycle reads one current and writes one corrected value" {
  var driver = Driver(timer, sensor, settings)
  CurrentSensor.script(sensor, [300, -10, -300, 10])
  expect driver.step(fifth) == 620
  expect driver.step(fifth) == 620
  expect driver.step(fifth) == 580
  expect driver.step(0) == 500
  expect PwmTimer.written(timer) == [620, 620, 580, 500]
  expect CurrentSensor.unread(sensor) == 0
}

test "a step takes the offset from its reading" {
  var high = Driver(timer, sensor, Settings { ..settings, offset: 60 })
  var low = Driver(timer, sensor, Settings { ..settings, offset: -60 })
  CurrentSensor.script(sensor, [85, 86, 35, 34, Int.min_value(), Int.max_value()])
  for percent in [10, 10, 0, -10, 10] { _ = high.step(Duty(percent * 10_000)) }
  _ = low.step(100_000)
  expect PwmTimer.written(timer) == [550, 570, 500, 430, 530, 570]
}

fn run_motor(own_timer: Path, own_sensor: Path) {
  var driver = Driver(own_timer, own_sensor, settings)
  for _ in 0..3 {
    _ = driver.step(fifth)
    _ = tasks.sleep(1ms)
  }
}

test "two motors in separate tasks keep their own decisions" {
  CurrentSensor.script(sensor, [300, 0, -300])
  CurrentSensor.script("/dev/adc1", [-300, 0, 300])
  _ = tasks.all(() => run_motor(timer, sensor), () => run_motor("/dev/pwm1", "/dev/adc1"))
  expect PwmTimer.written(timer) == [620, 620, 580]
  expect PwmTimer.written("/dev/pwm1") == [580, 600, 620]
}
