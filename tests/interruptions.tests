// Runs the driver under real deadlines and cancels, which refuse every later wait in their task.

import hbridge { CurrentSensor, Driver, PwmTimer, Settings }
import tasks

with hbridge

const timer: Path = "/dev/pwm0"
const sensor: Path = "/dev/adc0"
const settings = Settings { period: 1000, dead_time: 20, band: 50 }

type SlowSensor { delay: Duration }

SlowSensor is CurrentSensor {
  fn read_current(self, _device: Path) -> CurrentSensor.read_current {
    if tasks.sleep(@delay) is :woke { :milliamps(300) } else { :canceled }
  }
}

test "a zero command reaches the timer when a hung sensor uses up the step's deadline" {
  var driver = Driver(timer, sensor, settings)
  CurrentSensor.script(sensor, [300])
  _ = driver.step(hbridge.full_duty)

  with CurrentSensor = SlowSensor { delay: 1h } {
    expect tasks.limit_waits(5ms, () => driver.step(0)) fails :sensor(:timed_out)
  }

  expect PwmTimer.written(timer) == [1000, 500]
}
