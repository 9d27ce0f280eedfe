// What a stop writes, and what it leaves for the next step. interruptions.tests has late stops.

import hbridge { CurrentSensor, Driver, PwmTimer, Settings }
import ./helpers { fifth, sensor, settings, timer }

with hbridge

test "stopping writes the midpoint without a reading, and leaves no correction to hold" {
  var driver = Driver(timer, sensor, settings)
  CurrentSensor.script(sensor, [300, 10])

  _ = driver.step(fifth)
  driver.stop()
  expect CurrentSensor.unread(sensor) == 1
  _ = driver.step(fifth)
  expect PwmTimer.written(timer) == [620, 500, 600]

  PwmTimer.set_broken(timer, true)
  expect driver.stop() fails :timer(:failed)
}

test "a stop that fails leaves no correction to hold" {
  var driver = Driver(timer, sensor, settings)
  CurrentSensor.script(sensor, [300, 10])
  _ = driver.step(100_000)
  PwmTimer.set_broken(timer, true)
  expect driver.stop() fails :timer(:failed)
  PwmTimer.set_broken(timer, false)
  _ = driver.step(100_000)
  expect PwmTimer.written(timer) == [570, 550]
}

test "after another driver's stop, a driver still holds its correction" {
  trimmed = Settings { ..settings, trim: 3 }
  var driver = Driver(timer, sensor, trimmed), stopper = Driver(timer, sensor, trimmed)
  CurrentSensor.script(sensor, [300, 0])
  _ = driver.step(100_000)
  stopper.stop()
  _ = driver.step(100_000)
  expect PwmTimer.written(timer) == [573, 500, 573]
}
