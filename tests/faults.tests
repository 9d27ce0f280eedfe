// What a step writes and reports when the sensor or the timer fails.

import hbridge { CurrentSensor, Driver, PwmTimer }
import ./helpers { fifth, sensor, settings, timer }

with hbridge

test "with no reading, the command is written uncorrected and the fault is reported" {
  var driver = Driver(timer, sensor, settings)
  CurrentSensor.script(sensor, [300])
  CurrentSensor.script_failure(sensor)
  CurrentSensor.script(sensor, [10, 300])

  expect driver.step(fifth) == 620
  expect driver.step(fifth) fails :sensor(:failed)
  expect driver.compensator.direction == :forward
  expect driver.step(fifth) == 600
  expect driver.step(fifth) == 620
  expect PwmTimer.written(timer) == [620, 600, 600, 620]
}

test "a correction that the timer never got isn't held inside the band" {
  var driver = Driver(timer, sensor, settings)
  CurrentSensor.script(sensor, [0, 300, 10])

  expect driver.step(fifth) == 600
  PwmTimer.set_broken(timer, true)
  expect driver.step(fifth) fails :timer(:failed)
  PwmTimer.set_broken(timer, false)
  expect driver.step(fifth) == 600
  expect driver.compensator.direction == :forward
}

test "if both devices fail, the timer's fault is reported" {
  var driver = Driver(timer, sensor, settings)
  CurrentSensor.script_failure(sensor)
  PwmTimer.set_broken(timer, true)
  expect driver.step(0) fails :timer(:failed)
}

test "a fault keeps the cause of an interrupted wait" {
  var driver = Driver(timer, sensor, settings)
  CurrentSensor.read_current.answer_next(:timed_out)
  expect driver.step(0) fails :sensor(:timed_out)
  CurrentSensor.read_current.answer_next(:canceled)
  expect driver.step(0) fails :sensor(:canceled)
  CurrentSensor.read_current.answer_next(:malformed)
  expect driver.step(0) fails :sensor(:malformed)

  CurrentSensor.script(sensor, [0, 0, 0])
  PwmTimer.write_compare.answer_next(:timed_out)
  expect driver.step(0) fails :timer(:timed_out)
  PwmTimer.write_compare.answer_next(:canceled)
  expect driver.step(0) fails :timer(:canceled)
  PwmTimer.write_compare.answer_next(:malformed)
  expect driver.step(0) fails :timer(:malformed)
}

test "failures read as sentences" {
  expect "{hbridge.Fault.timer(:timed_out)}"
    == "couldn't write the timer's compare value (timed_out)"
  expect "{hbridge.Fault.sensor(:failed)}"
    == "couldn't read the motor's current (failed), so the duty is uncorrected"
}
