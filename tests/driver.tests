import hbridge { CurrentSensor, DeadTimeTooLong, Driver, Duty, PwmTimer, Settings }
import tasks
import ./helpers { sensor, settings, timer }

with hbridge

// This is 100 ticks from the midpoint.
const fifth: Duty = 200_000

test "each cycle reads one current and writes one corrected value" {
  var driver = Driver(timer, sensor, settings)
  CurrentSensor.script(sensor, [300, -10, -300, 10])
  expect driver.step(fifth) == 620
  expect driver.step(fifth) == 620
  expect driver.step(fifth) == 580
  expect driver.step(0) == 500
  expect PwmTimer.written(timer) == [620, 620, 580, 500]
  expect CurrentSensor.unread(sensor) == 0
}

test "a step takes the offset from its reading" {
  var high = Driver(timer, sensor, Settings { ..settings, offset: 60 })
  var low = Driver(timer, sensor, Settings { ..settings, offset: -60 })
  CurrentSensor.script(sensor, [85, 86, 35, 34, Int.min_value(), Int.max_value()])
  for percent in [10, 10, 0, -10, 10] { _ = high.step(Duty(percent * 10_000)) }
  _ = low.step(100_000)
  expect PwmTimer.written(timer) == [550, 570, 500, 430, 530, 570]
}

test "a dead time that's too long is refused" {
  expect Driver(timer, sensor, Settings { ..settings, dead_time: 500 }) fails DeadTimeTooLong { .. }
}

test "with no reading, the command is written uncorrected and the fault is reported" {
  var driver = Driver(timer, sensor, settings)
  CurrentSensor.script(sensor, [300])
  CurrentSensor.script_failure(sensor)
  CurrentSensor.script(sensor, [10, 300])

  expect driver.step(fifth) == 620
  expect driver.step(fifth) fails :sensor(:failed)
  expect driver.compensator.direction == :forward
  expect driver.step(fifth) == 600
  expect driver.step(fifth) == 620
  expect PwmTimer.written(timer) == [620, 600, 600, 620]
}

test "a correction that the timer never got isn't held inside the band" {
  var driver = Driver(timer, sensor, settings)
  CurrentSensor.script(sensor, [0, 300, 10])

  expect driver.step(fifth) == 600
  PwmTimer.set_broken(timer, true)
  expect driver.step(fifth) fails :timer(:failed)
  PwmTimer.set_broken(timer, false)
  expect driver.step(fifth) == 600
  expect driver.compensator.direction == :forward
}

test "if both devices fail, the timer's fault is reported" {
  var driver = Driver(timer, sensor, settings)
  CurrentSensor.script_failure(sensor)
  PwmTimer.set_broken(timer, true)
  expect driver.step(0) fails :timer(:failed)
}

test "a fault keeps the cause of an interrupted wait" {
  var driver = Driver(timer, sensor, settings)
  CurrentSensor.read_current.answer_next(:timed_out)
  expect driver.step(0) fails :sensor(:timed_out)
  CurrentSensor.read_current.answer_next(:canceled)
  expect driver.step(0) fails :sensor(:canceled)
  CurrentSensor.read_current.answer_next(:malformed)
  expect driver.step(0) fails :sensor(:malformed)

  CurrentSensor.script(sensor, [0, 0, 0])
  PwmTimer.write_compare.answer_next(:timed_out)
  expect driver.step(0) fails :timer(:timed_out)
  PwmTimer.write_compare.answer_next(:canceled)
  expect driver.step(0) fails :timer(:canceled)
  PwmTimer.write_compare.answer_next(:malformed)
  expect driver.step(0) fails :timer(:malformed)
}

test "stopping writes the midpoint without a reading, and leaves no correction to hold" {
  var driver = Driver(timer, sensor, settings)
  CurrentSensor.script(sensor, [300, 10])

  _ = driver.step(fifth)
  driver.stop()
  expect CurrentSensor.unread(sensor) == 1
  _ = driver.step(fifth)
  expect PwmTimer.written(timer) == [620, 500, 600]

  PwmTimer.set_broken(timer, true)
  expect driver.stop() fails :timer(:failed)
}

test "failures read as sentences" {
  expect "{hbridge.Fault.timer(:timed_out)}"
    == "couldn't write the timer's compare value (timed_out)"
  expect "{hbridge.Fault.sensor(:failed)}"
    == "couldn't read the motor's current (failed), so the duty is uncorrected"
  expect "{DeadTimeTooLong { period: 8, dead_time: 4 }}"
    == "a dead time of 4 ticks isn't less than half of a period of 8 ticks"
}

fn run_motor(own_timer: Path, own_sensor: Path) {
  var driver = Driver(own_timer, own_sensor, settings)
  for _ in 0..3 {
    _ = driver.step(fifth)
    _ = tasks.sleep(1ms)
  }
}

test "two motors in separate tasks keep their own decisions" {
  CurrentSensor.script(sensor, [300, 0, -300])
  CurrentSensor.script("/dev/adc1", [-300, 0, 300])
  _ = tasks.all(() => run_motor(timer, sensor), () => run_motor("/dev/pwm1", "/dev/adc1"))
  expect PwmTimer.written(timer) == [620, 620, 580]
  expect PwmTimer.written("/dev/pwm1") == [580, 600, 620]
}

test "a canceled task can stop the motor, by itself or in a cleanup" {
  _ = tasks.race(
    () => { _ = tasks.sleep(1ms) },
    () => {
      var driver = Driver(timer, sensor, settings)
      expect tasks.sleep(1h) == :canceled
      driver.stop()
      expect PwmTimer.written(timer) == [500]
      as_cleanup(() => driver.stop())
    },
  )

  expect PwmTimer.written(timer) == [500, 500]
}

test "a stop that fails leaves no correction to hold" {
  var driver = Driver(timer, sensor, settings)
  CurrentSensor.script(sensor, [300, 10])
  _ = driver.step(100_000)
  PwmTimer.set_broken(timer, true)
  expect driver.stop() fails :timer(:failed)
  PwmTimer.set_broken(timer, false)
  _ = driver.step(100_000)
  expect PwmTimer.written(timer) == [570, 550]
}

test "after another driver's stop, a driver still holds its correction" {
  trimmed = Settings { ..settings, trim: 3 }
  var driver = Driver(timer, sensor, trimmed), stopper = Driver(timer, sensor, trimmed)
  CurrentSensor.script(sensor, [300, 0])
  _ = driver.step(100_000)
  stopper.stop()
  _ = driver.step(100_000)
  expect PwmTimer.written(timer) == [573, 500, 573]
}
