// Measures what the driver allocates, with the ports as they ship. test/heap.sh covers every path,
// and frees too, but on ports that don't wait.
//
// The test runner allocates to follow a port's call, so each test compares with the bare calls.

import hbridge { CurrentSensor, Driver, Duty, PwmTimer }
import sim
import tasks
import ./helpers {
  Slowness, SlowSensor, each_sensor_answer, each_timer_answer, sensor, settings, timer,
}

test "a step allocates nothing beyond its two port calls" {
  var driver = Driver(timer, sensor, settings)
  command: Duty = each(-hbridge.full_duty, 0, 200_000)
  reading = each_sensor_answer([300, 0, -300])
  answer = each_timer_answer()
  for _ in 0..2 {
    CurrentSensor.read_current.answer_next(reading)
    PwmTimer.write_compare.answer_next(answer)
  }

  bare = sim.bytes_allocated(() => {
    _ = CurrentSensor.read_current(driver.sensor)
    _ = PwmTimer.write_compare(driver.timer, 0)
  })

  stepping = sim.bytes_allocated(() => {
    _ = driver.step(command) catch _ {}
  })

  expect stepping == bare
}

fn allocated_within(deadline: Duration, work: fn()) -> Int {
  tasks.limit_waits(deadline, () => sim.bytes_allocated(work))
}

test "a late step allocates nothing beyond its two port calls" {
  var driver = Driver(timer, sensor, settings)
  deadline = each(0s, 1s)
  answer = each_timer_answer()
  for _ in 0..2 { PwmTimer.write_compare.answer_next(answer) }

  // It answers only once the deadline has passed.
  slowness = Slowness { delay: 1h, reaction: :hurries }
  with CurrentSensor = SlowSensor { slowness, answers: [each_sensor_answer([300, 0, -300])] } {
    bare = allocated_within(deadline, () => { _ = CurrentSensor.read_current(driver.sensor) })
      + sim.bytes_allocated(() => { _ = PwmTimer.write_compare(driver.timer, 0) })

    stepping = allocated_within(deadline, () => {
      _ = driver.step(200_000) catch _ {}
    })

    expect stepping == bare
  }
}

test "a stop allocates nothing beyond its port call" {
  var driver = Driver(timer, sensor, settings)
  answer = each_timer_answer()
  for _ in 0..2 { PwmTimer.write_compare.answer_next(answer) }

  bare = sim.bytes_allocated(() => { _ = PwmTimer.write_compare(driver.timer, 0) })
  stopping = sim.bytes_allocated(() => {
    driver.stop() catch _ {}
  })

  expect stopping == bare
}
