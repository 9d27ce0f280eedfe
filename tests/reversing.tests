// What the timer gets when a command opposes the current, in a reversal, while braking or under a
// load.

import hbridge { Compensator, CurrentSensor, Direction, Driver, Duty, PwmTimer }
import ./helpers { fifth, run, sensor, settings, timer }

with hbridge

test "a gentle reversal is uncorrected until the current has crossed the band" {
  var driver = Driver(timer, sensor, settings)
  for cycle in [(10, 300), (-8, 100), (-8, 20), (-8, -25)] {
    _ = run(edit driver, [cycle])
    expect driver.compensator.direction == :forward
  }

  _ = run(edit driver, [(-8, -26)])
  expect driver.compensator.direction == :reverse
  expect PwmTimer.written(timer) == [570, 480, 460, 460, 440]
}

test "a correction that a reversal dropped doesn't come back inside the band" {
  var driver = Driver(timer, sensor, settings)
  _ = run(edit driver, [(-10, -300), (3, -25), (-3, -25)])
  expect driver.compensator.direction == :reverse
  expect PwmTimer.written(timer) == [430, 515, 485]
}

test "braking's correction is dropped inside the band, by a driver and by a compensator alone" {
  (sign, braking, written) = each(
    (1, Direction.reverse, [620, 510, 530, 530, 550, 550]),
    (-1, Direction.forward, [380, 490, 470, 470, 450, 450]),
  )

  var driver = Driver(timer, sensor, settings), alone = Compensator(settings)
  for at, (percent, current) in [(20, 300), (6, -300), (6, -25), (6, 10), (6, 26), (6, 10)] {
    _ = run(edit driver, [(sign * percent, sign * current)])
    expect PwmTimer.written(timer)[at] == written[at]
    expect alone.correct(Duty(sign * percent * 10_000), sign * current) == written[at]
    expect (driver.compensator.direction == braking) == (1 <= at <= 3)
    expect alone.direction == driver.compensator.direction
  }
}

test "under a load that overruns the motor, the correction comes and goes" {
  var driver = Driver(timer, sensor, settings)
  _ = run(edit driver, [(30, 300), (30, -40), (30, -10), (30, -26), (-2, -10), (2, -10), (-2, -10)])
  expect PwmTimer.written(timer) == [670, 630, 650, 630, 470, 510, 490]
}

test "a reversal isn't resisted after noise at the band's edge, or after a stop" {
  var driver = Driver(timer, sensor, settings)
  _ = run(edit driver, [(10, 300), (-8, 20), (-8, 30), (-8, 20)])
  driver.stop()
  _ = run(edit driver, [(-8, 30), (-8, 20)])
  expect PwmTimer.written(timer) == [570, 460, 480, 460, 500, 480, 460]
}

test "an opposing command is uncorrected inside the band after a failed read" {
  var driver = Driver(timer, sensor, settings)
  _ = run(edit driver, [(-10, 300)])
  CurrentSensor.script_failure(sensor)
  expect driver.step(100_000) fails :sensor(:failed)
  _ = run(edit driver, [(-10, 300), (-10, 10)])
  expect PwmTimer.written(timer) == [470, 550, 470, 450]
}

test "an opposing command is uncorrected inside the band after a failed write" {
  var driver = Driver(timer, sensor, settings)
  _ = run(edit driver, [(-10, 300)])
  PwmTimer.set_broken(timer, true)
  expect run(edit driver, [(10, 300)]) fails :timer(:failed)
  PwmTimer.set_broken(timer, false)
  _ = run(edit driver, [(-10, 300), (-10, 10)])
  expect PwmTimer.written(timer) == [470, 470, 450]
}

test "inside the band, the smallest command with the direction keeps the correction" {
  var compensator = Compensator(settings)
  sign = each(-1, 1)
  expect compensator.correct(0, sign * 26) == 500 + sign * 20
  expect compensator.correct(Duty(sign), 10) == 500 + sign * 20
}

test "inside the band, the smallest command against the direction drops the correction" {
  var compensator = Compensator(settings)
  sign = each(-1, 1)
  expect compensator.correct(each(-1, 0, 1), sign * 26) == 500 + sign * 20
  expect compensator.correct(Duty(-sign), each(-25, 0, 25)) == 500
  expect compensator.correction == 0
}

test "a correction that comes back outside the band is dropped again inside it" {
  var compensator = Compensator(settings)
  _ = compensator.correct(each(fifth, -fifth), 26)
  compensator.drop_correction()
  expect compensator.correct(-fifth, 26) == 420
  expect compensator.correct(-fifth, 10) == 400
}
