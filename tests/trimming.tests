// What a trim does to a driver and to a compensator alone, and what isn't trimmed.

import hbridge { Compensator, CurrentSensor, Driver, Duty, Milliamps, PwmTimer, Settings }
import tasks
import ./helpers { plan, run, script_steady, sensor, settings, timer }

with hbridge

const trimmed = Settings { ..settings, trim: 3 }

// Runs the cycles, and returns the correction that's reported after each.
fn corrections_after(edit driver: Driver, cycles: [(Int, Milliamps)]) -> List<Int> {
  cycles.map(cycle => {
    _ = run(edit driver, [cycle])
    driver.compensator.correction
  })
}

test "a step adds the trim and then corrects, and so does a compensator alone" {
  (trim, written) = each((3, [553, 573, 573, 433]), (-3, [547, 567, 567, 427]))
  cycles = [(10, 0), (10, 300), (10, 10), (-10, -300)]
  corrections = [0, 20, 20, -20]

  var driver = Driver(timer, sensor, Settings { ..settings, trim })
  expect corrections_after(edit driver, cycles) == corrections
  expect PwmTimer.written(timer).map(compare => Int(compare)) == written

  var alone = Compensator(Settings { ..settings, trim })
  for at, (percent, reading) in cycles {
    expect alone.correct(Duty(percent * 10_000), reading) == written[at]
    expect alone.correction == corrections[at]
  }
}

test "a zero command is trimmed outside the band" {
  var driver = Driver(timer, sensor, trimmed)
  expect corrections_after(edit driver, [(0, 300), (0, -300)]) == [20, -20]
  expect PwmTimer.written(timer) == [523, 483]
}

// SPEC.md's rule outranks the trim.
test "a zero command inside the band writes exactly the midpoint, whatever the trim" {
  given = Settings { ..settings, trim: each(3, -3, 499, -499) }
  reading = each(-25, 0, 25)
  var driver = Driver(timer, sensor, given), alone = Compensator(given)
  expect corrections_after(edit driver, [(0, reading), (-10, 300), (0, reading), (10, reading)])
    == [0, 20, 0, 0]
  expect PwmTimer.written(timer)[0] == 500 and PwmTimer.written(timer)[2] == 500
  expect alone.correct(0, reading) == 500 and alone.correction == 0
}

test "a reversal drops the correction, and keeps the trim" {
  var driver = Driver(timer, sensor, trimmed)
  expect corrections_after(edit driver, [(10, 300), (-10, 10)]) == [20, 0]
  expect PwmTimer.written(timer) == [573, 453]
}

test "braking's correction is dropped inside the band, and the trim is kept" {
  var driver = Driver(timer, sensor, trimmed)
  expect corrections_after(edit driver, [(6, -300), (6, -10), (0, -10)]) == [-20, 0, 0]
  expect PwmTimer.written(timer) == [513, 533, 500]
}

test "a command opposes by its own sign, even if the trim takes it past the midpoint" {
  sign = each(-1, 1)
  var alone = Compensator(Settings { ..settings, trim: sign * 3 })
  expect alone.correct(Duty(-sign), sign * 300) == 500 + sign * 23
  expect alone.correct(Duty(sign), sign * 300) == 500 + sign * 23
  expect alone.correct(Duty(sign), 10) == 500 + sign * 23
  expect alone.correct(Duty(-sign), 10) == 500 + sign * 3
}

test "a step that gets no reading is still trimmed" {
  var driver = Driver(timer, sensor, trimmed)
  _ = run(edit driver, [(10, 300)])
  CurrentSensor.script_failure(sensor)
  expect driver.step(100_000) fails :sensor(:failed)
  expect corrections_after(edit driver, [(10, 10)]) == [0]
  expect PwmTimer.written(timer) == [573, 553, 553]
}

test "with no reading, even a zero command or a late step is trimmed" {
  var driver = Driver(timer, sensor, trimmed)
  CurrentSensor.script_failure(sensor)
  expect driver.step(0) fails :sensor(:failed)
  expect tasks.limit_waits(0s, () => driver.step(100_000)) fails :sensor(:canceled)
  expect PwmTimer.written(timer) == [503, 553]
  expect Compensator(trimmed).uncorrected(0) == 503
}

test "the trim is limited to the period before the correction is added" {
  var driver = Driver(timer, sensor, trimmed)
  expect corrections_after(edit driver, [(100, 0), (-100, 0), (100, -300), (-100, -300)])
    == [0, 0, -20, -3]
  expect PwmTimer.written(timer) == [1000, 3, 980, 0]
}

test "a correction that the trim left no room for stays short inside the band" {
  var driver = Driver(timer, sensor, trimmed)
  expect corrections_after(edit driver, [(97, 300), (50, 10)]) == [12, 12]
  expect PwmTimer.written(timer) == [1000, 765]
}

test "the largest trim doesn't overflow" {
  longest = Settings { period: 0xffff_ffff, dead_time: 0x7fff_ffff, band: 0, trim: 0x7fff_ffff }
  var high = Compensator(longest), low = Compensator(Settings { ..longest, trim: -0x7fff_ffff })
  expect high.correct(hbridge.full_duty, Int.max_value()) == 0xffff_ffff
  expect high.correct(hbridge.full_duty, Int.min_value()) == 0x8000_0000
  expect low.correct(-hbridge.full_duty, Int.min_value()) == 0
  expect low.correct(-hbridge.full_duty, Int.max_value()) == 0x7fff_ffff
}

test "a calibration and a stop aren't trimmed, and the driver keeps its trim" {
  var driver = Driver(timer, sensor, Settings { ..trimmed, dead_time: 5 })
  script_steady([0, 360, 960, -360, -960])
  expect driver.calibrate(plan) == trimmed
  expect driver.compensator.settings == trimmed
  expect PwmTimer.written(timer) == [500, 550, 600, 450, 400, 500]

  _ = run(edit driver, [(10, 300)])
  driver.stop()
  expect PwmTimer.written(timer)[6..] == [573, 500]
}

test "too large a trim powers the motor at a zero command, except inside the band" {
  var driver = Driver(timer, sensor, Settings { ..settings, dead_time: 499, trim: 499 })
  expect corrections_after(edit driver, [(0, 300), (0, -300)]) == [1, -499]
  CurrentSensor.script_failure(sensor)
  expect driver.step(0) fails :sensor(:failed)
  _ = run(edit driver, [(0, 0)])
  expect PwmTimer.written(timer) == [1000, 500, 999, 500]
}
