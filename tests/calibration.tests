// What a calibration writes, returns and leaves behind, with scripted readings.

import hbridge {
  CalibrationFailure, CalibrationPlan, CurrentSensor, Driver, Duty, PwmTimer, Settings,
}
import ./helpers { guess, plan, readings, run, script_steady, sensor, stage_compares, timer }

with hbridge

const all_six = stage_compares + [500]

// What `readings` come to.
const measured = Settings { period: 1000, dead_time: 20, band: 25, offset: 60 }

test "a calibration returns new settings, and the next step uses them" {
  var driver = Driver(timer, sensor, guess)
  CurrentSensor.script(sensor, readings)
  expect driver.calibrate(plan) == measured
  expect PwmTimer.written(timer) == all_six
  expect driver.compensator.direction == :unknown
  expect run(edit driver, [(10, 85), (10, 86)]) == [550, 570]
}

test "a noisy sensor that reads low widens the band" {
  var driver = Driver(timer, sensor, guess)
  CurrentSensor.script(sensor, [0, 0, -41, -80])
  script_steady([306, 906, -426, -1026])
  expect driver.calibrate(plan) == Settings { period: 1000, dead_time: 19, band: 40, offset: -60 }
}

test "a reading may be at the limit, and one that's over it ends the calibration at once" {
  var driver = Driver(timer, sensor, guess)
  CurrentSensor.script(sensor, readings)
  expect driver.calibrate(CalibrationPlan { ..plan, limit: 959 }) fails :over_limit
  expect PwmTimer.written(timer) == [500, 550, 600, 500]
  expect CurrentSensor.unread(sensor) == 9
  expect driver.compensator.settings == guess

  var other = Driver("/dev/pwm1", "/dev/adc1", guess)
  CurrentSensor.script("/dev/adc1", readings)
  expect other.calibrate(CalibrationPlan { ..plan, limit: 960 }) == measured
}

test "the first stage's limit is from the old offset, even for a reading that isn't counted" {
  settings = Settings { ..guess, offset: 5000 }
  var driver = Driver(timer, sensor, settings)
  CurrentSensor.script(sensor, [3000, each(2999, 7001, Int.min_value(), Int.max_value())])
  expect driver.calibrate(plan) fails :over_limit
  expect PwmTimer.written(timer) == [500, 500]
  expect driver.compensator.settings == settings
}

test "readings that make no sense fail after all five stages, and change no setting" {
  (levels, failure) = each(
    ([0, -360, -960, 360, 960], CalibrationFailure.backward),
    ([0, 25, 960, -360, -960], CalibrationFailure.too_little_current),
    ([0, 360, 960, -360, -385], CalibrationFailure.too_little_current),
    ([0, 500, 700, -500, -700], CalibrationFailure.no_fit),
  )

  var driver = Driver(timer, sensor, guess)
  script_steady(levels)
  expect driver.calibrate(plan) fails reported and reported == failure
  expect PwmTimer.written(timer) == all_six
  expect driver.compensator.settings == guess
}

test "a bridge with no dead time is found to have none" {
  var driver = Driver(timer, sensor, guess)
  script_steady([0, 600, 1200, -600, -1200])
  expect driver.calibrate(plan) == Settings { ..guess, dead_time: 0 }
}

test "a read that fails ends the calibration as a sensor fault" {
  var driver = Driver(timer, sensor, guess)
  CurrentSensor.script(sensor, readings[..4])
  CurrentSensor.script_failure(sensor)
  expect driver.calibrate(plan) fails :sensor(:failed)
  expect PwmTimer.written(timer) == [500, 550, 500]
  expect driver.compensator.settings == guess
}

// Refuses one write, by its position, and records the others.
type FlakyTimer { failing: Int, writes: Int = 0, accepted: List<u32> = [] }

FlakyTimer is PwmTimer {
  fn write_compare(edit self, _device: Path, compare: u32) -> PwmTimer.write_compare {
    @writes += 1
    if @writes == @failing { return :failed }
    @accepted.push(compare)
    :done
  }
}

test "a write that fails, even the last, ends the calibration as a timer fault" {
  failing = each(1..=6)
  var driver = Driver(timer, sensor, guess), flaky = FlakyTimer { failing }
  CurrentSensor.script(sensor, readings)
  with PwmTimer = edit flaky { expect driver.calibrate(plan) fails :timer(:failed) }
  expect flaky.accepted == if failing == 6 { all_six[..5] } else { all_six[..failing - 1] + [500] }
  expect driver.compensator.settings == guess
}

test "if the closing write fails, its fault is reported in place of any other failure" {
  (levels, failing) = each(([0, 5000], 3), ([0, -360, -960, 360, 960], 6))
  var driver = Driver(timer, sensor, guess), flaky = FlakyTimer { failing }
  script_steady(levels)
  with PwmTimer = edit flaky { expect driver.calibrate(plan) fails :timer(:failed) }
}

test "a bad command or count is refused, and nothing is touched" {
  var driver = Driver(timer, sensor, guess)
  expect run(edit driver, [(10, 300)]) == [555]
  expect driver.calibrate(CalibrationPlan { ..plan, command: each(0, -200_000) }) fails :bad_command
  expect driver.calibrate(CalibrationPlan { ..plan, count: each(0, 1001) }) fails :bad_count
  expect CurrentSensor.read_current.calls.size == 1 and PwmTimer.write_compare.calls.size == 1
  expect run(edit driver, [(10, 10)]) == [555]
}

test "a command that would write 0 or the whole period is refused, ahead of a bad count" {
  (period, command) = each((1000, 1_000_000), (1000, 999_001), (100, 990_001))
  var driver = Driver(timer, sensor, Settings { ..guess, period: u32(period) })
  script_steady([0, 2760, 6000, -2760, -6000])
  too_hard = CalibrationPlan { ..plan, command: Duty(command), limit: 8000, count: each(2, 0) }
  expect driver.calibrate(too_hard) fails :bad_command
  expect CurrentSensor.read_current never called and PwmTimer.write_compare never called
}

test "a command that leaves one tick at each end of the period is accepted" {
  hardest = CalibrationPlan { ..plan, command: 999_000, limit: 8000 }
  var driver = Driver(timer, sensor, guess)
  script_steady([0, 2760, 5748, -2760, -5748])
  expect driver.calibrate(hardest).dead_time == 20
  expect PwmTimer.written(timer) == [500, 750, 999, 250, 1, 500]

  var coarse = Driver("/dev/pwm1", sensor, Settings { ..guess, period: 100 })
  script_steady([0, 2760, 5640, -2760, -5640])
  expect coarse.calibrate(CalibrationPlan { ..hardest, command: 990_000 }).dead_time == 2
  expect PwmTimer.written("/dev/pwm1") == [50, 75, 99, 25, 1, 50]
}

test "a calibration drops the correction, and leaves the direction" {
  var driver = Driver(timer, sensor, guess)
  expect run(edit driver, [(10, 300)]) == [555]
  CurrentSensor.script(sensor, readings)
  expect driver.calibrate(plan) == measured
  expect driver.compensator.direction == :forward
  expect run(edit driver, [(10, 70), (10, 300), (-10, 70)]) == [550, 570, 450]
}

test "the largest plan and the most extreme readings don't overflow" {
  most = 0xffff_ffff
  offset = each(Int.min_value() + most, Int.max_value() - most)
  settings = Settings { period: 0xffff_ffff, dead_time: 0, band: 0, offset }
  var driver = Driver(timer, sensor, settings)
  for current in [0, 1, most, -1, -most] {
    CurrentSensor.script(sensor, List.filled(2000, offset + current))
  }

  largest = CalibrationPlan {
    command: hbridge.full_duty - 1,
    limit: 0xffff_ffff,
    count: 1000,
    pause: 1h,
  }

  expect driver.calibrate(largest) == Settings { ..settings, dead_time: 0x3fff_f79c }
  expect CurrentSensor.unread(sensor) == 0
}

test "a sensor that clips spoils the dead time, and hides a current that's over the limit" {
  var driver = Driver(timer, sensor, Settings { ..guess, dead_time: 20 })
  script_steady([0, 360, 800, -360, -800])  // The full commands really drive 960 mA.
  expect driver.calibrate(CalibrationPlan { ..plan, limit: 900 })
    == Settings { period: 1000, dead_time: 9, band: 25, offset: 0 }
}

test "one spike in the first stage widens the band, and calibrating again doesn't narrow it" {
  var driver = Driver(timer, sensor, Settings { ..guess, dead_time: 20 })
  for (last, offset) in [(170, 1), (0, 0)] {
    CurrentSensor.script(sensor, List.filled(399, 0) + [last])
    script_steady([360, 960, -360, -960], count: 200)
    expect driver.calibrate(CalibrationPlan { ..plan, count: 200 })
      == Settings { period: 1000, dead_time: 20, band: 338, offset }
  }
}

test "with an odd period, a calibration and a stop have their midpoint on the tick below" {
  var driver = Driver(timer, sensor, Settings { ..guess, period: 999, dead_time: 20 })
  script_steady([0, 360, 960, -360, -960])
  expect driver.calibrate(plan).dead_time == 19
  expect PwmTimer.written(timer) == [499, 549, 599, 450, 400, 499]
  driver.stop()
  expect PwmTimer.written(timer)[6..] == [499]
}

test "a calibration that fails drops the correction too, and leaves the direction and the trim" {
  var driver = Driver(timer, sensor, Settings { ..guess, dead_time: 20, trim: 3 })
  expect run(edit driver, [(10, 300)]) == [573]
  CurrentSensor.script(sensor, [2001])
  expect driver.calibrate(plan) fails :over_limit
  expect driver.compensator.direction == :forward
  expect run(edit driver, [(10, 10), (10, 26)]) == [553, 573]
  expect PwmTimer.written(timer) == [573, 500, 500, 553, 573]
}
