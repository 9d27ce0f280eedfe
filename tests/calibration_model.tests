// Runs a calibration beside a plain model, which is written from the rules in README.md and
// NOTES.md. It shares only the bare compare values, which model.tests checks.

import hbridge {
  CalibrationFailure, CalibrationPlan, Compensator, CurrentSensor, Driver, Duty, PwmTimer, Settings,
}

with hbridge

// The numbers are small, so that ties and the edges of each rule come up often.
type Small = Int where 0 <= it <= 6
type Signed = Int where -6 <= it <= 6
type Count = Int where 1 <= it <= 3
type Positive = Duty where it > 0

type Outcome = settings(Settings) | failure(CalibrationFailure)
type Model { written: List<u32> = [], reads: Int = 0 }

// With a count of at most three, a mean is a whole number of sixths.
fn sixths(readings: [Int]) -> Int { readings.sum() * 6 / readings.size }

// Searches for the whole number that's nearest to a fraction, and breaks a tie by the lowest rank.
fn nearest(top: Int, bottom: Int, rank: pure fn(Int) -> Int) -> Int {
  candidates = [-1, 0, 1].map(step => top / bottom + step)
  candidates.min_by(whole => ((whole * bottom - top).abs(), rank(whole)))
    else panic("there are three")
}

fn Model.calibrate(edit self, before: Settings, plan: CalibrationPlan, script: [Int?]) -> Outcome {
  untrimmed = Compensator(Settings { ..before, trim: 0 })
  for command in [plan.command, -plan.command] {
    compare = untrimmed.uncorrected(Duty(command))
    if compare == 0 or compare == before.period { return :failure(:bad_command) }
  }

  var offset = before.offset, band = Int(before.band), means = List<Int>()
  for command in [0, plan.command / 2, plan.command, -(plan.command / 2), -plan.command] {
    @written.push(untrimmed.uncorrected(Duty(command)))
    var taken = List<Int>()
    for _ in 0..2 * plan.count {
      @reads += 1
      reading = script[@reads - 1] else return :failure(:sensor(:failed))
      if (reading - offset).abs() > plan.limit { return :failure(:over_limit) }
      taken.push(reading)
    }

    counted = taken.last_items(plan.count)
    if means.is_empty() {
      offset = nearest(sixths(counted), 6, whole => whole.abs())
      for reading in counted { band = max(band, 2 * (reading - offset).abs()) }
    }

    means.push(sixths(counted) - 6 * offset)
  }

  if means[2] < -6 * band and means[4] > 6 * band { return :failure(:backward) }
  for (from, to, sign) in [(0, 1, 1), (1, 2, 1), (0, 3, -1), (3, 4, -1)] {
    if not (sign * (means[to] - means[from]) > 6 * band) { return :failure(:too_little_current) }
  }

  (half_ticks, full_ticks) = (Int(@written[1]) - @written[3], Int(@written[2]) - @written[4])
  (a, b) = (means[1] - means[3], means[2] - means[4])
  dead_time = nearest(half_ticks * b - full_ticks * a, 2 * (b - a), whole => whole)
  if dead_time < 0 { return :failure(:no_fit) }
  :settings(Settings {
    period: before.period,
    dead_time: u32(dead_time),
    band: u32(band),
    offset,
    trim: before.trim,
  })
}

// What the sensor reads in each stage, before its noise.
type Motor { offset: Signed, is_backward: Bool, gains: [Small; 4], noise: [Signed; 7] }

fn Motor.script(self, count: Count, failing: u8) -> List<Int?> {
  [half, full, minus_half, minus_full] =
    @gains.map(gain => 6 + 4 * gain) else panic("there are four")
  levels = [0, half, half + full, -minus_half, -minus_half - minus_full]
  sign = if @is_backward { -1 } else { 1 }
  List.filled_by(10 * count, at => {
    reading = @offset + sign * levels[at / (2 * count)] + @noise[at % 7]
    if at + 100 == failing { none } else { some(reading) }
  })
}

test "a calibration agrees with the model" (
  motor: Motor,
  spare: u8,
  band: Small,
  offset: Signed,
  lean: Signed,
  command: Positive,
  count: Count,
  headroom: u8,
  failing: u8,
) {
  trim = lean.clamp(-Int(spare) / 2, spare / 2)  // The driver would refuse any more.
  before = Settings { period: 1 + u32(spare), dead_time: 0, band: u32(band), offset, trim }
  plan = CalibrationPlan { command, limit: 255 - u32(headroom), count, pause: 1ms }
  script = motor.script(count, failing)
  for entry in script {
    if entry is some(reading) {
      CurrentSensor.script("/dev/adc0", [reading])
    } else {
      CurrentSensor.script_failure("/dev/adc0")
    }
  }

  var model = Model {}, driver = Driver("/dev/pwm0", "/dev/adc0", before)
  expected = model.calibrate(before, plan, script)
  outcome = Outcome.settings(driver.calibrate(plan)) catch failure { Outcome.failure(failure) }

  expect outcome == expected
  closing: List<u32> = if expected is :failure(:bad_command) { [] } else { [before.period / 2] }
  expect PwmTimer.written("/dev/pwm0") == model.written + closing
  expect CurrentSensor.unread("/dev/adc0") == script.size - model.reads
  expect driver.compensator.settings == if expected is :settings(after) { after } else { before }
}
