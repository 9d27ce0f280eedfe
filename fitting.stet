// Works out new settings from the readings that a calibration took. It uses no ports.
//
// With the shaft held still, the current is in proportion to the ticks that are left once the dead
// time is lost. So a line through the half and the full commands' currents reaches zero at one dead
// time. Using both directions cancels the offset.

import ./compensator { Milliamps, Settings }
import ./duty { Duty }

pub const max_count = 1000

// Why a calibration's readings give no settings.
pub type Misfit = backward | too_little_current | no_fit

// The readings that one stage counted.
pub type Counted = List<Milliamps> where 1 <= it.size <= max_count

pub data Stages {
  zero: Counted,
  half: Counted,
  full: Counted,
  minus_half: Counted,
  minus_full: Counted,
}
  where half.size == zero.size
    and full.size == zero.size
    and minus_half.size == zero.size
    and minus_full.size == zero.size

pub spec fn is_within(readings: [Milliamps], offset: Int, distance: Int) -> Bool {
  every reading in readings { offset - distance <= reading <= offset + distance }
}

// Whether the second stage's mean is more than the band above the first's.
spec fn gains(low: [Milliamps], high: [Milliamps], band: Int) -> Bool {
  high.sum() - low.sum() > low.size * band
}

// Returns the readings' mean, to the nearest milliamp, with a tie toward zero.
pub fn offset_of(zero: Counted) -> Milliamps {
  spec sum = zero.sum()

  claim 2 * (result * zero.size - sum).abs() <= zero.size
  claim if 2 * (result * zero.size - sum).abs() == zero.size {
    result.abs() * zero.size < sum.abs()
  }

  Int(total(zero).div_round(zero.size, :half_down) else never)
}

// Returns the settings that the stages of a calibration with this test command call for.
pub fn fit(settings: Settings, command: Duty, stages: Stages) -> Settings fails Misfit {
  proved require command > 0 and settings.period > 0

  // The current limit sees to this, so a band that the current has cleared always fits in a u32.
  proved require is_within(stages.full, offset_of(stages.zero), u32.max_value())

  spec size = stages.zero.size
  spec rest = offset_of(stages.zero)
  spec width = max(settings.band, 2 * furthest(stages.zero, rest))
  spec is_backward =
    stages.full.sum() < size * (rest - width) and stages.minus_full.sum() > size * (rest + width)

  spec is_enough = gains(stages.zero, stages.half, width)
    and gains(stages.half, stages.full, width)
    and gains(stages.minus_half, stages.zero, width)
    and gains(stages.minus_full, stages.minus_half, width)

  // Before it's rounded, the dead time is `top / (2 * (b - a))`.
  spec a = stages.half.sum() - stages.minus_half.sum()
  spec b = stages.full.sum() - stages.minus_full.sum()
  spec period = settings.period
  spec top = (duty.to_compare(command / 2, period) - duty.to_compare(-command / 2, period)) * b
    - (duty.to_compare(command, period) - duty.to_compare(-command, period)) * a

  claim (fails :backward) == is_backward
  claim (fails :too_little_current) == (not is_backward and not is_enough)
  claim succeeds == (is_enough and top > a - b)
  claim if is_enough { succeeds or fails :no_fit }

  claim if succeeds {
    result.offset == rest
      and result.band == width
      and (2 * result.dead_time - 1) * (b - a) < top <= (2 * result.dead_time + 1) * (b - a)
  }

  // The driver can use the result, and no counted reading of a motor at rest would be corrected.
  claim if succeeds {
    result.period == settings.period
      and result.trim == settings.trim
      and 2 * result.dead_time < result.period
      and is_within(stages.zero, result.offset, result.band)
  }

  offset = offset_of(stages.zero)
  band = max(i128(settings.band), 2 * furthest(stages.zero, offset))

  // Every stage has the same count, so totals stand in for the means, and nothing is rounded.
  count = stages.zero.size
  margin = band * count
  zero = total(stages.zero)
  half = total(stages.half)
  full = total(stages.full)
  minus_half = total(stages.minus_half)
  minus_full = total(stages.minus_full)

  no_current = i128(offset) * count
  if full < no_current - margin and minus_full > no_current + margin { fail :backward }

  least_gain = min(min(half - zero, full - half), min(zero - minus_half, minus_half - minus_full))
  if least_gain <= margin { fail :too_little_current }

  // The full stage is within the limit and has cleared the band, so the band fits in a u32.
  prove stages.full.sum() <= count * (offset + u32.max_value())

  dead_time = dead_time_of(
    Swing { ticks: ticks_across(command / 2, settings.period), current: half - minus_half },
    Swing { ticks: ticks_across(command, settings.period), current: full - minus_full },
  )

  if dead_time < 0 { fail :no_fit }
  Settings { ..settings, dead_time: u32(dead_time), band: u32(band), offset }
}

fn total(readings: Counted) -> i128 {
  claim result == readings.sum()
  claim readings.size * Int.min_value() <= result <= readings.size * Int.max_value()

  readings.sum(reading => i128(reading))
}

fn furthest(readings: Counted, offset: Milliamps) -> i128 {
  claim is_within(readings, offset, result)
  claim any reading in readings { (reading - offset).abs() == result }

  readings.map(reading => (i128(reading) - offset).abs()).max() else never
}

// The difference between a command's stage and its opposite's, in compare value and total current.
type Swing { ticks: Int, current: i128 }

fn ticks_across(command: Duty, period: u32) -> Int {
  Int(duty.to_compare(command, period)) - duty.to_compare(-command, period)
}

// Rounds to the nearest tick. A tie goes down even below zero, which `:half_down` wouldn't do.
fn dead_time_of(half: Swing, full: Swing) -> i128 {
  proved require 0 <= half.ticks <= full.ticks <= u32.max_value()
  proved require 0 < half.current < full.current <= 1 << 74

  spec rise = full.current - half.current
  spec exact = half.ticks * full.current - full.ticks * half.current

  claim (2 * result - 1) * rise < exact <= (2 * result + 1) * rise
  claim 2 * result <= half.ticks

  gain = full.current - half.current
  (half.ticks * full.current - full.ticks * half.current + gain - 1).floor_div(2 * gain)
}
