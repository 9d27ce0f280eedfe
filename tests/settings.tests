// Which settings a driver and a compensator accept, and how they refuse the others.

import hbridge { Compensator, DeadTimeTooLong, Driver, Settings, TrimTooLarge }
import ./helpers { sensor, settings, timer }

test "the dead time has to be less than half of the period" {
  expect Compensator(Settings { ..settings, dead_time: each(0, 499) }) succeeds
  expect Compensator(Settings {
    ..settings,
    dead_time: each(500, 0xffff_ffff),
  }) fails DeadTimeTooLong { period: 1000, .. }

  expect Compensator(Settings { period: 0, dead_time: 0, band: 0 }) fails DeadTimeTooLong { .. }
}

test "a refusal holds the settings that were refused" {
  expect Compensator(Settings { ..settings, dead_time: 700 }) fails DeadTimeTooLong {
    period: 1000,
    dead_time: 700,
  }
}

test "a driver refuses a dead time that's too long" {
  expect Driver(timer, sensor, Settings { ..settings, dead_time: 500 }) fails DeadTimeTooLong { .. }
}

test "the trim is 0 unless it's given" {
  expect Settings { period: 1000, dead_time: 20, band: 25 }.trim == 0
}

test "a trim of less than half of the period is accepted, either way" {
  given = Settings { ..settings, period: each(1000, 999), trim: each(499, -499) }
  expect Driver(timer, sensor, given).compensator.settings == given
  expect Compensator(given).settings == given
}

test "any larger trim is refused" {
  period: u32 = each(1000, 999)
  trim = each(500, -500, Int.max_value(), Int.min_value())
  given = Settings { ..settings, period, trim }
  expect Driver(timer, sensor, given) fails TrimTooLarge(e) and e == TrimTooLarge { period, trim }
  expect Compensator(given) fails TrimTooLarge(e) and e == TrimTooLarge { period, trim }
}

test "if the dead time is too long as well, that's what is reported" {
  given = Settings { ..settings, dead_time: 500, trim: 500 }
  expect Driver(timer, sensor, given) fails DeadTimeTooLong { period: 1000, dead_time: 500 }
  expect Compensator(given) fails DeadTimeTooLong { period: 1000, dead_time: 500 }
}

test "a refusal's text gives the setting and the period" {
  expect "{DeadTimeTooLong { period: 8, dead_time: 4 }}"
    == "a dead time of 4 ticks isn't less than half of a period of 8 ticks"
  expect "{TrimTooLarge { period: 999, trim: -500 }}"
    == "a trim of -500 ticks isn't less than half of a period of 999 ticks, either way"
}
