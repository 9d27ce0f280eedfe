import ./tests/helpers { guess }

// Fits a test command of 20%, whose other four stages each read a steady value.
fn fit_steady(zero: Counted, others: [Milliamps; 4]) -> Settings {
  [half, full, minus_half, minus_full] =
    others.map(reading => List.filled(zero.size, reading)) else panic("there are four")
  fit(guess, 200_000, Stages { zero, half, full, minus_half, minus_full })
}

test "the offset is the nearest milliamp to the mean, with a tie toward zero" {
  expect offset_of([58, 63]) == 60
  expect offset_of([-58, -63]) == -60
  expect offset_of([60, 61, 61]) == 61
  expect offset_of([-60, -61, -61]) == -61
  expect offset_of([Int.min_value(), Int.max_value()]) == 0

  extreme = each(Int.min_value(), Int.max_value())
  expect offset_of(List.filled(max_count, extreme)) == extreme
}

test "the band widens to twice the furthest reading, and never narrows" {
  expect fit_steady([0, 0, 60], [600, 1200, -600, -1200]).band == 80
  expect fit_steady([0, 0, -60], [600, 1200, -600, -1200]).band == 80
  expect fit_steady([-12, 12], [600, 1200, -600, -1200]).band == 25
}

test "a dead time that's half way between two ticks goes down, even from zero" {
  expect fit_steady([-41, -80], [306, 906, -426, -1026])
    == Settings { period: 1000, dead_time: 19, band: 40, offset: -60 }
  expect fit_steady([0], [365, 965, -366, -966]).dead_time == 20
  expect fit_steady([0], [605, 1205, -606, -1206]).dead_time == 0
  expect fit_steady([0], [606, 1206, -606, -1206]) fails :no_fit
}

test "the sensor is backward only if both full commands are beyond the new band the wrong way" {
  expect fit_steady([80, 120], [100, 59, 100, 141]) fails :backward
  expect fit_steady([80, 120], [100, 60, 100, 141]) fails :too_little_current
  expect fit_steady([80, 120], [100, 59, 100, 140]) fails :too_little_current
}

test "each of the four gains has to be more than the new band" {
  expect fit_steady([80, 120], [141, 182, 59, 18]) succeeds
  others = each([140, 182, 59, 18], [141, 181, 59, 18], [141, 182, 60, 18], [141, 182, 59, 19])
  expect fit_steady([80, 120], others) fails :too_little_current
}

test "a gain from zero starts at the first stage's exact mean, and not at the offset" {
  stages = Stages {
    zero: [0, 1],
    half: [26, 26],
    full: [900, 900],
    minus_half: [-25, -25],
    minus_full: [-900, -900],
  }

  expect fit(guess, 200_000, stages) succeeds
  expect fit(guess, 200_000, Stages { ..stages, half: [25, 26] }) fails :too_little_current
}
