// The correction alone: the band, what's held inside it, and the offset.

import ./tests/helpers { fifth }

const settings = Settings { period: 1000, dead_time: 20, band: 50 }

test "the dead time is added for a forward current, and subtracted for a reverse one" {
  var compensator = Compensator(settings)
  expect compensator.correct(fifth, 51) == 620
  expect compensator.correct(fifth, -51) == 580
  expect compensator.correct(-fifth, 51) == 420
  expect compensator.correct(-fifth, -51) == 380
}

test "nothing is corrected until the current first leaves the band" {
  var compensator = Compensator(settings)
  expect compensator.correct(fifth, each(-50, 0, 50)) == 600
  expect compensator.direction == :unknown
}

test "the last decision holds all the way across the band" {
  var compensator = Compensator(settings)
  expect [51, 50, 0, -50].map(current => compensator.correct(fifth, current)) == [620; 4]
  expect compensator.direction == :forward
  expect [-51, -50, 0, 50].map(current => compensator.correct(-fifth, current)) == [380; 4]
  expect compensator.direction == :reverse
}

test "a zero command is corrected outside the band, and gives the midpoint inside it" {
  var compensator = Compensator(settings)
  expect compensator.correct(0, 51) == 520
  expect compensator.correct(0, 50) == 500
  expect compensator.direction == :forward
}

test "after a zero command, the correction only comes back outside the band" {
  var compensator = Compensator(settings)
  expect compensator.correct(fifth, 51) == 620
  expect compensator.correct(0, 10) == 500
  expect compensator.correct(fifth, 10) == 600
  expect compensator.correct(fifth, 51) == 620
}

test "a correction that was cut short doesn't grow inside the band" {
  var compensator = Compensator(settings)
  expect compensator.correct(990_000, 51) == 1000
  expect compensator.correct(fifth, 10) == 605
  expect compensator.correct(-990_000, -51) == 0
  expect compensator.correct(-fifth, 10) == 395
}

test "with no band, only a current of zero holds the decision" {
  var compensator = Compensator(Settings { ..settings, band: 0 })
  expect [1, 0, -1, 0].map(current => compensator.correct(fifth, current)) == [620, 620, 580, 600]
  expect [-1, 0].map(current => compensator.correct(-fifth, current)) == [380, 380]
}

test "the largest numbers don't overflow" {
  var compensator = Compensator(Settings { period: 0xffff_ffff, dead_time: 0x7fff_ffff, band: 0 })
  expect compensator.correct(duty.full_duty, Int.max_value()) == 0xffff_ffff
  expect compensator.correct(-duty.full_duty, Int.min_value()) == 0
  expect compensator.correct(0, 1) == 0xffff_fffe
}

test "the current is the reading less the offset" {
  var compensator = Compensator(Settings { period: 1000, dead_time: 20, band: 25, offset: 60 })
  expect compensator.correct(100_000, 85) == 550
  expect compensator.correct(100_000, 86) == 570
  expect compensator.correct(0, 35) == 500
  expect compensator.correct(-100_000, 34) == 430
  expect compensator.correct(100_000, Int.min_value()) == 530
}

test "the current is exact, however extreme the reading and the offset are" {
  (offset, reading, compare) = each(
    (-60, Int.max_value(), 620),
    (Int.min_value(), Int.max_value(), 620),
    (Int.min_value(), Int.min_value() + 51, 620),
    (Int.min_value(), Int.min_value() + 50, 600),
    (Int.max_value(), Int.max_value() - 50, 600),
    (Int.max_value(), Int.max_value() - 51, 580),
    (Int.max_value(), Int.min_value(), 580),
  )

  var compensator = Compensator(Settings { ..settings, offset })
  expect compensator.correct(fifth, reading) == compare
}
