test "full reverse, zero and full forward are the ends and the middle of the period" {
  expect to_compare(-full_duty, 1000) == 0
  expect to_compare(0, 1000) == 500
  expect to_compare(full_duty, 1000) == 1000
}

test "an odd period has its midpoint on the tick below, and still reaches both ends" {
  expect to_compare(-full_duty, 999) == 0
  expect to_compare(0, 999) == 499
  expect to_compare(full_duty, 999) == 999
}

test "a tie is rounded toward the midpoint" {
  expect to_compare(1000, 1000) == 500
  expect to_compare(1001, 1000) == 501
  expect to_compare(-1000, 1000) == 500
  expect to_compare(-1001, 1000) == 499
}

test "the longest period doesn't overflow" {
  expect to_compare(full_duty, 0xffff_ffff) == 0xffff_ffff
  expect to_compare(0, 0xffff_ffff) == 0x7fff_ffff
}

test "forward and reverse mirror each other" (command: Duty, midpoint: u16) {
  period = 2 * u32(midpoint)
  expect to_compare(command, period) + to_compare(-command, period) == period
}
