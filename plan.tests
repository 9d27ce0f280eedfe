test "a bad command's text gives both of its limits" {
  expect "{CalibrationFailure.bad_command}"
    == "the calibration was refused: check that its test command is positive, and low enough not "
      + "to put the timer at 0 or at the whole period"
}

test "each failure has its own text, which says what to check" {
  failures: List<CalibrationFailure> = [
    :bad_command,
    :bad_count,
    :over_limit,
    :sensor(:failed),
    :timer(:failed),
    :canceled,
    :timed_out,
    :backward,
    :too_little_current,
    :no_fit,
  ]
  texts = failures.map(failure => "{failure}")
  expect texts.all(text => text.contains(": check "))
  expect Set.of(texts).size == failures.size
}
