// What a calibration is asked to do, and the ways that it can fail.

part of hbridge

import ./fitting { max_count }

pub data CalibrationPlan {
  command: Duty,  // The test command. It has to be positive, and mustn't write the whole period.
  limit: u32,  // The most milliamps that any reading may be from the offset.
  count: Int,  // Each stage lets this many readings go by, and then counts as many. From 1 to 1000.
  pause: Duration,  // The wait before each reading.
}

pub type CalibrationFailure =
  | bad_command
  | bad_count
  | over_limit
  | sensor(Cause)
  | timer(Cause)
  | canceled
  | timed_out
  | backward
  | too_little_current
  | no_fit

pub CalibrationFailure is Shown {
  fn text(self) -> Text {
    match self {
      :bad_command =>
        "the calibration was refused: check that its test command is positive, and low enough not "
          + "to put the timer at 0 or at the whole period"
      :bad_count => "the calibration was refused: check that its count is from 1 to {max_count}"
      :over_limit =>
        "the current went over the limit: check the wiring for a short, and that the limit allows "
          + "for the test command and the sensor's offset"
      :sensor(cause) => "couldn't read the motor's current ({cause}): check the sensor"
      :timer(cause) =>
        "couldn't write the timer's compare value ({cause}): check the timer, and that the motor "
          + "has stopped"
      :canceled => "the calibration was canceled: check what canceled its task"
      :timed_out =>
        "the calibration ran out of time: check that its deadline allows for ten times the count "
          + "of pauses, and that neither device hangs"
      :backward => "the current reads backward: check which way round the sensor is wired"
      :too_little_current =>
        "too little current flowed: check the supply and the wiring, or raise the test command"
      :no_fit =>
        "the readings don't fit a dead time: check that the shaft is held still, and that the "
          + "sensor and the supply aren't at their limits"
    }
  }
}
