// Drives a brushed motor through an H-bridge, and corrects its duty for dead time. This file has
// the package's public names, its ports, the step and the stop. calibration.stet has `calibrate`.

pub module

must not panic

part calibration, plan

import tasks
import ./compensator
import ./duty

pub const full_duty = duty.full_duty
pub type Duty = duty.Duty
pub type Milliamps = compensator.Milliamps
pub type Direction = compensator.Direction
pub type Settings = compensator.Settings
pub type DeadTimeTooLong = compensator.DeadTimeTooLong
pub type TrimTooLarge = compensator.TrimTooLarge
pub type Compensator = compensator.Compensator

// The operations of these ports may wait, so that a provider can use a device file. They have no
// `reads` or `writes` verbs, because a package that calls such an operation can only be added as
// trusted. It's the user's provider that opens the path, under the program's own limits.
//
// Waiting rules out `claim never allocates` on the driver, so test/heap.sh checks that instead.
pub port PwmTimer {
  // Sets how many ticks of each period the bridge's output is positive for.
  write_compare(device: Path, compare: u32) within forever -> done | failed
}

pub port CurrentSensor {
  // A reading is used even if it comes after the caller's deadline.
  read_current(device: Path) within forever -> milliamps(Milliamps) | failed
}

// Only this method writes to a timer, and its callers prove that the value is within the period.
claim never uses PwmTimer except [Driver.write]

// Why a device didn't answer. The last three come from a wait that was interrupted, or that broke.
pub type Cause = failed | timed_out | canceled | malformed

// After a sensor fault, the command has been written uncorrected. After a timer fault, the timer
// may still have its earlier value. If both devices fail, the timer's fault is the one that's
// reported.
pub type Fault = sensor(Cause) | timer(Cause)

pub Fault is Shown {
  fn text(self) -> Text {
    match self {
      :sensor(cause) => "couldn't read the motor's current ({cause}), so the duty is uncorrected"
      :timer(cause) => "couldn't write the timer's compare value ({cause})"
    }
  }
}

// Drives one motor. It's unique because a copy wouldn't know what the original had since applied.
pub unique type Driver {
  pub readonly timer: Path,
  pub readonly sensor: Path,
  pub readonly compensator: Compensator,
}
  claim every method {
    @timer == old @timer
      and @sensor == old @sensor
      and @compensator.settings.period == (old @compensator).settings.period
      and @compensator.settings.trim == (old @compensator).settings.trim
  }

  claim every method except [calibrate] { @compensator.settings == old @compensator.settings }

  // Only a step has a reading, so nothing else may turn the direction or add to the correction.
  claim every method except [step] {
    @compensator.direction == old @compensator.direction
      and @compensator.correction.abs() <= (old @compensator).correction.abs()
  }

  // Any other write has no correction in it, so it mustn't leave one for the next step to hold.
  claim every method except [step, write] {
    if PwmTimer.write_compare called { @compensator.correction == 0 }
  }

// Doesn't touch the devices. The timer has to be running with the period and dead time given here.
pub fn Driver.new(take timer: Path, take sensor: Path, settings: Settings) -> Driver
    fails DeadTimeTooLong | TrimTooLarge {
  claim (fails DeadTimeTooLong) == (2 * settings.dead_time >= settings.period)
  claim fails == (2 * max(settings.dead_time, settings.trim.abs()) >= settings.period)
  claim if succeeds {
    result.timer == old timer
      and result.sensor == old sensor
      and result.compensator.settings == settings
      and result.compensator.direction is :unknown
  }

  Driver { timer, sensor, compensator: Compensator(settings) }
}

// Runs one control cycle: reads the current, and writes and returns the corrected compare value.
pub fn Driver.step(edit self, command: Duty) -> u32 fails Fault
    uses CurrentSensor, PwmTimer, tasks {
  spec start = old @compensator
  spec period = start.settings.period
  spec band = start.settings.band
  spec dead_time = start.settings.dead_time
  spec offset = start.settings.offset
  spec uncorrected = (duty.to_compare(command, period) + start.settings.trim).clamp(0, period)

  claim @timer == old @timer and @sensor == old @sensor and @compensator.settings == start.settings

  // A cycle reads its own sensor once, and then writes its own timer once, whatever fails.
  claim CurrentSensor.read_current.calls.size == 1 and PwmTimer.write_compare.calls.size == 1
  claim before CurrentSensor.read_current(device) { device == old @sensor }
  claim before PwmTimer.write_compare(device, _) {
    device == old @timer and CurrentSensor.read_current called
  }

  // These are about what the timer is sent, so they hold even if the write then fails.
  claim before PwmTimer.write_compare(_, compare) {
    0 <= compare <= period
      and (uncorrected - dead_time <= compare <= uncorrected + dead_time
        or (command == 0 and compare == period / 2))
  }

  claim before PwmTimer.write_compare(_, compare) {
    every CurrentSensor.read_current(_) returned reading {
      match reading {
        :milliamps(raw) if raw - offset > band => compare == min(uncorrected + dead_time, period)
        :milliamps(raw) if raw - offset < -band => compare == max(uncorrected - dead_time, 0)
        :milliamps(_) if command == 0 => compare == period / 2
        :milliamps(_) if command * start.direction.sign() < 0 => compare == uncorrected
        :milliamps(_) => compare == (uncorrected + start.correction).clamp(0, period)
        else => compare == uncorrected
      }
    }
  }

  // Only a current that's been read beyond the band can take anything from the command.
  claim before PwmTimer.write_compare(_, compare) {
    if (command > 0 and compare < uncorrected) or (command < 0 and compare > uncorrected) {
      every CurrentSensor.read_current(_) returned reading {
        reading is :milliamps(raw) and (raw - offset).abs() > band
      }
    }
  }

  claim every CurrentSensor.read_current(_) returned reading {
    @compensator.direction == match reading {
      :milliamps(raw) if raw - offset > band => Direction.forward
      :milliamps(raw) if raw - offset < -band => Direction.reverse
      else => start.direction
    }
  }

  // The next cycle can only hold a correction that the timer has accepted.
  claim if succeeds {
    PwmTimer.write_compare(_, result) returned :done
      and every CurrentSensor.read_current(_) returned reading {
        @compensator.correction == match reading {
          :milliamps(raw) if command == 0 and (raw - offset).abs() <= band => 0
          else => result - uncorrected
        }
      }
  } else {
    @compensator.correction == 0
  }

  // A fault is reported exactly when a device didn't answer.
  claim (fails :timer(_)) == (not PwmTimer.write_compare returned :done)
  claim succeeds
    == (CurrentSensor.read_current returned :milliamps(_) and PwmTimer.write_compare returned :done)

  reading = read_current(@sensor) catch fault {
    // The command still goes out, or a dead sensor would leave the motor deaf to a command to stop.
    despite_deadline(() => @write_without_correction(@compensator.uncorrected(command)))
    fail fault
  }

  compare = @compensator.correct(command, reading)
  despite_deadline(() => @write(compare))
  compare
}

// Writes the midpoint, with no trim, without waiting for the sensor. A timer keeps its last value,
// so call this before the program ends. It works until 5 s after a cancel or a deadline.
pub fn Driver.stop(edit self) fails Fault uses PwmTimer {
  claim @timer == old @timer and @sensor == old @sensor
  claim @compensator.settings == old @compensator.settings

  claim PwmTimer.write_compare.calls.size == 1
  claim before PwmTimer.write_compare(device, compare) {
    device == old @timer and compare == (old @compensator).settings.period / 2
  }

  claim succeeds == (PwmTimer.write_compare returned :done)
  claim succeeds or fails :timer(_)
  claim @compensator.correction == 0 and @compensator.direction == old @compensator.direction

  as_cleanup(() => @write_without_correction(@compensator.bare(0)))
}

// Past the caller's deadline, only a cleanup can still write. A cancel is left to refuse the write,
// since whoever canceled may have stopped the motor already. A write that starts in time isn't made
// a cleanup, so that a deadline or a cancel still ends the wait for a timer that hangs.
//
// `cancel_reason` can hide a cancel that comes after the deadline. README.md says when.
inline fn despite_deadline(write: fn() fails Fault) fails Fault {
  if tasks.cancel_reason() is some(:timed_out) { as_cleanup(write) } else { write() }
}

fn read_current(sensor: Path) -> Milliamps fails Fault {
  match CurrentSensor.read_current(sensor) {
    :milliamps(reading) => reading
    :failed => fail :sensor(:failed)
    :timed_out => fail :sensor(:timed_out)
    :canceled => fail :sensor(:canceled)
    :malformed => fail :sensor(:malformed)
  }
}

// Writes a value that has no correction in it, so that none is left for the next step to hold.
fn Driver.write_without_correction(edit self, compare: u32) fails Fault {
  proved require compare <= @compensator.settings.period

  @compensator.drop_correction()
  @write(compare)
}

// If the write fails, the timer may not have the correction, so that's dropped.
fn Driver.write(edit self, compare: u32) fails Fault {
  proved require compare <= @compensator.settings.period
  claim before PwmTimer.write_compare(device, sent) { device == old @timer and sent == compare }

  cause: Cause = match PwmTimer.write_compare(@timer, compare) {
    :done => return
    :failed => :failed
    :timed_out => :timed_out
    :canceled => :canceled
    :malformed => :malformed
  }

  @compensator.drop_correction()
  fail :timer(cause)
}
