// Drives a brushed motor through an H-bridge, and corrects its duty for dead time.

pub module

must not panic

import ./compensator
import ./duty

pub const full_duty = duty.full_duty
pub type Duty = duty.Duty
pub type Milliamps = compensator.Milliamps
pub type Direction = compensator.Direction
pub type Settings = compensator.Settings
pub type DeadTimeTooLong = compensator.DeadTimeTooLong
pub type Compensator = compensator.Compensator

// The operations of these ports may wait, so that a provider can use a device file. They have no
// `reads` or `writes` verbs, because a package that calls such an operation can only be added as
// trusted. It's the user's provider that opens the path, under the program's own limits.
pub port PwmTimer {
  // Sets how many ticks of each period the bridge's output is positive for.
  write_compare(device: Path, compare: u32) within forever -> done | failed
}

pub port CurrentSensor {
  read_current(device: Path) within forever -> milliamps(Milliamps) | failed
}

// Why a device didn't answer. The last three come from a wait that was interrupted, or that broke.
pub type Cause = failed | timed_out | canceled | malformed

// After a sensor fault, the command has been written uncorrected. After a timer fault, the timer
// may still have its earlier value. If both devices fail, the timer's fault is the one that's
// reported.
pub type Fault = sensor(Cause) | timer(Cause)

pub Fault is Shown {
  fn text(self) -> Text {
    match self {
      :sensor(cause) => "couldn't read the motor's current ({cause}), so the duty is uncorrected"
      :timer(cause) => "couldn't write the timer's compare value ({cause})"
    }
  }
}

// Drives one motor. It's unique because a copy wouldn't know what the original had since applied.
pub unique type Driver {
  pub readonly timer: Path,
  pub readonly sensor: Path,
  pub readonly compensator: Compensator,
}

// Doesn't touch the devices. The timer has to be running with the period and dead time given here.
pub fn Driver.new(take timer: Path, take sensor: Path, settings: Settings) -> Driver
    fails DeadTimeTooLong {
  Driver { timer, sensor, compensator: Compensator(settings) }
}

// Runs one control cycle: reads the current, and writes and returns the corrected compare value.
pub fn Driver.step(edit self, command: Duty) -> u32 fails Fault uses CurrentSensor, PwmTimer {
  current = read_current(@sensor) catch fault {
    // The command still goes out, or a dead sensor would leave the motor deaf to a command to stop.
    @compensator.drop_correction()
    @write(@compensator.uncorrected(command))
    fail fault
  }

  compare = @compensator.correct(command, current)
  @write(compare)
  compare
}

fn read_current(sensor: Path) -> Milliamps fails Fault {
  match CurrentSensor.read_current(sensor) {
    :milliamps(current) => current
    :failed => fail :sensor(:failed)
    :timed_out => fail :sensor(:timed_out)
    :canceled => fail :sensor(:canceled)
    :malformed => fail :sensor(:malformed)
  }
}

fn Driver.write(edit self, compare: u32) fails Fault {
  cause: Cause = match PwmTimer.write_compare(@timer, compare) {
    :done => return
    :failed => :failed
    :timed_out => :timed_out
    :canceled => :canceled
    :malformed => :malformed
  }

  @compensator.drop_correction()
  fail :timer(cause)
}
