// Drives a brushed motor through an H-bridge, and corrects its duty for dead time.

pub module

must not panic

import ./compensator
import ./duty

pub const full_duty = duty.full_duty
pub type Duty = duty.Duty
pub type Milliamps = compensator.Milliamps
pub type Direction = compensator.Direction
pub type Settings = compensator.Settings
pub type DeadTimeTooLong = compensator.DeadTimeTooLong
pub type Compensator = compensator.Compensator

// The operations of these ports may wait, so that a provider can use a device file. They have no
// `reads` or `writes` verbs, because a package that calls such an operation can only be added as
// trusted. It's the user's provider that opens the path, under the program's own limits.
pub port PwmTimer {
  // Sets how many ticks of each period the bridge's output is positive for.
  write_compare(device: Path, compare: u32) within forever -> done | failed
}

pub port CurrentSensor {
  read_current(device: Path) within forever -> milliamps(Milliamps) | failed
}
