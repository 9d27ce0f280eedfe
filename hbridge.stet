// Drives a brushed motor through an H-bridge, and corrects its duty for dead time.

pub module

must not panic

import ./compensator
import ./duty

pub const full_duty = duty.full_duty
pub type Duty = duty.Duty
pub type Milliamps = compensator.Milliamps
pub type Direction = compensator.Direction
pub type Settings = compensator.Settings
pub type DeadTimeTooLong = compensator.DeadTimeTooLong
pub type Compensator = compensator.Compensator
