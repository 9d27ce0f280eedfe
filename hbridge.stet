// Drives a brushed motor through an H-bridge, and corrects its duty for dead time.

pub module

must not panic

import ./duty

pub const full_duty = duty.full_duty
pub type Duty = duty.Duty
