// Turns a commanded duty into the timer's compare value, before any correction.

pub const full_duty = 1_000_000

// The voltage that's wanted across the motor, in millionths of the supply. Negative is reverse.
pub type Duty = Int where -full_duty <= it <= full_duty

// Returns the compare value that would deliver the command on a bridge with no dead time.
pub fn to_compare(command: Duty, period: u32) -> u32 {
  claim result <= period
  claim if command == 0 { result == period / 2 }

  // It's within half a tick of the exact value.
  claim (2 * full_duty * result - period * (full_duty + command)).abs() <= full_duty

  // The exact value, multiplied by 2 * full_duty.
  scaled = Int(period) * (full_duty + command)

  // A tie goes toward the midpoint, so that rounding favors neither direction.
  half_tick = if command < 0 { full_duty } else { full_duty - 1 }
  u32((scaled + half_tick) / (2 * full_duty))
}
