// Laws about several calls, and about what the motor gets. This file is only here for its proofs,
// and the package's users can't import it.

import ./compensator { Compensator, Milliamps }
import ./duty { Duty }

// However long the current wanders inside the band, and whatever is commanded meanwhile, the
// direction stays as it was and no cycle is corrected by more than the one before it.
pub fn noise_never_adds_correction(
  edit compensator: Compensator,
  cycles: [(Duty, Milliamps)],
) -> Bool {
  require every cycle in cycles {
    -Int(compensator.settings.band) <= cycle.1 <= compensator.settings.band
  }

  claim result and compensator.direction == old compensator.direction

  var last = compensator.correction
  for (command, current) in cycles {
    applied = Int(compensator.correct(command, current)) - compensator.uncorrected(command)
    if applied.abs() > last.abs() { return false }
    last = applied
  }

  true
}

// Asking for more never gives less, which would turn a control loop's feedback around. The one
// exception is the spec's: inside the band, a zero command drops the correction that others keep.
pub fn more_command_never_gives_less(
  compensator: Compensator,
  low: Duty,
  high: Duty,
  current: Milliamps,
) -> Bool {
  require low <= high

  claim result or (current.abs() <= compensator.settings.band and (low == 0 or high == 0))

  var first = copy compensator, second = copy compensator
  first.correct(low, current) <= second.correct(high, current)
}
