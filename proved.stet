// Laws about several calls, and about what the motor gets. This file is only here for its proofs,
// and the package's users can't import it.

import ./compensator { Compensator, Milliamps, Settings }
import ./duty { Duty }

spec fn current_of(compensator: Compensator, reading: Milliamps) -> Int {
  reading - compensator.settings.offset
}

spec fn is_inside(compensator: Compensator, reading: Milliamps) -> Bool {
  current_of(compensator, reading).abs() <= compensator.settings.band
}

// However long the current wanders inside the band, and whatever is commanded meanwhile, the
// direction stays as it was and no cycle is corrected by more than the one before it.
pub fn noise_never_adds_correction(
  edit compensator: Compensator,
  cycles: [(Duty, Milliamps)],
) -> Bool {
  proved require every cycle in cycles { is_inside(compensator, cycle.1) }

  claim result and compensator.direction == old compensator.direction

  var last = compensator.correction
  for (command, reading) in cycles {
    // A zero command isn't trimmed here, so all that it's off the midpoint would be correction.
    plain = if command == 0 {
      compensator.settings.period / 2
    } else {
      compensator.uncorrected(command)
    }

    applied = Int(compensator.correct(command, reading)) - plain
    if applied.abs() > last.abs() { return false }
    last = applied
  }

  true
}

// Asking for more never gives less, which would turn a control loop's feedback around. The one
// exception is the spec's: inside the band, a zero command gets no correction and no trim.
pub fn more_command_never_gives_less(
  compensator: Compensator,
  low: Duty,
  high: Duty,
  reading: Milliamps,
) -> Bool {
  require low <= high

  claim result or (is_inside(compensator, reading) and (low == 0 or high == 0))

  var first = copy compensator, second = copy compensator
  first.correct(low, reading) <= second.correct(high, reading)
}

// A motor that was being driven one way is never held back from reversing. However the current has
// wandered inside the band since, a command the other way gets just what it asks for.
pub fn reversal_is_never_resisted(
  edit compensator: Compensator,
  driving: Duty,
  reading: Milliamps,
  cycles: [(Duty, Milliamps)],
) -> Bool {
  proved require not is_inside(compensator, reading)
  proved require driving.sign() == current_of(compensator, reading).sign()
  proved require every cycle in cycles { is_inside(compensator, cycle.1) }

  claim result

  _ = compensator.correct(driving, reading)
  for (command, wandering) in cycles {
    invariant compensator.is_driven and compensator.direction.sign() == driving.sign()

    compare = compensator.correct(command, wandering)
    is_reversed = command.sign() == -driving.sign()
    if is_reversed and compare != compensator.uncorrected(command) { return false }
  }

  true
}

// When a load turns the current against a steady command, the speed doesn't hunt. However long the
// current then wanders inside the band, the compare value stays the same.
pub fn overrun_never_hunts(
  edit compensator: Compensator,
  command: Duty,
  driven: Milliamps,
  overrun: Milliamps,
  readings: [Milliamps],
) -> Bool {
  proved require not is_inside(compensator, driven)
  proved require current_of(compensator, driven).sign() == command.sign()
  proved require not is_inside(compensator, overrun)
  proved require current_of(compensator, overrun).sign() == -command.sign()
  proved require every reading in readings { is_inside(compensator, reading) }

  claim result

  _ = compensator.correct(command, driven)
  steady = compensator.correct(command, overrun)
  for reading in readings {
    if compensator.correct(command, reading) != steady { return false }
  }

  true
}

// A trim never does more than it says. Beside a compensator that has none, and over any run of
// cycles, no compare value is further off than the trim, and each decision about the direction is
// the same. So a trim can't build up in the correction that's held.
pub fn trim_never_builds_up(settings: Settings, cycles: [(Duty, Milliamps)]) -> Bool {
  proved require 2 * max(settings.dead_time, settings.trim.abs()) < settings.period

  claim result

  var trimmed = Compensator(settings) catch _ { return false }
  var plain = Compensator(Settings { ..settings, trim: 0 }) catch _ { return false }
  for (command, reading) in cycles {
    invariant trimmed.direction == plain.direction and trimmed.is_driven == plain.is_driven
    invariant min(settings.trim, 0)
      <= plain.correction - trimmed.correction
      <= max(settings.trim, 0)

    moved = Int(trimmed.correct(command, reading)) - plain.correct(command, reading)
    if moved.abs() > settings.trim.abs() { return false }
    if trimmed.direction != plain.direction or trimmed.is_driven != plain.is_driven { return false }
  }

  true
}
