// Laws about several calls, and about what the motor gets. This file is only here for its proofs,
// and the package's users can't import it.

import ./compensator { Compensator, Milliamps, Settings }
import ./duty { Duty }

spec fn current_of(compensator: Compensator, reading: Milliamps) -> Int {
  reading - compensator.settings.offset
}

spec fn is_inside(compensator: Compensator, reading: Milliamps) -> Bool {
  current_of(compensator, reading).abs() <= compensator.settings.band
}

// However long the current wanders inside the band, and whatever is commanded meanwhile, the
// direction stays as it was and no cycle is corrected by more than the one before it.
pub fn noise_never_adds_correction(
  edit compensator: Compensator,
  cycles: [(Duty, Milliamps)],
) -> Bool {
  proved require every cycle in cycles { is_inside(compensator, cycle.1) }

  claim result and compensator.direction == old compensator.direction

  var last = compensator.correction
  for (command, reading) in cycles {
    // A zero command isn't trimmed here, so all that it's off the midpoint would be correction.
    uncorrected = if command == 0 {
      compensator.settings.period / 2
    } else {
      compensator.uncorrected(command)
    }

    applied = Int(compensator.correct(command, reading)) - uncorrected
    if applied.abs() > last.abs() { return false }
    last = applied
  }

  true
}

// Asking for more never gives less, which would turn a control loop's feedback around. The one
// exception is the spec's: inside the band, a zero command gets no correction and no trim.
pub fn more_command_never_gives_less(
  compensator: Compensator,
  low: Duty,
  high: Duty,
  reading: Milliamps,
) -> Bool {
  require low <= high

  claim result or (is_inside(compensator, reading) and (low == 0 or high == 0))

  var first = copy compensator, second = copy compensator
  first.correct(low, reading) <= second.correct(high, reading)
}

// A motor is never held back from reversing, or from driving on after it has braked. Whatever took
// the current out of the band, and however it has wandered inside it since, a command the other way
// gets just what it asks for.
pub fn opposing_command_is_never_resisted(
  edit compensator: Compensator,
  first: Duty,
  reading: Milliamps,
  cycles: [(Duty, Milliamps)],
) -> Bool {
  proved require not is_inside(compensator, reading)
  proved require every cycle in cycles { is_inside(compensator, cycle.1) }

  claim result

  flow = (i128(reading) - compensator.settings.offset).sign()
  _ = compensator.correct(first, reading)
  for (command, wandering) in cycles {
    invariant compensator.direction.sign() == flow

    compare = compensator.correct(command, wandering)
    if command.sign() == -flow and compare != compensator.uncorrected(command) { return false }
  }

  true
}

// A trim never does more than it says. Beside a compensator that has none, and over any run of
// cycles, no compare value is further off than the trim, and each decision about the direction is
// the same. So a trim can't build up in the correction that's held.
pub fn trim_never_builds_up(settings: Settings, cycles: [(Duty, Milliamps)]) -> Bool {
  proved require 2 * max(settings.dead_time, settings.trim.abs()) < settings.period

  claim result

  var trimmed = Compensator(settings) catch _ { return false }
  var untrimmed = Compensator(Settings { ..settings, trim: 0 }) catch _ { return false }
  for (command, reading) in cycles {
    invariant trimmed.direction == untrimmed.direction
    invariant min(settings.trim, 0)
      <= untrimmed.correction - trimmed.correction
      <= max(settings.trim, 0)

    moved = Int(trimmed.correct(command, reading)) - untrimmed.correct(command, reading)
    if moved.abs() > settings.trim.abs() { return false }
    if trimmed.direction != untrimmed.direction { return false }
  }

  true
}
