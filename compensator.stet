// Works out each cycle's compare value from the command and the measured current. It uses no ports.
//
// The bridge's output is positive for `compare` ticks of each period, and negative for the rest.
// While both switches are off, the diodes put the output on the rail that opposes the current. So a
// forward current loses one dead time from the positive part, and a reverse current adds one.
//
// A command's value is built up in three steps. Its *bare* value is just its ticks,
// its *uncorrected* value adds the trim to that, and its *corrected* value adds the correction too.

import ./duty { Duty }

pub data Settings {
  period: u32,  // The PWM period, in timer ticks.
  dead_time: u32,  // How long both switches are off at each edge, in timer ticks.
  band: u32,  // A current of at most this many milliamps, either way, is inside the band.
  offset: Milliamps = 0,  // What the sensor reads with no current.
  trim: Int = 0,  // The timer ticks that are added to a step's command, for a bridge that leans.
}

// Returns the current that a reading stands for, which may not fit in an Int.
internal fn Settings.current(self, reading: Milliamps) -> i128 { i128(reading) - @offset }

// A period has two edges, and their dead times would take all of it. That's usually a dead time in
// the wrong unit, and correcting for it would turn a zero command into full power.
pub data DeadTimeTooLong { period: u32, dead_time: u32 }

pub DeadTimeTooLong is Shown {
  fn text(self) -> Text {
    "a dead time of {@dead_time} ticks isn't less than half of a period of {@period} ticks"
  }
}

// That's usually a trim in the wrong unit, which would turn a small command into full power.
pub data TrimTooLarge { period: u32, trim: Int }

pub TrimTooLarge is Shown {
  fn text(self) -> Text {
    "a trim of {@trim} ticks isn't less than half of a period of {@period} ticks, either way"
  }
}

// Positive when it flows the way that a positive duty drives it.
pub type Milliamps = Int

// The way that the current is assumed to flow. It's unknown until the current first leaves the
// band.
pub type Direction = unknown | forward | reverse

fn Direction.opposes(self, command: Duty) -> Bool {
  (self is :forward and command < 0) or (self is :reverse and command > 0)
}

// The claims use this, and the code doesn't. A command opposes a direction if their product is
// negative.
pub spec fn Direction.sign(self) -> Int {
  match self {
    :unknown => 0
    :forward => 1
    :reverse => -1
  }
}

pub type Compensator {
  pub readonly settings: Settings,
  pub readonly direction: Direction,
  // The ticks that were last added to the compare value. It's negative if they were subtracted.
  // The trim isn't part of it.
  pub readonly correction: Int,
}
  claim 2 * @settings.dead_time < @settings.period
  claim 2 * @settings.trim.abs() < @settings.period
  claim @correction.abs() <= @settings.dead_time
  claim if @correction > 0 { @direction is :forward }
  claim if @correction < 0 { @direction is :reverse }
  claim every method { @settings.period == (old @settings).period }
  claim every method { @settings.trim == (old @settings).trim }
  claim every method except [adopt] { @settings == old @settings }

  // Without a reading, nothing may turn the direction, or add to the correction.
  claim every method except [correct] {
    @direction == old @direction and @correction.abs() <= (old @correction).abs()
  }

pub fn Compensator.new(settings: Settings) -> Compensator fails DeadTimeTooLong | TrimTooLarge {
  claim (fails DeadTimeTooLong) == (2 * settings.dead_time >= settings.period)
  claim fails == (2 * max(settings.dead_time, settings.trim.abs()) >= settings.period)
  claim if succeeds {
    result.settings == settings and result.direction is :unknown and result.correction == 0
  }

  if 2 * Int(settings.dead_time) >= settings.period {
    fail DeadTimeTooLong { period: settings.period, dead_time: settings.dead_time }
  }

  if 2 * i128(settings.trim).abs() >= settings.period {
    fail TrimTooLarge { period: settings.period, trim: settings.trim }
  }

  Compensator { settings, direction: :unknown, correction: 0 }
}

// Returns the compare value for a command, with no correction and no trim.
internal fn Compensator.bare(self, command: Duty) -> u32 {
  duty.to_compare(command, @settings.period)
}

// Returns the compare value for a command, with no correction. It has as much of the trim as the
// period has room for, so it's the value for a cycle with no reading, and not for a stop.
pub fn Compensator.uncorrected(self, command: Duty) -> u32 {
  spec period = @settings.period

  claim never allocates
  claim never frees
  claim result == (duty.to_compare(command, period) + @settings.trim).clamp(0, period)

  u32((Int(@bare(command)) + @settings.trim).clamp(0, @settings.period))
}

// Returns this cycle's corrected compare value, and remembers its correction as applied. The
// reading is the sensor's own, with its offset still in it.
pub fn Compensator.correct(edit self, command: Duty, reading: Milliamps) -> u32 {
  spec current = reading - (old @settings).offset
  spec band = (old @settings).band
  spec uncorrected = (old self).uncorrected(command)

  claim never allocates
  claim never frees
  claim @settings == old @settings
  claim @correction
    == if -band <= current <= band and command == 0 { 0 } else { result - uncorrected }

  claim 0 <= result <= @settings.period

  // The direction changes only when the current is beyond the band on the other side.
  claim if @direction != old @direction {
    (@direction is :forward and current > band) or (@direction is :reverse and current < -band)
  }

  // Outside the band, all of the dead time is made up that the period has room for.
  claim if current > band {
    @direction is :forward and result == min(uncorrected + @settings.dead_time, @settings.period)
  }

  claim if current < -band {
    @direction is :reverse and result == max(uncorrected - @settings.dead_time, 0)
  }

  // Inside it, the correction never grows or changes sides. A zero or opposing command drops it.
  claim if -band <= current <= band {
    min(old @correction, 0) <= @correction <= max(old @correction, 0)
  }

  claim if -band <= current <= band and command != 0 {
    if command * @direction.sign() < 0 {
      result == uncorrected
    } else {
      result == (uncorrected + old @correction).clamp(0, @settings.period)
    }
  }

  claim if -band <= current <= band and command == 0 { result == @settings.period / 2 }

  // Inside the band, a correction never works against the command, which could stall the motor.
  claim if -band <= current <= band and command > 0 { result >= uncorrected }
  claim if -band <= current <= band and command < 0 { result <= uncorrected }

  uncorrected = Int(@uncorrected(command))
  measured = @settings.current(reading)

  // Each case gives the value to start from, and the correction that it wants.
  (start, wanted) = if measured > @settings.band {
    @direction = :forward
    (uncorrected, Int(@settings.dead_time))
  } else if measured < -Int(@settings.band) {
    @direction = :reverse
    (uncorrected, -Int(@settings.dead_time))
  } else if command == 0 {
    // SPEC.md has this write exactly the midpoint, so it doesn't get the trim either.
    (Int(@bare(0)), 0)
  } else if @direction.opposes(command) {
    // Holding the correction against a command would stall a motor that's slowing or reversing.
    (uncorrected, 0)
  } else {
    (uncorrected, @correction)
  }

  // Near full duty the period has no room for all of the correction, and only what fits is applied.
  compare = (start + wanted).clamp(0, @settings.period)
  @correction = compare - start
  u32(compare)
}

// Records that the last correction wasn't applied, or may not have been. No correction is then held
// inside the band, since any other could be more than the timer really got.
pub fn Compensator.drop_correction(edit self) {
  claim never allocates
  claim never frees
  claim @correction == 0 and @direction == old @direction and @settings == old @settings

  @correction = 0
}

// Takes on a calibration's settings. A correction that was held belongs to the old dead time.
internal fn Compensator.adopt(edit self, settings: Settings) {
  proved require settings.period == @settings.period and 2 * settings.dead_time < settings.period
  proved require settings.trim == @settings.trim

  claim @settings == settings and @correction == 0

  @drop_correction()
  @settings = settings
}
