// Runs a calibration on the driver's devices. plan.stet has its plan and its failures, and
// fitting.stet turns its readings into settings.
//
// It's a part of hbridge.stet, so that the claims on every method of Driver cover these too.

part of hbridge

import ./fitting { Counted, Stages, max_count }

// Measures the sensor's offset, the band and the dead time, while the shaft is held still. Returns
// the new settings, which the driver uses from its next step. Unless the plan is refused, it ends
// as a stop does, however it went.
pub fn Driver.calibrate(edit self, plan: CalibrationPlan) -> Settings fails CalibrationFailure
    uses CurrentSensor, PwmTimer, tasks {
  claim @compensator.settings == if succeeds { result } else { old @compensator.settings }
  claim @compensator.settings.band >= (old @compensator).settings.band

  // A proof can't follow the backstop's write, so the claims about the devices are on `measure`.
  claim never uses PwmTimer except [Driver.measure, stop_afresh]
  claim never uses CurrentSensor except [Driver.measure]
  claim Driver.measure.calls.size == 1
  claim before Driver.measure(_, given) { given == plan }
  claim succeeds == (Driver.measure returned _)
  claim if succeeds { Driver.measure returned result }

  backstop = Backstop { timer: @timer, sensor: @sensor, settings: @compensator.settings }
  settings = @measure(plan) catch failure {
    backstop.cancel_cleanup()
    fail failure
  }

  backstop.cancel_cleanup()
  @compensator.adopt(settings)
  settings
}

// Stops the motor if a provider's panic, or a limit, ends an isolated task while it's calibrating.
unique type Backstop { timer: Path, sensor: Path, settings: Settings }
  cleanup stop_afresh(timer, sensor, settings)

// The driver is lost with its task, so this makes another. No caller is left to tell of a fault.
fn stop_afresh(timer: Path, sensor: Path, settings: Settings) {
  claim before PwmTimer.write_compare(device, compare) {
    device == timer and compare == settings.period / 2
  }

  var driver = Driver(timer, sensor, settings) catch _ { return }
  driver.stop() catch _ {}
}

// Does all of a calibration, apart from taking on its settings.
fn Driver.measure(edit self, plan: CalibrationPlan) -> Settings fails CalibrationFailure {
  spec start = (old @compensator).settings
  spec lowest = duty.to_compare(-plan.command, start.period)
  spec highest = duty.to_compare(plan.command, start.period)
  spec is_good_command = plan.command > 0 and lowest > 0 and highest < start.period
  spec is_allowed = is_good_command and 1 <= plan.count <= 1000

  // A plan that's refused touches nothing.
  claim (fails :bad_command) == not is_good_command
  claim (fails :bad_command or fails :bad_count) == not is_allowed
  claim if not is_allowed {
    @compensator == old @compensator
      and PwmTimer.write_compare never called
      and CurrentSensor.read_current never called
  }

  // It never drives harder than the test command, either way.
  claim before CurrentSensor.read_current(device) { device == old @sensor }
  claim before PwmTimer.write_compare(device, compare) {
    device == old @timer and lowest <= compare <= highest
  }

  // The timer keeps switching, so every stage loses the dead time that's being measured.
  claim before PwmTimer.write_compare(_, compare) { 0 < compare < start.period }

  // However it went, the midpoint is sent last, and it's reported if the timer didn't take that.
  claim if is_allowed {
    last PwmTimer.write_compare(_, compare) returned answer
      and compare == start.period / 2
      and (answer is :done or fails :timer(_))
  }

  claim if is_allowed { @compensator.correction == 0 }

  claim if succeeds {
    result.period == start.period
      and result.trim == start.trim
      and 2 * result.dead_time < result.period
      and result.band >= start.band
  }

  // A misfit is reported under its own name.
  claim if fitting.fit failed :backward { fails :backward }
  claim if fitting.fit failed :too_little_current { fails :too_little_current }
  claim if fitting.fit failed :no_fit { fails :no_fit }

  // Rounding favors neither direction, so reverse reaches 0 just when forward reaches the period.
  if plan.command <= 0 or @compensator.bare(plan.command) == @compensator.settings.period {
    fail :bad_command
  }

  if not (1 <= plan.count <= max_count) { fail :bad_count }

  stages = @run_stages(plan) catch failure {
    @end_calibration()
    fail failure
  }

  @end_calibration()
  if interruption() is some(failure) { fail failure }
  fitting.fit(@compensator.settings, plan.command, stages) catch misfit {
    match misfit {
      :backward => fail :backward
      :too_little_current => fail :too_little_current
      :no_fit => fail :no_fit
    }
  }
}

fn Driver.run_stages(edit self, plan: CalibrationPlan) -> Stages fails CalibrationFailure {
  proved require 1 <= plan.count <= max_count

  claim if succeeds {
    fitting.is_within(result.full, fitting.offset_of(result.zero), plan.limit)
  }

  zero = @run_stage(plan, 0, @compensator.settings.offset)
  offset = fitting.offset_of(zero)
  half = @run_stage(plan, plan.command / 2, offset)
  full = @run_stage(plan, plan.command, offset)
  minus_half = @run_stage(plan, -plan.command / 2, offset)
  minus_full = @run_stage(plan, -plan.command, offset)
  Stages { zero, half, full, minus_half, minus_full }
}

// Holds one command, and returns the readings that came after the current had time to settle.
fn Driver.run_stage(edit self, plan: CalibrationPlan, command: Duty, offset: Milliamps) -> Counted
    fails CalibrationFailure {
  proved require 1 <= plan.count <= max_count

  claim if succeeds {
    result.size == plan.count and fitting.is_within(result, offset, plan.limit)
  }

  if interruption() is some(failure) { fail failure }
  @write_without_correction(@compensator.bare(command)) catch fault { fail stage_failure(fault) }

  var counted = List<Milliamps>()
  for index in 0..2 * plan.count {
    invariant counted.size == max(index - plan.count, 0)

    // A pause also ends early if the wait itself breaks (`:malformed`), with no interruption. The
    // current may not have settled, and no device is at fault, so that's reported as a cancel.
    if tasks.sleep(plan.pause) is not :woke { fail interruption() else :canceled }
    reading = read_current(@sensor) catch fault { fail stage_failure(fault) }
    if (i128(reading) - offset).abs() > plan.limit { fail :over_limit }
    if index >= plan.count { counted.push(reading) }
  }

  counted
}

// The motor may still be driven if this fails, so the timer is blamed even after an interruption.
fn Driver.end_calibration(edit self) fails CalibrationFailure {
  @stop() catch fault {
    :timer(cause) = fault else never
    fail :timer(cause)
  }
}

// Returns the task's cancel or deadline, if it has had one. A device may answer as usual after
// either, and a wait may answer `:canceled` for a deadline, so only the task can tell.
fn interruption() -> CalibrationFailure? {
  if try tasks.cancel_reason() is :timed_out { :timed_out } else { :canceled }
}

// Names a stage's fault. A device isn't blamed for a call that an interruption cut short.
fn stage_failure(fault: Fault) -> CalibrationFailure {
  match fault {
    :sensor(:timed_out | :canceled) | :timer(:timed_out | :canceled)
      if interruption() is some(failure) => failure
    :sensor(cause) => :sensor(cause)
    :timer(cause) => :timer(cause)
  }
}
