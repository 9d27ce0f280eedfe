// What the tests share: the usual motor, its calibration, and ways to script its sensor.

import hbridge { CalibrationPlan, CurrentSensor, Driver, Duty, Milliamps, Settings }

with hbridge

pub const timer: Path = "/dev/pwm0"
pub const sensor: Path = "/dev/adc0"
pub const settings = Settings { period: 1000, dead_time: 20, band: 25 }

// What a calibration starts from, before it has found the dead time.
pub const guess = Settings { ..settings, dead_time: 5 }
pub const plan = CalibrationPlan { command: 200_000, limit: 2000, count: 2, pause: 10ms }

// What that plan writes for its five stages, before the closing midpoint.
pub const stage_compares: List<u32> = [500, 550, 600, 450, 400]

// What it reads from a motor with a dead time of 20, whose sensor reads 60 mA high.
pub const readings: List<Milliamps> = [400, 90, 58, 63]
  + [300, 400, 418, 422]
  + [900, 1000, 1020, 1020]
  + [0, -200, -300, -300]
  + [-700, -880, -900, -900]

// Scripts a stage of equal readings for each level.
pub fn script_steady(levels: [Milliamps], count: Size = plan.count) {
  for level in levels { CurrentSensor.script(sensor, List.filled(2 * count, level)) }
}

// Runs a step for each command, in percent, with its reading, and returns their compare values.
pub fn run(edit driver: Driver, cycles: [(Int, Milliamps)]) -> List<u32> {
  cycles.map(((percent, reading)) => {
    CurrentSensor.script(sensor, [reading])
    driver.step(Duty(percent * 10_000))
  })
}
