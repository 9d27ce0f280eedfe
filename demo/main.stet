// Drives a simulated motor with small commands, and prints the voltage that it really gets, without
// the correction and with it. Then it calibrates a driver whose settings were guessed.

import hbridge { CalibrationPlan, CurrentSensor, Driver, Duty, Milliamps, PwmTimer, Settings }
import ./bench { Bench, board, supply_volts }

// This sensor reads high, and the guess allows for none of that. Its dead time is too long as well.
const high_by: Milliamps = 30
const guess = Settings { ..board, dead_time: 23 }

// Holds each command until the current has settled, and returns the voltage at the end.
fn settled_volts(settings: Settings, commands: [Duty], offset: Milliamps = 0) -> F64 {
  var bench = Bench { offset }, driver = Driver("/dev/pwm0", "/dev/adc0", settings)
  with PwmTimer, CurrentSensor = edit bench {
    for command in commands {
      for _ in 0..200 { _ = driver.step(command) }
    }
  }

  bench.volts
}

fn calibrated(count: Int) -> Settings {
  var bench = Bench { offset: high_by }, driver = Driver("/dev/pwm0", "/dev/adc0", guess)
  with PwmTimer, CurrentSensor = edit bench {
    driver.calibrate(CalibrationPlan { command: 200_000, limit: 2000, count, pause: 0s })
  }
}

fn column(volts: F64) -> Text { "{volts.to_fixed(2)} V".pad_start(13) }

fn show_correction() {
  // A driver that's told of no dead time corrects nothing.
  uncorrected = Settings { ..board, dead_time: 0 }

  Console.print("                              corrected,   corrected,")
  Console.print("       wanted  uncorrected      slowing    from rest")
  for percent in [10, 5, 3, 1, 0, -1, -3, -5, -10] {
    command = Duty(percent * hbridge.full_duty / 100)
    fast = Duty(if percent < 0 { -hbridge.full_duty } else { hbridge.full_duty })
    Console.print(
      column(supply_volts * F64(percent) / 100.0)
        + column(settled_volts(uncorrected, [fast, command]))
        + column(settled_volts(board, [fast, command]))
        + column(settled_volts(board, [command]))
    )
  }
}

fn describe(settings: Settings) -> Text {
  "offset {settings.offset} mA, band {settings.band} mA, dead time {settings.dead_time} ticks"
}

fn show_calibration() {
  measured = calibrated(200)
  Console.print("With a sensor that reads {high_by} mA high:")
  Console.print("     guessed: {describe(guess)}")
  Console.print("  calibrated: {describe(measured)}")
  Console.print("")
  Console.print("       wanted      guessed   calibrated")
  for percent in [6, 0, -6] {
    command = Duty(percent * hbridge.full_duty / 100)
    Console.print(
      column(supply_volts * F64(percent) / 100.0)
        + column(settled_volts(guess, [command], high_by))
        + column(settled_volts(measured, [command], high_by))
    )
  }
}

fn main() {
  show_correction()
  Console.print("")
  show_calibration()
}
