import system { FakeLog, FakeStdout }

const plan = CalibrationPlan { command: 200_000, limit: 2000, count: 200, pause: 0s }

test "a motor that slows down gets the voltage that's wanted, to the lowest speeds" {
  var stdout = FakeStdout.new()
  code = with Console = edit stdout, Log = FakeLog.new() { main() }
  expect code == 0
  expect stdout.out.utf8_lossy().lines()[2..7].map(line => line.words().list().join(" ")) == [
    "1.20 V 0.72 V 1.20 V 1.20 V",
    "0.60 V 0.12 V 0.60 V 0.60 V",
    "0.36 V 0.03 V 0.36 V 0.03 V",
    "0.12 V 0.01 V 0.12 V 0.01 V",
    "0.00 V 0.00 V 0.00 V 0.00 V",
  ]
}

test "a gentle reversal gets the voltage that's wanted" {
  expect settled_volts(board, [100_000, -80_000]).to_fixed(2) == "-0.96"
  expect settled_volts(board, [-100_000, 80_000]).to_fixed(2) == "0.96"
}

test "guessed settings give the wrong voltages until they're calibrated" {
  var stdout = FakeStdout.new()
  code = with Console = edit stdout, Log = FakeLog.new() { main() }
  expect code == 0
  expect stdout.out.utf8_lossy().lines()[12..].map(line => line.words().list().join(" ")) == [
    "With a sensor that reads 30 mA high:",
    "guessed: offset 0 mA, band 25 mA, dead time 23 ticks",
    "calibrated: offset 30 mA, band 25 mA, dead time 20 ticks",
    "",
    "wanted guessed calibrated",
    "0.72 V 0.79 V 0.72 V",
    "0.00 V 0.07 V 0.00 V",
    "-0.72 V -0.79 V -0.72 V",
  ]
}

test "too little settling makes the dead time too long" {
  expect [20, 50, 100].map(count => calibrated(count).dead_time) == [29, 21, 20]
}

// A bench whose bridge puts out fewer ticks than it's told to, whichever way the current flows.
type LeaningBench { bench: Bench = Bench { offset: 0 }, lean: u32 = 3 }

LeaningBench is PwmTimer {
  fn write_compare(edit self, _device: Path, compare: u32) -> PwmTimer.write_compare {
    @bench.compare = compare - @lean
    :done
  }
}

LeaningBench is CurrentSensor {
  fn read_current(edit self, device: Path) -> CurrentSensor.read_current {
    @bench.read_current(device)
  }
}

// Holds 6%, -6% and zero in turn, and returns the voltage that each settles at.
fn leaning_volts(trim: Int) -> List<Text> {
  var leaning = LeaningBench {}
  var driver = Driver("/dev/pwm0", "/dev/adc0", Settings { ..board, trim })
  [60_000, -60_000, 0].map(command => {
    with PwmTimer, CurrentSensor = edit leaning {
      for _ in 0..200 { _ = driver.step(Duty(command)) }
    }

    leaning.bench.volts.to_fixed(2)
  })
}

test "a motor that's weaker forward is evened out by raising the trim" {
  expect leaning_volts(0) == ["0.65", "-0.79", "-0.07"]
  expect leaning_volts(3) == ["0.72", "-0.72", "-0.01"]
}

test "calibrating takes a lean for the sensor's offset, even with the right trim" {
  settings = Settings { ..board, dead_time: 2, trim: each(0, 5) }
  var leaning = LeaningBench { bench: Bench { offset: 0, dead_time: 2 }, lean: 5 }
  var driver = Driver("/dev/pwm0", "/dev/adc0", settings)
  measured = with PwmTimer, CurrentSensor = edit leaning { driver.calibrate(plan) }
  expect measured == Settings { ..settings, offset: -36 }
}

// A bench whose shaft turns. Its back-EMF is taken off the voltage that drives the current.
type TurningBench { bench: Bench = Bench { offset: 0 }, back_emf: F64 = 0.0 }

TurningBench is PwmTimer {
  fn write_compare(edit self, device: Path, compare: u32) -> PwmTimer.write_compare {
    @bench.write_compare(device, compare)
  }
}

TurningBench is CurrentSensor {
  fn read_current(edit self, device: Path) -> CurrentSensor.read_current {
    _ = @bench.read_current(device)
    @bench.amps -= 0.05 * @back_emf / winding_ohms

    // The current speeds the shaft up, and friction then slows it.
    @back_emf += 0.02 * @bench.amps
    @back_emf -= @back_emf.clamp(-0.0012, 0.0012)
    :milliamps((@bench.amps * 1000.0).round().to_int() else return :failed)
  }
}

fn Bench.output(self) -> Text { "{@compare} and {@volts.to_fixed(2)} V" }

// Holds each command, in percent, until the speed has settled.
fn turning_output(percents: [Int]) -> Text {
  var turning = TurningBench {}, driver = Driver("/dev/pwm0", "/dev/adc0", board)
  with PwmTimer, CurrentSensor = edit turning {
    for percent in percents {
      for _ in 0..5000 { _ = driver.step(Duty(percent * 10_000)) }
    }
  }

  turning.bench.output()
}

test "a turning motor that slows down ends as it does from rest" {
  (fast, slow, output) = each(
    (20, 6, "550 and 0.72 V"),
    (20, 7, "555 and 0.84 V"),
    (20, 8, "560 and 0.96 V"),
    (-20, -6, "450 and -0.72 V"),
  )

  expect turning_output([slow]) == output
  expect turning_output([fast, slow]) == output
}

test "a small command straight after a calibration ends as it does from rest" {
  var bench = Bench { offset: 0 }, driver = Driver("/dev/pwm0", "/dev/adc0", board)
  with PwmTimer, CurrentSensor = edit bench {
    _ = driver.calibrate(plan)
    for _ in 0..200 { _ = driver.step(60_000) }
  }

  expect bench.output() == "550 and 0.72 V"
}
