// What a simulated motor really gets, when its bridge leans or its shaft turns.

import hbridge { CalibrationPlan, CurrentSensor, Driver, Duty, PwmTimer, Settings }
import /demo/bench { Bench, board }
import ./helpers { plan, sensor, timer }

// The bench settles by the count of its readings, and not by time.
const settling_plan = CalibrationPlan { ..plan, count: 200, pause: 0s }

// A bench whose bridge puts out fewer ticks than it's told to, whichever way the current flows.
type LeaningBench { bench: Bench = Bench {}, lean: u32 = 3 }

LeaningBench is PwmTimer {
  fn write_compare(edit self, _device: Path, compare: u32) -> PwmTimer.write_compare {
    @bench.compare = compare - @lean
    :done
  }
}

LeaningBench is CurrentSensor {
  fn read_current(edit self, device: Path) -> CurrentSensor.read_current {
    @bench.read_current(device)
  }
}

// Holds each command, in percent, and returns the voltage that each settles at.
fn leaning_volts(trim: Int, percents: [Int]) -> List<Text> {
  var leaning = LeaningBench {}
  var driver = Driver(timer, sensor, Settings { ..board, trim })
  percents.map(percent => {
    with PwmTimer, CurrentSensor = edit leaning {
      for _ in 0..200 { _ = driver.step(Duty(percent * 10_000)) }
    }

    leaning.bench.volts.to_fixed(2)
  })
}

test "a motor that's weaker forward is evened out by raising the trim" {
  expect leaning_volts(0, [6, -6, 0]) == ["0.65", "-0.79", "-0.07"]
  expect leaning_volts(3, [6, -6, 0]) == ["0.72", "-0.72", "-0.01"]
}

test "too large a trim keeps the motor powered at a zero command" {
  expect leaning_volts(25, [6, 0])[1] == "0.53"
}

test "calibrating takes a lean for the sensor's offset, even with the right trim" {
  settings = Settings { ..board, dead_time: 2, trim: each(0, 5) }
  var leaning = LeaningBench { bench: Bench { dead_time: 2 }, lean: 5 }
  var driver = Driver(timer, sensor, settings)
  measured = with PwmTimer, CurrentSensor = edit leaning { driver.calibrate(settling_plan) }
  expect measured == Settings { ..settings, offset: -36 }
}

// The back-EMF that the shaft's inertia lets it gain in one cycle, for each amp.
const volts_per_amp = 0.02

// A bench whose shaft turns. It takes `friction_amps` to keep it at a steady speed.
type TurningBench { bench: Bench = Bench {}, friction_amps: F64 = 0.06 }

TurningBench is PwmTimer {
  fn write_compare(edit self, device: Path, compare: u32) -> PwmTimer.write_compare {
    @bench.write_compare(device, compare)
  }
}

TurningBench is CurrentSensor {
  fn read_current(edit self, device: Path) -> CurrentSensor.read_current {
    reading = @bench.read_current(device)

    // The current speeds the shaft up, and friction then slows it, but never turns it around.
    friction = volts_per_amp * @friction_amps
    @bench.back_emf += volts_per_amp * @bench.amps
    @bench.back_emf -= @bench.back_emf.clamp(-friction, friction)
    reading
  }
}

fn Bench.output(self) -> Text { "{@compare} and {@volts.to_fixed(2)} V" }

// Holds each command, in percent, until the speed has settled.
fn turning_output(percents: [Int]) -> Text {
  var turning = TurningBench {}, driver = Driver(timer, sensor, board)
  with PwmTimer, CurrentSensor = edit turning {
    for percent in percents {
      for _ in 0..5000 { _ = driver.step(Duty(percent * 10_000)) }
    }
  }

  turning.bench.output()
}

test "a turning motor that slows down ends as it does from rest" {
  (fast, slow, output) = each(
    (20, 6, "550 and 0.72 V"),
    (20, 7, "555 and 0.84 V"),
    (20, 8, "560 and 0.96 V"),
    (-20, -6, "450 and -0.72 V"),
  )

  expect turning_output([slow]) == output
  expect turning_output([fast, slow]) == output
}

test "a small command straight after a calibration ends as it does from rest" {
  var bench = Bench {}, driver = Driver(timer, sensor, board)
  with PwmTimer, CurrentSensor = edit bench {
    _ = driver.calibrate(settling_plan)
    for _ in 0..200 { _ = driver.step(60_000) }
  }

  expect bench.output() == "550 and 0.72 V"
}

test "after braking, as from rest, a command that leaves the current in the band gets no help" {
  expect turning_output([3]) == "515 and 0.03 V"
  expect turning_output([20, 3]) == "515 and 0.03 V"
}

test "one fault slows a motor for good, if its load keeps the current inside the band" {
  var turning = TurningBench { friction_amps: 0.02 }, driver = Driver(timer, sensor, board)
  with PwmTimer, CurrentSensor = edit turning {
    for _ in 0..5000 { _ = driver.step(60_000) }
  }

  expect turning.bench.output() == "550 and 0.72 V"

  with PwmTimer, CurrentSensor = edit turning {
    CurrentSensor.read_current.answer_next(:failed)
    expect driver.step(60_000) fails :sensor(:failed)
    for _ in 0..5000 { _ = driver.step(60_000) }
  }

  expect turning.bench.output() == "530 and 0.25 V"
}
