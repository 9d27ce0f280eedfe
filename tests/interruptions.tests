// Runs the driver under real deadlines and cancels, which refuse every later wait in their task.

import hbridge { Compensator, CurrentSensor, Driver, Duty, PwmTimer }
import sim
import tasks
import ./helpers { sensor, settings, timer }

with hbridge

type SlowSensor { delay: Duration }

SlowSensor is CurrentSensor {
  fn read_current(self, _device: Path) -> CurrentSensor.read_current {
    if tasks.sleep(@delay) is :woke { :milliamps(300) } else { :canceled }
  }
}

test "a zero command reaches the timer when a hung sensor uses up the step's deadline" {
  var driver = Driver(timer, sensor, settings)
  CurrentSensor.script(sensor, [300])
  _ = driver.step(hbridge.full_duty)

  with CurrentSensor = SlowSensor { delay: 1h } {
    expect tasks.limit_waits(5ms, () => driver.step(0)) fails :sensor(:timed_out)
  }

  expect PwmTimer.written(timer) == [1000, 500]
}

// Tasks are interrupted after 5 ms, so a delay ends either well before that or well after.
table Delay | length: Duration {
  short     | 1ms
  long      | 9ms
  endless   | 1h
}

type Interruption = deadline | cancel

fn interrupt(interruption: Interruption, work: fn()) {
  match interruption {
    :deadline => tasks.limit_waits(5ms, work)
    :cancel => { _ = tasks.race(work, () => tasks.sleep(5ms)) }
  }
}

test "a step gets its command to a working timer, unless it's canceled" (
  cycles: [(Duty, Delay, Interruption)],
) {
  var driver = Driver(timer, sensor, settings), expected = List<u32>()
  for (command, delay, interruption) in cycles {
    var compensator = Compensator(settings)
    with CurrentSensor = SlowSensor { delay: delay.length } {
      interrupt(interruption, () => {
        if delay is :short {
          expect driver.step(command) succeeds
          expected.push(compensator.correct(command, 300))
        } else if interruption is :deadline {
          expect driver.step(command) fails :sensor(:timed_out)
          expected.push(compensator.uncorrected(command))
        } else {
          // Whoever canceled it may have stopped the motor, and a write would start it again.
          expect driver.step(command) fails :timer(:canceled)
        }
      })
    }

    expect PwmTimer.written(timer) == expected
  }
}

// Gives its answer after a delay. An interruption cuts that short, unless the sensor is stubborn.
type LateSensor { delay: Duration, is_stubborn: Bool, answer: CurrentSensor.read_current }

LateSensor is CurrentSensor {
  fn read_current(self, _device: Path) -> CurrentSensor.read_current {
    if @is_stubborn {
      _ = tasks.uncanceled(forever, () => tasks.sleep(@delay))
    } else {
      _ = tasks.sleep(@delay)
    }

    @answer
  }
}

type HungTimer {}

HungTimer is PwmTimer {
  fn write_compare(self, _device: Path, _compare: u32) -> PwmTimer.write_compare {
    _ = tasks.sleep(1h)
    :canceled
  }
}

fn each_answer() -> CurrentSensor.read_current {
  each(:milliamps(300), :failed, :timed_out, :canceled, :malformed)
}

type Outcome = returned(u32) | sensor_fault | timer_fault

// Steps a new driver at a fifth of full duty, which is 600 uncorrected.
fn step_within(deadline: Duration, late: LateSensor) -> Outcome {
  var driver = Driver(timer, sensor, settings) catch _ { panic("the settings are valid") }
  with CurrentSensor = copy late {
    compare = tasks.limit_waits(deadline, () => driver.step(200_000)) catch fault {
      return if fault is :sensor(_) { :sensor_fault } else { :timer_fault }
    }

    :returned(compare)
  }
}

test "only a cancel or being 5 s late keeps a command from the timer, whatever the sensor says" {
  sim.set_max_delay(0ms)
  deadline = each(0s, 20ms, 1h)
  cancel = each(10ms, 30ms, 1h)
  late = LateSensor {
    delay: each(1ms, 25ms, 50ms, 5010ms, 5030ms),
    is_stubborn: each(false, true),
    answer: each_answer(),
  }

  (_, outcome) = tasks.race(() => tasks.sleep(cancel), () => step_within(deadline, late))

  // With no time at all, the sensor isn't asked.
  is_asked = deadline > 0s
  read_ends = if is_asked and late.is_stubborn {
    late.delay
  } else {
    min(late.delay, min(deadline, cancel))
  }

  if read_ends >= cancel or read_ends - deadline > 5s {
    expect (PwmTimer.written(timer), outcome) == ([], :timer_fault)
  } else if is_asked and late.answer is :milliamps(_) {
    expect (PwmTimer.written(timer), outcome) == ([620], :returned(620))
  } else {
    expect (PwmTimer.written(timer), outcome) == ([600], :sensor_fault)
  }
}

test "a step that's canceled in its caller's task starts no write, even past its deadline" {
  late = LateSensor { delay: 50ms, is_stubborn: each(false, true), answer: each_answer() }
  outcome =
    tasks.cancel_when(() => step_within(each(20ms, 1h), late), () => { _ = tasks.sleep(5ms) })
  expect (PwmTimer.written(timer), outcome) == ([], :timer_fault)
}

// Runs a step whose deadline passes at 5 ms, and whose sensor answers at 50 ms.
fn overrun() {
  _ = step_within(5ms, LateSensor { delay: 50ms, is_stubborn: true, answer: each_answer() })
}

test "a step in a task of its own sees a cancel that comes after its deadline" {
  sim.set_max_delay(0ms)
  tasks.cancel_when(() => tasks.isolated(overrun), () => { _ = tasks.sleep(20ms) })
  expect PwmTimer.written(timer) == []
}

// In its caller's task, `tasks.cancel_reason` hides that cancel, and the step writes as a late one.
test "a stop that follows the canceled call is the last thing that the timer gets" {
  sim.set_max_delay(0ms)
  var stopper = Driver(timer, sensor, settings)
  tasks.cancel_when(overrun, () => { _ = tasks.sleep(20ms) })
  stopper.stop()
  _ = tasks.sleep(1m)
  expect PwmTimer.written(timer).last() == some(500)
}

test "a timer that hangs holds up a step until its deadline, or 5 s longer if the step was late" {
  sim.set_max_delay(0ms)
  (delay, held) = each((1ms, 20ms), (50ms, 5020ms))
  late = LateSensor { delay, is_stubborn: false, answer: :milliamps(300) }
  start = Clock.monotonic()
  with PwmTimer = HungTimer {} { expect step_within(20ms, late) == :timer_fault }
  expect Clock.monotonic() - start == held
}

test "a stop gets to a working timer, however its task was interrupted" {
  var driver = Driver(timer, sensor, settings)
  delay = each(Delay.all)
  interrupt(each(Interruption.all), () => {
    _ = tasks.sleep(delay.length)
    expect driver.stop() succeeds
  })

  expect PwmTimer.written(timer) == [500]
}

test "a stop is refused 5 s after an interruption, unless it's given a new time limit" {
  var driver = Driver(timer, sensor, settings)
  interrupt(each(Interruption.all), () => {
    _ = tasks.sleep(1h)
    _ = tasks.uncanceled(forever, () => tasks.sleep(6s))
    expect driver.stop() fails :timer(_)
    expect PwmTimer.written(timer) == []
    tasks.uncanceled(1s, () => driver.stop())
  })

  expect PwmTimer.written(timer) == [500]
}
