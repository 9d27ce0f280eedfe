// Runs the driver under real deadlines and cancels, which refuse every later wait in their task.

import hbridge { Compensator, CurrentSensor, Driver, Duty, PwmTimer }
import sim
import tasks
import ./helpers {
  Interruption, Slowness, SlowSensor, SlowTimer, each_sensor_answer, interrupt, sensor, settings,
  timer,
}

with hbridge

test "a zero command reaches the timer when a hung sensor uses up the step's deadline" {
  var driver = Driver(timer, sensor, settings)
  CurrentSensor.script(sensor, [300])
  _ = driver.step(hbridge.full_duty)

  with CurrentSensor = SlowSensor { slowness: Slowness { delay: 1h } } {
    expect tasks.limit_waits(5ms, () => driver.step(0)) fails :sensor(:timed_out)
  }

  expect PwmTimer.written(timer) == [1000, 500]
}

// Tasks are interrupted after 5 ms, so a delay ends either well before that or well after.
table Delay | length: Duration {
  short     | 1ms
  long      | 9ms
  endless   | 1h
}

test "a step gets its command to a working timer, unless it's canceled" (
  cycles: [(Duty, Delay, Interruption)],
) {
  var driver = Driver(timer, sensor, settings), expected = List<u32>()
  for (command, delay, interruption) in cycles {
    var compensator = Compensator(settings)
    with CurrentSensor = SlowSensor { slowness: Slowness { delay: delay.length } } {
      interrupt(interruption, 5ms, () => {
        if delay is :short {
          expect driver.step(command) succeeds
          expected.push(compensator.correct(command, 300))
        } else if interruption is :deadline {
          expect driver.step(command) fails :sensor(:timed_out)
          expected.push(compensator.uncorrected(command))
        } else {
          // Whoever canceled it may have stopped the motor, and a write would start it again.
          expect driver.step(command) fails :timer(:canceled)
        }
      })
    }

    expect PwmTimer.written(timer) == expected
  }
}

type Outcome = returned(u32) | sensor_fault | timer_fault

// Steps a new driver at a fifth of full duty, which is 600 uncorrected, with a slow sensor.
fn step_within(
  deadline: Duration,
  slowness: Slowness,
  answer: CurrentSensor.read_current,
) -> Outcome {
  var driver = Driver(timer, sensor, settings) catch _ { panic("the settings are valid") }
  with CurrentSensor = SlowSensor { slowness, answers: [answer] } {
    compare = tasks.limit_waits(deadline, () => driver.step(200_000)) catch fault {
      return if fault is :sensor(_) { :sensor_fault } else { :timer_fault }
    }

    :returned(compare)
  }
}

test "only a cancel or being 5 s late keeps a command from the timer, whatever the sensor says" {
  sim.set_max_delay(0ms)
  deadline = each(0s, 20ms, 1h)
  cancel = each(10ms, 30ms, 1h)
  delay = each(1ms, 25ms, 50ms, 5010ms, 5030ms)
  late = Slowness { delay, reaction: each(:hurries, :carries_on) }
  answer = each_sensor_answer()

  (_, outcome) = tasks.race(() => tasks.sleep(cancel), () => step_within(deadline, late, answer))

  // With no time at all, the sensor isn't asked.
  is_asked = deadline > 0s
  read_ends = if is_asked and late.reaction is :carries_on {
    delay
  } else {
    min(delay, min(deadline, cancel))
  }

  if read_ends >= cancel or read_ends - deadline > 5s {
    expect (PwmTimer.written(timer), outcome) == ([], :timer_fault)
  } else if is_asked and answer is :milliamps(_) {
    expect (PwmTimer.written(timer), outcome) == ([620], :returned(620))
  } else {
    expect (PwmTimer.written(timer), outcome) == ([600], :sensor_fault)
  }
}

test "a step that's canceled in its caller's task starts no write, even past its deadline" {
  late = Slowness { delay: 50ms, reaction: each(:hurries, :carries_on) }
  answer = each_sensor_answer()
  outcome = tasks.cancel_when(
    () => step_within(each(20ms, 1h), late, answer),
    () => { _ = tasks.sleep(5ms) },
  )
  expect (PwmTimer.written(timer), outcome) == ([], :timer_fault)
}

// Runs a step whose deadline passes at 5 ms, and whose sensor answers at 50 ms.
fn overrun() {
  _ = step_within(5ms, Slowness { delay: 50ms, reaction: :carries_on }, each_sensor_answer())
}

test "a step in a task of its own sees a cancel that comes after its deadline" {
  sim.set_max_delay(0ms)
  tasks.cancel_when(() => tasks.isolated(overrun), () => { _ = tasks.sleep(20ms) })
  expect PwmTimer.written(timer) == []
}

// In its caller's task, `tasks.cancel_reason` hides that cancel, and the step writes as a late one.
test "a stop that follows the canceled call is the last thing that the timer gets" {
  sim.set_max_delay(0ms)
  var stopper = Driver(timer, sensor, settings)
  tasks.cancel_when(overrun, () => { _ = tasks.sleep(20ms) })
  stopper.stop()
  _ = tasks.sleep(1m)
  expect PwmTimer.written(timer).last() == some(500)
}

test "a timer that hangs holds up a step until its deadline, or 5 s longer if the step was late" {
  sim.set_max_delay(0ms)
  (delay, held) = each((1ms, 20ms), (50ms, 5020ms))
  late = Slowness { delay, reaction: :hurries }
  start = Clock.monotonic()
  with PwmTimer = SlowTimer { slowness: Slowness { delay: 1h } } {
    expect step_within(20ms, late, :milliamps(300)) == :timer_fault
  }

  expect Clock.monotonic() - start == held
}

test "a stop gets to a working timer, however its task was interrupted" {
  var driver = Driver(timer, sensor, settings)
  delay = each(Delay.all)
  interrupt(each(Interruption.all), 5ms, () => {
    _ = tasks.sleep(delay.length)
    expect driver.stop() succeeds
  })

  expect PwmTimer.written(timer) == [500]
}

test "a stop is refused 5 s after an interruption, unless it's given a new time limit" {
  var driver = Driver(timer, sensor, settings)
  interrupt(each(Interruption.all), 5ms, () => {
    _ = tasks.sleep(1h)
    _ = tasks.uncanceled(forever, () => tasks.sleep(6s))
    expect driver.stop() fails :timer(_)
    expect PwmTimer.written(timer) == []
    tasks.uncanceled(1s, () => driver.stop())
  })

  expect PwmTimer.written(timer) == [500]
}

test "a canceled task can stop the motor, by itself or in a cleanup" {
  _ = tasks.race(
    () => { _ = tasks.sleep(1ms) },
    () => {
      var driver = Driver(timer, sensor, settings)
      expect tasks.sleep(1h) == :canceled
      driver.stop()
      expect PwmTimer.written(timer) == [500]
      as_cleanup(() => driver.stop())
    },
  )

  expect PwmTimer.written(timer) == [500, 500]
}
