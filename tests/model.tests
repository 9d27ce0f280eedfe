// Runs the driver beside a plain model, which is written from the spec and shares none of its code.

import hbridge { CurrentSensor, Driver, Duty, PwmTimer, Settings }

with hbridge

// The numbers are small, so that the band's edges and the period's ends come up often.
type Small = Int where 0 <= it <= 6
type Trim = Int where -9 <= it <= 9
type Current = Int where -8 <= it <= 8
type Command = zero | exactly(Duty)
type Cycle { command: Command, current: Current?, is_timer_broken: Bool }

type Model { period: Int, dead_time: Int, band: Int, trim: Int, sign: Int = 0, last_size: Int = 0 }

// Searches for the tick that's nearest to the command, starting with those nearest to the midpoint.
fn Model.bare(self, command: Int) -> Int {
  ticks = List.filled_by(@period + 1, tick => Int(tick))
  ticks.min_by(
    tick => (
      ((2 * tick - @period) * 1_000_000 - command * @period).abs(),
      (tick - @period / 2).abs(),
    )
  ) else panic("a period has ticks")
}

fn Model.uncorrected(self, command: Int) -> Int {
  var tick = @bare(command)
  for _ in 0..@trim.abs() {
    if 0 <= tick + @trim.sign() <= @period { tick += @trim.sign() }
  }

  tick
}

fn Model.compare(edit self, command: Int, current: Int?) -> Int {
  var size = 0
  if current is some(milliamps) {
    if milliamps.abs() > @band {
      @sign = milliamps.sign()
      size = @dead_time
    } else if command == 0 {
      @last_size = 0
      return @period / 2
    } else if command * @sign >= 0 {
      size = @last_size
    }
  }

  uncorrected = @uncorrected(command)
  while not (0 <= uncorrected + @sign * size <= @period) { size -= 1 }
  @last_size = size
  uncorrected + @sign * size
}

test "the driver agrees with the model" (
  dead_time: Small,
  spare: Small,
  band: Small,
  offset: i32,
  lean: Trim,
  cycles: [Cycle],
) {
  period = 2 * dead_time + 1 + spare
  trim = lean.sign() * (lean.abs() % ((period + 1) / 2))  // The driver would refuse any more.
  var model = Model { period, dead_time, band, trim }, expected = List<u32>()
  var driver = Driver("/dev/pwm0", "/dev/adc0", Settings {
    period: u32(period),
    dead_time: u32(dead_time),
    band: u32(band),
    offset,
    trim,
  })

  for cycle in cycles {
    command: Duty = if cycle.command is :exactly(duty) { duty } else { 0 }
    PwmTimer.set_broken("/dev/pwm0", cycle.is_timer_broken)
    if cycle.current is some(current) {
      CurrentSensor.script("/dev/adc0", [Int(current) + offset])
    } else {
      CurrentSensor.script_failure("/dev/adc0")
    }

    compare = u32(model.compare(command, cycle.current.map(current => Int(current))))
    if cycle.is_timer_broken {
      model.last_size = 0
      expect driver.step(command) fails :timer(:failed)
    } else if cycle.current is none {
      expected.push(compare)
      expect driver.step(command) fails :sensor(:failed)
    } else {
      expected.push(compare)
      expect driver.step(command) == compare
    }

    expect PwmTimer.written("/dev/pwm0") == expected
    expect (driver.compensator.direction is :forward) == (model.sign > 0)
    expect (driver.compensator.direction is :reverse) == (model.sign < 0)
    expect driver.compensator.correction == model.sign * model.last_size
  }
}
