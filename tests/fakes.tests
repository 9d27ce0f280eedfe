// The fake timer and sensor that the package ships for its users' tests.

import hbridge { CurrentSensor, Driver, PwmTimer }
import ./helpers { settings }

with hbridge

test "the fake timer records each device's writes in order" {
  expect PwmTimer.write_compare("/dev/pwm0", 7) == :done
  expect PwmTimer.write_compare("/dev/pwm1", 8) == :done
  expect PwmTimer.write_compare("/dev/pwm0", 9) == :done
  expect PwmTimer.written("/dev/pwm0") == [7, 9]
  expect PwmTimer.written("/dev/pwm1") == [8]
  expect PwmTimer.written("/dev/pwm2") == []
}

test "a broken timer refuses writes until it's mended" {
  PwmTimer.set_broken("/dev/pwm0", true)
  expect PwmTimer.write_compare("/dev/pwm0", 7) == :failed
  expect PwmTimer.write_compare("/dev/pwm1", 8) == :done
  PwmTimer.set_broken("/dev/pwm0", false)
  expect PwmTimer.write_compare("/dev/pwm0", 9) == :done
  expect PwmTimer.written("/dev/pwm0") == [9]
}

test "mending one timer leaves another broken" {
  PwmTimer.set_broken("/dev/pwm0", true)
  PwmTimer.set_broken("/dev/pwm1", true)
  PwmTimer.set_broken("/dev/pwm0", false)
  expect PwmTimer.write_compare("/dev/pwm0", 7) == :done
  expect PwmTimer.write_compare("/dev/pwm1", 8) == :failed
}

test "a sensor that was never scripted has nothing unread" {
  CurrentSensor.script("/dev/adc0", [1])
  expect CurrentSensor.unread("/dev/adc1") == 0
}

test "the fake sensor plays each device's script in order" {
  CurrentSensor.script("/dev/adc0", [1, -2])
  CurrentSensor.script_failure("/dev/adc0")
  CurrentSensor.script("/dev/adc0", [3])
  CurrentSensor.script("/dev/adc1", [4])
  expect CurrentSensor.unread("/dev/adc0") == 4

  expect CurrentSensor.read_current("/dev/adc0") == :milliamps(1)
  expect CurrentSensor.read_current("/dev/adc1") == :milliamps(4)
  expect CurrentSensor.read_current("/dev/adc0") == :milliamps(-2)
  expect CurrentSensor.read_current("/dev/adc0") == :failed
  expect CurrentSensor.read_current("/dev/adc0") == :milliamps(3)
  expect CurrentSensor.unread("/dev/adc0") == 0
}

fn numbered_driver(number: Int) -> Driver { Driver("pwm{number}", "adc{number}", settings) }

test "a path with a number put in is the same device as one that's written out" {
  var driver = numbered_driver(0)
  CurrentSensor.script("adc0", [300])
  expect driver.step(hbridge.full_duty) == 1000
  expect PwmTimer.written("pwm0") == [1000] and PwmTimer.written("./pwm0") == [1000]
  expect CurrentSensor.unread("adc0") == 0
  expect PwmTimer.written(each("pwm1", "/pwm0", "/dev/pwm0")) == []
}

test "breaking a timer breaks it for a path with a number put in" {
  var driver = numbered_driver(0)
  CurrentSensor.script("adc0", [300])
  PwmTimer.set_broken("pwm0", true)
  expect driver.step(hbridge.full_duty) fails :timer(:failed)
}

test "a folder may end in a slash" {
  folder: Path = "/sys/class/motor/"
  var driver = Driver("{folder}/compare", "/dev/adc0", settings)
  CurrentSensor.script("/dev/adc0", [300])
  expect driver.step(hbridge.full_duty) == 1000
  expect PwmTimer.written("/sys/class/motor/compare") == [1000]
}

fn path_from_data(name: Str) -> Path { "/dev/{name}" }

test "all invalid paths are one device, which accepts writes" {
  (path, other) = (path_from_data("pwm/0"), path_from_data("pwm/1"))
  expect not path.is_valid() and not other.is_valid()
  expect PwmTimer.write_compare(path, 7) == :done
  expect PwmTimer.written(other) == [7]
  CurrentSensor.script(path, [1])
  expect CurrentSensor.read_current(other) == :milliamps(1)
}

// There are few names, so that two paths often lead to the same device.
type Start = root | here | written | numbered
type Step = slash | dot | up | written | numbered | other
type Steps = List<Step> where it.size <= 3
type Spelling { start: Start, steps: Steps }

fn Spelling.path(self) -> Path {
  number = 0
  var path: Path = match @start {
    :root => "/"
    :here => "."
    :written => "pwm0"
    :numbered => "pwm{number}"
  }

  for step in @steps {
    path = match step {
      :slash => "{path}/"
      :dot => "{path}/."
      :up => "{path}/.."
      :written => "{path}/pwm0"
      :numbered => "{path}/pwm{number}"
      :other => "{path}/.pwm0"
    }
  }

  path
}

// Says where a path leads from how it was built, without looking at its text.
fn Spelling.route(self) -> List<Text> {
  var route: List<Text> = match @start {
    :root => ["root"]
    :here => []
    :written | :numbered => ["pwm0"]
  }

  for step in @steps {
    match step {
      :slash | :dot => {}
      :written | :numbered => route.push("pwm0")
      :up | :other => route.push(step.name)
    }
  }

  route
}

test "two paths are one device exactly when they differ only by slashes and dots" (
  ours: Spelling,
  theirs: Spelling,
) {
  (path, other) = (ours.path(), theirs.path())

  // Stet makes some of these invalid, as with a dot after a name from data, and those name nothing.
  if not (path.is_valid() and other.is_valid()) { return }
  is_same = ours.route() == theirs.route()

  expect PwmTimer.write_compare(path, 7) == :done
  expect PwmTimer.written(other).size == if is_same { 1 } else { 0 }
  PwmTimer.set_broken(other, true)
  expect (PwmTimer.write_compare(path, 8) is :failed) == is_same
  PwmTimer.set_broken(path, false)
  expect (PwmTimer.write_compare(other, 9) is :done) == is_same

  CurrentSensor.script(path, [1])
  CurrentSensor.script_failure(path)
  CurrentSensor.script(other, [2])
  expect CurrentSensor.unread(other) == if is_same { 3 } else { 1 }
  expect CurrentSensor.read_current(other) == :milliamps(if is_same { 1 } else { 2 })
  expect CurrentSensor.unread(path) == 2
}
