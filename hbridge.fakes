// A timer and a current sensor for tests of control loops. A test gets new ones by saying
// `with hbridge`. Each device has its own script and its own record, and the fakes are shared,
// so a test can run several motors, even in separate tasks.

with PwmTimer = replaceable(FakeTimer {}), CurrentSensor = replaceable(FakeSensor {})

// Paths that differ only by repeated slashes or "." steps are one device. A path's text won't do as
// a key, since it depends on how the path was built: "pwm{n}" is shown as "./pwm0".
type Device { is_absolute: Bool, steps: List<Text> }

fn Device.new(path: Path) -> Device {
  text = path.display()
  steps = text.split('/').filter(step => step != "" and step != ".").map(step => Text(step))
  Device { is_absolute: text.starts_with("/"), steps }
}

// Records every compare value that's written.
pub shared type FakeTimer { compares: Map<Device, List<u32>> = Map(), broken: Set<Device> = Set() }

// Returns the compare values that a device has accepted, oldest first.
pub fn FakeTimer.written(self, device: Path) -> List<u32> { @compares.get(Device(device)) else [] }

// While a device is broken, its writes fail and aren't recorded.
pub fn FakeTimer.set_broken(edit self, device: Path, is_broken: Bool) {
  if is_broken { @broken.add(Device(device)) } else { _ = @broken.swap_remove(Device(device)) }
}

pub FakeTimer is PwmTimer {
  fn write_compare(edit self, device: Path, compare: u32) -> PwmTimer.write_compare {
    if @broken.has(Device(device)) { return :failed }
    @compares.get_or_insert(Device(device), []).push(compare)
    :done
  }
}

// Answers each read with the next entry of the device's script.
pub shared type FakeSensor { scripts: Map<Device, Deque<CurrentSensor.read_current>> = Map() }

// Adds readings to the end of a device's script.
pub fn FakeSensor.script(edit self, device: Path, currents: [Milliamps]) {
  edit script = @scripts.get_or_insert(Device(device), Deque())
  for current in currents { script.push_back(:milliamps(current)) }
}

// Adds a read that fails to the end of a device's script.
pub fn FakeSensor.script_failure(edit self, device: Path) {
  @scripts.get_or_insert(Device(device), Deque()).push_back(:failed)
}

// Returns how many entries of a device's script haven't been read yet.
pub fn FakeSensor.unread(self, device: Path) -> Size { @scripts.get(Device(device))?.size else 0 }

pub FakeSensor is CurrentSensor {
  fn read_current(edit self, device: Path) -> CurrentSensor.read_current {
    // A made-up reading could let a test pass by accident, so the test is stopped.
    @scripts.get_or_insert(Device(device), Deque()).pop_front()
      else panic("the fake sensor has no reading scripted for {device}")
  }
}
