// A timer and a current sensor for tests of control loops. A test gets new ones by saying
// `with hbridge`. Each device path has its own script and its own record, and the fakes are shared,
// so a test can run several motors, even in separate tasks.

with PwmTimer = replaceable(FakeTimer {}), CurrentSensor = replaceable(FakeSensor {})

// Records every compare value that's written.
pub shared type FakeTimer { compares: Map<Text, List<u32>> = Map(), broken: Set<Text> = Set() }

// Returns the compare values that a device has accepted, oldest first.
pub fn FakeTimer.written(self, device: Path) -> List<u32> {
  @compares.get(device.display()) else []
}

// While a device is broken, its writes fail and aren't recorded.
pub fn FakeTimer.set_broken(edit self, device: Path, is_broken: Bool) {
  if is_broken { @broken.add(device.display()) } else { _ = @broken.swap_remove(device.display()) }
}

pub FakeTimer is PwmTimer {
  fn write_compare(edit self, device: Path, compare: u32) -> PwmTimer.write_compare {
    if @broken.has(device.display()) { return :failed }
    @compares.get_or_insert(device.display(), []).push(compare)
    :done
  }
}

// Answers each read with the next entry of the device's script.
pub shared type FakeSensor { scripts: Map<Text, Deque<CurrentSensor.read_current>> = Map() }

// Adds readings to the end of a device's script.
pub fn FakeSensor.script(edit self, device: Path, currents: [Milliamps]) {
  edit script = @scripts.get_or_insert(device.display(), Deque())
  for current in currents { script.push_back(:milliamps(current)) }
}

// Adds a read that fails to the end of a device's script.
pub fn FakeSensor.script_failure(edit self, device: Path) {
  @scripts.get_or_insert(device.display(), Deque()).push_back(:failed)
}

// Returns how many entries of a device's script haven't been read yet.
pub fn FakeSensor.unread(self, device: Path) -> Size { @scripts.get(device.display())?.size else 0 }

pub FakeSensor is CurrentSensor {
  fn read_current(edit self, device: Path) -> CurrentSensor.read_current {
    // A made-up reading could let a test pass by accident, so the test is stopped.
    @scripts.get_or_insert(device.display(), Deque()).pop_front()
      else panic("the fake sensor has no reading scripted for {device}")
  }
}
