#!/bin/sh
# Has the compiler check that no path through Driver.step or Driver.stop allocates or frees.
#
# They can't carry those claims themselves, because the compiler refuses them for any call that may
# wait, and the ports have to wait so that a provider can use a device file. So this checks a copy
# of the package whose ports give the same answers without waiting. With no wait to protect,
# the copy also makes each `as_cleanup` a plain call, and is told whether it's late. It's checked
# once for each answer, since the compiler skips a branch that a constant rules out. Nothing else in
# the copy is changed.
set -eu

work=$(mktemp -d)
trap 'rm -rf "$work"' EXIT
cp ./*.stet "$work"
cd "$work"
mkdir program
mv hbridge.stet shipped

# Writes the copy, in which every step is late if $1 is true.
copy_with() {
  sed -E -e 's/ within forever -> (.*)$/ -> \1 | timed_out | canceled | malformed/' \
    -e 's/as_cleanup\(\(\) => (.*)\)$/\1/' -e 's/as_cleanup\(write\)/write()/' \
    -e "s/tasks\.cancel_reason\(\) is some\(:timed_out\)/$1/" shipped > hbridge.stet
}

# Checks a program whose timer runs the statement $1 before it answers.
check_with() {
  cat > program/main.stet <<END
import hbridge { CurrentSensor, Driver, Duty, PwmTimer, Settings }

type Board { reading: CurrentSensor.read_current, answer: PwmTimer.write_compare, last: u32 = 0 }

Board is CurrentSensor {
  fn read_current(self, _device: Path) -> CurrentSensor.read_current { @reading }
}

Board is PwmTimer {
  fn write_compare(edit self, _device: Path, compare: u32) -> PwmTimer.write_compare {
    $1
    @answer
  }
}

fn step(edit driver: Driver, edit board: Board, command: Duty) -> u32 {
  claim never allocates
  claim never frees

  with PwmTimer, CurrentSensor = edit board { driver.step(command) }
}

fn stop(edit driver: Driver, edit board: Board) {
  claim never allocates
  claim never frees

  with PwmTimer = edit board { driver.stop() }
}

fn main() {
  var board = Board { reading: :milliamps(0), answer: :done }
  var driver = Driver("/dev/pwm0", "/dev/adc0", Settings { period: 1000, dead_time: 20, band: 25 })
  _ = step(edit driver, edit board, 0)
  stop(edit driver, edit board)
}
END
  stet prove program/main.stet step stop > report 2>&1
}

fail() {
  cat report
  echo "$1"
  exit 1
}

for is_late in false true; do
  copy_with $is_late

  # A claim that the compiler can't check only gets a warning, so the report is read too.
  if ! check_with '@last = compare' || grep -q may-allocate report; then
    fail "a step or a stop may use the heap"
  fi

  # This shows that the check looks all the way through the driver, down to the timer.
  if check_with '@last = u32("{compare}".size)'; then fail "a timer that allocates was accepted"; fi
  for function in step stop; do
    grep -q "may-allocate: .$function. says .claim never allocates" report \
      || fail "the allocation in a $function wasn't found"
  done
done
