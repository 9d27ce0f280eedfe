import system { FakeLog, FakeStdout }

test "a motor that slows down gets the voltage that's wanted, to the lowest speeds" {
  var stdout = FakeStdout.new()
  code = with Console = edit stdout, Log = FakeLog.new() { main() }
  expect code == 0
  expect stdout.out.utf8_lossy().lines()[2..7].map(line => line.words().list().join(" ")) == [
    "1.20 V 0.72 V 1.20 V 1.20 V",
    "0.60 V 0.12 V 0.60 V 0.60 V",
    "0.36 V 0.03 V 0.36 V 0.03 V",
    "0.12 V 0.01 V 0.12 V 0.01 V",
    "0.00 V 0.00 V 0.00 V 0.00 V",
  ]
}

test "a gentle reversal gets the voltage that's wanted" {
  expect settled_volts(board, [100_000, -80_000]).to_fixed(2) == "-0.96"
  expect settled_volts(board, [-100_000, 80_000]).to_fixed(2) == "0.96"
}

test "guessed settings give the wrong voltages until they're calibrated" {
  var stdout = FakeStdout.new()
  code = with Console = edit stdout, Log = FakeLog.new() { main() }
  expect code == 0
  expect stdout.out.utf8_lossy().lines()[12..].map(line => line.words().list().join(" ")) == [
    "With a sensor that reads 30 mA high:",
    "guessed: offset 0 mA, band 25 mA, dead time 23 ticks",
    "calibrated: offset 30 mA, band 25 mA, dead time 20 ticks",
    "",
    "wanted guessed calibrated",
    "0.72 V 0.79 V 0.72 V",
    "0.00 V 0.07 V 0.00 V",
    "-0.72 V -0.79 V -0.72 V",
  ]
}

test "too little settling makes the dead time too long" {
  expect [20, 50, 100].map(count => calibrated(count).dead_time) == [29, 21, 20]
}
