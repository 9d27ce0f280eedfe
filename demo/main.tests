import system { FakeLog, FakeStdout }

test "a motor that slows down gets the voltage that's wanted, to the lowest speeds" {
  var stdout = FakeStdout.new()
  code = with Console = edit stdout, Log = FakeLog.new() { main() }
  expect code == 0
  expect stdout.out.utf8_lossy().lines()[2..7].map(line => line.words().list().join(" ")) == [
    "1.20 V 0.72 V 1.20 V 1.20 V",
    "0.60 V 0.12 V 0.60 V 0.60 V",
    "0.36 V 0.03 V 0.36 V 0.03 V",
    "0.12 V 0.01 V 0.12 V 0.01 V",
    "0.00 V 0.00 V 0.00 V 0.00 V",
  ]
}

test "a gentle reversal gets the voltage that's wanted" {
  expect settled_volts(board, [100_000, -80_000]).to_fixed(2) == "-0.96"
  expect settled_volts(board, [-100_000, 80_000]).to_fixed(2) == "0.96"
}
