import system { FakeLog, FakeStdout }

test "the tabs have a whole flag and no stray comma" {
  var stdout = FakeStdout.new()
  code = with Console = edit stdout, Log = FakeLog.new() { main() }
  expect code == 0
  expect stdout.out.utf8_lossy() == "A to Barr | Barre to 🇫🇷\n"
}
