import system { FakeLog, FakeStdout }

test "the index prints each row under the tab that opens it" {
  var stdout = FakeStdout.new()
  code = with Console = edit stdout, Log = FakeLog.new() { main() }
  expect code == 0
  expect stdout.out.utf8_lossy() == """
    A to C
      A to B: Acton, Bath
      C: Cadiz, Calais, Camden
    D: Delhi, Delphi, Derby
    Cairo belongs on page 1, whose path is [0, 1]

    """
}
