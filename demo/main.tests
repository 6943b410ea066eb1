import system { FakeLog, FakeStdout }

test "the demo runs to its end" {
  var stdout = FakeStdout.new()
  code = with Console = edit stdout, Log = FakeLog.new() { main() }
  expect code == 0
  expect stdout.out.utf8_lossy()
    .contains("The wettest hour had 150, or by ten minutes [10, 81, 30, 6, 23, 0]")
}
