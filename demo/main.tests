import system { FakeLog, FakeStdout }

test "the demo runs to its end" {
  var stdout = FakeStdout.new()
  code = with Console = edit stdout, Log = FakeLog.new() { main() }
  expect code == 0
  expect stdout.out.utf8_lossy()
    .contains("The wettest hour had 149, or by ten minutes [16, 42, 33, 18, 22, 18]")
}
