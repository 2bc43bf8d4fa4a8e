import system { FakeLog, FakeStdout }

test "the edited version sends one piece" {
  set_time_limit(120s)
  var stdout = FakeStdout.new()
  code = with Console = edit stdout, Log = FakeLog.new() { main() }
  expect code == 0

  printed = stdout.out.utf8_lossy()
  expect printed.contains("edited: sent 1 of 114 pieces")
  expect printed.contains("and a difference of 135\n")
  expect printed.contains("decoded 1,895,310 of 1,895,310 samples, none off by more than 8")
}
