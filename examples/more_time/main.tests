import system { FakeLog, FakeStdout }

test "the first request is granted, and the second is refused" {
  var stdout = FakeStdout.new()
  code = with Console = edit stdout, Log = FakeLog.new() { main() }
  expect code == 0
  expect stdout.out.utf8_lossy().lines()
    == ["it's in 0 until {Clock.now() + 120h}", "we can't keep it that long"]
}
