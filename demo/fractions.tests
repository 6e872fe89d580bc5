import system { FakeStdout }

test "the demo makes an inch from a quarter and three quarters" {
  var stdout = FakeStdout.new()
  code = with Console = edit stdout { main() }
  expect stdout.out.utf8_lossy().lines() == ["3/4 = 3/4", "1 = 1/4 + 3/4", "build 1/4 + 3/4"]
  expect code == 0
}
