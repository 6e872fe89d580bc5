import system { FakeStdout }

test "the demo prints the closest recipes" {
  var stdout = FakeStdout.new()
  code = with Console = edit stdout { main() }
  expect code == 0
  expect stdout.out.utf8_lossy().lines() == [
    "1000.00 = 1000",
    "1100.00 = 100 + 1000",
    "1235.00 = 1000 + (470 || 470)",
    "1233.99 = 2200 || (470 + (2200 + (470 || (100 + 100))))",
  ]
}
