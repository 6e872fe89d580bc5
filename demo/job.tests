import system { FakeStdout }

test "the demo prints the plan" {
  var stdout = FakeStdout.new()
  code = with Console = edit stdout { main() }
  expect code == 0
  expect stdout.out.utf8_lossy().lines() == [
    "1235.00 = 1000 + (470 || 470)",
    "1100.00 = 2200 || 2200",
    "take 2 of 470",
    "take 1 of 1000",
    "take 2 of 2200",
    "left: [2, 1, 0, 0]",
  ]
}
