import system { FakeStdout }

test "the demo prints one recipe, and the parts for every board" {
  var stdout = FakeStdout.new()
  code = with Console = edit stdout { main() }
  expect code == 0
  expect stdout.out.utf8_lossy().lines() == [
    "1235.00 = 1000 + (470 || 470)",
    "take 16 of 470",
    "take 8 of 1000",
    "left: [100, 84, 92, 100]",
  ]
}
