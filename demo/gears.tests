import system { FakeStdout }

test "the demo prints the closest recipes" {
  var stdout = FakeStdout.new()
  code = with Console = edit stdout { main() }
  expect code == 0
  expect stdout.out.utf8_lossy().lines() == [
    "2 gears, 16000 ppm off: 20T : 50T",
    "4 gears, 213 ppm off: (20T : 47T) x (37T : 40T)",
    "6 gears, 27 ppm off: (24T : 57T) x ((30T : 55T) x (60T : 35T))",
  ]
}
