import system { FakeLog, FakeStdout }

test "the picture has an arrow from the first hexagon, a pin and the reachable cells" {
  var stdout = FakeStdout.new()
  code = with Console = edit stdout, Log = FakeLog.new() { main() }
  svg = stdout.out.utf8_lossy()
  expect code == 0 and svg.contains("<polyline points='0.500,0.577 1.000,1.443 ")
  expect svg.count("#f2b01e") == 1 and svg.count("<text") == 16
}
