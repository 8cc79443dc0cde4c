import system { FakeLog, FakeStdout }

test "the demo draws the wall, the price of wading, the halt and the reroute" {
  var stdout = FakeStdout.new()
  code = with Console = edit stdout, Log = FakeLog.new() { main() }
  output = stdout.out.utf8_lossy()
  lines = output.lines()
  expect code == 0 and lines.size == 16
  expect lines[1] == "  v #  >    @ ~  8  [ 8]   E  [12]"
  expect lines[8..11] == [
    "The route halts beside the enemy (cost 9 of 12, halted)",
    "  v #  >    > ~  >  [ @]   E  [ .]",
    "  >    ^    .    .    .  [ .]   .",
  ]

  expect lines[13..] == [
    "  v #  >    v ~  .  [ .]   E  [12]",
    "  >    ^    >    >    v  [12]   @",
    "  .    .    . ~  .    >    >    ^",
  ]
}
