import system { FakeLog, FakeStdout }

test "the demo draws the detour, the reroute and the pin" {
  var stdout = FakeStdout.new()
  code = with Console = edit stdout, Log = FakeLog.new() { main() }
  output = stdout.out.utf8_lossy()
  lines = output.lines()
  expect code == 0 and lines.size == 25
  expect lines[6..9] == ["  ● ╭───╮ # + . . .", "  │ │ ~ │ # + ~ ~ .", "  ╰─╯ ~ ╰───▶ ~ . ."]
  expect lines[11..14] == ["  ● . . . # ╭───▶ .", "  │ . ~ . # │ ~ ~ .", "  ╰─────────╯ ~ . ."]
  expect lines[23..] == ["  ╰─────◆ . . ~ . .", "  ◀─────╯ . . . . ."]
}
