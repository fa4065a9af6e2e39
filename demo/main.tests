import system { FakeLog, FakeStdout }

test "the demo shows a standing start, one incomplete stroke, braking and a single zero" {
  var stdout = FakeStdout.new()
  _ = with Console = edit stdout, Log = FakeLog.new() { main() }
  printed = stdout.out.utf8_lossy()
  lines = printed.lines()
  expect lines[1] == "   16.02      23    1402     538  standing start"
  expect lines.count(line => line.ends_with("incomplete")) == 1
  expect lines[18..] == [
    "   31.37      15    -243     -82  stopped",
    "18 strokes, 8661 J in all",
    "last zeroed at 4.0 s, to 2399 mN·m",
  ]
}
