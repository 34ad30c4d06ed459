import system { FakeEnv, FakeLog, FakeStdout }

test "the demo's best reading is the message that it sent" {
  var stdout = FakeStdout.new()
  with Console = edit stdout, Env = FakeEnv.new(), Log = FakeLog.new() { _ = main() }
  lines = stdout.out.utf8_lossy().replace("[", "").replace("]", "")
  expect lines.lines()[1] == "8 of 205 bits were flipped"
  expect lines.lines()[2].ends_with(": See you at the station at 8, תודה רבה")

  // The next best costs 89 more, which is beyond the demo's margin.
  expect lines.lines().size == 3
}
