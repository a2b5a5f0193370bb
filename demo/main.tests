import system { FakeLog, FakeStdout }

test "the demo ends near the capped total, and repeats its answer" {
  var stdout = FakeStdout.new()
  code = with Console = edit stdout, Log = FakeLog.new() { main() }
  expect code == 0

  printed = stdout.out.utf8_lossy()
  lines = printed.lines()
  expect lines[28].words().get(1)?.to_int() is some(total) and (total - 56_003).abs() < 400
  expect lines[30].words().last() == lines[31].words().last()
  expect lines[32] == "Adding to day 28: the period is beyond the run's horizon"
}
