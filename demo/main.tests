import system { FakeLog, FakeStdout }

test "the first draft only breaks demand, and the mended stage and the merge pass" {
  set_time_limit(120s)
  var stdout = FakeStdout.new()
  code = with Console = edit stdout, Log = FakeLog.new() { main() }
  output = stdout.out.utf8_lossy()
  expect code == 0
  expect output.count("FAILED") == 1 and output.contains("FAILED        within_demand")
  expect output.ends_with("Outcome: passed\n\nA merge of two sources\nOutcome: passed\n")
}
