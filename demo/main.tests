import system { FakeLog, FakeStdout }

// The eye is at 75 m. The ridge is 5 m higher at 12 cells, so the line is at 83.3 m over the
// harbor, which is 20 cells away and 10 m up.
test "the harbor needs a mast of 74 meters" {
  var stdout = FakeStdout.new()
  code = with Console = edit stdout, Log = FakeLog.new() { main() }
  expect code == 0
  expect stdout.out.contains("behind the ridge at column 18, row 5, and needs a mast of 74 m.")
}
