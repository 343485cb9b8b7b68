import system { FakeLog, FakeStdout }

test "the demo finds the documents and the morning's readings" {
  var stdout = FakeStdout.new()
  with Console = edit stdout, Log = FakeLog.new() { main() }
  expect stdout.out.utf8_lossy().lines() == [
    "\"the\" and \"rain\": rain in the north",
    "\"the\" and \"rain\": the rain has stopped",
    "\"rain\" but not \"the\": wind and rain",
    "9:00 was 4.5 degrees",
    "12:00 was 8.5 degrees",
    "2 archived, 1 left",
    "8.5 degrees at 13:00",
  ]
}
