import system { FakeLog, FakeStdout }

test "the screen ends in the new order, after three steps" {
  var stdout = FakeStdout.new()
  code = with Console = edit stdout, Log = FakeLog.new() { main() }
  expect code == 0
  expect stdout.out.utf8_lossy().lines() == [
    "at first                Tide, Aurora, Drift, Static, Ember",
    "remove Static at 3      Tide, Aurora, Drift, Ember",
    "move Tide from 0 to 3   Aurora, Drift, Ember, Tide",
    "insert Harbor at 3      Aurora, Drift, Ember, Harbor, Tide",
  ]
}
