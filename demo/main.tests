import system { FakeLog, FakeStdout }

test "a day in the greenhouse is thinned to within each tolerance" {
  var stdout = FakeStdout.new()
  code = with Console = edit stdout, Log = FakeLog.new() { main() }
  expect code == 0
  expect stdout.out.utf8_lossy().lines() == [
    "temperature: kept 42 of 8640 readings, worst error 0.199, tolerance 0.2",
    "humidity: kept 164 of 8632 readings, worst error 0.998, tolerance 1",
    "vent: kept 9 of 8640 readings, worst error 0.000, tolerance 0",
  ]
}
