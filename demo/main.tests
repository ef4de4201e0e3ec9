import system { FakeLog, FakeStdout }

test "the fit finds the same three markers under both policies" {
  var stdout = FakeStdout.new()
  code = with Console = edit stdout, Log = FakeLog.new() { main() }
  expect code == 0

  printed = stdout.out.utf8_lossy()
  markers = [
    "  marker 17 has effect 1.50",
    "  marker 230 has effect -0.75",
    "  marker 401 has effect 0.50",
  ]
  expect printed.lines().filter(line => line.contains("marker")) == markers.repeat(2)
}
