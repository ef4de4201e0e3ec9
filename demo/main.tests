import system { FakeLog, FakeStdout }

test "the fit finds the same three markers under each policy, and advice saves traffic" {
  var stdout = FakeStdout.new()
  code = with Console = edit stdout, Log = FakeLog.new() { main() }
  expect code == 0

  printed = stdout.out.utf8_lossy()
  markers = [
    "  marker 17 has effect 1.50",
    "  marker 230 has effect -0.75",
    "  marker 401 has effect 0.50",
  ]
  expect printed.lines().filter(line => line.contains("marker")) == markers.repeat(3)

  // Only the last report has a column for advice, after the bytes in, out and remote.
  rows = printed.lines().map(line => line.words().list()).filter(cells => cells.size == 11)
  expect rows.map(cells => "{cells[0]} {cells[7..].join(" ")}") == [
    "genotypes 42,016,768 0 0 stream",
    "tolerance 32,768 0 0 keep",
    "effects 4,096 4,096 0 keep",
    "progress 0 0 98,304 remote",
  ]
}
