import system { FakeLog, FakeStdout }

const readme: [u8] = embed "../README.md"
const source: [u8] = embed "first.stet"

test "README.md shows this program, and just what it prints" {
  var stdout = FakeStdout.new()
  code = with Console = edit stdout, Log = FakeLog.new() { main() }
  expect code == 0

  // There it imports the package by the name that it was added under.
  as_shown = source.utf8_lossy().replace("import uvm", "import lab/uvm")
  expect readme.contains("```stet\n{as_shown}```")
  expect readme.contains("```text\n{stdout.out.utf8_lossy().trim_end()}\n```")
}
