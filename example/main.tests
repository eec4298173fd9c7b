import system { FakeLog, FakeStdout }

const readme: [u8] = embed "../README.md"
const source: [u8] = embed "main.stet"

test "README.md shows this example as it is" { expect readme.contains(source) }

test "the example prints what its comments say" {
  var stdout = FakeStdout.new()
  code = with Console = edit stdout, Log = FakeLog.new() { main() }
  expect code == 0
  expect stdout.out.utf8_lossy() == "m2 seen, 1 below\nthanks\nm2\n"
}
