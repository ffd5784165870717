import system { FakeLog, FakeStdout }

test "the first example prints what its comments say" {
  var stdout = FakeStdout.new()
  code = with Console = edit stdout, Log = FakeLog.new() { main() }
  expect code == 0 and stdout.out.utf8_lossy() == "a b a a b a a\na\nb\n"
}
