import system { FakeLog, FakeStdout }

test "the demo prints what happens at each stage" {
  var stdout = FakeStdout.new()
  code = with Console = edit stdout, Log = FakeLog.new() { main() }
  expect code == 0
  expect stdout.out.utf8_lossy() == """
    A preview of one cycle:
      oak elm oak ash oak oak elm oak
    The first three requests:
      oak elm oak
    While oak is down:
      ash elm elm ash elm elm
    With oak back, and ash at weight 5:
      ash oak ash oak ash elm oak ash oak ash oak elm
    A million cycles later:
      oak had 5,000,000 more
      elm had 2,000,000 more
      ash had 5,000,000 more
    With fir in place of elm:
      fir takes over a credit of -0.25

    """
}
