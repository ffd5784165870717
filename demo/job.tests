import system { FakeDisk, FakeLog, FakeStdout }

with Fs, Disk, FileInfo, FileControl = FakeDisk.new()

test "ten runs make up one whole cycle" {
  var stdout = FakeStdout.new()
  for _ in 0..10 {
    code = with Console = edit stdout, Log = FakeLog.new() { main() }
    expect code == 0
  }

  printed = stdout.out.utf8_lossy()
  expect ["a", "b", "c"].map(member => printed.count(member)) == [90, 9, 1]
}

test "a save that's refused stops the job, and is left as it was" {
  io.save("rota.json", `{"version":2}`)
  var stdout = FakeStdout.new()
  code = with Console = edit stdout, Log = FakeLog.new() { main() }
  expect code == 1 and stdout.out.is_empty()
  expect io.read_text("rota.json") == `{"version":2}`
}
