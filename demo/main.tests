import system { FakeLog, FakeStdout }

test "the shell outlives the refused call, and then becomes the script" {
  var stdout = FakeStdout.new()
  code = with Console = edit stdout, Log = FakeLog.new() { main() }
  expect code == 0

  output = stdout.out.utf8_lossy()
  expect output.count("runs /bin/sh\n  threads      [1, 2]\n  descriptors  [1, 3]\n") == 2
  expect output.contains("runs /bin/greet\n  threads      [3]\n  descriptors  [1]\n")
  expect output.contains("7fffffffff80: 7ffffffffff3  argv[3] -> world\n")
}
