import system { FakeLog, FakeStdout }

test "only the entry by entry average swells" {
  var stdout = FakeStdout.new()
  code = with Console = edit stdout, Log = FakeLog.new() { main() }
  expect code == 0

  printed = stdout.out.utf8_lossy()
  expect printed.contains("entry by entry    2.78 by 1.24, at 22.5 degrees   area 10.80\n")
  expect printed.count("area 4.71\n") == 10
  expect printed.ends_with("  1.27  0.63  0.63\n  0.63  1.27 -0.63\n  0.63 -0.63  1.27\n")
}
