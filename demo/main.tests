import system { FakeLog, FakeStdout }

test "the demo tells a stable system from an unstable one, and finds the resonances" {
  var stdout = FakeStdout.new()
  code = with Console = edit stdout, Log = FakeLog.new() { main() }
  expect code == 0

  printed = stdout.out.utf8_lossy()
  expect printed.contains("0.368 is stable. Its slowest modes:\n  -1 + 0i (multiplicity 2)\n")
  expect printed.contains("2.000 is unstable") and printed.contains("  0.17282 + 1.67369i\n")
  expect printed.contains("has 4 resonances") and printed.contains("  2.0944 - 1.07296i\n")
}
