import system { FakeLog, FakeStdout }

test "the demo shows a contraction, a cut span and a conflict" {
  var stdout = FakeStdout.new()
  code = with Console = edit stdout, Log = FakeLog.new() { main() }
  lines = stdout.out.utf8_lossy()
  expect code == 0
  expect lines.contains("  does n't = doesn ##' ##t\n")
  expect lines.contains("  narrow: roughly stoke on\n")
  expect lines.contains("  trent's: PROPN or PART\n")
  expect lines.contains("  O B-PER I-PER O O O O B-LOC I-LOC I-LOC O O O\n")
}
