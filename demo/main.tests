import system { FakeLog, FakeStdout }

test "the demo prints everyone's bill" {
  var stdout = FakeStdout.new()
  code = with Console = edit stdout, Log = FakeLog.new() { main() }
  expect code == 0
  printed = stdout.out.utf8_lossy()
  expect printed.lines().filter(line => not line.starts_with(" ")) == [
    "The new line costs $1800",
    "Ada pays $534 (exactly 1600/3)",
    "Ben pays $433 (exactly 1300/3)",
    "Cleo pays $433 (exactly 1300/3)",
    "Dev pays $400 (exactly 400)",
    "",
    "The old line cost $580",
    "Eli pays $250 (exactly 250)",
    "Fay pays $330 (exactly 330)",
  ]

  expect printed.contains("  700/3 toward the well to Ada: $700, split 3 ways\n")
}
