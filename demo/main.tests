import system { FakeLog, FakeStdout }

test "references and colors follow a move, and never a reused slot" {
  var stdout = FakeStdout.new()
  code = with Console = edit stdout, Log = FakeLog.new() { main() }
  expect code == 0
  expect stdout.out.utf8_lossy().lines() == [
    "The draft:",
    "  yellow sun",
    "  red boat",
    "  plain arrow, pointing at sun",
    "  plain label, pointing at boat",
    "With a moon in place of the sun:",
    "  plain label, pointing at boat",
    "  red boat",
    "  plain arrow, pointing at something that's gone",
    "  plain moon",
    "The poster, after a paste:",
    "  red boat",
    "  plain label, pointing at boat",
    "What's left of the draft:",
    "  plain arrow, pointing at something that's gone",
    "  plain moon",
  ]
}
