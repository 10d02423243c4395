import system { FakeLog, FakeStdout }

test "each try is explained" {
  var stdout = FakeStdout.new()
  _ = with Console = edit stdout, Log = FakeLog.new() { main() }
  printed = stdout.out.utf8_lossy()
  notes = printed.lines().filter_map(line => line.strip_prefix("      "))
  expect notes == [
    "punch gave fireball",
    "punch gave jab",
    "no fireball: missed ↘",
    "punch gave uppercut",
    "no fireball: lost to uppercut",
    "punch gave jab",
    "no boom: charged 3 frames too little",
    "punch gave jab",
    "kick gave sweep",
    "punch gave jab",
    "kick expired",
    "no sweep: the buffer ran out 2 frames too soon",
    "punch gave jab",
    "no fireball: pressed 4 frames too early",
    "punch gave fireball",
  ]

  // The cancel's press waited for longer than its buffer.
  expect printed.contains("  9 → punch (frozen)\n      punch gave fireball")
}
