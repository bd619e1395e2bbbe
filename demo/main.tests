import system { FakeLog, FakeStdout }

test "Lisbon's players go to Dublin, and Chicago's stay" {
  var stdout = FakeStdout.new()
  code = with Console = edit stdout, Log = FakeLog.new() { main() }
  expect code == 0

  printed = stdout.out.utf8_lossy()
  lines = printed.lines()
  expect lines[..4].join("\n") == """
    The plan moves 2/5 of the players:
      lisbon -> dublin, with chance 1
      tokyo -> seoul, with chance 3/8
      tokyo -> dublin, with chance 1/8
    """

  expect lines[4].ends_with(" moved, and 4000 were expected to:")
  expect lines[5] == "  lisbon had 2000, and has 0"
    and lines[6] == "  chicago had 4000, and has 4000"
}
