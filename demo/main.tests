import system { FakeLog, FakeStdout }

test "one guest gets the room, and the porter does the urgent request first" {
  var stdout = FakeStdout.new()
  code = with Console = edit stdout, Log = FakeLog.new() { main() }
  expect code == 0
  expect stdout.out.utf8_lossy().lines() == [
    "Ann has the attic",
    "Bo is refused: [attic/, attic0) was scanned, and then attic/ann was added by another commit",
    "The porter brings a mop",
    "The porter brings towels",
    "The porter brings tea",
  ]
}
