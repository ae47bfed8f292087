import system { FakeLog, FakeStdout }

test "the demo follows a user away from home and back" {
  var stdout = FakeStdout.new()
  code = with Console = edit stdout, Log = FakeLog.new() { main() }
  expect code == 0
  expect stdout.out.utf8_lossy().lines() == [
    "20,000 users are on 1,000 shards.",
    "shard-717 leaves, and 25 users are away from home.",
    "shard-522 leaves, and 41 users are away from home.",
    "A client reads a snapshot of 46 bytes, and finds user:42",
    "  on shard-717 from version 0",
    "  on shard-522 from version 1",
    "  on shard-725 from version 2",
    "shard-522 returns, and 25 users are away from home.",
    "shard-717 returns, and 0 users are away from home.",
  ]
}
