// A service with many shards loses two, sends its mapping to a client, and gets them back.
import buckets { Buckets }

const users: List<Text> = List.filled_by(20_000, n => "user:{n}")

fn moved_users(before: Buckets, after: Buckets) -> Int {
  users.count(user => before.lookup(user) != after.lookup(user))
}

fn main() {
  var shards = Buckets.new(List.filled_by(1000, n => "shard-{n}"))
  at_first = copy shards
  Console.print("{users.size.with_commas()} users are on {shards.count().with_commas()} shards.")

  // The shard that has user:42 fails, and then so does the one that took over.
  var failed = List<Text>()
  for _ in 0..2 {
    shard = copy shards.lookup("user:42")
    shards.remove(shard)
    Console.print("{shard} leaves, and {moved_users(at_first, shards)} users are away from home.")
    failed.push(shard)
  }

  // The client gets the past too, so it knows where a user's data may have been left.
  snapshot = shards.snapshot_since(0)
  client = Buckets.from_snapshot(snapshot, memory_limit: 10_000_000)
  Console.print("A client reads a snapshot of {snapshot.size} bytes, and finds user:42")
  for tenure in client.owners("user:42") {
    Console.print("  on {tenure.bucket} from version {tenure.first_version}")
  }

  // Only the reverse order gives each shard its own users back.
  for shard in reverse failed {
    shards.add(shard)
    Console.print("{shard} returns, and {moved_users(at_first, shards)} users are away from home.")
  }
}
