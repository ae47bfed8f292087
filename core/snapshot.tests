// Snapshots that are accepted. The rest of this module's tests are in snapshot_refusals.tests,
// snapshot_speed.tests, vectors.tests and budget.tests.
import codec
import random
import ../buckets { Buckets, UnknownVersion }
import ./scenarios {
  Event, after_events, happen, homes, is_lowest_limit, keys, lookups, numbered, sealed, toggle,
  users,
}

// What a client gets

test "a client agrees with the service, also after more changes" (past: [Event], later: [Event]) {
  var service = after_events(past), client = Buckets.from_snapshot(service.snapshot())
  expect lookups(client) == lookups(service) and client.version() == service.version()
  expect client.oldest_version() == service.version()

  for event in later {
    expect happen(edit client, event) == happen(edit service, event)
    expect lookups(client) == lookups(service) and homes(client) == homes(service)
    expect client.paused() == service.paused()
  }

  expect client.snapshot() == service.snapshot()
}

test "a client can be given the past too" (past: [Event], pick: u8) {
  var service = after_events(past)
  since = Int(pick) % (service.version() + 1)
  client = Buckets.from_snapshot(service.snapshot_since(since))

  service.forget_before(since)
  expect client.oldest_version() == since and client.snapshot() == service.snapshot()
  expect keys.all(key => client.owners(key) == service.owners(key))
  expect service.snapshot_since(since - 1) fails UnknownVersion { .. }
}

test "any names are read back" (stems: [Text], start: u8, removals: [u8]) {
  var names = Set.of<Text>(["first"])
  for stem in stems {
    names.extend([stem, "{stem}{start}", "{stem}{Int(start) + 1}", "{Int(start) + 2}{stem}"])
  }

  var buckets = Buckets.new(names.keys())
  for pick in removals {
    _ = toggle(edit buckets, names.keys()[Int(pick) % names.size])
  }

  client = Buckets.from_snapshot(buckets.snapshot())
  expect client.names() == buckets.names() and lookups(client) == lookups(buckets)
}

test "only ASCII digits count up, and names that look alike stay apart" {
  names: List<Text> = ["n\u{661}", "n\u{662}", "\u{e9}", "e\u{301}"]
  snapshot = Buckets.new(names).snapshot()
  expect snapshot.size == 32 and Buckets.from_snapshot(snapshot).names() == names
}

fn agree_on_users(a: Buckets, b: Buckets) -> Bool {
  users().all(user => a.lookup(user) == b.lookup(user) and a.home(user) == b.home(user))
}

test "a client can resume a bucket whose pause the service has forgotten" {
  var service = numbered(100)
  service.remove("shard-20")
  service.pause("shard-7")
  service.pause("shard-3")
  service.forget_before(service.version())

  var client = Buckets.from_snapshot(service.snapshot())
  expect service.snapshot().starts_with(concat(["BKTS", [2]]))  // Format 1's clients refuse this.
  expect client.paused() == ["shard-3", "shard-7"] and agree_on_users(client, service)

  service.add("oak")
  client.add("oak")
  expect agree_on_users(client, service)

  service.resume("shard-7")
  client.resume("shard-7")
  expect agree_on_users(client, service)
}

// The bytes, and which format they are in

test "the bytes of a small snapshot" {
  var buckets = Buckets.new(["n8", "n9", "n10", "ash"])
  buckets.remove("n9")
  expect buckets.snapshot() == sealed([1, 4, 1, 1, 2, 'n', '8', 2, 3, 'a', 's', 'h', 0, 0])
  expect buckets.snapshot_since(0)
    == sealed([0, 4, 0, 2, 'n', '8', 2, 3, 'a', 's', 'h', 0, 1, '-', 2, 'n', '9'])
}

test "paused buckets are written in format 2, lowest first" {
  var mapping = Mapping.new(["n8", "n9", "n10", "ash"])
  for name in ["ash", "n9"] { _ = mapping.pause(name) }
  bytes = encode(2, mapping, [])
  expect bytes == sealed([2, 4, 0, 2, 'n', '8', 2, 3, 'a', 's', 'h', 0, 2, 1, 3, 0], 2)

  needed = 4 * 160 + 2 * (2 + 2 + 3 + 3) + 2 * 64
  expect is_lowest_limit(bytes, needed) and decode(bytes, needed).mapping == mapping
}

test "pauses and resumes travel in the history, and format 1 is back once they're left out" {
  var buckets = Buckets.new(["1", "2"])
  buckets.pause("1")
  buckets.resume("1")
  expect buckets.snapshot_since(0)
    == sealed([0, 2, 0, 1, '1', 1, 0, 2, 'p', 1, '1', 'r', 1, '1'], 2)
  expect buckets.snapshot_since(1) == sealed([1, 2, 0, 1, '1', 1, 1, 0, 1, 'r', 1, '1'], 2)
  expect buckets.snapshot_since(2) == sealed([2, 2, 0, 1, '1', 1, 0])
}

test "a rename travels in the history in format 3, and leaves no mark once it's left out" {
  var buckets = Buckets.new(["1", "oak"])
  buckets.rename("oak", "2")
  expect buckets.snapshot_since(0)
    == sealed([0, 2, 0, 1, '1', 0, 3, 'o', 'a', 'k', 0, 0, 1, 'n', 3, 'o', 'a', 'k', 1, '2'], 3)
  expect buckets.snapshot_since(1) == sealed([1, 2, 0, 1, '1', 1, 0])
  expect buckets.snapshot() == buckets.snapshot_since(1)

  client = Buckets.from_snapshot(buckets.snapshot_since(0))
  expect client.names() == ["1", "2"] and client.version() == 1
  expect keys.all(key => client.owners(key) == buckets.owners(key))
}

test "a snapshot is in the first format that can hold its versions" (events: [Event]) {
  var service = after_events([]), last_paused = -1, last_renamed = 0
  for event in events {
    if happen(edit service, event) and event is :rename(_, _) { last_renamed = service.version() }
    if not service.paused().is_empty() { last_paused = service.version() }
  }

  for first in 0..=service.version() {
    expect service.snapshot_since(first)[magic.size]
      == if first < last_renamed { 3 } else if first <= last_paused { 2 } else { 1 }
  }
}

// It's in format 3 with no rename, has two runs where one would do, and lists its paused slots
// highest first.
test "a snapshot that we'd have written another way is read, and written our way" {
  client = Buckets.from_snapshot(try codec.from_hex("424b545303000300013100013201020200002b7f5d15"))
  expect client.names() == ["2"] and client.paused() == ["1", "3"]
  expect codec.hex(client.snapshot()) == "424b54530200030001310202000200dd73b6d3"
}

// A snapshot of the buckets "1" and "2".
fn two_buckets_in(version: Version, changes: [u8]) -> List<u8> {
  var body = List<u8>()
  leb128.put(edit body, u64(version))
  sealed(concat([body, [2, 0, 1, '1', 1], changes]))
}

test "a version of any size is read and written whole" {
  version = each(127, 1 << 31, 1 << 32, (1 << 56) + 1, Int.max_value() - 1)
  var buckets = Buckets.from_snapshot(two_buckets_in(version, [0]))
  expect buckets.version() == version and buckets.snapshot() == two_buckets_in(version, [0])

  buckets.add("3")
  expect buckets.snapshot_since(version) == two_buckets_in(version, [1, '+', 1, '3'])
  expect Buckets.from_snapshot(buckets.snapshot()).version() == version + 1
}

test "a snapshot's changes can't pass the last version" {
  expect Buckets.from_snapshot(two_buckets_in(Int.max_value(), [1, '+', 1, '3'])) fails :malformed(
    "the version number can't go any higher"
  )
}

// How small a snapshot is

test "numbered buckets cost nothing each, and a removal costs only its slot's number" {
  var buckets = numbered(10_000)
  expect buckets.snapshot().size == 24

  for n in 0..100 { buckets.remove("shard-{200 + n * 97}") }
  expect buckets.snapshot().size == 24 + 100 * 2
}

test "a paused bucket costs only its slot's number" {
  var buckets = numbered(10_000)
  for n in 0..100 { buckets.pause("shard-{200 + n * 97}") }
  expect buckets.snapshot().size == 24 + 1 + 100 * 2
}

test "short outages leave nothing in a snapshot of the current mapping" {
  var service = numbered(100_000), rng = random.new(1)
  for _ in 0..1000 {
    while service.count() > 100_000 - 5 {
      name = "shard-{rng.below(100_000)}"
      if service.has(name) { service.pause(name) }
    }

    var paused = service.paused()
    rng.shuffle(edit paused)
    for name in paused { service.resume(name) }
  }

  snapshot = service.snapshot()
  expect snapshot.size == 27 and snapshot[magic.size] == 1

  client = Buckets.from_snapshot(service.snapshot_since(0))
  expect users().all(user => client.owners(user) == service.owners(user))
  expect users().count(user => client.owners(user).size > 1) > 4000
}
