import tasks
import ../buckets { Buckets, Tenure }
import ./scenarios { is_lowest_limit, numbered, sealed, toggle, toggle_pause }

// What the memory limit counts

test "the memory limit counts each slot, vacancy, pause and change to the byte" {
  var buckets = Buckets.new(["n8", "n9", "n10", "birch"])
  (is_removed, is_paused) = (each(false, true), each(false, true))
  if is_removed { buckets.remove("n10") }
  if is_paused { buckets.pause("n8") }

  slots = 4 * 160 + 2 * (2 + 2 + 3 + 5)
  (snapshot, needed) = each(
    (buckets.snapshot(), slots + Int(is_removed) * (256 - 2 * 3) + Int(is_paused) * 64),
    (
      buckets.snapshot_since(0),
      slots + Int(is_removed) * (1000 + 4 * 3) + Int(is_paused) * (1000 + 4 * 2),
    ),
  )

  expect is_lowest_limit(snapshot, needed)
}

test "the memory limit counts both of a rename's names" {
  var buckets = Buckets.new(["ash"])
  buckets.rename("ash", "birch")
  expect is_lowest_limit(buckets.snapshot_since(0), 160 + 2 * 3 + 1000 + 4 * (3 + 5))
}

test "the memory limit counts each name in a run, though it's only written once" {
  long_name = "{"x".repeat(10_000)}0"
  bomb = sealed(concat([[0, 100, 0, 0x91, 0x4e], long_name, [99, 0]]))
  expect Buckets.from_snapshot(bomb, memory_limit: 100_000) fails :over_memory_limit(100_000)
  expect Buckets.from_snapshot(bomb).count() == 100
}

test "the memory limit counts each byte of a name past its 255th twice" {
  (size, counted) = each((255, 255), (256, 257), (1000, 1745))
  expect is_lowest_limit(Buckets.new(["x".repeat(size)]).snapshot(), 160 + 2 * counted)
}

test "each change also counts the longest name's bytes past its 255th, wherever that name is" {
  long = "x".repeat(300)
  (first, is_added, is_renamed) = each((long, false, false), ("b", true, false), ("b", false, true))
  var buckets = Buckets.new(["a", first])
  buckets.pause("a")
  buckets.resume("a")
  if is_added { buckets.add(long) }
  if is_renamed { buckets.rename("b", long) }

  long_cost = if first == long { 2 * 345 } else { 2 + 1000 + 4 * (345 + Int(is_renamed)) }
  needed = 2 * 160 + 2 + 2 * (1000 + 4) + long_cost + buckets.version() * 45
  expect is_lowest_limit(buckets.snapshot_since(0), needed)
}

test "a long name stops counting once its versions are left out" {
  long = "x".repeat(1000)
  var buckets = Buckets.new(["a", long])
  buckets.rename(long, "b")
  buckets.pause("a")
  expect is_lowest_limit(buckets.snapshot_since(0), 14_290)
  expect is_lowest_limit(buckets.snapshot_since(1), 1328)
  expect is_lowest_limit(buckets.snapshot(), 388)
}

// What reading a snapshot really takes

test "a small snapshot can't take more memory than it's allowed" {
  most = [u8(128), 128, 128, 128, 8]
  bomb = sealed(concat([[0], most, [0, 1, '0', 255, 255, 255, 255, 7]]))
  expect Buckets.from_snapshot(bomb, memory_limit: 100_000) fails :over_memory_limit(100_000)
  expect Buckets.from_snapshot(numbered(500).snapshot(), memory_limit: 100_000).count() == 500
}

// Returns whether a snapshot is within a limit. The test fails if reading it really takes much
// more. The runtime rounds each size up, and hands out whole pages even for a tiny snapshot.
fn is_read_within(snapshot: [u8], memory_limit: Size) -> Bool {
  tasks.isolated(limits: tasks.Limits { memory: memory_limit * 5 / 4 + 64_000 }, () => {
    _ = Buckets.from_snapshot(snapshot, memory_limit) catch :over_memory_limit(_) { return false }
    true
  })
}

test "a long history can't get past the memory limit" {
  var service = numbered(1)
  for _ in 0..10_000 { _ = toggle(edit service, "") }
  expect not is_read_within(service.snapshot_since(0), 1000)
}

test "a long history of pauses can't get past the memory limit" {
  var service = Buckets.new(["ash", "birch"])
  for _ in 0..100_000 {
    service.pause("ash")
    service.resume("ash")
  }

  expect is_read_within(service.snapshot(), 10_000)
  expect not is_read_within(service.snapshot_since(0), 10_000)
}

test "many vacancies are refused before they take the memory" {
  var service = numbered(5000)
  for n in 0..4999 { service.remove("shard-{n}") }
  expect not is_read_within(service.snapshot(), 1000)
}

type Bulk =
  | slots
  | vacancies
  | additions
  | removals
  | flapping
  | paused
  | pauses
  | blinking
  | renames

type BulkSize = Int where 1 <= it <= 600
type Padding = Int where 0 <= it <= 300

// Returns a snapshot that's mostly one kind of thing.
fn snapshot_of(bulk: Bulk, size: BulkSize, padding: Padding) -> List<u8> {
  names = List.filled_by(2 * size, n => "{"x".repeat(padding)}{n}")
  var service = Buckets.new(match bulk {
    :additions | :flapping => ["first"]
    :renames => List.filled_by(size, n => "{n}.")
    else => names
  })

  for at, name in names[..size] {
    match bulk {
      :slots => {}
      :vacancies | :removals => service.remove(name)
      :additions => service.add(name)
      :flapping => _ = toggle(edit service, names[0])
      :paused | :pauses => service.pause(name)
      :blinking => _ = toggle_pause(edit service, names[0])
      :renames => service.rename("{at}.", name)
    }
  }

  if bulk is :vacancies | :paused { service.snapshot() } else { service.snapshot_since(0) }
}

// Lists and maps have the most room to spare just after they've doubled, as they have at 513.
test "a snapshot of any shape stays near the limit, whether or not it's accepted" {
  snapshot = snapshot_of(each(Bulk.all), each(1, 400, 513), each(0, 30, 130))
  var memory_limit = 1000
  while not is_read_within(snapshot, memory_limit) {
    expect memory_limit < 1_500_000
    memory_limit += memory_limit / 8
  }
}

test "a snapshot stays near any limit" (bulk: Bulk, size: BulkSize, padding: Padding, limit: u16) {
  snapshot = snapshot_of(bulk, size, padding)
  if is_read_within(snapshot, 16 * Int(limit)) { expect is_read_within(snapshot, 32 * Int(limit)) }
}

// The copies of a name in a key's owners

// `user:42` goes back and forth between `a` and the long name.
fn blinking_beside(long_name: Str) -> List<u8> {
  var service = Buckets.new(["a", long_name])
  for _ in 0..2500 {
    service.pause("a")
    service.resume("a")
  }

  service.snapshot_since(0)
}

test "a snapshot is refused if a key's owners would repeat a long name past the limit" {
  name_size = each(1_000_000, 2_000_000)
  snapshot = blinking_beside("x".repeat(name_size))
  expect snapshot.size == name_size + 15_022
  expect Buckets.from_snapshot(snapshot, memory_limit: 10_000_000) fails :over_memory_limit(_)
}

test "a key's owners can repeat a short name in every other version" {
  name = "x".repeat(255)
  snapshot = blinking_beside(name)
  expect snapshot.size == 15_276
  expect Buckets.from_snapshot(snapshot, memory_limit: 10_000_000).owners("user:42")
    == List.filled_by(5001, version => Tenure {
      bucket: if version % 2 == 0 { "a" } else { name },
      first_version: version,
      last_version: version,
    })
}
