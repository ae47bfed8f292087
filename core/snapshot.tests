import codec
import random
import tasks
import ../buckets { Buckets, Tenure, UnknownVersion }
import ./scenarios {
  Event, after_events, happen, homes, keys, lookups, numbered, toggle, toggle_pause, users,
}

// Wraps a body in a header and a checksum, as a faulty or hostile writer would.
fn sealed(body: [u8], format_number: u8 = 1) -> List<u8> {
  var out = concat(["BKTS", [format_number], body])
  out.put_le32(crc.crc32(0, out))
  out
}

test "a client agrees with the service, also after more changes" (past: [Event], later: [Event]) {
  var service = after_events(past), client = Buckets.from_snapshot(service.snapshot())
  expect lookups(client) == lookups(service) and client.version() == service.version()
  expect client.oldest_version() == service.version()

  for event in later {
    expect happen(edit client, event) == happen(edit service, event)
    expect lookups(client) == lookups(service) and homes(client) == homes(service)
    expect client.paused() == service.paused()
  }

  expect client.snapshot() == service.snapshot()
}

test "a client can be given the past too" (past: [Event], pick: u8) {
  var service = after_events(past)
  since = Int(pick) % (service.version() + 1)
  client = Buckets.from_snapshot(service.snapshot_since(since))

  service.forget_before(since)
  expect client.oldest_version() == since and client.snapshot() == service.snapshot()
  expect keys.all(key => client.owners(key) == service.owners(key))
  expect service.snapshot_since(since - 1) fails UnknownVersion { .. }
}

test "any names are read back" (stems: [Text], start: u8, removals: [u8]) {
  var names = Set.of<Text>(["first"])
  for stem in stems {
    names.extend([stem, "{stem}{start}", "{stem}{Int(start) + 1}", "{Int(start) + 2}{stem}"])
  }

  var buckets = Buckets.new(names.keys())
  for pick in removals {
    _ = toggle(edit buckets, names.keys()[Int(pick) % names.size])
  }

  client = Buckets.from_snapshot(buckets.snapshot())
  expect client.names() == buckets.names() and lookups(client) == lookups(buckets)
}

test "the bytes of a small snapshot" {
  var buckets = Buckets.new(["n8", "n9", "n10", "ash"])
  buckets.remove("n9")
  expect buckets.snapshot() == sealed([1, 4, 1, 1, 2, 'n', '8', 2, 3, 'a', 's', 'h', 0, 0])
  expect buckets.snapshot_since(0)
    == sealed([0, 4, 0, 2, 'n', '8', 2, 3, 'a', 's', 'h', 0, 1, '-', 2, 'n', '9'])
}

test "paused buckets are written in format 2, lowest first" {
  var mapping = Mapping.new(["n8", "n9", "n10", "ash"])
  for name in ["ash", "n9"] { _ = mapping.pause(name) }
  bytes = encode(2, mapping, [])
  expect bytes == sealed([2, 4, 0, 2, 'n', '8', 2, 3, 'a', 's', 'h', 0, 2, 1, 3, 0], 2)

  needed = 4 * 160 + 2 * (2 + 2 + 3 + 3) + 2 * 64
  expect is_lowest_limit(bytes, needed) and decode(bytes, needed).mapping == mapping
}

test "pauses and resumes travel in the history, and format 1 is back once they're left out" {
  var buckets = Buckets.new(["1", "2"])
  buckets.pause("1")
  buckets.resume("1")
  expect buckets.snapshot_since(0)
    == sealed([0, 2, 0, 1, '1', 1, 0, 2, 'p', 1, '1', 'r', 1, '1'], 2)
  expect buckets.snapshot_since(1) == sealed([1, 2, 0, 1, '1', 1, 1, 0, 1, 'r', 1, '1'], 2)
  expect buckets.snapshot_since(2) == sealed([2, 2, 0, 1, '1', 1, 0])
}

test "a snapshot is in the first format that can hold its versions" (events: [Event]) {
  var service = after_events([]), last_paused = -1, last_renamed = 0
  for event in events {
    if happen(edit service, event) and event is :rename(_, _) { last_renamed = service.version() }
    if not service.paused().is_empty() { last_paused = service.version() }
  }

  for first in 0..=service.version() {
    expect service.snapshot_since(first)[magic.size]
      == if first < last_renamed { 3 } else if first <= last_paused { 2 } else { 1 }
  }
}

test "a rename travels in the history in format 3, and leaves no mark once it's left out" {
  var buckets = Buckets.new(["1", "oak"])
  buckets.rename("oak", "2")
  expect buckets.snapshot_since(0)
    == sealed([0, 2, 0, 1, '1', 0, 3, 'o', 'a', 'k', 0, 0, 1, 'n', 3, 'o', 'a', 'k', 1, '2'], 3)
  expect buckets.snapshot_since(1) == sealed([1, 2, 0, 1, '1', 1, 0])
  expect buckets.snapshot() == buckets.snapshot_since(1)

  client = Buckets.from_snapshot(buckets.snapshot_since(0))
  expect client.names() == ["1", "2"] and client.version() == 1
  expect keys.all(key => client.owners(key) == buckets.owners(key))
}

// It's in format 3 with no rename, has two runs where one would do, and lists its paused slots
// highest first.
test "a snapshot that we'd have written another way is read, and written our way" {
  client = Buckets.from_snapshot(try codec.from_hex("424b545303000300013100013201020200002b7f5d15"))
  expect client.names() == ["2"] and client.paused() == ["1", "3"]
  expect codec.hex(client.snapshot()) == "424b54530200030001310202000200dd73b6d3"
}

test "only ASCII digits count up, and names that look alike stay apart" {
  names: List<Text> = ["n\u{661}", "n\u{662}", "\u{e9}", "e\u{301}"]
  snapshot = Buckets.new(names).snapshot()
  expect snapshot.size == 32 and Buckets.from_snapshot(snapshot).names() == names
}

fn agree_on_users(a: Buckets, b: Buckets) -> Bool {
  users().all(user => a.lookup(user) == b.lookup(user) and a.home(user) == b.home(user))
}

test "a client can resume a bucket whose pause the service has forgotten" {
  var service = numbered(100)
  service.remove("shard-20")
  service.pause("shard-7")
  service.pause("shard-3")
  service.forget_before(service.version())

  var client = Buckets.from_snapshot(service.snapshot())
  expect service.snapshot().starts_with(concat(["BKTS", [2]]))  // Format 1's clients refuse this.
  expect client.paused() == ["shard-3", "shard-7"] and agree_on_users(client, service)

  service.add("oak")
  client.add("oak")
  expect agree_on_users(client, service)

  service.resume("shard-7")
  client.resume("shard-7")
  expect agree_on_users(client, service)
}

test "short outages leave nothing in a snapshot of the current mapping" {
  var service = numbered(100_000), rng = random.new(1)
  for _ in 0..1000 {
    while service.count() > 100_000 - 5 {
      name = "shard-{rng.below(100_000)}"
      if service.has(name) { service.pause(name) }
    }

    var paused = service.paused()
    rng.shuffle(edit paused)
    for name in paused { service.resume(name) }
  }

  snapshot = service.snapshot()
  expect snapshot.size == 27 and snapshot[magic.size] == 1

  client = Buckets.from_snapshot(service.snapshot_since(0))
  expect users().all(user => client.owners(user) == service.owners(user))
  expect users().count(user => client.owners(user).size > 1) > 4000
}

// A snapshot of the buckets "1" and "2".
fn two_buckets_in(version: Version, changes: [u8]) -> List<u8> {
  var body = List<u8>()
  leb128.put(edit body, u64(version))
  sealed(concat([body, [2, 0, 1, '1', 1], changes]))
}

test "a version of any size is read and written whole" {
  version = each(127, 1 << 31, 1 << 32, (1 << 56) + 1, Int.max_value() - 1)
  var buckets = Buckets.from_snapshot(two_buckets_in(version, [0]))
  expect buckets.version() == version and buckets.snapshot() == two_buckets_in(version, [0])

  buckets.add("3")
  expect buckets.snapshot_since(version) == two_buckets_in(version, [1, '+', 1, '3'])
  expect Buckets.from_snapshot(buckets.snapshot()).version() == version + 1
}

test "a snapshot's changes can't pass the last version" {
  expect Buckets.from_snapshot(two_buckets_in(Int.max_value(), [1, '+', 1, '3'])) fails :malformed(
    "the version number can't go any higher"
  )
}

test "numbered buckets cost nothing each, and a removal costs only its slot's number" {
  var buckets = numbered(10_000)
  expect buckets.snapshot().size == 24

  for n in 0..100 { buckets.remove("shard-{200 + n * 97}") }
  expect buckets.snapshot().size == 24 + 100 * 2
}

test "a paused bucket costs only its slot's number" {
  var buckets = numbered(10_000)
  for n in 0..100 { buckets.pause("shard-{200 + n * 97}") }
  expect buckets.snapshot().size == 24 + 1 + 100 * 2
}

test "a flipped bit or a missing end is noticed" {
  good = each(
    after_events([:toggle(:birch), :toggle(:elm)]).snapshot(),
    after_events([:toggle(:birch), :toggle_pause(:elm)]).snapshot(),
    after_events([:toggle(:birch), :rename(:elm, :oak)]).snapshot_since(1),
  )
  for at in magic.size + 1..good.size {
    expect Buckets.from_snapshot(good[..at]) fails :damaged
    for bit in 0..8 {
      var bad = copy good
      bad[at] ^= u8(1 << bit)
      expect Buckets.from_snapshot(bad) fails :damaged
    }
  }
}

test "other data and later formats are refused" {
  expect Buckets.from_snapshot("") fails :not_a_snapshot
  expect Buckets.from_snapshot("<html>") fails :not_a_snapshot
  expect Buckets.from_snapshot("BKTS") fails :damaged
  expect Buckets.from_snapshot(concat(["BKTS", [4]])) fails :unknown_format(4)
  expect Buckets.from_snapshot(concat(["BKTS", [0]])) fails :unknown_format(0)
}

fn message_for(snapshot: [u8]) -> Text {
  _ = Buckets.from_snapshot(snapshot, memory_limit: 1000) catch e { return "{e}" }
  "none"
}

test "a refusal says what's wrong with the snapshot" {
  expect message_for("<html>") == "this isn't a snapshot of buckets"
  expect message_for(concat(["BKTS", [4]])) == "the snapshot is in format 4, and not 1 to 3"
  expect message_for("BKTS") == "the snapshot is damaged or cut short"
  expect message_for(sealed([0, 3, 1, 3]))
    == "the snapshot is malformed: slot 3 isn't there to remove"
  expect message_for(numbered(100).snapshot())
    == "the snapshot needs more than its memory_limit of 1000 bytes"
}

fn fault_of(snapshot: [u8]) -> Text {
  _ = Buckets.from_snapshot(snapshot) catch :malformed(reason) { return reason }
  "none"
}

fn fault_in(body: [u8]) -> Text { fault_of(sealed(body)) }

test fault_in {
  [0, 2, 0, 1, '1', 1, 0]                          => "none"
  [128, 128, 128, 128, 128, 128, 128, 128, 128, 1] => "the version is too high"
  [0, 0, 0]                                        => "the slot count is out of range"
  [0, 129, 128, 128, 128, 8, 0]                    => "the slot count is out of range"
  [0, 3, 1, 3]                                     => "slot 3 isn't there to remove"
  [0, 3, 2, 1, 1]                                  => "slot 1 isn't there to remove"
  [0, 2, 2, 0, 1]                                  => "every slot is vacant"
  [0, 3, 1, 2]                                     => "the first vacancy is the highest slot"
  [0, 2, 0, 1, '1', 2]                             => "there are more names than slots"
  [0, 2, 0, 1, 'a', 1]                             => `there's already a bucket named "a"`
  [0, 1, 0, 1, 0xff, 0]                            => "a name isn't UTF-8"
  [0, 2, 0, 1, '1', 1, 0, 0]                       => "there are bytes left over"
  [0, 2, 0, 1, '1', 1, 1, '?', 1, '2']             => "a change is of an unknown kind"
  [0, 2, 0, 1, '1', 1, 1, 'p', 1, '2']             => "a change is of an unknown kind"
  [0, 2, 0, 1, '1', 1, 1, 'r', 1, '2']             => "a change is of an unknown kind"
  [0, 2, 0, 1, '1', 1, 1, 'n', 1, '2', 0]          => "a change is of an unknown kind"
  [0, 2, 0, 1, '1', 1, 1, '-', 1, '3']             => `there's no bucket named "3"`
  [0, 1, 0, 1, '1', 0, 1, '-', 1, '1']             => "there has to be at least one bucket"
}

// The slots are "1", a vacancy, "3" and "4".
fn fault_in_pauses(rest: [u8]) -> Text {
  fault_of(sealed(concat([[0, 4, 1, 1, 1, '1', 3], rest]), 2))
}

test fault_in_pauses {
  [0, 0]                 => "none"
  [2, 0, 3, 0]           => "none"
  [2, 3, 0, 0]           => "none"
  [1, 1, 0]              => "slot 1 isn't there to pause"
  [1, 4, 0]              => "slot 4 isn't there to pause"
  [2, 2, 2, 0]           => `the bucket named "3" is already paused`
  [1, 0, 1, 'r', 1, '1'] => "none"
  [1, 0, 1, 'r', 1, '3'] => `there's no paused bucket named "3"`
  [1, 0, 1, '-', 1, '1'] => `the bucket named "1" is paused, and has to be resumed first`
  [1, 0, 1, 'p', 1, '2'] => `there's no bucket named "2"`
  [3, 0, 2, 3, 0]        => "there has to be at least one bucket"
}

// The buckets are "1", "2" and "3", which is paused.
fn fault_in_change(format_number: u8, change: [u8]) -> Text {
  fault_of(sealed(concat([[0, 3, 0, 1, '1', 2, 1, 2, 1], change]), format_number))
}

test fault_in_change {
  3, ['n', 1, '1', 1, 'a']  => "none"
  3, ['n', 1, '3', 0]       => "none"
  3, ['r', 1, '3']          => "none"
  2, ['n', 1, '1', 1, 'a']  => "a change is of an unknown kind"
  3, ['n', 1, '4', 1, 'a']  => `there's no bucket named "4"`
  3, ['n', 1, '1', 1, '2']  => `there's already a bucket named "2"`
  3, ['n', 1, '1', 1, '3']  => `the bucket named "3" is already paused`
  3, ['n', 1, '1', 1, 0xff] => "a name isn't UTF-8"
}

test "a small snapshot can't take more memory than it's allowed" {
  most = [u8(128), 128, 128, 128, 8]
  bomb = sealed(concat([[0], most, [0, 1, '0', 255, 255, 255, 255, 7]]))
  expect Buckets.from_snapshot(bomb, memory_limit: 100_000) fails :over_memory_limit(100_000)
  expect Buckets.from_snapshot(numbered(500).snapshot(), memory_limit: 100_000).count() == 500
}

test "the memory limit counts each name in a run, though it's only written once" {
  long_name = "{"x".repeat(10_000)}0"
  bomb = sealed(concat([[0, 100, 0, 0x91, 0x4e], long_name, [99, 0]]))
  expect Buckets.from_snapshot(bomb, memory_limit: 100_000) fails :over_memory_limit(100_000)
  expect Buckets.from_snapshot(bomb).count() == 100
}

test "the memory limit counts each slot, vacancy, pause and change to the byte" {
  var buckets = Buckets.new(["n8", "n9", "n10", "birch"])
  (is_removed, is_paused) = (each(false, true), each(false, true))
  if is_removed { buckets.remove("n10") }
  if is_paused { buckets.pause("n8") }

  slots = 4 * 160 + 2 * (2 + 2 + 3 + 5)
  (snapshot, needed) = each(
    (buckets.snapshot(), slots + Int(is_removed) * (256 - 2 * 3) + Int(is_paused) * 64),
    (
      buckets.snapshot_since(0),
      slots + Int(is_removed) * (1000 + 4 * 3) + Int(is_paused) * (1000 + 4 * 2),
    ),
  )

  expect is_lowest_limit(snapshot, needed)
}

test "the memory limit counts both of a rename's names" {
  var buckets = Buckets.new(["ash"])
  buckets.rename("ash", "birch")
  expect is_lowest_limit(buckets.snapshot_since(0), 160 + 2 * 3 + 1000 + 4 * (3 + 5))
}

fn is_lowest_limit(snapshot: [u8], limit: Size) -> Bool {
  _ = Buckets.from_snapshot(snapshot, memory_limit: limit) catch :over_memory_limit(_) {
    return false
  }

  _ = Buckets.from_snapshot(snapshot, memory_limit: limit - 1) catch :over_memory_limit(_) {
    return true
  }

  false
}

test "the memory limit counts each byte of a name past its 255th twice" {
  (size, counted) = each((255, 255), (256, 257), (1000, 1745))
  expect is_lowest_limit(Buckets.new(["x".repeat(size)]).snapshot(), 160 + 2 * counted)
}

test "each change also counts the longest name's bytes past its 255th, wherever that name is" {
  long = "x".repeat(300)
  (first, is_added, is_renamed) = each((long, false, false), ("b", true, false), ("b", false, true))
  var buckets = Buckets.new(["a", first])
  buckets.pause("a")
  buckets.resume("a")
  if is_added { buckets.add(long) }
  if is_renamed { buckets.rename("b", long) }

  long_cost = if first == long { 2 * 345 } else { 2 + 1000 + 4 * (345 + Int(is_renamed)) }
  needed = 2 * 160 + 2 + 2 * (1000 + 4) + long_cost + buckets.version() * 45
  expect is_lowest_limit(buckets.snapshot_since(0), needed)
}

test "a long name stops counting once its versions are left out" {
  long = "x".repeat(1000)
  var buckets = Buckets.new(["a", long])
  buckets.rename(long, "b")
  buckets.pause("a")
  expect is_lowest_limit(buckets.snapshot_since(0), 14_290)
  expect is_lowest_limit(buckets.snapshot_since(1), 1328)
  expect is_lowest_limit(buckets.snapshot(), 388)
}

// Returns whether a snapshot is within a limit. The test fails if reading it really takes much
// more. The runtime rounds each size up, and hands out whole pages even for a tiny snapshot.
fn is_read_within(snapshot: [u8], memory_limit: Size) -> Bool {
  tasks.isolated(limits: tasks.Limits { memory: memory_limit * 5 / 4 + 64_000 }, () => {
    _ = Buckets.from_snapshot(snapshot, memory_limit) catch :over_memory_limit(_) { return false }
    true
  })
}

test "a long history can't get past the memory limit" {
  var service = numbered(1)
  for _ in 0..10_000 { _ = toggle(edit service, "") }
  expect not is_read_within(service.snapshot_since(0), 1000)
}

test "a long history of pauses can't get past the memory limit" {
  var service = Buckets.new(["ash", "birch"])
  for _ in 0..100_000 {
    service.pause("ash")
    service.resume("ash")
  }

  expect is_read_within(service.snapshot(), 10_000)
  expect not is_read_within(service.snapshot_since(0), 10_000)
}

test "many vacancies are refused before they take the memory" {
  var service = numbered(5000)
  for n in 0..4999 { service.remove("shard-{n}") }
  expect not is_read_within(service.snapshot(), 1000)
}

type Bulk =
  | slots
  | vacancies
  | additions
  | removals
  | flapping
  | paused
  | pauses
  | blinking
  | renames

type BulkSize = Int where 1 <= it <= 600
type Padding = Int where 0 <= it <= 300

// Returns a snapshot that's mostly one kind of thing.
fn snapshot_of(bulk: Bulk, size: BulkSize, padding: Padding) -> List<u8> {
  names = List.filled_by(2 * size, n => "{"x".repeat(padding)}{n}")
  var service = Buckets.new(match bulk {
    :additions | :flapping => ["first"]
    :renames => List.filled_by(size, n => "{n}.")
    else => names
  })

  for at, name in names[..size] {
    match bulk {
      :slots => {}
      :vacancies | :removals => service.remove(name)
      :additions => service.add(name)
      :flapping => _ = toggle(edit service, names[0])
      :paused | :pauses => service.pause(name)
      :blinking => _ = toggle_pause(edit service, names[0])
      :renames => service.rename("{at}.", name)
    }
  }

  if bulk is :vacancies | :paused { service.snapshot() } else { service.snapshot_since(0) }
}

// Lists and maps have the most room to spare just after they've doubled, as they have at 513.
test "a snapshot of any shape stays near the limit, whether or not it's accepted" {
  snapshot = snapshot_of(each(Bulk.all), each(1, 400, 513), each(0, 30, 130))
  var memory_limit = 1000
  while not is_read_within(snapshot, memory_limit) {
    expect memory_limit < 1_500_000
    memory_limit += memory_limit / 8
  }
}

test "a snapshot stays near any limit" (bulk: Bulk, size: BulkSize, padding: Padding, limit: u16) {
  snapshot = snapshot_of(bulk, size, padding)
  if is_read_within(snapshot, 16 * Int(limit)) { expect is_read_within(snapshot, 32 * Int(limit)) }
}

// `user:42` goes back and forth between `a` and the long name.
fn blinking_beside(long_name: Str) -> List<u8> {
  var service = Buckets.new(["a", long_name])
  for _ in 0..2500 {
    service.pause("a")
    service.resume("a")
  }

  service.snapshot_since(0)
}

test "a snapshot is refused if a key's owners would repeat a long name past the limit" {
  name_size = each(1_000_000, 2_000_000)
  snapshot = blinking_beside("x".repeat(name_size))
  expect snapshot.size == name_size + 15_022
  expect Buckets.from_snapshot(snapshot, memory_limit: 10_000_000) fails :over_memory_limit(_)
}

test "a key's owners can repeat a short name in every other version" {
  name = "x".repeat(255)
  snapshot = blinking_beside(name)
  expect snapshot.size == 15_276
  expect Buckets.from_snapshot(snapshot, memory_limit: 10_000_000).owners("user:42")
    == List.filled_by(5001, version => Tenure {
      bucket: if version % 2 == 0 { "a" } else { name },
      first_version: version,
      last_version: version,
    })
}

// In its last version, the name of `s0` is followed by 150,000 vacant slots.
fn renamed_before_vacancies(name_size: Size) -> Buckets {
  var service = Buckets.new(List.filled_by(150_002, n => "s{n}"))
  for n in 1..=150_000 { service.remove("s{n}") }
  service.rename("s0", "x".repeat(name_size))
  service
}

fn saved_within(time: Duration, buckets: Buckets) -> List<u8> {
  tasks.isolated(limits: tasks.Limits { cpu: :total(time) }, () => buckets.snapshot())
}

test "a long name before many vacancies is saved in under a second" {
  service = renamed_before_vacancies(4_000_000)
  saved = saved_within(1s, service)
  history = service.snapshot_since(150_000)
  expect saved.size == 4_433_525 and history.size == 4_433_524

  client = Buckets.from_snapshot(history, memory_limit: 100_000_000)
  expect saved_within(1s, client) == saved
  expect Buckets.from_snapshot(saved, memory_limit: 100_000_000) succeeds
}

test "a client can open what it saved, though a long name comes before many vacancies" {
  history = renamed_before_vacancies(255).snapshot_since(150_000)
  saved = Buckets.from_snapshot(history, memory_limit: 100_000_000).snapshot()
  expect history.size == 433_777 and saved.size == 433_778

  reopened = Buckets.from_snapshot(saved, memory_limit: 100_000_000)
  expect reopened.version() == 150_001 and reopened.count() == 2
}

type Digits = missing | in_front | in_the_middle | at_the_end | all_nines

fn long_name(digits: Digits, size: Size) -> Text {
  half = "x".repeat(size / 2)
  match digits {
    :missing => half + half
    :in_front => "8{half}{half}"
    :in_the_middle => "{half}8{half}"
    :at_the_end => "{half}{half}8"
    :all_nines => "9".repeat(size)
  }
}

type Place = Int where 0 <= it < 2000

test "a snapshot takes time for each slot and each byte, and never for each pair of them" (
  long_names: [(Digits, Place); 3],
  kept: [Place; 3],
  past: u8,
) {
  var service = numbered(2000)
  for n in 0..1999 {
    if not kept.has(n) { service.remove("shard-{n}") }
  }

  for at, (digits, place) in long_names {
    names = service.names()
    service.rename(names[place % names.size], long_name(digits, 20_000 + 2 * at))
  }

  first = max(service.version() - Int(past), 0)
  count = tasks.isolated(limits: tasks.Limits { cpu: :total(10us * 2000 + 1us * 60_000) }, () => {
    Buckets.from_snapshot(service.snapshot_since(first)).count()
  })

  expect count == service.count()
}

// Random bytes would stop at the checksum, so this edits a real body and seals it again.
test "whatever passes as a snapshot is a sound mapping" (past: [Event], at: u8, byte: u8) {
  service = after_events(past)
  snapshot = service.snapshot_since(service.version() / 2)
  var body = copy unseal(snapshot).1
  body[Int(at) % body.size] = byte
  buckets = Buckets.from_snapshot(
    sealed(body, snapshot[magic.size]),
    memory_limit: 100_000,
  ) catch _ {
    return
  }

  expect lookups(buckets).all(owner => buckets.has(owner))
  expect lookups(Buckets.from_snapshot(buckets.snapshot())) == lookups(buckets)
}

// It has vacancies from before its first version, and later fills them, grows and shrinks.
fn service_of_the_vectors() -> Buckets {
  var service = Buckets.new(List.filled_by(150, n => "n{(n + 5).zero_pad(2)}.x") + ["ash", "ёлка"])
  for n in 0..140 { service.remove("n{(n * 37 % 150 + 5).zero_pad(2)}.x") }
  service.forget_before(130)

  for n in 0..160 { service.add("m{n}") }
  for n in reverse 145..160 { service.remove("m{n}") }
  for n in 0..40 { service.remove("m{n * 3}") }
  service
}

// Checks a service's snapshot against a file, and then its answers and its client's.
fn check_vectors(file: [u8], service: Buckets, first: Version, has_homes: Bool) {
  lines = (file.utf8() else panic("the vectors are text")).lines()
  saved = codec.from_hex(lines[1]) else panic("the snapshot is in hex")
  expect service.snapshot_since(first) == saved

  for buckets in [service, Buckets.from_snapshot(saved)] {
    for line in lines[2..] {
      (key, _) = line.cut(' ')
      var answers = buckets.owners(key).map(tenure => "{tenure.first_version}:{tenure.bucket}")
      if has_homes { answers.push("home:{buckets.home(key)}") }
      expect "{key} {answers.join(" ")}" == line
    }
  }
}

const vectors: [u8] = embed "../test/data/vectors.txt"

test "the format and the mapping haven't changed" {
  check_vectors(vectors, service_of_the_vectors(), 130, has_homes: false)
}

// It starts with vacancies and paused buckets, and has buckets come and go among them. Then all but
// one are paused, so that a key needs many attempts, and most of them are resumed in another order.
fn service_of_the_pause_vectors() -> Buckets {
  var service = Buckets.new(List.filled_by(140, n => "n{n}") + ["ёлка"])
  for n in 0..110 { service.remove("n{n * 37 % 140}") }
  for n in 110..120 { service.pause("n{n * 37 % 140}") }
  service.pause("ёлка")
  service.forget_before(service.version())

  for n in 0..12 { service.add("m{n}") }
  for n in 120..126 { service.remove("n{n * 37 % 140}") }
  for name in service.names()[1..] { service.pause(name) }
  service.add("oak")
  paused = service.paused()
  for n in 0..24 { service.resume(paused[n * 7 % paused.size]) }
  service.remove("oak")
  service
}

const pause_vectors: [u8] = embed "../test/data/pause_vectors.txt"

test "format 2 and its stand-ins haven't changed" {
  check_vectors(pause_vectors, service_of_the_pause_vectors(), 121, has_homes: true)
}

// It renames live and paused buckets, and gives their old names to added and renamed ones.
fn service_of_the_rename_vectors() -> Buckets {
  var service = Buckets.new(List.filled_by(8, n => "n{n}"))
  service.remove("n2")
  service.pause("n5")
  service.rename("n0", "ash")
  service.forget_before(3)

  service.rename("n5", "ёлка")
  service.rename("n1", "n2")
  service.add("n1")
  service.pause("n3")
  service.rename("n4", "n5")
  service.resume("ёлка")
  service.remove("n2")
  service.add("n4")
  service.rename("n4", "oak")
  service.rename("n3", "elm")
  service.rename("ash", "n0")
  service
}

const rename_vectors: [u8] = embed "../test/data/rename_vectors.txt"

test "format 3 and its names haven't changed" {
  check_vectors(rename_vectors, service_of_the_rename_vectors(), 3, has_homes: true)
}
