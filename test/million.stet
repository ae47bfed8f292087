// Takes a million buckets down to a few and back, through a snapshot, by removals and by pauses.
// Then it renames them all.
import buckets { Buckets }
import codec
import crc
import random

fn users(count: Size) -> List<Text> { List.filled_by(count, n => "user:{n}") }

fn lookups(buckets: Buckets, keys: [Text]) -> List<Text> {
  keys.map(key => copy buckets.lookup(key))
}

fn check(holds: Bool, rule: Str) {
  if not holds { panic("broken: {rule}") }
}

// How buckets leave, and how many bytes a snapshot may then take besides 3 for each of them.
table Absence | other_bytes: Int {
  removed     | 32
  paused      | 40
}

// Returns the keys' owners while the absent buckets are away.
fn down_and_back(names: [Text], absence: Absence, absent: [Text], keys: [Text]) -> List<Text> {
  var service = Buckets.new(names)
  at_first = lookups(service, keys)
  check(service.snapshot().size < 32, "a snapshot of numbered buckets is tiny")

  match absence {
    :removed => for name in absent { service.remove(name) }
    :paused => for name in absent { service.pause(name) }
  }

  check(service.count() == names.size - absent.size, "absent buckets aren't counted")
  at_last = lookups(service, keys)
  live = Set.of(service.names())
  for at, key in keys {
    check(service.has(at_last[at]) and live.has(at_last[at]), "keys go to the live buckets")
    if absence == :paused {
      check(service.home(key) == at_first[at], "a pause changes no home")
    }

    tenures = service.owners(key)
    check(tenures[0].bucket == at_first[at], "a key's first owner is remembered")
    check(tenures[tenures.size - 1].bucket == at_last[at], "a key's last owner is its current one")
  }

  snapshot = service.snapshot()
  check(snapshot.size < absence.other_bytes + 3 * absent.size, "an absence costs at most 3 bytes")

  var client = Buckets.from_snapshot(snapshot)
  check(lookups(client, keys) == at_last, "a client agrees with the service")
  match absence {
    :removed => for name in reverse absent { client.add(name) }
    :paused => for name in absent { client.resume(name) }
  }

  check(lookups(client, keys) == at_first, "the buckets' return brings back the mapping")
  at_last
}

fn remove_all_but_ten(names: [Text], removed: [Text]) {
  var shares = Map<Text, Int>()
  for owner in down_and_back(names, :removed, removed, users(50_000)) { shares.increment(owner) }

  // Each share should be 5000, with a standard deviation of 67.
  check(shares.size == 10, "every survivor gets keys")
  check(shares.all((_, share) => 4730 <= share <= 5270), "the survivors get equal shares")
}

fn rename_all(names: [Text]) {
  keys = users(100_000)
  new_names = List.filled_by(names.size, n => "node-{n}")
  var service = Buckets.new(names)
  at_first = lookups(service, keys)

  start = Clock.monotonic()
  for at, name in names { service.rename(name, new_names[at]) }
  check(Clock.monotonic() - start < 20s, "renaming every bucket takes seconds at most")
  check(service.version() == names.size, "each rename makes one version")

  at_last = lookups(Buckets.new(new_names), keys)
  check(
    lookups(service, keys) == at_last,
    "keys are where they'd be with those names from the start",
  )
  check(service.snapshot().size < 32, "a snapshot of renumbered buckets is tiny")

  client = Buckets.from_snapshot(service.snapshot_since(0))
  for at, key in keys {
    owners = client.owners(key).map(tenure => tenure.bucket)
    check(owners == [at_first[at], at_last[at]], "a key's owner is remembered by both its names")
  }
}

const vectors: [u8] = embed "data/million_vectors.txt"

// check_client.py checks the same file.
fn match_the_vectors(names: [Text]) {
  var service = Buckets.new(names)
  check(service.lookup("user:96") == "shard-404500", "user:96 starts on a doomed bucket")
  for n in 500..names.size by 1000 { service.remove(names[n]) }

  lines = vectors.utf8_lossy().lines()
  owners = lookups(service, users(10_000))
  check(codec.hex(service.snapshot()) == lines[1], "the snapshot is the one that clients check")
  check("{crc.crc32(0, owners.join(" "))}" == lines[2], "the owners are those that clients check")
}

fn main() {
  names = List.filled_by(1_000_000, n => "shard-{n}")
  client = Buckets.from_snapshot(Buckets.new(names).snapshot(), memory_limit: 183_777_780)
  check(client.count() == names.size, "short names need no higher limit than they ever did")

  var shuffled = copy names, rng = random.new(1)
  rng.shuffle(edit shuffled)
  remove_all_but_ten(names, shuffled[10..])

  // All of these removals are from one seat. Walking through them for each key would take minutes.
  remove_all_but_ten(names, names[..1] + names[11..].reversed())

  _ = down_and_back(names, :paused, shuffled[500_000..], users(50_000))
  _ = down_and_back(names, :paused, shuffled[1..], users(3))
  rename_all(names)
  match_the_vectors(names)
}
