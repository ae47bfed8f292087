import random
import ./hashing { hash_of }
import ./scenarios { has_equal_shares }

fn numbered(count: Size) -> Mapping { Mapping.new(List.filled_by(count, n => "shard-{n}")) }

const hashes: List<u64> = List.filled_by(200, n => hash_of("key {n}"))

fn Mapping.owners(self) -> List<Text> { hashes.map(hash => copy @owner(hash)) }

test "a key goes to the first bucket that it lands on that isn't paused" (picks: [u8]) {
  var mapping = numbered(8), paused = Set<Text>()
  _ = mapping.remove("shard-2")
  unpaused = copy mapping
  for pick in picks {
    name = "shard-{3 + pick % 5}"
    if paused.add(name) { _ = mapping.pause(name) }
  }

  expect mapping.paused_names() == unpaused.live_names().filter(name => paused.has(name))
  expect mapping.live_names() == unpaused.live_names().filter(name => not paused.has(name))
  expect mapping.live_count() == 7 - paused.size
  for hash in hashes {
    var attempt = 0
    while paused.has(unpaused.owner(attempt_hash(hash, attempt))) { attempt += 1 }
    expect mapping.owner(hash) == unpaused.owner(attempt_hash(hash, attempt))
    expect mapping.home(hash) == unpaused.owner(hash)
  }
}

test "nothing is remembered of a pause that has ended" (seed: u64) {
  var mapping = numbered(30), names = copy mapping.live_names()[1..]
  var rng = random.new(seed)
  rng.shuffle(edit names)
  for name in names { _ = mapping.pause(name) }
  expect mapping.owners().all(owner => owner == "shard-0")

  rng.shuffle(edit names)
  for name in names { _ = mapping.resume(name) }
  expect mapping == numbered(30)
}

test "a paused bucket's keys are shared equally, also among vacancies" {
  var mapping = numbered(40)
  for n in 0..29 { _ = mapping.remove("shard-{n * 7 % 40}") }
  paused = mapping.live_names()[each(0, 5, 10)]
  _ = mapping.pause(paused)

  stand_ins = List
    .filled_by(110_000, n => hash_of("{n}"))
    .filter(hash => mapping.home(hash) == paused)
    .map(hash => copy mapping.owner(hash))

  // Each share should be 1000, with a standard deviation of 31.
  expect has_equal_shares(stand_ins, count: 10, least: 875, most: 1125)
}

// No key can be found that gets this far, so it's tested by itself.
test "a key that runs out of attempts would go to the first live bucket" {
  var mapping = numbered(4)
  expect mapping.first_live_slot() == 0

  _ = mapping.remove("shard-1")
  _ = mapping.pause("shard-0")
  expect mapping.first_live_slot() == 2
}

test "a renamed bucket is just as if it had always had its new name" {
  var renamed = Mapping.new(["ash", "birch", "cedar"])
  var expected = Mapping.new(["ash", "oak", "cedar"])
  _ = renamed.remove("ash")
  _ = expected.remove("ash")
  if each(false, true) {
    _ = renamed.pause("birch")
    _ = expected.pause("oak")
  }

  expect renamed.rename("birch", "oak") == 1
  expect renamed == expected
}

test "a rename needs a bucket that's there, and a name that's free" {
  var mapping = numbered(3)
  _ = mapping.pause("shard-2")
  before = copy mapping

  expect mapping.rename("oak", "shard-0") fails :not_live("oak")
  expect mapping.rename("shard-0", "shard-1") fails :already_live("shard-1")
  expect mapping.rename("shard-0", "shard-2") fails :already_paused("shard-2")
  expect mapping == before
}
