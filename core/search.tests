import random
import tasks
import ../buckets { Buckets }
import ./scenarios {
  Event, Tree, cpu_for, happen, keys, lookups, numbered, six_trees, toggle, toggle_pause,
}

// Who owned a key

fn extend_tenures(edit tenures: List<Tenure>, bucket: Str, version: Version) {
  if edit tenures.last() is some(last) and last.bucket == bucket {
    last.last_version = version
  } else {
    tenures.push(Tenure { bucket, first_version: version, last_version: version })
  }
}

// `seen` has what each lookup returned in each version, from version 0 on.
fn check_past(buckets: Buckets, seen: [List<Text>]) {
  expect buckets.version() == seen.size - 1
  for at, key in keys {
    var tenures = List<Tenure>()
    for version in buckets.oldest_version()..seen.size {
      bucket = seen[version][at]
      expect buckets.owner_at(key, version) == bucket
      extend_tenures(edit tenures, bucket, version)
    }

    expect buckets.owners(key) == tenures
  }
}

type Step = event(Event) | keep_last(u8)

test "past owners are what lookups returned at the time" (steps: List<Step>) {
  var buckets = six_trees(), seen: List<List<Text>> = [lookups(buckets)], oldest = 0
  for step in steps {
    match step {
      :event(event) => if happen(edit buckets, event) { seen.push(lookups(buckets)) }
      :keep_last(count) => {
        buckets.forget_before(buckets.version() - Int(count))
        oldest = max(oldest, seen.size - 1 - Int(count))
      }
    }
  }

  expect buckets.oldest_version() == oldest
  check_past(buckets, seen)
}

test "past owners are right through long waves of growing and shrinking" {
  var rng = random.new(each(1, 2, 3)), buckets = six_trees()
  var seen: List<List<Text>> = [lookups(buckets)]
  for n in 0..320 {
    if buckets.count() == 1 or rng.chance(if n / 40 % 2 == 0 { 0.85 } else { 0.15 }) {
      buckets.add("bucket {n}")
    } else {
      // Half of the removals are of the highest slot, so that the slots shrink too.
      names = buckets.names()
      buckets.remove(names[if rng.chance(0.5) { names.size - 1 } else { rng.below(names.size) }])
    }

    seen.push(lookups(buckets))
  }

  check_past(buckets, seen)
  buckets.forget_before(150)
  check_past(buckets, seen)
}

test "past owners are right when buckets come and go among paused ones" (seed: u64) {
  var rng = random.new(seed), buckets = six_trees(), seen: List<List<Text>> = [lookups(buckets)]
  for n in 0..100 {
    names = buckets.names() + buckets.paused()
    name = if rng.chance(0.2) { "bucket {n}" } else { names[rng.below(names.size)] }
    is_changed = if buckets.has(name) and rng.chance(0.6) {
      toggle_pause(edit buckets, name)
    } else {
      toggle(edit buckets, name) or toggle_pause(edit buckets, name)
    }

    if is_changed { seen.push(lookups(buckets)) }
  }

  check_past(buckets, seen)
  buckets.forget_before(buckets.version() * 2 / 3)
  check_past(buckets, seen)
}

// There are so few names and slots that each name goes through many slots, and each slot many
// names.
test "past owners are right when names are handed from bucket to bucket" (seed: u64) {
  var rng = random.new(seed), buckets = six_trees(), seen: List<List<Text>> = [lookups(buckets)]
  for _ in 0..150 {
    (tree, other) = (try rng.choice(Tree.all), try rng.choice(Tree.all))
    events: [Event; 4] = [
      :toggle(tree),
      :toggle_pause(tree),
      :rename(tree, other),
      :rename(other, tree),
    ]
    if happen(edit buckets, events[rng.below(4)]) { seen.push(lookups(buckets)) }
  }

  check_past(buckets, seen)
  check_past(Buckets.from_snapshot(buckets.snapshot_since(buckets.version() / 3)), seen)
  buckets.forget_before(buckets.version() * 2 / 3)
  check_past(buckets, seen)
}

test "a bucket that leaves and returns has two tenures" {
  var buckets = Buckets.new(["ash"])
  buckets.add("birch")
  buckets.remove("ash")
  buckets.add("ash")

  key = try keys.first_where(key => buckets.lookup(key) == "ash")
  expect buckets.owners(key) == [
    Tenure { bucket: "ash", first_version: 0, last_version: 1 },
    Tenure { bucket: "birch", first_version: 2, last_version: 2 },
    Tenure { bucket: "ash", first_version: 3, last_version: 3 },
  ]
}

test "a key's owner has a tenure for each name when two buckets swap names" {
  var buckets = Buckets.new(["ash", "birch", "cedar"])
  buckets.rename("birch", "spare")
  buckets.rename("ash", "birch")
  buckets.rename("spare", "ash")
  expect buckets.names() == ["birch", "ash", "cedar"]
  expect buckets.owners("user:7") == [
    Tenure { bucket: "birch", first_version: 0, last_version: 0 },
    Tenure { bucket: "spare", first_version: 1, last_version: 2 },
    Tenure { bucket: "ash", first_version: 3, last_version: 3 },
  ]
}

// What a search costs

test "listing a key's owners is quick after it has brought down one bucket after another" {
  var buckets = numbered(2001)
  for _ in 0..2000 { buckets.remove(copy buckets.lookup("hot")) }
  expect tasks.isolated(limits: cpu_for(2001), () => buckets.owners("hot").size) == 2001
}

type Wave = strike | restore | flap | strike_others
type WaveSize = Int where 1 <= it <= 80

// Removing a key's owner again and again gives that key the longest lookups that there can be.
test "a key's owners cost the same each, whatever its history" (waves: [(Wave, WaveSize); 5]) {
  var buckets = numbered(401), tenures = List<Tenure>()
  extend_tenures(edit tenures, buckets.lookup("hot"), 0)
  for (wave, size) in waves {
    for n in 0..size {
      version = buckets.version() + 1
      match wave {
        :strike => buckets.remove(copy buckets.lookup("hot"))
        :flap if n % 2 == 0 => buckets.remove(copy buckets.lookup("hot"))
        :flap | :restore => buckets.add("new-{version}")
        :strike_others => buckets.remove(copy buckets.lookup("key {version}"))
      }

      extend_tenures(edit tenures, buckets.lookup("hot"), version)
    }
  }

  expect tasks.isolated(limits: cpu_for(tenures.size), () => buckets.owners("hot")) == tenures
}

test "listing a key's owners is quick after one stand-in after another has been paused" {
  var buckets = numbered(4001), paused = List<Text>()
  for _ in 0..2000 {
    paused.push(buckets.lookup("hot"))
    buckets.pause(paused[paused.size - 1])
  }

  for name in reverse paused { buckets.resume(name) }
  expect tasks.isolated(limits: cpu_for(4001), () => buckets.owners("hot").size) == 4001
}

test "listing a key's owners is quick when its home blinks and its stand-ins were removed" {
  var buckets = numbered(4001)
  home = copy buckets.home("hot")
  buckets.pause(home)
  for _ in 0..1000 { buckets.remove(copy buckets.lookup("hot")) }
  for _ in 0..1000 { _ = toggle_pause(edit buckets, home) }
  expect tasks.isolated(limits: cpu_for(2002), () => buckets.owners("hot").size) == 2002
}

test "listing a key's owners is quick when its thousandth stand-in is renamed again and again" {
  var buckets = numbered(2001)
  is_pausing = each(false, true)
  for _ in 0..1000 {
    owner = copy buckets.lookup("hot")
    if is_pausing { buckets.pause(owner) } else { buckets.remove(owner) }
  }

  for n in 0..1000 { buckets.rename(copy buckets.lookup("hot"), "node-{n}") }
  expect tasks.isolated(limits: cpu_for(2001), () => buckets.owners("hot").size) == 2001
}

test "listing a key's owners isn't slowed by pauses of buckets that it never met" {
  var buckets = numbered(1000)
  home = copy buckets.home("key")
  buckets.pause(home)
  stand_in = copy buckets.lookup("key")
  others = buckets.names().filter(name => name != stand_in)
  for _ in 0..21 {
    for name in others[..499] { _ = toggle_pause(edit buckets, name) }
  }

  expect buckets.count() == 500
  tenures = tasks.isolated(limits: cpu_for(2), () => buckets.owners("key"))
  expect tenures.map(tenure => tenure.bucket) == [home, stand_in]
}

test "listing a key's owners isn't slowed by renames of its paused home or of other buckets" {
  var buckets = Buckets.new(["ash", "birch", "cedar"]), home = "birch", other = "ash"
  buckets.pause(home)
  for n in 0..5000 {
    buckets.rename(replace(edit home, "home-{n}"), "home-{n}")
    buckets.rename(replace(edit other, "other-{n}"), "other-{n}")
  }

  tenures = tasks.isolated(limits: cpu_for(2), () => buckets.owners("user:7"))
  expect tenures.map(tenure => tenure.bucket) == ["birch", "cedar"]
}

type Removals = Int where 0 <= it <= 2000

test "a search for past owners takes no memory for each paused bucket that it passes" (
  seed: u64,
  removals: Removals,
  is_forgotten: Bool,
) {
  var buckets = numbered(4000 + removals), names = buckets.names(), rng = random.new(seed)
  rng.shuffle(edit names)
  for name in names[4000..] { buckets.remove(name) }
  for name in names[1..4000] { buckets.pause(name) }
  if is_forgotten { buckets.forget_before(buckets.version()) }

  owners = tasks.isolated(limits: tasks.Limits { memory: 64_000 }, () => {
    (buckets.owner_at("key", buckets.version()), buckets.owners("key").last()?.bucket)
  })

  expect owners.0 == names[0] and owners.1 == names[0]
}
