import random
import tasks
import ../buckets { Buckets, Tenure }
import ./scenarios { Event, Tree, happen, keys, lookups, numbered, six_trees, toggle, toggle_pause }

fn extend_tenures(edit tenures: List<Tenure>, bucket: Str, version: Version) {
  if edit tenures.last() is some(last) and last.bucket == bucket {
    last.last_version = version
  } else {
    tenures.push(Tenure { bucket, first_version: version, last_version: version })
  }
}

// `seen` has what each lookup returned in each version, from version 0 on.
fn check_past(buckets: Buckets, seen: [List<Text>]) {
  expect buckets.version() == seen.size - 1
  for at, key in keys {
    var tenures = List<Tenure>()
    for version in buckets.oldest_version()..seen.size {
      bucket = seen[version][at]
      expect buckets.owner_at(key, version) == bucket
      extend_tenures(edit tenures, bucket, version)
    }

    expect buckets.owners(key) == tenures
  }
}

type Step = event(Event) | keep_last(u8)

test "past owners are what lookups returned at the time" (steps: List<Step>) {
  var buckets = six_trees(), seen: List<List<Text>> = [lookups(buckets)], oldest = 0
  for step in steps {
    match step {
      :event(event) => if happen(edit buckets, event) { seen.push(lookups(buckets)) }
      :keep_last(count) => {
        buckets.forget_before(buckets.version() - Int(count))
        oldest = max(oldest, seen.size - 1 - Int(count))
      }
    }
  }

  expect buckets.oldest_version() == oldest
  check_past(buckets, seen)
}

test "past owners are right through long waves of growing and shrinking" {
  var rng = random.new(each(1, 2, 3)), buckets = six_trees()
  var seen: List<List<Text>> = [lookups(buckets)]
  for n in 0..320 {
    if buckets.count() == 1 or rng.chance(if n / 40 % 2 == 0 { 0.85 } else { 0.15 }) {
      buckets.add("bucket {n}")
    } else {
      // Half of the removals are of the highest slot, so that the slots shrink too.
      names = buckets.names()
      buckets.remove(names[if rng.chance(0.5) { names.size - 1 } else { rng.below(names.size) }])
    }

    seen.push(lookups(buckets))
  }

  check_past(buckets, seen)
  buckets.forget_before(150)
  check_past(buckets, seen)
}

test "past owners are right when buckets come and go among paused ones" (seed: u64) {
  var rng = random.new(seed), buckets = six_trees(), seen: List<List<Text>> = [lookups(buckets)]
  for n in 0..100 {
    names = buckets.names() + buckets.paused()
    name = if rng.chance(0.2) { "bucket {n}" } else { names[rng.below(names.size)] }
    is_changed = if buckets.has(name) and rng.chance(0.6) {
      toggle_pause(edit buckets, name)
    } else {
      toggle(edit buckets, name) or toggle_pause(edit buckets, name)
    }

    if is_changed { seen.push(lookups(buckets)) }
  }

  check_past(buckets, seen)
  buckets.forget_before(buckets.version() * 2 / 3)
  check_past(buckets, seen)
}

// There are so few names and slots that each name goes through many slots, and each slot many
// names.
test "past owners are right when names are handed from bucket to bucket" (seed: u64) {
  var rng = random.new(seed), buckets = six_trees(), seen: List<List<Text>> = [lookups(buckets)]
  for _ in 0..150 {
    (tree, other) = (try rng.choice(Tree.all), try rng.choice(Tree.all))
    events: [Event; 4] = [
      :toggle(tree),
      :toggle_pause(tree),
      :rename(tree, other),
      :rename(other, tree),
    ]
    if happen(edit buckets, events[rng.below(4)]) { seen.push(lookups(buckets)) }
  }

  check_past(buckets, seen)
  check_past(Buckets.from_snapshot(buckets.snapshot_since(buckets.version() / 3)), seen)
  buckets.forget_before(buckets.version() * 2 / 3)
  check_past(buckets, seen)
}

test "a bucket that leaves and returns has two tenures" {
  var buckets = Buckets.new(["ash"])
  buckets.add("birch")
  buckets.remove("ash")
  buckets.add("ash")

  key = try keys.first_where(key => buckets.lookup(key) == "ash")
  expect buckets.owners(key) == [
    Tenure { bucket: "ash", first_version: 0, last_version: 1 },
    Tenure { bucket: "birch", first_version: 2, last_version: 2 },
    Tenure { bucket: "ash", first_version: 3, last_version: 3 },
  ]
}

test "a key's owner has a tenure for each name when two buckets swap names" {
  var buckets = Buckets.new(["ash", "birch", "cedar"])
  buckets.rename("birch", "spare")
  buckets.rename("ash", "birch")
  buckets.rename("spare", "ash")
  expect buckets.names() == ["birch", "ash", "cedar"]
  expect buckets.owners("user:7") == [
    Tenure { bucket: "birch", first_version: 0, last_version: 0 },
    Tenure { bucket: "spare", first_version: 1, last_version: 2 },
    Tenure { bucket: "ash", first_version: 3, last_version: 3 },
  ]
}

test "a version that's forgotten or still to come is refused" {
  var buckets = six_trees()
  for name in ["ash", "birch", "cedar"] { buckets.remove(name) }
  buckets.forget_before(2)

  asked = each(Int.min_value(), -1, 1, 4, Int.max_value())
  expect buckets.owner_at("key", asked) fails UnknownVersion { asked, oldest: 2, latest: 3 }
  expect buckets.forget_before(4) fails UnknownVersion { asked: 4, oldest: 2, latest: 3 }
}

test "a forgotten version is refused even before its memory is freed" {
  var buckets = six_trees()
  for name in ["ash", "birch", "cedar"] { buckets.remove(name) }
  buckets.forget_before(1)

  expect buckets.past.oldest == 0
  expect buckets.owner_at("key", 0) fails UnknownVersion { asked: 0, oldest: 1, latest: 3 }
  expect buckets.snapshot_since(0) fails UnknownVersion { asked: 0, oldest: 1, latest: 3 }
  expect buckets.owners("key")[0].first_version == 1
}

test "forgetting cuts a stand-in's tenure short, and an earlier version doesn't bring it back" {
  var buckets = Buckets.new(["ash", "birch", "cedar"])
  buckets.pause("birch")
  buckets.remove("ash")
  buckets.add("oak")
  buckets.resume("birch")
  expect buckets.owners("user:7") == [
    Tenure { bucket: "birch", first_version: 0, last_version: 0 },
    Tenure { bucket: "cedar", first_version: 1, last_version: 3 },
    Tenure { bucket: "birch", first_version: 4, last_version: 4 },
  ]

  buckets.forget_before(2)
  buckets.forget_before(-5)
  expect buckets.oldest_version() == 2
  expect buckets.owners("user:7") == [
    Tenure { bucket: "cedar", first_version: 2, last_version: 3 },
    Tenure { bucket: "birch", first_version: 4, last_version: 4 },
  ]
}

test "a bucket gets its keys back after its removal is forgotten" {
  var buckets = six_trees()
  buckets.remove("birch")
  buckets.forget_before(buckets.version())
  buckets.add("birch")
  expect lookups(buckets) == lookups(six_trees())
}

test "a bucket stays paused after its pause is forgotten" {
  var buckets = six_trees()
  buckets.pause("birch")
  during = lookups(buckets)
  buckets.forget_before(buckets.version())
  expect buckets.past.changes.is_empty() and buckets.paused() == ["birch"]

  buckets.resume("birch")
  expect lookups(buckets) == lookups(six_trees())
  expect keys.map(key => buckets.owner_at(key, 1)) == during
}

// A test counts CPU time in steps, so these limits don't depend on the machine or its load.
fn cpu_for(calls: Int) -> tasks.Limits { tasks.Limits { cpu: :total(5us * calls) } }

test "listing a key's owners is quick after it has brought down one bucket after another" {
  var buckets = numbered(2001)
  for _ in 0..2000 { buckets.remove(copy buckets.lookup("hot")) }
  expect tasks.isolated(limits: cpu_for(2001), () => buckets.owners("hot").size) == 2001
}

type Wave = strike | restore | flap | strike_others
type WaveSize = Int where 1 <= it <= 80

// Removing a key's owner again and again gives that key the longest lookups that there can be.
test "a key's owners cost the same each, whatever its history" (waves: [(Wave, WaveSize); 5]) {
  var buckets = numbered(401), tenures = List<Tenure>()
  extend_tenures(edit tenures, buckets.lookup("hot"), 0)
  for (wave, size) in waves {
    for n in 0..size {
      version = buckets.version() + 1
      match wave {
        :strike => buckets.remove(copy buckets.lookup("hot"))
        :flap if n % 2 == 0 => buckets.remove(copy buckets.lookup("hot"))
        :flap | :restore => buckets.add("new-{version}")
        :strike_others => buckets.remove(copy buckets.lookup("key {version}"))
      }

      extend_tenures(edit tenures, buckets.lookup("hot"), version)
    }
  }

  expect tasks.isolated(limits: cpu_for(tenures.size), () => buckets.owners("hot")) == tenures
}

test "listing a key's owners is quick after one stand-in after another has been paused" {
  var buckets = numbered(4001), paused = List<Text>()
  for _ in 0..2000 {
    paused.push(buckets.lookup("hot"))
    buckets.pause(paused[paused.size - 1])
  }

  for name in reverse paused { buckets.resume(name) }
  expect tasks.isolated(limits: cpu_for(4001), () => buckets.owners("hot").size) == 4001
}

test "listing a key's owners is quick when its home blinks and its stand-ins were removed" {
  var buckets = numbered(4001)
  home = copy buckets.home("hot")
  buckets.pause(home)
  for _ in 0..1000 { buckets.remove(copy buckets.lookup("hot")) }
  for _ in 0..1000 { _ = toggle_pause(edit buckets, home) }
  expect tasks.isolated(limits: cpu_for(2002), () => buckets.owners("hot").size) == 2002
}

test "listing a key's owners isn't slowed by pauses of buckets that it never met" {
  var buckets = numbered(1000)
  home = copy buckets.home("key")
  buckets.pause(home)
  stand_in = copy buckets.lookup("key")
  others = buckets.names().filter(name => name != stand_in)
  for _ in 0..21 {
    for name in others[..499] { _ = toggle_pause(edit buckets, name) }
  }

  expect buckets.count() == 500
  tenures = tasks.isolated(limits: cpu_for(2), () => buckets.owners("key"))
  expect tenures.map(tenure => tenure.bucket) == [home, stand_in]
}

test "listing a key's owners isn't slowed by renames of its paused home or of other buckets" {
  var buckets = Buckets.new(["ash", "birch", "cedar"]), home = "birch", other = "ash"
  buckets.pause(home)
  for n in 0..5000 {
    buckets.rename(replace(edit home, "home-{n}"), "home-{n}")
    buckets.rename(replace(edit other, "other-{n}"), "other-{n}")
  }

  tenures = tasks.isolated(limits: cpu_for(2), () => buckets.owners("user:7"))
  expect tenures.map(tenure => tenure.bucket) == ["birch", "cedar"]
}

test "listing a key's owners is quick when its thousandth stand-in is renamed again and again" {
  var buckets = numbered(2001)
  is_pausing = each(false, true)
  for _ in 0..1000 {
    owner = copy buckets.lookup("hot")
    if is_pausing { buckets.pause(owner) } else { buckets.remove(owner) }
  }

  for n in 0..1000 { buckets.rename(copy buckets.lookup("hot"), "node-{n}") }
  expect tasks.isolated(limits: cpu_for(2001), () => buckets.owners("hot").size) == 2001
}

test "a rename takes a few steps, even with a forget_before after each" {
  version = tasks.isolated(limits: cpu_for(2 * 4000), () => {
    var buckets = numbered(4000)
    for n in 0..4000 {
      buckets.rename("shard-{n}", "node-{n}")
      buckets.forget_before(n - 1000)
    }

    buckets.version()
  })

  expect version == 4000
}

test "with up to half the buckets paused, each call takes a few steps" {
  count = tasks.isolated(limits: cpu_for(2 * 4000), () => {
    var buckets = numbered(4000)
    for n in 0..2000 { buckets.pause("shard-{2 * n}") }
    for n in 0..2000 { _ = buckets.lookup("user:{n}") }
    for n in 0..2000 { buckets.resume("shard-{2 * n}") }
    buckets.count()
  })

  expect count == 4000
}

test "keeping just the last thousand versions doesn't slow each change" {
  oldest = tasks.isolated(limits: cpu_for(2 * 2000), () => {
    var buckets = six_trees()
    for version in 1..=2000 {
      if buckets.has("ash") { buckets.remove("ash") } else { buckets.add("ash") }
      buckets.forget_before(version - 1000)
    }

    buckets.oldest_version()
  })

  expect oldest == 1000
}

test "forgotten versions don't pile up in memory" {
  oldest = tasks.isolated(limits: tasks.Limits { memory: 100_000 }, () => {
    var buckets = six_trees()
    for version in 1..=5000 {
      _ = toggle(edit buckets, "ash")
      buckets.forget_before(version - 10)
    }

    buckets.oldest_version()
  })

  expect oldest == 4990
}

type Removals = Int where 0 <= it <= 2000

test "a search for past owners takes no memory for each paused bucket that it passes" (
  seed: u64,
  removals: Removals,
  is_forgotten: Bool,
) {
  var buckets = numbered(4000 + removals), names = buckets.names(), rng = random.new(seed)
  rng.shuffle(edit names)
  for name in names[4000..] { buckets.remove(name) }
  for name in names[1..4000] { buckets.pause(name) }
  if is_forgotten { buckets.forget_before(buckets.version()) }

  owners = tasks.isolated(limits: tasks.Limits { memory: 64_000 }, () => {
    (buckets.owner_at("key", buckets.version()), buckets.owners("key").last()?.bucket)
  })

  expect owners.0 == names[0] and owners.1 == names[0]
}

type Churn = flapping | growing | shrinking | replacing
type Window = Int where 0 <= it <= 300
type Period = Int where 1 <= it <= 8

test "a service's calls stay cheap, however it trims its history" (
  churn: Churn,
  window: Window,
  period: Period,
) {
  last = 840  // Every period divides this.
  oldest = tasks.isolated(limits: cpu_for(2 * last), () => {
    var buckets = numbered(if churn == :shrinking { last + 1 } else { 2 })
    for version in 1..=last {
      is_adding = match churn {
        :growing => true
        :shrinking => false
        :flapping | :replacing => version % 2 == 0
      }

      if is_adding {
        buckets.add(if churn == :flapping { "shard-0" } else { "new-{version}" })
      } else {
        buckets.remove(
          if churn == :flapping { "shard-0" } else { copy buckets.lookup("{version}") }
        )
      }

      if version % period == 0 { buckets.forget_before(version - window) }
    }

    buckets.oldest_version()
  })

  expect oldest == last - window
}

expect "{UnknownVersion { asked: 1, oldest: 2, latest: 3 }}"
  == "version 1 isn't kept, only versions 2 to 3"
