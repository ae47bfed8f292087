import tasks
import ../buckets { Buckets, Tenure }
import ./scenarios { cpu_for, keys, lookups, numbered, six_trees, toggle }

// Forgetting versions

test "a version that's forgotten or still to come is refused" {
  var buckets = six_trees()
  for name in ["ash", "birch", "cedar"] { buckets.remove(name) }
  buckets.forget_before(2)

  asked = each(Int.min_value(), -1, 1, 4, Int.max_value())
  expect buckets.owner_at("key", asked) fails UnknownVersion { asked, oldest: 2, latest: 3 }
  expect buckets.forget_before(4) fails UnknownVersion { asked: 4, oldest: 2, latest: 3 }
}

test "a forgotten version is refused even before its memory is freed" {
  var buckets = six_trees()
  for name in ["ash", "birch", "cedar"] { buckets.remove(name) }
  buckets.forget_before(1)

  expect buckets.past.oldest == 0
  expect buckets.owner_at("key", 0) fails UnknownVersion { asked: 0, oldest: 1, latest: 3 }
  expect buckets.snapshot_since(0) fails UnknownVersion { asked: 0, oldest: 1, latest: 3 }
  expect buckets.owners("key")[0].first_version == 1
}

expect "{UnknownVersion { asked: 1, oldest: 2, latest: 3 }}"
  == "version 1 isn't kept, only versions 2 to 3"

test "forgetting cuts a stand-in's tenure short, and an earlier version doesn't bring it back" {
  var buckets = Buckets.new(["ash", "birch", "cedar"])
  buckets.pause("birch")
  buckets.remove("ash")
  buckets.add("oak")
  buckets.resume("birch")
  expect buckets.owners("user:7") == [
    Tenure { bucket: "birch", first_version: 0, last_version: 0 },
    Tenure { bucket: "cedar", first_version: 1, last_version: 3 },
    Tenure { bucket: "birch", first_version: 4, last_version: 4 },
  ]

  buckets.forget_before(2)
  buckets.forget_before(-5)
  expect buckets.oldest_version() == 2
  expect buckets.owners("user:7") == [
    Tenure { bucket: "cedar", first_version: 2, last_version: 3 },
    Tenure { bucket: "birch", first_version: 4, last_version: 4 },
  ]
}

test "a bucket gets its keys back after its removal is forgotten" {
  var buckets = six_trees()
  buckets.remove("birch")
  buckets.forget_before(buckets.version())
  buckets.add("birch")
  expect lookups(buckets) == lookups(six_trees())
}

test "a bucket stays paused after its pause is forgotten" {
  var buckets = six_trees()
  buckets.pause("birch")
  during = lookups(buckets)
  buckets.forget_before(buckets.version())
  expect buckets.past.changes.is_empty() and buckets.paused() == ["birch"]

  buckets.resume("birch")
  expect lookups(buckets) == lookups(six_trees())
  expect keys.map(key => buckets.owner_at(key, 1)) == during
}

// What it costs to record and forget changes

test "with up to half the buckets paused, each call takes a few steps" {
  count = tasks.isolated(limits: cpu_for(2 * 4000), () => {
    var buckets = numbered(4000)
    for n in 0..2000 { buckets.pause("shard-{2 * n}") }
    for n in 0..2000 { _ = buckets.lookup("user:{n}") }
    for n in 0..2000 { buckets.resume("shard-{2 * n}") }
    buckets.count()
  })

  expect count == 4000
}

test "a rename takes a few steps, even with a forget_before after each" {
  version = tasks.isolated(limits: cpu_for(2 * 4000), () => {
    var buckets = numbered(4000)
    for n in 0..4000 {
      buckets.rename("shard-{n}", "node-{n}")
      buckets.forget_before(n - 1000)
    }

    buckets.version()
  })

  expect version == 4000
}

test "keeping just the last thousand versions doesn't slow each change" {
  oldest = tasks.isolated(limits: cpu_for(2 * 2000), () => {
    var buckets = six_trees()
    for version in 1..=2000 {
      if buckets.has("ash") { buckets.remove("ash") } else { buckets.add("ash") }
      buckets.forget_before(version - 1000)
    }

    buckets.oldest_version()
  })

  expect oldest == 1000
}

type Churn = flapping | growing | shrinking | replacing
type Window = Int where 0 <= it <= 300
type Period = Int where 1 <= it <= 8

test "a service's calls stay cheap, however it trims its history" (
  churn: Churn,
  window: Window,
  period: Period,
) {
  last = 840  // Every period divides this.
  oldest = tasks.isolated(limits: cpu_for(2 * last), () => {
    var buckets = numbered(if churn == :shrinking { last + 1 } else { 2 })
    for version in 1..=last {
      is_adding = match churn {
        :growing => true
        :shrinking => false
        :flapping | :replacing => version % 2 == 0
      }

      if is_adding {
        buckets.add(if churn == :flapping { "shard-0" } else { "new-{version}" })
      } else {
        buckets.remove(
          if churn == :flapping { "shard-0" } else { copy buckets.lookup("{version}") }
        )
      }

      if version % period == 0 { buckets.forget_before(version - window) }
    }

    buckets.oldest_version()
  })

  expect oldest == last - window
}

test "forgotten versions don't pile up in memory" {
  oldest = tasks.isolated(limits: tasks.Limits { memory: 100_000 }, () => {
    var buckets = six_trees()
    for version in 1..=5000 {
      _ = toggle(edit buckets, "ash")
      buckets.forget_before(version - 10)
    }

    buckets.oldest_version()
  })

  expect oldest == 4990
}
