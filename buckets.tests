import ./core/scenarios { Event, Tree, after_events, happen, keys, lookups, six_trees }

test "every lookup returns a bucket that's neither removed nor paused" (events: List<Event>) {
  var buckets = six_trees(), live = Set.of(buckets.names())
  for event in events {
    if not happen(edit buckets, event) { continue }
    name = event.bucket()
    if live.has(name) { live.swap_remove(name) } else { live.add(name) }

    expect Set.of(buckets.names()) == live and buckets.count() == live.size
    expect lookups(buckets).all(owner => live.has(owner))
  }
}

test "keys only move out of a bucket that goes, or into one that comes" (events: List<Event>) {
  var buckets = six_trees()
  for event in events {
    before = lookups(buckets)
    _ = happen(edit buckets, event)
    for at, now in lookups(buckets) {
      if now == before[at] { continue }
      expect event.bucket() == if buckets.has(event.bucket()) { now } else { before[at] }
    }
  }
}

test "restoring in reverse order brings back each mapping" (past: List<Event>, trees: List<Tree>) {
  var buckets = after_events(past), removals = List<(Tree, List<Text>)>()
  for tree in trees {
    if not buckets.has(tree.name) or buckets.count() == 1 { continue }
    removals.push((tree, lookups(buckets)))
    buckets.remove(tree.name)
  }

  for (tree, before) in reverse removals {
    buckets.add(tree.name)
    expect lookups(buckets) == before
  }
}

test "any added bucket takes the place of the one that was removed last" {
  var buckets = six_trees()
  buckets.remove("ash")
  before = lookups(buckets)
  buckets.remove("cedar")

  name = each("ash", "oak")
  buckets.add(name)
  expect lookups(buckets) == before.map(owner => owner.replace("cedar", name))
}

test "a bucket that arrives while another is away takes its place" {
  var buckets = six_trees()
  buckets.remove("ash")
  buckets.add("oak")
  expect lookups(buckets) == lookups(six_trees()).map(owner => owner.replace("ash", "oak"))

  // Oak outstays ash's return, so the same six buckets end up with another mapping.
  buckets.add("ash")
  buckets.remove("oak")
  expect Set.of(buckets.names()) == Set.of(six_trees().names())
  expect lookups(buckets) != lookups(six_trees())
}

test "buckets get equal shares after many have come and gone" {
  var buckets = Buckets.new(List.filled_by(40, n => "old-{n}"))
  for n in 0..36 { buckets.remove("old-{n * 7 % 40}") }
  for n in 0..6 { buckets.add("new-{n}") }

  var shares = Map<Text, Int>()
  for n in 0..25_000 { shares.increment(buckets.lookup("user:{n}")) }

  // Each share should be 2500, with a standard deviation of 47.
  expect shares.size == 10 and shares.all((_, share) => 2310 <= share <= 2690)
}

test "a refused change leaves everything as it was" {
  var buckets = Buckets.new(["ash", "birch"])
  buckets.remove("ash")
  before = copy buckets

  expect buckets.add("birch") fails :already_live("birch")
  expect buckets.remove("ash") fails :not_live("ash")
  expect buckets.remove("birch") fails :no_buckets
  expect buckets.current == before.current and buckets.past.changes == before.past.changes
  expect keys.all(key => buckets.owners(key) == before.owners(key))
}

test "the version number never wraps around" {
  var buckets = Buckets.starting_with(six_trees().current, Int.max_value() - 1)
  buckets.remove("ash")
  expect buckets.add("ash") fails :out_of_versions
  expect not buckets.has("ash")
  expect buckets.owners("key").last()?.last_version == Int.max_value()
}

test "it starts with at least one bucket, and no name twice" {
  expect Buckets.new([]) fails :no_buckets
  expect Buckets.new(["ash", "birch", "ash"]) fails :already_live("ash")
}

test "a name is any text, and a key is any bytes" {
  expect Buckets.new(["ash", "Ash", "ash ", "", "ясень"]).count() == 5
  expect Buckets.new([""]).lookup([0xff, 0]) == ""
  expect Buckets.new(["ash"]).lookup("") == "ash"
}

expect "{Refusal.not_live("ash")}" == `there's no bucket named "ash"`
