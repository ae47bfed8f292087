import ./core/scenarios {
  Event, Tree, after_events, happen, has_equal_shares, homes, keys, lookups, numbered, shares_of,
  six_trees, users, users_owners,
}

// Rules that hold through any changes

test "every lookup returns a bucket that's neither removed nor paused" (events: List<Event>) {
  var buckets = six_trees(), live = Set.of(buckets.names())
  for event in events {
    if not happen(edit buckets, event) { continue }
    name = event.bucket()
    if event is :rename(_, new) {
      if live.has(name) { live.add(new.name) }
      live.swap_remove(name)
    } else if live.has(name) {
      live.swap_remove(name)
    } else {
      live.add(name)
    }

    expect Set.of(buckets.names()) == live and buckets.count() == live.size
    expect lookups(buckets).all(owner => live.has(owner))
  }
}

test "keys only move out of a bucket that goes, or into one that comes" (events: List<Event>) {
  var buckets = six_trees()
  for event in events {
    before = lookups(buckets)
    _ = happen(edit buckets, event)
    for at, now in lookups(buckets) {
      if now == before[at] { continue }
      expect event.bucket() == if buckets.has(event.bucket()) { now } else { before[at] }
    }
  }
}

test "no two buckets share a name" (events: List<Event>) {
  var buckets = six_trees()
  for event in events {
    _ = happen(edit buckets, event)
    all = buckets.names() + buckets.paused()
    expect Set.of(all).size == all.size
  }
}

test "a name is any text, and a key is any bytes" {
  expect Buckets.new(["ash", "Ash", "ash ", "", "ясень"]).count() == 5
  expect Buckets.new([""]).lookup([0xff, 0]) == ""
  expect Buckets.new(["ash"]).lookup("") == "ash"
}

// Removing and adding

test "restoring in reverse order brings back each mapping" (past: List<Event>, trees: List<Tree>) {
  var buckets = after_events(past), removals = List<(Tree, List<Text>)>()
  for tree in trees {
    if not buckets.has(tree.name) or buckets.count() == 1 { continue }
    removals.push((tree, lookups(buckets)))
    buckets.remove(tree.name)
  }

  for (tree, before) in reverse removals {
    buckets.add(tree.name)
    expect lookups(buckets) == before
  }
}

test "any added bucket takes the place of the one that was removed last" {
  var buckets = six_trees()
  buckets.remove("ash")
  before = lookups(buckets)
  buckets.remove("cedar")

  name = each("ash", "oak")
  buckets.add(name)
  expect lookups(buckets) == before.map(owner => owner.replace("cedar", name))
}

test "a bucket that arrives while another is away takes its place" {
  var buckets = six_trees()
  buckets.remove("ash")
  buckets.add("oak")
  expect lookups(buckets) == lookups(six_trees()).map(owner => owner.replace("ash", "oak"))

  // Oak outstays ash's return, so the same six buckets end up with another mapping.
  buckets.add("ash")
  buckets.remove("oak")
  expect Set.of(buckets.names()) == Set.of(six_trees().names())
  expect lookups(buckets) != lookups(six_trees())
}

test "two buckets that return in the order that they left swap all their keys" {
  var service = numbered(100)
  at_first = users_owners(service)
  for name in ["shard-3", "shard-7"] { service.remove(name) }
  for name in ["shard-3", "shard-7"] { service.add(name) }

  owners = users_owners(service)
  expect shares_of(owners)["shard-3"] == 947 and shares_of(owners)["shard-7"] == 1008
  for at, first in at_first {
    expect owners[at] == match first {
      "shard-3" => "shard-7"
      "shard-7" => "shard-3"
      else => first
    }
  }
}

// Pausing and resuming

test "a key's owner doesn't depend on past pauses, and its home on any" (events: List<Event>) {
  var service = six_trees(), never_paused = six_trees()
  for event in events {
    if happen(edit service, event) and event is not :toggle_pause(_) {
      expect happen(edit never_paused, event)
    }

    expect homes(service) == lookups(never_paused)
    expect service.paused() == never_paused.names().filter(name => not service.has(name))

    var paused_last = copy never_paused
    for name in reverse service.paused() { paused_last.pause(name) }
    expect lookups(service) == lookups(paused_last)
    for key in keys {
      if service.has(service.home(key)) { expect service.lookup(key) == service.home(key) }
    }
  }
}

test "a key waits with a stand-in until its home is resumed" {
  var buckets = Buckets.new(["ash", "birch", "cedar"])
  buckets.pause("cedar")
  buckets.pause("birch")
  expect buckets.count() == 1 and buckets.names() == ["ash"] and not buckets.has("birch")
  expect buckets.paused() == ["birch", "cedar"]
  expect buckets.lookup("user:7") == "ash" and buckets.home("user:7") == "birch"

  buckets.resume("birch")
  buckets.resume("cedar")
  expect buckets.owners("user:7") == [
    Tenure { bucket: "birch", first_version: 0, last_version: 1 },
    Tenure { bucket: "ash", first_version: 2, last_version: 2 },
    Tenure { bucket: "birch", first_version: 3, last_version: 4 },
  ]
}

test "buckets that are resumed in the order that they were paused get their own keys" {
  var service = numbered(100), only_seven = numbered(100)
  at_first = users_owners(service)
  service.pause("shard-3")
  service.pause("shard-7")

  var moved = 0
  for at, owner in users_owners(service) {
    expect (owner != at_first[at]) == (at_first[at] is "shard-3" | "shard-7")
    if owner != at_first[at] { moved += 1 }
  }

  expect moved == 1955

  service.resume("shard-3")
  only_seven.pause("shard-7")
  expect users_owners(service) == users_owners(only_seven)

  service.resume("shard-7")
  expect users_owners(service) == at_first
}

// Lists the present owners of a bucket's former keys.
fn owners_of_keys_from(bucket: Str, before: [Text], now: [Text]) -> List<Text> {
  var owners = List<Text>()
  for at, owner in before {
    if owner == bucket { owners.push(now[at]) }
  }

  owners
}

test "a bucket that's added during a pause doesn't take the paused one's place" {
  var service = numbered(100), never_paused = numbered(100)
  at_first = users_owners(service)
  service.pause("shard-7")
  service.add("shard-100")
  service.resume("shard-7")
  never_paused.add("shard-100")

  at_last = users_owners(service)
  expect at_last == users_owners(never_paused)
  expect shares_of(owners_of_keys_from("shard-7", at_first, at_last))
    == Map.of_pairs([("shard-7", 935), ("shard-100", 12)])
}

test "a removal during a pause is as if there had been no pause" {
  var service = numbered(100), never_paused = numbered(100)
  service.pause("shard-7")
  service.remove("shard-20")
  service.resume("shard-7")
  never_paused.remove("shard-20")
  expect users_owners(service) == users_owners(never_paused)
}

test "removing a bucket that was paused moves nearly all its keys a second time" {
  var service = numbered(100), never_paused = numbered(100)
  at_first = users_owners(service)
  service.pause("shard-7")
  stand_ins = owners_of_keys_from("shard-7", at_first, users_owners(service))
  service.resume("shard-7")
  service.remove("shard-7")
  never_paused.remove("shard-7")
  expect users_owners(service) == users_owners(never_paused)

  var moved_again = 0
  for at, owner in owners_of_keys_from("shard-7", at_first, users_owners(service)) {
    if owner != stand_ins[at] { moved_again += 1 }
  }

  expect stand_ins.size == 947 and moved_again == 944
}

// Renaming

test "a rename changes nothing but the name, then or after an addition" (past: [Event], pick: u8) {
  var before = after_events(past), after = copy before
  all = before.names() + before.paused()
  name = all[Int(pick) % all.size]
  after.rename(name, "spare")

  for added in ["larch", "lime"] {
    for (now, then) in [
      (lookups(after), lookups(before)),
      (homes(after), homes(before)),
      (after.names(), before.names()),
      (after.paused(), before.paused()),
    ] {
      expect now == then.map(bucket => copy (if bucket == name { "spare" } else { bucket }))
    }

    before.add(added)
    after.add(added)
  }
}

test "a renamed bucket keeps its keys and its place" {
  var buckets = Buckets.new(["ash", "birch", "cedar"])
  buckets.rename("birch", "oak")
  expect buckets.version() == 1 and buckets.count() == 3
  expect buckets.names() == ["ash", "oak", "cedar"]
  expect buckets.lookup("user:7") == "oak" and not buckets.has("birch")
  expect buckets.owner_at("user:7", 0) == "birch"
}

test "a paused bucket stays paused, and is resumed by its new name" {
  var buckets = Buckets.new(["ash", "birch", "cedar"])
  buckets.pause("birch")
  buckets.rename("birch", "oak")
  expect buckets.names() == ["ash", "cedar"] and buckets.paused() == ["oak"]
  expect buckets.lookup("user:7") == "cedar" and buckets.home("user:7") == "oak"
  expect buckets.resume("birch") fails :not_paused("birch")

  buckets.resume("oak")
  expect buckets.version() == 3 and buckets.lookup("user:7") == "oak"
  expect buckets.owners("user:7") == [
    Tenure { bucket: "birch", first_version: 0, last_version: 0 },
    Tenure { bucket: "cedar", first_version: 1, last_version: 2 },
    Tenure { bucket: "oak", first_version: 3, last_version: 3 },
  ]
}

test "a renamed stand-in keeps the keys that it holds for a paused bucket" {
  var service = numbered(100)
  service.pause("shard-3")
  before = users_owners(service)
  service.rename("shard-7", "spare")

  var changed = 0, held = 0
  for at, owner in users_owners(service) {
    if owner == before[at] { continue }
    expect owner == "spare"
    changed += 1
    if service.home("user:{at}") == "shard-3" { held += 1 }
  }

  expect changed == 961 and held == 961 - 947
}

test "a name that a rename freed has no right to its old keys" {
  var service = numbered(100)
  service.rename("shard-7", "spare")
  expect shares_of(users_owners(service))["spare"] == 947

  service.add("shard-7")
  owners = users_owners(service)
  expect service.names().last() == "shard-7"
  expect shares_of(owners)["shard-7"] == 979 and shares_of(owners)["spare"] == 935
  for at, owner in users_owners(numbered(101)) {
    expect (owner == "shard-100") == (owners[at] == "shard-7")
  }
}

test "a removed bucket's name is free, and a rename leaves its place for the next addition" {
  var service = numbered(100)
  at_first = users_owners(service)
  service.remove("shard-20")
  service.rename("shard-7", "shard-20")
  service.add("shard-7")

  owners = users_owners(service)
  expect shares_of(owners)["shard-20"] == 947 and shares_of(owners)["shard-7"] == 1048
  for at, first in at_first {
    expect owners[at] == match first {
      "shard-7" => "shard-20"
      "shard-20" => "shard-7"
      else => first
    }
  }
}

// Equal shares

test "buckets get equal shares after many have come and gone" {
  var buckets = Buckets.new(List.filled_by(40, n => "old-{n}"))
  for n in 0..36 { buckets.remove("old-{n * 7 % 40}") }
  for n in 0..6 { buckets.add("new-{n}") }

  // Each share should be 2500, with a standard deviation of 47.
  expect has_equal_shares(users_owners(buckets)[..25_000], count: 10, least: 2310, most: 2690)
}

test "the last ten of a hundred buckets get equal shares" {
  var service = numbered(100)
  for n in 0..90 { service.pause("shard-{n}") }
  expect has_equal_shares(users_owners(service), count: 10, least: 9500, most: 10_500)
}

test "a region's keys all go to one shard, unless its name is put in front of them" {
  (regions, shards) = (Buckets.new(List.filled_by(10, n => "region-{n}")), numbered(10))
  locals = users().filter(key => regions.lookup(key) == "region-2")
  expect locals.size == 9963 and locals.all(key => shards.lookup(key) == "shard-2")

  shares = shares_of(locals.map(key => copy shards.lookup("region-2/{key}")))
  expect shards.names().map(shard => shares[shard])
    == [957, 960, 1009, 1003, 1039, 1027, 988, 1011, 1001, 968]
}

test "with its name in front, any region's keys are shared equally among any shards" {
  (regions, shards) = (numbered(each(2, 4, 10)), numbered(each(3, 10, 16)))
  count = regions.count() * shards.count()
  owners = users()[..400 * count].map(user => {
    region = regions.lookup(user)
    "{region} {shards.lookup("{region}/{user}")}"
  })

  // Each share should be 400, with a standard deviation of at most 20.
  expect has_equal_shares(owners, count, least: 320, most: 480)
}

// Refusals

test "it starts with at least one bucket, and no name twice" {
  expect Buckets.new([]) fails :no_buckets
  expect Buckets.new(["ash", "birch", "ash"]) fails :already_live("ash")
}

test "a refused change leaves everything as it was" {
  var buckets = Buckets.new(["ash", "birch"])
  buckets.remove("ash")
  before = copy buckets

  expect buckets.add("birch") fails :already_live("birch")
  expect buckets.remove("ash") fails :not_live("ash")
  expect buckets.remove("birch") fails :no_buckets
  expect buckets.current == before.current and buckets.past.changes == before.past.changes
  expect keys.all(key => buckets.owners(key) == before.owners(key))
}

test "each refusal around a pause has its own reason, and changes nothing" {
  var buckets = Buckets.new(["ash", "birch"])
  buckets.pause("ash")
  before = copy buckets

  expect buckets.pause("ash") fails :already_paused("ash")
  expect buckets.pause("birch") fails :no_buckets
  expect buckets.pause("oak") fails :not_live("oak")
  expect buckets.resume("birch") fails :not_paused("birch")
  expect buckets.resume("oak") fails :not_paused("oak")
  expect buckets.add("ash") fails :paused("ash")
  expect buckets.remove("ash") fails :paused("ash")
  expect buckets.remove("birch") fails :no_buckets
  expect buckets.version() == 1
  expect buckets.current == before.current and buckets.past.changes == before.past.changes
}

test "each refusal of a rename has its own reason, and changes nothing" {
  var buckets = Buckets.new(["ash", "birch", "cedar"])
  buckets.remove("cedar")
  buckets.pause("ash")
  before = copy buckets

  expect buckets.rename("oak", "elm") fails :not_live("oak")
  expect buckets.rename("cedar", "elm") fails :not_live("cedar")
  expect buckets.rename("oak", "birch") fails :not_live("oak")
  expect buckets.rename("oak", "ash") fails :not_live("oak")
  expect buckets.rename("ash", "birch") fails :already_live("birch")
  expect buckets.rename("birch", "birch") fails :already_live("birch")
  expect buckets.rename("birch", "ash") fails :already_paused("ash")
  expect buckets.rename("ash", "ash") fails :already_paused("ash")
  expect buckets.version() == 2
  expect buckets.current == before.current and buckets.past.changes == before.past.changes

  buckets.rename("birch", "cedar")
  expect users_owners(buckets).all(owner => owner == "cedar")
}

test "the version number never wraps around" {
  var buckets = Buckets.starting_with(six_trees().current, Int.max_value() - 1)
  buckets.remove("ash")
  expect buckets.add("ash") fails :out_of_versions
  expect buckets.pause("birch") fails :out_of_versions
  expect buckets.rename("birch", "oak") fails :out_of_versions
  expect not buckets.has("ash") and buckets.has("birch")
  expect buckets.owners("key").last()?.last_version == Int.max_value()
}

fn wording(refusal: Refusal) -> Text { "{refusal}" }

test wording {
  :not_live("ash")       => `there's no bucket named "ash"`
  :already_paused("ash") => `the bucket named "ash" is already paused`
  :not_paused("ash")     => `there's no paused bucket named "ash"`
  :paused("ash")         => `the bucket named "ash" is paused, and has to be resumed first`
}
