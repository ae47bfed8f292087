// Generated changes, sample keys and checks, for the tests of several modules.
import crc
import tasks
import ../buckets { Buckets }

// There are few names, so that they often leave and return.
pub type Tree = ash | birch | cedar | elm | fir | hazel | oak | pine | rowan | yew

pub const keys: List<Text> = List.filled_by(60, n => "key {n}")

// There are enough of these to count each bucket's share.
pub fn users() -> List<Text> { List.filled_by(100_000, n => "user:{n}") }

pub fn six_trees() -> Buckets { Buckets.new(Tree.all[..6].map(tree => tree.name)) }

pub fn numbered(count: Size) -> Buckets { Buckets.new(List.filled_by(count, n => "shard-{n}")) }

// Removes a bucket if it's live, and adds it if it isn't. It returns false for the only live bucket
// or a paused one.
pub fn toggle(edit buckets: Buckets, name: Str) -> Bool {
  if buckets.names() == [name] or buckets.paused().has(name) { return false }
  if buckets.has(name) { buckets.remove(name) } else { buckets.add(name) }
  true
}

// Pauses a bucket if it's live, and resumes it if it's paused. It returns false for the only live
// bucket or an unknown one.
pub fn toggle_pause(edit buckets: Buckets, name: Str) -> Bool {
  if buckets.paused().has(name) {
    buckets.resume(name)
    return true
  }

  if buckets.names() == [name] or not buckets.has(name) { return false }
  buckets.pause(name)
  true
}

// Returns false if no bucket has the name, or one has the new name.
pub fn rename_if_free(edit buckets: Buckets, name: Str, new_name: Str) -> Bool {
  taken = buckets.names() + buckets.paused()
  if not taken.has(name) or taken.has(new_name) {
    expect buckets.rename(name, new_name) fails _
    return false
  }

  buckets.rename(name, new_name)
  true
}

pub type Event = toggle(Tree) | toggle_pause(Tree) | rename(Tree, Tree)

pub fn Event.bucket(self) -> Str {
  match self {
    :toggle(tree) | :toggle_pause(tree) | :rename(tree, _) => tree.name
  }
}

// Returns whether the event made a change.
pub fn happen(edit buckets: Buckets, event: Event) -> Bool {
  match event {
    :toggle(tree) => toggle(edit buckets, tree.name)
    :toggle_pause(tree) => toggle_pause(edit buckets, tree.name)
    :rename(tree, new) => rename_if_free(edit buckets, tree.name, new.name)
  }
}

pub fn after_events(events: [Event]) -> Buckets {
  var buckets = six_trees()
  for event in events { _ = happen(edit buckets, event) }
  buckets
}

pub fn lookups(buckets: Buckets) -> List<Text> { keys.map(key => copy buckets.lookup(key)) }

pub fn homes(buckets: Buckets) -> List<Text> { keys.map(key => copy buckets.home(key)) }

pub fn users_owners(buckets: Buckets) -> List<Text> {
  users().map(user => copy buckets.lookup(user))
}

// Counts how many keys each of these owners has.
pub fn shares_of<Owner: Key + Copy + Owned>(owners: [Owner]) -> Map<Owner, Int> {
  var shares = Map<Owner, Int>()
  for owner in owners { shares.increment(owner) }
  shares
}

// Whether there are `count` different owners, and each has from `least` to `most` keys.
pub fn has_equal_shares<Owner: Key + Copy + Owned>(
  owners: [Owner],
  count: Int,
  least: Int,
  most: Int,
) -> Bool {
  shares = shares_of(owners)
  shares.size == count and shares.all((_, share) => least <= share <= most)
}

// Wraps a body in a header and a checksum, as a faulty or hostile writer would.
pub fn sealed(body: [u8], format_number: u8 = 1) -> List<u8> {
  var out = concat(["BKTS", [format_number], body])
  out.put_le32(crc.crc32(0, out))
  out
}

// Whether a snapshot is accepted under this limit, and is over any lower one.
pub fn is_lowest_limit(snapshot: [u8], limit: Size) -> Bool {
  _ = Buckets.from_snapshot(snapshot, memory_limit: limit) catch :over_memory_limit(_) {
    return false
  }

  _ = Buckets.from_snapshot(snapshot, memory_limit: limit - 1) catch :over_memory_limit(_) {
    return true
  }

  false
}

// A test counts CPU time in steps, so these limits don't depend on the machine or its load.
pub fn cpu_for(calls: Int) -> tasks.Limits { tasks.Limits { cpu: :total(5us * calls) } }
