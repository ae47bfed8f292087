// Maps keys to equal buckets that can leave and return, without a ring or a table of keys.
//
//     var shards = Buckets.new(["ash", "birch", "cedar"])
//     shards.remove("birch")  // Only birch's keys move.
//     shards.add("birch")  // They all move back.
//     shard = shards.lookup("user:42")

pub module

import ./core/hashing { hash_of }
import ./core/mapping { Mapping }

// Why a change was refused. A refused change leaves everything as it was.
pub type Refusal = mapping.Refusal

// One or more named buckets, which share all the keys equally.
pub type Buckets { current: Mapping }

// The order of the names decides which keys each bucket gets.
pub fn Buckets.new(take names: List<Text>) -> Buckets fails Refusal {
  Buckets { current: Mapping.new(names) }
}

// Returns the name of the live bucket that owns a key, which may be text or bytes.
pub fn Buckets.lookup(self, key: [u8]) -> Str {
  from self

  @current.owner(hash_of(key))
}

// Adds a bucket, whether it's new or returning. It takes the place of the bucket that was removed
// last, if that's still vacant, so buckets that return in reverse order get their own keys back.
pub fn Buckets.add(edit self, name: Str) fails Refusal { _ = @current.add(name) }

// Removes any bucket but the only one, and shares its keys equally among the others.
pub fn Buckets.remove(edit self, name: Str) fails Refusal { _ = @current.remove(name) }

// Returns whether a bucket is live.
pub fn Buckets.has(self, name: Str) -> Bool { @current.has(name) }

// Returns how many buckets are live.
pub fn Buckets.count(self) -> Int { @current.slots.live_count() }

// Lists the live buckets. Once there's been a removal, these names aren't enough to rebuild the
// mapping.
pub fn Buckets.names(self) -> List<Text> { @current.names.filter_map(name => name) }
