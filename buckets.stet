// Maps keys to equal buckets that can leave and return, without a ring or a table of keys.
//
//     var shards = Buckets.new(["ash", "birch", "cedar"])
//     shards.remove("birch")  // Only birch's keys move.
//     shards.add("birch")  // They all move back.
//     shards.pause("ash")  // It keeps its place, and gets its keys back whenever it's resumed.
//     shards.rename("cedar", "oak")  // No key moves.
//     shard = shards.lookup("user:42")

pub module

part proved

import system
import ./core/change {
  Action, Change, action_has_one_outcome, action_with_an_outcome_is_allowed, actions_of,
}
import ./core/format
import ./core/hashing { hash_of, max_slots }
import ./core/history { History }
import ./core/layout { Layout, renamed }
import ./core/mapping { Mapping, only_one_buckets_keys_differ }
import ./core/memory
import ./core/search { Search, owned_throughout }
import ./core/snapshot

// Why a change was refused. A refused change leaves everything as it was.
pub type Refusal = mapping.Refusal

// Versions start at 0, and each addition, removal, pause, resume or rename makes the next one.
pub type Version = history.Version

// A key's `bucket` from `first_version` to `last_version`, including both.
pub type Tenure = search.Tenure

// The version that was `asked` for isn't between the `oldest` that's kept and the `latest`.
pub type UnknownVersion = history.UnknownVersion

// Why a snapshot couldn't be read.
pub type SnapshotError = snapshot.SnapshotError

// Named buckets, of which one or more are live. The live ones share all the keys equally.
pub type Buckets {
  current: Mapping,
  past: History,
  oldest: Version,  // `past` may still have versions before this one, but they're forgotten.
}
  claim @past.ends_with(@current)
  // It never holds more forgotten changes than kept ones.
  claim 0 <= @oldest - @past.oldest <= @past.latest() - @oldest

// The order of the names decides which keys each bucket gets.
pub fn Buckets.new(take names: List<Text>) -> Buckets fails Refusal {
  claim succeeds == (1 <= old names.size <= max_slots and (old names).all_distinct(name => name))
  claim if succeeds { result.count() == old names.size and result.version() == 0 }
  claim if succeeds {
    every name: Text {
      result.has(name) == (old names).has(name) and not result.is_paused(name)
    }
  }

  claim never panics
  claim terminates

  Buckets.starting_with(Mapping.new(names), 0)
}

fn Buckets.starting_with(take current: Mapping, version: Version) -> Buckets {
  Buckets { past: History.new(version, proof_only(current.layout())), current, oldest: version }
}

// Returns the name of the live bucket that owns a key, which may be text or bytes.
pub fn Buckets.lookup(self, key: [u8]) -> Str {
  from self

  // Every lookup returns a live bucket.
  claim @has(result)
  claim never panics
  claim terminates

  @current.owner(hash_of(key))
}

// Returns the bucket that would own a key if none were paused. If that's live, it does own the key.
pub fn Buckets.home(self, key: [u8]) -> Str {
  from self

  claim @has(result) or @is_paused(result)
  claim if @has(result) { @lookup(key) == result }
  claim never panics
  claim terminates

  @current.home(hash_of(key))
}

// Adds a bucket, whether it's new or returning. It takes the place of the bucket that was removed
// last, if that's still vacant, so buckets that return in reverse order get their own keys back. It
// never takes a paused bucket's place.
pub fn Buckets.add(edit self, name: Str) fails Refusal {
  // Keys only move into the added bucket.
  claim every key: List<u8> {
    @lookup(key) == (old self).lookup(key) or @lookup(key) == name
  }

  claim fails
    == ((old self).has(name)
      or (old self).is_paused(name)
      or old @count() + (old self).paused().size == max_slots
      or old @version() == Int.max_value())

  claim if fails { identical(self, old self) }
  claim if succeeds {
    @count() == old @count() + 1 and @version() == old @version() + 1
  }

  claim if succeeds {
    every other: Text { @has(other) == (other == name or (old self).has(other)) }
  }

  claim every other: Text { @is_paused(other) == (old self).is_paused(other) }
  claim if succeeds {
    @current.layout().is_after_adding(old @current.layout(), name)
  }

  claim never panics
  claim terminates

  spec before = @current
  @apply(:add(name))
  prove every key: List<u8> {
    @lookup(key) == before.owner(hash_of(key)) or @lookup(key) == name
  } by {
    only_one_buckets_keys_differ(@current, before, name, hash_of(key))
  }
}

// Removes any live bucket but the only one, and shares its keys equally among the others.
pub fn Buckets.remove(edit self, name: Str) fails Refusal {
  // Only the removed bucket's keys move.
  claim every key: List<u8> {
    @lookup(key) == (old self).lookup(key) or (old self).lookup(key) == name
  }

  claim fails
    == (not (old self).has(name) or old @count() == 1 or old @version() == Int.max_value())

  claim if fails { identical(self, old self) }
  claim if succeeds {
    @count() == old @count() - 1 and @version() == old @version() + 1
  }

  claim if succeeds {
    every other: Text { @has(other) == (other != name and (old self).has(other)) }
  }

  claim every other: Text { @is_paused(other) == (old self).is_paused(other) }
  claim if succeeds {
    (old @current.layout()).is_after_adding(@current.layout(), name)
  }

  claim never panics
  claim terminates

  spec before = @current
  @apply(:remove(name))
  prove every key: List<u8> {
    @lookup(key) == before.owner(hash_of(key)) or before.owner(hash_of(key)) == name
  } by {
    only_one_buckets_keys_differ(before, @current, name, hash_of(key))
  }
}

// Shares a live bucket's keys equally among the other live ones, until it's resumed. It keeps its
// name and its place.
pub fn Buckets.pause(edit self, name: Str) fails Refusal {
  // Only the paused bucket's keys move, and no key's home does.
  claim every key: List<u8> {
    @lookup(key) == (old self).lookup(key) or (old self).lookup(key) == name
  }

  claim every key: List<u8> { @home(key) == (old self).home(key) }
  claim fails
    == (not (old self).has(name) or old @count() == 1 or old @version() == Int.max_value())

  claim if fails { identical(self, old self) }
  claim if succeeds {
    @count() == old @count() - 1 and @version() == old @version() + 1
  }

  claim if succeeds {
    every other: Text {
      @has(other) == (other != name and (old self).has(other))
        and @is_paused(other) == (other == name or (old self).is_paused(other))
    }
  }

  claim if succeeds {
    @current.layout().is_after_pausing(old @current.layout(), name)
  }

  claim never panics
  claim terminates

  spec before = @current
  @apply(:pause(name))
  prove every key: List<u8> {
    @lookup(key) == before.owner(hash_of(key)) or before.owner(hash_of(key)) == name
  } by {
    only_one_buckets_keys_differ(before, @current, name, hash_of(key))
  }
}

// Makes a paused bucket live again. Whatever has happened since, each key is then where it would be
// if this bucket had never been paused.
pub fn Buckets.resume(edit self, name: Str) fails Refusal {
  // Keys only move into the resumed bucket, and no key's home moves.
  claim every key: List<u8> {
    @lookup(key) == (old self).lookup(key) or @lookup(key) == name
  }

  claim every key: List<u8> { @home(key) == (old self).home(key) }
  claim fails == (not (old self).is_paused(name) or old @version() == Int.max_value())
  claim if fails { identical(self, old self) }
  claim if succeeds {
    @count() == old @count() + 1 and @version() == old @version() + 1
  }

  claim if succeeds {
    every other: Text {
      @has(other) == (other == name or (old self).has(other))
        and @is_paused(other) == (other != name and (old self).is_paused(other))
    }
  }

  claim if succeeds {
    (old @current.layout()).is_after_pausing(@current.layout(), name)
  }

  claim never panics
  claim terminates

  spec before = @current
  @apply(:resume(name))
  prove every key: List<u8> {
    @lookup(key) == before.owner(hash_of(key)) or @lookup(key) == name
  } by {
    only_one_buckets_keys_differ(@current, before, name, hash_of(key))
  }
}

// Gives a live or paused bucket a name that no bucket has. It keeps its keys and its place, and
// stays paused if it was. Its old name is then free, and has no right to those keys.
pub fn Buckets.rename(edit self, name: Str, new_name: Str) fails Refusal {
  // No key moves. Its owner and its home are what they were, with the new name in place of the old.
  claim if succeeds {
    every key: List<u8> {
      @lookup(key) == renamed((old self).lookup(key), name, new_name)
        and @home(key) == renamed((old self).home(key), name, new_name)
    }
  }

  claim fails
    == (not ((old self).has(name) or (old self).is_paused(name))
      or (old self).has(new_name)
      or (old self).is_paused(new_name)
      or old @version() == Int.max_value())

  claim if fails { identical(self, old self) }
  claim if succeeds {
    @count() == old @count() and @version() == old @version() + 1
  }

  // The new name is live or paused as the old one was, and the old one is free.
  claim if succeeds {
    @has(new_name) == (old self).has(name)
      and @is_paused(new_name) == (old self).is_paused(name)
      and not @has(name)
      and not @is_paused(name)
  }

  claim every other: Text {
    if other != name and other != new_name {
      @has(other) == (old self).has(other) and @is_paused(other) == (old self).is_paused(other)
    }
  }

  // It keeps its place in the lists.
  claim if succeeds {
    @names() == (old self).names().map(other => renamed(other, name, new_name))
      and @paused() == (old self).paused().map(other => renamed(other, name, new_name))
  }

  claim if succeeds {
    @current.layout().is_after_renaming(old @current.layout(), name, new_name)
  }

  claim never panics
  claim terminates

  spec before = @current
  @apply(:rename(name, new_name))
  prove every key: List<u8> {
    @lookup(key) == renamed(before.owner(hash_of(key)), name, new_name)
      and @home(key) == renamed(before.home(hash_of(key)), name, new_name)
  } by {
    layout.names_dont_steer_keys(before.layout(), @current.layout(), hash_of(key), 0)
  }

  proof layout.renaming_keeps_order(
    before.layout(),
    @current.layout(),
    name,
    new_name,
    before.names.size,
  )
}

fn Buckets.apply(edit self, action: Action) fails Refusal {
  claim fails
    == (not action.is_allowed_in(old @current.layout()) or old @version() == Int.max_value())

  claim if fails { identical(self, old self) }
  claim if succeeds { action.leads(old @current.layout(), @current.layout()) }
  claim if succeeds { @version() == old @version() + 1 }

  if @past.is_full() { fail :out_of_versions }

  slots_before = @current.slots.count
  change: Change = match action {
    :add(name) => :added(@current.add(name), name, slots_before)
    :remove(name) => :removed(@current.remove(name), name, slots_before)
    :pause(name) => :paused(@current.pause(name), name, slots_before)
    :resume(name) => :resumed(@current.resume(name), name, slots_before)
    :rename(name, new_name) =>
      :renamed(@current.rename(name, new_name), name, new_name, slots_before)
  }

  @past.record(change, proof_only(@current.layout()))
}

// Returns whether a bucket is live, which a paused one isn't.
pub fn Buckets.has(self, name: Str) -> Bool {
  claim never panics
  claim terminates

  @current.has(name)
}

pub spec fn Buckets.is_paused(self, name: Str) -> Bool { @current.is_paused(name) }

// Returns how many buckets are live.
pub fn Buckets.count(self) -> Int {
  claim never panics
  claim terminates

  @current.live_count()
}

// Lists the live buckets. Once there's been a removal or a pause, these names aren't enough to
// rebuild the mapping, so send a snapshot.
pub fn Buckets.names(self) -> List<Text> {
  // It has each live bucket once, and `count` says how many that is.
  claim every name: Text { result.has(name) == @has(name) }
  claim result.all_distinct(name => name)
  claim result.size == @count()
  claim never panics
  claim terminates

  @current.live_names()
}

// Lists the paused buckets, in the order that `names` would if they were live.
pub fn Buckets.paused(self) -> List<Text> {
  claim every name: Text { result.has(name) == @is_paused(name) }
  claim result.all_distinct(name => name)
  claim never panics
  claim terminates

  @current.paused_names()
}

pub fn Buckets.version(self) -> Version {
  claim never panics
  claim terminates

  @past.latest()
}

// Returns the first version that can still be asked about.
pub fn Buckets.oldest_version(self) -> Version {
  claim never panics
  claim terminates

  @oldest
}

fn Buckets.kept(self, version: Int) -> Version fails UnknownVersion {
  if @oldest <= version <= @version() { return version }
  fail UnknownVersion { asked: version, oldest: @oldest, latest: @version() }
}

// Returns what `lookup` returned in a version. That bucket may since have been removed, paused or
// renamed.
pub fn Buckets.owner_at(self, key: [u8], version: Int) -> Text fails UnknownVersion {
  claim succeeds == (@oldest_version() <= version <= @version())
  claim if succeeds { @past.owner_in(version, hash_of(key)) == result }
  claim never panics
  claim terminates

  var search = Search.new()
  search.tenure_from(@past, @current, hash_of(key), @kept(version)).bucket
}

// Lists a key's owners from the oldest version that's kept to the current one. A renamed owner has
// a tenure for each name. Beyond one lookup, its time is in proportion to how many tenures there
// are and how many paused buckets the key passed on its moves, however many versions there are.
pub fn Buckets.owners(self, key: [u8]) -> List<Tenure> {
  // The tenures cover each version that's kept, in order, and a new one has a new owner.
  claim result.first()?.first_version == @oldest_version()
  claim result.last()?.last_version == @version()
  claim every at in 1..result.size {
    result[at].first_version == result[at - 1].last_version + 1
      and result[at].bucket != result[at - 1].bucket
  }

  claim result.size <= @version() - @oldest_version() + 1

  // In each of a tenure's versions, its bucket owned the key.
  claim every tenure in result { owned_throughout(@past, tenure, hash_of(key)) }
  claim never panics
  claim terminates

  hash = hash_of(key)
  var tenures = List<Tenure>(), search = Search.new(), version = @oldest_version()
  loop {
    invariant (tenures.first()?.first_version else version) == @oldest_version()
    invariant if tenures.last() is some(last) { last.last_version + 1 == version }
    invariant tenures.size <= version - @oldest_version()
    invariant every tenure in tenures { owned_throughout(@past, tenure, hash) }

    // What the earlier tenures' searches noted is still true in this version.
    invariant search.notes_hold(@past, hash, version)
    decreases @version() - version

    tenure = search.tenure_from(@past, @current, hash, version)
    last_version = tenure.last_version
    if edit tenures.last() is some(last) and last.bucket == tenure.bucket {
      last.last_version = last_version
    } else {
      tenures.push(tenure)
    }

    if last_version == @version() { return tenures }
    version = last_version + 1
  }
}

// Forgets the versions before this one. Their memory is freed in batches, so it's cheap on average
// to call this after every change. It doesn't affect lookups, what's paused, or what a returning
// bucket gets.
pub fn Buckets.forget_before(edit self, version: Int) fails UnknownVersion {
  claim identical(@current, old @current) and @version() == old @version()
  claim fails == (version > @version())
  claim if fails { identical(self, old self) }
  claim if succeeds { @oldest_version() == max(version, old @oldest_version()) }
  claim never panics
  claim terminates

  if version <= @oldest { return }
  @oldest = @kept(version)

  // Freeing changes means copying the rest, so it waits until that's no more than it frees.
  if @oldest - @past.oldest >= @past.latest() - @oldest { @past = @past.since(@oldest) }
}

// Returns the current mapping and its version, as bytes that are the same on every platform.
pub fn Buckets.snapshot(self) -> List<u8> {
  claim result == @bytes_since(@version())
  claim never panics
  claim terminates

  snapshot.encode(@version(), @current, [])
}

// Returns a snapshot whose reader can also ask about the versions from this one on.
pub fn Buckets.snapshot_since(self, version: Int) -> List<u8> fails UnknownVersion {
  claim succeeds == (@oldest_version() <= version <= @version())
  claim if succeeds { result == @bytes_since(version) }
  claim never panics
  claim terminates

  first = @kept(version)
  snapshot.encode(first, @past.mapping_at(@current, first), @past.changes_since(first))
}

// The snapshot that FORMAT.md defines for the versions from this one on.
pub spec fn Buckets.bytes_since(self, version: Int) -> [u8] {
  require @oldest_version() <= version <= @version()

  format.snapshot_bytes(version, @past.layout_in(version), @past.actions_since(version))
}

// A few bytes can describe two billion buckets, so if you don't trust their sender, give a
// `memory_limit` for the mapping and its history, in bytes.
pub fn Buckets.from_snapshot(
  bytes: [u8],
  memory_limit: Size = system.default_decode_limit,
) -> Buckets fails SnapshotError {
  // The limit holds for any bytes at all.
  claim if succeeds {
    memory.fits(result.past.layouts[0], actions_of(result.past.changes), memory_limit)
  }

  // A service's snapshot is only refused for its size, and gives a copy of each version in it.
  claim every service: Buckets, first: Version {
    if service.wrote(bytes, first) {
      if service.fits(first, memory_limit) {
        succeeds and result.is_copy_of(service, first, service.version())
      } else {
        fails :over_memory_limit(_)
      }
    }
  }

  claim never panics
  claim terminates

  snapshot.Contents { version, mapping: oldest, actions } = snapshot.decode(bytes, memory_limit)
  spec first_layout = oldest.layout()
  var buckets = Buckets.starting_with(oldest, version)
  for done, action in actions {
    invariant buckets.past.layouts[0] == first_layout
    invariant actions_of(buckets.past.changes) == actions[..done]
    invariant every service: Buckets, first: Version {
      if service.wrote(bytes, first) {
        first + actions.size == service.version()
          and buckets.is_copy_of(service, first, first + done)
      }
    }

    prove every service: Buckets, first: Version {
      if service.wrote(bytes, first) {
        action.leads(buckets.current.layout(), service.past.layout_in(first + done + 1))
      }
    }

    buckets.replay(action) catch refusal { fail snapshot.refused(refusal) }
  }

  buckets
}

// Makes a change that was read from a snapshot.
fn Buckets.replay(edit self, action: Action) fails Refusal {
  claim every next: Layout {
    if action.leads(old @current.layout(), next) and old @version() < Int.max_value() {
      succeeds and @current.layout() == next
    }
  }

  claim @oldest == old @oldest and @past.oldest == old @past.oldest
  claim if succeeds {
    actions_of(@past.changes) == actions_of(old @past.changes) + [action]
  }

  claim if succeeds { @past.layouts == old @past.layouts + [@current.layout()] }

  spec before = @current.layout()

  // A change that the writer could make isn't refused here.
  prove every next: Layout {
    if action.leads(before, next) { action.is_allowed_in(before) }
  } by {
    action_with_an_outcome_is_allowed(action, before, next)
  }

  @apply(action)

  // The action can only end in one layout, so it's the one that the writer had.
  prove every next: Layout {
    if action.leads(before, next) { @current.layout() == next }
  } by {
    action_has_one_outcome(action, before, next, @current.layout())
  }
}

// Whether these bytes are this value's snapshot of the versions from `first` on.
pub spec fn Buckets.wrote(self, bytes: [u8], first: Int) -> Bool {
  @oldest_version() <= first <= @version() and bytes == @bytes_since(first)
}

// Whether this value's snapshot of the versions from `first` on is within a `memory_limit`.
pub spec fn Buckets.fits(self, first: Int, memory_limit: Int) -> Bool {
  require @oldest_version() <= first <= @version()

  memory.fits(@past.layout_in(first), @past.actions_since(first), memory_limit)
}

// Whether this value has just the versions from `first` to `last`, each as it was in the original.
pub spec fn Buckets.is_copy_of(self, original: Buckets, first: Int, last: Int) -> Bool {
  original.oldest_version() <= first <= last <= original.version()
    and @oldest_version() == first
    and @version() == last
    and every version in first..=last {
      @past.layout_in(version) == original.past.layout_in(version)
    }
}
