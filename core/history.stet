// The changes that led to the current mapping, indexed so that a lookup can see past them.
//
// No old mapping is stored. The first change to a slot or a seat since some version says
// what it held in that version, and if there's none, the current mapping does. The same goes for
// whether a slot was paused, and for its bucket's name.

part history_proofs

import ./change { Action, Change, action_can_be_undone, action_has_one_outcome, actions_of }
import ./hashing { Count, attempt_hash, jump, max_attempts, pick_seat }
import ./layout { Layout, is_rising }
import ./mapping { Mapping }
import ./model
import ./slots { Vacancy }

pub type Version = Int where 0 <= it

// A run of versions in which a key had the same owner. It includes both ends.
pub data Tenure { bucket: Text, first_version: Version, last_version: Version }

// The slot that's a hash's home until `last_version`, whether or not it's paused.
type Stay {
  slot: Int,
  last_version: Version,
  filled_until: Version,  // The last version before its bucket was removed, or else the latest.
}

// A slot that a key's lookup gets to, by a way that stays the same until `last_version`.
type Stop {
  slot: Int,
  last_version: Version,
  done: ProofOnly<Int>,  // How many of the vacancies it took to send the key here.
}

// Until `last_version`, a key's first `attempts` attempts all land on paused buckets.
type Misses { attempts: Int, last_version: Version }

// A shorter trail than this takes only a few steps to walk again.
const long_trail_size = 4

// What the search for one of a key's owners leaves for the search for the next. Starting afresh
// would take n² steps for a key that has brought down n buckets. But a key can make many more
// attempts than there are buckets, so a note for each one would outgrow a snapshot's memory limit.
pub type Search {
  first_trail: List<Stop> = [],
  long_trails: Map<Int, List<Stop>> = Map(),  // Those of the later attempts, by attempt.
  misses: List<Misses> = [],  // Each has more attempts than the one before, and ends sooner.
}

pub fn Search.new() -> Search { Search {} }

pub data UnknownVersion { asked: Int, oldest: Version, latest: Version }

UnknownVersion is Shown {
  fn text(self) -> Text {
    "version {@asked} isn't kept, only versions {@oldest} to {@latest}"
  }
}

pub type History {
  pub readonly oldest: Version,
  pub readonly changes: List<Change> = [],  // The first was made to the oldest version.

  // The mapping as it was in each version. Only proofs see these, and a build drops them.
  pub readonly layouts: ProofOnly<List<Layout>>,

  // These list the versions at which an addition or a removal changed each slot and each seat, at
  // which each slot was paused or resumed, and at which its bucket was renamed, in order.
  versions_by_slot: Map<Int, List<Version>> = Map(),
  versions_by_seat: Map<Int, List<Version>> = Map(),
  pauses_by_slot: Map<Int, List<Version>> = Map(),
  renames_by_slot: Map<Int, List<Version>> = Map(),
} where changes.size <= Int.max_value() - oldest
  claim @layouts.size == @changes.size + 1
  claim every layout in @layouts { layout.is_valid() }
  claim every at, change in @changes { change.turns(@layouts[at], @layouts[at + 1]) }
  claim every slot: Int {
    (@versions_by_slot.get(slot) else []) == versions_touching(@oldest, @changes, :slot(slot))
  }
  claim every seat: Int {
    (@versions_by_seat.get(seat) else []) == versions_touching(@oldest, @changes, :seat(seat))
  }
  claim every slot: Int {
    (@pauses_by_slot.get(slot) else []) == versions_touching(@oldest, @changes, :pause_of(slot))
  }
  claim every slot: Int {
    (@renames_by_slot.get(slot) else []) == versions_touching(@oldest, @changes, :name_of(slot))
  }

pub fn History.new(oldest: Version, layout: ProofOnly<Layout>) -> History {
  proved require layout.is_valid()

  History { oldest, layouts: proof_only([layout]) }
}

pub spec fn History.layout_in(self, version: Int) -> Layout {
  require @oldest <= version <= @latest()

  @layouts[version - @oldest]
}

// Who owned a hash in a version, or none if that version isn't kept.
pub spec fn History.owner_in(self, version: Int, hash: u64) -> Text? {
  if @oldest <= version <= @latest() { @layout_in(version).owner(hash) } else { none }
}

// Whether the tenure's bucket owned a hash in each of its versions.
pub spec fn History.is_true(self, tenure: Tenure, hash: u64) -> Bool {
  tenure.first_version <= tenure.last_version
    and every version in tenure.first_version..=tenure.last_version {
      @owner_in(version, hash) == tenure.bucket
    }
}

pub spec fn History.ends_with(self, current: Mapping) -> Bool {
  @layouts[@changes.size] == current.layout()
}

pub fn History.latest(self) -> Version { @oldest + @changes.size }

pub fn History.is_full(self) -> Bool { @latest() == Int.max_value() }

pub fn History.record(edit self, take change: Change, after: ProofOnly<Layout>) {
  require not @is_full()
  proved require after.is_valid() and change.turns(@layouts[@changes.size], after)
  claim @oldest == old @oldest and @changes == old @changes + [old change]
  claim @layouts == old @layouts + [after]

  version = @latest()
  match change {
    :added(vacancy, _, _) | :removed(vacancy, _, _) => {
      Vacancy { slot, seat, survivors, .. } = vacancy
      @versions_by_slot.get_or_insert(slot, []).push(version)
      @versions_by_seat.get_or_insert(seat, []).push(version)

      // A removal also takes away the last seat.
      if change is :removed(_, _, _) and seat != survivors {
        @versions_by_seat.get_or_insert(survivors, []).push(version)
      }
    }
    :paused(slot, _, _) | :resumed(slot, _, _) =>
      @pauses_by_slot.get_or_insert(slot, []).push(version)
    :renamed(slot, _, _, _) => @renames_by_slot.get_or_insert(slot, []).push(version)
  }

  @changes.push(change)
  @layouts = proof_only(@layouts + [after])
}

pub fn History.changes_since(self, version: Version) -> [Change] { @changes[version - @oldest..] }

pub spec fn History.actions_since(self, version: Int) -> [Action] {
  require @oldest <= version <= @latest()

  actions_of(@changes[version - @oldest..])
}

// Returns the history without the versions before this one.
pub fn History.since(self, version: Version) -> History {
  spec layouts = @layouts[version - @oldest..]

  require @oldest <= version <= @latest()
  claim result.oldest == version and result.changes == @changes_since(version)
  claim result.layouts == layouts

  var recent = History.new(version, proof_only(layouts[0]))
  for done, change in @changes_since(version) {
    invariant recent.oldest == version and recent.changes == @changes_since(version)[..done]
    invariant recent.layouts == layouts[..done + 1]

    recent.record(change, proof_only(layouts[done + 1]))
  }

  recent
}

// Rebuilds the whole mapping of a version, by undoing the later changes on a copy of the latest.
pub fn History.mapping_at(self, current: Mapping, version: Version) -> Mapping {
  require @oldest <= version <= @latest()
  proved require @ends_with(current)
  claim result.layout() == @layout_in(version)

  var mapping = copy current
  for at, change in reverse @changes_since(version) {
    invariant mapping.layout() == @layout_in(version + at)

    spec (before, after) = (@layout_in(version + at), @layout_in(version + at + 1))
    prove change.turns(before, after) and before.is_valid() and after.is_valid()
    proof action_can_be_undone(change.action(), before, after)
    match change.action() {
      :add(name) => _ = mapping.remove(name)
      :remove(name) => _ = mapping.add(name)
      :pause(name) => _ = mapping.resume(name)
      :resume(name) => _ = mapping.pause(name)
      :rename(name, new_name) => _ = mapping.rename(new_name, name)
    } catch _ {
      panic("the latest change can always be undone")
    }

    proof action_has_one_outcome(change.action().opposite(), after, before, mapping.layout())
  }

  mapping
}

// Returns who owned a hash in a version, and for how long after that. `current` has to be the
// mapping of the latest version. `search` is new, or was last used for the tenure before this one.
pub fn History.tenure_from(
  self,
  current: Mapping,
  hash: u64,
  version: Version,
  edit search: Search,
) -> Tenure {
  require @oldest <= version <= @latest()
  proved require @ends_with(current) and @can_resume(search, hash, version)
  claim @can_resume(search, hash, result.last_version + 1)
  claim result.first_version == version and result.last_version <= @latest()
  claim @is_true(result, hash)
  claim terminates

  // A service that doesn't pause skips the rest, which would take it a quarter more instructions.
  if @pauses_by_slot.is_empty() and current.paused.is_empty() {
    stay = @home_from(current, hash, version, edit search.first_trail)
    proof @search_lasts(search, hash, version, stay.last_version + 1)
    prove versions_touching(@oldest, @changes, :pause_of(stay.slot)) == []
    proof @pause_stays(stay.slot, version, @latest())
    return @tenure_in(current, stay, version, stay.last_version)
  }

  while search.misses.last() is some(misses) and misses.last_version < version {
    invariant @can_resume(search, hash, version)

    _ = search.misses.pop()
  }

  var known = search.misses.last() else Misses { attempts: 0, last_version: @latest() }
  while known.attempts < max_attempts {
    invariant @can_resume(search, hash, version) and known.last_version >= version
    invariant @gets_to_attempt(hash, known.attempts, version, known.last_version)
    decreases max_attempts - known.attempts

    attempt = known.attempts
    stay = @attempt_from(current, hash, attempt, version, edit search)
    (is_paused, unchanged_until) = @pause_from(current, stay.slot, version)

    // The key moves when this attempt or an earlier one has another outcome.
    last_version = min(min(stay.last_version, unchanged_until), known.last_version)
    prove @can_resume(search, hash, version)
    prove every later in version..=last_version {
      @layout_in(later).owner_slot(hash, 0) == @layout_in(later).owner_slot(hash, attempt)
    }

    prove every later in version..=last_version {
      @layout_in(later).owner_slot(hash, attempt)
        == if is_paused { @layout_in(later).owner_slot(hash, attempt + 1) } else { stay.slot }
    }

    if not is_paused { return @tenure_in(current, stay, version, last_version) }

    known = Misses { attempts: attempt + 1, last_version }
    if search.misses.last()?.last_version == last_version { _ = search.misses.pop() }
    search.misses.push(known)
  }

  // No key is expected to get this far, so it's done the plain way, a version at a time.
  bucket = copy @mapping_at(current, version).owner(hash)
  Tenure { bucket, first_version: version, last_version: version }
}

// Returns where one of a key's attempts landed in a version, and for how long. As a real call, it
// would cost `owners` a tenth more instructions, even in a service that never pauses.
inline fn History.attempt_from(
  self,
  current: Mapping,
  hash: u64,
  attempt: Int,
  version: Version,
  edit search: Search,
) -> Stay {
  proved require @oldest <= version <= @latest() and 0 <= attempt < max_attempts
  proved require @ends_with(current) and @can_resume(search, hash, version)
  claim @can_resume(search, hash, version)

  if attempt == 0 {
    return @home_from(current, hash, version, edit search.first_trail)
  }

  var trail = search.long_trails.swap_remove(attempt) else []
  stay = @home_from(current, attempt_hash(hash, attempt), version, edit trail)
  if trail.size >= long_trail_size { search.long_trails[attempt] = trail }
  stay
}

// Names the bucket that a key's lookup ends on from version `first` to `last`. A rename cuts the
// tenure short. They're only looked for here, so those of the paused buckets on the way cost
// nothing.
fn History.tenure_in(self, current: Mapping, stay: Stay, first: Version, last: Version) -> Tenure {
  proved require @oldest <= first <= last <= @latest() and @ends_with(current)
  proved require stay.filled_until == @untouched_until(:slot(stay.slot), first)
  proved require @layout_in(first).name_in(stay.slot) is not none
  claim result.first_version == first and first <= result.last_version <= last
  claim every version in first..=result.last_version {
    @layout_in(version).name_in(stay.slot) == result.bucket
  }

  named_until = min(stay.filled_until, @next_rename(stay.slot, first) else @latest())
  proof @name_stays(stay.slot, first, named_until)
  prove if named_until < @latest() {
    @changes[named_until - @oldest].turns(@layout_in(named_until), @layout_in(named_until + 1))
      and @layout_in(named_until).is_valid()
      and @layout_in(named_until + 1).is_valid()
  }

  bucket: Str = if named_until < @latest() {
    @change_at(named_until).action().bucket()
  } else {
    current.name_in(stay.slot)
  }

  Tenure { bucket, first_version: first, last_version: min(last, named_until) }
}

// Returns whether a slot was paused in a version, and the last version before that changed.
fn History.pause_from(self, current: Mapping, slot: Int, version: Version) -> (Bool, Version) {
  proved require @oldest <= version <= @latest() and @ends_with(current)
  claim version <= result.1 <= @latest()
  claim every later in version..=result.1 { @layout_in(later).paused.has(slot) == result.0 }

  proof @pause_stays(slot, version, @untouched_until(:pause_of(slot), version))
  changed_at = @next_pause_change(slot, version) else return (current.paused.has(slot), @latest())

  (@change_at(changed_at) is :resumed(_, _, _), changed_at)
}

// Returns a hash's home in a version, and how long it stayed there. `trail` starts empty, and
// collects the vacant slots that the hash passes, so that the search for its next home can carry on
// from them.
fn History.home_from(
  self,
  current: Mapping,
  hash: u64,
  version: Version,
  edit trail: List<Stop>,
) -> Stay {
  require @oldest <= version <= @latest()
  proved require @ends_with(current) and @is_trail(trail, hash, version)
  claim @is_trail(trail, hash, version)
  claim version <= result.last_version <= @latest()
  claim result.filled_until == @untouched_until(:slot(result.slot), version)
  claim @layout_in(version).name_in(result.slot) is not none
  claim every later in version..=result.last_version {
    @layout_in(later).home_slot(hash) == result.slot
  }

  claim result.last_version == @latest()
    or @layout_in(result.last_version + 1).home_slot(hash) != result.slot

  stay = @follow_key(current, hash, version, edit trail)
  proof model.home_is_filled(@layout_in(version).names.size, @layout_in(version).vacancies, hash)
  proof @key_stays(hash, version, stay.last_version)
  proof if stay.last_version < @latest() { @change_moves_key(hash, stay.last_version) }
  stay
}

// Looks a hash up as `Slots.home` did in a version, and notes the first change that affects that.
fn History.follow_key(
  self,
  current: Mapping,
  hash: u64,
  version: Version,
  edit trail: List<Stop>,
) -> Stay {
  spec then = @layout_in(version)

  require @oldest <= version <= @latest()
  proved require @ends_with(current) and @is_trail(trail, hash, version)
  claim terminates
  claim @is_trail(trail, hash, version)
  claim version <= result.last_version <= @latest()
  claim then.home_slot(hash) == result.slot
  claim result.filled_until == @untouched_until(:slot(result.slot), version)
  claim @leaves_alone(hash, version, result.last_version)
  claim result.last_version == @latest()
    or then.depends_on(hash, @changed_slot(result.last_version))

  slot_count = @changes_since(version).first()?.slots_before() else current.slots.count
  prove slot_count == then.names.size and model.is_sound(slot_count, then.vacancies)

  // The key moves at the first change to a slot that it visits, or to the one it would jump to
  // next.
  start = @first_stop(slot_count, hash, version, edit trail)
  var slot = start.slot, last_version = start.last_version
  spec var done = start.done
  loop {
    invariant @is_trail(trail, hash, version)
    invariant 0 <= done <= then.vacancies.size
    invariant slot == model.home(slot_count, then.vacancies[..done], hash)
    invariant version <= last_version <= @latest()
    invariant last_version == @latest()
      or model.depends_on(slot_count, then.vacancies[..done], hash, @changed_slot(last_version))
    invariant every earlier in version..last_version {
      @changed_slot(earlier) == slot
        or not model.depends_on(slot_count, then.vacancies[..done], hash, @changed_slot(earlier))
    }

    decreases then.vacancies.size - done

    proof model.home_stays(slot_count, then.vacancies, hash, done)
    proof model.path_grows(slot_count, then.vacancies, hash, done)
    proof @slot_stays(slot, version, @untouched_until(:slot(slot), version))
    spec reached = done
    spec done = slot_count - (model.survivors_of(then.vacancies, slot) else 0)

    changed_at = @next_slot_change(slot, version) else {
      next_slot = current.slots.redirect(hash, slot)
        else return Stay { slot, last_version, filled_until: @latest() }

      trail.push(Stop { slot, last_version, done: proof_only(reached) })
      slot = next_slot
      continue
    }

    last_version = min(last_version, changed_at)
    change = @change_at(changed_at)
    prove change.turns(@layout_in(changed_at), @layout_in(changed_at + 1))
    prove @layout_in(changed_at).is_valid() and @layout_in(changed_at + 1).is_valid()
    :added(vacancy, _, _) = change else return Stay { slot, last_version, filled_until: changed_at }

    // The slot was vacant. Vacancies are filled in reverse order, so the seats were the same just
    // before this one was filled as just after it was made.
    prove model.survivors_of(then.vacancies, slot) == Int(vacancy.survivors)
    prove vacancy.survivors == @layout_in(changed_at).filled_count()
    prove then.vacancies[..done] == @layout_in(changed_at).vacancies
    trail.push(Stop { slot, last_version, done: proof_only(reached) })
    slot = @occupant(current, pick_seat(hash, slot, vacancy.survivors), changed_at)
  }
}

// Returns where to begin a lookup: the trail's last stop that's still vacant, or else the slot that
// the key jumps to. A key that has moved n times may pass n vacant slots, so starting afresh for
// each tenure would take n² steps.
fn History.first_stop(
  self,
  slot_count: Count,
  hash: u64,
  version: Version,
  edit trail: List<Stop>,
) -> Stop {
  proved require @oldest <= version <= @latest() and @is_trail(trail, hash, version)
  proved require slot_count == @layout_in(version).names.size
  claim terminates
  claim @is_trail(trail, hash, version) and @reaches(result, hash, version)

  while trail.pop() is some(stop) {
    if stop.last_version >= version { return stop }
  }

  landing = jump(hash, slot_count)
  last_version = @next_slot_change(landing.next_slot, version) else @latest()
  Stop { slot: landing.slot, last_version, done: proof_only(0) }
}

// Returns the slot that was in a seat in a version.
fn History.occupant(self, current: Mapping, seat: Int, version: Version) -> Int {
  proved require @oldest <= version <= @latest() and @ends_with(current)
  proved require 0 <= seat < @layout_in(version).filled_count()
  claim terminates
  claim result == model.occupant(@layout_in(version).vacancies, seat)

  proof @seat_stays(seat, version, @untouched_until(:seat(seat), version))
  changed_at = @next_seat_change(seat, version)
    else return current.slots.occupant(seat, current.slots.filled_count())

  prove @layout_in(changed_at).is_valid() and @layout_in(changed_at + 1).is_valid()
  match @change_at(changed_at) {
    :removed(vacancy, _, _) if seat == vacancy.seat => vacancy.slot
    :removed(vacancy, _, _) | :added(vacancy, _, _) => vacancy.substitute
    :paused(_, _, _) | :resumed(_, _, _) | :renamed(_, _, _, _) =>
      panic("a pause or a rename changes no seat")
  }
}

// Returns the change that turned a version into the next one.
fn History.change_at(self, version: Version) -> read Change { @changes[version - @oldest] }

fn History.next_slot_change(self, slot: Int, since: Version) -> Version? {
  proved require @oldest <= since <= @latest()
  claim @is_next_change(result, :slot(slot), since)

  next_change(@versions_by_slot, slot, since)
}

fn History.next_seat_change(self, seat: Int, since: Version) -> Version? {
  proved require @oldest <= since <= @latest()
  claim @is_next_change(result, :seat(seat), since)

  next_change(@versions_by_seat, seat, since)
}

fn History.next_pause_change(self, slot: Int, since: Version) -> Version? {
  proved require @oldest <= since <= @latest()
  claim @is_next_change(result, :pause_of(slot), since)

  next_change(@pauses_by_slot, slot, since)
}

fn History.next_rename(self, slot: Int, since: Version) -> Version? {
  proved require @oldest <= since <= @latest()
  claim @is_next_change(result, :name_of(slot), since)

  // This spares a service that doesn't rename a call for each tenure.
  if @renames_by_slot.is_empty() { return none }
  next_change(@renames_by_slot, slot, since)
}

// Returns the first version, from `since` on, at which a change was made to a slot or a seat.
fn next_change(index: Map<Int, List<Version>>, place: Int, since: Version) -> Version? {
  spec listed = index.get(place) else []

  claim if is_rising(listed) { is_first_since(result, listed, since) }

  versions = try index.get(place)
  versions.get(versions.partition_point(version => version < since))
}
