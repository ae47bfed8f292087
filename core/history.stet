// The changes that led to the current mapping, indexed so that a lookup can see past them.
//
// No old mapping is stored. The first change to a slot or a seat since some version says what it
// held in that version, and if there's none, the current mapping does. The same goes for whether a
// slot was paused, and for its bucket's name. search.stet finds a key's owners from these answers.

part history_proofs

import ./change { Action, Change, action_can_be_undone, action_has_one_outcome, actions_of }
import ./hashing { Count }
import ./layout { Layout, is_rising }
import ./mapping { Mapping }
import ./model
import ./slots { Vacancy }

pub type Version = Int where 0 <= it

pub data UnknownVersion { asked: Int, oldest: Version, latest: Version }

UnknownVersion is Shown {
  fn text(self) -> Text {
    "version {@asked} isn't kept, only versions {@oldest} to {@latest}"
  }
}

pub type History {
  pub readonly oldest: Version,
  pub readonly changes: List<Change> = [],  // The first was made to the oldest version.

  // The mapping as it was in each version. Only proofs see these, and a build drops them.
  pub readonly layouts: ProofOnly<List<Layout>>,

  // These list the versions at which an addition or a removal changed each slot and each seat, at
  // which each slot was paused or resumed, and at which its bucket was renamed, in order.
  versions_by_slot: Map<Int, List<Version>> = Map(),
  versions_by_seat: Map<Int, List<Version>> = Map(),
  pauses_by_slot: Map<Int, List<Version>> = Map(),
  renames_by_slot: Map<Int, List<Version>> = Map(),
} where changes.size <= Int.max_value() - oldest
  claim @layouts.size == @changes.size + 1
  claim every layout in @layouts { layout.is_valid() }
  claim every at, change in @changes { change.turns(@layouts[at], @layouts[at + 1]) }
  claim every slot: Int {
    (@versions_by_slot.get(slot) else []) == versions_touching(@oldest, @changes, :slot(slot))
  }
  claim every seat: Int {
    (@versions_by_seat.get(seat) else []) == versions_touching(@oldest, @changes, :seat(seat))
  }
  claim every slot: Int {
    (@pauses_by_slot.get(slot) else []) == versions_touching(@oldest, @changes, :pause_of(slot))
  }
  claim every slot: Int {
    (@renames_by_slot.get(slot) else []) == versions_touching(@oldest, @changes, :name_of(slot))
  }

pub fn History.new(oldest: Version, layout: ProofOnly<Layout>) -> History {
  proved require layout.is_valid()

  History { oldest, layouts: proof_only([layout]) }
}

pub spec fn History.layout_in(self, version: Int) -> Layout {
  require @oldest <= version <= @latest()

  @layouts[version - @oldest]
}

// Who owned a hash in a version, or none if that version isn't kept.
pub spec fn History.owner_in(self, version: Int, hash: u64) -> Text? {
  if @oldest <= version <= @latest() { @layout_in(version).owner(hash) } else { none }
}

pub spec fn History.ends_with(self, current: Mapping) -> Bool {
  @layouts[@changes.size] == current.layout()
}

pub fn History.latest(self) -> Version { @oldest + @changes.size }

pub fn History.is_full(self) -> Bool { @latest() == Int.max_value() }

pub fn History.record(edit self, take change: Change, after: ProofOnly<Layout>) {
  require not @is_full()
  proved require after.is_valid() and change.turns(@layouts[@changes.size], after)
  claim @oldest == old @oldest and @changes == old @changes + [old change]
  claim @layouts == old @layouts + [after]

  version = @latest()
  match change {
    :added(vacancy, _, _) | :removed(vacancy, _, _) => {
      Vacancy { slot, seat, survivors, .. } = vacancy
      @versions_by_slot.get_or_insert(slot, []).push(version)
      @versions_by_seat.get_or_insert(seat, []).push(version)

      // A removal also takes away the last seat.
      if change is :removed(_, _, _) and seat != survivors {
        @versions_by_seat.get_or_insert(survivors, []).push(version)
      }
    }
    :paused(slot, _, _) | :resumed(slot, _, _) =>
      @pauses_by_slot.get_or_insert(slot, []).push(version)
    :renamed(slot, _, _, _) => @renames_by_slot.get_or_insert(slot, []).push(version)
  }

  @changes.push(change)
  @layouts = proof_only(@layouts + [after])
}

pub fn History.changes_since(self, version: Version) -> [Change] { @changes[version - @oldest..] }

pub spec fn History.actions_since(self, version: Int) -> [Action] {
  require @oldest <= version <= @latest()

  actions_of(@changes[version - @oldest..])
}

// Returns the history without the versions before this one.
pub fn History.since(self, version: Version) -> History {
  spec layouts = @layouts[version - @oldest..]

  require @oldest <= version <= @latest()
  claim result.oldest == version and result.changes == @changes_since(version)
  claim result.layouts == layouts

  var recent = History.new(version, proof_only(layouts[0]))
  for done, change in @changes_since(version) {
    invariant recent.oldest == version and recent.changes == @changes_since(version)[..done]
    invariant recent.layouts == layouts[..done + 1]

    recent.record(change, proof_only(layouts[done + 1]))
  }

  recent
}

// Rebuilds the whole mapping of a version, by undoing the later changes on a copy of the latest.
pub fn History.mapping_at(self, current: Mapping, version: Version) -> Mapping {
  require @oldest <= version <= @latest()
  proved require @ends_with(current)
  claim result.layout() == @layout_in(version)

  var mapping = copy current
  for at, change in reverse @changes_since(version) {
    invariant mapping.layout() == @layout_in(version + at)

    spec (before, after) = (@layout_in(version + at), @layout_in(version + at + 1))
    proof action_can_be_undone(change.action(), before, after)
    match change.action() {
      :add(name) => _ = mapping.remove(name)
      :remove(name) => _ = mapping.add(name)
      :pause(name) => _ = mapping.resume(name)
      :resume(name) => _ = mapping.pause(name)
      :rename(name, new_name) => _ = mapping.rename(new_name, name)
    } catch _ {
      panic("the latest change can always be undone")
    }

    proof action_has_one_outcome(change.action().opposite(), after, before, mapping.layout())
  }

  mapping
}

// Returns how many slots there were in a version, including the vacant ones.
pub fn History.slot_count_in(self, current: Mapping, version: Version) -> Count {
  @changes_since(version).first()?.slots_before() else current.slots.count
}

// Returns whether a slot was paused in a version, and the last version before that changed.
pub inline fn History.pause_from(
  self,
  current: Mapping,
  slot: Int,
  version: Version,
) -> (Bool, Version) {
  proved require @oldest <= version <= @latest() and @ends_with(current)
  claim version <= result.1 <= @latest()
  claim every later in version..=result.1 { @layout_in(later).paused.has(slot) == result.0 }

  proof @pause_stays(slot, version, @untouched_until(:pause_of(slot), version))

  // This spares a service that doesn't pause two calls for each tenure.
  if @pauses_by_slot.is_empty() and current.paused.is_empty() {
    prove versions_touching(@oldest, @changes, :pause_of(slot)) == []
    return (false, @latest())
  }

  changed_at = @next_pause_change(slot, version) else return (current.paused.has(slot), @latest())

  (@change_at(changed_at) is :resumed(_, _, _), changed_at)
}

// Returns the name of a slot's bucket in a version, and the last version before it was renamed or
// removed. `filled_until` is the last one before it was removed, or else the latest.
pub inline fn History.name_from(
  self,
  current: Mapping,
  slot: Int,
  version: Version,
  filled_until: Version,
) -> (Str, Version) {
  proved require @oldest <= version <= @latest() and @ends_with(current)
  proved require filled_until == @untouched_until(:slot(slot), version)
  proved require @layout_in(version).name_in(slot) is not none
  claim version <= result.1 <= @latest()
  claim every later in version..=result.1 { @layout_in(later).name_in(slot) == result.0 }

  named_until = min(filled_until, @next_rename(slot, version) else @latest())
  proof @name_stays(slot, version, named_until)
  prove if named_until < @latest() {
    @changes[named_until - @oldest].turns(@layout_in(named_until), @layout_in(named_until + 1))
      and @layout_in(named_until).is_valid()
      and @layout_in(named_until + 1).is_valid()
  }

  name: Str = if named_until < @latest() {
    @change_at(named_until).action().bucket()
  } else {
    current.name_in(slot)
  }

  (name, named_until)
}

// Returns the slot that was in a seat in a version.
pub fn History.occupant(self, current: Mapping, seat: Int, version: Version) -> Int {
  proved require @oldest <= version <= @latest() and @ends_with(current)
  proved require 0 <= seat < @layout_in(version).filled_count()
  claim terminates
  claim result == model.occupant(@layout_in(version).vacancies, seat)

  proof @seat_stays(seat, version, @untouched_until(:seat(seat), version))
  changed_at = @next_seat_change(seat, version)
    else return current.slots.occupant(seat, current.slots.filled_count())

  prove @layout_in(changed_at).is_valid() and @layout_in(changed_at + 1).is_valid()
  match @change_at(changed_at) {
    :removed(vacancy, _, _) if seat == vacancy.seat => vacancy.slot
    :removed(vacancy, _, _) | :added(vacancy, _, _) => vacancy.substitute
    :paused(_, _, _) | :resumed(_, _, _) | :renamed(_, _, _, _) =>
      panic("a pause or a rename changes no seat")
  }
}

// Returns the change that turned a version into the next one.
pub fn History.change_at(self, version: Version) -> read Change { @changes[version - @oldest] }

pub fn History.next_slot_change(self, slot: Int, since: Version) -> Version? {
  proved require @oldest <= since <= @latest()
  claim @is_next_change(result, :slot(slot), since)

  next_change(@versions_by_slot, slot, since)
}

fn History.next_seat_change(self, seat: Int, since: Version) -> Version? {
  proved require @oldest <= since <= @latest()
  claim @is_next_change(result, :seat(seat), since)

  next_change(@versions_by_seat, seat, since)
}

fn History.next_pause_change(self, slot: Int, since: Version) -> Version? {
  proved require @oldest <= since <= @latest()
  claim @is_next_change(result, :pause_of(slot), since)

  next_change(@pauses_by_slot, slot, since)
}

fn History.next_rename(self, slot: Int, since: Version) -> Version? {
  proved require @oldest <= since <= @latest()
  claim @is_next_change(result, :name_of(slot), since)

  // This spares a service that doesn't rename a call for each tenure.
  if @renames_by_slot.is_empty() { return none }
  next_change(@renames_by_slot, slot, since)
}

// Returns the first version, from `since` on, at which a change was made to a slot or a seat.
fn next_change(index: Map<Int, List<Version>>, place: Int, since: Version) -> Version? {
  spec listed = index.get(place) else []

  claim if is_rising(listed) { is_first_since(result, listed, since) }

  versions = try index.get(place)
  versions.get(versions.partition_point(version => version < since))
}
