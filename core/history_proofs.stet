// Why the history's indexes give the right answers. This is only for proofs.
part of history

spec type Place = slot(Int) | seat(Int) | pause_of(Int) | name_of(Int)

spec fn touches(change: Change, place: Place) -> Bool {
  match change {
    :added(vacancy, _, _) => place == :slot(vacancy.slot) or place == :seat(vacancy.seat)
    :removed(vacancy, _, _) => place == :slot(vacancy.slot)
      or place == :seat(vacancy.seat)
      or place == :seat(vacancy.survivors)
    :paused(slot, _, _) | :resumed(slot, _, _) => place == :pause_of(slot)
    :renamed(slot, _, _, _) => place == :name_of(slot)
  }
}

// The versions at which a change was made to a place.
spec fn versions_touching(oldest: Int, changes: [Change], place: Place) -> [Int] {
  claim every version in result {
    oldest <= version < oldest + changes.size and touches(changes[version - oldest], place)
  }

  claim every at, change in changes {
    if touches(change, place) { result.has(oldest + at) }
  }

  claim is_rising(result)

  last = changes.last() else return []
  before = versions_touching(oldest, changes[..changes.size - 1], place)
  if touches(last, place) { before + [oldest + changes.size - 1] } else { before }
}

// The slot that was filled or vacated. Any other change gives -1, which no lookup depends on.
spec fn History.changed_slot(self, version: Int) -> Int {
  require @oldest <= version < @latest()

  match @changes[version - @oldest] {
    :added(vacancy, _, _) | :removed(vacancy, _, _) => vacancy.slot
    :paused(_, _, _) | :resumed(_, _, _) | :renamed(_, _, _, _) => -1
  }
}

// Whether the changes from `first` up to `last` leave alone the slots that a key then depended on.
spec fn History.leaves_alone(self, hash: u64, first: Int, last: Int) -> Bool {
  require @oldest <= first <= last <= @latest()

  every version in first..last {
    not @layout_in(first).depends_on(hash, @changed_slot(version))
  }
}

// Whether a key's lookup in a version gets to a stop's slot, and the stop's last version is when
// the way there first changes. A change to the stop's own slot may count or not.
spec fn History.reaches(self, stop: Stop, hash: u64, version: Int) -> Bool {
  require @oldest <= version <= @latest()

  then = @layout_in(version)
  0 <= stop.done <= then.vacancies.size
    and stop.slot == model.home(then.names.size, then.vacancies[..stop.done], hash)
    and version <= stop.last_version <= @latest()
    and (stop.last_version == @latest()
      or model.depends_on(
        then.names.size,
        then.vacancies[..stop.done],
        hash,
        @changed_slot(stop.last_version),
      ))
    and every earlier in version..stop.last_version {
      @changed_slot(earlier) == stop.slot
        or not model.depends_on(
          then.names.size,
          then.vacancies[..stop.done],
          hash,
          @changed_slot(earlier),
        )
    }
}

// Whether the lookup also goes on from that slot, which stays vacant until the stop's last version.
spec fn History.passes(self, stop: Stop, hash: u64, version: Int) -> Bool {
  @oldest <= version <= @latest()
    and @reaches(stop, hash, version)
    and model.survivors_of(@layout_in(version).vacancies, stop.slot) is not none
    and every earlier in version..stop.last_version { @changed_slot(earlier) != stop.slot }
}

// Whether a key passes each of these stops in a version, apart from those that are out of date.
spec fn History.is_trail(self, trail: [Stop], hash: u64, version: Int) -> Bool {
  every stop in trail { stop.last_version < version or @passes(stop, hash, version) }
}

// Whether all that a search has noted about a key is true from this version on.
pub spec fn History.can_resume(self, search: Search, hash: u64, version: Int) -> Bool {
  @oldest <= version
    and @is_trail(search.first_trail, hash, version)
    and (every attempt, trail in search.long_trails {
      0 < attempt < max_attempts and @is_trail(trail, attempt_hash(hash, attempt), version)
    })
    and every misses in search.misses {
      @gets_to_attempt(hash, misses.attempts, version, misses.last_version)
    }
}

// Whether a key's earlier attempts all land on paused buckets, in each of these versions.
spec fn History.gets_to_attempt(self, hash: u64, attempt: Int, first: Int, last: Int) -> Bool {
  0 <= attempt and @oldest <= first and last <= @latest() and every version in first..=last {
    @layout_in(version).owner_slot(hash, 0) == @layout_in(version).owner_slot(hash, attempt)
  }
}

proof fn History.search_lasts(self, search: Search, hash: u64, first: Int, last: Int) {
  require first <= last, @can_resume(search, hash, first)
  claim @can_resume(search, hash, last)

  @trail_lasts(search.first_trail, hash, first, last)
}

proof fn History.trail_lasts(self, trail: [Stop], hash: u64, first: Int, last: Int) {
  require first <= last, @is_trail(trail, hash, first)
  claim @is_trail(trail, hash, last)

  prove every stop in trail { stop.last_version < last or @passes(stop, hash, last) } by {
    if last <= stop.last_version { @stop_lasts(stop, hash, first, last) }
  }
}

// While a slot stays vacant, so do all those that were removed before it.
proof fn History.stop_lasts(self, stop: Stop, hash: u64, first: Int, last: Int) {
  spec start = @layout_in(first)

  require @passes(stop, hash, first), first <= last <= stop.last_version

  claim @passes(stop, hash, last)

  model.home_stays(start.names.size, start.vacancies, hash, stop.done)
  @slot_stays(stop.slot, first, last)
}

// A key keeps its home until the first change to a slot that it depends on, and no longer.
proof fn History.key_stays(self, hash: u64, first: Int, last: Int) {
  spec start = @layout_in(first)

  require @oldest <= first <= last <= @latest(), @leaves_alone(hash, first, last)
  decreases last - first

  claim every version in first..=last {
    @layout_in(version).home_slot(hash) == start.home_slot(hash)
  }

  claim every slot: Int {
    @layout_in(last).depends_on(hash, slot) == start.depends_on(hash, slot)
  }

  if first < last {
    @key_stays(hash, first, last - 1)
    @change_moves_key(hash, last - 1)
  }
}

proof fn History.change_moves_key(self, hash: u64, version: Int) {
  spec (before, after) = (@layout_in(version), @layout_in(version + 1))
  spec moves = before.home_slot(hash) != after.home_slot(hash)

  require @oldest <= version < @latest()

  claim moves == before.depends_on(hash, @changed_slot(version))
  claim if not moves {
    every slot: Int {
      before.depends_on(hash, slot) == after.depends_on(hash, slot)
    }
  }

  match @changes[version - @oldest].action() {
    :add(name) => layout.what_moves_a_key(after, before, name, hash)
    :remove(name) => layout.what_moves_a_key(before, after, name, hash)
    :pause(_) | :resume(_) | :rename(_, _) =>
      model.no_lookup_depends_on(before.names.size, before.vacancies, hash, -1)
  }
}

// The first version from `since` on at which a change was made to a place, or else the latest.
spec fn History.untouched_until(self, place: Place, since: Int) -> Int {
  require @oldest <= since <= @latest()
  decreases @latest() - since
  claim since <= result <= @latest()
  claim every version in since..result { not touches(@changes[version - @oldest], place) }
  claim result == @latest() or touches(@changes[result - @oldest], place)

  if since == @latest() or touches(@changes[since - @oldest], place) { return since }
  @untouched_until(place, since + 1)
}

spec fn History.is_next_change(self, found: Version?, place: Place, since: Int) -> Bool {
  require @oldest <= since <= @latest()

  until = @untouched_until(place, since)
  if found is some(version) { version == until < @latest() } else { until == @latest() }
}

// Whether this is the first of some versions that's `since` or later.
spec fn is_first_since(found: Version?, versions: [Int], since: Int) -> Bool {
  version = found else return every other in versions { other < since }
  since <= version
    and versions.has(version)
    and every other in versions { other < since or version <= other }
}

proof fn History.slot_stays(self, slot: Int, first: Int, last: Int) {
  spec start = @layout_in(first)

  require @oldest <= first <= @latest(), first <= last <= @untouched_until(:slot(slot), first)
  require 0 <= slot < start.names.size
  decreases last - first

  claim start.shares_slot(@layout_in(last), slot)

  if first == last {
    model.survivors_are_in_range(start.names.size, start.vacancies, slot)
  } else {
    @slot_stays(slot, first, last - 1)
    (before, after) = (@layout_in(last - 1), @layout_in(last))
    match @changes[last - 1 - @oldest].action() {
      :add(name) => layout.other_slots_are_shared(after, before, name, slot)
      :remove(name) => layout.other_slots_are_shared(before, after, name, slot)
      :pause(_) | :resume(_) | :rename(_, _) =>
        model.survivors_are_in_range(before.names.size, before.vacancies, slot)
    }
  }
}

// A bucket keeps its name until it's removed or renamed.
proof fn History.name_stays(self, slot: Int, first: Int, last: Int) {
  require @oldest <= first <= @latest(), first <= last <= @untouched_until(:slot(slot), first)
  require last <= @untouched_until(:name_of(slot), first)
  decreases last - first

  claim every version in first..=last {
    @layout_in(version).name_in(slot) == @layout_in(first).name_in(slot)
  }

  if first < last {
    @name_stays(slot, first, last - 1)
    change = @changes[last - 1 - @oldest]
    prove change.turns(@layout_in(last - 1), @layout_in(last))
  }
}

proof fn History.seat_stays(self, seat: Int, first: Int, last: Int) {
  spec (start, end) = (@layout_in(first), @layout_in(last))

  require @oldest <= first <= @latest(), first <= last <= @untouched_until(:seat(seat), first)
  require 0 <= seat < start.filled_count()
  decreases last - first

  claim seat < end.filled_count()
  claim model.occupant(end.vacancies, seat) == model.occupant(start.vacancies, seat)

  if first < last {
    @seat_stays(seat, first, last - 1)
    change = @changes[last - 1 - @oldest]
    prove not touches(change, :seat(seat))
    prove change.turns(@layout_in(last - 1), end)
    prove @layout_in(last - 1).is_valid() and end.is_valid()
  }
}

proof fn History.pause_stays(self, slot: Int, first: Int, last: Int) {
  require @oldest <= first <= @latest(), first <= last <= @untouched_until(:pause_of(slot), first)
  decreases last - first

  claim every version in first..=last {
    @layout_in(version).paused.has(slot) == @layout_in(first).paused.has(slot)
  }

  if first < last {
    @pause_stays(slot, first, last - 1)
    prove @layout_in(last - 1).is_valid() and @layout_in(last).is_valid()
  }
}
