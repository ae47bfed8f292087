// Why the history's indexes give the right answers. This is only for proofs.
part of history

pub spec type Place = slot(Int) | seat(Int) | pause_of(Int) | name_of(Int)

spec fn touches(change: Change, place: Place) -> Bool {
  match change {
    :added(vacancy, _, _) => place == :slot(vacancy.slot) or place == :seat(vacancy.seat)
    :removed(vacancy, _, _) => place == :slot(vacancy.slot)
      or place == :seat(vacancy.seat)
      or place == :seat(vacancy.survivors)
    :paused(slot, _, _) | :resumed(slot, _, _) => place == :pause_of(slot)
    :renamed(slot, _, _, _) => place == :name_of(slot)
  }
}

// The versions at which a change was made to a place.
spec fn versions_touching(oldest: Int, changes: [Change], place: Place) -> [Int] {
  claim every version in result {
    oldest <= version < oldest + changes.size and touches(changes[version - oldest], place)
  }

  claim every at, change in changes {
    if touches(change, place) { result.has(oldest + at) }
  }

  claim is_rising(result)

  last = changes.last() else return []
  before = versions_touching(oldest, changes[..changes.size - 1], place)
  if touches(last, place) { before + [oldest + changes.size - 1] } else { before }
}

// The first version from `since` on at which a change was made to a place, or else the latest.
pub spec fn History.untouched_until(self, place: Place, since: Int) -> Int {
  require @oldest <= since <= @latest()
  decreases @latest() - since
  claim since <= result <= @latest()
  claim every version in since..result { not touches(@changes[version - @oldest], place) }
  claim result == @latest() or touches(@changes[result - @oldest], place)

  if since == @latest() or touches(@changes[since - @oldest], place) { return since }
  @untouched_until(place, since + 1)
}

spec fn History.is_next_change(self, found: Version?, place: Place, since: Int) -> Bool {
  require @oldest <= since <= @latest()

  until = @untouched_until(place, since)
  if found is some(version) { version == until < @latest() } else { until == @latest() }
}

// Whether this is the first of some versions that's `since` or later.
spec fn is_first_since(found: Version?, versions: [Int], since: Int) -> Bool {
  version = found else return every other in versions { other < since }
  since <= version
    and versions.has(version)
    and every other in versions { other < since or version <= other }
}

pub proof fn History.slot_stays(self, slot: Int, first: Int, last: Int) {
  spec start = @layout_in(first)

  require @oldest <= first <= @latest(), first <= last <= @untouched_until(:slot(slot), first)
  require 0 <= slot < start.names.size
  decreases last - first

  claim start.shares_slot(@layout_in(last), slot)

  if first == last {
    model.survivors_are_in_range(start.names.size, start.vacancies, slot)
  } else {
    @slot_stays(slot, first, last - 1)
    (before, after) = (@layout_in(last - 1), @layout_in(last))
    match @changes[last - 1 - @oldest].action() {
      :add(name) => layout.other_slots_are_shared(after, before, name, slot)
      :remove(name) => layout.other_slots_are_shared(before, after, name, slot)
      :pause(_) | :resume(_) | :rename(_, _) =>
        model.survivors_are_in_range(before.names.size, before.vacancies, slot)
    }
  }
}

// A bucket keeps its name until it's removed or renamed.
proof fn History.name_stays(self, slot: Int, first: Int, last: Int) {
  require @oldest <= first <= @latest(), first <= last <= @untouched_until(:slot(slot), first)
  require last <= @untouched_until(:name_of(slot), first)
  decreases last - first

  claim every version in first..=last {
    @layout_in(version).name_in(slot) == @layout_in(first).name_in(slot)
  }

  if first < last {
    @name_stays(slot, first, last - 1)
    change = @changes[last - 1 - @oldest]
    prove change.turns(@layout_in(last - 1), @layout_in(last))
  }
}

proof fn History.seat_stays(self, seat: Int, first: Int, last: Int) {
  spec (start, end) = (@layout_in(first), @layout_in(last))

  require @oldest <= first <= @latest(), first <= last <= @untouched_until(:seat(seat), first)
  require 0 <= seat < start.filled_count()
  decreases last - first

  claim seat < end.filled_count()
  claim model.occupant(end.vacancies, seat) == model.occupant(start.vacancies, seat)

  if first < last {
    @seat_stays(seat, first, last - 1)
    change = @changes[last - 1 - @oldest]
    prove not touches(change, :seat(seat))
    prove change.turns(@layout_in(last - 1), end)
    prove @layout_in(last - 1).is_valid() and end.is_valid()
  }
}

proof fn History.pause_stays(self, slot: Int, first: Int, last: Int) {
  require @oldest <= first <= @latest(), first <= last <= @untouched_until(:pause_of(slot), first)
  decreases last - first

  claim every version in first..=last {
    @layout_in(version).paused.has(slot) == @layout_in(first).paused.has(slot)
  }

  if first < last {
    @pause_stays(slot, first, last - 1)
    prove @layout_in(last - 1).is_valid() and @layout_in(last).is_valid()
  }
}
