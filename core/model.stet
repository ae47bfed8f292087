// The mapping as a slow definition, which replays the vacancies one at a time, and the reasons why
// it keeps the rules. This is only for proofs. slots.stet claims to get the same answers.
import ./hashing { jumped_to, max_slots, next_jump, pick_seat }
import ./slots { Vacancy }

pub spec fn is_filled(count: Int, vacancies: [Vacancy], slot: Int) -> Bool {
  0 <= slot < count and survivors_of(vacancies, slot) is none
}

// How many slots were left when this one was removed, or none if it isn't vacant.
pub spec fn survivors_of(vacancies: [Vacancy], slot: Int) -> Int? {
  last = vacancies.last() else return none
  if last.slot == slot { Int(last.survivors) } else { survivors_of(earlier(vacancies), slot) }
}

pub spec fn occupant(vacancies: [Vacancy], seat: Int) -> Int {
  last = vacancies.last() else return seat
  if last.seat == seat { last.substitute } else { occupant(earlier(vacancies), seat) }
}

pub spec fn seat_of(vacancies: [Vacancy], slot: Int) -> Int {
  last = vacancies.last() else return slot
  if last.substitute == slot { last.seat } else { seat_of(earlier(vacancies), slot) }
}

pub spec fn home(count: Int, vacancies: [Vacancy], hash: u64) -> Int {
  last = vacancies.last() else return jumped_to(hash, count)
  before = home(count, earlier(vacancies), hash)
  if before != last.slot or not 0 <= before < max_slots { return before }
  occupant(vacancies, pick_seat(hash, before, last.survivors))
}

// Each vacancy took a slot from a real seat, and moved the last seat's slot there.
pub spec fn is_sound(count: Int, vacancies: [Vacancy]) -> Bool {
  claim if result { vacancies.size < count <= max_slots }

  last = vacancies.last() else return 1 <= count <= max_slots
  is_sound(count, earlier(vacancies))
    and last.survivors == count - vacancies.size
    and 0 <= last.seat <= last.survivors
    and last.slot == occupant(earlier(vacancies), last.seat)
    and last.substitute == occupant(earlier(vacancies), last.survivors)
}

pub spec fn earlier(vacancies: [Vacancy]) -> [Vacancy] { vacancies[..max(vacancies.size - 1, 0)] }

// Every seat has a filled slot, and no two have the same one.
pub proof fn seat_is_taken(count: Int, vacancies: [Vacancy], seat: Int) {
  require is_sound(count, vacancies), 0 <= seat < count - vacancies.size
  decreases vacancies.size
  claim is_filled(count, vacancies, occupant(vacancies, seat))
  claim seat_of(vacancies, occupant(vacancies, seat)) == seat

  if vacancies.last() is some(last) {
    seat_is_taken(count, earlier(vacancies), seat)
    seat_is_taken(count, earlier(vacancies), last.seat)
    seat_is_taken(count, earlier(vacancies), last.survivors)
  }
}

// Every filled slot has a seat, so none is left out when keys are shared.
pub proof fn slot_is_seated(count: Int, vacancies: [Vacancy], slot: Int) {
  require is_sound(count, vacancies), is_filled(count, vacancies, slot)
  decreases vacancies.size
  claim 0 <= seat_of(vacancies, slot) < count - vacancies.size
  claim occupant(vacancies, seat_of(vacancies, slot)) == slot

  if vacancies.size > 0 { slot_is_seated(count, earlier(vacancies), slot) }
}

pub proof fn filled_slots_add_up(count: Int, vacancies: [Vacancy]) {
  spec slots = range_list(0, count)

  require is_sound(count, vacancies)
  decreases vacancies.size

  claim slots.count(slot => is_filled(count, vacancies, slot)) == count - vacancies.size

  if vacancies.last() is some(last) {
    filled_slots_add_up(count, earlier(vacancies))
    seat_is_taken(count, earlier(vacancies), last.seat)
    count_differs_at(
      slots,
      last.slot,
      slot => is_filled(count, vacancies, slot),
      slot => is_filled(count, earlier(vacancies), slot),
    )
  }
}

// Each slot that's paused leaves one fewer that's live.
pub proof fn paused_slots_add_up(count: Int, vacancies: [Vacancy], paused: [Int]) {
  spec slots = range_list(0, count)

  require is_sound(count, vacancies), paused.all_distinct(slot => slot)
  require every slot in paused { is_filled(count, vacancies, slot) }
  decreases paused.size

  claim slots.count(slot => is_filled(count, vacancies, slot) and not paused.has(slot))
    == count - vacancies.size - paused.size

  if paused.last() is some(last) {
    others = paused[..paused.size - 1]
    paused_slots_add_up(count, vacancies, others)
    count_differs_at(
      slots,
      last,
      slot => is_filled(count, vacancies, slot) and not paused.has(slot),
      slot => is_filled(count, vacancies, slot) and not others.has(slot),
    )
  } else {
    filled_slots_add_up(count, vacancies)
  }
}

// A vacancy's slot decides the rest of it, so a snapshot only needs the slots.
pub spec fn is_next_removal(count: Int, vacancies: [Vacancy], next: Vacancy) -> Bool {
  is_filled(count, vacancies, next.slot)
    and next.seat == seat_of(vacancies, next.slot)
    and next.survivors == count - vacancies.size - 1
    and next.substitute == occupant(vacancies, next.survivors)
}

pub proof fn vacancy_follows_from_slot(count: Int, vacancies: [Vacancy], at: Int) {
  require is_sound(count, vacancies), 0 <= at < vacancies.size
  decreases vacancies.size
  claim is_next_removal(count, vacancies[..at], vacancies[at])

  if at == vacancies.size - 1 {
    seat_is_taken(count, earlier(vacancies), vacancies[at].seat)
  } else {
    vacancy_follows_from_slot(count, earlier(vacancies), at)
  }
}

pub proof fn survivors_are_in_range(count: Int, vacancies: [Vacancy], slot: Int) {
  require is_sound(count, vacancies)
  decreases vacancies.size
  claim if survivors_of(vacancies, slot) is some(left) { count - vacancies.size <= left < count }

  if vacancies.size > 0 { survivors_are_in_range(count, earlier(vacancies), slot) }
}

pub proof fn home_is_filled(count: Int, vacancies: [Vacancy], hash: u64) {
  require is_sound(count, vacancies)
  decreases vacancies.size
  claim is_filled(count, vacancies, home(count, vacancies, hash))

  if vacancies.last() is some(last) {
    home_is_filled(count, earlier(vacancies), hash)
    before = home(count, earlier(vacancies), hash)
    seat_is_taken(count, vacancies, pick_seat(hash, before, last.survivors))
  }
}

// The vacancies that changed a seat, in order.
pub spec fn at_seat(vacancies: [Vacancy], seat: Int) -> [Vacancy] {
  last = vacancies.last() else return []
  before = at_seat(earlier(vacancies), seat)
  if last.seat == seat { before + [last] } else { before }
}

// A binary search of a seat's vacancies finds who was in it when there were `seat_count` seats.
pub proof fn search_finds_occupant(
  count: Int,
  vacancies: [Vacancy],
  seat: Int,
  seat_count: Int,
  found: Int,
) {
  spec changes = at_seat(vacancies, seat)

  require is_sound(count, vacancies), count - vacancies.size <= seat_count <= count
  require 0 <= found <= changes.size
  require found == 0 or changes[found - 1].survivors >= seat_count
  require found == changes.size or changes[found].survivors < seat_count
  decreases vacancies.size

  claim occupant(vacancies[..count - seat_count], seat)
    == if found == 0 { seat } else { changes[found - 1].substitute }

  seat_changes(count, vacancies, seat)
  if seat_count > count - vacancies.size {
    search_finds_occupant(count, earlier(vacancies), seat, seat_count, found)
  }
}

proof fn seat_changes(count: Int, vacancies: [Vacancy], seat: Int) {
  spec changes = at_seat(vacancies, seat)

  require is_sound(count, vacancies)
  decreases vacancies.size

  claim every change in changes { change.survivors >= count - vacancies.size }
  claim occupant(vacancies, seat)
    == if changes.last() is some(last) { last.substitute } else { seat }

  if vacancies.size > 0 { seat_changes(count, earlier(vacancies), seat) }
}

// A hash's home after some of the removals stays its home until that slot is removed. So a
// lookup can skip all the removals in between.
pub proof fn home_stays(count: Int, vacancies: [Vacancy], hash: u64, done: Int) {
  spec slot = home(count, vacancies[..done], hash)

  require is_sound(count, vacancies), 0 <= done <= vacancies.size
  decreases vacancies.size

  claim 0 <= slot < count
  claim if survivors_of(vacancies, slot) is some(survivors) {
    done < count - survivors <= vacancies.size
      and home(count, vacancies[..count - survivors], hash)
        == occupant(vacancies[..count - survivors], pick_seat(hash, slot, survivors))
  } else {
    home(count, vacancies, hash) == slot
  }

  if done == vacancies.size {
    home_is_filled(count, vacancies, hash)
  } else {
    home_stays(count, earlier(vacancies), hash, done)
    seat_is_taken(count, earlier(vacancies), vacancies[vacancies.size - 1].seat)
  }
}

// Whether a lookup visits this slot, or would jump to it next.
pub spec fn depends_on(count: Int, vacancies: [Vacancy], hash: u64, slot: Int) -> Bool {
  if slot == home(count, vacancies, hash) { return true }
  if vacancies.is_empty() { return slot == next_jump(hash, count) }
  depends_on(count, earlier(vacancies), hash, slot)
}

pub proof fn no_lookup_depends_on(count: Int, vacancies: [Vacancy], hash: u64, slot: Int) {
  require is_sound(count, vacancies), slot < 0
  decreases vacancies.size
  claim not depends_on(count, vacancies, hash, slot)

  home_is_filled(count, vacancies, hash)
  if vacancies.size > 0 { no_lookup_depends_on(count, earlier(vacancies), hash, slot) }
}

// The other slots that a lookup depends on are vacant, or don't exist yet.
pub proof fn only_home_is_filled(count: Int, vacancies: [Vacancy], hash: u64, slot: Int) {
  require is_sound(count, vacancies)
  decreases vacancies.size
  claim if depends_on(count, vacancies, hash, slot) and is_filled(count, vacancies, slot) {
    slot == home(count, vacancies, hash)
  }

  if vacancies.size > 0 { only_home_is_filled(count, earlier(vacancies), hash, slot) }
}

// The removals that a lookup skips add nothing to the slots that it depends on.
pub proof fn path_grows(count: Int, vacancies: [Vacancy], hash: u64, done: Int) {
  spec slot = home(count, vacancies[..done], hash)

  require is_sound(count, vacancies), 0 <= done <= vacancies.size
  decreases vacancies.size

  claim depends_on(count, vacancies, hash, slot)
  claim if survivors_of(vacancies, slot) is some(survivors) {
    done < count - survivors <= vacancies.size and every other: Int {
      depends_on(count, vacancies[..count - survivors], hash, other)
        == (depends_on(count, vacancies[..done], hash, other)
          or other == home(count, vacancies[..count - survivors], hash))
    }
  } else {
    every other: Int {
      depends_on(count, vacancies, hash, other) == depends_on(count, vacancies[..done], hash, other)
    }
  }

  home_stays(count, vacancies, hash, done)
  if done < vacancies.size {
    path_grows(count, earlier(vacancies), hash, done)
    seat_is_taken(count, earlier(vacancies), vacancies[vacancies.size - 1].seat)
  }
}
