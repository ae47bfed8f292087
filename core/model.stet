// The mapping as a slow definition, which replays the vacancies one at a time, and the reasons why
// it keeps the rules. This is only for proofs. slots.stet claims to get the same answers.
import ./hashing { jumped_to, max_slots, pick_seat }
import ./slots { Vacancy }

pub spec fn is_live(count: Int, vacancies: [Vacancy], slot: Int) -> Bool {
  0 <= slot < count and survivors_of(vacancies, slot) is none
}

// How many slots were left when this one was removed, or none if it isn't vacant.
pub spec fn survivors_of(vacancies: [Vacancy], slot: Int) -> Int? {
  last = vacancies.last() else return none
  if last.slot == slot { Int(last.survivors) } else { survivors_of(earlier(vacancies), slot) }
}

pub spec fn occupant(vacancies: [Vacancy], seat: Int) -> Int {
  last = vacancies.last() else return seat
  if last.seat == seat { last.substitute } else { occupant(earlier(vacancies), seat) }
}

pub spec fn seat_of(vacancies: [Vacancy], slot: Int) -> Int {
  last = vacancies.last() else return slot
  if last.substitute == slot { last.seat } else { seat_of(earlier(vacancies), slot) }
}

pub spec fn owner(count: Int, vacancies: [Vacancy], hash: u64) -> Int {
  last = vacancies.last() else return jumped_to(hash, count)
  before = owner(count, earlier(vacancies), hash)
  if before != last.slot or not 0 <= before < max_slots { return before }
  occupant(vacancies, pick_seat(hash, before, last.survivors))
}

// Each vacancy took a slot from a real seat, and moved the last seat's slot there.
pub spec fn is_sound(count: Int, vacancies: [Vacancy]) -> Bool {
  claim if result { vacancies.size < count <= max_slots }

  last = vacancies.last() else return 1 <= count <= max_slots
  is_sound(count, earlier(vacancies))
    and last.survivors == count - vacancies.size
    and 0 <= last.seat <= last.survivors
    and last.slot == occupant(earlier(vacancies), last.seat)
    and last.substitute == occupant(earlier(vacancies), last.survivors)
}

pub spec fn earlier(vacancies: [Vacancy]) -> [Vacancy] { vacancies[..max(vacancies.size - 1, 0)] }

// Every seat has a live slot, and no two have the same one.
pub proof fn seat_is_taken(count: Int, vacancies: [Vacancy], seat: Int) {
  require is_sound(count, vacancies), 0 <= seat < count - vacancies.size
  decreases vacancies.size
  claim is_live(count, vacancies, occupant(vacancies, seat))
  claim seat_of(vacancies, occupant(vacancies, seat)) == seat

  if vacancies.last() is some(last) {
    seat_is_taken(count, earlier(vacancies), seat)
    seat_is_taken(count, earlier(vacancies), last.seat)
    seat_is_taken(count, earlier(vacancies), last.survivors)
  }
}

// Every live slot has a seat, so none is left out when keys are shared.
pub proof fn slot_is_seated(count: Int, vacancies: [Vacancy], slot: Int) {
  require is_sound(count, vacancies), is_live(count, vacancies, slot)
  decreases vacancies.size
  claim 0 <= seat_of(vacancies, slot) < count - vacancies.size
  claim occupant(vacancies, seat_of(vacancies, slot)) == slot

  if vacancies.size > 0 { slot_is_seated(count, earlier(vacancies), slot) }
}

pub proof fn owner_is_live(count: Int, vacancies: [Vacancy], hash: u64) {
  require is_sound(count, vacancies)
  decreases vacancies.size
  claim is_live(count, vacancies, owner(count, vacancies, hash))

  if vacancies.last() is some(last) {
    owner_is_live(count, earlier(vacancies), hash)
    before = owner(count, earlier(vacancies), hash)
    seat_is_taken(count, vacancies, pick_seat(hash, before, last.survivors))
  }
}
