// Maps hashes to numbered slots, any of which can be removed. It stores nothing but a count and its
// vacancies.
//
// A key jumps to a slot. If that's vacant, the key picks one of the slots that survived its
// removal, and so on until it finds a live one. To make that pick, the live slots sit in a row of
// seats with no gaps. Each starts in the seat with its own number, and when one is removed, the
// slot in the last seat moves to its seat. A key always picks from the row as it was just after the
// removal, so later removals don't disturb it.
//
// This is MementoHash (Coluzzi and others), except that a seat's past is found by binary search.
// Following a chain of replacements can take a step for every removal.
import ./hashing { Count, jump, max_slots, pick_seat }

// What removing a slot does to the row of seats. Adding the slot undoes it.
pub data Vacancy {
  slot: Int,
  seat: Int,
  substitute: Int,   // The slot that moves from the last seat to `seat`. It may be `slot` itself.
  survivors: Count,  // How many other slots are live, which is also the last seat's number.
}

pub type Slots {
  pub readonly count: Count,                   // This includes the vacant ones.
  pub readonly vacancies: List<Vacancy> = [],  // These are in order of removal.

  // The rest are indexes of `vacancies`.
  survivors_by_slot: Map<Int, Count> = Map(),
  vacancies_by_seat: Map<Int, List<Vacancy>> = Map(),
  seat_by_substitute: Map<Int, Int> = Map(),
}

pub fn Slots.new(count: Count) -> Slots { Slots { count } }

pub fn Slots.live_count(self) -> Int { @count - @vacancies.size }

pub fn Slots.is_live(self, slot: Int) -> Bool {
  0 <= slot < @count and not @survivors_by_slot.has(slot)
}

pub fn Slots.is_full(self) -> Bool { @live_count() == max_slots }

// Returns the live slot that owns a hash.
pub fn Slots.owner(self, hash: u64) -> Int {
  var slot = jump(hash, @count).slot
  while @redirect(hash, slot) is some(next) { slot = next }
  slot
}

// Returns where a vacant slot sends a hash, or none if the slot is live.
pub fn Slots.redirect(self, hash: u64, slot: Int) -> Int? {
  survivors = try @survivors_by_slot.get(slot)
  @occupant(pick_seat(hash, slot, survivors), survivors)
}

// Returns the slot that was in a seat when the vacancies had left `seat_count` seats.
pub fn Slots.occupant(self, seat: Int, seat_count: Int) -> Int {
  vacancies = @vacancies_by_seat.get(seat) else return seat
  made_by_then = vacancies.partition_point(vacancy => vacancy.survivors >= seat_count)
  if made_by_then == 0 { seat } else { vacancies[made_by_then - 1].substitute }
}

pub fn Slots.remove(edit self, slot: Int) -> Vacancy {
  require @is_live(slot), @live_count() > 1

  survivors = @live_count() - 1
  seat = @seat_by_substitute.get(slot) else slot
  vacancy = Vacancy { slot, seat, substitute: @occupant(survivors, survivors + 1), survivors }

  // Jump hashing can drop its highest slot without a record, unless a vacancy may send keys there.
  if @vacancies.is_empty() and slot == survivors {
    @count = survivors
    return vacancy
  }

  @vacancies.push(vacancy)
  @survivors_by_slot[slot] = survivors
  @vacancies_by_seat.get_or_insert(seat, []).push(vacancy)
  @seat_by_substitute[vacancy.substitute] = seat
  vacancy
}

// Fills the latest vacancy, or else adds a slot at the end. Either way, it returns what removing
// that slot again would return.
pub fn Slots.add(edit self) -> Vacancy {
  require not @is_full()

  vacancy = @vacancies.pop() else {
    slot = @count
    @count += 1
    return Vacancy { slot, seat: slot, substitute: slot, survivors: slot }
  }

  Vacancy { slot, seat, substitute, survivors } = vacancy
  @survivors_by_slot.swap_remove(slot)
  _ = @vacancies_by_seat[seat].pop()
  if @vacancies_by_seat[seat].is_empty() { @vacancies_by_seat.swap_remove(seat) }

  // The substitute goes back to the last seat, which needs no entry if it's where it started.
  if substitute == survivors {
    @seat_by_substitute.swap_remove(substitute)
  } else {
    @seat_by_substitute[substitute] = survivors
  }

  vacancy
}
