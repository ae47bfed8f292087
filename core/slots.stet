// Maps hashes to numbered slots, any of which can be removed. It stores nothing but a count and its
// vacancies. A slot that isn't vacant is filled. This module knows nothing of pauses, so the slot
// that it finds for a key is the key's home, which is only its owner if it isn't paused.
//
// A key jumps to a slot. If that's vacant, the key picks one of the slots that survived its
// removal, and so on until it finds a filled one. To make that pick, the filled slots sit in a row
// of seats with no gaps. Each starts in the seat with its own number, and when one is removed, the
// slot in the last seat moves to its seat. A key always picks from the row as it was just after the
// removal, so later removals don't disturb it.
//
// This is MementoHash (Coluzzi and others), except that a seat's past is found by binary search.
// Following a chain of replacements can take a step for every removal.
import ./hashing { Count, jump, max_slots, pick_seat }
import ./model

// What removing a slot does to the row of seats. Adding the slot undoes it.
pub data Vacancy {
  slot: Int,
  seat: Int,
  substitute: Int,   // The slot that moves from the last seat to `seat`. It may be `slot` itself.
  survivors: Count,  // How many other slots are filled, which is also the last seat's number.
}

pub type Slots {
  pub readonly count: Count,                   // This includes the vacant ones.
  pub readonly vacancies: List<Vacancy> = [],  // These are in order of removal.

  // The rest are indexes of `vacancies`.
  survivors_by_slot: Map<Int, Count> = Map(),
  vacancies_by_seat: Map<Int, List<Vacancy>> = Map(),
  seat_by_substitute: Map<Int, Int> = Map(),
}
  claim model.is_sound(@count, @vacancies)
  claim @vacancies.first()?.slot != @count - 1
  claim every slot: Int {
    @survivors_by_slot.get(slot) == model.survivors_of(@vacancies, slot)
  }
  claim every seat: Int {
    (@vacancies_by_seat.get(seat) else []) == model.at_seat(@vacancies, seat)
  }
  claim every slot: Int {
    (@seat_by_substitute.get(slot) else slot) == model.seat_of(@vacancies, slot)
  }

pub fn Slots.new(count: Count) -> Slots { Slots { count } }

pub fn Slots.filled_count(self) -> Int { @count - @vacancies.size }

pub fn Slots.is_filled(self, slot: Int) -> Bool {
  claim result == model.is_filled(@count, @vacancies, slot)

  0 <= slot < @count and not @survivors_by_slot.has(slot)
}

pub fn Slots.is_full(self) -> Bool { @filled_count() == max_slots }

// Returns the filled slot that's a hash's home.
pub fn Slots.home(self, hash: u64) -> Int {
  claim terminates
  claim result == model.home(@count, @vacancies, hash)

  var slot = jump(hash, @count).slot
  spec var done = 0
  loop {
    invariant 0 <= done <= @vacancies.size and slot == model.home(@count, @vacancies[..done], hash)
    decreases @vacancies.size - done

    proof model.home_stays(@count, @vacancies, hash, done)
    spec done = @count - (model.survivors_of(@vacancies, slot) else 0)
    slot = @redirect(hash, slot) else return slot
  }
}

// Returns where a vacant slot sends a hash, or none if the slot is filled.
pub fn Slots.redirect(self, hash: u64, slot: Int) -> Int? {
  survivors = try @survivors_by_slot.get(slot)
  @occupant(pick_seat(hash, slot, survivors), survivors)
}

// Returns the slot that was in a seat when the vacancies had left `seat_count` seats.
pub fn Slots.occupant(self, seat: Int, seat_count: Int) -> Int {
  require @filled_count() <= seat_count <= @count
  claim result == model.occupant(@vacancies[..@count - seat_count], seat)

  vacancies = @vacancies_by_seat.get(seat) else {
    proof model.search_finds_occupant(@count, @vacancies, seat, seat_count, 0)
    return seat
  }

  made_by_then = vacancies.partition_point(vacancy => vacancy.survivors >= seat_count)
  proof model.search_finds_occupant(@count, @vacancies, seat, seat_count, made_by_then)
  if made_by_then == 0 { seat } else { vacancies[made_by_then - 1].substitute }
}

// Whether removing the vacancy's slot would put just this vacancy on the end of `vacancies`.
pub spec fn Slots.can_record(self, vacancy: Vacancy) -> Bool {
  model.is_next_removal(@count, @vacancies, vacancy)
    and not (@vacancies.is_empty() and vacancy.slot == @count - 1)
}

pub fn Slots.remove(edit self, slot: Int) -> Vacancy {
  require @is_filled(slot), @filled_count() > 1
  claim result.slot == slot and model.is_next_removal(old @count, old @vacancies, result)
  claim if (old @vacancies).is_empty() and slot == old @count - 1 {
    @count == slot and @vacancies.is_empty()
  } else {
    @count == old @count and @vacancies == old @vacancies + [result]
  }

  proof model.slot_is_seated(@count, @vacancies, slot)
  survivors = @filled_count() - 1
  seat = @seat_by_substitute.get(slot) else slot
  vacancy = Vacancy { slot, seat, substitute: @occupant(survivors, survivors + 1), survivors }

  // Jump hashing can drop its highest slot without a record, unless a vacancy may send keys there.
  if @vacancies.is_empty() and slot == survivors {
    @count = survivors
    return vacancy
  }

  @vacancies.push(vacancy)
  @survivors_by_slot[slot] = survivors
  @vacancies_by_seat.get_or_insert(seat, []).push(vacancy)
  @seat_by_substitute[vacancy.substitute] = seat
  vacancy
}

// Fills the latest vacancy, or else adds a slot at the end. Either way, it returns what removing
// that slot again would return.
pub fn Slots.add(edit self) -> Vacancy {
  require not @is_full()
  claim if (old @vacancies).is_empty() {
    result.slot == old @count and @count == old @count + 1 and @vacancies.is_empty()
  } else {
    @count == old @count and @vacancies + [result] == old @vacancies
  }

  vacancy = @vacancies.pop() else {
    slot = @count
    @count += 1
    return Vacancy { slot, seat: slot, substitute: slot, survivors: slot }
  }

  Vacancy { slot, seat, substitute, survivors } = vacancy
  proof model.seat_is_taken(@count, @vacancies, seat)
  proof model.seat_is_taken(@count, @vacancies, survivors)
  @survivors_by_slot.swap_remove(slot)
  _ = @vacancies_by_seat[seat].pop()
  if @vacancies_by_seat[seat].is_empty() { @vacancies_by_seat.swap_remove(seat) }

  // The substitute goes back to the last seat, which needs no entry if it's where it started.
  if substitute == survivors {
    @seat_by_substitute.swap_remove(substitute)
  } else {
    @seat_by_substitute[substitute] = survivors
  }

  vacancy
}
