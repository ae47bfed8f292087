// The hashes that turn a key into a slot. Every client has to get the same answers, so they use
// only integer arithmetic, and can never change.
import splitmix
import xxh

// Jump hashing draws 31 bits for each jump, so it can't share keys evenly among more slots.
pub const max_slots = 1 << 31

pub type Count = Int where 1 <= it <= max_slots

pub fn hash_of(key: [u8]) -> u64 {
  claim result == xxh.xxh64_spec(key, 0)

  xxh.xxh64(key, 0)
}

pub data Landing {
  slot: Int,
  next_slot: Int,  // The key stays where it is until there's a slot with this number.
}

// Lamping and Veach's jump hash, with an exact division in place of their floats. As the count
// grows, a key only ever moves to the slot that's new.
pub fn jump(hash: u64, slot_count: Count) -> Landing {
  claim terminates
  claim result.slot == jumped_to(hash, slot_count)
  claim result.next_slot == next_jump(hash, slot_count)

  var state = hash, slot = 0
  loop {
    invariant last_slot(state, slot, slot_count) == jumped_to(hash, slot_count)
    invariant first_slot_past(state, slot, slot_count) == next_jump(hash, slot_count)
    decreases slot_count - slot

    state = next_state(state)
    next_slot = slot_after(slot, state)
    if next_slot >= slot_count { return Landing { slot, next_slot } }
    slot = next_slot
  }
}

fn next_state(state: u64) -> u64 { state *% 2_862_933_555_777_941_757 +% 1 }

fn slot_after(slot: Int, state: u64) -> Int {
  spec divisor = Int(state >> 33) + 1

  require 0 <= slot < max_slots
  claim result > slot

  // The quotient is rounded down, as FORMAT.md says, and so an exact one isn't rounded at all.
  claim result * divisor <= (slot + 1) * max_slots < (result + 1) * divisor

  (slot + 1) * max_slots / (Int(state >> 33) + 1)
}

// Picks one of `seat_count` seats for a key that has to leave a vacant slot. The slot is mixed in
// so that a key's picks are independent of each other, and of its jumps.
pub fn pick_seat(hash: u64, vacant_slot: Int, seat_count: Count) -> Int {
  require 0 <= vacant_slot < max_slots
  claim 0 <= result < seat_count

  Int(splitmix.mix(hash +% u64(vacant_slot + 1) *% splitmix.increment) % u64(seat_count))
}

// How many times a key tries for a bucket that isn't paused. It's only here so that every lookup is
// sure to end. Even with one bucket live in 2^31, a key has one chance in e^128 of running out.
pub const max_attempts = 1 << 38

// The hash that a key is looked up by in each attempt. The first finds its home. The rest step
// backward from the key's hash, as `pick_seat` steps forward, so that they're independent of it.
pub fn attempt_hash(hash: u64, attempt: Size) -> u64 {
  if attempt == 0 { hash } else { splitmix.mix(hash -% u64(attempt) *% splitmix.increment) }
}

// The slot that `jump` returns.
pub spec fn jumped_to(hash: u64, slot_count: Int) -> Int {
  claim if slot_count >= 1 { 0 <= result < slot_count }

  last_slot(hash, 0, slot_count)
}

spec fn last_slot(state: u64, slot: Int, slot_count: Int) -> Int {
  decreases slot_count - slot
  claim result == slot or slot < result < slot_count

  if not 0 <= slot < max_slots { return slot }
  next_slot = slot_after(slot, next_state(state))
  if next_slot >= slot_count { slot } else { last_slot(next_state(state), next_slot, slot_count) }
}

// The `next_slot` that `jump` returns.
pub spec fn next_jump(hash: u64, slot_count: Int) -> Int {
  claim if slot_count <= max_slots { result >= slot_count }

  first_slot_past(hash, 0, slot_count)
}

spec fn first_slot_past(state: u64, slot: Int, slot_count: Int) -> Int {
  decreases slot_count - slot
  claim if slot >= 0 and slot_count <= max_slots { result >= slot_count }

  if not 0 <= slot < min(slot_count, max_slots) { return slot }
  first_slot_past(next_state(state), slot_after(slot, next_state(state)), slot_count)
}

// A new slot takes a key if it's the key's next jump, and otherwise makes no difference to it.
pub proof fn new_slot_takes_next_jumps(hash: u64, slot_count: Int) {
  require 1 <= slot_count < max_slots
  claim if next_jump(hash, slot_count) == slot_count {
    jumped_to(hash, slot_count + 1) == slot_count
  } else {
    jumped_to(hash, slot_count + 1) == jumped_to(hash, slot_count)
      and next_jump(hash, slot_count + 1) == next_jump(hash, slot_count)
  }

  takes_next_jumps(hash, 0, slot_count)
}

proof fn takes_next_jumps(state: u64, slot: Int, slot_count: Int) {
  require 0 <= slot < slot_count < max_slots
  decreases slot_count - slot
  claim if first_slot_past(state, slot, slot_count) == slot_count {
    last_slot(state, slot, slot_count + 1) == slot_count
  } else {
    last_slot(state, slot, slot_count + 1) == last_slot(state, slot, slot_count)
      and first_slot_past(state, slot, slot_count + 1) == first_slot_past(state, slot, slot_count)
  }

  if slot_after(slot, next_state(state)) < slot_count {
    takes_next_jumps(next_state(state), slot_after(slot, next_state(state)), slot_count)
  }
}
