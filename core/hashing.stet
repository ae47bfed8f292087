// The hashes that turn a key into a slot. Every client has to get the same answers, so they use
// only integer arithmetic, and can never change.
import splitmix
import xxh

// Jump hashing draws 31 bits for each jump, so it can't share keys evenly among more slots.
pub const max_slots = 1 << 31

pub type Count = Int where 1 <= it <= max_slots

pub fn hash_of(key: [u8]) -> u64 { xxh.xxh64(key, 0) }

pub data Landing {
  slot: Int,
  next_slot: Int,  // The key stays where it is until there's a slot with this number.
}

// Lamping and Veach's jump hash, with an exact division in place of their floats. As the count
// grows, a key only ever moves to the slot that's new.
pub fn jump(hash: u64, slot_count: Count) -> Landing {
  var state = hash, slot = 0, next_slot = 0
  while next_slot < slot_count {
    slot = next_slot
    state = state *% 2_862_933_555_777_941_757 +% 1
    next_slot = (slot + 1) * max_slots / (Int(state >> 33) + 1)
  }

  Landing { slot, next_slot }
}

// Picks one of `seat_count` seats for a key that has to leave a vacant slot. The slot is mixed in
// so that a key's picks are independent of each other, and of its jumps.
pub fn pick_seat(hash: u64, vacant_slot: Int, seat_count: Count) -> Int {
  Int(splitmix.mix(hash +% u64(vacant_slot + 1) *% splitmix.increment) % u64(seat_count))
}
