import ./scenarios { has_equal_shares }

// The jump hash as its paper prints it.
fn published_jump(hash: u64, slot_count: Int) -> Int {
  var key = hash, b = -1, j = 0
  while j < slot_count {
    b = j
    key = key *% 2_862_933_555_777_941_757 +% 1
    j = (F64(b + 1) * (2_147_483_648.0 / F64((key >> 33) + 1))).to_int() else panic("j fits")
  }

  b
}

test "keys are hashed by XXH64 with a seed of 0" {
  expect hash_of("") == 0xef46_db37_51d8_e999
  expect hash_of("abc") == 0x44bc_2cf5_ad77_0999

  // This answer is from test/client.py.
  expect hash_of(List.filled_by(100_000, n => u8(n % 251))) == 0x4cf7_5ee7_2cd8_f4cc
}

// Hardly one jump in a billion divides exactly, so this key was made by running the hash backward.
test "a jump that divides exactly isn't rounded" {
  hash = hash_of("LrwLNpjh")
  expect (next_state(hash) >> 33) + 1 == 1 << 24
  expect jump(hash, 128) == Landing { slot: 0, next_slot: 128 }
  expect jump(hash, 129).slot == 128
}

test slot_after {
  0, 0                           => max_slots
  0, u64.max_value()             => 1
  2, 0xbfff_ffff_ffff_ffff       => 4
  2, 0xc000_0000_0000_0000       => 3
  max_slots - 1, 0               => 0x4000_0000_0000_0000
  max_slots - 1, u64.max_value() => max_slots
}

// The paper's floats can round the other way, but not on any of these.
test "jumps agree with the published algorithm" {
  slot_count = each(1, 2, 10, 1000, 1_000_000, max_slots)
  for n in 0..1000 {
    hash = hash_of("{n}")
    expect jump(hash, slot_count).slot == published_jump(hash, slot_count)
  }
}

test "a key stays in its slot until its next one exists" (hash: u64, slot_count: Count) {
  Landing { slot, next_slot } = jump(hash, slot_count)
  expect 0 <= slot < slot_count <= next_slot
  expect jump(hash, min(next_slot, max_slots)).slot == slot
  if next_slot < max_slots { expect jump(hash, next_slot + 1).slot == next_slot }
}

test "a slot's keys are spread evenly over the seats" {
  seats = List
    .filled_by(32_000, n => hash_of("{n}"))
    .filter(hash => jump(hash, 4).slot == 2)
    .map(hash => pick_seat(hash, 2, 8))

  // Each share should be 1000, with a standard deviation of 31.
  expect seats.all(seat => 0 <= seat < 8)
  expect has_equal_shares(seats, count: 8, least: 875, most: 1125)
}
