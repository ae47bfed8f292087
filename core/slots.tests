import random
import ./hashing { hash_of }
import ./scenarios { has_equal_shares }

// The slow and obvious version: it replays each removal on a real row of seats.
fn plain_home(count: Count, removed: [Int], hash: u64) -> Int {
  var row = List.filled_by(count, slot => slot), home = jump(hash, count).slot
  for slot in removed {
    _ = row.swap_remove(row.find(slot) else panic("only a filled slot is removed"))
    if home == slot { home = row[pick_seat(hash, slot, row.size)] }
  }

  home
}

fn Slots.filled_slots(self) -> List<Int> {
  List.filled_by(@count, slot => slot).filter(slot => @is_filled(slot))
}

type FewSlots = Int where 1 <= it <= 12
type Step = add | remove(u8)

test "it agrees with a real row of seats" (start: FewSlots, steps: List<Step>, seed: u64) {
  var slots = Slots.new(start), count: Int = start, removed = List<Int>(), rng = random.new(seed)
  for step in steps {
    match step {
      :add => {
        if removed.is_empty() { count += 1 }
        expect slots.add().slot == (removed.pop() else { count - 1 })
      }
      :remove(pick) => {
        filled = slots.filled_slots()
        if filled.size == 1 { continue }
        slot = filled[Int(pick) % filled.size]
        _ = slots.remove(slot)
        if removed.is_empty() and slot == count - 1 { count -= 1 } else { removed.push(slot) }
      }
    }

    for _ in 0..20 {
      hash = rng.next()
      expect slots.home(hash) == plain_home(count, removed, hash)
    }
  }
}

test "nothing is remembered of a slot that has returned" (seed: u64) {
  var order = List.filled_by(30, slot => slot), rng = random.new(seed), slots = Slots.new(30)
  rng.shuffle(edit order)
  vacancies = order[1..].map(slot => slots.remove(slot))
  for vacancy in reverse vacancies { expect slots.add() == vacancy }
  expect slots == Slots.new(30)
}

test "removing the highest slots needs no record" {
  var slots = Slots.new(10)
  for slot in reverse 4..10 { _ = slots.remove(slot) }
  expect slots == Slots.new(4)
}

test "the most slots that jump hashing allows" {
  var slots = Slots.new(max_slots)
  expect slots.is_full()

  hash = hash_of("key")
  first = slots.home(hash)
  _ = slots.remove(first)
  expect not slots.is_full() and slots.home(hash) != first and slots.is_filled(slots.home(hash))

  _ = slots.add()
  expect slots.is_full() and slots.home(hash) == first
}

type Order = rising | falling | shuffled

test "the survivors get equal shares, whatever the order of removal" {
  var doomed = List.filled_by(190, i => i + 1), rng = random.new(1), slots = Slots.new(200)
  match each(Order.all) {
    :rising => {}
    :falling => doomed.reverse()
    :shuffled => rng.shuffle(edit doomed)
  }

  for slot in doomed { _ = slots.remove(slot) }

  homes = List.filled_by(25_000, n => slots.home(hash_of("{n}")))
  expect Set.of(homes) == Set.of(slots.filled_slots())

  // Each share should be 2500, with a standard deviation of 47.
  expect has_equal_shares(homes, count: 10, least: 2310, most: 2690)
}
