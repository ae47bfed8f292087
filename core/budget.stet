// What's left of a `memory_limit` while a snapshot is read. The reader pays for each thing before
// it stores it, so a hostile snapshot is refused before it has taken the memory. memory.stet
// defines what the payments have to add up to.
import ./change { Action }
import ./memory
import ./snapshot { SnapshotError }

// About how much memory each of these takes at most, apart from the copies of its name.
const slot_overhead = 160
const vacancy_overhead = 256
const paused_overhead = 64
const change_overhead = 1000

// The overheads leave room for the allocator to round up a name of this many bytes.
const short_name_size = 255

pub type Budget { limit: Size, pub readonly left: Size }

pub fn Budget.new(limit: Size) -> Budget { Budget { limit, left: limit } }

// The mapping has the name in its list of slots, and again in its index.
pub fn Budget.pay_for_filled_slot(edit self, name: [u8]) fails SnapshotError {
  @pay(slot_overhead + 2 * counted_size(name.size))
}

// A vacant slot doesn't keep the name that it uses up. If it paid for that, renaming the bucket
// before it could raise a snapshot's cost by more than the rename had paid.
pub fn Budget.pay_for_vacant_slot(edit self) fails SnapshotError { @pay(slot_overhead) }

// This is for the record of the slot's removal.
pub fn Budget.pay_for_vacancy(edit self) fails SnapshotError { @pay(vacancy_overhead) }

pub fn Budget.pay_for_paused_bucket(edit self) fails SnapshotError { @pay(paused_overhead) }

// This and the next also pay for making the change, which puts its names in the mapping and the
// history.
pub fn Budget.pay_for_change(edit self) fails SnapshotError { @pay(change_overhead) }

pub fn Budget.pay_for_changed_name(edit self, name: [u8]) fails SnapshotError {
  @pay(4 * counted_size(name.size))
}

// `owners` may copy any name once for each change, whose overhead only covers a short one.
pub fn Budget.pay_for_owners(edit self, names: [Text?], actions: [Action]) fails SnapshotError {
  copies = actions.size.checked_mul(bytes_past_short(longest_name(names, actions)))
  @pay(copies else fail :over_memory_limit(@limit))
}

// Fails unless this many bytes are left, and takes none of them.
pub fn Budget.check_room_for(self, bytes: Int) fails SnapshotError {
  if bytes > @left { fail :over_memory_limit(@limit) }
}

fn Budget.pay(edit self, bytes: Int) fails SnapshotError {
  require bytes >= 0

  @check_room_for(bytes)
  @left -= bytes
}

// A long name may be rounded up by a third, and is worth counting the working copies of too, so
// each of its further bytes counts twice.
fn counted_size(name_size: Size) -> Int { name_size + bytes_past_short(name_size) }

fn bytes_past_short(name_size: Size) -> Size { max(name_size - short_name_size, 0) }

fn longest_name(names: [Text?], actions: [Action]) -> Size {
  claim result == memory.longest_name(names, actions)

  var longest: Size = 0
  for done, name in names {
    invariant longest == memory.longest_name(names[..done], [])

    longest = max(longest, name?.size else 0)
  }

  for done, action in actions {
    invariant longest == memory.longest_name(names, actions[..done])

    longest = max(longest, action.bucket().size)
    if action is :rename(_, new_name) { longest = max(longest, new_name.size) }
  }

  longest
}
