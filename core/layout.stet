// All that there is to a mapping, without its indexes. Two mappings with the same layout give the
// same answers, and still do after the same changes. This is only for proofs.
import ./hashing { attempt_hash, max_attempts }
import ./model { earlier }
import ./slots { Vacancy }

pub spec data Layout {
  names: List<Text?>,  // Each slot has an item, which is none if it's vacant.
  vacancies: List<Vacancy>,
  paused: List<Int>,  // The slots of the paused buckets, lowest first.
}

pub spec fn Layout.is_valid(self) -> Bool {
  opaque

  model.is_sound(@names.size, @vacancies)
    and @vacancies.first()?.slot != @names.size - 1
    and are_distinct(@names)
    and is_rising(@paused)
    and @paused.all(slot => @name_in(slot) is not none)
    and @paused.size < @filled_count()
    and every slot, item in @names {
      (item is not none) == model.is_filled(@names.size, @vacancies, slot)
    }
}

// No two slots have the same name.
pub spec fn are_distinct(names: [Text?]) -> Bool {
  every slot, name in names {
    name is none or every lower in 0..slot { names[lower] != name }
  }
}

pub spec fn is_rising(numbers: [Int]) -> Bool {
  every j in 0..numbers.size {
    every i in 0..j { numbers[i] < numbers[j] }
  }
}

// How many slots have a bucket, whether it's live or paused. There's a seat for each.
pub spec fn Layout.filled_count(self) -> Int { @names.size - @vacancies.size }

// Whether there's a bucket with this name, whether live or paused.
pub spec fn Layout.uses_name(self, name: Text) -> Bool { @names.has(some(name)) }

pub spec fn Layout.name_in(self, slot: Int) -> Text? {
  if 0 <= slot < @names.size { @names[slot] } else { none }
}

// Whether a slot has a bucket that isn't paused.
pub spec fn Layout.is_live(self, slot: Int) -> Bool {
  @name_in(slot) is not none and not @paused.has(slot)
}

pub spec fn Layout.is_paused(self, name: Text) -> Bool {
  @paused.any(slot => @name_in(slot) == name)
}

// The live buckets in the first slots.
pub spec fn Layout.live_names(self, slot_count: Int) -> [Text] {
  decreases slot_count

  if slot_count <= 0 { return [] }
  lower = @live_names(slot_count - 1)
  if @is_live(slot_count - 1) and @name_in(slot_count - 1) is some(name) {
    lower + [name]
  } else {
    lower
  }
}

pub spec fn Layout.without_pauses(self) -> Layout {
  claim if @is_valid() { result.is_valid() }

  Layout { names: @names, vacancies: @vacancies, paused: [] }
}

pub spec fn Layout.home_slot(self, hash: u64) -> Int { model.home(@names.size, @vacancies, hash) }

pub spec fn Layout.home(self, hash: u64) -> Text? { @name_in(@home_slot(hash)) }

pub spec fn Layout.owner(self, hash: u64) -> Text? { @name_in(@owner_slot(hash, 0)) }

// The first slot that isn't paused, of those that a key lands on from this attempt on.
pub spec fn Layout.owner_slot(self, hash: u64, attempt: Int) -> Int {
  decreases max_attempts - attempt

  if not 0 <= attempt < max_attempts { return @first_live_slot(0) }
  slot = @home_slot(attempt_hash(hash, attempt))
  if @paused.has(slot) { @owner_slot(hash, attempt + 1) } else { slot }
}

// The first live slot from this one on, or else the slot count.
pub spec fn Layout.first_live_slot(self, slot: Int) -> Int {
  decreases @names.size - slot
  claim slot <= result and (result >= @names.size or @is_live(result))
  claim every lower in slot..result { not @is_live(lower) }
  claim result <= max(slot, @names.size)

  if slot >= @names.size or @is_live(slot) { slot } else { @first_live_slot(slot + 1) }
}

pub spec fn Layout.depends_on(self, hash: u64, slot: Int) -> Bool {
  model.depends_on(@names.size, @vacancies, hash, slot)
}

// Whether a slot is in another layout too, and either has a bucket in both or sends its keys to the
// same slots.
pub spec fn Layout.shares_slot(self, other: Layout, slot: Int) -> Bool {
  survivors = model.survivors_of(@vacancies, slot)
  0 <= slot < min(@names.size, other.names.size)
    and (other.names[slot] is none) == (@names[slot] is none)
    and model.survivors_of(other.vacancies, slot) == survivors
    and if survivors is some(left) {
      made = @names.size - left
      other.names.size == @names.size
        and 0 <= made <= min(@vacancies.size, other.vacancies.size)
        and other.vacancies[..made] == @vacancies[..made]
    }
}

// The slot that an added bucket would take.
pub spec fn Layout.free_slot(self) -> Int { @vacancies.last()?.slot else @names.size }

// Whether this is the vacancy that an added bucket would fill. Past the last slot, it's the one
// that removing that bucket again would make.
pub spec fn Layout.is_next_vacancy(self, vacancy: Vacancy) -> Bool {
  if @vacancies.last() is some(last) { return vacancy == last }
  Vacancy { slot, seat, substitute, survivors } = vacancy
  slot == @names.size and seat == slot and substitute == slot and survivors == slot
}

// Whether this layout is `smaller` with one more bucket. Removing a bucket is the same relation
// backward, which is why adding it again undoes that.
pub spec fn Layout.is_after_adding(self, smaller: Layout, name: Text) -> Bool {
  slot = smaller.free_slot()
  not smaller.uses_name(name)
    and @names.size == max(smaller.names.size, slot + 1)
    and @vacancies == earlier(smaller.vacancies)
    and @paused == smaller.paused
    and 0 <= slot <= smaller.names.size
    and @names[slot] == name
    and every other in 0..smaller.names.size {
      other == slot or @names[other] == smaller.names[other]
    }
}

// Whether this layout is `before` with one more bucket paused. Resuming a bucket is the same
// relation backward.
pub spec fn Layout.is_after_pausing(self, before: Layout, name: Text) -> Bool {
  before.uses_name(name)
    and not before.is_paused(name)
    and @names == before.names
    and @vacancies == before.vacancies
    and @paused.size == before.paused.size + 1
    and every slot: Int {
      @paused.has(slot) == (before.paused.has(slot) or before.name_in(slot) == name)
    }
}

// Whether this layout is `before` with one bucket renamed.
pub spec fn Layout.is_after_renaming(self, before: Layout, name: Text, new_name: Text) -> Bool {
  before.uses_name(name)
    and not before.uses_name(new_name)
    and @names.size == before.names.size
    and @vacancies == before.vacancies
    and @paused == before.paused
    and every slot, item in before.names {
      @names[slot] == if item == name { some(new_name) } else { item }
    }
}

// What a bucket is called after a rename.
pub spec fn renamed(bucket: Text, name: Text, new_name: Text) -> Text {
  if bucket == name { new_name } else { bucket }
}

pub proof fn renaming_can_be_undone(before: Layout, after: Layout, name: Text, new_name: Text) {
  require after.is_after_renaming(before, name, new_name)
  claim before.is_after_renaming(after, new_name, name)
}

pub proof fn renaming_has_one_outcome(
  before: Layout,
  name: Text,
  new_name: Text,
  a: Layout,
  b: Layout,
) {
  require a.is_after_renaming(before, name, new_name), b.is_after_renaming(before, name, new_name)
  claim a == b
}

pub proof fn names_dont_steer_keys(a: Layout, b: Layout, hash: u64, attempt: Int) {
  require a.is_valid(), b.is_valid(), 0 <= attempt <= max_attempts
  require a.names.size == b.names.size, a.vacancies == b.vacancies, a.paused == b.paused
  decreases max_attempts - attempt
  claim a.owner_slot(hash, attempt) == b.owner_slot(hash, attempt)

  if attempt < max_attempts { names_dont_steer_keys(a, b, hash, attempt + 1) }
}

// Where a bucket is added doesn't depend on its name, or on the others' names.
pub proof fn names_dont_steer_additions(
  a: Layout,
  b: Layout,
  a_with: Layout,
  b_with: Layout,
  a_name: Text,
  b_name: Text,
  hash: u64,
) {
  require a.names.size == b.names.size, a.vacancies == b.vacancies, a.paused == b.paused
  require a_with.is_valid(), a_with.is_after_adding(a, a_name)
  require b_with.is_valid(), b_with.is_after_adding(b, b_name)
  claim (a_with.owner(hash) == a_name) == (b_with.owner(hash) == b_name)

  names_dont_steer_keys(a_with, b_with, hash, 0)
}

pub proof fn renaming_keeps_order(
  before: Layout,
  after: Layout,
  name: Text,
  new_name: Text,
  slot_count: Int,
) {
  require after.is_after_renaming(before, name, new_name)
  decreases slot_count
  claim after.live_names(slot_count)
    == before.live_names(slot_count).map(other => renamed(other, name, new_name))

  if slot_count > 0 {
    renaming_keeps_order(before, after, name, new_name, slot_count - 1)
  }
}

pub proof fn added_bucket_is_live(larger: Layout, smaller: Layout, name: Text) {
  require larger.is_valid(), smaller.is_valid(), larger.is_after_adding(smaller, name)
  claim larger.uses_name(name) and not larger.is_paused(name)
  claim larger.filled_count() == smaller.filled_count() + 1
  claim smaller.paused.size < smaller.filled_count() < hashing.max_slots
}

pub proof fn adding_has_one_outcome(smaller: Layout, name: Text, a: Layout, b: Layout) {
  require smaller.is_valid(), a.is_after_adding(smaller, name), b.is_after_adding(smaller, name)
  claim a == b
}

// A first vacancy can't be the highest slot, or that slot could be removed in two ways.
pub proof fn removing_has_one_outcome(larger: Layout, name: Text, a: Layout, b: Layout) {
  require larger.is_valid(), a.is_valid(), b.is_valid()
  require larger.is_after_adding(a, name), larger.is_after_adding(b, name)
  claim a == b

  if a.vacancies.last() is some(last) {
    model.seat_is_taken(larger.names.size, larger.vacancies, last.seat)
  }

  if b.vacancies.last() is some(last) {
    model.seat_is_taken(larger.names.size, larger.vacancies, last.seat)
  }
}

// The paused slots are listed in order, so it doesn't matter what order they were paused in.
pub proof fn paused_slots_are_equal(a: Layout, b: Layout) {
  require a.is_valid(), b.is_valid()
  require every slot: Int { a.paused.has(slot) == b.paused.has(slot) }
  claim a.paused == b.paused
}

// Whether this layout has one more live slot than `smaller`, by an addition or a resume.
pub spec fn Layout.has_one_more(self, smaller: Layout, name: Text) -> Bool {
  @is_after_adding(smaller, name) or smaller.is_after_pausing(self, name)
}

// Each attempt either lands on the extra bucket, which ends the search, or goes as it did before.
pub proof fn only_extra_bucket_takes_keys(
  larger: Layout,
  smaller: Layout,
  name: Text,
  hash: u64,
  attempt: Int,
) {
  require larger.is_valid(), smaller.is_valid(), larger.has_one_more(smaller, name)
  require 0 <= attempt <= max_attempts
  decreases max_attempts - attempt
  claim larger.owner_slot(hash, attempt) == smaller.owner_slot(hash, attempt)
    or larger.name_in(larger.owner_slot(hash, attempt)) == name

  if attempt < max_attempts {
    if larger.names.size > smaller.names.size {
      hashing.new_slot_takes_next_jumps(attempt_hash(hash, attempt), smaller.names.size)
    }

    model.home_is_filled(larger.names.size, larger.vacancies, attempt_hash(hash, attempt))
    model.home_is_filled(smaller.names.size, smaller.vacancies, attempt_hash(hash, attempt))
    only_extra_bucket_takes_keys(larger, smaller, name, hash, attempt + 1)
    spec slot = larger.home_slot(attempt_hash(hash, attempt))
    prove if larger.name_in(slot) == name { not larger.paused.has(slot) }
    prove if larger.name_in(slot) != name {
      smaller.home_slot(attempt_hash(hash, attempt)) == slot
        and smaller.paused.has(slot) == larger.paused.has(slot)
    }
  } else {
    prove every slot: Int {
      if larger.name_in(slot) == name {
        not smaller.is_live(slot)
      } else {
        larger.is_live(slot) == smaller.is_live(slot)
      }
    }
  }
}

// A change moves a key's home just when it's to a slot that the lookup depends on. Otherwise the
// lookup goes on depending on the same slots.
pub proof fn what_moves_a_key(larger: Layout, smaller: Layout, name: Text, hash: u64) {
  spec changed = smaller.free_slot()
  spec moves = larger.home_slot(hash) != smaller.home_slot(hash)

  require larger.is_valid(), smaller.is_valid(), larger.is_after_adding(smaller, name)

  claim moves == larger.depends_on(hash, changed), moves == smaller.depends_on(hash, changed)
  claim if not moves {
    every slot: Int {
      larger.depends_on(hash, slot) == smaller.depends_on(hash, slot)
    }
  }

  spec larger_home = model.home(larger.names.size, larger.vacancies, hash)
  model.home_is_filled(smaller.names.size, smaller.vacancies, hash)
  model.only_home_is_filled(larger.names.size, larger.vacancies, hash, changed)
  if smaller.vacancies.is_empty() { hashing.new_slot_takes_next_jumps(hash, smaller.names.size) }
  prove moves == (larger_home == changed)
}

pub proof fn other_slots_are_shared(larger: Layout, smaller: Layout, name: Text, slot: Int) {
  require larger.is_valid(), smaller.is_valid(), larger.is_after_adding(smaller, name)
  require 0 <= slot < larger.names.size, slot != smaller.free_slot()
  claim larger.shares_slot(smaller, slot), smaller.shares_slot(larger, slot)

  model.survivors_are_in_range(larger.names.size, larger.vacancies, slot)
}
