// One version of the mapping: the slots, the name of the bucket in each, and which are paused.
//
// A slot is vacant or filled, and the bucket in a filled slot is live or paused. A key's home is
// the bucket that it lands on first. If that's paused, the key tries again with another hash, until
// it lands on a live one, which is its owner. Its attempts don't depend on what's paused, so the
// order of pauses doesn't matter, and one that has ended leaves no trace.
import ./hashing { Count, attempt_hash, max_attempts, max_slots }
import ./layout { Layout, are_distinct }
import ./model
import ./slots { Slots, Vacancy }

pub type Refusal =
  | already_live(Text)
  | not_live(Text)  // There's no such bucket, not even a paused one.
  | already_paused(Text)
  | not_paused(Text)
  | paused(Text)  // It has to be resumed, and can't be added or removed until then.
  | no_buckets    // None would be left live.
  | too_many_buckets
  | out_of_versions

Refusal is Shown {
  fn text(self) -> Text {
    match self {
      :already_live(name) => "there's already a bucket named \"{name}\""
      :not_live(name) => "there's no bucket named \"{name}\""
      :already_paused(name) => "the bucket named \"{name}\" is already paused"
      :not_paused(name) => "there's no paused bucket named \"{name}\""
      :paused(name) => "the bucket named \"{name}\" is paused, and has to be resumed first"
      :no_buckets => "there has to be at least one bucket"
      :too_many_buckets => "there can't be more than {max_slots.with_commas()} buckets"
      :out_of_versions => "the version number can't go any higher"
    }
  }
}

pub type Mapping {
  pub readonly slots: Slots,
  pub readonly names: List<Text?>,        // Each slot has an item, which is none if it's vacant.
  pub readonly paused: Set<Int> = Set(),  // The slots of the paused buckets.
  slot_by_name: Map<Text, Int>,
}
  claim @names.size == @slots.count
  claim every slot, item in @names {
    (item is not none) == model.is_filled(@slots.count, @slots.vacancies, slot)
  }
  claim every slot, item in @names {
    if item is some(name) { @slot_by_name.get(name) == slot }
  }
  claim every name, slot in @slot_by_name { 0 <= slot < @names.size and @names[slot] == name }
  claim every slot in @paused { 0 <= slot < @names.size and @names[slot] is not none }
  claim @paused.size < @slots.filled_count()

pub fn Mapping.new(take names: List<Text>) -> Mapping fails Refusal {
  claim succeeds == (1 <= old names.size <= max_slots and (old names).all_distinct(name => name))
  claim if succeeds {
    result.live_count() == old names.size and result.paused.is_empty()
  }

  claim if succeeds {
    every name: Text { result.has(name) == (old names).has(name) }
  }

  if names.is_empty() { fail :no_buckets }
  count = Count.of(names.size) else fail :too_many_buckets
  Mapping.of(Slots.new(count), names.map(name => some(name)))
}

pub fn Mapping.of(take slots: Slots, take names: List<Text?>) -> Mapping fails Refusal {
  require names.size == slots.count
  require every slot, name in names { (name is not none) == slots.is_filled(slot) }
  claim succeeds == are_distinct(old names)
  claim if succeeds {
    identical(result.slots, old slots) and result.names == old names and result.paused.is_empty()
  }

  var slot_by_name = Map<Text, Int>()
  for slot, item in names {
    invariant every done in 0..slot {
      if names[done] is some(name) { slot_by_name.get(name) == done }
    }

    invariant every name, done in slot_by_name { 0 <= done < slot and names[done] == name }

    name = item else continue
    if slot_by_name.put(name, slot) is not none { fail :already_live(name) }
  }

  Mapping { slots, names, slot_by_name }
}

// Returns whether a bucket is live.
pub fn Mapping.has(self, name: Str) -> Bool {
  @slot_by_name.get(name) is some(slot) and not @paused.has(slot)
}

pub spec fn Mapping.is_paused(self, name: Str) -> Bool {
  @slot_by_name.get(name) is some(slot) and @paused.has(slot)
}

pub fn Mapping.live_count(self) -> Int { @slots.filled_count() - @paused.size }

pub fn Mapping.live_names(self) -> List<Text> {
  claim every name: Text { result.has(name) == @has(name) }
  claim result.all_distinct(name => name)
  claim result.size == @live_count()
  claim result == @layout().live_names(@names.size)

  proof @live_slots_add_up()
  var live = List<Text>()
  for slot, item in @names {
    invariant live.size == range_list(0, slot).count(done => @layout().is_live(done))
    invariant live == @layout().live_names(slot)
    invariant live.all_distinct(name => name)
    invariant every name: Text {
      live.has(name) == (@has(name) and @slot_by_name[name] < slot)
    }

    if item is some(name) and not @paused.has(slot) { live.push(name) }
  }

  live
}

pub fn Mapping.paused_slots(self) -> List<Int> { @paused.keys().sorted() }

pub fn Mapping.paused_names(self) -> List<Text> {
  claim every name: Text { result.has(name) == @is_paused(name) }
  claim result.all_distinct(name => name)

  @paused_slots().map(slot => copy @name_in(slot))
}

pub fn Mapping.home(self, hash: u64) -> Str {
  claim terminates
  claim never panics
  claim @has(result) or @is_paused(result)
  claim @layout().home(hash) == result

  proof model.home_is_filled(@slots.count, @slots.vacancies, hash)
  @name_in(@slots.home(hash))
}

pub fn Mapping.owner(self, hash: u64) -> Str {
  claim terminates
  claim never panics
  claim @has(result)
  claim @layout().owner(hash) == result

  for attempt in 0..max_attempts {
    invariant @layout().owner_slot(hash, attempt) == @layout().owner_slot(hash, 0)

    proof model.home_is_filled(@slots.count, @slots.vacancies, attempt_hash(hash, attempt))
    slot = @slots.home(attempt_hash(hash, attempt))
    if not @paused.has(slot) { return @name_in(slot) }
  }

  @name_in(@first_live_slot())
}

fn Mapping.first_live_slot(self) -> Int {
  claim result == @layout().first_live_slot(0) and @layout().is_live(result)

  proof @live_slots_add_up()
  for slot, name in @names {
    invariant every lower in 0..slot { not @layout().is_live(lower) }

    if name is not none and not @paused.has(slot) { return slot }
  }

  panic("one bucket always stays live")
}

pub fn Mapping.name_in(self, slot: Int) -> Str { @names[slot] else panic("the slot isn't vacant") }

pub fn Mapping.add(edit self, name: Str) -> Vacancy fails Refusal {
  claim fails == ((old self).has(name) or (old self).is_paused(name) or (old @slots).is_full())
  claim if fails { identical(self, old self) }
  claim if succeeds { @layout().is_after_adding(old @layout(), name) }
  claim if succeeds { (old @layout()).is_next_vacancy(result) }

  if @slot_by_name.get(name) is some(slot) {
    fail if @paused.has(slot) { :paused(name) } else { :already_live(name) }
  }

  if @slots.is_full() { fail :too_many_buckets }

  if @slots.vacancies.last() is some(last) {
    proof model.seat_is_taken(@slots.count, model.earlier(@slots.vacancies), last.seat)
  }

  vacancy = @slots.add()
  if vacancy.slot == @names.size { @names.push(name) } else { @names[vacancy.slot] = name }
  @slot_by_name[name] = vacancy.slot
  vacancy
}

pub fn Mapping.remove(edit self, name: Str) -> Vacancy fails Refusal {
  claim fails == (not (old self).has(name) or (old self).live_count() == 1)
  claim if fails { identical(self, old self) }
  claim if succeeds { (old @layout()).is_after_adding(@layout(), name) }
  claim if succeeds { @layout().is_next_vacancy(result) }

  slot = @slot_by_name.get(name) else fail :not_live(name)
  if @paused.has(slot) { fail :paused(name) }
  if @live_count() == 1 { fail :no_buckets }

  vacancy = @slots.remove(slot)
  @names[slot] = none
  @names.truncate(@slots.count)
  @slot_by_name.swap_remove(name)
  vacancy
}

// Returns the bucket's slot.
pub fn Mapping.pause(edit self, name: Str) -> Int fails Refusal {
  claim fails == (not (old self).has(name) or (old self).live_count() == 1)
  claim if fails { identical(self, old self) }
  claim if succeeds {
    @layout().is_after_pausing(old @layout(), name) and @layout().name_in(result) == name
  }

  slot = @slot_by_name.get(name) else fail :not_live(name)
  if @paused.has(slot) { fail :already_paused(name) }
  if @live_count() == 1 { fail :no_buckets }

  @paused.add(slot)
  slot
}

// Returns the bucket's slot.
pub fn Mapping.resume(edit self, name: Str) -> Int fails Refusal {
  claim fails == not (old self).is_paused(name)
  claim if fails { identical(self, old self) }
  claim if succeeds {
    (old @layout()).is_after_pausing(@layout(), name) and @layout().name_in(result) == name
  }

  slot = @slot_by_name.get(name) else fail :not_paused(name)
  if not @paused.has(slot) { fail :not_paused(name) }

  @paused.swap_remove(slot)
  slot
}

// Returns the bucket's slot.
pub fn Mapping.rename(edit self, name: Str, new_name: Str) -> Int fails Refusal {
  claim fails == (not (old @layout()).uses_name(name) or (old @layout()).uses_name(new_name))
  claim if fails { identical(self, old self) }
  claim if succeeds {
    @layout().is_after_renaming(old @layout(), name, new_name)
      and (old @layout()).name_in(result) == name
  }

  slot = @slot_by_name.get(name) else fail :not_live(name)
  if @slot_by_name.get(new_name) is some(taken) {
    // `:paused` would say to resume that bucket, which wouldn't free its name.
    fail if @paused.has(taken) { :already_paused(new_name) } else { :already_live(new_name) }
  }

  @names[slot] = new_name
  @slot_by_name.swap_remove(name)
  @slot_by_name[new_name] = slot
  slot
}

pub spec fn Mapping.layout(self) -> Layout {
  claim result.is_valid()
  claim every name: Text { result.uses_name(name) == (@has(name) or @is_paused(name)) }
  claim every name: Text { result.is_paused(name) == @is_paused(name) }
  claim every slot: Int { result.paused.has(slot) == @paused.has(slot) }
  claim result.paused.size == @paused.size

  Layout { names: @names, vacancies: @slots.vacancies, paused: @paused_slots() }
}

pub proof fn only_one_buckets_keys_differ(larger: Mapping, smaller: Mapping, name: Str, hash: u64) {
  require larger.layout().has_one_more(smaller.layout(), name)
  claim larger.owner(hash) == smaller.owner(hash) or larger.owner(hash) == name

  layout.only_extra_bucket_takes_keys(larger.layout(), smaller.layout(), name, hash, 0)
}

proof fn Mapping.live_slots_add_up(self) {
  spec slots = range_list(0, @names.size)

  claim slots.count(slot => @layout().is_live(slot)) == @live_count()

  model.paused_slots_add_up(@slots.count, @slots.vacancies, @layout().paused)
  count_same(
    slots,
    slot => @layout().is_live(slot),
    slot => model.is_filled(@slots.count, @slots.vacancies, slot)
      and not @layout().paused.has(slot),
  )
}
