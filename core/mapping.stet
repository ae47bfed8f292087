// One version of the mapping: the slots, and the name of the bucket in each live one.
import ./hashing { Count, jumps_only_to_new_slot, max_slots }
import ./layout { Layout, are_distinct }
import ./model
import ./slots { Slots, Vacancy }

pub type Refusal =
  | already_live(Text)
  | not_live(Text)
  | no_buckets
  | too_many_buckets
  | out_of_versions

Refusal is Shown {
  fn text(self) -> Text {
    match self {
      :already_live(name) => "there's already a bucket named \"{name}\""
      :not_live(name) => "there's no bucket named \"{name}\""
      :no_buckets => "there has to be at least one bucket"
      :too_many_buckets => "there can't be more than {max_slots.with_commas()} buckets"
      :out_of_versions => "the version number can't go any higher"
    }
  }
}

pub type Mapping {
  pub readonly slots: Slots,
  pub readonly names: List<Text?>,  // Each slot has an item, which is none if it's vacant.
  slot_by_name: Map<Text, Int>,
}
  claim @names.size == @slots.count
  claim every slot, item in @names {
    (item is not none) == model.is_live(@slots.count, @slots.vacancies, slot)
  }
  claim every slot, item in @names {
    if item is some(name) { @slot_by_name.get(name) == slot }
  }
  claim every name, slot in @slot_by_name { 0 <= slot < @names.size and @names[slot] == name }

pub fn Mapping.new(take names: List<Text>) -> Mapping fails Refusal {
  claim succeeds == (1 <= old names.size <= max_slots and (old names).all_distinct(name => name))
  claim if succeeds { result.slots.live_count() == old names.size }
  claim if succeeds {
    every name: Text { result.has(name) == (old names).has(name) }
  }

  if names.is_empty() { fail :no_buckets }
  count = Count.of(names.size) else fail :too_many_buckets
  Mapping.of(Slots.new(count), names.map(name => some(name)))
}

pub fn Mapping.of(take slots: Slots, take names: List<Text?>) -> Mapping fails Refusal {
  require names.size == slots.count
  require every slot, name in names { (name is not none) == slots.is_live(slot) }
  claim succeeds == are_distinct(old names)
  claim if succeeds {
    identical(result.slots, old slots) and result.names == old names
  }

  claim if succeeds {
    every name: Text { result.has(name) == (old names).has(some(name)) }
  }

  var slot_by_name = Map<Text, Int>()
  for slot, item in names {
    invariant every done in 0..slot {
      if names[done] is some(name) { slot_by_name.get(name) == done }
    }

    invariant every name, done in slot_by_name { 0 <= done < slot and names[done] == name }

    name = item else continue
    if slot_by_name.put(name, slot) is not none { fail :already_live(name) }
  }

  Mapping { slots, names, slot_by_name }
}

pub fn Mapping.has(self, name: Str) -> Bool { @slot_by_name.has(name) }

pub fn Mapping.live_names(self) -> List<Text> {
  claim every name: Text { result.has(name) == @has(name) }
  claim result.all_distinct(name => name)
  claim result.size == @slots.live_count()

  proof model.live_slots_add_up(@slots.count, @slots.vacancies)
  @names.filter_map(name => name)
}

pub fn Mapping.owner(self, hash: u64) -> Str {
  claim terminates
  claim never panics
  claim @has(result)
  claim @layout().owner(hash) == result

  proof model.owner_is_live(@slots.count, @slots.vacancies, hash)
  @name_in(@slots.owner(hash))
}

pub fn Mapping.name_in(self, slot: Int) -> Str { @names[slot] else panic("a live slot has a name") }

pub fn Mapping.add(edit self, name: Str) -> Vacancy fails Refusal {
  claim fails == ((old self).has(name) or (old @slots).is_full())
  claim if fails { identical(self, old self) }
  claim if succeeds { @layout().is_after_adding(old @layout(), name) }
  claim if succeeds { (old @layout()).is_next_vacancy(result) }
  claim if succeeds {
    every other: Text { @has(other) == (other == name or (old self).has(other)) }
  }

  if @has(name) { fail :already_live(name) }
  if @slots.is_full() { fail :too_many_buckets }

  if @slots.vacancies.last() is some(last) {
    proof model.seat_is_taken(@slots.count, model.earlier(@slots.vacancies), last.seat)
  }

  vacancy = @slots.add()
  if vacancy.slot == @names.size { @names.push(name) } else { @names[vacancy.slot] = name }
  @slot_by_name[name] = vacancy.slot
  vacancy
}

pub fn Mapping.remove(edit self, name: Str) -> Vacancy fails Refusal {
  claim fails == (not (old self).has(name) or (old @slots).live_count() == 1)
  claim if fails { identical(self, old self) }
  claim if succeeds { (old @layout()).is_after_adding(@layout(), name) }
  claim if succeeds { @layout().is_next_vacancy(result) }
  claim if succeeds {
    every other: Text { @has(other) == (other != name and (old self).has(other)) }
  }

  slot = @slot_by_name.get(name) else fail :not_live(name)
  if @slots.live_count() == 1 { fail :no_buckets }

  vacancy = @slots.remove(slot)
  @names[slot] = none
  @names.truncate(@slots.count)
  @slot_by_name.swap_remove(name)
  vacancy
}

pub spec fn Mapping.layout(self) -> Layout {
  claim result.is_valid()
  claim every name: Text { result.has(name) == @has(name) }

  Layout { names: @names, vacancies: @slots.vacancies }
}

pub proof fn only_one_buckets_keys_differ(larger: Mapping, smaller: Mapping, name: Str, hash: u64) {
  require larger.layout().is_after_adding(smaller.layout(), name)
  claim larger.owner(hash) == smaller.owner(hash) or larger.owner(hash) == name

  jumps_only_to_new_slot(hash, smaller.slots.count)
  model.owner_is_live(larger.slots.count, larger.slots.vacancies, hash)
  model.owner_is_live(smaller.slots.count, smaller.slots.vacancies, hash)
}
