// One version of the mapping: the slots, and the name of the bucket in each live one.
import ./hashing { Count, max_slots }
import ./slots { Slots, Vacancy }

pub type Refusal =
  | already_live(Text)
  | not_live(Text)
  | no_buckets
  | too_many_buckets
  | out_of_versions

Refusal is Shown {
  fn text(self) -> Text {
    match self {
      :already_live(name) => "there's already a bucket named \"{name}\""
      :not_live(name) => "there's no bucket named \"{name}\""
      :no_buckets => "there has to be at least one bucket"
      :too_many_buckets => "there can't be more than {max_slots.with_commas()} buckets"
      :out_of_versions => "the version number can't go any higher"
    }
  }
}

pub type Mapping {
  pub readonly slots: Slots,
  pub readonly names: List<Text?>,  // Each slot has an item, which is none if it's vacant.
  slot_by_name: Map<Text, Int>,
}

pub fn Mapping.new(take names: List<Text>) -> Mapping fails Refusal {
  if names.is_empty() { fail :no_buckets }
  count = Count.of(names.size) else fail :too_many_buckets
  Mapping.of(Slots.new(count), names.map(name => some(name)))
}

pub fn Mapping.of(take slots: Slots, take names: List<Text?>) -> Mapping fails Refusal {
  require names.size == slots.count
  require every slot, name in names { (name is not none) == slots.is_live(slot) }

  var slot_by_name = Map<Text, Int>()
  for slot, item in names {
    name = item else continue
    if slot_by_name.put(name, slot) is not none { fail :already_live(name) }
  }

  Mapping { slots, names, slot_by_name }
}

pub fn Mapping.has(self, name: Str) -> Bool { @slot_by_name.has(name) }

pub fn Mapping.owner(self, hash: u64) -> Str { @name_in(@slots.owner(hash)) }

pub fn Mapping.name_in(self, slot: Int) -> Str { @names[slot] else panic("a live slot has a name") }

pub fn Mapping.add(edit self, name: Str) -> Vacancy fails Refusal {
  if @has(name) { fail :already_live(name) }
  if @slots.is_full() { fail :too_many_buckets }

  vacancy = @slots.add()
  if vacancy.slot == @names.size { @names.push(name) } else { @names[vacancy.slot] = name }
  @slot_by_name[name] = vacancy.slot
  vacancy
}

pub fn Mapping.remove(edit self, name: Str) -> Vacancy fails Refusal {
  slot = @slot_by_name.get(name) else fail :not_live(name)
  if @slots.live_count() == 1 { fail :no_buckets }

  vacancy = @slots.remove(slot)
  @names[slot] = none
  @names.truncate(@slots.count)
  @slot_by_name.swap_remove(name)
  vacancy
}
