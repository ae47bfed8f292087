// Reads a snapshot, which may be hostile. Most functions here make two claims. One is that they pay
// the budget for what they store, whatever the bytes are. The other is that they get back what
// format.stet says was written, unless that's over the budget.
part of snapshot

// The mapping of one version, and the actions that lead to the later ones.
pub data Contents { version: Version, mapping: Mapping, actions: List<Action> }

// Whether this is what was written.
pub spec fn Contents.are(self, version: Int, layout: Layout, actions: [Action]) -> Bool {
  @version == version and @mapping.layout() == layout and @actions == actions
}

pub fn decode(snapshot: [u8], memory_limit: Size) -> Contents fails SnapshotError {
  claim if succeeds {
    memory.fits(result.mapping.layout(), result.actions, memory_limit)
  }

  claim every version: Version, layout: Layout, actions: List<Action> {
    if layout.is_valid() and snapshot == format.snapshot_bytes(version, layout, actions) {
      if memory.fits(layout, actions, memory_limit) {
        succeeds and result.are(version, layout, actions)
      } else {
        fails :over_memory_limit(_)
      }
    }
  }

  (number, body) = unseal(snapshot)
  var input = cursor.new(body)
  read_contents(edit input, number, memory_limit) catch cursor.Error(e) {
    fail SnapshotError.malformed("{e}")
  }
}

// Checks the header and the checksum. It returns the format's number, and the body.
fn unseal(snapshot: [u8]) -> (FormatNumber, [u8]) fails SnapshotError {
  // It accepts just the bytes that have the right header and checksum.
  claim if succeeds { snapshot == format.sealed(result.0, result.1) }
  claim every written: FormatNumber, body: List<u8> {
    if snapshot == format.sealed(written, body) {
      succeeds and result.0 == written and result.1 == body
    }
  }

  if not snapshot.starts_with(magic) { fail :not_a_snapshot }
  byte = snapshot.get(magic.size) else fail :damaged
  number = FormatNumber.of(byte) else fail :unknown_format(byte)

  end = snapshot.size - checksum_size
  if end <= magic.size or snapshot.le32(end) != crc.crc32(0, snapshot[..end]) { fail :damaged }
  (number, snapshot[magic.size + 1..end])
}

fn read_contents(edit input: Cursor, number: FormatNumber, memory_limit: Size) -> Contents {
  claim if succeeds {
    memory.fits(result.mapping.layout(), result.actions, memory_limit)
  }

  claim every version: Version, layout: Layout, actions: List<Action> {
    if layout.is_valid()
        and number == format.number_for(layout, actions)
        and old input.rest == format.body_bytes(version, layout, actions) {
      if memory.fits(layout, actions, memory_limit) {
        succeeds and result.are(version, layout, actions)
      } else {
        fails SnapshotError.over_memory_limit(_)
      }
    }
  }

  version = Int.of(input.varint()) else fail malformed("the version is too high")
  var budget = Budget.new(memory_limit)
  slots = read_slots(edit input, edit budget)
  names = read_names(edit input, slots, edit budget)
  var mapping = Mapping.of(slots, names) catch refusal { fail refused(refusal) }
  if number >= format_with_pauses { read_paused(edit input, edit mapping, edit budget) }
  actions = read_changes(edit input, number, edit budget)
  if not input.is_at_end() { fail malformed("there are bytes left over") }
  budget.pay_for_owners(mapping.names, actions)
  Contents { version, mapping, actions }
}

fn read_slots(edit input: Cursor, edit budget: Budget) -> Slots {
  claim if succeeds {
    budget.left == old budget.left - memory.for_vacancies(result.vacancies)
  }

  claim every layout: Layout {
    if layout.is_valid() and (old input.rest).starts_with(format.slots_bytes(layout)) {
      if memory.for_vacancies(layout.vacancies) <= old budget.left {
        succeeds
          and result.count == layout.names.size
          and result.vacancies == layout.vacancies
          and old input.rest == format.slots_bytes(layout) + input.rest
      } else {
        fails SnapshotError.over_memory_limit(_)
      }
    }
  }

  count = Count.of(input.varint_size()) else fail malformed("the slot count is out of range")
  var slots = Slots.new(count)
  vacancy_count = input.varint_size()
  for done in 0..vacancy_count {
    invariant budget.left == old budget.left - memory.for_vacancies(slots.vacancies)
    invariant every layout: Layout {
      if layout.is_valid() and (old input.rest).starts_with(format.slots_bytes(layout)) {
        slots.count == layout.names.size
          and vacancy_count == layout.vacancies.size
          and slots.vacancies == layout.vacancies[..done]
          and old input.rest
            == format.number_bytes(slots.count)
              + format.number_bytes(vacancy_count)
              + layout.vacancies[..done].flat_map(format.vacancy_bytes)
              + input.rest
      }
    }

    prove every layout: Layout {
      if layout.is_valid() and (old input.rest).starts_with(format.slots_bytes(layout)) {
        slots.can_record(layout.vacancies[done])
          and input.rest.starts_with(format.vacancy_bytes(layout.vacancies[done]))
      }
    } by {
      model.vacancy_follows_from_slot(layout.names.size, layout.vacancies, done)
    }

    budget.pay_for_vacancy()
    read_vacancy(edit input, edit slots)
  }

  slots
}

fn read_vacancy(edit input: Cursor, edit slots: Slots) {
  claim if succeeds { slots.vacancies.size == old slots.vacancies.size + 1 }
  claim every vacancy: Vacancy {
    if (old slots).can_record(vacancy)
        and (old input.rest).starts_with(format.vacancy_bytes(vacancy)) {
      succeeds
        and slots.count == old slots.count
        and slots.vacancies == old slots.vacancies + [vacancy]
        and old input.rest == format.vacancy_bytes(vacancy) + input.rest
    }
  }

  slot = input.varint_size()
  if not slots.is_filled(slot) { fail malformed("slot {slot} isn't there to remove") }
  if slots.filled_count() == 1 { fail malformed("every slot is vacant") }
  count = slots.count
  _ = slots.remove(slot)

  // A reader that kept this as a vacancy would send keys to other buckets than we do.
  if slots.count != count { fail malformed("the first vacancy is the highest slot") }
}

fn read_names(edit input: Cursor, slots: Slots, edit budget: Budget) -> List<Text?> {
  claim if succeeds { budget.left == old budget.left - memory.for_slots(result) }
  claim every layout: Layout {
    if are_names_next(old input.rest, slots, layout) {
      if memory.for_slots(layout.names) <= old budget.left {
        succeeds
          and result == layout.names
          and old input.rest == format.runs_bytes(layout.names, 0) + input.rest
      } else {
        fails SnapshotError.over_memory_limit(_)
      }
    }
  }

  var names = List<Text?>(), counter = Counter.new([]), followers = 0
  for slot in 0..slots.count {
    invariant names.size == slot

    // Whatever the bytes are, each name that's stored has been paid for.
    invariant budget.left == old budget.left - memory.for_slots(names)
    invariant every layout: Layout {
      if are_names_next(old input.rest, slots, layout) {
        names == layout.names[..slot]
          and counter.name == name_of(layout.names, slot - 1)
          and followers
            == (if has_run_before(layout.names, slot) {
              followers_from(layout.names, slot)
            } else {
              0
            })
          and input.rest
            == format.runs_bytes(layout.names, slot)
              + (old input.rest)[format.runs_bytes(layout.names, 0).size..]
      }
    }

    is_filled = slots.is_filled(slot)
    prove every layout: Layout {
      if are_names_next(old input.rest, slots, layout) {
        is_filled == (layout.names[slot] is not none)
          and starts_run(layout.names, slot) == (followers == 0 and is_filled)
          and memory.for_slots(layout.names[..slot + 1]) <= memory.for_slots(layout.names)
      }
    }

    if followers > 0 {
      counter.count_up()
      followers -= 1
    } else if is_filled {
      prove every layout: Layout {
        if are_names_next(old input.rest, slots, layout) {
          format.runs_bytes(layout.names, slot)
              == format.run_bytes(run_at(layout.names, slot))
                + format.runs_bytes(layout.names, slot + 1)
            and input.rest.starts_with(format.run_bytes(run_at(layout.names, slot)))
        }
      }

      (first, run_followers) = read_run(edit input)

      // The counter copies the name before its slot is paid for below. A huge name has to be
      // refused first, or that copy alone could be far over the limit.
      budget.check_room_for(first.size)
      (counter, followers) = (Counter.new(first), run_followers)
    }

    prove every layout: Layout {
      if are_names_next(old input.rest, slots, layout) {
        counter.name == name_of(layout.names, slot)
      }
    }

    if is_filled { budget.pay_for_filled_slot(counter.name) } else { budget.pay_for_vacant_slot() }
    names.push(if is_filled { text_of(counter.name) } else { none })
  }

  if followers > 0 { fail malformed("there are more names than slots") }
  names
}

// Whether the names of a layout with these slots come next in the input.
spec fn are_names_next(input: [u8], slots: Slots, layout: Layout) -> Bool {
  layout.is_valid()
    and layout.names.size == slots.count
    and layout.vacancies == slots.vacancies
    and input.starts_with(format.runs_bytes(layout.names, 0))
}

fn read_run(edit input: Cursor) -> ([u8], Size) {
  claim every run: SpecRun {
    if run.followers >= 0
        and run.followers <= max_slots
        and (old input.rest).starts_with(format.run_bytes(run)) {
      succeeds
        and result.0 == run.first
        and result.1 == run.followers
        and old input.rest == format.run_bytes(run) + input.rest
    }
  }

  first = input.length_prefixed()
  (first, input.varint_size())
}

fn read_paused(edit input: Cursor, edit mapping: Mapping, edit budget: Budget) {
  spec unpaused = (old mapping).layout()

  proved require mapping.paused.is_empty()
  claim mapping.names == unpaused.names and mapping.slots.vacancies == unpaused.vacancies
  claim if succeeds {
    budget.left == old budget.left - memory.for_paused(mapping.paused.size)
  }

  claim every layout: Layout {
    if are_pauses_next(old input.rest, unpaused, layout) {
      if memory.for_paused(layout.paused.size) <= old budget.left {
        succeeds
          and mapping.layout() == layout
          and old input.rest == format.paused_bytes(layout.paused) + input.rest
      } else {
        fails SnapshotError.over_memory_limit(_)
      }
    }
  }

  count = input.varint_size()
  for done in 0..count {
    invariant mapping.names == unpaused.names and mapping.slots.vacancies == unpaused.vacancies
    invariant mapping.paused.size == done
      and budget.left == old budget.left - memory.for_paused(done)
    invariant every layout: Layout {
      if are_pauses_next(old input.rest, unpaused, layout) {
        count == layout.paused.size
          and (every slot: Int { mapping.paused.has(slot) == layout.paused[..done].has(slot) })
          and old input.rest
            == format.number_bytes(count)
              + layout.paused[..done].flat_map(format.number_bytes)
              + input.rest
      }
    }

    prove every layout: Layout {
      if are_pauses_next(old input.rest, unpaused, layout) {
        mapping.layout().is_live(layout.paused[done])
          and mapping.live_count() > 1
          and input.rest.starts_with(format.number_bytes(layout.paused[done]))
      }
    }

    budget.pay_for_paused_bucket()
    read_pause(edit input, edit mapping)
  }

  prove every written: Layout {
    if are_pauses_next(old input.rest, unpaused, written) {
      mapping.layout().paused == written.paused
    }
  } by {
    layout.paused_slots_are_equal(mapping.layout(), written)
  }
}

// Whether the paused slots of a layout that's otherwise `unpaused` come next in the input.
spec fn are_pauses_next(input: [u8], unpaused: Layout, layout: Layout) -> Bool {
  layout.is_valid()
    and layout.names == unpaused.names
    and layout.vacancies == unpaused.vacancies
    and input.starts_with(format.paused_bytes(layout.paused))
}

fn read_pause(edit input: Cursor, edit mapping: Mapping) {
  claim mapping.names == old mapping.names
    and mapping.slots.vacancies == old mapping.slots.vacancies
  claim if succeeds { mapping.paused.size == old mapping.paused.size + 1 }
  claim every slot: Int {
    if (old mapping).layout().is_live(slot)
        and (old mapping).live_count() > 1
        and (old input.rest).starts_with(format.number_bytes(slot)) {
      succeeds
        and (every other: Int {
          mapping.paused.has(other) == (other == slot or (old mapping.paused).has(other))
        })
        and old input.rest == format.number_bytes(slot) + input.rest
    }
  }

  slot = input.varint_size()
  if not mapping.slots.is_filled(slot) { fail malformed("slot {slot} isn't there to pause") }
  _ = mapping.pause(copy mapping.name_in(slot)) catch refusal { fail refused(refusal) }
}

fn read_changes(edit input: Cursor, number: FormatNumber, edit budget: Budget) -> List<Action> {
  claim if succeeds { budget.left == old budget.left - memory.for_changes(result) }

  claim every written: List<Action> {
    if are_changes_next(old input.rest, number, written) {
      if memory.for_changes(written) <= old budget.left {
        succeeds
          and result == written
          and old input.rest == format.changes_bytes(written) + input.rest
      } else {
        fails SnapshotError.over_memory_limit(_)
      }
    }
  }

  count = input.varint_size()
  var actions = List<Action>()
  for done in 0..count {
    invariant every written: List<Action> {
      if are_changes_next(old input.rest, number, written) {
        count == written.size
          and actions == written[..done]
          and old input.rest
            == format.number_bytes(count)
              + written[..done].flat_map(format.change_bytes)
              + input.rest
      }
    }

    prove every written: List<Action> {
      if are_changes_next(old input.rest, number, written) {
        input.rest.starts_with(format.change_bytes(written[done]))
          and memory.for_changes(written[..done]) + memory.for_change(written[done])
            <= memory.for_changes(written)
      }
    }

    actions.push(read_change(edit input, number, edit budget))
  }

  actions
}

// Whether these changes come next in the input, whose format can hold them.
spec fn are_changes_next(input: [u8], number: u8, written: [Action]) -> Bool {
  input.starts_with(format.changes_bytes(written))
    and every action in written { format.can_hold(number, action) }
}

fn read_change(edit input: Cursor, number: FormatNumber, edit budget: Budget) -> Action {
  claim if succeeds { budget.left == old budget.left - memory.for_change(result) }

  claim every action: Action {
    if (old input.rest).starts_with(format.change_bytes(action))
        and format.can_hold(number, action) {
      if memory.for_change(action) <= old budget.left {
        succeeds and result == action and old input.rest == format.change_bytes(action) + input.rest
      } else {
        fails SnapshotError.over_memory_limit(_)
      }
    }
  }

  budget.pay_for_change()
  match input.u8() {
    '+' => :add(read_changed_name(edit input, edit budget))
    '-' => :remove(read_changed_name(edit input, edit budget))
    'p' if number >= format_with_pauses => :pause(read_changed_name(edit input, edit budget))
    'r' if number >= format_with_pauses => :resume(read_changed_name(edit input, edit budget))
    'n' if number >= format_with_renames => {
      name = read_changed_name(edit input, edit budget)
      :rename(name, read_changed_name(edit input, edit budget))
    }
    else => fail malformed("a change is of an unknown kind")
  }
}

fn read_changed_name(edit input: Cursor, edit budget: Budget) -> Str {
  name = input.length_prefixed()
  budget.pay_for_changed_name(name)
  text_of(name)
}

fn text_of(name: [u8]) -> Str { name.utf8() else fail malformed("a name isn't UTF-8") }

fn malformed(take reason: Text) -> SnapshotError { :malformed(reason) }

// A snapshot is malformed if it asks for what a mapping refuses. The reason may quote a huge name,
// and `"{refusal}"` would make one more copy of that than the memory limit has room for.
pub fn refused(refusal: Refusal) -> SnapshotError { :malformed(refusal.text()) }
