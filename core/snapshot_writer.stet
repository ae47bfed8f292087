// Writes a snapshot. Each function claims to append the bytes that format.stet defines.
part of snapshot

pub fn encode(version: Version, mapping: Mapping, changes: [Change]) -> List<u8> {
  claim result == format.snapshot_bytes(version, mapping.layout(), actions_of(changes))

  number = format_for(mapping, changes)
  var out = copy magic.bytes
  out.push(number)
  leb128.put(edit out, u64(version))
  write_slots(edit out, mapping)
  write_names(edit out, mapping)
  if number >= format_with_pauses { write_paused(edit out, mapping) }
  write_changes(edit out, changes)
  out.put_le32(crc.crc32(0, out))
  out
}

// Clients that only know an early format get it whenever it can say everything.
fn format_for(mapping: Mapping, changes: [Change]) -> FormatNumber {
  claim result == format.number_for(mapping.layout(), actions_of(changes))

  if changes.any(change => change is :renamed(_, _, _, _)) { return format_with_renames }
  has_pauses = not mapping.paused.is_empty()
    or changes.any(change => change is :paused(_, _, _) | :resumed(_, _, _))
  if has_pauses { format_with_pauses } else { first_format }
}

fn write_slots(edit out: List<u8>, mapping: Mapping) {
  claim out == old out + format.slots_bytes(mapping.layout())

  leb128.put(edit out, u64(mapping.slots.count))
  leb128.put(edit out, u64(mapping.slots.vacancies.size))
  spec start = out
  for done, vacancy in mapping.slots.vacancies {
    invariant out == start + mapping.slots.vacancies[..done].flat_map(format.vacancy_bytes)

    proof model.vacancy_follows_from_slot(mapping.slots.count, mapping.slots.vacancies, done)
    leb128.put(edit out, u64(vacancy.slot))
  }
}

fn write_names(edit out: List<u8>, mapping: Mapping) {
  claim out == old out + format.runs_bytes(mapping.names, 0)

  runs = runs_of(mapping.names)
  for done, run in runs {
    invariant out == old out + runs.map(as_spec)[..done].flat_map(format.run_bytes)

    cursor.put_length_prefixed(edit out, run.first)
    leb128.put(edit out, u64(run.followers))
  }
}

fn write_paused(edit out: List<u8>, mapping: Mapping) {
  claim out == old out + format.paused_bytes(mapping.layout().paused)

  paused = mapping.paused_slots()
  leb128.put(edit out, u64(paused.size))
  spec start = out
  for done, slot in paused {
    invariant out == start + paused[..done].flat_map(format.number_bytes)

    leb128.put(edit out, u64(slot))
  }
}

fn write_changes(edit out: List<u8>, changes: [Change]) {
  claim out == old out + format.changes_bytes(actions_of(changes))

  leb128.put(edit out, u64(changes.size))
  spec start = out
  for done, change in changes {
    invariant out == start + actions_of(changes)[..done].flat_map(format.change_bytes)

    write_change(edit out, change.action())
  }
}

inline fn write_change(edit out: List<u8>, action: Action) {
  claim out == old out + format.change_bytes(action)

  out.push(match action {
    :add(_) => '+'
    :remove(_) => '-'
    :pause(_) => 'p'
    :resume(_) => 'r'
    :rename(_, _) => 'n'
  })

  write_name(edit out, action.bucket())
  if action is :rename(_, new_name) { write_name(edit out, new_name) }
}

// A call to `cursor.put_length_prefixed` for each change would slow `snapshot_since` by about 2%.
inline fn write_name(edit out: List<u8>, name: Str) {
  leb128.put(edit out, u64(name.size))
  out.extend(name)
}
