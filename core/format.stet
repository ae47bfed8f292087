// The bytes of a snapshot, as FORMAT.md describes them. This is only for proofs. The writer
// claims to append these bytes, and the reader claims to get back what they hold.
import crc
import leb128
import ./change { Action }
import ./layout { Layout }
import ./name_runs { SpecRun, runs_from }
import ./slots { Vacancy }

pub spec fn snapshot_bytes(version: Int, layout: Layout, actions: [Action]) -> [u8] {
  sealed(number_for(layout, actions), body_bytes(version, layout, actions))
}

// A snapshot is in format 3 if it has a rename, or else 2 if a bucket is paused in any version.
pub spec fn number_for(layout: Layout, actions: [Action]) -> u8 {
  if actions.any(action => action is :rename(_, _)) { return 3 }
  if layout.paused.size > 0 or actions.any(action => action is :pause(_) | :resume(_)) {
    2
  } else {
    1
  }
}

// Whether a format has this kind of change.
pub spec fn can_hold(number: u8, action: Action) -> Bool {
  match action {
    :add(_) | :remove(_) => true
    :pause(_) | :resume(_) => number >= 2
    :rename(_, _) => number >= 3
  }
}

// Puts the header before a body, and the checksum after it.
pub spec fn sealed(number: u8, body: [u8]) -> [u8] {
  checked = "BKTS".bytes + [number] + body
  sum = crc.crc32_of(0, checked)
  checked + [u8.wrap(sum), u8.wrap(sum >> 8), u8.wrap(sum >> 16), u8.wrap(sum >> 24)]
}

pub spec fn body_bytes(version: Int, layout: Layout, actions: [Action]) -> [u8] {
  number_bytes(version)
    + slots_bytes(layout)
    + runs_bytes(layout.names, 0)
    + (if number_for(layout, actions) >= 2 { paused_bytes(layout.paused) } else { [] })
    + changes_bytes(actions)
}

pub spec fn number_bytes(number: Int) -> [u8] { leb128.encoding(max(number, 0)) }

pub spec fn name_bytes(name: [u8]) -> [u8] { number_bytes(name.size) + name }

pub spec fn slots_bytes(layout: Layout) -> [u8] {
  number_bytes(layout.names.size)
    + number_bytes(layout.vacancies.size)
    + layout.vacancies.flat_map(vacancy_bytes)
}

pub spec fn vacancy_bytes(vacancy: Vacancy) -> [u8] { number_bytes(vacancy.slot) }

// The runs that start at this slot or a later one.
pub spec fn runs_bytes(names: [Text?], slot: Int) -> [u8] {
  runs_from(names, slot).flat_map(run_bytes)
}

pub spec fn run_bytes(run: SpecRun) -> [u8] { name_bytes(run.first) + number_bytes(run.followers) }

pub spec fn paused_bytes(paused: [Int]) -> [u8] {
  number_bytes(paused.size) + paused.flat_map(number_bytes)
}

pub spec fn changes_bytes(actions: [Action]) -> [u8] {
  number_bytes(actions.size) + actions.flat_map(change_bytes)
}

pub spec fn change_bytes(action: Action) -> [u8] {
  kind: u8 = match action {
    :add(_) => '+'
    :remove(_) => '-'
    :pause(_) => 'p'
    :resume(_) => 'r'
    :rename(_, _) => 'n'
  }

  [kind]
    + name_bytes(action.bucket())
    + (if action is :rename(_, new_name) { name_bytes(new_name) } else { [] })
}
