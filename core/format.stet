// The bytes of a snapshot, as FORMAT.md describes them. This is only for proofs. In snapshot.stet,
// each writer claims to append these bytes, and each reader claims to get back what they hold.
import crc
import leb128
import ./change { Action, Change, actions_of }
import ./history { History }
import ./layout { Layout }
import ./name_runs { SpecRun, runs_from }
import ./slots { Vacancy }

pub spec fn snapshot_bytes(version: Int, layout: Layout, actions: [Action]) -> [u8] {
  sealed(number_for(layout, actions), body_bytes(version, layout, actions))
}

// A snapshot is in format 3 if it has a rename, or else 2 if a bucket is paused in any version.
pub spec fn number_for(layout: Layout, actions: [Action]) -> u8 {
  if actions.any(action => action is :rename(_, _)) { return 3 }
  if layout.paused.size > 0 or actions.any(action => action is :pause(_) | :resume(_)) {
    2
  } else {
    1
  }
}

// Whether a format has this kind of change.
pub spec fn can_hold(number: u8, action: Action) -> Bool {
  match action {
    :add(_) | :remove(_) => true
    :pause(_) | :resume(_) => number >= 2
    :rename(_, _) => number >= 3
  }
}

// Puts the header before a body, and the checksum after it.
pub spec fn sealed(number: u8, body: [u8]) -> [u8] {
  checked = "BKTS".bytes + [number] + body
  sum = crc.crc32_of(0, checked)
  checked + [u8.wrap(sum), u8.wrap(sum >> 8), u8.wrap(sum >> 16), u8.wrap(sum >> 24)]
}

pub spec fn body_bytes(version: Int, layout: Layout, actions: [Action]) -> [u8] {
  number_bytes(version)
    + slots_bytes(layout)
    + runs_bytes(layout.names, 0)
    + (if number_for(layout, actions) >= 2 { paused_bytes(layout.paused) } else { [] })
    + changes_bytes(actions)
}

pub spec fn number_bytes(number: Int) -> [u8] { leb128.encoding(max(number, 0)) }

pub spec fn name_bytes(name: [u8]) -> [u8] { number_bytes(name.size) + name }

pub spec fn slots_bytes(layout: Layout) -> [u8] {
  number_bytes(layout.names.size)
    + number_bytes(layout.vacancies.size)
    + layout.vacancies.flat_map(vacancy_bytes)
}

pub spec fn vacancy_bytes(vacancy: Vacancy) -> [u8] { number_bytes(vacancy.slot) }

// The runs that start at this slot or a later one.
pub spec fn runs_bytes(names: [Text?], slot: Int) -> [u8] {
  runs_from(names, slot).flat_map(run_bytes)
}

pub spec fn run_bytes(run: SpecRun) -> [u8] { name_bytes(run.first) + number_bytes(run.followers) }

pub spec fn paused_bytes(paused: [Int]) -> [u8] {
  number_bytes(paused.size) + paused.flat_map(number_bytes)
}

pub spec fn changes_bytes(actions: [Action]) -> [u8] {
  number_bytes(actions.size) + actions.flat_map(change_bytes)
}

pub spec fn change_bytes(action: Action) -> [u8] {
  kind: u8 = match action {
    :add(_) => '+'
    :remove(_) => '-'
    :pause(_) => 'p'
    :resume(_) => 'r'
    :rename(_, _) => 'n'
  }

  [kind]
    + name_bytes(action.bucket())
    + (if action is :rename(_, new_name) { name_bytes(new_name) } else { [] })
}

pub spec fn fits(layout: Layout, actions: [Action], memory_limit: Int) -> Bool {
  memory_needed(layout, actions) <= memory_limit
}

// Each change may start a tenure, which has a copy of any of the names.
pub spec fn memory_needed(layout: Layout, actions: [Action]) -> Int {
  claim result >= memory_held(layout, actions)

  memory_held(layout, actions) + actions.size * excess(longest_name(layout.names, actions))
}

// What a first version and the changes after it take, whatever snapshot they came from.
pub spec fn memory_held(layout: Layout, actions: [Action]) -> Int {
  vacancies_memory(layout.vacancies)
    + names_memory(layout.names)
    + paused_memory(layout.paused.size)
    + changes_memory(actions)
}

pub spec fn vacancies_memory(vacancies: [Vacancy]) -> Int { 256 * vacancies.size }

pub spec fn names_memory(names: [Text?]) -> Int { names.sum(slot_memory) }

pub spec fn slot_memory(name: Text?) -> Int { 160 + 2 * weight(name?.size else 0) }

pub spec fn paused_memory(paused_count: Int) -> Int { 64 * paused_count }

pub spec fn changes_memory(actions: [Action]) -> Int { actions.sum(change_memory) }

pub spec fn change_memory(action: Action) -> Int {
  new_name_size = if action is :rename(_, new_name) { new_name.size } else { 0 }
  1000 + 4 * (weight(action.bucket().size) + weight(new_name_size))
}

// Each byte of a name past its 255th counts twice.
pub spec fn weight(name_size: Int) -> Int { name_size + excess(name_size) }

pub spec fn excess(name_size: Int) -> Int { max(name_size - 255, 0) }

// The size of the longest name in a first version, or in the actions after it.
pub spec fn longest_name(names: [Text?], actions: [Action]) -> Int {
  decreases names.size + actions.size
  claim every name in names { (name?.size else 0) <= result }
  claim every action in actions { longest_name_in(action) <= result }
  claim result == 0
    or (any name in names { (name?.size else 0) == result })
    or any action in actions { longest_name_in(action) == result }
  claim result >= 0

  if actions.last() is some(action) {
    return max(longest_name(names, actions[..actions.size - 1]), longest_name_in(action))
  }

  if names.is_empty() { return 0 }
  max(longest_name(names[..names.size - 1], []), names[names.size - 1]?.size else 0)
}

pub spec fn longest_name_in(action: Action) -> Int {
  max(action.bucket().size, if action is :rename(_, new_name) { new_name.size } else { 0 })
}

// A snapshot that leaves out the first versions of a history needs no higher limit.
pub proof fn less_history_needs_less(past: History, skipped: Int) {
  spec (layout, actions) = (past.layouts[skipped], actions_of(past.changes[skipped..]))

  require 0 <= skipped <= past.changes.size

  claim memory_needed(layout, actions) <= memory_needed(past.layouts[0], actions_of(past.changes))

  less_history_holds_less(past, skipped)
  no_name_is_longer(past, skipped)
}

// Each name in a later version was in the first one, or came with a change.
pub proof fn no_name_is_longer(past: History, at: Int) {
  require 0 <= at <= past.changes.size
  decreases at
  claim every name in past.layouts[at].names {
    (name?.size else 0) <= longest_name(past.layouts[0].names, actions_of(past.changes))
  }

  if at > 0 {
    no_name_is_longer(past, at - 1)
    prove past.changes[at - 1].turns(past.layouts[at - 1], past.layouts[at])
    prove longest_name_in(actions_of(past.changes)[at - 1])
      <= longest_name(past.layouts[0].names, actions_of(past.changes))
  }
}

proof fn less_history_holds_less(past: History, skipped: Int) {
  require 0 <= skipped <= past.changes.size
  decreases skipped
  claim memory_held(past.layouts[skipped], actions_of(past.changes[skipped..]))
    <= memory_held(past.layouts[0], actions_of(past.changes))

  if skipped > 0 {
    less_history_holds_less(past, skipped - 1)
    change_pays_for_itself(
      past.layouts[skipped - 1],
      past.changes[skipped - 1],
      past.layouts[skipped],
    )
  }
}

proof fn change_pays_for_itself(before: Layout, change: Change, after: Layout) {
  require before.is_valid(), after.is_valid(), change.turns(before, after)
  claim memory_held(after, []) <= memory_held(before, [change.action()])

  match change {
    :added(_, _, _) => one_slot_differs(before.names, after.names, before.free_slot())
    :removed(_, _, _) => one_slot_differs(after.names, before.names, after.free_slot())
    :renamed(slot, _, _, _) => one_slot_differs(before.names, after.names, slot)
    :paused(_, _, _) | :resumed(_, _, _) => {}
  }
}

// The slot may be one past the end of `a`.
proof fn one_slot_differs(a: [Text?], b: [Text?], slot: Int) {
  require 0 <= slot <= a.size, b.size == max(a.size, slot + 1)
  require every other in 0..a.size { other == slot or a[other] == b[other] }
  claim names_memory(b) - slot_memory(b[slot])
    == names_memory(a) - if slot < a.size { slot_memory(a[slot]) } else { 0 }
}
