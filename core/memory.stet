// The whole of what a snapshot counts against a `memory_limit`, as NOTES.md gives it. This is only
// for proofs. The reader pays by budget.stet, and claims that its payments come to these sums.

part memory_proofs

import ./change { Action, Change, actions_of }
import ./history { History }
import ./layout { Layout }
import ./slots { Vacancy }

// `layout` is the snapshot's first version, and `actions` lead to its later ones.
pub spec fn fits(layout: Layout, actions: [Action], memory_limit: Int) -> Bool {
  lowest_limit(layout, actions) <= memory_limit
}

// A limit has to cover what the reader keeps, and what a later call of `owners` may add to that.
pub spec fn lowest_limit(layout: Layout, actions: [Action]) -> Int {
  claim result >= for_contents(layout, actions)

  for_contents(layout, actions) + for_owners(layout.names, actions)
}

// What the mapping and its history take.
pub spec fn for_contents(layout: Layout, actions: [Action]) -> Int {
  for_slots(layout.names)
    + for_vacancies(layout.vacancies)
    + for_paused(layout.paused.size)
    + for_changes(actions)
}

pub spec fn for_slots(names: [Text?]) -> Int { names.sum(for_slot) }

pub spec fn for_slot(name: Text?) -> Int { 160 + 2 * counted_size(name?.size else 0) }

pub spec fn for_vacancies(vacancies: [Vacancy]) -> Int { 256 * vacancies.size }

pub spec fn for_paused(paused_count: Int) -> Int { 64 * paused_count }

pub spec fn for_changes(actions: [Action]) -> Int { actions.sum(for_change) }

pub spec fn for_change(action: Action) -> Int {
  1000 + 4 * (counted_size(action.bucket().size) + counted_size(new_name_size(action)))
}

// Each change may start a tenure, which has a copy of any of the names. `for_change` has room for a
// short one, so this is just the rest of the longest.
pub spec fn for_owners(names: [Text?], actions: [Action]) -> Int {
  actions.size * bytes_past_short(longest_name(names, actions))
}

// What one copy of a name counts as. Each byte past the size of a short name counts twice.
pub spec fn counted_size(name_size: Int) -> Int { name_size + bytes_past_short(name_size) }

// A name of up to 255 bytes is short.
pub spec fn bytes_past_short(name_size: Int) -> Int { max(name_size - 255, 0) }

// The size of the longest name in a first version, or in the actions after it.
pub spec fn longest_name(names: [Text?], actions: [Action]) -> Int {
  decreases names.size + actions.size
  claim every name in names { (name?.size else 0) <= result }
  claim every action in actions { longest_name_in(action) <= result }
  claim result == 0
    or (any name in names { (name?.size else 0) == result })
    or any action in actions { longest_name_in(action) == result }
  claim result >= 0

  if actions.last() is some(action) {
    return max(longest_name(names, actions[..actions.size - 1]), longest_name_in(action))
  }

  if names.is_empty() { return 0 }
  max(longest_name(names[..names.size - 1], []), names[names.size - 1]?.size else 0)
}

pub spec fn longest_name_in(action: Action) -> Int {
  max(action.bucket().size, new_name_size(action))
}

spec fn new_name_size(action: Action) -> Int {
  if action is :rename(_, new_name) { new_name.size } else { 0 }
}
