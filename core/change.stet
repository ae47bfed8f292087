// A change has two shapes. An Action is what's asked for, by a caller or by a snapshot. A Change is
// what the history keeps once that's been done.
import ./hashing { Count, max_slots }
import ./layout { Layout }
import ./slots { Vacancy }

// The names are borrowed, so an action costs nothing to make or to pass on.
pub type Action =
  | add(name: Str)
  | remove(name: Str)
  | pause(name: Str)
  | resume(name: Str)
  | rename(name: Str, new_name: Str)

// An action that was done, with the vacancy that it filled or made, or else its bucket's slot. It
// doesn't hold an Action, since each change would then take the room for two names and a vacancy.
pub type Change =
  | added(vacancy: Vacancy, name: Text, slots_before: Count)
  | removed(vacancy: Vacancy, name: Text, slots_before: Count)
  | paused(slot: Int, name: Text, slots_before: Count)
  | resumed(slot: Int, name: Text, slots_before: Count)
  | renamed(slot: Int, name: Text, new_name: Text, slots_before: Count)

// Returns the name that the bucket is added with, or else the one that it has beforehand.
pub fn Action.bucket(self) -> Str {
  match self {
    :add(name) | :remove(name) | :pause(name) | :resume(name) | :rename(name, _) => name
  }
}

pub fn Change.action(self) -> Action {
  match self {
    :added(_, name, _) => :add(name)
    :removed(_, name, _) => :remove(name)
    :paused(_, name, _) => :pause(name)
    :resumed(_, name, _) => :resume(name)
    :renamed(_, name, new_name, _) => :rename(name, new_name)
  }
}

// Returns how many slots there were before the change, including the vacant ones.
pub fn Change.slots_before(self) -> Count {
  match self {
    :added(_, _, count) | :removed(_, _, count) => count
    :paused(_, _, count) | :resumed(_, _, count) | :renamed(_, _, _, count) => count
  }
}

// The rest is only for proofs.

pub spec fn actions_of(changes: [Change]) -> [Action] { changes.map(change => change.action()) }

// The action that undoes this one, if it's the next to be done.
pub spec fn Action.opposite(self) -> Action {
  match self {
    :add(name) => :remove(name)
    :remove(name) => :add(name)
    :pause(name) => :resume(name)
    :resume(name) => :pause(name)
    :rename(name, new_name) => :rename(new_name, name)
  }
}

// Whether a mapping with this layout accepts the action.
pub spec fn Action.is_allowed_in(self, before: Layout) -> Bool {
  match self {
    :add(name) => not before.uses_name(name) and before.filled_count() < max_slots
    :remove(name) | :pause(name) => before.uses_name(name)
      and not before.is_paused(name)
      and before.filled_count() - before.paused.size > 1
    :resume(name) => before.is_paused(name)
    :rename(name, new_name) => before.uses_name(name) and not before.uses_name(new_name)
  }
}

// Whether this action takes one layout to the other.
pub spec fn Action.leads(self, before: Layout, after: Layout) -> Bool {
  before.is_valid() and after.is_valid() and match self {
    :add(name) => after.is_after_adding(before, name)
    :remove(name) => before.is_after_adding(after, name)
    :pause(name) => after.is_after_pausing(before, name)
    :resume(name) => before.is_after_pausing(after, name)
    :rename(name, new_name) => after.is_after_renaming(before, name, new_name)
  }
}

// Whether this change turns one layout into the other, at the vacancy or the slot that it gives.
pub spec fn Change.turns(self, before: Layout, after: Layout) -> Bool {
  @slots_before() == before.names.size and match self {
    :added(vacancy, name, _) =>
      after.is_after_adding(before, name) and before.is_next_vacancy(vacancy)
    :removed(vacancy, name, _) =>
      before.is_after_adding(after, name) and after.is_next_vacancy(vacancy)
    :paused(slot, name, _) => after.is_after_pausing(before, name) and before.name_in(slot) == name
    :resumed(slot, name, _) => before.is_after_pausing(after, name) and before.name_in(slot) == name
    :renamed(slot, name, new_name, _) =>
      after.is_after_renaming(before, name, new_name) and before.name_in(slot) == name
  }
}

pub proof fn action_has_one_outcome(action: Action, before: Layout, a: Layout, b: Layout) {
  require action.leads(before, a), action.leads(before, b)
  claim a == b

  match action {
    :add(name) => layout.adding_has_one_outcome(before, name, a, b)
    :remove(name) => layout.removing_has_one_outcome(before, name, a, b)
    :pause(_) | :resume(_) => layout.paused_slots_are_equal(a, b)
    :rename(name, new_name) => layout.renaming_has_one_outcome(before, name, new_name, a, b)
  }
}

pub proof fn action_with_an_outcome_is_allowed(action: Action, before: Layout, after: Layout) {
  require action.leads(before, after)
  claim action.is_allowed_in(before)
}

pub proof fn action_can_be_undone(action: Action, before: Layout, after: Layout) {
  require action.leads(before, after)
  claim action.opposite().leads(after, before), action.opposite().is_allowed_in(after)
}
