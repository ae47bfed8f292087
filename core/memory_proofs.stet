// Why a limit that accepts a snapshot also covers what its reader can make of it. This is only for
// proofs.
part of memory

// A snapshot that leaves out the first versions of a history needs no higher limit.
pub proof fn less_history_needs_less(past: History, skipped: Int) {
  spec (layout, actions) = (past.layouts[skipped], actions_of(past.changes[skipped..]))

  require 0 <= skipped <= past.changes.size

  claim lowest_limit(layout, actions) <= lowest_limit(past.layouts[0], actions_of(past.changes))

  less_history_holds_less(past, skipped)
  no_name_is_longer(past, skipped)
}

// Each name in a later version was in the first one, or came with a change.
pub proof fn no_name_is_longer(past: History, at: Int) {
  require 0 <= at <= past.changes.size
  decreases at
  claim every name in past.layouts[at].names {
    (name?.size else 0) <= longest_name(past.layouts[0].names, actions_of(past.changes))
  }

  if at > 0 {
    no_name_is_longer(past, at - 1)
    prove past.changes[at - 1].turns(past.layouts[at - 1], past.layouts[at])
    prove longest_name_in(actions_of(past.changes)[at - 1])
      <= longest_name(past.layouts[0].names, actions_of(past.changes))
  }
}

proof fn less_history_holds_less(past: History, skipped: Int) {
  require 0 <= skipped <= past.changes.size
  decreases skipped
  claim for_contents(past.layouts[skipped], actions_of(past.changes[skipped..]))
    <= for_contents(past.layouts[0], actions_of(past.changes))

  if skipped > 0 {
    less_history_holds_less(past, skipped - 1)
    change_pays_for_itself(
      past.layouts[skipped - 1],
      past.changes[skipped - 1],
      past.layouts[skipped],
    )
  }
}

proof fn change_pays_for_itself(before: Layout, change: Change, after: Layout) {
  require before.is_valid(), after.is_valid(), change.turns(before, after)
  claim for_contents(after, []) <= for_contents(before, [change.action()])

  match change {
    :added(_, _, _) => one_slot_differs(before.names, after.names, before.free_slot())
    :removed(_, _, _) => one_slot_differs(after.names, before.names, after.free_slot())
    :renamed(slot, _, _, _) => one_slot_differs(before.names, after.names, slot)
    :paused(_, _, _) | :resumed(_, _, _) => {}
  }
}

// The slot may be one past the end of `a`.
proof fn one_slot_differs(a: [Text?], b: [Text?], slot: Int) {
  require 0 <= slot <= a.size, b.size == max(a.size, slot + 1)
  require every other in 0..a.size { other == slot or a[other] == b[other] }
  claim for_slots(b) - for_slot(b[slot])
    == for_slots(a) - if slot < a.size { for_slot(a[slot]) } else { 0 }
}
