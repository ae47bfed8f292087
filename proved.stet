// This file is only here for its proofs. A rule about several calls is a function that makes them.
part of buckets

// Restoring buckets in reverse order of removal brings back the earlier mapping exactly.
fn remove_then_restore(edit buckets: Buckets, names: [Text]) fails Refusal {
  claim terminates
  claim if succeeds { buckets.current.layout() == (old buckets).current.layout() }
  claim if succeeds {
    every key: List<u8> { buckets.lookup(key) == (old buckets).lookup(key) }
  }

  name = names.first() else return
  buckets.remove(name)

  // allow(deep-input): Nothing calls this function, so it never runs.
  remove_then_restore(edit buckets, names[1..])
  buckets.add(name)
}

// Two values agree if they have the same mapping, whatever their versions and their pasts.
pub spec fn Buckets.agrees_with(self, other: Buckets) -> Bool {
  @current.layout() == other.current.layout()
}

pub proof fn agreeing_buckets_answer_alike(a: Buckets, b: Buckets) {
  require a.agrees_with(b)
  claim every key: List<u8> { a.lookup(key) == b.lookup(key) }
  claim every name: Text { a.has(name) == b.has(name) }
  claim a.count() == b.count() and a.names() == b.names()
}

// If two values agree, they accept the same changes, and still agree afterward.
fn change_both(edit a: Buckets, edit b: Buckets, action: history.Action, name: Str) {
  proved require a.agrees_with(b) and a.version() == b.version()
  claim a.agrees_with(b) and a.version() == b.version()

  spec before = a.current.layout()
  match action {
    :add => {
      a.add(name) catch _ {}
      b.add(name) catch _ {}
      prove a.agrees_with(b) by {
        if a.version() > old a.version() {
          layout.adding_has_one_outcome(before, name, a.current.layout(), b.current.layout())
        }
      }
    }
    :remove => {
      a.remove(name) catch _ {}
      b.remove(name) catch _ {}
      prove a.agrees_with(b) by {
        if a.version() > old a.version() {
          layout.removing_has_one_outcome(before, name, a.current.layout(), b.current.layout())
        }
      }
    }
  }
}
