// This file is only here for its proofs. A rule about several calls is a function that makes them.
part of buckets

// Restoring buckets in reverse order of removal brings back the earlier mapping exactly.
fn remove_then_restore(edit buckets: Buckets, names: [Text]) fails Refusal {
  claim terminates
  claim if succeeds { buckets.current.is_same_as((old buckets).current) }
  claim if succeeds {
    every key: List<u8> { buckets.lookup(key) == (old buckets).lookup(key) }
  }

  name = names.first() else return
  buckets.remove(name)

  // allow(deep-input): Nothing calls this function, so it never runs.
  remove_then_restore(edit buckets, names[1..])
  buckets.add(name)
}
