# Notes

## Rules that must always hold
All of these hold with any buckets paused or renamed. A bucket is *live* unless it's paused.

1. Every lookup returns a live bucket, so one bucket always stays live.
2. Removing or pausing a bucket moves only the keys that it held, and adding or resuming one moves
   keys only into it.
3. Restoring buckets in reverse order of removal brings back the earlier mapping exactly. A bucket
   that was renamed meanwhile keeps its new name.
4. A key's owner depends only on the starting buckets, the additions, removals and renames in their
   order, and which buckets are paused now, so a pause that has ended leaves no trace. The key's
   home is the bucket that would own it if none were paused. If that's live, the key is there.
5. A rename changes nothing but the name. The bucket keeps its keys and its place in the lists, is
   still the home of the same keys, and stays live or paused. The freed name has no right to those
   keys, and the next added bucket takes the place that it would have taken anyway.
6. Up to about a million buckets, every live one gets an equal share of the keys, whatever has come
   and gone.
7. No two buckets, live or paused, ever share a name, and `count` and `names` agree with `has`.
8. Each change that's accepted makes the next version. A key's owner in a past version is what a
   lookup returned in that version, even a stand-in, and by the name that it had then. Forgetting
   versions never forgets that a bucket is paused.
9. A client that reads a snapshot gets the same answers as the service that wrote it, and still does
   after both make the same changes.
10. The hashes and the snapshot formats never change, since other clients follow FORMAT.md. A
    snapshot is in the first format that can hold it: 3 if one of its changes is a rename, or else 2
    if a bucket is paused in one of its versions, or else 1.
11. No bytes make `from_snapshot` panic, or get it past its `memory_limit`, as that's counted below.
    Once a snapshot is accepted, no one question about it, nor writing it out again, takes more than
    three times that limit, including what the mapping holds. Until the client makes a change, it
    can read back any snapshot that it writes under the same limit.
12. Every call ends, however many buckets are paused. While at most half are, a lookup takes at most
    a few times as long on average as with none. `owners` takes one lookup, and a few steps for each
    move, for each paused bucket that a move takes the key past, and for each rename of the key's
    owner. A change takes a few steps on average, even with a `forget_before` after each.

## Other rules
- Names are compared byte for byte, and any text is a name, even an empty one.
- These are the reasons that a refused change gives:
  - `already_live` for adding a live bucket, and `paused` for adding or removing a paused one.
  - `not_live` for removing or pausing an unknown bucket, and `already_paused` for a second pause.
  - `not_paused` for resuming a bucket that's live or unknown.
  - `no_buckets` for removing or pausing the only live bucket.
  - `not_live` for renaming an unknown bucket, whatever the new name. Otherwise it's `already_live`
    or `already_paused` for a new name that a live or a paused bucket has, even the bucket itself.
- `forget_before` does nothing for a version that's already forgotten, and refuses a future one. It
  frees memory in batches, so as many forgotten changes as kept ones may still be held.
- A snapshot of just the current mapping doesn't have the names of removed buckets, so a caller that
  means to restore them in order has to keep that list.
- A snapshot's checksum only detects accidents.
- The lowest `memory_limit` that accepts a snapshot is the sum of these, in bytes. A name's *counted
  size* is its size, with each byte past its 255th counted twice.
  - Each slot in the first version counts 160, and twice its name's counted size unless it's vacant.
  - Each vacancy in that version counts 256 more, and each paused bucket 64 more.
  - Each later change counts 1,000, and four times its name's counted size. A rename counts both its
    names.
  - Each change also counts the bytes past the 255th of the snapshot's longest name, since `owners`
    may copy that name for each.
