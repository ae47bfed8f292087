# Notes

## Open questions
None.

## Rules that must always hold
All of these hold with any buckets paused or renamed.

1. Every lookup returns a live bucket, so one bucket always stays live. A paused bucket isn't live.
2. Removing or pausing a bucket moves only the keys that it held.
3. Adding or resuming a bucket moves keys only into it.
4. Restoring buckets in reverse order of removal brings back the earlier mapping exactly. A bucket
   that was renamed meanwhile keeps its new name.
5. Up to about a million buckets, every live one gets an equal share of the keys, whatever has come
   and gone.
6. A client that reads a snapshot gets the same answers as the service that wrote it, and still does
   after both make the same changes.
7. A key's owner in a past version is what a lookup returned in that version, even a stand-in, and
   by the name that it had then.
8. `count` and `names` agree with `has`, and each change that's accepted makes the next version.
9. No bytes make `from_snapshot` panic, or get it past its `memory_limit`, as that's counted below.
10. The hashes and the snapshot formats never change, since other clients follow FORMAT.md. A
    snapshot is in the first format that can hold it: 3 if one of its changes is a rename, or else 2
    if a bucket is paused in one of its versions, or else 1.
11. `owners` takes one lookup, and a few steps for each move, for each paused bucket that a move
    takes the key past, and for each rename of the key's owner. A change takes a few steps on
    average, even with a `forget_before` after each.
12. A pause that has ended leaves no trace on the mapping. A key's owner depends only on the
    starting buckets, the additions, removals and renames in their order, and which buckets are
    paused now.
13. A key's home is the bucket that would own it if none were paused. If it's live, the key is
    there.
14. Forgetting versions never forgets that a bucket is paused.
15. Every call ends, however many buckets are paused. While at most half are, a lookup takes at most
    a few times as long on average as with none.
16. A rename moves no key. Each key's owner and home are what they were just before, with the new
    name in place of the old. The bucket stays live or paused, and keeps its place in the lists.
17. No two buckets, live or paused, ever share a name.
18. A name that a rename frees has no right to the keys that it had, and a rename doesn't change
    which place the next added bucket takes.
19. A client that has made no changes can read back any snapshot that it writes, under the limit
    that it first read with.
20. Once a snapshot is accepted under a limit, no one question about it, nor writing it out again,
    takes more than three times that limit in memory, including what the mapping holds.
21. A snapshot whose names are all 255 bytes or less never needs a higher limit than the count below
    gives it.

## Other rules
- Names are compared byte for byte, and any text is a name, even an empty one.
- A refused change makes no new version. These are the reasons:
  - `already_live` for adding a live bucket, and `paused` for adding or removing a paused one.
  - `not_live` for removing or pausing an unknown bucket, and `already_paused` for a second pause.
  - `not_paused` for resuming a bucket that's live or unknown.
  - `no_buckets` for removing or pausing the only live bucket.
  - `not_live` for renaming an unknown bucket, whatever the new name. Otherwise it's `already_live`
    or `already_paused` for a new name that a live or a paused bucket has, even the bucket itself.
- A version number is never used again: restoring or resuming a bucket makes a new version with an
  old mapping. Changes are refused once the version is 2^63 - 1.
- `forget_before` does nothing for a version that's already forgotten, and refuses a future one. It
  frees memory in batches, so as many forgotten changes as kept ones may still be held.
- A snapshot of just the current mapping doesn't have the names of removed buckets, so a caller that
  means to restore them in order has to keep that list.
- `memory_limit` counts 160 bytes for each slot in the snapshot's first version, and twice its
  name's size unless it's vacant. It counts 256 more for each vacancy, 64 more for each paused
  bucket, and 1,000 and four times its name's size for each later change. A rename counts both its
  names. In these sizes, each byte of a name past its 255th counts twice. Each change also counts
  the bytes past the 255th of the snapshot's longest name, since `owners` may copy that for each.
- A snapshot's checksum only detects accidents.
