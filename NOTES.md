# Notes

## Open questions
- **Should a bucket that returns out of turn get its own keys back?** SPEC.md only promises the
  earlier mapping for returns in reverse order of removal. Here any added bucket, new or returning,
  takes the place of the one that was removed last. So after removing a and then b, adding a gives
  it the place that b had. Keys still move only into the bucket that's added. Once b is back too,
  the two have swapped all their keys, so neither one's data is of use. Two overlapping restarts can
  do this. Until it's decided, a caller has to bring b back first. Giving a its own keys at once
  would take another mapping, and so a new snapshot format.
- **Should the mapping come back if another bucket arrived in the meantime?** Here it does if that
  bucket leaves again first. Otherwise it has the absent bucket's place. So removing a, adding x,
  adding a and removing x leaves the same buckets with another mapping. With 100 buckets, a gets
  back about 2% of its keys. A cure would take a new format here too.
- **Should a snapshot be small for names like `cache-7:6379`?** Only a name's last number counts up,
  so a port or a region after the bucket's number means that every name is written in full. A
  million of those take 19 MB, and not 26 bytes. A new format could say which number counts. Until
  then, a caller can number its buckets and work out their addresses from that.
- **Will anyone hostile choose the keys?** The hashes have no secret, so with 1,000 buckets it takes
  about 1,000 tries to find each key for a chosen one. A seed would need a new format, and would be
  known to every client. Until then, a caller can pass a keyed hash of each key.
- **Should `from_snapshot` have a limit by default?** It has none, like Stet's other decoders, since
  any figure would refuse some honest service. So 24 hostile bytes can ask for two billion buckets
  from a caller that doesn't give one.
- **What does a lookup return when there are no buckets?** SPEC.md says that every lookup returns a
  live bucket, so there's always at least one: the last bucket can't be removed.

## Rules that must always hold
1. Every lookup returns a live bucket.
2. Removing a bucket moves only the keys that it held.
3. Adding a bucket moves keys only into it.
4. Restoring buckets in reverse order of removal brings back the earlier mapping exactly.
5. Every live bucket gets an equal share of the keys, whatever has come and gone.
6. A client that reads a snapshot gets the same answers as the service that wrote it, and still does
   after both make the same changes.
7. A key's owner in a past version is what a lookup returned in that version.
8. `count` and `names` agree with `has`, and each change that's accepted makes the next version.
9. No bytes make `from_snapshot` panic, or get it past its `memory_limit`, as that's counted below.
10. The hashes and the snapshot format never change, since other clients follow FORMAT.md.
11. `owners` takes one lookup and a few steps for each move. A change takes a few steps on average,
    even with a `forget_before` after each.

## Other rules
- Names are compared byte for byte, and any text is a name, even an empty one.
- Adding a live bucket, or removing one that isn't live, is refused and makes no new version.
- A version number is never used again: restoring a bucket makes a new version with an old mapping.
  Changes are refused once the version is 2^63 - 1.
- `forget_before` does nothing for a version that's already forgotten, and refuses a future one. It
  frees memory in batches, so as many forgotten changes as kept ones may still be held.
- A snapshot of just the current mapping doesn't have the names of removed buckets, so a caller that
  means to restore them in order has to keep that list.
- `memory_limit` counts 160 bytes and twice its name's size for each slot, live or vacant, in the
  snapshot's first version. It counts 256 more for each vacancy, and 1,000 and four times its name's
  size for each later change.
- A snapshot's checksum only detects accidents.
