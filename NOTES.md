# Notes

## Open questions
- **Should a bucket that returns out of turn get its own keys back?** SPEC.md only promises the
  earlier mapping for returns in reverse order of removal. Here any added bucket, new or returning,
  takes the place of the one that was removed last. So after removing a and then b, adding a gives it
  the place that b had. Keys still move only into the bucket that's added.
- **What does a lookup return when there are no buckets?** SPEC.md says that every lookup returns a
  live bucket, so there's always at least one: the last bucket can't be removed.

## Rules that must always hold
1. Every lookup returns a live bucket.
2. Removing a bucket moves only the keys that it held.
3. Adding a bucket moves keys only into it.
4. Restoring buckets in reverse order of removal brings back the earlier mapping exactly.
5. Every live bucket gets an equal share of the keys, whatever has come and gone.
6. A client that reads a snapshot gets the same answers as the service that wrote it, and still does
   after both make the same changes.
7. A key's owner in a past version is what a lookup returned in that version.
