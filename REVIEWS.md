# Reviews

## 2027-01-07, at dc814be
I found one small bug, in how much memory a snapshot takes. No lookup, past owner, refusal or
snapshot was wrong.

### Bugs
1. **Reading a snapshot can take more than a quarter over `memory_limit`.**
   - Input: the 1,045 bytes of `Buckets.new(List.filled_by(250_000, n => n.zero_pad(1025))).snapshot()`,
     read by a built program with `memory_limit: 552_500_000`, the lowest that accepts them.
   - Right answer: at most 691 MB, since README.md says that reading "really takes at most a quarter
     more than `memory_limit`".
   - What it did: the process's peak resident memory went from 0.3 MB to 714 MB, which is 29% over.
     Names of 1,025 to 1,060 bytes, or of 1,537, went 26% to 32% over. The other sizes that I tried
     kept the promise. Such names are unusual, but a hostile sender chooses them. With 65,537 of
     them, a `tasks.isolated` limit like the one in the tests isn't tripped, so measure from outside.

### For the owner to decide
1. **Shares aren't equal among tens of millions of buckets.** Rule 5 has no exception, and up to
   2^31 buckets are allowed. With `shard-0` to `shard-67108864`, and the keys `user:0` to
   `user:5368709199`, a share is 80 keys, give or take 9. `shard-67108864` got 115, and four other
   buckets got 72 to 90. By FORMAT.md's arithmetic, the bucket in slot 2^20 gets 0.5% too many keys,
   the one in 2^24 11%, in 2^26 50%, and in 2^30 eleven times its share. I didn't list it as a bug,
   since SPEC.md asks for jump hashing and rule 10 fixes the hashes. Should rule 5 name a size?
2. **A paused bucket that's gone for good has to be live again before it can be removed.** That's
   README.md's advice, and it has the fault that the ticket on renaming complains of. With 100 shards
   and `user:0` to `user:99999`, pause `shard-7`, resume it and remove it. A client that gets the
   version in between sends 947 keys to the dead machine. Then 944 of them end up on another bucket
   than the stand-in that has their writes. Should `remove` accept a paused bucket?
3. **A key whose owners keep being removed gets slow to look up.** Among a million buckets, its
   lookup took 20 µs after 1,000 such removals, and 0.2 ms after 10,000. README.md's table is for
   removals at random, where 1,000 leave it at 0.2 µs. A loop that removed the key's owner 200,000
   times hadn't ended after six minutes. It takes a key that brings down thousands of machines, or a
   hostile snapshot.
4. **`from_snapshot` has no memory limit by default,** as README.md warns. A snapshot of 22 bytes
   took 5.4 GB and 16 s. With a limit of 100 MB, it was refused within 25 MB.

### What I tried
- 1,000 random histories of 150 calls, against a Python model that follows FORMAT.md and NOTES.md.
  They mixed every change with forgetting and reloading, odd names (empty, NUL, digits that carry,
  other scripts), binary keys and versions up to 2^63 - 1. Owners, homes, past owners, lists, reasons
  for refusal and snapshot bytes all agreed.
- 200,000 edited snapshots with a right checksum. Just those that a strict reader of FORMAT.md accepts
  were accepted, with the same contents, and none panicked.
- Peak memory for some 70 shapes of snapshot, each at its exact limit and at one byte less.
- Equal shares, for owners and for stand-ins, after pauses, removals and additions among 4 to 3,000
  buckets, and among a million with no changes.
- Times among a million buckets: renaming them all twice, renaming one key's owner 200,000 times, and
  five million rounds of pause, rename, resume and `forget_before`. The benchmark gives the same
  totals as before renames came, and I couldn't tell the times apart on this noisy machine.
- README.md's example, in a new project that adds the package.
