# Reviews

## 2027-01-07, at dc814be
I found one small bug, in how much memory a snapshot takes. No lookup, past owner, refusal or
snapshot was wrong.

### Bugs
1. **Reading a snapshot can take more than a quarter over `memory_limit`.**
   - Input: the 1,045 bytes of `Buckets.new(List.filled_by(250_000, n => n.zero_pad(1025))).snapshot()`,
     read by a built program with `memory_limit: 552_500_000`, the lowest that accepts them.
   - Right answer: at most 691 MB, since README.md says that reading "really takes at most a quarter
     more than `memory_limit`".
   - What it did: the process's peak resident memory went from 0.3 MB to 714 MB, which is 29% over.
     Names of 1,025 to 1,060 bytes, or of 1,537, went 26% to 32% over. The other sizes that I tried
     kept the promise. Such names are unusual, but a hostile sender chooses them. With 65,537 of
     them, a `tasks.isolated` limit like the one in the tests isn't tripped, so measure from outside.

### For the owner to decide
1. **Shares aren't equal among tens of millions of buckets.** Rule 5 has no exception, and up to
   2^31 buckets are allowed. With `shard-0` to `shard-67108864`, and the keys `user:0` to
   `user:5368709199`, a share is 80 keys, give or take 9. `shard-67108864` got 115, and four other
   buckets got 72 to 90. By FORMAT.md's arithmetic, the bucket in slot 2^20 gets 0.5% too many keys,
   the one in 2^24 11%, in 2^26 50%, and in 2^30 eleven times its share. I didn't list it as a bug,
   since SPEC.md asks for jump hashing and rule 10 fixes the hashes. Should rule 5 name a size?
2. **A paused bucket that's gone for good has to be live again before it can be removed.** That's
   README.md's advice, and it has the fault that the ticket on renaming complains of. With 100 shards
   and `user:0` to `user:99999`, pause `shard-7`, resume it and remove it. A client that gets the
   version in between sends 947 keys to the dead machine. Then 944 of them end up on another bucket
   than the stand-in that has their writes. Should `remove` accept a paused bucket?
3. **A key whose owners keep being removed gets slow to look up.** Among a million buckets, its
   lookup took 20 µs after 1,000 such removals, and 0.2 ms after 10,000. README.md's table is for
   removals at random, where 1,000 leave it at 0.2 µs. A loop that removed the key's owner 200,000
   times hadn't ended after six minutes. It takes a key that brings down thousands of machines, or a
   hostile snapshot.
4. **`from_snapshot` has no memory limit by default,** as README.md warns. A snapshot of 22 bytes
   took 5.4 GB and 16 s. With a limit of 100 MB, it was refused within 25 MB.

### What I tried
- 1,000 random histories of 150 calls, against a Python model that follows FORMAT.md and NOTES.md.
  They mixed every change with forgetting and reloading, odd names (empty, NUL, digits that carry,
  other scripts), binary keys and versions up to 2^63 - 1. Owners, homes, past owners, lists, reasons
  for refusal and snapshot bytes all agreed.
- 200,000 edited snapshots with a right checksum. Just those that a strict reader of FORMAT.md accepts
  were accepted, with the same contents, and none panicked.
- Peak memory for some 70 shapes of snapshot, each at its exact limit and at one byte less.
- Equal shares, for owners and for stand-ins, after pauses, removals and additions among 4 to 3,000
  buckets, and among a million with no changes.
- Times among a million buckets: renaming them all twice, renaming one key's owner 200,000 times, and
  five million rounds of pause, rename, resume and `forget_before`. The benchmark gives the same
  totals as before renames came, and I couldn't tell the times apart on this noisy machine.
- README.md's example, in a new project that adds the package.

## 2027-01-07, second review, at 2e69e25
I found two bugs. In both, a snapshot passes `memory_limit`, and a later call on it does the harm.
Both need a name of megabytes, so they take a hostile sender, which is who README.md says the limit
is for. No answer was wrong. The code hasn't changed since the first review, so its findings stand.

### Bugs
1. **A snapshot within `memory_limit` can make `owners` run the client out of memory.**
   - Input: start with `Buckets.new(["a", "x".repeat(2_000_000)])`, pause and resume `a` 2,500 times,
     and take `snapshot_since(0)`, which is 2 MB. Do with it what demo/main.stet does: read it with
     `memory_limit: 10_000_000`, and call `owners("user:42")`.
   - Right answer: a refusal, or the 5,001 tenures in memory near the limit. NOTES.md only bounds the
     reading, but README.md says to give the limit "if you don't trust the sender", and that hostile
     bytes can use up memory "if you give no `memory_limit`". It only warns of slow lookups besides.
   - What it did: it read the snapshot in 7 MB. Then `owners` took 5.0 GB, which is 500 times the
     limit, and 6 s. Built for Wasm, the call aborted with "stopped: Memory". The memory grows with
     the name's size times the number of changes, so the 100 MB in README.md's example would allow
     some 500 GB. I didn't run that.
2. **A snapshot within `memory_limit` can make `snapshot()` take minutes.**
   - Input: start with `s0` to `s150001`, remove `s1` to `s150000` in order, rename `s0` to
     `"x".repeat(4_000_000)`, and take `snapshot_since(150_000)`, which is 4.4 MB. Read it with
     `memory_limit: 100_000_000`, and call `snapshot()`, as a client would to save it or pass it on.
   - Right answer: the 4.4 MB in well under a second, since reading them took 0.06 s. With 100,000
     removals and a name of 2 MB, it took 0.013 s if the last bucket was renamed, and 79 s if the
     first was.
   - What it did: it took 4 minutes 18 s. What it wrote was then refused under the same limit,
     though it has the same mapping and no history.

### For the owner to decide
1. **Two mappings of the same keys aren't independent, and README.md doesn't warn of it.** Send
   `user:0` to `user:99999` to one of 10 regions, and then to one of that region's 10 shards. All
   9,963 keys of `region-2` go to `shard-2`, and its other nine shards get none. With 4 regions of 16
   shards, `shard-2` gets four times its share, and three shards get none. Looking the shard up by
   `region-2/user:N` gave equal shares, of 957 to 1,039. Rule 10 fixes the hashes, so I didn't list it
   as a bug, but it needs no odd input and gives no sign. Should "What's up to you" say so?
2. **A client that follows FORMAT.md as written is too slow for a large service.** With a million
   buckets and 1,000 removed, test/client.py took 15 s to read the snapshot, and 7 s for one lookup.
   FORMAT.md says that it's all that a client needs, but the quick way is only in core/slots.stet.
3. **A service that has shrunk still pays for its largest size.** After growing from 10 buckets to two
   million, shrinking back and forgetting the history, `snapshot_since` took 2 ms for 25 bytes. With 10
   buckets that never grew, it took under 1 µs.

### What I tried
- Calls on a hostile snapshot after it's accepted: `lookup`, `owner_at`, `owners` and `snapshot`.
- Peak memory for 24 refused snapshots of nothing but vacancies, and for 42 with additions just as the
  tables fill. The worst was 8% over the limit. Vacancies at regular strides didn't slow the reading.
- Callers built for JavaScript and for Wasm. Both gave every answer in the three files of vectors, wrote
  the same bytes back, and were right with a million slots and with versions past 2^53.
- One mapping inside another, eight tasks reading one mapping at once, a copy that's then changed, and
  the lowest and highest Ints as versions.
- A snapshot that's doubled, padded, sealed twice, cut to three bytes or empty. Each was refused.
- `stet release` of a program that adds the package, which passed. Passing a lookup's answer straight
  to `rename` needs a `copy`, and the compiler says so.
