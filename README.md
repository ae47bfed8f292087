# Buckets That Come and Go
This Stet package decides which of many equal buckets, such as shards or caches, owns each key. It's
for a service whose buckets leave and return, and whose clients all have to agree on where a key is.
A change moves only the keys that it has to.

It uses jump hashing, with no ring or table of keys, and remembers only removals and pauses. So the
mapping is small enough to send to every client. A million buckets named `shard-0`, `shard-1` and so
on fit in 26 bytes, plus about 3 for each one that's removed or paused.

## Try it
Make a program, and add this package to it:

```sh
stet new shards tool empty
cd shards
stet add PATH/TO/THIS/FOLDER local/buckets
```

Put this in src/main.stet, and run it with `stet run`. The comments show what it prints.

```stet
import local/buckets { Buckets }

fn main() {
  var shards = Buckets.new(["ash", "birch", "cedar"])
  Console.print(shards.lookup("user:7"))  // birch

  // Only cedar's keys move, and then only birch's.
  shards.remove("cedar")
  shards.pause("birch")
  Console.print(shards.lookup("user:7"))  // ash
  Console.print(shards.home("user:7"))  // birch

  // Birch's keys all move back.
  shards.resume("birch")
  owners = shards.owners("user:7").map(tenure => tenure.bucket)
  Console.print(owners.join(" "))  // birch ash birch

  // Send these bytes to each client.
  snapshot = shards.snapshot()
  client = Buckets.from_snapshot(snapshot, memory_limit: 100_000_000)
  Console.print(client.lookup("user:7"))  // birch
}
```

demo/main.stet is a longer example, which you can run from this folder with
`stet run demo/main.stet`.

## The calls
A bucket is *live* unless it's *paused*. A key's *owner* is the live bucket that has it now, and its
*home* is the bucket that would own it if none were paused. While its home is paused, its owner is a
*stand-in*. Each change makes a new *version*, and a *tenure* is a run of versions in which a key
had the same owner. A *snapshot* is the mapping as bytes, for a client to read.

| Call | What it does |
|-|-|
| `Buckets.new(names)` | Makes version 0, from one or more different names. Their order matters. |
| `lookup(key)` | Returns the name of the bucket that owns a key, which is text or bytes. |
| `home(key)` | Returns the bucket that would own the key if none were paused. |
| `add(name)` | Adds a new or returning bucket, and makes the next version. |
| `remove(name)` | Removes any live bucket but the only one, and makes the next version. |
| `pause(name)` | Takes a live bucket out as `remove` does, but keeps its name and its place. |
| `resume(name)` | Makes a paused bucket live again, and makes the next version. |
| `rename(name, new_name)` | Gives a live or paused bucket a free name, and makes the next version. |
| `has(name)`, `count()`, `names()` | Say which buckets are live. A paused one isn't. |
| `paused()` | Lists the paused buckets, in the order that `names` would if they were live. |
| `version()`, `oldest_version()` | Return the range of versions that can be asked about. |
| `owner_at(key, version)` | Returns what `lookup` returned in that version. |
| `owners(key)` | Lists a key's owners and stand-ins, oldest first, each with its versions. |
| `forget_before(version)` | Frees the history, which otherwise grows with every change. |
| `snapshot()` | Returns the current mapping as bytes. |
| `snapshot_since(version)` | Returns the mapping as bytes, with its history from that version on. |
| `Buckets.from_snapshot(bytes, memory_limit)` | Reads either kind of snapshot. Give the limit if you don't trust the sender. |

A call that can't be done fails with a `Refusal`, an `UnknownVersion` or a `SnapshotError`, and
changes nothing. FORMAT.md describes snapshots and lookups, for clients in other languages, and
test/client.py is a sample client in Python.

## When to pause, remove or rename
**Pause a bucket that will be back,** as in a restart or an outage. The live buckets stand in for
it, and `home` tells a stand-in where to hand its writes back. Buckets can be resumed in any order,
and others can be added and removed meanwhile. Each key then ends up where it would be if there had
been no pause.

A paused bucket can't be added or removed, so if it turns out to be gone for good, resume it and
then remove it. **Send no snapshot between those two calls,** or a client will send keys to the dead
bucket. The removal moves nearly all its keys a second time, away from the stand-ins that have their
writes.

**Remove a bucket that's gone for good,** with nothing to replace it. Any added bucket takes the
place of the one that was removed last, whatever its name. So removed buckets only get their own
keys again if they return in reverse order, and two that return in the order that they left swap
all their keys. Remove buckets to shrink a service too, since lookups get slow when nearly all are
paused.

**Rename a bucket whose machine is replaced.** That takes one version and moves no key, where a
removal and an addition would scatter its keys in between. If the machine has died, pause the
bucket, rename it, and resume it by its new name when the new machine is ready. The old name is
then free, and has no right to the keys that it had. Past versions keep the names that they had, so
`owners` lists the old name and then the new one, and an old name may since have gone to another
bucket.

**Update your clients before you pause, and before you send them a history with a rename.** A client
refuses a format that it doesn't know. If `snapshot_since` goes back past a rename, it's in
format 3. Any other snapshot is in format 2 if a bucket is paused in one of its versions, and
otherwise in format 1. So a client that only gets `snapshot()` needs no update for renames.

## What a memory limit covers
Reading a snapshot takes at most a quarter more than `memory_limit`. If it's accepted, then any one
question about it, or writing it out again, takes at most **three times** the limit, including what
the mapping already holds. Neither figure counts the bytes that you pass in, or 64 KB for the
runtime. Until you make a change, any snapshot that you write can be read back under the same limit.

The limit allows for the worst case. A million numbered buckets need about 184 MB of it, at most 256
bytes more for each one that's removed, and 64 for each one that's paused. Each version of history
needs about 1 KB. Names can be of any size, but those over 255 bytes need more: `owners` may copy
the longest name once for each version, so a name of 1 MB adds 1 MB for each one that's sent.

## What's up to you
- **One mapping inside another.** Two mappings of the same keys aren't independent, since the hashes
  ignore the buckets' names. If you send keys to one of 10 regions, and then to one of that region's
  10 shards, all the keys of `region-2` go to `shard-2`, and none to the other nine. So look the
  shard up with the region's name in front of the key, as in `shards.lookup("{region}/{key}")`. If
  you rename a region, keep using its first name there, or its keys will move among its shards.
- **Hostile keys.** The hashes have no secret, so with 1,000 buckets it takes about 1,000 tries to
  find a key for a chosen one. If strangers choose the keys, pass a keyed hash of each.
- **A key whose owners keep being removed.** Its lookups get slow once that has happened thousands
  of times. Among a million buckets, one takes 20 to 30 µs after 1,000 such removals, and 0.2 to
  0.4 ms after 10,000. Removals at random don't do this, but a hostile snapshot can.
- **A service that was once far larger.** `snapshot_since` stays slower there, even after the
  history is forgotten. It takes a few milliseconds for 10 buckets that were once two million, and
  under 1 µs for 10 that never grew.
- **The memory limit.** `from_snapshot` has none unless you give one, and 24 hostile bytes can ask
  for two billion buckets. A sender can also slow your lookups, by pausing nearly all of them.

## What's proved
`stet prove` proves these rules for any keys and names, whatever has come, gone or been renamed, and
whichever buckets are paused.
- A lookup returns a live bucket.
- At first, the live buckets are the ones that `new` was given. A change adds, removes, pauses,
  resumes or renames the bucket that it names, and no other.
- `names` lists each live bucket once, `count` says how many there are, and `paused` lists each
  paused one once. No two buckets, live or paused, share a name.
- An accepted change makes the next version, and a refused one changes nothing.
- `new` or a change is refused only if:
  - a name would be used twice, or no bucket has the name that's given;
  - it removes or pauses a paused bucket, or resumes a live one;
  - no bucket would be live, or there would be more than 2^31;
  - the version is already 2^63 - 1.
- A rename moves no key. Each key's owner and home, and the lists of live and paused buckets, are
  what they were, with the new name in place of the old. A bucket that's added next gets the keys
  that it would have got without the rename, even if it takes the old name.
- Removing or pausing a bucket moves only the keys that it held.
- Adding or resuming a bucket moves keys only into it.
- A key's home is its owner in a service that made the same additions, removals and renames, and no
  pauses. If its home is live, the key is there.
- A pause that has ended leaves no trace. Two services with the same start, the same additions,
  removals and renames in the same order, and the same buckets paused now, give every key the same
  owner.
- Removing buckets and then adding them again in reverse order brings back every key's owner. That
  still holds if you add, remove or rename other buckets in between, and undo those changes in
  reverse order too. Forgetting old versions makes no difference to it.
- For each version that's kept, `owner_at` returns what `lookup` returned at the time. `owners`
  covers all those versions with the same answers, and only starts a new tenure for a new owner.
- `forget_before` forgets just the versions before the one it's given, and changes no other answer.
  No other call forgets any.
- A snapshot that the package wrote is read back, unless it's over `memory_limit`. Its reader has
  the same version, live and paused buckets, lookups and homes as its writer, and the same past
  owners for the versions that were sent. After both make the same changes, their lookups and homes
  still agree.
- Whatever bytes it's given, the buckets and history that `from_snapshot` returns are within
  `memory_limit`, by the estimate that NOTES.md gives. So is the list of any key's owners, at 100
  bytes and its name's size for each tenure. The memory that they really take is only tested.
- A client that has made no changes can read back any snapshot that it writes, under the limit that
  it first read with, even after a `forget_before`.
- A key's hash is the XXH64 of all of it, and a jump's division is rounded down exactly.
- Every call finishes without a panic, even `from_snapshot` on hostile bytes. How long a call takes
  isn't proved.

The proofs assume that memory doesn't run out, which hostile bytes can make it do if you give no
`memory_limit`. They also assume that Stet's own libraries keep their claims. The rules about
several calls are in proved.stet, and `stet prove --list-claims` lists the rest.

## What's only tested
`stet test --scripts` checks these on chosen and generated inputs.
- Buckets get equal shares of the keys, and of a paused bucket's keys, which depends on how well the
  hashes mix. Past a few million buckets, jump hashing favors some of them: among 17 million, one
  gets about 10% more than its share, and among 68 million, one gets about 50% more.
- A region's shards get equal shares if its name is put in front of each key.
- A lookup soon finds a live bucket. That depends on the hashes too: the proof only says that it
  ends, as it takes the first live bucket after 2^38 attempts.
- `names` starts in the order that `new` was given, and `paused` lists buckets in the order that
  `names` would.
- A snapshot is in the first format that can hold its versions.
- The package agrees with FORMAT.md, and with a Python client that follows it. A snapshot is proved
  to have the bytes that core/format.stet defines, but only tests tie that file, and the constants
  in core/hashing.stet, to the document.
- FORMAT.md's quick lookups give the same answers as its definition. With them, the Python client
  reads a million buckets and looks up 10,000 keys in under ten seconds.
- Damaged and malformed snapshots are refused. The proofs only say that whatever is accepted keeps
  the rules above.
- Reading a snapshot really takes at most a quarter more than `memory_limit`, even if it's refused,
  and a question about it at most three times the limit, whatever the size of its names. That's
  measured in a native build on Linux.
- Writing or reading a snapshot stays quick when a long name is followed by many removed buckets.
- Snapshots of numbered buckets are small.
- `owners` stays quick for a key that has moved many times, and isn't slowed by pauses of buckets
  that the key never met, or by renames of buckets that didn't own it then. `forget_before` is cheap
  enough to call after every change, and a rename is quick among a million buckets.
- Which reason a refusal gives, and its wording.

## Speed and size
These are from bench/main.stet, on one core, starting from a million numbered buckets.

| Removed at random | `lookup` | `owners` | Snapshot | Reading it |
|-|-:|-:|-:|-:|
| None | 0.2 µs | 0.4 µs | 26 bytes | 0.2 s |
| 1,000 | 0.2 µs | 0.4 µs | 3 KB | 0.2 s |
| Half | 0.6 µs | 1.3 µs | 1.5 MB | 0.4 s |
| All but 10 | 5 µs | 16 µs | 3 MB | 0.6 s |

| Paused at random | `lookup` | `owners` | Snapshot | Reading it |
|-|-:|-:|-:|-:|
| 1,000 | 0.2 µs | 0.4 µs | 3 KB | 0.2 s |
| Half | 0.6 µs | 1.4 µs | 1.5 MB | 0.3 s |
| 99% | 20 µs | 50 µs | 3 MB | 0.3 s |
| All but 10 | 25 ms | 60 ms | 3 MB | 0.3 s |
| All but 1 | 0.15 s | 0.35 s | 3 MB | 0.3 s |

A key that lands on a paused bucket tries again, so a lookup takes two attempts on average with half
paused, and a hundred with 99%. `owners` takes a step for each paused bucket that a move takes the
key past. `home` takes one attempt, however many are paused.

Adding, removing or renaming a bucket takes 1 to 2 µs, and pausing or resuming one takes under 1 µs.
In memory, each bucket with a short name takes about 110 bytes. In a snapshot, a name costs nothing
if its last number counts up from the one before, as in `shard-9` and `shard-10`. Otherwise it's
written in full, as `cache-10:6379` is, and a million of those take 19 MB. There can be up to 2^31
buckets, including the paused ones.
