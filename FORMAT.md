# The snapshot formats, and how to look up a key in one
This is all that a client in another language needs. test/client.py is one such client, and
test/data/vectors.txt has a snapshot and its answers, to check yours against. Its last seven keys
are for rare slips: four have a jump that divides exactly, and three are over 128 bytes long.

There are three formats. Everything up to "Format 2" describes format 1, which has no paused buckets
and no renames. A snapshot is written in the first format that can hold it, and a client has to
refuse a format that it doesn't know.

## Bytes
A *number* is an unsigned LEB128 varint. A *name* is a number of bytes, and then that much UTF-8.

| Field | What it holds |
|-|-|
| Header | `BKTS`, and then the byte 1 |
| Version | A number below 2^63. The next three fields are the mapping in this version |
| Slot count | A number from 1 to 2^31. Slots are numbered from 0 |
| Vacancies | A number, and then that many slot numbers, in order of removal |
| Names | Runs, until every filled slot has a name |
| Changes | A number, and then that many changes. Each is `+` (add) or `-` (remove), and a name |
| Checksum | The CRC-32 (zlib's) of all the bytes before it, in 4 bytes, lowest first |

A slot is *vacant* if it's among the vacancies. Otherwise it's *filled*, and has a bucket. The
vacancies are all different, leave at least one slot filled, and don't begin with the highest slot.
No two filled slots have the same name.

A **run** is a name and a number *f*. It gives that name to the first filled slot that no earlier
run covers, and also covers the *f* slots after it. Each of those adds 1 to the name's last group of
ASCII digits, keeping its leading zeros, so `a-09.x` is followed by `a-10.x`, and `a-99` by `a-100`.
A name with no digits stays as it is. A vacant slot uses up its name, and doesn't keep it.

## Lookups
All arithmetic is on unsigned 64-bit integers and wraps, and `/` rounds down.

    hash = XXH64(key, seed 0)

    state = hash, next = 0
    while next < slot count:
      slot = next
      state = state * 2862933555777941757 + 1
      next = (slot + 1) * 2^31 / ((state >> 33) + 1)

    row = [0, 1, ..., slot count - 1]
    for each vacancy, in order:
      overwrite it in the row with the row's last item, and drop the last item
      if the vacancy is slot:
        slot = row[mix(hash + (slot + 1) * 0x9e3779b97f4a7c15) % length of row]

The key's *home* is the bucket in `slot`. Format 1 has no paused buckets, so that's its owner too.
`mix(z)` is SplitMix64's:

    z = (z ^ (z >> 30)) * 0xbf58476d1ce4e5b9
    z = (z ^ (z >> 27)) * 0x94d049bb133111eb
    return z ^ (z >> 31)

That's the definition, but it takes seconds among a million buckets. "Quick lookups" gets the same
answers without building the row.

## Changes
Each change adds 1 to the version.
- **Remove.** If there are no vacancies and the bucket is in the highest slot, the slot count goes
  down by 1. Otherwise its slot goes on the end of the vacancies.
- **Add.** The bucket takes the slot at the end of the vacancies. If there are none, it takes a new
  highest slot.

## Quick lookups
This way suits all three formats. It takes a step for each vacant slot that the key lands on, and
memory only for the vacancies. test/client.py uses it, and test/check_client.py checks it against the
definition. test/data/million_vectors.txt has a million buckets, to check your speed with.

The first vacancy has *turn* 1, the second has turn 2, and so on. A *place* is an index in the row.
Keep three hash maps, which start empty:

| Map | What it holds | If there's no entry |
|-|-|-|
| `turn[slot]` | A vacant slot's turn | The slot isn't vacant |
| `place[slot]` | Where a slot is in the row, or last was | The slot's own number |
| `moves[place]` | A list of (turn, the slot that moved there in that turn), in order | An empty list |

`item(p, t)` is what place `p` held just after turn `t`. It's the slot in the last pair of `moves[p]`
whose turn is at most `t`, or `p` itself if there's none. Find that pair by binary search, since one
place can have nearly all the moves.

Do this for each of the snapshot's vacancies in order, and whenever a removal makes another:

    t = the number of earlier vacancies + 1
    last = item(slot count - t, t - 1)
    turn[slot] = t
    append (t, last) to moves[place[slot]]
    place[last] = place[slot]

When an addition fills the last vacancy, undo it:

    (t, last) = the last pair of moves[place[slot]], which is taken off the list
    place[last] = slot count - t
    delete turn[slot]

A lookup jumps to `slot` as in the definition. Then, in place of building the row:

    while slot has a turn:
      t = turn[slot]
      slot = item(mix(hash + (slot + 1) * 0x9e3779b97f4a7c15) % (slot count - t), t)

To read a large snapshot quickly too:
- Ask `turn` whether a slot is vacant, and don't search the list of vacancies.
- Find a run's last group of digits once. A filled slot's name adds its distance from the run's
  first slot to that number, so a vacant slot needs no work.
- Keep a hash map from names to slots, for the changes.

## Format 2
A snapshot needs this format, or a later one, if a bucket is paused in any of its versions.
test/data/pause_vectors.txt has one, with owners and homes to check yours against.

A paused bucket keeps its slot and its name, so its slot is still filled. A bucket that isn't paused
is *live*.

### Bytes
| Field | What it holds |
|-|-|
| Header | `BKTS`, and then the byte 2 |
| Version, Slot count, Vacancies, Names | The same as in format 1 |
| Paused | A number, and then that many slot numbers. These buckets are paused in that version |
| Changes | The same as in format 1, but each may also be `p` (pause) or `r` (resume), and a name |
| Checksum | The same as in format 1 |

The paused slots are all different, are all filled, and leave at least one bucket live. They're
written lowest first, which is the order that they're listed in. Their order makes no difference to
a lookup.

### Lookups
Let `slot_of(h)` be the slot that format 1's lookup ends on if `hash` is `h`. It uses `h` both for
the jumps and for the vacancies, and takes no notice of what's paused.

    hash = XXH64(key, seed 0)

    for attempt = 0, 1, ..., 2^38 - 1:
      h = hash if attempt is 0, or else mix(hash - attempt * 0x9e3779b97f4a7c15)
      if slot_of(h) isn't paused:
        return slot_of(h)
    return the lowest slot whose bucket is live

The key's *owner* is the bucket in that slot. Its home is still the one in `slot_of(hash)`, whether
or not that's paused.

On average, a key takes as many attempts as there are buckets for each live one. The
last line makes sure that a lookup ends, but no key is known to reach it, so no vector does.

### Changes
Each change adds 1 to the version.
- **Pause.** The bucket's slot becomes paused. It has to be a live bucket.
- **Resume.** The bucket's slot stops being paused. It has to be a bucket that's paused.
- **Remove** and **Add** are the same as in format 1, and can't name a paused bucket.

Neither a pause nor a removal can take the only live bucket.

## Format 3
A snapshot needs this format if one of its changes is a rename. Renames from before its first
version leave no mark but the names. test/data/rename_vectors.txt has one, with owners and homes.

It's the same as format 2, and has the Paused field even if no bucket is paused, except that:
- The header is `BKTS`, and then the byte 3.
- A change may also be `n` (rename), the bucket's name, and then its new name.

A **rename** adds 1 to the version, and gives the bucket's slot the new name. It changes nothing
else, so a paused bucket stays paused. The bucket may be live or paused, and the new name can't be
one that a live or paused bucket has, even its own.
