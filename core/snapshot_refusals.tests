// Snapshots that are damaged or malformed, and what their reader says of them.
import ../buckets { Buckets }
import ./scenarios { Event, after_events, lookups, numbered, sealed }

const magic_size = 4
const checksum_size = 4

test "other data and later formats are refused" {
  expect Buckets.from_snapshot("") fails :not_a_snapshot
  expect Buckets.from_snapshot("<html>") fails :not_a_snapshot
  expect Buckets.from_snapshot("BKTS") fails :damaged
  expect Buckets.from_snapshot(concat(["BKTS", [4]])) fails :unknown_format(4)
  expect Buckets.from_snapshot(concat(["BKTS", [0]])) fails :unknown_format(0)
}

test "a flipped bit or a missing end is noticed" {
  good = each(
    after_events([:toggle(:birch), :toggle(:elm)]).snapshot(),
    after_events([:toggle(:birch), :toggle_pause(:elm)]).snapshot(),
    after_events([:toggle(:birch), :rename(:elm, :oak)]).snapshot_since(1),
  )
  for at in magic_size + 1..good.size {
    expect Buckets.from_snapshot(good[..at]) fails :damaged
    for bit in 0..8 {
      var bad = copy good
      bad[at] ^= u8(1 << bit)
      expect Buckets.from_snapshot(bad) fails :damaged
    }
  }
}

fn message_for(snapshot: [u8]) -> Text {
  _ = Buckets.from_snapshot(snapshot, memory_limit: 1000) catch e { return "{e}" }
  "none"
}

test "a refusal says what's wrong with the snapshot" {
  expect message_for("<html>") == "this isn't a snapshot of buckets"
  expect message_for(concat(["BKTS", [4]])) == "the snapshot is in format 4, and not 1 to 3"
  expect message_for("BKTS") == "the snapshot is damaged or cut short"
  expect message_for(sealed([0, 3, 1, 3]))
    == "the snapshot is malformed: slot 3 isn't there to remove"
  expect message_for(numbered(100).snapshot())
    == "the snapshot needs more than its memory_limit of 1000 bytes"
}

fn fault_of(snapshot: [u8]) -> Text {
  _ = Buckets.from_snapshot(snapshot) catch :malformed(reason) { return reason }
  "none"
}

fn fault_in(body: [u8]) -> Text { fault_of(sealed(body)) }

test fault_in {
  [0, 2, 0, 1, '1', 1, 0]                          => "none"
  [128, 128, 128, 128, 128, 128, 128, 128, 128, 1] => "the version is too high"
  [0, 0, 0]                                        => "the slot count is out of range"
  [0, 129, 128, 128, 128, 8, 0]                    => "the slot count is out of range"
  [0, 3, 1, 3]                                     => "slot 3 isn't there to remove"
  [0, 3, 2, 1, 1]                                  => "slot 1 isn't there to remove"
  [0, 2, 2, 0, 1]                                  => "every slot is vacant"
  [0, 3, 1, 2]                                     => "the first vacancy is the highest slot"
  [0, 2, 0, 1, '1', 2]                             => "there are more names than slots"
  [0, 2, 0, 1, 'a', 1]                             => `there's already a bucket named "a"`
  [0, 1, 0, 1, 0xff, 0]                            => "a name isn't UTF-8"
  [0, 2, 0, 1, '1', 1, 0, 0]                       => "there are bytes left over"
  [0, 2, 0, 1, '1', 1, 1, '?', 1, '2']             => "a change is of an unknown kind"
  [0, 2, 0, 1, '1', 1, 1, 'p', 1, '2']             => "a change is of an unknown kind"
  [0, 2, 0, 1, '1', 1, 1, 'r', 1, '2']             => "a change is of an unknown kind"
  [0, 2, 0, 1, '1', 1, 1, 'n', 1, '2', 0]          => "a change is of an unknown kind"
  [0, 2, 0, 1, '1', 1, 1, '-', 1, '3']             => `there's no bucket named "3"`
  [0, 1, 0, 1, '1', 0, 1, '-', 1, '1']             => "there has to be at least one bucket"
}

// The slots are "1", a vacancy, "3" and "4".
fn fault_in_pauses(rest: [u8]) -> Text {
  fault_of(sealed(concat([[0, 4, 1, 1, 1, '1', 3], rest]), 2))
}

test fault_in_pauses {
  [0, 0]                 => "none"
  [2, 0, 3, 0]           => "none"
  [2, 3, 0, 0]           => "none"
  [1, 1, 0]              => "slot 1 isn't there to pause"
  [1, 4, 0]              => "slot 4 isn't there to pause"
  [2, 2, 2, 0]           => `the bucket named "3" is already paused`
  [1, 0, 1, 'r', 1, '1'] => "none"
  [1, 0, 1, 'r', 1, '3'] => `there's no paused bucket named "3"`
  [1, 0, 1, '-', 1, '1'] => `the bucket named "1" is paused, and has to be resumed first`
  [1, 0, 1, 'p', 1, '2'] => `there's no bucket named "2"`
  [3, 0, 2, 3, 0]        => "there has to be at least one bucket"
}

// The buckets are "1", "2" and "3", which is paused.
fn fault_in_change(format_number: u8, change: [u8]) -> Text {
  fault_of(sealed(concat([[0, 3, 0, 1, '1', 2, 1, 2, 1], change]), format_number))
}

test fault_in_change {
  3, ['n', 1, '1', 1, 'a']  => "none"
  3, ['n', 1, '3', 0]       => "none"
  3, ['r', 1, '3']          => "none"
  2, ['n', 1, '1', 1, 'a']  => "a change is of an unknown kind"
  3, ['n', 1, '4', 1, 'a']  => `there's no bucket named "4"`
  3, ['n', 1, '1', 1, '2']  => `there's already a bucket named "2"`
  3, ['n', 1, '1', 1, '3']  => `the bucket named "3" is already paused`
  3, ['n', 1, '1', 1, 0xff] => "a name isn't UTF-8"
}

// Random bytes would stop at the checksum, so this edits a real body and seals it again.
test "whatever passes as a snapshot is a sound mapping" (past: [Event], at: u8, byte: u8) {
  service = after_events(past)
  snapshot = service.snapshot_since(service.version() / 2)
  var body = copy snapshot[magic_size + 1..snapshot.size - checksum_size]
  body[Int(at) % body.size] = byte
  buckets = Buckets.from_snapshot(
    sealed(body, snapshot[magic_size]),
    memory_limit: 100_000,
  ) catch _ {
    return
  }

  expect lookups(buckets).all(owner => buckets.has(owner))
  expect lookups(Buckets.from_snapshot(buckets.snapshot())) == lookups(buckets)
}
