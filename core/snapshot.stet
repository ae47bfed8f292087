// Writes and reads snapshots, in the formats that FORMAT.md describes. This file has what its two
// parts share.

part snapshot_reader, snapshot_writer

import crc
import cursor { Cursor }
import leb128
import ./budget { Budget }
import ./change { Action, Change, actions_of }
import ./format
import ./hashing { Count, max_slots }
import ./history { Version }
import ./layout { Layout }
import ./mapping { Mapping, Refusal }
import ./memory
import ./model
import ./name_runs {
  Counter, SpecRun, as_spec, followers_from, has_run_before, name_of, run_at, runs_of, starts_run,
}
import ./slots { Slots, Vacancy }

const magic = "BKTS"
const checksum_size = 4

// Each format can hold all that the one before it can.
const first_format: u8 = 1
const format_with_pauses: u8 = 2
const format_with_renames: u8 = 3
type FormatNumber = u8 where first_format <= it <= format_with_renames

pub type SnapshotError =
  | not_a_snapshot
  | unknown_format(u8)
  | damaged
  | malformed(Text)  // The checksum is right, so the fault is the writer's.
  | over_memory_limit(Size)

SnapshotError is Shown {
  fn text(self) -> Text {
    match self {
      :not_a_snapshot => "this isn't a snapshot of buckets"
      :unknown_format(number) => {
        "the snapshot is in format {number}, and not {first_format} to {format_with_renames}"
      }
      :damaged => "the snapshot is damaged or cut short"
      :malformed(reason) => "the snapshot is malformed: {reason}"
      :over_memory_limit(limit) => "the snapshot needs more than its memory_limit of {limit} bytes"
    }
  }
}
