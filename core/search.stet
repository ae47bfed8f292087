// Finds who owned a key in past versions, a tenure at a time, without rebuilding any old mapping.
//
// To find a tenure, it looks the key up as a mapping would have in the tenure's first version, and
// asks the history about each slot on the way. The history also says when that slot next changed.
// The earliest such change is when the key moves, so the versions in between cost nothing.
//
// A lookup makes one or more attempts. Each jumps to a slot, is sent on by any vacant ones, and
// ends on a filled one, which is its Stay. The first attempt finds the key's home. An attempt that
// ends on a paused bucket is a miss, and another follows it.
//
// The next tenure's lookup usually starts the same way, and doing that part again would take n²
// steps for a key that has brought down n buckets. So a Search keeps two kinds of note, each with
// the last version in which it holds:
// - An attempt's trail has a Stop for each vacant slot that it passed. The attempt carries on from
//   the last one that still holds.
// - Misses say how many attempts are known to miss. The lookup skips those.
//
// The steps of an attempt are `inline`, here and in history.stet. As real calls, they'd cost
// `owners` about a tenth more instructions.

part search_proofs

import ./hashing { Count, attempt_hash, jump, max_attempts, pick_seat }
import ./history { History, Version }
import ./layout
import ./mapping { Mapping }
import ./model

// A run of versions in which a key had the same owner. It includes both ends.
pub data Tenure { bucket: Text, first_version: Version, last_version: Version }

// The slot that's a hash's home until `last_version`, whether or not it's paused.
type Stay {
  slot: Int,
  last_version: Version,
  filled_until: Version,  // The last version before its bucket was removed, or else the latest.
}

// A slot that a key's lookup gets to, by a way that stays the same until `last_version`.
type Stop {
  slot: Int,
  last_version: Version,
  done: ProofOnly<Int>,  // How many of the vacancies it took to send the key here.
}

// Until `last_version`, a key's first `attempts` attempts all land on paused buckets.
type Misses { attempts: Int, last_version: Version }

// A shorter trail than this takes only a few steps to walk again.
const long_trail_size = 4

// What the search for one of a key's tenures leaves for the search for the next.
pub type Search {
  // Every key makes the first attempt, and most make no other, so its trail is spared the Map.
  home_trail: List<Stop> = [],

  // The later attempts' trails, by attempt. A key can make many more attempts than there are
  // buckets, so keeping the short ones too would outgrow a snapshot's memory limit.
  long_trails: Map<Int, List<Stop>> = Map(),
  misses: List<Misses> = [],  // Each has more attempts than the one before, and ends sooner.
}

pub fn Search.new() -> Search { Search {} }

// Returns who owned a hash in a version, and for how long after that. `current` has to be the
// mapping of the latest version. The search is new, or was last used for the tenure before this
// one.
pub fn Search.tenure_from(
  edit self,
  past: History,
  current: Mapping,
  hash: u64,
  version: Version,
) -> Tenure {
  require past.oldest <= version <= past.latest()
  proved require past.ends_with(current) and @notes_hold(past, hash, version)
  claim @notes_hold(past, hash, result.last_version + 1)
  claim result.first_version == version and result.last_version <= past.latest()
  claim owned_throughout(past, result, hash)
  claim terminates

  while @misses.last() is some(misses) and misses.last_version < version { _ = @misses.pop() }

  // The first attempt is skipped if a note says that the key's home is still paused.
  if @misses.is_empty() {
    stay = home_from(past, current, hash, version, edit @home_trail)
    (is_paused, unchanged_until) = past.pause_from(current, stay.slot, version)
    last_version = min(stay.last_version, unchanged_until)

    if not is_paused {
      tenure = tenure_in(past, current, stay, version, last_version)
      proof @notes_last(past, hash, version, tenure.last_version + 1)
      return tenure
    }

    @misses.push(Misses { attempts: 1, last_version })
  }

  @stand_in_from(past, current, hash, version)
}

// Does the same for a key whose home is paused, by making its attempts after the known misses.
fn Search.stand_in_from(
  edit self,
  past: History,
  current: Mapping,
  hash: u64,
  version: Version,
) -> Tenure {
  proved require past.oldest <= version <= past.latest() and past.ends_with(current)
  proved require @notes_hold(past, hash, version)
  proved require @misses.last() is some(misses) and misses.last_version >= version
  claim @notes_hold(past, hash, result.last_version + 1)
  claim result.first_version == version and result.last_version <= past.latest()
  claim owned_throughout(past, result, hash)
  claim terminates

  var known = @misses[@misses.size - 1]
  while known.attempts < max_attempts {
    invariant @notes_hold(past, hash, version) and known.last_version >= version
    invariant gets_to_attempt(past, hash, known.attempts, version, known.last_version)
    decreases max_attempts - known.attempts

    attempt = known.attempts
    var trail = @long_trails.swap_remove(attempt) else []
    stay = home_from(past, current, attempt_hash(hash, attempt), version, edit trail)
    if trail.size >= long_trail_size { @long_trails[attempt] = trail }
    (is_paused, unchanged_until) = past.pause_from(current, stay.slot, version)

    // The key moves when this attempt or an earlier one has another outcome.
    last_version = min(min(stay.last_version, unchanged_until), known.last_version)
    prove @notes_hold(past, hash, version)
    prove every later in version..=last_version {
      past.layout_in(later).owner_slot(hash, 0) == past.layout_in(later).owner_slot(hash, attempt)
    }

    prove every later in version..=last_version {
      past.layout_in(later).owner_slot(hash, attempt)
        == if is_paused { past.layout_in(later).owner_slot(hash, attempt + 1) } else { stay.slot }
    }

    if not is_paused {
      tenure = tenure_in(past, current, stay, version, last_version)
      proof @notes_last(past, hash, version, tenure.last_version + 1)
      return tenure
    }

    known = Misses { attempts: attempt + 1, last_version }
    if @misses.last()?.last_version == last_version { _ = @misses.pop() }
    @misses.push(known)
  }

  // No key is expected to get this far, so it's done the plain way, a version at a time.
  proof @notes_last(past, hash, version, version + 1)
  bucket = copy past.mapping_at(current, version).owner(hash)
  Tenure { bucket, first_version: version, last_version: version }
}

// Names the bucket that a key's lookup ends on from version `first` to `last`. A rename cuts the
// tenure short. They're only looked for here, so those of the paused buckets on the way cost
// nothing.
inline fn tenure_in(
  past: History,
  current: Mapping,
  stay: Stay,
  first: Version,
  last: Version,
) -> Tenure {
  proved require past.oldest <= first <= last <= past.latest() and past.ends_with(current)
  proved require stay.filled_until == past.untouched_until(:slot(stay.slot), first)
  proved require past.layout_in(first).name_in(stay.slot) is not none
  claim result.first_version == first and first <= result.last_version <= last
  claim every version in first..=result.last_version {
    past.layout_in(version).name_in(stay.slot) == result.bucket
  }

  (bucket, named_until) = past.name_from(current, stay.slot, first, stay.filled_until)
  Tenure { bucket, first_version: first, last_version: min(last, named_until) }
}

// Returns a hash's home in a version, and how long it stayed there. `trail` starts empty, and
// collects the vacant slots that the hash passes, so that the search for its next home can carry on
// from them.
inline fn home_from(
  past: History,
  current: Mapping,
  hash: u64,
  version: Version,
  edit trail: List<Stop>,
) -> Stay {
  require past.oldest <= version <= past.latest()
  proved require past.ends_with(current) and is_trail(past, trail, hash, version)
  claim is_trail(past, trail, hash, version)
  claim version <= result.last_version <= past.latest()
  claim result.filled_until == past.untouched_until(:slot(result.slot), version)
  claim past.layout_in(version).name_in(result.slot) is not none
  claim every later in version..=result.last_version {
    past.layout_in(later).home_slot(hash) == result.slot
  }

  claim result.last_version == past.latest()
    or past.layout_in(result.last_version + 1).home_slot(hash) != result.slot

  stay = follow_key(past, current, hash, version, edit trail)
  proof model.home_is_filled(
    past.layout_in(version).names.size,
    past.layout_in(version).vacancies,
    hash,
  )
  proof key_stays(past, hash, version, stay.last_version)
  proof if stay.last_version < past.latest() { change_moves_key(past, hash, stay.last_version) }
  stay
}

// Looks a hash up as `Slots.home` did in a version, and notes the first change that affects that.
inline fn follow_key(
  past: History,
  current: Mapping,
  hash: u64,
  version: Version,
  edit trail: List<Stop>,
) -> Stay {
  spec then = past.layout_in(version)

  require past.oldest <= version <= past.latest()
  proved require past.ends_with(current) and is_trail(past, trail, hash, version)
  claim terminates
  claim is_trail(past, trail, hash, version)
  claim version <= result.last_version <= past.latest()
  claim then.home_slot(hash) == result.slot
  claim result.filled_until == past.untouched_until(:slot(result.slot), version)
  claim leaves_alone(past, hash, version, result.last_version)
  claim result.last_version == past.latest()
    or then.depends_on(hash, changed_slot(past, result.last_version))

  slot_count = past.slot_count_in(current, version)
  prove slot_count == then.names.size and model.is_sound(slot_count, then.vacancies)

  // The key moves at the first change to a slot that it visits, or to the one it would jump to
  // next.
  start = first_stop(past, slot_count, hash, version, edit trail)
  var slot = start.slot, last_version = start.last_version
  spec var done = start.done
  loop {
    invariant is_trail(past, trail, hash, version)
    invariant 0 <= done <= then.vacancies.size
    invariant slot == model.home(slot_count, then.vacancies[..done], hash)
    invariant version <= last_version <= past.latest()
    invariant last_version == past.latest()
      or model.depends_on(
        slot_count,
        then.vacancies[..done],
        hash,
        changed_slot(past, last_version),
      )
    invariant every earlier in version..last_version {
      changed_slot(past, earlier) == slot
        or not model.depends_on(
          slot_count,
          then.vacancies[..done],
          hash,
          changed_slot(past, earlier),
        )
    }

    decreases then.vacancies.size - done

    proof model.home_stays(slot_count, then.vacancies, hash, done)
    proof model.path_grows(slot_count, then.vacancies, hash, done)
    proof past.slot_stays(slot, version, past.untouched_until(:slot(slot), version))
    spec reached = done
    spec done = slot_count - (model.survivors_of(then.vacancies, slot) else 0)

    changed_at = past.next_slot_change(slot, version) else {
      next_slot = current.slots.redirect(hash, slot)
        else return Stay { slot, last_version, filled_until: past.latest() }

      trail.push(Stop { slot, last_version, done: proof_only(reached) })
      slot = next_slot
      continue
    }

    last_version = min(last_version, changed_at)
    change = past.change_at(changed_at)
    prove change.turns(past.layout_in(changed_at), past.layout_in(changed_at + 1))
    prove past.layout_in(changed_at).is_valid() and past.layout_in(changed_at + 1).is_valid()
    :added(vacancy, _, _) = change else return Stay { slot, last_version, filled_until: changed_at }

    // The slot was vacant. Vacancies are filled in reverse order, so the seats were the same just
    // before this one was filled as just after it was made.
    prove model.survivors_of(then.vacancies, slot) == Int(vacancy.survivors)
    prove vacancy.survivors == past.layout_in(changed_at).filled_count()
    prove then.vacancies[..done] == past.layout_in(changed_at).vacancies
    trail.push(Stop { slot, last_version, done: proof_only(reached) })
    slot = past.occupant(current, pick_seat(hash, slot, vacancy.survivors), changed_at)
  }
}

// Returns where to begin a lookup: the trail's last stop that's still vacant, or else the slot that
// the key jumps to.
inline fn first_stop(
  past: History,
  slot_count: Count,
  hash: u64,
  version: Version,
  edit trail: List<Stop>,
) -> Stop {
  proved require past.oldest <= version <= past.latest() and is_trail(past, trail, hash, version)
  proved require slot_count == past.layout_in(version).names.size
  claim terminates
  claim is_trail(past, trail, hash, version) and reaches(past, result, hash, version)

  while trail.pop() is some(stop) {
    if stop.last_version >= version { return stop }
  }

  landing = jump(hash, slot_count)
  last_version = past.next_slot_change(landing.next_slot, version) else past.latest()
  Stop { slot: landing.slot, last_version, done: proof_only(0) }
}
