// Why a search gives the right answers. This is only for proofs.
part of search

// Whether a tenure's bucket owned a hash in each of its versions.
pub spec fn owned_throughout(past: History, tenure: Tenure, hash: u64) -> Bool {
  tenure.first_version <= tenure.last_version
    and every version in tenure.first_version..=tenure.last_version {
      past.owner_in(version, hash) == tenure.bucket
    }
}

// Whether all that a search has noted about a key is true from this version on.
pub spec fn Search.notes_hold(self, past: History, hash: u64, version: Int) -> Bool {
  past.oldest <= version
    and is_trail(past, @home_trail, hash, version)
    and (every attempt, trail in @long_trails {
      0 < attempt < max_attempts and is_trail(past, trail, attempt_hash(hash, attempt), version)
    })
    and every misses in @misses {
      gets_to_attempt(past, hash, misses.attempts, version, misses.last_version)
    }
}

// Whether a key's earlier attempts all land on paused buckets, in each of these versions.
spec fn gets_to_attempt(past: History, hash: u64, attempt: Int, first: Int, last: Int) -> Bool {
  0 < attempt and past.oldest <= first and last <= past.latest() and every version in first..=last {
    past.layout_in(version).owner_slot(hash, 0) == past.layout_in(version).owner_slot(hash, attempt)
  }
}

// Whether a key passes each of these stops in a version, apart from those that are out of date.
spec fn is_trail(past: History, trail: [Stop], hash: u64, version: Int) -> Bool {
  every stop in trail {
    stop.last_version < version or passes(past, stop, hash, version)
  }
}

// Whether the lookup also goes on from that slot, which stays vacant until the stop's last version.
spec fn passes(past: History, stop: Stop, hash: u64, version: Int) -> Bool {
  past.oldest <= version <= past.latest()
    and reaches(past, stop, hash, version)
    and model.survivors_of(past.layout_in(version).vacancies, stop.slot) is not none
    and every earlier in version..stop.last_version { changed_slot(past, earlier) != stop.slot }
}

// Whether a key's lookup in a version gets to a stop's slot, and the stop's last version is when
// the way there first changes. A change to the stop's own slot may count or not.
spec fn reaches(past: History, stop: Stop, hash: u64, version: Int) -> Bool {
  require past.oldest <= version <= past.latest()

  then = past.layout_in(version)
  0 <= stop.done <= then.vacancies.size
    and stop.slot == model.home(then.names.size, then.vacancies[..stop.done], hash)
    and version <= stop.last_version <= past.latest()
    and (stop.last_version == past.latest()
      or model.depends_on(
        then.names.size,
        then.vacancies[..stop.done],
        hash,
        changed_slot(past, stop.last_version),
      ))
    and every earlier in version..stop.last_version {
      changed_slot(past, earlier) == stop.slot
        or not model.depends_on(
          then.names.size,
          then.vacancies[..stop.done],
          hash,
          changed_slot(past, earlier),
        )
    }
}

// Whether the changes from `first` up to `last` leave alone the slots that a key then depended on.
spec fn leaves_alone(past: History, hash: u64, first: Int, last: Int) -> Bool {
  require past.oldest <= first <= last <= past.latest()

  every version in first..last {
    not past.layout_in(first).depends_on(hash, changed_slot(past, version))
  }
}

// The slot that was filled or vacated. Any other change gives -1, which no lookup depends on.
spec fn changed_slot(past: History, version: Int) -> Int {
  require past.oldest <= version < past.latest()

  match past.changes[version - past.oldest] {
    :added(vacancy, _, _) | :removed(vacancy, _, _) => vacancy.slot
    :paused(_, _, _) | :resumed(_, _, _) | :renamed(_, _, _, _) => -1
  }
}

proof fn Search.notes_last(self, past: History, hash: u64, first: Int, last: Int) {
  require first <= last, @notes_hold(past, hash, first)
  claim @notes_hold(past, hash, last)

  trail_lasts(past, @home_trail, hash, first, last)
}

proof fn trail_lasts(past: History, trail: [Stop], hash: u64, first: Int, last: Int) {
  require first <= last, is_trail(past, trail, hash, first)
  claim is_trail(past, trail, hash, last)

  prove every stop in trail { stop.last_version < last or passes(past, stop, hash, last) } by {
    if last <= stop.last_version { stop_lasts(past, stop, hash, first, last) }
  }
}

// While a slot stays vacant, so do all those that were removed before it.
proof fn stop_lasts(past: History, stop: Stop, hash: u64, first: Int, last: Int) {
  spec start = past.layout_in(first)

  require passes(past, stop, hash, first), first <= last <= stop.last_version

  claim passes(past, stop, hash, last)

  model.home_stays(start.names.size, start.vacancies, hash, stop.done)
  past.slot_stays(stop.slot, first, last)
}

// A key keeps its home until the first change to a slot that it depends on, and no longer.
proof fn key_stays(past: History, hash: u64, first: Int, last: Int) {
  spec start = past.layout_in(first)

  require past.oldest <= first <= last <= past.latest(), leaves_alone(past, hash, first, last)
  decreases last - first

  claim every version in first..=last {
    past.layout_in(version).home_slot(hash) == start.home_slot(hash)
  }

  claim every slot: Int {
    past.layout_in(last).depends_on(hash, slot) == start.depends_on(hash, slot)
  }

  if first < last {
    key_stays(past, hash, first, last - 1)
    change_moves_key(past, hash, last - 1)
  }
}

proof fn change_moves_key(past: History, hash: u64, version: Int) {
  spec (before, after) = (past.layout_in(version), past.layout_in(version + 1))
  spec moves = before.home_slot(hash) != after.home_slot(hash)

  require past.oldest <= version < past.latest()

  claim moves == before.depends_on(hash, changed_slot(past, version))
  claim if not moves {
    every slot: Int {
      before.depends_on(hash, slot) == after.depends_on(hash, slot)
    }
  }

  match past.changes[version - past.oldest].action() {
    :add(name) => layout.what_moves_a_key(after, before, name, hash)
    :remove(name) => layout.what_moves_a_key(before, after, name, hash)
    :pause(_) | :resume(_) | :rename(_, _) =>
      model.no_lookup_depends_on(before.names.size, before.vacancies, hash, -1)
  }
}
