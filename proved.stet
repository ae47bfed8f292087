// This file is only here for its proofs. A rule about several calls is a function that makes them.
part of buckets

// Two values agree if they have the same mapping, whatever their versions and their pasts.
pub spec fn Buckets.agrees_with(self, other: Buckets) -> Bool {
  @current.layout() == other.current.layout()
}

pub proof fn agreeing_buckets_answer_alike(a: Buckets, b: Buckets) {
  require a.agrees_with(b)
  claim every key: List<u8> {
    a.lookup(key) == b.lookup(key) and a.home(key) == b.home(key)
  }

  claim every name: Text { a.has(name) == b.has(name) }
  claim a.count() == b.count() and a.names() == b.names() and a.paused() == b.paused()
}

// No two buckets, live or paused, ever share a name. `count` and the paused slots say how many
// buckets there are, so the lists can't hide one.
pub proof fn names_are_never_shared(buckets: Buckets) {
  claim (buckets.names() + buckets.paused()).all_distinct(name => name)
  claim buckets.names().size + buckets.paused().size == buckets.current.layout().filled_count()
}

// Makes the public call that an action stands for, so that the rules below are about those calls.
fn Buckets.call(edit self, action: Action) fails Refusal {
  claim fails
    == (not action.is_allowed_in(old @current.layout()) or old @version() == Int.max_value())

  claim if fails { identical(self, old self) }
  claim if succeeds { action.leads(old @current.layout(), @current.layout()) }
  claim if succeeds { @version() == old @version() + 1 }
  claim @oldest == old @oldest and @past.oldest == old @past.oldest
  claim if succeeds { @past.layouts == old @past.layouts + [@current.layout()] }

  match action {
    :add(name) => @add(name)
    :remove(name) => @remove(name)
    :pause(name) => @pause(name)
    :resume(name) => @resume(name)
    :rename(name, new_name) => @rename(name, new_name)
  }
}

// If two values agree, they accept the same changes, and still agree afterward.
fn change_both(edit a: Buckets, edit b: Buckets, action: Action) {
  proved require a.agrees_with(b) and a.version() == b.version()
  claim a.agrees_with(b) and a.version() == b.version()

  spec before = a.current.layout()
  a.call(action) catch _ {}
  b.call(action) catch _ {}
  proof if a.version() > old a.version() {
    action_has_one_outcome(action, before, a.current.layout(), b.current.layout())
  }
}

// Restoring buckets in reverse order of removal brings back the earlier mapping exactly.
fn remove_then_restore(edit buckets: Buckets, names: [Text]) fails Refusal {
  claim terminates
  claim if succeeds { buckets.agrees_with(old buckets) }
  claim if succeeds {
    every key: List<u8> { buckets.lookup(key) == (old buckets).lookup(key) }
  }

  // Any live buckets can leave and return, as long as one stays and there are versions to spare.
  claim succeeds
    == (names.all_distinct(name => name)
      and names.all(name => (old buckets).has(name))
      and names.size < old buckets.count()
      and old buckets.version() + 2 * names.size <= Int.max_value())

  claim if succeeds { buckets.version() == old buckets.version() + 2 * names.size }

  name = names.first() else return
  spec before = buckets.current.layout()
  buckets.remove(name)
  spec without = buckets.current.layout()

  // allow(deep-input): Nothing calls this function, so it never runs.
  remove_then_restore(edit buckets, names[1..])
  buckets.add(name)
  proof layout.adding_has_one_outcome(without, name, before, buckets.current.layout())
}

// What a service may do between a bucket's removal and its return. Calls that only read aren't
// listed, since they can't change anything.
type Detour =
  | leave(Text, List<Detour>)        // A bucket is removed, and returns after more detours.
  | visit(Text, List<Detour>)        // A bucket is added, and is removed after more detours.
  | alias(Text, Text, List<Detour>)  // A bucket is renamed, and renamed back after more detours.
  | forget_before(Int)

// The mapping comes back whatever is done in between, if that's undone in reverse order too. A call
// that begins a detour may be refused. The one that ends it is only refused for lack of versions.
fn take_detour(edit buckets: Buckets, detour: Detour) fails Refusal {
  claim terminates
  claim if succeeds { buckets.agrees_with(old buckets) }
  claim if fails { buckets.version() == Int.max_value() }

  spec before = buckets.current.layout()
  match detour {
    :leave(name, meanwhile) => {
      buckets.remove(name) catch _ { return }
      spec without = buckets.current.layout()
      for inner in meanwhile {
        invariant buckets.current.layout() == without

        take_detour(edit buckets, inner)
      }

      proof layout.added_bucket_is_live(before, without, name)
      prove not buckets.has(name)
        and not buckets.is_paused(name)
        and not buckets.current.slots.is_full()
      buckets.add(name)

      // The return starts from the layout that the removal left.
      prove buckets.current.layout().is_after_adding(without, name)
      proof layout.adding_has_one_outcome(without, name, before, buckets.current.layout())
    }
    :visit(name, meanwhile) => {
      buckets.add(name) catch _ { return }
      spec larger = buckets.current.layout()
      for inner in meanwhile {
        invariant buckets.current.layout() == larger

        take_detour(edit buckets, inner)
      }

      proof layout.added_bucket_is_live(larger, before, name)
      buckets.remove(name)
      proof layout.removing_has_one_outcome(larger, name, before, buckets.current.layout())
    }
    :alias(name, new_name, meanwhile) => {
      buckets.rename(name, new_name) catch _ { return }
      spec aliased = buckets.current.layout()
      for inner in meanwhile {
        invariant buckets.current.layout() == aliased

        take_detour(edit buckets, inner)
      }

      proof layout.renaming_can_be_undone(before, aliased, name, new_name)
      buckets.rename(new_name, name)
      proof layout.renaming_has_one_outcome(
        aliased,
        new_name,
        name,
        before,
        buckets.current.layout(),
      )
    }
    :forget_before(version) => buckets.forget_before(version) catch _ {}
  }
}

// A rename doesn't change which place the next added bucket takes. That bucket gets the keys that
// it would have got anyway, whatever it's called, so the old name has no right to the old keys.
fn rename_then_add(
  edit service: Buckets,
  edit twin: Buckets,
  name: Str,
  new_name: Str,
  added: Str,
  twins_added: Str,
) fails Refusal {
  proved require service.agrees_with(twin)
  claim if succeeds {
    every key: List<u8> {
      (service.lookup(key) == added) == (twin.lookup(key) == twins_added)
    }
  }

  spec before = twin.current.layout()
  service.rename(name, new_name)
  spec after = service.current.layout()
  service.add(added)
  twin.add(twins_added)
  prove every hash: u64 {
    (service.current.layout().owner(hash) == added)
      == (twin.current.layout().owner(hash) == twins_added)
  } by {
    layout.names_dont_steer_additions(
      after,
      before,
      service.current.layout(),
      twin.current.layout(),
      added,
      twins_added,
      hash,
    )
  }
}

// Any call that edits a value.
type Call = change(Action) | forget_before(Int)

// A key's owner in a past version is what a lookup returned in that version, whatever calls have
// been made or refused since, for as long as that version is kept.
fn look_back(edit buckets: Buckets, calls: [Call], key: [u8]) -> Text fails UnknownVersion {
  claim succeeds == (buckets.oldest_version() <= old buckets.version())
  claim if succeeds { result == (old buckets).lookup(key) }

  // The answers for earlier versions don't change either, even if they came from a snapshot.
  claim every version in buckets.oldest_version()..=old buckets.version() {
    buckets.owner_at(key, version) == (old buckets).owner_at(key, version)
  }

  // Only `forget_before` forgets.
  claim if calls.all(made => made is not :forget_before(_)) {
    buckets.oldest_version() == old buckets.oldest_version()
  }

  then = buckets.version()
  for call in calls {
    invariant then <= buckets.version() and old buckets.oldest_version() <= buckets.oldest_version()
    invariant every version in buckets.oldest_version()..=then {
      buckets.past.layout_in(version) == (old buckets).past.layout_in(version)
    }

    match call {
      :change(action) => buckets.call(action) catch _ {}
      :forget_before(version) => buckets.forget_before(version) catch _ {}
    }
  }

  buckets.owner_at(key, then)
}

// Whether `twin` has this value's buckets in the same places, with none of them paused.
pub spec fn Buckets.has_twin(self, twin: Buckets) -> Bool {
  @current.layout().without_pauses() == twin.current.layout()
}

// A pause that has ended leaves no trace. Whatever calls a service makes, it keeps a twin that only
// makes the additions, removals and renames that were accepted. The twin's owners are the service's
// homes.
fn skip_pauses(edit service: Buckets, edit twin: Buckets, calls: [Call]) fails Refusal {
  proved require service.has_twin(twin) and twin.version() <= service.version()
  claim succeeds and service.has_twin(twin)
  claim every key: List<u8> { service.home(key) == twin.lookup(key) }
  claim if service.paused().is_empty() { service.agrees_with(twin) }

  for call in calls {
    invariant service.has_twin(twin) and twin.version() <= service.version()

    spec before = twin.current.layout()
    match call {
      :change(action) => {
        service.call(action) catch _ { continue }
        if action is :pause(_) | :resume(_) { continue }

        spec after = service.current.layout().without_pauses()
        twin.call(action)
        proof action_has_one_outcome(action, before, after, twin.current.layout())
      }
      :forget_before(version) => service.forget_before(version) catch _ {}
    }
  }
}

// So services with the same start and the same additions, removals and renames agree whenever they
// have the same buckets paused.
pub proof fn only_current_pauses_matter(a: Buckets, b: Buckets, twin: Buckets) {
  require a.has_twin(twin), b.has_twin(twin)
  require every name: Text { a.is_paused(name) == b.is_paused(name) }
  claim a.agrees_with(b)

  prove every slot, item in a.current.names {
    if item is some(name) {
      a.is_paused(name) == a.current.paused.has(slot)
        and b.is_paused(name) == b.current.paused.has(slot)
    }
  }

  layout.paused_slots_are_equal(a.current.layout(), b.current.layout())
}

// A client that reads a snapshot gets the same answers as the service that wrote it.
fn send_snapshot(service: Buckets, memory_limit: Size) -> Buckets fails SnapshotError {
  claim succeeds == service.fits(service.version(), memory_limit)
  claim if succeeds {
    result.agrees_with(service) and result.version() == service.version()
  }

  bytes = service.snapshot()
  Buckets.from_snapshot(bytes, memory_limit)
}

// It also gets the same past owners, for the versions that it was sent.
fn send_history(service: Buckets, first: Version, memory_limit: Size) -> Buckets
    fails UnknownVersion | SnapshotError {
  claim succeeds
    == (service.oldest_version() <= first <= service.version()
      and service.fits(first, memory_limit))
  claim if succeeds {
    result.agrees_with(service) and result.version() == service.version()
  }

  claim if succeeds { result.oldest_version() == first }
  claim if succeeds {
    every version in first..=service.version() {
      every key: List<u8> {
        result.owner_at(key, version) == service.owner_at(key, version)
      }
    }
  }

  bytes = service.snapshot_since(first)
  prove service.wrote(bytes, first)
  Buckets.from_snapshot(bytes, memory_limit)
}

// A client that has made no changes can read back any snapshot that it writes, under the limit that
// it first read with. That holds whatever bytes it was sent, and whichever versions it forgets.
fn save_and_reopen(bytes: [u8], memory_limit: Size, oldest: Int, first: Int) fails SnapshotError {
  claim succeeds

  var client = Buckets.from_snapshot(bytes, memory_limit) catch _ { return }
  spec received = client.past
  client.forget_before(oldest) catch _ {}
  saved = client.snapshot_since(first) catch _ { return }
  proof memory.less_history_needs_less(received, first - received.oldest)
  prove client.past.layout_in(first) == received.layouts[first - received.oldest]
  prove client.past.changes[first - client.past.oldest..]
    == received.changes[first - received.oldest..]
  _ = Buckets.from_snapshot(saved, memory_limit)
}

// However often a key's owners repeat a name, the copies are within the limit that was read with.
fn read_then_list_owners(bytes: [u8], memory_limit: Size, key: [u8]) -> List<Tenure>
    fails SnapshotError {
  claim if succeeds {
    result.sum(tenure => 100 + tenure.bucket.size) <= memory_limit
  }

  client = Buckets.from_snapshot(bytes, memory_limit)
  tenures = client.owners(key)
  spec (layout, actions) = (client.past.layouts[0], actions_of(client.past.changes))
  spec longest = memory.longest_name(layout.names, actions)
  prove every tenure in tenures { tenure.bucket.size <= longest } by {
    memory.no_name_is_longer(client.past, tenure.first_version - client.past.oldest)
    prove client.past.owner_in(tenure.first_version, hash_of(key)) == tenure.bucket
  }

  // The first tenure's name is paid for by its slot, and each of the others by a change.
  prove tenures[0].first_version == client.past.oldest
  prove client.past.owner_in(client.past.oldest, hash_of(key)) == tenures[0].bucket
  prove layout.name_in(layout.owner_slot(hash_of(key), 0)) == tenures[0].bucket
  prove 100 + tenures[0].bucket.size <= memory.for_slots(layout.names)
  proof sum_bounds(
    tenures[1..],
    tenure => 100 + tenure.bucket.size,
    0,
    1000 + memory.bytes_past_short(longest),
  )
  prove 1000 * actions.size <= memory.for_changes(actions)
  prove (tenures.size - 1) * (1000 + memory.bytes_past_short(longest))
    <= actions.size * (1000 + memory.bytes_past_short(longest))
  tenures
}
