// Groups the slots' names into runs that count up, such as "shard-8", "shard-9", "shard-10". A huge
// number of buckets is nearly always named that way, so a snapshot needs only a few runs.

// A filled slot's name, and how many of the slots after it count up from there.
pub data Run { first: Str, followers: Size }

// A vacant slot uses up a number without ending its run, so removals add no runs.
pub fn runs_of(names: [Text?]) -> List<Run> {
  claim result.map(as_spec) == runs_from(names, 0)

  var runs = List<Run>(), expected = Counter.new([])
  for slot, name in names {
    invariant expected.name == name_of(names, slot - 1)
    invariant runs.is_empty() == not has_run_before(names, slot)
    invariant runs_from(names, 0)
      == if runs.last() is some(run) {
        followers = run.followers + followers_from(names, slot)
        runs[..runs.size - 1].map(as_spec)
          + [SpecRun { first: run.first, followers }]
          + runs_from(names, slot)
      } else {
        runs_from(names, slot)
      }

    expected.count_up()
    if name is some(first) and (runs.is_empty() or first.bytes != expected.name) {
      runs.push(Run { first, followers: 0 })
      expected = Counter.new(first)
    } else if edit runs.last() is some(run) {
      run.followers += 1
    }
  }

  runs
}

// A name that counts up. It keeps its last digit's place, since searching a long name again for
// each vacant slot after it would take minutes.
pub type Counter { pub readonly name: List<u8>, last_digit: Int? }
  claim is_last_digit(@name, @last_digit)

pub fn Counter.new(name: [u8]) -> Counter {
  Counter { name, last_digit: name.find_last_where(byte => byte.is_digit()) }
}

// Adds 1 to the last number in the name, and keeps its leading zeros. A name with no digits stays
// as it is.
pub fn Counter.count_up(edit self) {
  claim @name == next_name(old @name)
  claim terminates

  proof last_number_counts_up(@name, @last_digit)
  last_digit = @last_digit else return
  var at = last_digit
  while @name[at] == '9' {
    invariant 0 <= at <= last_digit and @name[at].is_digit() and is_last_digit(@name, last_digit)
    invariant next_name(old @name) == plus_one(@name[..at + 1]) + @name[at + 1..]

    @name[at] = '0'
    if at == 0 or not @name[at - 1].is_digit() {
      @name.insert(at, '1')
      @last_digit = last_digit + 1
      return
    }

    at -= 1
  }

  @name[at] += 1
}

// The rest is only for proofs. It defines the runs as FORMAT.md does.

// A Run, without the limits on code's numbers and texts.
pub spec data SpecRun { first: List<u8>, followers: Int }

pub spec fn as_spec(run: Run) -> SpecRun { SpecRun { first: run.first, followers: run.followers } }

pub spec fn next_name(name: [u8]) -> [u8] {
  last = name.last() else return []
  if last.is_digit() { plus_one(name) } else { next_name(name[..name.size - 1]) + [last] }
}

// Adds 1 to the digits at the end of a name.
spec fn plus_one(name: [u8]) -> [u8] {
  last = name.last() else return ['1']
  if not last.is_digit() { return name + ['1'] }
  if last == '9' {
    plus_one(name[..name.size - 1]) + ['0']
  } else {
    name[..name.size - 1] + [last + 1]
  }
}

spec fn is_last_digit(name: [u8], found: Int?) -> Bool {
  at = found else return every byte in name { not byte.is_digit() }
  0 <= at < name.size
    and name[at].is_digit()
    and every later in at + 1..name.size { not name[later].is_digit() }
}

proof fn last_number_counts_up(name: [u8], last_digit: Int?) {
  require is_last_digit(name, last_digit)
  decreases name.size
  claim next_name(name)
    == if last_digit is some(at) { plus_one(name[..at + 1]) + name[at + 1..] } else { name }

  if name.last() is some(last) and not last.is_digit() {
    last_number_counts_up(name[..name.size - 1], last_digit)
  }
}

// A filled slot's name, or the one that a vacant slot uses up.
pub spec fn name_of(names: [Text?], slot: Int) -> [u8] {
  decreases slot + 1

  if not 0 <= slot < names.size { return [] }
  if names[slot] is some(name) { name.bytes } else { next_name(name_of(names, slot - 1)) }
}

pub spec fn has_run_before(names: [Text?], slot: Int) -> Bool {
  decreases slot
  claim if not result and slot <= names.size { name_of(names, slot - 1) == [] }

  0 < slot <= names.size and (names[slot - 1] is not none or has_run_before(names, slot - 1))
}

pub spec fn starts_run(names: [Text?], slot: Int) -> Bool {
  0 <= slot < names.size
    and names[slot] is some(name)
    and not (has_run_before(names, slot) and name.bytes == next_name(name_of(names, slot - 1)))
}

// How many slots there are from this one to the start of the next run.
pub spec fn followers_from(names: [Text?], slot: Int) -> Int {
  decreases names.size - slot
  claim 0 <= result <= max(names.size - slot, 0)

  if slot >= names.size or starts_run(names, slot) {
    0
  } else {
    1 + followers_from(names, slot + 1)
  }
}

// The runs that start at this slot or a later one.
pub spec fn runs_from(names: [Text?], slot: Int) -> [SpecRun] {
  decreases names.size - slot

  if slot >= names.size { return [] }
  later = runs_from(names, slot + 1)
  if starts_run(names, slot) { [run_at(names, slot)] + later } else { later }
}

pub spec fn run_at(names: [Text?], slot: Int) -> SpecRun {
  SpecRun { first: name_of(names, slot), followers: followers_from(names, slot + 1) }
}
