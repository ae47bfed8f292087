// Groups the slots' names into runs that count up, such as "shard-8", "shard-9", "shard-10". A huge
// number of buckets is nearly always named that way, so a snapshot needs only a few runs.

// A live slot's name, and how many of the slots after it count up from there.
pub data Run { first: Str, followers: Size }

// A vacant slot uses up a number without ending its run, so removals add no runs.
pub fn runs_of(names: [Text?]) -> List<Run> {
  var runs = List<Run>(), expected = List<u8>()
  for name in names {
    count_up(edit expected)
    if name is some(first) and (runs.is_empty() or first.bytes != expected) {
      runs.push(Run { first, followers: 0 })
      expected = copy first.bytes
    } else if edit runs.last() is some(run) {
      run.followers += 1
    }
  }

  runs
}

// Adds 1 to the last number in a name, and keeps its leading zeros. A name with no digits stays as
// it is.
pub fn count_up(edit name: List<u8>) {
  var at = name.find_last_where(byte => byte.is_digit()) else return
  while name[at] == '9' {
    name[at] = '0'
    if at == 0 or not name[at - 1].is_digit() {
      name.insert(at, '1')
      return
    }

    at -= 1
  }

  name[at] += 1
}
