// Why the history's indexes give the right answers. This is only for proofs.
part of history

spec type Place = slot(Int) | seat(Int)

spec fn Change.touches(self, place: Place) -> Bool {
  match place {
    :slot(slot) => slot == @vacancy.slot
    :seat(seat) => seat == @vacancy.seat or (@action == :remove and seat == @vacancy.survivors)
  }
}

// The versions at which a change was made to a slot or a seat.
spec fn versions_touching(oldest: Int, changes: [Change], place: Place) -> [Int] {
  claim every version in result {
    oldest <= version < oldest + changes.size and changes[version - oldest].touches(place)
  }

  claim every at, change in changes {
    if change.touches(place) { result.has(oldest + at) }
  }

  claim is_rising(result)

  last = changes.last() else return []
  before = versions_touching(oldest, changes[..changes.size - 1], place)
  if last.touches(place) { before + [oldest + changes.size - 1] } else { before }
}

spec fn is_rising(versions: [Int]) -> Bool {
  every j in 0..versions.size {
    every i in 0..j { versions[i] < versions[j] }
  }
}
