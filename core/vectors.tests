// Checks the package against the files of vectors, which test/check_client.py checks the sample
// client against too. If one of these fails, deployed clients would disagree with us.
import codec
import ../buckets { Buckets, Version }

// Checks a service's snapshot against a file, and then its answers and its client's.
fn check_vectors(file: [u8], service: Buckets, first: Version, has_homes: Bool) {
  lines = (file.utf8() else panic("the vectors are text")).lines()
  saved = codec.from_hex(lines[1]) else panic("the snapshot is in hex")
  expect service.snapshot_since(first) == saved

  for buckets in [service, Buckets.from_snapshot(saved)] {
    for line in lines[2..] {
      (key, _) = line.cut(' ')
      var answers = buckets.owners(key).map(tenure => "{tenure.first_version}:{tenure.bucket}")
      if has_homes { answers.push("home:{buckets.home(key)}") }
      expect "{key} {answers.join(" ")}" == line
    }
  }
}

// It has vacancies from before its first version, and later fills them, grows and shrinks.
fn service_of_the_vectors() -> Buckets {
  var service = Buckets.new(List.filled_by(150, n => "n{(n + 5).zero_pad(2)}.x") + ["ash", "ёлка"])
  for n in 0..140 { service.remove("n{(n * 37 % 150 + 5).zero_pad(2)}.x") }
  service.forget_before(130)

  for n in 0..160 { service.add("m{n}") }
  for n in reverse 145..160 { service.remove("m{n}") }
  for n in 0..40 { service.remove("m{n * 3}") }
  service
}

const vectors: [u8] = embed "../test/data/vectors.txt"

test "the format and the mapping haven't changed" {
  check_vectors(vectors, service_of_the_vectors(), 130, has_homes: false)
}

// It starts with vacancies and paused buckets, and has buckets come and go among them. Then all but
// one are paused, so that a key needs many attempts, and most of them are resumed in another order.
fn service_of_the_pause_vectors() -> Buckets {
  var service = Buckets.new(List.filled_by(140, n => "n{n}") + ["ёлка"])
  for n in 0..110 { service.remove("n{n * 37 % 140}") }
  for n in 110..120 { service.pause("n{n * 37 % 140}") }
  service.pause("ёлка")
  service.forget_before(service.version())

  for n in 0..12 { service.add("m{n}") }
  for n in 120..126 { service.remove("n{n * 37 % 140}") }
  for name in service.names()[1..] { service.pause(name) }
  service.add("oak")
  paused = service.paused()
  for n in 0..24 { service.resume(paused[n * 7 % paused.size]) }
  service.remove("oak")
  service
}

const pause_vectors: [u8] = embed "../test/data/pause_vectors.txt"

test "format 2 and its stand-ins haven't changed" {
  check_vectors(pause_vectors, service_of_the_pause_vectors(), 121, has_homes: true)
}

// It renames live and paused buckets, and gives their old names to added and renamed ones.
fn service_of_the_rename_vectors() -> Buckets {
  var service = Buckets.new(List.filled_by(8, n => "n{n}"))
  service.remove("n2")
  service.pause("n5")
  service.rename("n0", "ash")
  service.forget_before(3)

  service.rename("n5", "ёлка")
  service.rename("n1", "n2")
  service.add("n1")
  service.pause("n3")
  service.rename("n4", "n5")
  service.resume("ёлка")
  service.remove("n2")
  service.add("n4")
  service.rename("n4", "oak")
  service.rename("n3", "elm")
  service.rename("ash", "n0")
  service
}

const rename_vectors: [u8] = embed "../test/data/rename_vectors.txt"

test "format 3 and its names haven't changed" {
  check_vectors(rename_vectors, service_of_the_rename_vectors(), 3, has_homes: true)
}
