// Writing or reading a snapshot stays quick when a long name comes before many vacant slots.
import tasks
import ../buckets { Buckets }
import ./scenarios { numbered }

// In its last version, the name of `s0` is followed by 150,000 vacant slots.
fn renamed_before_vacancies(name_size: Size) -> Buckets {
  var service = Buckets.new(List.filled_by(150_002, n => "s{n}"))
  for n in 1..=150_000 { service.remove("s{n}") }
  service.rename("s0", "x".repeat(name_size))
  service
}

fn saved_within(time: Duration, buckets: Buckets) -> List<u8> {
  tasks.isolated(limits: tasks.Limits { cpu: :total(time) }, () => buckets.snapshot())
}

test "a long name before many vacancies is saved in under a second" {
  service = renamed_before_vacancies(4_000_000)
  saved = saved_within(1s, service)
  history = service.snapshot_since(150_000)
  expect saved.size == 4_433_525 and history.size == 4_433_524

  client = Buckets.from_snapshot(history, memory_limit: 100_000_000)
  expect saved_within(1s, client) == saved
  expect Buckets.from_snapshot(saved, memory_limit: 100_000_000) succeeds
}

test "a client can open what it saved, though a long name comes before many vacancies" {
  history = renamed_before_vacancies(255).snapshot_since(150_000)
  saved = Buckets.from_snapshot(history, memory_limit: 100_000_000).snapshot()
  expect history.size == 433_777 and saved.size == 433_778

  reopened = Buckets.from_snapshot(saved, memory_limit: 100_000_000)
  expect reopened.version() == 150_001 and reopened.count() == 2
}

type Digits = missing | in_front | in_the_middle | at_the_end | all_nines

fn long_name(digits: Digits, size: Size) -> Text {
  half = "x".repeat(size / 2)
  match digits {
    :missing => half + half
    :in_front => "8{half}{half}"
    :in_the_middle => "{half}8{half}"
    :at_the_end => "{half}{half}8"
    :all_nines => "9".repeat(size)
  }
}

type Place = Int where 0 <= it < 2000

test "a snapshot takes time for each slot and each byte, and never for each pair of them" (
  long_names: [(Digits, Place); 3],
  kept: [Place; 3],
  past: u8,
) {
  var service = numbered(2000)
  for n in 0..1999 {
    if not kept.has(n) { service.remove("shard-{n}") }
  }

  for at, (digits, place) in long_names {
    names = service.names()
    service.rename(names[place % names.size], long_name(digits, 20_000 + 2 * at))
  }

  first = max(service.version() - Int(past), 0)
  count = tasks.isolated(limits: tasks.Limits { cpu: :total(10us * 2000 + 1us * 60_000) }, () => {
    Buckets.from_snapshot(service.snapshot_since(first)).count()
  })

  expect count == service.count()
}
