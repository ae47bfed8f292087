// Times the package with a million buckets, or with as many as its argument says.
import buckets { Buckets }
import random

const lookup_count = 1_000_000

data Usage {}

Usage is Shown {
  fn text(self) -> Text { "give a number of buckets that's at least 1000" }
}

fn main() {
  count = match Env.args() {
    [] => 1_000_000
    [arg] if arg.to_int() is some(n) and n >= 1000 => n
    else => fail Usage {}
  }

  names = List.filled_by(count, n => "shard-{n}")
  var shuffled = copy names, rng = random.new(1)
  rng.shuffle(edit shuffled)

  measure("none removed", names, [])
  measure("0.1% removed", names, shuffled[..count / 1000])
  measure("half removed", names, shuffled[..count / 2])
  measure("all but 10 removed", names, shuffled[10..])

  // Each of these takes over the same seat, which is the worst order for a chain of replacements.
  measure("the first and then all but 10 from the end", names, names[..1] + names[11..].reversed())

  measure_pauses("0.1% paused", names, shuffled[..count / 1000])
  measure_pauses("half paused", names, shuffled[..count / 2])
  measure_pauses("99% paused", names, shuffled[count / 100..])
  measure_pauses("all but 10 paused", names, shuffled[10..])
  measure_pauses("all but 1 paused", names, shuffled[1..])
  measure_renames(names, shuffled)
}

fn measure(title: Str, names: [Text], removed: [Text]) {
  Console.print("{names.size.with_commas()} buckets, {title}")
  keys = List.filled_by(lookup_count, n => "user:{n}")

  var buckets = timed("new", 1, () => Buckets.new(names))
  timed("remove", removed.size, () => for name in removed { buckets.remove(name) })
  found = timed("lookup", keys.size, () => keys.sum(key => buckets.lookup(key).size))
  past = timed("owner_at", keys.size, () => keys.sum(key => buckets.owner_at(key, 0).size))
  tenures = timed("owners", keys.size / 10, () => {
    keys[..keys.size / 10].sum(key => buckets.owners(key).size)
  })

  snapshot = timed("snapshot", 1, () => buckets.snapshot())
  client = timed("from_snapshot", 1, () => Buckets.from_snapshot(snapshot))
  timed("add", removed.size, () => for name in reverse removed { buckets.add(name) })

  // The totals are printed so that the compiler can't drop the work.
  Console.print("  a snapshot has {snapshot.size.with_commas()} bytes")
  Console.print("  totals: {found} {past} {tenures} {client.count()}")
}

fn measure_pauses(title: Str, names: [Text], paused: [Text]) {
  Console.print("{names.size.with_commas()} buckets, {title}")

  // Lookups get slower as fewer buckets are live, so fewer are timed.
  keys =
    List.filled_by(20 + lookup_count * (names.size - paused.size) / names.size, n => "user:{n}")

  var buckets = Buckets.new(names)
  timed("pause", paused.size, () => for name in paused { buckets.pause(name) })
  found = timed("lookup", keys.size, () => keys.sum(key => buckets.lookup(key).size))
  homes = timed("home", keys.size, () => keys.sum(key => buckets.home(key).size))
  tenures = timed("owners", keys.size, () => keys.sum(key => buckets.owners(key).size))
  snapshot = timed("snapshot", 1, () => buckets.snapshot())
  client = timed("from_snapshot", 1, () => Buckets.from_snapshot(snapshot))
  timed("resume", paused.size, () => for name in paused { buckets.resume(name) })

  Console.print("  a snapshot has {snapshot.size.with_commas()} bytes")
  Console.print("  totals: {found} {homes} {tenures} {client.count()}")
}

fn measure_renames(names: [Text], renamed: [Text]) {
  Console.print("{names.size.with_commas()} buckets, all renamed")
  keys = List.filled_by(lookup_count, n => "user:{n}")
  new_names = renamed.map(name => name.replace("shard", "node"))

  var buckets = Buckets.new(names)
  timed(
    "rename",
    renamed.size,
    () => for at, name in renamed { buckets.rename(name, new_names[at]) },
  )
  found = timed("lookup", keys.size, () => keys.sum(key => buckets.lookup(key).size))
  tenures = timed("owners", keys.size, () => keys.sum(key => buckets.owners(key).size))
  snapshot = timed("snapshot_since", 1, () => buckets.snapshot_since(0))
  client = timed("from_snapshot", 1, () => Buckets.from_snapshot(snapshot))
  timed("add", renamed.size, () => for name in renamed { buckets.add(name) })

  Console.print("  a snapshot of the history has {snapshot.size.with_commas()} bytes")
  Console.print("  totals: {found} {tenures} {client.count()}")
}

fn timed<R: Owned, E>(call: Str, calls: Size, work: fn() -> R fails E) -> R fails E {
  start = Clock.monotonic()
  answer = work()
  if calls > 0 {
    nanoseconds = (Clock.monotonic() - start).micros() * 1000 / calls
    Console.print("  {call.pad_end(14)}{nanoseconds.with_commas().pad_start(15)} ns a call")
  }

  answer
}
