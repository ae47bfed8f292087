// Reads a snapshot under a limit, and asks it any question that's given. It prints the outcome, and
// how far the process's peak memory has risen, as Linux counts it. test/memory.py runs it.
import buckets { Buckets }
import io

fn bytes_in_status(field: Str) -> Int {
  status = io.read_text("/proc/self/status")
  line = status.lines().first_where(line => line.starts_with(field))
  1024 * (line?.words().get(1)?.to_int() else panic("Linux gives {field}"))
}

// Returns the answer's size, which is printed so that the compiler can't drop the work.
fn ask(client: Buckets, question: Str, key: Str) -> Int {
  match question {
    "lookup" => client.lookup(key).size + client.home(key).size
    "names" => client.names().size
    "paused" => client.paused().size
    "owner_at" => client.owner_at(key, client.oldest_version()).size
    "owners" => client.owners(key).size
    "snapshot" => client.snapshot().size
    "snapshot_since" => client.snapshot_since(client.oldest_version()).size
    else => panic("there's no question called {question}")
  }
}

fn outcome(snapshot: [u8], memory_limit: Size, asked: [Text]) -> Text {
  client = Buckets.from_snapshot(snapshot, memory_limit) catch e {
    return if e is :over_memory_limit(_) { "over" } else { "malformed" }
  }

  [question, key] = asked else return "accepted"
  "{ask(client, question, key)}"
}

fn main() {
  args = Env.args()
  [file, limit, ..] = args else panic("give a file and a limit, and maybe a question and a key")
  memory_limit = Size.of(limit.to_int() else -1) else panic("the limit is a size")
  snapshot = io.read("{file}")
  asked = args[2..].map(arg => "{arg}")
  at_first = bytes_in_status("VmRSS")
  answer = outcome(snapshot, memory_limit, asked)
  Console.print("{answer} {bytes_in_status("VmHWM") - at_first}")
}
