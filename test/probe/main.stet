// Reads a snapshot under a limit, and prints the outcome and how far that raised the process's peak
// memory, as Linux counts it. test/memory.py runs it.
import buckets { Buckets }
import io

fn bytes_in_status(field: Str) -> Int {
  status = io.read_text("/proc/self/status")
  line = status.lines().first_where(line => line.starts_with(field))
  1024 * (line?.words().get(1)?.to_int() else panic("Linux gives {field}"))
}

fn main() {
  [file, limit] = Env.args() else panic("give a file and a limit")
  memory_limit = Size.of(limit.to_int() else -1) else panic("the limit is a size")
  snapshot = io.read("{file}")
  at_first = bytes_in_status("VmRSS")

  _ = Buckets.from_snapshot(snapshot, memory_limit) catch e {
    outcome = if e is :over_memory_limit(_) { "over" } else { "malformed" }
    Console.print("{outcome} {bytes_in_status("VmHWM") - at_first}")
    return
  }

  Console.print("accepted {bytes_in_status("VmHWM") - at_first}")
}
