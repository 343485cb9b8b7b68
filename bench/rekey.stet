// Changes of all the keys at full size. It prints their answers, and logs their times.
import flatsorted { Entry, FlatMap }

const size = 10_000_000

fn ascending(a: Int, b: Int) -> Bool { a < b }

fn report(name: Str, change: fn(Int) -> Int) {
  var log = FlatMap.of(List.filled_by(size, key => Entry<Int, Int> { key, value: key }), ascending)
  start = Clock.monotonic()
  left_over = log.change_keys(ascending, change)
  Log.line("{name} {Clock.monotonic() - start}")

  (first, last) = (log.entries[0], log.entries[log.size() - 1])
  Console.print("{name}: {first.key}={first.value} to {last.key}={last.value}")
  Console.print("{name}: {log.size()} stay, {left_over.size} handed back")
}

// In this project, `must not panic` covers these closures too. None of them really wraps.
fn main() {
  report("an hour later", time => time +% 3600)
  report("reversed", time => 0 -% time)
  report("shuffled", time => (time *% 3_141_593) % size)
  report("to the minute", time => time / 60)
}
