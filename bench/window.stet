// Slides a window of readings along, by adding the next one and taking out the oldest. It prints
// the answers and how each removal compares with `remove`, and logs the times.
import flatsorted { Entry, FlatMap }

const size = 86_400

// A run of 5,000 steps is timed in parts, so that a busy machine only spoils some of them.
const part_count = 50
const part_size = 100

fn ascending(a: Int, b: Int) -> Bool { a < b }

type Way = key | before | batch

// Returns whether it handed back just the oldest reading.
fn Way.remove(self, edit log: FlatMap<Int, Int>, oldest: Int) -> Bool {
  taken = match self {
    :key => return log.remove(oldest, ascending) == oldest
    :before => log.remove_before(oldest + 1, ascending)
    :batch => log.remove_batch([oldest], ascending)
  }

  taken.entries == [Entry { key: oldest, value: oldest }]
}

// Lowers each part's time in `best` if this run was quicker, and says what the run left.
fn Way.slide(self, edit best: [Duration]) -> Text {
  var log = FlatMap.of(List.filled_by(size, key => Entry<Int, Int> { key, value: key }), ascending)
  var right = 0
  for part in 0..part_count {
    start = Clock.monotonic()
    for oldest in part * part_size..(part + 1) * part_size {
      log.insert(size + oldest, size + oldest, ascending)
      right += Int(@remove(edit log, oldest))
    }

    best[part] = min(best[part], Clock.monotonic() - start)
  }

  (first, last) = (log.entries[0].key, log.entries[log.size() - 1].key)
  "{right} handed back, {log.size()} left from {first} to {last}"
}

fn main() {
  var best = Way.all.map(_ => List.filled(part_count, 1h)), answers = Way.all.map(_ => Text())
  for _ in 0..5 {
    for i, way in Way.all { answers[i] = way.slide(edit best[i]) }
  }

  by_key = best[Int(Way.key)].sum()
  for i, way in Way.all {
    time = best[i].sum()
    Log.line("{way.name} {time}")
    Console.print(
      "{way.name}: {answers[i]}, {if time * 2 <= by_key * 3 { "in time" } else { "slow" }}"
    )
  }
}
