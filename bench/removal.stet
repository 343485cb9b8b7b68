// Removals and differences at full size. It prints their answers, and logs their times.
import flatsorted { Entry, FlatMap, FlatSet }
import random
import tasks

const size = 10_000_000

fn ascending(a: Int, b: Int) -> Bool { a < b }

fn report(name: Str, work: fn() -> Int) {
  start = Clock.monotonic()
  answer = work()
  Log.line("{name} {Clock.monotonic() - start}")
  Console.print("{name} {answer}")
}

fn shuffled_multiples(step: Int) -> List<Int> {
  var rng = random.new(1), keys = List.filled_by(size / step, i => i * step)
  rng.shuffle(edit keys)
  keys
}

fn time_removals() {
  var log = FlatMap.of(List.filled_by(size, key => Entry<Int, Int> { key, value: key }), ascending)
  (hundreds, evens) = (shuffled_multiples(100), shuffled_multiples(2))
  report("the oldest day", () => log.remove_before(86_400, ascending).size())
  report("a batch of 100,000", () => log.remove_batch(hundreds, ascending).size())
  report("one in 100 by a test", () => log.remove_where((_, value) => value % 100 == 1).size())
  report("the newest, bit by bit", () => {
    var taken = 0
    for back in 1..=100_000 { taken += log.remove_from(size - back, ascending).size() }
    taken
  })

  report("a batch of 5 million", () => log.remove_batch(evens, ascending).size())
}

fn documents(edit rng: random.Rng, count: Size) -> FlatSet<Int> {
  FlatSet.of(List.filled_by(count, _ => rng.below(size)), ascending)
}

fn time_differences() {
  var rng = random.new(1)
  rain = documents(edit rng, size / 2)
  for count in [size / 4, 100_000, 1000] {
    wind = documents(edit rng, count)
    report("{count}: rain and wind", () => rain.intersection(wind, ascending).size())
    report("{count}: rain but not wind", () => rain.difference(wind, ascending).size())
    report("{count}: wind but not rain", () => wind.difference(rain, ascending).size())
  }
}

type Kind = range | batch | by_test

fn Kind.cut(self, edit set: FlatSet<Int>, keys: [Int]) -> FlatSet<Int> {
  (low, high) = (keys[0], keys[keys.size - 1])
  match self {
    :range => set.remove_range_inclusive(low, high, ascending)
    :batch => set.remove_batch(keys, ascending)
    :by_test => set.remove_where(key => low <= key <= high)
  }
}

// Keeps five keys from each of 100,000 sets of 1,000, and fails if that takes over 30 MB.
fn keep_five(kind: Kind, is_handed_back: Bool) -> Int {
  keys = List.filled_by(1000, key => key)
  tasks.isolated(limits: tasks.Limits { memory: 30_000_000 }, () => {
    sets = List.filled_by(100_000, _ => {
      var set = FlatSet.of(keys, ascending)
      taken = kind.cut(edit set, if is_handed_back { keys[..5] } else { keys[5..] })
      if is_handed_back { taken } else { set }
    })

    sets.sum(set => set.keys.sum())
  }) catch _ {
    panic("the sets didn't fit")
  }
}

// Makes ten maps or sets in turn and keeps them all, and fails if that takes over 100 MB.
fn keep_ten<T>(make: concurrent fn() -> T, sum_of: concurrent fn(T) -> Int) -> Int {
  tasks.isolated(limits: tasks.Limits { memory: 100_000_000 }, () => {
    List.filled_by(10, _ => make()).sum(sum_of)
  }) catch _ {
    panic("the ten didn't fit")
  }
}

const singly_size = 2_000_000

// These cut 2 million keys down to five, one at a time, and then insert a batch.
fn cut_map(batch: [Int]) -> FlatMap<Int, Int> {
  entries = List.filled_by(singly_size, key => Entry<Int, Int> { key, value: key })
  var map = FlatMap.of(entries, ascending)
  for key in reverse 5..singly_size { map.remove(key, ascending) }
  map.insert_batch(batch.map(key => Entry { key, value: key }), ascending)
  map
}

fn cut_set(batch: [Int]) -> FlatSet<Int> {
  var set = FlatSet.of(List.filled_by(singly_size, key => key), ascending)
  for key in reverse 5..singly_size { set.remove(key, ascending) }
  set.insert_batch(copy batch, ascending)
  set
}

fn main() {
  time_removals()
  time_differences()
  for kind in Kind.all {
    report("five stay: {kind.name}", () => keep_five(kind, is_handed_back: false))
    report("five are handed back: {kind.name}", () => keep_five(kind, is_handed_back: true))
  }

  batches: List<List<Int>> = [[5], []]
  for batch in batches {
    report("ten maps are given {batch}", () => {
      keep_ten(() => cut_map(batch), map => map.entries.sum(entry => entry.key))
    })

    report(
      "ten sets are given {batch}",
      () => keep_ten(() => cut_set(batch), set => set.keys.sum()),
    )
  }
}
