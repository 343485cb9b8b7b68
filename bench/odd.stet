// Tiny and unusual inputs, which tuning for load.stet could make slower.
import flatsorted { Entry, FlatMap, FlatSet }
import random

fn ascending<T: Ordered>(a: T, b: T) -> Bool { a < b }

// Prints the work's answer, so that two builds can be compared, and logs its time.
fn report(name: Str, work: fn() -> Int) {
  start = Clock.monotonic()
  answer = work()
  Log.line("{name} {Clock.monotonic() - start}")
  Console.print("{name} {answer}")
}

fn repeated(times: Int, work: fn(Int) -> Int) -> Int {
  var total = 0
  for i in 0..times { total += work(i) }
  total
}

fn any_keys(edit rng: random.Rng, count: Size, limit: Int) -> List<Int> {
  List.filled_by(count, _ => rng.below(limit))
}

fn time_tiny_sets(edit rng: random.Rng) {
  lists = List.filled_by(1024, _ => any_keys(edit rng, 5, 20))
  sets = lists.map(keys => FlatSet.of(keys, ascending))
  report("tiny: of", () => repeated(2_000_000, i => FlatSet.of(lists[i % 1024], ascending).size()))
  report("tiny: batch", () => repeated(2_000_000, i => {
    var set = copy sets[i % 1024]
    set.insert_batch(lists[i % 1000], ascending)
    set.size()
  }))

  report("tiny: has", () => repeated(20_000_000, i => Int(sets[i % 1024].has(i % 20, ascending))))
  report("tiny: intersection", () => repeated(2_000_000, i => {
    sets[i % 1024].intersection(sets[i % 1000], ascending).size()
  }))
}

fn time_intersections<K: Ordered + Copy>(name: Str, times: Int, left: List<K>, right: List<K>) {
  (a, b) = (FlatSet.of(left, ascending), FlatSet.of(right, ascending))
  report(name, () => repeated(times, _ => a.intersection(b, ascending).size()))
}

fn time_odd_intersections(edit rng: random.Rng) {
  all = List.filled_by(1_000_000, i => i)
  time_intersections("the same keys", 50, all, all)
  time_intersections("nearly the same", 50, all, all.filter(_ => rng.below(100) > 0))
  for length in [1, 30, 1000] {
    (even, odd) = (all.filter(i => i / length % 2 == 0), all.filter(i => i / length % 2 == 1))
    time_intersections("runs of {length} in turn", 50, even, odd)
  }

  time_intersections("one key and a million", 500_000, [777_777], all)
  texts = List.filled_by(400_000, _ => "{rng.below(1_000_000)}")
  time_intersections("texts", 20, copy texts[..200_000], copy texts[200_000..])
}

fn time_odd_batches(edit rng: random.Rng) {
  sorted = List.filled_by(2_000_000, i => 2 * i)
  report("a sorted list", () => repeated(20, _ => FlatSet.of(sorted, ascending).size()))

  stored = FlatSet.of(sorted, ascending)
  for size in [1, 3, 1000, 100_000, 2_000_000] {
    batch = any_keys(edit rng, size, 2_000_000).map(key => 2 * key + 1)
    report("{size} new keys anywhere", () => repeated(10, _ => {
      var set = copy stored
      set.insert_batch(batch, ascending)
      set.size()
    }))
  }
}

fn time_odd_lookups(edit rng: random.Rng) {
  wide = FlatMap.of(List.filled_by(600_000, key => Entry { key, value: [key; 32] }), ascending)
  report("lookups of wide entries", () => repeated(500_000, _ => {
    if wide.get(rng.below(600_000), ascending) is some(value) { value[0] } else { 0 }
  }))

  texts = FlatSet.of(List.filled_by(1_000_000, i => "{i}"), ascending)
  report("lookups in a million texts", () => repeated(300_000, _ => {
    Int(texts.has("{rng.below(2_000_000)}", ascending))
  }))

  for size in [100_000, 4_000_000] {
    set = FlatSet.of(List.filled_by(size, i => 2 * i), ascending)
    keys = any_keys(edit rng, 2_000_000, size)
    report("a list of lookups in {size}", () => keys.count(key => set.has(key, ascending)))
  }
}

fn main() {
  var rng = random.new(1)
  time_tiny_sets(edit rng)
  time_odd_intersections(edit rng)
  time_odd_batches(edit rng)
  time_odd_lookups(edit rng)
}
