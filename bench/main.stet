// Times the package on ten million keys, beside the plain way to do each job.
import flatsorted { Entry, FlatMap, FlatSet }
import random
import extra/timing

const large_size = 10_000_000
const key_limit = 40_000_000
const options = timing.Options { time_per_case: 1s, rounds: 10 }

fn ascending(a: Int, b: Int) -> Bool { a < b }

fn random_keys(count: Size, seed: Int) -> List<Int> {
  var rng = random.new(u64(seed))
  List.filled_by(count, _ => rng.below(key_limit))
}

fn entries_of(keys: [Int]) -> List<Entry<Int, Int>> { keys.map(key => Entry { key, value: key }) }

fn scan(left: [Int], right: [Int]) -> List<Int> {
  var common = List<Int>(), j = 0
  for key in left {
    while j < right.size and right[j] < key { j += 1 }
    if j < right.size and right[j] == key { common.push(key) }
  }

  common
}

fn time_intersections(
  edit bench: timing.Bench,
  large: FlatSet<Int>,
  small: timing.Inputs<FlatSet<Int>>,
) {
  bench.time("scan", small, set => scan(set.keys, large.keys))
  bench.time("small first", small, set => set.intersection(large, ascending).keys)
  bench.time("large first", small, set => large.intersection(set, ascending).keys)
}

fn print_intersections(large: FlatSet<Int>) {
  for size in [1000, 10_000, 100_000, 1_000_000, large_size] {
    // Many different small sets keep the searched keys from all being in the cache.
    count = min(100, large_size / size)
    sets =
      timing.inputs(List.filled_by(count, i => FlatSet.of(random_keys(size, i + 1), ascending)))
    report = timing.run(options, (edit bench) => time_intersections(edit bench, large, sets))
    Console.print("Intersecting with {size.with_commas()} keys\n{report.comparison_text("scan")}")
  }
}

fn print_map_calls(large: FlatSet<Int>) {
  map = FlatMap.of(entries_of(large.keys), ascending)
  keys = timing.inputs(random_keys(100_000, 1))
  batches = timing.inputs([entries_of(random_keys(100_000, 1))])
  report = timing.run(options, (edit bench) => {
    bench.time("get", keys, key => map.get(key, ascending) else 0)
    bench.time("range", keys, key => map.range(key, key + 1000, ascending).size)
    bench.time_with_setup(
      "batch of 100,000",
      batches,
      batch => (map, batch),
      (take inputs) => {
        var grown = take inputs.0
        grown.insert_batch(take inputs.1, ascending)
        grown.size()
      },
    )
  })

  Console.print("On a map\n{report.text()}")
}

fn main() {
  keys = random_keys(large_size, 0)
  start = Clock.monotonic()
  large = FlatSet.of(keys, ascending)
  Console.print("Built a set of {large.size().with_commas()} keys in {Clock.monotonic() - start}\n")
  print_intersections(large)
  print_map_calls(large)
}
