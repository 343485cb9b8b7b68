// Batches that are long enough, or far enough from the end, to take the tuned paths.
import flatsorted { Entry, FlatMap }
import random
import ./model { ascending, join }
import ./plain

fn numbered(keys: [Int]) -> List<Entry<Int, Text>> {
  List.filled_by(keys.size, i => Entry<Int, Text> { key: keys[i], value: "{i}" })
}

fn tens(count: Int) -> FlatMap<Int, Text> {
  FlatMap.of(numbered(List.filled_by(count, i => 10 * i)), ascending)
}

fn insert_and_compare(edit map: FlatMap<Int, Text>, keys: [Int]) {
  expected = plain.merged(map.entries, numbered(keys))
  map.insert_batch_with(numbered(keys), ascending, join)
  expect map.entries == expected
}

test "new keys shift a stretch of any length by any distance" {
  distance = each(1, 2, 3, 7, 127, 128, 129, 257)
  for length in [0, 1, 4 * distance - 1, 4 * distance, 4 * distance + 1, 511, 512, 513, 1100] {
    var map = tens(length + 3)
    insert_and_compare(edit map, List.filled_by(distance, i => -1 - i) + [10 * length - 5])
  }
}

test "a log takes late readings and corrections" (seed: u64, lateness: u8) {
  var rng = random.new(seed), log = FlatMap<Int, Text>.new()
  for first in 0..1500 by 300 {
    times = List.filled_by(300, i => {
      10 * (first + i) - if rng.below(256) < lateness { 5 * rng.below(2000) } else { 0 }
    })

    insert_and_compare(edit log, times)
  }

  insert_and_compare(edit log, List.filled_by(rng.below(20), _ => 5 * rng.below(3000)))
}

test "a batch's keys may bunch anywhere, and repeat" (seed: u64, size: u8) {
  var rng = random.new(seed), map = tens(rng.below(1200))
  low = rng.between(-100, 10 * map.size() + 100)
  width = 1 << rng.below(15)
  insert_and_compare(edit map, List.filled_by(size, _ => low + rng.below(width)))
}

test "a few new keys go to the right places, near the end or far from it" {
  var rng = random.new(1)
  size = each(1, 63, 64, 65, 66, 200)
  for count in 1..=10 {
    var map = tens(size)
    insert_and_compare(edit map, [-5] + List.filled_by(count - 1, _ => 10 * rng.below(size) - 5))
  }
}

test "a first batch is combined wherever its only repeat is" {
  repeat = each(0..5)
  var map = FlatMap<Int, Text>.new()
  insert_and_compare(edit map, [4, 2, repeat, 0, 3, 1])
}
