// Batches that are long enough, or far enough from the end, to take the tuned paths.
import flatsorted { Entry, FlatMap, FlatSet }
import random
import ./helpers { join }
import ./plain { Labeled, by_rank }

// Each key's label has its position, and the number of keys that were stored when it came. So no
// two keys that tie are equal.
fn labeled(ranks: [Int], stored: Int) -> List<Entry<Labeled, Text>> {
  List.filled_by(ranks.size, i => {
    Entry<Labeled, Text> { key: Labeled { rank: ranks[i], label: (stored, i) }, value: "{i}" }
  })
}

fn keys_of(entries: [Entry<Labeled, Text>]) -> List<Labeled> { entries.map(entry => entry.key) }

fn tens(count: Int) -> FlatMap<Labeled, Text> {
  FlatMap.of(labeled(List.filled_by(count, i => 10 * i), stored: 0), by_rank)
}

// Gives the same batch to a set, to a map that replaces values, and to this one, which joins them.
fn insert_and_compare(edit map: FlatMap<Labeled, Text>, ranks: [Int]) {
  batch = labeled(ranks, stored: map.size())
  joined = plain.merged(map.entries, batch, join)

  var set = FlatSet.of(keys_of(map.entries), by_rank)
  set.insert_batch(keys_of(batch), by_rank)
  expect set.keys == keys_of(joined)

  var replacing = copy map
  replacing.insert_batch(batch, by_rank)
  expect replacing.entries
    == plain.merged(map.entries, batch, (edit stored, take added) => { stored = added })

  map.insert_batch_with(batch, by_rank, join)
  expect map.entries == joined
}

test "new keys shift a stretch of any length by any distance" {
  distance = each(1, 2, 3, 7, 127, 128, 129, 257)
  for length in [0, 1, 4 * distance - 1, 4 * distance, 4 * distance + 1, 511, 512, 513, 1100] {
    var map = tens(length + 3)
    insert_and_compare(edit map, List.filled_by(distance, i => -1 - i) + [10 * length - 5])
  }
}

test "a log takes late readings and corrections" (seed: u64, lateness: u8) {
  var rng = random.new(seed), log = FlatMap<Labeled, Text>.new()
  for first in 0..1500 by 300 {
    times = List.filled_by(300, i => {
      10 * (first + i) - if rng.below(256) < lateness { 5 * rng.below(2000) } else { 0 }
    })

    insert_and_compare(edit log, times)
  }

  insert_and_compare(edit log, List.filled_by(rng.below(20), _ => 5 * rng.below(3000)))
}

test "a batch's keys may bunch anywhere, and repeat" (seed: u64, size: u8) {
  var rng = random.new(seed), map = tens(rng.below(1200))
  low = rng.between(-100, 10 * map.size() + 100)
  width = 1 << rng.below(15)
  insert_and_compare(edit map, List.filled_by(size, _ => low + rng.below(width)))
}

test "a few new keys go to the right places, near the end or far from it" {
  var rng = random.new(1)
  size = each(1, 63, 64, 65, 66, 200)
  for count in 1..=10 {
    var map = tens(size)
    insert_and_compare(edit map, [-5] + List.filled_by(count - 1, _ => 10 * rng.below(size) - 5))
  }
}

test "a first batch is combined wherever its only repeat is" {
  repeat = each(0..5)
  var map = FlatMap<Labeled, Text>.new()
  insert_and_compare(edit map, [4, 2, repeat, 0, 3, 1])
}

test "a long first batch keeps the first of each rank's keys" {
  var rng = random.new(1), map = FlatMap<Labeled, Text>.new()
  rank_count = each(5, 300, 100_000)
  insert_and_compare(edit map, List.filled_by(2000, _ => rng.below(rank_count)))
}
