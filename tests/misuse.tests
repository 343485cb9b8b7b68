import flatsorted { Entry, FlatMap, FlatSet }
import random

test "a comparison that answers at random loses no values, and every call returns" (
  seed: u64,
  first: List<u8>,
  second: List<u8>,
) {
  var rng = random.new(seed), map = FlatMap<u8, Int>.new()
  for keys in [first, second] {
    batch = keys.map(key => Entry { key, value: 1 })
    map.insert_batch_with(batch, (_, _) => rng.below(2) == 0, (edit sum, take n) => { sum += n })
  }

  expect map.entries.sum(entry => entry.value) == first.size + second.size

  set = FlatSet.of(second, (_, _) => rng.below(2) == 0)
  expect map.range(3, 200, (_, _) => rng.below(2) == 0).size <= map.size()
  expect map.restricted_to(set, (_, _) => rng.below(2) == 0).size() <= min(map.size(), set.size())
  expect map.difference(set, (_, _) => rng.below(2) == 0).size() <= map.size()
}
