import flatsorted { Entry, FlatMap, FlatSet }
import random
import ./helpers { map_of }

test "a comparison that answers at random loses no values, and every call returns" (
  seed: u64,
  first: List<u8>,
  second: List<u8>,
) {
  var rng = random.new(seed), map = FlatMap<u8, Int>.new()
  for keys in [first, second] {
    batch = keys.map(key => Entry { key, value: 1 })
    map.insert_batch_with(batch, (_, _) => rng.below(2) == 0, (edit sum, take n) => { sum += n })
  }

  expect map.entries.sum(entry => entry.value) == first.size + second.size

  set = FlatSet.of(second, (_, _) => rng.below(2) == 0)
  expect map.range(3, 200, (_, _) => rng.below(2) == 0).size <= map.size()
  expect map.restricted_to(set, (_, _) => rng.below(2) == 0).size() <= min(map.size(), set.size())
  expect map.difference(set, (_, _) => rng.below(2) == 0).size() <= map.size()
}

test "a removal loses no entry, even if the comparison is sometimes or always wrong" (seed: u64) {
  var rng = random.new(seed), coin = random.new(seed +% 1)
  odds = 1 << rng.below(12)
  entries = List.filled_by(rng.below(1 << rng.below(13)), i => Entry<Int, Int> {
    key: rng.below(5000),
    value: i,
  })

  map = FlatMap.of(entries, (a, b) => unreliable(edit coin, odds, a, b))
  (low, high) = (rng.below(5000), rng.below(5000))
  batch = List.filled_by(rng.below(1 << rng.below(12)), _ => rng.below(5000))
  others =
    map.difference(FlatSet.of(batch, (a, b) => a < b), (a, b) => unreliable(edit coin, odds, a, b))
  expect others.size() <= map.size()

  for kind in 0..5 {
    var left = copy map
    taken = match kind {
      0 => left.remove_range(low, high, (a, b) => unreliable(edit coin, odds, a, b))
      1 => left.remove_range_inclusive(low, high, (a, b) => unreliable(edit coin, odds, a, b))
      2 => left.remove_before(high, (a, b) => unreliable(edit coin, odds, a, b))
      3 => left.remove_from(low, (a, b) => unreliable(edit coin, odds, a, b))
      else => left.remove_batch(batch, (a, b) => unreliable(edit coin, odds, a, b))
    }

    expect (left.entries + taken.entries).sorted_by(entry => entry.value)
      == map.entries.sorted_by(entry => entry.value)
  }
}

test "a change of keys asks about each and loses none, even if the comparison is wrong" (
  seed: u64,
) {
  var rng = random.new(seed), asked = List<Int>()
  odds = 1 << rng.below(12)
  keys = List.filled_by(rng.below(1 << rng.below(13)), i => i)
  var map = map_of(keys)
  left_over = map.change_keys(
    (a, b) => unreliable(edit rng, odds, a, b),
    key => {
      asked.push(key)
      key % 1000
    },
  )

  all = map.entries + left_over
  expect asked == keys and all.map(entry => entry.value).sorted() == keys
  expect all.map(entry => entry.key).sorted() == keys.map(key => key % 1000).sorted()
}

// Gives the wrong answer one time in `odds`.
fn unreliable(edit rng: random.Rng, odds: Int, a: Int, b: Int) -> Bool {
  (a < b) != (rng.below(odds) == 0)
}
