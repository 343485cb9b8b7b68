// Checks in a built program, at full size, that room is given back after a removal or a batch.
// tests/memory.tests tries many more cases, on small maps and sets.
import flatsorted { Entry, FlatMap, FlatSet }
import tasks

fn ascending(a: Int, b: Int) -> Bool { a < b }

type Kind = range | batch | by_test

fn Kind.cut(self, edit set: FlatSet<Int>, keys: [Int]) -> FlatSet<Int> {
  (low, high) = (keys[0], keys[keys.size - 1])
  match self {
    :range => set.remove_range_inclusive(low, high, ascending)
    :batch => set.remove_batch(keys, ascending)
    :by_test => set.remove_where(key => low <= key <= high)
  }
}

// Keeps five keys from each of 100,000 sets of 1,000, and fails if that takes over 30 MB.
fn keep_five(kind: Kind, is_handed_back: Bool) -> Int {
  keys = List.filled_by(1000, key => key)
  tasks.isolated(limits: tasks.Limits { memory: 30_000_000 }, () => {
    sets = List.filled_by(100_000, _ => {
      var set = FlatSet.of(keys, ascending)
      taken = kind.cut(edit set, if is_handed_back { keys[..5] } else { keys[5..] })
      if is_handed_back { taken } else { set }
    })

    sets.sum(set => set.keys.sum())
  }) catch _ {
    panic("the sets didn't fit")
  }
}

// Makes ten maps or sets in turn and keeps them all, and fails if that takes over 100 MB.
fn keep_ten<T>(make: concurrent fn() -> T, sum_of: concurrent fn(T) -> Int) -> Int {
  tasks.isolated(limits: tasks.Limits { memory: 100_000_000 }, () => {
    List.filled_by(10, _ => make()).sum(sum_of)
  }) catch _ {
    panic("the ten didn't fit")
  }
}

const singly_size = 2_000_000

// These cut 2 million keys down to five, one at a time, and then insert a batch.
fn cut_map(batch: [Int]) -> FlatMap<Int, Int> {
  entries = List.filled_by(singly_size, key => Entry<Int, Int> { key, value: key })
  var map = FlatMap.of(entries, ascending)
  for key in reverse 5..singly_size { map.remove(key, ascending) }
  map.insert_batch(batch.map(key => Entry { key, value: key }), ascending)
  map
}

fn cut_set(batch: [Int]) -> FlatSet<Int> {
  var set = FlatSet.of(List.filled_by(singly_size, key => key), ascending)
  for key in reverse 5..singly_size { set.remove(key, ascending) }
  set.insert_batch(copy batch, ascending)
  set
}

fn check(name: Str, sum: Int, wanted: Int) {
  if sum != wanted { panic("{name}: the keys add up to {sum}, and not {wanted}") }
}

fn main() {
  for kind in Kind.all {
    check("five stay: {kind.name}", keep_five(kind, is_handed_back: false), 1_000_000)
    check("five are handed back: {kind.name}", keep_five(kind, is_handed_back: true), 1_000_000)
  }

  cases: List<(List<Int>, Int)> = [([5], 150), ([], 100)]
  for (batch, wanted) in cases {
    in_maps = keep_ten(() => cut_map(batch), map => map.entries.sum(entry => entry.key))
    check("ten maps are given {batch}", in_maps, wanted)
    in_sets = keep_ten(() => cut_set(batch), set => set.keys.sum())
    check("ten sets are given {batch}", in_sets, wanted)
  }
}
