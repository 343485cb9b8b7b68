// This file is only here for its proofs, and the package's users can't import it.
//
// Generic code is proved for the types and comparisons that it's given. These keys stand for any
// others: whatever the order, its keys can be numbered by rank, and told apart by a label if they
// tie.
import ./flatsorted { Entry, FlatMap, FlatSet }

pub data Key { rank: Int, label: Int }

pub fn by_rank(a: Key, b: Key) -> Bool { a.rank < b.rank }

// The claims assume that a map or a set is ascending, and a new one is.
claim FlatMap<Key, Int>.new().is_ascending(by_rank) and FlatSet<Key>.new().is_ascending(by_rank)

pub fn use_set(edit set: FlatSet<Key>, a: Key, b: Key) {
  _ = set.range(a, b, by_rank)
  _ = set.range_inclusive(a, b, by_rank)
  _ = set.has(a, by_rank)
  set.insert(a, by_rank)
  set.remove(b, by_rank)
}

pub fn use_map(edit map: FlatMap<Key, Int>, a: Key, b: Key, value: Int) {
  _ = map.range(a, b, by_rank)
  _ = map.range_inclusive(a, b, by_rank)
  _ = map.has(a, by_rank)
  map.insert(a, value, by_rank)
  map.remove(b, by_rank)
}

// A function that returns a place can't have claims of its own, so this has the one for `get`.
pub fn look_up(map: FlatMap<Key, Int>, key: Key) -> Int? {
  claim if map.is_ascending(by_rank) {
    result == map.entries.first_where(entry => entry.key.rank == key.rank)?.value
  }

  map.get(key, by_rank)
}

// A claim can't call a function that edits its argument, so this has one for a particular
// `combine`.
pub fn insert_difference(edit map: FlatMap<Key, Int>, key: Key, value: Int) {
  spec updated = if (old map).get(key, by_rank) is some(stored) { stored -% value } else { value }

  claim if (old map).is_ascending(by_rank) {
    every probe: Key {
      map.get(probe, by_rank)
        == if probe.rank == key.rank { some(updated) } else { (old map).get(probe, by_rank) }
    }
  }

  map.insert_with(key, value, by_rank, (edit stored, take added) => { stored = stored -% added })
}

pub fn use_intersections(
  map: FlatMap<Key, Int>,
  other: FlatMap<Key, Text>,
  set: FlatSet<Key>,
  keys: FlatSet<Key>,
) {
  _ = set.intersection(keys, by_rank)
  _ = map.intersection(other, by_rank, (mine, theirs) => (mine, theirs))
  _ = map.restricted_to(set, by_rank)
}

pub fn use_batches(
  edit map: FlatMap<Key, Int>,
  edit set: FlatSet<Key>,
  entries: List<Entry<Key, Int>>,
  keys: List<Key>,
) {
  _ = FlatMap.of(entries, by_rank)
  _ = FlatSet.of(keys, by_rank)
  map.insert_batch(entries, by_rank)
  set.insert_batch(keys, by_rank)
}
