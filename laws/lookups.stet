// Lookups, ranges, and changes of one key.

part of proved

// ---- Calls that get the claims in map.stet and set.stet proved

pub fn prove_set_calls(edit set: FlatSet<Key>, a: Key, b: Key) {
  _ = set.range(a, b, by_rank)
  _ = set.range_inclusive(a, b, by_rank)
  _ = set.has(a, by_rank)
  set.insert(a, by_rank)
  set.remove(b, by_rank)
}

pub fn prove_map_calls(edit map: FlatMap<Key, Int>, a: Key, b: Key, value: Int) {
  _ = map.range(a, b, by_rank)
  _ = map.range_inclusive(a, b, by_rank)
  _ = map.has(a, by_rank)
  map.insert(a, value, by_rank)
  map.remove(b, by_rank)
}

pub fn prove_into_entries(take map: FlatMap<Key, Int>) -> List<Entry<Key, Int>> {
  map.into_entries()
}

// ---- Laws

// The claims assume that a map or a set is ascending, and a new one is.
claim FlatMap<Key, Int>.new().is_ascending(by_rank) and FlatSet<Key>.new().is_ascending(by_rank)

// A function that returns a place can't have claims of its own, so this has the one for `get`.
pub fn look_up(map: FlatMap<Key, Int>, key: Key) -> Int? {
  claim if map.is_ascending(by_rank) {
    result == map.entries.first_where(entry => entry.key.rank == key.rank)?.value
  }

  map.get(key, by_rank)
}

// An edit through `get` changes that key's value, and nothing else.
pub fn overwrite(edit map: FlatMap<Key, Int>, key: Key, value: Int) {
  claim if (old map).is_ascending(by_rank) {
    map.entries == (old map).entries.map(entry => {
      Entry { key: entry.key, value: if entry.key.rank == key.rank { value } else { entry.value } }
    })
  }

  if edit map.get(key, by_rank) is some(stored) { stored = value }
}

// A claim can't call a function that edits its argument, so this has one for a particular
// `combine`.
pub fn insert_subtracting(edit map: FlatMap<Key, Int>, key: Key, value: Int) {
  spec updated = if (old map).get(key, by_rank) is some(stored) { value -% stored } else { value }

  claim if (old map).is_ascending(by_rank) {
    every probe: Key {
      map.get(probe, by_rank)
        == if probe.rank == key.rank { some(updated) } else { (old map).get(probe, by_rank) }
    }
  }

  map.insert_with(key, value, by_rank, subtract)
}
