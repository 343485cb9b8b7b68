// `change_keys`.

part of proved

// ---- Calls that get the claims in map.stet and set.stet proved

// `changes` stands for any function of the keys, and `pairs`, which lists where it says yes, for
// any comparison.
pub fn prove_changes(
  edit map: FlatMap<Key, Int>,
  edit set: FlatSet<Key>,
  changes: [(Key, Key)],
  pairs: [(Key, Key)],
) {
  _ = map.change_keys(by_rank, key => new_key(changes, key))
  _ = map.change_keys((x, y) => pairs.has((x, y)), key => new_key(changes, key))
  _ = set.change_keys(by_rank, key => new_key(changes, key))
  _ = set.change_keys((x, y) => pairs.has((x, y)), key => new_key(changes, key))
}

// ---- Laws

// No write is lost. An entry's value is found under its new key, unless a later entry got that key
// too, and then it's handed back.
pub fn change_and_look_up(
  edit map: FlatMap<Key, Int>,
  changes: [(Key, Key)],
  at: Int,
) -> (Int?, List<Entry<Key, Int>>) {
  require 0 <= at < map.entries.size

  spec entries = (old map).entries
  spec rank = new_key(changes, entries[at].key).rank
  spec value = entries[at].value

  claim result.0 == value
    or any later in at + 1..entries.size { new_key(changes, entries[later].key).rank == rank }
  claim result.0 == value or result.1.any(entry => entry.key.rank == rank and entry.value == value)

  wanted = new_key(changes, map.entries[at].key)
  left_over = map.change_keys(by_rank, key => new_key(changes, key))
  (look_up(map, wanted), left_over)
}

// Something is handed back only if two keys become the same.
pub fn change_apart(edit map: FlatMap<Key, Int>, changes: [(Key, Key)]) -> List<Entry<Key, Int>> {
  spec keys = (old map).entries.map(entry => new_key(changes, entry.key))

  claim result.is_empty() == keys.all_distinct(key => key.rank)

  left_over = map.change_keys(by_rank, key => new_key(changes, key))
  spec all = (map.entries + left_over).map(entry => entry.key)
  prove is_permutation(all, keys)
  proof permutation_distinct(all, keys, key => key.rank)
  prove if left_over.size > 0 { keys.has(all[map.entries.size]) }

  left_over
}

// The function is asked about each key once, from the first to the last, and about no other.
pub fn asked_of_map(
  edit map: FlatMap<Key, Int>,
  changes: [(Key, Key)],
  pairs: [(Key, Key)],
) -> List<Key> {
  claim result == (old map).entries.map(entry => entry.key)

  var asked = List<Key>()
  _ = map.change_keys(
    (x, y) => pairs.has((x, y)),
    key => {
      asked.push(key)
      new_key(changes, key)
    },
  )

  asked
}

pub fn asked_of_set(
  edit set: FlatSet<Key>,
  changes: [(Key, Key)],
  pairs: [(Key, Key)],
) -> List<Key> {
  claim result == (old set).keys

  var asked = List<Key>()
  _ = set.change_keys(
    (x, y) => pairs.has((x, y)),
    key => {
      asked.push(key)
      new_key(changes, key)
    },
  )

  asked
}
