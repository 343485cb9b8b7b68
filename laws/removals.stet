// Removals by range, batch or test.

part of proved

// ---- Calls that get the claims in map.stet and set.stet proved

// The second comparison could be any at all, valid or not, since `pairs` lists where it says yes.
pub fn prove_removals(
  edit map: FlatMap<Key, Int>,
  edit set: FlatSet<Key>,
  a: Key,
  b: Key,
  batch: [Key],
  pairs: [(Key, Key)],
) {
  remove_each_way(edit map, edit set, a, b, batch, by_rank)
  remove_each_way(edit map, edit set, a, b, batch, (x, y) => pairs.has((x, y)))
}

fn remove_each_way(
  edit map: FlatMap<Key, Int>,
  edit set: FlatSet<Key>,
  a: Key,
  b: Key,
  batch: [Key],
  before: fn(Key, Key) -> Bool,
) {
  map.remove_range(a, b, before)
  map.remove_range_inclusive(a, b, before)
  map.remove_before(a, before)
  map.remove_from(b, before)
  map.remove_batch(batch, before)
  set.remove_range(a, b, before)
  set.remove_range_inclusive(a, b, before)
  set.remove_before(a, before)
  set.remove_from(b, before)
  set.remove_batch(batch, before)
}

// ---- Laws

// `remove_where` isn't given the comparison, so these have its claims about the order. `accepted`
// stands for any test.
pub fn remove_accepted_entries(
  edit map: FlatMap<Key, Int>,
  accepted: [(Key, Int)],
) -> FlatMap<Key, Int> {
  claim if (old map).is_ascending(by_rank) {
    map.is_ascending(by_rank) and result.is_ascending(by_rank)
  }

  map.remove_where((key, value) => accepted.has((key, value)))
}

pub fn remove_accepted_keys(edit set: FlatSet<Key>, accepted: [Key]) -> FlatSet<Key> {
  claim if (old set).is_ascending(by_rank) {
    set.is_ascending(by_rank) and result.is_ascending(by_rank)
  }

  set.remove_where(key => accepted.has(key))
}

// Removing each key in turn leaves what `remove_batch` claims to.
pub fn remove_entries_in_turn(edit map: FlatMap<Key, Int>, batch: [Key]) {
  spec is_valid = (old map).is_ascending(by_rank)

  claim if is_valid {
    identical(map.entries, outside(old map.entries, batch, entry => entry.key))
  }

  for done, key in batch {
    invariant if is_valid {
      map.is_ascending(by_rank)
        and identical(map.entries, outside(old map.entries, batch[..done], entry => entry.key))
    }

    map.remove(key, by_rank)

    proof one_more_is_outside(old map.entries, batch, done, entry => entry.key)
  }
}

pub fn remove_keys_in_turn(edit set: FlatSet<Key>, batch: [Key]) {
  spec is_valid = (old set).is_ascending(by_rank)

  claim if is_valid {
    identical(set.keys, outside(old set.keys, batch, stored => stored))
  }

  for done, key in batch {
    invariant if is_valid {
      set.is_ascending(by_rank)
        and identical(set.keys, outside(old set.keys, batch[..done], stored => stored))
    }

    spec earlier = set.keys
    set.remove(key, by_rank)
    prove if is_valid {
      identical(set.keys, earlier.filter(stored => stored.rank != key.rank))
    }

    proof one_more_is_outside(old set.keys, batch, done, stored => stored)
  }
}

// ---- A word for those laws, and its lemma

inline spec fn outside<T>(items: [T], batch: [Key], key_of: fn(T) -> Key) -> [T] {
  items.filter(item => not batch.any(given => given.rank == key_of(item).rank))
}

proof fn one_more_is_outside<T>(items: [T], batch: [Key], done: Int, key_of: fn(T) -> Key) {
  require 0 <= done < batch.size
  decreases items.size
  claim identical(
    outside(items, batch[..done + 1], key_of),
    outside(items, batch[..done], key_of).filter(item => key_of(item).rank != batch[done].rank),
  )

  if items.size > 0 {
    one_more_is_outside(items[..items.size - 1], batch, done, key_of)
  }
}
