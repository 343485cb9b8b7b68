// Batch insertion, and `of`.

part of proved

// ---- Laws

// A batch gives the same result as inserting its entries one by one, down to which of two tied keys
// stays. Each side is proved to give what the plain `one_by_one` does.
pub proof fn map_batch_is_one_by_one(map: FlatMap<Key, Int>, batch: List<Entry<Key, Int>>) {
  require map.is_ascending(by_rank)
  claim identical(map_at_once(map, batch).entries, map_in_turn(map, batch).entries)
}

pub proof fn combining_batch_is_one_by_one(map: FlatMap<Key, Int>, batch: List<Entry<Key, Int>>) {
  require map.is_ascending(by_rank)
  claim identical(subtract_at_once(map, batch).entries, subtract_in_turn(map, batch).entries)
}

pub proof fn set_batch_is_one_by_one(set: FlatSet<Key>, batch: List<Key>) {
  require set.is_ascending(by_rank)
  claim identical(set_at_once(set, batch).keys, set_in_turn(set, batch).keys)
}

// No write is lost, and nothing else turns up: each key is as it was first given, and has the last
// value that it was given.
pub proof fn first_key_and_last_value_stay(
  map: FlatMap<Key, Int>,
  batch: List<Entry<Key, Int>>,
  rank: Int,
) {
  require map.is_ascending(by_rank)

  spec given = map.entries + batch
  spec kept = map_at_once(map, batch).entries.first_where(entry => entry.key.rank == rank)
  claim kept?.key == given.first_where(entry => entry.key.rank == rank)?.key
  claim kept?.value == given.last_where(entry => entry.key.rank == rank)?.value

  replacing_keeps(map.entries, batch, rank)
}

pub proof fn first_key_stays(set: FlatSet<Key>, batch: List<Key>, rank: Int) {
  require set.is_ascending(by_rank)
  claim set_at_once(set, batch).keys.first_where(key => key.rank == rank)
    == (set.keys + batch).first_where(key => key.rank == rank)

  uniting_keeps(set.keys, batch, rank)
}

// `of` is a batch into an empty map or set.
pub proof fn of_is_a_batch(entries: List<Entry<Key, Int>>, keys: List<Key>) {
  claim identical(FlatMap.of(entries, by_rank), map_at_once(FlatMap.new(), entries))
  claim identical(FlatSet.of(keys, by_rank), set_at_once(FlatSet.new(), keys))
}

// ---- The two sides of those laws, which make the package's real calls

fn map_at_once(map: FlatMap<Key, Int>, batch: List<Entry<Key, Int>>) -> FlatMap<Key, Int> {
  claim if map.is_ascending(by_rank) { identical(result.entries, replaced(map.entries, batch)) }

  var grown = copy map
  grown.insert_batch(batch, by_rank)
  proof unfold opaque_call
  prove if map.is_ascending(by_rank) { grown.is_ascending(by_rank) }  // This shortens the search.
  grown
}

fn map_in_turn(map: FlatMap<Key, Int>, batch: [Entry<Key, Int>]) -> FlatMap<Key, Int> {
  claim if map.is_ascending(by_rank) { identical(result.entries, replaced(map.entries, batch)) }

  var grown = copy map
  for done, entry in batch {
    invariant if map.is_ascending(by_rank) {
      grown.is_ascending(by_rank) and identical(grown.entries, replaced(map.entries, batch[..done]))
    }

    grown.insert(entry.key, entry.value, by_rank)
  }

  grown
}

fn subtract_at_once(map: FlatMap<Key, Int>, batch: List<Entry<Key, Int>>) -> FlatMap<Key, Int> {
  claim if map.is_ascending(by_rank) { identical(result.entries, subtracted(map.entries, batch)) }

  var grown = copy map
  grown.insert_batch_with(batch, by_rank, subtract)
  proof unfold opaque_call
  prove if map.is_ascending(by_rank) { grown.is_ascending(by_rank) }  // This shortens the search.
  grown
}

fn subtract_in_turn(map: FlatMap<Key, Int>, batch: [Entry<Key, Int>]) -> FlatMap<Key, Int> {
  claim if map.is_ascending(by_rank) { identical(result.entries, subtracted(map.entries, batch)) }

  var grown = copy map
  for done, entry in batch {
    invariant if map.is_ascending(by_rank) {
      grown.is_ascending(by_rank)
        and identical(grown.entries, subtracted(map.entries, batch[..done]))
    }

    grown.insert_with(entry.key, entry.value, by_rank, subtract)
  }

  grown
}

fn set_at_once(set: FlatSet<Key>, batch: List<Key>) -> FlatSet<Key> {
  claim if set.is_ascending(by_rank) { identical(result.keys, united(set.keys, batch)) }

  var grown = copy set
  grown.insert_batch(batch, by_rank)
  proof unfold opaque_call
  grown
}

fn set_in_turn(set: FlatSet<Key>, batch: [Key]) -> FlatSet<Key> {
  claim if set.is_ascending(by_rank) { identical(result.keys, united(set.keys, batch)) }

  var grown = copy set
  for done, key in batch {
    invariant if set.is_ascending(by_rank) {
      grown.is_ascending(by_rank) and identical(grown.keys, united(set.keys, batch[..done]))
    }

    grown.insert(key, by_rank)
  }

  grown
}

// ---- What both sides are proved to give

inline spec fn replaced(entries: [Entry<Key, Int>], batch: [Entry<Key, Int>]) -> [Entry<Key, Int>] {
  one_by_one(entries, batch, entry => entry.key, by_rank, (a, b) => Entry {
    key: a.key,
    value: b.value,
  })
}

inline spec fn subtracted(
  entries: [Entry<Key, Int>],
  batch: [Entry<Key, Int>],
) -> [Entry<Key, Int>] {
  one_by_one(entries, batch, entry => entry.key, by_rank, (a, b) => Entry {
    key: a.key,
    value: after_subtracting(a.value, b.value),
  })
}

inline spec fn united(keys: [Key], batch: [Key]) -> [Key] {
  one_by_one(keys, batch, key => key, by_rank, (a, _) => a)
}

fn after_subtracting(stored: Int, added: Int) -> Int {
  var value = stored
  subtract(edit value, added)
  value
}

// ---- Lemmas

// Inserting one by one keeps the order, each first key and each last value.
proof fn replacing_keeps(entries: [Entry<Key, Int>], batch: [Entry<Key, Int>], rank: Int) {
  require ascends(entries, entry => entry.key, by_rank)
  decreases batch.size

  spec given = entries + batch
  spec kept = replaced(entries, batch).first_where(entry => entry.key.rank == rank)
  claim ascends(replaced(entries, batch), entry => entry.key, by_rank)
  claim kept?.key == given.first_where(entry => entry.key.rank == rank)?.key
  claim kept?.value == given.last_where(entry => entry.key.rank == rank)?.value

  if batch.size > 0 { replacing_keeps(entries, batch[..batch.size - 1], rank) }
}

proof fn uniting_keeps(keys: [Key], batch: [Key], rank: Int) {
  require ascends(keys, key => key, by_rank)
  decreases batch.size
  claim ascends(united(keys, batch), key => key, by_rank)
  claim united(keys, batch).first_where(key => key.rank == rank)
    == (keys + batch).first_where(key => key.rank == rank)

  if batch.size > 0 { uniting_keeps(keys, batch[..batch.size - 1], rank) }
}
