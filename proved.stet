// This file is only here for its proofs, and the package's users can't import it.
//
// Generic code is proved for the types and comparisons that it's given. These keys stand for any
// others: whatever the order, its keys can be numbered by rank, and told apart by a label if they
// tie.
import ./algorithms/combining { combined, outcome }
import ./algorithms/one_by_one { one_by_one }
import ./algorithms/order { ascends }
import ./flatsorted { Entry, FlatMap, FlatSet }

pub data Key { rank: Int, label: Int }

pub fn by_rank(a: Key, b: Key) -> Bool { a.rank < b.rank }

// The claims assume that a map or a set is ascending, and a new one is.
claim FlatMap<Key, Int>.new().is_ascending(by_rank) and FlatSet<Key>.new().is_ascending(by_rank)

pub fn use_set(edit set: FlatSet<Key>, a: Key, b: Key) {
  _ = set.range(a, b, by_rank)
  _ = set.range_inclusive(a, b, by_rank)
  _ = set.has(a, by_rank)
  set.insert(a, by_rank)
  set.remove(b, by_rank)
}

pub fn use_map(edit map: FlatMap<Key, Int>, a: Key, b: Key, value: Int) {
  _ = map.range(a, b, by_rank)
  _ = map.range_inclusive(a, b, by_rank)
  _ = map.has(a, by_rank)
  map.insert(a, value, by_rank)
  map.remove(b, by_rank)
}

pub fn give_up(take map: FlatMap<Key, Int>) -> List<Entry<Key, Int>> { map.into_entries() }

// A function that returns a place can't have claims of its own, so this has the one for `get`.
pub fn look_up(map: FlatMap<Key, Int>, key: Key) -> Int? {
  claim if map.is_ascending(by_rank) {
    result == map.entries.first_where(entry => entry.key.rank == key.rank)?.value
  }

  map.get(key, by_rank)
}

// An edit through `get` changes that key's value, and nothing else.
pub fn overwrite(edit map: FlatMap<Key, Int>, key: Key, value: Int) {
  claim if (old map).is_ascending(by_rank) {
    map.entries == (old map).entries.map(entry => {
      Entry { key: entry.key, value: if entry.key.rank == key.rank { value } else { entry.value } }
    })
  }

  if edit map.get(key, by_rank) is some(stored) { stored = value }
}

// A claim can't call a function that edits its argument, so this has one for a particular
// `combine`.
pub fn insert_subtracting(edit map: FlatMap<Key, Int>, key: Key, value: Int) {
  spec updated = if (old map).get(key, by_rank) is some(stored) { value -% stored } else { value }

  claim if (old map).is_ascending(by_rank) {
    every probe: Key {
      map.get(probe, by_rank)
        == if probe.rank == key.rank { some(updated) } else { (old map).get(probe, by_rank) }
    }
  }

  map.insert_with(key, value, by_rank, subtract)
}

pub fn use_intersections(
  map: FlatMap<Key, Int>,
  other: FlatMap<Key, Text>,
  set: FlatSet<Key>,
  keys: FlatSet<Key>,
) {
  _ = set.intersection(keys, by_rank)
  _ = map.intersection(other, by_rank, (mine, theirs) => (mine, theirs))
  _ = map.restricted_to(set, by_rank)
}

// The intersections above each drop part of what they're given. These keep all of it, to show that
// a user's own `make` gets each pair that matches, in order.
pub fn pair_sets(set: FlatSet<Key>, other: FlatSet<Key>) -> List<(Key, Key)> {
  claim if set.is_ascending(by_rank) and other.is_ascending(by_rank) {
    are_matches(result, set.keys, other.keys, (a, b) => a.rank == b.rank)
  }

  set.map_common(other, by_rank, (mine, theirs) => (mine, theirs))
}

pub fn pair_maps(
  map: FlatMap<Key, Int>,
  other: FlatMap<Key, Int>,
) -> List<(Entry<Key, Int>, Entry<Key, Int>)> {
  claim if map.is_ascending(by_rank) and other.is_ascending(by_rank) {
    are_matches(result, map.entries, other.entries, (a, b) => a.key.rank == b.key.rank)
  }

  map.map_common(other, by_rank, (mine, theirs) => (mine, theirs))
}

pub fn pair_map_with_set(
  map: FlatMap<Key, Int>,
  set: FlatSet<Key>,
) -> List<(Entry<Key, Int>, Key)> {
  claim if map.is_ascending(by_rank) and set.is_ascending(by_rank) {
    are_matches(result, map.entries, set.keys, (a, b) => a.key.rank == b.rank)
  }

  map.map_common_with_set(set, by_rank, (entry, key) => (entry, key))
}

inline spec fn are_matches<A, B>(
  pairs: [(A, B)],
  left: [A],
  right: [B],
  tie: fn(A, B) -> Bool,
) -> Bool {
  common = left.filter(a => right.any(b => tie(a, b)))
  pairs.size == common.size and every i, a in common {
    any b in right { tie(a, b) and identical(pairs[i], (a, b)) }
  }
}

// The intersection and the difference share out the first side between them.
pub proof fn difference_is_the_rest(
  map: FlatMap<Key, Int>,
  set: FlatSet<Key>,
  other: FlatSet<Key>,
) {
  require map.is_ascending(by_rank), set.is_ascending(by_rank), other.is_ascending(by_rank)
  claim if set.intersection(other, by_rank) returns common
      and set.difference(other, by_rank) returns rest {
    is_permutation(common.keys + rest.keys, set.keys)
  }

  claim if map.restricted_to(other, by_rank) returns common
      and map.difference(other, by_rank) returns rest {
    is_permutation(common.entries + rest.entries, map.entries)
  }
}

// The second comparison could be any at all, valid or not, since `pairs` lists where it says yes.
pub fn use_removals(
  edit map: FlatMap<Key, Int>,
  edit set: FlatSet<Key>,
  a: Key,
  b: Key,
  batch: [Key],
  pairs: [(Key, Key)],
) {
  remove_each_way(edit map, edit set, a, b, batch, by_rank)
  remove_each_way(edit map, edit set, a, b, batch, (x, y) => pairs.has((x, y)))
}

fn remove_each_way(
  edit map: FlatMap<Key, Int>,
  edit set: FlatSet<Key>,
  a: Key,
  b: Key,
  batch: [Key],
  before: fn(Key, Key) -> Bool,
) {
  map.remove_range(a, b, before)
  map.remove_range_inclusive(a, b, before)
  map.remove_before(a, before)
  map.remove_from(b, before)
  map.remove_batch(batch, before)
  set.remove_range(a, b, before)
  set.remove_range_inclusive(a, b, before)
  set.remove_before(a, before)
  set.remove_from(b, before)
  set.remove_batch(batch, before)
}

// `remove_where` isn't given the comparison, so these have its claims about the order. `accepted`
// stands for any test.
pub fn remove_accepted_entries(
  edit map: FlatMap<Key, Int>,
  accepted: [(Key, Int)],
) -> FlatMap<Key, Int> {
  claim if (old map).is_ascending(by_rank) {
    map.is_ascending(by_rank) and result.is_ascending(by_rank)
  }

  map.remove_where((key, value) => accepted.has((key, value)))
}

pub fn remove_accepted_keys(edit set: FlatSet<Key>, accepted: [Key]) -> FlatSet<Key> {
  claim if (old set).is_ascending(by_rank) {
    set.is_ascending(by_rank) and result.is_ascending(by_rank)
  }

  set.remove_where(key => accepted.has(key))
}

// `changes` stands for any function of the keys, and `pairs` again for any comparison.
pub fn use_changes(
  edit map: FlatMap<Key, Int>,
  edit set: FlatSet<Key>,
  changes: [(Key, Key)],
  pairs: [(Key, Key)],
) {
  _ = map.change_keys(by_rank, key => new_key(changes, key))
  _ = map.change_keys((x, y) => pairs.has((x, y)), key => new_key(changes, key))
  _ = set.change_keys(by_rank, key => new_key(changes, key))
  _ = set.change_keys((x, y) => pairs.has((x, y)), key => new_key(changes, key))
}

// No write is lost. An entry's value is found under its new key, unless a later entry got that key
// too, and then it's handed back.
pub fn change_and_look_up(
  edit map: FlatMap<Key, Int>,
  changes: [(Key, Key)],
  at: Int,
) -> (Int?, List<Entry<Key, Int>>) {
  require 0 <= at < map.entries.size

  spec entries = (old map).entries
  spec rank = new_key(changes, entries[at].key).rank
  spec value = entries[at].value

  claim result.0 == value
    or any later in at + 1..entries.size { new_key(changes, entries[later].key).rank == rank }
  claim result.0 == value or result.1.any(entry => entry.key.rank == rank and entry.value == value)

  wanted = new_key(changes, map.entries[at].key)
  left_over = map.change_keys(by_rank, key => new_key(changes, key))
  (look_up(map, wanted), left_over)
}

// Something is handed back only if two keys become the same.
pub fn change_apart(edit map: FlatMap<Key, Int>, changes: [(Key, Key)]) -> List<Entry<Key, Int>> {
  spec keys = (old map).entries.map(entry => new_key(changes, entry.key))

  claim result.is_empty() == keys.all_distinct(key => key.rank)

  left_over = map.change_keys(by_rank, key => new_key(changes, key))
  spec all = (map.entries + left_over).map(entry => entry.key)
  prove is_permutation(all, keys)
  proof permutation_distinct(all, keys, key => key.rank)
  prove if left_over.size > 0 { keys.has(all[map.entries.size]) }

  left_over
}

// The function is asked about each key once, from the first to the last, and about no other.
pub fn asked_of_map(
  edit map: FlatMap<Key, Int>,
  changes: [(Key, Key)],
  pairs: [(Key, Key)],
) -> List<Key> {
  claim result == (old map).entries.map(entry => entry.key)

  var asked = List<Key>()
  _ = map.change_keys(
    (x, y) => pairs.has((x, y)),
    key => {
      asked.push(key)
      new_key(changes, key)
    },
  )

  asked
}

pub fn asked_of_set(
  edit set: FlatSet<Key>,
  changes: [(Key, Key)],
  pairs: [(Key, Key)],
) -> List<Key> {
  claim result == (old set).keys

  var asked = List<Key>()
  _ = set.change_keys(
    (x, y) => pairs.has((x, y)),
    key => {
      asked.push(key)
      new_key(changes, key)
    },
  )

  asked
}

fn new_key(changes: [(Key, Key)], key: Key) -> Key {
  changes.first_where(change => change.0 == key)?.1 else key
}

// Removing each key in turn leaves what `remove_batch` claims to.
pub fn remove_entries_in_turn(edit map: FlatMap<Key, Int>, batch: [Key]) {
  spec is_valid = (old map).is_ascending(by_rank)

  claim if is_valid {
    identical(map.entries, outside(old map.entries, batch, entry => entry.key))
  }

  for done, key in batch {
    invariant if is_valid {
      map.is_ascending(by_rank)
        and identical(map.entries, outside(old map.entries, batch[..done], entry => entry.key))
    }

    map.remove(key, by_rank)

    proof one_more_is_outside(old map.entries, batch, done, entry => entry.key)
  }
}

pub fn remove_keys_in_turn(edit set: FlatSet<Key>, batch: [Key]) {
  spec is_valid = (old set).is_ascending(by_rank)

  claim if is_valid {
    identical(set.keys, outside(old set.keys, batch, stored => stored))
  }

  for done, key in batch {
    invariant if is_valid {
      set.is_ascending(by_rank)
        and identical(set.keys, outside(old set.keys, batch[..done], stored => stored))
    }

    spec earlier = set.keys
    set.remove(key, by_rank)
    prove if is_valid {
      identical(set.keys, earlier.filter(stored => stored.rank != key.rank))
    }

    proof one_more_is_outside(old set.keys, batch, done, stored => stored)
  }
}

inline spec fn outside<T>(items: [T], batch: [Key], key_of: fn(T) -> Key) -> [T] {
  items.filter(item => not batch.any(given => given.rank == key_of(item).rank))
}

proof fn one_more_is_outside<T>(items: [T], batch: [Key], done: Int, key_of: fn(T) -> Key) {
  require 0 <= done < batch.size
  decreases items.size
  claim identical(
    outside(items, batch[..done + 1], key_of),
    outside(items, batch[..done], key_of).filter(item => key_of(item).rank != batch[done].rank),
  )

  if items.size > 0 {
    one_more_is_outside(items[..items.size - 1], batch, done, key_of)
  }
}

// A batch gives the same result as inserting its entries one by one, down to which of two tied keys
// stays. Each side is proved to give what the plain `one_by_one` does.
pub proof fn map_batch_is_one_by_one(map: FlatMap<Key, Int>, batch: List<Entry<Key, Int>>) {
  require map.is_ascending(by_rank)
  claim identical(map_at_once(map, batch).entries, map_in_turn(map, batch).entries)
}

pub proof fn combining_batch_is_one_by_one(map: FlatMap<Key, Int>, batch: List<Entry<Key, Int>>) {
  require map.is_ascending(by_rank)
  claim identical(subtract_at_once(map, batch).entries, subtract_in_turn(map, batch).entries)
}

pub proof fn set_batch_is_one_by_one(set: FlatSet<Key>, batch: List<Key>) {
  require set.is_ascending(by_rank)
  claim identical(set_at_once(set, batch).keys, set_in_turn(set, batch).keys)
}

// No write is lost, and nothing else turns up: each key is as it was first given, and has the last
// value that it was given.
pub proof fn first_key_and_last_value_stay(
  map: FlatMap<Key, Int>,
  batch: List<Entry<Key, Int>>,
  rank: Int,
) {
  require map.is_ascending(by_rank)

  spec given = map.entries + batch
  spec kept = map_at_once(map, batch).entries.first_where(entry => entry.key.rank == rank)
  claim kept?.key == given.first_where(entry => entry.key.rank == rank)?.key
  claim kept?.value == given.last_where(entry => entry.key.rank == rank)?.value

  replacing_keeps(map.entries, batch, rank)
}

pub proof fn first_key_stays(set: FlatSet<Key>, batch: List<Key>, rank: Int) {
  require set.is_ascending(by_rank)
  claim set_at_once(set, batch).keys.first_where(key => key.rank == rank)
    == (set.keys + batch).first_where(key => key.rank == rank)

  uniting_keeps(set.keys, batch, rank)
}

// `of` is a batch into an empty map or set.
pub proof fn of_is_a_batch(entries: List<Entry<Key, Int>>, keys: List<Key>) {
  claim identical(FlatMap.of(entries, by_rank), map_at_once(FlatMap.new(), entries))
  claim identical(FlatSet.of(keys, by_rank), set_at_once(FlatSet.new(), keys))
}

fn map_at_once(map: FlatMap<Key, Int>, batch: List<Entry<Key, Int>>) -> FlatMap<Key, Int> {
  claim if map.is_ascending(by_rank) { identical(result.entries, replaced(map.entries, batch)) }

  var grown = copy map
  grown.insert_batch(batch, by_rank)
  proof unfold combined
  grown
}

fn map_in_turn(map: FlatMap<Key, Int>, batch: [Entry<Key, Int>]) -> FlatMap<Key, Int> {
  claim if map.is_ascending(by_rank) { identical(result.entries, replaced(map.entries, batch)) }

  var grown = copy map
  for done, entry in batch {
    invariant if map.is_ascending(by_rank) {
      grown.is_ascending(by_rank) and identical(grown.entries, replaced(map.entries, batch[..done]))
    }

    grown.insert(entry.key, entry.value, by_rank)
  }

  grown
}

fn subtract_at_once(map: FlatMap<Key, Int>, batch: List<Entry<Key, Int>>) -> FlatMap<Key, Int> {
  claim if map.is_ascending(by_rank) { identical(result.entries, subtracted(map.entries, batch)) }

  var grown = copy map
  grown.insert_batch_with(batch, by_rank, subtract)
  proof unfold combined
  grown
}

fn subtract_in_turn(map: FlatMap<Key, Int>, batch: [Entry<Key, Int>]) -> FlatMap<Key, Int> {
  claim if map.is_ascending(by_rank) { identical(result.entries, subtracted(map.entries, batch)) }

  var grown = copy map
  for done, entry in batch {
    invariant if map.is_ascending(by_rank) {
      grown.is_ascending(by_rank)
        and identical(grown.entries, subtracted(map.entries, batch[..done]))
    }

    grown.insert_with(entry.key, entry.value, by_rank, subtract)
  }

  grown
}

fn set_at_once(set: FlatSet<Key>, batch: List<Key>) -> FlatSet<Key> {
  claim if set.is_ascending(by_rank) { identical(result.keys, united(set.keys, batch)) }

  var grown = copy set
  grown.insert_batch(batch, by_rank)
  proof unfold combined
  prove every a: Key {
    every b: Key { identical(combined(a, b, keep_stored, outcome), a) }
  }

  grown
}

fn set_in_turn(set: FlatSet<Key>, batch: [Key]) -> FlatSet<Key> {
  claim if set.is_ascending(by_rank) { identical(result.keys, united(set.keys, batch)) }

  var grown = copy set
  for done, key in batch {
    invariant if set.is_ascending(by_rank) {
      grown.is_ascending(by_rank) and identical(grown.keys, united(set.keys, batch[..done]))
    }

    grown.insert(key, by_rank)
  }

  grown
}

// A sample `combine`. Its result shows the order of the values, and which one was stored.
fn subtract(edit stored: Int, take added: Int) { stored = added -% stored }

fn replace_value(edit stored: Entry<Key, Int>, added: Entry<Key, Int>) {
  stored.value = added.value
}

fn subtract_value(edit stored: Entry<Key, Int>, added: Entry<Key, Int>) {
  subtract(edit stored.value, added.value)
}

fn keep_stored(edit _stored: Key, _added: Key) {}

inline spec fn replaced(entries: [Entry<Key, Int>], batch: [Entry<Key, Int>]) -> [Entry<Key, Int>] {
  one_by_one(entries, batch, entry => entry.key, by_rank, replace_value, outcome)
}

inline spec fn subtracted(
  entries: [Entry<Key, Int>],
  batch: [Entry<Key, Int>],
) -> [Entry<Key, Int>] {
  one_by_one(entries, batch, entry => entry.key, by_rank, subtract_value, outcome)
}

inline spec fn united(keys: [Key], batch: [Key]) -> [Key] {
  one_by_one(keys, batch, key => key, by_rank, keep_stored, outcome)
}

proof fn replacing_keeps(entries: [Entry<Key, Int>], batch: [Entry<Key, Int>], rank: Int) {
  require ascends(entries, entry => entry.key, by_rank)
  decreases batch.size

  spec given = entries + batch
  spec kept = replaced(entries, batch).first_where(entry => entry.key.rank == rank)
  claim ascends(replaced(entries, batch), entry => entry.key, by_rank)
  claim kept?.key == given.first_where(entry => entry.key.rank == rank)?.key
  claim kept?.value == given.last_where(entry => entry.key.rank == rank)?.value

  if batch.size > 0 { replacing_keeps(entries, batch[..batch.size - 1], rank) }
}

proof fn uniting_keeps(keys: [Key], batch: [Key], rank: Int) {
  require ascends(keys, key => key, by_rank)
  decreases batch.size
  claim ascends(united(keys, batch), key => key, by_rank)
  claim united(keys, batch).first_where(key => key.rank == rank)
    == (keys + batch).first_where(key => key.rank == rank)

  if batch.size > 0 { uniting_keeps(keys, batch[..batch.size - 1], rank) }
}
