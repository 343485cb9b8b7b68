// The map.

part of flatsorted

pub data Entry<K, V: Any> { key: K, value: V }

// The entries are in strictly ascending order of key. `Any` lets in values that must be finished,
// and a method that has to drop or copy a value lists V again without it.
pub type FlatMap<K, V: Any> { pub readonly entries: List<Entry<K, V>>, room: Room = Room.new() }

FlatMap<K: Equal, V: Equal> is Equal {
  fn equals(self, other: Self) -> Bool { @entries == other.entries }
}

// What the claims assume and keep: `before` is a valid order, and the keys strictly ascend by it.
pub spec fn FlatMap.is_ascending(self, before: fn(K, K) -> Bool) -> Bool {
  is_order(before) and every j in 0..@entries.size {
    every i in 0..j { before(@entries[i].key, @entries[j].key) }
  }
}

pub fn FlatMap.new() -> FlatMap<K, V> {
  claim result.entries.size == 0

  FlatMap { entries: [] }
}

// Makes a map of entries that are in any order. A repeated key gets its last value.
pub fn FlatMap.of<K, V>(
  take entries: List<Entry<K, V>>,
  before: fn(K, K) -> Bool,
) -> FlatMap<K, V> {
  claim if is_order(before) { result.has_added(FlatMap<K, V>.new(), old entries, before) }

  var map = FlatMap<K, V>.new()
  map.insert_batch(entries, before)
  map
}

// Gives up the map for its entries, in ascending order. Nothing is copied, so this is the way to
// finish values that must be finished.
pub fn FlatMap.into_entries(take self) -> List<Entry<K, V>> {
  claim identical(result, old @entries)

  take @entries
}

pub fn FlatMap.size(self) -> Size { @entries.size }

pub fn FlatMap.is_empty(self) -> Bool { @entries.is_empty() }

// Returns the position in `entries` of the first key that isn't before `key`, or else their size.
pub fn FlatMap.lower_bound(self, key: K, before: fn(K, K) -> Bool) -> Size {
  claim result <= @entries.size
  claim if @is_ascending(before) {
    every i, entry in @entries { (i < result) == before(entry.key, key) }
  }

  search.boundary(@entries, entry => before(entry.key, key))
}

// Returns the position in `entries` of the first key that's after `key`, or else their size.
pub fn FlatMap.upper_bound(self, key: K, before: fn(K, K) -> Bool) -> Size {
  claim result <= @entries.size
  claim if @is_ascending(before) {
    every i, entry in @entries { (i >= result) == before(key, entry.key) }
  }

  search.boundary(@entries, entry => not before(key, entry.key))
}

// Borrows the entries from `low` up to but not including `high`. There are none if the ends are the
// wrong way round.
pub fn FlatMap.range(self, low: K, high: K, before: fn(K, K) -> Bool) -> [Entry<K, V>] {
  from self
  claim if @is_ascending(before) {
    identical(
      result,
      @entries.filter(entry => not before(entry.key, low) and before(entry.key, high)),
    )
  }

  start = @lower_bound(low, before)
  @entries[start..max(start, @lower_bound(high, before))]
}

// Like `range`, but includes `high`.
pub fn FlatMap.range_inclusive(self, low: K, high: K, before: fn(K, K) -> Bool) -> [Entry<K, V>] {
  from self
  claim if @is_ascending(before) {
    identical(
      result,
      @entries.filter(entry => not before(entry.key, low) and not before(high, entry.key)),
    )
  }

  start = @lower_bound(low, before)
  @entries[start..max(start, @upper_bound(high, before))]
}

// Returns the position of a key in `entries`.
pub fn FlatMap.find(self, key: K, before: fn(K, K) -> Bool) -> Size? {
  claim if result is some(at) { at < @entries.size }
  claim if @is_ascending(before) {
    result == @entries.find_where(entry => ties(entry.key, key, before))
  }

  at = @lower_bound(key, before)
  if at < @entries.size and not before(key, @entries[at].key) { at } else { none }
}

pub fn FlatMap.has(self, key: K, before: fn(K, K) -> Bool) -> Bool {
  claim if @is_ascending(before) {
    result == @entries.any(entry => ties(entry.key, key, before))
  }

  @find(key, before) is not none
}

// Returns a key's value itself and not a copy, so it can be edited in place.
pub fn FlatMap.get(self, key: K, before: fn(K, K) -> Bool) -> edit V? {
  @entries[try @find(key, before)].value
}

// Adds an entry, which shifts all the later ones. If the key is already there, its value is
// replaced and returned.
pub fn FlatMap.insert(
  edit self,
  take key: K,
  take value: V,
  before: fn(K, K) -> Bool,
) -> ignorable V? {
  claim if (old self).is_ascending(before) { @is_ascending(before) }
  claim identical(result, (old self).get(old key, before))
  claim if (old self).is_ascending(before) {
    every probe: K {
      identical(
        @get(probe, before),
        if ties(probe, old key, before) { some(old value) } else { (old self).get(probe, before) },
      )
    }
  }

  at = @lower_bound(key, before)
  if at < @entries.size and not before(key, @entries[at].key) {
    return replace(edit @entries[at].value, value)
  }

  @entries.insert(at, Entry { key, value })
  none
}

// Like `insert`, but if the key is already there, `combine` folds the new value into the stored
// one.
pub fn FlatMap.insert_with(
  edit self,
  take key: K,
  take value: V,
  before: fn(K, K) -> Bool,
  combine: fn(edit V, take V),
) {
  claim if (old self).is_ascending(before) { @is_ascending(before) }

  at = @lower_bound(key, before)
  if at < @entries.size and not before(key, @entries[at].key) {
    combine(edit @entries[at].value, value)
  } else {
    @entries.insert(at, Entry { key, value })
  }
}

// Has the same result as calling `insert` on each entry in turn, for the price of sorting the batch
// and one merge. It drops the values that it replaces, so ones that must be finished need
// `insert_batch_with`.
pub fn FlatMap.insert_batch<K, V>(
  edit self,
  take batch: List<Entry<K, V>>,
  before: fn(K, K) -> Bool,
) {
  claim if (old self).is_ascending(before) { @has_added(old self, old batch, before) }

  @insert_batch_with(batch, before, (edit stored, take added) => { stored = added })
}

// Has the same result as calling `insert_with` on each entry in turn. `combine` is called in order
// of key, and for each key in the batch's order.
pub fn FlatMap.insert_batch_with(
  edit self,
  take batch: List<Entry<K, V>>,
  before: fn(K, K) -> Bool,
  combine: fn(edit V, take V),
) {
  claim if (old self).is_ascending(before) { @has_added(old self, old batch, before) }

  merge_batch(
    edit @entries,
    batch,
    entry => entry.key,
    before,
    (edit stored, take added) => combine(edit stored.value, take added.value),
  )

  @room.give_back(edit @entries)
}

// Removes a key, which shifts all the later ones, and returns its value.
pub fn FlatMap.remove(edit self, key: K, before: fn(K, K) -> Bool) -> ignorable V? {
  from self
  claim if (old self).is_ascending(before) { @is_ascending(before) }
  claim identical(result, (old self).get(key, before))
  claim if (old self).is_ascending(before) {
    every probe: K {
      identical(
        @get(probe, before),
        if ties(probe, key, before) { none } else { (old self).get(probe, before) },
      )
    }
  }

  at = try @find(key, before)
  @room.note_size(@entries.size)
  entry = @entries.remove(at)
  take entry.value
}

// Takes out the entries that `range` would show, and hands them back.
pub fn FlatMap.remove_range(
  edit self,
  low: K,
  high: K,
  before: fn(K, K) -> Bool,
) -> ignorable FlatMap<K, V> {
  from self
  claim is_permutation(@entries + result.entries, old @entries)
  claim if (old self).is_ascending(before) {
    @has_removed(
      old self,
      result,
      before,
      entry => not before(entry.key, low) and before(entry.key, high),
    )
  }

  start = @lower_bound(low, before)
  @remove_between(start, max(start, @lower_bound(high, before)))
}

// Like `remove_range`, but includes `high`.
pub fn FlatMap.remove_range_inclusive(
  edit self,
  low: K,
  high: K,
  before: fn(K, K) -> Bool,
) -> ignorable FlatMap<K, V> {
  from self
  claim is_permutation(@entries + result.entries, old @entries)
  claim if (old self).is_ascending(before) {
    @has_removed(
      old self,
      result,
      before,
      entry => not before(entry.key, low) and not before(high, entry.key),
    )
  }

  start = @lower_bound(low, before)
  @remove_between(start, max(start, @upper_bound(high, before)))
}

// Takes out everything that's strictly before `high`, and hands it back.
pub fn FlatMap.remove_before(
  edit self,
  high: K,
  before: fn(K, K) -> Bool,
) -> ignorable FlatMap<K, V> {
  from self
  claim is_permutation(@entries + result.entries, old @entries)
  claim if (old self).is_ascending(before) {
    @has_removed(old self, result, before, entry => before(entry.key, high))
  }

  @remove_between(0, @lower_bound(high, before))
}

// Takes out everything from `low` on, and hands it back.
pub fn FlatMap.remove_from(edit self, low: K, before: fn(K, K) -> Bool) -> ignorable FlatMap<K, V> {
  from self
  claim is_permutation(@entries + result.entries, old @entries)
  claim if (old self).is_ascending(before) {
    @has_removed(old self, result, before, entry => not before(entry.key, low))
  }

  @remove_between(@lower_bound(low, before), @entries.size)
}

fn FlatMap.remove_between(edit self, start: Size, end: Size) -> FlatMap<K, V> {
  require start <= end <= @entries.size

  FlatMap { entries: extract.take_between(edit @entries, edit @room, start, end) }
}

// Leaves what calling `remove` on each key would, and hands back the entries that it took out. It
// costs a sort of the batch, an intersection, and one pass to close the gaps.
pub fn FlatMap.remove_batch(
  edit self,
  batch: [K],
  before: fn(K, K) -> Bool,
) -> ignorable FlatMap<K, V> {
  from self
  claim is_permutation(@entries + result.entries, old @entries)
  claim if (old self).is_ascending(before) {
    @has_removed(
      old self,
      result,
      before,
      entry => batch.any(given => ties(given, entry.key, before)),
    )
  }

  found = find_batch(@entries, batch, entry => entry.key, before)
  proof if @is_ascending(before) {
    splits_by_test(@entries, found, entry => batch.any(given => ties(given, entry.key, before)))
  }

  FlatMap { entries: extract.take_at(edit @entries, edit @room, found) }
}

// Takes out the entries that `test` accepts, and hands them back. It's asked exactly once about
// each, in ascending order.
pub fn FlatMap.remove_where(edit self, test: fn(K, V) -> Bool) -> ignorable FlatMap<K, V> {
  from self
  claim is_permutation(@entries + result.entries, old @entries)
  claim identical(result.entries, (old @entries).filter(entry => test(entry.key, entry.value)))
  claim identical(@entries, (old @entries).filter(entry => not test(entry.key, entry.value)))

  accepted = positions_where(@entries, entry => test(entry.key, entry.value))
  proof splits_by_test(@entries, accepted, entry => test(entry.key, entry.value))
  FlatMap { entries: extract.take_at(edit @entries, edit @room, accepted) }
}

// Replaces each key with what `change` makes of it, and its value goes along. It's asked exactly
// once about each key, from the first to the last. If the new keys still strictly ascend, this
// takes linear time and no extra memory, and otherwise they're sorted.
//
// If keys become the same, the first stays with the last value, as in `of`. Each of the others is
// handed back with the value that it replaced. Ignoring them loses those values, so it takes `_ =`.
pub fn FlatMap.change_keys(
  edit self,
  before: fn(K, K) -> Bool,
  change: fn(take K) -> K,
) -> List<Entry<K, V>> {
  spec changed = (old @entries).map(entry => Entry { key: change(entry.key), value: entry.value })

  claim is_permutation((@entries + result).map(entry => entry.key), changed.map(entry => entry.key))
  claim is_permutation(
    (@entries + result).map(entry => entry.value),
    changed.map(entry => entry.value),
  )
  claim if is_order(before) { @is_ascending(before) }
  claim if is_order(before) { has_first_keys_and_last_values(@entries, changed, before) }
  claim if is_order(before) { has_each_value(@entries + result, changed, before) }

  change_each(edit @entries, (take entry) => {
    Entry { key: change(take entry.key), value: take entry.value }
  })

  prove identical(@entries, changed)
  repeats = sort_and_find_repeats(edit @entries, entry => entry.key, before)
  spec sorted = @entries
  carry_last_values(edit @entries, repeats, before)
  spec carried = @entries
  proof if is_order(before) { drops_repeats(@entries, repeats, entry => entry.key, before) }
  left_over = extract.take_at(edit @entries, edit @room, repeats)
  proof {
    permutation_map(sorted, changed, entry => entry.key)
    permutation_map(sorted, changed, entry => entry.value)
    permutation_map(@entries + left_over, carried, entry => entry.key)
    permutation_map(@entries + left_over, carried, entry => entry.value)
    permutation_has_same_items(sorted, changed)
    permutation_has_same_items(@entries + left_over, carried)
  }

  prove if is_order(before) { has_each_value(carried, changed, before) }
  left_over
}

// Returns the keys that are in both maps, copied from this one, each with what `combine` makes of
// its two values. The cost is at most linear in the smaller map and logarithmic in the larger,
// whichever that is.
pub fn FlatMap.intersection<K: Copy, V: Any, W: Any, R: Any>(
  self,
  other: FlatMap<K, W>,
  before: fn(K, K) -> Bool,
  combine: fn(V, W) -> R,
) -> FlatMap<K, R> {
  spec is_valid = @is_ascending(before) and other.is_ascending(before)
  spec common =
    @entries.filter(mine => other.entries.any(theirs => ties(mine.key, theirs.key, before)))

  claim if is_valid {
    result.entries.size == common.size and every i, mine in common {
      identical(result.entries[i].key, mine.key) and any theirs in other.entries {
        ties(mine.key, theirs.key, before)
          and identical(result.entries[i].value, combine(mine.value, theirs.value))
      }
    }
  }

  claim if is_valid { result.is_ascending(before) }

  entries = @map_common(other, before, (mine, theirs) => {
    Entry { key: mine.key, value: combine(mine.value, theirs.value) }
  })

  FlatMap { entries }
}

// Returns a copy of the entries whose keys are in a set. It costs what `intersection` does.
pub fn FlatMap.restricted_to<K: Copy, V: Copy>(
  self,
  set: FlatSet<K>,
  before: fn(K, K) -> Bool,
) -> FlatMap<K, V> {
  from self
  claim if @is_ascending(before) and set.is_ascending(before) {
    identical(
      result.entries,
      @entries.filter(entry => set.keys.any(key => ties(entry.key, key, before))),
    ) and result.is_ascending(before)
  }

  entries = intersect.copy_common(@entries, set.keys, entry => entry.key, key => key, before)
  FlatMap { entries }
}

// Returns a copy of the entries whose keys aren't in a set. It costs what `intersection` does, and
// the copying.
pub fn FlatMap.difference<K: Copy, V: Copy>(
  self,
  set: FlatSet<K>,
  before: fn(K, K) -> Bool,
) -> FlatMap<K, V> {
  from self
  claim if @is_ascending(before) and set.is_ascending(before) {
    identical(
      result.entries,
      @entries.filter(entry => not set.keys.any(theirs => ties(theirs, entry.key, before))),
    ) and result.is_ascending(before)
  }

  common = intersect.common_positions(@entries, set.keys, entry => entry.key, key => key, before)
  proof if @is_ascending(before) and set.is_ascending(before) {
    splits_by_test(
      @entries,
      common,
      entry => set.keys.any(theirs => ties(theirs, entry.key, before)),
    )
  }

  FlatMap { entries: copy_except(@entries, common) }
}

// Calls `make` with both maps' entries for each key that they have in common, in ascending order,
// and returns what it made. It costs what `intersection` does, and copies nothing itself.
pub fn FlatMap.map_common<K, V: Any, W: Any, R: Any>(
  self,
  other: FlatMap<K, W>,
  before: fn(K, K) -> Bool,
  make: fn(Entry<K, V>, Entry<K, W>) -> R,
) -> List<R> {
  intersect.map_common(
    @entries,
    other.entries,
    mine => mine.key,
    theirs => theirs.key,
    before,
    make,
  )
}

// Like `map_common`, for the entries whose keys are in a set.
pub fn FlatMap.map_common_with_set<K, V: Any, R: Any>(
  self,
  set: FlatSet<K>,
  before: fn(K, K) -> Bool,
  make: fn(Entry<K, V>, K) -> R,
) -> List<R> {
  intersect.map_common(@entries, set.keys, entry => entry.key, key => key, before, make)
}

// What's claimed of a batch: the map is still ascending, the batch's keys are in it, and every
// other key is as it was. proved.stet has the laws about the values under the batch's keys.
pub spec fn FlatMap.has_added(
  self,
  earlier: FlatMap<K, V>,
  batch: [Entry<K, V>],
  before: fn(K, K) -> Bool,
) -> Bool {
  @is_ascending(before) and every probe: K {
    if batch.any(entry => ties(entry.key, probe, before)) {
      @has(probe, before)
    } else {
      identical(@get(probe, before), earlier.get(probe, before))
    }
  }
}

// What's claimed of a removal: it took just the entries that were asked for, it left all the
// others, and both still ascend.
pub inline spec fn FlatMap.has_removed(
  self,
  earlier: FlatMap<K, V>,
  taken: FlatMap<K, V>,
  before: fn(K, K) -> Bool,
  is_asked_for: fn(Entry<K, V>) -> Bool,
) -> Bool {
  identical(taken.entries, earlier.entries.filter(is_asked_for))
    and identical(@entries, earlier.entries.filter(entry => not is_asked_for(entry)))
    and @is_ascending(before)
    and taken.is_ascending(before)
}
