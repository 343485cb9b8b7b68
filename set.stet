// The set. It holds bare keys, so that its slices are plain lists of keys too.

part of flatsorted

// The keys are in strictly ascending order.
pub type FlatSet<K> { pub readonly keys: List<K>, room: Room = Room.new() }

FlatSet<K: Equal> is Equal {
  fn equals(self, other: Self) -> Bool { @keys == other.keys }
}

// What the claims assume and keep: `before` is a valid order, and the keys strictly ascend by it.
pub spec fn FlatSet.is_ascending(self, before: fn(K, K) -> Bool) -> Bool {
  is_order(before) and every j in 0..@keys.size {
    every i in 0..j { before(@keys[i], @keys[j]) }
  }
}

pub fn FlatSet.new() -> FlatSet<K> {
  claim result.keys.size == 0

  FlatSet { keys: [] }
}

// Makes a set of keys that are in any order, and may repeat.
pub fn FlatSet.of(take keys: List<K>, before: fn(K, K) -> Bool) -> FlatSet<K> {
  claim if is_order(before) {
    result.is_ascending(before) and every probe: K {
      result.has(probe, before) == (old keys).any(key => ties(key, probe, before))
    }
  }

  var set = FlatSet<K>.new()
  set.insert_batch(keys, before)
  set
}

pub fn FlatSet.size(self) -> Size { @keys.size }

pub fn FlatSet.is_empty(self) -> Bool { @keys.is_empty() }

// Returns the position in `keys` of the first one that isn't before `key`, or else their size.
pub fn FlatSet.lower_bound(self, key: K, before: fn(K, K) -> Bool) -> Size {
  claim result <= @keys.size
  claim if @is_ascending(before) {
    every i, stored in @keys { (i < result) == before(stored, key) }
  }

  search.boundary(@keys, stored => before(stored, key))
}

// Returns the position in `keys` of the first one that's after `key`, or else their size.
pub fn FlatSet.upper_bound(self, key: K, before: fn(K, K) -> Bool) -> Size {
  claim result <= @keys.size
  claim if @is_ascending(before) {
    every i, stored in @keys { (i >= result) == before(key, stored) }
  }

  search.boundary(@keys, stored => not before(key, stored))
}

// Borrows the keys from `low` up to but not including `high`. There are none if the ends are the
// wrong way round.
pub fn FlatSet.range(self, low: K, high: K, before: fn(K, K) -> Bool) -> [K] {
  from self
  claim if @is_ascending(before) {
    identical(result, @keys.filter(key => not before(key, low) and before(key, high)))
  }

  start = @lower_bound(low, before)
  @keys[start..max(start, @lower_bound(high, before))]
}

// Like `range`, but includes `high`.
pub fn FlatSet.range_inclusive(self, low: K, high: K, before: fn(K, K) -> Bool) -> [K] {
  from self
  claim if @is_ascending(before) {
    identical(result, @keys.filter(key => not before(key, low) and not before(high, key)))
  }

  start = @lower_bound(low, before)
  @keys[start..max(start, @upper_bound(high, before))]
}

// Returns the position of a key in `keys`.
pub fn FlatSet.find(self, key: K, before: fn(K, K) -> Bool) -> Size? {
  claim if result is some(at) { at < @keys.size }
  claim if @is_ascending(before) {
    result == @keys.find_where(stored => ties(stored, key, before))
  }

  at = @lower_bound(key, before)
  if at < @keys.size and not before(key, @keys[at]) { at } else { none }
}

pub fn FlatSet.has(self, key: K, before: fn(K, K) -> Bool) -> Bool {
  claim if @is_ascending(before) { result == @keys.any(stored => ties(stored, key, before)) }

  @find(key, before) is not none
}

// Adds a key, which shifts all the later ones. Returns false, and changes nothing, if it was
// already there.
pub fn FlatSet.insert(edit self, take key: K, before: fn(K, K) -> Bool) -> ignorable Bool {
  spec place = (old self).lower_bound(old key, before)

  claim if (old self).is_ascending(before) { @is_ascending(before) }
  claim result == not (old self).has(old key, before)
  claim identical(
    @keys,
    if result { (old @keys)[..place] + [old key] + (old @keys)[place..] } else { old @keys },
  )

  at = @lower_bound(key, before)
  if at < @keys.size and not before(key, @keys[at]) { return false }
  @keys.insert(at, key)
  true
}

// Has the same result as calling `insert` on each key in turn, for the price of sorting the batch
// and one merge.
pub fn FlatSet.insert_batch(edit self, take batch: List<K>, before: fn(K, K) -> Bool) {
  claim if (old self).is_ascending(before) {
    @is_ascending(before) and every probe: K {
      @has(probe, before)
        == ((old self).has(probe, before) or (old batch).any(key => ties(key, probe, before)))
    }
  }

  merge_batch(edit @keys, batch, key => key, before, (edit _stored, take _added) => {})
  @room.give_back(edit @keys)
}

// Removes a key, which shifts all the later ones. Returns false if it wasn't there.
pub fn FlatSet.remove(edit self, key: K, before: fn(K, K) -> Bool) -> ignorable Bool {
  claim if (old self).is_ascending(before) { @is_ascending(before) }
  claim result == (old self).has(key, before)
  claim identical(
    @keys,
    if (old self).find(key, before) is some(place) {
      (old @keys).without(place)
    } else {
      old @keys
    },
  )

  at = @find(key, before) else return false
  @room.note_size(@keys.size)
  _ = @keys.remove(at)
  true
}

// Takes out the keys that `range` would show, and hands them back.
pub fn FlatSet.remove_range(
  edit self,
  low: K,
  high: K,
  before: fn(K, K) -> Bool,
) -> ignorable FlatSet<K> {
  from self
  claim is_permutation(@keys + result.keys, old @keys)
  claim if (old self).is_ascending(before) {
    @has_removed(old self, result, before, key => not before(key, low) and before(key, high))
  }

  start = @lower_bound(low, before)
  @remove_between(start, max(start, @lower_bound(high, before)))
}

// Like `remove_range`, but includes `high`.
pub fn FlatSet.remove_range_inclusive(
  edit self,
  low: K,
  high: K,
  before: fn(K, K) -> Bool,
) -> ignorable FlatSet<K> {
  from self
  claim is_permutation(@keys + result.keys, old @keys)
  claim if (old self).is_ascending(before) {
    @has_removed(old self, result, before, key => not before(key, low) and not before(high, key))
  }

  start = @lower_bound(low, before)
  @remove_between(start, max(start, @upper_bound(high, before)))
}

// Takes out everything that's strictly before `high`, and hands it back.
pub fn FlatSet.remove_before(edit self, high: K, before: fn(K, K) -> Bool) -> ignorable FlatSet<K> {
  from self
  claim is_permutation(@keys + result.keys, old @keys)
  claim if (old self).is_ascending(before) {
    @has_removed(old self, result, before, key => before(key, high))
  }

  @remove_between(0, @lower_bound(high, before))
}

// Takes out everything from `low` on, and hands it back.
pub fn FlatSet.remove_from(edit self, low: K, before: fn(K, K) -> Bool) -> ignorable FlatSet<K> {
  from self
  claim is_permutation(@keys + result.keys, old @keys)
  claim if (old self).is_ascending(before) {
    @has_removed(old self, result, before, key => not before(key, low))
  }

  @remove_between(@lower_bound(low, before), @keys.size)
}

fn FlatSet.remove_between(edit self, start: Size, end: Size) -> FlatSet<K> {
  require start <= end <= @keys.size

  FlatSet { keys: extract.take_between(edit @keys, edit @room, start, end) }
}

// Leaves what calling `remove` on each key would, and hands back the stored keys that it took out.
// It costs a sort of the batch, an intersection, and one pass to close the gaps.
pub fn FlatSet.remove_batch(
  edit self,
  batch: [K],
  before: fn(K, K) -> Bool,
) -> ignorable FlatSet<K> {
  from self
  claim is_permutation(@keys + result.keys, old @keys)
  claim if (old self).is_ascending(before) {
    @has_removed(old self, result, before, key => batch.any(given => ties(given, key, before)))
  }

  found = find_batch(@keys, batch, key => key, before)
  proof if @is_ascending(before) {
    splits_by_test(@keys, found, key => batch.any(given => ties(given, key, before)))
  }

  FlatSet { keys: extract.take_at(edit @keys, edit @room, found) }
}

// Takes out the keys that `test` accepts, and hands them back. It's asked exactly once about each,
// in ascending order.
pub fn FlatSet.remove_where(edit self, test: fn(K) -> Bool) -> ignorable FlatSet<K> {
  from self
  claim is_permutation(@keys + result.keys, old @keys)
  claim identical(result.keys, (old @keys).filter(key => test(key)))
  claim identical(@keys, (old @keys).filter(key => not test(key)))

  accepted = positions_where(@keys, test)
  proof splits_by_test(@keys, accepted, key => test(key))
  FlatSet { keys: extract.take_at(edit @keys, edit @room, accepted) }
}

// Replaces each key with what `change` makes of it. It's asked exactly once about each, from the
// first to the last. If the new keys still strictly ascend, this takes linear time and no extra
// memory, and otherwise they're sorted. Of keys that become the same, the first stays, and the
// others are handed back. Ignoring them loses those keys, so it takes `_ =`.
pub fn FlatSet.change_keys(
  edit self,
  before: fn(K, K) -> Bool,
  change: fn(take K) -> K,
) -> List<K> {
  spec changed = (old @keys).map(key => change(key))

  claim is_permutation(@keys + result, changed)
  claim if is_order(before) {
    @is_ascending(before) and every probe: K {
      identical(
        @keys.first_where(key => ties(key, probe, before)),
        changed.first_where(key => ties(key, probe, before)),
      )
    }
  }

  change_each(edit @keys, change)
  prove identical(@keys, changed)
  repeats = sort_and_find_repeats(edit @keys, key => key, before)
  proof if is_order(before) { drops_repeats(@keys, repeats, key => key, before) }
  extract.take_at(edit @keys, edit @room, repeats)
}

// Returns the keys that are in both sets, copied from this one. The cost is at most linear in the
// smaller set and logarithmic in the larger, whichever that is.
pub fn FlatSet.intersection<K: Copy>(
  self,
  other: FlatSet<K>,
  before: fn(K, K) -> Bool,
) -> FlatSet<K> {
  from self
  claim if @is_ascending(before) and other.is_ascending(before) {
    identical(
      result.keys,
      @keys.filter(mine => other.keys.any(theirs => ties(mine, theirs, before))),
    ) and result.is_ascending(before)
  }

  FlatSet { keys: intersect.copy_common(@keys, other.keys, key => key, key => key, before) }
}

// Returns a copy of the keys that aren't in the other set. It costs what `intersection` does, and
// the copying.
pub fn FlatSet.difference<K: Copy>(
  self,
  other: FlatSet<K>,
  before: fn(K, K) -> Bool,
) -> FlatSet<K> {
  from self
  claim if @is_ascending(before) and other.is_ascending(before) {
    identical(
      result.keys,
      @keys.filter(key => not other.keys.any(theirs => ties(theirs, key, before))),
    ) and result.is_ascending(before)
  }

  common = intersect.common_positions(@keys, other.keys, key => key, key => key, before)
  proof if @is_ascending(before) and other.is_ascending(before) {
    splits_by_test(@keys, common, key => other.keys.any(theirs => ties(theirs, key, before)))
  }

  FlatSet { keys: copy_except(@keys, common) }
}

// Calls `make` with both sets' versions of each key that they have in common, in ascending order,
// and returns what it made. It costs what `intersection` does, and copies nothing itself.
pub fn FlatSet.map_common<K, R: Any>(
  self,
  other: FlatSet<K>,
  before: fn(K, K) -> Bool,
  make: fn(K, K) -> R,
) -> List<R> {
  intersect.map_common(@keys, other.keys, key => key, key => key, before, make)
}

// What's claimed of a removal: it took just the keys that were asked for, it left all the others,
// and both still ascend.
pub inline spec fn FlatSet.has_removed(
  self,
  earlier: FlatSet<K>,
  taken: FlatSet<K>,
  before: fn(K, K) -> Bool,
  is_asked_for: fn(K) -> Bool,
) -> Bool {
  identical(taken.keys, earlier.keys.filter(is_asked_for))
    and identical(@keys, earlier.keys.filter(key => not is_asked_for(key)))
    and @is_ascending(before)
    and taken.is_ascending(before)
}
