// Intersections and differences.

part of proved

// ---- Calls that get the claims in map.stet and set.stet proved

pub fn prove_intersections(
  map: FlatMap<Key, Int>,
  other: FlatMap<Key, Text>,
  set: FlatSet<Key>,
  keys: FlatSet<Key>,
) {
  _ = set.intersection(keys, by_rank)
  _ = map.intersection(other, by_rank, (mine, theirs) => (mine, theirs))
  _ = map.restricted_to(set, by_rank)
}

// ---- Laws

// The intersections above each drop part of what they're given. These keep all of it, to show that
// a user's own `make` gets each pair that matches, in order.
pub fn pair_sets(set: FlatSet<Key>, other: FlatSet<Key>) -> List<(Key, Key)> {
  claim if set.is_ascending(by_rank) and other.is_ascending(by_rank) {
    are_matches(result, set.keys, other.keys, (a, b) => a.rank == b.rank)
  }

  set.map_common(other, by_rank, (mine, theirs) => (mine, theirs))
}

pub fn pair_maps(
  map: FlatMap<Key, Int>,
  other: FlatMap<Key, Int>,
) -> List<(Entry<Key, Int>, Entry<Key, Int>)> {
  claim if map.is_ascending(by_rank) and other.is_ascending(by_rank) {
    are_matches(result, map.entries, other.entries, (a, b) => a.key.rank == b.key.rank)
  }

  map.map_common(other, by_rank, (mine, theirs) => (mine, theirs))
}

pub fn pair_map_with_set(
  map: FlatMap<Key, Int>,
  set: FlatSet<Key>,
) -> List<(Entry<Key, Int>, Key)> {
  claim if map.is_ascending(by_rank) and set.is_ascending(by_rank) {
    are_matches(result, map.entries, set.keys, (a, b) => a.key.rank == b.rank)
  }

  map.map_common_with_set(set, by_rank, (entry, key) => (entry, key))
}

// The intersection and the difference share out the first side between them.
pub proof fn difference_is_the_rest(
  map: FlatMap<Key, Int>,
  set: FlatSet<Key>,
  other: FlatSet<Key>,
) {
  require map.is_ascending(by_rank), set.is_ascending(by_rank), other.is_ascending(by_rank)
  claim if set.intersection(other, by_rank) returns common
      and set.difference(other, by_rank) returns rest {
    is_permutation(common.keys + rest.keys, set.keys)
  }

  claim if map.restricted_to(other, by_rank) returns common
      and map.difference(other, by_rank) returns rest {
    is_permutation(common.entries + rest.entries, map.entries)
  }
}

// ---- A word for those laws

inline spec fn are_matches<A, B>(
  pairs: [(A, B)],
  left: [A],
  right: [B],
  tie: fn(A, B) -> Bool,
) -> Bool {
  common = left.filter(a => right.any(b => tie(a, b)))
  pairs.size == common.size and every i, a in common {
    any b in right { tie(a, b) and identical(pairs[i], (a, b)) }
  }
}
